// The main rule: who is due a job on a rung, and in what order. The definitions come first. They're
// for claims and are never compiled, and they read the paths where the code reads the rankings.

part of halving

// Whether the candidate has earned a job on this rung, and is free to take it.
spec fn Scheduler.is_due(self, id: Int, rung: Int) -> Bool {
  path = @paths.get(id) else return false

  path.running is none
    and path.scores.size == rung
    and path.crashes <= @plan.retries
    and (rung == 0 or @is_in_top(id, rung - 1) or (@plan.paced and is_retry(path)))
}

// Whether the candidate and those ahead of it make up no more than the top fraction of the rung.
spec fn Scheduler.is_in_top(self, id: Int, rung: Int) -> Bool {
  path = @paths.get(id) else return false
  score = path.scores.get(rung) else return false

  rank = count_ahead(@paths, @plan.goal, rung, id, score) + 1
  rank * @plan.top.denominator <= count_scored(@paths, rung) * @plan.top.numerator
}

// Whether the candidate's next job would be its first on a rung above 0.
spec fn is_promotion(path: Path) -> Bool { path.scores.size > 0 and path.crashes == 0 }

// Whether the candidate's next job would replace one that crashed.
spec fn is_retry(path: Path) -> Bool { path.crashes > 0 }

// Whether one candidate has a better right than another to a job on this rung.
spec fn Scheduler.goes_before(self, id: Int, other: Int, rung: Int) -> Bool {
  if rung == 0 { id < other } else { @outranks(id, other, rung - 1) }
}

// Whether both candidates have a score on this rung, and the first one's ranks ahead.
spec fn Scheduler.outranks(self, id: Int, other: Int, rung: Int) -> Bool {
  path = @paths.get(other) else return false
  score = path.scores.get(rung) else return false

  is_ahead(@paths, @plan.goal, rung, id, other, score)
}

spec fn count_scored(all: [Path], rung: Int) -> Int { all.count(path => path.scores.size > rung) }

// How many candidates have a score on this rung that ranks ahead of the given one.
spec fn count_ahead(all: [Path], goal: Goal, rung: Int, id: Int, score: F64) -> Int {
  range_list(0, all.size).count(other => is_ahead(all, goal, rung, other, id, score))
}

spec fn is_ahead(all: [Path], goal: Goal, rung: Int, other: Int, id: Int, score: F64) -> Bool {
  path = all.get(other) else return false
  theirs = path.scores.get(rung) else return false

  if theirs == score {
    other < id
  } else if goal is :highest {
    theirs > score
  } else {
    theirs < score
  }
}

// Whether the job has the efforts that the plan gives its rung, and counts its candidate's crashes.
spec fn Scheduler.is_job_of(self, job: Job) -> Bool {
  path = @paths.get(job.candidate) else return false

  @plan.rungs.get(job.rung) == job.to
    and job.to - job.from == @plan.price(job.rung)
    and job.retry == path.crashes
}

// The code that finds those who are due.

// The first candidate that qualifies for this rung, of those whose paths are wanted. Everyone
// qualifies for rung 0, in order of id. For any other, the top of the rung below does, best first.
fn Scheduler.first_qualified(self, rung: Size, is_wanted: pure fn(Path) -> Bool) -> Size? {
  require rung < @rungs.size
  claim if result is some(id) {
    id < @paths.size and is_wanted(@paths[id]) and (rung == 0 or @is_in_top(id, rung - 1))
  }

  claim every other, path in @paths {
    if is_wanted(path) and (rung == 0 or @is_in_top(other, rung - 1)) {
      result is some(id) and (id == other or @goes_before(id, other, rung))
    }
  }

  if rung == 0 { return try @paths.find_where(is_wanted) }

  below = @rungs[rung - 1].ranking
  top = below.entries[..below.top_size(@plan.top)]
  proof positions_are_ranks(below, @paths, rung - 1)
  top.first_where(entry => is_wanted(@paths[entry.candidate]))?.candidate
}

// The job that this candidate would be given on this rung.
fn Scheduler.job_for(self, candidate: Size, rung: Size) -> Job {
  require candidate < @paths.size, rung < @plan.rungs.size
  claim result.candidate == candidate and result.rung == rung and @is_job_of(result)

  Job {
    candidate,
    rung,
    from: @plan.head_start(rung),
    to: @plan.rungs[rung],
    retry: @paths[candidate].crashes,
  }
}
