// The main rule: who is due a job on a rung, and in what order. The definitions come first. They're
// for claims and are never compiled, and they read the paths where the code reads the rankings.

part of halving

// Whether the candidate has earned a job on this rung, and is free to take it.
spec fn Scheduler.is_due(self, id: Int, rung: Int) -> Bool {
  path = @paths.get(id) else return false

  path.running is none
    and path.scores.size == rung
    and path.crashes <= @plan.retries
    and (rung == 0 or @is_in_top(id, rung - 1) or (@plan.paced and is_retry(path)))
}

// Whether the candidate and those ahead of it make up no more than the top fraction of the rung.
spec fn Scheduler.is_in_top(self, id: Int, rung: Int) -> Bool {
  path = @paths.get(id) else return false
  score = path.scores.get(rung) else return false

  place = count_ahead(@paths, @plan.goal, rung, id, score) + 1
  place * @plan.top.denominator <= count_scored(@paths, rung) * @plan.top.numerator
}

// Whether the candidate's next job would be its first on a rung above 0.
spec fn is_promotion(path: Path) -> Bool { path.scores.size > 0 and path.crashes == 0 }

// Whether the candidate's next job would replace one that crashed.
spec fn is_retry(path: Path) -> Bool { path.crashes > 0 }

// Whether one candidate has a better right than another to a job on this rung.
spec fn Scheduler.goes_before(self, id: Int, other: Int, rung: Int) -> Bool {
  if rung == 0 { id < other } else { @outranks(id, other, rung - 1) }
}

// Whether both candidates have a score on this rung, and the first one's ranks ahead.
spec fn Scheduler.outranks(self, id: Int, other: Int, rung: Int) -> Bool {
  path = @paths.get(other) else return false
  score = path.scores.get(rung) else return false

  is_ahead(@paths, @plan.goal, rung, id, other, score)
}

spec fn count_scored(all: [Path], rung: Int) -> Int { all.count(path => path.scores.size > rung) }

// How many candidates have a score on this rung that ranks ahead of the given one.
spec fn count_ahead(all: [Path], goal: Goal, rung: Int, id: Int, score: F64) -> Int {
  range_list(0, all.size).count(other => is_ahead(all, goal, rung, other, id, score))
}

spec fn is_ahead(all: [Path], goal: Goal, rung: Int, other: Int, id: Int, score: F64) -> Bool {
  path = all.get(other) else return false
  theirs = path.scores.get(rung) else return false

  if theirs == score {
    other < id
  } else if goal is :highest {
    theirs > score
  } else {
    theirs < score
  }
}

// Whether the job has the efforts that the plan gives its rung, and counts its candidate's crashes.
spec fn Scheduler.is_job_of(self, job: Job) -> Bool {
  path = @paths.get(job.candidate) else return false

  @plan.rungs.get(job.rung) == job.to
    and job.to - job.from == @plan.price(job.rung)
    and job.retry == path.crashes
}

// The code that finds those who are due.

// A paced search looks for retries and first tries separately, and any other takes them together.
type Wanted = retry | first_try | either

fn Wanted.covers(self, path: Path) -> Bool {
  match self {
    :retry => path.crashes > 0
    :first_try => path.crashes == 0
    :either => true
  }
}

// The job of the candidate that has the best right to this rung, of those that are due the kind of
// job that's wanted.
fn Scheduler.first_due(self, rung: Size, wanted: Wanted) -> Job? {
  require rung < @rankings.size
  proved require @plan.paced == (wanted is not :either)
  claim if result is some(job) {
    job.rung == rung
      and @is_job_of(job)
      and @is_due(job.candidate, rung)
      and wanted.covers(@paths[job.candidate])
  }

  claim every id, path in @paths {
    if @is_due(id, rung) and wanted.covers(path) {
      result is some(job) and (job.candidate == id or @goes_before(job.candidate, id, rung))
    }
  }

  candidate = if rung == 0 {
    try @paths.find_where(path => path.is_ready_for(0, @plan.retries) and wanted.covers(path))
  } else {
    // A paced retry already has its place, so it needs no rank in the top.
    below = @rankings[rung - 1]
    eligible = if wanted is :retry { below.entries.size } else { below.top_size(@plan.top) }
    proof positions_are_ranks(below, @paths, rung - 1)
    try below.entries[..eligible].first_where(entry => {
      path = @paths[entry.candidate]
      path.is_ready_for(rung, @plan.retries) and wanted.covers(path)
    })?.candidate
  }

  Job {
    candidate,
    rung,
    from: @plan.head_start(rung),
    to: @plan.rungs[rung],
    retry: @paths[candidate].crashes,
  }
}
