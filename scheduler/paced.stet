// Choosing a job in a paced search. The arithmetic of the effort held back is in pacing.stet.

part of halving

// Retries come first, so that nobody else takes the effort that a crash has freed. After that,
// lower rungs do, so that promotions are judged on as many scores as possible.
fn Scheduler.choose_paced(self) -> Step {
  proved require @plan.paced
  claim @is_paced_choice(result)
  claim if result is :run(job) { @is_job_of(job) and job.cost() <= @available() }
  claim if result is not :run(_) { (result is :wait) == (@reserved > 0) }

  var ending = Ending.out_of_candidates
  for rung in 0..@plan.rungs.size {
    invariant every below in 0..rung { not @has_allowed_retry(below) }
    invariant (ending is :out_of_budget) == any below in 0..rung { @has_retry(below) }

    proof waiting_retries_are_due(self, rung)
    if @rungs[rung].retries_waiting == 0 { continue }

    // If this retry doesn't fit, nor would any other on its rung.
    retry = @first_retry(rung) else continue
    if @has_room_for(retry) { return :run(retry) }
    ending = :out_of_budget
  }

  if @first_newcomer() is some(newcomer) {
    if @has_room_for(newcomer) { return :run(newcomer) }
    ending = :out_of_budget
  }

  // A promotion is paid for by the effort that was held back for its place.
  for rung in 1..@plan.rungs.size {
    invariant every below in 0..rung { not @has_allowed(below) }

    has_place = @rungs[rung - 1].ranking.top_is_larger_than(@rungs[rung].entered, @plan.top)
    prove has_place == @has_free_place(rung)
    proof if has_place { free_place_is_paid_for(self, rung) }
    if has_place and @first_promotion(rung) is some(promotion) { return :run(promotion) }
  }

  if @reserved > 0 { :wait } else { :done(ending) }
}

// The first retry that's due on this rung. Above rung 0 its candidate already has a place, so it
// needs no rank in the top, and the whole of the rung below is searched.
fn Scheduler.first_retry(self, rung: Size) -> Job? {
  require rung < @plan.rungs.size
  proved require @plan.paced
  claim if result is some(job) {
    job.rung == rung and job.retry > 0 and @is_job_of(job) and @is_due(job.candidate, rung)
  }

  claim every id, path in @paths {
    if @is_due(id, rung) and is_retry(path) {
      result is some(job) and (job.candidate == id or @goes_before(job.candidate, id, rung))
    }
  }

  candidate = if rung == 0 {
    try @paths.find_where(path => path.is_ready_to_retry(0, @plan.retries))
  } else {
    below = @rungs[rung - 1].ranking.entries
    first =
      try below.first_where(entry => @paths[entry.candidate].is_ready_to_retry(rung, @plan.retries))
    first.candidate
  }

  @job_for(candidate, rung)
}

// The job of the first candidate that has yet to start.
fn Scheduler.first_newcomer(self) -> Job? {
  claim @is_first_entrant(result, 0)

  candidate = try @paths.find_where(path => path.is_ready_to_enter(0))
  @job_for(candidate, 0)
}

// The first promotion that's due on this rung, whether or not there's a place for it.
fn Scheduler.first_promotion(self, rung: Size) -> Job? {
  require 0 < rung < @plan.rungs.size
  claim @is_first_entrant(result, rung)

  candidate = try @first_qualified(rung, path => path.is_ready_to_enter(rung))
  @job_for(candidate, rung)
}

// Whether the budget covers a newcomer's job or a retry, and all that would then be held back.
fn Scheduler.has_room_for(self, job: Job) -> Bool {
  proved require @plan.paced and @is_job_of(job) and @is_due(job.candidate, job.rung)
  proved require not is_promotion(@paths[job.candidate])
  claim result == @fits(job.rung)
  claim if result { job.cost() <= @available() }

  proof counts_are_sound(@plan, @entered(), @live(), @paths)
  proof pacing.extra_job_is_sound(@plan, @entered(), @live(), job.rung)
  proof counts_are_bounded(self, 0)
  left = @available() - job.cost()
  left >= 0 and pacing.cost_to_fill(@plan, @rungs, left, extra_job_on: job.rung) is not none
}

// The claims above are written in terms of these definitions, which are never compiled.

// The rules by which a paced search chooses its next step.
spec fn Scheduler.is_paced_choice(self, step: Step) -> Bool {
  // A job is one that's allowed, and the first of its kind on its rung.
  is_in_turn = if step is :run(job) { @is_first_allowed(job.candidate, job.rung) }

  // No newcomer or promotion is handed out while a retry is allowed, on any rung.
  puts_retries_first = every rung in 0..@plan.rungs.size {
    if @has_allowed_retry(rung) { step is :run(job) and job.retry > 0 and job.rung <= rung }
  }

  // A job is handed out whenever one is allowed: a retry, or else one on the lowest such rung.
  puts_nothing_off = every rung in 0..@plan.rungs.size {
    if @has_allowed(rung) { step is :run(job) and (job.retry > 0 or job.rung <= rung) }
  }

  // A search that ends while a newcomer or a retry is due is out of budget.
  gives_the_reason = if step is :done(ending) {
    (ending is :out_of_budget) == any rung in 0..@plan.rungs.size { @has_newcomer_or_retry(rung) }
  }

  is_in_turn and puts_retries_first and puts_nothing_off and gives_the_reason
}

// Whether pacing allows the candidate a job on this rung.
spec fn Scheduler.is_allowed(self, id: Int, rung: Int) -> Bool {
  @is_due(id, rung) and if is_promotion(@paths[id]) { @has_free_place(rung) } else { @fits(rung) }
}

// Whether one more could be promoted to this rung, within the top fraction of the scores below.
spec fn Scheduler.has_free_place(self, rung: Int) -> Bool {
  rung > 0
    and (count_entered(@paths, rung) + 1) * @plan.top.denominator
      <= count_scored(@paths, rung - 1) * @plan.top.numerator
}

// Whether effort spent, reserved and held back would fit the budget, with a newcomer or a retry
// running on this rung.
spec fn Scheduler.fits(self, rung: Int) -> Bool {
  count = @live().get(rung) else return false
  held = pacing.owed(@plan, @entered(), @live().with_item_at(rung, count + 1), @plan.rungs.size)

  @spent + @reserved + @plan.price(rung) + held <= @plan.budget
}

// Whether the candidate is allowed this rung, and nobody else who's allowed it has a better right.
// A retry's right is better than any first try's.
spec fn Scheduler.is_first_allowed(self, id: Int, rung: Int) -> Bool {
  @is_allowed(id, rung) and every other, path in @paths {
    if other != id and @is_allowed(other, rung) {
      if is_retry(path) == is_retry(@paths[id]) {
        @goes_before(id, other, rung)
      } else {
        is_retry(@paths[id])
      }
    }
  }
}

spec fn Scheduler.has_allowed(self, rung: Int) -> Bool {
  any id in 0..@paths.size { @is_allowed(id, rung) }
}

spec fn Scheduler.has_allowed_retry(self, rung: Int) -> Bool {
  any id, path in @paths { @is_allowed(id, rung) and is_retry(path) }
}

spec fn Scheduler.has_retry(self, rung: Int) -> Bool {
  any id, path in @paths { @is_due(id, rung) and is_retry(path) }
}

spec fn Scheduler.has_newcomer_or_retry(self, rung: Int) -> Bool {
  any id, path in @paths { @is_due(id, rung) and not is_promotion(path) }
}

spec fn are_within_places(plan: Plan, all: [Path]) -> Bool {
  every rung in 1..plan.rungs.size {
    count_entered(all, rung) <= plan.top.portion(count_scored(all, rung - 1))
  }
}

// Whether this is the first job that's due to someone new to the rung, or none if there's none.
spec fn Scheduler.is_first_entrant(self, found: Job?, rung: Int) -> Bool {
  (if found is some(job) {
    job.rung == rung and job.retry == 0 and @is_job_of(job) and @is_due(job.candidate, rung)
  })
    and every id, path in @paths {
      if @is_due(id, rung) and not is_retry(path) {
        found is some(job) and (job.candidate == id or @goes_before(job.candidate, id, rung))
      }
    }
}
