// Choosing a job in a search without pacing.

part of halving

// Higher rungs come first, so the best candidates don't queue behind new ones. If the budget can't
// cover a rung's job, a cheaper one on a lower rung may still fit.
fn Scheduler.choose_unpaced(self) -> Step {
  proved require not @plan.paced
  claim @is_unpaced_choice(result)
  claim if result is :run(job) { @is_job_of(job) and job.cost() <= @available() }
  claim if result is not :run(_) { (result is :wait) == (@reserved > 0) }

  var ending = Ending.out_of_candidates
  for rung in reverse 0..@plan.rungs.size {
    job = @first_due(rung) else continue
    if job.cost() <= @available() { return :run(job) }
    ending = :out_of_budget
  }

  if @reserved > 0 { :wait } else { :done(ending) }
}

// The first job that's due on this rung. A retry takes its turn among the rest, so it needs a rank
// in the top as they do.
fn Scheduler.first_due(self, rung: Size) -> Job? {
  require rung < @plan.rungs.size
  proved require not @plan.paced
  claim (result is not none) == @has_due(rung)
  claim if result is some(job) {
    job.rung == rung and @is_job_of(job) and @is_first_due(job.candidate, rung)
  }

  candidate = try @first_qualified(rung, path => path.is_ready_for(rung, @plan.retries))
  @job_for(candidate, rung)
}

// The claims above are written in terms of these definitions, which are never compiled.

// The rules by which a search without pacing chooses its next step.
spec fn Scheduler.is_unpaced_choice(self, step: Step) -> Bool {
  // Of those that are due on a rung, the best on the rung below goes first, or on rung 0 the first
  // that was supplied.
  is_in_turn = if step is :run(job) { @is_first_due(job.candidate, job.rung) }

  // Work that's due and affordable is never put off, whatever else is running.
  puts_nothing_off = every rung in 0..@plan.rungs.size {
    if @has_due(rung) and @can_afford(rung) { step is :run(job) and job.rung >= rung }
  }

  // A search that ends while a job is due is out of budget.
  gives_the_reason = if step is :done(ending) {
    (ending is :out_of_budget) == any rung in 0..@plan.rungs.size { @has_due(rung) }
  }

  is_in_turn and puts_nothing_off and gives_the_reason
}

spec fn Scheduler.has_due(self, rung: Int) -> Bool {
  any id in 0..@paths.size { @is_due(id, rung) }
}

// Whether the candidate is due on this rung, and nobody else who's due there has a better right.
spec fn Scheduler.is_first_due(self, id: Int, rung: Int) -> Bool {
  @is_due(id, rung) and every other in 0..@paths.size {
    if other != id and @is_due(other, rung) { @goes_before(id, other, rung) }
  }
}

spec fn Scheduler.can_afford(self, rung: Int) -> Bool {
  to = @plan.rungs.get(rung) else return false
  from = if @plan.resumes and rung > 0 { @plan.rungs[rung - 1] } else { 0 }

  @spent + @reserved + to - from <= @plan.budget
}
