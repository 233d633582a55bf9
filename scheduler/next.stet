// Handing out a job, and what's promised of it in each kind of search.

part of halving

// What to do next. After `wait`, ask again once a running job has been reported. After `wait` or
// `done`, a higher budget may allow a job too.
pub type Step = run(Job) | wait | done(Ending)

// Why a search is over: a job is due that lacks only the effort, or there's no such job.
pub type Ending = out_of_budget | out_of_candidates

// Hands out a job and reserves its cost. Without pacing, higher rungs go first. With it, retries
// do, and then lower rungs.
pub fn Scheduler.next(edit self) -> Step {
  // IN EVERY SEARCH, the call never panics.
  claim never panics

  // A job's cost is reserved, and nothing else changes the totals.
  claim @spent == old @spent
  claim @reserved == old @reserved + if result is :run(job) { job.to - job.from } else { 0 }
  claim if result is :run(job) { @has_started(old self, job) } else { identical(self, old self) }

  // A job is for its candidate's next rung, and gives the effort that the plan says.
  claim if result is :run(job) {
    job.rung == (old @paths)[job.candidate].scores.size
      and job.to == @plan.rungs[job.rung]
      and job.from == if @plan.resumes and job.rung > 0 { @plan.rungs[job.rung - 1] } else { 0 }
  }

  // Nobody is given a rung twice, except as a retry that the plan allows after a crash.
  claim if result is :run(job) {
    earlier = (old @paths)[job.candidate].trials.filter(trial => trial.job.rung == job.rung)
    earlier.size == job.retry <= @plan.retries and earlier.all(trial => trial.outcome is :crashed)
  }

  // A candidate is only promoted while it's in the top of the rung below.
  claim if result is :run(job) and job.rung > 0 and job.retry == 0 {
    (old self).is_in_top(job.candidate, job.rung - 1)
  }

  // A caller only waits if there's a job to wait for, and a search only ends when there isn't.
  claim if result is not :run(_) {
    (result is :wait) == any path in @paths { path.running is not none }
  }

  // WITHOUT PACING, the step follows the rules in unpaced.stet.
  claim if not @plan.paced { (old self).is_unpaced_choice(result) }

  // A retry needs a rank in the top, just as a promotion does.
  claim if not @plan.paced and result is :run(job) and job.rung > 0 {
    (old self).is_in_top(job.candidate, job.rung - 1)
  }

  // WITH PACING, the step follows the rules in paced.stet.
  claim if @plan.paced { (old self).is_paced_choice(result) }

  // A free place can always be filled, so the search never waits or ends with one.
  claim if @plan.paced and result is not :run(_) {
    every rung in 1..@plan.rungs.size { not @has_free_place(rung) }
  }

  // Nor does it run out of candidates while anyone who has crashed still has a retry left.
  claim if @plan.paced and result is :done(:out_of_candidates) {
    every path in @paths { path.crashes == 0 or path.crashes > @plan.retries }
  }

  // A promotion is paid for by the effort that was held back, and none is left over at the end.
  claim if @plan.paced and result is :run(job) and job.rung > 0 and job.retry == 0 {
    @held_back() == (old self).held_back() - (job.to - job.from)
  }

  claim if result is :done(_) { @held_back() == 0 }

  // With whole costs, the search ends as forecast if any crashes were free and were made good.
  claim if @plan.paced and result is :done(_) and is_smooth(@paths) and have_recovered(@paths) {
    @is_as_forecast(forecast(@plan, @paths.size))
  }

  // One that's on course stays on it, and makes every crash good, so it does end that way.
  claim if (old self).is_on_course() { @is_on_course() }
  claim if @is_on_course() and result is :done(_) { have_recovered(@paths) }

  spec before = self
  step = if @plan.paced { @choose_paced() } else { @choose_unpaced() }
  proof if @plan.paced and step is not :run(_) { places_are_filled(self) }
  proof if @plan.paced and step is :done(:out_of_candidates) { no_retry_is_left(self) }
  proof if @is_on_course() { none_is_waiting_if_none_is_allowed(self) }
  proof if @plan.paced and step is :done(_) and is_smooth(@paths) and have_recovered(@paths) {
    smooth_ending_is_forecast(self)
  }

  if step is :run(job) {
    proof if @is_on_course() and job.rung == 0 and job.retry == 0 { newcomer_is_paid_for(self) }
    proof paths.next_rung_has_only_crashes(@paths[job.candidate], job.rung)
    proof counts_are_bounded(self, job.rung)

    @paths[job.candidate].start(job)
    @rungs[job.rung].start(job)
    @reserved += job.cost()

    spec path = @paths[job.candidate]
    proof other_rankings_stand(before.rungs, before.paths, job.candidate, path)
    proof job_joins_counts(@plan, before.entered(), before.live(), before.paths, job, path)
    proof start_changes_counts(before.rungs, @rungs, job)
    proof pacing.extra_job_adds_its_price(@plan, before.live(), job.rung, @plan.rungs.size)
  }

  step
}

// The claims above are written in terms of these definitions, which are never compiled.

// Whether the job's candidate was idle and is now running it, and no other path has changed.
spec fn Scheduler.has_started(self, before: Scheduler<Candidate>, job: Job) -> Bool {
  path = @paths.get(job.candidate) else return false
  earlier = before.paths.get(job.candidate) else return false

  identical(@paths, before.paths.with_item_at(job.candidate, path))
    and earlier.running is none
    and path.running == job
    and identical(path.trials, earlier.trials)
    and identical(path.scores, earlier.scores)
}
