// Lemmas about a paced search that stays on course for its forecast.

part of halving

// If a search is smooth after a report, then so was that report, and so was the search before it.
proof fn last_trial_was_smooth(all: [Path], id: Int, path: Path, trial: Trial) {
  require 0 <= id < all.size, identical(path.trials, all[id].trials + [trial])
  require is_smooth(all.with_item_at(id, path))
  claim is_smooth(all) and is_smooth_trial(trial)
}

// A retry only restores a job of the whole search, which the budget covers.
proof fn budget_covers_a_retry<Candidate: Owned>(scheduler: Scheduler<Candidate>, rung: Int) {
  spec plan = scheduler.plan

  require scheduler.is_on_course(), 0 <= rung < plan.rungs.size

  claim scheduler.has_allowed_retry(rung) == (scheduler.live()[rung] != scheduler.entered()[rung])
  claim scheduler.has_allowed_retry(rung) == scheduler.has_retry(rung)

  entered = scheduler.entered()
  live = scheduler.live()
  crashes_leave_gaps(scheduler.paths, rung, plan.retries)
  waiting_retries_are_due(scheduler, rung)
  if live[rung] < entered[rung] {
    counts_are_nested(scheduler.paths, 0)
    counts_are_sound(plan, entered, live, scheduler.paths)
    pacing.extra_job_is_sound(plan, entered, live, rung)
    pacing.extra_job_adds_its_price(plan, live, rung, plan.rungs.size)
    pacing.owed_is_within_the_search(plan, entered, live.with_item_at(rung, live[rung] + 1))
  }
}

// So on course, a retry that's waiting on any rung is allowed.
proof fn none_is_waiting_if_none_is_allowed<Candidate: Owned>(scheduler: Scheduler<Candidate>) {
  spec plan = scheduler.plan

  require scheduler.is_on_course()

  claim if (every rung in 0..plan.rungs.size { not scheduler.has_allowed_retry(rung) }) {
    every path in scheduler.paths { not awaits_retry(path, plan.retries) }
  }

  if scheduler.paths.find_where(path => awaits_retry(path, plan.retries)) is some(id) {
    rung = scheduler.paths[id].scores.size
    budget_covers_a_retry(scheduler, rung)
  }
}

// With no retry waiting, the effort spent, reserved and held back is that of the whole search.
proof fn starters_are_paid_for<Candidate: Owned>(scheduler: Scheduler<Candidate>) {
  spec plan = scheduler.plan

  require scheduler.is_on_course()
  require every path in scheduler.paths { not awaits_retry(path, plan.retries) }

  claim scheduler.entered() == scheduler.live()
  claim scheduler.spent + scheduler.reserved + scheduler.held_back()
    == pacing.whole_search_effort(plan, scheduler.entered()[0], plan.rungs.size)

  // Nobody has failed, so only a retry that's waiting could leave a place empty.
  prove every rung, count in scheduler.live() { count == scheduler.entered()[rung] }

  pacing.owed_completes_the_search(plan, scheduler.entered(), scheduler.live(), plan.rungs.size)
}

// And a newcomer then only fits if the budget covers a whole search with one more starter.
proof fn newcomer_is_paid_for<Candidate: Owned>(scheduler: Scheduler<Candidate>) {
  spec plan = scheduler.plan

  require scheduler.is_on_course(), scheduler.fits(0)
  require every path in scheduler.paths { not awaits_retry(path, plan.retries) }

  claim pacing.whole_search_effort(plan, scheduler.entered()[0] + 1, plan.rungs.size) <= plan.budget

  live = scheduler.live()
  starters_are_paid_for(scheduler)
  pacing.extra_job_adds_its_price(plan, live, 0, plan.rungs.size)
  pacing.owed_completes_the_search(
    plan,
    scheduler.entered(),
    live.with_item_at(0, live[0] + 1),
    plan.rungs.size,
  )
}
