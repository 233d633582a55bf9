// Lemmas about a paced search's retries.

part of halving

proof fn waiting_retries_are_due<Candidate: Owned>(scheduler: Scheduler<Candidate>, rung: Int) {
  require scheduler.plan.paced, 0 <= rung < scheduler.plan.rungs.size
  claim scheduler.has_retry(rung) == (scheduler.rungs[rung].retries_waiting > 0)
  claim scheduler.has_allowed_retry(rung) == (scheduler.has_retry(rung) and scheduler.fits(rung))
}

proof fn no_retry_is_left<Candidate: Owned>(scheduler: Scheduler<Candidate>) {
  spec plan = scheduler.plan

  require plan.paced, scheduler.reserved == 0
  require every rung in 0..plan.rungs.size { not scheduler.has_newcomer_or_retry(rung) }

  claim every path in scheduler.paths { path.crashes == 0 or path.crashes > plan.retries }

  prove every path in scheduler.paths { path.running is none }
  if scheduler.paths.find_where(path => awaits_retry(path, plan.retries)) is some(id) {
    prove scheduler.has_newcomer_or_retry(scheduler.paths[id].scores.size)
  }
}

// A crash leaves its place empty until it's retried.
proof fn crashes_leave_gaps(all: [Path], rung: Int, retries: Int) {
  require every path in all { path.crashes <= retries }
  claim count_entered(all, rung) == count_live(all, rung) + count_awaiting_retry(all, rung, retries)
}
