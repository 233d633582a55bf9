// Laws about the package's calls, each on a function that makes them. Users can't import this file.

import ./halving { Job, Plan, Scheduler }

// Editing a candidate in place changes that one alone, and nothing about the search.
pub fn replace_candidate(edit scheduler: Scheduler<Int>, id: Size, value: Int) {
  require id < scheduler.paths.size
  claim scheduler.candidate(id) == value
  claim every other in 0..scheduler.paths.size {
    other == id or scheduler.candidate(other) == (old scheduler).candidate(other)
  }

  claim scheduler.plan == old scheduler.plan and identical(scheduler.paths, old scheduler.paths)

  scheduler.candidate(id) = value
}

// Whatever numbers a worker sends back, they can be checked without a panic, and are only taken for
// a running job if they're exactly that job's.
pub fn is_reply_expected(
  scheduler: Scheduler<Int>,
  candidate: Int,
  rung: Int,
  from: Int,
  to: Int,
  retry: Int,
) -> Bool {
  claim never panics
  claim result == any path in scheduler.paths {
    path.running is some(sent)
      and (sent.candidate, sent.rung, sent.from, sent.to, sent.retry)
        == (candidate, rung, from, to, retry)
  }

  job = Job.of(candidate, rung, from, to, retry) else return false
  scheduler.is_running(job)
}

// A search that has handed out no job, whatever other calls it has had, accepts any budget that a
// plan can have. It's then identical to one that was made with that budget, so it runs the same.
pub fn change_budget_first(take scheduler: Scheduler<Int>, budget: Int) -> ProofOnly<Bool> {
  require budget >= 0
  require every path in scheduler.paths { path.trials.is_empty() and path.running is none }
  claim succeeds and result

  candidates = List.filled_by(scheduler.paths.size, id => scheduler.candidate(id))
  made = Scheduler<Int>.new(candidates, Plan { ..scheduler.plan, budget })
  proof halving.nothing_has_happened(scheduler)
  proof halving.nothing_has_happened(made)
  scheduler.set_budget(budget)
  proof_only(identical(scheduler, made))
}

// No budget restarts a search that has ended out of candidates.
pub fn change_budget_last(edit scheduler: Scheduler<Int>, budget: Int) -> Bool {
  claim result

  if scheduler.next() != :done(:out_of_candidates) { return true }
  spec ended = scheduler
  scheduler.set_budget(budget) catch _ {}
  proof halving.budget_brings_no_candidates(ended, scheduler)
  scheduler.next() == :done(:out_of_candidates)
}
