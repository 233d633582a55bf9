// Laws about the package's calls, each on a function that makes them. Users can't import this file.

import ./halving { Job, Scheduler }

// Editing a candidate in place changes that one alone, and nothing about the search.
pub fn replace_candidate(edit scheduler: Scheduler<Int>, id: Size, value: Int) {
  require id < scheduler.paths.size
  claim scheduler.candidate(id) == value
  claim every other in 0..scheduler.paths.size {
    other == id or scheduler.candidate(other) == (old scheduler).candidate(other)
  }

  claim scheduler.plan == old scheduler.plan and identical(scheduler.paths, old scheduler.paths)

  scheduler.candidate(id) = value
}

// Whatever numbers a worker sends back, they can be checked without a panic, and are only taken for
// a running job if they're exactly that job's.
pub fn is_reply_expected(
  scheduler: Scheduler<Int>,
  candidate: Int,
  rung: Int,
  from: Int,
  to: Int,
  retry: Int,
) -> Bool {
  claim never panics
  claim result == any path in scheduler.paths {
    path.running is some(sent)
      and (sent.candidate, sent.rung, sent.from, sent.to, sent.retry)
        == (candidate, rung, from, to, retry)
  }

  job = Job.of(candidate, rung, from, to, retry) else return false
  scheduler.is_running(job)
}
