// The workers that the large searches share.

import halving { Job, Scheduler }
import random

// Runs a search to its end, with 64 jobs out at a time that end in a random order. Each candidate
// is its own score. A job that has a retry left may crash, and then reports `crash_uses` as the
// effort that it used.
pub fn run_to_end(
  edit scheduler: Scheduler<F64>,
  edit rng: random.Rng,
  crash_chance: F64,
  crash_uses: Int? = none,
) {
  var running = List<Job>()
  loop {
    while running.size < 64 and scheduler.next() is :run(job) { running.push(job) }
    if running.is_empty() { break }

    job = running.swap_remove(rng.below(running.size))
    if job.retry < scheduler.plan.retries and rng.chance(crash_chance) {
      scheduler.report_crash(job, used: crash_uses)
    } else {
      scheduler.report(job, scheduler.candidate(job.candidate))
    }
  }
}
