// Runs a search of 10,000 candidates, or as many as the argument says, with 64 jobs out at a time.
// Each candidate is its own true quality, which every rung measures exactly, so the best must win.

import halving { Job, Plan, Scheduler }
import random

fn main() {
  count = Env.args().first()?.to_int() else 10_000
  var rng = random.new(1)
  qualities = List.filled_by(count, _ => rng.float())
  plan = Plan { budget: 10 * count, rungs: [1, 3, 9, 27, 81], goal: :highest, retries: 50 }
  var scheduler = Scheduler<F64>.new(qualities, plan), running = List<Job>()

  loop {
    while running.size < 64 and scheduler.next() is :run(job) { running.push(job) }
    if running.is_empty() { break }

    job = running.swap_remove(rng.below(running.size))
    if rng.chance(0.05) {
      scheduler.report_crash(job)
    } else {
      scheduler.report(job, scheduler.candidate(job.candidate))
    }
  }

  leader = scheduler.leader() else panic("nobody leads")
  if leader.rung != 4 or leader.score != qualities.max() { panic("the best candidate didn't win") }
  if scheduler.standings().size != count { panic("the standings don't list everyone") }
  Console.print("{count} candidates used {scheduler.spent} of {plan.budget}")
}
