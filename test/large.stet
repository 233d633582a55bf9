// Runs a search of 10,000 candidates, or as many as the argument says, with 64 jobs out at a time.
// Each candidate is its own true quality, which every rung measures exactly, so the best must win.

import halving { Plan, Scheduler }
import random
import ./workers

fn main() {
  count = Env.args().first()?.to_int() else 10_000
  var rng = random.new(1)
  qualities = List.filled_by(count, _ => rng.float())
  plan = Plan { budget: 10 * count, rungs: [1, 3, 9, 27, 81], goal: :highest, retries: 50 }
  var scheduler = Scheduler<F64>.new(qualities, plan)
  workers.run_to_end(edit scheduler, edit rng, crash_chance: 0.05)

  leader = scheduler.leader() else panic("nobody leads")
  if leader.rung != 4 or leader.score != qualities.max() { panic("the best candidate didn't win") }
  if scheduler.standings().size != count { panic("the standings don't list everyone") }
  Console.print("{count} candidates used {scheduler.spent} of {plan.budget}")
}
