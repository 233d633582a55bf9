// Runs paced searches of 10,000 candidates, or as many as the argument says, with 64 jobs out at a
// time. The budget can't cover them all, and any crash is free, so each must end as forecast.

import halving { Plan, Scheduler }
import random
import ./workers

fn main() {
  count = Env.args().first()?.to_int() else 10_000
  plan = Plan { budget: 3 * count, rungs: [1, 3, 9, 27, 81], goal: :highest, paced: true }
  run(count, plan)
  run(count, Plan { ..plan, retries: 3 })
}

// One job in five crashes, of those that have a retry left.
fn run(count: Int, plan: Plan) {
  var rng = random.new(1)
  var scheduler = Scheduler<F64>.new(List.filled_by(count, _ => rng.float()), plan)
  workers.run_to_end(edit scheduler, edit rng, crash_chance: 0.2, crash_uses: 0)

  expected = halving.forecast(plan, count)
  standings = scheduler.standings()
  scores = List.filled_by(5, rung => Int(standings.count(row => row.path.scores.size > rung)))
  if scores != expected.scores or scheduler.spent != expected.effort { panic("not as forecast") }
  if scheduler.leader()?.rung != 4 { panic("nobody reached the last rung") }
  Console.print("{count} candidates gave {scores} scores, for {scheduler.spent} of {plan.budget}")
}
