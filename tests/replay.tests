// A search can't be saved, so README.md says to restore one from a log of its calls.

import halving { Job, Plan, Scheduler }
import random

type Call = next | report(Job, F64) | crash(Job, Int) | set_budget(Int)

fn Scheduler.make(edit self, call: Call) {
  match call {
    :next => _ = @next()
    :report(job, score) => @report(job, score)
    :crash(job, used) => @report_crash(job, used)
    :set_budget(budget) => @set_budget(budget) catch :below_committed(_) {}
  }
}

fn random_call(edit rng: random.Rng, scheduler: Scheduler<Int>) -> Call {
  job = rng.choice(scheduler.paths.filter_map(path => path.running)) else return :next
  match rng.below(10) {
    0 => :set_budget(rng.below(150))
    1 => :crash(job, rng.below(job.cost() + 1))
    2..=4 => :report(job, rng.float())
    else => :next
  }
}

test "replaying a log of every call, in order, restores a search" (seed: u64) {
  var rng = random.new(seed)
  plan = Plan { budget: 99, rungs: [1, 3, 9], goal: :highest, retries: 1, paced: each(false, true) }
  var original = Scheduler<Int>.new(List.filled(30, 0), plan), log = List<Call>()
  for _ in 0..rng.below(200) {
    call = random_call(edit rng, original)
    original.make(call)
    log.push(call)
  }

  var restored = Scheduler<Int>.new(List.filled(30, 0), plan)
  for call in log { restored.make(call) }
  expect restored == original
}
