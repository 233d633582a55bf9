import halving { Forecast, Fraction, Job, Plan, Scheduler, forecast }
import random
import sim
import tasks
import ./support/generators { huge_plan, pick, plain_scores, random_plan }
import ./support/helpers { five_rungs, unpaced }

const most = Int.max_value()

fn outcome(plan: Plan, candidates: Int) -> (List<Int>, Int) {
  Forecast { scores, effort } = forecast(plan, candidates)
  (scores, effort)
}

test "a forecast starts as many as the budget can see through" {
  expect outcome(unpaced(400, five_rungs), 300) == ([118, 39, 13, 4, 1], 400)
  expect outcome(unpaced(297, five_rungs), 300) == ([81, 27, 9, 3, 1], 297)
  expect outcome(unpaced(296, five_rungs), 300) == ([80, 26, 8, 2, 0], 216)
  expect outcome(unpaced(0, five_rungs), 300) == ([0, 0, 0, 0, 0], 0)
}

test "trials that don't resume pay for each rung in full" {
  expect outcome(Plan { ..unpaced(400, five_rungs), resumes: false }, 300)
    == ([80, 26, 8, 2, 0], 284)
}

test "a forecast starts no more candidates than there are" {
  expect outcome(unpaced(2_000, five_rungs), 50) == ([50, 16, 5, 1, 0], 130)
  expect outcome(unpaced(2_000, five_rungs), 0) == ([0, 0, 0, 0, 0], 0)
}

test "a forecast answers at once for any number of candidates" {
  expect forecast(unpaced(400, five_rungs), each(1_000_000_000_000, most))
    == forecast(unpaced(400, five_rungs), 300)
  expect outcome(unpaced(most, [1]), most) == ([most], most)

  everyone = Plan { ..unpaced(most, [1, 2]), top: Fraction(most, most) }
  expect outcome(everyone, most) == ([most / 2, most / 2], most - 1)
}

test "an effort that's too large for an Int doesn't fit" {
  expect outcome(unpaced(most, [1, most]), each(3, most)) == ([2, 0], 2)
}

test "a forecast refuses a bad plan with the usual error" {
  expect forecast(unpaced(-1, five_rungs), each(0, 300)) fails :negative_budget
  expect forecast(unpaced(400, []), 300) fails :no_rungs
  expect forecast(Plan { ..unpaced(400, five_rungs), top: Fraction(1, 0) }, 300) fails :bad_fraction
}

fn panics_on(candidates: Int) -> Bool {
  tasks.isolated(
    () => _ = forecast(unpaced(400, five_rungs), candidates)
  ) catch tasks.StopReport(report) {
    return report.reason is :panic
  }

  false
}

test "a negative number of candidates panics" {
  sim.allow_panics(1)
  candidates = each(-1, 0)
  expect panics_on(candidates) == (candidates < 0)
}

test "a paced search ends as forecast, if any crashes are free and have a retry left" (seed: u64) {
  var rng = random.new(seed)
  plan = if each(false, true) { huge_plan(edit rng) } else { random_plan(edit rng) }
  count = rng.below(60)
  eagerness = 0.1 + 0.8 * rng.float()
  var scheduler = Scheduler<Int>.new(List.filled(count, 0), Plan { ..plan, paced: true })
  var running = List<Job>()
  is_changing = each(false, true)
  has_crashes = each(false, true)
  loop {
    if is_changing and rng.chance(0.2) {
      budget = pick(edit rng, [rng.below(150), plan.budget, plan.budget / 2])

      // A cut while a retry is waiting may give back the effort that it needs.
      is_retry_waiting = scheduler.paths.any(path => path.crashes > 0 and path.running is none)
      if budget >= scheduler.plan.budget or not is_retry_waiting {
        scheduler.set_budget(budget) catch :below_committed(least) { scheduler.set_budget(least) }
      }
    }

    if running.is_empty() or rng.chance(eagerness) {
      match scheduler.next() {
        :run(job) => running.push(job)
        :wait => {}
        :done(_) => break
      }
    } else {
      job = running.swap_remove(rng.below(running.size))
      if has_crashes and job.retry < plan.retries and rng.chance(0.4) {
        scheduler.report_crash(job, used: 0)
      } else {
        scheduler.report(job, pick(edit rng, plain_scores))
      }
    }
  }

  last_budget = if is_changing { scheduler.plan.budget } else { plan.budget }
  expected = forecast(Plan { ..plan, budget: last_budget, paced: rng.chance(0.5) }, count)
  expect scheduler.spent == expected.effort and expected.scores.size == plan.rungs.size
  for rung, scores in expected.scores {
    expect scheduler.paths.count(path => path.scores.size > rung) == scores
  }
}
