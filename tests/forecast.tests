import halving { Forecast, Fraction, Plan, forecast }
import sim
import tasks
import ./support/helpers { five_rungs, unpaced }

const most = Int.max_value()

fn outcome(plan: Plan, candidates: Int) -> (List<Int>, Int) {
  Forecast { scores, effort } = forecast(plan, candidates)
  (scores, effort)
}

test "a forecast starts as many as the budget can see through" {
  expect outcome(unpaced(400, five_rungs), 300) == ([118, 39, 13, 4, 1], 400)
  expect outcome(unpaced(297, five_rungs), 300) == ([81, 27, 9, 3, 1], 297)
  expect outcome(unpaced(296, five_rungs), 300) == ([80, 26, 8, 2, 0], 216)
  expect outcome(unpaced(0, five_rungs), 300) == ([0, 0, 0, 0, 0], 0)
}

test "trials that don't resume pay for each rung in full" {
  expect outcome(Plan { ..unpaced(400, five_rungs), resumes: false }, 300)
    == ([80, 26, 8, 2, 0], 284)
}

test "a forecast starts no more candidates than there are" {
  expect outcome(unpaced(2_000, five_rungs), 50) == ([50, 16, 5, 1, 0], 130)
  expect outcome(unpaced(2_000, five_rungs), 0) == ([0, 0, 0, 0, 0], 0)
}

test "a forecast answers at once for any number of candidates" {
  expect forecast(unpaced(400, five_rungs), each(1_000_000_000_000, most))
    == forecast(unpaced(400, five_rungs), 300)
  expect outcome(unpaced(most, [1]), most) == ([most], most)

  everyone = Plan { ..unpaced(most, [1, 2]), top: Fraction(most, most) }
  expect outcome(everyone, most) == ([most / 2, most / 2], most - 1)
}

test "an effort that's too large for an Int doesn't fit" {
  expect outcome(unpaced(most, [1, most]), each(3, most)) == ([2, 0], 2)
}

test "a forecast refuses a bad plan with the usual error" {
  expect forecast(unpaced(-1, five_rungs), each(0, 300)) fails :negative_budget
  expect forecast(unpaced(400, []), 300) fails :no_rungs
  expect forecast(Plan { ..unpaced(400, five_rungs), top: Fraction(1, 0) }, 300) fails :bad_fraction
}

fn panics_on(candidates: Int) -> Bool {
  tasks.isolated(
    () => _ = forecast(unpaced(400, five_rungs), candidates)
  ) catch tasks.StopReport(report) {
    return report.reason is :panic
  }

  false
}

test "a negative number of candidates panics" {
  sim.allow_panics(1)
  candidates = each(-1, 0)
  expect panics_on(candidates) == (candidates < 0)
}
