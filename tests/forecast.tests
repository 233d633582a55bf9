import halving { Forecast, Fraction, Plan, forecast }
import sim
import tasks

const most = Int.max_value()

fn plan_with(budget: Int) -> Plan { Plan { budget, rungs: [1, 3, 9, 27, 81], goal: :highest } }

fn outcome(plan: Plan, candidates: Int) -> (List<Int>, Int) {
  Forecast { scores, effort } = forecast(plan, candidates)
  (scores, effort)
}

test "a forecast starts as many as the budget can see through" {
  expect outcome(plan_with(400), 300) == ([118, 39, 13, 4, 1], 400)
  expect outcome(plan_with(297), 300) == ([81, 27, 9, 3, 1], 297)
  expect outcome(plan_with(296), 300) == ([80, 26, 8, 2, 0], 216)
  expect outcome(plan_with(0), 300) == ([0, 0, 0, 0, 0], 0)
}

test "trials that don't resume pay for each rung in full" {
  expect outcome(Plan { ..plan_with(400), resumes: false }, 300) == ([80, 26, 8, 2, 0], 284)
}

test "a forecast starts no more candidates than there are" {
  expect outcome(plan_with(2_000), 50) == ([50, 16, 5, 1, 0], 130)
  expect outcome(plan_with(2_000), 0) == ([0, 0, 0, 0, 0], 0)
}

test "a forecast answers at once for any number of candidates" {
  expect forecast(plan_with(400), each(1_000_000_000_000, most)) == forecast(plan_with(400), 300)
  expect outcome(Plan { ..plan_with(most), rungs: [1] }, most) == ([most], most)

  everyone = Plan { ..plan_with(most), rungs: [1, 2], top: Fraction(most, most) }
  expect outcome(everyone, most) == ([most / 2, most / 2], most - 1)
}

test "an effort that's too large for an Int doesn't fit" {
  expect outcome(Plan { ..plan_with(most), rungs: [1, most] }, each(3, most)) == ([2, 0], 2)
}

test "a forecast refuses a bad plan with the usual error" {
  expect forecast(plan_with(-1), each(0, 300)) fails :negative_budget
  expect forecast(Plan { ..plan_with(400), rungs: [] }, 300) fails :no_rungs
  expect forecast(Plan { ..plan_with(400), top: Fraction(1, 0) }, 300) fails :bad_fraction
}

fn panics_on(candidates: Int) -> Bool {
  tasks.isolated(() => _ = forecast(plan_with(400), candidates)) catch tasks.StopReport(report) {
    return report.reason is :panic
  }

  false
}

test "a negative number of candidates panics" {
  sim.allow_panics(1)
  candidates = each(-1, 0)
  expect panics_on(candidates) == (candidates < 0)
}
