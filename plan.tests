fn sample() -> Plan { Plan { budget: 100, rungs: [1, 3, 9], goal: :highest } }

test "by default the top is a third, trials resume, and there are no retries and no pacing" {
  plan = sample()
  expect (plan.top, plan.resumes, plan.retries, plan.paced) == (Fraction(1, 3), true, 0, false)
}

test "the smallest and the largest settings are accepted" {
  Plan { budget: 0, rungs: [1], goal: :lowest, top: Fraction(1, 1) }.validate()

  most = Int.max_value()
  Plan { budget: most, rungs: [1, most], goal: :lowest, top: Fraction(1, most) }.validate()
}

expect Plan { ..sample(), budget: -1 }.validate() fails :negative_budget
expect Plan { ..sample(), retries: -1 }.validate() fails :negative_retries
expect Plan { ..sample(), rungs: [] }.validate() fails :no_rungs
expect Plan { ..sample(), rungs: [0, 1] }.validate() fails :rung_too_small(0)
expect Plan { ..sample(), rungs: [1, 3, 3] }.validate() fails :rung_too_small(2)
expect Plan { ..sample(), rungs: [3, 1, 9] }.validate() fails :rung_too_small(1)

test "a fraction has to be more than 0, and at most 1" {
  top = each(Fraction(0, 3), Fraction(4, 3), Fraction(1, 0), Fraction(-1, 3), Fraction(-1, -3))
  expect Plan { ..sample(), top }.validate() fails :bad_fraction
}

test "an error names the rung that's too small" {
  expect "{PlanError.rung_too_small(0)}" == "rung 0 must allow some effort"
  expect "{PlanError.rung_too_small(2)}" == "rung 2 must allow more effort than the one below it"
}

test "the other errors say which setting is wrong" {
  expect "{PlanError.negative_budget}" == "the budget can't be negative"
  expect "{PlanError.no_rungs}" == "a plan needs at least one rung"
  expect "{PlanError.bad_fraction}" == "the top fraction must be more than 0, and at most 1"
  expect "{PlanError.negative_retries}" == "the number of retries can't be negative"
}

test "only a candidate that resumes has a head start" {
  expect sample().head_start(0) == 0 and sample().head_start(2) == 3
  expect Plan { ..sample(), resumes: false }.head_start(2) == 0
}
