// Lemmas about how the effort that's held back changes, as jobs start and end.

part of pacing

proof fn no_rung_is_overfilled(plan: Plan, entered: [Int], live: [Int], rung: Int) {
  require is_sound(plan, entered, live), 0 <= rung < plan.rungs.size
  claim expected_on(plan, entered, live, rung) >= live[rung]

  if rung > 0 { no_rung_is_overfilled(plan, entered, live, rung - 1) }
}

pub proof fn more_rungs_owe_more(plan: Plan, entered: [Int], live: [Int], fewer: Int, more: Int) {
  require is_sound(plan, entered, live), 0 <= fewer <= more <= plan.rungs.size
  claim 0 <= owed(plan, entered, live, fewer) <= owed(plan, entered, live, more)

  if more > 0 {
    more_rungs_owe_more(plan, entered, live, min(fewer, more - 1), more - 1)
    no_rung_is_overfilled(plan, entered, live, more - 1)
  }
}

pub proof fn nothing_is_owed_at_first(plan: Plan, rungs: Int) {
  require plan.is_valid(), 1 <= rungs <= plan.rungs.size

  spec zeros = List.filled(plan.rungs.size, 0)
  claim owed(plan, zeros, zeros, rungs) == 0 and expected_on(plan, zeros, zeros, rungs - 1) == 0
  claim cost_of_jobs(plan, zeros, rungs) == 0

  if rungs > 1 { nothing_is_owed_at_first(plan, rungs - 1) }
}

// A newcomer needs no place, and a retry uses one that a crash left empty.
pub proof fn extra_job_is_sound(plan: Plan, entered: [Int], live: [Int], rung: Int) {
  require is_sound(plan, entered, live), 0 <= rung < plan.rungs.size
  require rung == 0 or live[rung] < entered[rung]

  spec after = live.with_item_at(rung, live[rung] + 1)
  claim is_sound(plan, entered, after) and owed(plan, entered, after, plan.rungs.size) >= 0

  more_rungs_owe_more(plan, entered, after, 0, plan.rungs.size)
}

pub proof fn free_place_is_owed(plan: Plan, entered: [Int], live: [Int], rung: Int) {
  require is_sound(plan, entered, live), 1 <= rung < plan.rungs.size
  require entered[rung] < plan.top.portion(live[rung - 1])
  claim plan.price(rung) <= owed(plan, entered, live, plan.rungs.size)

  no_rung_is_overfilled(plan, entered, live, rung - 1)
  plans.portion_grows(plan.top, live[rung - 1], expected_on(plan, entered, live, rung - 1))
  more_rungs_owe_more(plan, entered, live, 0, rung)
  more_rungs_owe_more(plan, entered, live, rung + 1, plan.rungs.size)
}

// A promotion was already expected, so its cost is all that comes off the effort held back.
pub proof fn promotion_is_prepaid(plan: Plan, entered: [Int], live: [Int], rung: Int, rungs: Int) {
  require entered.size == live.size, 1 <= rung < live.size, 1 <= rungs <= live.size

  spec now_entered = entered.with_item_at(rung, entered[rung] + 1)
  spec now_live = live.with_item_at(rung, live[rung] + 1)
  claim expected_on(plan, now_entered, now_live, rungs - 1)
    == expected_on(plan, entered, live, rungs - 1)
  claim owed(plan, now_entered, now_live, rungs)
    == owed(plan, entered, live, rungs) - if rung < rungs { plan.price(rung) } else { 0 }

  if rungs > 1 { promotion_is_prepaid(plan, entered, live, rung, rungs - 1) }
}

// A crash opens no places, so it never adds to the effort held back.
pub proof fn fewer_live_owe_less(
  plan: Plan,
  entered: [Int],
  fewer: [Int],
  more: [Int],
  rungs: Int,
) {
  require is_sound(plan, entered, fewer), more.size == fewer.size, 1 <= rungs <= plan.rungs.size
  require every rung, count in fewer { count <= more[rung] }
  claim expected_on(plan, entered, fewer, rungs - 1) <= expected_on(plan, entered, more, rungs - 1)
  claim owed(plan, entered, fewer, rungs) <= owed(plan, entered, more, rungs)

  if rungs > 1 {
    rung = rungs - 1
    fewer_live_owe_less(plan, entered, fewer, more, rung)
    no_rung_is_overfilled(plan, entered, fewer, rung - 1)
    plans.portion_grows(
      plan.top,
      expected_on(plan, entered, fewer, rung - 1),
      expected_on(plan, entered, more, rung - 1),
    )
  }
}

pub proof fn full_rungs_owe_nothing(plan: Plan, entered: [Int], live: [Int], rungs: Int) {
  require entered.size == live.size, 1 <= rungs <= live.size
  require every rung in 1..live.size { entered[rung] == plan.top.portion(live[rung - 1]) }
  claim owed(plan, entered, live, rungs) == 0
  claim expected_on(plan, entered, live, rungs - 1) == live[rungs - 1]

  if rungs > 1 { full_rungs_owe_nothing(plan, entered, live, rungs - 1) }
}

// The jobs so far, those that are owed and the whole search cost the same under another budget.
pub proof fn budget_changes_no_cost(
  plan: Plan,
  budget: Int,
  entered: [Int],
  live: [Int],
  rungs: Int,
) {
  require rungs >= 0, entered.size > 0

  spec changed = Plan { ..plan, budget }
  claim expected_on(changed, entered, live, rungs) == expected_on(plan, entered, live, rungs)
  claim owed(changed, entered, live, rungs) == owed(plan, entered, live, rungs)
  claim cost_of_jobs(changed, live, rungs) == cost_of_jobs(plan, live, rungs)
  claim whole_search_scores(changed, entered[0], rungs)
    == whole_search_scores(plan, entered[0], rungs)
  claim whole_search_effort(changed, entered[0], rungs)
    == whole_search_effort(plan, entered[0], rungs)

  if rungs > 0 {
    budget_changes_no_cost(plan, budget, entered, live, rungs - 1)
  }
}
