// Lemmas about the effort of a whole search, and how the jobs of one that's under way compare with
// it, with or without crashes.

part of pacing

pub proof fn nobody_costs_nothing(plan: Plan, rungs: Int) {
  require plan.is_valid(), rungs >= 0
  claim whole_search_effort(plan, 0, rungs) == 0
  claim every rung in 0..=rungs { whole_search_scores(plan, 0, rung) == 0 }

  if rungs > 0 { nobody_costs_nothing(plan, rungs - 1) }
}

proof fn more_rungs_cost_more(plan: Plan, starters: Int, fewer: Int, more: Int) {
  require plan.is_valid(), starters >= 0, 0 <= fewer <= more <= plan.rungs.size
  claim 0 <= whole_search_effort(plan, starters, fewer) <= whole_search_effort(plan, starters, more)

  if more > 0 {
    more_rungs_cost_more(plan, starters, min(fewer, more - 1), more - 1)
  }
}

pub proof fn more_starters_cost_more(plan: Plan, fewer: Int, more: Int, rungs: Int) {
  require plan.is_valid(), 0 <= fewer <= more, 0 <= rungs <= plan.rungs.size
  claim whole_search_scores(plan, fewer, rungs) <= whole_search_scores(plan, more, rungs)
  claim whole_search_effort(plan, fewer, rungs) <= whole_search_effort(plan, more, rungs)

  if rungs > 0 {
    rung = rungs - 1
    more_starters_cost_more(plan, fewer, more, rung)
  }
}

pub proof fn extra_job_adds_its_price(plan: Plan, jobs: [Int], rung: Int, rungs: Int) {
  require 0 <= rung < jobs.size, rungs >= 0
  claim cost_of_jobs(plan, jobs.with_item_at(rung, jobs[rung] + 1), rungs)
    == cost_of_jobs(plan, jobs, rungs) + if rung < rungs { plan.price(rung) } else { 0 }

  if rungs > 0 { extra_job_adds_its_price(plan, jobs, rung, rungs - 1) }
}

// If no place is lost to a crash, the jobs so far and those that are owed make up a whole search.
pub proof fn owed_completes_the_search(plan: Plan, entered: [Int], live: [Int], rungs: Int) {
  require entered.size == live.size, 1 <= rungs <= live.size
  require every rung in 1..live.size { entered[rung] == live[rung] }
  claim expected_on(plan, entered, live, rungs - 1) == whole_search_scores(plan, live[0], rungs - 1)
  claim cost_of_jobs(plan, live, rungs) + owed(plan, entered, live, rungs)
    == whole_search_effort(plan, live[0], rungs)

  if rungs > 1 { owed_completes_the_search(plan, entered, live, rungs - 1) }
}

proof fn fewer_jobs_cost_less(plan: Plan, fewer: [Int], more: [Int], rungs: Int) {
  require plan.is_valid(), fewer.size == more.size, 0 <= rungs <= more.size == plan.rungs.size
  require every rung, count in fewer { count <= more[rung] }
  claim cost_of_jobs(plan, fewer, rungs) <= cost_of_jobs(plan, more, rungs)

  if rungs > 0 { fewer_jobs_cost_less(plan, fewer, more, rungs - 1) }
}

// While places are empty after crashes, those jobs make up no more than a whole search.
pub proof fn owed_is_within_the_search(plan: Plan, entered: [Int], live: [Int]) {
  spec rungs = plan.rungs.size

  require is_sound(plan, entered, live), live[0] <= entered[0]

  claim cost_of_jobs(plan, live, rungs) + owed(plan, entered, live, rungs)
    <= whole_search_effort(plan, entered[0], rungs)

  fewer_jobs_cost_less(plan, live, entered, rungs)
  fewer_live_owe_less(plan, entered, live, entered, rungs)
  owed_completes_the_search(plan, entered, entered, rungs)
}
