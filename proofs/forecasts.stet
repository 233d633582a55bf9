// Lemmas about the effort of a search in which every place is filled and nothing crashes.

part of pacing

proof fn nobody_costs_nothing(plan: Plan, rungs: Int) {
  require plan.is_valid(), rungs >= 0
  claim effort_from(plan, 0, rungs) == 0
  claim every rung in 0..=rungs { scores_from(plan, 0, rung) == 0 }

  if rungs > 0 { nobody_costs_nothing(plan, rungs - 1) }
}

proof fn more_rungs_cost_more(plan: Plan, starters: Int, fewer: Int, more: Int) {
  require plan.is_valid(), starters >= 0, 0 <= fewer <= more <= plan.rungs.size
  claim 0 <= effort_from(plan, starters, fewer) <= effort_from(plan, starters, more)

  if more > 0 {
    more_rungs_cost_more(plan, starters, min(fewer, more - 1), more - 1)
  }
}
