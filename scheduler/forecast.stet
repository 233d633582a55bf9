// The forecast, and when a paced search is sure to end as it says.

part of halving

// How a paced search of this many candidates ends, if nothing crashes and every job uses its whole
// cost. The plan needn't ask for pacing.
pub fn forecast(plan: Plan, candidates: Int) -> Forecast fails PlanError {
  require candidates >= 0
  claim never panics
  claim terminates
  claim succeeds == plan.is_valid()
  claim if fails PlanError(fault) { plan.has_fault(fault) }
  claim if succeeds { pacing.is_forecast(result, plan, candidates) }

  plan.validate()
  pacing.largest_search(plan, candidates)
}

// The claims that a search ends as forecast are written in terms of these definitions, which are
// never compiled.

// Whether the search has had just the scores and the effort that the forecast gives.
spec fn Scheduler.is_as_forecast(self, expected: Forecast) -> Bool {
  expected.effort == @spent
    and expected.scores.size == @plan.rungs.size
    and every rung, scores in expected.scores { scores == count_scored(@paths, rung) }
}

// Whether a paced search can still end as forecast. It's smooth, nobody has failed, and the budget
// covers the whole search of those who have started, with any retries that are waiting.
spec fn Scheduler.is_on_course(self) -> Bool {
  @plan.paced
    and is_smooth(@paths)
    and (every path in @paths { path.crashes <= @plan.retries })
    and pacing.whole_search_effort(@plan, @entered()[0], @plan.rungs.size) <= @plan.budget
}

// Whether every crash was free, and every job that gave a score used its whole cost.
spec fn is_smooth(all: [Path]) -> Bool {
  every path in all {
    every trial in path.trials { is_smooth_trial(trial) }
  }
}

spec fn is_smooth_trial(trial: Trial) -> Bool {
  trial.used == if trial.outcome is :crashed { 0 } else { trial.job.to - trial.job.from }
}

// Whether everyone who has crashed has given a score since.
spec fn have_recovered(all: [Path]) -> Bool {
  every path in all { path.crashes == 0 }
}
