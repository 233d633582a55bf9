// Lemmas for the laws in proved.stet about changing the budget before a search starts, or after it
// has ended.

part of halving

// Until its first job, a search has only its plan and its candidates to tell it from any other.
internal proof fn nothing_has_happened<Candidate: Owned>(scheduler: Scheduler<Candidate>) {
  spec plan = scheduler.plan
  spec zeros = List.filled(plan.rungs.size, 0)

  require every path in scheduler.paths { path.trials.is_empty() and path.running is none }

  claim scheduler.spent == 0 and scheduler.reserved == 0 and scheduler.held_back() == 0
  claim scheduler.entered() == zeros and scheduler.live() == zeros
  claim every state in scheduler.rungs { state.ranking.entries.is_empty() }
  claim every path in scheduler.paths {
    path.scores.is_empty() and path.crashes == 0 and path.spent == 0
  }

  prove every path in scheduler.paths {
    path.scores.is_empty() and path.crashes == 0 and path.spent == 0
  }

  pacing.nothing_is_owed_at_first(plan, plan.rungs.size)
}

// Who is due, and which places are free, doesn't depend on the budget.
internal proof fn budget_brings_no_candidates<Candidate: Owned>(
  ended: Scheduler<Candidate>,
  changed: Scheduler<Candidate>,
) {
  spec plan = ended.plan
  spec ending = Step.done(:out_of_candidates)

  require if plan.paced { ended.is_paced_choice(ending) } else { ended.is_unpaced_choice(ending) }
  require identical(changed.paths, ended.paths)
  require changed.plan == Plan { ..plan, budget: changed.plan.budget }

  claim every rung in 0..plan.rungs.size {
    if plan.paced {
      not changed.has_allowed(rung) and not changed.has_newcomer_or_retry(rung)
    } else {
      not changed.has_due(rung)
    }
  }

  prove every id in 0..ended.paths.size {
    every rung in 0..plan.rungs.size { changed.is_due(id, rung) == ended.is_due(id, rung) }
  }
}
