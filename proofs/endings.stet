// Lemmas about a paced search that allows no job.

part of halving

// If all of a ranking's first so many have entered a rung, then at least that many have.
proof fn top_entrants_are_counted(ranked: Ranking, all: [Path], rung: Int, size: Int) {
  require 0 <= size <= ranked.entries.size
  require every entry in ranked.entries[..size] {
    entry.candidate < all.size and has_entered(all[entry.candidate], rung)
  }

  claim size <= count_entered(all, rung)

  ids = range_list(0, all.size).filter(id => has_entered(all[id], rung))
  top = ranked.entries[..size]
  prove every entry in top { ids.has(entry.candidate) } by {
    prove range_list(0, all.size)[entry.candidate] == entry.candidate
  }

  pigeonhole(top, entry => Int(entry.candidate), ids)
}

// The top is as large as the number of places, so if one is free, someone there has yet to enter.
proof fn free_place_has_a_taker<Candidate: Owned>(scheduler: Scheduler<Candidate>, rung: Int) {
  require 1 <= rung < scheduler.plan.rungs.size, scheduler.has_free_place(rung)
  claim scheduler.has_allowed(rung)

  all = scheduler.paths
  below = scheduler.rungs[rung - 1].ranking
  size = scheduler.plan.top.portion(below.entries.size)
  if below.entries[..size].find_where(entry => not has_entered(all[entry.candidate], rung))
      is some(at) {
    positions_are_ranks(below, all, rung - 1)
    plans.portion_rounds_down(scheduler.plan.top, below.entries.size, at + 1)

    // This candidate is the taker.
    prove scheduler.is_allowed(below.entries[at].candidate, rung)
  } else {
    top_entrants_are_counted(below, all, rung, size)
  }
}

proof fn places_are_filled<Candidate: Owned>(scheduler: Scheduler<Candidate>) {
  spec plan = scheduler.plan

  require plan.paced, every rung in 0..plan.rungs.size { not scheduler.has_allowed(rung) }

  claim every rung in 1..plan.rungs.size { not scheduler.has_free_place(rung) }
  claim if scheduler.reserved == 0 {
    pacing.owed(plan, scheduler.entered(), scheduler.live(), plan.rungs.size) == 0
      and every rung in 1..plan.rungs.size {
        scheduler.entered()[rung] == plan.top.portion(scheduler.live()[rung - 1])
      }
  }

  prove every rung in 1..plan.rungs.size { not scheduler.has_free_place(rung) } by {
    if scheduler.has_free_place(rung) { free_place_has_a_taker(scheduler, rung) }
  }

  if scheduler.reserved == 0 {
    prove every path in scheduler.paths { path.running is none }
    prove every rung in 1..plan.rungs.size {
      scheduler.entered()[rung] == plan.top.portion(scheduler.live()[rung - 1])
    } by {
      prove scheduler.live()[rung - 1] == count_scored(scheduler.paths, rung - 1)
      prove not scheduler.has_free_place(rung)
      plans.portion_rounds_down(plan.top, scheduler.live()[rung - 1], scheduler.entered()[rung] + 1)
    }

    pacing.full_rungs_owe_nothing(plan, scheduler.entered(), scheduler.live(), plan.rungs.size)
  }
}

// With every crash made good and nothing running, everyone who has entered a rung has a score
// there.
proof fn entrants_have_scored(all: [Path], rung: Int) {
  require have_recovered(all), every path in all { path.running is none }
  claim count_scored(all, rung) == count_live(all, rung) == count_entered(all, rung)
}

// The search started as many as would fit, and only one number of starters does that.
proof fn smooth_ending_is_forecast<Candidate: Owned>(scheduler: Scheduler<Candidate>) {
  spec plan = scheduler.plan
  spec all = scheduler.paths
  spec rungs = plan.rungs.size

  require plan.paced, scheduler.reserved == 0, is_smooth(all), have_recovered(all)
  require every rung in 0..rungs { not scheduler.has_allowed(rung) }

  claim every expected: Forecast {
    if pacing.is_forecast(expected, plan, all.size) { scheduler.is_as_forecast(expected) }
  }

  entered = scheduler.entered()
  live = scheduler.live()
  starters = live[0]
  places_are_filled(scheduler)
  prove every rung in 0..rungs { count_scored(all, rung) == live[rung] == entered[rung] } by {
    entrants_have_scored(all, rung)
  }

  prove every rung in 0..rungs {
    live[rung] == pacing.whole_search_scores(plan, starters, rung)
  }

  pacing.owed_completes_the_search(plan, entered, live, rungs)

  // The effort spent is that of a whole search with this many starters.
  prove scheduler.spent == pacing.whole_search_effort(plan, starters, rungs)
  if all.find_where(path => path.scores.is_empty()) is some(id) {
    entrants_have_scored(all, 0)

    // Someone is still waiting to start, so one more starter can't have fitted.
    prove scheduler.is_due(id, 0) and not scheduler.fits(0)
    pacing.extra_job_adds_its_price(plan, live, 0, rungs)
    pacing.owed_completes_the_search(plan, entered, live.with_item_at(0, starters + 1), rungs)
  }

  // So it's the largest search that the budget covers, as a forecast is.
  prove starters == all.size or pacing.whole_search_effort(plan, starters + 1, rungs) > plan.budget
  prove every expected: Forecast {
    if pacing.is_forecast(expected, plan, all.size) { expected.scores[0] == starters }
  } by {
    other = expected.scores[0]
    if other < starters {
      pacing.more_starters_cost_more(plan, other + 1, starters, rungs)
    }

    if other > starters {
      pacing.more_starters_cost_more(plan, starters + 1, other, rungs)
    }
  }
}
