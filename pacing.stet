// The arithmetic of a paced search. It only depends on how many candidates are on each rung, and
// never on who they are or what they scored.

part proofs/forecasts, proofs/places

import ./plan as plans { Plan }
import ./rung { Rung, entered_counts, live_counts }

// How a paced search ends: the number of scores on each rung, and the effort spent on them all.
pub data Forecast { scores: List<Int>, effort: Int }

// The cost of filling every place, present or still to open, or none if that's over the limit.
// Claims call it `owed`. To count a newcomer or a retry as if it were running, give its rung.
pub fn cost_to_fill(plan: Plan, rungs: [Rung], limit: Int, extra_job_on: Size? = none) -> Int? {
  spec entered = entered_counts(rungs)
  spec live = with_extra_job(live_counts(rungs), extra_job_on)

  proved require is_sound(plan, entered, live) and live[0] <= Int.max_value() and limit >= 0
  claim (result is not none) == (owed(plan, entered, live, plan.rungs.size) <= limit)
  claim if result is some(cost) { cost == owed(plan, entered, live, plan.rungs.size) >= 0 }

  var effort = 0, scores = rungs[0].live + Int(extra_job_on == 0)
  for rung in 1..plan.rungs.size {
    invariant scores == expected_on(plan, entered, live, rung - 1) >= 0
    invariant effort == owed(plan, entered, live, rung) and 0 <= effort <= limit

    proof no_rung_is_overfilled(plan, entered, live, rung)
    proof more_rungs_owe_more(plan, entered, live, rung + 1, plan.rungs.size)
    unfilled = plan.top.share_of(scores) - rungs[rung].entered
    effort = try add_jobs(effort, unfilled, plan.cost(rung), limit)
    scores = rungs[rung].live + Int(extra_job_on == rung) + unfilled
  }

  effort
}

// The search that starts as many of the candidates as the budget can see through to the end.
pub fn largest_search(plan: Plan, candidates: Int) -> Forecast {
  proved require plan.is_valid() and candidates >= 0
  claim is_forecast(result, plan, candidates)
  claim terminates

  // Starting more never costs less, so each try rules out half of the numbers that are left.
  var best = Forecast { scores: List.filled(plan.rungs.size, 0), effort: 0 }
  var low = 0, high = candidates
  proof nobody_costs_nothing(plan, plan.rungs.size)
  while low < high {
    invariant 0 <= low <= high <= candidates and is_search_of(best, plan, low)
    invariant high == candidates
      or whole_search_effort(plan, high + 1, plan.rungs.size) > plan.budget
    decreases high - low

    middle = high - (high - low) / 2
    if whole_search(plan, middle) is some(search) {
      best = search
      low = middle
    } else {
      high = middle - 1
    }
  }

  best
}

// The search that starts this many and fills every place, or none if the budget can't cover it.
fn whole_search(plan: Plan, starters: Int) -> Forecast? {
  proved require plan.is_valid() and starters >= 0
  claim (result is not none)
    == (whole_search_effort(plan, starters, plan.rungs.size) <= plan.budget)
  claim if result is some(search) { is_search_of(search, plan, starters) }

  var scores = List<Int>(), effort = 0, count = starters
  for rung in 0..plan.rungs.size {
    invariant count == whole_search_scores(plan, starters, rung) and scores.size == rung
    invariant effort == whole_search_effort(plan, starters, rung) <= plan.budget

    proof more_rungs_cost_more(plan, starters, rung + 1, plan.rungs.size)
    effort = try add_jobs(effort, count, plan.cost(rung), plan.budget)
    scores.push(count)
    count = plan.top.share_of(count)
  }

  Forecast { scores, effort }
}

// An effort plus the cost of some jobs, or none if that's over the limit.
fn add_jobs(effort: Int, jobs: Int, cost: Int, limit: Int) -> Int? {
  require effort >= 0, jobs >= 0, cost >= 0

  total = i128(jobs) * cost + effort
  if total <= limit { Int(total) } else { none }
}

// The claims about pacing are written in terms of these definitions, which are never compiled.
// For each rung, `entered` is how many places are taken, and `live` is how many scores it has or
// awaits.

// The live counts with one more job on this rung, if one is given.
pub spec fn with_extra_job(live: [Int], rung: Size?) -> [Int] {
  if rung is some(at) and at < live.size { live.with_item_at(at, live[at] + 1) } else { live }
}

// Whether a paced search could have these counts. No rung has more entrants than places, counting
// those that running jobs would open.
pub spec fn is_sound(plan: Plan, entered: [Int], live: [Int]) -> Bool {
  plan.is_valid()
    and entered.size == live.size == plan.rungs.size
    and (every count in live { count >= 0 })
    and every rung in 1..plan.rungs.size {
      live[rung] <= entered[rung] <= plan.top.portion(live[rung - 1])
    }
}

// How many scores a rung will have, if every running job gives one and every place is filled.
pub spec fn expected_on(plan: Plan, entered: [Int], live: [Int], rung: Int) -> Int {
  so_far = live.get(rung) else 0
  if rung <= 0 { return so_far }
  so_far + plan.top.portion(expected_on(plan, entered, live, rung - 1)) - (entered.get(rung) else 0)
}

// The definition behind `cost_to_fill`, and so behind the effort held back: the cost of the jobs
// that it takes to get those scores, on the first so many rungs.
pub spec fn owed(plan: Plan, entered: [Int], live: [Int], rungs: Int) -> Int {
  if rungs <= 1 { return 0 }
  rung = rungs - 1
  unfilled = expected_on(plan, entered, live, rung) - (live.get(rung) else 0)
  owed(plan, entered, live, rung) + unfilled * plan.price(rung)
}

// The whole cost of these numbers of jobs, on the first so many rungs.
pub spec fn cost_of_jobs(plan: Plan, jobs: [Int], rungs: Int) -> Int {
  if rungs <= 0 { return 0 }
  rung = rungs - 1
  cost_of_jobs(plan, jobs, rung) + (jobs.get(rung) else 0) * plan.price(rung)
}

// How many scores a rung gets in a whole search, which is one in which this many start, every place
// is filled and nothing crashes.
pub spec fn whole_search_scores(plan: Plan, starters: Int, rung: Int) -> Int {
  claim if plan.is_valid() and starters >= 0 { result >= 0 }

  if rung <= 0 {
    starters
  } else {
    plan.top.portion(whole_search_scores(plan, starters, rung - 1))
  }
}

// What a whole search costs, on the first so many rungs.
pub spec fn whole_search_effort(plan: Plan, starters: Int, rungs: Int) -> Int {
  if rungs <= 0 { return 0 }
  rung = rungs - 1
  whole_search_effort(plan, starters, rung)
    + whole_search_scores(plan, starters, rung) * plan.price(rung)
}

// Whether this is the search with that many starters, and the budget covers it.
pub spec fn is_search_of(search: Forecast, plan: Plan, starters: Int) -> Bool {
  search.effort == whole_search_effort(plan, starters, plan.rungs.size) <= plan.budget
    and search.scores.size == plan.rungs.size
    and every rung, scores in search.scores { scores == whole_search_scores(plan, starters, rung) }
}

// Whether the budget covers this search, and either everyone starts or one more wouldn't fit.
pub spec fn is_forecast(search: Forecast, plan: Plan, candidates: Int) -> Bool {
  starters = search.scores.first() else return false

  0 <= starters <= candidates
    and is_search_of(search, plan, starters)
    and (starters == candidates
      or whole_search_effort(plan, starters + 1, plan.rungs.size) > plan.budget)
}
