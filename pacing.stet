// The arithmetic of a paced search. It only depends on how many candidates are on each rung, and
// never on who they are or what they scored.

import ./plan { Plan }

// How a paced search ends: the number of scores on each rung, and the effort spent on them all.
pub data Forecast { scores: List<Int>, effort: Int }

// The cost of filling every place, present or still to open, or none if that's over the limit. For
// each rung, `entered` is how many places are taken, and `live` is how many scores it has or
// awaits.
pub fn cost_to_fill(plan: Plan, entered: [Int], live: [Int], limit: Int) -> Int? {
  var effort = 0, scores = live[0]
  for rung in 1..plan.rungs.size {
    unfilled = plan.top.share_of(scores) - entered[rung]
    effort = try add_jobs(effort, unfilled, plan.cost(rung), limit)
    scores = live[rung] + unfilled
  }

  effort
}

// The search that starts as many of the candidates as the budget can see through to the end.
pub fn largest_search(plan: Plan, candidates: Int) -> Forecast {
  proved require plan.is_valid() and candidates >= 0

  // Starting more never costs less, so each try rules out half of the numbers that are left.
  var best = Forecast { scores: List.filled(plan.rungs.size, 0), effort: 0 }
  var low = 0, high = candidates
  while low < high {
    middle = high - (high - low) / 2
    if whole_search(plan, middle) is some(search) {
      best = search
      low = middle
    } else {
      high = middle - 1
    }
  }

  best
}

// The search that starts this many and fills every place, or none if the budget can't cover it.
fn whole_search(plan: Plan, starters: Int) -> Forecast? {
  proved require plan.is_valid() and starters >= 0

  var scores = List<Int>(), effort = 0, count = starters
  for rung in 0..plan.rungs.size {
    effort = try add_jobs(effort, count, plan.cost(rung), plan.budget)
    scores.push(count)
    count = plan.top.share_of(count)
  }

  Forecast { scores, effort }
}

// An effort plus the cost of some jobs, or none if that's over the limit.
fn add_jobs(effort: Int, jobs: Int, cost: Int, limit: Int) -> Int? {
  require effort >= 0, jobs >= 0, cost >= 0

  total = i128(jobs) * cost + effort
  if total <= limit { Int(total) } else { none }
}
