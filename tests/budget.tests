// Searches whose budget is changed, in which each candidate's score is its id.

import halving { BudgetError, Leader, Plan }
import ./support/helpers {
  next_job, next_jobs, paced, paced_or_not, run_singly, scores_by_rung, search, unpaced,
}

test "a search that's out of budget carries on each time that it's given more" {
  var scheduler = search(9, unpaced(4, [1, 3]))
  expect run_singly(edit scheduler) == [(0, 0), (1, 0), (2, 0), (3, 0)]
  expect scheduler.next() == :done(:out_of_budget) and scheduler.spent == 4

  scheduler.set_budget(5)
  expect scheduler.available() == 1
  expect run_singly(edit scheduler) == [(4, 0)] and scheduler.next() == :done(:out_of_budget)

  scheduler.set_budget(7)
  expect run_singly(edit scheduler) == [(4, 1)]
  expect scheduler.next() == :done(:out_of_budget) and scheduler.spent == 7
  expect scheduler.leader() == Leader { candidate: 4, rung: 1, score: 4.0 }
}

test "running jobs carry on under a lower budget" {
  var scheduler = search(9, unpaced(100, [1, 3]))
  _ = next_jobs(edit scheduler, 2)
  scheduler.set_budget(3)
  expect scheduler.plan == unpaced(3, [1, 3])
    and (scheduler.reserved, scheduler.available()) == (2, 1)
  expect next_job(edit scheduler).candidate == 2 and scheduler.next() == :wait

  expect run_singly(edit scheduler).is_empty() and scores_by_rung(scheduler) == [3, 0]
  expect scheduler.next() == :done(:out_of_budget) and scheduler.spent == 3
}

test "a paced search that's given more starts newcomers, and fills their places" {
  var scheduler = search(100, paced(100, [1, 3, 9]))
  _ = run_singly(edit scheduler)
  expect scores_by_rung(scheduler) == [44, 14, 4] and scheduler.spent == 96

  scheduler.set_budget(189)
  expect run_singly(edit scheduler)[0] == (44, 0) and scheduler.next() == :done(:out_of_budget)
  expect scores_by_rung(scheduler) == [81, 27, 9] and scheduler.spent == 189
  expect scheduler.leader() == Leader { candidate: 80, rung: 2, score: 80.0 }
}

test "a paced search that's cut starts fewer, and still reaches the last rung" {
  var scheduler = search(100, paced(100, [1, 3, 9]))
  _ = next_jobs(edit scheduler, 9)
  scheduler.set_budget(50)
  expect scheduler.available() == 41

  _ = run_singly(edit scheduler)
  expect scheduler.next() == :done(:out_of_budget)
  expect scores_by_rung(scheduler) == [23, 7, 2] and scheduler.spent == 49
  expect scheduler.leader() == Leader { candidate: 22, rung: 2, score: 22.0 }
}

test "a search that's out of candidates stays ended" {
  var scheduler = search(3, paced_or_not(0, [1, 3]))
  expect scheduler.next() == :done(:out_of_budget)

  scheduler.set_budget(5)
  _ = run_singly(edit scheduler)
  expect scheduler.next() == :done(:out_of_candidates) and scheduler.spent == 5
  expect scheduler.status(2) == :finished

  scheduler.set_budget(Int.max_value())
  expect scheduler.next() == :done(:out_of_candidates)
}

test "a negative budget is refused, and the same budget is accepted" {
  var scheduler = search(9, unpaced(10, [1, 3]))
  expect scheduler.set_budget(-1) fails :negative_budget
  expect scheduler.plan.budget == 10

  _ = next_jobs(edit scheduler, 1)
  scheduler.set_budget(10)
  expect scheduler.available() == 9
}

test "a budget has to cover the effort that's spent and reserved" {
  var scheduler = search(9, unpaced(100, [1, 3]))
  scheduler.report(next_job(edit scheduler), 0.0)
  _ = next_jobs(edit scheduler, 2)
  before = copy scheduler
  expect scheduler.set_budget(each(0, 1, 2)) fails :below_committed(3)
  expect scheduler.set_budget(each(-1, Int.min_value())) fails :negative_budget
  expect scheduler == before

  scheduler.set_budget(3)
  expect scheduler.available() == 0 and scheduler.next() == :wait
}

test "a paced search's budget has to cover the effort that's held back too" {
  var scheduler = search(100, paced(100, [1, 3, 9]))
  _ = next_jobs(edit scheduler, 9)
  expect (scheduler.reserved, scheduler.held_back()) == (9, 12)

  before = copy scheduler
  expect scheduler.set_budget(each(8, 9, 20)) fails :below_committed(21)
  expect scheduler == before

  scheduler.set_budget(21)
  expect run_singly(edit scheduler) == [(8, 1), (7, 1), (6, 1), (8, 2)]
  expect scheduler.next() == :done(:out_of_budget) and scheduler.spent == 21
}

test "a budget that's set before the first job gives the search that was made with it" {
  plan = paced_or_not(each(0, 1_000), [1, 3, 9])
  budget = each(0, 50, Int.max_value())
  var changed = search(100, plan), made = search(100, Plan { ..plan, budget })
  changed.set_budget(budget)
  expect changed == made and run_singly(edit changed) == run_singly(edit made)
}

test "a refusal says what was wrong with the budget" {
  expect "{BudgetError.negative_budget}" == "the budget can't be negative"
  expect "{BudgetError.below_committed(21)}"
    == "the budget can't be less than the 21 that's already spent, reserved or held back"
}
