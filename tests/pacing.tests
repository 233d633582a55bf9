// The places and the effort held back in paced searches, in which each candidate's score is its id.
// Their retries are in retries.tests.

import halving { Fraction, Job, Leader, Plan, forecast }
import ./support/helpers {
  ask, job_of, on_rung, paced, report_ids, run_first_rung, run_singly, scores_by_rung, search,
}

fn down_from(high: Int, low: Int) -> List<Int> { List.filled_by(high - low + 1, at => high - at) }

fn up_to(high: Int) -> List<Int> { List.filled_by(high + 1, id => id) }

test "a promotion needs a free place, but doesn't wait for its rung to be complete" {
  var scheduler = search(6, paced(100, [1, 3]))
  expect ask(edit scheduler) == on_rung(0, [0, 1, 2, 3, 4, 5])

  report_ids(edit scheduler, [0, 1, 2])
  expect ask(edit scheduler) == [(2, 1)]
  for id in [3, 4] {
    report_ids(edit scheduler, [id])
    expect scheduler.next() == :wait
  }

  report_ids(edit scheduler, [5])
  expect ask(edit scheduler) == [(5, 1)]

  report_ids(edit scheduler, [2, 5])
  expect scheduler.next() == :done(:out_of_candidates) and scheduler.spent == 10
  expect scheduler.status(4) == :paused
}

test "a promotion that crashes keeps its place" {
  var scheduler = search(6, paced(100, [1, 3]))
  run_first_rung(edit scheduler)
  expect scheduler.next() is :run(Job { candidate: 5, rung: 1, .. })

  scheduler.report_crash(job_of(scheduler, 5))
  expect ask(edit scheduler) == [(4, 1)]

  report_ids(edit scheduler, [4])
  expect scheduler.next() == :done(:out_of_candidates) and scheduler.spent == 10
  expect scheduler.paths[3].trials.size == 1
}

test "a newcomer goes before a promotion" {
  var scheduler = search(4, paced(100, [1, 3]))
  for _ in 0..3 { _ = scheduler.next() }
  report_ids(edit scheduler, [0, 1, 2])
  expect ask(edit scheduler) == [(3, 0), (2, 1)]
}

test "effort is held back, so that starting everyone at once still reaches the last rung" {
  var scheduler = search(100, paced(100, [1, 3, 9]))
  expect ask(edit scheduler) == on_rung(0, up_to(43)) and scheduler.next() == :wait
  expect (scheduler.reserved, scheduler.held_back(), scheduler.available()) == (44, 52, 56)

  report_ids(edit scheduler, down_from(43, 0))
  expect ask(edit scheduler) == on_rung(1, down_from(43, 30)) and scheduler.held_back() == 24

  report_ids(edit scheduler, down_from(43, 30))
  expect ask(edit scheduler) == on_rung(2, down_from(43, 40)) and scheduler.held_back() == 0

  report_ids(edit scheduler, down_from(43, 40))
  expect scheduler.next() == :done(:out_of_budget) and scheduler.spent == 96
  expect scheduler.leader() == Leader { candidate: 43, rung: 2, score: 43.0 }
}

test "one job at a time, everyone starts before anyone is promoted" {
  var scheduler = search(100, paced(100, [1, 3, 9]))
  expect run_singly(edit scheduler)
    == on_rung(0, up_to(43)) + on_rung(1, down_from(43, 30)) + on_rung(2, down_from(43, 40))
  expect scheduler.next() == :done(:out_of_budget) and scheduler.spent == 96
  expect scheduler.leader() == Leader { candidate: 43, rung: 2, score: 43.0 }
}

test "a newcomer needs the effort for the place that it would open" {
  var scheduler = search(4, paced(5, [1, 3]))
  expect ask(edit scheduler) == on_rung(0, [0, 1, 2]) and scheduler.held_back() == 2

  used = each(0, 1)
  scheduler.report_crash(job_of(scheduler, 0), used)
  expect scheduler.held_back() == 0
  expect ask(edit scheduler) == if used == 0 { on_rung(0, [3]) } else { [] }
  expect scheduler.next() == :wait
}

test "a score that used less effort can pay for a newcomer" {
  var scheduler = search(4, paced(5, [1, 3]))
  run_first_rung(edit scheduler)
  expect ask(edit scheduler) == [(2, 1)]

  scheduler.report(job_of(scheduler, 2), 2.0, used: 1)
  expect ask(edit scheduler) == [(3, 0)]
}

test "a newcomer doesn't fit if the sum would be too large for an Int" {
  plan = paced(Int.max_value(), [1, Int.max_value()])
  var scheduler = search(3, plan)
  expect ask(edit scheduler) == on_rung(0, [0, 1]) and scheduler.next() == :wait

  report_ids(edit scheduler, [0, 1])
  expect scheduler.next() == :done(:out_of_budget)
  expect forecast(plan, 3).scores == [2, 0] and forecast(plan, 3).effort == 2
}

test "a paced search ends as forecast with low scores best, another top and no resuming" {
  plan = Plan { ..paced(60, [1, 2, 4]), goal: :lowest, top: Fraction(2, 5), resumes: false }
  expect forecast(plan, 40).scores == [24, 9, 3] and forecast(plan, 40).effort == 54

  var scheduler = search(40, plan)
  expect ask(edit scheduler) == on_rung(0, up_to(23))
  expect (scheduler.reserved, scheduler.held_back()) == (24, 30)

  report_ids(edit scheduler, up_to(23))
  expect ask(edit scheduler) == on_rung(1, up_to(8))
  for id in 0..9 {
    expect job_of(scheduler, id) == Job { candidate: id, rung: 1, from: 0, to: 2 }
  }

  report_ids(edit scheduler, up_to(8))
  _ = run_singly(edit scheduler)
  expect scheduler.next() == :done(:out_of_budget)
  expect scores_by_rung(scheduler) == [24, 9, 3] and scheduler.spent == 54
  expect scheduler.leader() == Leader { candidate: 0, rung: 2, score: 0.0 }
}
