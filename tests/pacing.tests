// Paced searches, in which each candidate's score is its id.

import halving { Ending, Fraction, Job, Leader, Plan, Scheduler, forecast }
import ./support/helpers {
  ask, five_rungs, job_of, next_job, on_rung, paced, paced_or_not, report_ids, run_first_rung,
  run_singly, scores_by_rung, search, unpaced,
}

test "a promotion needs a free place, but doesn't wait for its rung to be complete" {
  var scheduler = search(6, paced(100, [1, 3]))
  expect ask(edit scheduler) == on_rung(0, [0, 1, 2, 3, 4, 5])

  report_ids(edit scheduler, [0, 1, 2])
  expect ask(edit scheduler) == [(2, 1)]
  for id in [3, 4] {
    report_ids(edit scheduler, [id])
    expect scheduler.next() == :wait
  }

  report_ids(edit scheduler, [5])
  expect ask(edit scheduler) == [(5, 1)]

  report_ids(edit scheduler, [2, 5])
  expect scheduler.next() == :done(:out_of_candidates) and scheduler.spent == 10
  expect scheduler.status(4) == :paused
}

test "a promotion that crashes keeps its place" {
  var scheduler = search(6, paced(100, [1, 3]))
  run_first_rung(edit scheduler)
  expect scheduler.next() is :run(Job { candidate: 5, rung: 1, .. })

  scheduler.report_crash(job_of(scheduler, 5))
  expect ask(edit scheduler) == [(4, 1)]

  report_ids(edit scheduler, [4])
  expect scheduler.next() == :done(:out_of_candidates) and scheduler.spent == 10
  expect scheduler.paths[3].trials.size == 1
}

test "a retry needs no place, and goes past a better candidate that has none" {
  var scheduler = search(7, paced(100, [1, 3], retries: 1))
  _ = ask(edit scheduler)
  report_ids(edit scheduler, [0, 1, 2])
  expect ask(edit scheduler) == [(2, 1)]

  report_ids(edit scheduler, [3, 4, 5])
  expect ask(edit scheduler) == [(5, 1)]

  // Now 6 and 5 are the top, while 2 and 5 have the places.
  report_ids(edit scheduler, [6])
  for id in [2, 5] { scheduler.report_crash(job_of(scheduler, id)) }
  expect ask(edit scheduler) == [(5, 1), (2, 1)]
  expect job_of(scheduler, 5).retry == 1 and job_of(scheduler, 2).retry == 1

  scheduler.report_crash(job_of(scheduler, 2))
  expect scheduler.status(2) == :failed

  report_ids(edit scheduler, [5])
  expect scheduler.next() == :done(:out_of_candidates) and scheduler.spent == 15
  expect scheduler.paths[6].trials.size == 1
}

test "a newcomer goes before a promotion" {
  var scheduler = search(4, paced(100, [1, 3]))
  for _ in 0..3 { _ = scheduler.next() }
  report_ids(edit scheduler, [0, 1, 2])
  expect ask(edit scheduler) == [(3, 0), (2, 1)]
}

fn down_from(high: Int, low: Int) -> List<Int> { List.filled_by(high - low + 1, at => high - at) }

test "effort is held back, so that starting everyone at once still reaches the last rung" {
  var scheduler = search(100, paced(100, [1, 3, 9]))
  expect ask(edit scheduler) == on_rung(0, down_from(43, 0).reversed())
    and scheduler.next() == :wait
  expect (scheduler.reserved, scheduler.held_back(), scheduler.available()) == (44, 52, 56)

  report_ids(edit scheduler, down_from(43, 0))
  expect ask(edit scheduler) == on_rung(1, down_from(43, 30)) and scheduler.held_back() == 24

  report_ids(edit scheduler, down_from(43, 30))
  expect ask(edit scheduler) == on_rung(2, down_from(43, 40)) and scheduler.held_back() == 0

  report_ids(edit scheduler, down_from(43, 40))
  expect scheduler.next() == :done(:out_of_budget) and scheduler.spent == 96
  expect scheduler.leader() == Leader { candidate: 43, rung: 2, score: 43.0 }
}

test "one job at a time, everyone starts before anyone is promoted" {
  var scheduler = search(100, paced(100, [1, 3, 9]))
  expect run_singly(edit scheduler)
    == on_rung(0, down_from(43, 0).reversed())
      + on_rung(1, down_from(43, 30))
      + on_rung(2, down_from(43, 40))
  expect scheduler.next() == :done(:out_of_budget) and scheduler.spent == 96
  expect scheduler.leader() == Leader { candidate: 43, rung: 2, score: 43.0 }
}

test "a plan isn't paced unless it asks, and then its early promotions use up the budget" {
  var scheduler = search(100, Plan { budget: 100, rungs: [1, 3, 9], goal: :highest })
  expect run_singly(edit scheduler).count(given => given.1 == 0) == 16
  expect scheduler.spent == 100 and scheduler.leader()?.candidate == 13
}

test "a newcomer needs the effort for the place that it would open" {
  var scheduler = search(4, paced(5, [1, 3]))
  expect ask(edit scheduler) == on_rung(0, [0, 1, 2]) and scheduler.held_back() == 2

  used = each(0, 1)
  scheduler.report_crash(job_of(scheduler, 0), used)
  expect scheduler.held_back() == 0
  expect ask(edit scheduler) == if used == 0 { on_rung(0, [3]) } else { [] }
  expect scheduler.next() == :wait
}

test "a score that used less effort can pay for a newcomer" {
  var scheduler = search(4, paced(5, [1, 3]))
  run_first_rung(edit scheduler)
  expect ask(edit scheduler) == [(2, 1)]

  scheduler.report(job_of(scheduler, 2), 2.0, used: 1)
  expect ask(edit scheduler) == [(3, 0)]
}

// Six candidates have scored, which leaves effort for just their two places, and 5 has taken one.
fn tight_search() -> Scheduler<Int> {
  var scheduler = search(6, paced(10, [1, 3], retries: 1))
  run_first_rung(edit scheduler)
  expect scheduler.next() is :run(Job { candidate: 5, rung: 1, .. })
  scheduler
}

test "a retry is passed over if it would take the effort that's held back for a place" {
  var scheduler = tight_search()
  scheduler.report_crash(job_of(scheduler, 5))
  expect ask(edit scheduler) == [(4, 1)]

  report_ids(edit scheduler, [4])
  expect scheduler.next() == :done(:out_of_budget) and scheduler.spent == 10
  expect scheduler.status(5) == :paused
}

test "a retry that fits goes before a promotion, and both are paid for" {
  var scheduler = tight_search()
  scheduler.report_crash(job_of(scheduler, 5), used: 0)
  expect ask(edit scheduler) == [(5, 1), (4, 1)]

  report_ids(edit scheduler, [5, 4])
  expect scheduler.next() == :done(:out_of_candidates) and scheduler.spent == 10
}

test "a newcomer doesn't fit if the sum would be too large for an Int" {
  plan = paced(Int.max_value(), [1, Int.max_value()])
  var scheduler = search(3, plan)
  expect ask(edit scheduler) == on_rung(0, [0, 1]) and scheduler.next() == :wait

  report_ids(edit scheduler, [0, 1])
  expect scheduler.next() == :done(:out_of_budget)
  expect forecast(plan, 3).scores == [2, 0] and forecast(plan, 3).effort == 2
}

// Reports each job until one is on this rung, and returns that one, which is still running.
fn run_up_to(edit scheduler: Scheduler<Int>, rung: Int) -> Job {
  loop {
    job = next_job(edit scheduler)
    if job.rung == rung { return job }
    report_ids(edit scheduler, [job.candidate])
  }
}

test "newcomers don't take the effort that a retry on the last rung needs" {
  var scheduler = search(300, paced(400, five_rungs, retries: 3))
  scheduler.report_crash(run_up_to(edit scheduler, 4), used: 0)
  expect scheduler.next() == :run(Job { candidate: 117, rung: 4, from: 27, to: 81, retry: 1 })

  report_ids(edit scheduler, [117])
  expect scheduler.next() == :done(:out_of_budget)
  expect scores_by_rung(scheduler) == [118, 39, 13, 4, 1] and scheduler.spent == 400
  expect scheduler.leader() == Leader { candidate: 117, rung: 4, score: 117.0 }
}

test "a crash that uses nothing costs no rung, even with no effort to spare" {
  var scheduler = search(300, paced(297, five_rungs, retries: 3))
  scheduler.report_crash(run_up_to(edit scheduler, each(0..5)), used: 0)
  _ = run_singly(edit scheduler)
  expect scheduler.next() == :done(:out_of_budget)
  expect scores_by_rung(scheduler) == [81, 27, 9, 3, 1] and scheduler.spent == 297
  expect scheduler.leader() == Leader { candidate: 80, rung: 4, score: 80.0 }
}

test "a retry goes before a better candidate's promotion with pacing, and after it without" {
  is_paced = each(false, true)
  var scheduler = search(6, Plan { ..paced(100, [1, 3], retries: 1), paced: is_paced })
  expect ask(edit scheduler) == on_rung(0, [0, 1, 2, 3, 4, 5])

  report_ids(edit scheduler, [0, 1, 4])
  expect ask(edit scheduler) == [(4, 1)]

  report_ids(edit scheduler, [2, 3, 5])
  scheduler.report_crash(job_of(scheduler, 4))
  expect ask(edit scheduler) == on_rung(1, if is_paced { [4, 5] } else { [5, 4] })
  expect (job_of(scheduler, 4).retry, job_of(scheduler, 5).retry) == (1, 0)
}

test "a retry that doesn't fit doesn't hold up a cheaper one on a higher rung" {
  var scheduler = search(4, paced(13, [3, 4], retries: 1))
  _ = ask(edit scheduler)
  report_ids(edit scheduler, [0, 1, 2])
  expect ask(edit scheduler) == [(2, 1)]

  scheduler.report_crash(job_of(scheduler, 3))
  scheduler.report_crash(job_of(scheduler, 2), used: 0)
  expect ask(edit scheduler) == [(2, 1)]

  report_ids(edit scheduler, [2])
  expect scheduler.next() == :done(:out_of_budget) and scheduler.status(3) == :waiting
}

test "a cut while a retry is waiting can give back the effort that it needs" {
  var scheduler = search(300, paced(400, five_rungs, retries: 3))
  scheduler.report_crash(run_up_to(edit scheduler, 4), used: 0)
  scheduler.set_budget(346)
  expect scheduler.next() == :done(:out_of_budget)
  expect scores_by_rung(scheduler) == [118, 39, 13, 4, 0]
}

// A whole search on an ample budget, whose first job crashes. Here each score is 80 minus the id.
fn crash_the_best(count: Size, retries: Int, is_paced: Bool) -> Scheduler<Int> {
  var scheduler = search(count, Plan { ..paced(100_000, five_rungs, retries), paced: is_paced })
  scheduler.report_crash(run_up_to(edit scheduler, 0))
  while scheduler.next() is :run(job) { scheduler.report(job, F64(80 - job.candidate)) }
  expect scheduler.next() == :done(:out_of_candidates)
  scheduler
}

test "with no retries, one crash can cost the last rung on any budget, paced or not" {
  scheduler = crash_the_best(81, retries: 0, is_paced: each(false, true))
  expect scores_by_rung(scheduler) == [80, 26, 8, 2, 0] and scheduler.spent == 217
}

test "a retry guards against that, and so does another candidate" {
  (count, retries) = each((81, 1), (82, 0))
  scheduler = crash_the_best(count, retries, is_paced: each(false, true))
  expect scores_by_rung(scheduler) == [81, 27, 9, 3, 1] and scheduler.spent == 298
}

test "a tight budget can be raised to pay for what a crash used" {
  var scheduler = search(each(81, 300), paced(297, five_rungs, retries: 3))
  scheduler.report_crash(run_up_to(edit scheduler, 0))
  _ = run_singly(edit scheduler)
  expect scheduler.next() == :done(:out_of_budget)
  expect scores_by_rung(scheduler) == [80, 26, 8, 2, 0] and scheduler.spent == 217

  scheduler.set_budget(298)
  _ = run_singly(edit scheduler)
  ending = if scheduler.paths.size == 81 { Ending.out_of_candidates } else { :out_of_budget }
  expect scheduler.next() == :done(ending)
  expect scores_by_rung(scheduler) == [81, 27, 9, 3, 1] and scheduler.spent == 298
}

// Of nine candidates, 2 is promoted early. It drops out of the top, and then crashes.
fn overtaken_search(take plan: Plan) -> Scheduler<Int> {
  var scheduler = search(9, plan)
  expect ask(edit scheduler) == on_rung(0, down_from(8, 0).reversed())

  report_ids(edit scheduler, [0, 1, 2])
  expect ask(edit scheduler) == [(2, 1)]

  report_ids(edit scheduler, [3, 4, 5, 6, 7, 8])
  scheduler.report_crash(job_of(scheduler, 2))
  scheduler
}

test "a candidate that has taken a place keeps its retries once it's out of the top" {
  var scheduler = overtaken_search(paced(1_000, [1, 3, 9], retries: 3))
  expect ask(edit scheduler) == on_rung(1, [2, 8, 7]) and job_of(scheduler, 2).retry == 1

  report_ids(edit scheduler, [2, 8, 7])
  expect ask(edit scheduler) == [(8, 2)]

  report_ids(edit scheduler, [8])
  expect scheduler.next() == :done(:out_of_candidates)
  expect scores_by_rung(scheduler) == [9, 3, 1] and scheduler.spent == 23
}

test "without pacing, a retry waits while its candidate is out of the top" {
  var scheduler = overtaken_search(unpaced(1_000, [1, 3, 9], retries: 3))
  expect ask(edit scheduler) == on_rung(1, [8, 7, 6])

  report_ids(edit scheduler, [8, 7, 6])
  expect run_singly(edit scheduler) == [(8, 2)] and scheduler.status(2) == :paused
}

test "a higher budget can pay for the retry of a candidate that's out of the top" {
  var scheduler = overtaken_search(paced(21, [1, 3, 9], retries: 3))
  expect ask(edit scheduler) == on_rung(1, [8, 7])

  report_ids(edit scheduler, [8, 7])
  for budget in [21, 22] {
    scheduler.set_budget(budget)
    expect scheduler.next() == :done(:out_of_budget) and scheduler.spent == 15
    expect scheduler.status(2) == :paused
  }

  scheduler.set_budget(23)
  expect run_singly(edit scheduler) == [(2, 1), (8, 2)]
  expect scheduler.next() == :done(:out_of_candidates) and scheduler.spent == 23
}

test "retries go by their rungs, and then by their scores on the rung below" {
  var scheduler = search(9, paced(100, [1, 3], retries: 3))
  expect ask(edit scheduler).size == 9

  report_ids(edit scheduler, [0, 1, 2, 3, 4, 5])
  expect ask(edit scheduler) == on_rung(1, [5, 4])

  report_ids(edit scheduler, [7, 8])
  for id in [4, 5, 6] { scheduler.report_crash(job_of(scheduler, id)) }
  expect ask(edit scheduler) == [(6, 0), (5, 1), (4, 1)]

  report_ids(edit scheduler, [6, 5, 4])
  expect ask(edit scheduler) == [(8, 1)]

  report_ids(edit scheduler, [8])
  expect scheduler.next() == :done(:out_of_candidates)
  expect scores_by_rung(scheduler) == [9, 3] and scheduler.spent == 20
}

test "a paced search ends as forecast with low scores best, another top and no resuming" {
  plan = Plan { ..paced(60, [1, 2, 4]), goal: :lowest, top: Fraction(2, 5), resumes: false }
  expect forecast(plan, 40).scores == [24, 9, 3] and forecast(plan, 40).effort == 54

  var scheduler = search(40, plan)
  expect ask(edit scheduler) == on_rung(0, down_from(23, 0).reversed())
  expect (scheduler.reserved, scheduler.held_back()) == (24, 30)

  report_ids(edit scheduler, down_from(23, 0).reversed())
  expect ask(edit scheduler) == on_rung(1, down_from(8, 0).reversed())
  for id in 0..9 {
    expect job_of(scheduler, id) == Job { candidate: id, rung: 1, from: 0, to: 2 }
  }

  report_ids(edit scheduler, down_from(8, 0).reversed())
  _ = run_singly(edit scheduler)
  expect scheduler.next() == :done(:out_of_budget)
  expect scores_by_rung(scheduler) == [24, 9, 3] and scheduler.spent == 54
  expect scheduler.leader() == Leader { candidate: 0, rung: 2, score: 0.0 }
}

test "infinities are scores, and a tie goes to the lower id, paced or not" {
  var scheduler = search(6, paced_or_not(100, [1, 3]))
  expect ask(edit scheduler) == on_rung(0, [0, 1, 2, 3, 4, 5])

  scores = [-F64.infinity(), 5.0, 5.0, F64.infinity(), 5.0, 5.0]
  for id in reverse 0..6 { scheduler.report(job_of(scheduler, id), scores[id]) }
  expect ask(edit scheduler) == on_rung(1, [3, 1])

  for id in [3, 1] { scheduler.report(job_of(scheduler, id), 7.0) }
  expect scheduler.next() == :done(:out_of_candidates) and scheduler.spent == 10
  expect scheduler.leader() == Leader { candidate: 1, rung: 1, score: 7.0 }
  expect scheduler.standings().map(row => row.candidate) == [1, 3, 2, 4, 5, 0]
}

test "without pacing, a retry comes once its candidate is back in the top" {
  var scheduler = search(6, unpaced(100, [1, 3], retries: 1))
  expect ask(edit scheduler) == on_rung(0, [0, 1, 2, 3, 4, 5])

  for id in 0..3 { scheduler.report(job_of(scheduler, id), F64(id + 1)) }
  expect ask(edit scheduler) == [(2, 1)]

  scheduler.report(job_of(scheduler, 3), 9.0)
  scheduler.report_crash(job_of(scheduler, 2))
  expect ask(edit scheduler) == [(3, 1)]

  scheduler.report(job_of(scheduler, 4), 0.0)
  expect scheduler.next() == :wait

  scheduler.report(job_of(scheduler, 5), 0.0)
  expect ask(edit scheduler) == [(2, 1)]
  expect job_of(scheduler, 2) == Job { candidate: 2, rung: 1, from: 1, to: 3, retry: 1 }

  report_ids(edit scheduler, [3, 2])
  expect scheduler.next() == :done(:out_of_candidates) and scheduler.spent == 12
}

test "one candidate that keeps crashing can use the whole budget, paced or not" {
  var scheduler = search(3, paced_or_not(5, [1, 3], retries: 100))
  for retry in 0..5 {
    expect scheduler.next() == :run(Job { candidate: 0, rung: 0, from: 0, to: 1, retry })
    scheduler.report_crash(job_of(scheduler, 0))
  }

  expect scheduler.next() == :done(:out_of_budget) and scheduler.spent == 5
  expect scheduler.leader() is none
  for id in 0..3 { expect scheduler.status(id) == :waiting }
}
