// The rules for retries, by the kind of search that they hold in. Unless a test gives other scores,
// each candidate's score is its id.

import halving { Ending, Job, Leader, Plan, Scheduler }
import ./support/helpers {
  ask, five_rungs, job_of, next_job, on_rung, paced, paced_or_not, report_ids, run_batch,
  run_first_rung, run_singly, scores_by_rung, search, unpaced,
}

// Reports each job until one is on this rung, and returns that one, which is still running.
fn run_up_to(edit scheduler: Scheduler<Int>, rung: Int) -> Job {
  loop {
    job = next_job(edit scheduler)
    if job.rung == rung { return job }
    report_ids(edit scheduler, [job.candidate])
  }
}

// Six candidates have scored, which leaves effort for just their two places, and 5 has taken one.
fn tight_search() -> Scheduler<Int> {
  var scheduler = search(6, paced(10, [1, 3], retries: 1))
  run_first_rung(edit scheduler)
  expect scheduler.next() is :run(Job { candidate: 5, rung: 1, .. })
  scheduler
}

// Of nine candidates, 2 is promoted early. It drops out of the top, and then crashes.
fn overtaken_search(take plan: Plan) -> Scheduler<Int> {
  var scheduler = search(9, plan)
  expect ask(edit scheduler) == on_rung(0, [0, 1, 2, 3, 4, 5, 6, 7, 8])

  report_ids(edit scheduler, [0, 1, 2])
  expect ask(edit scheduler) == [(2, 1)]

  report_ids(edit scheduler, [3, 4, 5, 6, 7, 8])
  scheduler.report_crash(job_of(scheduler, 2))
  scheduler
}

// A whole search on an ample budget, whose first job crashes. Here each score is 80 minus the id.
fn crash_the_best(count: Size, retries: Int, is_paced: Bool) -> Scheduler<Int> {
  var scheduler = search(count, Plan { ..paced(100_000, five_rungs, retries), paced: is_paced })
  scheduler.report_crash(run_up_to(edit scheduler, 0))
  while scheduler.next() is :run(job) { scheduler.report(job, F64(80 - job.candidate)) }
  expect scheduler.next() == :done(:out_of_candidates)
  scheduler
}

// IN EVERY SEARCH, a retry replaces the job that crashed, and is paid for again.

test "a retry replaces the crashed job, whose late score is refused" {
  var scheduler = search(2, paced_or_not(100, [2, 6, 18], retries: 1))
  lost = next_job(edit scheduler)
  scheduler.report_crash(lost)
  retry = next_job(edit scheduler)
  expect retry == Job { ..lost, retry: 1 }
  expect scheduler.report(lost, 0.9) fails :not_running

  scheduler.report_crash(retry)
  expect next_job(edit scheduler).candidate == 1
}

test "retries are counted afresh on each rung, and a failed promotion isn't passed on" {
  var scheduler = search(3, paced_or_not(100, [2, 6, 18], retries: 1))
  scheduler.report_crash(next_job(edit scheduler))
  run_batch(edit scheduler, [0.9, 0.1, 0.2])
  for retry in 0..2 {
    job = next_job(edit scheduler)
    expect job == Job { candidate: 0, rung: 1, from: 2, to: 6, retry }
    scheduler.report_crash(job)
  }

  expect scheduler.next() == :done(:out_of_candidates)
}

test "one candidate that keeps crashing can use the whole budget, paced or not" {
  var scheduler = search(3, paced_or_not(5, [1, 3], retries: 100))
  for retry in 0..5 {
    expect scheduler.next() == :run(Job { candidate: 0, rung: 0, from: 0, to: 1, retry })
    scheduler.report_crash(job_of(scheduler, 0))
  }

  expect scheduler.next() == :done(:out_of_budget) and scheduler.spent == 5
  expect scheduler.leader() is none
  for id in 0..3 { expect scheduler.status(id) == :waiting }
}

test "a higher budget can pay for a retry" {
  var scheduler = search(1, paced_or_not(2, [2], retries: 1))
  crashed = next_job(edit scheduler)
  scheduler.report_crash(crashed)
  expect scheduler.next() == :done(:out_of_budget)

  scheduler.set_budget(4)
  retry = next_job(edit scheduler)
  expect retry == Job { ..crashed, retry: 1 }

  scheduler.report(retry, 0.0)
  expect scheduler.next() == :done(:out_of_candidates) and scheduler.spent == 4
}

// WITHOUT PACING, a retry takes its turn among the promotions, and needs a rank in the top.

test "without pacing, a promotion isn't retried while its candidate is out of the top" {
  var scheduler = search(4, unpaced(100, [2, 6, 18], retries: 1))
  late = next_job(edit scheduler)
  run_batch(edit scheduler, [0.1, 0.2, 0.3])
  promotion = next_job(edit scheduler)
  scheduler.report(late, 0.9)
  scheduler.report_crash(promotion)
  expect next_job(edit scheduler).candidate == 0
  expect scheduler.next() == :wait
}

test "without pacing, a retry waits while its candidate is out of the top" {
  var scheduler = overtaken_search(unpaced(1_000, [1, 3, 9], retries: 3))
  expect ask(edit scheduler) == on_rung(1, [8, 7, 6])

  report_ids(edit scheduler, [8, 7, 6])
  expect run_singly(edit scheduler) == [(8, 2)] and scheduler.status(2) == :paused
}

test "without pacing, a retry comes once its candidate is back in the top" {
  var scheduler = search(6, unpaced(100, [1, 3], retries: 1))
  expect ask(edit scheduler) == on_rung(0, [0, 1, 2, 3, 4, 5])

  for id in 0..3 { scheduler.report(job_of(scheduler, id), F64(id + 1)) }
  expect ask(edit scheduler) == [(2, 1)]

  scheduler.report(job_of(scheduler, 3), 9.0)
  scheduler.report_crash(job_of(scheduler, 2))
  expect ask(edit scheduler) == [(3, 1)]

  scheduler.report(job_of(scheduler, 4), 0.0)
  expect scheduler.next() == :wait

  scheduler.report(job_of(scheduler, 5), 0.0)
  expect ask(edit scheduler) == [(2, 1)]
  expect job_of(scheduler, 2) == Job { candidate: 2, rung: 1, from: 1, to: 3, retry: 1 }

  report_ids(edit scheduler, [3, 2])
  expect scheduler.next() == :done(:out_of_candidates) and scheduler.spent == 12
}

// WITH PACING, retries go first.

test "a retry goes before a better candidate's promotion with pacing, and after it without" {
  is_paced = each(false, true)
  var scheduler = search(6, Plan { ..paced(100, [1, 3], retries: 1), paced: is_paced })
  expect ask(edit scheduler) == on_rung(0, [0, 1, 2, 3, 4, 5])

  report_ids(edit scheduler, [0, 1, 4])
  expect ask(edit scheduler) == [(4, 1)]

  report_ids(edit scheduler, [2, 3, 5])
  scheduler.report_crash(job_of(scheduler, 4))
  expect ask(edit scheduler) == on_rung(1, if is_paced { [4, 5] } else { [5, 4] })
  expect (job_of(scheduler, 4).retry, job_of(scheduler, 5).retry) == (1, 0)
}

test "a retry that fits goes before a promotion, and both are paid for" {
  var scheduler = tight_search()
  scheduler.report_crash(job_of(scheduler, 5), used: 0)
  expect ask(edit scheduler) == [(5, 1), (4, 1)]

  report_ids(edit scheduler, [5, 4])
  expect scheduler.next() == :done(:out_of_candidates) and scheduler.spent == 10
}

test "retries go by their rungs, and then by their scores on the rung below" {
  var scheduler = search(9, paced(100, [1, 3], retries: 3))
  expect ask(edit scheduler).size == 9

  report_ids(edit scheduler, [0, 1, 2, 3, 4, 5])
  expect ask(edit scheduler) == on_rung(1, [5, 4])

  report_ids(edit scheduler, [7, 8])
  for id in [4, 5, 6] { scheduler.report_crash(job_of(scheduler, id)) }
  expect ask(edit scheduler) == [(6, 0), (5, 1), (4, 1)]

  report_ids(edit scheduler, [6, 5, 4])
  expect ask(edit scheduler) == [(8, 1)]

  report_ids(edit scheduler, [8])
  expect scheduler.next() == :done(:out_of_candidates)
  expect scores_by_rung(scheduler) == [9, 3] and scheduler.spent == 20
}

test "newcomers don't take the effort that a retry on the last rung needs" {
  var scheduler = search(300, paced(400, five_rungs, retries: 3))
  scheduler.report_crash(run_up_to(edit scheduler, 4), used: 0)
  expect scheduler.next() == :run(Job { candidate: 117, rung: 4, from: 27, to: 81, retry: 1 })

  report_ids(edit scheduler, [117])
  expect scheduler.next() == :done(:out_of_budget)
  expect scores_by_rung(scheduler) == [118, 39, 13, 4, 1] and scheduler.spent == 400
  expect scheduler.leader() == Leader { candidate: 117, rung: 4, score: 117.0 }
}

test "a crash that uses nothing costs no rung, even with no effort to spare" {
  var scheduler = search(300, paced(297, five_rungs, retries: 3))
  scheduler.report_crash(run_up_to(edit scheduler, each(0..5)), used: 0)
  _ = run_singly(edit scheduler)
  expect scheduler.next() == :done(:out_of_budget)
  expect scores_by_rung(scheduler) == [81, 27, 9, 3, 1] and scheduler.spent == 297
  expect scheduler.leader() == Leader { candidate: 80, rung: 4, score: 80.0 }
}

// WITH PACING, a retry needs no new place, and no rank in the top.

test "a retry needs no place, and goes past a better candidate that has none" {
  var scheduler = search(7, paced(100, [1, 3], retries: 1))
  _ = ask(edit scheduler)
  report_ids(edit scheduler, [0, 1, 2])
  expect ask(edit scheduler) == [(2, 1)]

  report_ids(edit scheduler, [3, 4, 5])
  expect ask(edit scheduler) == [(5, 1)]

  // Now 6 and 5 are the top, while 2 and 5 have the places.
  report_ids(edit scheduler, [6])
  for id in [2, 5] { scheduler.report_crash(job_of(scheduler, id)) }
  expect ask(edit scheduler) == [(5, 1), (2, 1)]
  expect job_of(scheduler, 5).retry == 1 and job_of(scheduler, 2).retry == 1

  scheduler.report_crash(job_of(scheduler, 2))
  expect scheduler.status(2) == :failed

  report_ids(edit scheduler, [5])
  expect scheduler.next() == :done(:out_of_candidates) and scheduler.spent == 15
  expect scheduler.paths[6].trials.size == 1
}

test "a candidate that has taken a place keeps its retries once it's out of the top" {
  var scheduler = overtaken_search(paced(1_000, [1, 3, 9], retries: 3))
  expect ask(edit scheduler) == on_rung(1, [2, 8, 7]) and job_of(scheduler, 2).retry == 1

  report_ids(edit scheduler, [2, 8, 7])
  expect ask(edit scheduler) == [(8, 2)]

  report_ids(edit scheduler, [8])
  expect scheduler.next() == :done(:out_of_candidates)
  expect scores_by_rung(scheduler) == [9, 3, 1] and scheduler.spent == 23
}

// WITH PACING, a retry has to fit beside the effort that's held back.

test "a retry is passed over if it would take the effort that's held back for a place" {
  var scheduler = tight_search()
  scheduler.report_crash(job_of(scheduler, 5))
  expect ask(edit scheduler) == [(4, 1)]

  report_ids(edit scheduler, [4])
  expect scheduler.next() == :done(:out_of_budget) and scheduler.spent == 10
  expect scheduler.status(5) == :paused
}

test "a retry that doesn't fit doesn't hold up a cheaper one on a higher rung" {
  var scheduler = search(4, paced(13, [3, 4], retries: 1))
  _ = ask(edit scheduler)
  report_ids(edit scheduler, [0, 1, 2])
  expect ask(edit scheduler) == [(2, 1)]

  scheduler.report_crash(job_of(scheduler, 3))
  scheduler.report_crash(job_of(scheduler, 2), used: 0)
  expect ask(edit scheduler) == [(2, 1)]

  report_ids(edit scheduler, [2])
  expect scheduler.next() == :done(:out_of_budget) and scheduler.status(3) == :waiting
}

test "a higher budget can pay for the retry of a candidate that's out of the top" {
  var scheduler = overtaken_search(paced(21, [1, 3, 9], retries: 3))
  expect ask(edit scheduler) == on_rung(1, [8, 7])

  report_ids(edit scheduler, [8, 7])
  for budget in [21, 22] {
    scheduler.set_budget(budget)
    expect scheduler.next() == :done(:out_of_budget) and scheduler.spent == 15
    expect scheduler.status(2) == :paused
  }

  scheduler.set_budget(23)
  expect run_singly(edit scheduler) == [(2, 1), (8, 2)]
  expect scheduler.next() == :done(:out_of_candidates) and scheduler.spent == 23
}

test "a cut while a retry is waiting can give back the effort that it needs" {
  var scheduler = search(300, paced(400, five_rungs, retries: 3))
  scheduler.report_crash(run_up_to(edit scheduler, 4), used: 0)
  scheduler.set_budget(346)
  expect scheduler.next() == :done(:out_of_budget)
  expect scores_by_rung(scheduler) == [118, 39, 13, 4, 0]
}

// ONE CRASH can cost the last rung, as README.md warns.

test "with no retries, one crash can cost the last rung on any budget, paced or not" {
  scheduler = crash_the_best(81, retries: 0, is_paced: each(false, true))
  expect scores_by_rung(scheduler) == [80, 26, 8, 2, 0] and scheduler.spent == 217
}

test "a retry guards against that, and so does another candidate" {
  (count, retries) = each((81, 1), (82, 0))
  scheduler = crash_the_best(count, retries, is_paced: each(false, true))
  expect scores_by_rung(scheduler) == [81, 27, 9, 3, 1] and scheduler.spent == 298
}

test "a tight budget can be raised to pay for what a crash used" {
  var scheduler = search(each(81, 300), paced(297, five_rungs, retries: 3))
  scheduler.report_crash(run_up_to(edit scheduler, 0))
  _ = run_singly(edit scheduler)
  expect scheduler.next() == :done(:out_of_budget)
  expect scores_by_rung(scheduler) == [80, 26, 8, 2, 0] and scheduler.spent == 217

  scheduler.set_budget(298)
  _ = run_singly(edit scheduler)
  ending = if scheduler.paths.size == 81 { Ending.out_of_candidates } else { :out_of_budget }
  expect scheduler.next() == :done(ending)
  expect scores_by_rung(scheduler) == [81, 27, 9, 3, 1] and scheduler.spent == 298
}
