import random
import sim
import tasks
import ./tests/support/helpers {
  ask, job_of, next_job, next_jobs, on_rung, paced_or_not, run_batch, run_singly, search, unpaced,
}

expect search(3, unpaced(-1, [2, 6, 18])) fails :negative_budget

test "candidates start in order, without waiting for each other" {
  var scheduler = Scheduler<Text>.new(["oak", "ash"], unpaced(100, [2, 6, 18]))
  expect scheduler.next() == :run(Job { candidate: 0, rung: 0, from: 0, to: 2 })
  expect next_job(edit scheduler).candidate == 1 and scheduler.candidate(1) == "ash"
  expect scheduler.next() == :wait
  expect (scheduler.spent, scheduler.reserved, scheduler.available()) == (0, 4, 96)
}

test "a search with no candidates or no budget is over at once" {
  var empty = search(0, unpaced(100, [2, 6, 18])), poor = search(3, unpaced(1, [2, 6, 18]))
  expect empty.next() == :done(:out_of_candidates)
  expect poor.next() == :done(:out_of_budget)
}

test "running jobs count against the budget, which can be used to the last unit" {
  var scheduler = search(3, unpaced(4, [2, 6, 18]))
  first = next_job(edit scheduler)
  second = next_job(edit scheduler)
  expect scheduler.next() == :wait

  scheduler.report(second, 0.5)
  scheduler.report(first, 0.25)
  expect scheduler.next() == :done(:out_of_budget)
  expect (scheduler.spent, scheduler.reserved) == (4, 0)
  expect scheduler.paths.map(path => path.scores) == [[0.25], [0.5], []]
}

test "effort that a trial didn't use goes back to the budget" {
  var scheduler = search(2, unpaced(3, [2, 6, 18]))
  job = next_job(edit scheduler)
  expect scheduler.next() == :wait

  scheduler.report(job, 0.5, used: 1)
  expect scheduler.paths[0].spent == 1
  expect next_job(edit scheduler).candidate == 1
}

test "the effort used is only a charge, so the next job starts from the end of the rung" {
  var scheduler = search(3, unpaced(100, [10, 30]))
  jobs = next_jobs(edit scheduler, 3)
  expect scheduler.next() == :wait

  for job in jobs { scheduler.report(job, F64(job.candidate), used: 4) }
  expect next_job(edit scheduler) == Job { candidate: 2, rung: 1, from: 10, to: 30 }
  expect scheduler.next() == :wait
  expect (scheduler.spent, scheduler.reserved, scheduler.available()) == (12, 20, 68)
}

test "a report that's refused changes nothing" {
  var scheduler = search(3, unpaced(100, [2, 6, 18]))
  ended = next_job(edit scheduler)
  scheduler.report(ended, 0.5)
  job = next_job(edit scheduler)
  before = copy scheduler

  expect scheduler.report(ended, 0.9) fails :not_running
  expect scheduler.report(Job { ..job, candidate: each(2, 99) }, 0.9) fails :not_running
  expect scheduler.report(Job { ..job, to: 1 }, 0.9) fails :not_running
  expect scheduler.report(job, 0.9, used: each(-1, 3)) fails :bad_effort
  expect scheduler.report(job, 0.0 / 0.0) fails :not_a_number
  expect scheduler.report_crash(ended) fails :not_running
  expect scheduler.report_crash(job, used: each(-1, 3)) fails :bad_effort
  expect scheduler == before
}

test "of several faults, a NaN is named first, then a job that isn't running, then the effort" {
  var scheduler = search(1, unpaced(100, [2]))
  job = next_job(edit scheduler)
  changed = Job { ..job, retry: 1 }
  expect scheduler.report(changed, 0.0 / 0.0, used: 3) fails :not_a_number
  expect scheduler.report(changed, 1.0, used: 3) fails :not_running
  expect scheduler.report(job, 1.0, used: 3) fails :bad_effort
  expect (scheduler.spent, scheduler.reserved) == (0, 2)
}

test "a refusal says what was wrong with the report" {
  expect "{ReportError.not_running}"
    == "that job isn't running: it has already ended, or was never handed out"
  expect "{ReportError.bad_effort}" == "the effort used must be between 0 and the job's cost"
  expect "{ReportError.not_a_number}" == "a score can't be NaN"
}

test "the best of three is promoted before anyone new starts, and only once" {
  var scheduler = search(9, unpaced(100, [2, 6, 18]))
  run_batch(edit scheduler, [0.1, 0.9, 0.5])
  promotion = next_job(edit scheduler)
  expect promotion == Job { candidate: 1, rung: 1, from: 2, to: 6 }
  expect next_job(edit scheduler).candidate == 3

  scheduler.report(promotion, 0.95)
  expect next_job(edit scheduler).candidate == 4
}

test "a plan can prefer low scores, and pay for each rung in full" {
  var scheduler = search(9, Plan { ..unpaced(100, [2, 6, 18]), goal: :lowest, resumes: false })
  run_batch(edit scheduler, [0.1, 0.9, 0.5])
  expect next_job(edit scheduler) == Job { candidate: 0, rung: 1, from: 0, to: 6 }
  expect scheduler.reserved == 6
}

test "a slow trial holds nobody up, and can still earn a promotion" {
  var scheduler = search(4, unpaced(100, [2, 6, 18]))
  slow = next_job(edit scheduler)
  run_batch(edit scheduler, [0.1, 0.2, 0.3])
  expect next_job(edit scheduler).candidate == 3
  expect scheduler.next() == :wait

  scheduler.report(slow, 0.9)
  expect next_job(edit scheduler) == Job { candidate: 0, rung: 1, from: 2, to: 6 }
}

test "a candidate that drops out of the top waits until the top has grown" {
  var scheduler = search(6, unpaced(100, [2, 6, 18]))
  late = next_job(edit scheduler)
  run_batch(edit scheduler, [0.1, 0.2, 0.3])
  scheduler.report(late, 0.9)
  expect next_job(edit scheduler).candidate == 0

  run_batch(edit scheduler, [0.0, 0.0])
  expect next_job(edit scheduler) == Job { candidate: 3, rung: 1, from: 2, to: 6 }
}

test "a promotion that the budget can't cover makes way for a cheaper job" {
  var scheduler = search(4, unpaced(9, [2, 6, 18]))
  run_batch(edit scheduler, [0.1, 0.2, 0.3])
  job = next_job(edit scheduler)
  expect job == Job { candidate: 3, rung: 0, from: 0, to: 2 }

  scheduler.report(job, 0.0)
  expect scheduler.next() == :done(:out_of_budget)
}

test "a plan isn't paced unless it asks, and then its early promotions use up the budget" {
  var scheduler = search(100, Plan { budget: 100, rungs: [1, 3, 9], goal: :highest })
  expect run_singly(edit scheduler).count(given => given.1 == 0) == 16
  expect scheduler.spent == 100 and scheduler.leader()?.candidate == 13
}

test "nobody is promoted from a rung that's too small, or from the last one" {
  var pair = search(2, unpaced(100, [2, 6, 18])), flat = search(3, unpaced(100, [2]))
  run_batch(edit pair, [0.1, 0.2])
  run_batch(edit flat, [0.1, 0.2, 0.3])
  expect pair.next() == :done(:out_of_candidates) and flat.next() == :done(:out_of_candidates)
}

test "a crash is charged in full unless it says otherwise, and doesn't count toward its rung" {
  var scheduler = search(4, unpaced(100, [2, 6, 18]))
  scheduler.report_crash(next_job(edit scheduler))
  scheduler.report_crash(next_job(edit scheduler), used: 0)
  expect (scheduler.spent, scheduler.reserved) == (2, 0)

  run_batch(edit scheduler, [0.1, 0.2])
  expect scheduler.next() == :done(:out_of_candidates)
}

test "the leader is on the highest rung, however good the scores below it are" {
  var scheduler = search(4, unpaced(100, [2, 6, 18]))
  expect scheduler.leader() is none

  run_batch(edit scheduler, [0.1, 0.9, 0.5])
  expect scheduler.leader() == Leader { candidate: 1, rung: 0, score: 0.9 }

  run_batch(edit scheduler, [-5.0, 100.0])
  expect scheduler.leader() == Leader { candidate: 1, rung: 1, score: -5.0 }
}

test "a leader that crashes on the next rung keeps the score that it earned" {
  var scheduler = search(3, unpaced(100, [2, 6, 18]))
  run_batch(edit scheduler, [0.1, 0.9, 0.5])
  scheduler.report_crash(next_job(edit scheduler))
  expect scheduler.leader() == Leader { candidate: 1, rung: 0, score: 0.9 }
  expect scheduler.status(1) == :failed
}

test "the standings list everyone once, by rung and then by score" {
  var scheduler = search(6, unpaced(100, [2, 6]))
  scheduler.report_crash(next_job(edit scheduler))
  run_batch(edit scheduler, [0.1, 0.9, 0.5])
  run_batch(edit scheduler, [-5.0])
  _ = next_job(edit scheduler)

  rows = scheduler.standings().map(row => (row.candidate, row.status, row.path.scores))
  expect rows == [
    (2, :finished, [0.9, -5.0]),
    (3, :paused, [0.5]),
    (1, :paused, [0.1]),
    (0, :failed, []),
    (4, :running, []),
    (5, :waiting, []),
  ]
}

test "infinities are scores, and a tie goes to the lower id, paced or not" {
  var scheduler = search(6, paced_or_not(100, [1, 3]))
  expect ask(edit scheduler) == on_rung(0, [0, 1, 2, 3, 4, 5])

  scores = [-F64.infinity(), 5.0, 5.0, F64.infinity(), 5.0, 5.0]
  for id in reverse 0..6 { scheduler.report(job_of(scheduler, id), scores[id]) }
  expect ask(edit scheduler) == on_rung(1, [3, 1])

  for id in [3, 1] { scheduler.report(job_of(scheduler, id), 7.0) }
  expect scheduler.next() == :done(:out_of_candidates) and scheduler.spent == 10
  expect scheduler.leader() == Leader { candidate: 1, rung: 1, score: 7.0 }
  expect scheduler.standings().map(row => row.candidate) == [1, 3, 2, 4, 5, 0]
}

// Rung r's scores are all moved by shifts[r], which keeps their order within the rung.
fn search_shifted(goal: Goal, seed: u64, shifts: [i16; 3]) -> Scheduler<Int> {
  var scheduler = search(18, Plan { ..unpaced(200, [2, 6, 18]), goal }), rng = random.new(seed)
  while scheduler.next() is :run(job) {
    scheduler.report(job, F64(rng.below(9) + shifts[job.rung]))
  }

  scheduler
}

fn Scheduler.jobs_by_standing(self) -> List<(Size, List<Job>)> {
  @standings().map(row => (row.candidate, row.path.trials.map(trial => trial.job)))
}

test "no decision depends on how two rungs' scores compare" (
  goal: Goal,
  seed: u64,
  shifts: [i16; 3],
) {
  plain = search_shifted(goal, seed, [0, 0, 0])
  shifted = search_shifted(goal, seed, shifts)
  expect plain.leader()?.rung == 2
  expect shifted.leader()?.candidate == plain.leader()?.candidate
  expect shifted.jobs_by_standing() == plain.jobs_by_standing()
}

unique type Network { epochs: Int }

test "a candidate needn't be copyable, and can be trained in place" {
  var scheduler = Scheduler<Network>.new([Network { epochs: 0 }], unpaced(100, [2, 6, 18]))
  job = next_job(edit scheduler)
  scheduler.candidate(job.candidate).epochs += job.cost()
  expect scheduler.candidate(0).epochs == 2
}

type Lookup = candidate | status | path

fn panics_on(scheduler: Scheduler<Int>, lookup: Lookup, id: Size) -> Bool {
  tasks.isolated(() => match lookup {
    :candidate => _ = scheduler.candidate(id)
    :status => _ = scheduler.status(id)
    :path => _ = scheduler.paths[id]
  }) catch tasks.StopReport(report) {
    return report.reason is :panic
  }

  false
}

test "looking up an unknown id panics, and a known one doesn't" {
  sim.allow_panics(1)
  count = each(0, 3)
  id = each(0, 2, 3, 99)
  expect panics_on(search(count, unpaced(100, [2, 6, 18])), each(Lookup.all), id) == (id >= count)
}
