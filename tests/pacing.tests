// Paced searches, in which each candidate's score is its id.

import halving { Job, Plan, Scheduler }

fn paced(budget: Int, take rungs: List<Int>, retries: Int = 0) -> Plan {
  Plan { budget, rungs, goal: :highest, retries, paced: true }
}

fn search(count: Size, take plan: Plan) -> Scheduler<Int> {
  Scheduler(List.filled_by(count, id => id), plan)
}

// Asks until no job is handed out, and returns the candidate and the rung of each that was.
fn Scheduler.ask(edit self) -> List<(Int, Int)> {
  var given = List<(Int, Int)>()
  while @next() is :run(job) { given.push((job.candidate, job.rung)) }
  given
}

fn on_rung(rung: Int, ids: [Int]) -> List<(Int, Int)> { ids.map(id => (id, rung)) }

fn Scheduler.job_of(self, id: Size) -> Job {
  @paths[id].running else panic("the test expects {id} to be running")
}

fn Scheduler.score(edit self, ids: [Int]) {
  for id in ids { @report(@job_of(id), F64(id)) }
}

// Starts everyone that the plan allows, and then reports them all.
fn Scheduler.run_first_rung(edit self) { @score(@ask().map(given => given.0)) }

test "a promotion needs a free place, but doesn't wait for its rung to be complete" {
  var scheduler = search(6, paced(100, [1, 3]))
  expect scheduler.ask() == on_rung(0, [0, 1, 2, 3, 4, 5])

  scheduler.score([0, 1, 2])
  expect scheduler.ask() == [(2, 1)]
  for id in [3, 4] {
    scheduler.score([id])
    expect scheduler.next() == :wait
  }

  scheduler.score([5])
  expect scheduler.ask() == [(5, 1)]

  scheduler.score([2, 5])
  expect scheduler.next() == :done(:out_of_candidates) and scheduler.spent == 10
  expect scheduler.status(4) == :paused
}

test "a promotion that crashes keeps its place" {
  var scheduler = search(6, paced(100, [1, 3]))
  scheduler.run_first_rung()
  expect scheduler.next() is :run(Job { candidate: 5, rung: 1, .. })

  scheduler.report_crash(scheduler.job_of(5))
  expect scheduler.ask() == [(4, 1)]

  scheduler.score([4])
  expect scheduler.next() == :done(:out_of_candidates) and scheduler.spent == 10
  expect scheduler.paths[3].trials.size == 1
}

test "a retry needs no place, and goes past a better candidate that has none" {
  var scheduler = search(7, paced(100, [1, 3], retries: 1))
  _ = scheduler.ask()
  scheduler.score([0, 1, 2])
  expect scheduler.ask() == [(2, 1)]

  scheduler.score([3, 4, 5])
  expect scheduler.ask() == [(5, 1)]

  // Now 6 and 5 are the top, while 2 and 5 have the places.
  scheduler.score([6])
  for id in [2, 5] { scheduler.report_crash(scheduler.job_of(id)) }
  expect scheduler.ask() == [(5, 1)] and scheduler.job_of(5).retry == 1

  scheduler.score([5])
  expect scheduler.next() == :done(:out_of_candidates)
}

test "a newcomer goes before a promotion" {
  var scheduler = search(4, paced(100, [1, 3]))
  for _ in 0..3 { _ = scheduler.next() }
  scheduler.score([0, 1, 2])
  expect scheduler.ask() == [(3, 0), (2, 1)]
}
