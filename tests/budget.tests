// Searches whose budget is changed, in which each candidate's score is its id.

import halving { BudgetError, Job, Leader, Plan, Scheduler }

fn plan_with(budget: Int) -> Plan { Plan { budget, rungs: [1, 3], goal: :highest } }

fn paced(budget: Int) -> Plan {
  Plan { budget, rungs: [1, 3, 9], goal: :highest, paced: true }
}

fn search(count: Size, take plan: Plan) -> Scheduler<Int> {
  Scheduler(List.filled_by(count, id => id), plan)
}

fn Scheduler.take_job(edit self) -> Job {
  :run(job) = @next() else panic("the test expects a job")
  job
}

fn Scheduler.take_jobs(edit self, count: Size) {
  for _ in 0..count { _ = @take_job() }
}

// Reports any running jobs, and then each job before it asks for the next. Returns the candidate
// and the rung of each job that it was given.
fn Scheduler.run(edit self) -> List<(Int, Int)> {
  for job in @paths.filter_map(path => path.running) { @report(job, F64(job.candidate)) }

  var given = List<(Int, Int)>()
  while @next() is :run(job) {
    given.push((job.candidate, job.rung))
    @report(job, F64(job.candidate))
  }

  given
}

fn Scheduler.scores_by_rung(self) -> List<Int> {
  List.filled_by(@plan.rungs.size, rung => Int(@paths.count(path => path.scores.size > rung)))
}

test "a search that's out of budget carries on each time that it's given more" {
  var scheduler = search(9, plan_with(4))
  expect scheduler.run() == [(0, 0), (1, 0), (2, 0), (3, 0)]
  expect scheduler.next() == :done(:out_of_budget) and scheduler.spent == 4

  scheduler.set_budget(5)
  expect scheduler.available() == 1
  expect scheduler.run() == [(4, 0)] and scheduler.next() == :done(:out_of_budget)

  scheduler.set_budget(7)
  expect scheduler.run() == [(4, 1)]
  expect scheduler.next() == :done(:out_of_budget) and scheduler.spent == 7
  expect scheduler.leader() == Leader { candidate: 4, rung: 1, score: 4.0 }
}

test "running jobs carry on under a lower budget" {
  var scheduler = search(9, plan_with(100))
  scheduler.take_jobs(2)
  scheduler.set_budget(3)
  expect scheduler.plan == plan_with(3) and (scheduler.reserved, scheduler.available()) == (2, 1)
  expect scheduler.take_job().candidate == 2 and scheduler.next() == :wait

  expect scheduler.run().is_empty() and scheduler.scores_by_rung() == [3, 0]
  expect scheduler.next() == :done(:out_of_budget) and scheduler.spent == 3
}

test "a paced search that's given more starts newcomers, and fills their places" {
  var scheduler = search(100, paced(100))
  _ = scheduler.run()
  expect scheduler.scores_by_rung() == [44, 14, 4] and scheduler.spent == 96

  scheduler.set_budget(189)
  expect scheduler.run()[0] == (44, 0) and scheduler.next() == :done(:out_of_budget)
  expect scheduler.scores_by_rung() == [81, 27, 9] and scheduler.spent == 189
  expect scheduler.leader() == Leader { candidate: 80, rung: 2, score: 80.0 }
}

test "a paced search that's cut starts fewer, and still reaches the last rung" {
  var scheduler = search(100, paced(100))
  scheduler.take_jobs(9)
  scheduler.set_budget(50)
  expect scheduler.available() == 41

  _ = scheduler.run()
  expect scheduler.next() == :done(:out_of_budget)
  expect scheduler.scores_by_rung() == [23, 7, 2] and scheduler.spent == 49
  expect scheduler.leader() == Leader { candidate: 22, rung: 2, score: 22.0 }
}

test "a search that's out of candidates stays ended" {
  var scheduler = search(3, Plan { ..plan_with(0), paced: each(false, true) })
  expect scheduler.next() == :done(:out_of_budget)

  scheduler.set_budget(5)
  _ = scheduler.run()
  expect scheduler.next() == :done(:out_of_candidates) and scheduler.spent == 5
  expect scheduler.status(2) == :finished

  scheduler.set_budget(Int.max_value())
  expect scheduler.next() == :done(:out_of_candidates)
}

test "a negative budget is refused, and the same budget is accepted" {
  var scheduler = search(9, plan_with(10))
  expect scheduler.set_budget(-1) fails :negative_budget
  expect scheduler.plan.budget == 10

  scheduler.take_jobs(1)
  scheduler.set_budget(10)
  expect scheduler.available() == 9
}

test "a higher budget can pay for a retry" {
  var scheduler = search(1, Plan { budget: 2, rungs: [2], goal: :highest, retries: 1 })
  crashed = scheduler.take_job()
  scheduler.report_crash(crashed)
  expect scheduler.next() == :done(:out_of_budget)

  scheduler.set_budget(4)
  retry = scheduler.take_job()
  expect retry == Job { ..crashed, retry: 1 }

  scheduler.report(retry, 0.0)
  expect scheduler.next() == :done(:out_of_candidates) and scheduler.spent == 4
}

test "a budget has to cover the effort that's spent and reserved" {
  var scheduler = search(9, plan_with(100))
  scheduler.report(scheduler.take_job(), 0.0)
  scheduler.take_jobs(2)
  before = copy scheduler
  expect scheduler.set_budget(each(0, 1, 2)) fails :below_committed(3)
  expect scheduler.set_budget(each(-1, Int.min_value())) fails :negative_budget
  expect scheduler == before

  scheduler.set_budget(3)
  expect scheduler.available() == 0 and scheduler.next() == :wait
}

test "a paced search's budget has to cover the effort that's held back too" {
  var scheduler = search(100, paced(100))
  scheduler.take_jobs(9)
  expect (scheduler.reserved, scheduler.held_back()) == (9, 12)

  before = copy scheduler
  expect scheduler.set_budget(each(8, 9, 20)) fails :below_committed(21)
  expect scheduler == before

  scheduler.set_budget(21)
  expect scheduler.run() == [(8, 1), (7, 1), (6, 1), (8, 2)]
  expect scheduler.next() == :done(:out_of_budget) and scheduler.spent == 21
}

test "a budget that's set before the first job gives the search that was made with it" {
  plan = Plan { ..paced(each(0, 1_000)), paced: each(false, true) }
  budget = each(0, 50, Int.max_value())
  var changed = search(100, plan), made = search(100, Plan { ..plan, budget })
  changed.set_budget(budget)
  expect changed == made and changed.run() == made.run()
}

test "a refusal says what was wrong with the budget" {
  expect "{BudgetError.negative_budget}" == "the budget can't be negative"
  expect "{BudgetError.below_committed(21)}"
    == "the budget can't be less than the 21 that's already spent, reserved or held back"
}
