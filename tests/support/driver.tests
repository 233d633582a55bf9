// Makes the same random calls on a scheduler and on the slow model, and expects them to agree.

import halving { BudgetError, Job, Plan, ReportError, Scheduler }
import random
import ./generators { garbled, pick, random_candidate }
import ./slow_model { Model, Row }

// Plays a search to its end, and compares the scheduler with the model at every step. If its budget
// is changing, it's usually offered a new one when it ends too, and is then played on.
pub fn play(
  edit rng: random.Rng,
  take plan: Plan,
  scores: [F64],
  is_changing: Bool = false,
) -> Model {
  candidates = List.filled_by(rng.below(20), _ => random_candidate(edit rng))
  var model = Model { candidates, plan }
  var scheduler = Scheduler<Int>.new(model.candidates, model.plan)
  eagerness = 0.2 + 0.6 * rng.float()

  loop {
    if is_changing and rng.chance(0.1) { change_the_budget(edit scheduler, edit model, edit rng) }
    if rng.chance(eagerness) {
      step = scheduler.next()
      expect step == model.next()
      if step is :done(_) {
        if not is_changing or rng.chance(0.1) { break }
        change_the_budget(edit scheduler, edit model, edit rng)
      }
    } else {
      end_a_job(edit scheduler, edit model, edit rng, scores)
    }

    if rng.chance(0.3) { send_a_doubtful_report(edit scheduler, edit model, edit rng) }
    if rng.chance(0.1) { edit_a_candidate(edit scheduler, edit model, edit rng) }

    // A job that has ended can't be reported again, even while its retry is running.
    if rng.choice(model.log) is some(row) and row.used is not none {
      expect scheduler.report(row.job, 9.0) fails :not_running
      expect scheduler.report_crash(row.job) fails :not_running
    }

    expect_same(scheduler, model)
  }

  model
}

fn expect_same(scheduler: Scheduler<Int>, model: Model) {
  expect scheduler.plan == model.plan
  expect (scheduler.spent, scheduler.reserved) == (model.spent(), model.reserved())
  expect scheduler.spent + scheduler.reserved <= model.plan.budget
  expect scheduler.available() == model.plan.budget - model.spent() - model.reserved()
  expect scheduler.held_back() == model.held_back() <= scheduler.available()
  if model.plan.paced {
    for rung in 1..model.plan.rungs.size {
      expect model.has_places(model.promoted(rung), model.ranked(rung - 1).size)
    }
  }

  for row in model.log { expect scheduler.is_running(row.job) == (row.used is none) }

  expect scheduler.leader() == model.all_scores().first()
  for id, candidate in model.candidates { expect scheduler.candidate(id) == candidate }

  standings = scheduler.standings()
  expect standings.map(row => row.candidate) == model.order()
  for standing in standings {
    ended =
      model.log.filter(row => row.job.candidate == standing.candidate and row.used is not none)
    expect standing.status == model.status(standing.candidate)
    expect standing.path.scores.map(score => F64(score)) == ended.filter_map(row => row.score)
    expect ended == standing.path.trials.map(trial => Row {
      job: trial.job,
      used: trial.used,
      score: if trial.outcome is :scored(score) { score } else { none },
    })
  }
}

fn end_a_job(
  edit scheduler: Scheduler<Int>,
  edit model: Model,
  edit rng: random.Rng,
  scores: [F64],
) {
  job = rng.choice(model.running()) else return
  cost = job.to - job.from
  some_effort = rng.below(cost.checked_add(1) else cost)
  used: Int? = if rng.chance(0.3) { some_effort } else { none }
  score: F64? = if rng.chance(0.8) { pick(edit rng, scores) } else { none }
  send(edit scheduler, edit model, job, score, used)
}

// Sends a report in which the job, the score and the effort may each be wrong, or all be right.
fn send_a_doubtful_report(edit scheduler: Scheduler<Int>, edit model: Model, edit rng: random.Rng) {
  jobs = if rng.chance(0.8) { model.running() } else { model.log.map(row => row.job) }
  var job = rng.choice(jobs) else Job { candidate: 0, rung: 0, from: 0, to: model.plan.rungs[0] }
  if rng.chance(0.4) { job = garbled(job, edit rng) }

  cost = job.to - job.from
  too_much = cost.checked_add(1) else -1
  used = pick<Int?>(edit rng, [none, 0, cost, too_much, -1, Int.min_value(), Int.max_value()])
  score = pick<F64?>(edit rng, [none, 1.0, 0.0 / 0.0])
  send(edit scheduler, edit model, job, score, used)
}

// Makes a report to both, and expects the scheduler to refuse it just when the model does.
fn send(edit scheduler: Scheduler<Int>, edit model: Model, job: Job, score: F64?, used: Int?) {
  before = copy scheduler
  var refusal: ReportError? = none
  {
    if score is some(value) {
      scheduler.report(job, value, used)
    } else {
      scheduler.report_crash(job, used)
    }
  } catch error {
    refusal = error
  }

  expect refusal == model.refusal(job, score, used)
  if refusal is none {
    model.end(job, used else (job.to - job.from), score)
  } else {
    expect scheduler == before
  }
}

// Offers both a budget, which is often at the edge of what's committed, or of one more job.
fn change_the_budget(edit scheduler: Scheduler<Int>, edit model: Model, edit rng: random.Rng) {
  least = Int(model.committed())
  more = least.checked_add(pick(edit rng, model.plan.rungs)) else Int.max_value()
  budget = if rng.chance(0.7) {
    pick(edit rng, [least - 1, least, more - 1, more, model.plan.budget, model.spent()])
  } else {
    pick(edit rng, [rng.below(150), 0, -1, Int.min_value(), Int.max_value()])
  }

  before = copy scheduler
  var refusal: BudgetError? = none
  scheduler.set_budget(budget) catch error { refusal = error }
  expect refusal == model.set_budget(budget)
  if refusal is not none { expect scheduler == before }
  expect_same(scheduler, model)
}

// A caller may edit any candidate at any time, as when it saves a checkpoint.
fn edit_a_candidate(edit scheduler: Scheduler<Int>, edit model: Model, edit rng: random.Rng) {
  if model.candidates.is_empty() { return }

  id = rng.below(model.candidates.size)
  model.candidates[id] = random_candidate(edit rng)
  scheduler.candidate(id) = model.candidates[id]
}
