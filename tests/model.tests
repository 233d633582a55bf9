// Plays random searches against a slow model, which keeps only a log of jobs and works everything
// else out from it. It shares the package's plain data types, and calls none of its code.

import halving {
  BudgetError, Fraction, Goal, Job, Leader, Plan, ReportError, Scheduler, Status, Step,
}
import random

// A running job has no `used` yet, and one that crashed has no score.
data Row { job: Job, used: Int? = none, score: F64? = none }
data Model { candidates: List<Int>, plan: Plan, log: List<Row> = [] }

fn Model.spent(self) -> Int { @log.sum(row => row.used else 0) }

fn Model.running(self) -> List<Job> { @log.filter(row => row.used is none).map(row => row.job) }

fn Model.reserved(self) -> Int { @running().sum(job => job.to - job.from) }

// The scores on a rung, best first. Adding 0 turns -0 into 0, so that the two tie.
fn Model.ranked(self, rung: Size) -> List<Leader> {
  sign = if @plan.goal is :highest { -1.0 } else { 1.0 }
  @log
    .filter(row => row.job.rung == rung)
    .filter_map(row => some(Leader { candidate: row.job.candidate, rung, score: try row.score }))
    .sorted_by(entry => (sign * entry.score + 0.0, entry.candidate))
}

// Those who have earned a trial on this rung, best first.
fn Model.qualified(self, rung: Size) -> List<Size> {
  if rung == 0 { return List.filled_by(@candidates.size, id => id) }

  below = @ranked(rung - 1)
  var top = List<Size>()
  for at, entry in below {
    if i128(at + 1) * @plan.top.denominator <= i128(below.size) * @plan.top.numerator {
      top.push(entry.candidate)
    }
  }

  top
}

// Those who may be given this rung, best first. With pacing, so may anyone who has a place there.
fn Model.eligible(self, rung: Size) -> List<Size> {
  qualified = @qualified(rung)
  if rung == 0 or not @plan.paced { return qualified }

  @ranked(rung - 1)
    .map(entry => entry.candidate)
    .filter(id => qualified.has(id) or @has_had(id, rung))
}

fn Model.has_had(self, id: Size, rung: Size) -> Bool {
  @log.any(row => row.job.candidate == id and row.job.rung == rung)
}

fn Model.start_of(self, rung: Size) -> Int {
  if rung > 0 and @plan.resumes { @plan.rungs[rung - 1] } else { 0 }
}

// How many candidates have been promoted to this rung.
fn Model.promoted(self, rung: Size) -> Int {
  Set.of(@log.filter(row => row.job.rung == rung).map(row => row.job.candidate)).size
}

// Whether a rung has this many places, when the one below has this many scores.
fn Model.has_places(self, places: Int, scores: Int) -> Bool {
  i128(places) * @plan.top.denominator <= i128(scores) * @plan.top.numerator
}

fn Model.has_free_place(self, rung: Size) -> Bool {
  @has_places(@promoted(rung) + 1, @ranked(rung - 1).size)
}

// Acts out the rest of the search, one promotion at a time, and adds up what they cost.
fn Model.held_back(self) -> i128 {
  if not @plan.paced { return 0 }

  hopeful = @log.filter(row => row.used is none or row.score is not none)
  var scores =
    List.filled_by(@plan.rungs.size, rung => Int(hopeful.count(row => row.job.rung == rung)))
  var effort: i128 = 0
  for rung in 1..@plan.rungs.size {
    var taken = @promoted(rung)
    while @has_places(taken + 1, scores[rung - 1]) {
      taken += 1
      scores[rung] += 1
      effort += @plan.rungs[rung] - @start_of(rung)
    }
  }

  effort
}

// Whether effort spent, reserved and held back would fit the budget with this job running.
fn Model.fits(self, job: Job) -> Bool {
  after = Model { ..self, log: @log + [Row { job }] }
  after.held_back() + @spent() + @reserved() + (job.to - job.from) <= @plan.budget
}

fn is_promotion(job: Job) -> Bool { job.rung > 0 and job.retry == 0 }

fn Model.allows(self, job: Job) -> Bool {
  if @plan.paced and is_promotion(job) { @has_free_place(job.rung) } else { @fits(job) }
}

fn Model.next(edit self) -> Step {
  upward = List.filled_by(@plan.rungs.size, rung => rung)
  var due = List<Job>()
  for rung in if @plan.paced { upward } else { upward.reversed() } {
    for candidate in @eligible(rung) {
      tries = @log.filter(row => row.job.candidate == candidate and row.job.rung == rung)
      if tries.size > @plan.retries { continue }
      if tries.any(row => row.used is none or row.score is not none) { continue }

      from = @start_of(rung)
      due.push(Job { candidate, rung, from, to: @plan.rungs[rung], retry: tries.size })
    }
  }

  if @plan.paced {
    due = due.filter(job => job.retry > 0) + due.filter(job => job.retry == 0)
  }

  if due.first_where(job => @allows(job)) is some(job) {
    @log.push(Row { job })
    return :run(job)
  }

  if not @running().is_empty() { return :wait }
  lacks_effort = due.any(job => not (@plan.paced and is_promotion(job)))
  :done(if lacks_effort { :out_of_budget } else { :out_of_candidates })
}

fn Model.end(edit self, job: Job, used: Int, score: F64?) {
  for edit row in @log {
    if row.job == job { row = Row { job, used, score } }
  }
}

// Why a report has to be refused, if it does. One with no score is of a crash.
fn Model.refusal(self, job: Job, score: F64?, used: Int?) -> ReportError? {
  if score is some(value) and value.is_nan() { return :not_a_number }
  if not @running().has(job) { return :not_running }
  if used is some(effort) and (effort < 0 or effort > job.to - job.from) { return :bad_effort }
  none
}

fn Model.committed(self) -> i128 { @held_back() + @spent() + @reserved() }

// Takes the new budget, or says why it has to be refused.
fn Model.set_budget(edit self, budget: Int) -> BudgetError? {
  if budget < 0 { return :negative_budget }
  if @committed() > budget { return :below_committed(Int(@committed())) }
  @plan.budget = budget
  none
}

// Every score, from the highest rung down.
fn Model.all_scores(self) -> List<Leader> {
  List.filled_by(@plan.rungs.size, rung => @ranked(rung)).reversed().flat_map(scores => scores)
}

fn Model.order(self) -> List<Size> {
  var order = List<Size>()
  for entry in @all_scores() { _ = order.push_unique(entry.candidate) }
  for id in 0..@candidates.size { _ = order.push_unique(id) }
  order
}

fn Model.status(self, id: Size) -> Status {
  rows = @log.filter(row => row.job.candidate == id)
  last = rows.last() else return :waiting
  if last.used is none { return :running }
  if last.score is not none {
    return if last.job.rung == @plan.rungs.size - 1 { :finished } else { :paused }
  }

  if rows.count(row => row.job.rung == last.job.rung) > @plan.retries { return :failed }
  if last.job.rung == 0 { :waiting } else { :paused }
}

fn expect_same(scheduler: Scheduler<Int>, model: Model) {
  expect scheduler.plan == model.plan
  expect (scheduler.spent, scheduler.reserved) == (model.spent(), model.reserved())
  expect scheduler.spent + scheduler.reserved <= model.plan.budget
  expect scheduler.available() == model.plan.budget - model.spent() - model.reserved()
  expect scheduler.held_back() == model.held_back() <= scheduler.available()
  if model.plan.paced {
    for rung in 1..model.plan.rungs.size {
      expect model.has_places(model.promoted(rung), model.ranked(rung - 1).size)
    }
  }

  for row in model.log { expect scheduler.is_running(row.job) == (row.used is none) }

  expect scheduler.leader() == model.all_scores().first()
  for id, candidate in model.candidates { expect scheduler.candidate(id) == candidate }

  standings = scheduler.standings()
  expect standings.map(row => row.candidate) == model.order()
  for standing in standings {
    ended =
      model.log.filter(row => row.job.candidate == standing.candidate and row.used is not none)
    expect standing.status == model.status(standing.candidate)
    expect standing.path.scores.map(score => F64(score)) == ended.filter_map(row => row.score)
    expect ended == standing.path.trials.map(trial => Row {
      job: trial.job,
      used: trial.used,
      score: if trial.outcome is :scored(score) { score } else { none },
    })
  }
}

// Rungs may be close together, so a promotion sometimes costs less than a new candidate.
fn random_plan(edit rng: random.Rng) -> Plan {
  var rungs: List<Int> = [1 + rng.below(3)]
  for at in 0..rng.below(4) { rungs.push(rungs[at] + 1 + rng.below(5)) }

  denominator = 1 + rng.below(5)
  Plan {
    budget: rng.below(150),
    rungs,
    goal: Goal.all[rng.below(2)],
    top: Fraction { numerator: 1 + rng.below(denominator), denominator },
    resumes: rng.chance(0.5),
    retries: rng.below(3),
  }
}

// A small plan in a unit so large that a few jobs' costs add up to more than an Int holds. The
// budget and the fraction may be off by one, so that a job or a place only just fits or doesn't.
fn huge_plan(edit rng: random.Rng) -> Plan {
  small = random_plan(edit rng)
  unit = Int.max_value() / max(small.budget, small.rungs[small.rungs.size - 1])
  factor = Int.max_value() / small.top.denominator
  budget = small.budget * unit
  var rungs = small.rungs.map(effort => effort * unit)
  if rng.chance(0.2) { rungs[rungs.size - 1] = Int.max_value() }
  if rng.chance(0.2) { rungs[0] = 1 }

  Plan {
    ..small,
    budget: pick(edit rng, [budget, max(budget - 1, 0), Int.max_value()]),
    rungs,
    top: Fraction {
      numerator: small.top.numerator * factor - rng.below(2),
      denominator: small.top.denominator * factor,
    },
    retries: pick(edit rng, [small.retries, Int.max_value()]),
  }
}

// There are few scores to choose from, so ties are common.
const plain_scores: List<F64> = [-4.0, -3.0, -2.0, -1.0, 0.0, 1.0, 2.0, 3.0, 4.0]

// The ends of the scale, both zeros, and scores that only differ in their last bit.
fn odd_scores() -> List<F64> {
  sizes = [0.0, F64.from_bits(1), 1.0, 1.0 + F64.epsilon(), F64.max_value(), F64.infinity()]
  sizes.flat_map(size => [size, -size])
}

fn random_candidate(edit rng: random.Rng) -> Int { rng.below(1_000_000) }

// A caller may edit any candidate at any time, as when it saves a checkpoint.
fn edit_a_candidate(edit scheduler: Scheduler<Int>, edit model: Model, edit rng: random.Rng) {
  if model.candidates.is_empty() { return }

  id = rng.below(model.candidates.size)
  model.candidates[id] = random_candidate(edit rng)
  scheduler.candidate(id) = model.candidates[id]
}

fn pick<T: Copy>(edit rng: random.Rng, choices: [T]) -> T { choices[rng.below(choices.size)] }

// Makes a report to both, and expects the scheduler to refuse it just when the model does.
fn send(edit scheduler: Scheduler<Int>, edit model: Model, job: Job, score: F64?, used: Int?) {
  before = copy scheduler
  var refusal: ReportError? = none
  {
    if score is some(value) {
      scheduler.report(job, value, used)
    } else {
      scheduler.report_crash(job, used)
    }
  } catch error {
    refusal = error
  }

  expect refusal == model.refusal(job, score, used)
  if refusal is none {
    model.end(job, used else (job.to - job.from), score)
  } else {
    expect scheduler == before
  }
}

fn end_a_job(
  edit scheduler: Scheduler<Int>,
  edit model: Model,
  edit rng: random.Rng,
  scores: [F64],
) {
  job = rng.choice(model.running()) else return
  cost = job.to - job.from
  some_effort = rng.below(cost.checked_add(1) else cost)
  used: Int? = if rng.chance(0.3) { some_effort } else { none }
  score: F64? = if rng.chance(0.8) { pick(edit rng, scores) } else { none }
  send(edit scheduler, edit model, job, score, used)
}

// Changes one field of a job. That can happen to give another job that's running.
fn garbled(job: Job, edit rng: random.Rng) -> Job {
  match rng.below(5) {
    0 => Job { ..job, candidate: pick(edit rng, [0, job.candidate + 1, 20, 1 << 56]) }
    1 => Job { ..job, rung: pick(edit rng, [0, job.rung + 1, 1 << 56]) }
    2 => Job { ..job, from: pick(edit rng, [0, job.to - 1]) }
    3 => Job { ..job, to: pick(edit rng, [job.from + 1, Int.max_value()]) }
    else => Job { ..job, retry: pick(edit rng, [0, job.retry + 1]) }
  }
}

// Sends a report in which the job, the score and the effort may each be wrong, or all be right.
fn send_a_doubtful_report(edit scheduler: Scheduler<Int>, edit model: Model, edit rng: random.Rng) {
  jobs = if rng.chance(0.8) { model.running() } else { model.log.map(row => row.job) }
  var job = rng.choice(jobs) else Job { candidate: 0, rung: 0, from: 0, to: model.plan.rungs[0] }
  if rng.chance(0.4) { job = garbled(job, edit rng) }

  cost = job.to - job.from
  too_much = cost.checked_add(1) else -1
  used = pick<Int?>(edit rng, [none, 0, cost, too_much, -1, Int.min_value(), Int.max_value()])
  score = pick<F64?>(edit rng, [none, 1.0, 0.0 / 0.0])
  send(edit scheduler, edit model, job, score, used)
}

// Offers both a budget, which is often at the edge of what's committed, or of one more job.
fn change_the_budget(edit scheduler: Scheduler<Int>, edit model: Model, edit rng: random.Rng) {
  least = Int(model.committed())
  more = least.checked_add(pick(edit rng, model.plan.rungs)) else Int.max_value()
  budget = if rng.chance(0.7) {
    pick(edit rng, [least - 1, least, more - 1, more, model.plan.budget, model.spent()])
  } else {
    pick(edit rng, [rng.below(150), 0, -1, Int.min_value(), Int.max_value()])
  }

  before = copy scheduler
  var refusal: BudgetError? = none
  scheduler.set_budget(budget) catch error { refusal = error }
  expect refusal == model.set_budget(budget)
  if refusal is not none { expect scheduler == before }
  expect_same(scheduler, model)
}

// Plays a search to its end, and compares the scheduler with the model at every step. If its budget
// is changing, it's usually offered a new one when it ends too, and is then played on.
fn play(edit rng: random.Rng, take plan: Plan, scores: [F64], is_changing: Bool = false) -> Model {
  candidates = List.filled_by(rng.below(20), _ => random_candidate(edit rng))
  var model = Model { candidates, plan }
  var scheduler = Scheduler<Int>.new(model.candidates, model.plan)
  eagerness = 0.2 + 0.6 * rng.float()

  loop {
    if is_changing and rng.chance(0.1) { change_the_budget(edit scheduler, edit model, edit rng) }
    if rng.chance(eagerness) {
      step = scheduler.next()
      expect step == model.next()
      if step is :done(_) {
        if not is_changing or rng.chance(0.1) { break }
        change_the_budget(edit scheduler, edit model, edit rng)
      }
    } else {
      end_a_job(edit scheduler, edit model, edit rng, scores)
    }

    if rng.chance(0.3) { send_a_doubtful_report(edit scheduler, edit model, edit rng) }
    if rng.chance(0.1) { edit_a_candidate(edit scheduler, edit model, edit rng) }

    // A job that has ended can't be reported again, even while its retry is running.
    if rng.choice(model.log) is some(row) and row.used is not none {
      expect scheduler.report(row.job, 9.0) fails :not_running
      expect scheduler.report_crash(row.job) fails :not_running
    }

    expect_same(scheduler, model)
  }

  model
}

test "a search agrees with the model at every step, to its end" (seed: u64) {
  var rng = random.new(seed)
  plan = random_plan(edit rng)
  _ = play(edit rng, plan, plain_scores)
}

test "so does a search with huge efforts, and infinite or barely different scores" (seed: u64) {
  var rng = random.new(seed)
  plan = huge_plan(edit rng)
  _ = play(edit rng, plan, odd_scores())
}

// A search that was over at once would agree with the model too.
test "the huge searches reach the cases that they're meant for" {
  var searches = List<Model>()
  for seed in 0..100 {
    var rng = random.new(u64(seed))
    plan = huge_plan(edit rng)
    searches.push(play(edit rng, plan, odd_scores()))
  }

  expect searches.any(model => model.spent() == model.plan.budget > Int.max_value() / 2)
  expect searches.any(model => model.log.any(row => row.job.rung == 3))
  expect searches.any(model => model.log.any(row => row.job.rung > 0 and row.job.retry > 0))
  expect searches.any(model => model.all_scores().first()?.score == F64.infinity())
}

// Plays a random plan with pacing, which has to end with every place filled.
fn play_paced(seed: u64, is_huge: Bool) -> Model {
  var rng = random.new(seed)
  plan = if is_huge { huge_plan(edit rng) } else { random_plan(edit rng) }
  model =
    play(edit rng, Plan { ..plan, paced: true }, if is_huge { odd_scores() } else { plain_scores })
  for rung in 1..plan.rungs.size { expect not model.has_free_place(rung) }
  model
}

test "a paced search agrees with the model at every step, and fills every place" (seed: u64) {
  _ = play_paced(seed, each(false, true))
}

test "so does a search whose budget keeps changing, paced or not" (seed: u64) {
  var rng = random.new(seed)
  plan = if each(false, true) { huge_plan(edit rng) } else { random_plan(edit rng) }
  _ = play(edit rng, Plan { ..plan, paced: each(false, true) }, plain_scores, is_changing: true)
}

test "the changing searches reach the cases that they're meant for" {
  plan = Plan { budget: 10, rungs: [1, 3, 9], goal: :highest, retries: 1, paced: each(false, true) }
  searches = List.filled_by(100, seed => {
    var rng = random.new(u64(seed))
    play(edit rng, plan, plain_scores, is_changing: true)
  })

  expect searches.any(model => model.spent() == model.plan.budget and 0 < model.spent() < 10)
  expect searches.any(model => model.spent() > 10 and model.log.any(row => row.job.rung == 2))
}

// Whether a candidate in the top of the rung below was never promoted to this one.
fn Model.has_left_out(self, rung: Size) -> Bool {
  @qualified(rung).any(id => not @has_had(id, rung))
}

test "the paced searches reach the cases that they're meant for" {
  is_huge = each(false, true)

  // Only about one huge search in a hundred spends its budget to the last unit.
  searches = List.filled_by(800, seed => play_paced(u64(seed), is_huge))

  expect searches.any(model => model.spent() == model.plan.budget > 0)
  expect searches.any(model => model.log.any(row => row.job.rung == 3))
  expect searches.any(model => model.log.any(row => row.job.rung > 0 and row.job.retry > 0))
  expect searches.any(model => model.plan.rungs.size > 1 and model.has_left_out(1))
}

test "a paced search ends as forecast, if any crashes are free and have a retry left" (seed: u64) {
  var rng = random.new(seed)
  plan = if each(false, true) { huge_plan(edit rng) } else { random_plan(edit rng) }
  count = rng.below(60)
  eagerness = 0.1 + 0.8 * rng.float()
  var scheduler = Scheduler<Int>.new(List.filled(count, 0), Plan { ..plan, paced: true })
  var running = List<Job>()
  is_changing = each(false, true)
  has_crashes = each(false, true)
  loop {
    if is_changing and rng.chance(0.2) {
      budget = pick(edit rng, [rng.below(150), plan.budget, plan.budget / 2])

      // A cut while a retry is waiting may give back the effort that it needs.
      is_retry_waiting = scheduler.paths.any(path => path.crashes > 0 and path.running is none)
      if budget >= scheduler.plan.budget or not is_retry_waiting {
        scheduler.set_budget(budget) catch :below_committed(least) { scheduler.set_budget(least) }
      }
    }

    if running.is_empty() or rng.chance(eagerness) {
      match scheduler.next() {
        :run(job) => running.push(job)
        :wait => {}
        :done(_) => break
      }
    } else {
      job = running.swap_remove(rng.below(running.size))
      if has_crashes and job.retry < plan.retries and rng.chance(0.4) {
        scheduler.report_crash(job, used: 0)
      } else {
        scheduler.report(job, pick(edit rng, plain_scores))
      }
    }
  }

  last_budget = if is_changing { scheduler.plan.budget } else { plan.budget }
  expected = halving.forecast(Plan { ..plan, budget: last_budget, paced: rng.chance(0.5) }, count)
  expect scheduler.spent == expected.effort and expected.scores.size == plan.rungs.size
  for rung, scores in expected.scores {
    expect scheduler.paths.count(path => path.scores.size > rung) == scores
  }
}
