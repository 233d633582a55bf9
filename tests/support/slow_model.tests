// A slow model of the scheduler, which keeps only a log of jobs and works everything else out from
// it. It shares the package's plain data types, and calls none of its code. Keep it that way, so
// that one slip can't change both.

import halving { BudgetError, Job, Leader, Plan, ReportError, Status, Step }

// A running job has no `used` yet, and one that crashed has no score.
pub data Row { job: Job, used: Int? = none, score: F64? = none }
pub data Model { candidates: List<Int>, plan: Plan, log: List<Row> = [] }

pub fn Model.spent(self) -> Int { @log.sum(row => row.used else 0) }

pub fn Model.running(self) -> List<Job> { @log.filter(row => row.used is none).map(row => row.job) }

pub fn Model.reserved(self) -> Int { @running().sum(job => job.to - job.from) }

// The scores on a rung, best first. Adding 0 turns -0 into 0, so that the two tie.
pub fn Model.ranked(self, rung: Size) -> List<Leader> {
  sign = if @plan.goal is :highest { -1.0 } else { 1.0 }
  @log
    .filter(row => row.job.rung == rung)
    .filter_map(row => some(Leader { candidate: row.job.candidate, rung, score: try row.score }))
    .sorted_by(entry => (sign * entry.score + 0.0, entry.candidate))
}

// Those who have earned a trial on this rung, best first.
pub fn Model.qualified(self, rung: Size) -> List<Size> {
  if rung == 0 { return List.filled_by(@candidates.size, id => id) }

  below = @ranked(rung - 1)
  var top = List<Size>()
  for at, entry in below {
    if i128(at + 1) * @plan.top.denominator <= i128(below.size) * @plan.top.numerator {
      top.push(entry.candidate)
    }
  }

  top
}

// Those who may be given this rung, best first. With pacing, so may anyone who has a place there.
fn Model.eligible(self, rung: Size) -> List<Size> {
  qualified = @qualified(rung)
  if rung == 0 or not @plan.paced { return qualified }

  @ranked(rung - 1)
    .map(entry => entry.candidate)
    .filter(id => qualified.has(id) or @has_had(id, rung))
}

pub fn Model.has_had(self, id: Size, rung: Size) -> Bool {
  @log.any(row => row.job.candidate == id and row.job.rung == rung)
}

fn Model.start_of(self, rung: Size) -> Int {
  if rung > 0 and @plan.resumes { @plan.rungs[rung - 1] } else { 0 }
}

// How many candidates have been promoted to this rung.
pub fn Model.promoted(self, rung: Size) -> Int {
  Set.of(@log.filter(row => row.job.rung == rung).map(row => row.job.candidate)).size
}

// Whether a rung has this many places, when the one below has this many scores.
pub fn Model.has_places(self, places: Int, scores: Int) -> Bool {
  i128(places) * @plan.top.denominator <= i128(scores) * @plan.top.numerator
}

pub fn Model.has_free_place(self, rung: Size) -> Bool {
  @has_places(@promoted(rung) + 1, @ranked(rung - 1).size)
}

// Acts out the rest of the search, one promotion at a time, and adds up what they cost.
pub fn Model.held_back(self) -> i128 {
  if not @plan.paced { return 0 }

  hopeful = @log.filter(row => row.used is none or row.score is not none)
  var scores =
    List.filled_by(@plan.rungs.size, rung => Int(hopeful.count(row => row.job.rung == rung)))
  var effort: i128 = 0
  for rung in 1..@plan.rungs.size {
    var taken = @promoted(rung)
    while @has_places(taken + 1, scores[rung - 1]) {
      taken += 1
      scores[rung] += 1
      effort += @plan.rungs[rung] - @start_of(rung)
    }
  }

  effort
}

// Whether effort spent, reserved and held back would fit the budget with this job running.
fn Model.fits(self, job: Job) -> Bool {
  after = Model { ..self, log: @log + [Row { job }] }
  after.held_back() + @spent() + @reserved() + (job.to - job.from) <= @plan.budget
}

fn is_promotion(job: Job) -> Bool { job.rung > 0 and job.retry == 0 }

fn Model.allows(self, job: Job) -> Bool {
  if @plan.paced and is_promotion(job) { @has_free_place(job.rung) } else { @fits(job) }
}

pub fn Model.next(edit self) -> Step {
  upward = List.filled_by(@plan.rungs.size, rung => rung)
  var due = List<Job>()
  for rung in if @plan.paced { upward } else { upward.reversed() } {
    for candidate in @eligible(rung) {
      tries = @log.filter(row => row.job.candidate == candidate and row.job.rung == rung)
      if tries.size > @plan.retries { continue }
      if tries.any(row => row.used is none or row.score is not none) { continue }

      from = @start_of(rung)
      due.push(Job { candidate, rung, from, to: @plan.rungs[rung], retry: tries.size })
    }
  }

  if @plan.paced {
    due = due.filter(job => job.retry > 0) + due.filter(job => job.retry == 0)
  }

  if due.first_where(job => @allows(job)) is some(job) {
    @log.push(Row { job })
    return :run(job)
  }

  if not @running().is_empty() { return :wait }
  lacks_effort = due.any(job => not (@plan.paced and is_promotion(job)))
  :done(if lacks_effort { :out_of_budget } else { :out_of_candidates })
}

pub fn Model.end(edit self, job: Job, used: Int, score: F64?) {
  for edit row in @log {
    if row.job == job { row = Row { job, used, score } }
  }
}

// Why a report has to be refused, if it does. One with no score is of a crash.
pub fn Model.refusal(self, job: Job, score: F64?, used: Int?) -> ReportError? {
  if score is some(value) and value.is_nan() { return :not_a_number }
  if not @running().has(job) { return :not_running }
  if used is some(effort) and (effort < 0 or effort > job.to - job.from) { return :bad_effort }
  none
}

pub fn Model.committed(self) -> i128 { @held_back() + @spent() + @reserved() }

// Takes the new budget, or says why it has to be refused.
pub fn Model.set_budget(edit self, budget: Int) -> BudgetError? {
  if budget < 0 { return :negative_budget }
  if @committed() > budget { return :below_committed(Int(@committed())) }
  @plan.budget = budget
  none
}

// Every score, from the highest rung down.
pub fn Model.all_scores(self) -> List<Leader> {
  List.filled_by(@plan.rungs.size, rung => @ranked(rung)).reversed().flat_map(scores => scores)
}

pub fn Model.order(self) -> List<Size> {
  var order = List<Size>()
  for entry in @all_scores() { _ = order.push_unique(entry.candidate) }
  for id in 0..@candidates.size { _ = order.push_unique(id) }
  order
}

pub fn Model.status(self, id: Size) -> Status {
  rows = @log.filter(row => row.job.candidate == id)
  last = rows.last() else return :waiting
  if last.used is none { return :running }
  if last.score is not none {
    return if last.job.rung == @plan.rungs.size - 1 { :finished } else { :paused }
  }

  if rows.count(row => row.job.rung == last.job.rung) > @plan.retries { return :failed }
  if last.job.rung == 0 { :waiting } else { :paused }
}
