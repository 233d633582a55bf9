// Asynchronous successive halving: gives growing budgets to the candidates that look best so far,
// and pauses the rest, without waiting for slow trials to report.
//
// The scheduler only decides. Ask it for a job with `next`, run the job however you like, and
// `report` the score. Any number of jobs can be out at once, and they may come back in any order.

pub module

must only panic explicitly

part scheduler/due        // The main rule: who is due a job, and in what order
part scheduler/unpaced    // Which of those jobs is chosen without pacing
part scheduler/paced      // Which is chosen with it
part scheduler/reports    // `report`, `report_crash` and `is_running`
part scheduler/budget     // `available`, `held_back` and `set_budget`
part scheduler/standings  // `status`, `leader` and `standings`
part scheduler/forecast   // `forecast`, and when a search ends as it says
part proofs/counts, proofs/endings, proofs/rankings, proofs/retries, proofs/standings

import ./pacing
import ./path as paths
import ./plan as plans
import ./ranking { Entry, Ranking }

pub type Plan = plans.Plan
pub type Goal = plans.Goal
pub type Fraction = plans.Fraction
pub type PlanError = plans.PlanError
pub type Job = paths.Job
pub type Trial = paths.Trial
pub type Score = ranking.Score
pub type Outcome = paths.Outcome
pub type Status = paths.Status
pub type Path = paths.Path
pub type Forecast = pacing.Forecast

// What to do next. After `wait`, ask again once a running job has been reported. After `wait` or
// `done`, a higher budget may allow a job too.
pub type Step = run(Job) | wait | done(Ending)

// Why a search is over: a job is due that lacks only the effort, or there's no such job.
pub type Ending = out_of_budget | out_of_candidates

pub type Scheduler<Candidate: Owned> {
  pub readonly plan: Plan,
  candidates: List<Candidate>,

  // Each candidate's path up the rungs, by its id.
  pub readonly paths: List<Path>,

  // The scores that have been reported on each rung.
  rankings: List<Ranking>,

  // How many candidates have been given a job on each rung. Above rung 0, each has taken a place.
  entered: List<Int>,

  // How many of those have a score there, or a job that may still give one.
  live: List<Int>,

  // How many of the others are waiting for a retry, so that `next` only looks where there is one.
  retries_waiting: List<Int>,

  // The effort that has been charged for jobs that have ended.
  pub readonly spent: Int = 0,

  // The effort that's held for jobs that are running.
  pub readonly reserved: Int = 0,
}
  claim @plan.is_valid() and @paths.size == @candidates.size and @rankings.size == @plan.rungs.size

  // The budget is never exceeded, and the two totals are those of everyone's jobs.
  claim @spent >= 0 and @reserved >= 0 and @spent + @reserved <= @plan.budget
  claim @spent == @paths.sum(path => path.spent)
  claim @reserved == @paths.sum(path => path.reserved())

  // Nor is it exceeded once the effort that's held back is added.
  claim if @plan.paced {
    @spent + @reserved + pacing.owed(@plan, @entered, @live, @plan.rungs.size) <= @plan.budget
  }

  // The counts for each rung are those of the candidates' paths.
  claim @entered.size == @live.size == @plan.rungs.size and are_counts_of(@entered, @live, @paths)
  claim @retries_waiting.size == @plan.rungs.size
  claim every rung, count in @retries_waiting {
    count == count_awaiting_retry(@paths, rung, @plan.retries)
  }

  // With pacing, no more are promoted from a rung than the top fraction of its scores.
  claim if @plan.paced { are_within_places(@plan, @paths) }

  // With free crashes and whole costs, those counts account for all the effort.
  claim if is_smooth(@paths) {
    @spent + @reserved == pacing.effort_of(@plan, @live, @plan.rungs.size)
  }

  // Each rung's ranking holds the scores that were reported on that rung, and no others.
  claim every rung, ranked in @rankings {
    ranked.goal == @plan.goal and is_ranking_of(ranked, @paths, rung)
  }

  // A path only holds its own candidate's jobs.
  claim every id, path in @paths {
    (if path.running is some(job) { job.candidate == id })
      and every trial in path.trials { trial.job.candidate == id }
  }

  // A running job has its rung's cost.
  claim every path in @paths {
    if path.running is some(job) { job.to - job.from == @plan.price(job.rung) }
  }

  // Nobody goes beyond the last rung.
  claim every path in @paths {
    path.scores.size + Int(path.running is not none) <= @plan.rungs.size
      and if path.crashes > 0 { path.scores.size < @plan.rungs.size }
  }

  // Nobody has more tries on a rung than the first one and the plan's retries.
  claim every path in @paths {
    path.crashes + Int(path.running is not none) <= 1 + @plan.retries
  }

  // Nor had they more on the rungs that they've completed.
  claim every path in @paths {
    path.trials.size <= path.scores.size * (1 + @plan.retries) + path.crashes
  }

  // So a search runs out of jobs to hand out, even if every report says that it used no effort.
  claim every path in @paths {
    path.trials.size + Int(path.running is not none) <= @plan.rungs.size * (1 + @plan.retries)
  }

  // The budget only changes when the caller sets it.
  claim every pub method except [candidate, set_budget] { @plan.budget == old @plan.budget }

  // The rest of the plan is fixed, and a candidate only changes when the caller edits it.
  claim every pub method except [candidate] {
    @plan == Plan { ..old @plan, budget: @plan.budget }
      and @paths.size == old @paths.size
      and every id in 0..@paths.size { identical(@candidate(id), (old self).candidate(id)) }
  }

  // A candidate that's said to be finished or failed never gets another job, or another score.
  claim every pub method except [candidate] {
    every id in 0..@paths.size {
      if (old self).status(id) is :finished | :failed { identical(@paths[id], (old @paths)[id]) }
    }
  }

  // Nothing is forgotten, so no charge is refunded. A job only stops running by becoming a trial.
  claim every pub method except [candidate] {
    every id, earlier in old @paths { continues(@paths[id], earlier) }
  }

  // Whichever call starts a job, its candidate was due on that rung.
  claim every pub method except [candidate] {
    every id, earlier in old @paths {
      if @paths[id].running is some(job) and earlier.running != job {
        (old self).is_due(id, job.rung)
      }
    }
  }

// Candidates are started in the order given, and each one's id is its position in the list.
pub fn Scheduler.new(take candidates: List<Candidate>, take plan: Plan) -> Scheduler<Candidate>
    fails PlanError {
  claim succeeds == (old plan).is_valid()
  claim if fails PlanError(fault) { (old plan).has_fault(fault) }
  claim if succeeds {
    result.plan == old plan and result.spent == 0 and result.reserved == 0
  }

  claim if succeeds { result.paths.size == (old candidates).size }
  claim if succeeds {
    every id, supplied in old candidates { identical(result.candidate(id), supplied) }
  }

  claim if succeeds {
    every path in result.paths { path.trials.is_empty() and path.scores.is_empty() }
  }

  claim if succeeds and (old plan).paced { result.is_on_course() }

  plan.validate()
  proof pacing.nothing_is_owed_at_first(plan, plan.rungs.size)
  proof pacing.nobody_costs_nothing(plan, plan.rungs.size)
  Scheduler {
    paths: List.filled(candidates.size, Path.new()),
    rankings: List.filled(plan.rungs.size, Ranking(plan.goal)),
    entered: List.filled(plan.rungs.size, 0),
    live: List.filled(plan.rungs.size, 0),
    retries_waiting: List.filled(plan.rungs.size, 0),
    plan,
    candidates,
  }
}

// The candidate with this id. It isn't a copy, so a trial can keep its checkpoint there.
pub fn Scheduler.candidate(self, id: Size) -> edit Candidate {
  require id < @candidates.size

  @candidates[id]
}

// Hands out a job and reserves its cost. Higher rungs go first. In a paced search retries do, and
// then lower rungs.
pub fn Scheduler.next(edit self) -> Step {
  claim never panics

  // A job's cost is reserved, and nothing else changes the totals.
  claim @spent == old @spent
  claim @reserved == old @reserved + if result is :run(job) { job.to - job.from } else { 0 }
  claim if result is :run(job) { @has_started(old self, job) } else { identical(self, old self) }

  // A job is for its candidate's next rung, and gives the effort that the plan says.
  claim if result is :run(job) {
    job.rung == (old @paths)[job.candidate].scores.size
      and job.to == @plan.rungs[job.rung]
      and job.from == if @plan.resumes and job.rung > 0 { @plan.rungs[job.rung - 1] } else { 0 }
  }

  // Nobody is given a rung twice, except as a retry that the plan allows after a crash.
  claim if result is :run(job) {
    earlier = (old @paths)[job.candidate].trials.filter(trial => trial.job.rung == job.rung)
    earlier.size == job.retry <= @plan.retries and earlier.all(trial => trial.outcome is :crashed)
  }

  // A candidate is only promoted while it's in the top of the rung below. Without pacing, it's only
  // retried then too.
  claim if result is :run(job) and job.rung > 0 and (job.retry == 0 or not @plan.paced) {
    (old self).is_in_top(job.candidate, job.rung - 1)
  }

  // Of those that are due on a rung, the best on the rung below goes first, or on rung 0 the first
  // that was supplied.
  claim if result is :run(job) and not @plan.paced {
    (old self).is_first_due(job.candidate, job.rung)
  }

  // Without pacing, work that's due and affordable is never put off, whatever else is running.
  claim every rung in 0..@plan.rungs.size {
    if not @plan.paced and (old self).has_due(rung) and (old self).can_afford(rung) {
      result is :run(job) and job.rung >= rung
    }
  }

  // With pacing, no newcomer or promotion is handed out while a retry is allowed, on any rung.
  claim every rung in 0..@plan.rungs.size {
    if @plan.paced and (old self).has_allowed_retry(rung) {
      result is :run(job) and job.retry > 0 and job.rung <= rung
    }
  }

  // A job is handed out whenever one is allowed: the first of its kind, on the lowest such rung.
  claim if result is :run(job) and @plan.paced {
    (old self).is_first_allowed(job.candidate, job.rung)
  }

  claim every rung in 0..@plan.rungs.size {
    if @plan.paced and (old self).has_allowed(rung) {
      result is :run(job) and (job.retry > 0 or job.rung <= rung)
    }
  }

  // A free place can always be filled, so a paced search never ends with one.
  claim if result is not :run(_) and @plan.paced {
    every rung in 1..@plan.rungs.size { not @has_free_place(rung) }
  }

  // Nor does it run out of candidates while anyone who has crashed still has a retry left.
  claim if result is :done(:out_of_candidates) and @plan.paced {
    every path in @paths { path.crashes == 0 or path.crashes > @plan.retries }
  }

  // A promotion is paid for by the effort that was held back, and none is left over at the end.
  claim if result is :run(job) and @plan.paced and job.rung > 0 and job.retry == 0 {
    @held_back() == (old self).held_back() - (job.to - job.from)
  }

  claim if result is :done(_) { @held_back() == 0 }

  // A caller only waits if there's a job to wait for, and a search only ends when there isn't.
  claim if result is not :run(_) {
    (result is :wait) == any path in @paths { path.running is not none }
  }

  claim if result is :done(ending) and not @plan.paced {
    (ending is :out_of_budget) == any rung in 0..@plan.rungs.size { (old self).has_due(rung) }
  }

  claim if result is :done(ending) and @plan.paced {
    (ending is :out_of_budget)
      == any rung in 0..@plan.rungs.size { (old self).has_newcomer_or_retry(rung) }
  }

  // With whole costs, a paced search ends as forecast if any crashes were free and were made good.
  claim if result is :done(_) and @plan.paced and is_smooth(@paths) and have_recovered(@paths) {
    @is_as_forecast(forecast(@plan, @paths.size))
  }

  // One that's on course stays on it, and does end that way.
  claim if (old self).is_on_course() { @is_on_course() }
  claim if result is :done(_) and @is_on_course() {
    have_recovered(@paths) and @is_as_forecast(forecast(@plan, @paths.size))
  }

  spec before = self
  step = if @plan.paced { @choose_paced() } else { @choose() }
  proof if @plan.paced and step is not :run(_) { places_are_filled(self) }
  proof if @plan.paced and step is :done(:out_of_candidates) { no_retry_is_left(self) }
  proof if @is_on_course() { retries_fit_on_course(self) }
  proof if @plan.paced and step is :done(_) and is_smooth(@paths) and have_recovered(@paths) {
    smooth_ending_is_forecast(self)
  }

  if step is :run(job) {
    proof if @is_on_course() and job.rung == 0 and job.retry == 0 { newcomer_is_paid_for(self) }
    proof paths.next_rung_has_only_crashes(@paths[job.candidate], job.rung)
    @paths[job.candidate].start(job)
    proof other_rankings_stand(@rankings, old @paths, job.candidate, @paths[job.candidate])
    proof job_joins_counts(@plan, @entered, @live, before.paths, job, @paths[job.candidate])
    proof pacing.extra_job_adds_its_price(@plan, @live, job.rung, @plan.rungs.size)
    @reserved += job.cost()
    @live[job.rung] += 1
    if job.retry == 0 { @entered[job.rung] += 1 } else { @retries_waiting[job.rung] -= 1 }
  }

  step
}

// The claims above are written in terms of these definitions, which are never compiled.

// Whether the job's candidate was idle and is now running it, and no other path has changed.
spec fn Scheduler.has_started(self, before: Scheduler<Candidate>, job: Job) -> Bool {
  path = @paths.get(job.candidate) else return false
  earlier = before.paths.get(job.candidate) else return false

  identical(@paths, before.paths.with_item_at(job.candidate, path))
    and earlier.running is none
    and path.running == job
    and identical(path.trials, earlier.trials)
    and identical(path.scores, earlier.scores)
}

// Whether a path has all the trials that it had earlier, and its job then is still running or is
// the only new one.
spec fn continues(path: Path, earlier: Path) -> Bool {
  if earlier.running is some(job) and path.running != job {
    last = path.trials.last() else return false
    last.job == job and identical(path.trials, earlier.trials + [last])
  } else {
    identical(path.trials, earlier.trials)
  }
}

spec fn awaits_retry(path: Path, retries: Int) -> Bool {
  path.running is none and 0 < path.crashes <= retries
}

// Whether the candidate has a score on this rung, or is running there.
spec fn is_live(path: Path, rung: Int) -> Bool {
  path.scores.size > rung or (path.scores.size == rung and path.running is not none)
}

// Whether the candidate has ever been given a job on this rung.
spec fn has_entered(path: Path, rung: Int) -> Bool {
  is_live(path, rung) or (path.scores.size == rung and path.crashes > 0)
}

spec fn count_live(all: [Path], rung: Int) -> Int { all.count(path => is_live(path, rung)) }

spec fn count_entered(all: [Path], rung: Int) -> Int { all.count(path => has_entered(path, rung)) }

spec fn count_awaiting_retry(all: [Path], rung: Int, retries: Int) -> Int {
  all.count(path => path.scores.size == rung and awaits_retry(path, retries))
}

spec fn are_counts_of(entered: [Int], live: [Int], all: [Path]) -> Bool {
  (every rung, count in entered { count == count_entered(all, rung) })
    and every rung, count in live { count == count_live(all, rung) }
}

spec fn is_ranking_of(ranked: Ranking, all: [Path], rung: Int) -> Bool {
  ranked.entries.size == count_scored(all, rung)
    and (every entry in ranked.entries {
      all.get(entry.candidate) is some(path) and identical(path.scores.get(rung), some(entry.score))
    })
    and (every id, path in all {
      if path.scores.size > rung {
        any entry in ranked.entries { entry.candidate == id }
      }
    })
    and every pivot: Entry {
      ranked.entries.count(entry => ranking.beats(ranked.goal, entry, pivot))
        == count_ahead(all, ranked.goal, rung, pivot.candidate, pivot.score)
    }
}
