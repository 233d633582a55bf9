// Asynchronous successive halving: gives growing budgets to the candidates that look best so far,
// and pauses the rest, without waiting for slow trials to report.
//
// The scheduler only decides. Ask it for a job with `next`, run the job however you like, and
// `report` the score. Any number of jobs can be out at once, and they may come back in any order.

pub module

must only panic explicitly

// This file has the scheduler's state, and what's always true of it. Each other subject has a part.
part scheduler/next       // `next`, and what it promises
part scheduler/due        // The main rule: who is due a job, and in what order
part scheduler/unpaced    // Which of those jobs is chosen without pacing
part scheduler/paced      // Which is chosen with it
part scheduler/reports    // `report`, `report_crash` and `is_running`
part scheduler/budget     // `available`, `held_back` and `set_budget`
part scheduler/standings  // `status`, `leader` and `standings`
part scheduler/forecast   // `forecast`, and when a search ends as it says
part scheduler/counts     // What each rung's ranking and counts have to be

// The lemmas that the prover needs.
part proofs/budgets, proofs/counts, proofs/endings, proofs/on_course
part proofs/rankings, proofs/retries, proofs/standings

import ./pacing
import ./path as paths
import ./plan as plans
import ./ranking { Entry, Ranking }
import ./rung { Rung, entered_counts, live_counts }

pub type Plan = plans.Plan
pub type Goal = plans.Goal
pub type Fraction = plans.Fraction
pub type PlanError = plans.PlanError
pub type Job = paths.Job
pub type Trial = paths.Trial
pub type Score = ranking.Score
pub type Outcome = paths.Outcome
pub type Status = paths.Status
pub type Path = paths.Path
pub type Forecast = pacing.Forecast

pub type Scheduler<Candidate: Owned> {
  pub readonly plan: Plan,
  candidates: List<Candidate>,

  // Each candidate's path up the rungs, by its id.
  pub readonly paths: List<Path>,

  // The scores and the counts of candidates on each of the plan's rungs.
  rungs: List<Rung>,

  // The effort that has been charged for jobs that have ended.
  pub readonly spent: Int = 0,

  // The effort that's held for jobs that are running.
  pub readonly reserved: Int = 0,
}
  claim @plan.is_valid() and @paths.size == @candidates.size and @rungs.size == @plan.rungs.size

  // The budget is never exceeded, and the two totals are those of everyone's jobs.
  claim @spent >= 0 and @reserved >= 0 and @spent + @reserved <= @plan.budget
  claim @spent == @paths.sum(path => path.spent)
  claim @reserved == @paths.sum(path => path.reserved())

  // Nor is it exceeded once the effort that's held back is added.
  claim if @plan.paced {
    held = pacing.owed(@plan, entered_counts(@rungs), live_counts(@rungs), @plan.rungs.size)
    @spent + @reserved + held <= @plan.budget
  }

  // The counts for each rung are those of the candidates' paths.
  claim are_counts_of(entered_counts(@rungs), live_counts(@rungs), @paths)
  claim every rung, state in @rungs {
    state.retries_waiting == count_awaiting_retry(@paths, rung, @plan.retries)
  }

  // With pacing, no more are promoted from a rung than the top fraction of its scores.
  claim if @plan.paced { are_within_places(@plan, @paths) }

  // With free crashes and whole costs, those counts account for all the effort.
  claim if is_smooth(@paths) {
    @spent + @reserved == pacing.cost_of_jobs(@plan, live_counts(@rungs), @plan.rungs.size)
  }

  // Each rung's ranking holds the scores that were reported on that rung, and no others.
  claim every rung, state in @rungs {
    state.ranking.goal == @plan.goal and is_ranking_of(state.ranking, @paths, rung)
  }

  // A path only holds its own candidate's jobs.
  claim every id, path in @paths {
    (if path.running is some(job) { job.candidate == id })
      and every trial in path.trials { trial.job.candidate == id }
  }

  // A running job has its rung's cost.
  claim every path in @paths {
    if path.running is some(job) { job.to - job.from == @plan.price(job.rung) }
  }

  // Nobody goes beyond the last rung.
  claim every path in @paths {
    path.scores.size + Int(path.running is not none) <= @plan.rungs.size
      and if path.crashes > 0 { path.scores.size < @plan.rungs.size }
  }

  // Nobody has more tries on a rung than the first one and the plan's retries.
  claim every path in @paths {
    path.crashes + Int(path.running is not none) <= 1 + @plan.retries
  }

  // Nor had they more on the rungs that they've completed.
  claim every path in @paths {
    path.trials.size <= path.scores.size * (1 + @plan.retries) + path.crashes
  }

  // So a search runs out of jobs to hand out, even if every report says that it used no effort.
  claim every path in @paths {
    path.trials.size + Int(path.running is not none) <= @plan.rungs.size * (1 + @plan.retries)
  }

  // The budget only changes when the caller sets it.
  claim every pub method except [candidate, set_budget] { @plan.budget == old @plan.budget }

  // The rest of the plan is fixed, and a candidate only changes when the caller edits it.
  claim every pub method except [candidate] {
    @plan == Plan { ..old @plan, budget: @plan.budget }
      and @paths.size == old @paths.size
      and every id in 0..@paths.size { identical(@candidate(id), (old self).candidate(id)) }
  }

  // A candidate that's said to be finished or failed never gets another job, or another score.
  claim every pub method except [candidate] {
    every id in 0..@paths.size {
      if (old self).status(id) is :finished | :failed { identical(@paths[id], (old @paths)[id]) }
    }
  }

  // Nothing is forgotten, so no charge is refunded. A job only stops running by becoming a trial.
  claim every pub method except [candidate] {
    every id, earlier in old @paths { @paths[id].continues(earlier) }
  }

  // Whichever call starts a job, its candidate was due on that rung.
  claim every pub method except [candidate] {
    every id, earlier in old @paths {
      if @paths[id].running is some(job) and earlier.running != job {
        (old self).is_due(id, job.rung)
      }
    }
  }

// Candidates are started in the order given, and each one's id is its position in the list.
pub fn Scheduler.new(take candidates: List<Candidate>, take plan: Plan) -> Scheduler<Candidate>
    fails PlanError {
  claim succeeds == (old plan).is_valid()
  claim if fails PlanError(fault) { (old plan).has_fault(fault) }
  claim if succeeds {
    result.plan == old plan and result.spent == 0 and result.reserved == 0
  }

  claim if succeeds { result.paths.size == (old candidates).size }
  claim if succeeds {
    every id, supplied in old candidates { identical(result.candidate(id), supplied) }
  }

  claim if succeeds {
    every path in result.paths { path.trials.is_empty() and path.scores.is_empty() }
  }

  claim if succeeds and (old plan).paced { result.is_on_course() }

  plan.validate()
  proof pacing.nothing_is_owed_at_first(plan, plan.rungs.size)
  proof pacing.nobody_costs_nothing(plan, plan.rungs.size)
  Scheduler {
    paths: List.filled(candidates.size, Path.new()),
    rungs: List.filled(plan.rungs.size, Rung(plan.goal)),
    plan,
    candidates,
  }
}

// The candidate with this id. It isn't a copy, so a trial can keep its checkpoint there.
pub fn Scheduler.candidate(self, id: Size) -> edit Candidate {
  require id < @candidates.size

  @candidates[id]
}
