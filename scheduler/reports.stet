// Ending a job, with a score or a crash.

part of halving

pub type ReportError = not_running | bad_effort | not_a_number

pub ReportError is Shown {
  fn text(self) -> Text {
    match self {
      :not_running => "that job isn't running: it has already ended, or was never handed out"
      :bad_effort => "the effort used must be between 0 and the job's cost"
      :not_a_number => "a score can't be NaN"
    }
  }
}

// Records a job's score. The job is charged its whole cost, unless `used` says that it took less.
// A report that's refused changes nothing, so the job is still running if it was before.
pub fn Scheduler.report(edit self, job: Job, score: F64, used: Int? = none) fails ReportError {
  claim never panics
  claim succeeds == ((old self).accepts(job, used) and not score.is_nan())
  claim if fails { identical(self, old self) }
  claim if succeeds { @has_ended(old self, job, :scored(score), used) }
  claim @held_back() == (old self).held_back()
  claim if (old self).is_on_course() and (used is none or used == job.cost()) { @is_on_course() }

  // The error names something that really is wrong, and a NaN comes before any other fault.
  claim (fails :not_a_number) == score.is_nan()
  claim if fails :not_running { not @is_running(job) }
  claim if fails :bad_effort { @is_running(job) and not @accepts(job, used) }

  valid_score = Score.of(score) else fail :not_a_number
  @settle(Trial { job, outcome: :scored(valid_score), used: used else job.cost() })
}

// Records that a job ended without a score, or that you've given up on it. Nobody can tell how far
// it got, so it's charged its whole cost, unless `used` says that it took less.
pub fn Scheduler.report_crash(edit self, job: Job, used: Int? = none) fails ReportError {
  claim never panics
  claim succeeds == (old self).accepts(job, used)
  claim if fails { identical(self, old self) }
  claim if succeeds { @has_ended(old self, job, :crashed, used) }
  claim @held_back() <= (old self).held_back()
  claim if fails {
    if @is_running(job) { fails :bad_effort } else { fails :not_running }
  }

  // A crash that uses nothing and has a retry left doesn't spoil the forecast.
  claim if (old self).is_on_course() and used == 0 and job.retry < @plan.retries { @is_on_course() }

  @settle(Trial { job, outcome: :crashed, used: used else job.cost() })
}

// Whether this job has been handed out and hasn't ended.
pub fn Scheduler.is_running(self, job: Job) -> Bool {
  claim result == any path in @paths { path.running == job }

  @paths.get(job.candidate) is some(path) and path.running == job
}

fn Scheduler.settle(edit self, trial: Trial) fails ReportError {
  job = trial.job
  if not @is_running(job) { fail :not_running }
  if not 0 <= trial.used <= job.cost() { fail :bad_effort }

  spec before = self
  proof counts_are_bounded(self, job.rung)

  @paths[job.candidate].finish(trial)
  match trial.outcome {
    :scored(score) => @rungs[job.rung].score(job, score)
    :crashed => @rungs[job.rung].crash(job, @plan.retries)
  }

  @reserved -= job.cost()
  @spent += trial.used

  spec path = @paths[job.candidate]
  prove if is_smooth(@paths) { is_smooth(before.paths) and is_smooth_trial(trial) } by {
    last_trial_was_smooth(before.paths, job.candidate, path, trial)
  }

  proof other_rankings_stand(before.rungs, before.paths, job.candidate, path)
  proof job_leaves_counts(@plan, before.entered(), before.live(), before.paths, job, path)
  proof one_rung_changes_counts(before.rungs, job.rung, @rungs[job.rung])
  proof if trial.outcome is :scored(score) {
    new_score_joins_ranking(
      before.rungs[job.rung].ranking,
      @rungs[job.rung].ranking,
      before.paths,
      path,
      job.rung,
      Entry { candidate: job.candidate, score },
    )
  } else {
    pacing.extra_job_adds_its_price(@plan, live_counts(@rungs), job.rung, @plan.rungs.size)
    prove live_counts(@rungs).with_item_at(job.rung, @rungs[job.rung].live + 1) == before.live()
  }
}

// The claims above are written in terms of these definitions, which are never compiled.

// Whether a report is for a running job, and says that it used no more than it was given.
spec fn Scheduler.accepts(self, job: Job, used: Int?) -> Bool {
  job.candidate < @paths.size
    and @paths[job.candidate].running == job
    and if used is some(effort) { 0 <= effort <= job.to - job.from }
}

// Whether the job has been charged and added to its candidate's path, and no other path has
// changed.
spec fn Scheduler.has_ended(
  self,
  before: Scheduler<Candidate>,
  job: Job,
  outcome: Outcome,
  used: Int?,
) -> Bool {
  cost = job.to - job.from
  trial = Trial { job, outcome, used: used else cost }
  path = @paths.get(job.candidate) else return false
  earlier = before.paths.get(job.candidate) else return false

  @spent == before.spent + trial.used
    and @reserved == before.reserved - cost
    and identical(@paths, before.paths.with_item_at(job.candidate, path))
    and identical(path.trials, earlier.trials + [trial])
    and identical(
      path.scores,
      earlier.scores + if outcome is :scored(score) { [score] } else { [] },
    )
    and path.running is none
}
