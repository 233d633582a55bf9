// One candidate's way up the rungs.

import ./plan { Plan }
import ./ranking { Score }

// A piece of work for the caller: take a candidate from one total of effort to another, and then
// score it. A job is plain data, so it can be sent to a worker, and rebuilt from the reply by
// `Job.of`.
pub data Job {
  // The candidate's id, which is its position in the list that the scheduler was given.
  candidate: Size,

  // Rungs are counted from 0.
  rung: Size,

  // The effort that the candidate already has behind it. It's 0 if the trial starts afresh.
  from: Int,

  // The effort at which the trial has to stop.
  to: Int,

  // How many earlier tries on this rung have crashed. It tells a retry from the job that it
  // replaces, so a late report from a worker that was given up on can't be mistaken for its own.
  retry: Size = 0,
} where 0 <= from < to

// The job with these fields, or none if no job could have them. Use it for numbers from outside,
// on which braces would panic.
pub fn Job.of(candidate: Int, rung: Int, from: Int, to: Int, retry: Int) -> Job? {
  claim every job: Job {
    (result == job)
      == ((job.candidate, job.rung, job.from, job.to, job.retry)
        == (candidate, rung, from, to, retry))
  }

  if not 0 <= from < to { return none }
  Job {
    candidate: try Size.of(candidate),
    rung: try Size.of(rung),
    from,
    to,
    retry: try Size.of(retry),
  }
}

// The effort that's reserved for this job, which is the most that it may use.
pub fn Job.cost(self) -> Int {
  claim result > 0 and @from + result == @to

  @to - @from
}

pub type Outcome = scored(Score) | crashed

// A job that has ended, and the effort that it was charged.
pub data Trial { job: Job, outcome: Outcome, used: Int }

// A candidate is `waiting` until its first score, and `paused` between rungs. It's `finished` once
// it has a score on the last rung, and `failed` once it has crashed with no retry left.
pub type Status = waiting | running | paused | finished | failed

pub type Path {
  // The candidate's score on each rung that it has completed.
  pub readonly scores: List<Score> = [],

  // The jobs that have ended, oldest first.
  pub readonly trials: List<Trial> = [],
  pub readonly running: Job? = none,

  // How many jobs have crashed since the last score.
  pub readonly crashes: Size = 0,

  // The effort that this candidate has been charged.
  pub readonly spent: Int = 0,
}
  claim @spent >= 0 and @spent == @trials.sum(trial => trial.used)
  claim every trial in @trials { 0 <= trial.used <= trial.job.to - trial.job.from }

  // The rungs are climbed one at a time, and a rung that gave a score is left behind for good.
  claim if @running is some(job) { job.rung == @scores.size and job.retry == @crashes }
  claim every trial in @trials {
    match trial.outcome {
      :scored(score) => identical(@scores.get(trial.job.rung), some(score))
      :crashed => trial.job.rung <= @scores.size
    }
  }

  claim @crashes == @trials.count(trial => trial.job.rung == @scores.size)

  // No rung is skipped, and none is scored twice.
  claim every rung in 0..@scores.size {
    @trials.count(trial => trial.job.rung == rung and trial.outcome is :scored(_)) == 1
  }

internal fn Path.new() -> Path { Path {} }

// The effort that's held for this candidate's running job.
pub fn Path.reserved(self) -> Int {
  if @running is some(job) { job.cost() } else { 0 }
}

internal fn Path.status(self, plan: Plan) -> Status {
  if @running is not none { return :running }
  if @crashes > plan.retries { return :failed }
  if @scores.size == plan.rungs.size { return :finished }
  if @scores.is_empty() { :waiting } else { :paused }
}

// Whether the candidate is idle, this rung is its next one, and it has a try left there.
internal fn Path.is_ready_for(self, rung: Size, retries: Int) -> Bool {
  @scores.size == rung and @running is none and @crashes <= retries
}

// Whether it's ready for its first try on this rung.
internal fn Path.is_ready_to_enter(self, rung: Size) -> Bool { @is_ready_for(rung, retries: 0) }

// Whether it's ready for another try on this rung, after a crash.
internal fn Path.is_ready_to_retry(self, rung: Size, retries: Int) -> Bool {
  @is_ready_for(rung, retries) and @crashes > 0
}

internal fn Path.start(edit self, job: Job) {
  require @running is none, job.rung == @scores.size, job.retry == @crashes

  @running = job
}

internal fn Path.finish(edit self, trial: Trial) {
  require @running == trial.job, 0 <= trial.used <= Int.max_value() - @spent
  require trial.used <= trial.job.cost()

  @running = none
  @trials.push(trial)
  @spent += trial.used
  match trial.outcome {
    :scored(score) => {
      @scores.push(score)
      @crashes = 0
    }
    :crashed => @crashes += 1
  }
}

// Whether the path has all the trials that it had earlier, and its job then is still running or is
// the only new one.
internal spec fn Path.continues(self, earlier: Path) -> Bool {
  if earlier.running is some(job) and @running != job {
    last = @trials.last() else return false
    last.job == job and identical(@trials, earlier.trials + [last])
  } else {
    identical(@trials, earlier.trials)
  }
}

// All that has happened on a candidate's next rung is its crashes.
internal proof fn next_rung_has_only_crashes(path: Path, rung: Int) {
  require rung == path.scores.size

  spec earlier = path.trials.filter(trial => trial.job.rung == rung)
  claim earlier.size == path.crashes and earlier.all(trial => trial.outcome is :crashed)
}
