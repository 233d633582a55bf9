// Tunes gradient descent on Rosenbrock's valley, with four workers that share one scheduler. The
// effort is steps of descent, and the score is the height reached. Bold settings diverge and crash.

import halving { Job, Plan, Scheduler, Standing }
import random
import tasks
import unicode

// A candidate: its settings, and the checkpoint that its next trial resumes from.
data Descent {
  rate: F64,
  momentum: F64,
  position: (F64, F64) = (-1.2, 1.0),
  velocity: (F64, F64) = (0.0, 0.0),
}

// A descent that climbs this high has diverged.
const cliff = 100.0

fn Descent.height(self) -> F64 {
  (x, y) = @position
  (1.0 - x).powi(2) + 100.0 * (y - x * x).powi(2)
}

fn Descent.step(edit self) {
  (x, y) = @position
  slope = (2.0 * (x - 1.0) - 400.0 * x * (y - x * x), 200.0 * (y - x * x))
  @velocity = (@momentum * @velocity.0 - @rate * slope.0, @momentum * @velocity.1 - @rate * slope.1)
  @position = (x + @velocity.0, y + @velocity.1)
}

fn candidates() -> List<Descent> {
  var grid = List<Descent>()
  for momentum in [0.0, 0.3, 0.5, 0.7, 0.8, 0.9, 0.95, 0.98, 0.99] {
    for power in 0..9 {
      grid.push(Descent { rate: 0.003 / 1.6.powi(power), momentum })
    }
  }

  // In grid order, a run of improving neighbors would each top its rung and be promoted.
  var rng = random.new(1)
  rng.shuffle(edit grid)
  grid
}

// The workers reach the scheduler through this port, one call at a time.
shared port Search = Tuning { next, checkpoint, finish, summary }

type Tuning { scheduler: Scheduler<Descent> }

const job_ended = tasks.Notify.new()

fn Tuning.next(edit self) -> halving.Step { @scheduler.next() }

fn Tuning.checkpoint(self, job: Job) -> Descent { @scheduler.candidate(job.candidate) }

fn Tuning.finish(edit self, job: Job, descent: Descent) fails halving.ReportError {
  if descent.height() < cliff {
    @scheduler.report(job, descent.height())
    @scheduler.candidate(job.candidate) = descent
  } else {
    @scheduler.report_crash(job)
  }

  job_ended.wake_all()
}

fn work() {
  while not tasks.is_canceled() {
    match Search.next() {
      :run(job) => Search.finish(job, run_trial(job, Search.checkpoint(job)))
      :wait => _ = job_ended.wait()
      :done(_) => return
    }
  }
}

fn run_trial(job: Job, take descent: Descent) -> Descent {
  for _ in job.from..job.to { descent.step() }

  // Real trials take a while, and some machines are much slower than others.
  _ = tasks.sleep(20us * job.cost() * (1 + Random.below(10)))
  descent
}

fn Tuning.summary(self) -> Text {
  leader = @scheduler.leader() else return "No trial gave a score."
  best = @scheduler.candidate(leader.candidate)
  var rows: List<List<Text>> = [["id", "rate", "momentum", "status", "path (steps: height)"]]
  for standing in @scheduler.standings() { rows.push(@row(standing)) }

  """
    {unicode.format_table(rows, [:right])}
    Spent {@scheduler.spent} of {@scheduler.plan.budget} steps.
    The leader is {leader.candidate}, with rate {best.rate.to_fixed(5)} and momentum {best.momentum}.
    """
}

fn Tuning.row(self, standing: Standing) -> List<Text> {
  descent = @scheduler.candidate(standing.candidate)
  trials = standing.path.trials.map(trial => match trial.outcome {
    :scored(height) => "{trial.job.to}: {height.to_fixed(4)}"
    :crashed => "{trial.job.to}: crashed"
  })

  [
    "{standing.candidate}",
    descent.rate.to_fixed(5),
    descent.momentum.to_fixed(2),
    "{standing.status}",
    trials.join(" > "),
  ]
}

fn main() {
  plan = Plan { budget: 6_000, rungs: [20, 60, 180, 540], goal: :lowest }
  with Search = Tuning { scheduler: Scheduler(candidates(), plan) } {
    tasks.each_index(4, _ => work())
    Console.print(Search.summary())
  }
}
