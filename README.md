# halving

This package is a scheduler for asynchronous successive halving. It's for when you have hundreds of
designs or configurations, and can afford to test only a few thoroughly.

You give it your *candidates*, a total *budget* of effort, and a series of *rungs*, each of which
allows more effort than the last. Every candidate starts on the lowest rung. As scores come back,
the scheduler *promotes* the top fraction of each rung to the next one and pauses the rest, without
waiting for slow trials to report.

The scheduler only decides. You ask it for *jobs*, run them however you like, and report back in any
order. It uses no clock, files or network, and the same calls always give the same answers.

## Three promises

These are proved for every search, whatever the order of your calls.

1. **A candidate is promoted only while it ranks in its rung's top fraction, and at most once per
   rung.** A retry after a crash isn't a second promotion.
2. **Scores from different rungs are never compared.** A promotion is judged on the scores of the
   rung below alone, and the leader and the standings go by rung before they go by score.
3. **Effort spent plus effort reserved never exceeds the budget.** Effort is reserved while a job
   runs, and spent once it's reported. It's up to you to stop each trial where its job says.

[What's proved](#whats-proved) has the other rules, and says where the proofs stop.

## Run a search

Add the package to your project with `stet add PATH/TO/THIS/FOLDER local/halving`. Then make a
scheduler, ask it for a job with `next`, and report how that job went, until there are no more.
Save this program as src/main.stet, and run it with `stet run src/main.stet`.

```stet
import local/halving { Plan, Scheduler }
import random

// Stands in for a real trial, such as training a model up to this many epochs. It gives none
// if it crashes, and one that diverges could give a NaN.
fn loss(rate: F64, epochs: Int) -> F64? {
  if rate > 0.8 { none } else { (rate - 0.3).abs() + 1.0 / F64(epochs) }
}

fn main() {
  var rates = List.filled_by(27, i => F64(i) / 30.0), rng = random.new(1)
  rng.shuffle(edit rates)
  var search = Scheduler<F64>.new(rates, Plan { budget: 100, rungs: [1, 3, 9], goal: :lowest })

  // With one job out at a time, there's never a reason to wait.
  while search.next() is :run(job) {
    if loss(search.candidate(job.candidate), job.to) is some(score) and not score.is_nan() {
      search.report(job, score)
    } else {
      search.report_crash(job)
    }
  }

  leader = search.leader() else return
  Console.print("Rate {search.candidate(leader.candidate)} leads, with {search.spent} spent.")
  for row in search.standings().first_items(5) {
    rate = search.candidate(row.candidate).to_fixed(2)
    Console.print("{rate} is {row.status}: {row.path.scores.map(s => s.to_fixed(2)).join(" > ")}")
  }
}
```

It prints the leader, and then the five best candidates with their scores on each rung.

```text
Rate 0.3 leads, with 61 spent.
0.30 is finished: 1.00 > 0.33 > 0.11
0.27 is finished: 1.03 > 0.37 > 0.14
0.33 is finished: 1.03 > 0.37 > 0.14
0.37 is paused: 1.07 > 0.40
0.23 is paused: 1.07 > 0.40
```

**Shuffle a grid first,** as this does. Candidates start in the order given, and are judged against
the scores so far. If each is a little better than the last, each one gets promoted, and the budget
runs out before the later ones have started.

**Ask for a job only when a worker is free.** No effort is held back for promotions, so taking every
job on offer at once can spend the whole budget on rung 0.

Those two warnings are for a search without [pacing](#pace-a-tight-budget), which is the default.
Such a search hands out jobs on higher rungs first. If the budget can't cover one, it gives a
cheaper job on a lower rung instead.

[demo/main.stet](demo/main.stet) is a fuller program, in which four workers share a scheduler,
resume from checkpoints and sometimes crash.

## The plan

A `Plan` holds a search's settings. Effort is a whole number in a unit of your choice. Rungs and
candidate ids are counted from 0.

| Field | Default | Meaning |
|-|-|-|
| `budget` | | This is the most effort that all trials together may use. It's the only field that can be changed during a search. |
| `rungs` | | Each number is the total effort that a candidate has had by the end of that rung. They have to rise. |
| `goal` | | This says whether the `:highest` or the `:lowest` score is best. |
| `top` | `Fraction(1, 3)` | This share of a rung's scores so far, rounded down, earns a promotion. |
| `resumes` | `true` | A promoted candidate carries on from its last rung, and pays only for the extra effort. **If your trials start from nothing each time, set it to `false`.** |
| `retries` | `0` | A candidate gets this many more tries on each rung after a crash. |
| `paced` | `false` | If it's `true`, each rung above 0 has a limited number of places, and effort is held back to fill them. |

## The calls

| Call | What it does |
|-|-|
| `Scheduler.new(candidates, plan)` | It takes a list of any type that owns its data. A candidate's id is its position. It fails with a `PlanError` if the plan makes no sense. |
| `next()` | It returns `:run(job)`, and reserves that job's cost. The job says to take `job.candidate` from effort `job.from` to `job.to`. Otherwise it returns `:wait`, until a running job is reported, or ends the search with `:done(:out_of_budget)` or `:done(:out_of_candidates)`. |
| `report(job, score)` | It records a score, and charges the job's cost. Add `used: n` if the job took less. |
| `report_crash(job)` | It records that a job gave no score, and takes `used` too. Call it for a trial that you give up on as well, since its effort stays reserved until you do. |
| `is_running(job)` | It says whether this job has been handed out and hasn't ended. |
| `leader()` | It gives the best score on the highest rung that has any. That candidate may have failed since, so see its `status` if that matters. |
| `standings()` | It lists everyone, best first, each with a status and a path. A path has the scores by rung, every trial, and the effort spent. |
| `candidate(id)`, `status(id)`, `paths[id]` | These give one candidate, which you can edit in place, its status and its path. An unknown id panics. |
| `spent`, `reserved`, `available()`, `held_back()` | These say where the budget stands. Nothing is held back without pacing. |
| `set_budget(budget)` | It sets a new total for the whole search, which `plan.budget` then shows. It fails with a `BudgetError` if that's negative, or less than the effort spent, reserved and held back. |
| `Job.of(candidate, rung, from, to, retry)` | It rebuilds a job from the numbers in a worker's reply, or returns none if no job could have them. A job can also be a field of a JSON message of yours, and is checked as it's decoded. |
| `forecast(plan, candidates)` | It gives the number of `scores` on each rung, and the total `effort`, with which a paced search of that many candidates ends if nothing crashes and every job uses its whole cost. It needs no scheduler, and the plan needn't ask for pacing. It fails with a `PlanError` as `new` does, and a negative number panics. |

A candidate is `running` while it has a job out, `finished` once it has a score on the last rung,
and `failed` once it has crashed with no retry left. Otherwise it's `waiting` until its first score,
and `paused` after that.

A report fails with a `ReportError`, and changes nothing, if its job isn't running, `used` is
negative or more than the job's cost, or the score is NaN. Report a NaN as a crash. A job is known
only by its fields, so report it to the scheduler that handed it out. Another scheduler would accept
it if it matched a running job there.

If the plan allows a retry, it starts from the same effort as the job that crashed, and is paid for
again. Without pacing, a retry above rung 0 takes its turn among the promotions. So it has to wait
while its candidate is out of the top of the rung below, and may never come.

## Pace a tight budget

A tight budget can all go on newcomers and on early, lucky promotions, so that nobody reaches the
last rung. A paced search only starts as many candidates as it can see through, and `forecast` tells
you beforehand what that buys.

```stet
import local/halving { Plan, Scheduler, forecast }

fn main() {
  plan = Plan { budget: 400, rungs: [1, 3, 9, 27, 81], goal: :highest, paced: true }
  expected = forecast(plan, 300)
  Console.print("{expected.scores} for {expected.effort}")  // [118, 39, 13, 4, 1] for 400

  var search = Scheduler<Int>.new(List.filled_by(300, id => id), plan)
  while search.next() is :run(_) {}
  Console.print("{search.reserved} reserved, {search.held_back()} held back")  // 118 and 282
}
```

- **Places are limited.** A rung above 0 has as many places as the top fraction of the scores so far
  on the rung below, rounded down. A promotion needs a free place as well as a rank in the top, and
  takes it for good, even if it crashes. Its retries need no new place, and are still given if the
  candidate has dropped out of the top. Nobody waits for a rung to be complete.
- **Effort is held back.** Suppose that every running job gives a score, that every free place,
  present or still to open, is filled and gives a score, and that nobody else starts or is retried.
  `held_back()` is the cost of those promotions still to be handed out. It isn't spent or reserved,
  and still counts as available.
- **A newcomer or a retry has to fit.** One is handed out only if, with it running, effort spent,
  reserved and held back would fit the budget. Effort freed by a crash, or by a report that used
  less, can pay for one later.
- **Retries go first,** from the lowest rung up, so that nobody else takes the effort that they
  need. Then newcomers go, and then promotions from the lowest rung up, so that those are judged on
  as many scores as possible. A job that these rules don't allow is passed over, and holds nothing
  up.
- **The search ends when no job is allowed or running.** It's out of budget if a newcomer or a retry
  lacks only the effort, and otherwise it's out of candidates.

**Pacing has its costs.** A late, good score may find no free place, however much budget is to
spare, so its candidate can end paused although it's in the top. And a small field with an ample
budget climbs higher without pacing, which lets more than the top fraction through in the end. With
the rungs above and a budget of 2,000, a paced search of 50 candidates gives 50, 16, 5, 1 and 0
scores, so it stops short of the last rung with only 130 spent. Pacing doesn't promise the last
rung, so look at the forecast first.

## Change the budget

`set_budget` gives a search a new total, higher or lower, as often as you like. It takes effect at
once, every score is kept, and running jobs carry on. This search runs out, and is given more.

```stet
import local/halving { Plan, Scheduler }

// Runs a search to its end, with each candidate's id as its score.
fn run(edit search: Scheduler<Int>) {
  while search.next() is :run(job) { search.report(job, F64(job.candidate)) }

  leader = search.leader() else return
  Console.print("{search.next()}: {leader.candidate} leads, with {search.spent} spent")
}

fn main() {
  plan = Plan { budget: 100, rungs: [1, 3, 9], goal: :highest, paced: true }
  var search = Scheduler<Int>.new(List.filled_by(100, id => id), plan)
  run(edit search)  // done(out_of_budget): 43 leads, with 96 spent

  search.set_budget(189)  // This is the new total, and not an amount to add.
  run(edit search)  // done(out_of_budget): 80 leads, with 189 spent
}
```

- **After you raise it, ask for jobs again.** Wake any workers that are waiting, and restart any
  that have stopped. A search that's out of budget carries on if the new budget allows a job, and
  one that's out of candidates stays ended.
- **A lower budget has to cover the effort that's already spent, reserved and held back.** Less
  fails with `:below_committed(least)`, where `least` is that sum. To give back all that you can,
  set the budget to `least`. That leaves nothing for a retry that's waiting. A negative budget
  always fails with `:negative_budget`. Both are a `BudgetError`, and change nothing.
- **Promotions stand.** A paced search that's given more late keeps its earlier places for those
  who took them. So it may promote different candidates from one that had it all from the start.

## Limits

**One crash can cost the last rung.** A crash gives no score, and a rung with one score fewer may
promote one fewer. Take 81 candidates, with rungs 1, 3, 9, 27, 81 and the best supplied first. If
the first job crashes, the rungs get 80, 26, 8, 2 and 0 scores, and not 81, 27, 9, 3 and 1.

- **With no retries, that can happen on any budget, paced or not.** To guard against it, allow
  `retries`, or supply more candidates than the last rung needs.
- **On a tight budget, it can happen even with retries,** since a plan keeps no margin for crashes.
  Raise the budget with `set_budget` to pay for what they used, even after the search has ended.
  Paced, with retries, the search above needs 297, or 298 if that first crash uses its whole cost.
- **Say so if a crash cost nothing,** as when a worker fails to start, by reporting it with
  `used: 0`. If it has a retry left, a paced search still ends as forecast, unless you lower the
  budget while that retry is waiting.

**A search can't be saved.** It lives in memory, and can't be rebuilt from its trials or standings.
To survive a restart, keep a log of every call, including each `next` and `set_budget` and any edit
of a candidate. Replaying it in order, on a new scheduler with the original candidates and plan,
restores the search.

**A very large search is slow.** Each call to `next` or `report` takes time in proportion to the
number of candidates. Scheduling a whole search took 4 ms for 1,000 candidates, 0.15 s for 10,000
and 30 s for 100,000, and a paced one takes about as long. A forecast answers at once for any number
of candidates.

## What's proved

The [three promises](#three-promises) are proved, and so are the rules below. They hold for every
plan that's accepted, and any order of calls.

Some of them say that a candidate is *due* a job on its next rung. It is if it isn't running,
finished or failed, and, above rung 0, it's in the top fraction of the rung below or, in a paced
search, already has its place.

### In every search

These rules are about plans and effort.

- A plan is accepted exactly when it has at least one rung, its rungs are above 0 and rising, `top`
  is above 0 and at most 1, and neither `budget` nor `retries` is negative. Otherwise its error
  names one of those faults that it has.
- `available()` is the budget less the effort spent and reserved. A job reserves the cost that the
  plan gives it, and when it ends it's charged once, for no more than that.
- No call removes a trial from a path or refunds its charge, and a job only stops running by
  becoming a trial.

These are about the jobs that are handed out.

- A candidate climbs one rung at a time, runs one job at a time, and is never given a rung again
  except as a retry that the plan allows after a crash.
- A candidate gets at most `rungs.size * (1 + retries)` jobs, so a search ends if you keep asking
  for jobs and reporting them.
- `next` only says to wait while a job is running, and only ends when none is.

These are about reports and results.

- A report is refused exactly when its job isn't running, its `used` is out of range or its score is
  NaN. The error names a fault that it has, and nothing changes. Any other report is added to its
  candidate's path, and no other path changes.
- `Job.of` never panics. A job that it rebuilds only counts as running if all five numbers match a
  running job's.
- The leader has the best score on the highest rung that has any.
- Each status means what "The calls" says, and the path of a finished or failed candidate never
  changes.
- The standings list each candidate once, with its own status and path, starting with the leader.
  Those with a score on a higher rung come first, and two that have reached the same rung are
  ordered by their scores on that rung alone. A tie, or having no score, is settled by id.
- `candidate(id)` is the one that was supplied at that position, until you edit it. No other call
  changes a candidate, and replacing one leaves the others, the plan and the paths alone.

These are about panics.

- No sum of effort overflows, and no index is out of range if the ids that you pass are known.
- `next`, `report`, `report_crash`, `held_back` and `set_budget` never panic, unless memory runs
  out.

### Without pacing

- If a job is due and the budget covers it, `next` hands out a job on that rung or a higher one,
  whatever else is running, and nothing is held back.
- Of the candidates that are due on a rung, the best on the rung below goes first, or on rung 0 the
  lowest id.
- A retry above rung 0 only goes to a candidate that's in the top fraction of the rung below at that
  moment, as a promotion does.
- A search that ends is out of budget if a job is still due, and otherwise out of candidates.

### With pacing

- Effort spent, reserved and held back never together exceeds the budget. `held_back()` is the cost
  of the promotions still to come, as "Pace a tight budget" defines it. A promotion lowers it by
  just that job's cost, a score leaves it as it was, a crash never raises it, and it's 0 at the end.
- No more candidates are promoted from a rung than the top fraction of that rung's scores, and
  `next` never waits or ends while a place is free.
- `next` hands out a job exactly when one is due and the rules of pacing allow it. It never hands
  out a newcomer or a promotion while a retry is allowed. It takes the lowest rung that allows a
  retry, or else the lowest that allows any job.
- Among the retries on a rung, and among its other jobs, the best on the rung below goes first, or
  on rung 0 the lowest id. Any whose job the rules don't allow is passed over.
- A search that ends gives the reason that the rules of pacing do. It's never out of candidates
  while someone who has crashed on their next rung still has a retry left.
- With no crashes and whole costs, a search ends with exactly the scores on each rung and the effort
  that `forecast` gives for its plan, with the budget that it has at the end, whatever the scores
  and the order of the calls.
- It also ends as forecast after any number of crashes that use nothing and have a retry left,
  unless the budget is lowered while a retry is waiting.
- `forecast` refuses just the plans that `new` does, with an error that names a fault. For 0 or more
  candidates it always returns, without a panic.

### When the budget is changed

Every rule above holds for the new budget, and so do these.

- A budget is accepted exactly when it covers the effort spent, reserved and held back, and the plan
  then shows it. Otherwise nothing changes, and the error says that it's negative, or else gives
  that sum.
- Every score, path, running job and candidate is as it was, and so are the rest of the plan and the
  effort spent, reserved and held back. No other call changes the plan.
- Before its first job, a search accepts any budget of 0 or more, and is then identical to one that
  was made with that budget.
- A search that has ended out of candidates stays ended.

### Where the proofs stop

The proofs are checked for the candidate types that this project uses, though the scheduler never
looks inside a candidate. Three rules are only checked for `Int`: those about replacing a candidate,
setting the budget before the first job, and a search staying ended.

The second promise is proved of the answers: who may be promoted and in what order, the leader and
the standings. That a whole search runs the same when one rung's scores are all shifted is only
tested.

The proofs take your scores and your `used` on trust. The budget only counts the effort that's
charged, so it's up to you to stop a trial at `job.to`, or when you give up on it.

They don't promise that anyone reaches the last rung, or that the best candidate leads in the end.
A forecast keeps no margin for a crash that uses effort or has no retry left (see "Limits").

Three things are checked at run time, and panic if they're wrong. An id has to be known, a
forecast's number of candidates can't be negative, and a `Job` that you build with braces has to be
one that `Job.of` would give.

## What's only tested

Tests, and no proofs, show that:

- The defaults of `top`, `resumes`, `retries`, `paced` and `used` are as this page says, and the
  errors have the right texts.
- An unknown id, or a negative number of candidates, does panic.
- A forecast is quick, and ignores `paced`.
- A job survives JSON.
- Replaying a log restores a search.

The demo's workers are tested by simulation, also while the budget changes, and scripts run a search
of 10,000 candidates. Both are done with pacing and without.

Random searches, paced and not, are also played against a slow model that shares no logic with the
scheduler. They include ties, infinite scores, efforts and budgets up to the largest `Int`,
budgets that keep changing, and reports that are repeated, garbled or invalid.

## Work on the package

[halving.stet](halving.stet) has the scheduler's state, and lists the file in scheduler/ that has
each of its subjects. The main rule is at the top of [scheduler/due.stet](scheduler/due.stet), and
[NOTES.md](NOTES.md) has the rules that a change has to keep. To check a change, run
`stet prove --thorough` and then `stet test --thorough --scripts`.

The spec functions and the [slow model](tests/support/slow_model.tests) may look like copies of the
code that they check. Keep them separate from it, so that one slip can't change both.
