// Lemmas that tie each rung's counts, and so the effort held back, to the candidates' paths.

part of halving

proof fn counts_are_nested(all: [Path], rung: Int) {
  claim 0
    <= count_scored(all, rung)
    <= count_live(all, rung)
    <= count_entered(all, rung)
    <= all.size
}

proof fn counts_are_bounded<Candidate: Owned>(scheduler: Scheduler<Candidate>, rung: Int) {
  require 0 <= rung < scheduler.rungs.size

  spec state = scheduler.rungs[rung]
  claim 0 <= state.live <= state.entered <= scheduler.paths.size
  claim 0 <= state.retries_waiting <= scheduler.paths.size

  prove state.entered == scheduler.entered()[rung] and state.live == scheduler.live()[rung]
}

proof fn counts_are_sound(plan: Plan, entered: [Int], live: [Int], all: [Path]) {
  require plan.is_valid(), entered.size == live.size == plan.rungs.size
  require are_counts_of(entered, live, all), are_within_places(plan, all)
  claim pacing.is_sound(plan, entered, live)

  prove every rung in 1..plan.rungs.size {
    live[rung] <= entered[rung] <= plan.top.portion(live[rung - 1])
  } by {
    plans.portion_grows(plan.top, count_scored(all, rung - 1), live[rung - 1])
  }
}

// The effort that's held back includes the cost of each free place, so the budget covers that.
proof fn free_place_is_paid_for<Candidate: Owned>(scheduler: Scheduler<Candidate>, rung: Int) {
  spec plan = scheduler.plan

  require plan.paced, 1 <= rung < plan.rungs.size, scheduler.has_free_place(rung)

  claim scheduler.spent + scheduler.reserved + plan.price(rung) <= plan.budget

  entered = scheduler.entered()
  live = scheduler.live()
  counts_are_sound(plan, entered, live, scheduler.paths)
  pacing.free_place_is_owed(plan, entered, live, rung)
}

proof fn one_rung_changes_counts(rungs: [Rung], rung: Int, state: Rung) {
  require 0 <= rung < rungs.size

  spec after = rungs.with_item_at(rung, state)
  claim entered_counts(after) == entered_counts(rungs).with_item_at(rung, state.entered)
  claim live_counts(after) == live_counts(rungs).with_item_at(rung, state.live)
}

// What `Rung.start` does to the lists of counts.
proof fn start_changes_counts(was: [Rung], now: [Rung], job: Job) {
  require job.rung < was.size == now.size, identical(now, was.with_item_at(job.rung, now[job.rung]))
  require now[job.rung].entered == was[job.rung].entered + Int(job.retry == 0)
  require now[job.rung].live == was[job.rung].live + 1

  spec entered = entered_counts(was)
  spec live = live_counts(was)
  claim live_counts(now) == live.with_item_at(job.rung, live[job.rung] + 1)
  claim entered_counts(now)
    == if job.retry == 0 { entered.with_item_at(job.rung, entered[job.rung] + 1) } else { entered }
}

// How starting a job changes the counts, and the effort that's held back.
proof fn job_joins_counts(
  plan: Plan,
  entered: [Int],
  live: [Int],
  all: [Path],
  job: Job,
  path: Path,
) {
  require plan.is_valid(), entered.size == live.size == plan.rungs.size, job.rung < live.size
  require job.candidate < all.size, are_counts_of(entered, live, all)

  spec earlier = all[job.candidate]

  require earlier.running is none, earlier.scores.size == job.rung, earlier.crashes == job.retry
  require path.running == job, path.scores.size == job.rung
  require if plan.paced { are_within_places(plan, all) }
  require if plan.paced and is_promotion(earlier) {
    (entered[job.rung] + 1) * plan.top.denominator
      <= count_scored(all, job.rung - 1) * plan.top.numerator
  }

  spec after = all.with_item_at(job.candidate, path)
  spec now_entered = if job.retry == 0 {
    entered.with_item_at(job.rung, entered[job.rung] + 1)
  } else {
    entered
  }

  spec now_live = live.with_item_at(job.rung, live[job.rung] + 1)
  spec now_owed = pacing.owed(plan, now_entered, now_live, plan.rungs.size)
  claim are_counts_of(now_entered, now_live, after)
  claim live[job.rung] <= entered[job.rung] <= all.size
  claim if plan.paced { are_within_places(plan, after) and now_owed >= 0 }
  claim now_owed
    == if is_promotion(earlier) {
      pacing.owed(plan, entered, live, plan.rungs.size) - plan.price(job.rung)
    } else {
      pacing.owed(plan, entered, now_live, plan.rungs.size)
    }

  counts_are_nested(all, job.rung)
  if job.rung > 0 {
    pacing.promotion_is_prepaid(plan, entered, live, job.rung, plan.rungs.size)
    plans.portion_rounds_down(plan.top, count_scored(all, job.rung - 1), entered[job.rung] + 1)
  }

  if plan.paced {
    counts_are_sound(plan, now_entered, now_live, after)
    pacing.more_rungs_owe_more(plan, now_entered, now_live, 0, plan.rungs.size)
  }
}

// How ending a job changes the same, whether it gave a score or crashed.
proof fn job_leaves_counts(
  plan: Plan,
  entered: [Int],
  live: [Int],
  all: [Path],
  job: Job,
  path: Path,
) {
  require plan.is_valid(), entered.size == live.size == plan.rungs.size, job.rung < live.size
  require job.candidate < all.size, are_counts_of(entered, live, all)
  require all[job.candidate].running == job, path.running is none

  spec has_crashed = path.crashes > 0

  require path.scores.size == if has_crashed { job.rung } else { job.rung + 1 }
  require if plan.paced { are_within_places(plan, all) }

  spec after = all.with_item_at(job.candidate, path)
  spec now_live = if has_crashed { live.with_item_at(job.rung, live[job.rung] - 1) } else { live }
  claim are_counts_of(entered, now_live, after) and live[job.rung] > 0
  claim if plan.paced {
    are_within_places(plan, after)
      and pacing.owed(plan, entered, now_live, plan.rungs.size)
        <= pacing.owed(plan, entered, live, plan.rungs.size)
  }

  if plan.paced {
    prove every rung in 1..plan.rungs.size {
      count_entered(after, rung) <= plan.top.portion(count_scored(after, rung - 1))
    } by {
      plans.portion_grows(plan.top, count_scored(all, rung - 1), count_scored(after, rung - 1))
    }

    counts_are_sound(plan, entered, now_live, after)
    pacing.fewer_live_owe_less(plan, entered, now_live, live, plan.rungs.size)
  }
}
