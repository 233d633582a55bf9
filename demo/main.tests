import system { FakeLog, FakeStdout }

test "the demo lists every candidate, and names a leader that reached the last rung" {
  var stdout = FakeStdout.new()
  code = with Console = edit stdout, Log = FakeLog.new() { main() }
  expect code == 0

  output = stdout.out.utf8_lossy()
  lines = output.lines()
  expect lines.size == 1 + 81 + 3
  expect lines[1].contains("finished") and output.contains("crashed")
  expect lines[84].starts_with("The leader is {lines[1].trim().cut(' ').0},")
}

test "workers that run at the same time finish the search, within its budget" {
  // Starting all 27 candidates would take 540 steps.
  budget = each(500, 100_000)
  plan = Plan { budget, rungs: [20, 60, 180], goal: :lowest, retries: 1, paced: each(false, true) }
  with Search = Tuning { scheduler: Scheduler(candidates()[..27], plan) } {
    simulate(() => tasks.each_index(8, _ => work()))
    expect Search.next() == :done(if budget == 500 { :out_of_budget } else { :out_of_candidates })

    scheduler = Search.scheduler
    expect scheduler.reserved == 0 and scheduler.held_back() == 0 and scheduler.spent <= budget
    expect scheduler.spent
      == scheduler.paths.sum(path => path.trials.sum(trial => trial.job.cost()))
    for path in scheduler.paths {
      scored = path.trials.filter(trial => trial.outcome is :scored(_))
      expect scored.map(trial => trial.job.rung) == List.filled_by(scored.size, rung => rung)
    }
  }
}

test "the budget can be changed while workers run, and they can be started again with more" {
  plan = Plan { budget: 300, rungs: [20, 60, 180], goal: :lowest, paced: each(false, true) }
  with Search = Tuning { scheduler: Scheduler(candidates()[..27], plan) } {
    simulate(() => tasks.each_index(9, at => {
      if at > 0 { return work() }

      // One task keeps cutting the budget as far as it will go, and raising it again.
      for _ in 0..4 {
        _ = tasks.sleep(1ms)
        Search.scheduler.set_budget(0) catch :below_committed(least) {
          Search.scheduler.set_budget(least)
        }

        _ = tasks.sleep(1ms)
        Search.scheduler.set_budget(Search.scheduler.plan.budget + 100)
        job_ended.wake_all()
      }
    }))

    before = copy Search.scheduler
    expect before.reserved == 0 and before.held_back() == 0 and before.spent <= before.plan.budget

    Search.scheduler.set_budget(100_000)
    simulate(() => tasks.each_index(8, _ => work()))
    expect Search.next() == :done(:out_of_candidates)
    for id, path in before.paths {
      expect Search.scheduler.paths[id].trials[..path.trials.size] == path.trials
    }
  }
}
