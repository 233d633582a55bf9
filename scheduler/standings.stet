// Who leads, where everyone stands, and what each candidate is doing.

part of halving

pub data Leader { candidate: Size, rung: Size, score: Score }

// One line of the standings.
pub data Standing { candidate: Size, status: Status, path: Path }

// What the candidate with this id is doing.
pub fn Scheduler.status(self, id: Size) -> Status {
  require id < @paths.size

  spec path = @paths[id]
  spec is_idle = path.running is none
  spec has_tries = path.trials.count(trial => trial.job.rung == path.scores.size) <= @plan.retries
  claim (result is :running) == not is_idle
  claim (result is :failed) == not has_tries
  claim (result is :finished) == (path.scores.size == @plan.rungs.size)
  claim (result is :waiting) == (is_idle and has_tries and path.scores.is_empty())
  claim (result is :paused) == (is_idle and has_tries and 0 < path.scores.size < @plan.rungs.size)

  @paths[id].status(@plan)
}

// The best score on the highest rung that has any, or none before the first score. It still counts
// if its candidate has since crashed on the rung above.
pub fn Scheduler.leader(self) -> Leader? {
  claim (result is none) == every path in @paths { path.scores.is_empty() }
  claim if result is some(leader) {
    leader.candidate < @paths.size
      and identical(@paths[leader.candidate].scores.get(leader.rung), some(leader.score))
      and (every path in @paths { path.scores.size <= leader.rung + 1 })
      and every other in 0..@paths.size {
        not is_ahead(@paths, @plan.goal, leader.rung, other, leader.candidate, leader.score)
      }
  }

  for rung in reverse 0..@rungs.size {
    best = @rungs[rung].ranking.entries.first() else continue
    return Leader { candidate: best.candidate, rung, score: best.score }
  }

  none
}

// Every candidate, with its path, starting with the leader. Those with a score on a higher rung
// come first, and then those with a better score there. Those with no score come last, in order of
// id.
pub fn Scheduler.standings(self) -> List<Standing> {
  // Everyone is listed once, with their own status and path.
  claim result.size == @paths.size
  claim every id in 0..@paths.size {
    any row in result { row.candidate == id }
  }

  claim every row in result {
    identical(@paths.get(row.candidate), some(row.path)) and row.status == @status(row.candidate)
  }

  // The leader comes first, and scores from different rungs never decide the order.
  claim if @leader() is some(leader) { result.first()?.candidate == leader.candidate }
  claim every j, later in result {
    every i in 0..j { @stands_above(result[i].candidate, later.candidate) }
  }

  @standing_order()
    .map(candidate => Standing { candidate, status: @status(candidate), path: @paths[candidate] })
}

// Each candidate is listed from the ranking of the highest rung on which it has a score.
fn Scheduler.standing_order(self) -> List<Size> {
  claim @is_in_order(result)
  claim every id in 0..@paths.size { result.has(id) }
  claim result.size == @paths.size

  var order = List<Size>()
  for rung in reverse 0..@rungs.size {
    // Those who got further are already listed.
    invariant @is_in_order(order)

    for at, entry in @rungs[rung].ranking.entries {
      // So are this rung's better scores, and everyone listed stands above all who are left.
      invariant @is_in_order(order)
      invariant every id in order { @paths[id].scores.size > rung }
      invariant every id, path in @paths {
        if path.scores.size > rung + 1 { order.has(id) }
      }

      invariant every done in @rungs[rung].ranking.entries[..at] { order.has(done.candidate) }
      invariant every id in order {
        every left in @rungs[rung].ranking.entries[at..] {
          if @paths[left.candidate].scores.size == rung + 1 { @stands_above(id, left.candidate) }
        }
      }

      if @paths[entry.candidate].scores.size == rung + 1 { order.push(entry.candidate) }
    }
  }

  for candidate, path in @paths {
    // Everyone with a score or a lower id is listed, and nobody else is.
    invariant @is_in_order(order)
    invariant every id in order { id < candidate or @paths[id].scores.size > 0 }
    invariant every id, other in @paths {
      if id < candidate or other.scores.size > 0 { order.has(id) }
    }

    if path.scores.is_empty() { order.push(candidate) }
  }

  proof everyone_is_counted(self, order)
  order
}

// The claims above are written in terms of these definitions, which are never compiled.

// Whether these are candidates' ids, and each belongs above all that follow it in the standings.
spec fn Scheduler.is_in_order(self, ids: [Size]) -> Bool {
  every j, later in ids {
    later < @paths.size and every i in 0..j { @stands_above(ids[i], later) }
  }
}

// Whether one candidate belongs above another in the standings. Scores only decide between two that
// have reached the same rung, and then only their scores on that rung do.
spec fn Scheduler.stands_above(self, id: Int, other: Int) -> Bool {
  ours = @paths.get(id) else return false
  theirs = @paths.get(other) else return false

  if ours.scores.size != theirs.scores.size {
    ours.scores.size > theirs.scores.size
  } else if ours.scores.is_empty() {
    id < other
  } else {
    @outranks(id, other, ours.scores.size - 1)
  }
}
