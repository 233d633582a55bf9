// What each rung's ranking and counts have to be, worked out from the candidates' paths. These
// definitions are for claims, and are never compiled.

part of halving

spec fn is_ranking_of(ranked: Ranking, all: [Path], rung: Int) -> Bool {
  ranked.entries.size == count_scored(all, rung)
    and (every entry in ranked.entries {
      all.get(entry.candidate) is some(path) and identical(path.scores.get(rung), some(entry.score))
    })
    and (every id, path in all {
      if path.scores.size > rung {
        any entry in ranked.entries { entry.candidate == id }
      }
    })
    and every pivot: Entry {
      ranked.entries.count(entry => ranking.beats(ranked.goal, entry, pivot))
        == count_ahead(all, ranked.goal, rung, pivot.candidate, pivot.score)
    }
}

spec fn Scheduler.entered(self) -> [Int] { entered_counts(@rungs) }

spec fn Scheduler.live(self) -> [Int] { live_counts(@rungs) }

spec fn are_counts_of(entered: [Int], live: [Int], all: [Path]) -> Bool {
  (every rung, count in entered { count == count_entered(all, rung) })
    and every rung, count in live { count == count_live(all, rung) }
}

spec fn count_entered(all: [Path], rung: Int) -> Int { all.count(path => has_entered(path, rung)) }

spec fn count_live(all: [Path], rung: Int) -> Int { all.count(path => is_live(path, rung)) }

spec fn count_awaiting_retry(all: [Path], rung: Int, retries: Int) -> Int {
  all.count(path => path.scores.size == rung and awaits_retry(path, retries))
}

// Whether the candidate has ever been given a job on this rung.
spec fn has_entered(path: Path, rung: Int) -> Bool {
  is_live(path, rung) or (path.scores.size == rung and path.crashes > 0)
}

// Whether the candidate has a score on this rung, or is running there.
spec fn is_live(path: Path, rung: Int) -> Bool {
  path.scores.size > rung or (path.scores.size == rung and path.running is not none)
}

spec fn awaits_retry(path: Path, retries: Int) -> Bool {
  path.running is none and 0 < path.crashes <= retries
}
