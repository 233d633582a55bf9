// Lemmas that tie each rung's Ranking to the scores in the candidates' paths.

part of halving

// An entry's position in the ranking is the number of candidates ahead of it.
proof fn positions_are_ranks(ranked: Ranking, all: [Path], rung: Int) {
  require is_ranking_of(ranked, all, rung)
  claim every at, entry in ranked.entries {
    count_ahead(all, ranked.goal, rung, entry.candidate, entry.score) == at
  } by {
    ranking.position_counts_betters(ranked, at)
  }
}

// Replacing one path only affects the rungs on which its score changes.
proof fn other_rankings_stand(rungs: [Rung], all: [Path], id: Int, path: Path) {
  require 0 <= id < all.size
  require every rung, state in rungs { is_ranking_of(state.ranking, all, rung) }
  claim every rung, state in rungs {
    if identical(path.scores.get(rung), all[id].scores.get(rung)) {
      is_ranking_of(state.ranking, all.with_item_at(id, path), rung)
    }
  }
}

proof fn new_score_joins_ranking(
  was: Ranking,
  now: Ranking,
  all: [Path],
  path: Path,
  rung: Int,
  entry: Entry,
) {
  require entry.candidate < all.size, is_ranking_of(was, all, rung)
  require all[entry.candidate].scores.size == rung,
    identical(path.scores.get(rung), some(entry.score))
  require now.goal == was.goal, is_permutation(now.entries, was.entries + [entry])
  claim is_ranking_of(now, all.with_item_at(entry.candidate, path), rung)

  after = all.with_item_at(entry.candidate, path)
  prove every pivot: Entry {
    now.entries.count(other => ranking.beats(now.goal, other, pivot))
      == count_ahead(after, now.goal, rung, pivot.candidate, pivot.score)
  } by {
    one_path_changes_count(all, entry.candidate, path, now.goal, rung, pivot)
  }
}

proof fn one_path_changes_count(
  all: [Path],
  id: Int,
  path: Path,
  goal: Goal,
  rung: Int,
  pivot: Entry,
) {
  require 0 <= id < all.size

  spec after = all.with_item_at(id, path)
  claim count_ahead(after, goal, rung, pivot.candidate, pivot.score)
      - Int(is_ahead(after, goal, rung, id, pivot.candidate, pivot.score))
    == count_ahead(all, goal, rung, pivot.candidate, pivot.score)
      - Int(is_ahead(all, goal, rung, id, pivot.candidate, pivot.score))

  count_differs_at(
    range_list(0, all.size),
    id,
    other => is_ahead(after, goal, rung, other, pivot.candidate, pivot.score),
    other => is_ahead(all, goal, rung, other, pivot.candidate, pivot.score),
  )
}
