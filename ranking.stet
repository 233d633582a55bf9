// The scores of one rung, in order. This is the only module that compares scores, and each rung has
// its own Ranking, so scores from different rungs never meet.

import ./plan { Fraction, Goal }

// A NaN is neither better nor worse than anything, so it can't be ranked.
pub type Score = F64 where not it.is_nan()

pub data Entry { candidate: Size, score: Score }

pub type Ranking { pub readonly goal: Goal, pub readonly entries: List<Entry> = [] }
  // The best comes first, and nobody is ranked twice.
  claim every j, later in @entries {
    every i in 0..j {
      beats(@goal, @entries[i], later) and @entries[i].candidate != later.candidate
    }
  }

pub fn Ranking.new(goal: Goal) -> Ranking { Ranking { goal } }

// A tie goes to the candidate that was supplied first, so the order in which scores arrive has no
// effect on the ranking.
pub fn beats(goal: Goal, a: Entry, b: Entry) -> Bool {
  claim if a.score > b.score { result == (goal is :highest) }
  claim if a.score < b.score { result == (goal is :lowest) }
  claim if a.score == b.score { result == (a.candidate < b.candidate) }

  if a.score == b.score { return a.candidate < b.candidate }
  match goal {
    :highest => a.score > b.score
    :lowest => a.score < b.score
  }
}

pub fn Ranking.add(edit self, entry: Entry) {
  proved require every other in @entries { other.candidate != entry.candidate }
  claim @goal == old @goal
  claim is_permutation(@entries, old @entries + [entry])

  at = @entries.partition_point(other => beats(@goal, other, entry))
  @entries.insert(at, entry)
}

// How many entries make up the top fraction, rounded down.
pub fn Ranking.top_size(self, top: Fraction) -> Size {
  require 0 < top.numerator <= top.denominator
  claim result * top.denominator <= @entries.size * top.numerator < (result + 1) * top.denominator
  claim result <= @entries.size

  top.share_of(@entries.size)
}

// Whether the top fraction has more entries than this. Unlike `top_size`, it needs no division.
pub fn Ranking.top_is_larger_than(self, count: Int, top: Fraction) -> Bool {
  claim result == ((count + 1) * top.denominator <= @entries.size * top.numerator)

  i128(count) * top.denominator + top.denominator <= i128(@entries.size) * top.numerator
}

// An entry's position is the number of entries that beat it.
pub proof fn position_counts_betters(ranking: Ranking, at: Int) {
  require 0 <= at < ranking.entries.size
  claim ranking.entries.count(other => beats(ranking.goal, other, ranking.entries[at])) == at
}
