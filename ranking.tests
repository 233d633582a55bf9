// Each score belongs to the candidate whose id is its position.
fn ranking_of(goal: Goal, scores: [F64]) -> Ranking {
  var ranking = Ranking(goal)
  for candidate, score in scores { ranking.add(Entry { candidate, score }) }
  ranking
}

fn Ranking.order(self) -> List<Size> { @entries.map(entry => entry.candidate) }

expect ranking_of(:highest, [0.5, 0.9, -2.0]).order() == [1, 0, 2]
expect ranking_of(:lowest, [0.5, 0.9, -2.0]).order() == [2, 0, 1]
expect ranking_of(:lowest, [F64.infinity(), 0.0, -F64.infinity(), -0.0]).order() == [2, 1, 3, 0]

test "a tie goes to the earlier candidate, whichever reports first" {
  var ranking = Ranking(each(Goal.all))
  for candidate in [2, 0, 1] { ranking.add(Entry { candidate, score: 7.0 }) }
  expect ranking.order() == [0, 1, 2]
}

test "the top fraction is rounded down" {
  sizes = List.filled_by(7, n => ranking_of(:highest, List.filled(n, 1.0)).top_size(Fraction(2, 5)))
  expect sizes == [0, 0, 0, 1, 1, 2, 2]
}

test "a fraction of huge numbers is exact" {
  most = Int.max_value()
  ranking = ranking_of(:highest, [1.0, 2.0, 3.0])
  expect ranking.top_size(Fraction(most, most)) == 3
  expect ranking.top_size(Fraction(most - 1, most)) == 2
  expect ranking.top_size(Fraction(1, most)) == 0
}

test "the top is larger than just the counts that are below its size" {
  most = Int.max_value()
  top = each(Fraction(2, 5), Fraction(most - 1, most), Fraction(most, most))
  ranking = ranking_of(:highest, List.filled(each(0..7), 1.0))
  for count in [0, 1, 2, 5, 6, most] {
    expect ranking.top_is_larger_than(count, top) == (ranking.top_size(top) > count)
  }
}
