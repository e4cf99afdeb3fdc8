import random

fn matches(ranking: Ranking, column: [F64]) -> Bool {
  sorted = column.filter(x => x.is_finite()).sorted()
  ranking.size() == sorted.size
    and List.filled_by(sorted.size, rank => ranking.at(rank).bits()) == sorted.map(x => x.bits())
    and sorted.all(x => ranking.rows_below(x) == sorted.count(y => y < x))
    and sorted.all(x => ranking.rows_up_to(x) == sorted.count(y => y <= x))
    and ranking.low_infinities == column.count(x => x == -F64.infinity())
    and ranking.high_infinities == column.count(x => x == F64.infinity())
}

test "a ranking reads as the sorted column does, as values are removed" (
  values: List<F64>,
  picks: List<u8>,
) {
  var column = values + [0.0, -0.0, F64.infinity(), -F64.infinity(), F64.nan()]
  for pick in picks { column.push(column[pick % column.size]) }
  var ranking = Ranking.from_sorted(column.sorted())
  expect matches(ranking, column)
  for code in picks.first_items(4).map(pick => column[pick % column.size]) + [0.125] {
    ranking.remove(code)
    column.retain(x => x != code)
    expect matches(ranking, column)
  }
}

test "a repeat is found wherever it is in a long stretch of different values" {
  for at in 0..100 {
    column = List.filled_by(100, i => F64(i)) + [F64(at), F64(at * 7 % 100)]
    expect matches(Ranking.from_sorted(column.sorted()), column)
  }
}

test "zeros of both signs are ranked as sorting the column leaves them, whatever NaNs it has" {
  var rng = random.new(8)
  for size in [5, 40, 300, 3000] {
    column = List.filled_by(size, _ => [0.0, -0.0, F64.nan(), rng.normal()][rng.below(4)])
    var sorted = copy column
    numbers.sort_floats(edit sorted)
    ranking = Ranking.of(column)
    expect List.filled_by(ranking.size(), rank => ranking.at(rank).bits())
      == sorted.filter(x => not x.is_nan()).map(x => x.bits())
  }
}
