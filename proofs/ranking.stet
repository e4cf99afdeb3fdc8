// What a ranking's lists stand for, and why each step keeps that.

part of ranking

spec fn is_in_order(values: [F64], repeats: [Repeat]) -> Bool {
  is_rising(values) and are_in_order(repeats) and are_below(repeats, values.size)
}

spec fn is_rising(values: [F64]) -> Bool {
  every j in 0..values.size {
    values[j].is_finite() and every i in 0..j { values[i] < values[j] }
  }
}

spec fn are_in_order(repeats: [Repeat]) -> Bool {
  every j in 0..repeats.size {
    repeats[j].extra > 0 and every i in 0..j {
      repeats[i].index < repeats[j].index and repeats[i].extra < repeats[j].extra
    }
  }
}

spec fn are_below(repeats: [Repeat], size: Int) -> Bool {
  every repeat in repeats { repeat.index < size }
}

spec fn extra_before(repeats: [Repeat], count: Int) -> Int {
  if 0 < count <= repeats.size { repeats[count - 1].extra } else { 0 }
}

// Returns how many of the repeats are of values before this index.
spec fn repeats_before(repeats: [Repeat], index: Int) -> Int {
  claim 0 <= result <= repeats.size
  claim result == 0 or repeats[result - 1].index < index
  claim every i in result..repeats.size { repeats[i].index >= index }

  last = repeats.last() else return 0
  if last.index < index { repeats.size } else { repeats_before(repeats[..repeats.size - 1], index) }
}

// Returns the rank of the first row that has the value at an index.
spec fn rank_of(repeats: [Repeat], index: Int) -> Int {
  index + extra_before(repeats, repeats_before(repeats, index))
}

spec fn rows_at(repeats: [Repeat], index: Int) -> Int {
  rank_of(repeats, index + 1) - rank_of(repeats, index)
}

spec fn finite_rows_with(values: [F64], repeats: [Repeat], x: F64) -> Int {
  if values.find(x) is some(index) { rows_at(repeats, index) } else { 0 }
}

proof fn one_value(repeats: [Repeat], index: Int, later: Int) {
  require are_in_order(repeats), later == repeats_before(repeats, index)

  claim if later < repeats.size and repeats[later].index == index {
    repeats_before(repeats, index + 1) == later + 1 and rows_at(repeats, index) > 1
  } else {
    repeats_before(repeats, index + 1) == later and rows_at(repeats, index) == 1
  }
}

proof fn adding_a_value(values: [F64], repeats: [Repeat], value: F64, rows: Int, after: [Repeat]) {
  require is_in_order(values, repeats), value.is_finite(), rows > 0
  require values.is_empty() or values[values.size - 1] < value
  require if rows == 1 {
    after == repeats
  } else {
    after.size == repeats.size + 1
      and after[..repeats.size] == repeats
      and after[repeats.size].index == values.size
      and after[repeats.size].extra == extra_before(repeats, repeats.size) + rows - 1
  }

  claim is_in_order(values + [value], after)
  claim every x: F64 {
    finite_rows_with(values + [value], after, x)
      == finite_rows_with(values, repeats, x) + if x == value { rows } else { 0 }
  }
}

proof fn removing_a_value(values: [F64], repeats: [Repeat], index: Int, after: [Repeat]) {
  require is_rising(values), 0 <= index < values.size
  require every i in 0..values.size - 1 {
    rows_at(after, i) == rows_at(repeats, if i < index { i } else { i + 1 })
  }

  claim is_rising(values.without(index))
  claim every x: F64 {
    finite_rows_with(values.without(index), after, x)
      == if x == values[index] { 0 } else { finite_rows_with(values, repeats, x) }
  }
}

// Whether `after` is `repeats` without the value at an index, which had `extra` more rows than one.
spec fn is_moved_down(
  repeats: [Repeat],
  after: [Repeat],
  index: Int,
  later: Int,
  extra: Int,
) -> Bool {
  gone = Int(extra > 0)
  later == repeats_before(repeats, index)
    and extra == rows_at(repeats, index) - 1
    and after.size == repeats.size - gone
    and later <= after.size
    and (every j in 0..later { after[j] == repeats[j] })
    and every j in later..after.size {
      after[j].index == repeats[j + gone].index - 1
        and after[j].extra == repeats[j + gone].extra - extra
    }
}

proof fn ranks_move_down(
  repeats: [Repeat],
  after: [Repeat],
  index: Int,
  later: Int,
  extra: Int,
  i: Int,
) {
  require are_in_order(repeats), is_moved_down(repeats, after, index, later, extra)

  claim rank_of(after, i)
    == if i <= index { rank_of(repeats, i) } else { rank_of(repeats, i + 1) - extra - 1 }
}

// Whether these values and repeats have just a column's rows.
spec fn stands_for(values: [F64], repeats: [Repeat], column: [F64]) -> Bool {
  is_in_order(values, repeats)
    and every x: F64 { finite_rows_with(values, repeats, x) == rows_with(column, x) }
}

spec fn is_finite_and_sorted(values: [F64]) -> Bool {
  every j in 0..values.size {
    values[j].is_finite() and every i in 0..j { values[i] <= values[j] }
  }
}

// Whether the first `at` of the original values have been squeezed into the front of `sorted`.
spec fn is_squeezed(
  original: [F64],
  sorted: [F64],
  at: Int,
  extra: Int,
  repeats: [Repeat],
) -> Bool {
  0 <= extra < at <= sorted.size == original.size
    and extra == extra_before(repeats, repeats.size)
    and (every i in at - 1..sorted.size { sorted[i] == original[i] })
    and sorted[at - extra - 1] == original[at - 1]
    and stands_for(sorted[..at - extra], repeats, original[..at])
    and (are_below(repeats, at - extra - 1)
      or at == original.size
      or original[at] != original[at - 1])
}

proof fn squeezing_singles(
  original: [F64],
  before: [F64],
  after: [F64],
  at: Int,
  extra: Int,
  repeats: [Repeat],
  count: Int,
) {
  require is_finite_and_sorted(original), is_squeezed(original, before, at, extra, repeats)
  require 0 < count, at + count <= original.size == after.size
  require every k in 0..count { before[at + k] != before[at + k - 1] }
  require every i in 0..after.size {
    identical(after[i], before[if at - extra <= i < at - extra + count { i + extra } else { i }])
  }

  claim is_squeezed(original, after, at + count, extra, repeats)

  adding_singles(original, after, at, extra, repeats, count)
}

proof fn adding_singles(
  original: [F64],
  sorted: [F64],
  at: Int,
  extra: Int,
  repeats: [Repeat],
  count: Int,
) {
  require is_finite_and_sorted(original),
    0 <= extra < at,
    0 <= count,
    at + count <= original.size == sorted.size
  require stands_for(sorted[..at - extra], repeats, original[..at]),
    sorted[at - extra - 1] == original[at - 1]
  require every k in 0..count {
    original[at + k] != original[at + k - 1] and sorted[at - extra + k] == original[at + k]
  }

  decreases count

  claim stands_for(sorted[..at - extra + count], repeats, original[..at + count])

  if count > 0 {
    last = at + count - 1
    adding_singles(original, sorted, at, extra, repeats, count - 1)
    adding_a_value(sorted[..last - extra], repeats, sorted[last - extra], 1, repeats)
  }
}

proof fn squeezing_a_run(
  original: [F64],
  sorted: [F64],
  start: Int,
  end: Int,
  repeats: [Repeat],
  repeat: Repeat,
) {
  require is_squeezed(original, sorted, start, start - repeat.index - 1, repeats)
  require start < end <= sorted.size, repeat.extra == end - repeat.index - 1
  require every i in start..end { sorted[i] == sorted[repeat.index] }
  require end == sorted.size or sorted[end] != sorted[repeat.index]

  claim is_squeezed(original, sorted, end, repeat.extra, repeats + [repeat])

  (values, value) = (sorted[..repeat.index + 1], sorted[repeat.index])
  prove are_below(repeats, repeat.index)
  prove every x: F64 {
    finite_rows_with(values, repeats + [repeat], x)
      == finite_rows_with(values, repeats, x) + if x == value { end - start } else { 0 }
  }

  prove every x: F64 {
    rows_with(original[..end], x)
      == rows_with(original[..start], x) + if x == value { end - start } else { 0 }
  } by {
    a_run_of_one_value(original[start..end], value, x)
  }
}

proof fn a_run_of_one_value(run: [F64], value: F64, x: F64) {
  require every y in run { y == value }

  claim rows_with(run, x) == if x == value { run.size } else { 0 }
}

spec fn has_nans_last(sorted: [F64]) -> Bool {
  every i in 1..sorted.size { sorted[i - 1] <= sorted[i] or sorted[i].is_nan() }
}

spec fn is_sorted_in_pairs(sorted: [F64]) -> Bool {
  every j in 0..sorted.size {
    every i in 0..j { sorted[i] <= sorted[j] or sorted[j].is_nan() }
  }
}

proof fn every_pair_is_in_order(sorted: [F64]) {
  require has_nans_last(sorted)
  decreases sorted.size

  claim is_sorted_in_pairs(sorted)

  if sorted.size > 0 { every_pair_is_in_order(sorted[..sorted.size - 1]) }
}

proof fn three_stretches(sorted: [F64], low: Int, end: Int, high: Int) {
  require is_sorted_in_pairs(sorted), 0 <= low <= end, 0 <= high, end + high <= sorted.size
  require every i, x in sorted {
    (i < low) == (x == -F64.infinity())
      and (i < end) == (x < F64.infinity())
      and (end <= i < end + high) == (x == F64.infinity())
  }

  claim is_finite_and_sorted(sorted[low..end])
  claim every x: F64 {
    rows_with(sorted, x)
      == if x == -F64.infinity() {
        low
      } else if x == F64.infinity() {
        high
      } else {
        rows_with(sorted[low..end], x)
      }
  } by {
    a_run_of_one_value(sorted[..low], -F64.infinity(), x)
    prove rows_with(sorted[end + high..], x) == 0
  }
}

spec fn without_nan(x: F64) -> F64 {
  if x.is_nan() { F64.infinity() } else { x }
}

proof fn dropping_the_nans(column: [F64], copied: [F64], sorted: [F64], nans: Int) {
  require nans == column.count(x => x.is_nan()),
    is_permutation(sorted, copied),
    has_nans_last(sorted)
  require identical(copied, column) or identical(copied, column.map(x => without_nan(x)))

  claim sorted.size == column.size
  claim every x: F64 {
    rows_with(sorted[..sorted.size - nans], x) == rows_with(column, x)
  } by {
    end = sorted.size - nans
    if identical(copied, column) {
      the_last_ones_pass(sorted, nans, y => y.is_nan())
    } else {
      prove rows_with(copied, x)
          == rows_with(column, x) + if x == F64.infinity() { nans } else { 0 } by {
        nans_become_infinities(column, x)
      }

      nans_become_infinities(column, F64.infinity())
      the_last_ones_pass(sorted, nans, y => y == F64.infinity())
      a_run_of_one_value(sorted[end..], F64.infinity(), x)
    }
  }
}

proof fn nans_become_infinities(column: [F64], x: F64) {
  claim rows_with(column.map(y => without_nan(y)), x)
    == rows_with(column, x) + if x == F64.infinity() { column.count(y => y.is_nan()) } else { 0 }
}

proof fn the_last_ones_pass(values: [F64], count: Int, passes: fn(F64) -> Bool) {
  require 0 <= count <= values.count(passes)
  require every j in 0..values.size {
    every i in 0..j {
      if passes(values[i]) { passes(values[j]) }
    }
  }

  claim every i in values.size - count..values.size { passes(values[i]) } by {
    prove if not passes(values[i]) { values[..i + 1].count(passes) == 0 }
  }
}

proof fn counting_values(values: [F64], repeats: [Repeat], column: [F64], count: Int) {
  require is_in_order(values, repeats), 0 <= count <= values.size
  require every x: F64 {
    if x.is_finite() { finite_rows_with(values, repeats, x) == rows_with(column, x) }
  }

  decreases count

  claim rank_of(repeats, count) == column.count(y => values[..count].has(y))

  if count > 0 {
    counting_values(values, repeats, column, count - 1)
    prove rows_at(repeats, count - 1) == rows_with(column, values[count - 1])
    prove every y in column {
      Int(values[..count].has(y)) == Int(values[..count - 1].has(y)) + Int(y == values[count - 1])
    }
  }
}
