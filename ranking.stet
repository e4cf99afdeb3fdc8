// A column's values in order, with each different value kept once. A value's *index* is its place
// among the different finite values, and a *rank* is a place among all the rows that have those.

import masks
import cpu/simd512
import sorted/numbers
import ./census { Count }

// A value that's in more than one row. `extra` counts the rows that repeat it or a lower value.
pub data Repeat { index: Size, extra: Size }

// Returns the rank after the last of its rows.
pub inline fn Repeat.end(self) -> Int { @index + @extra + 1 }

pub type Ranking {
  // The values start at `first`, so that a low one is as quick to remove as a high one.
  storage: List<F64>,
  first: Size = 0,
  pub readonly repeats: List<Repeat>,
  // If there are zeros of both signs, this says which of them are negative, in order of rank.
  zero_signs: List<Bool> = [],
  pub readonly low_infinities: Size,
  pub readonly high_infinities: Size,
}

pub fn Ranking.of(column: [F64]) -> Ranking {
  if census.count_values(column) is some(counts) and from_counts(counts) is some(ranking) {
    return ranking
  }

  var (sorted, nans) = copy_for_sorting(column)
  numbers.sort_floats(edit sorted)
  sorted.truncate(column.size - nans)
  Ranking.from_sorted(sorted)
}

// Copies a column and counts its NaNs, which will sort last. They become infinities, since NaNs
// would slow the sort down. But that could change the order of 0.0 and -0.0, and with it the sign
// of a fill value, so they're left alone in a column that has both.
simd fn copy_for_sorting(column: [F64]) -> (List<F64>, Size) {
  simd512.enable()
  var values = List<F64>(), nans = 0, negative_zeros = 0
  values.reserve_exact(column.size)
  for x in column {
    values.push(if x.is_nan() { F64.infinity() } else { x })
    nans += Int(x.is_nan())
    negative_zeros += Int(x.bits() == 1 << 63)
  }

  if negative_zeros > 0 and column.any(x => x.bits() == 0) { values.copy_from(column) }
  (values, nans)
}

// Returns none if there are zeros of both signs, since only sorting decides their order.
fn from_counts(take counts: List<Count>) -> Ranking? {
  counts.sort_by(count => count.value)
  var ranking = Ranking { storage: [], repeats: [], low_infinities: 0, high_infinities: 0 }
  var extra = 0
  ranking.storage.reserve_exact(counts.size)
  ranking.repeats.reserve_exact(counts.size)
  for Count { value, rows } in counts {
    if value == -F64.infinity() {
      ranking.low_infinities = rows
    } else if value == F64.infinity() {
      ranking.high_infinities = rows
    } else {
      if ranking.storage.last() == value { return none }
      extra += rows - 1
      if rows > 1 {
        ranking.repeats.push(Repeat { index: ranking.storage.size, extra })
      }

      ranking.storage.push(value)
    }
  }

  ranking
}

// Ranks values that are in order, with any NaNs last.
pub fn Ranking.from_sorted(take sorted: List<F64>) -> Ranking {
  low_infinities = sorted.partition_point(x => x == -F64.infinity())
  end = sorted.partition_point(x => x < F64.infinity())
  high_infinities = sorted[end..].partition_point(x => x == F64.infinity())
  sorted.truncate(end)

  zeros = sorted[sorted.partition_point(x => x < 0.0)..sorted.partition_point(x => x <= 0.0)]
  is_mixed = zeros.any(x => x.bits() != zeros[0].bits())
  zero_signs = if is_mixed { zeros.map(x => x.bits() != 0) } else { List<Bool>() }

  repeats = squeeze(edit sorted[low_infinities..])
  sorted.truncate(end - (repeats.last()?.extra else 0))
  if sorted.size < end / 2 { sorted.shrink_to_fit() }
  Ranking {
    storage: sorted,
    first: low_infinities,
    repeats,
    zero_signs,
    low_infinities,
    high_infinities,
  }
}

// Moves the first of each run of equal values to the front, and returns the longer runs.
simd fn squeeze(edit sorted: [F64]) -> List<Repeat> {
  var repeats = List<Repeat>(), extra = 0, at = 1
  while at < sorted.size {
    // The value before `at` is still in place, since values only move down.
    while at + 32 <= sorted.size
        and masks.bitmask_x32(k => sorted[at + k] == sorted[at + k - 1]) == 0 {
      if extra > 0 {
        var block = [0.0; 32]
        for k in 0..32 { block[k] = sorted[at + k] }
        for k in 0..32 { sorted[at - extra + k] = block[k] }
      }

      at += 32
    }

    end = min(at + 32, sorted.size)
    while at < end {
      if sorted[at] != sorted[at - 1] {
        sorted[at - extra] = sorted[at]
        at += 1
        continue
      }

      index = at - extra - 1
      while at < sorted.size and sorted[at] == sorted[index] { at += 1 }
      extra = at - index - 1
      repeats.push(Repeat { index, extra })
    }
  }

  repeats
}

// Returns the different finite values, in order.
pub inline fn Ranking.values(self) -> [F64] { @storage[@first..] }

// Returns how many rows have a finite value.
pub fn Ranking.size(self) -> Int { @values().size + @extra_before(@repeats.size) }

// Returns the number of rows that repeat a value, among the first `count` repeats.
pub inline fn Ranking.extra_before(self, count: Int) -> Int {
  if count == 0 { 0 } else { @repeats[count - 1].extra }
}

// Returns how many rows have one of the first `count` values.
pub fn Ranking.rows_before(self, count: Int) -> Int {
  count + @extra_before(@repeats.partition_point(repeat => repeat.index < count))
}

pub fn Ranking.rows_below(self, x: F64) -> Int {
  @rows_before(@values().partition_point(y => y < x))
}

pub fn Ranking.rows_up_to(self, x: F64) -> Int {
  @rows_before(@values().partition_point(y => y <= x))
}

// Returns the value that would be at this place, if the finite rows were sorted.
pub fn Ranking.at(self, rank: Int) -> F64 {
  require 0 <= rank < @size()

  passed = @repeats.partition_point(repeat => repeat.end() <= rank)
  index = rank - @extra_before(passed)
  value =
    @values()[if @repeats.get(passed) is some(repeat) { min(index, repeat.index) } else { index }]
  if value != 0.0 or @zero_signs.is_empty() { return value }
  if @zero_signs[rank - @rows_below(0.0)] { -0.0 } else { 0.0 }
}

// Removes every row that equals a code.
pub fn Ranking.remove(edit self, code: F64) {
  if code == -F64.infinity() { @low_infinities = 0 }
  if code == F64.infinity() { @high_infinities = 0 }
  index = @values().partition_point(x => x < code)
  if @values().get(index) != code { return }

  extra = @rows_before(index + 1) - @rows_before(index) - 1
  later = @repeats.partition_point(repeat => repeat.index < index)
  if extra > 0 { @repeats.remove(later) }
  for edit repeat in @repeats[later..] {
    repeat = Repeat { index: repeat.index - 1, extra: repeat.extra - extra }
  }

  if index < @values().size / 2 {
    @storage.copy_items(@first, @first + 1, index)
    @first += 1
  } else {
    @storage.remove(@first + index)
  }
}
