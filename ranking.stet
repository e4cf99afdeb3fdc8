// A column's values in order, with each different value kept once. A value's *index* is its place
// among the different finite values, and a *rank* is a place among all the rows that have those.

part proofs/ranking

import masks
import cpu/simd512
import sorted/numbers
import ./census { Count, counted, rows_with }

// A value that's in more than one row. `extra` counts the rows that repeat it or a lower value.
pub data Repeat { index: Size, extra: Size }

// Returns the rank after the last of its rows.
pub inline fn Repeat.end(self) -> Int { @index + @extra + 1 }

pub type Ranking {
  // The values start at `first`, so that a low one is as quick to remove as a high one.
  storage: List<F64>,
  first: Size = 0,
  pub readonly repeats: List<Repeat>,
  // If there are zeros of both signs, this says which of them are negative, in order of rank.
  zero_signs: List<Bool> = [],
  pub readonly low_infinities: Size,
  pub readonly high_infinities: Size,
}
  claim @first <= @storage.size and is_in_order(@storage[@first..], @repeats)

// Returns how many rows equal x, which may be an infinity.
pub spec fn Ranking.rows_with(self, x: F64) -> Int {
  if x == -F64.infinity() { return @low_infinities }
  if x == F64.infinity() { return @high_infinities }
  finite_rows_with(@storage[@first..], @repeats, x)
}

pub spec fn Ranking.holds(self, column: [F64]) -> Bool {
  every x: F64 { @rows_with(x) == rows_with(column, x) }
}

// Whether x would be at this place, if a column's finite rows were sorted.
pub spec fn has_rank(column: [F64], x: F64, rank: Int) -> Bool {
  finite_below(column, x) <= rank < finite_up_to(column, x)
}

pub spec fn finite_rows(column: [F64]) -> Int { column.count(y => y.is_finite()) }

pub spec fn finite_below(column: [F64], x: F64) -> Int {
  column.count(y => y.is_finite() and y < x)
}

pub spec fn finite_up_to(column: [F64], x: F64) -> Int {
  column.count(y => y.is_finite() and y <= x)
}

pub fn Ranking.of(column: [F64]) -> Ranking {
  claim result.holds(column)

  if census.count_values(column) is some(counts) and from_counts(counts) is some(ranking) {
    return ranking
  }

  var (sorted, nans) = copy_for_sorting(column)
  spec copied = sorted
  numbers.sort_floats(edit sorted)
  proof dropping_the_nans(column, copied, sorted, nans)
  sorted.truncate(column.size - nans)
  ranking = Ranking.from_sorted(sorted)

  // Its storage has room for every row, including the repeats, NaNs and infinities.
  if ranking.values().size >= column.size - column.size / 4 { return ranking }
  Ranking { ..ranking, storage: copy ranking.values(), first: 0 }
}

// Copies a column and counts its NaNs, which will sort last. They become infinities, since NaNs
// would slow the sort down. But that could change the order of 0.0 and -0.0, and with it the sign
// of a fill value, so they're left alone in a column that has both.
simd fn copy_for_sorting(column: [F64]) -> (List<F64>, Size) {
  claim result.1 == column.count(x => x.is_nan())
  claim identical(result.0, column) or identical(result.0, column.map(x => without_nan(x)))

  simd512.enable()
  var values = List<F64>(), nans = 0, negative_zeros = 0
  values.reserve_exact(column.size)
  for x in column {
    values.push(if x.is_nan() { F64.infinity() } else { x })
    nans += Int(x.is_nan())
    negative_zeros += Int(x.bits() == 1 << 63)
  }

  if negative_zeros > 0 and column.any(x => x.bits() == 0) { values.copy_from(column) }
  (values, nans)
}

// Returns none if there are zeros of both signs, since only sorting decides their order.
fn from_counts(take counts: List<Count>) -> Ranking? {
  proved require every count in counts { count.rows > 0 and not count.value.is_nan() }

  claim if result is some(ranking) {
    every x: F64 { ranking.rows_with(x) == counted(old counts, x) }
  }

  counts.sort_by(count => count.value)
  var storage = List<F64>(), repeats = List<Repeat>(), low_infinities = 0, high_infinities = 0
  var extra = 0
  storage.reserve_exact(counts.size)
  repeats.reserve_exact(counts.size)
  for at, Count { value, rows } in counts {
    invariant is_in_order(storage, repeats) and extra == extra_before(repeats, repeats.size)
    invariant storage.is_empty()
      or every later in counts[at..] { storage[storage.size - 1] <= later.value }
    invariant low_infinities == counted(counts[..at], -F64.infinity())
    invariant high_infinities == counted(counts[..at], F64.infinity())
    invariant every x: F64 {
      if x.is_finite() {
        finite_rows_with(storage, repeats, x) == counted(counts[..at], x)
      }
    }

    if value == -F64.infinity() {
      low_infinities += rows
    } else if value == F64.infinity() {
      high_infinities += rows
    } else {
      if storage.last() == value { return none }
      spec (values_before, repeats_before) = (storage, repeats)
      extra += rows - 1
      if rows > 1 { repeats.push(Repeat { index: storage.size, extra }) }
      storage.push(value)
      proof adding_a_value(values_before, repeats_before, value, rows, repeats)
    }
  }

  Ranking { storage, repeats, low_infinities, high_infinities }
}

// Ranks values that are in order, with any NaNs last.
pub fn Ranking.from_sorted(take sorted: List<F64>) -> Ranking {
  proved require has_nans_last(sorted)

  claim result.holds(old sorted)

  proof every_pair_is_in_order(sorted)
  low_infinities = sorted.partition_point(x => x == -F64.infinity())
  end = sorted.partition_point(x => x < F64.infinity())
  high_infinities = sorted[end..].partition_point(x => x == F64.infinity())
  proof three_stretches(sorted, low_infinities, end, high_infinities)
  sorted.truncate(end)

  zeros = sorted[sorted.partition_point(x => x < 0.0)..sorted.partition_point(x => x <= 0.0)]
  is_mixed = zeros.any(x => x.bits() != zeros[0].bits())
  zero_signs = if is_mixed { zeros.map(x => x.bits() != 0) } else { List<Bool>() }

  repeats = squeeze(edit sorted[low_infinities..])
  spec values =
    sorted[low_infinities..][..end - low_infinities - extra_before(repeats, repeats.size)]
  sorted.truncate(end - (repeats.last()?.extra else 0))
  prove identical(sorted[low_infinities..], values)
  Ranking {
    storage: sorted,
    first: low_infinities,
    repeats,
    zero_signs,
    low_infinities,
    high_infinities,
  }
}

// Moves the first of each run of equal values to the front, and returns the longer runs.
simd fn squeeze(edit sorted: [F64]) -> List<Repeat> {
  spec original = old sorted
  proved require is_finite_and_sorted(original)

  claim extra_before(result, result.size) <= sorted.size
    and stands_for(sorted[..sorted.size - extra_before(result, result.size)], result, original)

  if sorted.is_empty() { return [] }
  var repeats = List<Repeat>(), extra = 0, at = 1
  while at < sorted.size {
    invariant is_squeezed(original, sorted, at, extra, repeats)

    // The value before `at` is still in place, since values only move down.
    while at + 32 <= sorted.size
        and masks.bitmask_x32(k => sorted[at + k] == sorted[at + k - 1]) == 0 {
      spec before = sorted
      if extra > 0 { move_down(edit sorted, at, extra) }
      proof squeezing_singles(original, before, sorted, at, extra, repeats, 32)
      at += 32
    }

    end = min(at + 32, sorted.size)
    while at < end {
      spec before = sorted
      if sorted[at] != sorted[at - 1] {
        sorted[at - extra] = sorted[at]
        proof squeezing_singles(original, before, sorted, at, extra, repeats, 1)
        at += 1
        continue
      }

      index = at - extra - 1
      spec (start, earlier) = (at, repeats)
      while at < sorted.size and sorted[at] == sorted[index] { at += 1 }

      extra = at - index - 1
      repeats.push(Repeat { index, extra })
      proof squeezing_a_run(original, sorted, start, at, earlier, repeats[repeats.size - 1])
    }
  }

  repeats
}

// Moves the 32 values from `at` down by some places.
inline fn move_down(edit values: [F64], at: Int, places: Int) {
  require 0 < places <= at, at + 32 <= values.size

  claim every i in 0..values.size {
    identical(
      values[i],
      (old values)[if at - places <= i < at - places + 32 { i + places } else { i }],
    )
  }

  var block = [0.0; 32]
  for k in 0..32 { block[k] = values[at + k] }
  for k in 0..32 { values[at - places + k] = block[k] }
}

// Returns the different finite values, in order.
pub inline fn Ranking.values(self) -> [F64] { @storage[@first..] }

// Returns how many rows have a finite value.
pub fn Ranking.size(self) -> Int {
  claim result == rank_of(@repeats, @values().size)

  @values().size + @extra_before(@repeats.size)
}

// Returns the number of rows that repeat a value, among the first `count` repeats.
pub inline fn Ranking.extra_before(self, count: Int) -> Int {
  if count == 0 { 0 } else { @repeats[count - 1].extra }
}

// Returns how many rows have the value of a repeat.
pub inline fn Ranking.rows_in_repeat(self, i: Int) -> Int {
  require 0 <= i < @repeats.size

  claim result == @rows_with(@values()[@repeats[i].index])

  @repeats[i].extra - @extra_before(i) + 1
}

// Returns how many rows have one of the first `count` values.
pub fn Ranking.rows_before(self, count: Int) -> Int {
  claim result == rank_of(@repeats, count)

  count + @extra_before(@repeats.partition_point(repeat => repeat.index < count))
}

pub fn Ranking.rows_below(self, x: F64) -> Int {
  @rows_before(@values().partition_point(y => y < x))
}

pub fn Ranking.rows_up_to(self, x: F64) -> Int {
  @rows_before(@values().partition_point(y => y <= x))
}

// Returns the value that would be at this place, if the finite rows were sorted.
pub fn Ranking.at(self, rank: Int) -> F64 {
  require 0 <= rank < @size()

  claim result.is_finite() and @rows_below(result) <= rank < @rows_up_to(result)

  passed = @repeats.partition_point(repeat => repeat.end() <= rank)
  index = rank - @extra_before(passed)
  found = if @repeats.get(passed) is some(repeat) { min(index, repeat.index) } else { index }
  value = @values()[found]
  prove rank_of(@repeats, found) <= rank < rank_of(@repeats, found + 1)
  prove every x: F64 {
    if x == value {
      @rows_below(x) == rank_of(@repeats, found) and @rows_up_to(x) == rank_of(@repeats, found + 1)
    }
  }

  if value != 0.0 or @zero_signs.is_empty() { return value }
  if @zero_signs[rank - @rows_below(0.0)] { -0.0 } else { 0.0 }
}

// What a ranking says of its rows is true of the column.
pub proof fn ranks_are_counts(ranking: Ranking, column: [F64]) {
  require ranking.holds(column)

  claim ranking.size() == finite_rows(column)
  claim ranking.low_infinities == rows_with(column, -F64.infinity())
  claim ranking.high_infinities == rows_with(column, F64.infinity())
  claim every x: F64 { ranking.rows_below(x) == finite_below(column, x) } by {
    count = ranking.values().partition_point(y => y < x)
    counting_values(ranking.values(), ranking.repeats, column, count)
    prove every y in column {
      (y.is_finite() and y < x) == ranking.values()[..count].has(y)
    }
  }

  claim every x: F64 { ranking.rows_up_to(x) == finite_up_to(column, x) } by {
    count = ranking.values().partition_point(y => y <= x)
    counting_values(ranking.values(), ranking.repeats, column, count)
    prove every y in column {
      (y.is_finite() and y <= x) == ranking.values()[..count].has(y)
    }
  }

  prove every y in column { y.is_finite() == ranking.values().has(y) } by {
    prove y.is_nan() or rows_with(column, y) > 0
  }

  counting_values(ranking.values(), ranking.repeats, column, ranking.values().size)
}

// Removes every row that equals a code.
pub fn Ranking.remove(edit self, code: F64) {
  claim every x: F64 {
    @rows_with(x) == if x == code { 0 } else { (old self).rows_with(x) }
  }

  if code == -F64.infinity() { @low_infinities = 0 }
  if code == F64.infinity() { @high_infinities = 0 }
  index = @values().partition_point(x => x < code)
  if @values().get(index) != code { return }

  extra = @rows_before(index + 1) - @rows_before(index) - 1
  spec (values, repeats) = (@values(), @repeats)
  remove_repeat(edit @repeats, index, extra)
  if index < (@storage.size - @first) / 2 {
    @storage.copy_items(@first, @first + 1, index)
    @first += 1
  } else {
    @storage.remove(@first + index)
  }

  proof removing_a_value(values, repeats, index, @repeats)
}

// Drops a value's repeat, if it has one, and moves the later ones down.
inline fn remove_repeat(edit repeats: List<Repeat>, index: Size, extra: Int) {
  proved require are_in_order(repeats), extra == rows_at(repeats, index) - 1

  claim are_in_order(repeats)
  claim every size: Size {
    if index < size and are_below(old repeats, size) { are_below(repeats, size - 1) }
  }

  claim every i: Size {
    rows_at(repeats, i) == rows_at(old repeats, if i < index { i } else { i + 1 })
  }

  later = repeats.partition_point(repeat => repeat.index < index)
  proof one_value(repeats, index, later)
  if extra > 0 { repeats.remove(later) }
  spec kept = repeats
  for i in later..repeats.size {
    invariant every j in 0..kept.size {
      if later <= j < i {
        repeats[j].index == kept[j].index - 1 and repeats[j].extra == kept[j].extra - extra
      } else {
        repeats[j] == kept[j]
      }
    }

    repeats[i] = Repeat { index: repeats[i].index - 1, extra: repeats[i].extra - extra }
  }

  prove is_moved_down(old repeats, repeats, index, later, extra)
  prove every i: Size {
    rank_of(repeats, i)
      == if i <= index { rank_of(old repeats, i) } else { rank_of(old repeats, i + 1) - extra - 1 }
  } by {
    ranks_move_down(old repeats, repeats, index, later, extra, i)
  }
}
