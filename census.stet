// Counts the rows that have each value, in a column that has few different ones. That's several
// times faster than sorting it, and needs no copy.

part proofs/census

import masks
import cpu/simd512
import ./lines { lanes_where, rows_ahead }
import ./mask

pub data Count { value: F64, rows: Size }

// Returns how many of a column's rows equal x.
pub spec fn rows_with(column: [F64], x: F64) -> Int { column.count(y => y == x) }

// Returns the same, going by a census.
pub spec fn counted(counts: [Count], x: F64) -> Int {
  counts.sum(count => if count.value == x { Int(count.rows) } else { 0 })
}

// A larger table would fall out of the cache. It's kept at most a quarter full.
const most_slot_bits = 14

// A longer search means that the values clash by design, so the census gives up.
const most_probes = 32

// `bits()` gives one pattern for every NaN, and this is a different one.
const no_key: u64 = 0xffff_ffff_ffff_ffff

type Slot { key: u64, rows: Int }

// A hash table of the values' bits. `used` lists the slots that have one.
type Table { slots: List<Slot>, shift: Int where 0 <= it < 64, used: List<Int> }

// Returns each value that isn't a NaN, in no set order, or none if there are too many for a census
// to pay. 0.0 and -0.0 are counted apart.
pub simd fn count_values(column: [F64]) -> List<Count>? {
  claim if result is some(counts) {
    every x: F64 { counted(counts, x) == rows_with(column, x) }
  }

  claim if result is some(counts) {
    every count in counts { count.rows > 0 and not count.value.is_nan() }
  }

  simd512.enable()
  if column.size < 128 { return none }
  for i in 0..rows_ahead / 8 { column.prefetch(i * 8) }
  var table = Table.new(min(Int(u64(column.size / 8).bit_width()), most_slot_bits))
  try table.add_each(column[..64])

  // The two commonest values so far are counted by vector code, which is all that a flag needs.
  (first, second) = table.two_commonest()
  var firsts = 0, seconds = 0, keys = [u64(0); 64]
  for block in 1..column.size / 64 {
    invariant every x: F64 {
      table.rows_with(x) + if_equal(first, x, firsts) + if_equal(second, x, seconds)
        == rows_with(column[..block * 64], x)
    }

    spec values = column[block * 64..block * 64 + 64]
    (is_first, is_second, others) = sort_out(column, block * 64, first, second, edit keys)
    firsts += is_first.count_ones()
    seconds += is_second.count_ones()
    try table.add_marked(keys, others)
    prove every x: F64 {
      rows_with(values, x)
        == if_equal(first, x, is_first.count_ones())
          + if_equal(second, x, is_second.count_ones())
          + marked_with(keys, others, x)
    } by {
      block_adds_up(values, keys, first, second, is_first, is_second, others, x)
    }
  }

  try table.add_each(column[column.size / 64 * 64..])
  try table.add(first, firsts)
  try table.add(second, seconds)
  table.counts()
}

// Reads 64 keys. Its masks mark those that are `first`, those that are `second` instead, and the
// rest that aren't NaNs.
inline fn sort_out(
  column: [F64],
  from: Size,
  first: u64,
  second: u64,
  edit keys: [u64; 64],
) -> (u64, u64, u64) {
  require from + 64 <= column.size

  claim is_sorted_out(column[from..from + 64], keys, first, second, result.0, result.1, result.2)

  var is_first: u64 = 0, is_second: u64 = 0, is_nan: u64 = 0
  for i in 0..8 {
    invariant every k in 0..64 {
      has_bit(is_first, k) == (k < i * 8 and column[from + k].bits() == first)
    }

    invariant every k in 0..64 {
      has_bit(is_second, k) == (k < i * 8 and column[from + k].bits() == second)
    }

    invariant every k in 0..64 {
      has_bit(is_nan, k) == (k < i * 8 and column[from + k].is_nan())
    }

    start = from + i * 8
    column.prefetch(start + rows_ahead)
    var line = [u64(0); 8]
    for k in 0..8 { line[k] = column[start + k].bits() }
    for k in 0..8 { keys[i * 8 + k] = line[k] }
    is_first = with_line(is_first, i, lanes_where(k => line[k] == first))
    is_second = with_line(is_second, i, lanes_where(k => line[k] == second))
    is_nan = with_line(is_nan, i, lanes_where(k => column[start + k].is_nan()))
  }

  (is_first, is_second & ~is_first, ~(is_first | is_second | is_nan))
}

inline fn with_line(word: u64, i: Int, lanes: u64) -> u64 {
  require 0 <= i < 8

  claim every k in 0..64 {
    has_bit(result, k) == (has_bit(word, k) or has_bit(lanes, k - i * 8))
  }

  word | (lanes <<% (i * 8))
}

inline fn Table.add_each(edit self, values: [F64]) -> ()? {
  proved require @is_sound()

  claim @is_sound()
  claim if result is not none {
    every x: F64 {
      @rows_with(x) == (old self).rows_with(x) + rows_with(values, x)
    }
  }

  for value in values { try @add(value.bits(), 1) }

  ()
}

inline fn Table.add_marked(edit self, keys: [u64; 64], marks: u64) -> ()? {
  proved require @is_sound(), every key in keys { key != no_key }

  claim @is_sound()
  claim if result is not none {
    every x: F64 {
      @rows_with(x) == (old self).rows_with(x) + marked_with(keys, marks, x)
    }
  }

  var left = marks
  while left != 0 {
    invariant every x: F64 {
      @rows_with(x) + marked_with(keys, left, x)
        == (old self).rows_with(x) + marked_with(keys, marks, x)
    }

    proof clearing_takes_one(keys, left)
    try @add(keys[masks.first_set_bit(left)], 1)
    left = masks.clear_first_set_bit(left)
  }

  ()
}

fn Table.counts(self) -> List<Count> {
  proved require @is_sound()

  claim every x: F64 { counted(result, x) == @rows_with(x) }
  claim every count in result { count.rows > 0 and not count.value.is_nan() }

  var counts = List<Count>()
  counts.reserve_exact(@used.size)
  for i, at in @used {
    invariant every x: F64 { counted(counts, x) == rows_in(@slots, @used[..i], x) }

    count = Count { value: F64.from_bits(@slots[at].key), rows: @slots[at].rows }
    if count.rows > 0 and not count.value.is_nan() { counts.push(count) }
  }

  counts
}

fn Table.new(bits: Int) -> Table {
  claim result.is_sound() and every x: F64 { result.rows_with(x) == 0 }

  Table { slots: List.filled(1 << bits, Slot { key: no_key, rows: 0 }), shift: 64 - bits, used: [] }
}

// Returns none if there's no room for the value.
inline fn Table.add(edit self, key: u64, rows: Int) -> ()? {
  proved require @is_sound(), key != no_key

  claim @is_sound()
  claim if result is not none {
    every x: F64 {
      @rows_with(x) == (old self).rows_with(x) + if_equal(key, x, rows)
    }
  }

  at = Int((key *% 0x9e37_79b9_7f4a_7c15) >> @shift)
  if @slots[at].key != key { return @add_after_search(key, at, rows) }
  @add_at(at, rows)
  ()
}

inline fn Table.add_after_search(edit self, key: u64, home: Int, rows: Int) -> ()? {
  proved require @is_sound(), key != no_key

  claim @is_sound()
  claim if result is not none {
    every x: F64 {
      @rows_with(x) == (old self).rows_with(x) + if_equal(key, x, rows)
    }
  }

  for probe in 0..most_probes {
    invariant identical(self, old self)

    at = (home + probe) & (@slots.size - 1)
    if @slots[at].key == no_key {
      if @used.size >= @slots.size / 4 { return none }
      @open(at, key)
    }

    if @slots[at].key == key {
      @add_at(at, rows)
      return ()
    }
  }

  none
}

inline fn Table.open(edit self, at: Int, key: u64) {
  proved require @is_sound(), 0 <= at < @slots.size, @slots[at].key == no_key, key != no_key

  claim @is_sound() and @slots.size == old @slots.size and @slots[at].key == key
  claim every x: F64 { @rows_with(x) == (old self).rows_with(x) }

  @slots[at].key = key
  @used.push(at)
}

inline fn Table.add_at(edit self, at: Int, rows: Int) {
  proved require @is_sound(), 0 <= at < @slots.size, @slots[at].key != no_key

  claim @is_sound()
  claim every x: F64 {
    @rows_with(x) == (old self).rows_with(x) + if_equal((old @slots)[at].key, x, rows)
  }

  @slots[at].rows += rows
  proof changing_a_slot(old @slots, @used, at, @slots[at])
}

// Returns the same key twice if there's only one.
fn Table.two_commonest(self) -> (u64, u64) {
  proved require @is_sound()

  claim result.0 != no_key and result.1 != no_key

  var first = @slots[@used[0]], second = Slot { key: first.key, rows: 0 }
  for at in @used[1..] {
    slot = @slots[at]
    if slot.rows > first.rows {
      (first, second) = (slot, first)
    } else if slot.rows > second.rows {
      second = slot
    }
  }

  (first.key, second.key)
}
