// Counts the rows that have each value, in a column that has few different ones. That's several
// times faster than sorting it, and needs no copy.

import masks
import cpu/simd512
import ./lines { lanes_where, rows_ahead }

pub data Count { value: F64, rows: Size }

// A larger table would fall out of the cache. It's kept at most a quarter full.
const most_slot_bits = 14

// A longer search means that the values clash by design, so the census gives up.
const most_probes = 32

// `bits()` gives one pattern for every NaN, and this is a different one.
const no_key: u64 = 0xffff_ffff_ffff_ffff

type Slot { key: u64, rows: Int }

// A hash table of the values' bits. `used` lists the slots that have one.
type Table { slots: List<Slot>, shift: Int where 0 <= it < 64, used: List<Int> }

// Returns each value that isn't a NaN, in no set order, or none if there are too many for a census
// to pay. 0.0 and -0.0 are counted apart.
pub simd fn count_values(column: [F64]) -> List<Count>? {
  simd512.enable()
  if column.size < 128 { return none }
  for i in 0..rows_ahead / 8 { column.prefetch(i * 8) }
  var table = Table.new(min(Int(u64(column.size / 8).bit_width()), most_slot_bits))
  for x in column[..64] { try table.add(x.bits(), 1) }

  // The two commonest values so far are counted by vector code, which is all that a flag needs.
  (first, second) = table.two_commonest()
  var firsts = 0, seconds = 0, keys = [u64(0); 64]
  for block in 1..column.size / 64 {
    var is_first: u64 = 0, is_second: u64 = 0, is_nan: u64 = 0
    for i in 0..8 {
      start = block * 64 + i * 8
      column.prefetch(start + rows_ahead)
      var line = [u64(0); 8]
      for k in 0..8 { line[k] = column[start + k].bits() }
      for k in 0..8 { keys[i * 8 + k] = line[k] }
      is_first |= lanes_where(k => line[k] == first) << (i * 8)
      is_second |= lanes_where(k => line[k] == second) << (i * 8)
      is_nan |= lanes_where(k => column[start + k].is_nan()) << (i * 8)
    }

    firsts += is_first.count_ones()
    seconds += (is_second & ~is_first).count_ones()
    var others = ~(is_first | is_second | is_nan)
    while others != 0 {
      try table.add(keys[masks.first_set_bit(others)], 1)
      others = masks.clear_first_set_bit(others)
    }
  }

  for x in column[column.size / 64 * 64..] { try table.add(x.bits(), 1) }
  try table.add(first, firsts)
  try table.add(second, seconds)
  table.used
    .map(at => Count { value: F64.from_bits(table.slots[at].key), rows: table.slots[at].rows })
    .into_filtered(count => not count.value.is_nan())
}

fn Table.new(bits: Int) -> Table {
  Table { slots: List.filled(1 << bits, Slot { key: no_key, rows: 0 }), shift: 64 - bits, used: [] }
}

// Returns none if there's no room for the value.
inline fn Table.add(edit self, key: u64, rows: Int) -> ()? {
  at = Int((key *% 0x9e37_79b9_7f4a_7c15) >> @shift)
  if @slots[at].key != key { return @add_after_search(key, at, rows) }
  @slots[at].rows += rows
  ()
}

inline fn Table.add_after_search(edit self, key: u64, home: Int, rows: Int) -> ()? {
  for probe in 0..most_probes {
    at = (home + probe) & (@slots.size - 1)
    if @slots[at].key == no_key {
      if @used.size >= @slots.size / 4 { return none }
      @slots[at].key = key
      @used.push(at)
    }

    if @slots[at].key == key {
      @slots[at].rows += rows
      return ()
    }
  }

  none
}

// Returns the same key twice if there's only one.
fn Table.two_commonest(self) -> (u64, u64) {
  var first = @slots[@used[0]], second = Slot { key: first.key, rows: 0 }
  for at in @used[1..] {
    slot = @slots[at]
    if slot.rows > first.rows {
      (first, second) = (slot, first)
    } else if slot.rows > second.rows {
      second = slot
    }
  }

  (first.key, second.key)
}
