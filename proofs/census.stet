// Why a census is right. It doesn't matter where a key is in the table, or whether it's there
// twice, so nothing is proved about the hash.

part of census

// Returns `rows` if a key's value equals x, or else 0.
spec fn if_equal(key: u64, x: F64, rows: Int) -> Int {
  if F64.from_bits(key) == x { rows } else { 0 }
}

spec fn rows_in(slots: [Slot], used: [Int], x: F64) -> Int {
  used.sum(at => if slots.get(at) is some(slot) { if_equal(slot.key, x, slot.rows) } else { 0 })
}

spec fn Table.rows_with(self, x: F64) -> Int { rows_in(@slots, @used, x) }

// Each slot that has a key is listed once, and the others have no rows.
spec fn Table.is_sound(self) -> Bool {
  (every at in @used { 0 <= at < @slots.size and @slots[at].key != no_key })
    and every at, slot in @slots {
      if slot.key == no_key {
        slot.rows == 0 and @used.count_of(at) == 0
      } else {
        @used.count_of(at) == 1
      }
    }
}

proof fn changing_a_slot(slots: [Slot], used: [Int], at: Int, slot: Slot) {
  require 0 <= at < slots.size, used.count_of(at) <= 1
  decreases used.size

  claim every x: F64 {
    rows_in(slots.with_item_at(at, slot), used, x)
      == rows_in(slots, used, x)
        + if used.count_of(at) == 1 {
          if_equal(slot.key, x, slot.rows) - if_equal(slots[at].key, x, slots[at].rows)
        } else {
          0
        }
  }

  if used.size > 0 { changing_a_slot(slots, used[..used.size - 1], at, slot) }
}

// Returns how many of the marked keys have a value that equals x.
spec fn marked_with(keys: [u64; 64], marks: u64, x: F64) -> Int {
  marked_before(keys, marks, x, 64)
}

spec fn marked_before(keys: [u64; 64], marks: u64, x: F64, end: Int) -> Int {
  require 0 <= end <= 64

  claim if marks == 0 { result == 0 }

  if end == 0 { return 0 }
  marked_before(keys, marks, x, end - 1) + if_equal(keys[end - 1], x, Int(has_bit(marks, end - 1)))
}

proof fn clearing_takes_one(keys: [u64; 64], marks: u64) {
  require marks != 0

  claim every x: F64 {
    marked_with(keys, marks, x)
      == marked_with(keys, masks.clear_first_set_bit(marks), x)
        + if_equal(keys[masks.first_set_bit(marks)], x, 1)
  } by {
    one_mark_less(keys, marks, masks.clear_first_set_bit(marks), masks.first_set_bit(marks), x, 64)
  }
}

proof fn one_mark_less(keys: [u64; 64], marks: u64, fewer: u64, at: Int, x: F64, end: Int) {
  require 0 <= end <= 64, has_bit(marks, at)
  require every k in 0..64 { has_bit(fewer, k) == (has_bit(marks, k) and k != at) }

  claim marked_before(keys, marks, x, end)
    == marked_before(keys, fewer, x, end) + if_equal(keys[at], x, Int(at < end))

  if end > 0 { one_mark_less(keys, marks, fewer, at, x, end - 1) }
}

spec fn is_sorted_out(
  values: [F64],
  keys: [u64; 64],
  first: u64,
  second: u64,
  is_first: u64,
  is_second: u64,
  others: u64,
) -> Bool {
  values.size == 64 and every k in 0..64 {
    keys[k] == values[k].bits()
      and has_bit(is_first, k) == (keys[k] == first)
      and has_bit(is_second, k) == (keys[k] == second and keys[k] != first)
      and has_bit(others, k) == (keys[k] != first and keys[k] != second and not values[k].is_nan())
  }
}

proof fn block_adds_up(
  values: [F64],
  keys: [u64; 64],
  first: u64,
  second: u64,
  is_first: u64,
  is_second: u64,
  others: u64,
  x: F64,
) {
  require is_sorted_out(values, keys, first, second, is_first, is_second, others)

  claim rows_with(values, x)
    == if_equal(first, x, is_first.count_ones())
      + if_equal(second, x, is_second.count_ones())
      + marked_with(keys, others, x)

  mask.ones_are_counted(is_first, values, y => y.bits() == first)
  mask.ones_are_counted(is_second, values, y => y.bits() == second and y.bits() != first)
  prove every end in 0..=64 {
    rows_with(values[..end], x)
      == if_equal(first, x, values[..end].count(y => y.bits() == first))
        + if_equal(second, x, values[..end].count(y => y.bits() == second and y.bits() != first))
        + marked_before(keys, others, x, end)
  }
}
