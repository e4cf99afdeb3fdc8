// Marks some rows of a column, with a bit for each.

// Row r is bit r % 64 of word r / 64. The bits past the last row are 0.
pub data Mask { size: Size, words: List<u64> } where words.size == (size + 63) / 64

// Marks the values that pass a test.
pub inline fn Mask.of(values: [F64], is_marked: fn(F64) -> Bool) -> Mask {
  claim result.size == values.size
  claim every row, x in values { result.has(row) == is_marked(x) }

  words = List.filled_by((values.size + 63) / 64, at => word_of(values, at * 64, is_marked))
  Mask { size: values.size, words }
}

inline fn word_of(values: [F64], start: Size, is_marked: fn(F64) -> Bool) -> u64 {
  claim every k in 0..64 {
    has_bit(result, k) == (start + k < values.size and is_marked(values[start + k]))
  }

  var word: u64 = 0
  for at in 0..min(64, values.size - start) { word |= u64(is_marked(values[start + at])) << at }

  word
}

pub fn Mask.has(self, row: Int) -> Bool {
  require 0 <= row < @size

  claim result == has_bit(@words[row / 64], row % 64)

  ((@words[row / 64] >> (row % 64)) & 1) == 1
}

// Returns how many rows are marked.
pub simd fn Mask.count(self) -> Int { @words.sum(word => Int(word.count_ones())) }

// Returns the marked rows, in order.
pub fn Mask.rows(self) -> List<Int> {
  claim every row: Int { result.has(row) == (0 <= row < @size and @has(row)) }
  claim every i in 1..result.size { result[i - 1] < result[i] }

  var rows = List<Int>()
  for row in 0..@size {
    if @has(row) { rows.push(row) }
  }

  rows
}

// A word that has a bit for each of some items has as many ones as there are items that pass.
pub proof fn ones_are_counted(word: u64, items: [F64], passes: fn(F64) -> Bool) {
  require items.size <= 64
  require every k in 0..64 { has_bit(word, k) == (k < items.size and passes(items[k])) }
  decreases items.size

  claim word.count_ones() == items.count(passes)

  shifting_drops_a_bit(word)
  if items.size > 0 { ones_are_counted(word >> 1, items[1..], passes) }
}

proof fn shifting_drops_a_bit(word: u64) {
  claim word.count_ones() == (word >> 1).count_ones() + Int(has_bit(word, 0))
  claim every k in 0..64 { has_bit(word >> 1, k) == has_bit(word, k + 1) }
  claim if (every k in 0..64 { not has_bit(word, k) }) { word == 0 }
}

test "a mask lists and counts its rows" {
  mask = Mask { size: 66, words: [0x8000_0000_0000_0005, 2] }
  expect mask.rows() == [0, 2, 63, 65] and mask.count() == 4
  expect Mask { size: 0, words: [] }.rows() == []
}
