// Marks some rows of a column, with a bit for each.

// Row r is bit r % 64 of word r / 64. The bits past the last row are 0.
pub data Mask { size: Size, words: List<u64> } where words.size == (size + 63) / 64

pub fn Mask.has(self, row: Int) -> Bool {
  require 0 <= row < @size

  claim result == has_bit(@words[row / 64], row % 64)

  ((@words[row / 64] >> (row % 64)) & 1) == 1
}

// Returns how many rows are marked.
pub simd fn Mask.count(self) -> Int { @words.sum(word => Int(word.count_ones())) }

// Returns the marked rows, in order.
pub fn Mask.rows(self) -> List<Int> {
  var rows = List<Int>()
  for row in 0..@size {
    if @has(row) { rows.push(row) }
  }

  rows
}

test "a mask lists and counts its rows" {
  mask = Mask { size: 66, words: [0x8000_0000_0000_0005, 2] }
  expect mask.rows() == [0, 2, 63, 65] and mask.count() == 4
  expect Mask { size: 0, words: [] }.rows() == []
}
