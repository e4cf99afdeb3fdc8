// A *line* is 8 floats, which fill a vector and a cache line.

pub type Line = [F64; 8]

// How far ahead memory is fetched. Without this, a column that's larger than the cache stalls at
// the start of each block.
pub const rows_ahead = 512

// Returns a bit for each lane of a line. For floats this makes better code than masks.bitmask_x64.
pub inline fn lanes_where(is_set: fn(Int) -> Bool) -> u64 {
  claim every k in 0..64 { has_bit(result, k) == (k < 8 and is_set(k)) }

  var bits: u8 = 0
  for k in 0..8 {
    bits |= if is_set(k) { u8(1) << k } else { 0 }
  }

  u64(bits)
}
