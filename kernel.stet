// The vector code that applies a treatment. It makes one pass over a column, in blocks of 64
// values, so that each block makes one word of each mask.

import masks
import ./drift { Cuts, Tally, cut_count }
import ./mask { Mask }
import ./plain
import ./transform { Transform }
import ./treatment { Treatment }

// How far ahead memory is fetched. Without this, a column that's larger than the cache stalls at
// the start of each block.
const blocks_ahead = 8

type Block = [F64; 64]

// For each cut, a count for each lane of a vector. They're added up only at the end.
type LaneCounts = [[Int; 8]; cut_count]

pub data Marks { filled: Mask, clipped: Mask, below: [Size; cut_count] }

pub fn Marks.tally(self) -> Tally {
  Tally { rows: @filled.size, filled: @filled.count(), clipped: @clipped.count(), below: @below }
}

// Writes the cleaned values to out, and counts the values that were below each cut.
pub simd fn clean(treatment: Treatment, cuts: Cuts, values: [F64], edit out: [F64]) -> Marks {
  require out.size == values.size

  tested claim every row, x in values {
    identical(out[row], plain.cleaned(treatment, x))
      and result.filled.has(row) == plain.is_filled(treatment, x)
      and result.clipped.has(row) == plain.is_clipped(treatment, x)
  }

  tested claim every i, cut in cuts {
    result.below[i] == values.count(x => x < cut and not plain.is_filled(treatment, x))
  }

  size = values.size
  var filled = List.filled((size + 63) / 64, u64(0))
  var clipped = List.filled((size + 63) / 64, u64(0))
  var counts: LaneCounts = [[0; 8]; cut_count]
  for word in 0..size / 64 {
    for line in 0..8 {
      values.prefetch((word + blocks_ahead) * 64 + line * 8)
      out.prefetch((word + blocks_ahead) * 64 + line * 8)
    }

    var block = [0.0; 64]
    for k in 0..64 { block[k] = values[word * 64 + k] }
    (filled[word], clipped[word]) = clean_block(treatment, cuts, edit block, edit counts)
    for k in 0..64 { out[word * 64 + k] = block[k] }
  }

  (word, rest) = (size / 64, size % 64)
  if rest > 0 {
    var block = [F64.nan(); 64]
    block[..rest].copy_from(values[word * 64..])
    (filled[word], clipped[word]) = clean_block(treatment, cuts, edit block, edit counts)
    filled[word] &= (u64(1) << rest) - 1  // The padding isn't marked.
    out[word * 64..].copy_from(block[..rest])
  }

  var below = [Size(0); cut_count]
  for i in 0..cut_count { below[i] = counts[i].sum() }
  Marks { filled: Mask { size, words: filled }, clipped: Mask { size, words: clipped }, below }
}

// Returns the bits of the values that were filled, and of those that were clipped.
inline fn clean_block(
  treatment: Treatment,
  cuts: Cuts,
  edit block: Block,
  edit counts: LaneCounts,
) -> (u64, u64) {
  (fill, low, high) = (treatment.fill, treatment.low, treatment.high)

  // Once a code is a NaN, it fails every comparison, so it can't also count as clipped.
  for code in treatment.codes {
    for k in 0..64 {
      block[k] = if block[k] == code { F64.nan() } else { block[k] }
    }
  }

  count_below(cuts, block, edit counts)
  filled = masks.bitmask_x64(k => block[k].is_nan())
  clipped = masks.bitmask_x64(k => (block[k] < low) | (block[k] > high))
  for k in 0..64 {
    present = if block[k].is_nan() { fill } else { block[k] }
    raised = if present < low { low } else { present }
    block[k] = if raised > high { high } else { raised }
  }

  // Each arm names its case again, so that it's compiled to a loop with no branch.
  match treatment.transform {
    :identity => {}
    :root => reshape(edit block, :root, low, high)
    :log(shift) => reshape(edit block, :log(shift), low, high)
    :mirrored_root => reshape(edit block, :mirrored_root, low, high)
    :mirrored_log(shift) => reshape(edit block, :mirrored_log(shift), low, high)
  }

  (filled, clipped)
}

// A count is at most the column's length, so `+%` never wraps. It only saves an overflow test.
inline fn count_below(cuts: Cuts, block: Block, edit counts: LaneCounts) {
  for i in 0..cut_count {
    for group in 0..8 {
      for k in 0..8 {
        counts[i][k] = counts[i][k] +% Int(block[group * 8 + k] < cuts[i])
      }
    }
  }
}

inline fn reshape(edit block: Block, transform: Transform, low: F64, high: F64) {
  for k in 0..64 { block[k] = transform.apply(block[k], low, high) }
}
