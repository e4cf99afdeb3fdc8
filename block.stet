// The vector code for one *block* of a column, which is up to 8 lines, or one word of each mask.

import ./drift { Cuts, cut_count }
import ./lines { Line, lanes_where }
import ./mask
import ./plain
import ./scale { Scale }
import ./transform { Transform }
import ./treatment { Treatment }

// For each cut, a count for each lane of a vector. They're added up only at the end.
pub type LaneCounts = [[Int; 8]; cut_count]

// One word of each mask.
pub data Bits { filled: u64 = 0, clipped: u64 = 0 }

// Whether these are the plain version's marks for the `count` rows from `start`, and no others.
pub spec fn Bits.mark(self, treatment: Treatment, values: [F64], start: Int, count: Int) -> Bool {
  0 <= start and start + count <= values.size and every k in 0..64 {
    has_bit(@filled, k) == (k < count and plain.is_filled(treatment, values[start + k]))
      and has_bit(@clipped, k) == (k < count and plain.is_clipped(treatment, values[start + k]))
  }
}

pub proof fn marks_are_counted(
  bits: Bits,
  treatment: Treatment,
  values: [F64],
  start: Int,
  count: Int,
) {
  require 0 <= count <= 64, bits.mark(treatment, values, start, count)

  claim plain.count_filled(treatment, values[..start + count])
    == plain.count_filled(treatment, values[..start]) + bits.filled.count_ones()
  claim plain.count_clipped(treatment, values[..start + count])
    == plain.count_clipped(treatment, values[..start]) + bits.clipped.count_ones()

  mask.ones_are_counted(
    bits.filled,
    values[start..start + count],
    x => plain.is_filled(treatment, x),
  )
  mask.ones_are_counted(
    bits.clipped,
    values[start..start + count],
    x => plain.is_clipped(treatment, x),
  )
}

// Whether these are the plain version's values for the rows from `start`.
pub spec fn is_cleaned(lines: [Line], treatment: Treatment, values: [F64], start: Int) -> Bool {
  0 <= start and start + lines.size * 8 <= values.size and every i in 0..lines.size {
    every k in 0..8 {
      identical(lines[i][k], plain.cleaned(treatment, values[start + i * 8 + k]))
    }
  }
}

pub spec fn lane_sum(lanes: [Int; 8]) -> Int {
  lanes[0] + lanes[1] + lanes[2] + lanes[3] + lanes[4] + lanes[5] + lanes[6] + lanes[7]
}

// Whether the lanes of each cut add up to its count, for the first `end` rows.
pub spec fn has_counted(
  counts: LaneCounts,
  treatment: Treatment,
  cuts: Cuts,
  values: [F64],
  end: Int,
) -> Bool {
  0 <= end <= values.size and every i in 0..cut_count {
    (every k in 0..8 { counts[i][k] >= 0 })
      and lane_sum(counts[i]) == plain.count_below(treatment, cuts[i], values[..end])
  }
}

// Cleans n lines from the row `start`. The first `repeats` values have been cleaned before, so
// they're cleaned again, but aren't counted or marked.
pub inline fn clean_lines<n>(
  treatment: Treatment,
  cuts: Cuts,
  values: [F64],
  start: Size,
  repeats: Int,
  upcoming: [F64],
  edit counts: LaneCounts,
) -> ([Line; n], Bits) {
  require start + n * 8 <= values.size, 0 <= repeats < 8
  proved require has_counted(counts, treatment, cuts, values, start + repeats)

  claim has_counted(counts, treatment, cuts, values, start + n * 8)
  claim is_cleaned(result.0, treatment, values, start)
  claim result.1.mark(treatment, values, start + repeats, n * 8 - repeats)

  var block = load<n>(treatment, values, start), bits = Bits {}
  for i in 0..n {
    invariant every j in 0..i {
      every k in 0..8 {
        identical(block[j][k], plain.repaired(treatment, values[start + j * 8 + k]))
      }
    }

    invariant bits.mark(treatment, values, start, i * 8)
    invariant has_counted(counts, treatment, cuts, values, start + max(i * 8, repeats))

    upcoming.prefetch(start + i * 8)
    skipped = if i == 0 { repeats } else { 0 }
    proof every_cut_adds_up(treatment, cuts, values, start + i * 8, block[i], skipped)
    count_below(cuts, block[i], skipped, edit counts)
    (line, more) = repair(treatment, block[i], proof_only(values), proof_only(start + i * 8))
    block[i] = line
    bits = bits.followed_by(more, i * 8)
  }

  // Each arm names its case again, so that it's compiled to a loop with no branch.
  (low, high) = (treatment.low, treatment.high)
  match treatment.transform {
    :identity => {}
    :root => reshape(edit block, :root, low, high)
    :log(shift) => reshape(edit block, :log(shift), low, high)
    :mirrored_root => reshape(edit block, :mirrored_root, low, high)
    :mirrored_log(shift) => reshape(edit block, :mirrored_log(shift), low, high)
  }

  match treatment.scale {
    :unscaled => {}
    :standard(moments) => rescale(edit block, :standard(moments), treatment.transformed_limits())
    :range => rescale(edit block, :range, treatment.transformed_limits())
  }

  (block, bits.without_first(repeats))
}

pub inline fn Bits.followed_by(self, more: Bits, at: Int) -> Bits {
  require 0 <= at < 64

  claim every k in 0..64 {
    has_bit(result.filled, k) == (has_bit(@filled, k) or has_bit(more.filled, k - at))
  }

  claim every k in 0..64 {
    has_bit(result.clipped, k) == (has_bit(@clipped, k) or has_bit(more.clipped, k - at))
  }

  Bits { filled: @filled | (more.filled <<% at), clipped: @clipped | (more.clipped <<% at) }
}

inline fn Bits.without_first(self, count: Int) -> Bits {
  require 0 <= count < 64

  claim every k in 0..64 { has_bit(result.filled, k) == has_bit(@filled, k + count) }
  claim every k in 0..64 { has_bit(result.clipped, k) == has_bit(@clipped, k + count) }

  Bits { filled: @filled >> count, clipped: @clipped >> count }
}

// Returns x, or a NaN if it's one of the codes.
spec fn blanked(codes: [F64], x: F64) -> F64 {
  if codes.has(x) { F64.nan() } else { x }
}

// Once a code is a NaN, it fails every comparison, so it can't also count as clipped.
inline fn load<n>(treatment: Treatment, values: [F64], start: Size) -> [Line; n] {
  require start + n * 8 <= values.size

  claim every i in 0..n {
    every k in 0..8 {
      identical(result[i][k], blanked(treatment.codes, values[start + i * 8 + k]))
    }
  }

  var block = [[0.0; 8]; n]
  for i in 0..n {
    for k in 0..8 { block[i][k] = values[start + i * 8 + k] }
  }

  for done, code in treatment.codes {
    invariant every i in 0..n {
      every k in 0..8 {
        identical(block[i][k], blanked(treatment.codes[..done], values[start + i * 8 + k]))
      }
    }

    blank(edit block, code)
  }

  block
}

inline fn blank<n>(edit block: [Line; n], code: F64) {
  claim every i in 0..n {
    every k in 0..8 {
      identical(block[i][k], if (old block)[i][k] == code { F64.nan() } else { (old block)[i][k] })
    }
  }

  for i in 0..n {
    for k in 0..8 {
      block[i][k] = if block[i][k] == code { F64.nan() } else { block[i][k] }
    }
  }
}

inline fn repair(
  treatment: Treatment,
  line: Line,
  values: ProofOnly<[F64]>,
  start: ProofOnly<Int>,
) -> (Line, Bits) {
  proved require 0 <= start and start + 8 <= values.size
  proved require every k in 0..8 {
    identical(line[k], blanked(treatment.codes, values[start + k]))
  }

  claim every k in 0..8 {
    identical(result.0[k], plain.repaired(treatment, values[start + k]))
  }

  claim result.1.mark(treatment, values, start, 8)

  (fill, low, high) = (treatment.fill, treatment.low, treatment.high)
  filled = lanes_where(k => line[k].is_nan())
  var present = [0.0; 8], repaired = [0.0; 8]
  for k in 0..8 {
    present[k] = if line[k].is_nan() { fill } else { line[k] }
    raised = if present[k] < low { low } else { present[k] }
    repaired[k] = if raised > high { high } else { raised }
  }

  (repaired, Bits { filled, clipped: lanes_where(k => repaired[k] != present[k]) })
}

// Returns how many lanes of a line are below a cut, leaving out the first `repeats`.
spec fn lanes_below(line: Line, cut: F64, repeats: Int) -> Int {
  Int(line[0] < cut and 0 >= repeats)
    + Int(line[1] < cut and 1 >= repeats)
    + Int(line[2] < cut and 2 >= repeats)
    + Int(line[3] < cut and 3 >= repeats)
    + Int(line[4] < cut and 4 >= repeats)
    + Int(line[5] < cut and 5 >= repeats)
    + Int(line[6] < cut and 6 >= repeats)
    + Int(line[7] < cut and 7 >= repeats)
}

inline fn count_below(cuts: Cuts, line: Line, repeats: Int, edit counts: LaneCounts) {
  // So `+%` never wraps. It only saves an overflow test.
  proved require every i in 0..cut_count {
    every k in 0..8 { 0 <= counts[i][k] <= 1 << 56 }
  }

  claim every i in 0..cut_count {
    (every k in 0..8 { counts[i][k] >= 0 })
      and lane_sum(counts[i]) == lane_sum((old counts)[i]) + lanes_below(line, cuts[i], repeats)
  }

  for i in 0..cut_count {
    for k in 0..8 {
      counts[i][k] = counts[i][k] +% Int((line[k] < cuts[i]) & (k >= repeats))
    }
  }
}

proof fn every_cut_adds_up(
  treatment: Treatment,
  cuts: Cuts,
  values: [F64],
  start: Int,
  line: Line,
  repeats: Int,
) {
  require 0 <= start, start + 8 <= values.size, 0 <= repeats < 8
  require every k in 0..8 {
    identical(line[k], blanked(treatment.codes, values[start + k]))
  }

  claim every i in 0..cut_count {
    plain.count_below(treatment, cuts[i], values[..start + 8])
      == plain.count_below(treatment, cuts[i], values[..start + repeats])
        + lanes_below(line, cuts[i], repeats)
  } by {
    cut_adds_up(treatment, cuts[i], values, start, line, repeats)
  }
}

proof fn cut_adds_up(
  treatment: Treatment,
  cut: F64,
  values: [F64],
  start: Int,
  line: Line,
  repeats: Int,
) {
  require 0 <= start, start + 8 <= values.size, 0 <= repeats <= 8
  require every k in 0..8 {
    identical(line[k], blanked(treatment.codes, values[start + k]))
  }

  decreases 8 - repeats

  claim plain.count_below(treatment, cut, values[..start + 8])
    == plain.count_below(treatment, cut, values[..start + repeats])
      + lanes_below(line, cut, repeats)

  if repeats < 8 {
    cut_adds_up(treatment, cut, values, start, line, repeats + 1)
  }
}

inline fn reshape<n>(edit block: [Line; n], transform: Transform, low: F64, high: F64) {
  claim every i in 0..n {
    every k in 0..8 {
      identical(block[i][k], transform.apply((old block)[i][k], low, high))
    }
  }

  for i in 0..n {
    for k in 0..8 { block[i][k] = transform.apply(block[i][k], low, high) }
  }
}

inline fn rescale<n>(edit block: [Line; n], scale: Scale, ends: (F64, F64)) {
  claim every i in 0..n {
    every k in 0..8 {
      identical(block[i][k], scale.apply((old block)[i][k], ends.0, ends.1))
    }
  }

  for i in 0..n {
    for k in 0..8 { block[i][k] = scale.apply(block[i][k], ends.0, ends.1) }
  }
}
