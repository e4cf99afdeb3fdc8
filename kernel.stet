// The vector code that applies a treatment. It makes one pass over a column, in blocks of 64
// values, so that each block makes one word of each mask.

import parallel
import cpu/simd512
import ./block { Bits, LaneCounts }
import ./drift { Cuts, Tally, cut_count }
import ./lines { Line, rows_ahead }
import ./mask { Mask }
import ./plain
import ./treatment { Treatment }

pub data Marks { filled: Mask, clipped: Mask, tally: Tally }

// Writes the cleaned values to out, and counts the values that were below each cut.
pub simd fn clean(treatment: Treatment, cuts: Cuts, values: [F64], edit out: [F64]) -> Marks {
  require out.size == values.size

  claim never panics
  claim plain.is_cleaning(treatment, values, out, result.filled, result.clipped)
  claim plain.is_tally(treatment, cuts, values, result.tally)

  simd512.enable()
  upcoming = to_prefetch(values, values)
  var sweep = Sweep.new(values.size)
  for word in 0..values.size / 64 {
    // The blocks so far have the plain version's marks and counts.
    invariant sweep.is_at(word, treatment, cuts, values)

    // They have its values too.
    invariant plain.has_cleaned(treatment, values, out, word * 64)

    lines = sweep.clean_block(word, treatment, cuts, values, upcoming)
    store(lines, word * 64, edit out)
  }

  sweep.finish(treatment, cuts, values, upcoming, edit out)
}

// Does the same as `clean`, on several threads if the column has more than one part. A part has
// `part_words` words of each mask.
pub fn clean_in_parts(
  treatment: Treatment,
  cuts: Cuts,
  values: [F64],
  edit out: [F64],
  part_words: u16 = 512,
) -> Marks {
  require out.size == values.size, part_words > 0

  claim never panics
  claim plain.is_cleaning(treatment, values, out, result.filled, result.clipped)
  claim plain.is_tally(treatment, cuts, values, result.tally)

  (size, part_size) = (values.size, Int(part_words) * 64)
  if size <= part_size { return clean(treatment, cuts, values, edit out) }
  bounds = part_bounds(size, part_size)
  parts = parallel.map_parts(edit out, bounds, (i, edit part) => {
    clean(treatment, cuts, values[bounds[i]..bounds[i + 1]], edit part)
  })

  Marks.end_to_end(
    parts,
    size,
    proof_only(treatment),
    proof_only(cuts),
    proof_only(values),
    proof_only(bounds),
  )
}

// Returns where each part starts, and then where the last one ends.
pub fn part_bounds(size: Size, part_size: Size) -> List<Int> {
  proved require 0 < part_size < size <= 1 << 48, part_size % 64 == 0

  claim never panics
  claim result.size > 0 and result[0] == 0 and result[result.size - 1] == size
  claim every i in 0..result.size - 1 {
    result[i] % 64 == 0 and 0 <= result[i] < result[i + 1] <= size
  }

  count = size.ceil_div(part_size)
  List.filled_by(count + 1, i => min(i * part_size, size))
}

pub spec fn Marks.describe(self, treatment: Treatment, cuts: Cuts, values: [F64]) -> Bool {
  @filled.size == values.size
    and @clipped.size == values.size
    and plain.has_marked(treatment, values, @filled.words, @clipped.words)
    and plain.is_tally(treatment, cuts, values, @tally)
}

// Returns a column's marks, from those of its parts. Each part starts on a word.
pub fn Marks.end_to_end(
  parts: [Marks],
  size: Size,
  treatment: ProofOnly<Treatment>,
  cuts: ProofOnly<Cuts>,
  values: ProofOnly<[F64]>,
  bounds: ProofOnly<[Int]>,
) -> Marks {
  proved require bounds.size == parts.size + 1,
    bounds[0] == 0,
    bounds[parts.size] == size == values.size
  proved require every i, part in parts {
    bounds[i] % 64 == 0
      and 0 <= bounds[i] <= bounds[i + 1] <= size
      and part.describe(treatment, cuts, values[bounds[i]..bounds[i + 1]])
  }

  claim never panics
  claim result.describe(treatment, cuts, values)

  var filled = Words.new(size), clipped = Words.new(size), below = [Size(0); cut_count]
  for at, part in parts {
    spec done = values[..bounds[at]]

    invariant 0 <= bounds[at] <= size
    invariant filled.words.size == (bounds[at] + 63) / 64
    invariant plain.has_marked(treatment, done, filled.words, clipped.words)
    invariant filled.ones == plain.count_filled(treatment, done)
    invariant clipped.ones == plain.count_clipped(treatment, done)
    invariant every i in 0..cut_count { below[i] == plain.count_below(treatment, cuts[i], done) }

    proof marks_join(
      treatment,
      values,
      bounds[at],
      bounds[at + 1],
      filled.words,
      clipped.words,
      part.filled.words,
      part.clipped.words,
    )
    filled.add_all(part.filled.words, part.tally.filled)
    clipped.add_all(part.clipped.words, part.tally.clipped)
    for i in 0..cut_count { below[i] += part.tally.below[i] }
  }

  proof plain.counts_fit_a_tally(treatment, cuts, values)
  Marks.of(size, filled, clipped, below)
}

proof fn marks_join(
  treatment: Treatment,
  values: [F64],
  middle: Int,
  end: Int,
  filled: [u64],
  clipped: [u64],
  more_filled: [u64],
  more_clipped: [u64],
) {
  require 0 <= middle <= end <= values.size, middle == filled.size * 64
  require plain.has_marked(treatment, values[..middle], filled, clipped)
  require plain.has_marked(treatment, values[middle..end], more_filled, more_clipped)

  claim plain.has_marked(treatment, values[..end], filled + more_filled, clipped + more_clipped)
}

// Does the same as `clean`, into a new list, which saves a pass to fill that list beforehand.
// `next` is what the caller will clean soon, and is only prefetched.
pub simd fn clean_to_list(
  treatment: Treatment,
  cuts: Cuts,
  values: [F64],
  next: [F64],
) -> (List<F64>, Marks) {
  claim never panics
  claim plain.is_cleaning(treatment, values, result.0, result.1.filled, result.1.clipped)
  claim plain.is_tally(treatment, cuts, values, result.1.tally)

  simd512.enable()
  upcoming = to_prefetch(values, next)
  var sweep = Sweep.new(values.size), out = List<F64>()
  out.reserve_exact(values.size)
  for word in 0..values.size / 64 {
    invariant out.size == word * 64 and plain.has_cleaned(treatment, values, out, word * 64)

    lines = sweep.clean_block(word, treatment, cuts, values, upcoming)
    append(lines, if values.size > rows_ahead { rows_ahead } else { 0 }, edit out)
  }

  // This makes room for the last rows. On a short column, `grow_to` takes longer.
  for x in values[out.size..] { out.push(x) }
  marks = sweep.finish(treatment, cuts, values, upcoming, edit out)
  (out, marks)
}

// A short column ends before a prefetch could help it, so it fetches a later column.
inline fn to_prefetch(values: [F64], next: [F64]) -> [F64] {
  if values.size > rows_ahead { values[rows_ahead..] } else { next }
}

inline fn store<n>(lines: [Line; n], start: Size, edit out: [F64]) {
  require start + n * 8 <= out.size

  claim every row in 0..start { identical(out[row], (old out)[row]) }
  claim every row in start..start + n * 8 {
    identical(out[row], lines[(row - start) / 8][(row - start) % 8])
  }

  for i in 0..n {
    out.prefetch(start + i * 8 + rows_ahead)
    out[start + i * 8..start + i * 8 + 8].copy_from(lines[i])
  }
}

inline fn append(lines: [Line; 8], ahead: Size, edit out: List<F64>) {
  spec start = old out.size

  claim out.size == start + 64
  claim every row in 0..start { identical(out[row], (old out)[row]) }
  claim every row in start..start + 64 {
    identical(out[row], lines[(row - start) / 8][(row - start) % 8])
  }

  for i in 0..8 {
    out.prefetch(out.size + ahead)
    out.extend(lines[i])
  }
}

// The marks and counts of the blocks that have been cleaned so far.
type Sweep { filled: Words, clipped: Words, counts: LaneCounts }

// Whether it has just the first `word` blocks of a column.
spec fn Sweep.is_at(self, word: Int, treatment: Treatment, cuts: Cuts, values: [F64]) -> Bool {
  @filled.words.size == word
    and plain.has_marked(treatment, values, @filled.words, @clipped.words)
    and block.has_counted(@counts, treatment, cuts, values, word * 64)
    and @filled.ones == plain.count_filled(treatment, values[..word * 64])
    and @clipped.ones == plain.count_clipped(treatment, values[..word * 64])
}

inline fn Sweep.new(rows: Size) -> Sweep {
  Sweep { filled: Words.new(rows), clipped: Words.new(rows), counts: [[0; 8]; cut_count] }
}

// Returns the next block's cleaned values.
inline fn Sweep.clean_block(
  edit self,
  word: Size,
  treatment: Treatment,
  cuts: Cuts,
  values: [F64],
  upcoming: [F64],
) -> [Line; 8] {
  require word * 64 + 64 <= values.size
  proved require @is_at(word, treatment, cuts, values)

  claim @is_at(word + 1, treatment, cuts, values)
  claim block.is_cleaned(result, treatment, values, word * 64)

  (lines, bits) =
    block.clean_lines<8>(treatment, cuts, values, word * 64, 0, upcoming, edit @counts)
  proof block.marks_are_counted(bits, treatment, values, word * 64, 64)
  @filled.add(bits.filled)
  @clipped.add(bits.clipped)
  lines
}

// Cleans the rows after the last whole block.
inline fn Sweep.finish(
  take self,
  treatment: Treatment,
  cuts: Cuts,
  values: [F64],
  upcoming: [F64],
  edit out: [F64],
) -> Marks {
  require out.size == values.size
  proved require @is_at(values.size / 64, treatment, cuts, values)
  proved require plain.has_cleaned(treatment, values, out, values.size / 64 * 64)

  claim never panics
  claim plain.is_cleaning(treatment, values, out, result.filled, result.clipped)
  claim plain.is_tally(treatment, cuts, values, result.tally)

  size = values.size
  var Sweep { filled, clipped, counts } = take self
  if size % 64 > 0 {
    bits = if size < 8 {
      clean_few(treatment, cuts, values, upcoming, edit counts, edit out)
    } else {
      clean_last_word(treatment, cuts, values, upcoming, edit counts, edit out)
    }

    proof block.marks_are_counted(bits, treatment, values, size / 64 * 64, size % 64)
    upcoming.prefetch(size - 1)  // It may not start on a cache line.
    filled.add(bits.filled)
    clipped.add(bits.clipped)
  }

  var below = [Size(0); cut_count]
  for i in 0..cut_count { below[i] = total(counts[i]) }
  proof plain.counts_fit_a_tally(treatment, cuts, values)
  Marks.of(size, filled, clipped, below)
}

// The last line may start inside the one before it.
inline fn clean_last_word(
  treatment: Treatment,
  cuts: Cuts,
  values: [F64],
  upcoming: [F64],
  edit counts: LaneCounts,
  edit out: [F64],
) -> Bits {
  require out.size == values.size >= 8

  spec first = values.size / 64 * 64
  proved require plain.has_cleaned(treatment, values, out, first)
  proved require block.has_counted(counts, treatment, cuts, values, first)

  claim plain.has_cleaned(treatment, values, out, values.size)
  claim block.has_counted(counts, treatment, cuts, values, values.size)
  claim result.mark(treatment, values, first, values.size - first)

  size = values.size
  var bits = Bits {}, row = size / 64 * 64
  if size - row >= 32 {
    (lines, first_bits) =
      block.clean_lines<4>(treatment, cuts, values, row, 0, upcoming, edit counts)
    store(lines, row, edit out)
    bits = first_bits
    row += 32
  }

  while row < size {
    spec done = min(row, size)

    invariant plain.has_cleaned(treatment, values, out, done)
    invariant block.has_counted(counts, treatment, cuts, values, done)
    invariant bits.mark(treatment, values, first, done - first)

    start = min(row, size - 8)
    (lines, more) =
      block.clean_lines<1>(treatment, cuts, values, start, row - start, upcoming, edit counts)
    store(lines, start, edit out)
    bits = bits.followed_by(more, row % 64)
    row += 8
  }

  bits
}

// Cleans a column that's shorter than a line.
inline fn clean_few(
  treatment: Treatment,
  cuts: Cuts,
  values: [F64],
  upcoming: [F64],
  edit counts: LaneCounts,
  edit out: [F64],
) -> Bits {
  require out.size == values.size < 8
  proved require block.has_counted(counts, treatment, cuts, values, 0)

  claim plain.has_cleaned(treatment, values, out, values.size)
  claim block.has_counted(counts, treatment, cuts, values, values.size)
  claim result.mark(treatment, values, 0, values.size)

  size = values.size
  var padded = [F64.nan(); 8]
  padded[..size].copy_from(values)

  (lines, bits) = block.clean_lines<1>(treatment, cuts, padded, 0, 0, upcoming, edit counts)
  out.copy_from(lines[0][..size])

  // The padding isn't marked.
  Bits { filled: bits.filled & ((u64(1) << size) - 1), clipped: bits.clipped }
}

inline fn Marks.of(
  size: Size,
  take filled: Words,
  take clipped: Words,
  below: [Size; cut_count],
) -> Marks {
  Marks {
    tally: Tally { rows: size, filled: filled.ones, clipped: clipped.ones, below },
    filled: Mask { size, words: take filled.words },
    clipped: Mask { size, words: take clipped.words },
  }
}

// A mask that's being built, and how many rows it marks.
type Words { words: List<u64>, ones: Int }

inline fn Words.new(rows: Size) -> Words {
  var words = List<u64>()
  words.reserve_exact((rows + 63) / 64)
  Words { words, ones: 0 }
}

inline fn Words.add(edit self, word: u64) {
  @words.push(word)
  @ones += word.count_ones()
}

fn Words.add_all(edit self, words: [u64], ones: Size) {
  @words.extend(words)
  @ones += ones
}

// One test of all the lanes saves an overflow test for each.
inline fn total(counts: [Int; 8]) -> Int {
  proved require (every k in 0..8 { counts[k] >= 0 }) and block.lane_sum(counts) <= 1 << 56

  claim never panics
  claim result == block.lane_sum(counts)

  var sum = 0
  for k in 0..8 { sum += Size(counts[k]) }
  sum
}
