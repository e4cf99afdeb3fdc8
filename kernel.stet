// The vector code that applies a treatment. It makes one pass over a column, in blocks of 64
// values, so that each block makes one word of each mask.

import parallel
import cpu/simd512
import ./block { Bits, LaneCounts }
import ./drift { Cuts, Tally, cut_count }
import ./lines { rows_ahead }
import ./mask { Mask }
import ./plain
import ./treatment { Treatment }

pub data Marks { filled: Mask, clipped: Mask, tally: Tally }

// Writes the cleaned values to out, and counts the values that were below each cut.
pub simd fn clean(treatment: Treatment, cuts: Cuts, values: [F64], edit out: [F64]) -> Marks {
  require out.size == values.size

  tested claim every row, x in values {
    identical(out[row], plain.cleaned(treatment, x))
      and result.filled.has(row) == plain.is_filled(treatment, x)
      and result.clipped.has(row) == plain.is_clipped(treatment, x)
  }

  tested claim every i, cut in cuts {
    result.tally.below[i] == values.count(x => x < cut and not plain.is_filled(treatment, x))
  }

  tested claim (result.tally.rows, result.tally.filled, result.tally.clipped)
    == (values.size, result.filled.count(), result.clipped.count())

  sweep(treatment, cuts, values, values, (row, cleaned) => {
    out.prefetch(row + rows_ahead)
    out[row..row + cleaned.size].copy_from(cleaned)
  })
}

// Does the same as `clean`, on several threads if the column has more than one part. A part has
// `part_words` words of each mask.
pub fn clean_in_parts(
  treatment: Treatment,
  cuts: Cuts,
  values: [F64],
  edit out: [F64],
  part_words: u16 = 512,
) -> Marks {
  require out.size == values.size, part_words > 0

  tested claim identical((copy out, result), clean_to_zeros(treatment, cuts, values))

  (size, part_size) = (values.size, Int(part_words) * 64)
  if size <= part_size { return clean(treatment, cuts, values, edit out) }
  bounds = List.filled_by(size.ceil_div(part_size) + 1, i => min(i * part_size, size))
  parts = parallel.map_parts(
    edit out,
    bounds,
    (i, edit part) => clean(treatment, cuts, values[bounds[i]..bounds[i + 1]], edit part),
  )

  var filled = Words.new(size), clipped = Words.new(size), below = [Size(0); cut_count]
  for part in parts {
    filled.add_all(part.filled.words, part.tally.filled)
    clipped.add_all(part.clipped.words, part.tally.clipped)
    for i in 0..cut_count { below[i] += part.tally.below[i] }
  }

  finish(size, filled, clipped, below)
}

// Does the same as `clean`, into a new list, which saves a pass to fill that list beforehand.
// `next` is what the caller will clean soon, and is only prefetched.
pub simd fn clean_to_list(
  treatment: Treatment,
  cuts: Cuts,
  values: [F64],
  next: [F64],
) -> (List<F64>, Marks) {
  tested claim identical(result, clean_to_zeros(treatment, cuts, values))

  var out = List<F64>()
  out.reserve_exact(values.size)
  ahead = if values.size > rows_ahead { rows_ahead } else { 0 }
  marks = sweep(treatment, cuts, values, next, (row, cleaned) => {
    out.prefetch(row + ahead)
    out.truncate(row)
    out.extend(cleaned)
  })

  (out, marks)
}

spec fn clean_to_zeros(treatment: Treatment, cuts: Cuts, values: [F64]) -> (List<F64>, Marks) {
  var out = List.filled(values.size, 0.0)
  marks = clean(treatment, cuts, values, edit out)
  (out, marks)
}

// Gives `store` each line of cleaned values in order, with its first row. The last line may start
// inside the one before it.
inline fn sweep(
  treatment: Treatment,
  cuts: Cuts,
  values: [F64],
  next: [F64],
  store: fn(Size, [F64]),
) -> Marks {
  simd512.enable()
  size = values.size

  // A short column ends before a prefetch could help it, so it fetches a later column.
  upcoming = if size > rows_ahead { values[rows_ahead..] } else { next }
  var filled = Words.new(size), clipped = Words.new(size), counts: LaneCounts = [[0; 8]; cut_count]
  for word in 0..size / 64 {
    bits = clean_lines<8>(treatment, cuts, values, word * 64, 0, upcoming, edit counts, store)
    filled.add(bits.filled)
    clipped.add(bits.clipped)
  }

  if size % 64 > 0 {
    var bits = Bits {}, row = size / 64 * 64
    if size - row >= 32 {
      bits = clean_lines<4>(treatment, cuts, values, row, 0, upcoming, edit counts, store)
      row += 32
    }

    while size >= 8 and row < size {
      start = min(row, size - 8)
      more =
        clean_lines<1>(treatment, cuts, values, start, row - start, upcoming, edit counts, store)
      bits.filled |= more.filled << (row % 64)
      bits.clipped |= more.clipped << (row % 64)
      row += 8
    }

    if size < 8 {
      var padded = [F64.nan(); 8]
      padded[..size].copy_from(values)
      bits = clean_lines<1>(
        treatment,
        cuts,
        padded,
        0,
        0,
        upcoming,
        edit counts,
        (_, cleaned) => store(0, cleaned[..size]),
      )
      bits.filled &= (u64(1) << size) - 1  // The padding isn't marked.
    }

    upcoming.prefetch(size - 1)  // It may not start on a cache line.
    filled.add(bits.filled)
    clipped.add(bits.clipped)
  }

  var below = [Size(0); cut_count]
  for i in 0..cut_count { below[i] = total(counts[i]) }
  finish(size, filled, clipped, below)
}

inline fn finish(
  size: Size,
  take filled: Words,
  take clipped: Words,
  below: [Size; cut_count],
) -> Marks {
  Marks {
    tally: Tally { rows: size, filled: filled.ones, clipped: clipped.ones, below },
    filled: Mask { size, words: take filled.words },
    clipped: Mask { size, words: take clipped.words },
  }
}

// A mask that's being built, and how many rows it marks.
type Words { words: List<u64>, ones: Int }

inline fn Words.new(rows: Size) -> Words {
  var words = List<u64>()
  words.reserve_exact((rows + 63) / 64)
  Words { words, ones: 0 }
}

inline fn Words.add(edit self, word: u64) {
  @words.push(word)
  @ones += word.count_ones()
}

fn Words.add_all(edit self, words: [u64], ones: Size) {
  @words.extend(words)
  @ones += ones
}

// Cleans n lines from the row `start`, and stores them.
inline fn clean_lines<n>(
  treatment: Treatment,
  cuts: Cuts,
  values: [F64],
  start: Size,
  repeats: Int,
  upcoming: [F64],
  edit counts: LaneCounts,
  store: fn(Size, [F64]),
) -> Bits {
  require start + n * 8 <= values.size, 0 <= repeats < 8

  (lines, bits) =
    block.clean_lines<n>(treatment, cuts, values, start, repeats, upcoming, edit counts)
  for i in 0..n { store(start + i * 8, lines[i]) }
  bits
}

// One test of all the lanes saves an overflow test for each.
inline fn total(counts: [Int; 8]) -> Int {
  var sum = 0
  for k in 0..8 { sum += Size(counts[k]) }
  sum
}
