// All of a feature's usable training values, once they're clipped. Quantiles can miss a few far
// rows, so this is where a transform shows what it really does.

import math
import cpu/simd512
import ./ranking { Ranking }
import ./transform { Transform }

// Far rows have at most this many different values, and this share of the rows that aren't the
// median.
const most_far_values = 100
const most_far_tenths = 9

// Values that are this close, beside the ordinary spread, only differ by rounding.
const negligible_share = 1e-12

// Values that are this close to the median, beside its size, are the median with a rounding error.
const median_slack = 1e-15

const block_size = 512

// Both limits are values of the ranking. Those from one to the other have the indexes from `start`
// up to `end`.
pub type Clipped {
  ranking: read Ranking,
  start: Size,
  end: Size,
  pub readonly low: F64,
  pub readonly median: F64,
  pub readonly high: F64,
}

pub fn Clipped.of(ranking: Ranking, low: F64, median: F64, high: F64) -> Clipped {
  claim identical(result.low, low) and identical(result.high, high)

  start = ranking.values().partition_point(x => x < low)
  end = ranking.values().partition_point(x => x <= high)
  Clipped { ranking, start, end, low, median, high }
}

// Returns the different values, in order.
pub inline fn Clipped.values(self) -> [F64] { @ranking.values()[@start..@end] }

// Returns how many rows have one of the first `count` values. A clipped row has its limit.
fn Clipped.rows_before(self, count: Int) -> Int {
  if count == 0 { return 0 }
  if count == @values().size { @ranking.size() } else { @ranking.rows_before(@start + count) }
}

// Returns how far the ordinary values reach from the median. They're what's left when as many of
// the farthest values are set aside as could be far rows.
pub fn Clipped.ordinary_spread(self) -> F64 {
  (values, rows, slack) = (@values(), @ranking.size(), median_slack * @median.abs())
  at_median = @rows_before(values.partition_point(x => x <= @median + slack))
    - @rows_before(values.partition_point(x => x < @median - slack))
  fewest_kept = rows - (rows - at_median) * most_far_tenths / 10

  var first = 0, last = values.size - 1
  for _ in 0..most_far_values {
    is_low_farther = @median - values[first] > values[last] - @median
    (from, to) = if is_low_farther { (first + 1, last) } else { (first, last - 1) }
    if @rows_before(to + 1) - @rows_before(from) < fewest_kept { break }
    (first, last) = (from, to)
  }

  max(@median - values[first], values[last] - @median)
}

// Whether a transform takes two values to one number, though they differ by more than rounding.
pub simd fn Clipped.is_merged_by(self, transform: Transform) -> Bool {
  simd512.enable()
  var buffer = [0.0; block_size + 1], spread: F64? = none
  for from in 0..@values().size by block_size {
    // Each block ends with the first value of the next.
    values = @values()[from..].first_items(block_size + 1)
    @reshape(transform, values, edit buffer[..values.size])
    var ties = 0
    for i in 1..values.size { ties += Int(buffer[i - 1] == buffer[i]) }
    if ties == 0 { continue }

    ordinary = spread else @ordinary_spread()
    spread = ordinary
    for i in 1..values.size {
      negligible = negligible_share * max(ordinary, (values[i] - @median).abs())
      if buffer[i - 1] == buffer[i] and values[i] - values[i - 1] > negligible { return true }
    }
  }

  false
}

// Returns the third standardized moment of all the rows after a transform, or 0 if they're all the
// same. The distance between the limits has to be finite.
pub simd fn Clipped.skew_after(self, transform: Transform) -> F64 {
  simd512.enable()
  (bottom, top) = (transform.apply(@low, @low, @high), transform.apply(@high, @low, @high))
  if bottom == top { return 0.0 }

  // The powers are taken about the median, which is within a deviation of the mean, so that little
  // cancels below. Dividing by the span keeps the cubes from overflowing or vanishing.
  (center, span) = (transform.apply(@median, @low, @high), top - bottom)
  var sums = Powers {}, buffer = [0.0; block_size]
  for values in @values().chunks(block_size) {
    edit shares = buffer[..values.size]
    @reshape(transform, values, edit shares)
    for edit y in shares { y = (y - center) / span }
    sums.first += math.sum(shares)
    sums.second += math.sum_of(shares, y => y * y)
    sums.third += math.sum_of(shares, y => y * y * y)
  }

  // Each different value has been counted once. That leaves its repeats, and the clipped rows.
  for i, repeat in @ranking.repeats {
    if not (@start <= repeat.index < @end) { continue }
    y = transform.apply(@ranking.values()[repeat.index], @low, @high)
    sums.add((y - center) / span, @ranking.rows_in_repeat(i) - 1)
  }

  sums.add((bottom - center) / span, @ranking.rows_before(@start))
  sums.add((top - center) / span, @ranking.size() - @ranking.rows_before(@end))
  sums.skew(F64(@ranking.size()))
}

inline fn Clipped.reshape(self, transform: Transform, values: [F64], edit out: [F64]) {
  require out.size == values.size

  // Each curve gets a loop of its own, which has no branch and so is vectorized.
  match transform {
    :identity => out.copy_from(values)
    :root => @reshape_each(:root, values, edit out)
    :log(shift) => @reshape_each(:log(shift), values, edit out)
    :mirrored_root => @reshape_each(:mirrored_root, values, edit out)
    :mirrored_log(shift) => @reshape_each(:mirrored_log(shift), values, edit out)
  }
}

inline fn Clipped.reshape_each(self, transform: Transform, values: [F64], edit out: [F64]) {
  require out.size == values.size

  (low, high) = (@low, @high)
  for i, x in values { out[i] = transform.apply(x, low, high) }
}

// The sums of some rows' values, their squares and their cubes.
data Powers { first: F64 = 0.0, second: F64 = 0.0, third: F64 = 0.0 }

inline fn Powers.add(edit self, y: F64, rows: Int) {
  @first += F64(rows) * y
  @second += F64(rows) * y * y
  @third += F64(rows) * y * y * y
}

fn Powers.skew(self, rows: F64) -> F64 {
  (mean, mean_square, mean_cube) = (@first / rows, @second / rows, @third / rows)
  variance = mean_square - mean * mean
  (mean_cube - 3.0 * mean * mean_square + 2.0 * mean.powi(3)) / (variance * variance.sqrt())
}
