// The evenly spaced quantiles on which a feature's transforms are first compared. Their skew is the
// *sample skew*. It can be far from the *true skew*, which is that of every row (clipped.stet).

import math
import ./ranking { Ranking }

// There are 4,096 quantiles, however long the column is. A shorter one is taken whole.
const sample_bits = 12
const sample_size = 1 << sample_bits

// The values are clipped, and in order. Each stands for as many quantiles as its weight.
pub data Sample { values: List<F64>, weights: List<F32> }

pub simd fn Sample.of(ranking: Ranking, low: F64, high: F64) -> Sample {
  require ranking.size() > 0

  (different, size) = (ranking.values(), ranking.size())
  spread = max(size, sample_size)
  var values = List.filled(min(different.size, sample_size), 0.0)
  var weights = List.filled(values.size, F32(1))

  // Each pass takes the quantiles among some single values, and then those in the repeat after
  // them.
  var taken = 0, quantile = 0
  for i in 0..=ranking.repeats.size {
    repeat = ranking.repeats.get(i)
    if repeat is some(next) and next.end() <= rank_of(quantile, spread) { continue }
    extra = ranking.extra_before(i)
    singles_end = if repeat is some(next) { next.index + extra } else { size }
    if rank_of(quantile, spread) < singles_end {
      count = quantiles_below(singles_end, spread) - quantile
      pick(different, quantile, spread, extra, edit values[taken..taken + count])
      (taken, quantile) = (taken + count, quantile + count)
    }

    if repeat is some(next) and rank_of(quantile, spread) < next.end() {
      past = quantiles_below(next.end(), spread)
      (values[taken], weights[taken]) = (different[next.index], F32(past - quantile))
      (taken, quantile) = (taken + 1, past)
    }
  }

  values.truncate(taken)
  weights.truncate(taken)
  (start, end) = (values.partition_point(x => x < low), values.partition_point(x => x <= high))
  values[..start].fill(low)
  values[end..].fill(high)
  Sample { values, weights }
}

// Copies the quantiles from `first` on, which are all among single values.
inline fn pick(different: [F64], first: Int, spread: Size, extra: Size, edit out: [F64]) {
  var scaled_rank = (2 * first + 1) * spread
  for edit x in out {
    x = different[(scaled_rank >> (sample_bits + 1)) - extra]
    scaled_rank += 2 * spread
  }
}

inline fn rank_of(quantile: Int, spread: Int) -> Int {
  (2 * quantile + 1) * spread / (2 * sample_size)
}

inline fn quantiles_below(rank: Int, spread: Int) -> Int {
  (rank * 2 * sample_size).ceil_div(spread) / 2
}

// Returns a value for each quantile.
pub fn Sample.quantiles(self) -> List<F64> {
  var quantiles = List<F64>()
  for i, x in @values {
    quantiles.grow_by(F64(@weights[i]).to_int() else panic("a weight is a count"), x)
  }

  quantiles
}

// Returns the third standardized moment of sorted, finite values, or 0 if they're all the same.
pub fn skewness(sorted: [F64]) -> F64 {
  require sorted.size > 0

  (first, last) = (sorted[0], sorted[sorted.size - 1])
  if first == last { return 0.0 }

  // Scaling keeps the cubes from overflowing or vanishing, and doesn't change the skew.
  scale = max(first.abs(), last.abs())
  scaled = sorted.map(x => x / scale - first / scale)
  count = F64(scaled.size)
  mean = math.sum(scaled) / count
  variance = math.sum_of(scaled, x => (x - mean).powi(2)) / count
  math.sum_of(scaled, x => (x - mean).powi(3)) / count / (variance * variance.sqrt())
}

test "the quantiles are evenly spaced, whichever values repeat" {
  rows = each(1, 100, 4096, 4097, 9000)
  scale = each(0.01, 30.0, 1e6)
  sorted = List.filled_by(rows, i => (scale * F64(i).sqrt()).floor())
  count = min(rows, sample_size)
  expect Sample.of(Ranking.of(sorted), 0.0, 80.0 * scale).quantiles()
    == List.filled_by(count, i => min(sorted[(2 * i + 1) * rows / (2 * count)], 80.0 * scale))
}

test "skewness is right at any scale" {
  for scale in [1e-300, 1.0, 1e300] {
    expect skewness([0.0, 0.0, 0.0, 0.0, scale]).is_near(1.5, 1e-12)
    expect skewness([-scale, 0.0, scale]).is_near(0.0, 1e-12)
  }
}
