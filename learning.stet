// Chooses a feature's fill value, clipping limits and transform.

import math
import ./ranking { Ranking }
import ./transform { Shift, Transform }
import ./treatment { Treatment }

// The largest share of the training values that may be clipped at each end.
pub type ClipShare = F64 where 0.0 <= it < 0.5

// By the usual rule of thumb, data with no more skew than this is roughly symmetric.
const acceptable_skew = 0.5

// A gentler transform is preferred, unless a stronger one leaves this much less skew.
const worthwhile_gain = 0.1

// Transforms are compared on this many evenly spaced quantiles, however long the column is.
const sample_size = 4096

// `ranking` has the training values that aren't among the codes.
pub fn choose_treatment(ranking: Ranking, codes: [F64], clip_share: ClipShare) -> Treatment {
  require ranking.size() > 0

  claim identical(result.codes, codes)

  (low, high) = choose_limits(ranking, clip_share)
  count = min(ranking.size(), sample_size)
  sample = List.filled_by(
    count,
    i => ranking.at((2 * i + 1) * ranking.size() / (2 * count)).clamp(low, high),
  )

  // The lower median is a value that really occurs, so a count stays whole and a flag stays 0 or 1.
  fill = ranking.at((ranking.size() - 1) / 2)
  Treatment { codes, fill, low, high, transform: choose_transform(sample, low, high) }
}

fn choose_limits(ranking: Ranking, clip_share: ClipShare) -> (F64, F64) {
  require ranking.size() > 0

  last = ranking.size() - 1
  tail =
    (clip_share * F64(ranking.size())).floor().to_int() else panic("a share of a size fits an Int")
  (low, high) = (ranking.at(tail), ranking.at(last - tail))

  // Equal limits would erase a feature that seldom varies, such as a flag for a rare event.
  if low < high { (low, high) } else { (ranking.at(0), ranking.at(last)) }
}

fn choose_transform(sample: [F64], low: F64, high: F64) -> Transform {
  skew = skewness(sample)
  if skew.abs() <= acceptable_skew { return :identity }

  trials = candidates(sample, low, high, is_mirrored: skew < 0.0)
    .filter(transform => transform.suits(low, high))
    .map(transform => (transform, skewness(sample.map(x => transform.apply(x, low, high))).abs()))

  var least = skew.abs()
  for (_, left) in trials { least = min(least, left) }
  for (transform, left) in trials {
    if left <= least + worthwhile_gain { return transform }
  }

  panic("the transform that leaves the least skew is among the trials")
}

// Lists the transforms to try, with the simplest and gentlest first.
fn candidates(sample: [F64], low: F64, high: F64, is_mirrored: Bool) -> List<Transform> {
  var found: List<Transform> = [:identity, if is_mirrored { :mirrored_root } else { :root }]

  // A shift far below the first step from the limit would only split the values that are on the
  // limit from the rest, and turn a feature with many zeros into a flag.
  distances = sample.map(x => if is_mirrored { high - x } else { x - low })
  first_step = distances.filter(distance => distance > 0.0).min() else return found
  var next = high - low
  while next >= first_step / 2.0 and Shift.of(next) is some(shift) {
    found.push(if is_mirrored { :mirrored_log(shift) } else { :log(shift) })
    next /= 2.0
  }

  found
}

// Returns the third standardized moment of sorted, finite values, or 0 if they're all the same.
fn skewness(sorted: [F64]) -> F64 {
  require sorted.size > 0

  (first, last) = (sorted[0], sorted[sorted.size - 1])
  if first == last { return 0.0 }

  // Scaling keeps the cubes from overflowing or vanishing, and doesn't change the skew.
  scale = max(first.abs(), last.abs())
  scaled = sorted.map(x => x / scale - first / scale)
  count = F64(scaled.size)
  mean = math.sum(scaled) / count
  variance = math.sum_of(scaled, x => (x - mean).powi(2)) / count
  math.sum_of(scaled, x => (x - mean).powi(3)) / count / (variance * variance.sqrt())
}
