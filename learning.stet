// Chooses a feature's fill value, clipping limits and transform.

import math
import ./candidates { acceptable_skew, worthwhile_gain }
import ./clipped { Clipped }
import ./estimate { Distances, Estimate }
import ./limits { ClipShare, are_limits, choose_limits, clips_at_most }
import ./ranking { Ranking, finite_rows, has_rank, ranks_are_counts }
import ./sample { Sample }
import ./transform { Transform }
import ./treatment { Treatment }

// A gain of under this share of the skew may just be rounding.
const skew_rounding = 1e-9

// A logarithm that's shifted by more than this many times the ordinary values' distance from its
// limit leaves them so close together that a scaling, or single precision, could merge them.
const largest_shift_ratio = 1000.0

// Whether it has the limits and the lower median of a column's finite values.
pub spec fn is_learned(treatment: Treatment, column: [F64], clip_share: ClipShare) -> Bool {
  has_rank(column, treatment.fill, (finite_rows(column) - 1) / 2)
    and are_limits(treatment.low, treatment.high, column, clip_share)
    and clips_at_most(treatment.low, treatment.high, column, clip_share)
}

// `ranking` has the training values that aren't among the codes, which `column` lists for proofs.
pub fn choose_treatment(
  ranking: Ranking,
  codes: [F64],
  clip_share: ClipShare,
  column: ProofOnly<[F64]>,
) -> Treatment {
  require ranking.size() > 0

  claim identical(result.codes, codes)
  claim if ranking.holds(column) { is_learned(result, column, clip_share) }

  (low, high) = choose_limits(ranking, clip_share, column)

  // The lower median is a value that really occurs, so a count stays whole and a flag stays 0 or 1.
  fill = ranking.at((ranking.size() - 1) / 2)
  proof if ranking.holds(column) { ranks_are_counts(ranking, column) }
  sample = Sample.of(ranking, low, high)
  proposed =
    estimate_transform(sample, fill, low, high) else choose_transform(sample.quantiles(), low, high)
  transform = settle_transform(proposed, Clipped.of(ranking, low, fill, high))
  Treatment { codes, fill, low, high, transform }
}

fn choose_transform(sample: [F64], low: F64, high: F64) -> Transform {
  claim if Transform.identity.suits(low, high) { result.suits(low, high) }

  skew = skewness(sample)
  if skew.abs() <= acceptable_skew { return :identity }

  transforms = candidates.all(sample, low, high, is_mirrored: skew < 0.0)
  gentlest_good(transforms.filter(transform => transform.suits(low, high)), sample, low, high)
}

// Returns the first transform that does nearly as well as the best.
fn gentlest_good(transforms: [Transform], sample: [F64], low: F64, high: F64) -> Transform {
  claim any transform in transforms { identical(result, transform) }

  skews =
    transforms.map(transform => skewness(sample.map(x => transform.apply(x, low, high))).abs())
  least = skews.min() else panic("the identity suits any limits")
  transforms[
    skews.find_where(left => left <= least + worthwhile_gain) else panic("the least is among them")
  ]
}

// Returns what `choose_transform` would, in a small part of its time. It returns none if the skew
// can't be estimated, or may be on either side of what's acceptable.
fn estimate_transform(sample: Sample, median: F64, low: F64, high: F64) -> Transform? {
  // However far off an estimate is, it can't lead to a transform that overflows.
  claim if Transform.identity.suits(low, high) and result is some(chosen) {
    chosen.suits(low, high)
  }

  if sample.values.first() == sample.values.last() { return :identity }
  var distances = try Distances.of(sample, median, low, high)
  unchanged = try distances.skew()
  if unchanged.most_size() < acceptable_skew { return :identity }
  if unchanged.least_size() <= acceptable_skew { return none }

  is_mirrored = unchanged.skew < 0.0
  if is_mirrored { distances = try Distances.of(sample, median, high, low) }
  var trials = List<(Transform, Estimate)>()
  var least = F64.infinity(), most = F64.infinity()  // These bound the least skew that's left.
  for transform in candidates.all(sample.values, low, high, is_mirrored) {
    invariant if Transform.identity.suits(low, high) {
      every trial in trials { trial.0.suits(low, high) }
    }

    left = try match transform {
      :identity => some(unchanged)
      :root | :mirrored_root => distances.skew_of_roots()
      :log(shift) | :mirrored_log(shift) => distances.skew_of_logs(shift)
    }

    (least, most) = (min(least, left.least_size()), min(most, left.most_size()))
    trials.push((transform, left))

    // Each logarithm is a concave function of the one before, so by van Zwet's theorem it leaves a
    // lower skew. Once one has bent the values too far, the rest would too.
    is_log = transform is :log(_) | :mirrored_log(_)
    if is_log and left.skew < 0.0 and left.least_size() > most + worthwhile_gain { break }
  }

  // The best transform and the chosen one are both among these. A close call is settled exactly.
  trials.retain(((_, left)) => left.least_size() <= most + worthwhile_gain)
  (first, left) = trials[0]
  if left.most_size() < least + worthwhile_gain { return first }
  gentlest_good(trials.map(((transform, _)) => transform), sample.quantiles(), low, high)
}

// Returns the transform that the quantiles proposed, unless the whole column shows that it's
// harmful.
fn settle_transform(proposed: Transform, clipped: Clipped) -> Transform {
  claim is_harmless(result, clipped)
  claim if proposed.suits(clipped.low, clipped.high) { result.suits(clipped.low, clipped.high) }

  if is_harmless(proposed, clipped) { proposed } else { choose_by_true_skew(clipped) }
}

// A curve has to reduce the true skew, and keep the values apart.
fn is_harmless(transform: Transform, clipped: Clipped) -> Bool {
  if transform is :identity { return true }
  clipped.skew_after(transform).abs() < (1.0 - skew_rounding) * clipped.skew_after(:identity).abs()
    and not clipped.is_merged_by(transform)
}

// Returns the first harmless transform that does nearly as well as the best, going by every row.
// The distance between the limits has to be finite, as it is if any curve suits them.
fn choose_by_true_skew(clipped: Clipped) -> Transform {
  claim is_harmless(result, clipped)
  claim if Transform.identity.suits(clipped.low, clipped.high) {
    result.suits(clipped.low, clipped.high)
  }

  (low, high, skew) = (clipped.low, clipped.high, clipped.skew_after(:identity))
  if skew.abs() <= acceptable_skew { return :identity }

  is_mirrored = skew < 0.0
  to_median = if is_mirrored { high - clipped.median } else { clipped.median - low }
  largest_shift = largest_shift_ratio * (to_median + clipped.ordinary_spread())
  gentle = candidates.gentle(is_mirrored).filter(curve => curve.suits(low, high))
  logs = candidates.logarithms(clipped.values(), low, high, is_mirrored).filter(curve => {
    curve.suits(low, high)
      and curve is :log(shift) | :mirrored_log(shift)
      and shift <= largest_shift
  })

  // Trying a curve takes a pass over the values, so the logarithms are searched. Each leaves less
  // of the tail than the one before, so the best is beside the first that bends too far.
  turn = logs.partition_point(curve => skew.sign() * clipped.skew_after(curve) > 0.0)
  finalists = gentle + logs[max(turn - 1, 0)..].first_items(2)
  least = finalists.map(curve => clipped.skew_after(curve).abs()).min() else panic("no identity")
  enough = least + worthwhile_gain

  start = logs[..turn].partition_point(curve => clipped.skew_after(curve).abs() > enough)
  end = turn + logs[turn..].partition_point(curve => clipped.skew_after(curve).abs() <= enough)
  good = gentle.filter(curve => clipped.skew_after(curve).abs() <= enough) + logs[start..end]
  good.first_where(curve => is_harmless(curve, clipped)) else :identity
}

// Returns the third standardized moment of sorted, finite values, or 0 if they're all the same.
fn skewness(sorted: [F64]) -> F64 {
  require sorted.size > 0

  (first, last) = (sorted[0], sorted[sorted.size - 1])
  if first == last { return 0.0 }

  // Scaling keeps the cubes from overflowing or vanishing, and doesn't change the skew.
  scale = max(first.abs(), last.abs())
  scaled = sorted.map(x => x / scale - first / scale)
  count = F64(scaled.size)
  mean = math.sum(scaled) / count
  variance = math.sum_of(scaled, x => (x - mean).powi(2)) / count
  math.sum_of(scaled, x => (x - mean).powi(3)) / count / (variance * variance.sqrt())
}
