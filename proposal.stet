// Proposes the transform that does best on a feature's quantiles. That's only the first step of the
// choice, since the quantiles can miss a few far rows.

import ./candidates { acceptable_skew, worthwhile_gain }
import ./estimate { Distances, Estimate }
import ./sample { Sample, skewness }
import ./transform { Transform }

// Returns the gentlest transform that leaves nearly the least sample skew.
pub fn propose(sample: Sample, low: F64, median: F64, high: F64) -> Transform {
  claim if Transform.identity.suits(low, high) { result.suits(low, high) }

  propose_by_estimates(sample, low, median, high)
    else propose_by_sample_skew(sample.quantiles(), low, high)
}

// Returns what `propose_by_sample_skew` would, in a small part of its time. It returns none if the
// skew can't be estimated, or may be on either side of what's acceptable.
fn propose_by_estimates(sample: Sample, low: F64, median: F64, high: F64) -> Transform? {
  // However far off an estimate is, it can't lead to a transform that overflows.
  claim if Transform.identity.suits(low, high) and result is some(chosen) {
    chosen.suits(low, high)
  }

  if sample.values.first() == sample.values.last() { return :identity }
  var distances = try Distances.of(sample, median, low, high)
  unchanged = try distances.skew()
  if unchanged.most_size() < acceptable_skew { return :identity }
  if unchanged.least_size() <= acceptable_skew { return none }

  is_mirrored = unchanged.skew < 0.0
  if is_mirrored { distances = try Distances.of(sample, median, high, low) }
  var trials = List<(Transform, Estimate)>()
  var least = F64.infinity(), most = F64.infinity()  // These bound the least skew that's left.
  for transform in candidates.all(sample.values, low, high, is_mirrored) {
    invariant if Transform.identity.suits(low, high) {
      every trial in trials { trial.0.suits(low, high) }
    }

    left = try match transform {
      :identity => some(unchanged)
      :root | :mirrored_root => distances.skew_of_roots()
      :log(shift) | :mirrored_log(shift) => distances.skew_of_logs(shift)
    }

    (least, most) = (min(least, left.least_size()), min(most, left.most_size()))
    trials.push((transform, left))

    // Each logarithm is a concave function of the one before, so by van Zwet's theorem it leaves a
    // lower skew. Once one has bent the values too far, the rest would too.
    is_log = transform is :log(_) | :mirrored_log(_)
    if is_log and left.skew < 0.0 and left.least_size() > most + worthwhile_gain { break }
  }

  // The best transform and the chosen one are both among these. The sample skew settles a close
  // call.
  trials.retain(((_, left)) => left.least_size() <= most + worthwhile_gain)
  (first, left) = trials[0]
  if left.most_size() < least + worthwhile_gain { return first }
  gentlest_good(trials.map(((transform, _)) => transform), sample.quantiles(), low, high)
}

fn propose_by_sample_skew(quantiles: [F64], low: F64, high: F64) -> Transform {
  claim if Transform.identity.suits(low, high) { result.suits(low, high) }

  skew = skewness(quantiles)
  if skew.abs() <= acceptable_skew { return :identity }

  transforms = candidates.all(quantiles, low, high, is_mirrored: skew < 0.0)
  gentlest_good(transforms.filter(transform => transform.suits(low, high)), quantiles, low, high)
}

// Returns the first transform that does nearly as well as the best.
fn gentlest_good(transforms: [Transform], quantiles: [F64], low: F64, high: F64) -> Transform {
  claim any transform in transforms { identical(result, transform) }

  skews =
    transforms.map(transform => skewness(quantiles.map(x => transform.apply(x, low, high))).abs())
  least = skews.min() else panic("the identity suits any limits")
  transforms[
    skews.find_where(left => left <= least + worthwhile_gain) else panic("the least is among them")
  ]
}
