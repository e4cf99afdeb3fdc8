import random
import ./learning { choose_treatment }
import ./limits { choose_limits }
import ./ranking { Ranking }

test "each estimate is within its bound of the sample skew" (seed: u32) {
  var rng = random.new(seed)
  (spread, step) = (8.0 * rng.float().powi(2), [1e-9, 0.1, 1.0][rng.below(3)])
  (unit, offset) = (10.0.powi(rng.between(-150, 150)), 10.0.powi(rng.below(14)) - 1.0)
  ranking = Ranking.of(List.filled_by(1 + rng.below(1 << rng.below(14)), _ => {
    unit * (offset + ((spread * rng.normal()).exp() / step).round() * step)
  }))

  (low, high) = choose_limits(ranking, [0.0, 0.01][rng.below(2)], proof_only([]))
  sample = Sample.of(ranking, low, high)
  is_mirrored = rng.chance(0.3)
  (from, to) = if is_mirrored { (high, low) } else { (low, high) }
  distances = Distances.of(sample, ranking.at((ranking.size() - 1) / 2), from, to) else return
  for transform in candidates.all(sample.values, low, high, is_mirrored) {
    estimate = match transform {
      :identity => distances.skew()
      :root | :mirrored_root => distances.skew_of_roots()
      :log(shift) | :mirrored_log(shift) => distances.skew_of_logs(shift)
    }

    Estimate { skew, error } = estimate else continue
    sample_skew = skewness(sample.quantiles().map(x => transform.apply(x, low, high)))
    expect (sample_skew - if is_mirrored { -skew } else { skew }).abs() <= error
  }
}

// Single precision can barely tell these values apart, so only the error bound keeps them safe.
test "an estimate of values that hardly vary is within its bound, or isn't made" {
  var made = 0
  for step in 0..400 {
    width = 0.4 * 0.97.powi(step)
    values = [0.0, 0.3, 0.45, 0.6, 0.7, 1.0].map(x => 0.6 + width * x)
    sample = Sample { values, weights: List.filled(6, F32(1)) }
    distances = Distances.of(sample, values[2], 0.0, 1.0) else panic("the span is 1")
    for (transform, estimate) in [
      (Transform.identity, distances.skew()),
      (Transform.root, distances.skew_of_roots()),
      (Transform.log(1.0), distances.skew_of_logs(1.0)),
    ] {
      Estimate { skew, error } = estimate else continue
      expect (skewness(values.map(x => transform.apply(x, 0.0, 1.0))) - skew).abs() <= error
      expect error < 0.1 * (1.0 + skew.abs())
      made += 1
    }
  }

  expect made > 500
}

test "no estimate is made about a center that's far from the values" {
  sample = Sample { values: [0.9, 0.901, 0.905], weights: [F32(1), F32(1), F32(1)] }
  for (center, is_made) in [(0.901, true), (0.0, false)] {
    expect (Distances.of(sample, center, 0.0, 1.0)?.skew() is not none) == is_made
  }
}

test "a close call is left to the sample skew, and a clear one isn't" {
  // A flag's skew is 0.5 when 37.873% of it is set.
  for (ones, is_clear) in [(1400, true), (1551, false), (1700, true)] {
    sample = Sample { values: [0.0, 1.0], weights: [F32(4096 - ones), F32(ones)] }
    expect (propose_by_estimates(sample, 0.0, 0.0, 1.0) is not none) == is_clear
  }
}

test "the estimates choose as the sample skews do, on each side of a change of mind" {
  var rng = random.new(7)
  noise = List.filled_by(60, _ => rng.normal())
  sign = each(1.0, -1.0)
  var previous = Transform.identity, changes = 0
  for step in 1..=1000 {
    sorted = noise.map(z => sign * (z * F64(step) / 1500.0).exp()).sorted()
    (low, high) = (sorted[0], sorted[59])
    wanted = propose_by_sample_skew(sorted, low, high)
    learned = choose_treatment(Ranking.of(sorted), [], 0.01, proof_only(sorted))
    expect learned.transform == wanted
    changes += Int(
      (wanted is :identity) != (previous is :identity)
        or (wanted is :root | :mirrored_root) != (previous is :root | :mirrored_root)
    )
    previous = wanted
  }

  expect changes > 0
}
