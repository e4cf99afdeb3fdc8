import random

fn learned(values: [F64], clip_share: ClipShare = 0.01) -> Treatment {
  choose_treatment(Ranking.from_sorted(values.sorted()), [], clip_share, proof_only(values))
}

// Returns normal noise that has been bent by a function.
fn shaped(bend: fn(F64) -> F64) -> List<F64> {
  var rng = random.new(3)
  List.filled_by(5000, _ => bend(rng.normal()))
}

fn skew_left(values: [F64]) -> F64 {
  Treatment { low, high, transform, .. } = learned(values)
  skewness(values.sorted().map(x => transform.apply(x.clamp(low, high), low, high))).abs()
}

test "skewness is right at any scale" {
  for scale in [1e-300, 1.0, 1e300] {
    expect skewness([0.0, 0.0, 0.0, 0.0, scale]).is_near(1.5, 1e-12)
    expect skewness([-scale, 0.0, scale]).is_near(0.0, 1e-12)
  }
}

test "the fill value is the lower median, and the limits cut off the given share" {
  values = List.filled_by(200, i => F64(i + 1))
  expect learned(values)
    == Treatment { codes: [], fill: 100.0, low: 3.0, high: 198.0, transform: :identity }
  expect learned(values, 0.0).low == 1.0 and learned(values, 0.0).high == 200.0
}

test "a flag for a rare event is neither clipped away nor bent" {
  values = List.filled(997, 0.0) + [1.0, 1.0, 1.0]
  expect learned(values)
    == Treatment { codes: [], fill: 0.0, low: 0.0, high: 1.0, transform: :identity }
}

test "limits that a large share would make meet are the minimum and the maximum" {
  treatment = learned([1.0, 2.0, 5.0, 5.0, 5.0, 5.0, 8.0, 9.0], 0.25)
  expect (treatment.low, treatment.high) == (1.0, 9.0)
}

test "the transform fits the direction and length of the tail" {
  expect learned(shaped(z => z)).transform is :identity
  expect learned(shaped(z => z.abs())).transform is :root
  expect learned(shaped(z => -z.abs())).transform is :mirrored_root
  expect learned(shaped(z => z.exp())).transform is :log(_)
  expect learned(shaped(z => 100.0 - z.exp())).transform is :mirrored_log(_)
}

test "little skew is left, whatever the units" {
  unit = each(1e-200, -1.0, 1.0, 1e200)
  spread = each(0.5, 1.0, 4.0)
  expect skew_left(shaped(z => unit * ((spread * z).exp() - 7.0))) < 0.25
}

test "counts that are mostly zero aren't turned into a flag" {
  treatment = learned(shaped(z => (z - 0.5).exp().floor()))
  expect treatment.transform is not :log(_) or (treatment.transform is :log(shift) and shift >= 0.5)
}

test "the most extreme floats can be learned from" {
  edges = [F64.min_value(), -5e-324, 0.0, 5e-324, 1.0, 1.0.nextafter(2.0), F64.max_value()]
  for common in edges {
    for rare in edges {
      for other in edges {
        expect learned([common, common, common, common, rare, other]).fill == common
      }
    }
  }
}

test "no more than the share is clipped, and skew never grows" (
  values: List<F64>,
  share: ClipShare,
) {
  sorted = (values.filter(x => x.is_finite()) + [1.0]).sorted()
  Treatment { low, high, transform, .. } = learned(sorted, share)
  expect F64(sorted.count(x => x < low)) <= share * F64(sorted.size)
  expect F64(sorted.count(x => x > high)) <= share * F64(sorted.size)

  clipped = sorted.map(x => x.clamp(low, high))
  expect skewness(clipped.map(x => transform.apply(x, low, high))).abs() <= skewness(clipped).abs()
}

test "each estimate of a skew is within its bound of the exact one" (seed: u32) {
  var rng = random.new(seed)
  (spread, step) = (8.0 * rng.float().powi(2), [1e-9, 0.1, 1.0][rng.below(3)])
  (unit, offset) = (10.0.powi(rng.between(-150, 150)), 10.0.powi(rng.below(14)) - 1.0)
  ranking = Ranking.of(List.filled_by(1 + rng.below(1 << rng.below(14)), _ => {
    unit * (offset + ((spread * rng.normal()).exp() / step).round() * step)
  }))

  (low, high) = choose_limits(ranking, [0.0, 0.01][rng.below(2)], proof_only([]))
  sample = Sample.of(ranking, low, high)
  is_mirrored = rng.chance(0.3)
  (from, to) = if is_mirrored { (high, low) } else { (low, high) }
  distances = Distances.of(sample, ranking.at((ranking.size() - 1) / 2), from, to) else return
  for transform in candidates.all(sample.values, low, high, is_mirrored) {
    estimate = match transform {
      :identity => distances.skew()
      :root | :mirrored_root => distances.skew_of_roots()
      :log(shift) | :mirrored_log(shift) => distances.skew_of_logs(shift)
    }

    Estimate { skew, error } = estimate else continue
    exact = skewness(sample.quantiles().map(x => transform.apply(x, low, high)))
    expect (exact - if is_mirrored { -skew } else { skew }).abs() <= error
  }
}

// Single precision can barely tell these values apart, so only the error bound keeps them safe.
test "an estimate of values that hardly vary is within its bound, or isn't made" {
  var made = 0
  for step in 0..400 {
    width = 0.4 * 0.97.powi(step)
    values = [0.0, 0.3, 0.45, 0.6, 0.7, 1.0].map(x => 0.6 + width * x)
    sample = Sample { values, weights: List.filled(6, F32(1)) }
    distances = Distances.of(sample, values[2], 0.0, 1.0) else panic("the span is 1")
    for (transform, estimate) in [
      (Transform.identity, distances.skew()),
      (Transform.root, distances.skew_of_roots()),
      (Transform.log(1.0), distances.skew_of_logs(1.0)),
    ] {
      Estimate { skew, error } = estimate else continue
      expect (skewness(values.map(x => transform.apply(x, 0.0, 1.0))) - skew).abs() <= error
      expect error < 0.1 * (1.0 + skew.abs())
      made += 1
    }
  }

  expect made > 500
}

test "no estimate is made about a center that's far from the values" {
  sample = Sample { values: [0.9, 0.901, 0.905], weights: [F32(1), F32(1), F32(1)] }
  for (center, is_made) in [(0.901, true), (0.0, false)] {
    expect (Distances.of(sample, center, 0.0, 1.0)?.skew() is not none) == is_made
  }
}

test "a close call is left to the exact skew, and a clear one isn't" {
  // A flag's skew is 0.5 when 37.873% of it is set.
  for (ones, is_clear) in [(1400, true), (1551, false), (1700, true)] {
    sample = Sample { values: [0.0, 1.0], weights: [F32(4096 - ones), F32(ones)] }
    expect (estimate_transform(sample, 0.0, 0.0, 1.0) is not none) == is_clear
  }
}

test "the estimates choose as the exact skews do, on each side of a change of mind" {
  var rng = random.new(7)
  noise = List.filled_by(60, _ => rng.normal())
  sign = each(1.0, -1.0)
  var previous = Transform.identity, changes = 0
  for step in 1..=1000 {
    sorted = noise.map(z => sign * (z * F64(step) / 1500.0).exp()).sorted()
    (low, high) = (sorted[0], sorted[59])
    exact = choose_transform(sorted, low, high)
    expect learned(sorted).transform == exact
    changes += Int(
      (exact is :identity) != (previous is :identity)
        or (exact is :root | :mirrored_root) != (previous is :root | :mirrored_root)
    )
    previous = exact
  }

  expect changes > 0
}
