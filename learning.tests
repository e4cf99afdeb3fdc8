import ./sample { skewness }
import ./tests/helpers/columns { shaped }

fn learned(values: [F64], clip_share: ClipShare = 0.01) -> Treatment {
  choose_treatment(Ranking.from_sorted(values.sorted()), [], clip_share, proof_only(values))
}

fn skew_left(values: [F64]) -> F64 {
  Treatment { low, high, transform, .. } = learned(values)
  skewness(values.sorted().map(x => transform.apply(x.clamp(low, high), low, high))).abs()
}

test "the fill value is the lower median, and the limits cut off the given share" {
  values = List.filled_by(200, i => F64(i + 1))
  expect learned(values)
    == Treatment { codes: [], fill: 100.0, low: 3.0, high: 198.0, transform: :identity }
  expect learned(values, 0.0).low == 1.0 and learned(values, 0.0).high == 200.0
}

test "a flag for a rare event is neither clipped away nor bent" {
  values = List.filled(997, 0.0) + [1.0, 1.0, 1.0]
  expect learned(values)
    == Treatment { codes: [], fill: 0.0, low: 0.0, high: 1.0, transform: :identity }
}

test "limits that a large share would make meet are the minimum and the maximum" {
  treatment = learned([1.0, 2.0, 5.0, 5.0, 5.0, 5.0, 8.0, 9.0], 0.25)
  expect (treatment.low, treatment.high) == (1.0, 9.0)
}

test "the transform fits the direction and length of the tail" {
  expect learned(shaped(3, 5000, z => z)).transform is :identity
  expect learned(shaped(3, 5000, z => z.abs())).transform is :root
  expect learned(shaped(3, 5000, z => -z.abs())).transform is :mirrored_root
  expect learned(shaped(3, 5000, z => z.exp())).transform is :log(_)
  expect learned(shaped(3, 5000, z => 100.0 - z.exp())).transform is :mirrored_log(_)
}

test "little skew is left, whatever the units" {
  unit = each(1e-200, -1.0, 1.0, 1e200)
  spread = each(0.5, 1.0, 4.0)
  expect skew_left(shaped(3, 5000, z => unit * ((spread * z).exp() - 7.0))) < 0.25
}

test "counts that are mostly zero aren't turned into a flag" {
  treatment = learned(shaped(3, 5000, z => (z - 0.5).exp().floor()))
  expect treatment.transform is not :log(_) or (treatment.transform is :log(shift) and shift >= 0.5)
}

test "the most extreme floats can be learned from" {
  edges = [F64.min_value(), -5e-324, 0.0, 5e-324, 1.0, 1.0.nextafter(2.0), F64.max_value()]
  for common in edges {
    for rare in edges {
      for other in edges {
        expect learned([common, common, common, common, rare, other]).fill == common
      }
    }
  }
}

test "no more than the share is clipped, and skew never grows" (
  values: List<F64>,
  share: ClipShare,
) {
  sorted = (values.filter(x => x.is_finite()) + [1.0]).sorted()
  Treatment { low, high, transform, .. } = learned(sorted, share)
  expect F64(sorted.count(x => x < low)) <= share * F64(sorted.size)
  expect F64(sorted.count(x => x > high)) <= share * F64(sorted.size)

  clipped = sorted.map(x => x.clamp(low, high))
  expect skewness(clipped.map(x => transform.apply(x, low, high))).abs() <= skewness(clipped).abs()
}
