import numprep { Column, Measure, Warning }
import random
import ./helpers/columns { once_each, pile, shaped }
import ./helpers/one_column { study_of }

fn warnings(
  training: [F64],
  values: [F64],
  tolerance: F64 = 0.2,
  codes: [F64] = [999.0],
) -> List<Warning> {
  study_of(training, codes).fit().apply([Column { name: "x", values }], tolerance).warnings
}

fn usual() -> List<F64> { shaped(1, 2000, z => z) }

test "more of the same data gives no warning, in a batch of any size" {
  for seed in 2..12 {
    expect warnings(usual(), shaped(seed, [0, 1, 2, 10, 100, 2000][seed % 6], z => z)) == []
  }
}

test "the training data itself gives no warning" (values: List<F64>) {
  training = values + values + values + [1.0]
  expect warnings(training, training, 0.0) == []
}

test "more missing values are reported, and nothing else" {
  batch = shaped(2, 800, z => z) + pile(200, each(F64.nan(), 999.0))
  expect warnings(usual(), batch).map(warning => "{warning}")
    == ["x: 20.0% of values are missing, against 0.0% in training"]
}

test "a new code shows up as clipping" {
  expect warnings(usual(), shaped(2, 1900, z => z) + pile(100, -99.0))
      .map(warning => warning.measure)
    == [:clipped]
}

test "a shift or a narrowing is reported, even if it stays within the limits" {
  (center, spread) = each((0.5, 1.0), (-0.5, 1.0), (0.0, 0.5))
  batch = shaped(2, 500, z => (center + spread * z).clamp(-2.0, 2.0))
  expect warnings(usual(), batch).count(warning => warning.measure is :below(_)) == 1
}

test "a flag's rate is watched, however lopsided it was" {
  zeros = each(20, 500, 980)
  found = warnings(pile(zeros, 0.0) + pile(1000 - zeros, 1.0), pile(250, 0.0) + pile(750, 1.0))
  expect found == [
    Warning {
      feature: "x",
      measure: :below(1.0),
      training_share: F64(zeros) / 1000.0,
      new_share: 0.25,
    },
  ]
}

test "a slight change is reported only if the tolerance is lowered" {
  (training, batch) = (pile(5000, 0.0) + pile(5000, 1.0), pile(5500, 0.0) + pile(4500, 1.0))
  expect warnings(training, batch) == [] and warnings(training, batch, 0.05).size == 1
}

test "five cuts miss a mostly zero feature's amounts changing within its limits" {
  zeros = pile(9100, 0.0)
  expect warnings(zeros + once_each(100, 999), zeros + pile(900, 100.0), 0.0, codes: []) == []
}

test "five cuts miss a feature's zeros becoming another small number" {
  amounts = once_each(100, 3099)
  expect warnings(pile(7000, 0.0) + amounts, pile(7000, 50.0) + amounts, 0.0, codes: []) == []
}

test "a column that has gone missing gives just that warning" {
  expect warnings(usual(), pile(5000, F64.nan())).map(warning => warning.measure) == [:filled]
}

test "a warning says which share moved" {
  (measure, words) =
    each((Measure.filled, "missing"), (:clipped, "clipped"), (:below(2.5), "below 2.5"))
  warning = Warning { feature: "x", measure, training_share: 0.02, new_share: 0.5 }
  expect "{warning}" == "x: 50.0% of values are {words}, against 2.0% in training"
}

test "a warning about a rare thing shows that its share moved" {
  batch = pile(30, F64.nan()) + pile(99_970, 1.0)
  expect warnings(pile(100_000, 1.0), batch, 0.02).map(warning => "{warning}")
    == ["x: 0.03% of values are missing, against 0.00% in training"]
}

test "a warning's text shows which way its share moved, and about how far" (seed: u32) {
  var rng = random.new(seed)
  rows = 1 + rng.below(1 << rng.below(40))
  before = [0, rng.below(rows), rows - 1][rng.below(3)]
  after = min(before + 1 + rng.below(1 << rng.below(20)), rows)
  var shares = [F64(after) / F64(rows), F64(before) / F64(rows)]
  if rng.chance(0.5) { shares.reverse() }
  warning = Warning {
    feature: "x",
    measure: :filled,
    new_share: shares[0],
    training_share: shares[1],
  }

  text = "{warning}"
  shown = text.words().filter_map(word => word.strip_suffix("%")?.to_float())
  expect shown.size == 2 and shown[0] != shown[1]
  expect (shown[0] < shown[1]) == (shares[0] < shares[1])
  for i in 0..2 { expect (shown[i] - 100.0 * shares[i]).abs() < 0.0501 }
}
