// A feature's limits, mainly where one value is more than half of the usable values.

import numprep { Column, Study, Treatment }
import random
import ./helpers/columns { once_each, pile }
import ./helpers/one_column { study_of }

// Returns the low limit, the fill value and the high limit.
fn learned(study: Study) -> (F64, F64, F64) {
  Treatment { low, fill, high, .. } = study.fit().features["x"].treatment
  (low, fill, high)
}

test "a mostly zero feature keeps its amounts" {
  study = study_of(pile(9899, 0.0) + once_each(1, 101))
  expect learned(study) == (0.0, 0.0, 100.0)

  var out = [0.0; 5]
  report =
    study.fit().apply_into(Column { name: "x", values: [0.0, 1.0, 50.0, 100.0, 101.0] }, edit out)
  expect report.clipped.rows() == [4]
  expect out[0] < out[1] < out[2] < out[3]
}

test "the common value needn't be zero or at an end, and the two zeros are one value" {
  zeros = pile(4700, 0.0) + pile(4700, -0.0)
  expect learned(study_of(zeros + once_each(1, 300) + once_each(-300, -1))) == (-294.0, 0.0, 294.0)
  expect learned(study_of(pile(900, 1000.0) + once_each(1, 100))) == (2.0, 1000.0, 1000.0)
}

test "half isn't more than half" {
  expect learned(study_of(pile(500, 0.0) + once_each(1, 500))) == (0.0, 0.0, 490.0)
  expect learned(study_of(pile(501, 0.0) + once_each(1, 499))) == (0.0, 0.0, 495.0)
}

test "NaNs and approved codes don't count toward the half" {
  var study = study_of(pile(700, 999.0) + pile(50, F64.nan()) + pile(200, 0.0) + once_each(1, 100))
  study.approve("x", 999.0)
  expect learned(study) == (0.0, 0.0, 99.0)
}

test "a rare flag keeps both of its values, and a constant is both of its limits" {
  expect learned(study_of(pile(995, 0.0) + pile(5, 1.0))) == (0.0, 0.0, 1.0)
  expect learned(study_of(pile(10, 7.0))) == (7.0, 7.0, 7.0)
}

test "a share that's a little under its decimal clips one row fewer" {
  (clip_share, low, high) = each((0.25, 25.0, 74.0), (0.29, 28.0, 71.0))
  plan = study_of(once_each(0, 99)).fit(clip_share).features["x"].treatment
  expect (plan.low, plan.high) == (low, high)
}

// This looks only at what comes out, and knows nothing of how the limits are found.
test "however common one value is, the other values stay apart, but for their share" (seed: u32) {
  var rng = random.new(seed)
  (count, clip_share) = (1 + rng.below(200), [0.0, 0.01, 0.1, 0.49][rng.below(4)])
  amounts = List.filled_by(count, i => F64(i + 1).powi(1 + Int(seed % 3)))
  common = [0.0, 1e7, amounts[rng.below(count)] + 0.5][rng.below(3)]
  values = amounts + pile(count + 1 + rng.below(1 << rng.below(14)), common)

  var out = List.filled(count + 1, 0.0)
  report = study_of(values)
    .fit(clip_share)
    .apply_into(Column { name: "x", values: values[..count + 1] }, edit out)
  expect not report.clipped.has(count)
  expect F64(count - Set.of(out[..count].map(x => x.bits())).size) <= 2.0 * clip_share * F64(count)
}
