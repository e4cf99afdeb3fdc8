// Compares the package's answers with what they should be.

import numprep { Matrix, MatrixF32, Problem }
import ../plain_learning
import ./one_column { study_of }

pub fn are_near(found: [F64], wanted: [F64]) -> Bool {
  found.size == wanted.size and every i in 0..found.size { found[i].is_near(wanted[i], 1e-9) }
}

// Answers are compared as text, which tells 0.0 from -0.0.
pub fn expect_plain_answers(values: [F64], codes: [F64], clip_share: F64) {
  var study = study_of(values), approved = List<F64>()
  for code in [F64.nan()] + codes {
    study.approve("x", code)
    if not code.is_nan() { approved.push_unique(code) }
    expect "{study.suspects()}"
      == "{plain_learning.suspects("x", plain_learning.usable(values, approved))}"
  }

  if plain_learning.fit(values, approved, clip_share) is some(feature) {
    expect "{study.fit(clip_share).features["x"]}" == "{feature}"
    expect some(study.fit(clip_share, :standard, indicators: true).features["x"])
      == plain_learning.fit(values, approved, clip_share, :standard, indicators: true)
  } else {
    expect study.fit(clip_share) fails Problem.no_values("x")
  }
}

// Rounds in double precision, to a whole number of single precision's steps at that size.
fn nearest_single(x: F64) -> F64 {
  largest = F64(F32.max_value())
  if x.abs() > largest { return largest.copysign(x) }
  step = max(x.frexp().1 - 24, -149)
  x.ldexp(-step).round_half_even().ldexp(step)
}

pub fn expect_rounded(single: MatrixF32, ordinary: Matrix) {
  expect single.rows == ordinary.rows and single.names == ordinary.names
  expect single.masks == ordinary.masks and single.masks.keys() == ordinary.masks.keys()
  expect single.warnings == ordinary.warnings and single.values.size == ordinary.values.size
  for at, x in ordinary.values {
    expect F64(single.values[at]).bits() == nearest_single(x).bits()
  }
}
