fn outcome(x: F64) -> (F64, Bool, Bool) {
  treatment = Treatment { codes: [999.0, 3.0], fill: 5.0, low: 1.0, high: 17.0, transform: :root }
  (cleaned(treatment, x), is_filled(treatment, x), is_clipped(treatment, x))
}

test "a value is filled or clipped, and then transformed" {
  expect outcome(10.0) == (3.0, false, false)
  expect outcome(1.0) == (0.0, false, false)
  expect outcome(17.0) == (4.0, false, false)
  expect outcome(0.5) == (0.0, false, true)
  expect outcome(998.0) == (4.0, false, true)
  expect outcome(F64.infinity()) == (4.0, false, true)
  expect outcome(999.0) == (2.0, true, false)
  expect outcome(3.0) == (2.0, true, false)
  expect outcome(F64.nan()) == (2.0, true, false)
}
