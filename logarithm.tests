import random

fn is_accurate(x: F64) -> Bool { (ln(x) - x.ln()).abs() <= 1e-15 * max(1.0, x.ln().abs()) }

test "it agrees with the standard logarithm at every size" {
  var rng = random.new(1)
  for power in -1022..=1023 { expect is_accurate((1.0 + rng.float()).ldexp(power)) }
  for _ in 0..20_000 { expect is_accurate(0.25 + 4.0 * rng.float()) }
  expect [F64.smallest_normal(), 0.5, 1.0, 2.0, F64.max_value()].all(is_accurate)
}

test "it keeps the order of the floats around each power of two" {
  for power in -1021..=1023 {
    x = 1.0.ldexp(power)
    expect ln(x.nextafter(0.0)) <= ln(x) <= ln(x.nextafter(F64.infinity()))
  }
}
