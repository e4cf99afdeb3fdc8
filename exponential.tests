import random

test "it agrees with the standard exponential at every size" {
  var rng = random.new(1)
  for whole in -708..=708 {
    for _ in 0..10 {
      y = F64(whole) + rng.float()
      expect (exp(y) / y.exp()).is_near(1.0, 1e-12)
    }
  }

  expect exp(0.0) == 1.0 and (exp(709.78) / 709.78.exp()).is_near(1.0, 1e-12)
  expect exp(-F64.infinity()) == F64.smallest_normal()
  expect (exp(F64.infinity()) / F64.max_value()).is_near(1.0, 1e-12)
}

test "it keeps the order of the floats around each power of two" {
  for power in -1021..=1023 {
    t = F64(power)
    expect power_of_two(t.nextafter(-2000.0))
      <= power_of_two(t)
      <= power_of_two(t.nextafter(2000.0))
  }
}
