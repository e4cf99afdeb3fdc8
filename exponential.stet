// An exponential that never puts two numbers out of order, which an ordinary one doesn't promise.
// It undoes logarithm.stet, and is likewise made of steps that each keep their order.

const log2_e = 1.4426950408889634

// Returns e to the power of y, with an error under 1e-12 of the result. Like the
// logarithm, it covers the finite floats from F64.smallest_normal() up, and it stops at their ends.
pub fn exp(y: F64) -> F64 {
  claim never panics

  t = y * log2_e
  if t.is_nan() { t } else { power_of_two(t.clamp(-1022.0, 1024.0)) }
}

fn power_of_two(t: F64) -> F64 {
  require -1022.0 <= t <= 1024.0

  claim never panics

  proof series_rises(t - F64(whole_part(t)), t - F64(whole_part(t)))
  doubled(series(t - F64(whole_part(t))), whole_part(t))
}

// The largest exponent is 1023, so 1024 is split into that and 1.
fn whole_part(t: F64) -> Int {
  claim -1022 <= result <= 1023
  claim if -1022.0 <= t <= 1024.0 { 0.0 <= t - F64(result) <= 1.0 }

  whole = t.floor().to_int_clamped(-1022, 1023)
  proof if -1022.0 <= t <= 1024.0 {
    prove F64(whole) == min(t.floor(), 1023.0)
    fraction_fits(t)
  }

  whole
}

// Doubles x some times, by adding to its exponent.
fn doubled(x: F64, times: Int) -> F64 {
  require 1.0 <= x <= 2.0, -1022 <= times <= 1023

  F64.from_bits(u64(Int(x.bits()) + times * (1 << 52)))
}

// A Chebyshev fit of 2^f, for f from 0 to 1. Every coefficient has to be positive, so that each
// step grows with f. It has to start at 1 and not pass 2, so that one power of two leads into the
// next.
fn series(f: F64) -> F64 {
  f
    .mul_add(1.3944814054456362e-7, 1.2470552471213341e-6)
    .mul_add(f, 1.53300280992272e-5)
    .mul_add(f, 0.00015398907118669198)
    .mul_add(f, 0.0013333719681531927)
    .mul_add(f, 0.009618125947856488)
    .mul_add(f, 0.0555041089737291)
    .mul_add(f, 0.2402265069474943)
    .mul_add(f, 0.693147180560017)
    .mul_add(f, 1.0)
}

pub proof fn exp_keeps_order(a: F64, b: F64) {
  require a <= b

  claim 0.0 <= exp(a) <= exp(b)

  prove a * log2_e <= b * log2_e

  powers_rise((a * log2_e).clamp(-1022.0, 1024.0), (b * log2_e).clamp(-1022.0, 1024.0))
}

proof fn powers_rise(a: F64, b: F64) {
  require -1022.0 <= a <= b <= 1024.0

  claim 0.0 <= power_of_two(a) <= power_of_two(b)

  // Either b has the larger whole part, or they share one and b's fraction is no smaller.
  (whole_a, whole_b) = (whole_part(a), whole_part(b))
  (part_a, part_b) = (a - F64(whole_a), b - F64(whole_b))
  prove whole_a <= whole_b
  series_rises(part_a, part_a)
  series_rises(part_b, part_b)
  if whole_a == whole_b { series_rises(part_a, part_b) }
  doubling_keeps_order(series(part_a), whole_a, series(part_b), whole_b)
}

proof fn fraction_fits(t: F64) {
  require -1022.0 <= t <= 1024.0

  claim 0.0 <= t - min(t.floor(), 1023.0) <= 1.0
}

proof fn series_rises(a: F64, b: F64) {
  require 0.0 <= a <= b <= 1.0

  claim 1.0 <= series(a) <= series(b) <= 2.0
}

proof fn doubling_keeps_order(a: F64, times_a: Int, b: F64, times_b: Int) {
  require 1.0 <= a <= 2.0, 1.0 <= b <= 2.0, -1022 <= times_a <= times_b <= 1023
  require times_a < times_b or a <= b

  claim 0.0 <= doubled(a, times_a) <= doubled(b, times_b)
}
