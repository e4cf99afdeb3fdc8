// An exponential that never puts two numbers out of order, which an ordinary one doesn't promise.
// It undoes logarithm.stet, and is likewise made of steps that each keep their order.

const log2_e = 1.4426950408889634

// Returns e to the power of a y that isn't a NaN, with an error under 1e-12 of the result. Like the
// logarithm, it covers the finite floats from F64.smallest_normal() up, and it stops at their ends.
pub fn exp(y: F64) -> F64 { power_of_two((y * log2_e).clamp(-1022.0, 1024.0)) }

fn power_of_two(t: F64) -> F64 {
  require -1022.0 <= t <= 1024.0

  whole = min(t.floor(), 1023.0)
  doubled(series(t - whole), whole.to_int() else panic("an exponent fits an Int"))
}

// Doubles x some times, by adding to its exponent.
fn doubled(x: F64, times: Int) -> F64 {
  require 1.0 <= x <= 2.0, -1022 <= times <= 1023

  F64.from_bits(u64(Int(x.bits()) + times * (1 << 52)))
}

// A Chebyshev fit of 2^f, for f from 0 to 1. Every coefficient has to be positive, so that each
// step grows with f. It has to start at 1 and not pass 2, so that one power of two leads into the
// next.
fn series(f: F64) -> F64 {
  f
    .mul_add(1.3944814054456362e-7, 1.2470552471213341e-6)
    .mul_add(f, 1.53300280992272e-5)
    .mul_add(f, 0.00015398907118669198)
    .mul_add(f, 0.0013333719681531927)
    .mul_add(f, 0.009618125947856488)
    .mul_add(f, 0.0555041089737291)
    .mul_add(f, 0.2402265069474943)
    .mul_add(f, 0.693147180560017)
    .mul_add(f, 1.0)
}
