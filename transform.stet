// The curves that reduce a feature's skew. Each is applied to values that are already clipped.

import ./exponential
import ./logarithm

// The smaller the shift, the more a logarithm bends.
pub type Shift = F64 where F64.smallest_normal() <= it <= F64.max_value()

// `root` and `log` pull in a long tail of high values, and their mirrors one of low values.
pub type Transform = identity | root | log(Shift) | mirrored_root | mirrored_log(Shift)

// Reshapes x, which is between the clipping limits low and high.
pub inline fn Transform.apply(self, x: F64, low: F64, high: F64) -> F64 {
  match self {
    :identity => x
    :root => (x - low).sqrt()
    :log(shift) => logarithm.ln(x - low + shift)
    :mirrored_root => -(high - x).sqrt()
    :mirrored_log(shift) => -logarithm.ln(high - x + shift)
  }
}

// Returns the x that `apply` takes to y, which is between the transformed limits. Rounding may take
// it a little past a limit.
pub fn Transform.undo(self, y: F64, low: F64, high: F64) -> F64 {
  match self {
    :identity => y
    :root => low + y * y
    :log(shift) => low + (exponential.exp(y) - shift)
    :mirrored_root => high - y * y
    :mirrored_log(shift) => high - (exponential.exp(-y) - shift)
  }
}

// Whether these limits are finite and in order, and nothing between them overflows this transform.
pub fn Transform.suits(self, low: F64, high: F64) -> Bool {
  low.is_finite() and high.is_finite() and low <= high and match self {
    :identity => true
    :root | :mirrored_root => (high - low).is_finite()
    :log(shift) | :mirrored_log(shift) => (high - low + shift).is_finite()
  }
}

pub proof fn keeps_order(transform: Transform, a: F64, b: F64, low: F64, high: F64) {
  require transform.suits(low, high), low <= a <= b <= high

  claim transform.apply(a, low, high) <= transform.apply(b, low, high)

  distances_keep_order(a, b, low, high)
  match transform {
    :identity => {}
    :root => roots_keep_order(a - low, b - low)
    :log(shift) => logs_keep_order(a - low, b - low, shift)
    :mirrored_root => roots_keep_order(high - b, high - a)
    :mirrored_log(shift) => logs_keep_order(high - b, high - a, shift)
  }
}

pub proof fn stays_finite(transform: Transform, x: F64, low: F64, high: F64) {
  require transform.suits(low, high), low <= x <= high

  claim transform.apply(x, low, high).is_finite()

  // Both logarithms are finite whatever they're given. The roots rely on `suits`.
  if transform is :log(shift) { logarithm.ln_is_finite(x - low + shift) }
  if transform is :mirrored_log(shift) { logarithm.ln_is_finite(high - x + shift) }
}

pub proof fn undoing_keeps_order(transform: Transform, a: F64, b: F64, low: F64, high: F64) {
  require transform.suits(low, high)
  require transform.apply(low, low, high) <= a <= b <= transform.apply(high, low, high)

  claim transform.undo(a, low, high) <= transform.undo(b, low, high)

  // Both values are finite, since the transformed limits are.
  stays_finite(transform, low, low, high)
  stays_finite(transform, high, low, high)
  match transform {
    :identity => {}
    :root => {
      squares_keep_order(a, b)
      offsets_keep_order(low, a * a, b * b)
    }
    :log(shift) => {
      exponential.exp_keeps_order(a, b)
      offsets_keep_order(shift, exponential.exp(a), exponential.exp(b))
      offsets_keep_order(low, exponential.exp(a) - shift, exponential.exp(b) - shift)
    }
    :mirrored_root => {
      squares_keep_order(a, b)
      offsets_keep_order(high, b * b, a * a)
    }
    :mirrored_log(shift) => {
      // The order flips twice: here, and when the distance is taken from `high`.
      exponential.exp_keeps_order(-b, -a)
      offsets_keep_order(shift, exponential.exp(-b), exponential.exp(-a))
      offsets_keep_order(high, exponential.exp(-b) - shift, exponential.exp(-a) - shift)
    }
  }
}

proof fn squares_keep_order(a: F64, b: F64) {
  require a.is_finite(), b.is_finite(), a <= b

  claim if a >= 0.0 { a * a <= b * b }
  claim if b <= 0.0 { b * b <= a * a }

  prove if a >= 0.0 { a * a <= a * b <= b * b }
  prove if b <= 0.0 { b * b <= a * b <= a * a }
}

proof fn offsets_keep_order(limit: F64, a: F64, b: F64) {
  require limit.is_finite(), a <= b

  claim limit + a <= limit + b and limit - b <= limit - a and a - limit <= b - limit
}

proof fn roots_keep_order(a: F64, b: F64) {
  require 0.0 <= a <= b

  claim a.sqrt() <= b.sqrt() and -b.sqrt() <= -a.sqrt()
}

proof fn logs_keep_order(a: F64, b: F64, shift: Shift) {
  require 0.0 <= a <= b

  claim logarithm.ln(a + shift) <= logarithm.ln(b + shift)

  logarithm.ln_keeps_order(a + shift, b + shift)
}

proof fn distances_keep_order(a: F64, b: F64, low: F64, high: F64) {
  require low.is_finite(), high.is_finite(), low <= a <= b <= high

  claim 0.0 <= a - low <= b - low
  claim 0.0 <= high - b <= high - a
}
