// The transforms that a feature may get, and what it takes to prefer a stronger one.

import ./estimate { widest_span }
import ./transform { Shift, Transform }

// By the usual rule of thumb, data with no more skew than this is roughly symmetric.
pub const acceptable_skew = 0.5

// A gentler transform is preferred, unless a stronger one leaves this much less skew.
pub const worthwhile_gain = 0.1

// Lists the transforms to try on some clipped values, with the gentlest first.
pub fn all(sorted: [F64], low: F64, high: F64, is_mirrored: Bool) -> List<Transform> {
  claim if is_safe_span(low, high) {
    every transform in result { transform.suits(low, high) }
  }

  gentle(is_mirrored) + logarithms(sorted, low, high, is_mirrored)
}

// Lists the transforms that are gentler than any logarithm.
pub fn gentle(is_mirrored: Bool) -> List<Transform> {
  [:identity, if is_mirrored { :mirrored_root } else { :root }]
}

// Lists the logarithms to try on some clipped values. Each has half the shift of the one before, so
// it's stronger.
pub fn logarithms(sorted: [F64], low: F64, high: F64, is_mirrored: Bool) -> List<Transform> {
  claim if is_safe_span(low, high) {
    every transform in result { transform.suits(low, high) }
  }

  // A shift far below the first step from the limit would only split the values that are on the
  // limit from the rest, and turn a feature with many zeros into a flag.
  first_step = if is_mirrored {
    high - (sorted.last_where(x => x < high) else return [])
  } else {
    (sorted.first_where(x => x > low) else return []) - low
  }

  var found = List<Transform>(), next = high - low
  while next >= first_step / 2.0 and Shift.of(next) is some(shift) {
    invariant if is_safe_span(low, high) {
      next <= widest_span and every transform in found { transform.suits(low, high) }
    }

    proof if is_safe_span(low, high) { small_shifts_are_safe(high - low, next) }
    found.push(if is_mirrored { :mirrored_log(shift) } else { :log(shift) })
    next /= 2.0
  }

  found
}

// Whether these limits are close enough for an estimate, and so for every candidate to suit them.
pub spec fn is_safe_span(low: F64, high: F64) -> Bool {
  Transform.identity.suits(low, high) and (high - low).abs() <= widest_span
}

proof fn small_shifts_are_safe(span: F64, shift: F64) {
  require 0.0 <= span <= widest_span, 0.0 <= shift <= widest_span

  claim shift / 2.0 <= widest_span
  claim (span + shift).is_finite()

  prove shift / 2.0 <= widest_span / 2.0
  prove 0.0 <= span + shift <= widest_span + shift <= widest_span + widest_span
}
