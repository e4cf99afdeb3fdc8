// The plain version, which says what happens to one value. The vector code is checked against it,
// so the two must not be merged.

import ./drift { Cuts, Tally, cut_count }
import ./mask { Mask }
import ./scale
import ./transform
import ./treatment { Treatment }

pub fn is_filled(treatment: Treatment, x: F64) -> Bool {
  claim result == (x.is_nan() or treatment.codes.has(x))

  x.is_nan() or treatment.codes.any(code => x == code)
}

pub fn is_clipped(treatment: Treatment, x: F64) -> Bool {
  claim result == not (is_filled(treatment, x) or treatment.low <= x <= treatment.high)

  // No row is in both masks.
  claim not (result and is_filled(treatment, x))

  not is_filled(treatment, x) and (x < treatment.low or x > treatment.high)
}

// Returns x after it's filled or clipped, but before it's transformed.
pub fn repaired(treatment: Treatment, x: F64) -> F64 {
  claim treatment.low <= result <= treatment.high

  // No change goes unmarked, and a value that's marked as clipped did change.
  claim if result != x { is_filled(treatment, x) or is_clipped(treatment, x) }
  claim if is_clipped(treatment, x) { result != x }

  // A missing value gets the fill value, a clipped one gets the nearer limit, and the rest are
  // kept.
  claim if is_filled(treatment, x) { identical(result, treatment.fill) }
  claim if is_clipped(treatment, x) {
    identical(result, if x < treatment.low { treatment.low } else { treatment.high })
  }

  claim is_filled(treatment, x) or is_clipped(treatment, x) or identical(result, x)

  if is_filled(treatment, x) { return treatment.fill }
  if x < treatment.low { return treatment.low }
  if x > treatment.high { return treatment.high }
  x
}

pub fn cleaned(treatment: Treatment, x: F64) -> F64 {
  (low, high, curve) = (treatment.low, treatment.high, treatment.transform)
  y = curve.apply(repaired(treatment, x), low, high)
  if treatment.scale is :unscaled { return y }
  treatment.scale.apply(y, curve.apply(low, low, high), curve.apply(high, low, high))
}

// Whether these are the plain version's values and masks for a whole column, bit for bit.
pub spec fn is_cleaning(
  treatment: Treatment,
  values: [F64],
  out: [F64],
  filled: Mask,
  clipped: Mask,
) -> Bool {
  out.size == values.size
    and has_cleaned(treatment, values, out, values.size)
    and filled.size == values.size
    and clipped.size == values.size
    and has_marked(treatment, values, filled.words, clipped.words)
}

// Whether `out` starts with the first `count` cleaned values.
pub spec fn has_cleaned(treatment: Treatment, values: [F64], out: [F64], count: Int) -> Bool {
  count <= values.size
    and count <= out.size
    and every row in 0..count { identical(out[row], cleaned(treatment, values[row])) }
}

// Whether each bit of these words is right. Those past the last row have to be 0.
pub spec fn has_marked(treatment: Treatment, values: [F64], filled: [u64], clipped: [u64]) -> Bool {
  filled.size == clipped.size and every word in 0..filled.size {
    every k in 0..64 {
      has_bit(filled[word], k)
          == (word * 64 + k < values.size and is_filled(treatment, values[word * 64 + k]))
        and has_bit(clipped[word], k)
          == (word * 64 + k < values.size and is_clipped(treatment, values[word * 64 + k]))
    }
  }
}

// Whether these are the true counts of a column, on which its drift is judged.
pub spec fn is_tally(treatment: Treatment, cuts: Cuts, values: [F64], tally: Tally) -> Bool {
  tally.rows == values.size
    and tally.filled == count_filled(treatment, values)
    and tally.clipped == count_clipped(treatment, values)
    and every i in 0..cut_count { tally.below[i] == count_below(treatment, cuts[i], values) }
}

pub spec fn tally(treatment: Treatment, cuts: Cuts, values: [F64]) -> Tally {
  require values.size <= 1 << 56

  claim is_tally(treatment, cuts, values, result)
  claim every other: Tally {
    if is_tally(treatment, cuts, values, other) { other == result }
  }

  proof counts_fit_a_tally(treatment, cuts, values)

  Tally {
    rows: values.size,
    filled: count_filled(treatment, values),
    clipped: count_clipped(treatment, values),
    below: [
      count_below(treatment, cuts[0], values),
      count_below(treatment, cuts[1], values),
      count_below(treatment, cuts[2], values),
      count_below(treatment, cuts[3], values),
      count_below(treatment, cuts[4], values),
    ],
  }
}

pub spec fn count_filled(treatment: Treatment, values: [F64]) -> Int {
  values.count(x => is_filled(treatment, x))
}

pub spec fn count_clipped(treatment: Treatment, values: [F64]) -> Int {
  values.count(x => is_clipped(treatment, x))
}

pub spec fn count_below(treatment: Treatment, cut: F64, values: [F64]) -> Int {
  values.count(x => x < cut and not is_filled(treatment, x))
}

pub proof fn counts_fit_a_tally(treatment: Treatment, cuts: Cuts, values: [F64]) {
  spec present = values.size - count_filled(treatment, values)

  claim count_clipped(treatment, values) <= present
  claim every i in 0..cut_count { count_below(treatment, cuts[i], values) <= present }
}

pub proof fn valid_values_keep_order(treatment: Treatment, a: F64, b: F64) {
  require not is_filled(treatment, a), not is_filled(treatment, b), a <= b

  claim cleaned(treatment, a) <= cleaned(treatment, b)

  (smaller, larger) = (repaired(treatment, a), repaired(treatment, b))
  repaired_values_keep_order(treatment, smaller, larger)
}

pub proof fn every_value_comes_out_finite(treatment: Treatment, x: F64) {
  claim cleaned(treatment, x).is_finite()

  repaired_values_keep_order(treatment, repaired(treatment, x), repaired(treatment, x))
}

pub proof fn stays_between_the_limits(treatment: Treatment, x: F64) {
  spec (least, most) = (treatment.cleaned_limits().0, treatment.cleaned_limits().1)

  claim least <= cleaned(treatment, x) <= most
  claim if not is_filled(treatment, x) and x <= treatment.low { cleaned(treatment, x) == least }
  claim if not is_filled(treatment, x) and x >= treatment.high { cleaned(treatment, x) == most }

  (low, kept, high) = (treatment.low, repaired(treatment, x), treatment.high)
  repaired_values_keep_order(treatment, low, kept)
  repaired_values_keep_order(treatment, kept, high)
  if kept <= low { repaired_values_keep_order(treatment, kept, low) }
  if kept >= high { repaired_values_keep_order(treatment, high, kept) }
}

// Returns a value that's between the limits, after it's transformed and scaled.
pub spec fn reshaped(treatment: Treatment, x: F64) -> F64 {
  (bottom, top) = treatment.transformed_limits()
  treatment.scale.apply(treatment.transform.apply(x, treatment.low, treatment.high), bottom, top)
}

pub proof fn repaired_values_keep_order(treatment: Treatment, a: F64, b: F64) {
  require treatment.low <= a <= b <= treatment.high

  claim reshaped(treatment, a) <= reshaped(treatment, b) and reshaped(treatment, a).is_finite()

  (low, high, curve) = (treatment.low, treatment.high, treatment.transform)
  (bottom, top) = treatment.transformed_limits()

  // The transformed limits are finite, and the two values are in order between them.
  transform.stays_finite(curve, low, low, high)
  transform.stays_finite(curve, high, low, high)

  // The scale needs all four in order once they're transformed: low, a, b and high.
  transform.keeps_order(curve, low, a, low, high)
  transform.keeps_order(curve, a, b, low, high)
  transform.keeps_order(curve, b, high, low, high)
  scale.keeps_order(
    treatment.scale,
    curve.apply(a, low, high),
    curve.apply(b, low, high),
    bottom,
    top,
  )
}
