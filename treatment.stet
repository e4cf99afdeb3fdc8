// What a recipe does to one feature.

import ./transform { Transform }

// A NaN, or a value that equals one of the codes, is missing and becomes `fill`. Any other value is
// clipped to between `low` and `high`. The transform comes last, so all of these numbers are in the
// feature's own units.
pub data Treatment { codes: List<F64>, fill: F64, low: F64, high: F64, transform: Transform }
  where transform.suits(low, high), "the limits must be in order, finite, and fit the transform",
    low <= fill <= high, "the fill value must be between the limits"
