// What a recipe does to one feature.

import ./scale { Scale }
import ./transform { Transform }

// A NaN, or a value that equals one of the codes, is missing and becomes `fill`. Any other value is
// clipped to between `low` and `high`. The transform and then the scale come last, so the codes,
// the fill value and the limits are in the feature's own units.
pub data Treatment {
  codes: List<F64>,
  fill: F64,
  low: F64,
  high: F64,
  transform: Transform,
  scale: Scale = :unscaled,
}
  where transform.suits(low, high), "the limits must be in order, finite, and fit the transform",
    low <= fill <= high, "the fill value must be between the limits"

// Returns what the transform makes of the low limit and of the high one.
pub inline fn Treatment.transformed_limits(self) -> (F64, F64) {
  (@transform.apply(@low, @low, @high), @transform.apply(@high, @low, @high))
}

// Returns what the low limit and the high one are cleaned to.
pub fn Treatment.cleaned_limits(self) -> (F64, F64) {
  (bottom, top) = @transformed_limits()
  (@scale.apply(bottom, bottom, top), @scale.apply(top, bottom, top))
}
