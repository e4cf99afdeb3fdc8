// Turns a model's predictions from cleaned units back into a feature's own.

import ./mask { Mask }
import ./plain
import ./scale
import ./transform
import ./treatment { Treatment }

pub data Predictions { values: List<F64>, filled: Mask, clipped: Mask }

// Whether each row has the value and the marks for its own prediction.
pub spec fn Predictions.come_from(self, treatment: Treatment, predictions: [F64]) -> Bool {
  (least, most) = treatment.cleaned_limits()
  @values.size == @filled.size == @clipped.size == predictions.size
    and every row, p in predictions {
      identical(
        @values[row],
        turned_back(treatment, treatment.transformed_limits(), (least, most), p),
      )
        and @filled.has(row) == p.is_nan()
        and @clipped.has(row) == (p < least or p > most)
    }
}

pub fn turn_back(treatment: Treatment, predictions: [F64]) -> Predictions {
  claim result.come_from(treatment, predictions)

  ends = treatment.transformed_limits()
  (least, most) = treatment.cleaned_limits()
  Predictions {
    values: predictions.map(prediction => turned_back(treatment, ends, (least, most), prediction)),
    filled: Mask.of(predictions, prediction => prediction.is_nan()),
    clipped: Mask.of(predictions, prediction => prediction < least or prediction > most),
  }
}

// The limits are compared in cleaned units, so that rounding can't move one or mark it as clipped.
pub inline fn turned_back(
  treatment: Treatment,
  transformed_limits: (F64, F64),
  cleaned_limits: (F64, F64),
  prediction: F64,
) -> F64 {
  (low, high) = (treatment.low, treatment.high)
  if prediction.is_nan() { return treatment.fill }
  if prediction <= cleaned_limits.0 { return low }
  if prediction >= cleaned_limits.1 { return high }

  // Either step may round past a limit.
  (bottom, top) = transformed_limits
  y = treatment.scale.undo(prediction, bottom, top).clamp(bottom, top)
  treatment.transform.undo(y, low, high).clamp(low, high)
}

pub proof fn keeps_order(treatment: Treatment, a: F64, b: F64) {
  require a <= b

  spec (ends, limits) = (treatment.transformed_limits(), treatment.cleaned_limits())

  claim treatment.low
    <= turned_back(treatment, ends, limits, a)
    <= turned_back(treatment, ends, limits, b)
    <= treatment.high

  if limits.0 < a < limits.1 { inner_ones_keep_order(treatment, a, a) }
  if limits.0 < b < limits.1 { inner_ones_keep_order(treatment, b, b) }
  if limits.0 < a and b < limits.1 { inner_ones_keep_order(treatment, a, b) }
  plain.stays_between_the_limits(treatment, treatment.low)
}

proof fn inner_ones_keep_order(treatment: Treatment, a: F64, b: F64) {
  spec (ends, limits) = (treatment.transformed_limits(), treatment.cleaned_limits())

  require limits.0 < a <= b < limits.1

  claim treatment.low
    <= turned_back(treatment, ends, limits, a)
    <= turned_back(treatment, ends, limits, b)
    <= treatment.high

  (low, high, curve) = (treatment.low, treatment.high, treatment.transform)
  (bottom, top) = ends
  transform.stays_finite(curve, low, low, high)
  transform.keeps_order(curve, low, high, low, high)
  scale.undoing_keeps_order(treatment.scale, a, b, bottom, top)
  transform.undoing_keeps_order(
    curve,
    treatment.scale.undo(a, bottom, top).clamp(bottom, top),
    treatment.scale.undo(b, bottom, top).clamp(bottom, top),
    low,
    high,
  )
}
