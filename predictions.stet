// Turns a model's predictions from cleaned units back into a feature's own.

import ./mask { Mask }
import ./treatment { Treatment }

pub data Predictions { values: List<F64>, filled: Mask, clipped: Mask }

pub fn turn_back(treatment: Treatment, predictions: [F64]) -> Predictions {
  ends = treatment.transformed_limits()
  (least, most) = treatment.cleaned_limits()
  Predictions {
    values: predictions.map(prediction => turned_back(treatment, ends, (least, most), prediction)),
    filled: Mask.of(predictions, prediction => prediction.is_nan()),
    clipped: Mask.of(predictions, prediction => prediction < least or prediction > most),
  }
}

// The limits are compared in cleaned units, so that rounding can't move one or mark it as clipped.
inline fn turned_back(
  treatment: Treatment,
  transformed_limits: (F64, F64),
  cleaned_limits: (F64, F64),
  prediction: F64,
) -> F64 {
  (low, high) = (treatment.low, treatment.high)
  if prediction.is_nan() { return treatment.fill }
  if prediction <= cleaned_limits.0 { return low }
  if prediction >= cleaned_limits.1 { return high }

  // Either step may round past a limit.
  (bottom, top) = transformed_limits
  y = treatment.scale.undo(prediction, bottom, top).clamp(bottom, top)
  treatment.transform.undo(y, low, high).clamp(low, high)
}
