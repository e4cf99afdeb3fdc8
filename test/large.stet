// Runs long columns through the built package, and compares every row with a model that shares no
// code with it.

import numprep { Column, Recipe, Study, Treatment }
import random

const rows = 1_000_003

// Returns the cleaned value, whether it was filled, and whether it was clipped.
fn model(treatment: Treatment, x: F64) -> (F64, Bool, Bool) {
  Treatment { fill, low, high, transform, .. } = treatment
  is_missing = x.is_nan() or x == 9999.0
  y = if is_missing { fill } else { x.clamp(low, high) }
  reshaped = match transform {
    :identity => y
    :root => (y - low).sqrt()
    :log(shift) => (y - low + shift).ln()
    :mirrored_root => -(high - y).sqrt()
    :mirrored_log(shift) => -(high - y + shift).ln()
  }

  (reshaped, is_missing, not is_missing and y != x)
}

fn check_shape(name: Str, bend: fn(F64) -> F64) {
  var rng = random.new(1)
  values = List.filled_by(rows, _ => match rng.below(200) {
    0..=9 => F64.nan()
    10..=19 => 9999.0
    20 => -9999.0  // This one is suspected, but never approved.
    21 => F64.infinity()
    else => bend(rng.normal())
  })

  var study = Study.new([Column { name, values }])
  if study.suspects().map(suspect => suspect.code) != [-9999.0, 9999.0] { panic("wrong suspects") }
  study.approve(name, 9999.0)
  recipe = Recipe.from_json(study.fit().to_json())
  treatment = recipe.features.get(name)?.treatment else panic("no treatment")
  if not "{treatment.transform}".starts_with(name) { panic("wrong transform") }

  batch = recipe.apply([Column { name, values }])
  if not batch.warnings.is_empty() { panic("the training data drifted from itself") }
  cleaned = batch.columns.get(name) else panic("no column")
  for row, x in values {
    (expected, is_filled, is_clipped) = model(treatment, x)
    if not cleaned.values[row].is_near(expected, 1e-14) { panic("wrong value") }
    if cleaned.filled.has(row) != is_filled { panic("wrong mask of filled rows") }
    if cleaned.clipped.has(row) != is_clipped { panic("wrong mask of clipped rows") }
  }
}

fn main() {
  check_shape("identity", z => z)
  check_shape("root", z => z.abs())
  check_shape("log", z => z.exp())
  check_shape("mirrored_root", z => -z.abs())
  check_shape("mirrored_log", z => -z.exp())
}
