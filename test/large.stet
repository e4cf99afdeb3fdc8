// Runs long columns through the built package, and compares every row with a model that shares no
// code with it.

import math
import numprep { Column, Feature, Recipe, Scaling, Study, Treatment }
import random

const rows = 1_000_003

// Returns the cleaned value, whether it was filled, and whether it was clipped.
fn model(treatment: Treatment, x: F64) -> (F64, Bool, Bool) {
  Treatment { fill, low, high, transform, .. } = treatment
  is_missing = x.is_nan() or x == 9999.0
  y = if is_missing { fill } else { x.clamp(low, high) }
  reshaped = match transform {
    :identity => y
    :root => (y - low).sqrt()
    :log(shift) => (y - low + shift).ln()
    :mirrored_root => -(high - y).sqrt()
    :mirrored_log(shift) => -(high - y + shift).ln()
  }

  (reshaped, is_missing, not is_missing and y != x)
}

fn check_learned(values: [F64], feature: Feature) {
  Treatment { fill, low, high, .. } = feature.treatment
  present = values.filter(x => not x.is_nan() and x != 9999.0)
  sorted = present.filter(x => x.is_finite()).sorted()
  (last, tail) = (sorted.size - 1, sorted.size / 100)
  if (fill, low, high) != (sorted[last / 2], sorted[tail], sorted[last - tail]) {
    panic("wrong fill value or limits")
  }

  tally = feature.baseline.tally
  if tally.filled != rows - present.size
      or tally.clipped != present.count(x => x < low or x > high) {
    panic("wrong count of training rows")
  }

  for i, cut in feature.baseline.cuts {
    if tally.below[i] != present.count(x => x < cut) { panic("wrong count below a cut") }
  }
}

fn check_shape(name: Str, bend: fn(F64) -> F64) {
  var rng = random.new(1)
  values = List.filled_by(rows, _ => match rng.below(200) {
    0..=9 => F64.nan()
    10..=19 => 9999.0
    20 => -9999.0  // This one is suspected, but never approved.
    21 => F64.infinity()
    else => bend(rng.normal())
  })

  var study = Study.new([Column { name, values }])
  if study.suspects().map(suspect => suspect.code) != [-9999.0, 9999.0] { panic("wrong suspects") }
  study.approve(name, 9999.0)
  recipe = Recipe.from_json(study.fit().to_json())
  treatment = recipe.features.get(name)?.treatment else panic("no treatment")
  if not "{treatment.transform}".starts_with(name) { panic("wrong transform") }

  check_learned(values, recipe.features[name])

  batch = recipe.apply([Column { name, values }])
  if not batch.warnings.is_empty() { panic("the training data drifted from itself") }
  cleaned = batch.columns.get(name) else panic("no column")
  var out = List.filled(rows, 0.0)
  report = recipe.apply_into(Column { name, values }, edit out)
  if out != cleaned.values or (report.filled, report.clipped) != (cleaned.filled, cleaned.clipped) {
    panic("apply_into differs from apply")
  }

  for row, x in values {
    (expected, is_filled, is_clipped) = model(treatment, x)
    if not cleaned.values[row].is_near(expected, 1e-14) { panic("wrong value") }
    if cleaned.filled.has(row) != is_filled { panic("wrong mask of filled rows") }
    if cleaned.clipped.has(row) != is_clipped { panic("wrong mask of clipped rows") }
  }

  for scaling in Scaling.all { check_scaled(study, Column { name, values }, scaling) }
}

fn mean_and_deviation(values: [F64]) -> (F64, F64) {
  mean = math.exact_sum(values) / F64(values.size)
  (mean, (math.exact_sum(values.map(y => (y - mean).powi(2))) / F64(values.size)).sqrt())
}

fn check_scaled(study: Study, column: Column, scaling: Scaling) {
  recipe = Recipe.from_json(study.fit(scaling: scaling).to_json())
  treatment = recipe.features[column.name].treatment
  (low, high) = (treatment.low, treatment.high)
  reshaped = column.values.map(x => model(treatment, x).0)
  (zero, unit) = match scaling {
    :unscaled => (0.0, 1.0)
    :standard => mean_and_deviation(reshaped)
    :range => (model(treatment, low).0, model(treatment, high).0 - model(treatment, low).0)
  }

  scaled = recipe.apply([column]).columns[column.name].values
  back = recipe.turn_back(column.name, scaled)
  if back.filled.count() + back.clipped.count() > 0 { panic("a cleaned value came back marked") }
  for row, x in column.values {
    if not scaled[row].is_near((reshaped[row] - zero) / unit, 1e-9) { panic("wrong scaled value") }
    repaired = if model(treatment, x).1 { treatment.fill } else { x.clamp(low, high) }
    if not back.values[row].is_near(repaired, (high - low) * 1e-9) {
      panic("wrong value came back")
    }
  }
}

// Nearly all the rows are close to 0.7, so the deviation is a tiny part of the range.
fn check_small_deviation() {
  var values = List.filled_by(rows, row => 0.7 + F64(row) * 3e-16)
  (values[0], values[1]) = (0.0, 1.0)
  columns = [Column { name: "x", values }]
  scores = Study.new(columns).fit(0.0, :standard).apply(columns).columns["x"].values
  (mean, deviation) = mean_and_deviation(scores)
  if not (mean.is_near(0.0, 1e-9) and deviation.is_near(1.0, 1e-9)) { panic("not standardized") }
}

// One row in 50 has an amount, and those are 1 to 20,001.
fn check_mostly_zero() {
  values = List.filled_by(rows, row => if row % 50 == 0 { F64(row / 50 + 1) } else { 0.0 })
  columns = [Column { name: "claims", values }]
  batch = Study.new(columns).fit().apply(columns)
  if not batch.warnings.is_empty() { panic("the training data drifted from itself") }
  cleaned = batch.columns["claims"]
  if cleaned.clipped.count() != 200 { panic("wrong share of the amounts clipped") }
  if Set.of(cleaned.values.map(x => x.bits())).size != 1 + 20_001 - 200 {
    panic("amounts were lost")
  }
}

// The quantiles show a high tail and miss the one far row, which isn't clipped.
fn check_far_row() {
  var values = List.filled_by(rows, row => F64(row).powi(2))
  values[0] = F64.min_value()
  columns = [Column { name: "x", values }]
  cleaned = Study.new(columns).fit(0.0).apply(columns).columns["x"].values
  for row in 1..rows {
    if cleaned[row - 1] >= cleaned[row] { panic("a far row merged the other values") }
  }

  // One far row among n gives the most skew that there can be, which is about the root of n.
  (mean, deviation) = mean_and_deviation(cleaned)
  skew = math.exact_sum(cleaned.map(y => ((y - mean) / deviation).powi(3))) / F64(rows)
  if skew.abs() >= 0.99 * F64(rows).sqrt() { panic("the far row wasn't pulled in") }
}

fn main() {
  check_far_row()
  check_mostly_zero()
  check_small_deviation()
  check_shape("identity", z => z)
  check_shape("root", z => z.abs())
  check_shape("log", z => z.exp())

  // These are counted, not sorted.
  check_shape("log", z => (3.0 + z).exp().ceil().clamp(1.0, 400.0))
  check_shape("mirrored_root", z => -z.abs())
  check_shape("mirrored_log", z => -z.exp())
}
