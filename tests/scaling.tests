import numprep { Cleaned, Column, Recipe, Scaling, Study }

pub fn fitted(values: [F64], scaling: Scaling, codes: [F64] = []) -> Recipe {
  var study = Study.new([Column { name: "x", values }])
  for code in codes { study.approve("x", code) }
  study.fit(scaling: scaling)
}

// Cleans a column by both calls, which have to agree.
pub fn clean(recipe: Recipe, values: [F64]) -> Cleaned {
  column = Column { name: "x", values }
  var out = List.filled(values.size, F64.nan())
  report = recipe.apply_into(column, edit out)
  batch = recipe.apply([column])
  expect batch.columns["x"]
    == Cleaned { values: out, filled: report.filled, clipped: report.clipped }
  batch.columns["x"]
}

pub fn are_near(found: [F64], wanted: [F64]) -> Bool {
  found.size == wanted.size and every i in 0..found.size { found[i].is_near(wanted[i], 1e-9) }
}

pub const extreme_pairs: List<[F64; 2]> = [
  [-1e308, 1e308],
  [1e-320, 3e-320],
  [1.0, 1.0000000000000002],
  [F64.min_value(), F64.max_value()],
  [0.0, 5e-324],
  [F64.max_value().nextafter(0.0), F64.max_value()],
]

test "scaling comes after filling and clipping" {
  (scaling, wanted) =
    each((Scaling.range, [0.0, 0.5, 5.0 / 6.0, 1.0, 0.5]), (:unscaled, [1.0, 4.0, 6.0, 7.0, 4.0]))

  recipe = fitted([1.0, 2.0, 3.0, 4.0, 5.0, 6.0, 7.0], scaling)
  cleaned = clean(recipe, [1.0, 4.0, 6.0, 100.0, F64.nan()])
  expect are_near(cleaned.values, wanted)
  expect cleaned.clipped.rows() == [3] and cleaned.filled.rows() == [4]
}

test "there's no scaling unless one is chosen" {
  values = [1.0, 2.0, 3.0, 4.0, 5.0, 6.0, 7.0]
  expect Study.new([Column { name: "x", values }]).fit() == fitted(values, :unscaled)
}

test "two values are scaled exactly, however large, small or close together" {
  pair = each(extreme_pairs)
  expect clean(fitted(pair, :range), pair).values == [0.0, 1.0]
}

test "a feature whose limits are equal comes out as 0" {
  expect clean(fitted([7.0; 10], :range), [7.0, 100.0, F64.nan()]).values == [0.0; 3]
}

test "range takes the limits to exactly 0 and 1" (seen: List<F64>) {
  recipe = fitted(seen + [1.0, 2.0], :range)
  plan = recipe.features["x"].treatment
  expect clean(recipe, [plan.low, plan.high]).values == [0.0, 1.0]
}

test "no scaling reverses two values, or gives a NaN or an infinity" (
  seen: List<F64>,
  values: List<F64>,
  scaling: Scaling,
) {
  rising = (seen + values).filter(x => not x.is_nan()).sorted()
  cleaned = clean(fitted(seen + [1.0], scaling), rising).values
  expect cleaned.is_sorted() and cleaned.all(x => x.is_finite())
}

test "what's learned, marked and warned of is the same under every scaling" (
  seen: List<F64>,
  values: List<F64>,
  scaling: Scaling,
) {
  training = seen + [1.0, 999.0] + [2.0; 60]
  (before, after) = (fitted(training, :unscaled, [999.0]), fitted(training, scaling, [999.0]))
  var feature = copy after.features["x"]
  feature.treatment.scale = :unscaled
  expect feature == before.features["x"]

  batch = values + [999.0; 60]
  column = Column { name: "x", values: batch }
  var out = List.filled(batch.size, 0.0)
  report = before.apply_into(column, edit out)
  expect after.apply_into(column, edit out) == report
}
