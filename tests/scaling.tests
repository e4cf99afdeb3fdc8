import math
import numprep { Column, Scaling }
import random
import ./helpers/columns { any_column, extreme_pairs, shape_count, squares }
import ./helpers/comparisons { are_near }
import ./helpers/one_column { clean, fitted, study_of }

test "scaling comes after filling and clipping" {
  (scaling, wanted) = each(
    (Scaling.standard, [-1.5, 0.0, 1.0, 1.5, 0.0]),
    (:range, [0.0, 0.5, 5.0 / 6.0, 1.0, 0.5]),
    (:unscaled, [1.0, 4.0, 6.0, 7.0, 4.0]),
  )

  recipe = fitted([1.0, 2.0, 3.0, 4.0, 5.0, 6.0, 7.0], scaling)
  cleaned = clean(recipe, [1.0, 4.0, 6.0, 100.0, F64.nan()])
  expect are_near(cleaned.values, wanted)
  expect cleaned.clipped.rows() == [3] and cleaned.filled.rows() == [4]
}

test "there's no scaling unless one is chosen" {
  values = [1.0, 2.0, 3.0, 4.0, 5.0, 6.0, 7.0]
  expect study_of(values).fit() == fitted(values, :unscaled)
}

test "two values are scaled exactly, however large, small or close together" {
  pair = each(extreme_pairs)
  expect clean(fitted(pair, :range), pair).values == [0.0, 1.0]
  expect clean(fitted(pair, :standard), pair).values == [-1.0, 1.0]
}

test "a feature whose limits are equal comes out as 0" {
  scaling = each(Scaling.standard, :range)
  expect clean(fitted([7.0; 10], scaling), [7.0, 100.0, F64.nan()]).values == [0.0; 3]
}

test "range takes the limits to exactly 0 and 1" (seen: List<F64>) {
  recipe = fitted(seen + [1.0, 2.0], :range)
  plan = recipe.features["x"].treatment
  expect clean(recipe, [plan.low, plan.high]).values == [0.0, 1.0]
}

test "no scaling reverses two values, or gives a NaN or an infinity" (
  seen: List<F64>,
  values: List<F64>,
  scaling: Scaling,
) {
  rising = (seen + values).filter(x => not x.is_nan()).sorted()
  cleaned = clean(fitted(seen + [1.0], scaling), rising).values
  expect cleaned.is_sorted() and cleaned.all(x => x.is_finite())
}

test "what's learned, marked and warned of is the same under every scaling" (
  seen: List<F64>,
  values: List<F64>,
  scaling: Scaling,
) {
  training = seen + [1.0, 999.0] + [2.0; 60]
  (before, after) = (fitted(training, :unscaled, [999.0]), fitted(training, scaling, [999.0]))
  var feature = copy after.features["x"]
  feature.treatment.scale = :unscaled
  expect feature == before.features["x"]

  batch = values + [999.0; 60]
  column = Column { name: "x", values: batch }
  var out = List.filled(batch.size, 0.0)
  report = before.apply_into(column, edit out)
  expect after.apply_into(column, edit out) == report
}

test "filled rows and infinities count toward the mean and deviation" {
  training = [0.0, 10.0, F64.infinity()][..] + [F64.nan(); 3] + [999.0; 4]
  recipe = fitted(training, :standard, [999.0])
  expect are_near(clean(recipe, [0.0, 10.0, 999.0]).values, [-0.5, 2.0, -0.5])
}

test "scaling comes after the transform" {
  recipe = fitted(squares, :standard, [-1.0])
  expect recipe.features["x"].treatment.transform is :root
  expect are_near(clean(recipe, [0.0, 9.0, 25.0]).values, [-1.5, 0.0, 1.0])
}

fn expect_standard(training: [F64], codes: [F64]) {
  if not training.any(x => x.is_finite() and not codes.has(x)) { return }
  recipe = fitted(training, :standard, codes)
  plan = recipe.features["x"].treatment
  scores = clean(recipe, training).values
  mean = math.exact_sum(scores) / F64(scores.size)
  deviation = (math.exact_dot(scores, scores) / F64(scores.size)).sqrt()
  expect are_near([mean, deviation], [0.0, if plan.low == plan.high { 0.0 } else { 1.0 }])
}

test "any training column comes out with mean 0 and deviation 1" (seen: List<F64>, code: F64) {
  expect_standard(seen + seen.first_items(2) + [code], [code])
}

test "a training column of each shape comes out with mean 0 and deviation 1" (seed: u32) {
  var rng = random.new(seed)
  (values, codes) = any_column(rng.below(shape_count), rng.below(1 << rng.below(11)), edit rng)
  expect_standard(values, codes)
}

test "each scaling is a straight line through the unscaled values" (seed: u32) {
  var rng = random.new(seed)
  power = 4.0 * rng.float() - 2.0
  training = List.filled_by(200, _ => match rng.below(20) {
    0 => F64.nan()
    1 => F64.infinity()
    2 => -F64.infinity()
    else => (10.0 * power.sign() * (power * rng.normal()).exp() + rng.normal()).round()
  })

  unscaled = clean(fitted(training, :unscaled), training).values
  (least, most) = (unscaled.min() else panic("no rows"), unscaled.max() else panic("no rows"))
  mean = unscaled.sum() / 200.0
  deviation = (unscaled.sum(y => (y - mean).powi(2)) / 200.0).sqrt()
  (scaling, zero, unit) =
    each((Scaling.standard, mean, deviation), (Scaling.range, least, most - least))
  expect are_near(
    clean(fitted(training, scaling), training).values,
    unscaled.map(y => (y - zero) / unit),
  )
}
