import numprep { Recipe, Scaling }
import random
import ./helpers/columns { any_column, extreme_pairs, shape_count, squares }
import ./helpers/comparisons { are_near }
import ./helpers/one_column { clean, fitted }

test "predictions are unscaled and untransformed, and a code among them means nothing" {
  recipe = fitted(squares, :standard, [-1.0])
  back = recipe.turn_back("x", [-1.0, 0.25, -4.0, F64.infinity(), F64.nan()])
  expect are_near(back.values, [1.0, 12.25, 0.0, 36.0, 9.0])
  expect back.clipped.rows() == [2, 3] and back.filled.rows() == [4]
}

test "with no scaling, only the transform is undone" {
  back = fitted(squares, :unscaled, [-1.0]).turn_back("x", [2.5, -1.0])
  expect back.values == [6.25, 0.0] and back.clipped.rows() == [1] and back.filled.rows() == []
}

test "two values turn back exactly, however large, small or close together" {
  pair = each(extreme_pairs)
  recipe = fitted(pair, each(Scaling.all))
  back = recipe.turn_back("x", clean(recipe, pair).values)
  expect back.values == pair and back.clipped.rows() == [] and back.filled.rows() == []
}

test "a feature whose limits are equal turns back to that value" {
  back = fitted([7.0; 10], each(Scaling.standard, :range)).turn_back("x", [0.0, 0.5])
  expect back.values == [7.0, 7.0] and back.clipped.rows() == [1]
}

test "an unknown feature's predictions are refused" {
  expect fitted(squares, :range).turn_back("y", [0.5]) fails :unknown("y")
}

test "each prediction's marks are in its own row, at any length" {
  size = each(0, 1, 63, 64, 65, 200)
  kinds = [0.5, F64.nan(), 2.0, 1.0, -F64.infinity()]
  back = fitted(squares, :range).turn_back("x", List.filled_by(size, row => kinds[row % 5]))
  rows = List.filled_by(size, row => row)
  expect back.values.size == size
  expect back.filled.rows() == rows.filter(row => row % 5 == 1)
  expect back.clipped.rows() == rows.filter(row => row % 5 is 2 | 4)
  expect back.filled.count() + back.clipped.count() == rows.count(row => row % 5 is 1 | 2 | 4)
}

fn expect_round_trip(recipe: Recipe, values: [F64]) {
  plan = recipe.features["x"].treatment
  (low, high) = (plan.low, plan.high)
  given = [low, high, low.nextafter(high), high.nextafter(low), low / 2.0 + high / 2.0] + values
  cleaned = clean(recipe, given)
  back = recipe.turn_back("x", cleaned.values)
  expect back.values[..2] == [low, high] and back.clipped.count() + back.filled.count() == 0

  // The limits' own distance may overflow.
  allowed = if (high - low).is_finite() { (high - low) * 1e-9 } else { high * 1e-9 - low * 1e-9 }
  for row, x in given {
    if not cleaned.filled.has(row) and not cleaned.clipped.has(row) {
      expect back.values[row].is_near(x, allowed)
    }
  }
}

test "any value that's cleaned without a mark turns back to itself" (
  seen: List<F64>,
  values: List<F64>,
  scaling: Scaling,
) {
  expect_round_trip(fitted(seen + [1.0], scaling), seen + values)
}

test "a column of each shape turns back to itself" (seed: u32, scaling: Scaling) {
  var rng = random.new(seed)
  (values, codes) = any_column(rng.below(shape_count), rng.below(1 << rng.below(10)), edit rng)
  if not values.any(x => x.is_finite() and not codes.has(x)) { return }
  expect_round_trip(fitted(values, scaling, codes), values)
}

test "a long tail turns back to itself, in any units and far from zero" {
  var rng = random.new(4)
  scaling = each(Scaling.all)
  for spread in [0.4, 1.0, 30.0] {
    tail = List.filled_by(100, _ => (spread * rng.normal()).exp())
    longest = tail.max() else panic("no rows")
    for (unit, offset) in [(1.0, 0.0), (1e-318, 0.0), (1e-300, 0.0), (1.7e308, 0.0), (50.0, 1e16)] {
      for sign in [1.0, -1.0] {
        values = tail.map(x => sign * (offset + x / longest * unit))
        expect_round_trip(fitted(values, scaling), values)
      }
    }
  }
}

test "any recipe's predictions keep their order, and stay within its limits" (
  recipe: Recipe,
  predictions: List<F64>,
) {
  rising = (predictions + [-0.5, 0.0, 0.25, 0.5, 1.0]).filter(x => not x.is_nan()).sorted()
  for name, feature in recipe.features {
    values = recipe.turn_back(name, rising).values
    expect values.is_sorted()
    expect values.all(x => feature.treatment.low <= x <= feature.treatment.high)
  }
}
