// A few far rows never make a transform merge the ordinary values.

import numprep { Recipe, Scaling }
import ./limits { once_each, pile, study_of }
import ./scaling { clean, fitted }

const no_data = -3.4028234663852886e38

fn expect_apart(recipe: Recipe, rising: [F64]) {
  cleaned = clean(recipe, rising)
  expect cleaned.filled.count() + cleaned.clipped.count() == 0
  for i in 1..rising.size { expect cleaned.values[i - 1] < cleaned.values[i] }
}

test "a mostly zero feature's amounts survive one far row, under every scaling" {
  training = pile(each(3950, 9950), 0.0) + once_each(1, 49) + [each(no_data, -1e20)]
  (recipe, amounts) = (fitted(training, each(Scaling.all)), [0.0, 1.0, 25.0, 49.0])
  expect_apart(recipe, amounts)
  for i, back in recipe.turn_back("x", clean(recipe, amounts).values).values {
    expect back.is_near(amounts[i], 0.001)
  }
}

test "a skewed feature survives a far row at its short end, when nothing is clipped" {
  squares = List.filled_by(10_000, i => F64(i % 100).powi(2))
  expect_apart(study_of(squares + [-1e20]).fit(0.0), [0.0, 100.0, 9801.0])
  mirrored = squares.map(square => 100.0 - square / 100.0)
  expect_apart(study_of(mirrored + [9.96921e36]).fit(0.0), [2.0, 50.0, 100.0])
}
