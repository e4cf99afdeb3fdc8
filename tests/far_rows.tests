// A few far rows never make a transform merge the ordinary values.

import numprep { Recipe, Scaling }
import random
import ./helpers/columns { once_each, pile }
import ./helpers/comparisons { expect_plain_answers }
import ./helpers/one_column { clean, fitted, study_of }

const no_data = -3.4028234663852886e38

fn expect_apart(recipe: Recipe, rising: [F64]) {
  cleaned = clean(recipe, rising)
  expect cleaned.filled.count() + cleaned.clipped.count() == 0
  for i in 1..rising.size { expect cleaned.values[i - 1] < cleaned.values[i] }
}

test "a mostly zero feature's amounts survive one far row, under every scaling" {
  training = pile(each(3950, 9950), 0.0) + once_each(1, 49) + [each(no_data, -1e20)]
  (recipe, amounts) = (fitted(training, each(Scaling.all)), [0.0, 1.0, 25.0, 49.0])
  expect_apart(recipe, amounts)
  for i, back in recipe.turn_back("x", clean(recipe, amounts).values).values {
    expect back.is_near(amounts[i], 0.001)
  }
}

test "a skewed feature survives a far row at its short end, when nothing is clipped" {
  squares = List.filled_by(10_000, i => F64(i % 100).powi(2))
  expect_apart(study_of(squares + [-1e20]).fit(0.0), [0.0, 100.0, 9801.0])
  mirrored = squares.map(square => 100.0 - square / 100.0)
  expect_apart(study_of(mirrored + [9.96921e36]).fit(0.0), [2.0, 50.0, 100.0])
}

// Returns a flag, a scale, counts, prices or amounts, in some unit and from some origin.
fn any_ordinary_values(rows: Size, edit rng: random.Rng) -> List<F64> {
  kind = rng.below(5)
  (unit, origin) = ([1.0, -1.0, 0.01, -1e-30][rng.below(4)], [0.0, 0.0, 1e12][rng.below(3)])
  List.filled_by(rows, row => {
    z = rng.normal()
    value = match kind {
      0 => F64(Int(row % 20 == 0))
      1 => F64(row % 7)
      2 => z.exp().floor()
      3 => (6.0 + z).exp().round()
      else => if row % 10 == 0 { F64(row + 1) } else { 0.0 }
    }

    unit * (origin + value)
  })
}

fn any_far_rows(edit rng: random.Rng) -> List<F64> {
  List.filled_by(1 + rng.below(6), _ => {
    [1.0, -1.0][rng.below(2)] * 10.0.powi(rng.between(5, [20, 40, 300][rng.below(3)]))
  })
}

// This knows which values are ordinary, and nothing of how a transform is chosen.
test "ordinary values stay apart, whichever few far rows are at either end" (seed: u32) {
  var rng = random.new(seed)
  ordinary = any_ordinary_values(if rng.chance(0.2) { 9000 } else { 20 + rng.below(300) }, edit rng)
  recipe = study_of(ordinary + any_far_rows(edit rng)).fit([0.0, 0.01][rng.below(2)])
  plan = recipe.features["x"].treatment
  var kept = ordinary.filter(x => plan.low <= x <= plan.high).sorted()
  kept.dedup()
  expect_apart(recipe, kept)
}

test "columns with far rows are learned from as the plain version would" (seed: u32) {
  var rng = random.new(seed)
  values = any_ordinary_values(20 + rng.below(100), edit rng) + any_far_rows(edit rng)
  expect_plain_answers(values, [], 0.0)
}

test "a short column's values stay well apart beside two far rows, under every scaling" {
  recipe = fitted(once_each(0, 19) + [no_data, -9.96921e36], each(Scaling.all))
  cleaned = clean(recipe, [0.0, 1.0, 18.0, 19.0]).values
  expect cleaned[1] - cleaned[0] > 1e-7 and cleaned[3] - cleaned[2] > 1e-7
}

test "with far rows at both ends there's no transform, and only a scaling merges the values" {
  training = pile(9950, 0.0) + once_each(1, 49) + [no_data, 9.96921e36]
  expect clean(fitted(training, :unscaled), [0.0, 49.0]).values == [0.0, 49.0]
  scaled = clean(fitted(training, :range), [0.0, 49.0]).values
  expect scaled[0] == scaled[1]
}

test "values that only differ by rounding may be merged, and don't cost a feature its transform" {
  (common, twin, twins, amounts) =
    each((0.0, 0.1 + 0.2 - 0.3, 1, 20), (0.0, 0.1 + 0.2 - 0.3, 200, 300), (0.3, 0.1 + 0.2, 200, 20))

  others = [-4.0] + once_each(1, amounts).map(x => x.powi(3))
  recipe = study_of(pile(500, common) + pile(twins, twin) + others).fit(0.0)
  cleaned = clean(recipe, [common, twin]).values
  expect recipe.features["x"].treatment.transform is :log(_) and cleaned[0] == cleaned[1]
}

test "a few rounding residues among zeros can make real amounts pass for far rows" {
  others = [-4.0] + once_each(1, 20).map(x => x.powi(3))
  rounded = study_of(pile(503, 0.0) + others).fit()
  computed = study_of(pile(500, 0.0) + pile(3, 0.1 + 0.2 - 0.3) + others).fit()
  expect rounded.features["x"].treatment.transform is :log(_)
  expect computed.features["x"].treatment.transform is :identity
}
