import json
import numprep { Column, Recipe, Scaling, Study }
import random
import ./helpers/columns { squares }
import ./helpers/one_column { clean, fitted }
import ./helpers/tables { a, b, c, matrix_with_gaps, nan, recipe_with_indicators }

const saved = `
  {"features": {"price": {
    "treatment": {"codes": [-1], "fill": 5, "low": 1, "high": 17, "transform": "root"},
    "baseline": {
      "cuts": [2, 3, 5, 8, 13],
      "tally": {"rows": 100, "filled": 0, "clipped": 2, "below": [10, 25, 50, 75, 90]}
    }
  }}}
  `

test "a saved recipe can be loaded and applied" {
  var out = [0.0; 3]
  _ = Recipe.from_json(saved)
    .apply_into(Column { name: "price", values: [-1.0, 10.0, 50.0] }, edit out)
  expect out == [2.0, 3.0, 4.0]
}

test "a recipe is the same after saving and loading" (name: Text, values: List<F64>, code: F64) {
  training = values + [1.0, 2.0]
  var study = Study.new([Column { name, values: training }])
  for approved in [code, F64.infinity(), F64.nan()] { study.approve(name, approved) }
  recipe = study.fit(scaling: each(Scaling.all), indicators: true)
  expect Recipe.from_json(recipe.to_json()) == recipe
}

test "a damaged or unsafe recipe is refused" {
  (good, bad) = each(
    (`"low": 1`, `"low": 18`),
    (`"low": 1, "high": 17`, `"low": -1e308, "high": 1e308`),
    (`"fill": 5`, `"fill": 0`),
    (`"fill": 5`, `"fill": "NaN"`),
    (`"root"`, `{"log": [0]}`),
    (`"root"`, `{"log": [1]}`),
    (`"root"`, `"square"`),
    (`"codes"`, `"cods"`),
    (`"rows": 100`, `"rows": 80`),
    (`}}}`, `}}`),
  )

  expect Recipe.from_json(saved.replace(good, bad)) fails json.Error { .. }
}

// Each refused recipe differs from one that loads by a number alone, so its shape isn't the reason.
test "a recipe is refused just past each limit, and loads just inside it" {
  (part, inside, outside) = each(
    (`"root"`, `{"log": 1}`, `{"log": 0}`),
    (`"root"`, `{"log": 1}`, `{"log": -1}`),
    (`"root"`, `{"log": 2.3e-308}`, `{"log": 2.2e-308}`),
    (`"root"`, `{"mirrored_log": 1}`, `{"mirrored_log": 0}`),
    (
      `17, "transform": "root"`,
      `1e308, "transform": {"log": 1}`,
      `1e308, "transform": {"log": 1e308}`,
    ),
    (`"low": 1, "high": 17`, `"low": -8e307, "high": 8e307`, `"low": -9e307, "high": 9e307`),
    (`"fill": 5`, `"fill": 1`, `"fill": 0.999`),
    (`"fill": 5`, `"fill": 17`, `"fill": 17.001`),
    (`"rows": 100`, `"rows": 90`, `"rows": 89`),
    (`"filled": 0`, `"filled": 10`, `"filled": 11`),
    (`"clipped": 2`, `"clipped": 100`, `"clipped": 101`),
  )

  expect saved.contains(part)
  expect Recipe.from_json(saved.replace(part, inside)) succeeds
  expect Recipe.from_json(saved.replace(part, outside)) fails json.Error { .. }
}

fn with_scale(scale: Str) -> Text { saved.replace(`"root"`, `"root", "scale": ` + scale) }

test "a scaling that could reverse two values, or give a NaN or an infinity, is refused" {
  (inside, outside) = each(
    (`"mean": 0.5, "deviation": 0.25`, `"mean": 0.5, "deviation": -0.25`),
    (`"mean": 0.5, "deviation": 0.25`, `"mean": 0.5, "deviation": 0`),
    (`"mean": 0.5, "deviation": 0.25`, `"mean": 0.5, "deviation": "NaN"`),
    (`"mean": 0.5, "deviation": 0.25`, `"mean": "NaN", "deviation": 0.25`),
    (`"mean": 0.5, "deviation": 1e308`, `"mean": 0.5, "deviation": "Infinity"`),
    (`"mean": 0, "deviation": 6e-309`, `"mean": 0, "deviation": 5e-309`),
    (`"mean": 1, "deviation": 6e-309`, `"mean": 1, "deviation": 5e-309`),
    (`"mean": 1e308, "deviation": 0.6`, `"mean": 1e308, "deviation": 0.5`),
  )

  expect Recipe.from_json(with_scale(`{"standard": {` + inside + `}}`)) succeeds
  expect Recipe.from_json(with_scale(`{"standard": {` + outside + `}}`)) fails json.Error { .. }
}

test "a scaling that's unknown or incomplete is refused" {
  expect Recipe.from_json(with_scale(`"range"`)) succeeds
  scale = each(`"robust"`, `"standard"`, `{"standard": {"mean": 0.5}}`, `null`)
  expect Recipe.from_json(with_scale(scale)) fails json.Error { .. }
}

test "a transform that was edited to make the limits meet is scaled to 0" {
  scale = each(`"range"`, `{"standard": {"mean": 0.5, "deviation": 0.25}}`)
  var out = [1.0; 2]
  _ = Recipe.from_json(with_scale(scale).replace(`"root"`, `{"log": 1e300}`))
    .apply_into(Column { name: "price", values: [1.0, 17.0] }, edit out)
  expect out == [0.0, 0.0]
}

test "range scaling follows a limit or a transform that was edited by hand" {
  text =
    fitted([1.0, 2.0, 3.0, 4.0, 5.0, 6.0, 7.0], :range).to_json().replace(`"high": 7`, `"high": 13`)
  (transform, scaled, prediction, wanted) =
    each((`"identity"`, [0.0, 0.5, 1.0], 0.5, 7.0), (`{"log": 1e300}`, [0.0, 0.0, 0.0], 0.0, 1.0))

  recipe = Recipe.from_json(text.replace(`"identity"`, transform))
  (cleaned, back) = (clean(recipe, [1.0, 7.0, 13.0]), recipe.turn_back("x", [prediction]))
  expect cleaned.values == scaled and cleaned.filled.count() + cleaned.clipped.count() == 0
  expect back.values == [wanted] and back.filled.count() + back.clipped.count() == 0
}

// Answers are compared as text, which tells any two floats apart.
test "a loaded recipe gives the same values, matrix and predictions, bit for bit" {
  predictions = [-1.0, 0.25, -4.0, F64.infinity(), F64.nan()]
  rooted = fitted(squares, :standard, [-1.0])
  loaded = Recipe.from_json(rooted.to_json())
  column = Column { name: "x", values: squares }
  expect "{clean(loaded, squares)}" == "{clean(rooted, squares)}"
  expect "{loaded.matrix([column])}" == "{rooted.matrix([column])}"
  expect "{loaded.turn_back("x", predictions)}" == "{rooted.turn_back("x", predictions)}"

  indicated = recipe_with_indicators()
  reloaded = Recipe.from_json(indicated.to_json())
  expect "{matrix_with_gaps(reloaded)}" == "{matrix_with_gaps(indicated)}"
  expect "{reloaded.turn_back("b", predictions)}" == "{indicated.turn_back("b", predictions)}"
}

// The package wrote this before it had scaling or indicators. Only its white space has changed.
const saved_before_scaling = `
  {"features": {
    "a": {
      "treatment": {"codes": [], "fill": 20, "low": 10, "high": 30, "transform": "identity"},
      "baseline": {
        "cuts": [20, 20, 20, 30, 30],
        "tally": {"rows": 4, "filled": 1, "clipped": 0, "below": [1, 1, 1, 2, 2]}
      }
    },
    "b": {
      "treatment": {"codes": [], "fill": 2, "low": 1, "high": 4, "transform": "identity"},
      "baseline": {
        "cuts": [2, 2, 3, 4, 4],
        "tally": {"rows": 4, "filled": 0, "clipped": 0, "below": [1, 1, 2, 3, 3]}
      }
    },
    "c": {
      "treatment": {"codes": [999], "fill": 1, "low": 0, "high": 1, "transform": "identity"},
      "baseline": {
        "cuts": [1, 1, 1, 1, 1],
        "tally": {"rows": 4, "filled": 1, "clipped": 0, "below": [1, 1, 1, 1, 1]}
      }
    }
  }}
  `

test "an older recipe loads with no scaling and no indicators" {
  matrix = matrix_with_gaps(Recipe.from_json(saved_before_scaling))
  expect matrix.names == ["a", "b", "c"] and matrix.values == [20.0, 2.0, 1.0, 30.0, 4.0, 1.0]
}

test "an older recipe makes a single-precision matrix" {
  matrix = Recipe.from_json(saved_before_scaling).matrix_f32([a([10.1]), b([9.0]), c([999.0])])
  expect matrix.values == [F32(10.1), F32(4), F32(1)]
}

test "a recipe that was edited to give an indicator a feature's name is refused" {
  text = recipe_with_indicators().to_json()
  expect Recipe.from_json(text.replace(`"b"`, `"b_missing"`)) succeeds
  expect Recipe.from_json(text.replace(`"b"`, `"a_missing"`)) fails json.Error { .. }
}

fn b_then_a() -> Recipe {
  Study.new([b([0.0, 0.0, nan]), a([1.0, 1.0, nan])]).fit(indicators: true)
}

fn expect_b_then_a(loaded: Recipe) {
  matrix = loaded.matrix([a([1.0]), b([nan])])
  expect loaded == b_then_a()
  expect matrix.names == ["b", "a", "b_missing", "a_missing"]
  expect matrix.values == [0.0, 1.0, 1.0, 0.0]
}

test "a recipe keeps its columns' order in a store that sorts its keys" {
  expect_b_then_a(Recipe.from_json(json.sort_keys(b_then_a().to_json()) else panic("not JSON")))
}

// Returns the same JSON, with the keys of every object in a random order, or else in reverse.
fn reordered(node: json.Node, edit rng: random.Rng?) -> Text {
  if node.as_list() is some(items) {
    return json.raw_list(items.map(item => reordered(item, edit rng)))
  }

  members = node.as_object() else return node.json()
  var pairs =
    members.map(member => "{json.quote(member.name)}: {reordered(member.value, edit rng)}")
  if edit rng is some(shuffler) { shuffler.shuffle(edit pairs) } else { pairs.reverse() }
  "\{{pairs.join(", ")}}"
}

test "a recipe keeps its columns' order with its keys in reverse" {
  var rng: random.Rng? = none
  expect_b_then_a(Recipe.from_json(reordered(json.parse(b_then_a().to_json()).root(), edit rng)))
}

// Recipes are compared as text too, since == ignores the order of their features.
test "any recipe loads as itself, however its keys are ordered" (recipe: Recipe, seed: u32) {
  var rng: random.Rng? = random.new(seed)
  loaded = Recipe.from_json(reordered(json.parse(recipe.to_json()).root(), edit rng))
  expect "{loaded.features}" == "{recipe.features}"

  // A caller can also save a recipe inside its own JSON.
  [inner] = json.decode<[Recipe; 1]>(reordered(json.parse(json.encode([recipe])).root(), edit rng))
  expect "{inner.features}" == "{recipe.features}"
}

test "a recipe whose order was edited into doubt is refused, alone or inside other JSON" {
  text = b_then_a().to_json()
  (good, bad) = each(
    (`"position": 1`, `"position": 0`),
    (`"position": 0`, `"position": 1`),
    (`"position": 1`, `"position": 2`),
    (`"position": 0`, `"position": -1`),
    (`"position": 0`, `"position": null`),
    (`"position": 0,`, ""),
    (`"position": 1,`, ""),
  )

  expect text.contains(good)
  expect Recipe.from_json(text.replace(good, bad)) fails json.Error { .. }
  expect json.decode<List<Recipe>>("[{text.replace(good, bad)}]") fails json.Error { .. }
}

test "a refusal names its fault, or inside other JSON the two that it could be" {
  (good, bad, reason) = each(
    (`"b"`, `"a_missing"`, "an indicator can't have a feature's name"),
    (
      `"position": 1`,
      `"position": 0`,
      "the positions must count from 0, with none left out or repeated",
    ),
  )

  text = b_then_a().to_json().replace(good, bad)
  var reasons = List<Text>()
  _ = Recipe.from_json(text) catch e { reasons.push("{e.reason}") }
  _ = json.decode<List<Recipe>>("[{text}]") catch e { reasons.push("{e.reason}") }
  expect reasons
    == [reason, "must have a clear order of columns, and no indicator with a feature's name"]
}

fn saved_a_b_c() -> Text { Study.new([a([1.0]), b([2.0]), c([3.0])]).fit().to_json() }

test "swapping two positions by hand swaps those columns" {
  swapped = saved_a_b_c()
    .replace(`"position": 0`, `"position": last`)
    .replace(`"position": 2`, `"position": 0`)
    .replace(`"position": last`, `"position": 2`)
  matrix = Recipe.from_json(swapped).matrix([a([1.0]), b([2.0]), c([3.0])])
  expect matrix.names == ["c", "b", "a"] and matrix.values == [3.0, 2.0, 1.0]
}

test "a recipe with a feature removed by hand is refused until the rest are renumbered" {
  text = saved_a_b_c()
  start = text.find_bytes(`"b":`) else panic("no feature b")
  end = text.find_bytes(`"c":`) else panic("no feature c")
  without_b = "{text[..start]}{text[end..]}"
  expect Recipe.from_json(without_b) fails json.Error { .. }

  renumbered = Recipe.from_json(without_b.replace(`"position": 2`, `"position": 1`))
  matrix = renumbered.matrix([a([1.0]), c([3.0])])
  expect matrix.names == ["a", "c"] and matrix.values == [1.0, 3.0]
}

// The package wrote this before it saved positions. Only its white space has changed.
const saved_before_positions = `
  {"features": {
    "b": {
      "treatment": {
        "codes": [], "fill": 0, "low": 0, "high": 0, "transform": "identity", "scale": "unscaled"
      },
      "baseline": {
        "cuts": [0, 0, 0, 0, 0],
        "tally": {"rows": 3, "filled": 1, "clipped": 0, "below": [0, 0, 0, 0, 0]}
      },
      "has_indicator": true
    },
    "a": {
      "treatment": {
        "codes": [], "fill": 1, "low": 1, "high": 1, "transform": "identity", "scale": "unscaled"
      },
      "baseline": {
        "cuts": [1, 1, 1, 1, 1],
        "tally": {"rows": 3, "filled": 1, "clipped": 0, "below": [0, 0, 0, 0, 0]}
      },
      "has_indicator": true
    }
  }}
  `

test "an older recipe loads in its written order, and can be sorted once it's saved again" {
  loaded = Recipe.from_json(saved_before_positions)
  expect_b_then_a(loaded)
  expect_b_then_a(json.decode<Recipe>(saved_before_positions))
  expect_b_then_a(Recipe.from_json(json.sort_keys(loaded.to_json()) else panic("not JSON")))
}
