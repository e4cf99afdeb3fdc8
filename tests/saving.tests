import json
import numprep { Column, Recipe, Study }

const saved = `
  {"features": {"price": {
    "treatment": {"codes": [-1], "fill": 5, "low": 1, "high": 17, "transform": "root"},
    "baseline": {
      "cuts": [2, 3, 5, 8, 13],
      "tally": {"rows": 100, "filled": 0, "clipped": 2, "below": [10, 25, 50, 75, 90]}
    }
  }}}
  `

test "a saved recipe can be loaded and applied" {
  var out = [0.0; 3]
  _ = Recipe.from_json(saved)
    .apply_into(Column { name: "price", values: [-1.0, 10.0, 50.0] }, edit out)
  expect out == [2.0, 3.0, 4.0]
}

test "a recipe is the same after saving and loading" (name: Text, values: List<F64>, code: F64) {
  training = values + [1.0, 2.0]
  var study = Study.new([Column { name, values: training }])
  for approved in [code, F64.infinity(), F64.nan()] { study.approve(name, approved) }
  recipe = study.fit()
  expect Recipe.from_json(recipe.to_json()) == recipe
}

test "a damaged or unsafe recipe is refused" {
  (good, bad) = each(
    (`"low": 1`, `"low": 18`),
    (`"low": 1, "high": 17`, `"low": -1e308, "high": 1e308`),
    (`"fill": 5`, `"fill": 0`),
    (`"fill": 5`, `"fill": "NaN"`),
    (`"root"`, `{"log": [0]}`),
    (`"root"`, `"square"`),
    (`"codes"`, `"cods"`),
    (`"rows": 100`, `"rows": 80`),
    (`}}}`, `}}`),
  )

  expect Recipe.from_json(saved.replace(good, bad)) fails json.Error { .. }
}
