import numprep { Column, Masks, Recipe, Scaling, Study }
import parallel
import random
import ./helpers/comparisons { are_near, expect_rounded }
import ./helpers/tables { a, b, c, matrix_with_gaps, nan, recipe_with_indicators, study_with_gaps }

test "a matrix has the cleaned values row after row, with the features in training order" {
  recipe = Study.new([a([10.0, 30.0, 20.0]), b([1.0, 3.0, 5.0])]).fit(scaling: :range)
  matrix = recipe.matrix([b([4.0, nan, 1.0]), a([15.0, 10.0, 99.0])])
  expect matrix.rows == 3 and matrix.names == ["a", "b"] and recipe.matrix_names() == ["a", "b"]
  expect matrix.values == [0.25, 0.75, 0.0, 0.5, 1.0, 0.0]
  expect matrix.masks["a"].clipped.rows() == [2] and matrix.masks["b"].filled.rows() == [1]
}

test "a matrix is refused for the tables that cleaning refuses" {
  recipe = Study.new([a([1.0]), b([1.0])]).fit()
  expect recipe.matrix([a([1.0])]) fails :absent("b")
  expect recipe.matrix([a([1.0]), b([1.0]), c([1.0])]) fails :unknown("c")
  expect recipe.matrix([a([1.0]), a([1.0])]) fails :repeated("a")
  expect recipe.matrix([a([1.0]), b([])]) fails :wrong_size("b")
}

test "a recipe with no features makes an empty matrix" {
  matrix = Study.new([]).fit().matrix([])
  expect matrix.rows == 0 and matrix.names == [] and matrix.values == []
}

fn expect_same_as_cleaning(recipe: Recipe, columns: [Column], tolerance: F64 = 0.2) {
  (matrix, batch) = (recipe.matrix(columns, tolerance), recipe.apply(columns, tolerance))
  var wanted = batch.columns.map((_, cleaned) => cleaned.values), names = batch.columns.keys()
  for name, cleaned in batch.columns {
    if recipe.features[name].has_indicator {
      names.push("{name}_missing")
      wanted.push(List.filled_by(matrix.rows, row => F64(Int(cleaned.filled.has(row)))))
    }
  }

  expect matrix.rows == columns[0].values.size and matrix.names == names
  expect matrix.values.size == matrix.rows * wanted.size
  for at, x in matrix.values {
    expect x.bits() == wanted[at % wanted.size][at / wanted.size].bits()
  }

  expect matrix.masks.keys() == batch.columns.keys() and matrix.warnings == batch.warnings
  for name, cleaned in batch.columns {
    expect matrix.masks[name] == Masks { filled: cleaned.filled, clipped: cleaned.clipped }
  }

  expect_rounded(recipe.matrix_f32(columns, tolerance), matrix)
}

test "any values make the matrix that cleaning would" (
  seen: List<F64>,
  values: List<F64>,
  scaling: Scaling,
  indicators: Bool,
) {
  recipe =
    Study.new([a(seen + [1.0]), b([2.0] + seen.map(x => x * x))]).fit(0.01, scaling, indicators)
  expect_same_as_cleaning(recipe, [b(values), a(values.reversed())])
}

// A band has 640 rows of 100 columns, and 64 rows of 1,100.
test "a table makes the matrix that cleaning would, however it's split into bands" {
  set_time_limit(120s)
  (width, rows) =
    each((100, 0), (100, 1), (100, 640), (100, 641), (100, 1300), (1100, 131), (1, 65_600))
  var rng = random.new(8), seen = List<Column>(), columns = List<Column>()
  values =
    List.filled_by(width + rows + 100, _ => if rng.chance(0.01) { nan } else { rng.normal().exp() })
  names = List.filled_by(width, i => "x{i}")
  for i, name in names {
    seen.push(Column { name, values: values[i..i + 50] })
    columns.push(Column { name, values: values[i + 50..i + 50 + rows] })
  }

  expect_same_as_cleaning(
    Study.new(seen).fit(0.01, :standard, each(false, true)),
    columns.reversed(),
  )
}

test "a matrix is judged for drift as one batch, by the given tolerance" {
  seen = List.filled_by(10_000, row => F64(row % 100))
  shifted = List.filled_by(40_000, row => F64(row % 100 + 3))
  recipe = Study.new([a(seen), b(seen)]).fit()
  (tolerance, count) = each((0.01, 4), (0.2, 0))
  expect recipe.matrix([a(shifted), b(shifted)], tolerance).warnings.size == count
  expect_same_as_cleaning(recipe, [a(shifted), b(shifted)], tolerance)
}

test "callers that share a recipe at the same time get the matrix that each would alone" {
  recipe = Study.new([a([1.0, nan, 9.0, 500.0])]).fit(scaling: :standard)
  batches = List.filled_by(8, caller => List.filled_by(150, row => F64(caller * row)))
  alone = batches.map(values => recipe.matrix([a(values)]))
  expect parallel.map(batches, values => recipe.matrix([a(values)])) == alone

  singles = parallel.map(batches, values => recipe.matrix_f32([a(values)]))
  for i, single in singles { expect_rounded(single, alone[i]) }
}

test "each feature that had a filled training row has an indicator, after all the features" {
  matrix = matrix_with_gaps(recipe_with_indicators())
  expect matrix.rows == 2 and matrix.names == ["a", "b", "c", "a_missing", "c_missing"]
  expect are_near(matrix.values, [0.5, 1.0 / 3.0, 1.0, 1.0, 0.0, 1.0, 1.0, 1.0, 0.0, 1.0])
  expect matrix.masks["b"].filled.rows() == [0]
}

test "the matrix has the same columns for every batch, and only the matrix has indicators" {
  recipe = recipe_with_indicators()
  values = List.filled(each(0, 2), 1.0)
  columns = [a(values), b(values), c(values)]
  matrix = recipe.matrix(columns)
  expect recipe.matrix_names() == ["a", "b", "c", "a_missing", "c_missing"]
  expect matrix.names == recipe.matrix_names()
  expect matrix.values == [0.0, 0.0, 1.0, 0.0, 0.0].repeat(values.size)
  expect recipe.apply(columns).columns.keys() == ["a", "b", "c"]
  expect recipe.turn_back("a_missing", [1.0]) fails :unknown("a_missing")
}

test "indicators are off unless asked for, and a row that's only odd or clipped makes none" {
  expect study_with_gaps().fit().matrix_names() == ["a", "b", "c"]
  expect study_with_gaps().fit(indicators: true).matrix_names() == ["a", "b", "c", "a_missing"]

  var study = Study.new([a([1.0, 2.0, F64.infinity()])])
  study.approve("a", 999.0)
  expect study.fit(indicators: true).matrix_names() == ["a"]
}

test "an indicator isn't scaled, or set for a clipped row" {
  recipe = Study.new([a([1.0, nan, 3.0, 3.0, 1.0])]).fit(scaling: :standard, indicators: true)
  cells = recipe.matrix([a([nan, 1.0, 99.0])]).values
  expect [cells[1], cells[3], cells[5]] == [1.0, 0.0, 0.0]
}

test "fitting is refused if an indicator's name is taken" {
  study = study_with_gaps("a_missing")
  expect study.fit(indicators: true) fails :name_taken("a_missing")
  expect study.fit().matrix_names() == ["a", "a_missing", "c"]

  // No row of c is filled, so it has no indicator to name.
  expect study_with_gaps("c_missing").fit(indicators: true).matrix_names()
    == ["a", "c_missing", "c", "a_missing"]
}

test "a name is taken by an earlier column too, but an empty column is reported first" {
  expect Study.new([Column { name: "a_missing", values: [1.0, 1.0] }, a([1.0, nan])])
    .fit(indicators: true) fails :name_taken("a_missing")
  expect Study.new([Column { name: "a_missing", values: [nan, nan] }, a([1.0, nan])])
    .fit(indicators: true) fails :no_values("a_missing")
}
