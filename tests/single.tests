import numprep { MatrixF32, Recipe, Scaling, Study }
import ./helpers/columns { extreme_pairs }
import ./helpers/comparisons { expect_rounded }
import ./helpers/tables { a, b, c, nan, recipe_with_indicators }

const largest = F64(F32.max_value())

fn widened(matrix: MatrixF32) -> List<F64> { matrix.values.map(cell => F64(cell)) }

test "single precision works with any scaling or none" {
  (scaling, wanted) = each(
    (Scaling.unscaled, [1.0, 4.0, 6.0, 7.0, 4.0]),
    (:standard, [-1.5, 0.0, 1.0, 1.5, 0.0]),
    (:range, [0.0, 0.5, 0.8333333134651184, 1.0, 0.5]),
  )
  recipe = Study.new([a([1.0, 2.0, 3.0, 4.0, 5.0, 6.0, 7.0])]).fit(scaling: scaling)
  matrix = recipe.matrix_f32([a([1.0, 4.0, 6.0, 100.0, nan])])
  expect widened(matrix) == wanted
  expect matrix.masks["a"].clipped.rows() == [3] and matrix.masks["a"].filled.rows() == [4]
}

test "a loaded recipe gives its features and indicators in single precision" {
  recipe = Recipe.from_json(recipe_with_indicators().to_json())
  matrix = recipe.matrix_f32([c([1.0, 999.0]), b([nan, 4.0]), a([nan, 50.0])])
  expect matrix.rows == 2 and matrix.names == ["a", "b", "c", "a_missing", "c_missing"]
  expect widened(matrix) == [0.5, 0.3333333432674408, 1.0, 1.0, 0.0, 1.0, 1.0, 1.0, 0.0, 1.0]

  empty = recipe.matrix_f32([a([]), b([]), c([])])
  expect empty.rows == 0 and empty.names == matrix.names and empty.values == []
}

test "single precision refuses a table for the ordinary matrix's reason" {
  recipe = Recipe.from_json(recipe_with_indicators().to_json())
  expect recipe.matrix_f32([a([1.0]), c([1.0])]) fails :absent("b")
  expect recipe.matrix_f32([a([1.0]), a([1.0]), c([1.0])]) fails :repeated("a")
  expect recipe.matrix_f32([a([1.0]), b([]), c([1.0])]) fails :wrong_size("b")
  expect Study.new([a([1.0])]).fit().matrix_f32([a([1.0]), b([1.0])]) fails :unknown("b")
}

test "rounding comes after scaling, and a tie goes to the even number" {
  (scaling, wanted) = each(
    (Scaling.unscaled, [16777216.0, 16777216.0, 16777218.0, 16777220.0, 16777220.0]),
    (:range, [0.0, 0.25, 0.5, 0.75, 1.0]),
  )
  values = [16777216.0, 16777217.0, 16777218.0, 16777219.0, 16777220.0]
  matrix = Study.new([a(values)]).fit(scaling: scaling).matrix_f32([a(values)])
  expect widened(matrix) == wanted
  expect matrix.masks["a"].filled.count() == 0 and matrix.masks["a"].clipped.count() == 0
}

test "codes and limits are compared before rounding" {
  var study = Study.new([a([0.0, 500.0, 1000.0])])
  study.approve("a", 999.0)
  matrix = study.fit().matrix_f32([a([999.0, 999.00001, 1000.00001])])
  expect widened(matrix) == [500.0, 999.0, 1000.0]
  expect matrix.masks["a"].filled.rows() == [0] and matrix.masks["a"].clipped.rows() == [2]
}

test "a cell that's too large for single precision is its largest number, and isn't marked" {
  // From this one on, a plain conversion gives an infinity.
  tie = largest + 1.0.ldexp(103)
  size = each(largest, tie.nextafter(0.0), tie, 1e39, F64.max_value())
  matrix = Study.new([a([-size, 0.0, size])]).fit().matrix_f32([a([-size, 1e38, size])])
  expect widened(matrix) == [-largest, F64(F32(1e38)), largest]
  expect matrix.masks["a"].filled.count() == 0 and matrix.masks["a"].clipped.count() == 0
}

test "a cell that's too small for single precision is a zero with its sign" {
  least = 1.0.ldexp(-149)
  values = [-1e-60, -0.0, 0.5 * least, 0.51 * least, 1.5 * least]
  matrix = Study.new([a([-1.0, 0.0, 1.0])]).fit().matrix_f32([a(values)])
  expect matrix.values.map(cell => cell.bits()) == [0x8000_0000, 0x8000_0000, 0, 1, 2]
}

test "extreme limits give finite cells that are in order" {
  [low, high] = each(extreme_pairs)
  recipe = Study.new([a([low, high])]).fit(scaling: each(Scaling.all))
  values = [-F64.infinity(), -1e39, low, 0.0, high, 1e39, F64.infinity()].sorted()
  matrix = recipe.matrix_f32([a(values)])
  expect matrix.values.all(cell => cell.is_finite()) and matrix.values.is_sorted()
  expect_rounded(matrix, recipe.matrix([a(values)]))
}

test "a value of any size is rounded to the nearest single" (bits: List<u64>) {
  values = bits.flat_map(n => [F64.from_bits(n), F64(n).ldexp(Int(n % 320) - 220)])
  recipe = Study.new([a([F64.min_value(), 0.0, F64.max_value()])]).fit()
  expect_rounded(recipe.matrix_f32([a(values)]), recipe.matrix([a(values)]))
}

test "a limit that's rounded outward turns back to that limit, and is marked as clipped" {
  recipe = Study.new([a([0.0, 0.05, 0.1])]).fit()
  back = recipe.turn_back("a", widened(recipe.matrix_f32([a([0.1])])))
  expect back.values == [0.1] and back.clipped.rows() == [0]
}
