// Compares what a Study learns with what the plain version does.

import numprep { Column, Study }
import random
import ./helpers/columns { any_column, draw, shape_count }
import ./helpers/comparisons { expect_plain_answers }
import ./plain_learning

test "any values are learned from as the plain version would" (
  values: List<F64>,
  codes: List<F64>,
) {
  expect_plain_answers(values + values.first_items(3).repeat(3) + codes, codes, 0.01)
}

test "generated columns are learned from as the plain version would" (seed: u32) {
  var rng = random.new(seed)
  (values, codes) = any_column(rng.below(shape_count), rng.below(1 << rng.below(11)), edit rng)
  expect_plain_answers(values, codes, [0.01, 0.0, 0.2][rng.below(3)])
}

test "columns of small whole numbers are learned from as the plain version would" (seed: u32) {
  var rng = random.new(seed)
  odd = [-0.0, 2.5, -1.5, 10.0, -10.0, 999.0, F64.nan(), F64.infinity(), -F64.infinity()]
  for _ in 0..10 {
    var values = List<F64>()
    for _ in 0..1 + rng.below(8) {
      value = if rng.chance(0.1) { odd[rng.below(odd.size)] } else { F64(rng.between(-9, 9)) }
      values.grow_by(1 + rng.below(if value < 0.0 { 5 } else { 20 }), value)
    }

    expect_plain_answers(values, values.first_items(1), [0.01, 0.3][rng.below(2)])
  }
}

test "columns from a single-precision file are learned from as the plain version would" (
  seed: u32,
) {
  var rng = random.new(seed)
  (values, _) = any_column(rng.below(shape_count), rng.below(1 << rng.below(9)), edit rng)
  code = [999.9, -99.99, 9.99, 999_999.99, 99_999_999.0, -1e30][rng.below(6)]
  singles = (values + List.filled(3 + rng.below(9), code)).map(x => F64(F32(x)))
  expect_plain_answers(singles, [code, F64(F32(code))], 0.01)
}

test "long columns of each shape are learned from as the plain version would" {
  set_time_limit(120s)
  var rng = random.new(5)
  for shape in 0..shape_count {
    (values, codes) = any_column(shape, 5000, edit rng)
    expect_plain_answers(values, codes, 0.01)
  }
}

test "a table that's large enough for threads keeps its order, and names its first empty column" {
  var rng = random.new(6), columns = List<Column>()
  names = ["a", "b", "c", "d"]
  lists = List.filled_by(4, shape => List.filled_by(2500, _ => draw(shape, edit rng)) + [-9.0; 9])
  for i, name in names { columns.push(Column { name, values: lists[i] }) }
  study = Study.new(columns)
  expect study.suspects()
    == columns.flat_map(column => plain_learning.suspects(column.name, column.values.sorted()))
  expect study.fit().features.values()
    == lists.filter_map(values => plain_learning.fit(values, [], 0.01))

  blank = List.filled(2509, F64.nan())
  for i in [1, 3] { columns[i] = Column { name: names[i], values: blank } }
  expect Study.new(columns).fit() fails :no_values("b")
}
