import numprep { Cleaned, Column, Problem, Study, Warning }
import parallel

fn ages(values: [F64]) -> Column { Column { name: "age", values } }
fn prices(values: [F64]) -> Column { Column { name: "price", values } }

const training: List<F64> = [20.0, 999.0, 30.0, 40.0, 999.0, 50.0, 60.0, 999.0]

test "new data is filled and clipped by what was learned" {
  var study = Study.new([ages(training)])
  study.approve("age", 999.0)
  batch = study.fit().apply([ages([25.0, 999.0, F64.nan(), 3.0, 998.0, F64.infinity()])])
  age = batch.columns.get("age") else panic("no age")
  expect age.values == [25.0, 40.0, 40.0, 20.0, 60.0, 60.0]
  expect age.filled.rows() == [1, 2] and age.clipped.rows() == [3, 4, 5]
}

test "a suspect is an ordinary number until it's approved" {
  var study = Study.new([ages(training)]), out = [0.0]
  expect study.suspects().map(suspect => "{suspect}")
    == ["age: 999, in 3 rows, is set apart from the other values"]
  report = study.fit().apply_into(ages([999.0]), edit out)
  expect report.filled.count() == 0 and report.clipped.count() == 0

  study.approve("age", 999.0)
  expect study.suspects() == []
}

test "an approval covers one feature, and only later recipes" {
  var study = Study.new([ages(training), prices(training)]), out = [0.0]
  before = study.fit()
  study.approve("age", 999.0)
  expect before.apply_into(ages([999.0]), edit out).filled.rows() == []
  expect study.fit().apply_into(prices([999.0]), edit out).filled.rows() == []
  expect study.fit().apply_into(ages([999.0]), edit out).filled.rows() == [0]
}

test "an infinity is filled once it's approved" {
  var study = Study.new([ages([1.0, 2.0, 3.0, F64.infinity()])]), out = [0.0, 0.0]
  study.approve("age", F64.infinity())
  _ = study.fit().apply_into(ages([F64.infinity(), -F64.infinity()]), edit out)
  expect out == [2.0, 1.0]
}

test "a row is cleaned the same way alone as in a batch" (seen: List<F64>, values: List<F64>) {
  study = Study.new([ages(seen + [1.0])])
  recipe = study.fit()
  batch = recipe.apply([ages(values)])
  age = batch.columns.get("age") else panic("no age")
  for row, x in values {
    var out = [0.0]
    alone = recipe.apply_into(ages([x]), edit out)
    expect out[0] == age.values[row] and out[0].is_finite()
    expect alone.filled.has(0) == age.filled.has(row)
      and alone.clipped.has(0) == age.clipped.has(row)
  }

  expect recipe == study.fit()
}

test "a learned recipe never reverses two values" (seen: List<F64>, values: List<F64>) {
  rising = (seen + values).filter(x => not x.is_nan()).sorted()
  var out = List.filled(rising.size, 0.0)
  _ = Study.new([ages(seen + [1.0])]).fit().apply_into(ages(rising), edit out)
  expect out.is_sorted()
}

test "columns are matched by name, and come back in training order" {
  recipe = Study.new([ages([1.0, 3.0]), prices([10.0, 30.0])]).fit()
  batch = recipe.apply([prices([20.0]), ages([2.0])])
  expect batch.columns.keys() == ["age", "price"]
  expect batch.columns.map((_, cleaned) => cleaned.values[0]) == [2.0, 20.0]
}

test "a table that doesn't fit the recipe is refused" {
  recipe = Study.new([ages([1.0]), prices([1.0])]).fit()
  extra = Column { name: "id", values: training[..1] }
  expect recipe.apply([ages([1.0])]) fails :absent("price")
  expect recipe.apply([ages([1.0]), prices([1.0]), extra]) fails :unknown("id")
  expect recipe.apply([ages([1.0]), ages([1.0])]) fails :repeated("age")
  expect recipe.apply([ages([1.0]), prices([])]) fails :wrong_size("price")
}

test "a column that the recipe doesn't know is refused, and the buffer is left alone" {
  var out = [7.0]
  expect Study.new([ages([1.0])]).fit().apply_into(prices([1.0]), edit out) fails :unknown("price")
  expect out == [7.0]
}

test "a table with no columns makes a recipe with no features" {
  recipe = Study.new([]).fit()
  expect recipe.apply([]).columns.size == 0
  expect recipe.apply([ages([1.0])]) fails :unknown("age")
}

test "each refusal says what's wrong, and with which column" {
  (problem, text) = each(
    (Problem.repeated("a"), "two columns are named a"),
    (:wrong_size("a"), "column a isn't the same length as the first column"),
    (:unknown("a"), "the training data had no column named a"),
    (:absent("a"), "the recipe needs a column named a"),
    (:no_values("a"), "column a has no finite values to learn from, apart from its missing codes"),
    (:name_taken("a"), "an indicator would be named a, as a training column already is"),
  )

  expect "{problem}" == text
}

test "callers that share a recipe at the same time get what each would alone" {
  recipe = Study.new([ages(training), prices([1.0, 1.0, 1.0, 2.0, 2.0, 3.0, 9.0, 80.0])]).fit()
  saved = recipe.to_json()
  batches = List.filled_by(8, caller => List.filled_by(150, row => F64(caller * row)))
  alone = batches.map(values => recipe.apply([prices(values), ages(values)]))
  expect parallel.map(batches, values => recipe.apply([prices(values), ages(values)])) == alone
  expect recipe.to_json() == saved
}

test "training data that can't be learned from is refused" {
  expect Study.new([ages([1.0]), ages([1.0])]) fails :repeated("age")
  expect Study.new([ages([1.0]), prices([])]) fails :wrong_size("price")
  expect Study.new([ages([])]).fit() fails :no_values("age")

  var study = Study.new([ages([F64.nan(), F64.infinity(), 999.0])])
  expect study.approve("aeg", 999.0) fails :unknown("aeg")
  study.approve("age", 999.0)
  expect study.fit() fails :no_values("age")
}

test "a table is cleaned as its columns are alone, whether or not it's long enough for threads" {
  rows = each(0, 100, 11_000)
  names = ["a", "b", "c"]
  values = List.filled_by(11_003, row => if row % 9 == 0 { F64.nan() } else { F64(row).powi(3) })
  var seen = List<Column>(), columns = List<Column>()
  for i, name in names {
    seen.push(Column { name, values: values[i * 50..i * 50 + 200] })
    columns.push(Column { name, values: values[i..i + rows] })
  }

  recipe = Study.new(seen).fit()
  batch = recipe.apply(each(columns, columns.reversed()))
  var out = List.filled(rows, 0.0), warnings = List<Warning>()
  for column in columns {
    alone = recipe.apply_into(column, edit out)
    expect batch.columns.get(column.name)
      == Cleaned { values: out, filled: alone.filled, clipped: alone.clipped }
    warnings.extend(alone.warnings)
  }

  expect batch.columns.keys() == ["a", "b", "c"] and batch.warnings == warnings
}

test "a code from a single-precision file is suspected, and approved, as the number that's there" {
  stored = 999.9000244140625
  columns = [ages(List.filled_by(730, row => F64(18 + row / 10)) + [stored; 5])]
  var study = Study.new(columns)
  expect study.suspects().map(suspect => (suspect.code, suspect.count)) == [(stored, 5)]

  (code, filled) = each((stored, 5), (999.9, 0))
  study.approve("age", code)
  expect study.fit().apply(columns).columns["age"].filled.rows()
    == List.filled_by(filled, i => 730 + i)
}
