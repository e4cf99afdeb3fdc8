// Makes a matrix from a million rows of 100 features, and compares it with cleaning each column.

import numprep { Column, Masks, Study, Warning }
import random
import ./helpers/usage { peak_bytes }

const rows = 1_000_003
const feature_count = 100
const training_rows = 500

fn main() {
  // The columns overlap, so that nearly all the memory is the matrix's.
  var rng = random.new(1), seen = List<Column>(), columns = List<Column>()
  values = List.filled_by(rows + feature_count * training_rows, _ => if rng.chance(0.001) {
    F64.nan()
  } else {
    rng.normal().exp()
  })

  names = List.filled_by(feature_count, i => "x{i}")
  for i, name in names {
    seen.push(Column { name, values: values[i * training_rows..][..training_rows] })
    columns.push(Column { name, values: values[i * training_rows..][..rows] })
  }

  // This feature has drifted.
  tripled = columns[7].values.map(x => 3.0 * x)
  columns[7] = Column { name: names[7], values: tripled }

  recipe = Study.new(seen).fit(scaling: :standard, indicators: true)
  matrix = recipe.matrix(columns)
  if peak_bytes() > matrix.values.size * 8 * 5 / 4 { panic("the matrix took too much memory") }

  with_gaps = seen.filter(column => column.values.any(x => x.is_nan()))
  width = feature_count + with_gaps.size
  if with_gaps.is_empty() { panic("no indicator is tried") }
  if matrix.names != names + with_gaps.map(column => "{column.name}_missing") {
    panic("wrong names")
  }

  if matrix.rows != rows or matrix.values.size != rows * width { panic("wrong size") }

  var out = List.filled(rows, 0.0), warnings = List<Warning>()
  for i, column in columns {
    report = recipe.apply_into(column, edit out)
    warnings.extend(report.warnings)
    if matrix.masks[column.name] != (Masks { filled: report.filled, clipped: report.clipped }) {
      panic("wrong masks")
    }

    indicator = matrix.names.find("{column.name}_missing")
    for row, x in column.values {
      if matrix.values[row * width + i] != out[row] { panic("wrong value") }
      if indicator is some(at) and matrix.values[row * width + at] != F64(Int(x.is_nan())) {
        panic("wrong indicator")
      }
    }
  }

  if warnings.is_empty() { panic("no warning is tried") }
  if matrix.warnings != warnings { panic("wrong warnings") }
}
