// Measures a single-precision matrix of 1,000 features, whose bands are as short as they can be.

import cores
import numprep { Column, Study }
import random
import ./helpers/usage { peak_bytes }

const rows = 100_003
const feature_count = 1000

fn main() {
  cores.at_most(4)  // Each core needs some memory to work in.

  // The columns overlap, so that nearly all the memory is the matrix's.
  var rng = random.new(1), seen = List<Column>(), columns = List<Column>()
  values = List.filled_by(rows + feature_count, _ => rng.normal())
  names = List.filled_by(feature_count, i => "x{i}")
  for i, name in names {
    seen.push(Column { name, values: values[i..][..100] })
    columns.push(Column { name, values: values[i..][..rows] })
  }

  recipe = Study.new(seen).fit()
  before = peak_bytes()
  matrix = recipe.matrix_f32(columns)
  if peak_bytes() - before > rows * feature_count * 11 / 2 {
    panic("the matrix took too much memory")
  }

  var out = List.filled(rows, 0.0)
  for i, column in columns {
    report = recipe.apply_into(column, edit out)
    if matrix.masks[column.name].clipped != report.clipped { panic("wrong mask") }
    for row, x in out {
      if matrix.values[row * feature_count + i] != F32(x) { panic("wrong value") }
    }
  }
}
