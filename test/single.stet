// Makes a single-precision matrix from a million rows of 100 everyday features and their
// indicators, and compares it with the ordinary matrix.

import cores
import numprep { Column, Study }
import random
import ./helpers/usage { peak_bytes }

const rows = 1_000_000
const feature_count = 100

fn with_gaps(seed: Int, draw: fn(edit random.Rng) -> F64) -> List<F64> {
  var rng = random.new(seed)
  List.filled_by(rows + feature_count, _ => if rng.chance(0.03) {
    F64.nan()
  } else {
    draw(edit rng)
  })
}

fn main() {
  cores.at_most(4)  // Each core needs some memory to work in.

  ages = with_gaps(1, (edit rng) => F64(rng.between(18, 90)))
  prices = with_gaps(2, (edit rng) => (3.0 + rng.normal()).exp().round_to(2))
  flags = with_gaps(3, (edit rng) => F64(Int(rng.chance(0.3))))
  kinds = [ages, prices, flags]

  // The columns overlap, so that nearly all the memory is the matrix's.
  var columns = List<Column>()
  names = List.filled_by(feature_count, i => "x{i}")
  for i, name in names {
    columns.push(Column { name, values: kinds[i % 3][i..][..rows] })
  }

  recipe = Study.new(columns).fit(scaling: :standard, indicators: true)

  // This feature has drifted.
  columns[0] = Column { name: names[0], values: prices[..rows] }

  single = recipe.matrix_f32(columns)
  if peak_bytes() > 900_000_000 + kinds.size * rows * 8 { panic("the matrix took too much memory") }

  ordinary = recipe.matrix(columns)
  if single.rows != rows or single.values.size != 200_000_000 { panic("wrong size") }
  if single.names != ordinary.names { panic("wrong names") }
  if single.masks != ordinary.masks { panic("wrong masks") }
  if single.warnings.is_empty() { panic("no warning is tried") }
  if single.warnings != ordinary.warnings { panic("wrong warnings") }
  for at, cell in single.values {
    if cell.bits() != F32(ordinary.values[at]).bits() { panic("wrong value") }
  }
}
