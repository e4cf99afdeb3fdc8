// Cleans a table into one flat array. It's done in *bands* of rows, each small enough to stay in
// the cache while its columns are woven into rows, so no second copy of the table is made.

part of recipe

// A band has about this many cells, unless that's under one word of a mask for each feature.
const band_cells = 1 << 16

pub data Masks { filled: Mask, clipped: Mask }

// The cell in row r and column c is `values[r * names.size + c]`. The masks are in training order.
pub data Matrix {
  values: List<F64>,
  rows: Size,
  names: List<Text>,
  masks: Map<Text, Masks>,
  warnings: List<Warning>,
}

// Returns the names of the matrix's columns, in order.
pub fn Recipe.matrix_names(self) -> List<Text> {
  var names = @features.keys()
  for name, feature in @features {
    if feature.has_indicator { names.push(name + indicator_suffix) }
  }

  names
}

// Does what `apply` does, but puts the values in one array, row after row, with any indicators.
pub fn Recipe.matrix(self, columns: [Column], tolerance: Tolerance = default_tolerance) -> Matrix
    fails Problem {
  positions = @positions_in(columns)
  names = @matrix_names()
  rows = columns.first()?.values.size else 0
  var values = List.filled(rows * names.size, 0.0)
  all_marks = @clean_in_bands(columns, positions, rows, names.size, edit values)

  var masks = Map<Text, Masks>(), warnings = List<Warning>()
  masks.reserve(columns.size)
  for i, marks in take all_marks {
    name = @features.key_at(i)
    warnings.append(@features.value_at(i).baseline.warnings(name, marks.tally, tolerance))
    masks[name] = Masks { filled: marks.filled, clipped: marks.clipped }
  }

  Matrix { values, rows, names, masks, warnings }
}

// Writes every cell, and returns each feature's marks.
fn Recipe.clean_in_bands(
  self,
  columns: [Column],
  positions: [Int],
  rows: Size,
  width: Size,
  edit out: [F64],
) -> List<Marks> {
  band_rows = max(1, band_cells / 64 / max(1, width)) * 64
  if rows <= band_rows { return @clean_band(columns, positions, 0, rows, edit out) }

  bounds = kernel.part_bounds(rows, band_rows)
  bands = parallel.map_parts(edit out, bounds.map(row => row * width), (at, edit cells) => {
    @clean_band(columns, positions, bounds[at], bounds[at + 1], edit cells)
  })

  parallel.filled_by(
    positions.size,
    i => join(bands, i, @features.value_at(i), columns[positions[i]].values, bounds),
  )
}

// Joins the marks that each band has for the feature at `i`.
fn join(bands: [List<Marks>], i: Int, feature: Feature, values: [F64], bounds: [Int]) -> Marks {
  kernel.join(
    bands.map(band => band[i]),
    values.size,
    proof_only(feature.treatment),
    proof_only(feature.baseline.cuts),
    proof_only(values),
    proof_only(bounds),
  )
}

fn Recipe.clean_band(
  self,
  columns: [Column],
  positions: [Int],
  start: Size,
  end: Size,
  edit out: [F64],
) -> List<Marks> {
  var strands = List<List<F64>>(), all_marks = List<Marks>()
  strands.reserve(positions.size)
  all_marks.reserve(positions.size)
  for i, at in positions {
    feature = @features.value_at(i)
    next = columns[positions[min(i + columns_ahead, positions.size - 1)]].values[start..end]
    (values, marks) = kernel.clean_to_list(
      feature.treatment,
      feature.baseline.cuts,
      columns[at].values[start..end],
      next,
    )
    strands.push(values)
    all_marks.push(marks)
  }

  for i, marks in all_marks {
    if @features.value_at(i).has_indicator { strands.push(ones_and_zeros(marks.filled)) }
  }

  weave(strands, end - start, edit out)
  all_marks
}

fn ones_and_zeros(mask: Mask) -> List<F64> {
  List.filled_by(mask.size, row => if mask.has(row) { 1.0 } else { 0.0 })
}

// Writes some columns row after row.
fn weave(strands: [List<F64>], rows: Size, edit out: [F64]) {
  for row in 0..rows {
    edit cells = out.chunk(row, strands.size)
    for i, strand in strands { cells[i] = strand[row] }
  }
}
