// Cleans a table into one flat array. It's done in *bands* of rows, each small enough to stay in
// the cache while its columns are woven into rows, so no second copy of the table is made.
//
// There are three layers: `clean_table` splits the rows into *sections*, `clean_section` splits
// each of those into bands, and `clean_band` does the cleaning.

part of recipe

// A band has about this many cells, unless that's under one word of a mask for each feature.
const band_cells = 1 << 16

// A band's marks can take over half as much memory as its cells. Each section joins its own, so
// that they're never all kept at once.
const max_sections = 64

pub data Masks { filled: Mask, clipped: Mask }

// The cell in row r and column c is `values[r * names.size + c]`. The masks are in training order.
pub data Matrix<C = F64> {
  values: List<C>,
  rows: Size,
  names: List<Text>,
  masks: Map<Text, Masks>,
  warnings: List<Warning>,
}

// Returns the positions of the features that have indicators, in order.
fn Recipe.indicated(self) -> List<Int> {
  claim every i in result {
    0 <= i < @features.size and @features.value_at(i).has_indicator
  }

  claim every i in 0..@features.size {
    if @features.value_at(i).has_indicator { result.has(i) }
  }

  claim every k in 1..result.size { result[k - 1] < result[k] }

  var found = List<Int>()
  for i in 0..@features.size {
    if @features.value_at(i).has_indicator { found.push(i) }
  }

  found
}

// Returns the names of the matrix's columns, in order.
pub fn Recipe.matrix_names(self) -> List<Text> {
  claim result.size == @features.size + @indicated().size
  claim every i in 0..@features.size { result[i] == @features.key_at(i) }
  claim every k, i in @indicated() {
    result[@features.size + k] == @features.key_at(i) + indicator_suffix
  }

  @features.keys() + @indicated().map(i => @features.key_at(i) + indicator_suffix)
}

// Returns what belongs in a cell: a feature's cleaned value, or else an indicator's mark.
pub spec fn Recipe.cell(self, columns: [Column], indicated: [Int], row: Int, at: Int) -> F64? {
  i = if at < @features.size { at } else { try indicated.get(at - @features.size) }
  if not (0 <= i < @features.size) { return none }
  x = try columns[try find_named(columns, @features.key_at(i))].values.get(row)
  treatment = @features.value_at(i).treatment
  if at < @features.size { return plain.cleaned(treatment, x) }
  if plain.is_filled(treatment, x) { 1.0 } else { 0.0 }
}

pub spec fn stored<C: Cell>(cleaned: F64?) -> C? { C.from_cleaned(try cleaned) }

// Whether these are the plain version's cells, masks and warnings for a table.
pub spec fn Recipe.makes<C: Cell>(
  self,
  columns: [Column],
  tolerance: Tolerance,
  matrix: Matrix<C>,
) -> Bool {
  matrix.values.size == matrix.rows * matrix.names.size
    and (columns.size > 0 or matrix.rows == 0)
    and (every row in 0..matrix.rows {
      every at in 0..matrix.names.size {
        identical(
          some(matrix.values[row * matrix.names.size + at]),
          stored<C>(@cell(columns, @indicated(), row, at)),
        )
      }
    })
    and matrix.masks.keys() == @features.keys()
    and (every column in columns {
      column.values.size == matrix.rows
        and matrix.masks.get(column.name) is some(masks)
        and @features.get(column.name) is some(feature)
        and masks.are_right(feature.treatment, column.values)
    })
    and identical(matrix.warnings, @warnings_up_to(@features.size, columns, tolerance))
}

// Does what `apply` does, but puts the values in one array, row after row, with any indicators.
pub fn Recipe.matrix(self, columns: [Column], tolerance: Tolerance = default_tolerance) -> Matrix
    fails Problem {
  claim succeeds == @fits(columns)
  claim if succeeds { result.names == @matrix_names() }
  claim if succeeds { @makes(columns, tolerance, result) }

  @matrix_of<F64>(columns, tolerance)
}

// Does what `matrix` does, but stores each cell as the nearest finite single-precision number.
pub fn Recipe.matrix_f32(
  self,
  columns: [Column],
  tolerance: Tolerance = default_tolerance,
) -> Matrix<F32> fails Problem {
  claim succeeds == @fits(columns)
  claim if succeeds { result.names == @matrix_names() }
  claim if succeeds { @makes(columns, tolerance, result) }

  @matrix_of<F32>(columns, tolerance)
}

fn Recipe.matrix_of<C: Cell>(self, columns: [Column], tolerance: Tolerance) -> Matrix<C>
    fails Problem {
  claim succeeds == @fits(columns)
  claim if succeeds { result.names == @matrix_names() }
  claim if succeeds { @makes(columns, tolerance, result) }

  positions = @positions_in(columns)
  prove every i, at in positions { find_named(columns, @features.key_at(i)) == at }

  layout = Layout {
    columns,
    positions,
    indicated: @indicated(),
    rows: columns.first()?.values.size else 0,
  }

  var values = List.filled(layout.rows * layout.width(), C.from_cleaned(0.0))
  all_marks = @clean_table(layout, edit values)
  proof cells_by_row(self, layout, values)

  var masks = Map<Text, Masks>(), warnings = List<Warning>()
  masks.reserve(columns.size)
  spec found = all_marks
  for i, marks in take all_marks {
    invariant identical(warnings, @warnings_up_to(i, columns, tolerance))
    invariant masks.size == i and every j in 0..i {
      masks.key_at(j) == @features.key_at(j)
        and masks.value_at(j).are_right(@features.value_at(j).treatment, layout.values(j))
    }

    prove @features.value_at(i).has_marks(marks, layout.values(i))
    name = @features.key_at(i)
    warnings.append(@features.value_at(i).baseline.warnings(name, marks.tally, tolerance))
    masks[name] = Masks { filled: marks.filled, clipped: marks.clipped }
  }

  Matrix { values, rows: layout.rows, names: @matrix_names(), masks, warnings }
}

// Whether these are the plain version's masks for a column.
pub spec fn Masks.are_right(self, treatment: Treatment, values: [F64]) -> Bool {
  @filled.size == values.size
    and @clipped.size == values.size
    and plain.has_marked(treatment, values, @filled.words, @clipped.words)
}

// Where the matrix's columns come from. `positions` says where each feature is among the columns.
data Layout { columns: [Column], positions: List<Int>, indicated: List<Int>, rows: Size }

inline fn Layout.width(self) -> Int { @positions.size + @indicated.size }
inline fn Layout.values(self, feature: Int) -> [F64] { @columns[@positions[feature]].values }

fn Layout.band_rows(self) -> Int {
  claim result > 0 and result % 64 == 0

  max(1, band_cells / 64 / max(1, @width())) * 64
}

// A section is a whole number of bands. In a short table, it's just one.
fn Layout.section_rows(self) -> Int {
  claim result > 0 and result % 64 == 0

  max(1, @rows.ceil_div(max_sections)).round_up(@band_rows())
}

// Writes every cell, and returns each feature's marks.
fn Recipe.clean_table<C: Cell>(self, layout: Layout, edit out: [C]) -> List<Marks> {
  require out.size == layout.rows * layout.width()
  proved require layout.is_for(self)

  claim @has_cells(layout, 0, out)
  claim @has_marks(layout, 0, layout.rows, result)

  @split_rows(layout, 0, layout.rows, layout.section_rows(), edit out, (from, to, edit cells) => {
    invariant @has_cells(layout, 0, out[..from * layout.width()])

    @clean_section(layout, from, to, edit cells)
  })
}

// Does the same for the rows from `start` to `end`.
fn Recipe.clean_section<C: Cell>(
  self,
  layout: Layout,
  start: Size,
  end: Size,
  edit out: [C],
) -> List<Marks> {
  require start <= end <= layout.rows, out.size == (end - start) * layout.width()
  proved require layout.is_for(self)

  claim @has_cells(layout, start * layout.width(), out)
  claim @has_marks(layout, start, end, result)

  @split_rows(layout, start, end, layout.band_rows(), edit out, (from, to, edit cells) => {
    invariant @has_cells(layout, start * layout.width(), out[..(from - start) * layout.width()])

    @clean_band(layout, from, to, edit cells)
  })
}

// Does the same for one band. Each of its columns is cleaned into a *strand*, and those are woven.
fn Recipe.clean_band<C: Cell>(
  self,
  layout: Layout,
  start: Size,
  end: Size,
  edit out: [C],
) -> List<Marks> {
  require start <= end <= layout.rows, out.size == (end - start) * layout.width()
  proved require layout.is_for(self)

  claim @has_cells(layout, start * layout.width(), out)
  claim @has_marks(layout, start, end, result)

  count = layout.positions.size
  var strands = List<List<F64>>(), all_marks = List<Marks>()
  strands.reserve(layout.width())
  all_marks.reserve(count)
  for i in 0..count {
    invariant strands.size == i and @has_strands(layout, start, end, strands)
    invariant all_marks.size == i and every j in 0..i {
      @features.value_at(j).has_marks(all_marks[j], layout.values(j)[start..end])
    }

    feature = @features.value_at(i)
    next = layout.values(min(i + columns_ahead, count - 1))[start..end]
    (values, marks) = kernel.clean_to_list(
      feature.treatment,
      feature.baseline.cuts,
      layout.values(i)[start..end],
      next,
    )
    strands.push(values)
    all_marks.push(marks)
  }

  for k, i in layout.indicated {
    invariant strands.size == count + k and @has_strands(layout, start, end, strands)

    indicator = ones_and_zeros(all_marks[i].filled)
    proof an_indicator_is_a_strand(self, layout, start, end, k, all_marks[i], indicator)
    strands.push(indicator)
  }

  weave(strands, end - start, edit out)
  proof strands_make_cells(self, layout, start, end, strands, out)
  all_marks
}

// Splits the rows from `start` to `end` into parts, cleans those side by side, and joins their
// marks.
inline fn Recipe.split_rows<C: Cell>(
  self,
  layout: Layout,
  start: Size,
  end: Size,
  part_rows: Size,
  edit out: [C],
  clean_part: pure fn(Int, Int, edit [C]) -> List<Marks>,
) -> List<Marks> {
  require start <= end <= layout.rows, out.size == (end - start) * layout.width()
  proved require layout.is_for(self), part_rows > 0, part_rows % 64 == 0

  (rows, width) = (end - start, layout.width())
  if rows <= part_rows { return clean_part(start, end, edit out) }

  bounds = kernel.part_bounds(rows, part_rows)
  cell_bounds = bounds.map(row => row * width)
  parts = parallel.map_parts(edit out, cell_bounds, (at, edit cells) => {
    clean_part(start + bounds[at], start + bounds[at + 1], edit cells)
  })

  @join_all_marks(layout, start, end, parts, bounds)
}

// Joins every feature's marks. The parts' bounds count from `start`.
fn Recipe.join_all_marks(
  self,
  layout: Layout,
  start: Size,
  end: Size,
  parts: [List<Marks>],
  bounds: [Int],
) -> List<Marks> {
  proved require layout.is_for(self), start <= end <= layout.rows
  proved require bounds.size == parts.size + 1, bounds[0] == 0, bounds[parts.size] == end - start
  proved require every at, part in parts {
    bounds[at] % 64 == 0
      and 0 <= bounds[at] <= bounds[at + 1] <= end - start
      and @has_marks(layout, start + bounds[at], start + bounds[at + 1], part)
  }

  claim @has_marks(layout, start, end, result)

  parallel.filled_by(
    layout.positions.size,
    i => join_feature_marks(parts, i, @features.value_at(i), layout.values(i)[start..end], bounds),
  )
}

// Joins the marks that each part has for the feature at `i`.
fn join_feature_marks(
  parts: [List<Marks>],
  i: Size,
  feature: Feature,
  values: [F64],
  bounds: [Int],
) -> Marks {
  proved require bounds.size == parts.size + 1, bounds[0] == 0, bounds[parts.size] == values.size
  proved require every at, part in parts {
    bounds[at] % 64 == 0
      and 0 <= bounds[at] <= bounds[at + 1] <= values.size
      and i < part.size
      and feature.has_marks(part[i], values[bounds[at]..bounds[at + 1]])
  }

  claim feature.has_marks(result, values)

  Marks.end_to_end(
    parts.map(part => part[i]),
    values.size,
    proof_only(feature.treatment),
    proof_only(feature.baseline.cuts),
    proof_only(values),
    proof_only(bounds),
  )
}

fn ones_and_zeros(mask: Mask) -> List<F64> {
  claim result.size == mask.size
  claim every row, x in result {
    identical(x, if mask.has(row) { 1.0 } else { 0.0 })
  }

  List.filled_by(mask.size, row => if mask.has(row) { 1.0 } else { 0.0 })
}

// Writes some columns row after row.
fn weave<C: Cell>(strands: [List<F64>], rows: Size, edit out: [C]) {
  require out.size == rows * strands.size, every strand in strands { strand.size == rows }

  claim is_woven(strands, out, out.size)

  width = strands.size
  for row in 0..rows {
    for i, strand in strands { out[row * width + i] = C.from_cleaned(strand[row]) }
  }
}
