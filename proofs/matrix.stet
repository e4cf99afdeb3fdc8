// Why the bands, once they're woven, have every cell in its place.

part of recipe

// Whether it has a column of the right length for each of a recipe's features, and no others.
spec fn Layout.is_for(self, recipe: Recipe) -> Bool {
  recipe.is_matched(@columns, @positions)
    and (every column in @columns { column.values.size == @rows })
    and (@columns.size > 0 or @rows == 0)
    and (every i, at in @positions { find_named(@columns, recipe.features.key_at(i)) == at })
    and every i in @indicated { 0 <= i < recipe.features.size }
}

spec fn Feature.has_marks(self, marks: Marks, values: [F64]) -> Bool {
  marks.describe(@treatment, @baseline.cuts, values)
}

// Whether these are each feature's marks, for the rows from `start` to `end`.
spec fn Recipe.has_marks(self, layout: Layout, start: Int, end: Int, all_marks: [Marks]) -> Bool {
  layout.is_for(self)
    and 0 <= start <= end <= layout.rows
    and all_marks.size == @features.size
    and every i, marks in all_marks {
      @features.value_at(i).has_marks(marks, layout.columns[layout.positions[i]].values[start..end])
    }
}

// Returns what belongs at a place in the flat array.
spec fn Recipe.flat_cell(self, layout: Layout, at: Int) -> F64? {
  opaque

  width = layout.positions.size + layout.indicated.size
  if width == 0 {
    none
  } else {
    @cell(layout.columns, layout.indicated, at / width, at % width)
  }
}

// Whether these are the flat array's cells, from the place `first` on.
spec fn Recipe.has_cells<C: Cell>(self, layout: Layout, first: Int, cells: [C]) -> Bool {
  every at in 0..cells.size {
    identical(some(cells[at]), stored<C>(@flat_cell(layout, first + at)))
  }
}

// Whether this is the matrix's column `at`, for the rows from `start` to `end`.
spec fn Recipe.is_strand(
  self,
  layout: Layout,
  start: Int,
  end: Int,
  at: Int,
  strand: [F64],
) -> Bool {
  opaque

  strand.size == end - start and every row in 0..strand.size {
    identical(some(strand[row]), @cell(layout.columns, layout.indicated, start + row, at))
  }
}

spec fn Recipe.has_strands(
  self,
  layout: Layout,
  start: Int,
  end: Int,
  strands: [List<F64>],
) -> Bool {
  every at in 0..strands.size { @is_strand(layout, start, end, at, strands[at]) }
}

// Whether the first `count` cells are those of some columns, row after row.
spec fn is_woven<C: Cell>(strands: [List<F64>], cells: [C], count: Int) -> Bool {
  count <= cells.size
    and every at in 0..count { identical(some(cells[at]), stored<C>(woven(strands, at))) }
}

spec fn woven(strands: [List<F64>], at: Int) -> F64? {
  if strands.size == 0 or at < 0 { return none }
  try strands[at % strands.size].get(at / strands.size)
}

proof fn finding_a_cell(row: Int, at: Int, width: Int) {
  require row >= 0, 0 <= at < width

  claim (row * width + at) / width == row and (row * width + at) % width == at
}

proof fn an_indicator_is_a_strand(
  recipe: Recipe,
  layout: Layout,
  start: Int,
  end: Int,
  k: Int,
  marks: Marks,
  strand: [F64],
) {
  require layout.is_for(recipe), 0 <= start <= end <= layout.rows, 0 <= k < layout.indicated.size

  spec i = layout.indicated[k]

  require recipe.features.value_at(i).has_marks(marks, layout.values(i)[start..end])
  require strand.size == marks.filled.size
  require every row, x in strand {
    identical(x, if marks.filled.has(row) { 1.0 } else { 0.0 })
  }

  claim recipe.is_strand(layout, start, end, recipe.features.size + k, strand)
}

proof fn strands_make_cells<C: Cell>(
  recipe: Recipe,
  layout: Layout,
  start: Int,
  end: Int,
  strands: [List<F64>],
  cells: [C],
) {
  spec width = layout.positions.size + layout.indicated.size

  require 0 <= start <= end, strands.size == width, cells.size == (end - start) * width
  require recipe.has_strands(layout, start, end, strands), is_woven(strands, cells, cells.size)

  claim recipe.has_cells(layout, start * width, cells)
}

proof fn cells_by_row<C: Cell>(recipe: Recipe, layout: Layout, cells: [C]) {
  spec width = layout.positions.size + layout.indicated.size

  require cells.size == layout.rows * width, recipe.has_cells(layout, 0, cells)

  claim every row in 0..layout.rows {
    every at in 0..width {
      identical(
        some(cells[row * width + at]),
        stored<C>(recipe.cell(layout.columns, layout.indicated, row, at)),
      )
    }
  } by {
    finding_a_cell(row, at, width)
  }
}

pub proof fn right_masks_are_equal(a: Masks, b: Masks, treatment: Treatment, values: [F64]) {
  require a.are_right(treatment, values), b.are_right(treatment, values)

  claim a == b

  prove every at in 0..a.filled.words.size { a.filled.words[at] == b.filled.words[at] } by {
    same_bits(a.filled.words[at], b.filled.words[at])
  }

  prove every at in 0..a.clipped.words.size { a.clipped.words[at] == b.clipped.words[at] } by {
    same_bits(a.clipped.words[at], b.clipped.words[at])
  }
}

proof fn same_bits(a: u64, b: u64) {
  require every k in 0..64 { has_bit(a, k) == has_bit(b, k) }

  claim a == b
}

proof fn a_cell_is_finite(recipe: Recipe, columns: [Column], indicated: [Int], row: Int, at: Int) {
  claim if recipe.cell(columns, indicated, row, at) is some(x) { x.is_finite() }
  claim if stored<F32>(recipe.cell(columns, indicated, row, at)) is some(x) { x.is_finite() }

  if 0 <= at < recipe.features.size
      and find_named(columns, recipe.features.key_at(at)) is some(i)
      and columns[i].values.get(row) is some(x) {
    plain.every_value_comes_out_finite(recipe.features.value_at(at).treatment, x)
  }
}

pub proof fn single_cells_are_finite(
  recipe: Recipe,
  columns: [Column],
  tolerance: Tolerance,
  matrix: Matrix<F32>,
) {
  require recipe.makes(columns, tolerance, matrix)

  claim every row in 0..matrix.rows {
    every at in 0..matrix.names.size { matrix.values[row * matrix.names.size + at].is_finite() }
  } by {
    a_cell_is_finite(recipe, columns, recipe.indicated(), row, at)
  }
}

pub proof fn a_feature_has_its_cells(
  recipe: Recipe,
  columns: [Column],
  tolerance: Tolerance,
  matrix: Matrix<F32>,
  column: Int,
  row: Int,
  at: Int,
) {
  require recipe.fits(columns), recipe.makes(columns, tolerance, matrix)
  require 0 <= column < columns.size,
    0 <= row < matrix.rows,
    0 <= at < recipe.features.size <= matrix.names.size
  require recipe.features.key_at(at) == columns[column].name

  claim identical(
    matrix.values[row * matrix.names.size + at],
    F32.from_cleaned(
      plain.cleaned(recipe.features.value_at(at).treatment, columns[column].values[row])
    ),
  )

  prove find_named(columns, recipe.features.key_at(at)) == column
}
