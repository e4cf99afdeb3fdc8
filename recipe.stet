// The frozen recipe, and applying it to new data.

import json { Json }
import parallel
import ./column { Column, Problem, check_table }
import ./drift { Baseline, Tolerance, Warning, default_tolerance }
import ./kernel
import ./mask { Mask }
import ./treatment { Treatment }

// How far ahead the columns of a short batch are prefetched.
const columns_ahead = 2

pub data Feature { treatment: Treatment, baseline: Baseline }

// Nothing edits a recipe once it's made. Its features are in the order of the training columns.
pub type Recipe { pub readonly features: Map<Text, Feature> }

pub Recipe is Json { is_saved = true }

pub data Report { filled: Mask, clipped: Mask, warnings: List<Warning> }
pub data Cleaned { values: List<F64>, filled: Mask, clipped: Mask }

// The columns are in the order of the training columns.
pub data Batch { columns: Map<Text, Cleaned>, warnings: List<Warning> }

pub fn freeze(take features: Map<Text, Feature>) -> Recipe { Recipe { features } }

// Cleans a table that has the training data's columns, in any order.
pub fn Recipe.apply(self, columns: [Column], tolerance: Tolerance = default_tolerance) -> Batch
    fails Problem {
  positions = @positions_in(columns)
  var batch = Batch { columns: Map(), warnings: [] }
  batch.columns.reserve(columns.size)
  if is_worth_threads(columns) {
    results =
      parallel.filled_by(columns.size, i => @clean_feature(i, columns, positions, tolerance))
    for i, result in take results { batch.add(@features.key_at(i), result) }
  } else {
    for i in 0..columns.size {
      batch.add(@features.key_at(i), @clean_feature(i, columns, positions, tolerance))
    }
  }

  batch
}

inline fn Recipe.clean_feature(
  self,
  i: Int,
  columns: [Column],
  positions: [Int],
  tolerance: Tolerance,
) -> (Cleaned, List<Warning>) {
  (feature, column) = (@features.value_at(i), columns[positions[i]])
  next = columns[positions[min(i + columns_ahead, positions.size - 1)]].values
  (values, marks) =
    kernel.clean_to_list(feature.treatment, feature.baseline.cuts, column.values, next)
  warnings = feature.baseline.warnings(column.name, marks.tally, tolerance)
  (Cleaned { values, filled: marks.filled, clipped: marks.clipped }, warnings)
}

inline fn Batch.add(edit self, name: Str, take result: (Cleaned, List<Warning>)) {
  (cleaned, warnings) = take result
  @columns[name] = cleaned
  @warnings.append(warnings)
}

// Below these sizes, moving the results between cores takes longer than the work.
fn is_worth_threads(columns: [Column]) -> Bool {
  columns.size > 1 and columns[0].values.size >= max(128, 16_000 / columns.size)
}

// Returns where each feature is among the columns.
fn Recipe.positions_in(self, columns: [Column]) -> List<Int> fails Problem {
  if @is_in_training_order(columns) { return List.filled_by(columns.size, i => i) }

  check_table(columns)
  var found = List<Int?>.filled(@features.size, none)
  for at, column in columns {
    found[@features.position(column.name) else fail :unknown(column.name)] = at
  }

  List.filled_by(found.size, i => found[i] else fail Problem.absent(@features.key_at(i)))
}

// The usual table needs no lookups, and can't have a repeated name.
fn Recipe.is_in_training_order(self, columns: [Column]) -> Bool {
  if columns.size != @features.size { return false }
  for i, column in columns {
    if column.name != @features.key_at(i) or column.values.size != columns[0].values.size {
      return false
    }
  }

  true
}

// Cleans one column into the caller's memory, such as a reused buffer or part of a matrix.
pub fn Recipe.apply_into(
  self,
  column: Column,
  edit out: [F64],
  tolerance: Tolerance = default_tolerance,
) -> Report fails Problem {
  require out.size == column.values.size

  feature = @features.get(column.name) else fail :unknown(column.name)
  marks = kernel.clean_in_parts(feature.treatment, feature.baseline.cuts, column.values, edit out)
  warnings = feature.baseline.warnings(column.name, marks.tally, tolerance)
  Report { filled: marks.filled, clipped: marks.clipped, warnings }
}

// Returns the recipe as text that can be saved, and read by a person.
pub fn Recipe.to_json(self) -> Text { json.pretty(json.encode(self)) }

// Reads a saved recipe. It refuses one that could reverse two values or give a NaN, such as one
// whose limits were swapped by hand. The codes in it count as approved.
pub fn Recipe.from_json(text: [u8]) -> Recipe fails json.Error { json.decode_saved<Recipe>(text) }

// This is only here for its claim.
pub fn survives_saving(recipe: Recipe) -> Recipe fails json.Error {
  claim succeeds and identical(result, recipe)

  proof maps_go_by_entries()
  Recipe.from_json(recipe.to_json())
}
