// The frozen recipe, and applying it to new data.

import json { Json }
import ./column { Column, Problem, check_table }
import ./drift { Baseline, Tolerance, Warning, default_tolerance }
import ./kernel
import ./mask { Mask }
import ./treatment { Treatment }

pub data Feature { treatment: Treatment, baseline: Baseline }

// Nothing edits a recipe once it's made. Its features are in the order of the training columns.
pub type Recipe { pub readonly features: Map<Text, Feature> }

pub Recipe is Json { is_saved = true }

pub data Report { filled: Mask, clipped: Mask, warnings: List<Warning> }
pub data Cleaned { values: List<F64>, filled: Mask, clipped: Mask }

// The columns are in the order of the training columns.
pub data Batch { columns: Map<Text, Cleaned>, warnings: List<Warning> }

pub fn freeze(take features: Map<Text, Feature>) -> Recipe { Recipe { features } }

// Cleans a table that has the training data's columns, in any order.
pub fn Recipe.apply(self, columns: [Column], tolerance: Tolerance = default_tolerance) -> Batch
    fails Problem {
  check_table(columns)
  var positions = Map<Text, Int>()
  for at, column in columns {
    if not @features.has(column.name) { fail :unknown(column.name) }
    positions[column.name] = at
  }

  var batch = Batch { columns: Map(), warnings: [] }
  for name, _ in @features {
    at = positions.get(name) else fail :absent(name)
    var values = List.filled(columns[at].values.size, 0.0)
    Report { filled, clipped, warnings } = @apply_into(columns[at], edit values, tolerance)
    batch.columns[name] = Cleaned { values, filled, clipped }
    batch.warnings.append(warnings)
  }

  batch
}

// Cleans one column into the caller's memory, such as a reused buffer or part of a matrix.
pub fn Recipe.apply_into(
  self,
  column: Column,
  edit out: [F64],
  tolerance: Tolerance = default_tolerance,
) -> Report fails Problem {
  require out.size == column.values.size

  feature = @features.get(column.name) else fail :unknown(column.name)
  marks = kernel.clean(feature.treatment, feature.baseline.cuts, column.values, edit out)
  warnings = feature.baseline.warnings(column.name, marks.tally(), tolerance)
  Report { filled: marks.filled, clipped: marks.clipped, warnings }
}

// Returns the recipe as text that can be saved, and read by a person.
pub fn Recipe.to_json(self) -> Text { json.pretty(json.encode(self)) }

// Reads a saved recipe. It refuses one that could reverse two values or give a NaN, such as one
// whose limits were swapped by hand. The codes in it count as approved.
pub fn Recipe.from_json(text: [u8]) -> Recipe fails json.Error { json.decode_saved<Recipe>(text) }

// This is only here for its claim.
pub fn survives_saving(recipe: Recipe) -> Recipe fails json.Error {
  claim succeeds and identical(result, recipe)

  proof maps_go_by_entries()
  Recipe.from_json(recipe.to_json())
}
