// The frozen recipe, and applying it to new data.

part matrix, saving, proofs/matrix

import json { Json }
import parallel
import ./cell { Cell }
import ./column { Column, Problem, check_table, is_table }
import ./drift { Baseline, Tolerance, Warning, default_tolerance }
import ./kernel { Marks }
import ./mask { Mask }
import ./plain
import ./predictions { Predictions }
import ./treatment { Treatment }

// How far ahead the columns of a short batch are prefetched.
const columns_ahead = 2

pub const indicator_suffix = "_missing"

// An *indicator* is a column of the matrix that says which of a feature's rows were filled.
pub data Feature { treatment: Treatment, baseline: Baseline, has_indicator: Bool = false }

// Nothing edits a recipe once it's made. Its features are in the order of the training columns.
pub type Recipe { pub readonly features: Map<Text, Feature> }
  where every name, _ in features { not is_indicator_name(features, name) }

pub data Report { filled: Mask, clipped: Mask, warnings: List<Warning> }
pub data Cleaned { values: List<F64>, filled: Mask, clipped: Mask }

// The columns are in the order of the training columns.
pub data Batch { columns: Map<Text, Cleaned>, warnings: List<Warning> }

// Every recipe is made here, whether it was fitted or loaded.
pub fn freeze(take features: Map<Text, Feature>) -> Recipe fails Problem {
  claim fails == any name, _ in old features { is_indicator_name(old features, name) }
  claim if succeeds { identical(result.features, old features) }

  for name, _ in features {
    if is_indicator_name(features, name) { fail :name_taken(name) }
  }

  Recipe { features }
}

pub fn is_indicator_name(features: Map<Text, Feature>, name: Str) -> Bool {
  name.strip_suffix(indicator_suffix) is some(stem)
    and features.get(stem) is some(feature)
    and feature.has_indicator
}

// Whether the columns make a table that has each of the recipe's features, and no others.
pub spec fn Recipe.fits(self, columns: [Column]) -> Bool {
  is_table(columns)
    and (every column in columns { @features.has(column.name) })
    and every name, _ in @features {
      any column in columns { column.name == name }
    }
}

// Whether this is what the plain version makes of a column, by the treatment that has its name.
pub spec fn Recipe.cleans(self, column: Column, out: [F64], filled: Mask, clipped: Mask) -> Bool {
  @features.get(column.name) is some(feature)
    and plain.is_cleaning(feature.treatment, column.values, out, filled, clipped)
}

// Returns what the baseline that has a column's name says of that column's true counts.
pub spec fn Recipe.warnings_for(self, column: Column, tolerance: Tolerance) -> [Warning] {
  Feature { treatment, baseline, .. } = @features.get(column.name) else return []
  baseline.warnings(column.name, plain.tally(treatment, baseline.cuts, column.values), tolerance)
}

// Returns the warnings for the first `count` features of a table, in order.
pub spec fn Recipe.warnings_up_to(
  self,
  count: Int,
  columns: [Column],
  tolerance: Tolerance,
) -> [Warning] {
  if not (0 < count <= @features.size) { return [] }
  earlier = @warnings_up_to(count - 1, columns, tolerance)
  at = find_named(columns, @features.key_at(count - 1)) else return earlier
  earlier + @warnings_for(columns[at], tolerance)
}

spec fn find_named(columns: [Column], name: Str) -> Int? {
  columns.find_where(column => column.name == name)
}

// Cleans a table that has the training data's columns, in any order.
pub fn Recipe.apply(self, columns: [Column], tolerance: Tolerance = default_tolerance) -> Batch
    fails Problem {
  claim never panics
  claim succeeds == @fits(columns)
  claim if succeeds { result.columns.keys() == @features.keys() }
  claim if succeeds {
    every column in columns {
      result.columns.get(column.name) is some(cleaned)
        and @cleans(column, cleaned.values, cleaned.filled, cleaned.clipped)
    }
  }

  claim if succeeds {
    identical(result.warnings, @warnings_up_to(@features.size, columns, tolerance))
  }

  positions = @positions_in(columns)
  prove every i, at in positions { find_named(columns, @features.key_at(i)) == at }

  var batch = Batch { columns: Map(), warnings: [] }
  batch.columns.reserve(columns.size)
  if is_worth_threads(columns) {
    results =
      parallel.filled_by(columns.size, i => @clean_feature(i, columns, positions, tolerance))
    for i, result in take results {
      invariant @has_cleaned(i, columns, positions, batch)
      invariant identical(batch.warnings, @warnings_up_to(i, columns, tolerance))

      batch.add(@features.key_at(i), result)
    }
  } else {
    for i in 0..columns.size {
      invariant @has_cleaned(i, columns, positions, batch)
      invariant identical(batch.warnings, @warnings_up_to(i, columns, tolerance))

      batch.add(@features.key_at(i), @clean_feature(i, columns, positions, tolerance))
    }
  }

  batch
}

// Whether each feature's column is at its position, and there are no other columns.
spec fn Recipe.is_matched(self, columns: [Column], positions: [Int]) -> Bool {
  positions.size == @features.size == columns.size and every i, at in positions {
    0 <= at < columns.size and columns[at].name == @features.key_at(i)
  }
}

// Whether a batch has just the first `count` features.
spec fn Recipe.has_cleaned(
  self,
  count: Int,
  columns: [Column],
  positions: [Int],
  batch: Batch,
) -> Bool {
  @is_matched(columns, positions)
    and batch.columns.size == count <= positions.size
    and every i in 0..count {
      batch.columns.key_at(i) == @features.key_at(i)
        and @cleans(
          columns[positions[i]],
          batch.columns.value_at(i).values,
          batch.columns.value_at(i).filled,
          batch.columns.value_at(i).clipped,
        )
    }
}

inline fn Recipe.clean_feature(
  self,
  i: Int,
  columns: [Column],
  positions: [Int],
  tolerance: Tolerance,
) -> (Cleaned, List<Warning>) {
  claim if @is_matched(columns, positions) {
    @cleans(columns[positions[i]], result.0.values, result.0.filled, result.0.clipped)
      and identical(result.1, @warnings_for(columns[positions[i]], tolerance))
  }

  (feature, column) = (@features.value_at(i), columns[positions[i]])
  next = columns[positions[min(i + columns_ahead, positions.size - 1)]].values
  (values, marks) =
    kernel.clean_to_list(feature.treatment, feature.baseline.cuts, column.values, next)
  warnings = feature.baseline.warnings(column.name, marks.tally, tolerance)
  (Cleaned { values, filled: marks.filled, clipped: marks.clipped }, warnings)
}

inline fn Batch.add(edit self, name: Str, take result: (Cleaned, List<Warning>)) {
  (cleaned, warnings) = take result
  @columns[name] = cleaned
  @warnings.append(warnings)
}

// Below these sizes, moving the results between cores takes longer than the work.
fn is_worth_threads(columns: [Column]) -> Bool {
  columns.size > 1 and columns[0].values.size >= max(128, 16_000 / columns.size)
}

// Returns where each feature is among the columns.
fn Recipe.positions_in(self, columns: [Column]) -> List<Int> fails Problem {
  claim succeeds == @fits(columns)
  claim if succeeds { @is_matched(columns, result) }

  if @is_in_training_order(columns) { return List.filled_by(columns.size, i => i) }

  check_table(columns)
  var found = List<Int?>.filled(@features.size, none)
  for at, column in columns {
    invariant every j in 0..at {
      @features.position(columns[j].name) is some(i) and found[i] == j
    }

    invariant every i in 0..found.size {
      if found[i] is some(j) { 0 <= j < at and columns[j].name == @features.key_at(i) }
    }

    found[@features.position(column.name) else fail :unknown(column.name)] = at
  }

  proof pigeonhole(columns, column => column.name, @features.keys())
  positions =
    List.filled_by(found.size, i => found[i] else fail Problem.absent(@features.key_at(i)))
  prove every i, at in positions { found[i] == at }
  proof pigeonhole_in_range(positions, at => at, 0, columns.size)
  positions
}

// The usual table needs no lookups, and can't have a repeated name.
fn Recipe.is_in_training_order(self, columns: [Column]) -> Bool {
  claim if result {
    columns.size == @features.size and every i, column in columns {
      column.name == @features.key_at(i) and column.values.size == columns[0].values.size
    }
  }

  if columns.size != @features.size { return false }
  for i, column in columns {
    if column.name != @features.key_at(i) or column.values.size != columns[0].values.size {
      return false
    }
  }

  true
}

// Cleans one column into the caller's memory, such as a reused buffer or part of a matrix.
pub fn Recipe.apply_into(
  self,
  column: Column,
  edit out: [F64],
  tolerance: Tolerance = default_tolerance,
) -> Report fails Problem {
  require out.size == column.values.size

  claim never panics
  claim succeeds == @features.has(column.name)
  claim if succeeds { @cleans(column, out, result.filled, result.clipped) }
  claim if succeeds { identical(result.warnings, @warnings_for(column, tolerance)) }
  claim if fails { identical(out, old out) }

  feature = @features.get(column.name) else fail :unknown(column.name)
  marks = kernel.clean_in_parts(feature.treatment, feature.baseline.cuts, column.values, edit out)
  warnings = feature.baseline.warnings(column.name, marks.tally, tolerance)
  Report { filled: marks.filled, clipped: marks.clipped, warnings }
}

// Undoes a feature's scaling and transform, which takes predictions to its own units and limits.
pub fn Recipe.turn_back(self, feature: Str, predicted: [F64]) -> Predictions fails Problem {
  claim succeeds == @features.has(feature)
  claim if succeeds { result.come_from(@features[feature].treatment, predicted) }

  treatment = @features.get(feature)?.treatment else fail :unknown(feature)
  predictions.turn_back(treatment, predicted)
}
