// Those of NOTES.md's rules that are about cleaning, approving, saving, single precision and
// turning back, as a caller would put them. They're about a caller's own calls, and the public
// claims don't name the plain version, so a slip that's in both versions would still break them.
// This file is only here for its proofs.
//
// The rules for the limits and the matrix's cells are claims of `Study.fit` and `Recipe.matrix`.
// Those for far rows and skew aren't proved, and README.md says how they're checked.

import json
import ./cell { Cell }
import ./column { Column, Problem }
import ./drift { Tolerance }
import ./limits { ClipShare }
import ./plain
import ./predictions
import ./recipe {
  Feature, Recipe, a_feature_has_its_cells, right_masks_are_equal, single_cells_are_finite,
}
import ./scale { Scaling }
import ./study { Study }
import ./transform

// One value in a table, and how the table is cleaned. With a buffer, that's by `apply_into`.
pub data Request { table: [Column], at: Size, row: Size, tolerance: Tolerance, buffer: List<F64>? }
  where at < table.size and row < table[at].values.size

spec fn Request.name(self) -> Str { @table[@at].name }
spec fn Request.given(self) -> F64 { @table[@at].values[@row] }

data Outcome { value: F64, is_filled: Bool, is_clipped: Bool }

fn outcome(recipe: Recipe, request: Request) -> Outcome fails Problem {
  claim if succeeds {
    recipe.features.get(request.name()) is some(feature)
      and identical(result.value, plain.cleaned(feature.treatment, request.given()))
      and result.is_filled == plain.is_filled(feature.treatment, request.given())
      and result.is_clipped == plain.is_clipped(feature.treatment, request.given())
  }

  (column, row) = (request.table[request.at], request.row)
  if request.buffer is some(buffer) {
    var out = copy buffer
    report = recipe.apply_into(column, edit out, request.tolerance)
    return Outcome {
      value: out[row],
      is_filled: report.filled.has(row),
      is_clipped: report.clipped.has(row),
    }
  }

  batch = recipe.apply(request.table, request.tolerance)
  cleaned = batch.columns[column.name]
  Outcome {
    value: cleaned.values[row],
    is_filled: cleaned.filled.has(row),
    is_clipped: cleaned.clipped.has(row),
  }
}

pub proof fn a_value_is_cleaned_the_same_in_every_batch(recipe: Recipe, a: Request, b: Request) {
  require a.name() == b.name(), identical(a.given(), b.given())

  claim if outcome(recipe, a) returns first and outcome(recipe, b) returns second {
    identical(first, second)
  }
}

pub proof fn valid_values_keep_order(recipe: Recipe, a: Request, b: Request) {
  require a.name() == b.name(), a.given() <= b.given()

  claim if outcome(recipe, a) returns first and outcome(recipe, b) returns second {
    first.is_filled or second.is_filled or first.value <= second.value
  }

  if recipe.features.get(a.name()) is some(feature)
      and not plain.is_filled(feature.treatment, a.given())
      and not plain.is_filled(feature.treatment, b.given()) {
    plain.valid_values_keep_order(feature.treatment, a.given(), b.given())
  }
}

pub proof fn every_value_comes_out_finite(recipe: Recipe, request: Request) {
  claim if outcome(recipe, request) returns cleaned { cleaned.value.is_finite() }

  if recipe.features.get(request.name()) is some(feature) {
    plain.every_value_comes_out_finite(feature.treatment, request.given())
  }
}

pub proof fn the_masks_say_what_was_done(recipe: Recipe, request: Request) {
  require recipe.features.has(request.name())

  spec x = request.given()
  spec plan = recipe.features[request.name()].treatment

  claim if outcome(recipe, request) returns cleaned {
    cleaned.is_filled == (x.is_nan() or plan.codes.has(x))
      and cleaned.is_clipped == (not cleaned.is_filled and not (plan.low <= x <= plan.high))
  }

  claim if outcome(recipe, request) returns cleaned {
    identical(
      cleaned.value,
      plan.scale.apply(
        plan.transform.apply(
          if cleaned.is_filled {
            plan.fill
          } else if not cleaned.is_clipped {
            x
          } else if x < plan.low {
            plan.low
          } else {
            plan.high
          },
          plan.low,
          plan.high,
        ),
        plan.transform.apply(plan.low, plan.low, plan.high),
        plan.transform.apply(plan.high, plan.low, plan.high),
      ),
    )
  }
}

pub proof fn equal_limits_are_scaled_to_zero(recipe: Recipe, request: Request) {
  require recipe.features.has(request.name())

  spec plan = recipe.features[request.name()].treatment

  claim if plan.scale is not :unscaled and plan.low == plan.high {
    if outcome(recipe, request) returns cleaned { cleaned.value == 0.0 }
  }

  if plan.low == plan.high {
    transform.keeps_order(plan.transform, plan.low, plan.high, plan.low, plan.high)
  }
}

pub proof fn range_takes_the_limits_to_zero_and_one(recipe: Recipe, request: Request) {
  require recipe.features.has(request.name())

  spec x = request.given()
  spec plan = recipe.features[request.name()].treatment
  spec (bottom, top) = (plan.transformed_limits().0, plan.transformed_limits().1)

  require plan.scale is :range, bottom != top

  claim if outcome(recipe, request) returns cleaned and not cleaned.is_filled {
    0.0 <= cleaned.value <= 1.0
      and (if x <= plan.low { cleaned.value == 0.0 })
      and (if x >= plan.high { cleaned.value == 1.0 })
  }

  plain.stays_between_the_limits(plan, x)
  transform.stays_finite(plan.transform, plan.low, plan.low, plan.high)
  transform.stays_finite(plan.transform, plan.high, plan.low, plan.high)
  transform.keeps_order(plan.transform, plan.low, plan.high, plan.low, plan.high)
  scale.range_is_exact(bottom, top)
}

pub proof fn single_precision_only_rounds_the_cells(
  recipe: Recipe,
  table: [Column],
  tolerance: Tolerance,
) {
  claim if recipe.matrix(table, tolerance) returns ordinary
      and recipe.matrix_f32(table, tolerance) returns single {
    single.rows == ordinary.rows
      and single.names == ordinary.names
      and single.masks.keys() == ordinary.masks.keys()
      and identical(single.warnings, ordinary.warnings)
      and single.values.size == ordinary.values.size
  }

  claim if recipe.matrix(table, tolerance) returns ordinary
      and recipe.matrix_f32(table, tolerance) returns single {
    every column in table { single.masks[column.name] == ordinary.masks[column.name] }
  }

  claim if recipe.matrix(table, tolerance) returns ordinary
      and recipe.matrix_f32(table, tolerance) returns single {
    every row in 0..single.rows {
      every at in 0..single.names.size {
        cell.is_rounded(
          ordinary.values[row * single.names.size + at],
          single.values[row * single.names.size + at],
        )
      }
    }
  }

  if recipe.matrix(table, tolerance) returns ordinary
      and recipe.matrix_f32(table, tolerance) returns single {
    prove every column in table { single.masks[column.name] == ordinary.masks[column.name] } by {
      right_masks_are_equal(
        single.masks[column.name],
        ordinary.masks[column.name],
        recipe.features[column.name].treatment,
        column.values,
      )
    }
  }
}

// Returns the single-precision cell that's in a value's row, under its column's name.
fn single_cell(recipe: Recipe, request: Request) -> F32 fails Problem {
  claim if succeeds {
    recipe.features.get(request.name()) is some(feature)
      and identical(result, F32.from_cleaned(plain.cleaned(feature.treatment, request.given())))
  }

  matrix = recipe.matrix_f32(request.table, request.tolerance)
  at = matrix.names.find(request.table[request.at].name) else panic("each feature is a column")
  proof a_feature_has_its_cells(
    recipe, request.table, request.tolerance, matrix, request.at, request.row, at,
  )
  matrix.values[request.row * matrix.names.size + at]
}

pub proof fn single_precision_keeps_order(recipe: Recipe, a: Request, b: Request) {
  require recipe.features.has(a.name()), a.name() == b.name(), a.given() <= b.given()

  spec plan = recipe.features[a.name()].treatment

  require not plan.codes.has(a.given()), not plan.codes.has(b.given())

  claim if single_cell(recipe, a) returns first and single_cell(recipe, b) returns second {
    first <= second
  }

  plain.valid_values_keep_order(plan, a.given(), b.given())
  cell.rounding_keeps_order(plain.cleaned(plan, a.given()), plain.cleaned(plan, b.given()))
}

pub proof fn every_single_precision_cell_is_finite(
  recipe: Recipe,
  table: [Column],
  tolerance: Tolerance,
) {
  claim if recipe.matrix_f32(table, tolerance) returns single {
    every row in 0..single.rows {
      every at in 0..single.names.size { single.values[row * single.names.size + at].is_finite() }
    }
  }

  if recipe.matrix_f32(table, tolerance) returns single {
    single_cells_are_finite(recipe, table, tolerance, single)
  }
}

// One prediction among others for a feature.
pub data Guess { feature: Str, all: [F64], row: Size } where row < all.size

spec fn Guess.given(self) -> F64 { @all[@row] }

fn turned_back(recipe: Recipe, guess: Guess) -> Outcome fails Problem {
  claim if succeeds {
    recipe.features.get(guess.feature) is some(Feature { treatment: plan, .. })
      and identical(
        result.value,
        predictions.turned_back(
          plan,
          plan.transformed_limits(),
          plan.cleaned_limits(),
          guess.given(),
        ),
      )
      and result.is_filled == guess.given().is_nan()
      and result.is_clipped
        == (guess.given() < plan.cleaned_limits().0 or guess.given() > plan.cleaned_limits().1)
  }

  back = recipe.turn_back(guess.feature, guess.all)
  Outcome {
    value: back.values[guess.row],
    is_filled: back.filled.has(guess.row),
    is_clipped: back.clipped.has(guess.row),
  }
}

pub proof fn predictions_keep_order(recipe: Recipe, a: Guess, b: Guess) {
  require a.feature == b.feature, a.given() <= b.given()

  claim if turned_back(recipe, a) returns first and turned_back(recipe, b) returns second {
    first.value <= second.value
  }

  if recipe.features.get(a.feature) is some(feature) {
    predictions.keeps_order(feature.treatment, a.given(), b.given())
  }
}

pub proof fn a_prediction_comes_back_within_the_limits(recipe: Recipe, guess: Guess) {
  require recipe.features.has(guess.feature)

  spec plan = recipe.features[guess.feature].treatment

  claim if turned_back(recipe, guess) returns back {
    plan.low <= back.value <= plan.high
      and back.value.is_finite()
      and back.is_filled == guess.given().is_nan()
      and if back.is_filled { identical(back.value, plan.fill) and not back.is_clipped }
  }

  if not guess.given().is_nan() { predictions.keeps_order(plan, guess.given(), guess.given()) }
}

// `low` and `high` clean a feature's two limits.
pub proof fn a_prediction_past_a_cleaned_limit_is_clipped(
  recipe: Recipe,
  low: Request,
  high: Request,
  guess: Guess,
) {
  require recipe.features.has(guess.feature), low.name() == high.name() == guess.feature

  spec p = guess.given()
  spec plan = recipe.features[guess.feature].treatment

  require low.given() == plan.low, high.given() == plan.high
  require not plan.codes.has(plan.low), not plan.codes.has(plan.high)

  claim if outcome(recipe, low) returns least
      and outcome(recipe, high) returns most
      and turned_back(recipe, guess) returns back {
    back.is_clipped == (p < least.value or p > most.value)
      and (if p <= least.value { identical(back.value, plan.low) })
      and (if p >= most.value and p > least.value { identical(back.value, plan.high) })
  }

  plain.stays_between_the_limits(plan, low.given())
  plain.stays_between_the_limits(plan, high.given())
}

pub proof fn a_cleaned_value_turns_back_unmarked(recipe: Recipe, request: Request, guess: Guess) {
  require request.name() == guess.feature

  claim if outcome(recipe, request) returns cleaned and turned_back(recipe, guess) returns back {
    if guess.given() == cleaned.value { not back.is_filled and not back.is_clipped }
  }

  if recipe.features.get(guess.feature) is some(feature) {
    plain.stays_between_the_limits(feature.treatment, request.given())
  }
}

pub fn survives_saving(recipe: Recipe) -> Recipe fails json.Error {
  claim succeeds and identical(result, recipe)

  proof maps_go_by_entries()
  Recipe.from_json(recipe.to_json())
}

pub data Approval { feature: Text, code: F64 }

// The whole job, from training data to a saved recipe, and then to one cleaned value.
pub fn only_approved_codes_are_filled(
  training: [Column],
  approvals: [Approval],
  clip_share: ClipShare,
  scaling: Scaling,
  indicators: Bool,
  request: Request,
) -> Bool fails Problem | json.Error {
  claim if succeeds {
    result
      == (request.given().is_nan() or any approval in approvals {
        approval.feature == request.name() and approval.code == request.given()
      })
  }

  var study = Study.new(training)
  _ = study.suspects()
  for i, approval in approvals {
    invariant study.is_approved(request.name(), request.given()) == any earlier in approvals[..i] {
      earlier.feature == request.name() and earlier.code == request.given()
    }

    study.approve(approval.feature, approval.code)
  }

  outcome(survives_saving(study.fit(clip_share, scaling, indicators)), request).is_filled
}
