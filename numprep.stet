// Learns how to fill, clip and reshape numeric features from training data, and then applies the
// same frozen recipe to new data.
//
//     var study = Study.new(training)
//     for suspect in study.suspects() { Console.print("{suspect}") }
//     study.approve("age", 999.0)
//     recipe = study.fit()
//     batch = recipe.apply(new_columns)
//
// For a model, fit with `scaling` and `indicators`, and use `recipe.matrix` and `recipe.turn_back`.
// If it takes 32-bit floats, use `recipe.matrix_f32`.

pub module

import ./column
import ./drift
import ./limits
import ./mask
import ./predictions
import ./recipe
import ./scale
import ./study
import ./suspects
import ./transform
import ./treatment

// What goes in.
pub type Column = column.Column
pub type Problem = column.Problem

// Learning.
pub type Study = study.Study
pub type Suspect = suspects.Suspect
pub type Reason = suspects.Reason
pub type ClipShare = limits.ClipShare
pub type Scaling = scale.Scaling

// What's learned.
pub type Recipe = recipe.Recipe
pub type Feature = recipe.Feature
pub type Treatment = treatment.Treatment
pub type Transform = transform.Transform
pub type Shift = transform.Shift
pub type Scale = scale.Scale
pub type Moments = scale.Moments

// What comes out.
pub type Batch = recipe.Batch
pub type Cleaned = recipe.Cleaned
pub type Report = recipe.Report
pub type Matrix = recipe.Matrix
pub type MatrixF32 = recipe.Matrix<F32>
pub type Masks = recipe.Masks
pub type Predictions = predictions.Predictions
pub type Mask = mask.Mask

// Drift.
pub type Warning = drift.Warning
pub type Measure = drift.Measure
pub type Tolerance = drift.Tolerance
pub type Baseline = drift.Baseline
pub type Cuts = drift.Cuts
pub type Tally = drift.Tally
