// Calls the package on a table of one column, which is named x.

import numprep { Cleaned, Column, Reason, Recipe, Scaling, Study }
import ./columns { pile }

pub fn study_of(values: [F64], approved: [F64] = []) -> Study {
  var study = Study.new([Column { name: "x", values }])
  for code in approved { study.approve("x", code) }
  study
}

// Each pile is a count and a value.
pub fn study_of_piles(piles: [(Int, F64)]) -> Study {
  study_of(piles.flat_map(((count, value)) => pile(count, value)))
}

pub fn found(study: Study) -> List<(F64, Reason)> {
  study.suspects().map(suspect => (suspect.code, suspect.reason))
}

pub fn fitted(values: [F64], scaling: Scaling, approved: [F64] = []) -> Recipe {
  study_of(values, approved).fit(scaling: scaling)
}

// Cleans a column by both calls, which have to agree.
pub fn clean(recipe: Recipe, values: [F64]) -> Cleaned {
  column = Column { name: "x", values }
  var out = List.filled(values.size, F64.nan())
  report = recipe.apply_into(column, edit out)
  batch = recipe.apply([column])
  expect batch.columns["x"]
    == Cleaned { values: out, filled: report.filled, clipped: report.clipped }
  batch.columns["x"]
}
