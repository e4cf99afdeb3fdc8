// Small tables, whose columns are named a, b and c.

import numprep { Column, Matrix, Recipe, Study }

pub fn a(values: [F64]) -> Column { Column { name: "a", values } }
pub fn b(values: [F64]) -> Column { Column { name: "b", values } }
pub fn c(values: [F64]) -> Column { Column { name: "c", values } }

pub const nan = F64.nan()

pub fn study_with_gaps(second_name: Str = "b") -> Study {
  Study.new([
    a([10.0, nan, 30.0, 20.0]),
    Column { name: second_name, values: [1.0, 2.0, 3.0, 4.0] },
    c([0.0, 1.0, 999.0, 1.0]),
  ])
}

pub fn recipe_with_indicators() -> Recipe {
  var study = study_with_gaps()
  study.approve("c", 999.0)
  study.fit(scaling: :range, indicators: true)
}

pub fn matrix_with_gaps(recipe: Recipe) -> Matrix {
  recipe.matrix([c([1.0, 999.0]), b([nan, 4.0]), a([nan, 50.0])])
}
