// Learns a recipe from one year's survey, and applies it to the next year's.

import numprep { Column, Recipe, Study }
import random

data Survey { ages: List<F64>, incomes: List<F64>, scores: List<F64> }

// Makes up a survey. An age of 999 means "didn't say", and some incomes were left blank.
fn Survey.new(year: Int, typical_income: F64, refusal_rate: F64) -> Survey {
  var rng = random.new(year), survey = Survey { ages: [], incomes: [], scores: [] }
  for _ in 0..2000 {
    age = F64(rng.between(18, 80))
    income = (typical_income * (0.8 * rng.normal()).exp()).round()
    survey.ages.push(if rng.chance(refusal_rate) { 999.0 } else { age })
    survey.incomes.push(if rng.chance(0.03) { F64.nan() } else { income })
    survey.scores.push((100.0 - 15.0 * rng.normal().abs()).round())
  }

  survey
}

fn Survey.columns(self) -> List<Column> {
  [
    Column { name: "age", values: @ages },
    Column { name: "income", values: @incomes },
    Column { name: "score", values: @scores },
  ]
}

fn first_few(values: [F64]) -> Text {
  values.first_items(6).map(x => x.to_fixed(2).pad_start(11)).join("")
}

fn main() {
  last_year = Survey.new(2025, typical_income: 40_000.0, refusal_rate: 0.04)
  var study = Study.new(last_year.columns())
  Console.print("Suspected missing codes")
  for suspect in study.suspects() { Console.print("  {suspect}") }

  // Approve a code only if you know what it means. This one is in the survey's codebook.
  study.approve("age", 999.0)
  saved = study.fit().to_json()

  recipe = Recipe.from_json(saved)
  Console.print("\nThe recipe")
  for name, feature in recipe.features {
    plan = feature.treatment
    Console.print(
      "  {name}: fill with {plan.fill}, clip to {plan.low}..{plan.high}, {plan.transform}"
    )
  }

  this_year = Survey.new(2026, typical_income: 55_000.0, refusal_rate: 0.2)
  batch = recipe.apply(this_year.columns())
  for column in this_year.columns() {
    cleaned = batch.columns.get(column.name) else panic("a batch has every column")
    Console.print(
      "\n{column.name}: {cleaned.filled.count()} filled, {cleaned.clipped.count()} clipped"
    )
    Console.print("  before{first_few(column.values)}\n  after {first_few(cleaned.values)}")
  }

  Console.print("\nDrift")
  for warning in batch.warnings { Console.print("  {warning}") }
}
