// Times the whole job on a table of 100 mixed features, as a caller would run it. The times go to
// standard error. Standard output gets a digest of the answers, for comparing two builds.

import numprep { Batch, Column, Problem, Recipe, Study }
import parallel
import random

const feature_count = 100
const long_rows = 1_000_000

// Five kinds of feature take turns. Each has 3% NaNs, and every third has 3% of a code.
fn make_feature(number: Int) -> List<F64> {
  var rng = random.new(number)
  List.filled_by(long_rows, _ => {
    luck = rng.below(100)
    if luck < 3 { return F64.nan() }
    if luck < 6 and number % 3 == 0 { return -999.0 }
    match number % 5 {
      0 => 100.0 + 15.0 * rng.normal()
      1 => (3.0 + rng.normal()).exp()
      2 => F64(rng.between(18, 90))
      3 => if rng.chance(0.8) { 0.0 } else { (1.0 + rng.normal()).exp().ceil() }
      else => F64(Int(rng.chance(0.3)))
    }
  })
}

type Table { names: List<Text>, features: List<List<F64>> }

fn Table.rows(self, start: Size, count: Size) -> List<Column> {
  var columns = List<Column>()
  for i, name in @names {
    columns.push(Column { name, values: @features[i][start..start + count] })
  }

  columns
}

fn mixed(digest: u64, n: u64) -> u64 { (digest.rotate_left(5) ^ n) *% 0x9e37_79b9_7f4a_7c15 }

fn learn(columns: [Column], edit digest: u64) -> Recipe {
  var study = Study.new(columns)
  for suspect in study.suspects() {
    digest = mixed(digest, suspect.code.bits() ^ u64(suspect.count))
    if suspect.code == -999.0 { study.approve(suspect.feature, suspect.code) }
  }

  recipe = Recipe.from_json(study.fit().to_json())
  for _, feature in recipe.features {
    plan = feature.treatment
    for x in [plan.fill, plan.low, plan.transform.apply(plan.high, plan.low, plan.high)] {
      digest = mixed(digest, x.bits())
    }

    for count in feature.baseline.tally.below { digest = mixed(digest, u64(count)) }
  }

  recipe
}

// Looks at one column of a batch, so that the digest costs little beside the work.
fn look_at(batch: Batch, turn: Size, edit digest: u64) {
  cleaned = batch.columns.value_at(turn % feature_count)
  digest = mixed(digest, cleaned.values[turn % cleaned.values.size].bits())
  for count in [cleaned.filled.count(), cleaned.clipped.count(), batch.warnings.size] {
    digest = mixed(digest, u64(count))
  }
}

fn main() {
  table = Table {
    names: List.filled_by(feature_count, i => "feature_{i}"),
    features: parallel.filled_by(feature_count, make_feature),
  }

  var digest: u64 = 0
  start = Clock.monotonic()
  recipe = learn(table.rows(0, long_rows), edit digest)
  learned_long = Clock.monotonic()
  for turn in 0..200 { _ = learn(table.rows(turn * 5000, 5000), edit digest) }
  learned_short = Clock.monotonic()
  for turn in 0..10 {
    look_at(recipe.apply(table.rows(0, long_rows)), turn, edit digest)
  }

  applied_long = Clock.monotonic()
  for turn in 0..20_000 {
    look_at(recipe.apply(table.rows(turn * 100 % long_rows, 100)), turn, edit digest)
  }

  end = Clock.monotonic()
  Log.line("learn 1 x 1,000,000 rows: {(learned_long - start).ms()} ms")
  Log.line("learn 200 x 5,000 rows: {(learned_short - learned_long).ms()} ms")
  Log.line("apply 10 x 1,000,000 rows: {(applied_long - learned_short).ms()} ms")
  Log.line("apply 20,000 x 100 rows: {(end - applied_long).ms()} ms")
  Log.line("in all: {(end - start).ms()} ms")
  Console.print("digest {digest}")
  time_model_input(table)
}

// Returns the mean time of some turns.
fn time_each(turns: Size, run: fn(Int) fails Problem) -> Duration {
  require turns > 0

  start = Clock.monotonic()
  for turn in 0..turns { run(turn) }
  (Clock.monotonic() - start) / turns
}

fn time_model_input(table: Table) {
  study = Study.new(table.rows(0, long_rows))
  fitting = time_each(3, _ => { _ = study.fit(scaling: :standard) })
  Log.line("fit with standard scaling: {fitting}")

  recipe = study.fit(scaling: :standard)
  indicated = study.fit(scaling: :standard, indicators: true)
  for (turns, rows) in [(5, long_rows), (5000, 100), (5000, 1)] {
    columns = table.rows(0, rows)
    applying = time_each(turns, _ => { _ = recipe.apply(columns) })
    weaving = time_each(turns, _ => { _ = recipe.matrix(columns) })
    both = time_each(turns, _ => { _ = indicated.matrix(columns) })
    Log.line("scale {rows} rows: apply {applying}, matrix {weaving}, with indicators {both}")

    single = time_each(turns, _ => { _ = recipe.matrix_f32(columns) })
    single_both = time_each(turns, _ => { _ = indicated.matrix_f32(columns) })
    Log.line("  in single precision: matrix {single}, with indicators {single_both}")
  }

  predicted = recipe.apply(table.rows(0, long_rows)).columns["feature_1"].values
  turning = time_each(5, _ => { _ = recipe.turn_back("feature_1", predicted) })
  Log.line("turn back 1,000,000 logarithms: {turning}")
}
