// Times the vector code against the plain version, in nanoseconds for each value, and then each
// step of the whole job.

import random
import ../column { Column }
import ../kernel
import ../plain
import ../study { Study }
import ../transform { Transform }
import ../treatment { Treatment }

const cuts = [0.3, 0.5, 1.0, 2.0, 3.6]

// Returns skewed values, of which 5% are NaN and 5% are the code 999.
fn sample(size: Size) -> List<F64> {
  var rng = random.new(1)
  List.filled_by(size, _ => match rng.below(20) {
    0 => F64.nan()
    1 => 999.0
    else => rng.normal().exp()
  })
}

// Returns the time for each value in the fastest of several runs.
fn best_time(size: Size, run: fn()) -> Text {
  var best = F64.infinity()
  repeats = max(1, 2_000_000 / size)
  for _ in 0..7 {
    start = Clock.monotonic()
    for _ in 0..repeats { run() }
    best = min(best, (Clock.monotonic() - start).float_seconds())
  }

  (best * 1e9 / F64(size * repeats)).to_fixed(2)
}

fn compare(values: [F64], transform: Transform) {
  treatment = Treatment { codes: [999.0], fill: 1.0, low: 0.1, high: 10.0, transform }
  size = values.size
  var expected = List.filled(size, 0.0)
  var filled = List.filled(size, false)
  var clipped = List.filled(size, false)
  plain_time = best_time(size, () => {
    for row, x in values {
      expected[row] = plain.cleaned(treatment, x)
      filled[row] = plain.is_filled(treatment, x)
      clipped[row] = plain.is_clipped(treatment, x)
    }
  })

  var out = List.filled(size, 0.0)
  var marks = kernel.clean(treatment, cuts, values, edit out)
  vector_time = best_time(size, () => { marks = kernel.clean(treatment, cuts, values, edit out) })
  for row in 0..size {
    if (out[row], marks.filled.has(row), marks.clipped.has(row))
        != (expected[row], filled[row], clipped[row]) {
      panic("the vector code differs from the plain version")
    }
  }

  Console.print("{size} values, {transform}: plain {plain_time} ns, vector {vector_time} ns")
}

fn time_whole_job(title: Str, columns: [Column]) {
  start = Clock.monotonic()
  var study = Study.new(columns)
  examined = Clock.monotonic()
  for suspect in study.suspects() { study.approve(suspect.feature, suspect.code) }
  searched = Clock.monotonic()
  recipe = study.fit()
  fitted = Clock.monotonic()
  batch = recipe.apply(columns)
  applied = Clock.monotonic()
  if not batch.warnings.is_empty() { panic("the training data drifted from itself") }

  Console.print(title)
  Console.print("  examine {(examined - start).ms()} ms, suspects {(searched - examined).ms()} ms")
  Console.print("  fit {(fitted - searched).ms()} ms, apply {(applied - fitted).ms()} ms")
}

fn main() {
  for size in [10_000, 10_000_000] {
    values = sample(size)
    for transform in [Transform.identity, :root, :log(0.1)] { compare(values, transform) }
  }

  long = sample(10_000_000)
  time_whole_job("1 column of 10,000,000", [Column { name: "x", values: long }])

  piles = List.filled_by(long.size, row => long[row / 3])
  time_whole_job("The same, with every value in a pile", [Column { name: "x", values: piles }])

  names = List.filled_by(10_000, i => "x{i}")
  var wide = List<Column>()
  for i, name in names {
    wide.push(Column { name, values: long[i * 1000..(i + 1) * 1000] })
  }

  time_whole_job("10,000 columns of 1,000", wide)
}
