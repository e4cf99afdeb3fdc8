// Compares the drift warnings with a model that's written from README.md, by other formulas. It has
// no quick screen, and shares no code or constant with the package.

import numprep { Baseline, Column, Cuts, Measure, Study, Tally }
import random

const cuts: Cuts = [1.0, 2.0, 3.0, 4.0, 5.0]

data Share { part: Int, whole: Int }

fn n_ln_n(n: Int) -> F64 {
  if n == 0 { 0.0 } else { F64(n) * F64(n).ln() }
}

fn log_likelihood(share: Share) -> F64 {
  n_ln_n(share.part) + n_ln_n(share.whole - share.part) - n_ln_n(share.whole)
}

// Returns Cohen's h, or none if chance could explain the change.
fn real_change(a: Share, b: Share) -> F64? {
  pooled = Share { part: a.part + b.part, whole: a.whole + b.whole }
  if 2.0 * (log_likelihood(a) + log_likelihood(b) - log_likelihood(pooled)) <= 20.0 { return none }
  (angle(a) - angle(b)).abs()
}

fn angle(share: Share) -> F64 { (1.0 - 2.0 * F64(share.part) / F64(share.whole)).acos() }

fn shares(tally: Tally) -> List<Share> {
  whole = tally.rows - tally.filled
  [Share { part: tally.filled, whole: tally.rows }, Share { part: tally.clipped, whole }]
    + tally.below.map(part => Share { part, whole })
}

fn expect_the_models_warnings(training: Tally, new: Tally, tolerance: F64) {
  changes = List.filled_by(7, i => real_change(shares(training)[i], shares(new)[i]) else 0.0)
  var expected = List<Measure>()
  if changes[0] > tolerance { expected.push(:filled) }
  if changes[1] > tolerance { expected.push(:clipped) }
  most = changes[2..].max() else panic("there are five cuts")

  // Cuts that moved equally far can differ by rounding here, so any of them will do.
  found = Baseline { cuts, tally: training }.warnings("x", new, tolerance).map(w => w.measure)
  if most > tolerance {
    some(:below(cut)) = found.last() else panic("no warning about a cut")
    expect changes[2 + (cuts.find(cut) else panic("no such cut"))].is_near(most, 1e-9)
    expected.push(:below(cut))
  }

  expect found == expected
}

// Returns a tally whose seven shares are near these rates.
fn tally_at(rows: Size, rates: [F64]) -> Tally {
  filled = (rates[0] * F64(rows)).to_int_clamped(0, rows)
  counts = rates.map(rate => (rate * F64(rows - filled)).to_int_clamped(0, rows - filled))
  below: [Size; 5] = [counts[2], counts[3], counts[4], counts[5], counts[6]]
  Tally { rows, filled, clipped: counts[1], below }
}

test "a few shares move, with any number of values missing" (seed: u32) {
  var rng = random.new(seed)
  (old_rows, new_rows) = (rng.below(2 << rng.below(20)), rng.below(2 << rng.below(16)))
  rates = List.filled_by(7, _ => rng.float().powi(1 + rng.below(3)))
  moves = List.filled_by(7, _ => if rng.chance(0.25) { rng.normal() } else { 0.0 })
  tolerance = [0.0, 0.05, 0.2][rng.below(3)]
  for step in 0..12 {
    moved = List.filled_by(7, i => rates[i] + moves[i] * F64(step) / F64(4 * new_rows + 1).sqrt())
    expect_the_models_warnings(tally_at(old_rows, rates), tally_at(new_rows, moved), tolerance)
  }
}

// The screen is at its tightest when something rare stops happening.
test "a share that falls to nothing is reported as soon as there's enough evidence" {
  for share in 0..7 {
    training = tally_at(10_000_000, List.filled_by(7, i => if i == share { 0.01 } else { 0.0 }))
    for rows in 980..1010 {
      expect_the_models_warnings(training, tally_at(rows, List.filled(7, 0.0)), 0.0)
    }
  }
}

test "values that go missing don't hide a change among the rest" {
  training = Tally { rows: 1000, filled: 0, clipped: 0, below: [0, 0, 500, 500, 500] }
  for present in 970..1000 {
    tally = Tally { rows: 1000, filled: 1000 - present, clipped: 0, below: [0, 0, 500, 500, 500] }
    expect_the_models_warnings(training, tally, 0.0)
  }

  sparse = Tally { rows: 10_000, filled: 9900, clipped: 0, below: [0, 0, 50, 50, 50] }
  for count in 0..=100 {
    expect_the_models_warnings(sparse, Tally { ..sparse, below: [0, 0, count, 50, 50] }, 0.0)
  }
}

fn flags(ones: Size) -> List<F64> { List.filled(ones, 1.0) + List.filled(2000 - ones, 0.0) }

test "by default a move from 50% to 60%, or from 2% to 6%, is just enough for a warning" {
  (usual, near, far) = each((1000, 1190, 1200), (40, 110, 120))
  recipe = Study.new([Column { name: "x", values: flags(usual) }]).fit()
  expect recipe.apply([Column { name: "x", values: flags(near) }]).warnings == []
  expect recipe.apply([Column { name: "x", values: flags(far) }]).warnings.size == 1
}
