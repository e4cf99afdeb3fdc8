// A transform never leaves the clipped training values more skewed than they were.

import numprep { Treatment }
import random
import ./helpers/columns { any_column, once_each, pile, shape_count }
import ./helpers/comparisons { expect_plain_answers }
import ./helpers/one_column { clean, study_of }
import ./plain_learning { true_skew, usable }

// The skews are of every usable row, once it's clipped and once it's cleaned.
data Outcome { plan: Treatment, before: F64, after: F64 }

fn outcome(values: [F64], clip_share: F64 = 0.01) -> Outcome {
  (recipe, sorted) = (study_of(values).fit(clip_share), usable(values, []))
  plan = recipe.features["x"].treatment
  Outcome {
    plan,
    before: true_skew(sorted.map(x => x.clamp(plan.low, plan.high))),
    after: true_skew(clean(recipe, sorted).values),
  }
}

test "a few refunds among payments aren't made more skewed" {
  set_time_limit(120s)
  (refund, low, most) = each((-50.0, -400.0, 5.38), (-70.0, -560.0, 13.94))
  Outcome { plan, after, .. } =
    outcome(pile(99_790, 0.0) + once_each(1, 200) + once_each(1, 10).map(k => k * refund))
  expect (plan.low, plan.high) == (low, 198.0)
  expect after.abs() <= most
}

test "a symmetric column of neighboring floats gets no transform" {
  (first, step) = each((4e15, 1.0), (1.7e18, 256.0))
  values = pile(10, first) + pile(200, first + step) + pile(10, first + 2.0 * step)
  expect outcome(values).plan.transform is :identity
}

test "squares still get the square root, and fourth powers a logarithm" {
  expect outcome(once_each(0, 9999).map(x => x.powi(2))).plan.transform is :root
  fourth = outcome(once_each(0, 9999).map(x => x.powi(4)))
  expect fourth.plan.transform is :log(_) and fourth.after.abs() < 0.1
}

// This looks only at what comes out, and knows nothing of how a transform is chosen.
fn expect_no_more_skew(values: [F64], clip_share: F64) {
  if not values.any(x => x.is_finite()) { return }
  Outcome { before, after, .. } = outcome(values, clip_share)
  expect after.abs() <= before.abs() + 1e-9
}

// Returns a column that's too long to be sampled whole, with a tail at one end and a few rows at
// the other.
fn any_two_tails(edit rng: random.Rng) -> List<F64> {
  (share, unit) = ([0.005, 0.05, 1.0][rng.below(3)], [1.0, -1.0, 1e-200, -1e200][rng.below(4)])
  tail = List.filled_by(8200, _ => if rng.chance(share) { rng.normal().exp() } else { 0.0 })
  few = List.filled_by(1 + rng.below(2), _ => -(10.0.pow(4.0 * rng.float())))
  (tail + few).map(x => unit * x)
}

test "no transform adds skew, whichever few rows are against the tail" (seed: u32) {
  set_time_limit(120s)
  var rng = random.new(seed)
  expect_no_more_skew(any_two_tails(edit rng), [0.0, 0.01][rng.below(2)])
}

test "no transform adds skew to a column of any shape" (seed: u32) {
  var rng = random.new(seed)
  (values, _) = any_column(rng.below(shape_count), rng.below(1 << rng.below(10)), edit rng)
  expect_no_more_skew(values, [0.01, 0.0, 0.2][rng.below(3)])
}

test "no transform adds skew to a few neighboring floats" (first: F64, counts: [u8; 4]) {
  var values = List<F64>(), next = first
  for count in counts {
    values.grow_by(count, next)
    next = next.nextafter(F64.infinity())
  }

  expect_no_more_skew(values, 0.0)
}

test "long columns with two tails are learned from as the plain version would" {
  set_time_limit(120s)
  var rng = random.new(1)
  for _ in 0..12 { expect_plain_answers(any_two_tails(edit rng), [], 0.0) }
}
