// A transform never leaves the clipped training values more skewed than they were.

import numprep { Treatment }
import ./limits { once_each, pile, study_of }
import ./plain_learning { true_skew, usable }
import ./scaling { clean }

// The skews are of every usable row, once it's clipped and once it's cleaned.
data Outcome { plan: Treatment, before: F64, after: F64 }

fn outcome(values: [F64], clip_share: F64 = 0.01) -> Outcome {
  (recipe, sorted) = (study_of(values).fit(clip_share), usable(values, []))
  plan = recipe.features["x"].treatment
  Outcome {
    plan,
    before: true_skew(sorted.map(x => x.clamp(plan.low, plan.high))),
    after: true_skew(clean(recipe, sorted).values),
  }
}

test "a few refunds among payments aren't made more skewed" {
  set_time_limit(120s)
  (refund, low, most) = each((-50.0, -400.0, 5.38), (-70.0, -560.0, 13.94))
  Outcome { plan, after, .. } =
    outcome(pile(99_790, 0.0) + once_each(1, 200) + once_each(1, 10).map(k => k * refund))
  expect (plan.low, plan.high) == (low, 198.0)
  expect after.abs() <= most
}

test "a symmetric column of neighboring floats gets no transform" {
  (first, step) = each((4e15, 1.0), (1.7e18, 256.0))
  values = pile(10, first) + pile(200, first + step) + pile(10, first + 2.0 * step)
  expect outcome(values).plan.transform is :identity
}

test "squares still get the square root, and fourth powers a logarithm" {
  expect outcome(once_each(0, 9999).map(x => x.powi(2))).plan.transform is :root
  fourth = outcome(once_each(0, 9999).map(x => x.powi(4)))
  expect fourth.plan.transform is :log(_) and fourth.after.abs() < 0.1
}
