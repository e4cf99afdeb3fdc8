// Chooses a feature's transform, in up to three steps.
// 1. Its quantiles propose one (proposal.stet).
// 2. That's tried on every clipped row, and stands if it does no harm.
// 3. Otherwise the true skew chooses again, and has the last word.

import ./candidates { acceptable_skew, worthwhile_gain }
import ./clipped { Clipped }
import ./proposal { propose }
import ./ranking { Ranking }
import ./sample { Sample }
import ./transform { Transform }

// A gain of under this share of the skew may just be rounding.
const skew_rounding = 1e-9

// A logarithm that's shifted by more than this many times the ordinary values' distance from its
// limit leaves them so close together that a scaling, or single precision, could merge them.
const largest_shift_ratio = 1000.0

// The limits and the median are values of the ranking.
pub fn choose_transform(ranking: Ranking, low: F64, median: F64, high: F64) -> Transform {
  require ranking.size() > 0

  claim is_harmless(result, Clipped.of(ranking, low, median, high))
  claim if Transform.identity.suits(low, high) { result.suits(low, high) }

  proposed = propose(Sample.of(ranking, low, high), low, median, high)
  clipped = Clipped.of(ranking, low, median, high)
  if is_harmless(proposed, clipped) { proposed } else { choose_again_by_true_skew(clipped) }
}

// A curve has to reduce the true skew, and keep the values apart.
fn is_harmless(transform: Transform, clipped: Clipped) -> Bool {
  if transform is :identity { return true }
  clipped.skew_after(transform).abs() < (1.0 - skew_rounding) * clipped.skew_after(:identity).abs()
    and not clipped.is_merged_by(transform)
}

// Returns the first harmless transform that does nearly as well as the best, going by every row.
// The distance between the limits has to be finite, as it is if any curve suits them.
fn choose_again_by_true_skew(clipped: Clipped) -> Transform {
  claim is_harmless(result, clipped)
  claim if Transform.identity.suits(clipped.low, clipped.high) {
    result.suits(clipped.low, clipped.high)
  }

  (low, high, skew) = (clipped.low, clipped.high, clipped.skew_after(:identity))
  if skew.abs() <= acceptable_skew { return :identity }

  is_mirrored = skew < 0.0
  to_median = if is_mirrored { high - clipped.median } else { clipped.median - low }
  largest_shift = largest_shift_ratio * (to_median + clipped.ordinary_spread())
  gentle = candidates.gentle(is_mirrored).filter(curve => curve.suits(low, high))
  logs = candidates.logarithms(clipped.values(), low, high, is_mirrored).filter(curve => {
    curve.suits(low, high)
      and curve is :log(shift) | :mirrored_log(shift)
      and shift <= largest_shift
  })

  // Trying a curve takes a pass over the values, so the logarithms are searched. Each leaves less
  // of the tail than the one before, so the best is beside the first that bends too far.
  turn = logs.partition_point(curve => skew.sign() * clipped.skew_after(curve) > 0.0)
  finalists = gentle + logs[max(turn - 1, 0)..].first_items(2)
  least = finalists.map(curve => clipped.skew_after(curve).abs()).min() else panic("no identity")
  enough = least + worthwhile_gain

  start = logs[..turn].partition_point(curve => clipped.skew_after(curve).abs() > enough)
  end = turn + logs[turn..].partition_point(curve => clipped.skew_after(curve).abs() <= enough)
  good = gentle.filter(curve => clipped.skew_after(curve).abs() <= enough) + logs[start..end]
  good.first_where(curve => is_harmless(curve, clipped)) else :identity
}
