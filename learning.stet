// Chooses a feature's fill value, clipping limits and transform.

import ./candidates { acceptable_skew, worthwhile_gain }
import ./clipped { Clipped }
import ./limits { ClipShare, are_limits, choose_limits, clips_at_most }
import ./proposal { propose }
import ./ranking { Ranking, finite_rows, has_rank, ranks_are_counts }
import ./sample { Sample }
import ./transform { Transform }
import ./treatment { Treatment }

// A gain of under this share of the skew may just be rounding.
const skew_rounding = 1e-9

// A logarithm that's shifted by more than this many times the ordinary values' distance from its
// limit leaves them so close together that a scaling, or single precision, could merge them.
const largest_shift_ratio = 1000.0

// Whether it has the limits and the lower median of a column's finite values.
pub spec fn is_learned(treatment: Treatment, column: [F64], clip_share: ClipShare) -> Bool {
  has_rank(column, treatment.fill, (finite_rows(column) - 1) / 2)
    and are_limits(treatment.low, treatment.high, column, clip_share)
    and clips_at_most(treatment.low, treatment.high, column, clip_share)
}

// `ranking` has the training values that aren't among the codes, which `column` lists for proofs.
pub fn choose_treatment(
  ranking: Ranking,
  codes: [F64],
  clip_share: ClipShare,
  column: ProofOnly<[F64]>,
) -> Treatment {
  require ranking.size() > 0

  claim identical(result.codes, codes)
  claim if ranking.holds(column) { is_learned(result, column, clip_share) }

  (low, high) = choose_limits(ranking, clip_share, column)

  // The lower median is a value that really occurs, so a count stays whole and a flag stays 0 or 1.
  fill = ranking.at((ranking.size() - 1) / 2)
  proof if ranking.holds(column) { ranks_are_counts(ranking, column) }
  proposed = propose(Sample.of(ranking, low, high), low, fill, high)
  transform = settle_transform(proposed, Clipped.of(ranking, low, fill, high))
  Treatment { codes, fill, low, high, transform }
}

// Returns the transform that the quantiles proposed, unless the whole column shows that it's
// harmful.
fn settle_transform(proposed: Transform, clipped: Clipped) -> Transform {
  claim is_harmless(result, clipped)
  claim if proposed.suits(clipped.low, clipped.high) { result.suits(clipped.low, clipped.high) }

  if is_harmless(proposed, clipped) { proposed } else { choose_by_true_skew(clipped) }
}

// A curve has to reduce the true skew, and keep the values apart.
fn is_harmless(transform: Transform, clipped: Clipped) -> Bool {
  if transform is :identity { return true }
  clipped.skew_after(transform).abs() < (1.0 - skew_rounding) * clipped.skew_after(:identity).abs()
    and not clipped.is_merged_by(transform)
}

// Returns the first harmless transform that does nearly as well as the best, going by every row.
// The distance between the limits has to be finite, as it is if any curve suits them.
fn choose_by_true_skew(clipped: Clipped) -> Transform {
  claim is_harmless(result, clipped)
  claim if Transform.identity.suits(clipped.low, clipped.high) {
    result.suits(clipped.low, clipped.high)
  }

  (low, high, skew) = (clipped.low, clipped.high, clipped.skew_after(:identity))
  if skew.abs() <= acceptable_skew { return :identity }

  is_mirrored = skew < 0.0
  to_median = if is_mirrored { high - clipped.median } else { clipped.median - low }
  largest_shift = largest_shift_ratio * (to_median + clipped.ordinary_spread())
  gentle = candidates.gentle(is_mirrored).filter(curve => curve.suits(low, high))
  logs = candidates.logarithms(clipped.values(), low, high, is_mirrored).filter(curve => {
    curve.suits(low, high)
      and curve is :log(shift) | :mirrored_log(shift)
      and shift <= largest_shift
  })

  // Trying a curve takes a pass over the values, so the logarithms are searched. Each leaves less
  // of the tail than the one before, so the best is beside the first that bends too far.
  turn = logs.partition_point(curve => skew.sign() * clipped.skew_after(curve) > 0.0)
  finalists = gentle + logs[max(turn - 1, 0)..].first_items(2)
  least = finalists.map(curve => clipped.skew_after(curve).abs()).min() else panic("no identity")
  enough = least + worthwhile_gain

  start = logs[..turn].partition_point(curve => clipped.skew_after(curve).abs() > enough)
  end = turn + logs[turn..].partition_point(curve => clipped.skew_after(curve).abs() <= enough)
  good = gentle.filter(curve => clipped.skew_after(curve).abs() <= enough) + logs[start..end]
  good.first_where(curve => is_harmless(curve, clipped)) else :identity
}
