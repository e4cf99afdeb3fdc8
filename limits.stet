// Chooses a feature's clipping limits.

part proofs/limits

import ./census { rows_with }
import ./ranking { Ranking, finite_below, finite_rows, finite_up_to, has_rank, ranks_are_counts }

// The largest share of the training values that may be clipped at each end.
pub type ClipShare = F64 where 0.0 <= it < 0.5

// Returns how many of some rows may be clipped at each end.
pub spec fn most_clipped(rows: Int, clip_share: ClipShare) -> Int {
  if not (0 <= rows <= Int.max_value()) { return 0 }
  (clip_share * F64(rows)).floor().to_int() else 0
}

// Whether x is more than half of a column's finite values.
spec fn is_common(column: [F64], x: F64) -> Bool {
  x.is_finite() and 2 * rows_with(column, x) > finite_rows(column)
}

// Whether these are a column's limits, by whichever of the two rules is for it.
pub spec fn are_limits(low: F64, high: F64, column: [F64], clip_share: ClipShare) -> Bool {
  if any x: F64 { is_common(column, x) } {
    every common: F64 {
      if is_common(column, common) {
        are_widened_limits(low, high, common, column.filter(x => x != common), clip_share)
      }
    }
  } else {
    are_even_limits(low, high, column, clip_share)
  }
}

// Whether these cut off as many of the other values as they may, short of cutting off `common`.
spec fn are_widened_limits(
  low: F64,
  high: F64,
  common: F64,
  others: [F64],
  clip_share: ClipShare,
) -> Bool {
  (last, tail) = (finite_rows(others) - 1, most_clipped(finite_rows(others), clip_share))
  is_low_right = if tail < finite_below(others, common) {
    has_rank(others, low, tail)
  } else {
    low == common
  }

  is_high_right = if last - tail >= finite_up_to(others, common) {
    has_rank(others, high, last - tail)
  } else {
    high == common
  }

  is_low_right and is_high_right
}

// Whether these cut off as many of a column's finite values as they may. If they would then meet,
// they have to be the minimum and the maximum instead.
spec fn are_even_limits(low: F64, high: F64, column: [F64], clip_share: ClipShare) -> Bool {
  (last, tail) = (finite_rows(column) - 1, most_clipped(finite_rows(column), clip_share))
  if any x: F64 {
    finite_below(column, x) <= tail and last - tail < finite_up_to(column, x)
  } {
    has_rank(column, low, 0) and has_rank(column, high, last)
  } else {
    has_rank(column, low, tail) and has_rank(column, high, last - tail)
  }
}

// Whether no more than the share of a column's finite values are past each limit.
pub spec fn clips_at_most(low: F64, high: F64, column: [F64], clip_share: ClipShare) -> Bool {
  most = most_clipped(finite_rows(column), clip_share)
  finite_below(column, low) <= most and finite_rows(column) - finite_up_to(column, high) <= most
}

// Returns the low limit and the high one. `column` lists the ranking's values, for proofs.
pub fn choose_limits(
  ranking: Ranking,
  clip_share: ClipShare,
  column: ProofOnly<[F64]>,
) -> (F64, F64) {
  require ranking.size() > 0

  claim if ranking.holds(column) { are_limits(result.0, result.1, column, clip_share) }
  claim if ranking.holds(column) { clips_at_most(result.0, result.1, column, clip_share) }

  last = ranking.size() - 1

  // A value that's in more than half of the rows has to be the median.
  median = ranking.at(last / 2)
  others = ranking.size() - (ranking.rows_up_to(median) - ranking.rows_below(median))
  proof if ranking.holds(column) {
    ranks_are_counts(ranking, column)
    only_the_median_can_be_common(column, median)
  }

  if 2 * others < ranking.size() {
    // It has more rows than the tail, so a tail that runs out of other values ends on it.
    tail = share_of(others, clip_share)
    (low, high) = (ranking.at(tail), ranking.at(last - tail))
    proof if ranking.holds(column) {
      counting_in_from_the_ends(column, median, low, high, clip_share)
    }

    return (low, high)
  }

  tail = share_of(ranking.size(), clip_share)
  (low, high) = (ranking.at(tail), ranking.at(last - tail))
  proof if ranking.holds(column) {
    prove tail == most_clipped(finite_rows(column), clip_share)
    prove has_rank(column, low, tail) and has_rank(column, high, last - tail)
    counts_keep_order(column, low, high)
    prove every x: F64 {
      if low < high {
        not (finite_below(column, x) <= tail and last - tail < finite_up_to(column, x))
      }
    } by {
      counts_keep_order(column, low, x)
    }
  }

  // A large share can make the limits meet, which would erase the feature.
  if low < high { (low, high) } else { (ranking.at(0), ranking.at(last)) }
}

fn share_of(rows: Int, clip_share: ClipShare) -> Int {
  require rows >= 0

  claim result == most_clipped(rows, clip_share)

  (clip_share * F64(rows)).floor().to_int() else panic("a share of a size fits an Int")
}
