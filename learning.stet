// Learns a feature's treatment: first its limits, then its fill value, and then its transform.

import ./limits { ClipShare, are_limits, choose_limits, clips_at_most }
import ./ranking { Ranking, finite_rows, has_rank, ranks_are_counts }
import ./transform_choice { choose_transform }
import ./treatment { Treatment }

// Whether it has the limits and the lower median of a column's finite values.
pub spec fn is_learned(treatment: Treatment, column: [F64], clip_share: ClipShare) -> Bool {
  has_rank(column, treatment.fill, (finite_rows(column) - 1) / 2)
    and are_limits(treatment.low, treatment.high, column, clip_share)
    and clips_at_most(treatment.low, treatment.high, column, clip_share)
}

// `ranking` has the training values that aren't among the codes, which `column` lists for proofs.
pub fn choose_treatment(
  ranking: Ranking,
  codes: [F64],
  clip_share: ClipShare,
  column: ProofOnly<[F64]>,
) -> Treatment {
  require ranking.size() > 0

  claim identical(result.codes, codes)
  claim if ranking.holds(column) { is_learned(result, column, clip_share) }

  (low, high) = choose_limits(ranking, clip_share, column)

  // The lower median is a value that really occurs, so a count stays whole and a flag stays 0 or 1.
  fill = ranking.at((ranking.size() - 1) / 2)
  proof if ranking.holds(column) { ranks_are_counts(ranking, column) }
  transform = choose_transform(ranking, low, fill, high)
  Treatment { codes, fill, low, high, transform }
}
