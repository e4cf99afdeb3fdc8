// Learns the mean and deviation that standard scaling uses.

import math
import ./drift { cut_count }
import ./kernel
import ./plain
import ./ranking { Ranking }
import ./scale { Moments }
import ./treatment { Treatment }

// Some rows that have one position.
data Group { position: F64, rows: Int }

// Measures a whole training column, as it's cleaned. The ranking has all but its filled rows.
pub fn measure(ranking: Ranking, filled_rows: Size, rows: Size, treatment: Treatment) -> Moments {
  // Every position is 0 then, so there's no deviation to divide by.
  if treatment.low == treatment.high { return Moments { mean: 0.0, deviation: 1.0 } }

  // Each different value has a position, and the groups stand for all the other rows.
  ranged = Treatment { ..treatment, scale: :range }
  var (positions, _) = kernel.clean_to_list(ranged, [0.0; cut_count], ranking.values(), [])
  var groups: List<Group> = [
    Group { position: plain.cleaned(ranged, F64.nan()), rows: filled_rows },
    Group { position: 0.0, rows: ranking.low_infinities },
    Group { position: 1.0, rows: ranking.high_infinities },
  ]

  for i, repeat in ranking.repeats {
    groups.push(Group { position: positions[repeat.index], rows: ranking.rows_in_repeat(i) - 1 })
  }

  // The sums are exact, since a long column's rounding errors could outweigh a small deviation.
  var sum = math.ExactSum.new()
  sum.add_all(positions)
  for group in groups { sum.add_product(group.position, F64(group.rows)) }
  mean = sum.value() / F64(rows)

  var squares = math.ExactSum.new()
  for edit position in positions { position = (position - mean).powi(2) }
  squares.add_all(positions)
  for group in groups {
    squares.add_product((group.position - mean).powi(2), F64(group.rows))
  }

  // Both limits are training values, so one row is at 0 and one at 1, and this can't be 0.
  Moments { mean, deviation: (squares.value() / F64(rows)).sqrt() }
}
