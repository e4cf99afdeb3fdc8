// Why the ranks that `choose_limits` reads are the limits.

part of limits

proof fn counts_keep_order(column: [F64], a: F64, b: F64) {
  claim finite_below(column, a) <= finite_up_to(column, a)
  claim finite_below(column, b) <= finite_up_to(column, b)
  claim if a.is_nan() { finite_up_to(column, a) == 0 }
  claim if a < b { finite_up_to(column, a) <= finite_below(column, b) }
  claim if b < a { finite_up_to(column, b) <= finite_below(column, a) }
  claim if a == b {
    finite_below(column, a) == finite_below(column, b)
      and finite_up_to(column, a) == finite_up_to(column, b)
  }
}

proof fn only_the_median_can_be_common(column: [F64], median: F64) {
  require median.is_finite(), has_rank(column, median, (finite_rows(column) - 1) / 2)

  claim rows_with(column, median) == finite_up_to(column, median) - finite_below(column, median)
  claim every x: F64 {
    if is_common(column, x) { x == median }
  } by {
    if is_common(column, x) {
      leaving_out(column, x, x)
      counts_keep_order(column, x, median)
    }
  }
}

// Counting in from each end of the whole column gives the other values' limits, already widened.
proof fn counting_in_from_the_ends(
  column: [F64],
  common: F64,
  low: F64,
  high: F64,
  clip_share: ClipShare,
) {
  spec rows = finite_rows(column)
  spec tail = most_clipped(rows - rows_with(column, common), clip_share)

  require rows <= Int.max_value(), is_common(column, common)
  require has_rank(column, low, tail), has_rank(column, high, rows - 1 - tail)

  claim clips_at_most(low, high, column, clip_share)
  claim every same: F64 {
    if same == common {
      are_widened_limits(low, high, same, column.filter(x => x != same), clip_share)
    }
  } by {
    if same == common {
      leaving_out(column, same, same)
      leaving_out(column, same, low)
      leaving_out(column, same, high)
      counts_keep_order(column, same, common)
      counts_keep_order(column, low, same)
      counts_keep_order(column, high, same)
    }
  }

  leaving_out(column, common, common)
  fewer_rows_clip_fewer(rows - rows_with(column, common), rows, clip_share)
}

proof fn leaving_out(column: [F64], value: F64, x: F64) {
  require value.is_finite()

  spec (others, gone) = (column.filter(y => y != value), rows_with(column, value))

  claim gone == finite_up_to(column, value) - finite_below(column, value)
  claim finite_up_to(column, value) <= finite_rows(column)
  claim finite_rows(others) == finite_rows(column) - gone
  claim finite_below(others, x) == finite_below(column, x) - if value < x { gone } else { 0 }
  claim finite_up_to(others, x) == finite_up_to(column, x) - if value <= x { gone } else { 0 }
}

proof fn fewer_rows_clip_fewer(few: Int, many: Int, clip_share: ClipShare) {
  require 0 <= few <= many <= Int.max_value()

  claim most_clipped(few, clip_share) <= most_clipped(many, clip_share)
  claim most_clipped(few, clip_share) <= few

  (less, more) = (clip_share * F64(few), clip_share * F64(many))
  prove 0.0 <= F64(few) <= F64(many) <= 1e19
  prove 0.0 <= less <= more
  prove more <= 5e18
  prove 0.0 <= less.floor() <= more.floor() <= 5e18
  prove more.floor().to_int() is not none
  prove less.floor().to_int() is not none
  prove less <= F64(few)
  prove few == 0 or less < F64(few)
}
