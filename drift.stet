// Notices when new data is unlike the training data, by comparing shares of their rows.

import ./ranking { Ranking }

// The quantiles of the training data at which the two are compared.
const quantiles = [0.1, 0.25, 0.5, 0.75, 0.9]
pub const cut_count = 5

pub type Cuts = [F64; cut_count]

// `below` counts, for each cut, the values under it that aren't missing.
pub data Tally { rows: Size, filled: Size, clipped: Size, below: [Size; cut_count] }
  where clipped <= rows - filled and below.all(count => count <= rows - filled),
    "the counts can't exceed the rows"

fn Tally.present(self) -> Int { @rows - @filled }

// What the training data looked like.
pub data Baseline { cuts: Cuts, tally: Tally }

// `filled` is a share of all rows, and the others are shares of the values that aren't missing.
pub type Measure = filled | clipped | below(F64)

pub data Warning { feature: Text, measure: Measure, training_share: F64, new_share: F64 }

pub Warning is Shown {
  fn text(self) -> Text {
    what = match @measure {
      :filled => "missing"
      :clipped => "clipped"
      :below(cut) => "below {cut}"
    }

    (new, training) = percents(@new_share, @training_share)
    "{@feature}: {new}% of values are {what}, against {training}% in training"
  }
}

// Writes two shares to one decimal place, or to as many more as it takes to tell them apart.
fn percents(a: F64, b: F64) -> (Text, Text) {
  for places in 1..=15 {
    (first, second) = (percent(a, places), percent(b, places))
    if first != second { return (first, second) }
  }

  (percent(a, 1), percent(b, 1))
}

fn percent(share: F64, places: Int) -> Text { (100.0 * share).to_fixed(places) }

// The least change in a share that's worth a warning, as Cohen's h. The default of 0.2 is about a
// move from 50% to 60%, from 2% to 6%, or from 0% to 1%.
pub type Tolerance = F64 where it >= 0.0
pub const default_tolerance: Tolerance = 0.2

// Chance alone takes the G statistic past this about once in 100,000 comparisons.
const least_evidence = 20.0

// With up to this many rows, rounding moves the G statistic by far less than the allowance.
const most_rows_to_screen = 1 << 40
const rounding_allowance = 0.1

// Chooses cuts near the quantiles of the training values.
pub fn choose_cuts(ranking: Ranking) -> Cuts {
  require ranking.size() > 0

  claim every cut in result { cut.is_finite() }

  // Nothing is below the lowest value, so a cut there would miss a change in how common it is.
  past_lowest = min(ranking.rows_up_to(ranking.at(0)), ranking.size() - 1)
  var cuts = [0.0; cut_count]
  for i, quantile in quantiles {
    at = (quantile * F64(ranking.size())).floor().to_int()
      else panic("a share of a size fits an Int")
    value = ranking.at(at)

    // Equal values can't be parted, so the cut goes at the nearer end of their run.
    start = ranking.rows_below(value)
    end = ranking.rows_up_to(value)
    nearer = if end < ranking.size() and end - at < at - start { end } else { start }
    cuts[i] = ranking.at(max(nearer, past_lowest))
  }

  cuts
}

// Whether a warning's two shares are the true ones for its measure, and aren't the same.
pub spec fn Baseline.is_true(self, warning: Warning, new: Tally) -> Bool {
  (before, after) = (warning.training_share, warning.new_share)
  not identical(before, after) and match warning.measure {
    :filled =>
      is_share(before, @tally.filled, @tally.rows) and is_share(after, new.filled, new.rows)
    :clipped => is_share(before, @tally.clipped, @tally.rows - @tally.filled)
      and is_share(after, new.clipped, new.rows - new.filled)
    :below(cut) => any i in 0..cut_count {
      identical(cut, @cuts[i])
        and is_share(before, @tally.below[i], @tally.rows - @tally.filled)
        and is_share(after, new.below[i], new.rows - new.filled)
    }
  }
}

spec fn is_share(share: F64, part: Size, whole: Int) -> Bool {
  0 < whole <= 1 << 56 and identical(share, F64(part) / F64(whole))
}

// The order in which a feature's warnings are listed.
pub spec fn Measure.kind(self) -> Int {
  match self {
    :filled => 0
    :clipped => 1
    :below(_) => 2
  }
}

// Returns at most one warning for each kind of measure. Of the cuts, it names the one that moved
// most.
pub simd fn Baseline.warnings(
  self,
  feature: Str,
  new: Tally,
  tolerance: Tolerance,
) -> List<Warning> {
  claim never panics
  claim terminates
  claim every warning in result { warning.feature == feature and @is_true(warning, new) }
  claim every i in 1..result.size { result[i - 1].measure.kind() < result[i].measure.kind() }
  claim if new == @tally { result.is_empty() }

  // The screen can't add or change a warning. That it hides none depends on how `ln` rounds.
  claim result.is_empty() or identical(result, @plain_warnings(feature, new, tolerance))
  tested claim same as Baseline.plain_warnings

  if is_within_chance(@tally, new) { [] } else { @plain_warnings(feature, new, tolerance) }
}

// Most batches have no change with nearly enough evidence, and this shows it without a logarithm.
inline fn is_within_chance(training: Tally, new: Tally) -> Bool {
  if max(training.rows, new.rows) > most_rows_to_screen { return false }
  (old_parts, old_wholes) = training.parts_and_wholes()
  (new_parts, new_wholes) = new.parts_and_wholes()
  var doubts: u8 = 0
  for k in 0..8 {
    (before, after) = (Share(old_parts[k], old_wholes[k]), Share(new_parts[k], new_wholes[k]))
    doubts |= if is_slight(before, after) { 0 } else { u8(1) << k }
  }

  doubts == 0
}

// Puts each share in a lane of two vectors. The last lane is spare.
inline fn Tally.parts_and_wholes(self) -> ([Int; 8], [Int; 8]) {
  var wholes = [@present(); 8]
  wholes[0] = @rows
  ([@filled, @clipped, @below[0], @below[1], @below[2], @below[3], @below[4], 0], wholes)
}

// Since ln(x) <= x - 1, the G statistic is at most twice Pearson's chi-squared, which is the first
// product here over the second.
inline fn is_slight(a: Share, b: Share) -> Bool {
  (part, whole) = (a.part + b.part, a.whole + b.whole)
  (a.part * b.whole - b.part * a.whole).powi(2) * whole
    <= (least_evidence - rounding_allowance) / 2.0 * (a.whole * b.whole * part * (whole - part))
}

fn Baseline.plain_warnings(self, feature: Str, new: Tally, tolerance: Tolerance) -> List<Warning> {
  claim never panics
  claim every warning in result { warning.feature == feature and @is_true(warning, new) }
  claim every i in 1..result.size { result[i - 1].measure.kind() < result[i].measure.kind() }
  claim if new == @tally { result.is_empty() }

  training = @tally
  var changes: List<Change> = [
    Change {
      measure: :filled,
      training: Share(training.filled, training.rows),
      new: Share(new.filled, new.rows),
    },
    Change {
      measure: :clipped,
      training: Share(training.clipped, training.present()),
      new: Share(new.clipped, new.present()),
    },
  ]

  changes.retain(change => change.is_drift(tolerance))
  shifts = List
    .filled_by(cut_count, i => Change {
      measure: :below(@cuts[i]),
      training: Share(training.below[i], training.present()),
      new: Share(new.below[i], new.present()),
    })
    .filter(change => change.is_drift(tolerance))

  if shifts.max_by(change => change.effect_size()) is some(largest) { changes.push(largest) }
  changes.map(change => Warning {
    feature,
    measure: change.measure,
    training_share: change.training.fraction(),
    new_share: change.new.fraction(),
  })
}

type Share { part: F64, whole: F64 }
type Change { measure: Measure, training: Share, new: Share }

fn Share.new(part: Int, whole: Int) -> Share { Share { part: F64(part), whole: F64(whole) } }
fn Share.fraction(self) -> F64 { @part / @whole }

// A change has to be too large to ignore, which keeps large batches quiet, and too large for
// chance, which keeps small ones quiet.
fn Change.is_drift(self, tolerance: Tolerance) -> Bool {
  claim if result {
    @training.whole > 0.0
      and @new.whole > 0.0
      and not identical(@training.fraction(), @new.fraction())
  }

  @training.whole > 0.0
    and @new.whole > 0.0
    and @effect_size() > tolerance
    and @evidence() > least_evidence
}

fn Change.effect_size(self) -> F64 {
  claim if identical(@training.fraction(), @new.fraction()) { not (result > 0.0) }

  (before, after) = (@training.fraction().sqrt().asin(), @new.fraction().sqrt().asin())
  prove if identical(@training.fraction(), @new.fraction()) { identical(before, after) }
  2.0 * (after - before).abs()
}

// Returns the G statistic, which is larger the worse that one rate explains both shares.
fn Change.evidence(self) -> F64 {
  rate = (@training.part + @new.part) / (@training.whole + @new.whole)
  2.0 * (@training.misfit(rate) + @new.misfit(rate))
}

fn Share.misfit(self, rate: F64) -> F64 {
  surprise(@part, @whole * rate) + surprise(@whole - @part, @whole * (1.0 - rate))
}

fn surprise(seen: F64, expected: F64) -> F64 {
  if seen == 0.0 { 0.0 } else { seen * (seen / expected).ln() }
}
