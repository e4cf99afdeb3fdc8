// The training data, from when it's examined until a recipe is made from it.

import parallel
import ./census { rows_with }
import ./column { Column, Problem, check_table, is_table }
import ./drift { Baseline, Cuts, Tally, choose_cuts, cut_count }
import ./learning
import ./limits { ClipShare }
import ./moments
import ./plain
import ./ranking { Ranking, finite_below, finite_rows, finite_up_to }
import ./recipe { Feature, Recipe, freeze, indicator_suffix }
import ./scale { Scale, Scaling }
import ./suspects { Suspect }
import ./treatment { Treatment }

// The ranking has the column's rows, apart from NaNs and approved codes. The column itself isn't
// kept, except in proofs.
type Examined { ranking: Ranking, approved: List<F64>, column: ProofOnly<List<F64>> }
  claim @ranking.holds(without_codes(@column, @approved))

spec fn without_codes(column: [F64], codes: [F64]) -> [F64] {
  claim every x: F64 {
    rows_with(result, x) == if codes.has(x) { 0 } else { rows_with(column, x) }
  }

  column.filter(x => not codes.has(x))
}

pub type Study { rows: Size, features: Map<Text, Examined> }
  claim every _, examined in @features { examined.column.size == @rows }

// Returns the training columns' names, in order.
pub spec fn Study.names(self) -> [Text] { @features.keys() }

// Returns a training column's values.
pub spec fn Study.column(self, name: Str) -> [F64] {
  if @features.get(name) is some(examined) { examined.column } else { [] }
}

// Examines training data. The study keeps each column's different values, and how often they occur.
pub fn Study.new(training: [Column]) -> Study fails Problem {
  claim succeeds == is_table(training)
  claim if succeeds {
    result.names().size == training.size and every i, column in training {
      result.names()[i] == column.name and identical(result.column(column.name), column.values)
    }
  }

  claim if succeeds {
    every name: Text {
      every code: F64 { not result.is_approved(name, code) }
    }
  }

  check_table(training)
  rows = training.first()?.values.size else 0
  rankings = for_each_feature(training.size, rows, i => Ranking.of(training[i].values))
  var features = Map<Text, Examined>()
  features.reserve(training.size)
  for i, ranking in take rankings {
    invariant features.size == i and every j in 0..i {
      features.key_at(j) == training[j].name
        and features.value_at(j).approved.is_empty()
        and identical(features.value_at(j).column, training[j].values)
    }

    features[training[i].name] = Examined {
      ranking,
      approved: [],
      column: proof_only(training[i].values),
    }
  }

  Study { rows, features }
}

// Lists the likely missing codes that haven't been approved. Until one is, it's an ordinary number.
pub fn Study.suspects(self) -> List<Suspect> {
  claim every suspect in result { @is_pile(suspect) }

  var found = List<Suspect>()
  lists = for_each_feature(
    @features.size,
    @rows,
    i => suspects.find(@features.key_at(i), @features.value_at(i).ranking),
  )
  prove every list in lists {
    every suspect in list { @is_pile(suspect) }
  }

  for list in take lists { found.append(list) }
  found
}

// Whether a suspect isn't approved yet, and really is in that many training rows, and at least
// three.
pub spec fn Study.is_pile(self, suspect: Suspect) -> Bool {
  not @is_approved(suspect.feature, suspect.code)
    and suspect.count == rows_with(@column(suspect.feature), suspect.code) >= 3
}

// Says that a code means "missing" in one feature. Recipes that were already made aren't affected.
pub fn Study.approve(edit self, feature: Str, code: F64) fails Problem {
  claim fails == not (old @features).has(feature)
  claim @names() == (old self).names()
  claim every name: Text { identical(@column(name), (old self).column(name)) }
  claim every name: Text {
    every other: F64 {
      @is_approved(name, other)
        == ((old self).is_approved(name, other) or (succeeds and name == feature and other == code))
    }
  }

  edit examined = @features.get(feature) else fail :unknown(feature)
  examined.approve(code)
}

fn Examined.approve(edit self, code: F64) {
  claim identical(@column, old @column)
  claim every other: F64 {
    @approved.has(other) == ((old @approved).has(other) or other == code)
  }

  // A NaN is always missing, so it needs no code.
  if not code.is_nan() and not @approved.has(code) {
    @approved.push(code)
    @ranking.remove(code)
  }
}

pub fn Study.is_approved(self, feature: Str, code: F64) -> Bool {
  @features.get(feature) is some(examined) and examined.approved.has(code)
}

// Makes a recipe. At most `clip_share` of a feature's training values are past each of its limits.
// With `indicators`, its matrix has one for each feature that had a filled training row.
pub fn Study.fit(
  self,
  clip_share: ClipShare = 0.01,
  scaling: Scaling = :unscaled,
  indicators: Bool = false,
) -> Recipe fails Problem {
  // It only fails if a feature has nothing to learn from, or the name of an indicator that's asked
  // for. Otherwise it has them all.
  claim succeeds == every name in @names() {
    (any x in @column(name) { x.is_finite() and not @is_approved(name, x) })
      and not (indicators
        and name.strip_suffix(indicator_suffix) is some(stem)
        and @has_filled_row(stem))
  }

  claim if succeeds { result.features.keys() == @names() }

  // The recipe has the approved codes, and no others.
  claim if succeeds {
    every name, feature in result.features {
      every code: F64 {
        feature.treatment.codes.has(code) == @is_approved(name, code)
      }
    }
  }

  // Each feature is learned from its own column, and its baseline counts that as new data would be.
  claim if succeeds {
    every name, feature in result.features { is_fitted(feature, @column(name), clip_share) }
  }

  claim if succeeds {
    every name, feature in result.features {
      feature.treatment.scale.scaling() == scaling
        and feature.has_indicator == (indicators and @has_filled_row(name))
    }
  }

  fitted = for_each_feature(
    @features.size,
    @rows,
    i => @features.value_at(i).fit(@rows, clip_share, scaling, indicators),
  )
  var features = Map<Text, Feature>()
  features.reserve(fitted.size)
  spec results = fitted
  for i, feature in take fitted {
    invariant features.size == i and every j in 0..i {
      features.key_at(j) == @features.key_at(j)
        and identical(some(features.value_at(j)), results[j])
    }

    name = @features.key_at(i)
    features[name] = feature else fail :no_values(name)
  }

  prove every name, feature in features {
    feature.has_indicator == (indicators and @has_filled_row(name))
  }

  prove every name: Text {
    (features.get(name) is some(feature) and feature.has_indicator)
      == (indicators and @has_filled_row(name))
  }

  freeze(features)
}

pub spec fn Study.has_filled_row(self, name: Str) -> Bool {
  @features.get(name) is some(examined) and has_missing(examined.column, examined.approved)
}

spec fn has_missing(column: [F64], codes: [F64]) -> Bool {
  opaque

  any x in column { x.is_nan() or codes.has(x) }
}

proof fn missing_rows_are_filled(column: [F64], treatment: Treatment) {
  claim has_missing(column, treatment.codes) == (plain.count_filled(treatment, column) > 0)
}

pub spec fn is_fitted(feature: Feature, column: [F64], clip_share: ClipShare) -> Bool {
  Feature { treatment, baseline, .. } = feature
  learning.is_learned(treatment, without_codes(column, treatment.codes), clip_share)
    and plain.is_tally(treatment, baseline.cuts, column, baseline.tally)
}

fn Examined.fit(
  self,
  rows: Size,
  clip_share: ClipShare,
  scaling: Scaling,
  indicators: Bool,
) -> Feature? {
  claim (result is not none) == any x in @column { x.is_finite() and not @approved.has(x) }
  claim if result is some(feature) { identical(feature.treatment.codes, @approved) }
  claim if rows == @column.size and result is some(feature) {
    is_fitted(feature, @column, clip_share)
  }

  claim if rows == @column.size and result is some(feature) {
    feature.treatment.scale.scaling() == scaling
      and feature.has_indicator == (indicators and has_missing(@column, @approved))
  }

  proof ranking.ranks_are_counts(@ranking, without_codes(@column, @approved))
  if @ranking.size() == 0 { return none }
  var treatment = learning.choose_treatment(
    @ranking,
    @approved,
    clip_share,
    proof_only(without_codes(@column, @approved)),
  )
  cuts = choose_cuts(@ranking)
  counts = tally(@ranking, rows, treatment, cuts)
  treatment.scale = match scaling {
    :unscaled => Scale.unscaled
    :standard => :standard(moments.measure(@ranking, counts.filled, rows, treatment))
    :range => :range
  }

  proof counting_either_way(@column, treatment, cuts)
  proof missing_rows_are_filled(@column, treatment)
  Feature {
    treatment,
    baseline: Baseline { cuts, tally: counts },
    has_indicator: indicators and counts.filled > 0,
  }
}

// Counts the training data as the kernel counts new data, so that the two are comparable.
fn tally(ranking: Ranking, rows: Size, treatment: Treatment, cuts: Cuts) -> Tally {
  spec lows = ranking.low_infinities

  claim result.rows == rows
    and result.filled == rows - (ranking.size() + lows + ranking.high_infinities)
  claim result.clipped
    == rows
      - result.filled
      - (ranking.rows_up_to(treatment.high) - ranking.rows_below(treatment.low))
  claim every i in 0..cut_count { result.below[i] == lows + ranking.rows_below(cuts[i]) }

  infinities = ranking.low_infinities + ranking.high_infinities
  unclipped = ranking.rows_up_to(treatment.high) - ranking.rows_below(treatment.low)
  var below = [Size(0); cut_count]
  for i, cut in cuts { below[i] = ranking.low_infinities + ranking.rows_below(cut) }
  present = ranking.size() + infinities
  Tally { rows, filled: rows - present, clipped: present - unclipped, below }
}

proof fn counting_either_way(column: [F64], treatment: Treatment, cuts: Cuts) {
  require every cut in cuts { cut.is_finite() }

  spec kept = without_codes(column, treatment.codes)
  spec (lows, highs) = (rows_with(kept, -F64.infinity()), rows_with(kept, F64.infinity()))
  spec present = finite_rows(kept) + lows + highs

  claim plain.count_filled(treatment, column) == column.size - present
  claim plain.count_clipped(treatment, column)
    == present - (finite_up_to(kept, treatment.high) - finite_below(kept, treatment.low))
  claim every cut in cuts {
    plain.count_below(treatment, cut, column) == lows + finite_below(kept, cut)
  }
}

// Returns `work(i)` for each feature, on several threads unless the table is too small to gain.
inline fn for_each_feature<T>(count: Size, rows: Size, work: pure fn(Int) -> T) -> List<T> {
  if count > 1 and rows >= 10_000 / count {
    parallel.filled_by(count, work)
  } else {
    List.filled_by(count, work)
  }
}
