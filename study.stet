// The training data, from when it's examined until a recipe is made from it.

import parallel
import sorted/numbers
import ./column { Column, Problem, check_table }
import ./drift { Baseline, choose_cuts }
import ./kernel
import ./learning { ClipShare }
import ./recipe { Feature, Recipe, freeze }
import ./suspects { Suspect }

// `sorted` is the whole column, with its NaNs last.
type Examined { sorted: List<F64>, approved: List<F64> }

pub type Study { rows: Size, features: Map<Text, Examined> }

// Examines training data. The study keeps a sorted copy of it.
pub fn Study.new(training: [Column]) -> Study fails Problem {
  claim if succeeds {
    every name: Text {
      every code: F64 { not result.is_approved(name, code) }
    }
  }

  check_table(training)
  rows = training.first()?.values.size else 0
  columns = for_each_feature(training.size, rows, i => {
    var sorted = copy training[i].values
    numbers.sort_floats(edit sorted)
    sorted
  })

  var features = Map<Text, Examined>()
  features.reserve(training.size)
  for i, sorted in take columns {
    features[training[i].name] = Examined { sorted, approved: [] }
  }

  Study { rows, features }
}

// Lists the likely missing codes that haven't been approved. Until one is, it's an ordinary number.
pub fn Study.suspects(self) -> List<Suspect> {
  var found = List<Suspect>()
  lists = for_each_feature(
    @features.size,
    @rows,
    i => suspects.find(@features.key_at(i), @features.value_at(i).usable()),
  )
  for list in take lists { found.append(list) }
  found
}

// Says that a code means "missing" in one feature. Recipes that were already made aren't affected.
pub fn Study.approve(edit self, feature: Str, code: F64) fails Problem {
  claim fails == not (old @features).has(feature)
  claim every name: Text {
    every other: F64 {
      @is_approved(name, other)
        == ((old self).is_approved(name, other) or (succeeds and name == feature and other == code))
    }
  }

  edit examined = @features.get(feature) else fail :unknown(feature)

  // A NaN is always missing, so it needs no code.
  if not code.is_nan() and not examined.approved.has(code) { examined.approved.push(code) }
}

pub fn Study.is_approved(self, feature: Str, code: F64) -> Bool {
  @features.get(feature) is some(examined) and examined.approved.has(code)
}

// Makes a recipe. At most `clip_share` of a feature's training values are past each of its limits.
pub fn Study.fit(self, clip_share: ClipShare = 0.01) -> Recipe fails Problem {
  // The recipe has the approved codes, and no others.
  tested claim if succeeds {
    every name, feature in result.features {
      every code: F64 {
        feature.treatment.codes.has(code) == @is_approved(name, code)
      }
    }
  }

  fitted = for_each_feature(@features.size, @rows, i => @features.value_at(i).fit(clip_share))
  var features = Map<Text, Feature>()
  features.reserve(fitted.size)
  for i, feature in take fitted {
    name = @features.key_at(i)
    features[name] = feature else fail :no_values(name)
  }

  freeze(features)
}

fn Examined.fit(self, clip_share: ClipShare) -> Feature? {
  claim if result is some(feature) { identical(feature.treatment.codes, @approved) }

  usable = @usable()
  if usable.is_empty() { return none }
  treatment = learning.choose_treatment(usable, @approved, clip_share)

  // The training data is counted by the same code as new data, so the two are comparable.
  cuts = choose_cuts(usable)
  var scratch = List.filled(@sorted.size, 0.0)
  tally = kernel.clean(treatment, cuts, @sorted, edit scratch).tally()
  Feature { treatment, baseline: Baseline { cuts, tally } }
}

fn Examined.usable(self) -> List<F64> {
  @sorted.filter(x => x.is_finite() and not @approved.has(x))
}

// Returns `work(i)` for each feature, on several threads unless the table is too small to gain.
inline fn for_each_feature<T>(count: Size, rows: Size, work: pure fn(Int) -> T) -> List<T> {
  if count > 1 and rows >= 10_000 / count {
    parallel.filled_by(count, work)
  } else {
    List.filled_by(count, work)
  }
}
