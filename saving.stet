// How a recipe is written as JSON. The keys of an object may be put in any order, so each feature
// is saved with its position.

part of recipe

// `position` counts from 0. Older recipes have none, and are in their written order.
pub data SavedFeature {
  position: Size? = none,
  treatment: Treatment,
  baseline: Baseline,
  has_indicator: Bool = false,
}

pub data SavedRecipe { features: Map<Text, SavedFeature> }

// `to_json` and `from_json` use the saved form directly, so that a refusal can name its own fault.
pub SavedRecipe is Json { is_saved = true }

// A caller can also keep a Recipe inside its own JSON, where the saved form stands in for it. Each
// of the two routes is marked as saved, so that Stet checks that it still reads old files (saved/).
pub Recipe is Json { is_saved = true }

pub Recipe is StandIn {
  fn stand_in(self) -> SavedRecipe { @to_saved() }

  // A stand-in has just one message, so this sums up both of `load`'s refusals.
  rejection = "must have a clear order of columns, and no indicator with a feature's name"

  fn from_stand_in(take saved: SavedRecipe) -> Recipe? {
    some(saved.load()) catch _ { none }
  }
}

// Returns the recipe as text that can be saved, and read by a person.
pub fn Recipe.to_json(self) -> Text { json.pretty(json.encode(@to_saved())) }

// Reads a saved recipe. It refuses one that could reverse two values or give a NaN, such as one
// whose limits were swapped by hand, or whose columns' order is in doubt. The codes in it count as
// approved.
pub fn Recipe.from_json(text: [u8]) -> Recipe fails json.Error {
  json.decode_saved<SavedRecipe>(text).load()
}

// Whether it has just these features, each with its position. It may list them in any order.
spec fn SavedRecipe.holds(self, features: Map<Text, Feature>) -> Bool {
  @features.size == features.size
    and (every i in 0..features.size { @features.has(features.key_at(i)) })
    and every name, saved in @features {
      features.position(name) is some(i)
        and saved.position == i
        and identical(saved.feature(), features.value_at(i))
    }
}

fn SavedFeature.feature(self) -> Feature {
  Feature { treatment: @treatment, baseline: @baseline, has_indicator: @has_indicator }
}

fn Recipe.to_saved(self) -> SavedRecipe {
  claim result.holds(@features)

  var features = Map<Text, SavedFeature>()
  features.reserve(@features.size)
  for position in 0..@features.size {
    invariant features.size == position and every i in 0..position {
      features.key_at(i) == @features.key_at(i)
        and features.value_at(i).position == i
        and identical(features.value_at(i).feature(), @features.value_at(i))
    }

    Feature { treatment, baseline, has_indicator } = @features.value_at(position)
    features[@features.key_at(position)] = SavedFeature {
      position,
      treatment,
      baseline,
      has_indicator,
    }
  }

  SavedRecipe { features }
}

fn SavedRecipe.load(self) -> Recipe fails json.Error {
  claim every recipe: Recipe {
    if @holds(recipe.features) {
      succeeds and have_same_entries(result.features, recipe.features)
    }
  }

  order =
    @order() else fail refusal("the positions must count from 0, with none left out or repeated")
  var features = Map<Text, Feature>()
  features.reserve(order.size)
  for i, at in order {
    invariant features.size == i and every j in 0..i {
      features.key_at(j) == @features.key_at(order[j])
        and identical(features.value_at(j), @features.value_at(order[j]).feature())
    }

    features[@features.key_at(at)] = @features.value_at(at).feature()
  }

  freeze(features) catch _ { fail refusal("an indicator can't have a feature's name") }
}

spec fn have_same_entries(a: Map<Text, Feature>, b: Map<Text, Feature>) -> Bool {
  a.size == b.size and every i in 0..a.size {
    a.key_at(i) == b.key_at(i) and identical(a.value_at(i), b.value_at(i))
  }
}

// Returns where each position's feature is written, or none if the order is in doubt.
fn SavedRecipe.order(self) -> List<Int>? {
  claim if result is some(order) {
    order.size == @features.size and every i, at in order {
      0 <= at < order.size and (@features.value_at(at).position else at) == i
    }
  }

  claim every features: Map<Text, Feature> {
    if @holds(features) { result is not none }
  }

  size = @features.size
  if @features.all((_, saved) => saved.position is none) { return List.filled_by(size, at => at) }

  var found = List<Int?>.filled(size, none)
  for at in 0..size {
    invariant every i in 0..size {
      if found[i] is some(j) { 0 <= j < at and @features.value_at(j).position == i }
    }

    invariant every j in 0..at {
      if @features.value_at(j).position is some(i) and i < size { found[i] is not none }
    }

    if @features.value_at(at).position is some(position) and position < size {
      found[position] = at
    }
  }

  // If a feature's position is absent, too large or another's, one of these is left empty.
  if found.has(none) { return none }
  found.map(at => at else panic("none is empty"))
}

fn refusal(reason: LogLine) -> json.Error { json.Error { path: "features", reason } }
