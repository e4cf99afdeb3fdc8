// Spots piles of one value that probably mean "missing". These are guesses, so nothing here changes
// a recipe.

part contrast

import ./customary { find_customary }
import ./ranking { Ranking }

// Why a pile is suspected.
pub table Reason | explanation: Str {
  only_negative  | "is negative, and the other values aren't"
  set_apart      | "is set apart from the other values"
  spike          | "is far more common than the values near it"
}

pub data Suspect { feature: Text, code: F64, count: Int, reason: Reason }

pub Suspect is Shown {
  fn text(self) -> Text {
    "{@feature}: {@code}, in {@count} rows, {@reason.explanation}"
  }
}

const smallest_pile = 3

// A value that's in at least `smallest_pile` rows.
data Pile { index: Int, value: F64, count: Int, is_customary: Bool }

// Returns the suspects among a feature's values, lowest first. Each has its reason from the first
// rule that suspects it.
pub fn find(feature: Str, ranking: Ranking) -> List<Suspect> {
  claim every suspect in result {
    suspect.feature == feature and suspect.count == ranking.rows_with(suspect.code) >= 3
  }

  values = ranking.values()
  if ranking.repeats.is_empty() { return [] }
  customary = find_customary(values)

  // The first two rules only apply to some columns.
  background = Background.of(ranking, customary)
  survey = Survey.of(ranking)

  var found = List<Suspect>()
  for i, repeat in ranking.repeats {
    (index, count) = (repeat.index, ranking.rows_in_repeat(i))
    if count < smallest_pile { continue }
    pile = Pile { index, value: values[index], count, is_customary: customary.has(index) }
    reason = background?.rule_of_contrast(pile)
      else survey?.rule_for_surveys(pile)
      else rule_of_a_tenth(pile, ranking)
      else continue
    found.push(Suspect { feature, code: pile.value, count, reason })
  }

  found
}

// A column of whole numbers from -9 to 9, whose *answers* are its different values from 0 to 5. Its
// codes are too near those for a gap or a spike to show them, so they're known by convention.
type Survey { has_high_codes: Bool, has_negative_codes: Bool }

fn Survey.of(ranking: Ranking) -> Survey? {
  values = ranking.values()
  if not values.all(x => x.abs() <= 9.0 and x == x.floor()) { return none }
  answers = values.count(x => 0.0 <= x <= 5.0)
  Survey {
    has_high_codes: answers > 0 and not values.has(6.0),
    has_negative_codes: answers == 2 and 5 * ranking.rows_below(0.0) < ranking.size(),
  }
}

fn Survey.rule_for_surveys(self, pile: Pile) -> Reason? {
  if @has_high_codes and pile.value >= 7.0 { return :set_apart }
  if @has_negative_codes and pile.value < 0.0 { :only_negative } else { none }
}

// A value is *small* beside a code if it's no more than a tenth of its size, and otherwise *large*.
const size_ratio = 10.0
const most_large_values = 6
const fewest_small_piles = 2

// A customary code is set apart if it dwarfs the answers, and few other values come near its size.
// Strays and skipped rows can outnumber the answers, so this weighs neither against them.
inline fn rule_of_a_tenth(pile: Pile, ranking: Ranking) -> Reason? {
  if not pile.is_customary { return none }
  (values, small) = (ranking.values(), pile.value.abs() / size_ratio)
  (start, end) = (values.partition_point(x => x < -small), values.partition_point(x => x <= small))
  if values.size - (end - start) > most_large_values { return none }

  var small_piles = 0
  for i, repeat in ranking.repeats {
    small_piles += Int(start <= repeat.index < end and ranking.rows_in_repeat(i) >= smallest_pile)
    if small_piles == fewest_small_piles { return :set_apart }
  }

  none
}
