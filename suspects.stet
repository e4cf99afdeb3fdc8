// Spots piles of one value that probably mean "missing". These are guesses, so nothing here changes
// a recipe.

import ./customary { find_customary }
import ./ranking { Ranking }

// Why a pile is suspected.
pub table Reason | explanation: Str {
  only_negative  | "is negative, and the other values aren't"
  set_apart      | "is set apart from the other values"
  spike          | "is far more common than the values near it"
}

pub data Suspect { feature: Text, code: F64, count: Int, reason: Reason }

pub Suspect is Shown {
  fn text(self) -> Text {
    "{@feature}: {@code}, in {@count} rows, {@reason.explanation}"
  }
}

const smallest_pile = 3

// A spike is this many times as common as each of its nearest ordinary neighbors.
const spike_factor = 4
const neighbors_each_side = 3

// With fewer ordinary values than this, a feature is a set of categories, and may well have gaps.
const fewest_values_for_a_range = 10

// More negative values than this are likely to be a real tail, even if each looks like a code.
const most_negative_codes = 3

// A real range of values has one at nearly every step. An island has only a few within reach, and
// leaves enough of the rows for the real values.
const steps_in_reach = 10.0
const most_values_on_island = 6
const largest_island_share = 0.9
const gaps_to_sample = 32

// A value is *small* beside a code if it's no more than a tenth of its size, and otherwise *large*.
const size_ratio = 10.0
const most_large_values = 6
const fewest_small_piles = 2

// The values that don't look like codes. A pile is compared with these, so that 998 can't vouch for
// 999. `skipped` has the indexes of the others, in order.
type Ordinary { ranking: read Ranking, skipped: List<Int> }

inline fn Ordinary.size(self) -> Int { @ranking.values().size - @skipped.size }

// Returns the index of the one that has `place` ordinary values below it.
fn Ordinary.index_of(self, place: Int) -> Int {
  var index = place
  for skipped in @skipped { index += Int(skipped <= index) }
  index
}

// Returns how many of them have an index from `start` up to `end`.
fn Ordinary.count_in(self, start: Int, end: Int) -> Int {
  end - start - @skipped.count(index => start <= index < end)
}

// Returns the index of the nearest one below or above an index, as `step` is -1 or 1.
inline fn Ordinary.beside(self, index: Int, step: Int) -> Int? {
  var next = index + step
  while @skipped.has(next) { next += step }
  if 0 <= next < @ranking.values().size { next } else { none }
}

// Returns the suspects among a feature's values, lowest first.
pub fn find(feature: Str, ranking: Ranking) -> List<Suspect> {
  claim every suspect in result {
    suspect.feature == feature and suspect.count == ranking.rows_with(suspect.code) >= 3
  }

  values = ranking.values()
  if ranking.repeats.is_empty() { return [] }
  ordinary = Ordinary { ranking, skipped: find_customary(values) }
  spacing = if ordinary.size() == 0 or is_centered_scale(values) {
    none
  } else {
    some(ordinary.width_and_step())
  }

  survey = Survey.of(ranking)
  var found = List<Suspect>()
  for i, repeat in ranking.repeats {
    pile = Pile { index: repeat.index, count: ranking.rows_in_repeat(i) }
    if pile.count < smallest_pile { continue }
    code = values[pile.index]
    usual = if spacing is some((width, step)) {
      reason_to_suspect(pile, ordinary, width, step)
    } else {
      none
    }

    if (usual else survey?.reason_to_suspect(code) else reason_by_size(pile, ordinary))
        is some(reason) {
      found.push(Suspect { feature, code, count: pile.count, reason })
    }
  }

  found
}

data Pile { index: Int, count: Int }

// The negative numbers in a sign, or in a rating from -3 to 3, only look like codes.
fn is_centered_scale(sorted: [F64]) -> Bool {
  sorted.last() is some(top)
    and top <= 5.0
    and sorted[0] == -top
    and (top == 1.0 or sorted.has(1.0 - top))
    and sorted.all(x => x == x.floor())
}

// A column of whole numbers from -9 to 9, whose *answers* are its different values from 0 to 5. Its
// codes are too near those for a gap or a spike to show them, so they're known by convention.
type Survey { has_high_codes: Bool, has_negative_codes: Bool }

fn Survey.of(ranking: Ranking) -> Survey? {
  values = ranking.values()
  if not values.all(x => x.abs() <= 9.0 and x == x.floor()) { return none }
  answers = values.count(x => 0.0 <= x <= 5.0)
  Survey {
    has_high_codes: answers > 0 and not values.has(6.0),
    has_negative_codes: answers == 2 and 5 * ranking.rows_below(0.0) < ranking.size(),
  }
}

fn Survey.reason_to_suspect(self, value: F64) -> Reason? {
  if @has_high_codes and value >= 7.0 { return :set_apart }
  if @has_negative_codes and value < 0.0 { :only_negative } else { none }
}

inline fn reason_to_suspect(pile: Pile, ordinary: Ordinary, width: F64, step: F64) -> Reason? {
  values = ordinary.ranking.values()
  value = values[pile.index]

  // The gap is the mean step on the way to an ordinary value, so 98 is close to 96 if 97 occurs
  // too.
  var gap = F64.infinity()
  for side in [-1, 1] {
    if ordinary.beside(pile.index, side) is some(index) {
      gap = min(gap, (values[index] - value) / F64(index - pile.index))
    }
  }

  // Any number can be a code, such as a blood pressure of 0, but then it takes more evidence.
  if not ordinary.skipped.has(pile.index) {
    is_apart = gap > width / 4.0
      and ordinary.size() >= fewest_values_for_a_range
      and is_spike(pile, ordinary)
    return if is_apart { :set_apart } else { none }
  }

  if value < 0.0 and has_no_real_negatives(ordinary) { return :only_negative }
  if gap > 1.5 * step { return :set_apart }
  if is_spike(pile, ordinary) { return :spike }
  if is_on_island(value, ordinary) { :set_apart } else { none }
}

// A customary code is set apart if it dwarfs the answers, and few other values come near its size.
// Strays and skipped rows can outnumber the answers, so this weighs neither against them.
inline fn reason_by_size(pile: Pile, ordinary: Ordinary) -> Reason? {
  if not ordinary.skipped.has(pile.index) { return none }
  (ranking, values) = (ordinary.ranking, ordinary.ranking.values())
  small = values[pile.index].abs() / size_ratio
  (start, end) = (values.partition_point(x => x < -small), values.partition_point(x => x <= small))
  if values.size - (end - start) > most_large_values { return none }

  var small_piles = 0
  for i, repeat in ranking.repeats {
    small_piles += Int(start <= repeat.index < end and ranking.rows_in_repeat(i) >= smallest_pile)
    if small_piles == fewest_small_piles { return :set_apart }
  }

  none
}

// Whether the negative values are just a few codes and stray rows.
fn has_no_real_negatives(ordinary: Ordinary) -> Bool {
  ranking = ordinary.ranking
  negatives = ranking.values().partition_point(x => x < 0.0)
  if negatives > most_negative_codes { return false }
  for index in 0..negatives {
    if not ordinary.skipped.has(index) and rows_in(ranking, index, index + 1) >= smallest_pile {
      return false
    }
  }

  ordinary.count_in(negatives, ranking.values().size) > 0
}

// Whether a value is one of a few that lie far from most of the others. A stray row, or a code such
// as 996, counts as an ordinary value, so it can mislead the tests of gaps and spikes, but not
// this.
fn is_on_island(value: F64, ordinary: Ordinary) -> Bool {
  ranking = ordinary.ranking
  reach = steps_in_reach * fine_step(ranking.values())
  start = ranking.values().partition_point(x => x < value - reach)
  end = ranking.values().partition_point(x => x <= value + reach)
  end - start <= most_values_on_island
    and 2 * ordinary.count_in(start, end) < ordinary.size()
    and F64(rows_in(ranking, start, end)) <= largest_island_share * F64(ranking.size())
}

// Returns the lower quartile of the gaps between different values, which far ones can't stretch.
fn fine_step(sorted: [F64]) -> F64 {
  require sorted.size > 1

  count = min(sorted.size - 1, gaps_to_sample)
  var gaps = List.filled_by(count, i => {
    at = i * (sorted.size - 1) / count
    sorted[at + 1] - sorted[at]
  })

  gaps.sort()
  gaps[(count - 1) / 4]
}

// Returns how many rows have a value whose index is from `start` up to `end`.
fn rows_in(ranking: Ranking, start: Int, end: Int) -> Int {
  ranking.rows_before(end) - ranking.rows_before(start)
}

fn is_spike(pile: Pile, ordinary: Ordinary) -> Bool {
  for side in [-1, 1] {
    var index = pile.index
    for _ in 0..neighbors_each_side {
      index = ordinary.beside(index, side) else break
      if pile.count < spike_factor * rows_in(ordinary.ranking, index, index + 1) { return false }
    }
  }

  true
}

// Returns the width of the middle 80% of the different values, and the mean step between those.
fn Ordinary.width_and_step(self) -> (F64, F64) {
  require @size() > 0

  // One value shows no step, so the codes next to it are taken for a scale of whole numbers.
  if @size() == 1 { return (0.0, 1.0) }
  (first, last) = (@size() / 10, @size() - 1 - @size() / 10)
  width = @ranking.values()[@index_of(last)] - @ranking.values()[@index_of(first)]
  (width, width / F64(last - first))
}
