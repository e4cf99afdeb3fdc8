// The rule of contrast: a pile is suspected if it stands out from the values around it.

part of suspects

// A customary code is set apart by a gap of over this many of the background's steps.
const steps_in_a_gap = 1.5

// Any other number needs a gap of over this share of the background's width.
const wide_gap_share = 0.25

// A spike is this many times as common as each of its nearest neighbors in the background.
const spike_factor = 4
const neighbors_each_side = 3

// With fewer background values than this, a feature is a set of categories, and may well have gaps.
const fewest_values_for_a_range = 10

// More negative values than this are likely to be a real tail, even if each looks like a code.
const most_negative_codes = 3

// A real range of values has one at nearly every step. An island has only a few within reach, and
// leaves enough of the rows for the real values.
const steps_in_reach = 10.0
const most_values_on_island = 6
const largest_island_share = 0.9
const gaps_to_sample = 32

// A column's *background* is its different values that aren't customary codes. A pile is compared
// with these, so that 998 can't vouch for 999.
type Background {
  ranking: read Ranking,
  // The indexes of the customary codes, in order.
  customary: [Int],
  // The width of the background's middle 80%, and the mean step between those values.
  width: F64,
  step: F64,
}

// Returns none for a column that the rule doesn't apply to: one that has no background, or is a
// centered scale.
fn Background.of(ranking: Ranking, customary: [Int]) -> Background? {
  values = ranking.values()
  if customary.size == values.size or is_centered_scale(values) { return none }
  (width, step) = width_and_step(values, customary)
  Background { ranking, customary, width, step }
}

inline fn Background.rule_of_contrast(self, pile: Pile) -> Reason? {
  // Any number can be a code, such as a blood pressure of 0, but then it takes more evidence.
  if not pile.is_customary {
    is_apart = @size() >= fewest_values_for_a_range
      and @has_gaps_over(wide_gap_share * @width, pile)
      and @is_spike(pile)
    return if is_apart { :set_apart } else { none }
  }

  if pile.value < 0.0 and @has_no_real_negatives() { return :only_negative }
  if @has_gaps_over(steps_in_a_gap * @step, pile) { return :set_apart }
  if @is_spike(pile) { return :spike }
  if @is_on_island(pile) { :set_apart } else { none }
}

// The negative numbers in a sign, or in a rating from -3 to 3, only look like codes.
fn is_centered_scale(sorted: [F64]) -> Bool {
  sorted.last() is some(top)
    and top <= 5.0
    and sorted[0] == -top
    and (top == 1.0 or sorted.has(1.0 - top))
    and sorted.all(x => x == x.floor())
}

// Whether the gap to the background is over `least` on each side that has any. A gap is the mean
// step on the way, so 98 is close to 96 if 97 occurs too.
inline fn Background.has_gaps_over(self, least: F64, pile: Pile) -> Bool {
  for side in [-1, 1] {
    index = @beside(pile.index, side) else continue
    if (@ranking.values()[index] - pile.value) / F64(index - pile.index) <= least { return false }
  }

  true
}

fn Background.is_spike(self, pile: Pile) -> Bool {
  for side in [-1, 1] {
    var index = pile.index
    for _ in 0..neighbors_each_side {
      index = @beside(index, side) else break
      if pile.count < spike_factor * rows_in(@ranking, index, index + 1) { return false }
    }
  }

  true
}

// Whether the negative values are just a few codes and stray rows.
fn Background.has_no_real_negatives(self) -> Bool {
  negatives = @ranking.values().partition_point(x => x < 0.0)
  if negatives > most_negative_codes { return false }
  for index in 0..negatives {
    if not @customary.has(index) and rows_in(@ranking, index, index + 1) >= smallest_pile {
      return false
    }
  }

  @count_in(negatives, @ranking.values().size) > 0
}

// Whether a pile is one of a few values that lie far from most of the others. A stray row, or a
// code such as 996, is in the background, so just one can hide a gap or a spike. This allows for
// some of those, but it misses a pile once they crowd its island, or are half of the background.
fn Background.is_on_island(self, pile: Pile) -> Bool {
  reach = steps_in_reach * fine_step(@ranking.values())
  start = @ranking.values().partition_point(x => x < pile.value - reach)
  end = @ranking.values().partition_point(x => x <= pile.value + reach)
  end - start <= most_values_on_island
    and 2 * @count_in(start, end) < @size()
    and F64(rows_in(@ranking, start, end)) <= largest_island_share * F64(@ranking.size())
}

inline fn Background.size(self) -> Int { @ranking.values().size - @customary.size }

// Returns how many of its values have an index from `start` up to `end`.
fn Background.count_in(self, start: Int, end: Int) -> Int {
  end - start - @customary.count(index => start <= index < end)
}

// Returns the index of its nearest value below or above an index, as `side` is -1 or 1.
inline fn Background.beside(self, index: Int, side: Int) -> Int? {
  var next = index + side
  while @customary.has(next) { next += side }
  if 0 <= next < @ranking.values().size { next } else { none }
}

fn width_and_step(values: [F64], customary: [Int]) -> (F64, F64) {
  require customary.size < values.size

  // One value shows no step, so the codes next to it are taken for a scale of whole numbers.
  size = values.size - customary.size
  if size == 1 { return (0.0, 1.0) }
  (first, last) = (size / 10, size - 1 - size / 10)
  width = values[index_of(last, customary)] - values[index_of(first, customary)]
  (width, width / F64(last - first))
}

// Returns the index of the background value that has `place` others below it.
fn index_of(place: Int, customary: [Int]) -> Int {
  var index = place
  for skipped in customary { index += Int(skipped <= index) }
  index
}

// Returns the lower quartile of the gaps between different values, which far ones can't stretch.
fn fine_step(sorted: [F64]) -> F64 {
  require sorted.size > 1

  count = min(sorted.size - 1, gaps_to_sample)
  var gaps = List.filled_by(count, i => {
    at = i * (sorted.size - 1) / count
    sorted[at + 1] - sorted[at]
  })

  gaps.sort()
  gaps[(count - 1) / 4]
}

// Returns how many rows have a value whose index is from `start` up to `end`.
fn rows_in(ranking: Ranking, start: Int, end: Int) -> Int {
  ranking.rows_before(end) - ranking.rows_before(start)
}
