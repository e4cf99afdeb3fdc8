// Spots piles of one value that probably mean "missing". These are guesses, so nothing here changes
// a recipe.

import ./ranking { Ranking }

// Why a pile is suspected.
pub table Reason | explanation: Str {
  only_negative  | "is negative, and the other values aren't"
  set_apart      | "is set apart from the other values"
  spike          | "is far more common than the values near it"
}

pub data Suspect { feature: Text, code: F64, count: Int, reason: Reason }

pub Suspect is Shown {
  fn text(self) -> Text {
    "{@feature}: {@code}, in {@count} rows, {@reason.explanation}"
  }
}

const smallest_pile = 3

// A spike is this many times as common as each of its nearest ordinary neighbors.
const spike_factor = 4
const neighbors_each_side = 3

// With fewer ordinary values than this, a feature is a set of categories, and may well have gaps.
const fewest_values_for_a_range = 10

// More negative values than this are likely to be a real tail, even if each looks like a code.
const most_negative_codes = 3

const customary_codes: List<F64> = list_customary_codes()

// Returns the codes that surveys, instruments and file formats use, in order.
fn list_customary_codes() -> List<F64> {
  var sizes: List<F64> = [8.0, 9.0, 9.99, 999.25, 1e20, 1e30, 9.96921e36, 9.969209968386869e36]
  sizes.extend([F64(F32.max_value()), F64.max_value()])
  for bits in [7, 8, 15, 16, 31, 32, 63] { sizes.extend([2.0.powi(bits) - 1.0, 2.0.powi(bits)]) }
  for digits in 2..=15 {
    nines = 10.pow(digits) - 1
    for code in [nines, nines - 1, nines - 2, nines / 9 * 8, nines / 9 * 7] {
      sizes.push(F64(code))
    }

    sizes.extend([F64.from_decimal(nines * 10 + 9, -1), F64.from_decimal(nines * 100 + 99, -2)])
  }

  (sizes + sizes.map(size => -size) + List.filled_by(7, i => F64(-1 - i))).sorted()
}

// Returns the indexes of the customary codes among sorted, different values. Each list is searched
// for the other's next item, so it takes few steps if either is short.
fn find_customary(values: [F64]) -> List<Int> {
  var found = List<Int>(), index = 0, codes = customary_codes[..]
  while index < values.size {
    codes = codes[codes.partition_point(code => code < values[index])..]
    code = codes.first() else break
    index += values[index..].partition_point(x => x < code)
    if values.get(index) == code {
      found.push(index)
      index += 1
    }
  }

  found
}

// The values that don't look like codes. A pile is compared with these, so that 998 can't vouch for
// 999. `skipped` has the indexes of the others, in order.
type Ordinary { ranking: read Ranking, skipped: List<Int> }

inline fn Ordinary.size(self) -> Int { @ranking.values().size - @skipped.size }

// Returns the index of the one that has `place` ordinary values below it.
fn Ordinary.index_of(self, place: Int) -> Int {
  var index = place
  for skipped in @skipped { index += Int(skipped <= index) }
  index
}

// Returns the index of the nearest one below or above an index, as `step` is -1 or 1.
inline fn Ordinary.beside(self, index: Int, step: Int) -> Int? {
  var next = index + step
  while @skipped.has(next) { next += step }
  if 0 <= next < @ranking.values().size { next } else { none }
}

// Returns the suspects among a feature's values, lowest first.
pub fn find(feature: Str, ranking: Ranking) -> List<Suspect> {
  claim every suspect in result {
    suspect.feature == feature and suspect.count == ranking.rows_with(suspect.code) >= 3
  }

  values = ranking.values()
  if ranking.repeats.is_empty() or is_centered_scale(values) { return [] }
  ordinary = Ordinary { ranking, skipped: find_customary(values) }
  if ordinary.size() == 0 { return [] }

  (width, step) = ordinary.width_and_step()
  var found = List<Suspect>()
  for i, repeat in ranking.repeats {
    pile = Pile { index: repeat.index, count: ranking.rows_in_repeat(i) }
    if pile.count >= smallest_pile
        and reason_to_suspect(pile, ordinary, width, step) is some(reason) {
      found.push(Suspect { feature, code: values[pile.index], count: pile.count, reason })
    }
  }

  found
}

data Pile { index: Int, count: Int }

// The negative numbers in a sign, or in a rating from -3 to 3, only look like codes.
fn is_centered_scale(sorted: [F64]) -> Bool {
  sorted.last() is some(top)
    and top <= 5.0
    and sorted[0] == -top
    and (top == 1.0 or sorted.has(1.0 - top))
    and sorted.all(x => x == x.floor())
}

inline fn reason_to_suspect(pile: Pile, ordinary: Ordinary, width: F64, step: F64) -> Reason? {
  values = ordinary.ranking.values()
  value = values[pile.index]

  // The gap is the mean step on the way to an ordinary value, so 98 is close to 96 if 97 occurs
  // too.
  var gap = F64.infinity()
  for side in [-1, 1] {
    if ordinary.beside(pile.index, side) is some(index) {
      gap = min(gap, (values[index] - value) / F64(index - pile.index))
    }
  }

  // Any number can be a code, such as a blood pressure of 0, but then it takes more evidence.
  if not ordinary.skipped.has(pile.index) {
    is_apart = gap > width / 4.0
      and ordinary.size() >= fewest_values_for_a_range
      and is_spike(pile, ordinary)
    return if is_apart { :set_apart } else { none }
  }

  lowest = ordinary.index_of(0)
  if value < 0.0 <= values[lowest] and lowest <= most_negative_codes { return :only_negative }
  if gap > 1.5 * step { return :set_apart }
  if is_spike(pile, ordinary) { :spike } else { none }
}

fn is_spike(pile: Pile, ordinary: Ordinary) -> Bool {
  for side in [-1, 1] {
    var index = pile.index
    for _ in 0..neighbors_each_side {
      index = ordinary.beside(index, side) else break
      count = ordinary.ranking.rows_before(index + 1) - ordinary.ranking.rows_before(index)
      if pile.count < spike_factor * count { return false }
    }
  }

  true
}

// Returns the width of the middle 80% of the different values, and the mean step between those.
fn Ordinary.width_and_step(self) -> (F64, F64) {
  require @size() > 0

  if @size() == 1 { return (0.0, 0.0) }
  (first, last) = (@size() / 10, @size() - 1 - @size() / 10)
  width = @ranking.values()[@index_of(last)] - @ranking.values()[@index_of(first)]
  (width, width / F64(last - first))
}
