// Spots piles of one value that probably mean "missing". These are guesses, so nothing here changes
// a recipe.

// Why a pile is suspected.
pub table Reason | explanation: Str {
  only_negative  | "is negative, and the other values aren't"
  set_apart      | "is set apart from the other values"
  spike          | "is far more common than the values near it"
}

pub data Suspect { feature: Text, code: F64, count: Int, reason: Reason }

pub Suspect is Shown {
  fn text(self) -> Text {
    "{@feature}: {@code}, in {@count} rows, {@reason.explanation}"
  }
}

const smallest_pile = 3

// A spike is this many times as common as each of its nearest ordinary neighbors.
const spike_factor = 4
const neighbors_each_side = 3

// With fewer ordinary values than this, a feature is a set of categories, and may well have gaps.
const fewest_values_for_a_range = 10

// More negative values than this are likely to be a real tail, even if each looks like a code.
const most_negative_codes = 3

const customary_sizes: List<F64> = list_customary_sizes()

// Returns the absolute values of the codes that surveys, instruments and file formats use, in
// order.
fn list_customary_sizes() -> List<F64> {
  var sizes: List<F64> = [8.0, 9.0, 9.99, 999.25, 1e20, 1e30, 9.96921e36, 9.969209968386869e36]
  sizes.extend([F64(F32.max_value()), F64.max_value()])
  for bits in [7, 8, 15, 16, 31, 32, 63] { sizes.extend([2.0.powi(bits) - 1.0, 2.0.powi(bits)]) }
  for digits in 2..=15 {
    nines = 10.pow(digits) - 1
    for code in [nines, nines - 1, nines - 2, nines / 9 * 8, nines / 9 * 7] {
      sizes.push(F64(code))
    }

    sizes.extend([F64.from_decimal(nines * 10 + 9, -1), F64.from_decimal(nines * 100 + 99, -2)])
  }

  sizes.sorted()
}

fn looks_like_code(x: F64) -> Bool {
  if -9.0 <= x <= -1.0 { return x == x.floor() }
  customary_sizes.get(customary_sizes.partition_point(size => size < x.abs())) == x.abs()
}

// A run of equal values. Its rank is the number of runs below it.
data Run { value: F64, count: Int, rank: Int }

// Returns the suspects among sorted, finite values, lowest first.
pub fn find(feature: Str, sorted: [F64]) -> List<Suspect> {
  if is_centered_scale(sorted) { return [] }

  // A pile is compared with the values that don't look like codes, so that 998 can't vouch for 999.
  var ordinary = List<Run>(), piles = List<Run>(), start = 0, rank = 0
  for end in 1..=sorted.size {
    if end < sorted.size and sorted[end] == sorted[start] { continue }
    run = Run { value: sorted[start], count: end - start, rank }
    if not looks_like_code(run.value) { ordinary.push(run) }
    if run.count >= smallest_pile { piles.push(run) }
    start = end
    rank += 1
  }

  piles.filter_map(pile => {
    reason_to_suspect(pile, ordinary)
      .map(reason => Suspect { feature, code: pile.value, count: pile.count, reason })
  })
}

// The negative numbers in a sign, or in a rating from -3 to 3, only look like codes.
fn is_centered_scale(sorted: [F64]) -> Bool {
  sorted.last() is some(top)
    and top <= 5.0
    and sorted[0] == -top
    and (top == 1.0 or sorted.has(1.0 - top))
    and sorted.all(x => x == x.floor())
}

fn reason_to_suspect(pile: Run, ordinary: [Run]) -> Reason? {
  below = ordinary[..ordinary.partition_point(run => run.value < pile.value)]
  above = ordinary[ordinary.partition_point(run => run.value <= pile.value)..]
  near = below.last_items(neighbors_each_side) + above.first_items(neighbors_each_side)
  is_spike = near.all(run => pile.count >= spike_factor * run.count)

  // The gap is the mean step on the way to an ordinary value, so 98 is close to 96 if 97 occurs
  // too.
  nearest = below.last_items(1) + above.first_items(1)
  gap = try nearest.map(run => (run.value - pile.value) / F64(run.rank - pile.rank)).min()
  (width, step) = width_and_step(ordinary)

  // Any number can be a code, such as a blood pressure of 0, but then it takes more evidence.
  if not looks_like_code(pile.value) {
    is_apart = ordinary.size >= fewest_values_for_a_range and is_spike and gap > width / 4.0
    return if is_apart { :set_apart } else { none }
  }

  lowest = ordinary[0]
  if pile.value < 0.0 <= lowest.value and lowest.rank <= most_negative_codes {
    return :only_negative
  }

  if gap > 1.5 * step { return :set_apart }
  if is_spike { :spike } else { none }
}

// Returns the width of the middle 80% of the different values, and the mean step between those.
fn width_and_step(runs: [Run]) -> (F64, F64) {
  require runs.size > 0

  if runs.size == 1 { return (0.0, 0.0) }
  (first, last) = (runs.size / 10, runs.size - 1 - runs.size / 10)
  width = runs[last].value - runs[first].value
  (width, width / F64(last - first))
}
