// The plain version of learning, which sorts every value and tries every transform exactly. The
// package has to give the same answers, bit for bit, so the two must not be merged.

import math
import numprep {
  Baseline, Cuts, Feature, Moments, Reason, Scale, Scaling, Shift, Suspect, Tally, Transform,
  Treatment,
}
import sorted/numbers

// Returns the values that are learned from, in order.
pub fn usable(column: [F64], codes: [F64]) -> List<F64> {
  var sorted = copy column
  numbers.sort_floats(edit sorted)
  sorted.filter(x => x.is_finite() and not codes.has(x))
}

pub fn fit(
  column: [F64],
  codes: [F64],
  clip_share: F64,
  scaling: Scaling = :unscaled,
  indicators: Bool = false,
) -> Feature? {
  sorted = usable(column, codes)
  if sorted.is_empty() { return none }
  (treatment, cuts) = (choose_treatment(sorted, codes, clip_share), choose_cuts(sorted))
  present = column.filter(x => not x.is_nan() and not codes.has(x))
  var below = [Size(0); 5]
  for i, cut in cuts { below[i] = present.count(x => x < cut) }
  clipped = present.count(x => x < treatment.low or x > treatment.high)
  tally = Tally { rows: column.size, filled: column.size - present.size, clipped, below }
  scale: Scale = match scaling {
    :unscaled => :unscaled
    :standard => :standard(measure(column, treatment))
    :range => :range
  }

  Feature {
    treatment: Treatment { ..treatment, scale },
    baseline: Baseline { cuts, tally },
    has_indicator: indicators and present.size < column.size,
  }
}

// Goes through every row of the column, as it's filled, clipped and transformed.
fn measure(column: [F64], treatment: Treatment) -> Moments {
  Treatment { codes, fill, low, high, transform, .. } = treatment
  if low == high { return Moments { mean: 0.0, deviation: 1.0 } }
  (bottom, top) = (transform.apply(low, low, high), transform.apply(high, low, high))
  positions = column.map(x => {
    repaired = if x.is_nan() or codes.has(x) { fill } else { x.clamp(low, high) }
    Scale.range.apply(transform.apply(repaired, low, high), bottom, top)
  })

  mean = math.exact_sum(positions) / F64(column.size)
  variance = math.exact_sum(positions.map(p => (p - mean) * (p - mean))) / F64(column.size)
  Moments { mean, deviation: variance.sqrt() }
}

const smallest_pile = 3

const spike_factor = 4
const neighbors_each_side = 3

const fewest_values_for_a_range = 10

const most_negative_codes = 3

const customary_sizes: List<F64> = list_customary_sizes()

fn list_customary_sizes() -> List<F64> {
  var sizes: List<F64> = [8.0, 9.0, 9.99, 999.25, 1e20, 1e30, 9.96921e36, 9.969209968386869e36]
  sizes.extend([F64(F32.max_value()), F64.max_value()])
  for bits in [7, 8, 15, 16, 31, 32, 63] { sizes.extend([2.0.powi(bits) - 1.0, 2.0.powi(bits)]) }
  for digits in 2..=15 {
    nines = 10.pow(digits) - 1
    for code in [nines, nines - 1, nines - 2, nines / 9 * 8, nines / 9 * 7] {
      sizes.push(F64(code))
    }

    sizes.extend([F64.from_decimal(nines * 10 + 9, -1), F64.from_decimal(nines * 100 + 99, -2)])
  }

  sizes.sorted()
}

fn looks_like_code(x: F64) -> Bool {
  if -9.0 <= x <= -1.0 { return x == x.floor() }
  customary_sizes.get(customary_sizes.partition_point(size => size < x.abs())) == x.abs()
    or (F64(F32(x)) == x and customary_sizes.any(size => F32(size) == F32(x.abs())))
}

data Run { value: F64, count: Int, rank: Int }

pub fn suspects(feature: Str, sorted: [F64]) -> List<Suspect> {
  var runs = List<Run>(), start = 0
  for end in 1..=sorted.size {
    if end < sorted.size and sorted[end] == sorted[start] { continue }
    runs.push(Run { value: sorted[start], count: end - start, rank: runs.size })
    start = end
  }

  ordinary = runs.filter(run => not looks_like_code(run.value))
  is_centered = is_centered_scale(sorted)
  runs.filter(run => run.count >= smallest_pile).filter_map(pile => {
    usual = if is_centered { none } else { reason_to_suspect(pile, ordinary, runs) }
    (usual else reason_in_survey(pile.value, sorted) else reason_by_size(pile.value, runs)).map(
      reason => Suspect { feature, code: pile.value, count: pile.count, reason }
    )
  })
}

fn reason_by_size(value: F64, runs: [Run]) -> Reason? {
  tenth = value.abs() / 10.0
  is_apart = looks_like_code(value)
    and runs.count(run => run.value.abs() > tenth) <= 6
    and runs.count(run => run.value.abs() <= tenth and run.count >= smallest_pile) >= 2
  if is_apart { :set_apart } else { none }
}

fn reason_in_survey(value: F64, sorted: [F64]) -> Reason? {
  if sorted.any(x => x < -9.0 or x > 9.0 or x != x.round()) { return none }
  answers = [0.0, 1.0, 2.0, 3.0, 4.0, 5.0].count(answer => sorted.has(answer))
  if [7.0, 8.0, 9.0].has(value) and answers > 0 and not sorted.has(6.0) { return :set_apart }
  if value < 0.0 and answers == 2 and 5 * sorted.count(x => x < 0.0) < sorted.size {
    return :only_negative
  }

  none
}

fn is_centered_scale(sorted: [F64]) -> Bool {
  sorted.last() is some(top)
    and top <= 5.0
    and sorted[0] == -top
    and (top == 1.0 or sorted.has(1.0 - top))
    and sorted.all(x => x == x.floor())
}

fn reason_to_suspect(pile: Run, ordinary: [Run], runs: [Run]) -> Reason? {
  below = ordinary[..ordinary.partition_point(run => run.value < pile.value)]
  above = ordinary[ordinary.partition_point(run => run.value <= pile.value)..]
  near = below.last_items(neighbors_each_side) + above.first_items(neighbors_each_side)
  is_spike = near.all(run => pile.count >= spike_factor * run.count)

  nearest = below.last_items(1) + above.first_items(1)
  gap = try nearest.map(run => (run.value - pile.value) / F64(run.rank - pile.rank)).min()
  (width, step) = width_and_step(ordinary)

  if not looks_like_code(pile.value) {
    is_apart = ordinary.size >= fewest_values_for_a_range and is_spike and gap > width / 4.0
    return if is_apart { :set_apart } else { none }
  }

  if pile.value < 0.0
      and runs.count(run => run.value < 0.0) <= most_negative_codes
      and ordinary.any(run => run.value >= 0.0)
      and ordinary.all(run => run.value >= 0.0 or run.count < smallest_pile) {
    return :only_negative
  }

  if gap > 1.5 * step { return :set_apart }
  if is_spike { return :spike }
  if is_on_island(pile, ordinary, runs) { :set_apart } else { none }
}

fn is_on_island(pile: Run, ordinary: [Run], runs: [Run]) -> Bool {
  gaps = List.filled_by(runs.size - 1, i => runs[i + 1].value - runs[i].value)
  picked = if gaps.size <= 32 { gaps } else { List.filled_by(32, i => gaps[i * gaps.size / 32]) }
  reach = 10.0 * picked.sorted()[(picked.size - 1) / 4]
  island = runs.filter(run => pile.value - reach <= run.value <= pile.value + reach)
  near = island.count(run => not looks_like_code(run.value))
  island.size <= 6
    and near < ordinary.size - near
    and 10 * island.sum(run => run.count) <= 9 * runs.sum(run => run.count)
}

fn width_and_step(runs: [Run]) -> (F64, F64) {
  require runs.size > 0

  if runs.size == 1 { return (0.0, 1.0) }
  (first, last) = (runs.size / 10, runs.size - 1 - runs.size / 10)
  width = runs[last].value - runs[first].value
  (width, width / F64(last - first))
}

const acceptable_skew = 0.5

const worthwhile_gain = 0.1

const sample_size = 4096

fn choose_treatment(sorted: [F64], codes: [F64], clip_share: F64) -> Treatment {
  require sorted.size > 0

  (low, high) = choose_limits(sorted, clip_share)
  count = min(sorted.size, sample_size)
  sample =
    List.filled_by(count, i => sorted[(2 * i + 1) * sorted.size / (2 * count)].clamp(low, high))

  fill = sorted[(sorted.size - 1) / 2]
  (proposed, clipped) = (choose_transform(sample, low, high), sorted.map(x => x.clamp(low, high)))
  transform = if does_harm(proposed, clipped) { choose_again(clipped) } else { proposed }
  Treatment { codes, fill, low, high, transform }
}

// Goes by every clipped row, and tries every transform.
fn choose_again(clipped: [F64]) -> Transform {
  (low, median, high) = (clipped[0], clipped[(clipped.size - 1) / 2], clipped[clipped.size - 1])
  skew = true_skew(clipped)
  if skew.abs() <= acceptable_skew { return :identity }

  reach = (median - if skew < 0.0 { high } else { low }).abs() + ordinary_spread(clipped)
  trials = candidates(clipped, low, high, is_mirrored: skew < 0.0)
    .filter(transform => transform.suits(low, high))
    .filter(transform => {
      not (transform is :log(shift) | :mirrored_log(shift) and shift > 1000.0 * reach)
    })
    .map(transform => (transform, true_skew(clipped.map(x => transform.apply(x, low, high))).abs()))

  least = trials.map(((_, left)) => left).min() else panic("the identity is among the trials")
  for (transform, left) in trials {
    if left <= least + worthwhile_gain and not does_harm(transform, clipped) { return transform }
  }

  :identity
}

fn does_harm(transform: Transform, clipped: [F64]) -> Bool {
  if transform is :identity { return false }
  after = clipped.map(x => transform.apply(x, clipped[0], clipped[clipped.size - 1]))
  true_skew(after).abs() >= 0.999_999_999 * true_skew(clipped).abs() or merges(transform, clipped)
}

fn merges(transform: Transform, clipped: [F64]) -> Bool {
  (low, median, high) = (clipped[0], clipped[(clipped.size - 1) / 2], clipped[clipped.size - 1])
  spread = ordinary_spread(clipped)
  for i in 1..clipped.size {
    (a, b) = (clipped[i - 1], clipped[i])
    if b - a > 1e-12 * max(spread, (b - median).abs())
        and transform.apply(a, low, high) == transform.apply(b, low, high) {
      return true
    }
  }

  false
}

fn ordinary_spread(clipped: [F64]) -> F64 {
  median = clipped[(clipped.size - 1) / 2]
  slack = 1e-15 * median.abs()
  others = clipped.count(x => x < median - slack or x > median + slack)
  nearest_first = clipped.sorted_by(x => (x - median).abs())
  var far_values = 0
  for far_rows, x in nearest_first.reversed() {
    far_values += Int(far_rows == 0 or x != nearest_first[clipped.size - far_rows])
    if far_values > 100 or 10 * (far_rows + 1) > 9 * others { return (x - median).abs() }
  }

  panic("some rows aren't far")
}

// Returns the skew of values that are in order, with exact sums.
pub fn true_skew(sorted: [F64]) -> F64 {
  (first, middle, last) = (sorted[0], sorted[sorted.size / 2], sorted[sorted.size - 1])
  if first == last { return 0.0 }

  unit = if (last - first).is_finite() { 1.0 } else { 0.5 }
  shares = sorted.map(x => (x * unit - middle * unit) / (last * unit - first * unit))
  count = F64(sorted.size)
  mean = math.exact_sum(shares) / count
  variance = math.exact_sum(shares.map(x => (x - mean).powi(2))) / count
  math.exact_sum(shares.map(x => (x - mean).powi(3))) / count / variance.pow(1.5)
}

fn choose_limits(sorted: [F64], clip_share: F64) -> (F64, F64) {
  require sorted.size > 0

  common = sorted.first_where(x => {
    2 * (sorted.partition_point(y => y <= x) - sorted.partition_point(y => y < x)) > sorted.size
  })

  last = sorted.size - 1
  judged = sorted.filter(x => common != x)
  if judged.is_empty() { return (sorted[0], sorted[last]) }
  tail =
    (clip_share * F64(judged.size)).floor().to_int() else panic("a share of a size fits an Int")
  (low, high) = (judged[tail], judged[judged.size - 1 - tail])

  // A limit that's widened to zero takes its sign from the row that it's `tail` rows in from the
  // end.
  if common is some(x) {
    return (
      if low < x { low } else { x.copysign(sorted[tail]) },
      if high > x { high } else { x.copysign(sorted[last - tail]) },
    )
  }

  if low < high { (low, high) } else { (sorted[0], sorted[last]) }
}

fn choose_transform(sample: [F64], low: F64, high: F64) -> Transform {
  skew = skewness(sample)
  if skew.abs() <= acceptable_skew { return :identity }

  trials = candidates(sample, low, high, is_mirrored: skew < 0.0)
    .filter(transform => transform.suits(low, high))
    .map(transform => (transform, skewness(sample.map(x => transform.apply(x, low, high))).abs()))

  var least = skew.abs()
  for (_, left) in trials { least = min(least, left) }
  for (transform, left) in trials {
    if left <= least + worthwhile_gain { return transform }
  }

  panic("the transform that leaves the least skew is among the trials")
}

fn candidates(sample: [F64], low: F64, high: F64, is_mirrored: Bool) -> List<Transform> {
  var found: List<Transform> = [:identity, if is_mirrored { :mirrored_root } else { :root }]

  distances = sample.map(x => if is_mirrored { high - x } else { x - low })
  first_step = distances.filter(distance => distance > 0.0).min() else return found
  var next = high - low
  while next >= first_step / 2.0 and Shift.of(next) is some(shift) {
    found.push(if is_mirrored { :mirrored_log(shift) } else { :log(shift) })
    next /= 2.0
  }

  found
}

fn skewness(sorted: [F64]) -> F64 {
  require sorted.size > 0

  (first, last) = (sorted[0], sorted[sorted.size - 1])
  if first == last { return 0.0 }

  scale = max(first.abs(), last.abs())
  scaled = sorted.map(x => x / scale - first / scale)
  count = F64(scaled.size)
  mean = math.sum(scaled) / count
  variance = math.sum_of(scaled, x => (x - mean).powi(2)) / count
  math.sum_of(scaled, x => (x - mean).powi(3)) / count / (variance * variance.sqrt())
}

const quantiles = [0.1, 0.25, 0.5, 0.75, 0.9]

fn choose_cuts(sorted: [F64]) -> Cuts {
  require sorted.size > 0

  past_lowest = min(sorted.partition_point(x => x <= sorted[0]), sorted.size - 1)
  var cuts = [0.0; 5]
  for i, quantile in quantiles {
    at = (quantile * F64(sorted.size)).floor().to_int() else panic("a share of a size fits an Int")
    value = sorted[at]

    start = sorted.partition_point(x => x < value)
    end = sorted.partition_point(x => x <= value)
    nearer = if end < sorted.size and end - at < at - start { end } else { start }
    cuts[i] = sorted[max(nearer, past_lowest)]
  }

  cuts
}
