// Makes the values that tests train on.

import random

pub const squares = [0.0, 1.0, 4.0, 9.0, 16.0, 25.0, 36.0]

pub const extreme_pairs: List<[F64; 2]> = [
  [-1e308, 1e308],
  [1e-320, 3e-320],
  [1.0, 1.0000000000000002],
  [F64.min_value(), F64.max_value()],
  [0.0, 5e-324],
  [F64.max_value().nextafter(0.0), F64.max_value()],
]

pub fn pile(count: Size, value: F64) -> List<F64> { List.filled(count, value) }

pub fn once_each(low: Int, high: Int) -> List<F64> {
  List.filled_by(high - low + 1, i => F64(low + i))
}

// Returns a count and a value for each whole number from low to high.
pub fn even_piles(count: Int, low: Int, high: Int) -> List<(Int, F64)> {
  once_each(low, high).map(value => (count, value))
}

// Returns normal noise that has been bent by a function.
pub fn shaped(seed: Int, size: Size, bend: fn(F64) -> F64) -> List<F64> {
  var rng = random.new(seed)
  List.filled_by(size, _ => bend(rng.normal()))
}

pub const shape_count = 14

pub fn draw(shape: Int, edit rng: random.Rng) -> F64 {
  z = rng.normal()
  match shape {
    0 => 100.0 + 15.0 * z
    1 => (3.0 + z).exp()
    2 => F64(rng.between(18, 90))
    3 => if rng.chance(0.8) { 0.0 } else { (1.0 + z).exp().ceil() }
    4 => F64(Int(rng.chance(0.3)))
    5 => (2.0 * z).round()  // This has zeros of both signs.
    6 => -(z - 0.5).exp().floor()
    7 => (3.0 + z).exp().round_to(1)
    8 => -(6.0 * z).exp()
    9 => z.abs()
    10 => F64.from_bits(u64(rng.below(1 << 62)) * 4)
    11 => 1.0 + F64(rng.below(3000)) * F64.epsilon()
    12 => if rng.chance(0.6) { 0.0 * z } else { z }
    else => (1000.0 + 20.0 * z).round() + if rng.chance(0.01) { 1e9 * z } else { 0.0 }
  }
}

// Returns a column with some NaNs and codes, and a few of its values to approve.
pub fn any_column(shape: Int, rows: Size, edit rng: random.Rng) -> (List<F64>, List<F64>) {
  odd = [F64.nan(), -999.0, 999.0, 99.0, 98.0, -1.0, 0.0, F64.infinity(), -F64.infinity()]
  extras = List.filled_by(rng.below(5), _ => odd[rng.below(odd.size)])
  unit = [1.0, 1.0, 1.0, 1.0, -1.0, 1e-310, 1e-150, 1e305][rng.below(8)]
  var values = List.filled_by(rows, _ => {
    luck = rng.below(30)
    if luck < extras.size { extras[luck] } else { unit * draw(shape, edit rng) }
  })

  if rng.chance(0.1) { values.sort() }
  codes = (extras + values.first_items(1)).filter(_ => rng.chance(0.5))
  (values, codes)
}
