import random
import ./customary { customary_codes }
import ./tests/helpers/columns { pile, shaped }

fn found(values: [F64]) -> List<(F64, Reason)> {
  find("x", Ranking.from_sorted(values.sorted())).map(suspect => (suspect.code, suspect.reason))
}

fn codes(values: [F64]) -> List<F64> { found(values).map(((code, _)) => code) }

fn ages() -> List<F64> {
  shaped(4, 1000, z => (45.0 + 12.0 * z).round().clamp(0.0, 90.0))
}

fn ratings(low: Int, high: Int) -> List<F64> {
  List.filled_by(200, i => F64(low + i % (high - low + 1)))
}

test "a pile of a customary code is suspected, even if it's most of the column" {
  code = each(999.0, 9999.0, 888.0, 999.9, 255.0, 65535.0, 1e20)
  expect found(ages() + pile(each(3, 5000), code)) == [(code, :set_apart)]
}

test "two of a value aren't a pile" { expect found(ages() + pile(2, 999.0)) == [] }

test "neighboring codes and stray values don't hide a code" {
  expect codes(ratings(1, 5) + pile(9, 97.0) + pile(9, 98.0) + pile(9, 99.0)) == [97.0, 98.0, 99.0]
  expect codes(ratings(1, 7) + pile(9, 9.0)) == [9.0]
  expect codes(ages() + pile(9, 999.0) + [4500.0]) == [999.0]
}

test "one stray row doesn't hide a pile from a short scale" {
  expect codes(ratings(1, 5) + pile(30, 999.0) + [each(1000.0, 4500.0)]) == [999.0]
  expect codes(ratings(0, 1) + pile(30, 999.0) + [2024.0]) == [999.0]
  expect codes(ratings(0, 20) + pile(5, -1.0) + [-10.0]) == [-1.0]
}

test "a code that isn't customary doesn't hide those that are" {
  run = [996.0, 997.0, 998.0, 999.0].flat_map(code => pile(9, code))
  expect codes(each(ages(), ratings(1, 5)) + run).has(999.0)
  expect codes(ratings(1, 5) + [666.0, 888.0, 999.0].flat_map(code => pile(9, code)))
    == [888.0, 999.0]
}

// This knows which values are real, and nothing of how suspects are found.
test "a code far from the real values is suspected, whichever few others are out there" (
  seed: u32,
) {
  var rng = random.new(seed)
  (levels, unit) = (2 + rng.below(1 << rng.below(7)), [0.1, 1.0, 5.0][rng.below(3)])
  var values = List.filled_by(600, i => unit * F64(i % levels))
  code = [999.0, 888.0, -999.0, 9999.0, 999.9, 65_535.0][rng.below(6)]
  values.extend(pile(3 + rng.below(1 << rng.below(10)), code))
  for _ in 0..min(levels - 1, 4) {
    other = if rng.chance(0.5) { code + F64(rng.between(-5, 5)) } else { code * 9.0 * rng.float() }
    values.extend(pile(1 + rng.below(1 << rng.below(10)), other))
    expect codes(values).has(code)
  }
}

test "a negative code is suspected, whichever stray row is negative too" (seed: u32) {
  var rng = random.new(seed)
  (code, stray) = (F64(rng.between(-9, -1)), -(2.0 * rng.normal()).exp())
  expect codes(ratings(0, rng.between(1, 40)) + pile(3 + rng.below(9), code) + [stray]).has(code)
}

test "a negative code is suspected right beside the real values" {
  expect found(ratings(0, 20) + pile(5, -1.0)) == [(-1.0, :only_negative)]
}

test "real values that happen to lie far from others aren't an island" {
  // There are too many of them, they're most of the values, or they're nearly all of the rows.
  expect codes(ratings(0, 20) + ratings(990, 1010)) == []
  expect codes(ratings(6, 10) + pile(100, 996.0)) == []
  expect codes(ratings(96, 100) + [60.0, 61.0, 62.0, 70.0]) == []
}

test "a code is suspected in the midst of the real values" {
  expect found(shaped(4, 1000, z => (1000.0 + 50.0 * z).round()) + pile(80, 999.0))
    == [(999.0, :spike)]
}

test "zeros are suspected far from the other values, but not at the start of their range" {
  expect found(shaped(4, 1000, z => (72.0 + 12.0 * z).round()) + pile(35, 0.0))
    == [(0.0, :set_apart)]
  expect found(shaped(4, 1000, z => z.exp()) + pile(700, 0.0)) == []
}

test "scales, flags and constants have no suspects" {
  (low, high) =
    each((0, 1), (-1, 1), (-3, 3), (1, 9), (0, 10), (-10, 10), (0, 99), (0, 255), (999, 999))
  expect found(ratings(low, high) + ratings(low, high) + ratings(low, high)) == []
  expect found([]) == []
}

test "school grades 7 to 9 have no suspects, and nor have the days from -5 to 0" {
  expect found(each(ratings(7, 9), ratings(-5, 0))) == []
  expect found(pile(200, 7.0) + pile(9, 9.0)) == [(9.0, :set_apart)]
}

test "no value of an evenly filled scale is set apart or a spike, wherever the scale starts" {
  for middle in [-999, -99, 0, 99, 127, 255, 999] {
    for low in middle - 12..=middle + 12 {
      for high in low..low + 12 {
        expect found(ratings(low, high)).filter(((_, reason)) => reason != :only_negative) == []
      }
    }
  }
}

test "a centered scale has no suspects up to 5, even with a spike at -1" {
  for top in 1..=6 {
    expect codes(ratings(-top, top) + pile(900, -1.0)).has(-1.0) == (top == 6)
  }
}

test "the ends of each integer type, and the fill values of file formats, are customary" {
  ends = [127.0, 128.0, 255.0, 32_767.0, 32_768.0, 65_535.0, 2_147_483_647.0, 2_147_483_648.0]
  fills = [4_294_967_295.0, 9.223372036854775808e18, 999.25, 1e30, 9.96921e36, F64.max_value()]
  for size in ends[..] + fills {
    for code in [size, -size] { expect codes(ratings(1, 5) + pile(3, code)) == [code] }
  }

  expect codes(ratings(1, 5) + pile(3, 32_766.0)) == []
}

// A file can round a code from its double, or straight from its digits.
test "every customary code is suspected for the same reason once it's been in single precision" {
  for code in customary_codes.filter(code => code.abs() <= F64(F32.max_value())) {
    [(_, reason)] = found(ratings(1, 5) + pile(3, code)) else panic("{code} isn't suspected")
    for single in [F32(code), "{code}".to_f32() else panic("{code} is a number")] {
      expect found(ratings(1, 5) + pile(3, F64(single))) == [(F64(single), reason)]
    }
  }
}

test "a number that's only near a customary code isn't one" {
  near = each(999.90002, 999.9000244140625.nextafter(0.0), F64(F32(999.9001)))
  expect found(ratings(1, 5) + pile(3, near)) == []
}

test "ordinary measurements have no suspects" {
  seed = each(0..10)
  expect found(shaped(seed, 1000, z => (100.0 + 15.0 * z).round())) == []
  expect found(shaped(seed, 1000, z => (3.0 + 3.0 * z).round())) == []
  expect found(shaped(seed, 1000, z => (10.0 * z).round())) == []
  expect found(shaped(seed, 1000, z => z.exp())) == []
}

test "each suspect is a real pile" (values: List<F64>) {
  sorted = (values + values + values).filter(x => x.is_finite()).sorted()
  expect find("x", Ranking.from_sorted(sorted))
    .all(suspect => suspect.count == sorted.count(x => x == suspect.code))
}
