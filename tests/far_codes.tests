// A customary code that's over ten times the size of the answers is suspected.

import numprep { Column }
import random
import ./helpers/columns { even_piles }
import ./helpers/comparisons { expect_plain_answers }
import ./helpers/one_column { found, study_of_piles }

fn codes(piles: [(Int, F64)]) -> List<F64> { found(study_of_piles(piles)).map(((code, _)) => code) }

const yes_or_no: List<(Int, F64)> = [(500, 1.0), (450, 2.0)]

test "a few strays don't hide a code" {
  piles = each(
    yes_or_no + [(30, 999.0), (1, 995.0), (1, 996.0)],
    even_piles(300, 8, 10) + [(30, 999.0), (1, 995.0)],
  )

  expect study_of_piles(piles)
      .suspects()
      .map(suspect => (suspect.code, suspect.count, suspect.reason))
    == [(999.0, 30, :set_apart)]
}

test "a run of up to six large values doesn't hide its codes, but one of seven does" {
  expect codes(yes_or_no + even_piles(10, 95, 99)) == [97.0, 98.0, 99.0]
  expect codes(even_piles(300, 1, 3) + even_piles(10, 994, 999)) == [997.0, 998.0, 999.0]
  expect codes(even_piles(300, 1, 3) + even_piles(10, 993, 999)) == []
}

test "codes are suspected in a question that most people skipped" {
  (skipped, first) = (each(4000, 5000), each(97, 997))
  expect codes(
    even_piles(100, 1, 5) + [(skipped, F64(first - 1))] + even_piles(30, first, first + 2)
  ) == [F64(first), F64(first + 1), F64(first + 2)]
}

test "a code that's nearly half of the rows is suspected, and isn't filled until it's approved" {
  piles = even_piles(100, 1, 5) + [(2500, 996.0), (2500, 999.0)]
  var study = study_of_piles(piles), out = [0.0]
  code = Column { name: "x", values: [999.0] }
  expect codes(piles) == [999.0]
  expect study.fit().apply_into(code, edit out).filled.rows() == []
  study.approve("x", 999.0)
  expect study.fit().apply_into(code, edit out).filled.rows() == [0]
}

test "answers that look like codes don't hide a large one" {
  expect found(study_of_piles(even_piles(100, 8, 9) + [(30, 999.0)])) == [(999.0, :set_apart)]
  expect found(study_of_piles(even_piles(100, -5, -1) + [(30, -999.0)])) == [(-999.0, :set_apart)]
}

test "one pile of an answer that looks like a code isn't enough to show a large one" {
  expect codes([(100, 9.0), (30, 999.0)]) == []
}

test "real values near a code still aren't suspected" {
  expect codes(even_piles(200, 96, 100) + [(30, 0.0), (2, 1.0)]) == []
  expect codes(even_piles(40, 96, 100) + even_piles(1, 60, 62) + [(1, 70.0)]) == []
  expect codes(even_piles(10, 0, 20) + even_piles(10, 990, 1010)) == []
}

// This knows which values are real, and nothing of how suspects are found.
test "a large code is suspected beside any answers and five other values, in any numbers" (
  seed: u32,
) {
  var rng = random.new(seed)
  code = [999.0, 997.0, -999.0, 888.0, 9999.0, 999.9, 65_535.0][rng.below(7)]
  low = rng.between(-9, 9)
  var piles = even_piles(3 + rng.below(100), low, low + 1 + rng.below(1 << rng.below(5)))
  piles.push((3 + rng.below(1 << rng.below(13)), code))
  for _ in 0..5 {
    other = if rng.chance(0.7) { code + F64(rng.between(-9, 9)) } else { code * 9.0 * rng.normal() }
    piles.push((1 + rng.below(1 << rng.below(13)), other))
    expect codes(piles).count(suspect => suspect == code) == 1
  }
}

test "a small value is at most a tenth of the code in size, and needs three rows to count" {
  skipped = [(5000, 996.0), (30, 999.0), (100, 1.0)]
  sign = each(1.0, -1.0)
  expect codes(skipped + [(3, sign * 99.9)]).has(999.0)
  expect not codes(skipped + [(3, sign * 99.91)]).has(999.0)
  expect not codes(skipped + [(2, sign * 99.9)]).has(999.0)
}

test "a large code that's suspected for another reason keeps it" {
  expect found(study_of_piles(yes_or_no + [(30, -999.0)])) == [(-999.0, :only_negative)]
}

test "columns of small and large piles are learned from as the plain version would" (seed: u32) {
  var rng = random.new(seed), values = List<F64>()
  for _ in 0..1 + rng.below(12) {
    size = [0.0, 5.0, 96.0, 996.0][rng.below(4)] + F64(rng.below(5))
    values.grow_by(1 + rng.below(1 << rng.below(8)), if rng.chance(0.2) { -size } else { size })
  }

  expect_plain_answers(values, values.first_items(1), 0.01)
}
