import random
import ./scale { Moments, Scale }
import ./transform { Transform }

const cuts: Cuts = [-0.5, 0.0, 7.0, 30.0, 1000.0]

fn matches_plain(treatment: Treatment, values: [F64]) -> Bool {
  var out = List.filled(values.size, F64.nan()), filled = List<Int>(), clipped = List<Int>()
  marks = clean(treatment, cuts, values, edit out)
  (list, list_marks) = clean_to_list(treatment, cuts, values, [])
  if list.map(x => x.bits()) != out.map(x => x.bits()) or list_marks != marks { return false }
  var in_parts = List.filled(values.size, F64.nan())
  if clean_in_parts(treatment, cuts, values, edit in_parts, 1) != marks { return false }
  if in_parts.map(x => x.bits()) != out.map(x => x.bits()) { return false }
  for row, x in values {
    if out[row].bits() != plain.cleaned(treatment, x).bits() { return false }
    if plain.is_filled(treatment, x) { filled.push(row) }
    if plain.is_clipped(treatment, x) { clipped.push(row) }
  }

  for i, cut in cuts {
    if marks.tally.below[i] != values.count(x => x < cut and not plain.is_filled(treatment, x)) {
      return false
    }
  }

  // The counts would also include any stray bit past the last row.
  marks.filled.rows() == filled
    and marks.filled.count() == filled.size
    and marks.clipped.rows() == clipped
    and marks.clipped.count() == clipped.size
}

const transforms: List<Transform> = [
  :identity,
  :root,
  :log(0.5),
  :mirrored_root,
  :mirrored_log(3.0),
]

const scales: List<Scale> = [:unscaled, :standard(Moments { mean: 0.3, deviation: 0.2 }), :range]

test "it matches the plain version at every length, with values on and beside each limit" {
  (nan, infinity) = (F64.nan(), F64.infinity())
  edges = [
    nan,
    infinity,
    -infinity,
    0.0,
    -0.0,
    -5e-324,
    50.0,
    50.0.nextafter(51.0),
    999.0,
    -1.0,
    7.0,
  ]
  scale = each(scales)
  var rng = random.new(2)
  for transform in transforms {
    for size in List.filled_by(200, i => i) + [511, 512, 513, 1100] {
      codes = [999.0, -1.0, 7.0].first_items(rng.below(4)).map(code => code)
      values = List.filled_by(size, _ => if rng.chance(0.5) {
        edges[rng.below(edges.size)]
      } else {
        rng.float() * 70.0 - 10.0
      })

      expect matches_plain(
        Treatment { codes, fill: 20.0, low: 0.0, high: 50.0, transform, scale },
        values,
      )
    }
  }
}

test "it matches the plain version for any treatment" (treatment: Treatment, values: List<F64>) {
  expect matches_plain(treatment, values + treatment.codes + [treatment.low, treatment.high])
}

test "a run of neighboring floats keeps its order" (seed: u32) {
  scale = each(scales)
  var rng = random.new(seed)
  start = (rng.float() * 50.0).bits()
  values = List.filled_by(150, i => F64.from_bits(start + u64(i)))
  var out = List.filled(values.size, 0.0)
  for transform in transforms {
    _ = clean(
      Treatment { codes: [], fill: 20.0, low: 0.0, high: 50.0, transform, scale },
      cuts,
      values,
      edit out,
    )
    expect out.is_sorted()
  }
}
