import random

fn tally_with(rows: Size, lane: Int, count: Size) -> Tally {
  var below = [Size(0); cut_count]
  if lane < cut_count { below[lane] = count }
  Tally {
    rows,
    filled: if lane == 5 { count } else { 0 },
    clipped: if lane == 6 { count } else { 0 },
    below,
  }
}

fn screen_agrees(training: Tally, new: Tally) -> Bool {
  baseline = Baseline { cuts: [1.0, 2.0, 3.0, 4.0, 5.0], tally: training }
  baseline.warnings("x", new, 0.0) == baseline.plain_warnings("x", new, 0.0)
}

test "the quick screen hides no warning, for any share of a short batch" {
  for lane in 0..7 {
    for (rows, count) in [(0, 0), (9, 4), (100, 0), (5000, 1), (5000, 150), (1_000_000, 900_000)] {
      for seen in 0..=40 {
        expect screen_agrees(tally_with(rows, lane, count), tally_with(40, lane, seen))
      }
    }
  }
}

test "the quick screen hides no warning near the threshold, at any size" (seed: u32) {
  var rng = random.new(seed)
  (old_rows, new_rows) = (1 + rng.below(1 << rng.below(56)), 1 + rng.below(1 << rng.below(56)))
  (rate, lane) = (rng.float().powi(1 + rng.below(9)), rng.below(7))
  error = (rate * (1.0 - rate) * (1.0 / F64(old_rows) + 1.0 / F64(new_rows))).sqrt()
  training = tally_with(old_rows, lane, (rate * F64(old_rows)).to_int_clamped(0, old_rows))
  for step in -12..=12 {
    count = ((rate + error * F64(step) / 2.0) * F64(new_rows)).to_int_clamped(0, new_rows)
    expect screen_agrees(training, tally_with(new_rows, lane, count))
  }
}
