// Checks that the built package's studies take the memory that README.md says.

import numprep { Column, Study }
import random
import unix { Process }

const rows = 200_000
const copies = 40

// This is for the column, its copy while it's sorted, and what the allocator holds back.
const working_bytes = 16_000_000

fn peak_bytes() -> Int {
  :ok(_, _, peak) = Process.resource_usage() else panic("no figure for memory")
  peak
}

fn main() {
  var rng = random.new(1), studies = List<Study>()
  start = peak_bytes()
  values = List.filled_by(rows, _ => if rng.chance(0.03) { rng.normal() } else { F64.nan() })
  for _ in 0..copies { studies.push(Study.new([Column { name: "x", values }])) }
  promised = copies * 8 * values.count(x => x.is_finite())
  used = peak_bytes() - start
  if used > promised * 3 / 2 + working_bytes {
    panic("{studies.size} studies took {used} bytes, and should take about {promised}")
  }
}
