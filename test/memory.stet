// Checks that the built package's studies take the memory that README.md says.

import numprep { Column, Study }
import random
import ./helpers/usage { peak_bytes }

const rows = 200_000
const copies = 40

// This is for the column, its copy while it's sorted, and what the allocator holds back.
const working_bytes = 16_000_000

fn main() {
  // Every study is kept, so the peak grows by what each kind takes.
  var rng = random.new(1), studies = List<Study>(), complaints = List<Text>()
  for filler in [F64.nan(), F64.infinity(), -F64.infinity(), 0.0, 999.0] {
    for share in [0.001, 0.03, 0.3] {
      start = peak_bytes()
      values = List.filled_by(rows, _ => if rng.chance(share) { rng.normal() } else { filler })
      for _ in 0..copies { studies.push(Study.new([Column { name: "x", values }])) }
      promised = copies * 8 * values.count(x => x.is_finite() and x != filler)
      used = peak_bytes() - start
      if used > promised * 3 / 2 + working_bytes {
        complaints.push("{share} values among {filler}: {used} bytes, not {promised}")
      }
    }
  }

  if not complaints.is_empty() {
    for complaint in complaints { Log.line("{complaint}") }
    panic("some of {studies.size} studies took too much memory")
  }
}
