// What the scripts measure of their own process.

import unix { Process }

pub fn peak_bytes() -> Int {
  :ok(_, _, peak) = Process.resource_usage() else panic("no figure for memory")
  peak
}
