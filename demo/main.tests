import system { FakeLog, FakeStdout }

test "the demo finds the survey's code, and what changed between the years" {
  var stdout = FakeStdout.new()
  code = with Console = edit stdout, Log = FakeLog.new() { main() }
  printed = stdout.out.utf8_lossy()
  expect code == 0
  expect printed.contains("age: 999, in 77 rows")
  expect printed.contains("age: 21.4% of values are missing")
  expect printed.contains("income: 58.7% of values are below")
}
