import system { FakeLog, FakeStdout }

test "the demo prints two ranges and a conflict" {
  var stdout = FakeStdout.new()
  code = with Console = edit stdout, Log = FakeLog.new() { main() }
  expect code == 0

  lines = stdout.out.utf8_lossy().lines().map(line => "{line}")
  expect lines.has("P(outage or (pump_a and pump_b)) is in [1/50, 187/2000]")
  expect lines.has("P(storm | outage) is in [20/29, 1]")
  expect lines.last() is some(last)
    and last.starts_with("With P(outage) <= 1%, the statements conflict")
}
