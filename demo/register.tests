import system { FakeLog, FakeStdout }

test "the register prints what README.md says" {
  var stdout = FakeStdout.new()
  code = with Console = edit stdout, Log = FakeLog.new() { main() }
  expect code == 0
  expect stdout.out.utf8_lossy().trim() == """
    Expected loss: [30, 34]
    No more, by 100 × [P(flood) <= 1/10] + 60 × [P(fire) <= 1/5] + 40 × [P(theft) <= 3/10]
    Chance of passing a reserve of 90: [1/10, 3/10]
    3/5: (nothing)
    1/10: theft
    1/5: fire, theft
    1/10: flood
    Expected loss if it's passed: [100, 200]
    Chance of a flood if it's passed: [1/3, 1]
    The same for a report: [0.333, 1.000], or [33.3%, 100.0%]
    Expected loss to the cent: [30.00, 34.00]
    Then fire and theft together: [0, 3/20]
    """
}
