import system { FakeStdout }

test "the demo shows each kind of verdict" {
  var stdout = FakeStdout.new()
  code = with Console = edit stdout { main() }
  expect code == 0
  expect stdout.out.utf8_lossy().lines() == [
    "Patient autoscaler: stable",
    "  gain may rise 3.07 times",
    "  delay may rise by 112.94 s",
    "  phase margin 47.4° at 0.0073 rad/s",
    "Eager autoscaler: unstable, with 2 growing poles",
    "  clockwise crossing at -0.0171 rad/s",
    "  clockwise crossing at 0.0171 rad/s",
    "Periodic autoscaler: stable",
    "  gain may rise 3.09 times",
    "  delay may rise by 80.11 s",
    "  it may act 5 periods later",
    "  phase margin 61.3° at 0.0134 rad/s",
    "Heater: stable",
    "  gain may rise 4.04 times",
    "  delay may rise by 1.55 s",
    "  phase margin 67.7° at 0.7644 rad/s",
    "Remote heater: stable",
    "  gain may rise 3.12 times",
    "  delay may rise by 1.45 s",
    "  phase margin 63.3° at 0.7644 rad/s",
    "Heater with rows missing: undecided",
    "  from 0.63 to 1.6 rad/s, neighboring samples turn too far to follow",
  ]
}
