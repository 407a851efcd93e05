import system { FakeLog, FakeStdout }

// Integrating the same model numerically gives a chance of 4.99e-7.
test "the demo finds the chance of a flood, and blames the flow" {
  var stdout = FakeStdout.new()
  code = with Console = edit stdout, Log = FakeLog.new() { main() }
  printed = stdout.out.utf8_lossy()
  expect code == 0
  expect printed.starts_with(
    "The yearly chance of a flood is 5.03e-7 (95% interval 3.80e-7 to 6.66e-7)."
  )
  expect printed.contains("What marks the worst years:\n  flow ")
}
