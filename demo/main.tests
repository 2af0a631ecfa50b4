import system { FakeLog, FakeStdout }

test "the demo gets its readings back, and finds the recalibration" {
  var stdout = FakeStdout.new()
  code = with Console = edit stdout, Log = FakeLog.new() { main() }
  expect code == 0

  printed = stdout.out.utf8_lossy()
  expect printed.contains("or 0.71 each.\nEvery bit comes back: true\n")
  expect printed.ends_with("From second 7200: steps of 0.051697, recalibrated\n")
  expect printed.count("recalibrated") == 1
}
