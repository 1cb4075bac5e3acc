import system { FakeLog, FakeStdout }

test "the demo charts a day, and traces a burst back to a visit" {
  var stdout = FakeStdout.new()
  code = with Console = edit stdout, Log = FakeLog.new() { main() }
  expect code == 0
  output = stdout.out.utf8_lossy()
  expect output.contains("05:00            0            0            0\n06:00         1125")
  expect output.contains("generation 1: checkout") and output.contains("generation 0: visit")
}
