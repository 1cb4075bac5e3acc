import system { FakeLog, FakeStdout }

const readme: [u8] = embed "../README.md"
const program: [u8] = embed "outage.stet"

test "README.md shows this program, and what it prints" {
  var stdout = FakeStdout.new()
  code = with Console = edit stdout, Log = FakeLog.new() { main() }
  expect code == 0 and stdout.out.size > 0 and readme.contains(stdout.out)

  // Only the name by which they import the package differs.
  expect program.cut_bytes("import arrivals").1 is some(rest) and readme.contains(rest)
}
