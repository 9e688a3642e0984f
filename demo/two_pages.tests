import system { FakeLog, FakeStdout }

test "the sheet is the one that the README shows" {
  var stdout = FakeStdout.new()
  code = with Console = edit stdout, Log = FakeLog.new() { main() }
  expect code == 0
  expect stdout.out.utf8_lossy() == "11100001\n10000011\n11000001\n10000111\n"
}
