import system { FakeLog, FakeStdout }

test "the sheet is the one that the README shows" {
  var stdout = FakeStdout.new()
  code = with Console = edit stdout, Log = FakeLog.new() { main() }
  expect code == 0
  expect stdout.out.utf8_lossy() == "01001000\n01101100\n00000000\n01001000\n01101100\n"
}
