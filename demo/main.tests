import system { FakeLog, FakeStdout }

test "the planes are those that the README shows" {
  var stdout = FakeStdout.new()
  code = with Console = edit stdout, Log = FakeLog.new() { main() }
  expect code == 0
  expect stdout.out.utf8_lossy() == """
    4 by 3 dots
    plane 0: 11110000 00000000 00010000
    plane 1: 11110000 01010000 00000000

    """
}
