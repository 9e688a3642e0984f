import system { FakeLog, FakeStdout }

test "the demo prints what the README shows" {
  var stdout = FakeStdout.new()
  code = with Console = edit stdout, Log = FakeLog.new() { main() }
  expect code == 0
  expect stdout.out.utf8_lossy() == """
    turn_right: 4 by 3
    whole: 11111111 00100010 00000001
    from row 0: low 11110000 00000000, high 11110000 01010000
    from row 2: low 00010000, high 00000000

    """
}
