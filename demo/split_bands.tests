import system { FakeLog, FakeStdout }

test "the bands and the sheet are those that the README shows" {
  var stdout = FakeStdout.new()
  code = with Console = edit stdout, Log = FakeLog.new() { main() }
  expect code == 0
  expect stdout.out.utf8_lossy() == """
    from row 0: aa 88 88 cc 88 cc
    from row 3: 88 00 aa 88 00 cc
    from row 6: 88 88 88 88 cc 88
    low: aa 88 88 88 00 aa 88 88 88
    high: cc 88 cc 88 00 cc 88 cc 88

    """
}
