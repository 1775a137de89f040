import system { FakeLog, FakeStdout }

test "only the reader that asked for the bad spot fails" {
  var stdout = FakeStdout.new()
  code = with Console = edit stdout, Log = FakeLog.new() { main() }
  expect code == 0
  expect stdout.out.utf8_lossy() == """
    read 4..15
      request 0: quick
    read 8..12
      request 1 failed at 9..12
    read 10..15
      request 2: brown

    """
}
