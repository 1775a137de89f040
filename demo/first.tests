import system { FakeLog, FakeStdout }

test "two reads share a dispatch, and each gets its own word" {
  var stdout = FakeStdout.new()
  code = with Console = edit stdout, Log = FakeLog.new() { main() }
  expect code == 0
  expect stdout.out.utf8_lossy() == """
    read 4..15
      request 1: quick
      request 0: brown

    """
}
