import system { FakeLog, FakeStdout }

test "the large read follows all of the large write, and each gets one reply" {
  var stdout = FakeStdout.new()
  code = with Console = edit stdout, Log = FakeLog.new() { main() }
  expect code == 0
  expect stdout.out.utf8_lossy() == """
    write 4..16
    write 16..25
      request 0 is done: ''
    read 16..32
    read 32..43
      request 2 is done: 'dog'
    read 0..16
      request 1 is done: 'the small white cat leaps over the lazy'

    """
}
