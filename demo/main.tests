import system { FakeLog, FakeStdout }

test "the urgent read goes first, after the writes that it overlaps" {
  var stdout = FakeStdout.new()
  code = with Console = edit stdout, Log = FakeLog.new() { main() }
  expect code == 0
  expect stdout.out.utf8_lossy().cut_text("\n\n").1 == """
    write 35..43
      Flo's write is done
      Ed's write is done
    read 31..43
      Gus gets 'the wise cat'
    read 4..15
      Bo gets 'quick'
      Ann gets 'brown'
    read 20..30
      Cy hears that [21..22] failed
      Di gets 'over'

    """
}
