type Small = Int where 1 <= it <= 40

test "a range is cut at every multiple of the size limit" {
  expect "{cut(Range(10, 50), 16)}" == "[10..16, 16..32, 32..48, 48..50]"
  expect "{cut(Range(16, 48), 16)}" == "[16..32, 32..48]"
  expect "{cut(Range(3, 6), 1)}" == "[3..4, 4..5, 5..6]"
}

test "the pieces are the runs of positions between multiples" (
  start: u8,
  size: Small,
  max_size: Small,
) {
  whole = Range(start, Int(start) + size)
  var runs = List<Range>()
  for at in whole.start..whole.end {
    first = if at % max_size != 0 and runs.pop() is some(run) { run.start } else { at }
    runs.push(Range(first, at + 1))
  }

  expect cut(whole, max_size) == runs and count_pieces(whole, max_size) == runs.size
}

test "the largest positions and limits don't overflow" {
  top = Int.max_value()
  expect cut(Range(top - 20, top), 16) == [Range(top - 20, top - 15), Range(top - 15, top)]
  expect cut(Range(0, top), top - 1) == [Range(0, top - 1), Range(top - 1, top)]
  expect count_pieces(Range(0, top), 1) == top
}
