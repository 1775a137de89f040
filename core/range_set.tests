test "ranges that touch or overlap become one, in whatever order they come" {
  set = RangeSet.of([Range(20, 22), Range(4, 6), Range(0, 4), Range(1, 2), Range(21, 30)])
  expect set.ranges == [Range(0, 6), Range(20, 30)]
}

test "only the positions within the bounds are returned" {
  set = RangeSet.of([Range(0, 6), Range(8, 9), Range(20, 30)])
  expect set.within(Range(5, 21)) == [Range(5, 6), Range(8, 9), Range(20, 21)]
  expect set.within(Range(9, 20)).is_empty()
  expect RangeSet.of([]).within(Range(0, 9)).is_empty()
}
