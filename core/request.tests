test "a request follows an earlier one that it overlaps, unless both are reads" {
  first = Request { id: RequestId(0), kind: each(Kind.all), range: Range(0, 4) }
  second = Request { id: RequestId(1), kind: each(Kind.all), range: Range(3, 6) }
  expect second.must_follow(first) == not (first.kind == :read and second.kind == :read)
  expect not first.must_follow(second)
  expect not Request { ..second, range: Range(4, 6) }.must_follow(first)
}
