test "a range can't be empty, backward or below zero" {
  expect Range(4, 4) fails InvalidRange { start: 4, end: 4 }
  expect Range(5, 4) fails InvalidRange { start: 5, end: 4 }
  expect Range(-1, 4) fails InvalidRange { start: -1, end: 4 }
  expect "{InvalidRange { start: 5, end: 4 }}" == "5..4 isn't a range, which needs 0 <= start < end"
}

test "a range may cover every position" {
  expect Range(0, Int.max_value()).size() == Int.max_value()
}

test "ranges that only touch don't overlap" {
  expect not Range(0, 4).overlaps(Range(4, 8)) and not Range(4, 8).overlaps(Range(0, 4))
  expect Range(0, 5).overlaps(Range(4, 8)) and Range(4, 8).overlaps(Range(5, 6))
}

test "a span takes in the gap" { expect "{Range(6, 8).span(Range(1, 2))}" == "1..8" }
