const limits = Limits { max_size: 16, max_gap: 2 }

fn Queue.add(edit self, kind: Kind, start: Int, end: Int) { _ = @submit(kind, Range(start, end)) }

fn describe(dispatch: Dispatch) -> Text {
  "{dispatch.kind} {dispatch.range} for {dispatch.parts.map(part => part.id)}"
}

// Serves everything, one dispatch at a time.
fn Queue.drain(edit self) -> List<Text> {
  var served = List<Text>()
  while @dispatch() is some(dispatch) {
    served.push(describe(dispatch))
    @finish(dispatch)
  }

  expect @is_empty()
  served
}

test "reads are joined across a small gap, and writes only where they touch" {
  var queue = Queue(limits)
  for start in [6, 0, 40] { queue.add(:read, start, start + 4) }
  for start in [29, 24, 20] { queue.add(:write, start, start + 4) }
  expect queue.drain() == [
    "read 0..10 for [1, 0]",
    "write 20..28 for [5, 4]",
    "write 29..33 for [3]",
    "read 40..44 for [2]",
  ]
}

test "a read after a write can't join the same read before it" {
  var queue = Queue(limits)
  queue.add(:read, 0, 4)
  queue.add(:write, 2, 6)
  queue.add(:read, 0, 4)
  expect queue.drain() == ["read 0..4 for [0]", "write 2..6 for [1]", "read 0..4 for [2]"]
}

test "nothing overtakes a write that's in flight" {
  var queue = Queue(limits)
  queue.add(:write, 0, 4)
  write = try queue.dispatch()
  queue.add(:read, 3, 5)
  expect queue.dispatch() is none and queue.size() == 2
  queue.finish(write)
  expect queue.drain() == ["read 3..5 for [1]"]
}

test "a request over the size limit is refused, and one at the limit isn't" {
  var queue = Queue(limits)
  expect queue.add(:read, 0, 17) fails TooLarge { size: 17, max_size: 16 }
  queue.add(:read, 0, 16)
  queue.add(:read, 16, 17)
  expect queue.drain() == ["read 0..16 for [0]", "read 16..17 for [1]"]
}

test "a dispatch can't be finished twice, or in a queue that didn't send it" {
  var queue = Queue(limits), other = Queue(limits)
  queue.add(:write, 0, 4)
  other.add(:write, 0, 4)
  dispatch = try queue.dispatch()
  expect other.finish(dispatch) fails NotInFlight {}
  queue.finish(dispatch)
  expect queue.finish(dispatch) fails NotInFlight {}
  expect other.drain() == ["write 0..4 for [0]"]
}

test "the largest positions and limits don't overflow" {
  top = Int.max_value()
  var queue = Queue(Limits { max_size: top, max_gap: top })
  queue.add(:read, top - 1, top)
  queue.add(:read, 0, 1)
  queue.add(:write, 0, top)
  expect queue.drain() == ["read 0..{top} for [1, 0]", "write 0..{top} for [2]"]
}
