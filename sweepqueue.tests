import ./tests/helpers { Program, limits, tick }

// The model has to be told this, since it's picked at random.
pub fn picked_blocker(queue: Queue, id: Int) -> Int? {
  Int(try queue.schedule.ledger.blocker_of(RequestId(id)))
}

fn describe(sent: [Dispatch]) -> List<Text> {
  sent.map(dispatch => "{dispatch.kind} {dispatch.range} for {dispatch.parts.map(part => part.id)}")
}

test "reads are joined across a small gap, and writes only where they touch" {
  var program = Program {}
  for start in [6, 0, 40] { program.submit(:read, start, start + 4) }
  for start in [29, 24, 20] { program.submit(:write, start, start + 4) }
  expect describe(program.serve()) == [
    "read 0..10 for [1, 0]",
    "write 20..28 for [5, 4]",
    "write 29..33 for [3]",
    "read 40..44 for [2]",
  ]
}

test "a read that was too far ahead joins once a read from behind has closed the gap" {
  var program = Program { queue: Queue(Limits { max_size: 40, max_gap: 0 }) }
  program.submit(:read, 10, 11, expires: 0)
  program.submit(:read, 5, 20)
  program.submit(:read, 20, 22)
  expect describe(program.serve()) == ["read 5..22 for [1, 0, 2]"]
}

test "a dispatch doesn't reach past a neighbor that can't join" {
  var program = Program {}
  program.submit(:read, 10, 11, expires: 0)
  for (start, end) in [(0, 12), (5, 6), (11, 27), (12, 13)] { program.submit(:read, start, end) }
  expect describe(program.serve())
    == ["read 10..11 for [0]", "read 11..27 for [3, 4]", "read 0..12 for [1, 2]"]
}

test "a read after a write can't join the same read before it" {
  var program = Program {}
  program.submit(:read, 0, 4)
  program.submit(:write, 2, 6)
  program.submit(:read, 0, 4)
  expect describe(program.serve())
    == ["read 0..4 for [0]", "write 2..6 for [1]", "read 0..4 for [2]"]
}

test "nothing overtakes a write that's in flight" {
  var program = Program {}
  program.submit(:write, 0, 4)
  write = try program.queue.dispatch(tick(0))
  program.submit(:read, 3, 5)
  expect program.queue.dispatch(tick(0)) is none and program.queue.size() == 2
  program.queue.finish(write)
  expect describe(program.serve()) == ["read 3..5 for [1]"]
}

test "a request over the size limit is refused, and one at the limit isn't" {
  var program = Program {}
  expect program.submit(:read, 0, 17) fails TooLarge { size: 17, max_size: 16 }
  program.submit(:read, 0, 16)
  program.submit(:read, 16, 17)
  expect describe(program.serve()) == ["read 0..16 for [0]", "read 16..17 for [1]"]
}

test "a dispatch can't be finished twice, or in a queue that didn't send it" {
  var program = Program {}, other = Program {}
  program.submit(:write, 0, 4)
  other.submit(:write, 0, 4)
  dispatch = try program.queue.dispatch(tick(0))
  expect other.queue.finish(dispatch) fails NotInFlight {}
  program.queue.finish(dispatch)
  expect program.queue.finish(dispatch) fails NotInFlight {}
  expect describe(other.serve()) == ["write 0..4 for [0]"]
}

test "the largest positions and limits don't overflow" {
  top = Int.max_value()
  var program = Program { queue: Queue(Limits { max_size: top, max_gap: top }) }
  program.submit(:read, top - 1, top)
  program.submit(:read, 0, 1)
  program.submit(:write, 0, top)
  expect describe(program.serve()) == ["read 0..{top} for [1, 0]", "write 0..{top} for [2]"]
}

test "a request can expire at the earliest time or the latest" {
  (earliest, latest) = (MonotonicTime.distant_past(), MonotonicTime.distant_future())
  var queue = Queue(limits)
  for (start, expires) in [(10, latest), (50, earliest), (90, latest)] {
    _ = queue.submit(:read, Range(start, start + 1), expires)
  }

  expect queue.dispatch(earliest)?.range == Range(50, 51)
  expect queue.dispatch(latest)?.range == Range(10, 11)
}

test "the sweep jumps to a request as it expires, and goes on from there" {
  var program = Program {}
  program.submit(:read, 10, 11)
  program.submit(:read, 50, 51, expires: 5)
  program.submit(:read, 47, 48)
  program.submit(:read, 90, 91)

  var early = copy program
  expect describe(early.serve(now: 4))
    == ["read 10..11 for [0]", "read 47..51 for [2, 1]", "read 90..91 for [3]"]
  expect describe(program.serve(now: 5))
    == ["read 47..51 for [2, 1]", "read 90..91 for [3]", "read 10..11 for [0]"]
}

test "expired requests go earliest first, and a tie goes to the older" {
  var program = Program {}
  for (start, expires) in [(10, 3), (50, 2), (30, 2), (90, 1)] {
    program.submit(:read, start, start + 1, expires)
  }

  expect describe(program.serve(now: 9))
    == ["read 90..91 for [3]", "read 50..51 for [1]", "read 30..31 for [2]", "read 10..11 for [0]"]
}

test "an expired request hurries all that it must follow, and overtakes none of them" {
  var program = Program {}
  program.submit(:read, 0, 1)
  program.submit(:read, 90, 94)
  program.submit(:write, 80, 82)
  program.submit(:write, 88, 92)
  program.submit(:read, 80, 90, expires: 1)
  expect describe(program.serve(now: 1)) == [
    "read 90..94 for [1]",
    "write 88..92 for [3]",
    "write 80..82 for [2]",
    "read 80..90 for [4]",
    "read 0..1 for [0]",
  ]
}

test "an expired request that waits for the store doesn't hold up the others" {
  var program = Program {}
  program.submit(:write, 50, 54)
  write = try program.queue.dispatch(tick(0))
  program.submit(:read, 50, 54, expires: 1)
  program.submit(:read, 10, 11, expires: 2)
  program.submit(:read, 20, 21)

  second = try program.queue.dispatch(tick(2))
  expect describe([second]) == ["read 10..11 for [2]"]
  program.queue.finish(second)
  program.queue.finish(write)
  expect describe(program.serve(now: 2)) == ["read 50..54 for [1]", "read 20..21 for [3]"]
}

test "sweep_after_jump keeps some sweeping when everything has expired" {
  var program = Program { queue: Queue(limits, sweep_after_jump: 2) }
  for expires, start in [40, 10, 60, 20, 50, 30] {
    program.submit(:read, start, start + 1, expires)
  }

  expect describe(program.serve(now: 9)) == [
    "read 40..41 for [0]",
    "read 50..51 for [4]",
    "read 60..61 for [2]",
    "read 10..11 for [1]",
    "read 20..21 for [3]",
    "read 30..31 for [5]",
  ]
}

test "a refusal says what was wrong" {
  expect "{TooLarge { size: 17, max_size: 16 }}"
    == "a request for 17 positions is over the max_size of 16"
  expect "{NotInFlight {}}" == "the dispatch isn't in flight in this queue"
  expect "{Mismatch.failure_elsewhere(Range(0, 2))}"
    == "the failed range 0..2 lies outside the dispatch"
  expect "{Mismatch.too_much_data}" == "there's more data than the dispatch asked for"
  expect "{Mismatch.no_payload(3)}" == "request 3 has no payload"
  expect "{Mismatch.wrong_payload_size(3)}" == "request 3's payload isn't the size of its range"
  expect "{BadAnswer.not_awaited(3)}"
    == "request 3's piece was answered already, or isn't this collector's"
  expect "{BadAnswer.different_unit(3)}"
    == "request 3's data isn't in the unit of its earlier pieces"
  expect "{BadAnswer.missing_data(3)}"
    == "request 3's data is missing, and a read can't be done without it"
}
