// Examples of how a request that's over the size limit is cut, swept and kept in order.
import sweepqueue {
  Limits, Mismatch, NotInFlight, Part, Queue, Range, RequestId, TooLarge, TooManyPieces,
}

import ./helpers { Program, items, jobs_of, map_of, payloads_of, ranges_of, tick }

test "all of a large request's pieces may be in flight, and it counts once until they've finished" {
  var program = Program {}
  expect program.queue.submit(:read, Range(10, 50), tick(0)) fails TooLarge {
    size: 40,
    max_size: 16,
  }

  program.submit_large(:read, 10, 50)
  sent = program.send()
  expect ranges_of(sent) == "10..16 16..32 32..48 48..50"
  expect sent[1].parts == [Part { id: 0, range: Range(16, 32), offset: 0, piece_of: Range(10, 50) }]
  for dispatch in reverse sent {
    expect program.queue.size() == 1
    program.queue.finish(dispatch)
    expect program.queue.finish(dispatch) fails NotInFlight {}
  }

  expect program.queue.is_empty()
}

test "a request that fits isn't cut" {
  var program = Program {}
  program.submit_large(:read, 10, 26)
  expect program.send().map(dispatch => dispatch.parts)
    == [[Part { id: 0, range: Range(10, 26), offset: 0 }]]
}

test "pieces share dispatches with other pieces and with ordinary requests" {
  var program = Program {}
  for (start, end) in [(0, 40), (2, 42), (44, 46)] { program.submit_large(:read, start, end) }
  sent = program.send()
  expect ranges_of(sent) == "0..16 16..32 32..46"
  expect sent.map(map_of)
    == ["0: 0..16, 1: 2..16", "0: 16..32, 1: 16..32", "0: 32..40, 1: 32..42, 2: 44..46"]
}

test "a large request has one place in the order, for its whole range" {
  var program = Program {}
  program.submit_large(:write, 36, 38)
  program.submit_large(:read, 0, 40)
  program.submit_large(:write, 2, 4)

  first = program.send()
  expect ranges_of(first) == "36..38"
  program.queue.finish(first[0])

  pieces = program.send()
  expect ranges_of(pieces) == "0..16 16..32 32..40"
  for at in [0, 2] { program.queue.finish(pieces[at]) }
  expect program.send().is_empty()
  program.queue.finish(pieces[1])
  expect ranges_of(program.send()) == "2..4"
}

test "a request holds its place while none of its pieces is in flight" {
  var program = Program {}
  program.submit_large(:write, 0, 40)
  program.submit_large(:read, 2, 4)
  program.queue.finish(try program.queue.dispatch(tick(0)))
  expect program.queue.size() == 2 and ranges_of(program.send()) == "16..32 32..40"
}

test "the queue jumps elsewhere between pieces" {
  var program = Program {}
  program.submit_large(:read, 0, 64)
  program.submit_large(:read, 1000, 1002, expires: 5)
  expect program.queue.dispatch(tick(0))?.range == Range(0, 16)
  expect ranges_of(program.send(now: 5)) == "1000..1002 16..32 32..48 48..64"
}

test "an expired request hurries every piece of one that it must follow" {
  var program = Program {}
  program.submit_large(:read, 0, 2)
  program.submit_large(:write, 100, 140)
  program.submit_large(:read, 138, 140, expires: 0)
  sent = program.send()
  expect ranges_of(sent) == "100..112 112..128 128..140 0..2"
  for piece in reverse sent[..3] {
    expect program.send().is_empty()
    program.queue.finish(piece)
  }

  expect ranges_of(program.send()) == "138..140"
}

test "a request that expires later waits for all of a large write that an expired read hurries" {
  var program = Program {}
  program.submit_large(:write, 0, 64)
  program.submit(:read, 2, 4, expires: 1)
  program.submit(:read, 100, 102, expires: 2)
  expect jobs_of(program.serve(now: 2))
    == "write 0..16, write 16..32, write 32..48, write 48..64, read 2..4, read 100..102"
}

test "and for all of a large request that has expired itself" {
  var program = Program {}
  program.submit_large(:write, 100, 140, expires: 1)
  program.submit(:read, 0, 2, expires: 2)
  expect ranges_of(program.serve(now: 2)) == "100..112 112..128 128..140 0..2"
}

test "a large request that expires sends its lowest waiting piece first, wherever the sweep is" {
  var program = Program {}
  program.submit_large(:read, 20, 21)
  expect ranges_of(program.send()) == "20..21"
  program.submit_large(:read, 0, 64, expires: 5)
  program.submit_large(:read, 90, 91)
  expect program.queue.dispatch(tick(0))?.range == Range(32, 48)
  expect ranges_of(program.send(now: 5)) == "0..16 16..32 48..64 90..91"
}

test "a request with over 65,536 pieces is refused, and changes nothing" {
  var program = Program {}
  program.submit_large(:read, 0, 1_048_576)
  top = Int.max_value()
  expect program.submit_large(:read, 1, 1_048_577) fails TooManyPieces {
    pieces: 65_537,
    max_pieces: 65_536,
  }

  expect program.submit_large(:read, 0, top) fails TooManyPieces {
    pieces: 576_460_752_303_423_488,
    max_pieces: 65_536,
  }

  expect program.queue.size() == 1
  expect program.queue.submit(:read, Range(0, 1), tick(0)) == RequestId(1)
}

fn refusal_of(edit program: Program, start: Int, end: Int) -> Text {
  program.submit_large(:read, start, end) catch e { return "{e}" }
  "accepted"
}

test "a request with too many pieces is told so, and not that it's over the size limit" {
  var program = Program {}
  expect refusal_of(edit program, 1, 1_048_577)
    == "the request would need 65,537 pieces, and 65,536 is the most"
}

type Upto99 = Int where 0 <= it <= 99

test "a large request's refusal gives the pieces that it needs, and the most that it may have" (
  size_step: Upto99,
  skipped: Upto99,
  cut_short: Upto99,
  extra: u32,
) {
  (max_size, pieces) = (1 + size_step, 65_537 + Int(extra))
  var program = Program { queue: Queue(Limits { max_size }) }
  start = skipped
  end = (start / max_size + pieces) * max_size - cut_short % max_size
  expect refusal_of(edit program, start, end)
    == "the request would need {pieces.with_commas()} pieces, and 65,536 is the most"
}

test "a piece can't be finished in a queue that hasn't sent it" {
  var program = Program {}, unsent = Program {}, writing = Program {}
  program.submit_large(:read, 0, 40)
  unsent.submit_large(:read, 0, 40)
  writing.submit_large(:write, 0, 40)
  _ = writing.send()

  piece = program.send()[0]
  expect unsent.queue.finish(piece) fails NotInFlight {}
  expect writing.queue.finish(piece) fails NotInFlight {}
}

test "gathering takes each piece's share out of the whole payload" {
  (start, unit) = (each(0, 3), each(1, 2))
  var program = Program {}
  program.submit_large(:write, start, 20)
  program.submit_large(:write, 20, 24)
  sent = program.send()
  expect ranges_of(sent) == "{start}..16 16..24"

  payloads = payloads_of([items(start, 20, unit), items(20, 24, unit)])
  expect sent[0].gather(payloads, unit) == items(start, 16, unit)
  expect sent[1].gather(payloads, unit) == items(16, 24, unit)

  just_a_piece = payloads_of([items(start, 16, unit), items(20, 24, unit)])
  for dispatch in sent {
    expect dispatch.gather(just_a_piece, unit) fails Mismatch.wrong_payload_size(RequestId(0))
  }
}
