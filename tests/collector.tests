// Examples of answering jobs through a collector, which gives each request one reply.
import sim
import sweepqueue { BadAnswer, Dispatch, Kind, Mismatch, NotInFlight, Range, RequestId, WholeReply }
import tasks

import ./helpers { Program, items, map_of, payloads_of, ranges_of, tick }

// A reader's data is checked here, so the text only has to say how much there is.
fn describe(replies: [WholeReply<Int>], unit: Int = 1) -> List<Text> {
  replies.map(reply => match reply.outcome {
    :done(own) => {
      expect own.is_empty() or own == items(reply.range.start, reply.range.end, unit)
      "{reply.id}: done {reply.range} with {own.size}"
    }
    :failed(own) => "{reply.id}: {reply.range} failed at {own}"
    :retry(job) => "{reply.id}: retry {job.range}"
  })
}

// Answers a read with all of its data.
fn Program.read(edit self, job: Dispatch, failed: [Range] = [], unit: Int = 1) -> List<Text> {
  data = items(job.range.start, job.range.end, unit)
  describe(@collector.scatter(job, data, failed, unit), unit)
}

test "a large read gets one reply, in order of position, whether or not its pieces have finished" {
  (unit, finishes_first) = (each(1, 2), each(false, true))
  var program = Program {}
  program.submit_large(:read, 10, 50)
  for at, dispatch in reverse program.send() {
    expect program.queue.size() == 1
    if finishes_first { program.queue.finish(dispatch) }
    replies = program.read(dispatch, unit: unit)
    if at > 0 {
      expect replies.is_empty()
    } else {
      expect replies == ["0: done 10..50 with {40 * unit}"]
    }

    if not finishes_first { program.queue.finish(dispatch) }
  }

  expect program.queue.is_empty() and program.collector.is_empty()
}

test "one answer can complete several large requests and an ordinary one" {
  var program = Program {}
  for (start, end) in [(0, 40), (2, 42), (44, 46)] { program.submit_large(:read, start, end) }
  sent = program.send()
  expect program.read(sent[0]).is_empty() and program.read(sent[1]).is_empty()
  expect program.read(sent[2])
    == ["0: done 0..40 with 40", "1: done 2..42 with 40", "2: done 44..46 with 2"]
}

test "a failed piece doesn't stop the others, and failures that touch are joined" {
  var program = Program {}
  program.submit_large(:read, 0, 40)
  first = try program.queue.dispatch(tick(0))
  expect program.read(first, [Range(14, 16)]).is_empty()
  program.queue.finish(first)

  rest = program.send()
  expect ranges_of(rest) == "16..32 32..40"
  expect program.read(rest[0], [Range(16, 18), Range(30, 31)]).is_empty()
  expect program.read(rest[1]) == ["0: 0..40 failed at [14..18, 30..31]"]
}

test "a failed range may reach past a piece's dispatch, but has to touch it" {
  var program = Program {}
  program.submit_large(:write, 0, 40)
  sent = program.send()
  expect ranges_of(sent) == "0..16 16..32 32..40"

  failed = Range(14, 18)
  for dispatch in sent[..2] {
    expect program.collector.divide(dispatch, [failed]).is_empty()
  }

  expect program.collector.divide(sent[2], [failed]) fails Mismatch.failure_elsewhere(Range {
    start: 14,
    end: 18,
  })

  expect describe(program.collector.divide(sent[2])) == ["0: 0..40 failed at [14..18]"]
}

test "the largest positions don't overflow" {
  top = Int.max_value()
  var program = Program {}
  program.submit_large(:read, top - 20, top)
  sent = program.send()
  expect ranges_of(sent) == "{top - 20}..{top - 15} {top - 15}..{top}"
  expect program.read(sent[1]).is_empty()
  expect program.read(sent[0]) == ["0: done {top - 20}..{top} with 20"]
}

test "a second answer for a piece is refused, and so is data in another unit" {
  var program = Program {}
  program.submit_large(:read, 0, 20)
  sent = program.send()
  expect ranges_of(sent) == "0..16 16..20"
  expect program.read(sent[0]).is_empty()
  expect program.read(sent[0]) fails BadAnswer.not_awaited(RequestId(0))
  expect program.collector.divide(sent[0]) fails BadAnswer.not_awaited(RequestId(0))
  expect program.read(sent[1], unit: 2) fails BadAnswer.different_unit(RequestId(0))
  expect program.read(sent[1]) == ["0: done 0..20 with 20"]
  for dispatch in sent {
    expect program.read(dispatch) fails BadAnswer.not_awaited(RequestId(0))
  }
}

test "a piece that fails still settles its request's unit" {
  var program = Program {}
  program.submit_large(:read, 0, 20)
  sent = program.send()
  expect ranges_of(sent) == "0..16 16..20"
  expect program.read(sent[0], [Range(3, 4)], unit: 2).is_empty()
  expect program.read(sent[1], unit: 1) fails BadAnswer.different_unit(RequestId(0))
  expect program.read(sent[1], unit: 2) == ["0: 0..20 failed at [3..4]"]
  expect program.collector.is_empty()
}

test "a refusal changes nothing for the others in the dispatch" {
  var program = Program {}
  program.submit_large(:read, 0, 20)
  first = try program.queue.dispatch(tick(0))
  expect program.read(first).is_empty()

  // These lie on each side of the first request's last piece.
  program.submit_large(:read, 16, 18)
  program.submit_large(:read, 16, 34)
  program.submit_large(:read, 17, 40)
  sent = program.send()
  expect map_of(sent[0]) == "1: 16..18, 0: 16..20, 2: 16..32, 3: 17..32"

  before = copy program.collector
  expect program.read(sent[0], unit: 2) fails BadAnswer.different_unit(RequestId(0))
  expect program.read(sent[0], [Range(0, 1)]) fails Mismatch.failure_elsewhere(_)
  expect program.collector == before
  expect program.read(sent[0]) == ["1: done 16..18 with 2", "0: done 0..20 with 20"]
  expect program.read(sent[1]) == ["2: done 16..34 with 18", "3: done 17..40 with 23"]
}

test "a read's piece can fail with no data, but can't be done without it" {
  var program = Program {}
  program.submit_large(:read, 0, 50)
  sent = program.send()
  expect program.collector.scatter(sent[0], []).is_empty()
  expect program.read(sent[1], unit: 2).is_empty()
  expect program.collector.divide(sent[2]) fails BadAnswer.missing_data(RequestId(0))
  expect program.collector.divide(sent[2], [sent[2].range]).is_empty()
  expect describe(program.collector.scatter(sent[3], [])) == ["0: 0..50 failed at [0..16, 32..50]"]
}

test "an answer without data can't call a read or a piece done, and doesn't spoil the real answer" {
  var program = Program {}
  program.submit_large(:read, 0, 20)
  program.submit_large(:read, 20, 24)
  sent = program.send()
  expect ranges_of(sent) == "0..16 16..24"

  expect program.collector.divide(sent[0]) fails BadAnswer.missing_data(RequestId(0))
  expect program.collector.divide(sent[1], [Range(22, 23)]) fails BadAnswer.missing_data(
    RequestId(0)
  )
  expect program.collector.divide_prefix(sent[1], 4) fails BadAnswer.missing_data(RequestId(0))
  expect program.read(sent[0]).is_empty()
  expect program.read(sent[1]) == ["0: done 0..20 with 20", "1: done 20..24 with 4"]
}

test "an answer without data can still fail reads, or give them retries" {
  var program = Program {}
  program.submit_large(:read, 0, 20)
  program.submit_large(:read, 20, 24)
  sent = program.send()
  expect program.collector.divide(sent[0], [Range(14, 16)]).is_empty()
  expect describe(program.collector.divide_prefix(sent[1], 0))
    == ["0: retry 16..20", "1: retry 20..24"]
}

test "the collector won't call an ordinary read done without data, though its dispatch does" {
  var program = Program {}
  program.submit_large(:read, 0, 4)
  program.submit_large(:read, 4, 8)
  job = program.send()[0]
  expect job.range == Range(0, 8)
  expect program.collector.divide(job, [Range(5, 6)]) fails BadAnswer.missing_data(RequestId(0))
  expect job.divide([Range(5, 6)]).map(reply => reply.outcome) == [:done, :failed([Range(5, 6)])]
}

test "a write whose pieces are all divided is done with no data" {
  var program = Program {}
  program.submit_large(:write, 0, 20)
  sent = program.send()
  expect program.collector.divide(sent[1]).is_empty()
  expect describe(program.collector.divide(sent[0])) == ["0: done 0..20 with 0"]
}

test "a collector refuses a piece of a request that it wasn't given" {
  var program = Program {}, other = Program {}
  program.submit_large(:read, 0, 20)
  piece = program.send()[0]
  expect other.read(piece) fails BadAnswer.not_awaited(RequestId(0))

  (kind, end) = each((Kind.read, 21), (Kind.write, 20))
  other.submit_large(kind, 0, end)
  expect other.read(piece) fails BadAnswer.not_awaited(RequestId(0))
}

test "a piece can't be answered without a collector, and two queues can't share one" {
  sim.allow_panics(5)
  var program = Program {}
  program.submit_large(:read, 0, 20)
  piece = program.send()[0]
  expect tasks.isolated(() => piece.divide().size) fails tasks.StopReport { .. }
  expect tasks.isolated(() => piece.scatter(items(0, 16)).size) fails tasks.StopReport { .. }
  expect tasks.isolated(() => piece.divide_prefix(16).size) fails tasks.StopReport { .. }
  expect tasks.isolated(() => piece.scatter_prefix(items(0, 16)).size) fails tasks.StopReport { .. }
  expect tasks.isolated(() => {
    var other = Program { collector: program.collector }
    other.submit_large(:read, 0, 20)
  }) fails tasks.StopReport { .. }
}

fn retries_in(replies: [WholeReply<Int>]) -> List<Dispatch> {
  replies.filter_map(reply => if reply.outcome is :retry(job) { job } else { none })
}

test "a piece's retry is for that piece alone, and the reply waits for it" {
  var program = Program {}
  program.submit_large(:write, 0, 20)
  program.submit_large(:write, 20, 24)
  sent = program.send()
  expect program.collector.divide_prefix(sent[0], 16).is_empty()

  replies = program.collector.divide_prefix(sent[1], 0)
  expect describe(replies) == ["0: retry 16..20", "1: retry 20..24"]
  retry = retries_in(replies)[0]
  expect retry.gather(payloads_of([items(0, 20)])) == items(16, 20)
  expect program.queue.finish(retry) fails NotInFlight {}
  expect program.collector.divide_prefix(sent[1], 8) fails BadAnswer.not_awaited(RequestId(0))
  expect program.collector.divide_prefix(retry, 5) fails Mismatch.too_much_data

  (count, reply) = each((4, "0: done 0..20 with 0"), (1, "0: 0..20 failed at [17..20]"))
  expect describe(program.collector.divide_prefix(retry, count)) == [reply]
  expect program.collector.divide_prefix(retry, 4) fails BadAnswer.not_awaited(RequestId(0))
  expect program.collector.is_empty()
}

test "a reader gets its retry's data in its place, in whichever way the retry is answered" {
  var program = Program {}
  program.submit_large(:read, 4, 40)
  program.submit_large(:read, 0, 2)
  sent = program.send()
  expect ranges_of(sent) == "0..16 16..32 32..40"

  replies = program.collector.scatter_prefix(sent[0], items(0, 3, unit: 2), unit: 2)
  expect describe(replies, unit: 2) == ["1: done 0..2 with 4", "0: retry 4..16"]
  for dispatch in sent[1..] { expect program.read(dispatch, unit: 2).is_empty() }

  retry = retries_in(replies)[0]
  expect program.collector.scatter_prefix(retry, items(4, 16)) fails BadAnswer.different_unit(
    RequestId(0)
  )
  last = if each(false, true) {
    program.read(retry, unit: 2)
  } else {
    describe(program.collector.scatter_prefix(retry, items(4, 16, unit: 2), unit: 2), unit: 2)
  }

  expect last == ["0: done 4..40 with 72"]
}

test "a job that fails whole needs no unit" {
  var program = Program {}
  program.submit_large(:read, 0, 40)
  sent = program.send()
  expect program.collector.scatter_prefix(sent[0], []).is_empty()
  expect program.read(sent[1], unit: 2).is_empty()
  expect describe(program.collector.scatter_prefix(sent[2], []))
    == ["0: 0..40 failed at [0..16, 32..40]"]
}
