// Examples of dividing the answer of a store that doesn't say which positions are bad.
import sweepqueue { Dispatch, Kind, Limits, Mismatch, NotInFlight, Part, Queue, Range, RequestId }

const now = MonotonicTime.distant_past()

fn queue_of(kind: Kind, ranges: [(Int, Int)]) -> Queue {
  var queue = Queue(Limits { max_size: 16, max_gap: 2 })
  for (start, end) in ranges { _ = queue.submit(kind, Range(start, end), now + 1h) }
  queue
}

fn dispatch_of(kind: Kind, ranges: [(Int, Int)]) -> Dispatch {
  var queue = queue_of(kind, ranges)
  dispatch = queue.dispatch(now) else panic("nothing was dispatched")
  expect dispatch.parts.size == ranges.size
  dispatch
}

const three_reads = [(0, 4), (6, 10), (12, 16)]
const three_writes = [(0, 4), (4, 8), (8, 12)]

fn describe_retry(job: Dispatch, id: RequestId) -> Text {
  expect job.parts == [Part { id, range: job.range, offset: 0 }]
  "retry {job.kind} {job.range}"
}

fn divided(dispatch: Dispatch, count: Int) -> List<Text> {
  replies = dispatch.divide_prefix(count)
  expect replies.map(reply => (reply.id, reply.range))
    == dispatch.parts.map(part => (part.id, part.range))
  replies.map(reply => match reply.outcome {
    :done => "done"
    :failed(rest) => "failed {rest}"
    :retry(job) => describe_retry(job, reply.id)
  })
}

fn scattered(dispatch: Dispatch, data: Str, unit: Int = 1) -> List<Text> {
  replies = dispatch.scatter_prefix(data.bytes, unit)
  expect replies.map(reply => (reply.id, reply.range))
    == dispatch.parts.map(part => (part.id, part.range))
  replies.map(reply => match reply.outcome {
    :done(own) => own.utf8_lossy()
    :failed(rest) => "failed {rest}"
    :retry(job) => describe_retry(job, reply.id)
  })
}

fn read_retries_of(dispatch: Dispatch, data: Str) -> List<Dispatch> {
  dispatch.scatter_prefix(data.bytes)
    .filter_map(reply => if reply.outcome is :retry(job) { job } else { none })
}

fn retries_of(dispatch: Dispatch, count: Int) -> List<Dispatch> {
  dispatch.divide_prefix(count)
    .filter_map(reply => if reply.outcome is :retry(job) { job } else { none })
}

test "readers beyond a bad spot in a gap retry alone, and get their own data" {
  reads = dispatch_of(:read, three_reads)
  expect reads.range == Range(0, 16)
  expect scattered(reads, "abcde") == ["abcd", "retry read 6..10", "retry read 12..16"]

  retries = read_retries_of(reads, "abcde")
  expect scattered(retries[0], "ghij") == ["ghij"]
  expect scattered(retries[1], "mnop") == ["mnop"]
}

test "if the whole job fails, every reader retries, and a retry that falls short has failed" {
  reads = dispatch_of(:read, three_reads)
  expect scattered(reads, "") == ["retry read 0..4", "retry read 6..10", "retry read 12..16"]

  retry = read_retries_of(reads, "")[1]
  expect scattered(retry, "") == ["failed 6..10"]
  expect scattered(retry, "g") == ["failed 7..10"]
}

test "a position whose data is incomplete didn't succeed, and too much data is refused" {
  reads = dispatch_of(:read, three_reads)
  data = "aAbBcCdDeEfFgGhHiIjJkKlLmMnNoOpPq"
  expect scattered(reads, data[..27], unit: 2) == ["aAbBcCdD", "gGhHiIjJ", "failed 13..16"]
  expect scattered(reads, data[..32], unit: 2) == ["aAbBcCdD", "gGhHiIjJ", "mMnNoOpP"]
  expect scattered(reads, data[..33], unit: 2) fails Mismatch.too_much_data
  expect scattered(reads, data, unit: Int.max_value()) == scattered(reads, "")
}

test "every reader that asked for all of the rest has failed" {
  reads = dispatch_of(:read, [(0, 8), (0, 8), (2, 4)])
  expect scattered(reads, "") == ["failed 0..8", "failed 0..8", "retry read 2..4"]
  expect scattered(reads, "abcd") == ["failed 4..8", "failed 4..8", "cd"]
}

// What `scatter` says, as text.
fn scattered_exactly(dispatch: Dispatch, data: Str) -> List<Text> {
  dispatch.scatter(data.bytes).map(reply => match reply.outcome {
    :done(own) => own.utf8_lossy()
    :failed(own) => "failed {own}"
  })
}

test "scatter fails all that a short read didn't reach, in a dispatch or a retry" {
  reads = dispatch_of(:read, three_reads)
  expect scattered_exactly(reads, "abcde") == ["abcd", "failed [6..10]", "failed [12..16]"]

  retry = read_retries_of(reads, "abcde")[0]
  expect scattered_exactly(retry, "ghij") == ["ghij"]
  expect scattered_exactly(retry, "gh") == ["failed [8..10]"]
}

test "a writer fails only if all of the rest is its own, and otherwise retries" {
  writes = dispatch_of(:write, three_writes)
  expect divided(writes, 0) == ["retry write 0..4", "retry write 4..8", "retry write 8..12"]
  expect divided(writes, 6) == ["done", "retry write 4..8", "retry write 8..12"]
  expect divided(writes, 8) == ["done", "done", "failed 8..12"]
  expect divided(writes, 12) == ["done", "done", "done"]
  expect divided(writes, 13) fails Mismatch.too_much_data
}

test "a write's retry is gathered and divided like any dispatch" {
  retry = retries_of(dispatch_of(:write, three_writes), 6)[0]
  var payloads = Map<RequestId, List<u8>>()
  for id, payload in ["abcd", "efgh", "ijkl"] { payloads[RequestId(id)] = copy payload.bytes }
  expect retry.gather(payloads).utf8_lossy() == "efgh"

  expect divided(retry, 0) == ["failed 4..8"]
  expect divided(retry, 3) == ["failed 7..8"]
  expect divided(retry, 4) == ["done"]
  expect divided(retry, 5) fails Mismatch.too_much_data
  expect retry.divide([Range(5, 6)]).map(reply => reply.outcome) == [:failed([Range(5, 6)])]
}

test "what must follow a retry is held until the original dispatch is finished" {
  var queue = queue_of(:write, three_writes)
  _ = queue.submit(:read, Range(4, 6), now + 1h)
  writes = try queue.dispatch(now)
  retries = retries_of(writes, 6)
  expect retries.size == 2
  for retry in retries {
    expect divided(retry, 4) == ["done"]
    expect queue.finish(retry) fails NotInFlight {}
  }

  expect queue.dispatch(now) is none and queue.size() == 4
  queue.finish(writes)
  expect queue.size() == 1
  read = try queue.dispatch(now)
  expect read.kind == :read and read.range == Range(4, 6)
}

test "the largest positions and counts don't overflow" {
  top = Int.max_value()
  var queue = Queue(Limits { max_size: top })
  for range in [Range(1, 2), Range(2, top)] { _ = queue.submit(:write, range, now + 1h) }
  writes = try queue.dispatch(now)
  expect divided(writes, 0) == ["retry write 1..2", "retry write 2..{top}"]
  expect divided(writes, top - 2) == ["done", "failed {top - 1}..{top}"]
  expect divided(writes, top - 1) == ["done", "done"]
  expect divided(writes, top) fails Mismatch.too_much_data
}
