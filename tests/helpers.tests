// What the tests share: a clock, a program that owns a queue, and ways to write down what it sends.
import sweepqueue { Collector, Dispatch, Kind, Limits, Queue, Range, RequestId }

pub const limits = Limits { max_size: 16, max_gap: 2 }

// Time is counted in milliseconds, from an origin that leaves room to backdate a request.
pub fn tick(n: Int) -> MonotonicTime { MonotonicTime.distant_past() + 1h + 1ms * n }

pub data Program { queue: Queue = Queue(limits), collector: Collector<Int> = Collector() }

pub fn Program.submit(edit self, kind: Kind, start: Int, end: Int, expires: Int = 1000) {
  _ = @queue.submit(kind, Range(start, end), tick(expires))
}

pub fn Program.submit_large(edit self, kind: Kind, start: Int, end: Int, expires: Int = 1000) {
  _ = @queue.submit_large(kind, Range(start, end), tick(expires), edit @collector)
}

// Returns the dispatches that can go, up to a count, and leaves them in flight.
pub fn Program.send(edit self, at_most: Int = 100, now: Int = 0) -> List<Dispatch> {
  var sent = List<Dispatch>()
  while sent.size < at_most and @queue.dispatch(tick(now)) is some(dispatch) { sent.push(dispatch) }
  sent
}

pub fn Program.finish(edit self, sent: [Dispatch]) {
  for dispatch in sent { @queue.finish(dispatch) }
}

// Like `send`, but finishes each dispatch before the next, so it only runs out if the queue is
// empty.
pub fn Program.serve(edit self, at_most: Int = 100, now: Int = 0) -> List<Dispatch> {
  var served = List<Dispatch>()
  while served.size < at_most and @send(1, now) is [dispatch] {
    @queue.finish(dispatch)
    served.push(dispatch)
  }

  expect served.size == at_most or @queue.is_empty()
  served
}

// As in "0..16 16..20".
pub fn ranges_of(sent: [Dispatch]) -> Text { sent.map(dispatch => "{dispatch.range}").join(" ") }

// As in "read 0..16, write 16..20".
pub fn jobs_of(sent: [Dispatch]) -> Text {
  sent.map(dispatch => "{dispatch.kind} {dispatch.range}").join(", ")
}

// As in "0: 0..16, 1: 2..16".
pub fn map_of(dispatch: Dispatch) -> Text {
  dispatch.parts.map(part => "{part.id}: {part.range}").join(", ")
}

// The items that a store would hold for these positions, each of which is different.
pub fn items(start: Int, end: Int, unit: Int = 1) -> List<Int> {
  List.filled_by((end - start) * unit, i => start * unit + i)
}

pub fn payloads_of(payloads: [List<Int>]) -> Map<RequestId, List<Int>> {
  var by_id = Map<RequestId, List<Int>>()
  for id, payload in payloads { by_id[RequestId(id)] = payload }
  by_id
}
