// Examples of what a sweep has passed once a dispatch has gone, and of when it starts afresh.
import sweepqueue { Dispatch, Kind, Limits, Queue, Range }

const limits = Limits { max_size: 16, max_gap: 2 }
const now = MonotonicTime.distant_past()

fn Queue.add(edit self, kind: Kind, start: Int, end: Int, is_expired: Bool = false) {
  _ = @submit(kind, Range(start, end), if is_expired { now } else { now + 1h })
}

fn Queue.serve_one(edit self) -> Dispatch? {
  dispatch = try @dispatch(now)
  @finish(dispatch)
  dispatch
}

// Lists the dispatches that can go, up to a count, and finishes each before the next.
fn Queue.serve(edit self, at_most: Int = 100) -> Text {
  var served = List<Text>()
  while served.size < at_most and @serve_one() is some(dispatch) {
    served.push("{dispatch.kind} {dispatch.range}")
  }

  served.join(", ")
}

test "a range that fills up again doesn't keep the sweep from a distant request" {
  kind = each(Kind.all)
  var queue = Queue(Limits { max_size: 4096, max_gap: 2 }, reads_first: each(false, true))
  queue.add(kind, 1_000_000, 1_000_001)

  var served = List<Text>()
  for _ in 0..3 {
    for i in 0..100 { queue.add(kind, i, i + 1) }
    dispatch = try queue.serve_one()
    served.push("{dispatch.range} for {dispatch.parts.size}")
  }

  // Writes that overlap can't share a dispatch.
  last = if kind == :read { "0..100 for 200" } else { "0..100 for 100" }
  expect served == ["0..100 for 100", "1000000..1000001 for 1", last]
}

test "the other kind keeps its turn inside a dispatch, and brings back nothing that was passed" {
  var queue = Queue(limits)
  for (start, end) in [(0, 4), (6, 10), (40, 42)] { queue.add(:read, start, end) }
  queue.add(:write, 4, 6)
  expect queue.serve(at_most: 1) == "read 0..10"
  queue.add(:read, 6, 10)
  expect queue.serve() == "write 4..6, read 40..42, read 6..10"
}

// Returns a queue that has just served 20..24, and has a new request for the last part of that.
fn queue_with_repeat(kind: Kind) -> Queue {
  var queue = Queue(limits, reads_first: each(false, true))
  for start in [20, 22, 60] { queue.add(kind, start, start + 2) }
  expect queue.serve(at_most: 1) == "{kind} 20..24"
  queue.add(kind, 22, 24)
  queue
}

test "a request at the last part of a dispatch waits for the next sweep" {
  kind = each(Kind.all)
  var queue = queue_with_repeat(kind)
  expect queue.serve() == "{kind} 60..62, {kind} 22..24"
}

test "a request that was passed can still join a dispatch" {
  kind = each(Kind.all)
  var queue = queue_with_repeat(kind)
  queue.add(kind, 24, 26)
  expect queue.serve() == "{kind} 22..26, {kind} 60..62"
}

test "a jump starts the sweep afresh, for both kinds" {
  kind = each(Kind.all)
  var queue = queue_with_repeat(kind)
  jump_kind = each(Kind.all)
  queue.add(jump_kind, 0, 2, is_expired: true)
  expect queue.serve() == "{jump_kind} 0..2, {kind} 22..24, {kind} 60..62"
}

test "so does a jump to the very request that the sweep would have come to" {
  var queue = Queue(limits)
  for (start, end) in [(0, 4), (6, 10), (40, 42)] { queue.add(:read, start, end) }
  expect queue.serve(at_most: 1) == "read 0..10"
  queue.add(:read, 6, 10)
  queue.add(:write, 4, 6, is_expired: true)
  expect queue.serve() == "write 4..6, read 6..10, read 40..42"
}

test "a dispatch that starts the sweep afresh is passed like any other" {
  var queue = Queue(limits)
  queue.add(:read, 90, 92)
  expect queue.serve() == "read 90..92"

  queue.add(:read, 0, 4, is_expired: each(false, true))
  for (start, end) in [(6, 10), (40, 42)] { queue.add(:read, start, end) }
  queue.add(:write, 4, 6)
  expect queue.serve(at_most: 1) == "read 0..10"
  queue.add(:read, 6, 10)
  expect queue.serve() == "write 4..6, read 40..42, read 6..10"
}

test "with reads first, a read inside a write's dispatch doesn't bring that range back" {
  var queue = Queue(limits, reads_first: true)
  for (start, end) in [(0, 4), (4, 8), (8, 12), (40, 42)] { queue.add(:write, start, end) }
  expect queue.serve(at_most: 1) == "write 0..12"
  queue.add(:write, 8, 12)
  queue.add(:read, 4, 6)
  expect queue.serve() == "read 4..6, write 40..42, write 8..12"
}
