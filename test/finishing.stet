// Checks that a backlog takes about as long in whatever order its dispatches finish, when thousands
// of expired reads have to follow one long run of writes. It prints the times.
import sweepqueue { Dispatch, Limits, Queue, Range }

const now = MonotonicTime.distant_past() + 2h

// A header is rewritten and records are written, and then each read covers the header and one more
// record.
fn header_and_records(count: Int) -> Queue {
  var queue = Queue(Limits { max_size: 1 << 20 })
  for _ in 0..count { _ = queue.submit(:write, Range(0, 1), now + 1h) }
  for i in 1..=count { _ = queue.submit(:write, Range(2 * i, 2 * i + 1), now + 1h) }
  for i in 1..=count { _ = queue.submit(:read, Range(0, 2 * i + 1), now) }
  queue
}

// The store takes all that it can get, and finishes it all before it asks again.
fn time_in_batches(is_reversed: Bool) -> Duration {
  start = Clock.monotonic()
  var queue = header_and_records(40_000), dispatches = 0
  while not queue.is_empty() {
    var batch = List<Dispatch>()
    while queue.dispatch(now) is some(sent) { batch.push(sent) }
    if is_reversed { batch.reverse() }
    for sent in batch { queue.finish(sent) }
    dispatches += batch.size
  }

  if dispatches != 80_001 { panic("the backlog took {dispatches} dispatches") }
  Clock.monotonic() - start
}

// It gets a second try, in case the machine was busy for a moment.
fn is_quick_in_reverse() -> Bool {
  for _ in 0..2 {
    (forward, backward) = (time_in_batches(is_reversed: false), time_in_batches(is_reversed: true))
    Console.print("first to last: {forward.ms()} ms, last to first: {backward.ms()} ms")
    if backward <= forward * 4 { return true }
  }

  false
}

fn main() -> u8 {
  if is_quick_in_reverse() { 0 } else { 1 }
}
