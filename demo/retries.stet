// Puts a queue in front of a tape that stops at a bad spot, and retries the callers beyond it.
import sweepqueue { Limits, Queue, Range }

const tape = "the quick brown fox"
const bad_spot = 9

fn read_tape(range: Range) -> [u8] {
  tape.bytes[range.start..if range.has(bad_spot) { bad_spot } else { range.end }]
}

fn main() {
  var queue = Queue(Limits { max_size: 16, max_gap: 2 })
  for range in [Range(4, 9), Range(8, 12), Range(10, 15)] {
    _ = queue.submit(:read, range, expires: Clock.monotonic() + 50ms)
  }

  while queue.dispatch(Clock.monotonic()) is some(dispatch) {
    var jobs = Deque.of([dispatch])
    while jobs.pop_front() is some(job) {
      Console.print("read {job.range}")
      for reply in job.scatter_prefix(read_tape(job.range)) {
        match reply.outcome {
          :done(own) => Console.print("  request {reply.id}: {own.utf8_lossy()}")
          :failed(rest) => Console.print("  request {reply.id} failed at {rest}")
          :retry(alone) => jobs.push_back(alone)
        }
      }
    }

    queue.finish(dispatch)  // Only now, since its retries are over.
  }
}
