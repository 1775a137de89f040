// README.md's first example, in which two nearby reads share one trip to the store.
import sweepqueue { Limits, Queue, Range }

fn main() {
  store = "the quick brown fox".bytes
  var queue = Queue(Limits { max_size: 16, max_gap: 2 })
  soon = Clock.monotonic() + 50ms
  _ = queue.submit(:read, Range(10, 15), expires: soon)
  _ = queue.submit(:read, Range(4, 9), expires: soon)

  while queue.dispatch(Clock.monotonic()) is some(dispatch) {
    Console.print("read {dispatch.range}")
    data = store[dispatch.range.start..dispatch.range.end]
    for reply in dispatch.scatter(data) {
      match reply.outcome {
        :done(own) => Console.print("  request {reply.id}: {own.utf8_lossy()}")
        :failed(ranges) => Console.print("  request {reply.id} failed at {ranges}")
      }
    }

    queue.finish(dispatch)
  }
}
