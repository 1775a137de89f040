// Writes and reads more of a tape than fits in one dispatch, beside an ordinary request.
import sweepqueue { Collector, Limits, Queue, Range, RequestId }

fn main() {
  var tape = copy "the quick brown fox jumps over the lazy dog".bytes
  var queue = Queue(Limits { max_size: 16, max_gap: 2 }), collector = Collector<u8>()
  var payloads = Map<RequestId, List<u8>>()

  soon = Clock.monotonic() + 1m
  write = queue.submit_large(:write, Range(4, 25), soon, edit collector)
  payloads[write] = copy "small white cat leaps".bytes
  _ = queue.submit_large(:read, Range(0, 39), soon, edit collector)
  _ = queue.submit(:read, Range(40, 43), soon + 1m)

  while queue.dispatch(Clock.monotonic()) is some(dispatch) {
    var jobs = Deque.of([dispatch])
    while jobs.pop_front() is some(job) {
      Console.print("{job.kind} {job.range}")
      (start, end) = (job.range.start, job.range.end)
      replies = match job.kind {
        :read => collector.scatter_prefix(job, tape[start..end])
        :write => {
          tape[start..end].copy_from(job.gather(payloads))
          collector.divide_prefix(job, end - start)
        }
      }

      for reply in replies {
        match reply.outcome {
          :done(own) => Console.print("  request {reply.id} is done: '{own.utf8_lossy()}'")
          :failed(ranges) => Console.print("  request {reply.id} failed at {ranges}")
          :retry(alone) => {
            jobs.push_back(alone)
            continue  // The retry still needs the payload.
          }
        }

        payloads.swap_remove(reply.id)
      }
    }

    queue.finish(dispatch)
  }
}
