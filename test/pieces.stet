// Checks that serving and collecting a request of the most pieces takes about as long as that many
// ordinary requests do, and prints both times.
import sweepqueue { Collector, Dispatch, Kind, Limits, Queue, Range, RequestId }

import ./timing { is_quick }

const max_size = 16
const count = 65_536

// Work that grows with the square of the pieces is far over this.
const max_slowdown = 4

type Shape =
  | one_at_a_time
  | expired
  // All are in flight at once, and are answered from last to first.
  | backward
  // Each has a bad spot, and none of those touch.
  | failing

const now = MonotonicTime.distant_past()

type Run {
  kind: Kind,
  shape: Shape,
  queue: Queue = Queue(Limits { max_size }),
  collector: Collector<u8> = Collector(),
  payloads: Map<RequestId, List<u8>> = Map(),
  // How many positions the replies have covered.
  answered: Int = 0,
}

fn Run.submit(edit self, range: Range) {
  expires = if @shape == :expired { now } else { now + 1h }
  id = @queue.submit_large(@kind, range, expires, edit @collector)
  if @kind == :write { @payloads[id] = List.filled(range.size(), u8(0)) }
}

fn Run.carry_out(edit self, job: Dispatch) {
  failed: List<Range> = if @shape == :failing {
    [Range(job.range.start, job.range.start + 1)]
  } else {
    []
  }

  replies = match @kind {
    :read => @collector.scatter(job, List.filled(max_size, u8(0)), failed)
    :write => {
      _ = job.gather(@payloads)
      @collector.divide(job, failed)
    }
  }

  @answered += replies.sum(reply => reply.range.size())
  @queue.finish(job)
}

// Returns how long it takes to serve all the positions, in requests of this size.
fn time_to_serve(kind: Kind, shape: Shape, size: Int) -> Duration {
  var run = Run { kind, shape }, in_flight = List<Dispatch>()
  start = Clock.monotonic()
  for at in 0..count * max_size by size { run.submit(Range(at, at + size)) }
  while run.queue.dispatch(now) is some(sent) {
    if shape == :backward { in_flight.push(sent) } else { run.carry_out(sent) }
  }

  for sent in reverse in_flight { run.carry_out(sent) }
  if run.answered != count * max_size or not run.queue.is_empty() or not run.collector.is_empty() {
    panic("{kind}, {shape}: answered {run.answered} positions")
  }

  Clock.monotonic() - start
}

fn keeps_up(kind: Kind, shape: Shape) -> Bool {
  is_quick(
    "{kind} in pieces, {shape}",
    max_slowdown,
    time_usual: () => time_to_serve(kind, shape, max_size),
    time_job: _ => time_to_serve(kind, shape, count * max_size),
  )
}

fn main() -> u8 {
  var slow = 0
  for kind in Kind.all {
    for shape in Shape.all {
      if not keeps_up(kind, shape) { slow += 1 }
    }
  }

  if slow == 0 { 0 } else { 1 }
}
