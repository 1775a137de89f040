// Times large backlogs in the shapes that would make a simpler queue quadratic, and checks that
// each drains. Its argument is the number of requests for each shape.
import random
import sweepqueue { Dispatch, Kind, Limits, Queue, Range }

type Shape =
  | scattered
  | sequential
  | one_block
  | staircase
  | crowded
  | readers_then_writers
  | writers_then_readers

const max_size = 256

fn nth_request(shape: Shape, n: Int, count: Int, edit rng: random.Rng) -> (Kind, Int, Int) {
  any_kind = Kind.all[rng.below(2)]
  match shape {
    :scattered => (any_kind, rng.below(count * 100), 1 + rng.below(16))
    :sequential => (:write, n * 8, 8)
    :one_block => (any_kind, 0, 8)
    :staircase => (:write, n, 2)
    :crowded => (any_kind, rng.below(1000), 1 + rng.below(max_size))
    :readers_then_writers => if n < count / 2 {
      (:read, 0, max_size)
    } else {
      (:write, rng.below(max_size), 1)
    }
    :writers_then_readers => if n < count / 2 {
      (:write, rng.below(max_size), 1)
    } else {
      (:read, 0, max_size)
    }
  }
}

// The newest requests expire first, so that every chain is hurried from its far end.
fn run(shape: Shape, count: Int, are_expired: Bool, reads_first: Bool) -> Int {
  var queue = Queue(Limits { max_size, max_gap: 4 }, reads_first: reads_first), rng = random.new(1)
  epoch = MonotonicTime.distant_past()
  for n in 0..count {
    (kind, start, size) = nth_request(shape, n, count, edit rng)
    _ = queue.submit(kind, Range(start, start + size), epoch + 1us * (count - n))
  }

  now = if are_expired { epoch + 1us * count } else { epoch }
  var in_flight = Deque<Dispatch>(), served = 0, dispatches = 0
  loop {
    while in_flight.size < 8 and queue.dispatch(now) is some(sent) { in_flight.push_back(sent) }
    done = in_flight.pop_front() else break
    served += done.divide().size
    dispatches += 1
    queue.finish(done)
  }

  if served != count or not queue.is_empty() { panic("{shape}: served {served} of {count}") }
  dispatches
}

fn main() {
  count = if Env.args() is [arg] { arg.to_int() else panic("expected a count") } else { 50_000 }
  for shape in Shape.all {
    for (are_expired, reads_first) in [(false, false), (true, false), (false, true), (true, true)] {
      start = Clock.monotonic()
      dispatches = run(shape, count, are_expired, reads_first)
      each_ns = (Clock.monotonic() - start).micros() * 1000 / count
      var label = "{shape}"
      if are_expired { label.add(", expired") }
      if reads_first { label.add(", reads first") }
      Console.print("{label}: {dispatches} dispatches, {each_ns} ns a request")
    }
  }
}
