// Pits an expired request against a stream of arrivals, with several dispatches in flight and with
// sweeps between the jumps. It only watches what a caller could see.
import random
import sweepqueue { Collector, Dispatch, Kind, Limits, Queue, Range, Request, RequestId }

import ./helpers { Program, tick }

const width = 48

fn must_follow(a: Request, b: Request) -> Bool {
  b.id < a.id
    and a.range.start < b.range.end
    and b.range.start < a.range.end
    and (a.kind == :write or b.kind == :write)
}

fn has_part(dispatch: Dispatch, id: RequestId) -> Bool { dispatch.parts.any(part => part.id == id) }

// Whether anything that the victim must follow, directly or through others, is in flight.
fn waits_for_store(victim: Request, unfinished: [Request], in_flight: [Dispatch]) -> Bool {
  var chain: List<Request> = [victim]
  for request in reverse unfinished {
    if chain.any(later => must_follow(later, request)) { chain.push(request) }
  }

  chain.any(request => in_flight.any(dispatch => has_part(dispatch, request.id)))
}

fn submit_any(edit queue: Queue, edit rng: random.Rng, expires: Int) -> Request {
  (kind, start) = (Kind.all[rng.below(2)], rng.below(width))
  range = Range(start, start + 1 + rng.below(6))
  Request { id: queue.submit(kind, range, tick(expires)), kind, range }
}

test "a stream just ahead of the sweep can't starve a distant request, even with backdated times" {
  var program = Program {}
  program.submit(:read, 100_000, 100_001, expires: 10)

  stream_expires = each(1000, 0)
  var served_at: Int? = none
  for now in 0..20 {
    program.submit(:write, now * 10, now * 10 + 1, stream_expires)
    dispatch = try program.queue.dispatch(tick(now))
    if dispatch.kind == :read { served_at = now }
    program.queue.finish(dispatch)
  }

  // The backdated write that arrives at 10 is found to have expired at the same time, and is
  // earlier.
  expect served_at == if stream_expires == 0 { 11 } else { 10 }
}

test "once a request expires, no later arrival is served ahead of it on its own account" (
  seed: u32,
) {
  var rng = random.new(seed)
  var queue = Queue(Limits { max_size: 8, max_gap: 1 }, reads_first: each(false, true))
  var now = tick(0)
  for _ in 0..20 {
    start = rng.below(width)
    _ = queue.submit(Kind.all[rng.below(2)], Range(start, start + 4), now + 1h)
  }

  victim = queue.submit(Kind.all[rng.below(2)], Range(20, 28), now + 1ms)
  loop {
    now += 1ms
    dispatch = try queue.dispatch(now)
    if has_part(dispatch, victim) { break }
    expect dispatch.parts.any(part => part.id < victim)
    queue.finish(dispatch)

    for _ in 0..3 {
      start = rng.below(width)
      _ = queue.submit(Kind.all[rng.below(2)], Range(start, start + 4), now - 1h)
    }
  }
}

test "later arrivals pass an expired request at most sweep_after_jump times in a row" (seed: u32) {
  var rng = random.new(seed)
  (sweep_after_jump, depth) = (rng.below(5), 1 + rng.below(6))
  var queue =
    Queue(Limits { max_size: 8, max_gap: 1 }, sweep_after_jump, reads_first: each(false, true))

  // The backlog is what's there when the victim expires, at tick 0.
  var backlog = List<Request>(), in_flight = List<Dispatch>()
  for _ in 0..1 + rng.below(24) {
    backlog.push(submit_any(edit queue, edit rng, if rng.below(4) == 0 { -5 } else { 10_000 }))
    if in_flight.size < depth - 1 and queue.dispatch(tick(-1)) is some(sent) {
      in_flight.push(sent)
    }
  }

  victim = submit_any(edit queue, edit rng, 0)
  limit = (sweep_after_jump + 1) * queue.size()
  var turns = 0, passes_in_a_row = 0
  for now in 0..5000 {
    if in_flight.size < depth {
      is_turn = not waits_for_store(victim, backlog, in_flight)
      dispatch = queue.dispatch(tick(now))
      if is_turn {
        turns += 1
        expect dispatch is not none and turns <= limit
      }

      if dispatch is some(sent) {
        if has_part(sent, victim.id) { return }
        is_for_backlog = sent.parts.any(part => part.id < victim.id)
        passes_in_a_row = if is_for_backlog { 0 } else { passes_in_a_row + Int(is_turn) }
        expect passes_in_a_row <= sweep_after_jump
        in_flight.push(sent)
      }
    }

    // Arrivals come faster than the store works, and half of them are backdated.
    for _ in 0..2 {
      _ = submit_any(edit queue, edit rng, if rng.below(2) == 0 { -1000 } else { now + 3 })
    }

    if not in_flight.is_empty() and rng.below(3) > 0 {
      done = in_flight.remove(rng.below(in_flight.size))
      queue.finish(done)
      backlog.retain(request => not has_part(done, request.id))
    }
  }

  panic("the victim was never served")
}

test "a stream just ahead of the sweep delays each link of a chain by exactly the sweeps owed" {
  (sweep_after_jump, depth) = (each(0, 1, 3, 16), each(1, 4))
  var queue = Queue(Limits { max_size: 8 }, sweep_after_jump), in_flight = Deque<Dispatch>()
  far = Range(0, 4)
  chain = [
    queue.submit(:write, far, MonotonicTime.distant_future()),
    queue.submit(:write, far, MonotonicTime.distant_future()),
    queue.submit(:read, far, tick(0)),
  ]

  var served_at = List<Int>()
  for now in 0..60 {
    _ = queue.submit(:write, Range(100 + now * 10, 101 + now * 10), MonotonicTime.distant_future())
    dispatch = try queue.dispatch(tick(now))
    if chain.any(id => has_part(dispatch, id)) { served_at.push(now) }
    in_flight.push_back(dispatch)
    if in_flight.size == depth { queue.finish(try in_flight.pop_front()) }
  }

  // Each link waits for the one before it to finish, and for the sweeps, which overlap with that.
  step = max(sweep_after_jump + 1, depth)
  expect served_at == [0, step, 2 * step]
}

test "with reads first, a stream of reads holds a write back until it expires, and no longer" {
  (sweep_after_jump, depth, piece_count) = (each(0, 1, 3, 16), each(1, 4), each(1, 3))
  var queue = Queue(Limits { max_size: 8 }, sweep_after_jump, reads_first: true)
  var collector = Collector<u8>(), in_flight = Deque<Dispatch>()
  _ = queue.submit_large(:write, Range(1000, 1000 + 8 * piece_count), tick(20), edit collector)

  // The reads come on both sides of the write, and faster than the store works.
  var served_at = List<Int>()
  for now in 0..80 {
    for start in [now * 10, 2000 + now * 10] {
      _ = queue.submit(:read, Range(start, start + 1), MonotonicTime.distant_future())
    }

    dispatch = try queue.dispatch(tick(now))
    if dispatch.kind == :write { served_at.push(now) }
    in_flight.push_back(dispatch)
    if in_flight.size == depth { queue.finish(try in_flight.pop_front()) }
  }

  expect served_at == List.filled_by(piece_count, n => 20 + n * (sweep_after_jump + 1))
}

test "a request that was found expired stays so when the caller's clock goes back" {
  var queue = Queue(Limits { max_size: 8 })
  _ = queue.submit(:read, Range(10, 11), tick(100))
  first = queue.submit(:read, Range(90, 91), tick(4))
  second = queue.submit(:read, Range(50, 51), tick(5))
  expect has_part(try queue.dispatch(tick(5)), first)
  expect has_part(try queue.dispatch(tick(0)), second)
}
