// Runs the queue in front of a store that carries out its dispatches in any order, and sometimes
// fails. Callers must see what they'd have seen if each request had run alone, as it was submitted.
import random
import sweepqueue {
  BadAnswer, Collector, Dispatch, Kind, Limits, NotInFlight, Queue, Range, RequestId, WholeReply,
}

const width = 48

// Each position holds two items, so that a slip between positions and items shows.
const unit = 2

// What a store does with a job that has a bad position in it.
type Failure = says_where | stops_short | fails_whole_job

data Caller { range: Range, expected: List<Int> }

// A dispatch in flight, and the jobs that the store has left to do for it.
data Trip { dispatch: Dispatch, jobs: List<Dispatch> }

type World {
  queue: Queue,
  // If this is set, requests may be large, and every job is answered through the collector.
  collects: Bool = false,
  collector: Collector<Int> = Collector(),
  // Every read or write of these positions fails.
  bad: List<Int>,
  failure: Failure = :says_where,
  store: List<Int> = List.filled(width * unit, -1),
  // What the store would hold if nothing were queued.
  unqueued: List<Int> = List.filled(width * unit, -1),
  callers: Map<RequestId, Caller> = Map(),
  payloads: Map<RequestId, List<Int>> = Map(),
  items_written: Int = 0,
}

// How many of a job's positions the store gets through.
fn World.reach(self, job: Range) -> Int {
  first_bad = @bad.filter(at => job.has(at)).min() else return job.size()
  match @failure {
    :says_where => job.size()
    :stops_short => first_bad - job.start
    :fails_whole_job => 0
  }
}

// Whether the store would get to a position of a request, if each of its pieces went alone.
fn World.reaches(self, request: Range, at: Int) -> Bool {
  max_size = @queue.limits.max_size
  block = at - at % max_size
  piece = if request.size() <= max_size {
    request
  } else {
    Range { start: max(request.start, block), end: min(request.end, block + max_size) }
  }

  at < piece.start + @reach(piece)
}

fn World.submit(edit self, kind: Kind, range: Range, expires: MonotonicTime) {
  id = if @collects {
    @queue.submit_large(kind, range, expires, edit @collector)
  } else {
    @queue.submit(kind, range, expires)
  }

  (first, last) = (range.start * unit, range.end * unit)
  if kind == :write {
    @payloads[id] = List.filled_by(last - first, i => @items_written + i)
    @items_written += last - first
    for i, item in @payloads[id] {
      if @reaches(range, range.start + i / unit) { @unqueued[first + i] = item }
    }
  }

  @callers[id] = Caller { range, expected: copy @unqueued[first..last] }
}

// Carries out one of the trip's jobs, and finishes its dispatch if that leaves none.
fn World.advance(edit self, edit trip: Trip, job_index: Int) {
  retries = @carry_out(trip.jobs.remove(job_index))
  for retry in retries { expect @queue.finish(retry) fails NotInFlight {} }
  trip.jobs.append(retries)
  if trip.jobs.is_empty() { @queue.finish(trip.dispatch) }
}

// Answers the callers that it can, and returns the others' retries.
fn World.carry_out(edit self, job: Dispatch) -> List<Dispatch> {
  expect job.range.size() <= @queue.limits.max_size
  reach = @reach(job.range)
  (first, last) = (job.range.start * unit, (job.range.start + reach) * unit)
  if job.kind == :write {
    @store[first..last].copy_from(job.gather(@payloads, unit)[..last - first])
  }

  data = copy @store[first..last]
  if @collects { return @answer_wholes(job, data) }
  if @failure == :says_where {
    @answer_exactly(job, data)
    return []
  }

  retries = @answer_from_prefix(job, data)
  expect retries.is_empty() or not job.is_retry
  retries
}

fn World.answer_exactly(edit self, job: Dispatch, data: [Int]) {
  failed = @bad.filter(at => job.range.has(at)).map(at => Range(at, at + 1))
  match job.kind {
    :read => for reply in job.scatter(data, failed, unit) {
      if reply.outcome is :done(own) { expect own == @callers[reply.id].expected }
      @answer(reply.id, reply.range, if reply.outcome is :failed(own) { own } else { [] })
    }
    :write => for reply in job.divide(failed) {
      @answer(reply.id, reply.range, if reply.outcome is :failed(own) { own } else { [] })
    }
  }
}

fn World.answer_from_prefix(edit self, job: Dispatch, data: [Int]) -> List<Dispatch> {
  var retries = List<Dispatch>()
  match job.kind {
    :read => for reply in job.scatter_prefix(data, unit) {
      match reply.outcome {
        :done(own) => {
          expect own == @callers[reply.id].expected
          @answer(reply.id, reply.range, [])
        }
        :failed(rest) => @answer(reply.id, reply.range, [rest])
        :retry(retry) => retries.push(retry)
      }
    }
    :write => for reply in job.divide_prefix(data.size / unit) {
      match reply.outcome {
        :done => @answer(reply.id, reply.range, [])
        :failed(rest) => @answer(reply.id, reply.range, [rest])
        :retry(retry) => retries.push(retry)
      }
    }
  }

  retries
}

fn World.collect(edit self, job: Dispatch, data: [Int]) -> List<WholeReply<Int>> {
  failed = @bad.filter(at => job.range.has(at)).map(at => Range(at, at + 1))
  match (job.kind, @failure) {
    (:read, :says_where) => @collector.scatter(job, data, failed, unit)
    (:write, :says_where) => @collector.divide(job, failed)
    (:read, _) => @collector.scatter_prefix(job, data, unit)
    (:write, _) => @collector.divide_prefix(job, data.size / unit)
  }
}

fn World.answer_wholes(edit self, job: Dispatch, data: [Int]) -> List<Dispatch> {
  var retries = List<Dispatch>()
  for reply in @collect(job, data) {
    match reply.outcome {
      :done(own) => {
        if job.kind == :read { expect own == @callers[reply.id].expected }
        @answer(reply.id, reply.range, [])
      }
      :failed(own) => {
        expect own.size > 0 and every i in 1..own.size { own[i - 1].end < own[i].start }
        @answer(reply.id, reply.range, own)
      }
      :retry(retry) => retries.push(retry)
    }
  }

  if job.has_pieces() { expect @collect(job, data) fails BadAnswer.not_awaited(_) }
  expect retries.is_empty() or not job.is_retry
  retries
}

fn World.answer(edit self, id: RequestId, range: Range, failed: [Range]) {
  caller = @callers.swap_remove(id) else panic("a caller was answered twice")
  expect range == caller.range
  for at in 0..width {
    expect failed.any(own => own.has(at))
      == (range.has(at) and (@bad.has(at) or not @reaches(range, at)))
  }
}

// Submits requests that go as one dispatch, and carries it out.
fn World.serve_together(edit self, kind: Kind, ranges: [Range]) {
  now = MonotonicTime.distant_past()
  for range in ranges { @submit(kind, range, now + 1h) }
  dispatch = @queue.dispatch(now) else panic("nothing was dispatched")
  expect dispatch.parts.size == ranges.size
  var trip = Trip { dispatch, jobs: [dispatch] }
  while not trip.jobs.is_empty() { @advance(edit trip, 0) }
  expect @queue.is_empty() and @callers.is_empty() and @store == @unqueued
}

test "a bad spot in a bridged gap fails no reader" {
  queue = Queue(Limits { max_size: 16, max_gap: 2 })
  var world = World { queue, bad: [5], failure: each(Failure.all) }
  world.serve_together(:read, [Range(0, 4), Range(6, 10), Range(12, 16)])
}

test "a bad spot in one of several joined writes fails only that one" {
  var world = World { queue: Queue(Limits { max_size: 16 }), bad: [5], failure: each(Failure.all) }
  world.serve_together(:write, [Range(0, 4), Range(4, 8), Range(8, 12)])
}

test "every caller is answered once, with what it would have got without the queue" (seed: u32) {
  var rng = random.new(seed), in_flight = List<Trip>()
  limits = Limits { max_size: 6 + rng.below(20), max_gap: rng.below(5) }
  var world = World {
    queue: Queue(limits, reads_first: each(false, true)),
    bad: List.filled_by(rng.below(5), _ => rng.below(width)),
    failure: each(Failure.all),
    collects: each(false, true),
  }

  var now = MonotonicTime.distant_past(), to_submit = 100
  while to_submit > 0 or not world.queue.is_empty() {
    now += 1ms
    for _ in 0..min(to_submit, rng.below(8)) {
      start = rng.below(width - 5)
      size = 1 + rng.below(if world.collects and rng.below(3) == 0 { width - start } else { 6 })
      world.submit(Kind.all[rng.below(2)], Range(start, start + size), now + 1ms * rng.below(40))
      to_submit -= 1
    }

    while in_flight.size < 4 and world.queue.dispatch(now) is some(sent) {
      in_flight.push(Trip { dispatch: sent, jobs: [sent] })
    }

    expect in_flight.is_empty() == world.queue.is_empty()
    if in_flight.is_empty() { continue }

    // Other dispatches come and go between a dispatch and its retries, which run in any order.
    edit trip = in_flight[rng.below(in_flight.size)]
    world.advance(edit trip, rng.below(trip.jobs.size))
    in_flight.retain(other => not other.jobs.is_empty())
  }

  expect world.collector.is_empty() and world.callers.is_empty() and world.store == world.unqueued
}
