// The requests that are ready to go, in order of position, and how far the sweep has got.
//
// A sweep only goes up, and then starts again at the bottom. Turning around instead would visit the
// middle of the store twice as often as its ends.
import sorted { SortedMap }

import ./merging { Batch, Limits, Side, could_join }
import ./range { Range }
import ./request { Kind, Request, RequestId }

// A request's start, end and id.
type Place = (Int, Int, RequestId)

// Reads and writes are kept apart, so that the nearest neighbor is always of the same kind.
type Lane = SortedMap<Place, Request>

pub type Sweep { reads: Lane, writes: Lane, pub readonly last_seed: Range? = none }
  claim is_lane_of(@reads, :read) and is_lane_of(@writes, :write)

pub fn Sweep.new() -> Sweep {
  claim result.last_seed is none and every request: Request { not result.has(request) }

  Sweep { reads: SortedMap.new(), writes: SortedMap.new() }
}

pub fn Sweep.add(edit self, request: Request) {
  claim every other: Request { @has(other) == (other == request or (old self).has(other)) }

  edit lane = if request.kind == :read { @reads } else { @writes }
  _ = lane.put(place_of(request), request)
}

// Returns the request that the sweep comes to next. With `reads_first`, it passes over the writes
// while it has any read.
pub fn Sweep.next(self, reads_first: Bool) -> Request? {
  claim if result is some(next) {
    @has(next) and @comes_first(next, reads_first)
  } else {
    every request: Request { not @has(request) }
  }

  claim every request: Request {
    if reads_first and @has(request) and request.kind == :read { result?.kind == :read }
  }

  if reads_first and not @reads.is_empty() {
    return next_ahead(@reads, @last_seed) else @reads.first()?.value
  }

  lower(next_ahead(@reads, @last_seed), next_ahead(@writes, @last_seed))
    else lower(@reads.first()?.value, @writes.first()?.value)
}

fn next_ahead(lane: Lane, last_seed: Range?) -> Request? {
  proved require is_lane_of(lane, :read) or is_lane_of(lane, :write)

  // This passes every request for the same range, or a stream of them would hold the sweep still.
  range = try last_seed
  neighbor(lane, (range.start, range.end, RequestId(Int.max_value())), :ahead)
}

// Removes the seed and the neighbors that can join it. The sweep goes on from the seed and not from
// the end of the batch, so that it skips nothing that lay inside the batch but couldn't join.
pub fn Sweep.take_batch(edit self, seed: Request, limits: Limits) -> Batch {
  proved require @has(seed) and seed.range.size() <= limits.max_size
  claim result.limits == limits and result.requests.items().has(seed) and @last_seed == seed.range
  claim every request: Request {
    if result.requests.items().has(request) {
      (old self).has(request) and not @has(request)
    } else {
      @has(request) == (old self).has(request)
    }
  }

  // It takes its nearest neighbors, until the next on each side can't join.
  claim every request: Request {
    if @has(request) and request.kind == result.kind {
      lies_outside(request, result)
        and if could_join(request, result.range, limits) {
          any nearer: Request {
            @has(nearer)
              and nearer.kind == result.kind
              and nearer.lies_between(request, result.first())
              and not could_join(nearer, result.range, limits)
          }
        }
    }
  }

  @last_seed = seed.range
  edit lane = if seed.kind == :read { @reads } else { @writes }
  take_from(edit lane, seed, limits)
}

fn take_from(edit lane: Lane, seed: Request, limits: Limits) -> Batch {
  proved require is_lane_of(lane, seed.kind) and holds(lane, seed)
  claim is_lane_of(lane, seed.kind) and result.limits == limits and result.kind == seed.kind
  claim result.requests.items().has(seed)
  claim are_taken(result.requests.items(), old lane, lane)
  claim skips_none(result, lane)
  claim is_stopped(result, lane, :ahead) and is_stopped(result, lane, :behind)

  var batch = Batch(seed, limits)
  remove(edit lane, seed)
  loop {
    // The batch's requests have left the lane.
    invariant are_taken(batch.requests.items(), old lane, lane)

    // So the seed's nearest neighbors in the lane are also the batch's.
    invariant batch.requests.items().has(seed) and skips_none(batch, lane)

    joined = join_nearest(edit batch, lane, seed, :ahead)
      else join_nearest(edit batch, lane, seed, :behind)
    remove(edit lane, joined else return batch)
  }
}

fn remove(edit lane: Lane, request: Request) {
  proved require is_lane_of(lane, request.kind) and holds(lane, request)
  claim is_lane_of(lane, request.kind)
  claim every other: Request {
    holds(lane, other) == (other != request and holds(old lane, other))
  }

  _ = lane.remove(place_of(request))
}

// Returns the seed's nearest neighbor on one side, if it has joined the batch.
fn join_nearest(edit batch: Batch, lane: Lane, seed: Request, side: Side) -> Request? {
  proved require is_lane_of(lane, seed.kind)
  proved require batch.requests.items().has(seed) and skips_none(batch, lane)
  spec before = (old batch).requests.items()
  claim batch.limits == (old batch).limits
  claim if result is some(joined) {
    holds(lane, joined)
      and joined.kind == seed.kind
      and (every other: Request {
        batch.requests.items().has(other) == (other == joined or before.has(other))
      })
      and every other: Request {
        if holds(lane, other) and other != joined { lies_outside(other, batch) }
      }
  } else {
    identical(batch, old batch) and is_stopped(batch, lane, side)
  }

  nearest = try neighbor(lane, place_of(seed), side)
  if batch.join(nearest, side) { nearest } else { none }
}

fn neighbor(lane: Lane, place: Place, side: Side) -> Request? {
  proved require is_lane_of(lane, :read) or is_lane_of(lane, :write)
  claim if result is some(found) {
    holds(lane, found) and is_beyond(place_of(found), place, side)
  }

  claim every other: Request {
    if holds(lane, other) and is_beyond(place_of(other), place, side) {
      result is some(found) and not is_beyond(place_of(found), place_of(other), side)
    }
  }

  match side {
    :ahead => lane.iter().greater_than(place).first()?.value
    :behind => lane.iter().less_than(place).descending().first()?.value
  }
}

fn lower(a: Request?, b: Request?) -> Request? {
  if a is some(x) and b is some(y) and place_of(y) < place_of(x) { b } else { a else b }
}

fn place_of(request: Request) -> Place { (request.range.start, request.range.end, request.id) }

pub spec fn Sweep.has(self, request: Request) -> Bool {
  holds(@reads, request) or holds(@writes, request)
}

// The sweep comes to none of its requests sooner than this one.
pub spec fn Sweep.comes_first(self, request: Request, reads_first: Bool) -> Bool {
  every other: Request {
    if @has(other) { not @comes_sooner(other, request, reads_first) }
  }
}

// Reads go before writes if that's asked for, then what's ahead before what's been passed, and then
// the lower.
spec fn Sweep.comes_sooner(self, a: Request, b: Request, reads_first: Bool) -> Bool {
  if reads_first and a.kind != b.kind {
    a.kind == :read
  } else if @has_passed(a) != @has_passed(b) {
    @has_passed(b)
  } else {
    a.lies_before(b)
  }
}

pub spec fn Sweep.has_passed(self, request: Request) -> Bool {
  @last_seed is some(seed) and (request.range.start, request.range.end) <= (seed.start, seed.end)
}

spec fn holds(lane: Lane, request: Request) -> Bool { lane.get(place_of(request)) == request }

spec fn is_beyond(place: Place, from: Place, side: Side) -> Bool {
  if side == :ahead { from < place } else { place < from }
}

spec fn lies_outside(request: Request, batch: Batch) -> Bool {
  batch.has_on(:ahead, request) or batch.has_on(:behind, request)
}

// Nothing that's left in the lane lies among the batch's requests.
spec fn skips_none(batch: Batch, lane: Lane) -> Bool {
  every request: Request {
    if holds(lane, request) { lies_outside(request, batch) }
  }
}

// If a request on this side could join the batch, then a nearer one can't.
spec fn is_stopped(batch: Batch, lane: Lane, side: Side) -> Bool {
  every request: Request {
    if holds(lane, request)
        and batch.has_on(side, request)
        and could_join(request, batch.range, batch.limits) {
      any nearer: Request {
        holds(lane, nearer)
          and nearer.lies_between(request, batch.first())
          and not could_join(nearer, batch.range, batch.limits)
      }
    }
  }
}

// These requests, and no others, have left the lane.
spec fn are_taken(requests: [Request], before: Lane, after: Lane) -> Bool {
  every request: Request {
    if requests.has(request) {
      holds(before, request) and not holds(after, request)
    } else {
      holds(after, request) == holds(before, request)
    }
  }
}

spec fn is_lane_of(lane: Lane, kind: Kind) -> Bool {
  lane.is_valid() and every entry in lane.entries() {
    entry.value.kind == kind and entry.key == place_of(entry.value)
  }
}
