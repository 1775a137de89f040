// Merges neighboring requests into one dispatch, with a map of where each of them lies in it.
part dividing, retrying

import ./pieces { Pieces }
import ./range { Range }
import ./range_set { RangeSet, are_apart, covers }
import ./request { Kind, Request, RequestId, are_distinct, are_in_order }

pub type MaxSize = Int where it >= 1
pub type MaxGap = Int where it >= 0

// Both limits count positions.
pub data Limits {
  // The largest dispatch, including any gaps that it bridges.
  max_size: MaxSize,
  // The longest run of unwanted positions that's worth reading in order to join two reads.
  max_gap: MaxGap = 0,
}

// One request's place in a dispatch. The offset counts positions from the dispatch's start.
pub data Part {
  id: RequestId,
  range: Range,
  offset: Int,
  // If this is just a piece of a large request, the range of all of that request.
  piece_of: Range? = none,
}

// The range that the part's caller asked for.
pub fn Part.whole_range(self) -> Range {
  // Many claims call this too, so a slip here would otherwise change both.
  claim if @piece_of is some(whole) { result == whole } else { result == @range }

  @piece_of else @range
}

// One read or write for the store to carry out. Its parts are in order of position.
pub type Dispatch {
  pub readonly kind: Kind,
  pub readonly range: Range,
  pub readonly parts: List<Part>,
  // A retry repeats one part of another dispatch. It's that one that's in flight, and gets
  // finished.
  pub readonly is_retry: Bool = false,
}
  claim @parts.size > 0 and if @is_retry { @parts.size == 1 }
  claim every part in @parts {
    @range.contains(part.range) and @range.start + part.offset == part.range.start
  }

  claim every part in @parts { part.whole_range().contains(part.range) }

  // No request is listed twice, even in different pieces.
  claim every i, part in @parts {
    every j in 0..i { @parts[j].id != part.id }
  }

  // The parts go by start, then by end, and then by age.
  claim every i, part in @parts {
    every j in 0..i {
      request_of(@parts[j], @kind).lies_before(request_of(part, @kind))
    }
  }

  // It begins with its first part, and ends with the one that reaches furthest.
  claim @parts[0].range.start == @range.start
  claim any part in @parts { part.range.end == @range.end }

  // A write's parts lie end to end and fill its range.
  claim if @kind == :write { lie_end_to_end(@parts.map(part => part.range), @range) }

// The requests that it serves, in the order of its parts.
pub fn Dispatch.requests(self) -> List<Request> {
  claim are_distinct(result) and every request: Request { result.has(request) == @carries(request) }

  @parts.map(part => Request { id: part.id, kind: @kind, range: part.range })
}

// Whether it carries a piece of a large request. If so, only a Collector may answer it, since a
// reply for one piece would pass for the whole request's.
pub fn Dispatch.has_pieces(self) -> Bool { @parts.any(part => part.piece_of is not none) }

// The same job, with each piece standing as a request of its own. The collector divides this.
internal fn Dispatch.piecemeal(self) -> Dispatch {
  claim result.kind == @kind and result.range == @range and result.is_retry == @is_retry
  claim result.parts.size == @parts.size
    and every i, part in result.parts { part == Part { ..@parts[i], piece_of: none } }

  parts = @parts.map(part => Part { ..part, piece_of: none })
  Dispatch { kind: @kind, range: @range, parts, is_retry: @is_retry }
}

// A dispatch that's still growing.
pub type Batch {
  pub readonly limits: Limits,
  pub readonly kind: Kind,
  pub readonly range: Range,
  pub readonly requests: Deque<Request>,
}
  claim @requests.size > 0 and @range.size() <= @limits.max_size
  claim every request in @requests.items() {
    request.kind == @kind and @range.contains(request.range)
  }
  claim are_in_order(@requests.items()) and @requests.items()[0].range.start == @range.start
  claim any request in @requests.items() { request.range.end == @range.end }
  claim every gap: Range {
    if @range.contains(gap) and gap.size() > @limits.max_gap {
      any request in @requests.items() { request.range.overlaps(gap) }
    }
  }
  claim if @kind == :write {
    lie_end_to_end(@requests.items().map(request => request.range), @range)
  }

pub type Side = ahead | behind

pub fn Batch.new(first: Request, limits: Limits) -> Batch {
  require first.range.size() <= limits.max_size
  claim result.limits == limits and result.requests.items() == [first]

  Batch { limits, kind: first.kind, range: first.range, requests: Deque.of([first]) }
}

// Adds a request on one side, or returns false if it can't join there. Offer the nearest first.
pub fn Batch.join(edit self, request: Request, side: Side) -> Bool {
  proved require @has_on(side, request)
  claim @limits == old @limits
  claim result == (request.kind == @kind and could_join(request, old @range, @limits))
  claim @requests.items()
    == if not result {
      (old @requests).items()
    } else if side == :ahead {
      (old @requests).items() + [request]
    } else {
      [request] + (old @requests).items()
    }

  if not @can_join(request, side) { return false }
  @range = @range.span(request.range)
  match side {
    :ahead => @requests.push_back(request)
    :behind => @requests.push_front(request)
  }

  true
}

fn Batch.can_join(self, request: Request, side: Side) -> Bool {
  if request.kind != @kind or @range.span(request.range).size() > @limits.max_size { return false }

  // This is negative if they overlap.
  gap = match side {
    :ahead => request.range.start - @range.end
    :behind => @range.start - request.range.end
  }

  match @kind {
    :read => gap <= @limits.max_gap
    :write => gap == 0
  }
}

pub fn Batch.to_dispatch(self, pieces: Pieces = Pieces()) -> Dispatch {
  proved require are_distinct(@requests.items())
  proved require every request in @requests.items() {
    pieces.whole_of(request).range.contains(request.range)
  }

  claim every part in result.parts { part.piece_of == pieces.whole_range(part.id) }
  claim result.bridges_at_most(@limits.max_gap) and not result.is_retry
  claim every request: Request { result.carries(request) == @requests.items().has(request) }
  claim result.kind == @kind and result.range == @range and result.parts.size == @requests.size
  claim every i, part in result.parts {
    @requests.items()[i] == Request { id: part.id, kind: result.kind, range: part.range }
  }

  parts = @requests.map(request => Part {
    id: request.id,
    range: request.range,
    offset: request.range.start - @range.start,
    piece_of: pieces.whole_range(request.id),
  })

  Dispatch { kind: @kind, range: @range, parts }
}

pub spec fn lie_end_to_end(ranges: [Range], whole: Range) -> Bool {
  ranges.size > 0
    and ranges[0].start == whole.start
    and ranges[ranges.size - 1].end == whole.end
    and every i in 1..ranges.size { ranges[i - 1].end == ranges[i].start }
}

pub spec fn Dispatch.carries(self, request: Request) -> Bool {
  request.kind == @kind
    and any part in @parts { part.id == request.id and part.range == request.range }
}

pub spec fn Dispatch.serves(self, id: RequestId) -> Bool {
  any part in @parts { part.id == id }
}

// Any longer run of its positions has one that somebody asked for.
pub spec fn Dispatch.bridges_at_most(self, max_gap: Int) -> Bool {
  every gap: Range {
    if @range.contains(gap) and gap.size() > max_gap {
      any part in @parts { part.range.overlaps(gap) }
    }
  }
}

pub spec fn request_of(part: Part, kind: Kind) -> Request {
  Request { id: part.id, kind, range: part.range }
}

pub spec fn Dispatch.first(self) -> Request { request_of(@parts[0], @kind) }

pub spec fn Dispatch.last(self) -> Request { request_of(@parts[@parts.size - 1], @kind) }

pub spec fn Batch.first(self) -> Request { @requests.items()[0] }

pub spec fn Batch.last(self) -> Request { @requests.items()[@requests.size - 1] }

// Whether the request lies beyond all of the batch's, on that side.
pub spec fn Batch.has_on(self, side: Side, request: Request) -> Bool {
  match side {
    :ahead => @last().lies_before(request)
    :behind => request.lies_before(@first())
  }
}

// Whether the limits let a request join a dispatch of its own kind that covers this range.
pub spec fn could_join(request: Request, range: Range, limits: Limits) -> Bool {
  own = request.range
  max(own.end, range.end) - min(own.start, range.start) <= limits.max_size and match request.kind {
    :read => own.start <= range.end + limits.max_gap and range.start <= own.end + limits.max_gap
    :write => own.start == range.end or own.end == range.start
  }
}
