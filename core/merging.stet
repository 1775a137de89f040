// Merges neighboring requests into one dispatch, with a map of where each of them lies in it.
part dividing, retrying

import ./pieces { Pieces }
import ./range { Range }
import ./range_set { RangeSet, are_apart, covers }
import ./request { Kind, Piece, RequestId, are_distinct, are_in_order }

pub type MaxSize = Int where it >= 1
pub type MaxGap = Int where it >= 0

// Both limits count positions.
pub data Limits {
  // The largest dispatch, including any gaps that it bridges.
  max_size: MaxSize,
  // The longest run of unwanted positions that's worth reading in order to join two reads.
  max_gap: MaxGap = 0,
}

// One request's place in a dispatch. The offset counts positions from the dispatch's start.
pub data Part {
  id: RequestId,
  range: Range,
  offset: Int,
  // If this is just a piece of a large request, the range of all of that request.
  piece_of: Range? = none,
}

// The range that the part's caller asked for.
pub fn Part.whole_range(self) -> Range {
  // Many claims call this too, so a slip here would otherwise change both.
  claim if @piece_of is some(whole) { result == whole } else { result == @range }

  @piece_of else @range
}

// One read or write for the store to carry out. Its parts are in order of position.
pub type Dispatch {
  pub readonly kind: Kind,
  pub readonly range: Range,
  pub readonly parts: List<Part>,
  // A retry repeats one part of another dispatch. It's that one that's in flight, and gets
  // finished.
  pub readonly is_retry: Bool = false,
}
  claim @parts.size > 0 and if @is_retry { @parts.size == 1 }
  claim every part in @parts {
    @range.contains(part.range) and @range.start + part.offset == part.range.start
  }

  claim every part in @parts { part.whole_range().contains(part.range) }

  // No request is listed twice, even in different pieces.
  claim every i, part in @parts {
    every j in 0..i { @parts[j].id != part.id }
  }

  // The parts go by start, then by end, and then by age.
  claim every i, part in @parts {
    every j in 0..i {
      piece_in(@parts[j], @kind).lies_before(piece_in(part, @kind))
    }
  }

  // It begins with its first part, and ends with the one that reaches furthest.
  claim @parts[0].range.start == @range.start
  claim any part in @parts { part.range.end == @range.end }

  // A write's parts lie end to end and fill its range.
  claim if @kind == :write { lie_end_to_end(@parts.map(part => part.range), @range) }

// The ordinary requests and the pieces that it carries, in the order of its parts.
pub fn Dispatch.requests(self) -> List<Piece> {
  claim are_distinct(result) and every piece: Piece { result.has(piece) == @carries(piece) }

  @parts.map(part => Piece { id: part.id, kind: @kind, range: part.range })
}

// Whether it carries a piece of a large request. If so, only a Collector may answer it, since a
// reply for one piece would pass for the whole request's.
pub fn Dispatch.has_pieces(self) -> Bool { @parts.any(part => part.piece_of is not none) }

// The same job, with each piece standing as a request of its own. The collector gives this to
// `divide` and `scatter`, which refuse pieces.
internal fn Dispatch.piecemeal(self) -> Dispatch {
  claim result.kind == @kind and result.range == @range and result.is_retry == @is_retry
  claim result.parts.size == @parts.size
    and every i, part in result.parts { part == Part { ..@parts[i], piece_of: none } }

  parts = @parts.map(part => Part { ..part, piece_of: none })
  Dispatch { kind: @kind, range: @range, parts, is_retry: @is_retry }
}

// A dispatch that's still growing.
pub type Batch {
  pub readonly limits: Limits,
  pub readonly kind: Kind,
  pub readonly range: Range,
  pub readonly pieces: Deque<Piece>,
}
  claim @pieces.size > 0 and @range.size() <= @limits.max_size
  claim every piece in @pieces.items() { piece.kind == @kind and @range.contains(piece.range) }
  claim are_in_order(@pieces.items()) and @pieces.items()[0].range.start == @range.start
  claim any piece in @pieces.items() { piece.range.end == @range.end }
  claim every gap: Range {
    if @range.contains(gap) and gap.size() > @limits.max_gap {
      any piece in @pieces.items() { piece.range.overlaps(gap) }
    }
  }
  claim if @kind == :write {
    lie_end_to_end(@pieces.items().map(piece => piece.range), @range)
  }

pub type Side = ahead | behind

pub fn Batch.new(first: Piece, limits: Limits) -> Batch {
  require first.range.size() <= limits.max_size
  claim result.limits == limits and result.pieces.items() == [first]

  Batch { limits, kind: first.kind, range: first.range, pieces: Deque.of([first]) }
}

// Adds a piece on one side, or returns false if it can't join there. Offer the nearest first.
pub fn Batch.join(edit self, piece: Piece, side: Side) -> Bool {
  proved require @has_on(side, piece)
  claim @limits == old @limits
  claim result == (piece.kind == @kind and could_join(piece, old @range, @limits))
  claim @pieces.items()
    == if not result {
      (old @pieces).items()
    } else if side == :ahead {
      (old @pieces).items() + [piece]
    } else {
      [piece] + (old @pieces).items()
    }

  if not @can_join(piece, side) { return false }
  @range = @range.span(piece.range)
  match side {
    :ahead => @pieces.push_back(piece)
    :behind => @pieces.push_front(piece)
  }

  true
}

fn Batch.can_join(self, piece: Piece, side: Side) -> Bool {
  if piece.kind != @kind or @range.span(piece.range).size() > @limits.max_size { return false }

  // This is negative if they overlap.
  gap = match side {
    :ahead => piece.range.start - @range.end
    :behind => @range.start - piece.range.end
  }

  match @kind {
    :read => gap <= @limits.max_gap
    :write => gap == 0
  }
}

// `cuts` says which of its pieces belong to large requests.
pub fn Batch.to_dispatch(self, cuts: Pieces) -> Dispatch {
  proved require are_distinct(@pieces.items())
  proved require every piece in @pieces.items() { cuts.whole_of(piece).range.contains(piece.range) }

  claim every part in result.parts { part.piece_of == cuts.range_if_cut(part.id) }
  claim result.bridges_at_most(@limits.max_gap) and not result.is_retry
  claim every piece: Piece { result.carries(piece) == @pieces.items().has(piece) }
  claim result.kind == @kind and result.range == @range and result.parts.size == @pieces.size
  claim every i, part in result.parts {
    @pieces.items()[i] == Piece { id: part.id, kind: result.kind, range: part.range }
  }

  parts = @pieces.map(piece => Part {
    id: piece.id,
    range: piece.range,
    offset: piece.range.start - @range.start,
    piece_of: cuts.range_if_cut(piece.id),
  })

  Dispatch { kind: @kind, range: @range, parts }
}

pub spec fn lie_end_to_end(ranges: [Range], whole: Range) -> Bool {
  ranges.size > 0
    and ranges[0].start == whole.start
    and ranges[ranges.size - 1].end == whole.end
    and every i in 1..ranges.size { ranges[i - 1].end == ranges[i].start }
}

pub spec fn Dispatch.carries(self, piece: Piece) -> Bool {
  piece.kind == @kind and any part in @parts { part.id == piece.id and part.range == piece.range }
}

pub spec fn Dispatch.serves(self, id: RequestId) -> Bool {
  any part in @parts { part.id == id }
}

// Any longer run of its positions has one that somebody asked for.
pub spec fn Dispatch.bridges_at_most(self, max_gap: Int) -> Bool {
  every gap: Range {
    if @range.contains(gap) and gap.size() > max_gap {
      any part in @parts { part.range.overlaps(gap) }
    }
  }
}

pub spec fn piece_in(part: Part, kind: Kind) -> Piece {
  Piece { id: part.id, kind, range: part.range }
}

pub spec fn Dispatch.first(self) -> Piece { piece_in(@parts[0], @kind) }

pub spec fn Dispatch.last(self) -> Piece { piece_in(@parts[@parts.size - 1], @kind) }

pub spec fn Batch.first(self) -> Piece { @pieces.items()[0] }

pub spec fn Batch.last(self) -> Piece { @pieces.items()[@pieces.size - 1] }

// Whether the piece lies beyond all of the batch's, on that side.
pub spec fn Batch.has_on(self, side: Side, piece: Piece) -> Bool {
  match side {
    :ahead => @last().lies_before(piece)
    :behind => piece.lies_before(@first())
  }
}

// Whether the limits let a piece join a dispatch of its own kind that covers this range.
pub spec fn could_join(piece: Piece, range: Range, limits: Limits) -> Bool {
  own = piece.range
  max(own.end, range.end) - min(own.start, range.start) <= limits.max_size and match piece.kind {
    :read => own.start <= range.end + limits.max_gap and range.start <= own.end + limits.max_gap
    :write => own.start == range.end or own.end == range.start
  }
}
