// Tracks the pieces of each large request, from its submission until the last of them has finished.
//
// The ledger and the deadlines only know whole requests, which gives each one place in the order.
// The sweep and the dispatches only know pieces. This is what connects the two.
import sorted { SortedMap }

import ./cutting { are_ascending }
import ./range { Position, Range }
import ./request { Piece, Request, RequestId, Stage, are_distinct, has_id }

// The waiting pieces go by their starts.
type Cut { whole: Request, waiting: SortedMap<Position, Range>, in_flight: Set<Range> = Set() }
  claim is_by_start(@waiting) and every range in @in_flight { @waiting.get(range.start) != range }

pub type Pieces { cuts: Map<RequestId, Cut> = Map() }
  claim every id, cut in @cuts { cut.whole.id == id and cut.has_any() }

pub fn Pieces.new() -> Pieces { Pieces {} }

pub fn Pieces.add(edit self, whole: Request, ranges: [Range]) {
  proved require ranges.size > 0 and are_ascending(ranges)
  claim @request_if_cut(whole.id) == whole and @has_waiting(whole.id)
  claim every id: RequestId {
    id == whole.id
      or (@request_if_cut(id) == (old self).request_if_cut(id)
        and @has_waiting(id) == (old self).has_waiting(id))
  }

  claim every piece: Piece {
    @stage_of(piece)
      == if piece.id != whole.id {
        (old self).stage_of(piece)
      } else if piece.kind == whole.kind and ranges.has(piece.range) {
        :waiting
      } else {
        none
      }
  }

  var waiting = SortedMap<Position, Range>.new()
  for at, range in ranges {
    invariant is_by_start(waiting)
    invariant every other: Range {
      (waiting.get(other.start) == other) == ranges[..at].has(other)
    }

    _ = waiting.put(range.start, range)
  }

  prove waiting.get(ranges[0].start) == ranges[0]
  @cuts[whole.id] = Cut { whole, waiting }
}

// Returns the range of the request with this id, if it's cut.
pub fn Pieces.range_if_cut(self, id: RequestId) -> Range? { @cuts.get(id)?.whole.range }

// Returns the pieces that a waiting request has yet to send.
pub fn Pieces.waiting_of(self, whole: Request) -> List<Piece> {
  proved require @whole_of(whole) == whole
  claim every piece: Piece {
    result.has(piece) == (@whole_of(piece) == whole and @waits_with_whole(piece))
  }

  cut = @cuts.get(whole.id) else return [whole]
  cut.waiting.values().map(range => Piece { ..whole, range })
}

pub fn Pieces.lowest_waiting_of(self, whole: Request) -> Piece {
  proved require @whole_of(whole) == whole and if @is_cut(whole.id) { @has_waiting(whole.id) }
  claim @whole_of(result) == whole and @waits_with_whole(result) and result.id == whole.id
  claim never panics

  cut = @cuts.get(whole.id) else return whole
  lowest = cut.waiting.first() else panic("a request only waits while one of its pieces does")
  Piece { ..whole, range: lowest.value }
}

// Ask the ledger about a request that isn't cut.
pub fn Pieces.is_in_flight(self, piece: Piece) -> Bool {
  proved require @is_cut(piece.id)
  claim result == (@stage_of(piece) == :in_flight)

  cut = @cuts[piece.id]
  cut.whole.kind == piece.kind and cut.in_flight.has(piece.range)
}

// Puts pieces in flight, and returns the requests that this leaves with none waiting.
pub fn Pieces.start(edit self, take pieces: List<Piece>) -> List<Request> {
  proved require are_distinct(pieces) and every piece in pieces { @waits_with_whole(piece) }
  claim @has_started(old pieces, result, old self)
  claim terminates
  claim never panics

  if @cuts.is_empty() { return pieces }

  var wholes = List<Request>()
  for at, piece in pieces {
    invariant @has_started(pieces[..at], wholes, old self)

    if @start_one(piece) is some(whole) { wholes.push(whole) }
  }

  wholes
}

fn Pieces.start_one(edit self, piece: Piece) -> Request? {
  proved require @waits_with_whole(piece)
  claim result == if @has_waiting(piece.id) { none } else { (old self).whole_of(piece) }
  claim every id: RequestId {
    @request_if_cut(id) == (old self).request_if_cut(id)
      and (id == piece.id or @has_waiting(id) == (old self).has_waiting(id))
  }

  claim every other: Piece {
    @stage_of(other)
      == if other == piece and @is_cut(piece.id) { :in_flight } else { (old self).stage_of(other) }
  }

  edit cut = @cuts.get(piece.id) else return piece
  _ = cut.waiting.remove(piece.range.start)
  cut.in_flight.add(piece.range)
  if cut.waiting.is_empty() { cut.whole } else { none }
}

// Forgets pieces that were in flight, and returns the requests that this leaves with none at all.
pub fn Pieces.finish(edit self, take pieces: List<Piece>) -> List<Request> {
  proved require are_distinct(pieces)
  proved require every piece in pieces {
    if @is_cut(piece.id) { @stage_of(piece) == :in_flight }
  }

  claim @has_finished(old pieces, result, old self)
  claim if (every piece in old pieces { not (old self).is_cut(piece.id) }) {
    result.size == (old pieces).size
  }

  claim terminates
  claim never panics

  if @cuts.is_empty() { return pieces }

  var wholes = List<Request>()
  for at, piece in pieces {
    invariant @has_finished(pieces[..at], wholes, old self)
    invariant if (every done in pieces[..at] { not (old self).is_cut(done.id) }) {
      wholes.size == at
    }

    if @finish_one(piece) is some(whole) { wholes.push(whole) }
  }

  wholes
}

fn Pieces.finish_one(edit self, piece: Piece) -> Request? {
  proved require if @is_cut(piece.id) { @stage_of(piece) == :in_flight }
  claim result == if @is_cut(piece.id) { none } else { (old self).whole_of(piece) }
  claim every id: RequestId {
    @has_waiting(id) == (old self).has_waiting(id)
      and (@request_if_cut(id) == (old self).request_if_cut(id)
        or (id == piece.id and not @is_cut(id)))
  }

  claim every other: Piece {
    @stage_of(other) == if other == piece { none } else { (old self).stage_of(other) }
  }

  edit cut = @cuts.get(piece.id) else return piece
  cut.in_flight.swap_remove(piece.range)
  if cut.has_any() { return none }

  whole = cut.whole
  @cuts.swap_remove(piece.id)
  whole
}

fn Cut.has_any(self) -> Bool { not (@waiting.is_empty() and @in_flight.is_empty()) }

spec fn is_by_start(ranges: SortedMap<Position, Range>) -> Bool {
  ranges.is_valid() and every entry in ranges.entries() { entry.key == entry.value.start }
}

// The claims above are written in these terms.

// The request is large, and has a piece that hasn't finished.
pub spec fn Pieces.is_cut(self, id: RequestId) -> Bool { @cuts.has(id) }

pub spec fn Pieces.request_if_cut(self, id: RequestId) -> Request? { @cuts.get(id)?.whole }

// The request that a piece belongs to, which is the piece itself unless that's cut.
pub spec fn Pieces.whole_of(self, piece: Piece) -> Request { @request_if_cut(piece.id) else piece }

// This is none unless it's an unfinished piece of a request that's cut.
pub spec fn Pieces.stage_of(self, piece: Piece) -> Stage? {
  cut = try @cuts.get(piece.id)
  if piece.kind != cut.whole.kind { return none }
  if cut.waiting.get(piece.range.start) == piece.range { return :waiting }
  if cut.in_flight.has(piece.range) { :in_flight } else { none }
}

// The piece is waiting if its whole is. That's always so of a request that isn't cut.
pub spec fn Pieces.waits_with_whole(self, piece: Piece) -> Bool {
  not @is_cut(piece.id) or @stage_of(piece) == :waiting
}

pub spec fn Pieces.has_waiting(self, id: RequestId) -> Bool {
  @cuts.get(id) is some(cut) and not cut.waiting.is_empty()
}

// Replaces each request that's cut with its waiting pieces.
pub spec fn Pieces.in_place_of(self, wholes: [Request]) -> [Piece] {
  claim every piece: Piece {
    if wholes.has(@whole_of(piece)) and @waits_with_whole(piece) { result.has(piece) }
  }

  claim every piece in result { has_id(wholes, piece.id) }
  claim if (every whole in wholes { not @is_cut(whole.id) }) { result.size == wholes.size }

  last = wholes.last() else return []
  earlier = @in_place_of(wholes[..wholes.size - 1])
  cut = @cuts.get(last.id) else return earlier + [last]
  earlier + cut.waiting.entries().map(entry => Piece { ..last, range: entry.value })
}

pub spec fn Pieces.has_started(self, pieces: [Piece], wholes: [Request], before: Pieces) -> Bool {
  are_distinct(wholes)
    and (every id: RequestId {
      @request_if_cut(id) == before.request_if_cut(id)
        and (has_id(pieces, id) or @has_waiting(id) == before.has_waiting(id))
    })
    and (every piece: Piece {
      @stage_of(piece)
        == if pieces.has(piece) and @is_cut(piece.id) { :in_flight } else { before.stage_of(piece) }
    })
    and (every piece in pieces { @has_waiting(piece.id) or wholes.has(before.whole_of(piece)) })
    and every whole in wholes {
      not @has_waiting(whole.id) and any piece in pieces { before.whole_of(piece) == whole }
    }
}

pub spec fn Pieces.has_finished(self, pieces: [Piece], wholes: [Request], before: Pieces) -> Bool {
  are_distinct(wholes)
    and (every id: RequestId {
      @has_waiting(id) == before.has_waiting(id)
        and (@request_if_cut(id) == before.request_if_cut(id)
          or (has_id(pieces, id) and not @is_cut(id)))
    })
    and (every piece: Piece {
      @stage_of(piece) == if pieces.has(piece) { none } else { before.stage_of(piece) }
    })
    and (every piece in pieces { @is_cut(piece.id) or wholes.has(before.whole_of(piece)) })
    and every whole in wholes {
      not @is_cut(whole.id) and any piece in pieces { before.whole_of(piece) == whole }
    }
}

pub proof fn has_a_piece(pieces: Pieces, id: RequestId) {
  claim if pieces.is_cut(id) {
    any piece: Piece {
      piece.id == id
        and pieces.stage_of(piece) == if pieces.has_waiting(id) { :waiting } else { :in_flight }
    }
  }

  if pieces.cuts.get(id) is some(cut) {
    if cut.waiting.first() is some(entry) {
      prove pieces.stage_of(Piece { ..cut.whole, range: entry.value }) == :waiting
    } else {
      prove every range in cut.in_flight {
        pieces.stage_of(Piece { ..cut.whole, range }) == :in_flight
      }
    }
  }
}
