// Tracks the pieces of each large request, from its submission until the last of them has finished.
//
// The ledger and the deadlines only know whole requests, which gives each one place in the order.
// The sweep and the dispatches only know pieces. A piece is a Request with its whole's id and kind
// and a range of its own, and a request that isn't cut is its own only piece.
import sorted { SortedMap }

import ./range { Position, Range }
import ./request { Request, RequestId }

// The waiting pieces go by their starts.
type Cut { whole: Request, waiting: SortedMap<Position, Range>, in_flight: Set<Range> = Set() }

pub type Pieces { cuts: Map<RequestId, Cut> = Map() }

pub fn Pieces.new() -> Pieces { Pieces {} }

pub fn Pieces.add(edit self, whole: Request, ranges: [Range]) {
  var waiting = SortedMap<Position, Range>.new()
  for range in ranges { _ = waiting.put(range.start, range) }
  @cuts[whole.id] = Cut { whole, waiting }
}

// Returns the range of the request with this id, if it's cut.
pub fn Pieces.whole_range(self, id: RequestId) -> Range? { @cuts.get(id)?.whole.range }

// Returns the pieces that a waiting request has yet to send.
pub fn Pieces.waiting_of(self, whole: Request) -> List<Request> {
  cut = @cuts.get(whole.id) else return [whole]
  cut.waiting.values().map(range => Request { ..whole, range })
}

pub fn Pieces.lowest_waiting_of(self, whole: Request) -> Request {
  cut = @cuts.get(whole.id) else return whole
  lowest = cut.waiting.first() else panic("a request only waits while one of its pieces does")
  Request { ..whole, range: lowest.value }
}

// Returns none unless the piece's request is cut.
pub fn Pieces.is_in_flight(self, piece: Request) -> Bool? {
  cut = try @cuts.get(piece.id)
  cut.whole.kind == piece.kind and cut.in_flight.has(piece.range)
}

// Puts pieces in flight, and returns the requests that this leaves with none waiting.
pub fn Pieces.start(edit self, take pieces: List<Request>) -> List<Request> {
  if @cuts.is_empty() { return pieces }

  var wholes = List<Request>()
  for piece in pieces {
    if edit @cuts.get(piece.id) is some(cut) {
      _ = cut.waiting.remove(piece.range.start)
      cut.in_flight.add(piece.range)
      if cut.waiting.is_empty() { wholes.push(cut.whole) }
    } else {
      wholes.push(piece)
    }
  }

  wholes
}

// Forgets pieces that were in flight, and returns the requests that this leaves with none at all.
pub fn Pieces.finish(edit self, take pieces: List<Request>) -> List<Request> {
  if @cuts.is_empty() { return pieces }

  var wholes = List<Request>()
  for piece in pieces {
    if edit @cuts.get(piece.id) is some(cut) {
      cut.in_flight.swap_remove(piece.range)
      if cut.waiting.is_empty() and cut.in_flight.is_empty() {
        wholes.push(cut.whole)
        @cuts.swap_remove(piece.id)
      }
    } else {
      wholes.push(piece)
    }
  }

  wholes
}
