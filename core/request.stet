// Requests, and the rule for which of them have to keep their order.
import ./range { Range }

pub type Kind = read | write

// A queue numbers its requests from 0, in the order that they're submitted.
pub type RequestId = distinct Int

pub data Request { id: RequestId, kind: Kind, range: Range }

// What the sweep and the dispatches deal in. A piece has its request's id and kind, and a range of
// its own, and a request that isn't cut is its own only piece. It's the same type underneath, since
// callers get a dispatch's pieces as Requests.
pub type Piece = Request

pub type Stage = waiting | in_flight

// Whether this request has to wait until the other has finished.
pub fn Request.must_follow(self, other: Request) -> Bool {
  // The queue's claims call this too, so a slip here would otherwise change both.
  claim result
    == (other.id < @id
      and not (@kind == :read and other.kind == :read)
      and any position: Int { @range.has(position) and other.range.has(position) })

  other.id < @id and @range.overlaps(other.range) and (@kind == :write or other.kind == :write)
}

pub spec fn has_id(requests: [Request], id: RequestId) -> Bool {
  any request in requests { request.id == id }
}

// No two have the same id.
pub spec fn are_distinct(requests: [Request]) -> Bool {
  every i, request in requests {
    every j in 0..i { requests[j].id != request.id }
  }
}

// The order of position, which is by start, then by end, and then by age.
pub spec fn Request.lies_before(self, other: Request) -> Bool {
  (@range.start, @range.end, @id) < (other.range.start, other.range.end, other.id)
}

pub spec fn Request.lies_between(self, one: Request, other: Request) -> Bool {
  (one.lies_before(self) and @lies_before(other)) or (other.lies_before(self) and @lies_before(one))
}

pub spec fn are_in_order(requests: [Request]) -> Bool {
  every i, request in requests {
    every j in 0..i { requests[j].lies_before(request) }
  }
}
