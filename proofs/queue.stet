// Lemmas that follow a waiting request's blockers or followers to the end of their chain.
part of sweepqueue

spec fn Queue.can_jump_before(self, later: RequestId) -> Bool {
  any r: Request {
    @is_free(r) and @schedule.deadlines.is_urgent(r.id) and @is_overdue(r, later)
  }
}

// Following an overdue request's blockers leads to one that's urgent, if not to the store.
proof fn ends_in_urgent(queue: Queue, r: Request, later: RequestId) {
  require queue.is_overdue(r, later) and not queue.waits_for_store(r)
  decreases Int(r.id) - Int.min_value()
  claim queue.can_jump_before(later)

  prove queue.schedule.deadlines.passes_on(r.id, queue.schedule.ledger)

  if queue.schedule.ledger.state_of(r) is some(:blocked(blocker)) {
    id = queue.schedule.deadlines.shortcut_of(r.id) else blocker
    prove queue.schedule.ledger.waits_behind(r.id, id)
    if queue.schedule.ledger.request_at(id) is some(other) {
      holds_up_its_chain(queue, r, other)
      ends_in_urgent(queue, other, later)
    }
  }
}

// If a request is in flight or waits for the store, then all that's blocked behind it waits too.
proof fn holds_up_its_chain(queue: Queue, r: Request, other: Request) {
  require queue.stage_of(r) is not none and queue.stage_of(other) is not none
  require queue.schedule.ledger.waits_behind(r.id, other.id)
  decreases Int(r.id) - Int.min_value()
  claim if queue.stage_of(other) == :in_flight or queue.waits_for_store(other) {
    queue.waits_for_store(r)
  }

  if queue.schedule.ledger.blocker_of(r.id) is some(id)
      and queue.schedule.ledger.request_at(id) is some(blocker) {
    prove r.must_follow(blocker) and queue.stage_of(blocker) is not none
    if id != other.id { holds_up_its_chain(queue, blocker, other) }
  }
}

// A request that's hurried hurries all that it's blocked behind.
proof fn hurries_its_chain(queue: Queue, r: Request, other: Request, now: MonotonicTime) {
  require queue.stage_of(r) is not none and queue.stage_of(other) is not none
  require queue.schedule.ledger.waits_behind(r.id, other.id) and queue.is_hurried_by(r, now)
  decreases Int(r.id) - Int.min_value()
  claim queue.is_hurried_by(other, now)

  if queue.schedule.ledger.blocker_of(r.id) is some(id)
      and queue.schedule.ledger.request_at(id) is some(blocker) {
    prove queue.is_hurried_by(blocker, now)
    if id != other.id { hurries_its_chain(queue, blocker, other, now) }
  }
}

// Following the ranks that were lent leads back to a request that has expired.
proof fn ends_in_expired(queue: Queue, found: Deadlines, r: Request, now: MonotonicTime) {
  require found.hurries_only_expired(now, queue.schedule.deadlines, queue.schedule.ledger)
  require queue.stage_of(r) == :waiting and found.is_hurried(r.id)
  decreases Int.max_value() - Int(r.id)
  claim queue.is_hurried_by(r, now)

  prove every id: RequestId {
    if queue.schedule.ledger.waits_behind(id, r.id) and found.is_hurried(id) {
      queue.is_hurried_by(r, now)
    }
  } by {
    if queue.schedule.ledger.request_at(id) is some(follower) {
      ends_in_expired(queue, found, follower, now)
      hurries_its_chain(queue, follower, r, now)
    }
  }
}

// If nothing is ready, then following any request's blockers leads to one that's in flight.
proof fn ends_in_flight(queue: Queue, r: Request) {
  require queue.stage_of(r) is not none
  require every other: Request { queue.schedule.ledger.state_of(other) != :ready }
  decreases Int(r.id) - Int.min_value()
  claim queue.is_busy()

  prove every other: Request {
    if queue.stage_of(other) is not none and other.id < r.id { queue.is_busy() }
  } by {
    ends_in_flight(queue, other)
  }
}

// A request only comes to wait for the store when an earlier one is dispatched.
pub proof fn only_earlier_dispatches_hold(before: Queue, after: Queue, r: Request) {
  require every other: Request {
    if other.id < r.id {
      after.stage_of(other) is none or after.stage_of(other) == before.stage_of(other)
    }
  }

  decreases Int(r.id) - Int.min_value()
  claim if after.waits_for_store(r) { before.waits_for_store(r) }

  prove every other: Request {
    if other.id < r.id and after.waits_for_store(other) { before.waits_for_store(other) }
  } by {
    only_earlier_dispatches_hold(before, after, other)
  }
}

// A request is waiting while any of its pieces is, and unfinished while any of them is. One that
// fits is its own only piece.
pub proof fn pieces_make_up_requests(queue: Queue) {
  claim every piece: Piece {
    if queue.piece_stage_of(piece) is some(stage) {
      whole = queue.whole_of(piece)
      whole.id == piece.id
        and whole.kind == piece.kind
        and (queue.stage_of(whole) == :waiting or queue.stage_of(whole) == stage)
    }
  }

  claim every r: Request {
    if queue.stage_of(r) is some(stage) {
      any piece: Piece {
        queue.whole_of(piece) == r and queue.piece_stage_of(piece) == stage
      }
    }
  } by {
    has_a_piece(queue.schedule.pieces, r.id)
  }

  claim every r: Request {
    if queue.stage_of(r) is not none and r.range.size() <= queue.limits.max_size {
      queue.whole_of(r) == r and queue.piece_stage_of(r) == queue.stage_of(r)
    }
  }
}

// Each piece that's ready fits in a dispatch, and no two of one request's fit in the same one.
proof fn ready_pieces_fit(queue: Queue) {
  claim every piece: Piece {
    if queue.schedule.sweep.has(piece) {
      piece.range.size() <= queue.limits.max_size
        and queue.whole_of(piece).range.contains(piece.range)
    }
  } by {
    if queue.schedule.pieces.request_if_cut(piece.id) is some(whole) {
      pieces_go_apart(whole.range, queue.limits.max_size)
    }
  }

  claim every a: Piece {
    every b: Piece {
      if queue.schedule.sweep.has(a) and queue.schedule.sweep.has(b) and a.id == b.id and a != b {
        a.range.span(b.range).size() > queue.limits.max_size
      }
    }
  }
}

proof fn pieces_are_not_wholes(queue: Queue, piece: Piece) {
  claim if queue.schedule.pieces.stage_of(piece) is not none { queue.stage_of(piece) is none }
}

// The sweep comes to its seed before any other free piece, and stops short of each that it leaves.
pub proof fn sweeps_in_order(
  before: Queue,
  after: Queue,
  dispatch: Dispatch,
  seed: Piece,
  piece: Piece,
) {
  require dispatch.carries(seed) and before.sweeps_to(seed) and before.is_free_piece(piece)
  require after.has_swept(dispatch, seed, before.has_passed(seed), before)
  require not (before.reads_first and piece.kind == :write and dispatch.kind == :read)
  require before.is_free_piece(seed) and before.is_free_piece(dispatch.last())
  require dispatch.carries(piece) or after.is_free_piece(piece)
  require not dispatch.is_retry and dispatch.range.size() <= after.limits.max_size
  require every other: Piece {
    not (after.is_left_by(dispatch, other)
      and other.lies_between(dispatch.first(), dispatch.last()))
  }

  require if after.is_left_by(dispatch, piece) and could_join(piece, dispatch.range, after.limits) {
    any nearer: Piece {
      after.is_left_by(dispatch, nearer)
        and nearer.lies_between(piece, dispatch.first())
        and not could_join(nearer, dispatch.range, after.limits)
    }
  }

  claim if not before.has_passed(piece) { not before.has_passed(seed) }
  claim if not before.has_passed(piece) or before.has_passed(seed) {
    dispatch.carries(piece) or not after.has_passed(piece)
  }

  if not dispatch.carries(piece) and (not before.has_passed(piece) or before.has_passed(seed)) {
    // The sweep came to the seed first, so the piece lies beyond it.
    prove seed.lies_before(piece)
    free_pieces_differ(before, piece, seed)
    if piece.kind == dispatch.kind {
      prove not seed.lies_before(dispatch.first())

      // The dispatch skips none of its kind, so the piece lies beyond all of it.
      prove dispatch.last().lies_before(piece)
      free_pieces_differ(before, piece, dispatch.last())

      // A read of the last part's range would have joined, since any nearer one has that range too.
      if piece.range == dispatch.last().range {
        prove every nearer: Piece {
          if after.is_left_by(dispatch, nearer) and nearer.lies_between(piece, dispatch.first()) {
            nearer.range == piece.range
          }
        }
      }
    }
  }
}

// Two free pieces only have the same range if they're reads.
proof fn free_pieces_differ(queue: Queue, a: Piece, b: Piece) {
  require queue.is_free_piece(a) and queue.is_free_piece(b)
  claim a == b or a.range != b.range or (a.kind == :read and b.kind == :read)

  ready_pieces_fit(queue)
}
