// The terms that the queue's claims are written in. None of this runs.
part of sweepqueue

pub type Stage = request.Stage
pub type Marks = sweep.Marks

// This is none before a request is submitted, and after it has finished. A large request is waiting
// until its last piece goes.
pub spec fn Queue.stage_of(self, r: Request) -> Stage? { @schedule.stage_of(r) }

// The same for a piece, which has its request's id and kind. An ordinary request is its own only
// piece.
pub spec fn Queue.piece_stage_of(self, piece: Piece) -> Stage? { @schedule.piece_stage_of(piece) }

// The request that an unfinished piece belongs to.
pub spec fn Queue.whole_of(self, piece: Piece) -> Request { @schedule.pieces.whole_of(piece) }

// The request has the next id, is the newest, and is waiting with its pieces and its expiry time.
// The others are as they were.
pub spec fn Queue.has_added(self, added: Request, expires: MonotonicTime, before: Queue) -> Bool {
  @size() == before.size() + 1
    and added.id == before.next_id()
    and @next_id() > added.id
    and (every r: Request {
      (if before.stage_of(r) is not none { r.id < added.id })
        and @stage_of(r) == if r == added { :waiting } else { before.stage_of(r) }
    })
    and @has_new_pieces(added, before)
    and @expires_by(added, expires)
    and @keeps_deadlines_of(before)
    and @sweeps_owed() == before.sweeps_owed()
}

// Exactly this request's pieces have been added, and they're waiting.
pub spec fn Queue.has_new_pieces(self, whole: Request, before: Queue) -> Bool {
  every piece: Piece {
    is_own = if whole.range.size() <= @limits.max_size {
      piece.range == whole.range
    } else {
      is_piece_of(piece.range, whole.range, @limits.max_size)
    }

    @piece_stage_of(piece)
      == if piece.id == whole.id and piece.kind == whole.kind and is_own {
        :waiting
      } else {
        before.piece_stage_of(piece)
      }
  }
}

// The requests that haven't finished, in no particular order.
pub spec fn Queue.requests(self) -> [Request] {
  claim result.size == @size()
  claim every r: Request { result.has(r) == (@stage_of(r) is not none) }

  @schedule.ledger.requests()
}

// The same, with each large request replaced by those of its pieces that are waiting.
pub spec fn Queue.backlog(self) -> [Piece] {
  claim every piece: Piece {
    if @piece_stage_of(piece) == :waiting { result.has(piece) }
  }

  claim every piece in result { piece.id < @next_id() }
  claim if (every r in @requests() { r.range.size() <= @limits.max_size }) {
    result.size == @size()
  }

  proof pieces_make_up_requests(self)

  @schedule.pieces.in_place_of(@requests())
}

// The request is waiting, and has nothing left to follow.
pub spec fn Queue.is_free(self, r: Request) -> Bool {
  claim result == (@schedule.ledger.state_of(r) == :ready)

  @stage_of(r) == :waiting
    and every other: Request { not (@stage_of(other) is not none and r.must_follow(other)) }
}

// The piece is waiting, and its request has nothing left to follow.
pub spec fn Queue.is_free_piece(self, piece: Piece) -> Bool {
  claim result == @schedule.sweep.has(piece)

  @piece_stage_of(piece) == :waiting and @is_free(@whole_of(piece))
}

pub spec fn Queue.is_left_by(self, dispatch: Dispatch, piece: Piece) -> Bool {
  piece.kind == dispatch.kind and @is_free_piece(piece)
}

pub spec fn Queue.is_busy(self) -> Bool {
  any r: Request { @stage_of(r) == :in_flight }
}

// Something that the request must follow, directly or through others, is in flight.
pub spec fn Queue.waits_for_store(self, r: Request) -> Bool { @schedule.ledger.waits_for_store(r) }

// The id that the next request will get.
pub spec fn Queue.next_id(self) -> RequestId { @schedule.ledger.next_id }

// How many more dispatches have to follow the sweep before the next jump.
pub spec fn Queue.sweeps_owed(self) -> Int { @sweep_owed }

// How far the sweep has got among the reads and among the writes, which settles what it has passed.
pub spec fn Queue.sweep_place(self) -> Marks { @schedule.sweep.marks }

// If this piece were free, it would wait for the next sweep, unless it joined or was jumped to.
pub spec fn Queue.has_passed(self, piece: Piece) -> Bool { @schedule.sweep.has_passed(piece) }

// The sweep has passed the dispatch's last part, and for the other kind, just the piece that the
// dispatch was built around. Unless it started afresh, what it had passed before stays passed.
pub spec fn Queue.has_swept(
  self,
  dispatch: Dispatch,
  seed: Piece,
  is_afresh: Bool,
  before: Queue,
) -> Bool {
  @schedule.sweep.has_swept(seed, dispatch.last(), is_afresh, before.schedule.sweep)
}

// Of the pieces that are free, the sweep comes to none sooner than this one.
pub spec fn Queue.sweeps_to(self, piece: Piece) -> Bool {
  @schedule.sweep.comes_first(piece, @reads_first)
}

// The request is waiting, and a call of `dispatch` at this time would treat it as expired.
pub spec fn Queue.expires_by(self, r: Request, time: MonotonicTime) -> Bool {
  @stage_of(r) == :waiting and @schedule.deadlines.expires_by(r.id, time)
}

// The request is waiting, and the queue will jump for it before it jumps for any whose id is
// `later` or above.
pub spec fn Queue.is_overdue(self, r: Request, later: RequestId) -> Bool {
  @stage_of(r) == :waiting and @schedule.deadlines.outranks(r.id, later)
}

// The request counts as expired by this time, or one that does must follow it, directly or through
// others that are waiting in this queue.
pub spec fn Queue.is_hurried_by(self, r: Request, time: MonotonicTime) -> Bool {
  decreases Int.max_value() - Int(r.id)

  @expires_by(r, time) or any follower: Request {
    @stage_of(follower) == :waiting and follower.must_follow(r) and @is_hurried_by(follower, time)
  }
}

// No sweep is owed, and the piece's request is hurried.
pub spec fn Queue.may_jump_to(self, piece: Piece, time: MonotonicTime) -> Bool {
  @sweeps_owed() == 0 and @is_hurried_by(@whole_of(piece), time)
}

// Whatever `expires_by` and `is_overdue` said of a request before, they say while it's waiting.
pub spec fn Queue.keeps_deadlines_of(self, before: Queue) -> Bool {
  @sweep_after_jump == before.sweep_after_jump and every r: Request {
    if @stage_of(r) == :waiting {
      (every time: MonotonicTime {
        if before.expires_by(r, time) { @expires_by(r, time) }
      })
        and every later: RequestId {
          if before.is_overdue(r, later) { @is_overdue(r, later) }
        }
    }
  }
}
