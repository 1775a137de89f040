// What's proved about the package as its users call it.
import ./sweepqueue {
  Collector, Count, Dispatch, Kind, Piece, PrefixReadReply, Queue, ReadReply, Range, Request,
  RequestId, Unit, WholeReply, only_earlier_dispatches_hold, pieces_make_up_requests,
  sweeps_in_order,
}

pub type Call =
  | submit(Kind, Range, MonotonicTime)
  | submit_large(Kind, Range, MonotonicTime)
  | dispatch(MonotonicTime)
  | finish(Dispatch)

// A busy neighborhood can't keep an expired request waiting.
//
// Submit a request to any queue, make any calls, and then ask for a dispatch when the request has
// expired. Whatever calls come next, it only goes on waiting for a number of turns that's set by
// the queue's size at that moment, with each large request counted as its waiting pieces. A turn is
// a call of `dispatch` at which the request isn't waiting for the store to finish something. A
// large request waits until its last piece goes.
pub fn wait_is_bounded(
  edit queue: Queue,
  is_large: Bool,
  kind: Kind,
  range: Range,
  expires: MonotonicTime,
  before: [Call],
  now: MonotonicTime,
  after: [Call],
) -> ProofOnly<Bool> {
  require expires <= now
  claim if range.size() <= queue.limits.max_size { succeeds }
  claim if succeeds { result }

  var collector = Collector<u8>()
  id = if is_large {
    queue.submit_large(kind, range, expires, edit collector)
  } else {
    queue.submit(kind, range, expires)
  }

  request = Request { id, kind, range }
  for call in before {
    invariant request.id < queue.next_id()
    invariant if queue.stage_of(request) == :waiting { queue.expires_by(request, now) }

    make(edit queue, call)
  }

  _ = queue.dispatch(now)
  spec backlog = queue.backlog()
  spec limit = (queue.sweep_after_jump + 1) * backlog.size
  spec later = queue.next_id()

  spec var turns = 0
  for call in after {
    invariant request.id < later and is_backlog(backlog, later, queue)
    invariant if queue.stage_of(request) == :waiting {
      queue.is_overdue(request, later) and turns + turns_left(queue, request, backlog) <= limit
    }

    spec turns += Int(is_turn(queue, request, call))
    spec previous = queue
    make(edit queue, call)
    prove if queue.stage_of(request) == :waiting {
      turns_left(queue, request, backlog) + Int(is_turn(previous, request, call))
        <= turns_left(previous, request, backlog)
    } by {
      comes_closer(previous, queue, call, request, backlog, later)
    }
  }

  proof pieces_make_up_requests(queue)
  proof_only(queue.stage_of(request) != :waiting or turns < limit)
}

fn make(edit queue: Queue, call: Call) {
  claim is_step(old queue, queue, call)

  match call {
    :submit(kind, range, expires) => _ = queue.submit(kind, range, expires) catch _ { return }
    :submit_large(kind, range, expires) => {
      var collector = Collector<u8>()
      _ = queue.submit_large(kind, range, expires, edit collector) catch _ { return }
    }
    :dispatch(now) => if queue.dispatch(now) is some(sent) {
      prove every part in sent.parts { sends_piece_of(part.id, old queue, queue) } by {
        prove sent.carries(Piece { id: part.id, kind: sent.kind, range: part.range })
      }
    }
    :finish(dispatch) => queue.finish(dispatch) catch _ {}
  }
}

// What the claims of the queue's calls have in common, and add up to.
spec fn is_step(before: Queue, after: Queue, call: Call) -> Bool {
  after.keeps_deadlines_of(before)
    and before.next_id() <= after.next_id()
    and (every r: Request {
      if r.id < before.next_id() and after.stage_of(r) != before.stage_of(r) {
        after.stage_of(r) is none
          or (before.stage_of(r) == :waiting
            and after.stage_of(r) == :in_flight
            and sends_piece_of(r.id, before, after))
      }
    })
    and (every piece: Piece {
      if piece.id < before.next_id() and after.piece_stage_of(piece) == :waiting {
        before.piece_stage_of(piece) == :waiting
      }
    })
    and if call is :dispatch(_) {
      every r: Request {
        every later: RequestId {
          if before.is_overdue(r, later) and not before.waits_for_store(r) {
            after.sweeps_owed() < before.sweeps_owed() or serves_before(later, before, after)
          }
        }
      }
    } else {
      after.sweeps_owed() == before.sweeps_owed()
    }
}

spec fn serves_before(later: RequestId, before: Queue, after: Queue) -> Bool {
  any piece: Piece {
    piece.id < later
      and before.piece_stage_of(piece) == :waiting
      and after.piece_stage_of(piece) != :waiting
  }
}

spec fn sends_piece_of(id: RequestId, before: Queue, after: Queue) -> Bool {
  any piece: Piece {
    piece.id == id
      and before.piece_stage_of(piece) == :waiting
      and after.piece_stage_of(piece) != :waiting
  }
}

proof fn comes_closer(
  before: Queue,
  after: Queue,
  call: Call,
  request: Request,
  backlog: [Piece],
  later: RequestId,
) {
  require is_step(before, after, call) and is_backlog(backlog, later, before)
  require request.id < later and before.is_overdue(request, later)
  claim turns_left(after, request, backlog) + Int(is_turn(before, request, call))
    <= turns_left(before, request, backlog)

  fewer_wait(before, after, backlog)
  if not serves_before(later, before, after) {
    only_earlier_dispatches_hold(before, after, request)
  }
}

proof fn fewer_wait(before: Queue, after: Queue, backlog: [Piece]) {
  require every piece in backlog {
    if after.piece_stage_of(piece) == :waiting { before.piece_stage_of(piece) == :waiting }
  }

  claim count_waiting(after, backlog) <= count_waiting(before, backlog)
  claim every piece in backlog {
    if before.piece_stage_of(piece) == :waiting and after.piece_stage_of(piece) != :waiting {
      count_waiting(after, backlog) < count_waiting(before, backlog)
    }
  }

  if backlog.size > 0 { fewer_wait(before, after, backlog[..backlog.size - 1]) }
}

spec fn is_turn(queue: Queue, request: Request, call: Call) -> Bool {
  call is :dispatch(_) and not queue.waits_for_store(request)
}

// The list has every waiting piece that came before the id `later`, and never will have another.
spec fn is_backlog(backlog: [Piece], later: RequestId, queue: Queue) -> Bool {
  later <= queue.next_id()
    and (every piece in backlog { piece.id < later })
    and every piece: Piece {
      if piece.id < later and queue.piece_stage_of(piece) == :waiting { backlog.has(piece) }
    }
}

// At worst, each piece of the backlog takes a jump, and each jump has to wait for its sweeps.
spec fn turns_left(queue: Queue, request: Request, backlog: [Piece]) -> Int {
  (queue.sweep_after_jump + 1) * (count_waiting(queue, backlog) - 1)
    + sweeps_left(queue, request)
    + 1
}

// While the request waits for the store, a jump for another may make it owe all its sweeps again.
spec fn sweeps_left(queue: Queue, request: Request) -> Int {
  claim 0 <= result <= queue.sweep_after_jump

  if queue.waits_for_store(request) { queue.sweep_after_jump } else { queue.sweeps_owed() }
}

spec fn count_waiting(queue: Queue, backlog: [Piece]) -> Int {
  backlog.count(piece => queue.piece_stage_of(piece) == :waiting)
}

// A sweep neither goes back nor skips.
//
// Take a dispatch that isn't a jump, and any piece that was free, unless it's a write that has to
// let reads go first. If that piece was ahead of the sweep, the dispatch is for something ahead
// too, and brings back nothing that was passed. If it was ahead, or the sweep begins again, it
// either goes in the dispatch or is left ahead.
pub fn sweep_moves_on(edit queue: Queue, now: MonotonicTime, piece: Piece) -> ProofOnly<Bool> {
  claim result

  spec before = queue
  dispatch = queue.dispatch(now) else return proof_only(true)
  spec may_be_jump = any seed: Piece { dispatch.carries(seed) and before.may_jump_to(seed, now) }
  spec gives_way = before.reads_first and piece.kind == :write and dispatch.kind == :read
  spec has_turn = before.is_free_piece(piece) and not may_be_jump and not gives_way
  spec moves_on = any seed: Piece {
    dispatch.carries(seed) and has_moved_on(before, queue, dispatch, seed, piece)
  }

  prove every seed: Piece {
    if has_turn
        and dispatch.carries(seed)
        and before.sweeps_to(seed)
        and queue.has_swept(dispatch, seed, before.has_passed(seed), before) {
      has_moved_on(before, queue, dispatch, seed, piece)
    }
  } by {
    sweeps_in_order(before, queue, dispatch, seed, piece)
  }

  proof_only(if has_turn { moves_on })
}

spec fn has_moved_on(
  before: Queue,
  after: Queue,
  dispatch: Dispatch,
  seed: Piece,
  piece: Piece,
) -> Bool {
  (if not before.has_passed(piece) {
    not before.has_passed(seed) and every other: Piece {
      if before.has_passed(other) { after.has_passed(other) }
    }
  })
    and if not before.has_passed(piece) or before.has_passed(seed) {
      dispatch.carries(piece) or not after.has_passed(piece)
    }
}

// The queue never jumps to a request that has nothing to do with an expired one.
//
// If a request doesn't count as expired and no later one in the queue overlaps it, then it isn't
// one that the claim on `dispatch` lets a jump go to, whatever else has expired.
pub proof fn bystanders_are_not_jumped_to(queue: Queue, piece: Piece, now: MonotonicTime) {
  spec whole = queue.whole_of(piece)

  require not queue.expires_by(whole, now)
  require every later in queue.requests() {
    if later.id > whole.id { not later.range.overlaps(whole.range) }
  }

  claim not queue.may_jump_to(piece, now)
}

// Nobody fails for a bad spot that isn't their own, and nobody with one of their own is done.
//
// The store's bad positions can lie anywhere. All that it promises is that none is among those that
// succeeded, and that it only falls short if the dispatch has one.
pub proof fn only_own_bad_spots_count(dispatch: Dispatch, bad: [Int], count: Count) {
  require not dispatch.has_pieces() and is_honest(dispatch.range, bad, count)
  claim every reply in dispatch.divide_prefix(count) {
    (if reply.outcome is :done { not is_bad(reply.range, bad) })
      and if reply.outcome is :failed(_) { is_bad(reply.range, bad) }
  }

  tells_bad_from_good(dispatch, bad, count)
}

pub proof fn only_own_bad_spots_count_for_reads(
  dispatch: Dispatch,
  bad: [Int],
  data: [u8],
  unit: Unit,
) {
  require not dispatch.has_pieces()
  require dispatch.kind == :read and is_honest(dispatch.range, bad, data.size / unit)
  claim if dispatch.scatter_prefix(data, unit) returns replies {
    every reply in replies {
      (if reply.outcome is :done(_) { not is_bad(reply.range, bad) })
        and if reply.outcome is :failed(_) { is_bad(reply.range, bad) }
    }
  }

  tells_bad_from_good(dispatch, bad, data.size / unit)
}

proof fn tells_bad_from_good(dispatch: Dispatch, bad: [Int], count: Int) {
  require count >= 0 and is_honest(dispatch.range, bad, count)
  claim every part in dispatch.parts {
    if dispatch.spares(part, count) { not is_bad(part.range, bad) }
  }

  claim every part in dispatch.parts {
    every rest: Range {
      if dispatch.blames(part, count, rest) { is_bad(part.range, bad) }
    }
  } by {
    prove if dispatch.blames(part, count, rest) {
      rest.has(rest.start) and dispatch.has_in_rest(rest.start, count)
    }
  }

  prove every position in bad {
    dispatch.range.has(position) == dispatch.has_in_rest(position, count)
  }
}

spec fn is_honest(job: Range, bad: [Int], count: Int) -> Bool {
  (every position in bad { not (job.start <= position < job.start + count) })
    and (count == job.size() or is_bad(job, bad))
}

spec fn is_bad(range: Range, bad: [Int]) -> Bool {
  any position in bad { range.has(position) }
}

// A retry neither lets anything overtake its request, nor leaves anything stuck.
//
// It only serves a request that's in flight, and `dispatch` sends nothing that must follow one of
// those. Trying to finish it changes nothing, and the original dispatch can still be finished.
pub fn retries_keep_their_place(
  edit queue: Queue,
  now: MonotonicTime,
  count: Count,
) -> ProofOnly<Bool> {
  claim succeeds and result

  dispatch = queue.dispatch(now) else return proof_only(true)
  if dispatch.has_pieces() { return proof_only(true) }

  replies = dispatch.divide_prefix(count) catch _ {
    return proof_only(count > dispatch.range.size())
  }

  // With no pieces, each part is a whole request that fits, and so is its own only piece.
  prove every r: Request {
    if dispatch.carries(r) {
      r.range.size() <= queue.limits.max_size and queue.stage_of(r) == :in_flight
    }
  } by {
    pieces_make_up_requests(queue)
  }

  spec sent = queue
  for reply in replies {
    invariant identical(queue, sent)

    :retry(job) = reply.outcome else continue
    queue.finish(job) catch _ { continue }
    return proof_only(false)
  }

  spec are_held = identical(queue, sent) and every reply in replies {
    every r: Request {
      if reply.outcome is :retry(job) and job.carries(r) { queue.stage_of(r) == :in_flight }
    }
  }

  queue.finish(dispatch)

  // So finishing those pieces has finished the requests.
  prove every r: Request {
    if dispatch.carries(r) { queue.stage_of(r) is none }
  } by {
    pieces_make_up_requests(queue)
  }

  proof_only(
    are_held and every r: Request {
      if dispatch.carries(r) { queue.stage_of(r) is none }
    }
  )
}

// The same for a dispatch that's answered through a collector, and may have pieces.
pub fn collected_retries_keep_their_place(
  edit queue: Queue,
  edit collector: Collector<u8>,
  now: MonotonicTime,
  count: Count,
) -> ProofOnly<Bool> {
  claim succeeds and result

  dispatch = queue.dispatch(now) else return proof_only(true)
  replies = collector.divide_prefix(dispatch, count) catch _ { return proof_only(true) }
  spec are_held = every reply in replies {
    if reply.outcome is :retry(job) {
      job.is_retry and job.range.size() <= queue.limits.max_size and every piece: Piece {
        if job.carries(piece) { queue.piece_stage_of(piece) == :in_flight }
      }
    }
  }

  queue.finish(dispatch)
  proof_only(are_held)
}

// A generic function is only proved for the types that the package gives it, so these give it
// bytes.

pub fn scatter_bytes(
  dispatch: Dispatch,
  data: [u8],
  failed: [Range],
  unit: Unit,
) -> List<ReadReply<u8>> {
  dispatch.scatter(data, failed, unit)
}

pub fn scatter_prefix_bytes(
  dispatch: Dispatch,
  data: [u8],
  unit: Unit,
) -> List<PrefixReadReply<u8>> {
  dispatch.scatter_prefix(data, unit)
}

pub fn gather_bytes(
  dispatch: Dispatch,
  payloads: Map<RequestId, List<u8>>,
  unit: Unit,
) -> List<u8> {
  dispatch.gather(payloads, unit)
}

pub fn collect_bytes(
  edit collector: Collector<u8>,
  dispatch: Dispatch,
  data: [u8],
  failed: [Range],
  unit: Unit,
  count: Count,
) -> [List<WholeReply<u8>>; 4] {
  [
    collector.divide(dispatch, failed),
    collector.scatter(dispatch, data, failed, unit),
    collector.divide_prefix(dispatch, count),
    collector.scatter_prefix(dispatch, data, unit),
  ]
}
