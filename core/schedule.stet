// Moves requests through the ledger, the pieces, the sweep and the deadlines together.
//
// Each step puts those four out of agreement partway through, and a type's claims have to hold at
// every call of its methods. So Schedule has no claims of its own, which lets its steps call each
// other, and it's the queue that claims `is_consistent`.
import sorted

import ./cutting { are_ascending, is_piece_of }
import ./deadlines { Deadlines }
import ./ledger { Ledger, ids_are_used_up }
import ./merging { Batch, Dispatch, Limits, MaxSize }
import ./pieces { Pieces }
import ./range { Range }
import ./request { Kind, Piece, Request, RequestId, Stage, are_distinct, has_id }
import ./sweep { Seed, Sweep }

pub type Schedule {
  pub readonly ledger: Ledger,
  pub readonly pieces: Pieces,
  pub readonly sweep: Sweep,
  pub readonly deadlines: Deadlines,
}

pub fn Schedule.new() -> Schedule {
  Schedule { ledger: Ledger(), pieces: Pieces(), sweep: Sweep(), deadlines: Deadlines() }
}

// Adds a request. `cut_into` has its pieces' ranges, and is empty unless it's large.
pub fn Schedule.add(
  edit self,
  kind: Kind,
  range: Range,
  cut_into: [Range],
  expires: MonotonicTime,
) -> Request {
  proved require @is_consistent() and are_ascending(cut_into)
  claim result == Request { id: (old @ledger).next_id, kind, range }
  claim @is_consistent() and @sweep.marks == (old @sweep).marks
  claim @ledger.next_id == result.id + 1 and @ledger.size() == (old @ledger).size() + 1
  claim @deadlines.expires_by(result.id, expires) and @deadlines.sets_none_back(old @deadlines)
  claim every r: Request {
    @stage_of(r) == if r == result { :waiting } else { (old self).stage_of(r) }
  }

  claim not (old @pieces).is_cut(result.id) and every id: RequestId {
    @pieces.request_if_cut(id)
      == if id == result.id and not cut_into.is_empty() {
        result
      } else {
        (old @pieces).request_if_cut(id)
      }
  }

  claim every piece: Piece {
    @pieces.stage_of(piece)
      == if piece.id == result.id and piece.kind == kind and cut_into.has(piece.range) {
        :waiting
      } else {
        (old @pieces).stage_of(piece)
      }
  }

  claim terminates
  claim never panics except ["deep recursion", ids_are_used_up, sorted.SortedMap.count_one_more]

  added = @ledger.add(kind, range)
  if not cut_into.is_empty() { @pieces.add(added, cut_into) }
  if @ledger.state_of(added) == :ready { @add_to_sweep(added) }
  @deadlines.add(added.id, expires)
  added
}

fn Schedule.add_to_sweep(edit self, whole: Request) {
  proved require @pieces.whole_of(whole) == whole
  claim identical(self, Schedule { ..old self, sweep: @sweep })
    and @sweep.marks == (old @sweep).marks
  claim every piece: Piece {
    @sweep.has(piece)
      == ((old @sweep).has(piece)
        or (@pieces.whole_of(piece) == whole and @pieces.waits_with_whole(piece)))
  }

  // This saves making a list for each ordinary request.
  if @pieces.range_if_cut(whole.id) is none { return @sweep.add(whole) }

  waiting = @pieces.waiting_of(whole)
  for at, next in waiting {
    invariant every piece: Piece {
      @sweep.has(piece) == ((old @sweep).has(piece) or waiting[..at].has(piece))
    }

    @sweep.add(next)
  }
}

pub fn Schedule.expire(edit self, now: MonotonicTime) {
  proved require @is_consistent()

  @deadlines.expire(now, @ledger)
}

// Takes a batch out of the sweep, and moves the sweep past it. Call `start` with its dispatch next.
pub fn Schedule.take_batch(edit self, seed: Seed, limits: Limits) -> Batch {
  proved require @sweep.has(seed.piece) and seed.piece.range.size() <= limits.max_size

  batch = @sweep.take_batch(seed.piece, limits)
  @sweep.pass(batch, seed)
  batch
}

// Puts a dispatch's pieces in flight. A large request goes on waiting, and keeps its deadline,
// until its last piece goes.
pub fn Schedule.start(edit self, dispatch: Dispatch) {
  proved require @deadlines_are_current() and @stages_follow_pieces()
  proved require every piece: Piece {
    if dispatch.carries(piece) { @is_ready(piece) }
  }

  claim @deadlines_are_current() and @stages_follow_pieces()
  claim @ledger.size() == (old @ledger).size() and @deadlines.sets_none_back(old @deadlines)
  claim every id: RequestId {
    @pieces.request_if_cut(id) == (old @pieces).request_if_cut(id)
  }

  claim every piece: Piece {
    @piece_stage_of(piece)
      == if dispatch.carries(piece) { :in_flight } else { (old self).piece_stage_of(piece) }
  }

  claim every piece: Piece {
    @is_ready(piece) == ((old self).is_ready(piece) and not dispatch.carries(piece))
  }

  claim every r: Request {
    if @ledger.state_of(r) != (old @ledger).state_of(r) {
      (old @ledger).state_of(r) == :ready
        and @ledger.state_of(r) == :in_flight
        and dispatch.serves(r.id)
    }
  }

  claim never panics

  wholes = @pieces.start(dispatch.requests())
  prove every whole in wholes {
    @ledger.state_of(whole) == :ready and dispatch.serves(whole.id)
  }

  prove every piece: Piece {
    @pieces.whole_of(piece) == (old @pieces).whole_of(piece)
      and if @pieces.stage_of(piece) == :waiting { @pieces.has_waiting(piece.id) }
  }

  prove every piece: Piece {
    @pieces.stage_of(piece)
      == if dispatch.carries(piece) and @pieces.is_cut(piece.id) {
        :in_flight
      } else {
        (old @pieces).stage_of(piece)
      }
  }

  prove every piece: Piece {
    if not @pieces.is_cut(piece.id) { wholes.has(piece) == dispatch.carries(piece) }
  }

  prove every id: RequestId {
    if @pieces.request_if_cut(id) is some(whole) {
      whole.id == id
        and if @pieces.has_waiting(id) {
          (old @pieces).has_waiting(id) and not wholes.has(whole)
        } else {
          wholes.has(whole) == (old @pieces).has_waiting(id)
        }
    }
  }

  for at, whole in wholes {
    invariant @deadlines_are_current() and @deadlines.sets_none_back(old @deadlines)
    invariant every r: Request {
      @ledger.state_of(r)
        == if wholes[..at].has(r) { :in_flight } else { (old @ledger).state_of(r) }
    }

    @ledger.start(whole)
    @deadlines.remove(whole.id)
  }
}

pub fn Schedule.is_in_flight(self, piece: Piece) -> Bool {
  claim result == (@piece_stage_of(piece) == :in_flight)

  if @pieces.range_if_cut(piece.id) is none { return @ledger.state_of(piece) == :in_flight }
  @pieces.is_in_flight(piece)
}

// Takes pieces out of flight, and releases each request that this leaves with none.
pub fn Schedule.finish(edit self, take finished: List<Piece>) {
  spec given = old finished
  proved require @is_consistent() and are_distinct(finished)
  proved require every piece in finished { @piece_stage_of(piece) == :in_flight }
  claim @is_consistent() and @deadlines.sets_none_back(old @deadlines)
  claim @ledger.next_id == (old @ledger).next_id and @sweep.marks == (old @sweep).marks
  claim if (every piece in given { not (old @pieces).is_cut(piece.id) }) {
    @ledger.size() == (old @ledger).size() - given.size
  }

  claim every piece: Piece {
    @piece_stage_of(piece) == if given.has(piece) { none } else { (old self).piece_stage_of(piece) }
  }

  claim every r: Request {
    if @stage_of(r) != (old self).stage_of(r) {
      (old self).stage_of(r) == :in_flight and @stage_of(r) is none and has_id(given, r.id)
    }
  }

  claim every max_size: MaxSize {
    if (old self).is_cut_to(max_size) { @is_cut_to(max_size) }
  }

  claim terminates
  claim never panics except ["deep recursion", sorted.SortedMap.count_one_more]

  wholes = @pieces.finish(finished)
  prove every whole in wholes {
    @ledger.state_of(whole) == :in_flight and has_id(given, whole.id)
  }

  @release_all(wholes)
}

// Forgets requests that were in flight, and wakes those that were blocked on them.
fn Schedule.release_all(edit self, wholes: [Request]) {
  proved require are_distinct(wholes)
  proved require every whole in wholes { @ledger.state_of(whole) == :in_flight }
  proved require @sweep_has_the_ready() and @ids_name_same_requests() and @deadlines_are_current()
  claim @sweep_has_the_ready() and @sweep.marks == (old @sweep).marks
  claim @deadlines_are_current() and @deadlines.sets_none_back(old @deadlines)
  claim @ledger.size() == (old @ledger).size() - wholes.size
  claim @ledger.next_id == (old @ledger).next_id
  claim every r: Request {
    @stage_of(r) == if wholes.has(r) { none } else { (old self).stage_of(r) }
  }

  claim terminates
  claim never panics except ["deep recursion", sorted.SortedMap.count_one_more]

  var woken = List<RequestId>()
  for at, whole in wholes {
    invariant every r: Request {
      @stage_of(r) == if wholes[..at].has(r) { none } else { (old self).stage_of(r) }
    }

    invariant @ledger.size() == (old @ledger).size() - at
    invariant @ledger.next_id == (old @ledger).next_id and @sweep.marks == (old @sweep).marks
    invariant @sweep_has_the_ready() and @ids_name_same_requests()
    invariant @deadlines.lags_by(wholes[..at], woken, @ledger)

    woken.append(@release(whole).map(follower => follower.id))
  }

  @deadlines.wake(wholes, woken, @ledger)
}

// Forgets a request, and returns those that were blocked on it. The ones that are now ready join
// the sweep.
fn Schedule.release(edit self, finished: Request) -> List<Request> {
  proved require @ledger.state_of(finished) == :in_flight
  proved require @sweep_has_the_ready() and @ids_name_same_requests()
  claim @sweep_has_the_ready() and @sweep.marks == (old @sweep).marks
  claim @ledger.size() == (old @ledger).size() - 1 and @ledger.next_id == (old @ledger).next_id
  claim every r: Request {
    @stage_of(r) == if r == finished { none } else { (old self).stage_of(r) }
  }

  // The same requests are waiting as before, though some may now be ready.
  claim @ledger.state_at(finished.id) is none and every id: RequestId {
    id == finished.id
      or @ledger.state_at(id) == (old @ledger).state_at(id)
      or (has_id(result, id)
        and (old @ledger).state_at(id) is some(:blocked(_))
        and @ledger.state_at(id) is some(:ready | :blocked(_)))
  }

  claim @ledger.keeps_chains_of(old @ledger)
  claim terminates
  claim never panics except ["deep recursion", sorted.SortedMap.count_one_more]

  woken = @ledger.finish(finished)
  for at, follower in woken {
    invariant every piece: Piece {
      whole = @pieces.whole_of(piece)
      @sweep.has(piece) == (@is_ready(piece) and (woken[..at].has(whole) or not woken.has(whole)))
    }

    if @ledger.state_of(follower) == :ready { @add_to_sweep(follower) }
  }

  woken
}

// The claims above, and the queue's, are written in these terms.

pub spec fn Schedule.is_consistent(self) -> Bool {
  @sweep_has_the_ready() and @stages_follow_pieces() and @deadlines_are_current()
}

spec fn Schedule.sweep_has_the_ready(self) -> Bool {
  every piece: Piece { @sweep.has(piece) == @is_ready(piece) }
}

// A large request is waiting exactly while one of its pieces is.
spec fn Schedule.stages_follow_pieces(self) -> Bool {
  every id: RequestId {
    if @pieces.request_if_cut(id) is some(whole) {
      @stage_of(whole) == if @pieces.has_waiting(id) { :waiting } else { :in_flight }
    }
  }
}

// An id stands for the same request in the ledger and in the pieces. Unlike `stages_follow_pieces`,
// this still holds once a request's last piece has finished and before it's released.
spec fn Schedule.ids_name_same_requests(self) -> Bool {
  every r: Request {
    if @ledger.state_of(r) is not none { @pieces.whole_of(r) == r }
  }
}

spec fn Schedule.deadlines_are_current(self) -> Bool {
  @deadlines.tracks(@ledger) and @deadlines.passes_all_on(@ledger)
}

// Exactly the requests that are over the size limit are cut, and at its multiples.
pub spec fn Schedule.is_cut_to(self, max_size: MaxSize) -> Bool {
  (every id: RequestId {
    if @pieces.request_if_cut(id) is some(whole) { whole.range.size() > max_size }
  })
    and (every r: Request {
      if @ledger.state_of(r) is not none { r.range.size() <= max_size or @pieces.is_cut(r.id) }
    })
    and every piece: Piece {
      if @pieces.stage_of(piece) is not none {
        is_piece_of(piece.range, @pieces.whole_of(piece).range, max_size)
      }
    }
}

spec fn Schedule.is_ready(self, piece: Piece) -> Bool {
  @ledger.state_of(@pieces.whole_of(piece)) == :ready and @pieces.waits_with_whole(piece)
}

pub spec fn Schedule.stage_of(self, r: Request) -> Stage? {
  if (try @ledger.state_of(r)) == :in_flight { :in_flight } else { :waiting }
}

pub spec fn Schedule.piece_stage_of(self, piece: Piece) -> Stage? {
  if @pieces.is_cut(piece.id) { @pieces.stage_of(piece) } else { @stage_of(piece) }
}
