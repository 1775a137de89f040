// An elevator queue for reads and writes on numbered ranges.
//
// Submit requests, ask for a dispatch whenever the store has room for one, and finish each dispatch
// when the store is done with it. The queue does no input or output, and holds no data. A collector
// holds what a large request's pieces have returned, until it can give the request's one reply.
//
// This file has the calls and their claims, whose terms are defined in terms.stet.

pub module

part terms, proofs/queue

import sorted

import ./core/assembly
import ./core/collector as collecting { await_pieces, collector_serves_two_queues }
import ./core/cutting { count_pieces, cut, is_piece_of, max_pieces, pieces_go_apart }
import ./core/deadlines { Deadlines }
import ./core/ledger { ids_are_used_up }
import ./core/merging { could_join }
import ./core/pieces { has_a_piece }
import ./core/range
import ./core/request
import ./core/schedule { Schedule }
import ./core/sweep { Seed }

pub type Position = range.Position
pub type Range = range.Range
pub type InvalidRange = range.InvalidRange

pub type Kind = request.Kind
pub type RequestId = request.RequestId
pub type Request = request.Request
pub type Piece = request.Piece

pub type Limits = merging.Limits
pub type MaxSize = merging.MaxSize
pub type MaxGap = merging.MaxGap
pub type Dispatch = merging.Dispatch
pub type Part = merging.Part
pub type Unit = merging.Unit
pub type Reply = merging.Reply
pub type Outcome = merging.Outcome
pub type ReadReply<T> = merging.ReadReply<T>
pub type ReadOutcome<T> = merging.ReadOutcome<T>
pub type Count = merging.Count
pub type PrefixReply = merging.PrefixReply
pub type PrefixOutcome = merging.PrefixOutcome
pub type PrefixReadReply<T> = merging.PrefixReadReply<T>
pub type PrefixReadOutcome<T> = merging.PrefixReadOutcome<T>
pub type Mismatch = merging.Mismatch

pub type Collector<T: Owned + Copy> = collecting.Collector<T>
pub type WholeReply<T: Owned> = collecting.WholeReply<T>
pub type WholeOutcome<T: Owned> = assembly.WholeOutcome<T>
pub type BadAnswer = collecting.BadAnswer

// The request is over the size limit by itself, so no dispatch could carry it.
pub data TooLarge { size: Int, max_size: Int }

// The large request would have to be cut into more pieces than a request may have.
pub data TooManyPieces { pieces: Int, max_pieces: Int }

// The dispatch has already been finished, is a retry, or is another queue's and matches none of
// this one's.
pub data NotInFlight {}

TooLarge is Shown {
  fn text(self) -> Text {
    "a request for {@size} positions is over the max_size of {@max_size}"
  }
}

TooManyPieces is Shown {
  fn text(self) -> Text {
    (needed, most) = (@pieces.with_commas(), @max_pieces.with_commas())
    "the request would need {needed} pieces, and {most} is the most"
  }
}

NotInFlight is Shown {
  fn text(self) -> Text { "the dispatch isn't in flight in this queue" }
}

pub type Queue {
  pub readonly limits: Limits,
  schedule: Schedule = Schedule(),
  pub readonly sweep_after_jump: Size,
  pub readonly reads_first: Bool,
  // How many more dispatches have to follow the sweep before the next jump.
  sweep_owed: Size = 0,
}
  claim @schedule.is_consistent() and @schedule.is_cut_to(@limits.max_size)
  claim @sweep_owed <= @sweep_after_jump
  claim every pub method { @reads_first == old @reads_first }
  claim every pub method except [dispatch] { @sweep_place() == (old self).sweep_place() }

// After each jump to an expired request, the queue sweeps on for `sweep_after_jump` dispatches
// before it jumps again. With 0, expired requests always go first, but a backlog in which all have
// expired is then served with no sweeping, and so more slowly.
//
// With `reads_first`, the sweep only takes a write while no read can go, so only its expiry time
// protects a write from a stream of reads. A read still follows an earlier write that it overlaps.
pub fn Queue.new(limits: Limits, sweep_after_jump: Size = 0, reads_first: Bool = false) -> Queue {
  claim result.limits == limits and every r: Request { result.stage_of(r) is none }
  claim result.size() == 0 and result.sweep_after_jump == sweep_after_jump
  claim result.reads_first == reads_first and every piece: Piece { not result.has_passed(piece) }

  Queue { limits, sweep_after_jump, reads_first }
}

// How many requests haven't finished, including those in flight.
pub fn Queue.size(self) -> Size { @schedule.ledger.size() }

pub fn Queue.is_empty(self) -> Bool {
  claim result == every r: Request { @stage_of(r) is none }

  @size() == 0
}

// Adds a request, and returns the id that its part of a dispatch will have. Once it expires,
// it's served ahead of the sweep. It's never dropped.
pub fn Queue.submit(edit self, kind: Kind, range: Range, expires: MonotonicTime) -> RequestId
    fails TooLarge {
  claim fails == (range.size() > @limits.max_size) and @limits == old @limits
  claim if fails { identical(self, old self) }
  claim if succeeds {
    @has_added(Request { id: result, kind, range }, expires, old self)
  }

  // A panic would lose every request. The only recursion is down a balanced tree, and
  // count_one_more only panics when a sorted map has 2^48 entries.
  claim terminates
  claim never panics except ["deep recursion", ids_are_used_up, sorted.SortedMap.count_one_more]

  if range.size() > @limits.max_size {
    fail TooLarge { size: range.size(), max_size: @limits.max_size }
  }

  @schedule.add(kind, range, cut_into: [], expires: expires).id
}

// Like `submit`, but a request that's over the size limit is cut at every multiple of it, into at
// most 65,536 pieces. They all have its id and its place in the order. Answer every dispatch
// through the collector, which gives its caller one reply.
pub fn Queue.submit_large<T: Owned + Copy>(
  edit self,
  kind: Kind,
  range: Range,
  expires: MonotonicTime,
  edit collector: Collector<T>,
) -> RequestId fails TooManyPieces {
  claim @limits == old @limits
  claim fails == ((range.end - 1) / @limits.max_size - range.start / @limits.max_size >= 65_536)
  claim if fails { identical(self, old self) }
  claim if succeeds {
    @has_added(Request { id: result, kind, range }, expires, old self)
  }

  claim if fails or range.size() <= @limits.max_size { identical(collector, old collector) }

  // The collector waits for exactly the pieces that the queue will send.
  claim if succeeds and range.size() > @limits.max_size {
    collector.differs_only_at(result, old collector)
      and (every position: Int { not collector.has_succeeded(result, position) })
      and every piece: Range {
        collector.awaits(Request { id: result, kind, range }, piece, false)
          == is_piece_of(piece, range, @limits.max_size)
      }
  }

  claim terminates
  claim never panics except [
    "deep recursion",
    ids_are_used_up,
    sorted.SortedMap.count_one_more,
    collector_serves_two_queues,
  ]

  if range.size() <= @limits.max_size {
    return @schedule.add(kind, range, cut_into: [], expires: expires).id
  }

  pieces = count_pieces(range, @limits.max_size)
  if pieces > max_pieces { fail TooManyPieces { pieces, max_pieces } }

  ranges = cut(range, @limits.max_size)
  added = @schedule.add(kind, range, cut_into: ranges, expires: expires)
  await_pieces(edit collector, added, ranges)
  added.id
}

// Returns the store's next job. It returns none if no request is waiting, or if all of those that
// are must follow a dispatch that's still in flight.
pub fn Queue.dispatch(edit self, now: MonotonicTime) -> Dispatch? {
  claim @limits == old @limits
    and @next_id() == (old self).next_id()
    and @size() == (old self).size()
  claim if result is some(dispatch) {
    dispatch.range.end - dispatch.range.start <= @limits.max_size
      and dispatch.bridges_at_most(@limits.max_gap)
      and not dispatch.is_retry
  }

  // Nothing goes while an earlier request that overlaps it is unfinished, unless both are reads.
  // For a piece, that's one that overlaps any of its request.
  claim if result is some(dispatch) {
    every part in dispatch.parts {
      every r: Request {
        if (old self).stage_of(r) is not none
            and r.id < part.id
            and r.range.overlaps(part.whole_range()) {
          r.kind == :read and dispatch.kind == :read
        }
      }
    }
  }

  // The map says whose each part is, and marks it as a piece exactly if that request is large.
  claim if result is some(dispatch) {
    every part in dispatch.parts {
      (old self).stage_of(Request { id: part.id, kind: dispatch.kind, range: part.whole_range() })
          == :waiting
        and (part.piece_of is none) == (part.whole_range().size() <= @limits.max_size)
    }
  }

  // Neighbors are merged. A request that could have gone too is only left behind if a nearer one of
  // its kind, which was also free to go, couldn't join.
  claim if result is some(dispatch) {
    every piece: Piece {
      if @is_left_by(dispatch, piece) and could_join(piece, dispatch.range, @limits) {
        any nearer: Piece {
          @is_left_by(dispatch, nearer)
            and nearer.lies_between(piece, dispatch.first())
            and not could_join(nearer, dispatch.range, @limits)
        }
      }
    }
  }

  // And none is skipped over.
  claim if result is some(dispatch) {
    every piece: Piece {
      not (@is_left_by(dispatch, piece) and piece.lies_between(dispatch.first(), dispatch.last()))
    }
  }

  // Nothing is held back for any other reason.
  claim if result is none {
    every r: Request {
      if @stage_of(r) == :waiting {
        any other: Request { @stage_of(other) is not none and r.must_follow(other) }
      }
    }
  } by {
    prove not @is_free(r)
  }

  // So the queue can't get stuck: while a request is kept waiting, the store has something to
  // finish.
  claim every r: Request {
    if result is none and @stage_of(r) == :waiting { @is_busy() }
  } by {
    ends_in_flight(self, r)
  }

  // Exactly the pieces in the dispatch go from waiting to being in flight.
  claim every piece: Piece {
    if result is some(dispatch) and dispatch.carries(piece) {
      (old self).piece_stage_of(piece) == :waiting and @piece_stage_of(piece) == :in_flight
    } else {
      @piece_stage_of(piece) == (old self).piece_stage_of(piece)
    }
  }

  // Those pieces were free, and any other that was still is.
  claim if result is some(dispatch) {
    every piece: Piece {
      (old self).is_free_piece(piece) == (dispatch.carries(piece) or @is_free_piece(piece))
    }
  }

  // A request only moves on with one of its pieces. `pieces_make_up_requests` says with which.
  claim every r: Request {
    if @stage_of(r) != (old self).stage_of(r) {
      (old self).stage_of(r) == :waiting
        and @stage_of(r) == :in_flight
        and result is some(dispatch)
        and dispatch.serves(r.id)
    }
  }

  // A request that has expired is overdue from now on.
  claim @keeps_deadlines_of(old self)
  claim every r: Request {
    if (old self).expires_by(r, now) and @stage_of(r) == :waiting { @is_overdue(r, @next_id()) }
  }

  // Unless it has to wait for the store, the queue either sweeps one of the times that it owes, or
  // serves a request that was there when this one was found expired.
  claim every r: Request {
    every later: RequestId {
      if ((old self).is_overdue(r, later)
            or ((old self).expires_by(r, now) and later == @next_id()))
          and not (old self).waits_for_store(r) {
        result is some(dispatch)
          and if (old self).sweeps_owed() > 0 {
            @sweeps_owed() == (old self).sweeps_owed() - 1
          } else {
            any part in dispatch.parts { part.id < later }
          }
      }
    }
  }

  // Unless the queue jumps, it serves what the sweep comes to next. A jump starts the sweep afresh,
  // and so does coming to a piece that it had passed.
  claim if result is some(dispatch) {
    any piece: Piece {
      dispatch.carries(piece)
        and (((old self).sweeps_to(piece)
            and @has_swept(dispatch, piece, (old self).has_passed(piece), old self))
          or ((old self).may_jump_to(piece, now) and @has_swept(dispatch, piece, true, old self)))
    }
  } else {
    @sweep_place() == (old self).sweep_place()
  }

  // With `reads_first`, only a jump sends a write while a read could go.
  claim every r: Request {
    if @reads_first and r.kind == :read and (old self).is_free(r) {
      result is some(dispatch)
        and (dispatch.kind == :read or any piece: Piece {
          dispatch.carries(piece) and (old self).may_jump_to(piece, now)
        })
    }
  }

  claim terminates
  claim never panics except [sorted.SortedMap.count_one_more]

  @schedule.expire(now)
  seed = try @choose_seed()
  spec ready = self
  prove if @schedule.deadlines.is_urgent(seed.piece.id) {
    (old self).is_hurried_by(@whole_of(seed.piece), now)
  } by {
    ends_in_expired(old self, @schedule.deadlines, @whole_of(seed.piece), now)
  }

  proof ready_pieces_fit(self)
  batch = @schedule.take_batch(seed, @limits)
  prove every piece in batch.pieces.items() { ready.is_free_piece(piece) }
  dispatch = batch.to_dispatch(@schedule.pieces)

  // The ledger only calls a request ready once it has nothing left to follow.
  prove every part in dispatch.parts {
    (old self).is_free_piece(Piece { id: part.id, kind: dispatch.kind, range: part.range })
      and (old self).is_free(Request {
        id: part.id,
        kind: dispatch.kind,
        range: part.whole_range(),
      })
  }

  prove dispatch.carries(seed.piece)
  @schedule.start(dispatch)

  // Neither expiring nor starting sets back a request that's still waiting.
  prove @schedule.deadlines.sets_none_back(old @schedule.deadlines)
  prove every r: Request {
    if @stage_of(r) == :waiting { @schedule.deadlines.has(r.id) }
  }

  dispatch
}

// Reports that the store is done with a dispatch, whether or not it succeeded, which frees the
// requests that must follow it. Carry out its retries before this, so that they keep their place in
// the order. A retry is never finished itself.
pub fn Queue.finish(edit self, dispatch: Dispatch) fails NotInFlight {
  claim @limits == old @limits and @next_id() == (old self).next_id()
  claim succeeds
    == (not dispatch.is_retry and every piece: Piece {
      if dispatch.carries(piece) { (old self).piece_stage_of(piece) == :in_flight }
    })

  claim if fails { identical(self, old self) }

  // A large request leaves the size with its last piece, since `size` counts what's unfinished.
  claim if succeeds and every r: Request {
    if dispatch.carries(r) { (old self).stage_of(r) == :in_flight }
  } {
    @size() == (old self).size() - dispatch.parts.size
  }

  claim if succeeds {
    every piece: Piece {
      @piece_stage_of(piece)
        == if dispatch.carries(piece) { none } else { (old self).piece_stage_of(piece) }
    }
  }

  claim every r: Request {
    if @stage_of(r) != (old self).stage_of(r) {
      (old self).stage_of(r) == :in_flight and @stage_of(r) is none and dispatch.serves(r.id)
    }
  }

  claim @keeps_deadlines_of(old self) and @sweeps_owed() == (old self).sweeps_owed()
  claim terminates
  claim never panics except ["deep recursion", sorted.SortedMap.count_one_more]

  if dispatch.is_retry { fail NotInFlight {} }

  // Going oldest first means that a follower isn't woken by one piece only to block on the next.
  finished = dispatch.requests().sorted_by(piece => piece.id)
  if not finished.all(piece => @schedule.is_in_flight(piece)) { fail NotInFlight {} }

  prove every piece: Piece { finished.has(piece) == dispatch.carries(piece) }
  prove every piece in finished {
    if @stage_of(piece) is not none { not @schedule.pieces.is_cut(piece.id) }
  } by {
    pieces_are_not_wholes(self, piece)
  }

  @schedule.finish(finished)

  // The deadlines speak of ids, and the queue's claims speak of requests.
  prove every r: Request {
    if @stage_of(r) == :waiting { @schedule.deadlines.has(r.id) }
  }
}

// Jumps to the most urgent request if no sweep is owed, and otherwise follows the sweep.
fn Queue.choose_seed(edit self) -> Seed? {
  claim identical(self, Queue { ..old self, sweep_owed: @sweep_owed })
  claim if result is some(seed) {
    @is_free_piece(seed.piece)
      and if seed.is_jump {
        old @sweep_owed == 0 and @schedule.deadlines.is_urgent(seed.piece.id)
      } else {
        @sweeps_to(seed.piece)
      }
  } else {
    every r: Request { not @is_free(r) }
  }

  claim every r: Request {
    every later: RequestId {
      if (old self).is_overdue(r, later) and not (old self).waits_for_store(r) {
        result is some(seed)
          and if old @sweep_owed > 0 {
            @sweep_owed == old @sweep_owed - 1
          } else {
            seed.piece.id < later
          }
      }
    }
  }

  claim every r: Request {
    if @reads_first and r.kind == :read and @is_free(r) {
      result is some(seed)
        and (seed.piece.kind == :read
          or (old @sweep_owed == 0 and @schedule.deadlines.is_urgent(seed.piece.id)))
    }
  }

  claim never panics

  prove every r: Request {
    every later: RequestId {
      if @is_overdue(r, later) and not @waits_for_store(r) { @can_jump_before(later) }
    }
  } by {
    ends_in_urgent(self, r, later)
  }

  proof pieces_make_up_requests(self)

  if @sweep_owed == 0 and @schedule.deadlines.most_urgent() is some(id) {
    @sweep_owed = @sweep_after_jump
    urgent = @schedule.ledger.ready_request(id) else panic("only a request that's ready is urgent")
    return Seed { piece: @schedule.pieces.lowest_waiting_of(urgent), is_jump: true }
  }

  next = try @schedule.sweep.next(@reads_first)
  if @sweep_owed > 0 { @sweep_owed -= 1 }
  Seed { piece: next, is_jump: false }
}
