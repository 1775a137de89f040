// The pieces that are ready to go, in order of position, and how far the sweep has got.
//
// A sweep only goes up, and then starts again at the bottom. Turning around instead would visit the
// middle of the store twice as often as its ends.
import sorted { SortedMap }

import ./merging { Batch, Limits, Side, could_join }
import ./range { Range }
import ./request { Kind, Piece, RequestId }

// A piece's start, end and id.
type Place = (Int, Int, RequestId)

// Reads and writes are kept apart, so that the nearest neighbor is always of the same kind.
type Lane = SortedMap<Place, Piece>

// The furthest range that this sweep has passed, for each kind. They differ because a dispatch
// reaches past pieces of the other kind, and those keep their turn.
pub data Marks { reads: Range? = none, writes: Range? = none }

// The piece that a dispatch is built around. Either the sweep came to it, or the queue jumps to it.
pub data Seed { piece: Piece, is_jump: Bool }

pub type Sweep { reads: Lane, writes: Lane, pub readonly marks: Marks = Marks {} }
  claim is_lane_of(@reads, :read) and is_lane_of(@writes, :write)

pub fn Sweep.new() -> Sweep {
  claim result.marks == Marks {} and every piece: Piece { not result.has(piece) }

  Sweep { reads: SortedMap.new(), writes: SortedMap.new() }
}

pub fn Sweep.add(edit self, piece: Piece) {
  claim every other: Piece { @has(other) == (other == piece or (old self).has(other)) }

  edit lane = if piece.kind == :read { @reads } else { @writes }
  _ = lane.put(place_of(piece), piece)
}

// Returns the piece that the sweep comes to next. With `reads_first`, it passes over the writes
// while it has any read.
pub fn Sweep.next(self, reads_first: Bool) -> Piece? {
  claim if result is some(next) {
    @has(next) and @comes_first(next, reads_first)
  } else {
    every piece: Piece { not @has(piece) }
  }

  claim every piece: Piece {
    if reads_first and @has(piece) and piece.kind == :read { result?.kind == :read }
  }

  if reads_first and not @reads.is_empty() {
    return next_ahead(@reads, @marks.reads) else @reads.first()?.value
  }

  lower(next_ahead(@reads, @marks.reads), next_ahead(@writes, @marks.writes))
    else lower(@reads.first()?.value, @writes.first()?.value)
}

fn next_ahead(lane: Lane, mark: Range?) -> Piece? {
  proved require is_lane_of(lane, :read) or is_lane_of(lane, :write)

  // This passes every piece for the same range, or a stream of them would hold the sweep still.
  range = mark else return lane.first()?.value
  neighbor(lane, (range.start, range.end, RequestId(Int.max_value())), :ahead)
}

// Removes the seed and the neighbors that can join it.
pub fn Sweep.take_batch(edit self, seed: Piece, limits: Limits) -> Batch {
  proved require @has(seed) and seed.range.size() <= limits.max_size
  claim result.limits == limits and result.pieces.items().has(seed)
  claim @marks == old @marks
  claim every piece: Piece {
    if result.pieces.items().has(piece) {
      (old self).has(piece) and not @has(piece)
    } else {
      @has(piece) == (old self).has(piece)
    }
  }

  // It takes its nearest neighbors, until the next on each side can't join.
  claim every piece: Piece {
    if @has(piece) and piece.kind == result.kind {
      lies_outside(piece, result)
        and if could_join(piece, result.range, limits) {
          any nearer: Piece {
            @has(nearer)
              and nearer.kind == result.kind
              and nearer.lies_between(piece, result.first())
              and not could_join(nearer, result.range, limits)
          }
        }
    }
  }

  edit lane = if seed.kind == :read { @reads } else { @writes }
  take_from(edit lane, seed, limits)
}

// Moves the sweep past a batch that was built around this seed.
pub fn Sweep.pass(edit self, batch: Batch, seed: Seed) {
  proved require batch.pieces.items().has(seed.piece)
  spec is_afresh = seed.is_jump or (old self).has_passed(seed.piece)
  claim @has_swept(seed.piece, batch.last(), is_afresh, old self)
  claim identical(self, Sweep { ..old self, marks: @marks })

  // A jump starts the sweep afresh. So does a seed that it had passed, since it has begun again.
  if seed.is_jump or @marks.cover(seed.piece) { @marks = Marks {} }

  // The batch's own kind is passed up to its last piece, and not to its end, since one that starts
  // inside it may have been too long to join. The other kind is only passed up to the seed.
  last = batch.pieces[batch.pieces.size - 1].range
  @marks = match batch.kind {
    :read => Marks { reads: last, writes: further(seed.piece.range, @marks.writes) }
    :write => Marks { writes: last, reads: further(seed.piece.range, @marks.reads) }
  }
}

fn Marks.cover(self, piece: Piece) -> Bool {
  mark = if piece.kind == :read { @reads } else { @writes }
  further(piece.range, mark) == mark
}

fn further(range: Range, mark: Range?) -> Range {
  passed = mark else return range
  if (range.start, range.end) > (passed.start, passed.end) { range } else { passed }
}

fn take_from(edit lane: Lane, seed: Piece, limits: Limits) -> Batch {
  proved require is_lane_of(lane, seed.kind) and holds(lane, seed)
  claim is_lane_of(lane, seed.kind) and result.limits == limits and result.kind == seed.kind
  claim result.pieces.items().has(seed)
  claim are_taken(result.pieces.items(), old lane, lane)
  claim skips_none(result, lane)
  claim is_stopped(result, lane, :ahead) and is_stopped(result, lane, :behind)

  var batch = Batch(seed, limits)
  remove(edit lane, seed)
  loop {
    // The batch's pieces have left the lane.
    invariant are_taken(batch.pieces.items(), old lane, lane)

    // So the seed's nearest neighbors in the lane are also the batch's.
    invariant batch.pieces.items().has(seed) and skips_none(batch, lane)

    joined = join_nearest(edit batch, lane, seed, :ahead)
      else join_nearest(edit batch, lane, seed, :behind)
    remove(edit lane, joined else return batch)
  }
}

fn remove(edit lane: Lane, piece: Piece) {
  proved require is_lane_of(lane, piece.kind) and holds(lane, piece)
  claim is_lane_of(lane, piece.kind)
  claim every other: Piece {
    holds(lane, other) == (other != piece and holds(old lane, other))
  }

  _ = lane.remove(place_of(piece))
}

// Returns the seed's nearest neighbor on one side, if it has joined the batch.
fn join_nearest(edit batch: Batch, lane: Lane, seed: Piece, side: Side) -> Piece? {
  proved require is_lane_of(lane, seed.kind)
  proved require batch.pieces.items().has(seed) and skips_none(batch, lane)
  spec before = (old batch).pieces.items()
  claim batch.limits == (old batch).limits
  claim if result is some(joined) {
    holds(lane, joined)
      and joined.kind == seed.kind
      and (every other: Piece {
        batch.pieces.items().has(other) == (other == joined or before.has(other))
      })
      and every other: Piece {
        if holds(lane, other) and other != joined { lies_outside(other, batch) }
      }
  } else {
    identical(batch, old batch) and is_stopped(batch, lane, side)
  }

  nearest = try neighbor(lane, place_of(seed), side)
  if batch.join(nearest, side) { nearest } else { none }
}

fn neighbor(lane: Lane, place: Place, side: Side) -> Piece? {
  proved require is_lane_of(lane, :read) or is_lane_of(lane, :write)
  claim if result is some(found) {
    holds(lane, found) and is_beyond(place_of(found), place, side)
  }

  claim every other: Piece {
    if holds(lane, other) and is_beyond(place_of(other), place, side) {
      result is some(found) and not is_beyond(place_of(found), place_of(other), side)
    }
  }

  match side {
    :ahead => lane.iter().greater_than(place).first()?.value
    :behind => lane.iter().less_than(place).descending().first()?.value
  }
}

fn lower(a: Piece?, b: Piece?) -> Piece? {
  if a is some(x) and b is some(y) and place_of(y) < place_of(x) { b } else { a else b }
}

fn place_of(piece: Piece) -> Place { (piece.range.start, piece.range.end, piece.id) }

pub spec fn Sweep.has(self, piece: Piece) -> Bool { holds(@reads, piece) or holds(@writes, piece) }

// The sweep comes to none of its pieces sooner than this one.
pub spec fn Sweep.comes_first(self, piece: Piece, reads_first: Bool) -> Bool {
  every other: Piece {
    if @has(other) { not @comes_sooner(other, piece, reads_first) }
  }
}

// Reads go before writes if that's asked for, then what's ahead before what's been passed, and then
// the lower.
spec fn Sweep.comes_sooner(self, a: Piece, b: Piece, reads_first: Bool) -> Bool {
  if reads_first and a.kind != b.kind {
    a.kind == :read
  } else if @has_passed(a) != @has_passed(b) {
    @has_passed(b)
  } else {
    a.lies_before(b)
  }
}

pub spec fn Sweep.has_passed(self, piece: Piece) -> Bool {
  mark = match piece.kind {
    :read => @marks.reads
    :write => @marks.writes
  }

  mark is some(range) and is_at_or_behind(piece, range)
}

// It has passed a dispatch's last part, and for the other kind, just the seed that the dispatch was
// built around. Unless it started afresh, what it had passed before stays passed.
pub spec fn Sweep.has_swept(
  self,
  seed: Piece,
  last: Piece,
  is_afresh: Bool,
  before: Sweep,
) -> Bool {
  every piece: Piece {
    @has_passed(piece)
      == (is_at_or_behind(piece, if piece.kind == last.kind { last.range } else { seed.range })
        or (not is_afresh and before.has_passed(piece)))
  }
}

spec fn is_at_or_behind(piece: Piece, range: Range) -> Bool {
  (piece.range.start, piece.range.end) <= (range.start, range.end)
}

spec fn holds(lane: Lane, piece: Piece) -> Bool { lane.get(place_of(piece)) == piece }

spec fn is_beyond(place: Place, from: Place, side: Side) -> Bool {
  if side == :ahead { from < place } else { place < from }
}

spec fn lies_outside(piece: Piece, batch: Batch) -> Bool {
  batch.has_on(:ahead, piece) or batch.has_on(:behind, piece)
}

// Nothing that's left in the lane lies among the batch's pieces.
spec fn skips_none(batch: Batch, lane: Lane) -> Bool {
  every piece: Piece {
    if holds(lane, piece) { lies_outside(piece, batch) }
  }
}

// If a piece on this side could join the batch, then a nearer one can't.
spec fn is_stopped(batch: Batch, lane: Lane, side: Side) -> Bool {
  every piece: Piece {
    if holds(lane, piece)
        and batch.has_on(side, piece)
        and could_join(piece, batch.range, batch.limits) {
      any nearer: Piece {
        holds(lane, nearer)
          and nearer.lies_between(piece, batch.first())
          and not could_join(nearer, batch.range, batch.limits)
      }
    }
  }
}

// These pieces, and no others, have left the lane.
spec fn are_taken(pieces: [Piece], before: Lane, after: Lane) -> Bool {
  every piece: Piece {
    if pieces.has(piece) {
      holds(before, piece) and not holds(after, piece)
    } else {
      holds(after, piece) == holds(before, piece)
    }
  }
}

spec fn is_lane_of(lane: Lane, kind: Kind) -> Bool {
  lane.is_valid() and every entry in lane.entries() {
    entry.value.kind == kind and entry.key == place_of(entry.value)
  }
}
