// Answers dispatches that may carry pieces, so that each caller gets one reply for its whole range.
//
// This is apart from the queue so that the queue holds no data, and so that a dispatch can be
// answered before or after it's finished. It learns of a large request as that's submitted, and
// forgets it with its reply. So a piece that it doesn't know is one that it mustn't answer again.
import ./assembly { Assembly, WholeOutcome, lacks_data, leave_no_hole, suits }
import ./contents { Contents }
import ./cutting { are_ascending }
import ./merging { Count, Dispatch, Mismatch, Part, Unit, is_read_outcome_of, lie_end_to_end }
import ./range { Range }
import ./range_set { covers }
import ./request { Kind, Request, RequestId }

// The range is all that the caller asked for. The data is the caller's own, and isn't borrowed.
pub data WholeReply<T: Owned> { id: RequestId, range: Range, outcome: WholeOutcome<T> }

// Taking any of these would give a caller a second reply, data that's out of place, or no data.
pub type BadAnswer = not_awaited(RequestId) | different_unit(RequestId) | missing_data(RequestId)

BadAnswer is Shown {
  fn text(self) -> Text {
    match self {
      :not_awaited(id) => "request {id}'s piece was answered already, or isn't this collector's"
      :different_unit(id) => "request {id}'s data isn't in the unit of its earlier pieces"
      :missing_data(id) => "request {id}'s data is missing, and a read can't be done without it"
    }
  }
}

// A collector serves one queue, whose store holds items of type T.
pub type Collector<T: Owned + Copy> { assemblies: Map<RequestId, Assembly<T>> = Map() }
  // A request gets its reply, and is forgotten, as soon as its last piece is answered.
  claim every _, assembly in @assemblies { assembly.unanswered > 0 }

pub fn Collector.new() -> Collector<T> { Collector {} }

// Whether every large request has had its reply.
pub fn Collector.is_empty(self) -> Bool { @assemblies.is_empty() }

// This isn't a method, since only the queue may call it.
pub fn await_pieces<T: Owned + Copy>(
  edit collector: Collector<T>,
  whole: Request,
  take pieces: List<Range>,
) {
  proved require lie_end_to_end(pieces, whole.range) and are_ascending(pieces)
  claim not (old collector).has(whole.id) and collector.differs_only_at(whole.id, old collector)
  claim every range: Range {
    collector.awaits(whole, range, false) == (old pieces).has(range)
  }

  claim every position: Int { not collector.has_succeeded(whole.id, position) }

  if collector.assemblies.has(whole.id) { collector_serves_two_queues() }
  collector.assemblies[whole.id] = Assembly<T>.new(whole.kind, whole.range, pieces)
}

pub fn collector_serves_two_queues() -> never { panic("each queue needs a collector of its own") }

// Like `Dispatch.divide`. A piece only gives a reply if it's its request's last to be answered.
// There's no data, so for a read, this is refused unless it fails every part.
pub fn Collector.divide(edit self, dispatch: Dispatch, failed: [Range] = []) -> List<WholeReply<T>>
    fails Mismatch | BadAnswer {
  claim succeeds
    == (failed.all(range => range.overlaps(dispatch.range))
      and (old self).accepts_all(dispatch, none)
      and (dispatch.kind == :write or every part in dispatch.parts {
        any position: Int { part.range.has(position) and covers(failed, position) }
      }))

  claim if fails { identical(self, old self) }
  claim if succeeds {
    @answers_once(dispatch, result, old self)
      and @credits_only(dispatch, dispatch.range.end, failed, result, old self)
  }

  claim if succeeds { have_their_data(result, dispatch, :no_data) }
  claim terminates
  claim never panics

  outcomes = dispatch.piecemeal().divide(failed).map(reply => match reply.outcome {
    :done => WholeOutcome<T>.done([])
    :failed(own) => :failed(own)
  })

  // A part has failed exactly if one of its positions has, such as the first that it's told of.
  prove every i, part in dispatch.parts {
    if outcomes[i] is :failed(own) {
      covers(own, own[0].start) and part.range.has(own[0].start) and covers(failed, own[0].start)
    } else {
      every position: Int { not (part.range.has(position) and covers(failed, position)) }
    }
  }

  @collect(dispatch, outcomes, Contents.without_data(dispatch.kind))
}

// Like `Dispatch.scatter`. Each caller's data is copied, so `data` needn't outlive the call.
pub fn Collector.scatter(
  edit self,
  dispatch: Dispatch,
  data: [T],
  failed: [Range] = [],
  unit: Unit = 1,
) -> List<WholeReply<T>> fails Mismatch | BadAnswer {
  require dispatch.kind == :read

  claim succeeds
    == (data.size <= dispatch.range.size() * unit
      and failed.all(range => range.overlaps(dispatch.range))
      and (old self).accepts_data(dispatch, data, unit))
  claim if fails { identical(self, old self) }
  claim if succeeds {
    @answers_once(dispatch, result, old self)
      and @credits_only(dispatch, dispatch.range.start + data.size / unit, failed, result, old self)
  }

  claim if succeeds { have_their_data(result, dispatch, :data(unit)) }
  claim terminates
  claim never panics

  outcomes = dispatch.piecemeal().scatter(data, failed, unit).map(reply => match reply.outcome {
    :done(own) => WholeOutcome<T>.done(copy own)
    :failed(own) => :failed(own)
  })

  @collect(dispatch, outcomes, Contents.of_read(data, unit))
}

// Like `Dispatch.divide_prefix`. A piece's retry is a job for that piece alone, and the piece isn't
// answered until that job is. For a read, this is refused if any part would be done.
pub fn Collector.divide_prefix(edit self, dispatch: Dispatch, count: Count) -> List<WholeReply<T>>
    fails Mismatch | BadAnswer {
  claim succeeds
    == (count <= dispatch.range.size()
      and (old self).accepts_all(dispatch, none)
      and (dispatch.kind == :write
        or every part in dispatch.parts { part.range.end > dispatch.range.start + count }))
  claim if fails { identical(self, old self) }
  claim if succeeds {
    @answers_once(dispatch, result, old self)
      and @credits_only(dispatch, dispatch.range.start + count, [], result, old self)
  }

  claim if succeeds { have_their_data(result, dispatch, :no_data) }
  claim terminates
  claim never panics

  if count > dispatch.range.size() { fail Mismatch.too_much_data }

  contents = Contents.without_data(dispatch.kind)
  @collect(dispatch, prefix_outcomes<T>(dispatch, count, [], contents), contents)
}

// Like `Dispatch.scatter_prefix`.
pub fn Collector.scatter_prefix(
  edit self,
  dispatch: Dispatch,
  data: [T],
  unit: Unit = 1,
) -> List<WholeReply<T>> fails Mismatch | BadAnswer {
  require dispatch.kind == :read

  claim succeeds
    == (data.size <= dispatch.range.size() * unit and (old self).accepts_data(dispatch, data, unit))
  claim if fails { identical(self, old self) }
  claim if succeeds {
    @answers_once(dispatch, result, old self)
      and @credits_only(dispatch, dispatch.range.start + data.size / unit, [], result, old self)
  }

  claim if succeeds { have_their_data(result, dispatch, :data(unit)) }
  claim terminates
  claim never panics

  count = dispatch.positions_in(data, unit)
  contents = Contents.of_read(data, unit)
  @collect(dispatch, prefix_outcomes(dispatch, count, data, contents), contents)
}

// Returns each part's outcome, given that `count` positions succeeded, and any data for them.
fn prefix_outcomes<T: Owned + Copy>(
  dispatch: Dispatch,
  count: Count,
  data: [T],
  contents: Contents,
) -> List<WholeOutcome<T>> {
  proved require count <= dispatch.range.size()
  proved require count * contents.items_per_position() <= data.size
  claim result.size == dispatch.parts.size and every i, part in dispatch.parts {
    is_for(result[i], dispatch, part, contents)
      and (result[i] is :done(_)) == (part.range.end <= dispatch.range.start + count)
  }

  // It divides the answer by the same rules as a dispatch's own calls.
  claim every i, part in dispatch.parts {
    match result[i] {
      :done(own) => if contents is :data(unit) {
        is_read_outcome_of(:done(own), part.range, dispatch.range.start, data, [], unit)
      }
      :failed(own) => own.size == 1 and dispatch.blames(part, count, own[0])
      :retry(job) => dispatch.retries(part, count, job)
    }
  }

  dispatch.parts.map(part => match dispatch.prefix_outcome_of(part, count) {
    :done => match contents {
      :data(unit) => WholeOutcome<T>.done(copy dispatch.share_of(part.range, data, unit))
      :written | :no_data => :done([])
    }
    :failed(rest) => :failed([rest])
    :retry(job) => :retry(job)
  })
}

// Takes an outcome for each part, and returns the replies that are ready.
fn Collector.collect(
  edit self,
  dispatch: Dispatch,
  take outcomes: List<WholeOutcome<T>>,
  contents: Contents,
) -> List<WholeReply<T>> fails BadAnswer {
  proved require outcomes.size == dispatch.parts.size
  proved require every i, part in dispatch.parts { is_for(outcomes[i], dispatch, part, contents) }
  proved require contents.is_for(dispatch.kind)
  spec given = old outcomes
  claim succeeds
    == ((old self).accepts_all(dispatch, contents.unit())
      and every outcome in given { not lacks_data(outcome, contents) })
  claim if fails { identical(self, old self) }
  claim if succeeds { @answers_once(dispatch, result, old self) }
  claim if succeeds { @credits_parts(dispatch.parts, given, result, old self) }
  claim if succeeds { have_their_data(result, dispatch, contents) }
  claim terminates
  claim never panics

  // Every part is checked before any is kept, so that a refusal changes nothing.
  @check(dispatch, outcomes, contents)

  var replies = List<WholeReply<T>>()
  for at, outcome in take outcomes {
    invariant @has_answered(dispatch, dispatch.parts[..at], replies, old self)
    invariant @credits_parts(dispatch.parts[..at], given, replies, old self)
    invariant have_their_data(replies, dispatch, contents)

    part = dispatch.parts[at]
    whole_outcome = if part.piece_of is none {
      outcome
    } else {
      @keep(dispatch, part, outcome, contents) else continue
    }

    replies.push(WholeReply { id: part.id, range: part.whole_range(), outcome: whole_outcome })
  }

  replies
}

// Gives each kind of BadAnswer. What's wrong with any piece comes before data that's missing.
inline fn Collector.check(self, dispatch: Dispatch, outcomes: [WholeOutcome<T>], contents: Contents)
    fails BadAnswer {
  proved require outcomes.size == dispatch.parts.size
  claim succeeds
    == (@accepts_all(dispatch, contents.unit())
      and every outcome in outcomes { not lacks_data(outcome, contents) })
  claim terminates
  claim never panics

  for part in dispatch.parts {
    whole = part.piece_of else continue
    assembly = @assemblies.get(part.id) else fail :not_awaited(part.id)
    is_awaited = assembly.kind == dispatch.kind
      and assembly.whole == whole
      and assembly.find_awaited(part.range, dispatch.is_retry) is not none
    if not is_awaited { fail :not_awaited(part.id) }
    if assembly.contents.clashes_with(contents) { fail :different_unit(part.id) }
  }

  if outcomes.find_where(outcome => lacks_data(outcome, contents)) is some(at) {
    fail :missing_data(dispatch.parts[at].id)
  }
}

// Keeps a piece's outcome, and returns what the program has to hear of now, if anything.
fn Collector.keep(
  edit self,
  dispatch: Dispatch,
  piece: Part,
  take outcome: WholeOutcome<T>,
  contents: Contents,
) -> WholeOutcome<T>? {
  proved require @accepts(dispatch, piece, contents.unit())
  proved require is_for(outcome, dispatch, piece, contents)
  proved require contents.is_for(dispatch.kind)
  proved require not lacks_data(outcome, contents)
  claim @differs_only_at(piece.id, old self) and @has_kept(dispatch, piece, old self)
  claim @has(piece.id) == (result is none or result is some(:retry(_)))
  claim (result is some(:retry(_))) == @awaits_part(dispatch.kind, piece, true)
  claim if result is some(:retry(job)) { is_retry_of(job, dispatch, piece) }
  claim if result is some(:done(data)) {
    old outcome is :done(_) and suits(:done(data), piece.whole_range(), contents)
  }

  claim every position: Int {
    if @has_succeeded(piece.id, position)
        or (result is some(:done(_)) and piece.whole_range().has(position)) {
      (old self).has_succeeded(piece.id, position)
        or (piece.range.has(position) and old outcome is :done(_))
    }
  }

  claim terminates
  claim never panics

  edit assembly = @assemblies[piece.id]
  at = assembly.find_awaited(piece.range, dispatch.is_retry) else panic("the piece was checked")
  if assembly.record(at, outcome, contents) is some(job) { return :retry(job) }
  if assembly.unanswered > 0 { return none }

  joined = assembly.join()
  prove every position: Int {
    if joined is :done(_) and assembly.whole.has(position) { assembly.has_succeeded(position) }
  } by {
    leave_no_hole(assembly.pieces, assembly.whole, position)
  }

  @assemblies.swap_remove(piece.id)
  joined
}

// The claims above are written in these terms.

// The large request hasn't had its reply.
pub spec fn Collector.has(self, id: RequestId) -> Bool { @assemblies.has(id) }

// This piece of the request is waiting for the answer to its dispatch, or else to its retry.
pub spec fn Collector.awaits(self, whole: Request, piece: Range, is_retry: Bool) -> Bool {
  @assemblies.get(whole.id) is some(assembly)
    and assembly.kind == whole.kind
    and assembly.whole == whole.range
    and assembly.awaits(piece, is_retry)
}

pub spec fn Collector.awaits_part(self, kind: Kind, part: Part, is_retry: Bool) -> Bool {
  part.piece_of is some(range)
    and @awaits(Request { id: part.id, kind, range }, part.range, is_retry)
}

// Each piece is waiting for this answer. If a unit is given, no earlier piece's data had another.
pub spec fn Collector.accepts_all(self, dispatch: Dispatch, unit: Unit?) -> Bool {
  every part in dispatch.parts { part.piece_of is none or @accepts(dispatch, part, unit) }
}

// The same for a read's data, which has no unit if it's empty.
pub spec fn Collector.accepts_data(self, dispatch: Dispatch, data: [T], unit: Unit) -> Bool {
  @accepts_all(dispatch, if data.is_empty() { none } else { unit })
}

spec fn Collector.accepts(self, dispatch: Dispatch, piece: Part, unit: Unit?) -> Bool {
  @awaits_part(dispatch.kind, piece, dispatch.is_retry)
    and if unit is some(given) and @assemblies[piece.id].contents is :data(own) { own == given }
}

// The position is in one of the request's pieces that's done.
pub spec fn Collector.has_succeeded(self, id: RequestId, position: Int) -> Bool {
  @assemblies.get(id) is some(assembly) and assembly.has_succeeded(position)
}

pub spec fn Collector.differs_only_at(self, id: RequestId, before: Collector<T>) -> Bool {
  every other: RequestId {
    other == id or identical(@assemblies.get(other), before.assemblies.get(other))
  }
}

// The piece was waiting for this answer and isn't now, and its request's other pieces wait as they
// did.
spec fn Collector.has_kept(self, dispatch: Dispatch, piece: Part, before: Collector<T>) -> Bool {
  whole = Request { id: piece.id, kind: dispatch.kind, range: piece.whole_range() }
  before.awaits(whole, piece.range, dispatch.is_retry)
    and not @awaits(whole, piece.range, false)
    and not (dispatch.is_retry and @awaits(whole, piece.range, true))
    and every other: Range {
      other == piece.range
        or (@awaits(whole, other, false) == before.awaits(whole, other, false)
          and @awaits(whole, other, true) == before.awaits(whole, other, true))
    }
}

// Each request in the dispatch hears at most once, for the range that it asked for. An ordinary one
// always does. A large one hears of its piece's retry, and has its reply exactly as it's forgotten.
pub spec fn Collector.answers_once(
  self,
  dispatch: Dispatch,
  replies: [WholeReply<T>],
  before: Collector<T>,
) -> Bool {
  @has_answered(dispatch, dispatch.parts, replies, before)
}

spec fn Collector.has_answered(
  self,
  dispatch: Dispatch,
  parts: [Part],
  replies: [WholeReply<T>],
  before: Collector<T>,
) -> Bool {
  (every i, reply in replies {
    every j in 0..i { replies[j].id != reply.id }
  })
    and (every reply in replies {
      any part in parts { @is_reply_to(reply, dispatch, part) }
    })
    and (every part in parts {
      (part.piece_of is none or @has_kept(dispatch, part, before))
        and if part.piece_of is none
            or not @has(part.id)
            or @awaits_part(dispatch.kind, part, true) {
              any reply in replies { reply.id == part.id }
            }
    })
    and every id: RequestId {
      identical(@assemblies.get(id), before.assemblies.get(id))
        or any part in parts { part.id == id and part.piece_of is not none }
    }
}

spec fn Collector.is_reply_to(self, reply: WholeReply<T>, dispatch: Dispatch, part: Part) -> Bool {
  reply.id == part.id
    and reply.range == part.whole_range()
    and if reply.outcome is :retry(job) {
      is_retry_of(job, dispatch, part)
        and (part.piece_of is none or @awaits_part(dispatch.kind, part, true))
    } else {
      part.piece_of is none or not @has(part.id)
    }
}

// A reader is only done if the answer had data, and then has a unit of it for every position that
// it asked for.
pub spec fn have_their_data<T: Owned>(
  replies: [WholeReply<T>],
  dispatch: Dispatch,
  contents: Contents,
) -> Bool {
  every reply in replies {
    if dispatch.kind == :read and reply.outcome is :done(data) {
      contents is :data(unit) and data.size == reply.range.size() * unit
    }
  }
}

// The job is for that part alone, and isn't a retry's retry.
spec fn is_retry_of(job: Dispatch, dispatch: Dispatch, part: Part) -> Bool {
  job.is_retry
    and not dispatch.is_retry
    and job.kind == dispatch.kind
    and job.range == part.range
    and job.parts == [Part { ..part, offset: 0 }]
}

spec fn is_for<T: Owned>(
  outcome: WholeOutcome<T>,
  dispatch: Dispatch,
  part: Part,
  contents: Contents,
) -> Bool {
  suits(outcome, part.range, contents)
    and if outcome is :retry(job) { is_retry_of(job, dispatch, part) }
}

// The position counts as a success for the request, in what's kept or in a reply that's done.
spec fn Collector.credits(self, id: RequestId, position: Int, replies: [WholeReply<T>]) -> Bool {
  @has_succeeded(id, position) or any reply in replies {
    reply.id == id and reply.outcome is :done(_) and reply.range.has(position)
  }
}

// A position only comes to count as a success if it's in that request's part of this dispatch, the
// store got past it, and it didn't fail.
pub spec fn Collector.credits_only(
  self,
  dispatch: Dispatch,
  reached: Int,
  failed: [Range],
  replies: [WholeReply<T>],
  before: Collector<T>,
) -> Bool {
  every id: RequestId {
    every position: Int {
      if @credits(id, position, replies) and not before.has_succeeded(id, position) {
        position < reached
          and not covers(failed, position)
          and any part in dispatch.parts { part.id == id and part.range.has(position) }
      }
    }
  }
}

spec fn Collector.credits_parts(
  self,
  parts: [Part],
  outcomes: [WholeOutcome<T>],
  replies: [WholeReply<T>],
  before: Collector<T>,
) -> Bool {
  every id: RequestId {
    every position: Int {
      if @credits(id, position, replies) and not before.has_succeeded(id, position) {
        any i, part in parts {
          part.id == id
            and part.range.has(position)
            and i < outcomes.size
            and outcomes[i] is :done(_)
        }
      }
    }
  }
}
