// Answers dispatches that may carry pieces, so that each caller gets one reply for its whole range.
//
// This is apart from the queue so that the queue holds no data, and so that a dispatch can be
// answered before or after it's finished. It learns of a large request as that's submitted, and
// forgets it with its reply. So a piece that it doesn't know is one that it mustn't answer again.
import ./assembly { Assembly, WholeOutcome }
import ./merging { Count, Dispatch, Mismatch, Part, Unit }
import ./range { Range }
import ./request { Request, RequestId }

// The range is all that the caller asked for. The data is the caller's own, and isn't borrowed.
pub data WholeReply<T: Owned> { id: RequestId, range: Range, outcome: WholeOutcome<T> }

// Taking either of these would give a caller a second reply, or data that's out of place.
pub type BadAnswer = not_awaited(RequestId) | different_unit(RequestId)

BadAnswer is Shown {
  fn text(self) -> Text {
    match self {
      :not_awaited(id) => "request {id}'s piece was answered already, or isn't this collector's"
      :different_unit(id) => "request {id}'s data isn't in the unit of its earlier pieces"
    }
  }
}

// A collector serves one queue, whose store holds items of type T.
pub type Collector<T: Owned + Copy> { assemblies: Map<RequestId, Assembly<T>> = Map() }

pub fn Collector.new() -> Collector<T> { Collector {} }

// Whether every large request has had its reply.
pub fn Collector.is_empty(self) -> Bool { @assemblies.is_empty() }

// This isn't a method, since only the queue may call it.
pub fn await_pieces<T: Owned + Copy>(
  edit collector: Collector<T>,
  whole: Request,
  take pieces: List<Range>,
) {
  if collector.assemblies.has(whole.id) { collector_serves_two_queues() }
  collector.assemblies[whole.id] = Assembly<T>.new(whole.kind, whole.range, pieces)
}

pub fn collector_serves_two_queues() -> never { panic("each queue needs a collector of its own") }

// Like `Dispatch.divide`. A piece only gives a reply if it's its request's last to be answered.
pub fn Collector.divide(edit self, dispatch: Dispatch, failed: [Range] = []) -> List<WholeReply<T>>
    fails Mismatch | BadAnswer {
  outcomes = dispatch.piecemeal().divide(failed).map(reply => match reply.outcome {
    :done => WholeOutcome<T>.done([])
    :failed(own) => :failed(own)
  })

  @collect(dispatch, outcomes, none)
}

// Like `Dispatch.scatter`. Each caller's data is copied, so `data` needn't outlive the call.
pub fn Collector.scatter(
  edit self,
  dispatch: Dispatch,
  data: [T],
  failed: [Range] = [],
  unit: Unit = 1,
) -> List<WholeReply<T>> fails Mismatch | BadAnswer {
  require dispatch.kind == :read

  outcomes = dispatch.piecemeal().scatter(data, failed, unit).map(reply => match reply.outcome {
    :done(own) => WholeOutcome<T>.done(copy own)
    :failed(own) => :failed(own)
  })

  @collect(dispatch, outcomes, if data.is_empty() { none } else { unit })
}

// Like `Dispatch.divide_prefix`. A piece's retry is a job for that piece alone, and the piece isn't
// answered until that job is.
pub fn Collector.divide_prefix(edit self, dispatch: Dispatch, count: Count) -> List<WholeReply<T>>
    fails Mismatch | BadAnswer {
  var outcomes = List<WholeOutcome<T>>()
  for at, reply in dispatch.piecemeal().divide_prefix(count) {
    outcomes.push(match reply.outcome {
      :done => :done([])
      :failed(rest) => :failed([rest])
      :retry(_) => :retry(dispatch.retry_of(dispatch.parts[at]))
    })
  }

  @collect(dispatch, outcomes, none)
}

// Like `Dispatch.scatter_prefix`.
pub fn Collector.scatter_prefix(
  edit self,
  dispatch: Dispatch,
  data: [T],
  unit: Unit = 1,
) -> List<WholeReply<T>> fails Mismatch | BadAnswer {
  require dispatch.kind == :read

  var outcomes = List<WholeOutcome<T>>()
  for at, reply in dispatch.piecemeal().scatter_prefix(data, unit) {
    outcomes.push(match reply.outcome {
      :done(own) => :done(copy own)
      :failed(rest) => :failed([rest])
      :retry(_) => :retry(dispatch.retry_of(dispatch.parts[at]))
    })
  }

  @collect(dispatch, outcomes, if data.is_empty() { none } else { unit })
}

// Takes an outcome for each part, and the unit of the data if there was any.
fn Collector.collect(
  edit self,
  dispatch: Dispatch,
  take outcomes: List<WholeOutcome<T>>,
  data_unit: Unit?,
) -> List<WholeReply<T>> fails BadAnswer {
  // Every piece is checked before any is kept, so that a refusal changes nothing.
  for at, part in dispatch.parts {
    if part.piece_of is not none { @check(dispatch, part, unit_of(outcomes[at], data_unit)) }
  }

  var replies = List<WholeReply<T>>()
  for at, outcome in take outcomes {
    part = dispatch.parts[at]
    whole_outcome = if part.piece_of is none {
      outcome
    } else {
      @keep(dispatch, part, outcome, data_unit) else continue
    }

    replies.push(WholeReply { id: part.id, range: part.whole_range(), outcome: whole_outcome })
  }

  replies
}

// A piece that's done with no data has 0 items for each position. Joining it to one that has data
// would leave a hole.
fn unit_of<T: Owned>(outcome: WholeOutcome<T>, data_unit: Unit?) -> Int? {
  if data_unit is some(unit) { Int(unit) } else if outcome is :done(_) { 0 } else { none }
}

fn Collector.check(self, dispatch: Dispatch, piece: Part, unit: Int?) fails BadAnswer {
  assembly = @assemblies.get(piece.id) else fail :not_awaited(piece.id)
  is_awaited = assembly.kind == dispatch.kind
    and assembly.whole == piece.piece_of
    and assembly.find_awaited(piece.range, dispatch.is_retry) is not none
  if not is_awaited { fail :not_awaited(piece.id) }
  if not assembly.allows_unit(unit) { fail :different_unit(piece.id) }
}

// Keeps a piece's outcome, and returns what the program has to hear of now, if anything.
fn Collector.keep(
  edit self,
  dispatch: Dispatch,
  piece: Part,
  take outcome: WholeOutcome<T>,
  data_unit: Unit?,
) -> WholeOutcome<T>? {
  edit assembly = @assemblies[piece.id]
  at = assembly.find_awaited(piece.range, dispatch.is_retry) else panic("the piece was checked")
  unit = unit_of(outcome, data_unit)
  if assembly.record(at, outcome, unit) is some(job) { return :retry(job) }
  if assembly.unanswered > 0 { return none }

  joined = assembly.join()
  @assemblies.swap_remove(piece.id)
  joined
}
