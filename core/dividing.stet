// Uses a dispatch's map to move data and failures between the store and the original callers.
part of merging

// A failure lists the positions of the caller's own range that failed, in ascending order.
pub type Outcome = done | failed(List<Range>)
pub data Reply { id: RequestId, range: Range, outcome: Outcome }

// A caller's data is borrowed from the dispatch's.
pub type ReadOutcome<T> = done([T]) | failed(List<Range>)
pub data ReadReply<T> { id: RequestId, range: Range, outcome: ReadOutcome<T> }

// How many items of data there are for each position, such as the bytes in a block.
pub type Unit = Int where it >= 1

// Each of these is a sign that something belongs to another dispatch or is in the wrong units.
// Carrying on would give callers wrong answers, or write data in the wrong place.
pub type Mismatch =
  | failure_elsewhere(Range)
  | too_much_data
  | no_payload(RequestId)
  | wrong_payload_size(RequestId)

Mismatch is Shown {
  fn text(self) -> Text {
    match self {
      :failure_elsewhere(range) => "the failed range {range} lies outside the dispatch"
      :too_much_data => "there's more data than the dispatch asked for"
      :no_payload(id) => "request {id} has no payload"
      :wrong_payload_size(id) => "request {id}'s payload isn't the size of its range"
    }
  }
}

// Returns a reply for each part, given the ranges of the store that failed. Those may come in any
// order, overlap, and reach past the dispatch. A failure in a bridged gap affects nobody.
pub fn Dispatch.divide(self, failed: [Range] = []) -> List<Reply> fails Mismatch {
  require not @has_pieces()

  claim never panics
  claim terminates
  claim succeeds == failed.all(range => range.overlaps(@range))
  claim if succeeds {
    result.size == @parts.size and every i, reply in result {
      reply.id == @parts[i].id
        and reply.range == @parts[i].range
        and is_outcome_of(reply.outcome, reply.range, failed)
    }
  }

  if failed.first_where(range => not range.overlaps(@range)) is some(stray) {
    fail :failure_elsewhere(stray)
  }

  failures = RangeSet.of(failed)
  @parts.map(part => Reply {
    id: part.id,
    range: part.range,
    outcome: outcome_of(part.range, failures),
  })
}

// Like `divide`, for a read, and gives each caller its own slice of the data. The data begins at
// the start of the dispatch. If it stops short, the positions that it lacks count as failed.
pub fn Dispatch.scatter<T>(
  self,
  data: [T],
  failed: [Range] = [],
  unit: Unit = 1,
) -> List<ReadReply<T>> fails Mismatch {
  from data
  require @kind == :read
  require not @has_pieces()

  claim never panics
  claim terminates
  claim succeeds
    == (data.size <= @range.size() * unit and failed.all(range => range.overlaps(@range)))
  claim if succeeds {
    result.size == @parts.size and every i, reply in result {
      reply.id == @parts[i].id
        and reply.range == @parts[i].range
        and is_read_outcome_of(reply.outcome, reply.range, @range.start, data, failed, unit)
    }
  }

  data_end = @range.start + @positions_in(data, unit)
  var lost = copy failed
  if data_end < @range.end { lost.push(Range { start: data_end, end: @range.end }) }

  var replies = List<ReadReply<T>>()
  for reply in @divide(lost) {
    range = reply.range
    prove if reply.outcome is :done { range.has(range.end - 1) and not covers(lost, range.end - 1) }

    // So the data reaches the end of the slice below.
    prove if reply.outcome is :done {
      range.end <= data_end and (range.end - @range.start) * unit <= data.size
    }

    outcome: ReadOutcome<T> = match reply.outcome {
      :done => :done(@share_of(range, data, unit))
      :failed(own) => :failed(own)
    }

    replies.push(ReadReply { id: reply.id, range, outcome })
  }

  replies
}

// How many positions a read's data is complete for.
internal fn Dispatch.positions_in<T>(self, data: [T], unit: Unit) -> Count fails Mismatch {
  if data.size.ceil_div(unit) > @range.size() { fail :too_much_data }
  data.size / unit
}

// The part of a read's data that's for this range.
internal fn Dispatch.share_of<T>(self, range: Range, data: [T], unit: Unit) -> [T] {
  from data
  proved require @range.start <= range.start and (range.end - @range.start) * unit <= data.size

  data[(range.start - @range.start) * unit..(range.end - @range.start) * unit]
}

// Joins the payloads of a write's parts into the data for its whole range. A large request has one
// payload for all of its range, and each piece takes its share of that.
pub fn Dispatch.gather<T: Copy + Owned>(
  self,
  payloads: Map<RequestId, List<T>>,
  unit: Unit = 1,
) -> List<T> fails Mismatch {
  require @kind == :write

  claim never panics
  claim terminates
  claim succeeds == every part in @parts {
    payloads.get(part.id) is some(payload) and payload.size == part.whole_range().size() * unit
  }

  claim if succeeds {
    result.size == @range.size() * unit
      and every part in @parts { is_placed(part, result, payloads, unit) }
  }

  var data = List<T>()
  for at, part in @parts {
    invariant data.size
      == if at == 0 { 0 } else { (@parts[at - 1].range.end - @range.start) * unit }

    // The payloads so far are in their places, and this one begins where they end.
    invariant every done in @parts[..at] { is_placed(done, data, payloads, unit) }

    payload = payloads.get(part.id) else fail :no_payload(part.id)
    whole = part.whole_range()
    if whole.size().checked_mul(unit) != payload.size { fail :wrong_payload_size(part.id) }
    data.extend(
      payload[(part.range.start - whole.start) * unit..(part.range.end - whole.start) * unit]
    )
  }

  // The last part ends where the dispatch does.
  prove @parts[@parts.size - 1].range.end == @range.end
  data
}

fn outcome_of(asked: Range, failures: RangeSet) -> Outcome {
  claim is_outcome_of(result, asked, failures.ranges)

  own = failures.within(asked)
  if own.is_empty() { :done } else { :failed(own) }
}

// A caller hears of exactly the failed positions that it asked for, as ascending ranges that don't
// touch.
pub spec fn is_outcome_of(outcome: Outcome, asked: Range, failed: [Range]) -> Bool {
  match outcome {
    :done => every position: Int { not (asked.has(position) and covers(failed, position)) }
    :failed(own) => own.size > 0 and are_apart(own) and every position: Int {
      covers(own, position) == (asked.has(position) and covers(failed, position))
    }
  }
}

// The same, where positions past the end of the data have failed too. A caller with no failure
// gets the data for exactly the positions that it asked for.
pub spec fn is_read_outcome_of<T>(
  outcome: ReadOutcome<T>,
  asked: Range,
  data_start: Int,
  data: [T],
  failed: [Range],
  unit: Unit,
) -> Bool {
  data_end = data_start + data.size / unit
  match outcome {
    :done(own) => data_start <= asked.start
      and asked.end <= data_end
      and is_outcome_of(:done, asked, failed)
      and identical(own, data[(asked.start - data_start) * unit..(asked.end - data_start) * unit])
    :failed(own) => own.size > 0 and are_apart(own) and every position: Int {
      covers(own, position)
        == (asked.has(position) and (covers(failed, position) or position >= data_end))
    }
  }
}

// The part's share of its payload lies in the data, at the part's offset.
pub spec fn is_placed<T>(
  part: Part,
  data: [T],
  payloads: Map<RequestId, List<T>>,
  unit: Unit,
) -> Bool {
  (first, size) = (part.offset * unit, part.range.size() * unit)
  skipped = if part.piece_of is some(whole) { (part.range.start - whole.start) * unit } else { 0 }
  payloads.get(part.id) is some(payload)
    and 0 <= first <= data.size - size
    and 0 <= skipped <= payload.size - size
    and identical(data[first..first + size], payload[skipped..skipped + size])
}
