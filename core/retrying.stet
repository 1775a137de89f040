// Divides the answer of a store that doesn't say which positions are bad.
//
// Such a store only tells how much succeeded from the start of a dispatch. All that's known of the
// rest is that some position in it is bad, so a caller that may be innocent is retried alone.
part of merging

// A number of positions.
pub type Count = Int where it >= 0

// A failure gives the rest of the dispatch, in which some position is bad. A retry is a job for
// that request alone.
pub type PrefixOutcome = done | failed(Range) | retry(Dispatch)
pub data PrefixReply { id: RequestId, range: Range, outcome: PrefixOutcome }

// A caller's data is borrowed from the dispatch's.
pub type PrefixReadOutcome<T> = done([T]) | failed(Range) | retry(Dispatch)
pub data PrefixReadReply<T> { id: RequestId, range: Range, outcome: PrefixReadOutcome<T> }

// Returns a reply for each part, given how many positions succeeded from the start of the dispatch.
// That's 0 if the store failed the whole job. Carry out the retries before finishing the dispatch.
pub fn Dispatch.divide_prefix(self, count: Count) -> List<PrefixReply> fails Mismatch {
  if count > @range.size() { fail :too_much_data }

  rest_start = @range.start + count
  @parts.map(part => PrefixReply {
    id: part.id,
    range: part.range,
    outcome: @prefix_outcome_of(part, rest_start),
  })
}

// Like `divide_prefix`, for a read, given the data that it got from the start of the dispatch. A
// position whose data is incomplete didn't succeed.
pub fn Dispatch.scatter_prefix<T>(self, data: [T], unit: Unit = 1) -> List<PrefixReadReply<T>>
    fails Mismatch {
  from data
  require @kind == :read

  if data.size.ceil_div(unit) > @range.size() { fail :too_much_data }

  var replies = List<PrefixReadReply<T>>()
  for reply in @divide_prefix(data.size / unit) {
    range = reply.range
    outcome: PrefixReadOutcome<T> = match reply.outcome {
      :done => :done(data[(range.start - @range.start) * unit..(range.end - @range.start) * unit])
      :failed(rest) => :failed(rest)
      :retry(job) => :retry(job)
    }

    replies.push(PrefixReadReply { id: reply.id, range, outcome })
  }

  replies
}

fn Dispatch.prefix_outcome_of(self, part: Part, rest_start: Position) -> PrefixOutcome {
  if part.range.end <= rest_start { return :done }

  rest = Range { start: rest_start, end: @range.end }
  if part.range.contains(rest) { return :failed(rest) }

  alone = Part { ..part, offset: 0 }
  :retry(Dispatch { kind: @kind, range: part.range, parts: [alone], is_retry: true })
}
