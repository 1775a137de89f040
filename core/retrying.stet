// Divides the answer of a store that doesn't say which positions are bad.
//
// Such a store only tells how much succeeded from the start of a dispatch. All that's known of the
// rest is that some position in it is bad, so a caller that may be innocent is retried alone.
part of merging

// A number of positions.
pub type Count = Int where it >= 0

// A failure gives the rest of the dispatch, in which some position is bad. A retry is a job for
// that request alone.
pub type PrefixOutcome = done | failed(Range) | retry(Dispatch)
pub data PrefixReply { id: RequestId, range: Range, outcome: PrefixOutcome }

// A caller's data is borrowed from the dispatch's.
pub type PrefixReadOutcome<T> = done([T]) | failed(Range) | retry(Dispatch)
pub data PrefixReadReply<T> { id: RequestId, range: Range, outcome: PrefixReadOutcome<T> }

// Returns a reply for each part, given how many positions succeeded from the start of the dispatch.
// That's 0 if the store failed the whole job. Carry out the retries before finishing the dispatch.
pub fn Dispatch.divide_prefix(self, count: Count) -> List<PrefixReply> fails Mismatch {
  require not @has_pieces()

  claim never panics
  claim terminates
  claim succeeds == (count <= @range.size())
  claim if succeeds {
    result.size == @parts.size and every i, reply in result {
      reply.id == @parts[i].id and reply.range == @parts[i].range and match reply.outcome {
        :done => @spares(@parts[i], count)
        :failed(rest) => @blames(@parts[i], count, rest)
        :retry(job) => @retries(@parts[i], count, job)
      }
    }
  }

  // Retrying comes to an end.
  claim if succeeds and @is_retry {
    every reply in result { reply.outcome is not :retry(_) }
  }

  if count > @range.size() { fail :too_much_data }

  @parts.map(part => PrefixReply {
    id: part.id,
    range: part.range,
    outcome: @prefix_outcome_of(part, count),
  })
}

// Like `divide_prefix`, for a read, given the data that it got from the start of the dispatch. A
// position whose data is incomplete didn't succeed.
pub fn Dispatch.scatter_prefix<T>(self, data: [T], unit: Unit = 1) -> List<PrefixReadReply<T>>
    fails Mismatch {
  from data
  require @kind == :read
  require not @has_pieces()

  claim never panics
  claim terminates
  claim succeeds == (data.size <= @range.size() * unit)
  claim if succeeds {
    result.size == @parts.size and every i, reply in result {
      reply.id == @parts[i].id and reply.range == @parts[i].range and match reply.outcome {
        :done(own) => @spares(@parts[i], data.size / unit)
          and is_read_outcome_of(:done(own), reply.range, @range.start, data, [], unit)
        :failed(rest) => @blames(@parts[i], data.size / unit, rest)
        :retry(job) => @retries(@parts[i], data.size / unit, job)
      }
    }
  }

  claim if succeeds and @is_retry {
    every reply in result { reply.outcome is not :retry(_) }
  }

  var replies = List<PrefixReadReply<T>>()
  for reply in @divide_prefix(@positions_in(data, unit)) {
    range = reply.range
    outcome: PrefixReadOutcome<T> = match reply.outcome {
      :done => :done(@share_of(range, data, unit))
      :failed(rest) => :failed(rest)
      :retry(job) => :retry(job)
    }

    replies.push(PrefixReadReply { id: reply.id, range, outcome })
  }

  replies
}

// The part may be a piece, and its retry is then a job for that piece.
internal fn Dispatch.prefix_outcome_of(self, part: Part, count: Count) -> PrefixOutcome {
  proved require @range.contains(part.range) and count <= @range.size()
  proved require part.whole_range().contains(part.range)
  claim match result {
    :done => @spares(part, count)
    :failed(rest) => @blames(part, count, rest)
    :retry(job) => @retries(part, count, job)
  }

  rest_start = @range.start + count
  if part.range.end <= rest_start { return :done }

  rest = Range { start: rest_start, end: @range.end }
  if part.range.contains(rest) { return :failed(rest) }

  // These positions show that the part has some of the rest, and lacks some.
  prove part.range.has(part.range.end - 1) and @has_in_rest(part.range.end - 1, count)
  spec lacked = if part.range.has(rest.start) { rest.end - 1 } else { rest.start }
  prove @has_in_rest(lacked, count) and not part.range.has(lacked)

  alone = Part { ..part, offset: 0 }
  :retry(Dispatch { kind: @kind, range: part.range, parts: [alone], is_retry: true })
}

// The claims above are written in these terms, where `count` positions have succeeded.

pub spec fn Dispatch.has_in_rest(self, position: Int, count: Int) -> Bool {
  @range.start + count <= position < @range.end
}

// None of the part's range is in the rest.
pub spec fn Dispatch.spares(self, part: Part, count: Int) -> Bool {
  every position: Int {
    not (part.range.has(position) and @has_in_rest(position, count))
  }
}

// The failed range is the rest, and all of it is the part's own.
pub spec fn Dispatch.blames(self, part: Part, count: Int, failed: Range) -> Bool {
  every position: Int {
    failed.has(position) == @has_in_rest(position, count)
      and if failed.has(position) { part.range.has(position) }
  }
}

// The part has some of the rest but not all, and the job is for all of that part and no other.
pub spec fn Dispatch.retries(self, part: Part, count: Int, job: Dispatch) -> Bool {
  not @spares(part, count)
    and (any position: Int {
      @has_in_rest(position, count) and not part.range.has(position)
    })
    and job.is_retry
    and job.kind == @kind
    and job.range == part.range
    and job.parts == [Part { ..part, offset: 0 }]
}
