// Uses a dispatch's map to move data and failures between the store and the original callers.
part of merging

// A failure lists the positions of the caller's own range that failed, in ascending order.
pub type Outcome = done | failed(List<Range>)
pub data Reply { id: RequestId, range: Range, outcome: Outcome }

// Each of these is a sign that the result is another dispatch's or is in the wrong units, so that
// dividing it would give callers wrong answers.
pub type Mismatch = failure_elsewhere(Range)

Mismatch is Shown {
  fn text(self) -> Text {
    match self {
      :failure_elsewhere(range) => "the failed range {range} lies outside the dispatch"
    }
  }
}

// Returns a reply for each part, given the ranges of the store that failed. Those may come in any
// order, overlap, and reach past the dispatch. A failure in a bridged gap affects nobody.
pub fn Dispatch.divide(self, failed: [Range] = []) -> List<Reply> fails Mismatch {
  claim succeeds == failed.all(range => range.overlaps(@range))
  claim if succeeds {
    result.size == @parts.size and every i, reply in result {
      reply.id == @parts[i].id
        and reply.range == @parts[i].range
        and is_outcome_of(reply.outcome, reply.range, failed)
    }
  }

  if failed.first_where(range => not range.overlaps(@range)) is some(stray) {
    fail :failure_elsewhere(stray)
  }

  failures = RangeSet.of(failed)
  @parts.map(part => Reply {
    id: part.id,
    range: part.range,
    outcome: outcome_of(part.range, failures),
  })
}

fn outcome_of(asked: Range, failures: RangeSet) -> Outcome {
  claim is_outcome_of(result, asked, failures.ranges)

  own = failures.within(asked)
  if own.is_empty() { :done } else { :failed(own) }
}

// A caller hears of exactly the failed positions that it asked for.
pub spec fn is_outcome_of(outcome: Outcome, asked: Range, failed: [Range]) -> Bool {
  match outcome {
    :done => every position: Int { not (asked.has(position) and covers(failed, position)) }
    :failed(own) => own.size > 0 and every position: Int {
      covers(own, position) == (asked.has(position) and covers(failed, position))
    }
  }
}
