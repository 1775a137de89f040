// Holds the answers for one large request's pieces, and joins them once it has them all.
import ./contents { Contents }
import ./cutting { are_ascending }
import ./merging { Dispatch, lie_end_to_end }
import ./range { Range }
import ./range_set { RangeSet, are_apart, covers }
import ./request { Kind }

// A write that's done has no data. A failure lists the positions that failed, in ascending order.
// A retry only comes from the prefix calls, and means that the reply is still to come.
pub type WholeOutcome<T: Owned> = done(List<T>) | failed(List<Range>) | retry(Dispatch)

pub type Progress<T: Owned> = awaited | retrying | done(List<T>) | failed(List<Range>)

pub type Assembly<T: Owned> {
  pub readonly kind: Kind,
  pub readonly whole: Range,
  pub readonly pieces: List<Range>,
  pub readonly progress: List<Progress<T>>,
  pub readonly unanswered: Int,
  // A read has no data until an answer with data has settled one of its pieces, even as failed.
  pub readonly contents: Contents,
}
  claim lie_end_to_end(@pieces, @whole) and are_ascending(@pieces)
  claim @progress.size == @pieces.size
  claim @unanswered == @progress.count(progress => progress is :awaited | :retrying)
  claim @contents.is_for(@kind)
  claim every i, progress in @progress {
    (if progress is :done(data) {
      @contents is not :no_data and data.size == @pieces[i].size() * @contents.items_per_position()
    }) and if progress is :failed(ranges) { ranges.size > 0 }
  }

// Whether this outcome would call a reader done, in an answer that had no data.
pub fn lacks_data<T: Owned>(outcome: WholeOutcome<T>, contents: Contents) -> Bool {
  contents is :no_data and outcome is :done(_)
}

pub fn Assembly.new(kind: Kind, whole: Range, take pieces: List<Range>) -> Assembly<T> {
  proved require lie_end_to_end(pieces, whole) and are_ascending(pieces)
  claim result.kind == kind and result.whole == whole and result.pieces == old pieces
  claim result.unanswered > 0 and every progress in result.progress { progress is :awaited }

  progress = List.filled_by(pieces.size, _ => Progress<T>.awaited)
  contents = Contents.without_data(kind)
  Assembly { kind, whole, unanswered: pieces.size, pieces, progress, contents }
}

// Returns the piece's index, if it's waiting for the answer to this kind of job.
pub fn Assembly.find_awaited(self, piece: Range, is_retry: Bool) -> Size? {
  claim if result is some(at) {
    at < @pieces.size and @pieces[at] == piece and @awaits_at(at, is_retry)
  } else {
    not @awaits(piece, is_retry)
  }

  at = @pieces.partition_point(range => range.start < piece.start)
  if @pieces.get(at) != piece { return none }

  is_awaited = match @progress[at] {
    :awaited => not is_retry
    :retrying => is_retry
    :done(_) | :failed(_) => false
  }

  if is_awaited { at } else { none }
}

// Keeps a piece's outcome. Returns its job if that's a retry, which leaves it unanswered.
pub fn Assembly.record(
  edit self,
  at: Size,
  take outcome: WholeOutcome<T>,
  contents: Contents,
) -> Dispatch? {
  proved require at < @pieces.size and @progress[at] is :awaited | :retrying
  proved require contents.is_for(@kind) and not @contents.clashes_with(contents)
  proved require suits(outcome, @pieces[at], contents) and not lacks_data(outcome, contents)
  claim @kind == old @kind and @whole == old @whole and @pieces == old @pieces
  claim every i, progress in @progress { i == at or identical(progress, (old @progress)[i]) }
  claim match old outcome {
    :done(data) => result is none and @progress[at] is :done(kept) and identical(kept, data)
    :failed(ranges) => result is none and @progress[at] is :failed(kept) and kept == ranges
    :retry(job) => result == job and @progress[at] is :retrying
  }

  claim @unanswered == old @unanswered - Int(result is none)
  claim never panics

  match take outcome {
    :done(data) => @progress[at] = :done(data)
    :failed(ranges) => @progress[at] = :failed(ranges)
    :retry(job) => {
      @progress[at] = :retrying
      return job
    }
  }

  @unanswered -= 1
  if contents is :data(_) { @contents = contents }
  none
}

pub fn Assembly.join<T: Owned + Copy>(self) -> WholeOutcome<T> {
  proved require @unanswered == 0
  claim match result {
    :done(data) => data.size == @whole.size() * @contents.items_per_position()
      and every i in 0..@pieces.size { @is_placed(i, data) }
    :failed(ranges) => ranges.size > 0 and are_apart(ranges) and every position: Int {
      covers(ranges, position) == has_failure_at(@progress, position)
    }
    :retry(_) => false
  }

  claim terminates
  claim never panics

  var data = List<T>(), failed = List<Range>()
  for at, progress in @progress {
    // The failures so far have been gathered, and until there's one, so has the data.
    invariant every position: Int {
      covers(failed, position) == has_failure_at(@progress[..at], position)
    }

    invariant if failed.is_empty() {
      data.size
        == if at == 0 {
          0
        } else {
          (@pieces[at - 1].end - @whole.start) * @contents.items_per_position()
        }
    }

    invariant if failed.is_empty() {
      every i in 0..at { @is_placed(i, data) }
    }

    match progress {
      :done(own) => data.extend(own)
      :failed(own) => failed.extend(own)
      :awaited | :retrying => panic("a request is only joined once every piece is answered")
    }
  }

  prove if not failed.is_empty() { covers(failed, failed[0].start) }
  if failed.is_empty() { :done(data) } else { :failed(RangeSet.of(failed).ranges) }
}

pub spec fn Assembly.awaits_at(self, at: Int, is_retry: Bool) -> Bool {
  0 <= at < @progress.size
    and if is_retry { @progress[at] is :retrying } else { @progress[at] is :awaited }
}

pub spec fn Assembly.awaits(self, piece: Range, is_retry: Bool) -> Bool {
  any i, range in @pieces { range == piece and @awaits_at(i, is_retry) }
}

// The position is in a piece that's done.
pub spec fn Assembly.has_succeeded(self, position: Int) -> Bool {
  any i, range in @pieces { range.has(position) and @progress[i] is :done(_) }
}

// Data is the size of its range, and a failure is somewhere.
pub spec fn suits<T: Owned>(outcome: WholeOutcome<T>, range: Range, contents: Contents) -> Bool {
  (if outcome is :done(data) { data.size == range.size() * contents.items_per_position() })
    and if outcome is :failed(ranges) { ranges.size > 0 }
}

// The piece is done, and its data lies at its own place in the whole's.
spec fn Assembly.is_placed(self, at: Int, data: [T]) -> Bool {
  if not 0 <= at < @pieces.size { return false }

  first = (@pieces[at].start - @whole.start) * @contents.items_per_position()
  @progress[at] is :done(own)
    and 0 <= first <= data.size - own.size
    and identical(data[first..first + own.size], own[..])
}

spec fn has_failure_at<T: Owned>(progress: [Progress<T>], position: Int) -> Bool {
  any one in progress { one is :failed(ranges) and covers(ranges, position) }
}

// Each of the whole's positions is in one of its pieces.
pub proof fn leave_no_hole(pieces: [Range], whole: Range, position: Int) {
  require lie_end_to_end(pieces, whole) and whole.has(position)
  claim any piece in pieces { piece.has(position) }

  last = pieces[pieces.size - 1]
  if position < last.start {
    leave_no_hole(
      pieces[..pieces.size - 1],
      Range { start: whole.start, end: last.start },
      position,
    )
  }
}
