// Holds the answers for one large request's pieces, and joins them once it has them all.
import ./merging { Dispatch }
import ./range { Range }
import ./range_set { RangeSet }
import ./request { Kind }

// A write that's done has no data. A failure lists the positions that failed, in ascending order.
// A retry only comes from the prefix calls, and means that the reply is still to come.
pub type WholeOutcome<T: Owned> = done(List<T>) | failed(List<Range>) | retry(Dispatch)

pub type Progress<T: Owned> = awaited | retrying | done(List<T>) | failed(List<Range>)

pub type Assembly<T: Owned> {
  pub readonly kind: Kind,
  pub readonly whole: Range,
  pub readonly pieces: List<Range>,
  pub readonly progress: List<Progress<T>>,
  pub readonly unanswered: Int,
  // How many items there are for each position, once an answer has shown that.
  pub readonly unit: Int? = none,
}

pub fn Assembly.new(kind: Kind, whole: Range, take pieces: List<Range>) -> Assembly<T> {
  progress = List.filled_by(pieces.size, _ => Progress<T>.awaited)
  Assembly { kind, whole, unanswered: pieces.size, pieces, progress }
}

// Returns the piece's index, if it's waiting for the answer to this kind of job.
pub fn Assembly.find_awaited(self, piece: Range, is_retry: Bool) -> Size? {
  at = @pieces.partition_point(range => range.start < piece.start)
  if @pieces.get(at) != piece { return none }

  is_awaited = match @progress[at] {
    :awaited => not is_retry
    :retrying => is_retry
    :done(_) | :failed(_) => false
  }

  if is_awaited { at } else { none }
}

pub fn Assembly.allows_unit(self, unit: Int?) -> Bool {
  unit is none or @unit is none or unit == @unit
}

// Keeps a piece's outcome. Returns its job if that's a retry, which leaves it unanswered.
pub fn Assembly.record(
  edit self,
  at: Size,
  take outcome: WholeOutcome<T>,
  unit: Int?,
) -> Dispatch? {
  match take outcome {
    :done(data) => @progress[at] = :done(data)
    :failed(ranges) => @progress[at] = :failed(ranges)
    :retry(job) => {
      @progress[at] = :retrying
      return job
    }
  }

  @unanswered -= 1
  @unit = @unit else unit
  none
}

pub fn Assembly.join<T: Owned + Copy>(self) -> WholeOutcome<T> {
  var data = List<T>(), failed = List<Range>()
  for progress in @progress {
    match progress {
      :done(own) => data.extend(own)
      :failed(own) => failed.extend(own)
      :awaited | :retrying => panic("a request is only joined once every piece is answered")
    }
  }

  if failed.is_empty() { :done(data) } else { :failed(RangeSet.of(failed).ranges) }
}
