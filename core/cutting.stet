// Where a request that's over the size limit is cut.
//
// Every request is cut at the same places, so that the pieces of overlapping reads can share trips.
import ./merging { MaxSize }
import ./range { Range }

pub const max_pieces = 65_536

// How many pieces `cut` would return. This takes no time, however many that is.
pub fn count_pieces(range: Range, max_size: MaxSize) -> Int {
  (range.end - 1) / max_size - range.start / max_size + 1
}

// Cuts a range at every multiple of the size limit, and returns the pieces in order of position.
pub fn cut(range: Range, max_size: MaxSize) -> List<Range> {
  var pieces = List<Range>(), start = range.start
  while start < range.end {
    // Adding first could overflow, since the next multiple may be past the largest position.
    end = start + min(max_size - start % max_size, range.end - start)
    pieces.push(Range { start, end })
    start = end
  }

  pieces
}
