// Where a request that's over the size limit is cut.
//
// Every request is cut at the same places, so that the pieces of overlapping reads can share trips.
import ./merging { MaxSize, lie_end_to_end }
import ./range { Range }

pub const max_pieces = 65_536

// How many pieces `cut` would return. This takes no time, however many that is.
pub fn count_pieces(range: Range, max_size: MaxSize) -> Int {
  claim never panics

  (range.end - 1) / max_size - range.start / max_size + 1
}

// Cuts a range at every multiple of the size limit, and returns the pieces in order of position.
pub fn cut(range: Range, max_size: MaxSize) -> List<Range> {
  claim lie_end_to_end(result, range) and are_ascending(result)
  claim every piece: Range { result.has(piece) == is_piece_of(piece, range, max_size) }
  claim result.size == count_pieces(range, max_size)
  claim terminates
  claim never panics

  var pieces = List<Range>(), start = range.start
  while start < range.end {
    invariant if start == range.start {
      pieces.is_empty()
    } else {
      lie_end_to_end(pieces, Range { start: range.start, end: start })
        and (start == range.end or start % max_size == 0)
        and pieces.size == (start - 1) / max_size - range.start / max_size + 1
    }

    invariant every piece: Range {
      pieces.has(piece) == (piece.start < start and is_piece_of(piece, range, max_size))
    }

    decreases range.end - start

    // Adding first could overflow, since the next multiple may be past the largest position.
    end = start + min(max_size - start % max_size, range.end - start)
    pieces.push(Range { start, end })
    start = end
  }

  pieces
}

// It runs from one multiple of the size limit to the next, or to an end of the whole.
pub spec fn is_piece_of(piece: Range, whole: Range, max_size: MaxSize) -> Bool {
  opaque
  multiple = piece.start - piece.start % max_size
  piece.start == max(whole.start, multiple) and piece.end == min(whole.end, multiple + max_size)
}

pub spec fn are_ascending(ranges: [Range]) -> Bool {
  every j in 0..ranges.size {
    every i in 0..j { ranges[i].end <= ranges[j].start }
  }
}

// Each piece fits in a dispatch, and no two of a large request's fit in the same one.
pub proof fn pieces_go_apart(whole: Range, max_size: MaxSize) {
  require whole.size() > max_size
  claim every piece: Range {
    if is_piece_of(piece, whole, max_size) { whole.contains(piece) and piece.size() <= max_size }
  }

  claim every a: Range {
    every b: Range {
      if is_piece_of(a, whole, max_size) and is_piece_of(b, whole, max_size) and a != b {
        a.span(b).size() > max_size
      }
    }
  }
}
