// A set of positions, kept as sorted ranges so that the part within a range is quick to find.
import ./range { Range }

pub type RangeSet { pub readonly ranges: List<Range> }
  claim are_apart(@ranges)

// The ranges may come in any order, and may overlap.
pub fn RangeSet.of(ranges: [Range]) -> RangeSet {
  claim every position: Int { covers(result.ranges, position) == covers(ranges, position) }

  by_start = ranges.sorted_by(range => range.start)
  var joined = List<Range>()
  for at, range in by_start {
    invariant every kept in joined {
      every i in at..by_start.size { kept.start <= by_start[i].start }
    }

    invariant every position: Int { covers(joined, position) == covers(by_start[..at], position) }

    if joined.last() is some(last) and range.start <= last.end {
      joined[joined.size - 1] = last.span(range)
    } else {
      joined.push(range)
    }
  }

  RangeSet { ranges: joined }
}

// Returns the set's positions that lie within the bounds, as ranges in ascending order.
pub fn RangeSet.within(self, bounds: Range) -> List<Range> {
  claim are_apart(result)
  claim every position: Int {
    covers(result, position) == (bounds.has(position) and covers(@ranges, position))
  }

  first = @ranges.partition_point(range => range.end <= bounds.start)
  last = @ranges.partition_point(range => range.start < bounds.end)
  @ranges[first..last].map(range => Range {
    start: max(range.start, bounds.start),
    end: min(range.end, bounds.end),
  })
}

pub spec fn covers(ranges: [Range], position: Int) -> Bool {
  any range in ranges { range.start <= position < range.end }
}

// The ranges are in ascending order, and no two of them touch.
pub spec fn are_apart(ranges: [Range]) -> Bool {
  every j in 0..ranges.size {
    every i in 0..j { ranges[i].end < ranges[j].start }
  }
}
