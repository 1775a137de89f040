// Ranges of positions in a store. A position may stand for a byte, a block or a row.

pub type Position = Int where it >= 0

// The positions from start up to end, not including end. A range is never empty.
pub data Range { start: Position, end: Position } where start < end

pub data InvalidRange { start: Int, end: Int }

Range is Shown {
  fn text(self) -> Text { "{@start}..{@end}" }
}

InvalidRange is Shown {
  fn text(self) -> Text {
    "{@start}..{@end} isn't a range, which needs 0 <= start < end"
  }
}

pub fn Range.new(start: Int, end: Int) -> Range fails InvalidRange {
  claim succeeds == (0 <= start < end)
  claim if succeeds { result.start == start and result.end == end }

  if not 0 <= start < end { fail InvalidRange { start, end } }
  Range { start, end }
}

pub fn Range.size(self) -> Int {
  claim @has(@start + result - 1) and not @has(@start + result)

  @end - @start
}

pub fn Range.has(self, position: Int) -> Bool { @start <= position < @end }

pub fn Range.contains(self, other: Range) -> Bool { @start <= other.start and other.end <= @end }

pub fn Range.overlaps(self, other: Range) -> Bool {
  claim result == any position: Int { @has(position) and other.has(position) }

  @start < other.end and other.start < @end
}

// Returns the smallest range that contains both.
pub fn Range.span(self, other: Range) -> Range {
  Range { start: min(@start, other.start), end: max(@end, other.end) }
}
