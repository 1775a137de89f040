fn piece_for(id: Int, kind: Kind, start: Int, end: Int) -> Piece {
  Piece { id: RequestId(id), kind, range: Range(start, end) }
}

// Whether a request for start..end can join one of the same kind for 10..14.
fn joins(kind: Kind, side: Side, start: Int, end: Int) -> Bool {
  var batch = Batch(piece_for(0, kind, 10, 14), Limits { max_size: 10, max_gap: 2 })
  batch.join(piece_for(1, kind, start, end), side)
}

test joins {
  // Reads may touch, overlap or leave a small gap.
  :read, :ahead, 14, 15  => true
  :read, :ahead, 10, 14  => true
  :read, :ahead, 16, 17  => true
  :read, :ahead, 17, 18  => false
  :read, :behind, 7, 8   => true
  :read, :behind, 6, 7   => false
  :read, :behind, 9, 16  => true

  // Writes have to touch exactly.
  :write, :ahead, 14, 15 => true
  :write, :ahead, 15, 16 => false
  :write, :ahead, 13, 15 => false
  :write, :behind, 9, 10 => true
  :write, :behind, 8, 9  => false
  :write, :behind, 9, 11 => false

  // The size limit counts the gap too.
  :read, :ahead, 16, 20  => true
  :read, :ahead, 16, 21  => false
  :write, :behind, 4, 10 => true
  :write, :behind, 3, 10 => false
}

test "a read never joins a write" {
  var batch = Batch(piece_for(0, :write, 0, 4), Limits { max_size: 10 })
  expect not batch.join(piece_for(1, :read, 4, 8), :ahead)
}

test "the map gives each request's offset from the start of the dispatch" {
  var batch = Batch(piece_for(0, :read, 10, 14), Limits { max_size: 20, max_gap: 2 })
  expect batch.join(piece_for(1, :read, 16, 18), :ahead)
  expect batch.join(piece_for(2, :read, 7, 11), :behind)

  dispatch = batch.to_dispatch(Pieces())
  expect dispatch.kind == :read and dispatch.range == Range(7, 18)
  expect dispatch.parts.map(part => (Int(part.id), part.offset)) == [(2, 0), (0, 3), (1, 9)]
}

// A dispatch of 10..20, whose parts are 10..14, 12..15 and 17..20.
fn three_reads() -> Dispatch {
  var batch = Batch(piece_for(0, :read, 10, 14), Limits { max_size: 10, max_gap: 2 })
  expect batch.join(piece_for(1, :read, 12, 15), :ahead)
  expect batch.join(piece_for(2, :read, 17, 20), :ahead)
  batch.to_dispatch(Pieces())
}

fn outcomes(failed: [Range]) -> List<Outcome> {
  three_reads().divide(failed).map(reply => reply.outcome)
}

test "a failure reaches only the callers whose ranges it touches" {
  expect outcomes([]) == [:done, :done, :done]
  expect outcomes([Range(10, 12)]) == [:failed([Range(10, 12)]), :done, :done]
  expect outcomes([Range(19, 64), Range(13, 18)])
    == [:failed([Range(13, 14)]), :failed([Range(13, 15)]), :failed([Range(17, 18), Range(19, 20)])]
}

test "a failure in a bridged gap reaches nobody" {
  expect outcomes([Range(15, 17)]) == [:done, :done, :done]
}

test "a failure that's given as an offset by mistake isn't taken for success" {
  expect outcomes([Range(0, 2)]) fails :failure_elsewhere(Range { start: 0, end: 2 })
}

// What each of the three reads receives, as text.
fn received(data: Str, failed: [Range], unit: Unit) -> List<Text> {
  three_reads().scatter(data.bytes, failed, unit).map(reply => match reply.outcome {
    :done(own) => own.utf8_lossy()
    :failed(own) => "failed {own}"
  })
}

test "each reader gets its own slice of the data" {
  expect received("abcdefghij", [], 1) == ["abcd", "cde", "hij"]
  expect received("aAbBcCdDeEfFgGhHiIjJ", [], 2) == ["aAbBcCdD", "cCdDeE", "hHiIjJ"]
  expect received("abcd???hij", [Range(14, 17)], 1) == ["abcd", "failed [14..15]", "hij"]
}

test "a short read fails the callers that it didn't reach" {
  expect received("abcdefgh", [], 1) == ["abcd", "cde", "failed [18..20]"]
  expect received("aAbBcCdDe", [], 2) == ["aAbBcCdD", "failed [14..15]", "failed [17..20]"]
  expect received("", [], 1) == ["failed [10..14]", "failed [12..15]", "failed [17..20]"]
  expect received("a", [], Int.max_value()) == received("", [], 1)
}

test "data in the wrong units isn't handed out" {
  expect received("aAbBcCdDeEfFgGhHiIjJ", [], 1) fails :too_much_data
  expect received("aAbBcCdDeEfFgGhHiIjJk", [], 2) fails :too_much_data
}

// Gathers payloads for request 0, which writes 12..13, and request 1, which writes 10..12.
fn gathered(payloads: [Str], unit: Unit) -> Text {
  var batch = Batch(piece_for(0, :write, 12, 13), Limits { max_size: 10 })
  expect batch.join(piece_for(1, :write, 10, 12), :behind)

  var by_id = Map<RequestId, List<u8>>()
  for id, payload in payloads { by_id[RequestId(id)] = copy payload.bytes }
  batch.to_dispatch(Pieces()).gather(by_id, unit).utf8_lossy()
}

test "payloads are gathered in order of position" {
  expect gathered(["c", "ab"], 1) == "abc"
  expect gathered(["cC", "aAbB"], 2) == "aAbBcC"
}

test "a missing or wrongly sized payload can't shift its neighbors' data" {
  expect gathered(["c"], 1) fails Mismatch.no_payload(RequestId(1))
  expect gathered(["bc", "a"], 1) fails Mismatch.wrong_payload_size(RequestId(1))
  expect gathered(["c", "ab"], Int.max_value()) fails Mismatch.wrong_payload_size(RequestId(1))
}
