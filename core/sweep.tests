fn sweep_of(pieces: [(Kind, Int, Int)]) -> Sweep {
  var sweep = Sweep()
  for id, (kind, start, end) in pieces {
    sweep.add(Piece { id: RequestId(id), kind, range: Range(start, end) })
  }

  sweep
}

const limits = Limits { max_size: 10, max_gap: 2 }

fn Sweep.take_next(edit self) -> Text {
  seed = @next(reads_first: false) else return "nothing"
  batch = @take_batch(seed, limits)
  @pass(batch, Seed { piece: seed, is_jump: false })
  "{batch.kind} {batch.range} of {batch.pieces.size}"
}

test "a late arrival behind the sweep waits for the next one" {
  var sweep = sweep_of([(:write, 90, 91), (:read, 50, 51)])
  expect sweep.take_next() == "read 50..51 of 1"
  sweep.add(Piece { id: 2, kind: :read, range: Range(50, 51) })
  sweep.add(Piece { id: 3, kind: :write, range: Range(10, 11) })
  expect sweep.take_next() == "write 90..91 of 1"
  expect sweep.take_next() == "write 10..11 of 1"
  expect sweep.take_next() == "read 50..51 of 1"
  expect sweep.take_next() == "nothing"
}

test "the sweep doesn't skip a write in a gap that it bridged" {
  var sweep = sweep_of([(:read, 0, 2), (:write, 2, 4), (:read, 4, 6), (:read, 50, 51)])
  expect sweep.take_next() == "read 0..6 of 2"
  expect sweep.take_next() == "write 2..4 of 1"
}

test "nor a read that overlapped a batch but didn't fit" {
  var sweep = sweep_of([(:read, 0, 8), (:read, 6, 12), (:read, 50, 51)])
  expect sweep.take_next() == "read 0..8 of 1"
  expect sweep.take_next() == "read 6..12 of 1"
}

test "a batch grows ahead first, and then behind while there's room" {
  var sweep = sweep_of([(:write, 0, 3), (:write, 3, 6), (:write, 6, 9), (:write, 9, 12)])
  batch = sweep.take_batch(Piece { id: 2, kind: :write, range: Range(6, 9) }, limits)
  expect batch.range == Range(3, 12)
}
