fn Ledger.serve(edit self, request: Request) -> List<Request> {
  expect @state_of(request) == :ready
  @start(request)
  @finish(request)
}

test "only an overlap with a write holds a request back" {
  var ledger = Ledger()
  reads = [ledger.add(:read, Range(0, 4)), ledger.add(:read, Range(2, 6))]
  beside = ledger.add(:write, Range(6, 8))
  across = ledger.add(:read, Range(5, 7))
  expect [reads[0], reads[1], beside].all(request => ledger.state_of(request) == :ready)
  expect ledger.state_of(across) == :blocked(beside.id)
}

test "a request waits until each one before it has finished, and not just started" {
  var ledger = Ledger()
  left = ledger.add(:write, Range(0, 2))
  right = ledger.add(:read, Range(2, 4))
  both = ledger.add(:write, Range(0, 4))

  ledger.start(left)
  expect ledger.serve(right) == [both] and ledger.state_of(both) == :blocked(left.id)
  expect ledger.finish(left) == [both] and ledger.state_of(both) == :ready
  expect ledger.size() == 1
}

test "in a run of writes to one place, each wakes only the next" {
  var ledger = Ledger(), writes = List<Request>()
  for _ in 0..5 { writes.push(ledger.add(:write, Range(0, 4))) }
  for at in 0..4 { expect ledger.serve(writes[at]) == [writes[at + 1]] }
}

test "a crowd behind many writes looks again only a few times each, in whatever order they finish" {
  var ledger = Ledger(), writes = List<Request>(), reads = List<Request>(), looks = 0
  for at in 0..256 { writes.push(ledger.add(:write, Range(at, at + 1))) }
  for _ in 0..64 { reads.push(ledger.add(:read, Range(0, 256))) }

  order = each("ascending", "descending", "as one read hurries them")
  while not writes.is_empty() {
    next = match order {
      "ascending" => 0
      "descending" => writes.size - 1
      else => try writes.find_where(write => write.id == ledger.blocker_of(reads[0].id))
    }

    looks += ledger.serve(writes.remove(next)).size
  }

  expect looks <= 256 + 64 * 10 and reads.all(request => ledger.state_of(request) == :ready)
}
