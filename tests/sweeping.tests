// Examples of what a sweep has passed once a dispatch has gone, and of when it starts afresh.
import sweepqueue { Kind, Limits, Queue }

import ./helpers { Program, jobs_of, limits, ranges_of }

test "a range that fills up again doesn't keep the sweep from a distant request" {
  kind = each(Kind.all)
  var program = Program {
    queue: Queue(Limits { max_size: 4096, max_gap: 2 }, reads_first: each(false, true)),
  }

  program.submit(kind, 1_000_000, 1_000_001)

  var served = List<Text>()
  for _ in 0..3 {
    for i in 0..100 { program.submit(kind, i, i + 1) }
    dispatch = program.serve(at_most: 1)[0]
    served.push("{dispatch.range} for {dispatch.parts.size}")
  }

  // Writes that overlap can't share a dispatch.
  last = if kind == :read { "0..100 for 200" } else { "0..100 for 100" }
  expect served == ["0..100 for 100", "1000000..1000001 for 1", last]
}

test "the other kind keeps its turn inside a dispatch, and brings back nothing that was passed" {
  var program = Program {}
  for (start, end) in [(0, 4), (6, 10), (40, 42)] { program.submit(:read, start, end) }
  program.submit(:write, 4, 6)
  expect jobs_of(program.serve(at_most: 1)) == "read 0..10"
  program.submit(:read, 6, 10)
  expect jobs_of(program.serve()) == "write 4..6, read 40..42, read 6..10"
}

// Returns a program that has just served 20..24, and has a new request for the last part of that.
fn program_with_repeat(kind: Kind) -> Program {
  var program = Program { queue: Queue(limits, reads_first: each(false, true)) }
  for start in [20, 22, 60] { program.submit(kind, start, start + 2) }
  expect jobs_of(program.serve(at_most: 1)) == "{kind} 20..24"
  program.submit(kind, 22, 24)
  program
}

test "a request at the last part of a dispatch waits for the next sweep" {
  kind = each(Kind.all)
  var program = program_with_repeat(kind)
  expect jobs_of(program.serve()) == "{kind} 60..62, {kind} 22..24"
}

test "a request that was passed can still join a dispatch" {
  kind = each(Kind.all)
  var program = program_with_repeat(kind)
  program.submit(kind, 24, 26)
  expect jobs_of(program.serve()) == "{kind} 22..26, {kind} 60..62"
}

test "a jump starts the sweep afresh, for both kinds" {
  kind = each(Kind.all)
  var program = program_with_repeat(kind)
  jump_kind = each(Kind.all)
  program.submit(jump_kind, 0, 2, expires: 0)
  expect jobs_of(program.serve()) == "{jump_kind} 0..2, {kind} 22..24, {kind} 60..62"
}

test "so does a jump to the very request that the sweep would have come to" {
  var program = Program {}
  for (start, end) in [(0, 4), (6, 10), (40, 42)] { program.submit(:read, start, end) }
  expect jobs_of(program.serve(at_most: 1)) == "read 0..10"
  program.submit(:read, 6, 10)
  program.submit(:write, 4, 6, expires: 0)
  expect jobs_of(program.serve()) == "write 4..6, read 6..10, read 40..42"
}

test "a dispatch that starts the sweep afresh is passed like any other" {
  var program = Program {}
  program.submit(:read, 90, 92)
  expect jobs_of(program.serve()) == "read 90..92"

  program.submit(:read, 0, 4, expires: each(1000, 0))
  for (start, end) in [(6, 10), (40, 42)] { program.submit(:read, start, end) }
  program.submit(:write, 4, 6)
  expect jobs_of(program.serve(at_most: 1)) == "read 0..10"
  program.submit(:read, 6, 10)
  expect jobs_of(program.serve()) == "write 4..6, read 40..42, read 6..10"
}

test "with reads first, a read inside a write's dispatch doesn't bring that range back" {
  var program = Program { queue: Queue(limits, reads_first: true) }
  for (start, end) in [(0, 4), (4, 8), (8, 12), (40, 42)] { program.submit(:write, start, end) }
  expect jobs_of(program.serve(at_most: 1)) == "write 0..12"
  program.submit(:write, 8, 12)
  program.submit(:read, 4, 6)
  expect jobs_of(program.serve()) == "read 4..6, write 40..42, write 8..12"
}

test "the sweep keeps its place while the queue is empty" {
  var program = Program {}
  for start in [0, 6] { program.submit(:read, start, start + 4) }
  expect ranges_of(program.serve()) == "0..10"
  expect program.queue.is_empty() and program.send().is_empty()

  program.submit(:read, 2, 3)
  program.submit(:write, 4, 5)
  program.submit(:read, 40, 42)
  expect ranges_of(program.serve()) == "4..5 40..42 2..3"
}

test "the sweeps after a jump are still to be made once the queue has been empty" {
  var program = Program { queue: Queue(limits, sweep_after_jump: 2) }
  program.submit(:read, 50, 52, expires: 0)
  expect ranges_of(program.serve()) == "50..52"
  expect program.queue.is_empty() and program.send().is_empty()

  for start in [60, 70, 80] { program.submit(:read, start, start + 2) }
  program.submit(:read, 0, 2, expires: 0)
  expect ranges_of(program.serve()) == "60..62 70..72 0..2 80..82"
}
