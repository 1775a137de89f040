// Examples of the order in which a queue that puts reads first serves its requests, and of what
// that gains on a simulated disk.
import random
import sweepqueue { Kind, Queue, Range, RequestId }

import ./helpers { Program, jobs_of, limits, tick }

fn with_reads_first() -> Program { Program { queue: Queue(limits, reads_first: true) } }

test "reads go before older writes, but only if that's asked for" {
  var with_option = with_reads_first(), without = Program {}
  for (kind, start) in [(Kind.write, 0), (:write, 20), (:write, 40), (:read, 50), (:read, 10)] {
    with_option.submit(kind, start, start + 2)
    without.submit(kind, start, start + 2)
  }

  expect jobs_of(with_option.send())
    == "read 10..12, read 50..52, write 0..2, write 20..22, write 40..42"
  expect jobs_of(without.send())
    == "write 0..2, read 10..12, write 20..22, write 40..42, read 50..52"
}

test "the writes go on from where the last read left the sweep" {
  var program = with_reads_first()
  for start in [10, 20, 30, 60] { program.submit(:write, start, start + 2) }
  expect jobs_of(program.send(at_most: 1)) == "write 10..12"
  program.submit(:read, 0, 2)
  expect jobs_of(program.send(at_most: 2)) == "read 0..2, write 20..22"
  program.submit(:read, 40, 42)
  expect jobs_of(program.send()) == "read 40..42, write 60..62, write 30..32"
}

test "the sweep takes the reads ahead before it begins again at the lowest" {
  var program = with_reads_first()
  program.submit(:read, 30, 32)
  expect jobs_of(program.send()) == "read 30..32"
  program.submit(:write, 40, 42)
  for start in [30, 10, 50] { program.submit(:read, start, start + 2) }
  expect jobs_of(program.send()) == "read 50..52, read 10..12, read 30..32, write 40..42"
}

test "neighbors are still joined" {
  var program = with_reads_first()
  for start in [0, 4] { program.submit(:write, start, start + 4) }
  for start in [20, 26] { program.submit(:read, start, start + 4) }
  expect jobs_of(program.send()) == "read 20..30, write 0..8"
}

test "the queue jumps to an expired write while reads are waiting" {
  var program = with_reads_first()
  program.submit(:write, 100, 102, expires: 5)
  for start in [0, 20, 40] { program.submit(:read, start, start + 2) }
  expect jobs_of(program.send(at_most: 1, now: 0)) == "read 0..2"
  expect jobs_of(program.send(now: 5)) == "write 100..102, read 20..22, read 40..42"
}

test "the sweeps after a jump put reads first" {
  var program = Program { queue: Queue(limits, sweep_after_jump: 2, reads_first: true) }
  program.submit(:write, 100, 102, expires: 1)
  program.submit(:write, 120, 122, expires: 2)
  program.submit(:write, 110, 112)
  for start in [0, 20, 40] { program.submit(:read, start, start + 2) }
  expect jobs_of(program.send(now: 5))
    == "write 100..102, read 0..2, read 20..22, write 120..122, read 40..42, write 110..112"
}

test "so a burst of expired writes goes later than it would without the option" {
  (reads_first, starts) =
    each((true, [100, 0, 20, 120, 40, 60, 140]), (false, [100, 120, 140, 0, 20, 40, 60]))
  var program = Program { queue: Queue(limits, sweep_after_jump: 2, reads_first: reads_first) }
  for (start, expires) in [(100, 1), (120, 2), (140, 3)] {
    program.submit(:write, start, start + 2, expires)
  }

  for start in [0, 20, 40, 60] { program.submit(:read, start, start + 2) }
  expect program.serve(now: 3).map(dispatch => dispatch.range.start) == starts
}

test "a large read goes before a large write's remaining pieces" {
  var program = with_reads_first()
  program.submit_large(:write, 0, 40)
  expect jobs_of(program.send(at_most: 1)) == "write 0..16"
  program.submit_large(:read, 100, 130)
  expect jobs_of(program.send())
    == "read 100..112, read 112..128, read 128..130, write 16..32, write 32..40"
}

test "a read stays behind an earlier write that it overlaps, and holds no write back" {
  var program = with_reads_first()
  for start in [0, 20, 40] { program.submit(:write, start, start + 2) }
  for start in [21, 60] { program.submit(:read, start, start + 2) }
  sent = program.send(at_most: 3)
  expect jobs_of(sent) == "read 60..62, write 0..2, write 20..22"

  // Once it's free, it goes before the writes that are left.
  var finished = copy program
  finished.finish(sent)
  expect jobs_of(finished.send()) == "read 21..23, write 40..42"
  expect jobs_of(program.send()) == "write 40..42"
}

test "a read stays behind all of a large write that it overlaps" {
  var program = with_reads_first()
  program.submit_large(:write, 0, 40)
  expect jobs_of(program.serve(at_most: 1)) == "write 0..16"
  start = each(2, 36)
  program.submit(:read, start, start + 2)
  rest = program.send()
  expect jobs_of(rest) == "write 16..32, write 32..40"
  program.finish(rest)
  expect jobs_of(program.send()) == "read {start}..{start + 2}"
}

test "a read that expires hurries the write that it must follow past other reads" {
  var program = with_reads_first()
  program.submit(:write, 100, 102)
  program.submit(:read, 100, 102, expires: 5)
  for start in [0, 20, 40] { program.submit(:read, start, start + 2) }
  sent = program.send(at_most: 1, now: 4) + program.send(at_most: 2, now: 5)
  expect jobs_of(sent) == "read 0..2, write 100..102, read 20..22"
  program.finish(sent)
  expect jobs_of(program.send(now: 5)) == "read 100..102, read 40..42"
}

test "a large write that has expired keeps its turn when a read arrives" {
  var program = with_reads_first()
  program.submit_large(:write, 0, 40, expires: 0)
  expect jobs_of(program.send(at_most: 1)) == "write 0..16"
  program.submit(:read, 100, 102)
  expect jobs_of(program.send()) == "write 16..32, write 32..40, read 100..102"
}

const disk_size = 1_000_000

// A dispatch takes 2 ms, and a seek across the whole disk takes 8 ms more.
fn disk_time(head: Int, range: Range) -> Duration {
  2ms + 8ms * (range.start - head).abs() / disk_size
}

fn any_block(edit rng: random.Rng) -> Range {
  start = rng.below(disk_size)
  Range(start, start + 1)
}

data Timings { median_read: Duration, all_writes: Duration }

// Serves a burst of 5,000 scattered writes that can wait 30 s, while 20 reads a second arrive that
// expire after half a second.
fn serve_burst(reads_first: Bool) -> Timings {
  var queue = Queue(limits, reads_first: reads_first), rng = random.new(1)
  for _ in 0..5000 { _ = queue.submit(:write, any_block(edit rng), tick(0) + 30s) }

  var now = tick(0), next_read = tick(0), head = 0, writes_left = 5000
  var arrivals = Map<RequestId, MonotonicTime>(), read_times = List<Duration>()
  while writes_left > 0 {
    while next_read <= now {
      arrivals[queue.submit(:read, any_block(edit rng), next_read + 500ms)] = next_read
      next_read += 50ms
    }

    dispatch = queue.dispatch(now) else panic("an idle disk was given nothing")
    now += disk_time(head, dispatch.range)
    head = dispatch.range.end
    queue.finish(dispatch)
    match dispatch.kind {
      :read => for part in dispatch.parts { read_times.push(now - arrivals[part.id]) }
      :write => writes_left -= dispatch.parts.size
    }
  }

  Timings { median_read: read_times.sorted()[read_times.size / 2], all_writes: now - tick(0) }
}

test "reads don't have to expire to get through a burst of writes" {
  (without, with_option) = (serve_burst(reads_first: false), serve_burst(reads_first: true))
  expect without.median_read > 400ms and with_option.median_read < 10ms
  expect with_option.all_writes < 30s
}
