// Checks that a backlog takes about as long in whatever order its dispatches finish, when thousands
// of expired reads have to follow one long run of writes. It prints the times.
import random
import sweepqueue { Dispatch, Limits, Queue, Range }

import ./timing { is_quick }

const now = MonotonicTime.distant_past() + 2h

// A header is rewritten and records are written, and then each read covers the header and one more
// record.
fn header_and_records(count: Int) -> Queue {
  var queue = Queue(Limits { max_size: 1 << 20 })
  for _ in 0..count { _ = queue.submit(:write, Range(0, 1), now + 1h) }
  for i in 1..=count { _ = queue.submit(:write, Range(2 * i, 2 * i + 1), now + 1h) }
  for i in 1..=count { _ = queue.submit(:read, Range(0, 2 * i + 1), now) }
  queue
}

// The store takes all that it can get, and finishes it all before it asks again.
fn time_in_batches(is_reversed: Bool) -> Duration {
  start = Clock.monotonic()
  var queue = header_and_records(40_000), dispatches = 0
  while not queue.is_empty() {
    var batch = List<Dispatch>()
    while queue.dispatch(now) is some(sent) { batch.push(sent) }
    if is_reversed { batch.reverse() }
    for sent in batch { queue.finish(sent) }
    dispatches += batch.size
  }

  if dispatches != 80_001 { panic("the backlog took {dispatches} dispatches") }
  Clock.monotonic() - start
}

fn keeps_up_in_reverse() -> Bool {
  is_quick(
    "last to first",
    max_slowdown: 4,
    time_usual: () => time_in_batches(is_reversed: false),
    time_job: _ => time_in_batches(is_reversed: true),
  )
}

const run_size = 15_000

// Work that grows with the square of the backlog is far over this.
const max_slowdown = 8

// How each write in the run comes to wait for the one before it.
type Run =
  | rewritten
  // Each first waits for a write of its own, so the run is only linked up as those finish.
  | linked_later
  // There are two runs, and each write in the first also has to follow one in the second.
  | zipped

// Which reads are the most urgent.
type Expiry = never_reached | narrowest_first | widest_first | shuffled

type Store =
  | one_at_a_time
  // The others take all that they can get, and ask for more each time that they finish a dispatch.
  | oldest_first
  | any_order
  | newest_of_batch
  // The same, but it also finishes at once whatever it's given in the meantime.
  | newest_of_batch_and_new

data Backlog { run: Run, expiry: Expiry, store: Store, sweep_after_jump: Size }

// The run ends at this position, and the records lie beyond it.
const header = 4 * run_size

fn nth_writes(run: Run, n: Int) -> List<Range> {
  at = header - 2 * (run_size - n)
  match run {
    :rewritten => [Range(header, header + 1)]
    :linked_later => [Range(at + 1, at + 2), Range(at, at + 3)]
    :zipped => [Range(header - 2, header - 1), Range(header - 1 - n % 2, header + 1)]
  }
}

fn queue_of(backlog: Backlog, edit rng: random.Rng) -> Queue {
  var queue = Queue(Limits { max_size: 1 << 20 }, backlog.sweep_after_jump)
  for n in 0..run_size {
    for range in nth_writes(backlog.run, n) { _ = queue.submit(:write, range, now + 1h) }
  }

  records = List.filled_by(run_size, n => header + 2 + 2 * n)
  for at in records { _ = queue.submit(:write, Range(at, at + 1), now + 1h) }
  for at in records {
    _ = queue.submit(:read, Range(header, at + 1), match backlog.expiry {
      :never_reached => now + 1h
      :narrowest_first => now - 1h + 1us * at
      :widest_first => now - 1us * at
      :shuffled => now - 1us * rng.below(1_000_000)
    })
  }

  queue
}

// Returns how long it takes to submit and serve the backlog, or none once that's over the limit.
fn time_to_serve(backlog: Backlog, limit: Duration) -> Duration? {
  start = Clock.monotonic()
  var rng = random.new(1), queue = queue_of(backlog, edit rng)
  var batch = List<Dispatch>(), given = List<Dispatch>()
  while not queue.is_empty() {
    while queue.dispatch(now) is some(sent) {
      given.push(sent)
      if backlog.store == :one_at_a_time { break }
    }

    if batch.is_empty() {
      swap(edit batch, edit given)
      if backlog.store == :oldest_first { batch.reverse() }
      if backlog.store == :any_order { rng.shuffle(edit batch) }
    }

    queue.finish(batch.pop() else panic("{backlog} got stuck"))
    if backlog.store == :newest_of_batch_and_new and given.pop() is some(sent) {
      queue.finish(sent)
    }

    if Clock.monotonic() - start > limit { return none }
  }

  Clock.monotonic() - start
}

// It's timed against the same backlog with nothing expired.
fn keeps_up(backlog: Backlog) -> Bool {
  unexpired = Backlog { ..backlog, expiry: :never_reached }
  is_quick(
    "{backlog}",
    max_slowdown,
    time_usual: () => time_to_serve(unexpired, 10m) else panic("even {unexpired} took minutes"),
    time_job: limit => time_to_serve(backlog, limit),
  )
}

fn main() -> u8 {
  var slow = Int(not keeps_up_in_reverse())
  for run in Run.all {
    for expiry in [Expiry.narrowest_first, :widest_first, :shuffled] {
      for store in Store.all {
        // A store that's given one at a time only frees reads out of turn if the queue sweeps on.
        sweep_after_jump = if store == :one_at_a_time { 16 } else { 0 }
        if not keeps_up(Backlog { run, expiry, store, sweep_after_jump }) { slow += 1 }
      }
    }
  }

  if slow == 0 { 0 } else { 1 }
}
