// Checks that a request costs about the same, whatever else is in a large backlog. Its argument is
// how many backlogs to draw at random.
import random
import sweepqueue { Dispatch, Kind, Limits, Queue, Range }

import ./timing { is_quick }

// Positions are bytes, and the store takes a mebibyte at a time.
const max_size = 1 << 20

const burst_size = 20_000

// Work that grows with the square of the backlog is far over this, and a logarithm is far under.
const max_slowdown = 20

type Layout =
  // Single positions.
  | far_apart
  | scattered
  | ascending
  | descending
  | first_position
  | appended
  // Wide ranges.
  | whole
  | ragged
  | sliding
  | growing
  | shrinking
  // Some of each.
  | any_size

// Which requests have expired, and in what order.
type Expiry = never_reached | reads_only | oldest_first | newest_first | shuffled

data Burst { kind: Kind, layout: Layout }
data Backlog { bursts: List<Burst>, expiry: Expiry, depth: Int = 1 }

fn reads(layout: Layout) -> Burst { Burst { kind: :read, layout } }

fn writes(layout: Layout) -> Burst { Burst { kind: :write, layout } }

fn nth_range(layout: Layout, n: Int, edit rng: random.Rng) -> Range {
  (half, step) = (max_size / 2, max_size / burst_size)
  (start, size) = match layout {
    :far_apart => (rng.below(1 << 40), 1)
    :scattered => (rng.below(max_size), 1)
    :ascending => (n * step, 1)
    :descending => ((burst_size - 1 - n) * step, 1)
    :first_position => (0, 1)
    :appended => (2 + n, 1)
    :whole => (0, max_size)
    :ragged => (rng.below(half), half + rng.below(half))
    :sliding => (n * step, max_size)
    :growing => (0, 3 + n)
    :shrinking => (0, 2 + burst_size - n)
    :any_size => (rng.below(max_size), 1 + rng.below(max_size >> rng.below(20)))
  }

  Range(start, start + size)
}

const now = MonotonicTime.distant_past() + 2h

fn nth_expiry(expiry: Expiry, n: Int, kind: Kind, edit rng: random.Rng) -> MonotonicTime {
  match expiry {
    :never_reached => now + 1h
    :reads_only => if kind == :read { now - 1h + 1us * n } else { now + 1h }
    :oldest_first => now - 1h + 1us * n
    :newest_first => now - 1us * n
    :shuffled => now - 1us * rng.below(1_000_000)
  }
}

// Returns how long it takes to submit and serve the backlog, or none once that's over the limit.
fn time_to_serve(backlog: Backlog, limit: Duration) -> Duration? {
  var queue = Queue(Limits { max_size }), rng = random.new(1)
  start = Clock.monotonic()
  for burst in backlog.bursts {
    for n in 0..burst_size {
      expires = nth_expiry(backlog.expiry, queue.size(), burst.kind, edit rng)
      _ = queue.submit(burst.kind, nth_range(burst.layout, n, edit rng), expires)
      if Clock.monotonic() - start > limit { return none }
    }
  }

  var in_flight = Deque<Dispatch>()
  loop {
    while in_flight.size < backlog.depth and queue.dispatch(now) is some(sent) {
      in_flight.push_back(sent)
    }

    queue.finish(in_flight.pop_front() else break)
    if Clock.monotonic() - start > limit { return none }
  }

  if not queue.is_empty() { panic("{backlog} didn't drain") }
  Clock.monotonic() - start
}

// It's timed against a plain backlog of the same size.
fn keeps_up(backlog: Backlog) -> Bool {
  plain = Backlog { bursts: backlog.bursts.map(_ => writes(:far_apart)), expiry: :never_reached }
  is_quick(
    "{backlog}",
    max_slowdown,
    time_usual: () => time_to_serve(plain, 10m) else panic("even a plain backlog took minutes"),
    time_job: limit => time_to_serve(backlog, limit),
  )
}

fn known_hard_cases() -> List<Backlog> {
  [
    // Each read has thousands of writes to wait for.
    Backlog {
      bursts: [writes(:scattered), reads(:whole), writes(:scattered)],
      expiry: :reads_only,
    },
    // The reads that a write overlaps lie among newer ones that it doesn't.
    Backlog {
      bursts: [reads(:ragged), reads(:scattered), writes(:scattered)],
      expiry: :never_reached,
    },
    // One dispatch wakes every read, the most urgent last, and they all hurry one long chain.
    Backlog {
      bursts: [writes(:first_position), writes(:appended), reads(:shrinking)],
      expiry: :reads_only,
    },
  ]
}

fn draw(edit rng: random.Rng) -> Backlog {
  bursts = List.filled_by(3, _ => Burst {
    kind: Kind.all[rng.below(2)],
    layout: Layout.all[rng.below(Layout.all.size)],
  })

  Backlog { bursts, expiry: Expiry.all[rng.below(Expiry.all.size)], depth: 8.pow(rng.below(3)) }
}

fn main() -> u8 {
  count = if Env.args() is [arg] { arg.to_int() else panic("expected a count") } else { 40 }
  var rng = random.new(1), slow = 0
  for backlog in known_hard_cases() + List.filled_by(count, _ => draw(edit rng)) {
    if not keeps_up(backlog) { slow += 1 }
  }

  if slow == 0 { 0 } else { 1 }
}
