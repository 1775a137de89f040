// Checks that the sweep keeps moving while 4,000 callers each use one random block of 8,192, and
// ask again once they're answered. It counts trips to the store, so the machine doesn't matter.
import random
import sweepqueue { Kind, Limits, Queue, Range, RequestId }

const now = MonotonicTime.distant_past()

data Load { requests: Int, writes_in_100: Int, trips_under: Int, max_wait: Int }

fn keeps_moving(load: Load) -> Bool {
  var queue = Queue(Limits { max_size: 1024, max_gap: 16 }), rng = random.new(1)
  var arrivals = Map<RequestId, Int>(), served = 0, trips = 0, longest_wait = 0
  while served < load.requests {
    while queue.size() < 4000 {
      kind: Kind = if rng.below(100) < load.writes_in_100 { :write } else { :read }
      at = rng.below(8192)
      arrivals[queue.submit(kind, Range(at, at + 1), now + 1h)] = trips
    }

    sent = queue.dispatch(now) else panic("an idle store was given nothing")
    queue.finish(sent)
    trips += 1
    served += sent.parts.size
    for part in sent.parts {
      arrival = arrivals.swap_remove(part.id) else panic("a request was served twice")
      longest_wait = max(longest_wait, trips - arrival)
    }
  }

  for _, arrival in arrivals { longest_wait = max(longest_wait, trips - arrival) }
  Console.print("{load}: {trips} trips, and the longest wait was {longest_wait}")
  trips < load.trips_under and longest_wait <= load.max_wait
}

fn main() -> u8 {
  loads = [
    Load { requests: 1_000_000, writes_in_100: 0, trips_under: 2300, max_wait: 20 },
    Load { requests: 200_000, writes_in_100: 1, trips_under: 3000, max_wait: 400 },
  ]

  if loads.count(load => not keeps_moving(load)) == 0 { 0 } else { 1 }
}
