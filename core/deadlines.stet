// Decides which request the sweep has to jump to.
//
// A request is given a rank when it's found to have expired, and the lowest rank goes first. Ranks
// only count up, so a stream of requests with backdated expiry times can't starve an older one.
// A blocked request lends its rank to the one that it waits for, and so on down the chain.
import sorted { SortedSet }

import ./ledger { Ledger }
import ./request { RequestId }

type Rank = distinct Int
type Urgency = due(MonotonicTime) | hurried(Rank)

pub type Deadlines {
  // Every request that hasn't been dispatched.
  urgencies: Map<RequestId, Urgency> = Map(),
  // The ones that aren't hurried yet.
  calendar: SortedSet<(MonotonicTime, RequestId)> = SortedSet.new(),
  // The hurried ones that are ready to go.
  urgent: SortedSet<(Rank, RequestId)> = SortedSet.new(),
  next_rank: Rank = 0,
}

pub fn Deadlines.new() -> Deadlines { Deadlines {} }

pub fn Deadlines.add(edit self, id: RequestId, expires: MonotonicTime) {
  @urgencies[id] = :due(expires)
  _ = @calendar.add((expires, id))
}

pub fn Deadlines.remove(edit self, id: RequestId) {
  match @urgencies.swap_remove(id) else panic("a request has an urgency until it's dispatched") {
    :due(expires) => _ = @calendar.remove((expires, id))
    :hurried(rank) => _ = @urgent.remove((rank, id))
  }
}

// Hurries the requests that have expired by now, earliest first.
pub fn Deadlines.expire(edit self, now: MonotonicTime, ledger: Ledger) {
  while @calendar.first() is some((expires, id)) and expires <= now {
    @hurry(id, @next_rank, ledger)
    @next_rank += 1
  }
}

pub fn Deadlines.most_urgent(self) -> RequestId? { (try @urgent.first()).1 }

// Call this when a waiting request's blocker has finished.
pub fn Deadlines.wake(edit self, id: RequestId, ledger: Ledger) {
  if @urgencies.get(id) is some(:hurried(rank)) { @hurry(id, rank, ledger) }
}

fn Deadlines.hurry(edit self, first: RequestId, rank: Rank, ledger: Ledger) {
  var id = first
  loop {
    @remove(id)
    @urgencies[id] = :hurried(rank)
    id = ledger.blocker_of(id) else break

    // Stopping at one that's already hurried enough keeps a long chain from being walked again.
    urgency = @urgencies.get(id) else return  // It's in flight.
    if urgency is :hurried(lent) and lent <= rank { return }
  }

  _ = @urgent.add((rank, id))
}
