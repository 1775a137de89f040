// Decides which request the sweep has to jump to.
//
// A request is given a rank when it's found to have expired, and the lowest rank goes first. Ranks
// only count up, so a stream of requests with backdated expiry times can't starve an older one.
// A blocked request lends its rank to the one that it waits for, and so on down the chain.
import sorted { SortedMap }

import ./ledger { Ledger }
import ./request { Request, RequestId, has_id }
import ./shortcuts { Shortcuts }

type Rank = distinct Int
type Urgency = due(MonotonicTime) | hurried(Rank)

pub type Deadlines {
  // Every request that hasn't been dispatched.
  urgencies: Map<RequestId, Urgency> = Map(),
  // The ones that aren't hurried yet. These two are maps because a SortedSet has no claims.
  calendar: SortedMap<(MonotonicTime, RequestId), ()> = SortedMap.new(),
  // The hurried ones that are ready to go.
  urgent: SortedMap<(Rank, RequestId), ()> = SortedMap.new(),
  next_rank: Rank = 0,
  shortcuts: Shortcuts = Shortcuts(),
}
  claim @calendar.is_valid() and @urgent.is_valid()
  claim every id: RequestId {
    every expires: MonotonicTime {
      @calendar.has((expires, id)) == (@urgencies.get(id) == :due(expires))
    }
  }
  claim every entry in @urgent.entries() { @rank_of(entry.key.1) == entry.key.0 }
  claim every id: RequestId {
    if @rank_of(id) is some(rank) { rank < @next_rank }
  }

pub fn Deadlines.new() -> Deadlines {
  claim result.ranks_needed() == 0 and every id: RequestId { not result.has(id) }
  claim every id: RequestId { result.shortcut_of(id) is none }

  Deadlines {}
}

pub fn Deadlines.add(edit self, id: RequestId, expires: MonotonicTime) {
  proved require not @has(id)
  claim @urgency_of(id) == :due(expires) and @differs_only_at(id, old self)
  claim @ranks_needed() == (old self).ranks_needed() + 1 and @sets_none_back(old self)

  @urgencies[id] = :due(expires)
  _ = @calendar.put((expires, id), ())
}

pub fn Deadlines.remove(edit self, id: RequestId) {
  proved require @has(id)
  claim not @has(id) and @differs_only_at(id, old self) and @sets_none_back(old self)
  claim @calendar.size == (old @calendar).size - Int((old self).rank_of(id) is none)
  claim never panics

  match @urgencies.swap_remove(id) else panic("a request has an urgency until it's dispatched") {
    :due(expires) => _ = @calendar.remove((expires, id))
    :hurried(rank) => _ = @urgent.remove((rank, id))
  }
}

// Hurries the requests that have expired by now, earliest first.
pub fn Deadlines.expire(edit self, now: MonotonicTime, ledger: Ledger) {
  proved require @tracks(ledger) and @passes_all_on(ledger)
  claim @tracks(ledger) and @passes_all_on(ledger) and @sets_none_back(old self)
  claim every id: RequestId {
    if (old self).expires_by(id, now) { @outranks(id, ledger.next_id) }
  }

  claim @hurries_only_expired(now, old self, ledger)
  claim terminates
  claim never panics except [sorted.SortedMap.count_one_more]

  while @calendar.first()?.key is some((expires, id)) and expires <= now {
    invariant @tracks(ledger) and @passes_all_on(ledger) and @sets_none_back(old self)
    invariant @hurries_only_expired(now, old self, ledger)
    invariant every other: RequestId {
      @is_hurried(other) or @urgency_of(other) == (old self).urgency_of(other)
    }

    decreases @calendar.size

    rank = @next_rank
    @next_rank += 1
    @hurry(id, rank, ledger)
  }
}

pub fn Deadlines.most_urgent(self) -> RequestId? {
  claim if result is some(id) { @is_urgent(id) }
  claim every other: RequestId {
    every later: RequestId {
      if @is_urgent(other) and @outranks(other, later) { result is some(id) and id < later }
    }
  }

  (try @urgent.first()).key.1
}

// Catches up with a ledger in which these requests have finished, given those that were blocked on
// them.
pub fn Deadlines.wake(
  edit self,
  finished: [Request],
  take followers: List<RequestId>,
  ledger: Ledger,
) {
  proved require @lags_by(finished, followers, ledger)
  claim @tracks(ledger) and @passes_all_on(ledger) and @sets_none_back(old self)
  claim terminates
  claim never panics except [sorted.SortedMap.count_one_more]

  // One that had a shortcut lends its rank again too, so those that it skipped have that rank
  // before they can go.
  var woken = followers
  for at, request in finished {
    invariant @lags_by(finished[at..], woken, ledger)

    woken.append(@shortcuts.drop_to(request.id))
  }

  if woken.is_empty() { return }

  // The most urgent goes first, so that the others needn't walk the same chain again.
  by_rank = woken.sorted_by(id => {
    if @urgencies.get(id) is some(:hurried(rank)) { rank } else { @next_rank }
  })

  for at, next in by_rank {
    invariant @tracks(ledger) and @sets_none_back(old self)
    invariant every id: RequestId { @passes_on(id, ledger) or by_rank[at..].has(id) }

    if @urgencies.get(next) is some(:hurried(rank)) { @hurry(next, rank, ledger) }
  }
}

// Gives a request a rank, and lends that down its chain as far as it's needed.
fn Deadlines.hurry(edit self, first: RequestId, rank: Rank, ledger: Ledger) {
  proved require @has(first) and rank < @next_rank
  proved require @has_the_waiting(ledger) and @shortcuts.lead_down_chains(ledger)
  proved require not (@rank_of(first) is some(own) and own < rank)
  claim @has_the_waiting(ledger) and @shortcuts.lead_down_chains(ledger)
  claim @next_rank == old @next_rank and @only_hurried(first, rank, old self)
  claim every other: RequestId {
    if other == first or (old self).passes_on(other, ledger) { @passes_on(other, ledger) }
  }

  claim every other: RequestId {
    other == first
      or @urgency_of(other) == (old self).urgency_of(other)
      or @blocks_hurried(other, ledger)
  }

  claim @calendar.size <= (old @calendar).size - Int((old self).rank_of(first) is none)
  claim terminates
  claim never panics except [sorted.SortedMap.count_one_more]

  var id = first
  loop {
    invariant if id == first {
      identical(self, old self)
    } else {
      id < first and @calendar.size <= (old @calendar).size - Int((old self).rank_of(first) is none)
    }

    invariant @has_the_waiting(ledger) and @shortcuts.lead_down_chains(ledger)
    invariant @next_rank == old @next_rank and @has(id)
    invariant id == first or not @is_hurried_to(id, rank)
    invariant @only_hurried(first, rank, old self)
    invariant every other: RequestId {
      if other != id and (other == first or (old self).passes_on(other, ledger)) {
        @passes_on_through(other, id, rank, ledger)
      }
    }

    invariant id == first or @blocks_hurried(id, ledger)
    invariant every other: RequestId {
      other == first
        or @urgency_of(other) == (old self).urgency_of(other)
        or @blocks_hurried(other, ledger)
    }

    decreases Int(id) - Int.min_value()

    spec before = self
    lends_to = @shortcuts.next_after(id, ledger)
    @give_rank(id, rank, is_ready: lends_to is none)
    prove @only_hurried(first, rank, old self)
    prove every other: RequestId {
      if before.blocks_hurried(other, ledger) { @blocks_hurried(other, ledger) }
    }

    prove every other: RequestId {
      if other != id and before.passes_on_through(other, id, rank, ledger) {
        @passes_on(other, ledger)
      }
    }

    var next = lends_to else return

    // A request that has to be hurried a second time is skipped. But the first in a walk never
    // takes a shortcut, or a whole crowd behind one request could be woken for each link.
    if id != first and @urgencies.get(next) is some(:hurried(lent)) and lent > rank {
      next = @shortcuts.skip(id, next, ledger)
    }

    // Stopping at one that's already hurried enough keeps a long chain from being walked again.
    urgency = @urgencies.get(next) else return  // It's in flight.
    if urgency is :hurried(lent) and lent <= rank { return }
    id = next
  }
}

fn Deadlines.give_rank(edit self, id: RequestId, rank: Rank, is_ready: Bool) {
  proved require @has(id) and rank < @next_rank
  claim @urgency_of(id) == :hurried(rank) and @differs_only_at(id, old self)
  claim @is_urgent(id) == is_ready
  claim @calendar.size == (old @calendar).size - Int((old self).rank_of(id) is none)
  claim never panics except [sorted.SortedMap.count_one_more]

  @remove(id)
  @urgencies[id] = :hurried(rank)
  if is_ready { _ = @urgent.put((rank, id), ()) }
}

// The claims above are written in these terms.

pub spec fn Deadlines.shortcut_of(self, id: RequestId) -> RequestId? { @shortcuts.target_of(id) }

pub spec fn Deadlines.urgency_of(self, id: RequestId) -> Urgency? { @urgencies.get(id) }

pub spec fn Deadlines.has(self, id: RequestId) -> Bool { @urgencies.has(id) }

spec fn Deadlines.rank_of(self, id: RequestId) -> Rank? {
  if @urgencies.get(id) is some(:hurried(rank)) { rank } else { none }
}

pub spec fn Deadlines.is_hurried(self, id: RequestId) -> Bool { @rank_of(id) is not none }

pub spec fn Deadlines.is_urgent(self, id: RequestId) -> Bool {
  @rank_of(id) is some(rank) and @urgent.has((rank, id))
}

// Each request takes at most one new rank, so ranks can't run out before ids do.
pub spec fn Deadlines.ranks_needed(self) -> Int { Int(@next_rank) + @calendar.size }

pub spec fn Deadlines.differs_only_at(self, id: RequestId, before: Deadlines) -> Bool {
  @next_rank == before.next_rank
    and identical(@shortcuts, before.shortcuts)
    and every other: RequestId {
      other == id
        or (@urgency_of(other) == before.urgency_of(other)
          and @is_urgent(other) == before.is_urgent(other))
    }
}

// It has exactly the requests that are waiting, and only one that's ready is urgent.
spec fn Deadlines.has_the_waiting(self, ledger: Ledger) -> Bool {
  every id: RequestId {
    @has(id) == (ledger.state_at(id) is some(:ready | :blocked(_)))
      and if @is_urgent(id) { ledger.state_at(id) == :ready }
  }
}

// Its requests, its shortcuts and its count of ranks all fit the ledger.
pub spec fn Deadlines.tracks(self, ledger: Ledger) -> Bool {
  @has_the_waiting(ledger)
    and @shortcuts.lead_down_chains(ledger)
    and @ranks_needed() <= Int(ledger.next_id)
}

// It would track the ledger and pass all ranks on, except that it has yet to hear that these
// requests have finished, and that these others have been woken.
pub spec fn Deadlines.lags_by(
  self,
  finished: [Request],
  woken: [RequestId],
  ledger: Ledger,
) -> Bool {
  @has_the_waiting(ledger) and @ranks_needed() <= Int(ledger.next_id) and every id: RequestId {
    (@passes_on(id, ledger) or woken.has(id))
      and if @shortcut_of(id) is some(target) {
        ledger.waits_behind(id, target) or has_id(finished, target)
      }
  }
}

spec fn Deadlines.is_hurried_to(self, id: RequestId, rank: Rank) -> Bool {
  @rank_of(id) is some(own) and own <= rank
}

// A hurried request is urgent if it's ready. If it's blocked, the one that it lends to is in flight
// or is hurried at least as much.
pub spec fn Deadlines.passes_on(self, id: RequestId, ledger: Ledger) -> Bool {
  rank = @rank_of(id) else return true
  if ledger.state_at(id) is some(:blocked(blocker)) {
    next = @shortcut_of(id) else blocker
    not @has(next) or @is_hurried_to(next, rank)
  } else {
    @is_urgent(id)
  }
}

// The request passes its rank on, or will once `next` has been given that rank.
spec fn Deadlines.passes_on_through(
  self,
  id: RequestId,
  next: RequestId,
  rank: Rank,
  ledger: Ledger,
) -> Bool {
  @passes_on(id, ledger) or (@shortcuts.next_after(id, ledger) == next and @rank_of(id) == rank)
}

pub spec fn Deadlines.passes_all_on(self, ledger: Ledger) -> Bool {
  every id: RequestId { @passes_on(id, ledger) }
}

// The only change is that some requests, no newer than `newest`, have moved up to this rank.
spec fn Deadlines.only_hurried(self, newest: RequestId, rank: Rank, before: Deadlines) -> Bool {
  every id: RequestId {
    @urgency_of(id) == before.urgency_of(id)
      or (id <= newest
        and @rank_of(id) == rank
        and before.has(id)
        and not before.is_hurried_to(id, rank))
  }
}

// A call of `expire` at this time would leave the request hurried.
pub spec fn Deadlines.expires_by(self, id: RequestId, time: MonotonicTime) -> Bool {
  urgency = @urgency_of(id) else return false
  match urgency {
    :due(expires) => expires <= time
    :hurried(_) => true
  }
}

// A hurried request is blocked on this one, directly or through others.
spec fn Deadlines.blocks_hurried(self, id: RequestId, ledger: Ledger) -> Bool {
  any other: RequestId { ledger.waits_behind(other, id) and @is_hurried(other) }
}

// Each hurried request had expired by this time, or has been lent its rank.
pub spec fn Deadlines.hurries_only_expired(
  self,
  time: MonotonicTime,
  before: Deadlines,
  ledger: Ledger,
) -> Bool {
  every id: RequestId {
    if @is_hurried(id) { before.expires_by(id, time) or @blocks_hurried(id, ledger) }
  }
}

// The request is hurried, and more so than any whose id is `later` or above.
pub spec fn Deadlines.outranks(self, id: RequestId, later: RequestId) -> Bool {
  @rank_of(id) is some(rank) and every other: RequestId {
    if @is_hurried_to(other, rank) { other < later }
  }
}

// No request that's still here has had its expiry put off, or been passed by a later one.
pub spec fn Deadlines.sets_none_back(self, before: Deadlines) -> Bool {
  every id: RequestId {
    if @has(id) {
      (every time: MonotonicTime {
        if before.expires_by(id, time) { @expires_by(id, time) }
      })
        and every later: RequestId {
          if before.outranks(id, later) { @outranks(id, later) }
        }
    }
  }
}
