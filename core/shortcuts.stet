// Links from requests to others further down their chains of blockers.
//
// Requests may come to one long chain in any order, each more urgent than the last, and each has to
// walk all the way down it. So a walk may take two links at a time, and leave a shortcut over each
// request that it skips. A few such walks make any chain short.
import ./ledger { Ledger, chains_join }
import ./request { RequestId }

pub type Shortcuts {
  targets: Map<RequestId, RequestId> = Map(),
  // The requests that were given each target. Some may have another by now.
  sources: Map<RequestId, List<RequestId>> = Map(),
}
  claim every id, target in @targets { @sources.get(target) is some(ids) and ids.has(id) }

pub fn Shortcuts.new() -> Shortcuts {
  claim every id: RequestId { result.target_of(id) is none }

  Shortcuts {}
}

// Returns the next request down a blocked one's chain, by its shortcut if it has one.
pub fn Shortcuts.next_after(self, id: RequestId, ledger: Ledger) -> RequestId? {
  claim if result is some(next) and @lead_down_chains(ledger) { ledger.waits_behind(id, next) }

  blocker = try ledger.blocker_of(id)
  @targets.get(id) else blocker
}

// Gives a request a shortcut over the next, unless that's the end of the chain. Returns the request
// that comes next then.
pub fn Shortcuts.skip(edit self, id: RequestId, next: RequestId, ledger: Ledger) -> RequestId {
  proved require @lead_down_chains(ledger) and @next_after(id, ledger) == next
  claim @lead_down_chains(ledger) and @next_after(id, ledger) == result
  claim every other: RequestId {
    other == id or @target_of(other) == (old self).target_of(other)
  }

  further = @next_after(next, ledger) else return next
  proof chains_join(ledger, id, next, further)
  @targets[id] = further
  @sources.get_or_insert(further, []).push(id)
  further
}

// Drops the shortcuts to a request, and returns the requests that had them.
pub fn Shortcuts.drop_to(edit self, target: RequestId) -> List<RequestId> {
  claim every id: RequestId {
    result.has(id) == ((old self).target_of(id) == target)
      and @target_of(id) == if result.has(id) { none } else { (old self).target_of(id) }
  }

  var ids = @sources.swap_remove(target) else return []
  ids.retain(id => @targets.get(id) == target)
  for at, id in ids {
    invariant every other: RequestId {
      @targets.get(other) == if ids[..at].has(other) { none } else { (old @targets).get(other) }
    }

    @targets.swap_remove(id)
  }

  ids
}

pub spec fn Shortcuts.target_of(self, id: RequestId) -> RequestId? { @targets.get(id) }

// Each shortcut leads down its request's own chain.
pub spec fn Shortcuts.lead_down_chains(self, ledger: Ledger) -> Bool {
  every id: RequestId {
    if @target_of(id) is some(target) { ledger.waits_behind(id, target) }
  }
}
