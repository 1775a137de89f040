// Links from requests to others further down their chains of blockers, which can be dropped by
// where they lead.
import ./request { RequestId }

pub type Shortcuts {
  targets: Map<RequestId, RequestId> = Map(),
  // The requests that were given each target. Some may have another by now.
  sources: Map<RequestId, List<RequestId>> = Map(),
}
  claim every id, target in @targets { @sources.get(target) is some(ids) and ids.has(id) }

pub fn Shortcuts.new() -> Shortcuts {
  claim every id: RequestId { result.target_of(id) is none }

  Shortcuts {}
}

pub fn Shortcuts.target_of(self, id: RequestId) -> RequestId? { @targets.get(id) }

pub fn Shortcuts.put(edit self, id: RequestId, target: RequestId) {
  claim every other: RequestId {
    @target_of(other) == if other == id { target } else { (old self).target_of(other) }
  }

  @targets[id] = target
  @sources.get_or_insert(target, []).push(id)
}

// Drops the shortcuts to a request, and returns the requests that had them.
pub fn Shortcuts.drop_to(edit self, target: RequestId) -> List<RequestId> {
  claim every id: RequestId {
    result.has(id) == ((old self).target_of(id) == target)
      and @target_of(id) == if result.has(id) { none } else { (old self).target_of(id) }
  }

  var ids = @sources.swap_remove(target) else return []
  ids.retain(id => @targets.get(id) == target)
  for at, id in ids {
    invariant every other: RequestId {
      @targets.get(other) == if ids[..at].has(other) { none } else { (old @targets).get(other) }
    }

    @targets.swap_remove(id)
  }

  ids
}
