// Tracks each request from its submission until it has finished, and decides when it may go.
//
// A blocked request waits for just one of those that it must follow, and looks again when that one
// finishes. So memory stays linear however many requests overlap.
//
// It begins with the latest, so that a run of writes to one place forms a chain in which each wakes
// only the next. After that it picks at random, and so looks about log n times for n others. With
// any fixed order, a crowd could move from each one to the next together, and all look n times.
import random

import ./range { Range }
import ./request { Kind, Request, RequestId }
import ./request_tree { RequestTree }

pub type State = blocked(RequestId) | ready | in_flight

// The followers are the requests that are blocked on this one.
type Entry { request: Request, state: State, followers: List<RequestId> = [] }

pub type Ledger {
  entries: Map<RequestId, Entry> = Map(),
  reads: RequestTree,
  writes: RequestTree,
  pub readonly next_id: RequestId = 0,
}
  claim every id, entry in @entries { entry.request.id == id and id < @next_id }
  claim are_indexed(@entries, @reads, @writes) and @reads.count() + @writes.count() == @entries.size
  claim every _, entry in @entries { waits_rightly(@entries, entry) }
  claim followers_are_blocked(@entries)

pub fn Ledger.new() -> Ledger {
  claim every request: Request { result.state_of(request) is none }
  claim result.next_id == 0 and every id: RequestId { result.state_at(id) is none }

  Ledger { reads: RequestTree(), writes: RequestTree() }
}

pub fn Ledger.size(self) -> Size {
  claim (result == 0) == every request: Request { @state_of(request) is none }

  @entries.size
}

// Returns none unless the request has been submitted and hasn't finished.
pub fn Ledger.state_of(self, request: Request) -> State? { state_in(@entries, request) }

pub fn Ledger.blocker_of(self, id: RequestId) -> RequestId? {
  claim if result is some(blocker) { blocker < id }

  if @entries.get(id)?.state is some(:blocked(blocker)) { blocker } else { none }
}

// Returns the request with this id, if it's ready to go.
pub fn Ledger.ready_request(self, id: RequestId) -> Request? {
  entry = try @entries.get(id)
  if entry.state == :ready { entry.request } else { none }
}

fn state_in(entries: Map<RequestId, Entry>, request: Request) -> State? {
  entry = try entries.get(request.id)
  if entry.request == request { entry.state } else { none }
}

pub fn Ledger.add(edit self, kind: Kind, range: Range) -> Request {
  claim result == Request { id: old @next_id, kind, range } and @next_id == result.id + 1
  claim @size() == (old self).size() + 1
  claim (old self).state_of(result) is none and @state_of(result) is some(:ready | :blocked(_))
  claim every other: Request {
    other == result or @state_of(other) == (old self).state_of(other)
  }

  claim (old self).state_at(result.id) is none
    and every id: RequestId { id == result.id or @state_at(id) == (old self).state_at(id) }

  claim @keeps_chains_of(old self) by { chains_last(old self, self) }
  claim never panics except ["deep recursion", ids_are_used_up]

  request = Request { id: @next_id, kind, range }
  @next_id = RequestId(Int(@next_id).checked_add(1) else ids_are_used_up())
  @entries[request.id] = Entry { request, state: :ready }
  wait_for(edit @entries, request.id, latest_blocker(@reads, @writes, request))
  edit tree = if kind == :read { @reads } else { @writes }
  tree.add(request)
  request
}

// At a million requests a second, this takes some 290,000 years.
pub fn ids_are_used_up() -> never { panic("the queue has given out every request id") }

pub fn Ledger.start(edit self, request: Request) {
  proved require @state_of(request) == :ready
  claim @state_of(request) == :in_flight and @next_id == old @next_id
  claim @size() == (old self).size()
  claim every other: Request {
    other == request or @state_of(other) == (old self).state_of(other)
  }

  claim every id: RequestId { id == request.id or @state_at(id) == (old self).state_at(id) }
  claim @keeps_chains_of(old self) by { chains_last(old self, self) }

  @entries[request.id].state = :in_flight
}

// Forgets a request, and returns those that were blocked on it. Each of them is now ready, or
// blocked on another.
pub fn Ledger.finish(edit self, request: Request) -> List<Request> {
  proved require @state_of(request) == :in_flight
  claim @state_of(request) is none and @next_id == old @next_id
  claim @size() == (old self).size() - 1
  claim every other: Request {
    if result.has(other) {
      (old self).state_of(other) is some(:blocked(_))
        and @state_of(other) is some(:ready | :blocked(_))
    } else {
      other == request or @state_of(other) == (old self).state_of(other)
    }
  }

  claim @state_at(request.id) is none and every id: RequestId {
    id == request.id
      or @state_at(id) == (old self).state_at(id)
      or any woken in result { woken.id == id }
  }

  claim @keeps_chains_of(old self) by { chains_last(old self, self) }
  claim never panics except ["deep recursion"]

  finished = @entries.swap_remove(request.id) else panic("a request in flight has an entry")
  edit tree = if request.kind == :read { @reads } else { @writes }
  tree.remove(request)

  var woken = List<Request>()
  for at, id in finished.followers {
    invariant every key, entry in @entries { entry.request.id == key and key < @next_id }
    invariant every key: RequestId {
      @entries.get(key)?.request
        == if key == request.id { none } else { (old @entries).get(key)?.request }
    }

    invariant every key, entry in @entries {
      if finished.followers[..at].has(key) {
        entry.state is :ready | :blocked(_)
      } else {
        entry.state == (old @entries)[key].state
      }
    }

    invariant every key, entry in @entries {
      finished.followers[at..].has(key) or waits_rightly(@entries, entry)
    }

    invariant followers_are_blocked(@entries) and @entries.size == (old @entries).size - 1
    invariant every other: Request {
      woken.has(other)
        == (finished.followers[..at].has(other.id) and state_in(@entries, other) is not none)
    }

    follower = @entries[id].request
    blocker = random_blocker(@reads, @writes, follower, request.id)
    prove if blocker is some(blocker_id) {
      @entries.get(blocker_id) is some(entry) and follower.must_follow(entry.request)
    } else {
      every _, entry in @entries { not follower.must_follow(entry.request) }
    }

    wait_for(edit @entries, id, blocker)
    woken.push(follower)
  }

  woken
}

fn latest_blocker(reads: RequestTree, writes: RequestTree, request: Request) -> RequestId? {
  write = writes.latest_overlap(request)
  if request.kind == :read { return write }

  read = reads.latest_overlap(request) else return write
  max(read, write else read)
}

// The two ids are the only seed, so the same calls always give the same dispatches.
fn random_blocker(
  reads: RequestTree,
  writes: RequestTree,
  request: Request,
  last_blocker: RequestId,
) -> RequestId? {
  var rng = random.stream(Int(request.id), Int(last_blocker))
  turns = rng.next()
  write = writes.any_overlap(request, turns)
  if request.kind == :read { return write }

  write else reads.any_overlap(request, turns)
}

// Blocks a request on another, or makes it ready if there's none.
fn wait_for(edit entries: Map<RequestId, Entry>, id: RequestId, blocker: RequestId?) {
  proved require entries.has(id) and if blocker is some(blocker_id) { entries.has(blocker_id) }

  if blocker is some(blocker_id) {
    entries[blocker_id].followers.push(id)
    entries[id].state = :blocked(blocker_id)
  } else {
    entries[id].state = :ready
  }
}

pub spec fn Ledger.state_at(self, id: RequestId) -> State? { @entries.get(id)?.state }

pub spec fn Ledger.request_at(self, id: RequestId) -> Request? { @entries.get(id)?.request }

pub spec fn Ledger.requests(self) -> [Request] {
  claim result.size == @size()
  claim every request: Request { result.has(request) == (@state_of(request) is not none) }

  @entries.entry_list().map(entry => entry.value.request)
}

// Something that the request must follow, directly or through others, is in flight.
pub spec fn Ledger.waits_for_store(self, request: Request) -> Bool {
  decreases Int(request.id) - Int.min_value()

  any other: Request {
    request.must_follow(other)
      and @state_of(other) is some(state)
      and (state == :in_flight or @waits_for_store(other))
  }
}

// The request is blocked on the other, directly or through others.
pub spec fn Ledger.waits_behind(self, id: RequestId, other: RequestId) -> Bool {
  opaque

  decreases Int(id) - Int.min_value()
  claim if @state_at(id) == :blocked(other) { result }
  claim if result {
    other < id and @state_at(id) is not none and @state_at(other) is not none
  }

  @blocker_of(id) is some(blocker) and (blocker == other or @waits_behind(blocker, other))
}

// A chain lasts for as long as the request at its end is unfinished.
pub spec fn Ledger.keeps_chains_of(self, before: Ledger) -> Bool {
  every id: RequestId {
    every other: RequestId {
      if before.waits_behind(id, other) and @state_at(other) is not none {
        @waits_behind(id, other)
      }
    }
  }
}

// A request stays blocked on the same one until that one finishes.
spec fn Ledger.keeps_links_of(self, before: Ledger) -> Bool {
  every id: RequestId {
    if before.state_at(id) is some(:blocked(blocker)) and @state_at(blocker) is not none {
      @state_at(id) == :blocked(blocker)
    }
  }
}

proof fn chains_last(before: Ledger, after: Ledger) {
  require after.keeps_links_of(before)
  claim after.keeps_chains_of(before)

  prove every id: RequestId {
    every other: RequestId {
      if before.waits_behind(id, other) and after.state_at(other) is not none {
        after.waits_behind(id, other)
      }
    }
  } by {
    chain_lasts(before, after, id, other)
  }
}

proof fn chain_lasts(before: Ledger, after: Ledger, id: RequestId, other: RequestId) {
  require after.keeps_links_of(before)
  require before.waits_behind(id, other) and after.state_at(other) is not none
  decreases Int(id) - Int.min_value()
  claim after.waits_behind(id, other)

  if before.blocker_of(id) is some(blocker) and blocker != other {
    chain_lasts(before, after, blocker, other)
  }
}

pub proof fn chains_join(ledger: Ledger, id: RequestId, middle: RequestId, other: RequestId) {
  require ledger.waits_behind(id, middle) and ledger.waits_behind(middle, other)
  decreases Int(id) - Int.min_value()
  claim ledger.waits_behind(id, other)

  if ledger.blocker_of(id) is some(blocker) and blocker != middle {
    chains_join(ledger, blocker, middle, other)
  }
}

// The two trees hold exactly the unfinished requests.
spec fn are_indexed(
  entries: Map<RequestId, Entry>,
  reads: RequestTree,
  writes: RequestTree,
) -> Bool {
  every request: Request {
    reads.has(request) == (request.kind == :read and state_in(entries, request) is not none)
      and writes.has(request) == (request.kind == :write and state_in(entries, request) is not none)
  }
}

// A request is blocked exactly while there's one that it must follow, and that one will wake it.
spec fn waits_rightly(entries: Map<RequestId, Entry>, entry: Entry) -> Bool {
  if entry.state is :blocked(blocker_id) {
    entries.get(blocker_id) is some(blocker)
      and entry.request.must_follow(blocker.request)
      and blocker.followers.has(entry.request.id)
  } else {
    every _, other in entries { not entry.request.must_follow(other.request) }
  }
}

// Each follower is blocked on the entry that lists it, and is listed once.
spec fn followers_are_blocked(entries: Map<RequestId, Entry>) -> Bool {
  every id, entry in entries {
    every i, follower in entry.followers {
      entries.get(follower)?.state == :blocked(id)
        and every j in 0..i { entry.followers[j] != follower }
    }
  }
}
