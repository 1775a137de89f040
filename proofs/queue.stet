// Lemmas that follow a waiting request's blockers to the end of their chain.
part of sweepqueue

spec fn Queue.can_jump_before(self, later: RequestId) -> Bool {
  any r: Request {
    @is_free(r) and @deadlines.is_urgent(r.id) and @is_overdue(r, later)
  }
}

// Following an overdue request's blockers leads to one that's urgent, if not to the store.
proof fn ends_in_urgent(queue: Queue, r: Request, later: RequestId) {
  require queue.is_overdue(r, later) and not queue.waits_for_store(r)
  decreases Int(r.id) - Int.min_value()
  claim queue.can_jump_before(later)

  prove queue.deadlines.passes_on(r.id, queue.ledger)

  if queue.ledger.state_of(r) is some(:blocked(id)) {
    prove any other: Request {
      other.id == id and queue.stage_of(other) is not none and r.must_follow(other)
    }

    prove every other: Request {
      if other.id == id and queue.stage_of(other) is not none and r.must_follow(other) {
        queue.can_jump_before(later)
      }
    } by {
      ends_in_urgent(queue, other, later)
    }
  }
}

// If nothing is ready, then following any request's blockers leads to one that's in flight.
proof fn ends_in_flight(queue: Queue, r: Request) {
  require queue.stage_of(r) is not none
  require every other: Request { queue.ledger.state_of(other) != :ready }
  decreases Int(r.id) - Int.min_value()
  claim queue.is_busy()

  prove every other: Request {
    if queue.stage_of(other) is not none and other.id < r.id { queue.is_busy() }
  } by {
    ends_in_flight(queue, other)
  }
}

// A request only comes to wait for the store when an earlier one is dispatched.
pub proof fn only_earlier_dispatches_hold(before: Queue, after: Queue, r: Request) {
  require every other: Request {
    if other.id < r.id {
      after.stage_of(other) is none or after.stage_of(other) == before.stage_of(other)
    }
  }

  decreases Int(r.id) - Int.min_value()
  claim if after.waits_for_store(r) { before.waits_for_store(r) }

  prove every other: Request {
    if other.id < r.id and after.waits_for_store(other) { before.waits_for_store(other) }
  } by {
    only_earlier_dispatches_hold(before, after, other)
  }
}
