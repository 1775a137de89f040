// Compares the queue with a slow model that keeps one list, and searches it for every decision.
import random
import sweepqueue { Dispatch, Kind, Limits, Queue, Range, picked_blocker }

data Job { id: Int, kind: Kind, start: Int, end: Int, expires: Int, is_sent: Bool = false }

type Model {
  max_size: Int,
  max_gap: Int,
  sweep_after_jump: Int,
  // The unfinished jobs, oldest first.
  jobs: List<Job> = [],
  // Ids, in the order that their jobs were found to have expired.
  expired: List<Int> = [],
  // For each blocked job's id, the id of the one that it's waiting for.
  waits_for: Map<Int, Int> = Map(),
  last_seed: (Int, Int) = (-1, -1),
  sweeps_since_jump: Int = 1000,
}

// The jobs that this one must follow, oldest first.
fn Model.blockers(self, job: Job) -> List<Job> {
  @jobs.filter(
    other => other.id < job.id
      and other.start < job.end
      and job.start < other.end
      and (other.kind == :write or job.kind == :write)
  )
}

fn Model.submit(edit self, job: Job) {
  if @blockers(job).last() is some(latest) { @waits_for[job.id] = latest.id }
  @jobs.push(job)
}

// A job that waited for one of these goes on to any other that it must follow, as the queue picks.
fn Model.finish(edit self, ids: [Int], queue: Queue) {
  @jobs.retain(job => not ids.has(job.id))
  for job in @jobs {
    if not (@waits_for.get(job.id) is some(id) and ids.has(id)) { continue }
    if picked_blocker(queue, job.id) is some(next) {
      expect @blockers(job).any(blocker => blocker.id == next)
      @waits_for[job.id] = next
    } else {
      expect @blockers(job).is_empty()
      @waits_for.swap_remove(job.id)
    }
  }
}

// Returns the first expired job, or what it's waiting for, that can go now.
fn Model.jump_target(self) -> Job? {
  for id in @expired {
    var target = id
    while @waits_for.get(target) is some(blocker) { target = blocker }
    job = @jobs.first_where(each_job => each_job.id == target) else continue
    if not job.is_sent { return job }
  }

  none
}

// Whether jobs in order of position make a lawful dispatch.
fn Model.can_merge(self, jobs: [Job]) -> Bool {
  var end = jobs[0].end
  for job in jobs[1..] {
    if job.start > end + (if job.kind == :read { @max_gap } else { 0 }) { return false }
    end = max(end, job.end)
  }

  end - jobs[0].start <= @max_size
}

// Returns the ids of the jobs that go next, in order of position.
fn Model.dispatch(edit self, now: Int) -> List<Int>? {
  for job in @jobs.sorted_by(job => job.expires) {
    if job.expires <= now { @expired.push_unique(job.id) }
  }

  ready = @jobs
    .filter(job => not job.is_sent and @blockers(job).is_empty())
    .sorted_by(job => (job.start, job.end))
  swept = ready.first_where(job => (job.start, job.end) > @last_seed) else try ready.first()
  target = if @sweeps_since_jump >= @sweep_after_jump { @jump_target() } else { none }
  @sweeps_since_jump = if target is none { @sweeps_since_jump + 1 } else { 0 }
  seed = target else swept
  @last_seed = (seed.start, seed.end)

  alike = ready.filter(job => job.kind == seed.kind)
  var low = try alike.find(seed), high = low + 1
  loop {
    if high < alike.size and @can_merge(alike[low..high + 1]) {
      high += 1
    } else if low > 0 and @can_merge(alike[low - 1..high]) {
      low -= 1
    } else {
      break
    }
  }

  ids = alike[low..high].map(job => job.id)
  for edit job in @jobs {
    if ids.has(job.id) { job.is_sent = true }
  }

  ids
}

fn tick(n: Int) -> MonotonicTime { MonotonicTime.distant_past() + 1s + 1ms * n }

fn ids_of(dispatch: Dispatch) -> List<Int> { dispatch.parts.map(part => Int(part.id)) }

test "the queue makes the same dispatches as the model" (seed: u32) {
  var rng = random.new(seed)
  (max_size, max_gap, sweep_after_jump) = (1 + rng.below(16), rng.below(4), rng.below(3))
  (width, patience, depth) = (1 + rng.below(80), 1 + rng.below(80), 1 + rng.below(5))
  var queue = Queue(Limits { max_size, max_gap }, sweep_after_jump)
  var model = Model { max_size, max_gap, sweep_after_jump }, in_flight = List<Dispatch>()

  for now in 0..80 {
    for _ in 0..(if now < 40 { rng.below(4) } else { 0 }) {
      (kind, start) = (Kind.all[rng.below(2)], rng.below(width))
      end = start + 1 + rng.below(1 + rng.below(max_size))
      expires = now - 3 + rng.below(patience)
      id = queue.submit(kind, Range(start, end), tick(expires))
      model.submit(Job { id: Int(id), kind, start, end, expires })
    }

    for _ in 0..rng.below(depth - in_flight.size + 1) {
      dispatch = queue.dispatch(tick(now))
      expect dispatch.map(sent => ids_of(sent)) == model.dispatch(now)
      if dispatch is some(sent) { in_flight.push(sent) }
    }

    for _ in 0..rng.below(in_flight.size + 1) {
      done = in_flight.remove(rng.below(in_flight.size))
      queue.finish(done)
      model.finish(ids_of(done), queue)
    }

    expect queue.size() == model.jobs.size
  }
}
