// Compares the queue with a slow model that keeps one list, and searches it for every decision.
import random
import sweepqueue { Collector, Dispatch, Kind, Limits, Part, Queue, Range, picked_blocker }

import ./helpers { tick }

// A request, or one piece of a large one.
data Job {
  id: Int,
  kind: Kind,
  whole: Range,
  start: Int,
  end: Int,
  expires: Int,
  is_sent: Bool = false,
}

// A job's id and start.
type JobName = (Int, Int)

// A dispatch's kind, and the start and end of the job that it was built around and of its last job.
data Stop { kind: Kind, seed: (Int, Int), last: (Int, Int) }

type Model {
  max_size: Int,
  max_gap: Int,
  sweep_after_jump: Int,
  reads_first: Bool,
  // The unfinished jobs, oldest first and then lowest first.
  jobs: List<Job> = [],
  // Ids, in the order that their jobs were found to have expired.
  expired: List<Int> = [],
  // For each blocked job's id, the id of the one that it's waiting for.
  waits_for: Map<Int, Int> = Map(),
  // The dispatches since the sweep last started afresh.
  this_sweep: List<Stop> = [],
  sweeps_since_jump: Int = 1000,
}

// The jobs that this one must follow, oldest first.
fn Model.blockers(self, job: Job) -> List<Job> {
  @jobs.filter(
    other => other.id < job.id
      and other.whole.start < job.whole.end
      and job.whole.start < other.whole.end
      and (other.kind == :write or job.kind == :write)
  )
}

fn Model.submit(edit self, job: Job) {
  if @blockers(job).last() is some(latest) { @waits_for[job.id] = latest.id }
  var start = job.start
  for at in job.start + 1..job.end {
    if job.end - job.start > @max_size and at % @max_size == 0 {
      @jobs.push(Job { ..job, start, end: at })
      start = at
    }
  }

  @jobs.push(Job { ..job, start })
}

// A job whose blocker has no piece left goes on to any other that it must follow, as the queue
// picks.
fn Model.finish(edit self, names: [JobName], queue: Queue) {
  @jobs.retain(job => not names.has((job.id, job.start)))
  for job in @jobs {
    if not (@waits_for.get(job.id) is some(id) and @jobs.all(other => other.id != id)) { continue }
    if picked_blocker(queue, job.id) is some(next) {
      expect @blockers(job).any(blocker => blocker.id == next)
      @waits_for[job.id] = next
    } else {
      expect @blockers(job).is_empty()
      @waits_for.swap_remove(job.id)
    }
  }
}

// Returns the first expired job, or what it's waiting for, that can go now.
fn Model.jump_target(self) -> Job? {
  for id in @expired {
    var target = id
    while @waits_for.get(target) is some(blocker) { target = blocker }
    if @jobs.first_where(job => job.id == target and not job.is_sent) is some(job) { return job }
  }

  none
}

fn Model.has_passed(self, job: Job) -> Bool {
  @this_sweep.any(
    stop => (job.start, job.end) <= if stop.kind == job.kind { stop.last } else { stop.seed }
  )
}

// Whether jobs in order of position make a lawful dispatch.
fn Model.can_merge(self, jobs: [Job]) -> Bool {
  var end = jobs[0].end
  for job in jobs[1..] {
    if job.start > end + (if job.kind == :read { @max_gap } else { 0 }) { return false }
    end = max(end, job.end)
  }

  end - jobs[0].start <= @max_size
}

// Returns the jobs that go next, in order of position.
fn Model.dispatch(edit self, now: Int) -> List<Job>? {
  for job in @jobs.sorted_by(job => job.expires) {
    if job.expires <= now { @expired.push_unique(job.id) }
  }

  ready = @jobs
    .filter(job => not job.is_sent and @blockers(job).is_empty())
    .sorted_by(job => (job.start, job.end))
  skips_writes = @reads_first and ready.any(job => job.kind == :read)
  stops = ready.filter(job => job.kind == :read or not skips_writes)
  ahead = stops.first_where(job => not @has_passed(job))
  swept = ahead else try stops.first()
  target = if @sweeps_since_jump >= @sweep_after_jump { @jump_target() } else { none }
  @sweeps_since_jump = if target is none { @sweeps_since_jump + 1 } else { 0 }
  seed = target else swept
  if target is not none or ahead is none { @this_sweep.clear() }

  alike = ready.filter(job => job.kind == seed.kind)
  var low = try alike.find(seed), high = low + 1
  loop {
    if high < alike.size and @can_merge(alike[low..high + 1]) {
      high += 1
    } else if low > 0 and @can_merge(alike[low - 1..high]) {
      low -= 1
    } else {
      break
    }
  }

  sent = copy alike[low..high]
  last = alike[high - 1]
  @this_sweep.push(Stop {
    kind: seed.kind,
    seed: (seed.start, seed.end),
    last: (last.start, last.end),
  })

  for edit job in @jobs {
    if sent.has(job) { job.is_sent = true }
  }

  sent
}

fn names_of(dispatch: Dispatch) -> List<JobName> {
  dispatch.parts.map(part => (Int(part.id), part.range.start))
}

fn is_map_of(parts: [Part], jobs: [Job]) -> Bool {
  parts.map(part => (Int(part.id), part.range, part.piece_of else part.range))
    == jobs.map(job => (job.id, Range(job.start, job.end), job.whole))
}

test "the queue makes the same dispatches as the model" (seed: u32) {
  var rng = random.new(seed)
  (max_size, max_gap, sweep_after_jump) = (1 + rng.below(16), rng.below(4), rng.below(3))
  (width, patience, depth) = (1 + rng.below(80), 1 + rng.below(80), 1 + rng.below(5))
  reads_first = each(false, true)
  var queue = Queue(Limits { max_size, max_gap }, sweep_after_jump, reads_first)
  var model = Model { max_size, max_gap, sweep_after_jump, reads_first }
  var in_flight = List<Dispatch>(), collector = Collector<u8>()
  has_large = each(false, true)

  for now in 0..80 {
    for _ in 0..(if now < 40 { rng.below(4) } else { 0 }) {
      (kind, start) = (Kind.all[rng.below(2)], rng.below(width))
      may_be_large = has_large and rng.below(4) == 0
      end = start + 1 + rng.below(if may_be_large { 4 * max_size } else { 1 + rng.below(max_size) })
      expires = now - 3 + rng.below(patience)
      whole = Range(start, end)
      id = if may_be_large {
        queue.submit_large(kind, whole, tick(expires), edit collector)
      } else {
        queue.submit(kind, whole, tick(expires))
      }

      model.submit(Job { id: Int(id), kind, whole, start, end, expires })
    }

    for _ in 0..rng.below(depth - in_flight.size + 1) {
      if queue.dispatch(tick(now)) is some(sent) {
        expect is_map_of(sent.parts, try model.dispatch(now))
        in_flight.push(sent)
      } else {
        expect model.dispatch(now) is none
      }
    }

    for _ in 0..rng.below(in_flight.size + 1) {
      done = in_flight.remove(rng.below(in_flight.size))
      queue.finish(done)
      model.finish(names_of(done), queue)
    }

    expect queue.size() == Set.of(model.jobs.map(job => job.id)).size
  }
}

// Reads come to each run in no order of urgency, so the queue lends their ranks by its shortcuts.
test "expired reads hurry long runs of writes in the same order as in the model" (seed: u32) {
  var rng = random.new(seed), in_flight = List<Dispatch>(), jobs = List<(Kind, Range)>()
  var queue = Queue(Limits { max_size: 30 })
  var model = Model { max_size: 30, max_gap: 0, sweep_after_jump: 0, reads_first: false }
  for header in [0, 100, 200] {
    for _ in 0..8 + rng.below(8) { jobs.push((:write, Range(header, header + 1))) }
    for at in 1..=5 {
      jobs.push((:write, Range(header + 2 * at, header + 2 * at + 1)))
      jobs.push((:read, Range(header, header + 2 * at + 1)))
    }
  }

  for (kind, whole) in jobs {
    expires = if kind == :read { -rng.below(100) } else { 1 }
    id = Int(queue.submit(kind, whole, tick(expires)))
    model.submit(Job { id, kind, whole, start: whole.start, end: whole.end, expires })
  }

  // The records finish first, and then the store has little room, so the runs compete for it.
  var depth = jobs.size
  while not queue.is_empty() {
    while in_flight.size < depth and queue.dispatch(tick(0)) is some(sent) {
      expect is_map_of(sent.parts, try model.dispatch(0))
      in_flight.push(sent)
    }

    depth = 1 + rng.below(2)
    rng.shuffle(edit in_flight)
    done = in_flight.remove(in_flight.find_where(sent => sent.range.start % 100 > 0) else 0)
    queue.finish(done)
    model.finish(names_of(done), queue)
  }
}
