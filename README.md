# sweepqueue

An elevator queue for reads and writes on numbered ranges, for stores that are much faster when nearby
positions are visited together. It serves requests in sweeps by position, joins neighbors, bridges small
gaps between reads, and jumps to a request that has expired. Each dispatch has a map that divides its
result, or a partial failure, among the original callers. A request that's over the size limit can be
served in pieces, and still gets one reply. An option puts reads ahead of writes.

The queue is a plain value. It does no input or output, holds no data and reads no clock.

## Using it
Add it to a Stet program with `stet add path/to/sweepqueue local/sweepqueue`.

```stet
import local/sweepqueue { Limits, Queue, Range }

fn main() {
  store = "the quick brown fox".bytes
  var queue = Queue(Limits { max_size: 16, max_gap: 2 })
  _ = queue.submit(:read, Range(10, 15), expires: Clock.monotonic() + 50ms)
  _ = queue.submit(:read, Range(4, 9), expires: Clock.monotonic() + 50ms)

  while queue.dispatch(Clock.monotonic()) is some(dispatch) {
    data = store[dispatch.range.start..dispatch.range.end]  // One read, of 4..15.
    for reply in dispatch.scatter(data) {
      match reply.outcome {
        :done(own) => Console.print("request {reply.id}: {own.utf8_lossy()}")
        :failed(ranges) => Console.print("request {reply.id} failed at {ranges}")
      }
    }

    queue.finish(dispatch)
  }
}
```

That prints `request 1: quick` and `request 0: brown`. For writes, a deadline and a bad spot, see
demo/main.stet, which `stet run demo/main.stet` runs.

| Call | What it does |
|-|-|
| `Range(start, end)` | The positions from `start` up to `end`, not including `end`. It fails unless `0 <= start < end`. |
| `Queue(limits, sweep_after_jump = 0, reads_first = false)` | Makes a queue. `max_size` limits a dispatch, gaps included. `max_gap` is the longest gap to read across. See also [Putting reads first](#putting-reads-first). |
| `queue.submit(kind, range, expires)` | Adds a `:read` or a `:write`, and returns its id. It fails with `TooLarge` if the range alone is over `max_size`. |
| `queue.submit_large(kind, range, expires, edit collector)` | The same, but cuts a range that's over `max_size` into pieces. See [Large requests](#large-requests). |
| `queue.dispatch(now)` | Returns the store's next job, or none if nothing can go yet. Any number may be in flight. |
| `queue.finish(dispatch)` | Says that the store is done with it. **Finish every dispatch, even one that failed,** or what must follow it waits forever. Carry out its retries first. A retry itself is refused, which changes nothing. |
| `queue.size()`, `queue.is_empty()` | Count the unfinished requests, including those in flight. A large one counts once. |
| `dispatch.kind`, `.range`, `.parts` | The job, and its map: each request's `id`, `range` and `offset`, in order of position. A piece also has `piece_of`, which is its request's whole range. |
| `dispatch.gather(payloads, unit = 1)` | Joins a write's data, from a Map of each request's id to its payload. |
| `dispatch.divide(failed = [])` | Tells each caller that it's done, or which of its own positions failed. `failed` lists ranges of the store, so `[dispatch.range]` fails everyone. |
| `dispatch.scatter(data, failed = [], unit = 1)` | The same for a read, with each caller's slice of the data. If the data stops short, the rest has failed. |
| `dispatch.divide_prefix(count)` | Given how many positions succeeded from the start, tells each caller that it's done, has failed, or is to retry. |
| `dispatch.scatter_prefix(data, unit = 1)` | The same for a read, given the data that it got, with each caller's slice of it. |
| `dispatch.is_retry` | Whether this job came from one of those two, and not from the queue. |

If positions are blocks and data is bytes, pass the block size as `unit`. A `count` is always in positions.

### How it sweeps
A sweep goes up, by start and then end. When nothing is left ahead of it, it begins again at the lowest
request. Each dispatch is built around the request that the sweep comes to, or that the queue jumps to.
- Once a dispatch has gone, the sweep has passed its last part. A request of the same kind that's at or
  behind that part waits for the next sweep, unless it joins a dispatch or is jumped to.
- Requests of the other kind keep their turn, even inside that dispatch's range: the sweep has only passed
  those at or behind the request that the dispatch was built around. Serving the rest doesn't bring back
  what it has passed.
- A jump starts the sweep afresh from the request that it jumped to, and so does beginning again at the
  lowest. The two rules above apply to that dispatch too.

### Which call suits your store
| When a job goes wrong, the store | For a read | For a write |
|-|-|-|
| says exactly which positions failed | `scatter(data, failed)` | `divide(failed)` |
| stops because nothing further can succeed, as at the end of a file | `scatter(data)` | `divide([rest])` |
| stops at or before a bad spot, and what's beyond may be good | `scatter_prefix(data)` | `divide_prefix(count)` |
| can only fail the whole job | `scatter_prefix` with no data | `divide_prefix(0)` |

With the last two kinds of store, `scatter` and `divide` would fail callers for a bad spot in a gap, or
in a neighbor's range. The prefix calls only assume that some position is bad in *the rest*, which is
what remains of the dispatch after what succeeded. Each caller gets the first of these that fits.
1. `:done`, if none of its range is in the rest.
2. `:failed(rest)`, if all of the rest lies within its range.
3. `:retry(job)`, with a `Dispatch` for that request alone and its whole range. Gather for it and divide
   its answer as for any other. It ends in done or failed.

**Carry out the retries, and then finish the original dispatch.** Until then it holds back whatever must
follow it. The queue can't tell if you finish it too early, and a retry could then run out of order.

```stet
import local/sweepqueue { Limits, Queue, Range }

const tape = "the quick brown fox"
const bad_spot = 9

fn read_tape(range: Range) -> [u8] {
  tape.bytes[range.start..if range.has(bad_spot) { bad_spot } else { range.end }]
}

fn main() {
  var queue = Queue(Limits { max_size: 16, max_gap: 2 })
  for range in [Range(4, 9), Range(8, 12), Range(10, 15)] {
    _ = queue.submit(:read, range, expires: Clock.monotonic() + 50ms)
  }

  while queue.dispatch(Clock.monotonic()) is some(dispatch) {
    var jobs = Deque.of([dispatch])
    while jobs.pop_front() is some(job) {
      Console.print("read {job.range}")
      for reply in job.scatter_prefix(read_tape(job.range)) {
        match reply.outcome {
          :done(own) => Console.print("  request {reply.id}: {own.utf8_lossy()}")
          :failed(rest) => Console.print("  request {reply.id} failed at {rest}")
          :retry(alone) => jobs.push_back(alone)
        }
      }
    }

    queue.finish(dispatch)  // Only now, since its retries are over.
  }
}
```

That's demo/retries.stet, and `stet run demo/retries.stet` prints:

```text
read 4..15
  request 0: quick
read 8..12
  request 1 failed at 9..12
read 10..15
  request 2: brown
```

A write's loop is the same, with `job.gather(payloads)` and `job.divide_prefix(count)`. Keep each
payload until its request is done or has failed, since a retry needs it again.

### Large requests
`submit_large` takes a request that may be over the size limit. One that fits is an ordinary request. A
larger one is cut at every multiple of `max_size`, and is refused if that would make more than 65,536
pieces, with a `TooManyPieces` that says how many. Each piece is swept and joined like any request, and
all of them may be in flight at once. The request keeps one id and one place in the order, so none of it
goes before what it must follow has finished, and nothing that must follow it goes until all of it has
finished.

Give the queue one `Collector`, and **answer every job through it,** whether its requests are large or
not. It has the same four calls as a dispatch, each with the job as its first argument.

```stet
import local/sweepqueue { Collector, Limits, Queue, Range, RequestId }

fn main() {
  var tape = copy "the quick brown fox jumps over the lazy dog".bytes
  var queue = Queue(Limits { max_size: 16, max_gap: 2 }), collector = Collector<u8>()
  var payloads = Map<RequestId, List<u8>>()

  soon = Clock.monotonic() + 1m
  write = queue.submit_large(:write, Range(4, 25), soon, edit collector)
  payloads[write] = copy "small white cat leaps".bytes
  _ = queue.submit_large(:read, Range(0, 39), soon, edit collector)
  _ = queue.submit(:read, Range(40, 43), soon + 1m)

  while queue.dispatch(Clock.monotonic()) is some(dispatch) {
    var jobs = Deque.of([dispatch])
    while jobs.pop_front() is some(job) {
      Console.print("{job.kind} {job.range}")
      (start, end) = (job.range.start, job.range.end)
      replies = match job.kind {
        :read => collector.scatter_prefix(job, tape[start..end])
        :write => {
          tape[start..end].copy_from(job.gather(payloads))
          collector.divide_prefix(job, end - start)
        }
      }

      for reply in replies {
        match reply.outcome {
          :done(own) => Console.print("  request {reply.id} is done: '{own.utf8_lossy()}'")
          :failed(ranges) => Console.print("  request {reply.id} failed at {ranges}")
          :retry(alone) => {
            jobs.push_back(alone)
            continue  // The retry still needs the payload.
          }
        }

        payloads.swap_remove(reply.id)
      }
    }

    queue.finish(dispatch)
  }
}
```

That's demo/large.stet, and `stet run demo/large.stet` prints:

```text
write 4..16
write 16..25
  request 0 is done: ''
read 16..32
read 32..43
  request 2 is done: 'dog'
read 0..16
  request 1 is done: 'the small white cat leaps over the lazy'
```

**A large write that has failed may be partly written.** A failed piece doesn't stop the others, and
nothing is undone. The reply lists the positions that failed.

- A large request's reply comes with the answer for its last piece, in whatever order you answer them.
  It has the request's id and whole range. It's `:done` if every piece was, with a reader's data in order
  of position, and otherwise `:failed`, with ascending ranges that don't touch.
- All four calls return `WholeReply`s. A reader's data is a copy, and a writer's is empty. Only the prefix
  calls give a `:retry`, which is a job for one piece or one ordinary request, and isn't yet the reply.
- **A read is only done with its data.** The collector's `divide` and `divide_prefix` have none, so they're
  refused with `BadAnswer.missing_data` if they would call any read, or piece of a read, done. They may
  still fail reads or give them retries. A dispatch's own calls have no such rule.
- Give a large write's payload whole, and keep it until the reply. `gather` takes out each piece's share.
- A second answer for a piece is refused with `BadAnswer.not_awaited`, and data in another unit than an
  earlier piece's with `BadAnswer.different_unit`. A refusal changes nothing for anyone in that dispatch.
- The collector holds a large read's data until the reply, and then keeps nothing of the request. So
  **answer every piece, even one that failed.** `collector.is_empty()` says that no large request is
  still waiting for its reply.

### Putting reads first
`Queue(limits, reads_first: true)` helps when someone is waiting for each read, writes can be left for
later, and a backlog of them builds up. On the simulated disk in tests/reads_first.tests, 20 reads a
second arrive during a burst of 5,000 scattered writes. The option cuts the median read from 505 ms to
6 ms, and the writes take 2% longer. It gains little if few writes are ever waiting, and it's the wrong
choice if someone is waiting for the writes too.

- The sweep takes the next read ahead of it, or else begins again at the lowest read, however old the
  writes are. A large read's pieces count as reads, and a read can go between a large write's pieces.
- When no read can go, it goes on to the writes that it hasn't passed. It doesn't wait for the reads that
  are in flight.
- The queue still jumps to an expired write, even if reads are waiting. The sweeps after a jump put reads
  first.
- **A read never passes an earlier write that it overlaps,** or any piece of such a write. It doesn't
  hurry that write until the read expires, and other writes may go in the meantime.

**With this option, only its expiry time protects a write from a stream of reads.** A write that never
expires can wait as long as the stream lasts, and so can a read that must follow it and never expires.
Give each write an expiry time that you can live with. If a burst of writes may expire together, set
`sweep_after_jump` too, or the reads will wait for all of them.

### What to watch for
Expired requests go first, so a backlog in which all have expired loses the benefit of sweeping. If
your store can fall that far behind, set `sweep_after_jump` to a number such as 16. The queue then
sweeps on for that many dispatches after each jump.

Only its expiry time protects a request from a stream of arrivals just ahead of the sweep. One that
never expires can wait as long as the stream lasts.

**If you mirror queues, finish each dispatch in the queue that sent it.** `finish` knows a dispatch
only by its requests' ids, kinds and ranges, so it accepts another queue's identical one. That frees
what must follow the queue's own dispatch too early, and a write can then overtake another.

A request takes 1 to 4 µs of queue time in a backlog of a thousand. In a backlog of a million, it takes
2 to 40 µs and about 330 bytes, even if they all overlap. The known slow case needs tens of thousands of
wide requests that start close together at different positions, and whose sizes are within a factor of
4. A later request that overlaps only the older of them may then have to search them all. **That can slow
`finish` as well as `submit`,** since each request that a dispatch was holding back searches again, and
may have to look through wide ones that came after it. With 120,000 such requests, one `finish` can take
tens of seconds.

Each piece of a large request takes 80 to 200 bytes, from when it's submitted. A large read needs room
for twice its data as its reply is put together.

## What's proved
These hold for any sequence of calls, with `reads_first` or without. A request or piece is *free* if it's
waiting and has nothing left to follow.
- **Order.** No request is dispatched while an earlier one that overlaps it is unfinished, unless both
  are reads. For a piece, that goes by its request's whole range, and a large request is unfinished
  until all of its pieces have finished.
- **Limits.** No dispatch or retry is over the size limit. `submit` refuses a request exactly when it's
  over that by itself, and `submit_large` exactly when it would have over 65,536 pieces. A read bridges
  no gap over `max_gap`. A write's parts lie end to end and fill its range.
- **Cutting.** A request that fits isn't cut. A large one's pieces lie end to end, fill its range and
  meet at every multiple of the size limit. The collector waits for exactly those pieces.
- **The map.** A dispatch lists its parts by start, then end, then age. It begins with the first of
  them, and ends with the one that reaches furthest. A piece has its request's id and whole range.
- **Merging.** A dispatch skips no free request or piece of its kind between its first part and its last.
  It leaves out one that could join only if a nearer one can't.
- **The sweep.** Unless it jumps, a dispatch has the lowest free request or piece that the sweep hasn't
  passed, or else the lowest of all. Without `reads_first`, its kind makes no difference. What the sweep
  has passed then follows [the three rules above](#how-it-sweeps), and no other call changes that. So a sweep
  only goes back if nothing is free ahead of it, and passes nothing that's free without serving it, apart
  from writes while reads go first. See `sweep_moves_on` in proved.stet.
- **Reads first.** With the option, the sweep passes over the writes while any read is free. Only a jump
  can send a write then.
- **Jumps.** The queue only jumps if it counts some waiting request as expired, and has no sweeps left to
  make after its last jump. Where it jumps to is [only tested](#whats-only-tested).
- **Replies.** Each caller's reply is for the range that it asked for. From a dispatch's `scatter` or
  `divide`, it's done, or else has exactly the positions in it that failed, as ascending ranges that don't
  touch. A reader that's done has exactly its range's data. `gather` puts each payload in its place, or
  a piece's share of it, and refuses exactly those that are missing or aren't their whole request's size.
- **Collecting.** A large request gets one reply, as its last piece is answered, and the collector then
  forgets it. It's done only if the store said that every position of its range succeeded. A second
  answer for a piece is refused, and a refusal changes nothing. An answer that fits its job is accepted
  if every piece is waiting for it in that unit, unless it has no data and would call a read or a piece
  of one done. A reader that's done, large or not, gets a unit of data for every position that it asked
  for. That it's the right data, and what else the reply holds, is [only tested](#whats-only-tested).
- **Bad spots.** A dispatch's `scatter_prefix` and `divide_prefix` answer by the three rules above, and
  refuse only too much data or too large a count. So a caller that's done has no bad position of its own,
  and one that has failed does. That assumes that the store never counts a bad position as a success, and
  only falls short if the job has one.
- **Retries.** Dividing a retry's answer never gives another retry. A retry covers only its own request
  or piece, which is in flight until the original dispatch is finished, so nothing that must follow it is
  dispatched before then. `finish` refuses a retry and changes nothing, and still accepts the original.
- **Nothing is lost.** A request or piece waits until it's dispatched, goes once, and is in flight until
  it's finished. If any request is waiting, `dispatch` only returns none while something is in flight.
  `size` and `is_empty` count exactly the unfinished requests.
- **Nothing expired is starved.** Say that a call of `dispatch` finds a request expired, in a queue of
  `n` requests, counting a large one as its waiting pieces. All of it then goes within
  `n * (sweep_after_jump + 1)` more calls of `dispatch`, whatever arrives, with whatever expiry times, and
  however many dispatches are in flight. That doesn't count the calls made while something that it must
  follow, directly or through others, is in flight. Those are hurried one at a time, so each can add a
  trip to the store. See `wait_is_bounded` in proved.stet.
- **No panics or endless loops** in `submit`, `submit_large`, `dispatch`, `finish`, `gather`, `divide`,
  `scatter`, their prefix forms and the collector's, apart from the misuses that are checked at run time.

### Where the proofs stop
- A call can still run out of memory, and `submit` panics once it has given out 2^63 - 1 ids. The
  claims also allow a panic at 2^48 queued requests, which is more than memory holds.
- Running out of stack isn't ruled out. The only recursion in the queue's own code is down a tree, which
  is proved to stay balanced and at most 96 levels deep.
- `scatter`, `scatter_prefix`, `gather`, `submit_large` and the collector are generic, and their proofs
  are checked for bytes, in proved.stet. `stet prove` lists a few of their steps as not built, but with
  `-v` it shows their claims as proved.
- It's up to your program to carry out a dispatch's retries before it finishes the dispatch.
- Nothing is proved about how long a call takes, and the proofs rely on the claims of Stet's libraries.

## What's checked at run time
Calling `scatter` or `scatter_prefix` on a write, or `gather` on a read, panics. So does a number outside
its type's range, such as a `max_size` or a `unit` of 0, or a negative `count`.

A dispatch's own `scatter`, `divide` and their prefix forms panic if it has a piece of a large request,
since a reply for that piece would pass for the whole. `dispatch.has_pieces()` tells. `submit_large`
panics if the collector already holds another queue's request with the same id.

## What's only tested
- That a collector's reply, even to an ordinary request, has the right data or the right failed
  positions, is a retry only when it should be, and is done whenever all of its range succeeded. Dividing
  a job's answer and joining the pieces are each proved, but not that the collector passes their results
  on unchanged.
- That the collector remembers the unit of a piece that failed.
- That a jump goes to an expired request, or to one that it must follow, directly or through others. The
  step that picks the request is proved, but the claim on `dispatch` would allow almost any older one. So
  while something has expired and no sweeps are owed, the sweep's rules are mostly only tested too.
- That an expired request goes ahead of older ones that haven't expired. The proved bound on its wait
  allows for serving all of those first.
- The order among expired requests, and that a hurried request's pieces go lowest first.
- That the queue counts no request as expired too soon, and sweeps `sweep_after_jump` times after a jump.
- That a dispatch grows ahead before it grows behind, and which reason a refusal gives.

The main tests are these.
- tests/model.tests compares every dispatch with a plain model, with and without large requests and
  `reads_first`. Where the queue may hurry any of several requests, the model follows its pick.
- tests/store.tests runs the queue in front of a store that reorders and fails its work. The store
  says where it failed, stops short or fails whole jobs, and retries run among the other dispatches.
  Half of its runs have large requests and a collector, and half put reads first.
- tests/sweeping.tests has examples of what a sweep has passed.
- tests/large.tests has examples of cutting, ordering and answering large requests.
- tests/reads_first.tests has examples of putting reads first, and the simulated disk.
- tests/starvation.tests pits an expired request against streams of arrivals, including a write against
  reads that go first.
- test/load.stet has 4,000 callers keep reading random blocks. It fails if a million reads take 2,300 trips
  to the store, or one waits for over 20. They take about 1,150, and none waits for over 10.
- test/finishing.stet puts expired reads behind long runs of writes, and finishes their dispatches in
  several orders. It fails if last to first takes 4 times as long as first to last, or if a backlog takes
  8 times as long as it does with nothing expired.
- test/scale.stet drains large backlogs in awkward shapes, and prints the time that they take.
- test/pieces.stet fails if 65,536 pieces take 4 times as long as that many requests. They take about
  half as long.
- test/growth.stet draws backlogs of 60,000 requests, and fails if one takes 20 times as long as usual.
