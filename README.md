# sweepqueue

This Stet package queues reads and writes for a store, such as a disk or a tape, that's much faster when
nearby positions are visited together. It serves requests in sweeps from low positions to high, and joins
neighbors into one trip to the store. Each request has an expiry time, and once that has passed, the queue
jumps to it. Requests that overlap keep their order unless both are reads.

The queue is a plain value. It does no input or output, holds no data and reads no clock.

## A first program
Add the package to your program with `stet add path/to/sweepqueue local/sweepqueue`. Then *submit*
requests, and ask for a *dispatch*, which is one job for the store. Carry that out, divide the result among
its callers, and *finish* it. Until then it's *in flight*, and any number may be in flight at once.

```stet
import local/sweepqueue { Limits, Queue, Range }

fn main() {
  store = "the quick brown fox".bytes
  var queue = Queue(Limits { max_size: 16, max_gap: 2 })
  soon = Clock.monotonic() + 50ms
  _ = queue.submit(:read, Range(10, 15), expires: soon)
  _ = queue.submit(:read, Range(4, 9), expires: soon)

  while queue.dispatch(Clock.monotonic()) is some(dispatch) {
    Console.print("read {dispatch.range}")
    data = store[dispatch.range.start..dispatch.range.end]
    for reply in dispatch.scatter(data) {
      match reply.outcome {
        :done(own) => Console.print("  request {reply.id}: {own.utf8_lossy()}")
        :failed(ranges) => Console.print("  request {reply.id} failed at {ranges}")
      }
    }

    queue.finish(dispatch)
  }
}
```

The two reads go as one, across the gap between them, so it prints this:

```text
read 4..15
  request 1: quick
  request 0: brown
```

**Finish every dispatch, even one that failed,** or the requests that must follow it wait forever. A
request *must follow* each earlier one that it overlaps, unless both are reads.

In this folder, `stet run demo/first.stet` runs that program. demo/main.stet adds writes, an expired
request and a bad spot.

## The calls
| Call | What it does |
|-|-|
| `Range(start, end)` | Makes the range from `start` up to `end`, not including `end`. It fails unless `0 <= start < end`. |
| `Queue(limits, sweep_after_jump = 0, reads_first = false)` | Makes a queue. `max_size` limits a dispatch, gaps included, and `max_gap` is the longest gap to read across. The options are explained under [The order of service](#the-order-of-service). |
| `queue.submit(kind, range, expires)` | Adds a `:read` or a `:write`, and returns its id. It fails with `TooLarge` if the range is over `max_size`. |
| `queue.submit_large(kind, range, expires, edit collector)` | Adds a request that may be [over that size](#large-requests). |
| `queue.dispatch(now)` | Returns the store's next job, or none if nothing can go yet. |
| `queue.finish(dispatch)` | Says that the store is done with the job. |
| `queue.size()`, `queue.is_empty()` | Count the unfinished requests, including those in flight. A large one counts once. |
| `dispatch.kind`, `.range`, `.parts` | Describe the job. Each part has a request's `id`, `range` and `offset`. |
| `dispatch.gather(payloads, unit = 1)` | Joins a write's data, from a Map of each request's id to its payload. |
| `dispatch.divide(failed = [])` | Tells each caller that it's done, or which of its own positions failed. `failed` lists ranges of the store. |
| `dispatch.scatter(data, failed = [], unit = 1)` | Does the same for a read, and gives each caller its slice of the data. If the data stops short, the rest has failed. |
| `dispatch.divide_prefix(count)`, `.scatter_prefix(data, unit = 1)` | Answer the callers when you only know how far the store got. |

If positions are blocks and data is bytes, pass the block size as `unit`. A `count` is always in positions.

## When the store fails
| When a job goes wrong, the store | For a read, call | For a write, call |
|-|-|-|
| says exactly which positions failed | `scatter(data, failed)` | `divide(failed)` |
| stops because nothing further can succeed, as at the end of a file | `scatter(data)` | `divide([rest])` |
| stops at or before a bad spot, and what's beyond may be good | `scatter_prefix(data)` | `divide_prefix(count)` |
| can only fail the whole job | `scatter_prefix` with no data | `divide_prefix(0)` |

With the last two kinds of store, `scatter` and `divide` would fail callers for a bad spot in a gap or in a
neighbor's range. The prefix calls only assume that some position is bad in *the rest*, which is the part
of the job that didn't succeed. Each caller gets the first of these answers that fits.
1. It's `:done` if none of its range is in the rest.
2. It's `:failed(rest)` if all of the rest lies within its range.
3. Otherwise it's `:retry(job)`, with a `Dispatch` for that request alone, whose `is_retry` is true. Carry
   that out and answer it like any other. It ends in done or failed.

**Carry out the retries, and then finish the original dispatch.** The queue can't tell if you finish it too
early, and a retry could then run out of order. `finish` refuses a retry itself. Keep each write's payload
until its request is done or has failed, since a retry needs it again. demo/retries.stet shows the loop.

## Large requests
`submit_large` cuts a request that's over `max_size` into *pieces*, at every multiple of that size. It
fails with `TooManyPieces` if that would make more than 65,536. The pieces are swept and joined like any
request, and each one's part has the whole range as `piece_of`. The request keeps one id and one place in
the order, so what must follow it waits for all of its pieces.

A `Collector` puts the pieces' answers back together. Give the queue one, and **answer every job through
it,** whether its requests are large or not. It has the four `divide` and `scatter` calls, each with the
job as its first argument. demo/large.stet shows the loop.

- A large request gets one `WholeReply`, when you've answered all of its pieces, in any order. It's `:done`
  if every piece was, with a copy of a reader's data, and otherwise lists the positions that failed. A
  `:retry` is a job for one piece or one ordinary request, and isn't yet the reply.
- **A large write that has failed may be partly written.** A failed piece doesn't stop the others, and
  nothing is undone.
- **Answer every piece, even one that failed,** since the collector holds a request's data until its reply.
  `collector.is_empty()` says that no large request is still waiting for one.
- **A read is only done with its data.** The collector's `divide` and `divide_prefix` may fail reads or
  retry them, but are refused with `BadAnswer.missing_data` if they would call a read or a piece of one
  done. A dispatch's own calls have no such rule.
- Give `gather` a large write's payload whole, and keep it until the reply.
- A second answer for a piece, or one for a piece that isn't this collector's, is refused with
  `BadAnswer.not_awaited`. Data in another unit than an earlier piece's is refused with
  `BadAnswer.different_unit`. A refusal changes nothing for anyone in that dispatch.

## The order of service
A request or piece is *free* if it's waiting and has nothing left to follow. A sweep goes up through the
free ones, by start and then end, and begins again at the lowest when nothing is left ahead. Each dispatch
is built around the request that the sweep comes to, or that the queue jumps to.
- Once a dispatch has gone, the sweep has passed its last part. A request of the same kind that's at or
  behind that part waits for the next sweep, unless it joins a dispatch or is jumped to.
- Requests of the other kind keep their turn, unless they're at or behind the request that the dispatch was
  built around. Serving them doesn't bring back what the sweep has passed.
- A jump starts the sweep afresh from where it lands, and so does beginning again at the lowest. The two
  rules above apply to that dispatch too.

If an expired request isn't free, it *hurries* the requests that it must follow: the queue jumps to those
first. They're hurried one at a time, so each can add a trip to the store.

**`sweep_after_jump`** is how many dispatches follow the sweep after each jump, before the queue may jump
again. With 0, expired requests always go first, so a backlog in which all have expired loses the benefit
of sweeping. If your store can fall that far behind, set it to a number such as 16.

**`reads_first`** makes the sweep take only reads while any is free, however old the writes are, and even
between a large write's pieces. It doesn't wait for reads that are in flight, and the queue still jumps to
an expired write. A read never passes an earlier write that it overlaps, and doesn't hurry that write until
the read expires. On a simulated disk with a burst of 5,000 writes, the option cut the median read from
505 ms to 6 ms, and the writes took 2% longer. It gains little if few writes are ever waiting, and it's the
wrong choice if someone is waiting for the writes too.

## What to watch for
- **Only its expiry time protects a request** from a stream of arrivals just ahead of the sweep. One that
  never expires can wait as long as the stream lasts.
- **With `reads_first`, any stream of reads can hold a write back** until it expires, along with a read that
  must follow it. Give each write an expiry time that you can live with. If a burst of writes may expire
  together, set `sweep_after_jump` too, or the reads will wait for all of them.
- **Using both options can make expired writes much later,** since the sweeps after each jump go to reads.
  On a simulated disk, the worst wait in a burst of expired writes was 19 s with `sweep_after_jump` at 16,
  and 7 s with 0.
- **An expired read hurries all of an earlier large write that it overlaps,** so requests that expire later
  wait for all of those pieces. They wait likewise if a large request itself expires. On a simulated disk,
  one such read over a write of 1,024 pieces took the other reads' median wait from 0.3 s to 4.4 s.
- **If you mirror queues, finish each dispatch in the queue that sent it.** `finish` knows a dispatch only
  by its requests' ids, kinds and ranges, so it accepts another queue's identical one. A write can then
  overtake another.
- **Some misuses panic.** These are calling `scatter` or `scatter_prefix` on a write or `gather` on a read,
  and giving a number outside its range, such as a `max_size` or `unit` of 0 or a negative `count`. A
  dispatch's own `divide` and `scatter` calls panic if it has a piece, which `dispatch.has_pieces()` tells.
  `submit_large` panics if the collector holds another queue's request with the same id.
- **One kind of backlog is slow.** It needs tens of thousands of wide requests that start close together at
  different positions, and whose sizes are within a factor of 4. A request that overlaps only some of them
  may have to search them all. That can slow `finish` as well as `submit`, and with 120,000 such requests,
  one `finish` can take tens of seconds.

Otherwise a request takes 1 to 4 µs in a backlog of a thousand. In a backlog of a million, it takes 2 to
40 µs and about 330 bytes, even if they all overlap. Each piece takes 80 to 200 bytes from when it's
submitted, and a large read needs room for twice its data as its reply is put together.

## What's proved
These hold for any sequence of calls, with either option or without. The claims are on the calls
themselves, and those about several calls are in proved.stet.
- **Order is kept.** Nothing is dispatched while a request that it must follow is unfinished. For a large
  request, that goes by its whole range and lasts until its last piece has finished.
- **Limits are kept.** No dispatch or retry is over `max_size`, no read crosses a gap over `max_gap`, and a
  write's parts lie end to end. A request is refused exactly when it's too large for its call.
- **Nothing is lost.** A request or piece goes once, and is in flight until it's finished. If any request is
  waiting, `dispatch` only returns none while something is in flight. `size` is exact.
- **Nothing expired is starved.** Say that `dispatch` finds a request expired in a queue of `n`, counting a
  large request as its waiting pieces. All of it then goes within `n * (sweep_after_jump + 1)` more calls
  of `dispatch`, whatever arrives. That doesn't count the calls made while something that it must follow,
  directly or through others, is in flight.
- **A jump has a reason.** The queue only jumps to a request that it counts as expired, or to one that such
  a request must follow, directly or through others. It doesn't jump while it has sweeps left to make after
  its last jump.
- **The sweep follows [its rules](#the-order-of-service).** Unless it jumps, a dispatch has the lowest free
  request or piece that the sweep hasn't passed, or else the lowest of all. With `reads_first`, only a jump
  sends a write while a read is free.
- **Neighbors are joined.** A dispatch lists its parts by start, end and age, and runs from the first to the
  furthest. It skips nothing free of its kind between them, and only leaves out one that could join if a
  nearer one can't.
- **A dispatch's replies are exact.** Each is for the range that was asked for. `scatter` and `divide` give
  exactly the positions in it that failed, and a reader that's done has exactly its own data. `gather` puts
  each payload in its place, and refuses exactly those that are missing or the wrong size.
- **Nobody fails for another's bad spot.** A dispatch's prefix calls follow
  [the three answers above](#when-the-store-fails). That assumes that the store never counts a bad position
  as a success, and only falls short if the job has one.
- **Retries keep their place.** A retry never gives another, and nothing that must follow its request goes
  until the original dispatch is finished.
- **A large request gets one reply.** Its pieces fill its range, and the collector waits for exactly those,
  and then forgets it. Large or not, a request is done only if the store said that all of its range
  succeeded, and a reader then has data of the full size. The collector refuses only the answers that don't
  fit their job or are [listed above](#large-requests), and a refusal changes nothing.
- **No call panics or loops forever,** apart from the misuses above and the limits below.

### Where the proofs stop
- A call can run out of memory, and `submit` panics once it has given out 2^63 - 1 ids. The claims also
  allow a panic at 2^48 queued requests, and running out of stack. The queue's own code only recurses down
  a tree that's proved to be at most 96 levels deep.
- The generic calls are proved for bytes. `stet prove` lists a few of their steps as not built, but with
  `-v` it shows their claims as proved.
- It's up to your program to carry out a dispatch's retries before it finishes the dispatch.
- Nothing is proved about how long a call takes, and the proofs rely on the claims of Stet's libraries.

## What's only tested
- A collector's reply has the right data or failed positions, is a retry only when it should be, and is
  done whenever all of its range succeeded. Dividing an answer and joining the pieces are each proved, but
  passing their results on isn't.
- The collector remembers the unit of a piece that failed.
- The queue counts no request as expired too soon. The proofs count one that has been hurried as expired
  from then on.
- An expired request goes ahead of older ones that haven't expired, and expired ones go in the order that
  NOTES.md gives. A hurried request's pieces go lowest first.
- The queue sweeps `sweep_after_jump` times after a jump, a dispatch grows ahead before it grows behind,
  and each refusal gives the right reason.

`stet prove` checks the proofs, and `stet test --scripts` runs the tests. tests/model.tests compares every
dispatch with a plain model, and tests/store.tests runs the queue in front of a store that reorders and
fails its work. The scripts in test/ count trips under load, and fail if awkward backlogs get slow.

## Where the code is
sweepqueue.stet has the queue's calls and their claims, and terms.stet defines the words that those claims
use. In core/, start with schedule.stet, which moves a request through the queue, or with collector.stet.
NOTES.md has the rules that a change has to keep.
