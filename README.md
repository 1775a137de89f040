# sweepqueue

An elevator queue for reads and writes on numbered ranges, for stores that are much faster when nearby
positions are visited together. It serves requests in sweeps by position, joins neighbors, bridges small
gaps between reads, and jumps to a request that has expired. Each dispatch has a map that divides its
result, or a partial failure, among the original callers.

The queue is a plain value. It does no input or output, holds no data and reads no clock.

## Using it
Add it to a Stet program with `stet add path/to/sweepqueue local/sweepqueue`.

```stet
import local/sweepqueue { Limits, Queue, Range }

fn main() {
  store = "the quick brown fox".bytes
  var queue = Queue(Limits { max_size: 16, max_gap: 2 })
  _ = queue.submit(:read, Range(10, 15), expires: Clock.monotonic() + 50ms)
  _ = queue.submit(:read, Range(4, 9), expires: Clock.monotonic() + 50ms)

  while queue.dispatch(Clock.monotonic()) is some(dispatch) {
    data = store[dispatch.range.start..dispatch.range.end]  // One read, of 4..15.
    queue.finish(dispatch)
    for reply in dispatch.scatter(data) {
      match reply.outcome {
        :done(own) => Console.print("request {reply.id}: {own.utf8_lossy()}")
        :failed(ranges) => Console.print("request {reply.id} failed at {ranges}")
      }
    }
  }
}
```

That prints `request 1: quick` and `request 0: brown`. For writes, a deadline and a bad spot, see
demo/main.stet, which `stet run demo/main.stet` runs.

| Call | What it does |
|-|-|
| `Range(start, end)` | The positions from `start` up to `end`, not including `end`. It fails unless `0 <= start < end`. |
| `Queue(limits, sweep_after_jump = 0)` | Makes a queue. `max_size` limits a dispatch, gaps included. `max_gap` is the longest gap to read across. |
| `queue.submit(kind, range, expires)` | Adds a `:read` or a `:write`, and returns its id. It fails if the range alone is over `max_size`. |
| `queue.dispatch(now)` | Returns the store's next job, or none if nothing can go yet. Any number may be in flight. |
| `queue.finish(dispatch)` | Says that the store is done with it. **Finish every dispatch, even one that failed,** or what must follow it waits forever. To retry in order, retry first. |
| `queue.size()`, `queue.is_empty()` | Count the unfinished requests, including those in flight. |
| `dispatch.kind`, `.range`, `.parts` | The job, and its map: each request's `id`, `range` and `offset`, in order of position. |
| `dispatch.gather(payloads, unit = 1)` | Joins a write's data, from a Map of each request's id to its payload. |
| `dispatch.divide(failed = [])` | Tells each caller that it's done, or which of its own positions failed. `failed` lists ranges of the store, so `[dispatch.range]` fails everyone. |
| `dispatch.scatter(data, failed = [], unit = 1)` | The same for a read, with each caller's slice of the data. If the data stops short, the rest has failed. |

If positions are blocks and data is bytes, pass the block size as `unit`.

Expired requests go first, so a backlog in which all have expired loses the benefit of sweeping. If
your store can fall that far behind, set `sweep_after_jump` to a number such as 16. The queue then
sweeps on for that many dispatches after each jump.

Only its expiry time protects a request from a stream of arrivals just ahead of the sweep. One that
never expires can wait as long as the stream lasts.

**If you mirror queues, finish each dispatch in the queue that sent it.** `finish` knows a dispatch
only by its requests' ids, kinds and ranges, so it accepts another queue's identical one. That frees
what must follow the queue's own dispatch too early, and a write can then overtake another.

A request takes 1 to 4 µs of queue time in a backlog of a thousand. In a backlog of a million, it takes
2 to 40 µs and about 330 bytes, even if they all overlap. The known slow case needs tens of thousands of
wide requests that start close together at different positions, and whose sizes are within a factor of
4. A later request that overlaps only the older of them may then have to search them all.

## What's proved
These hold for any sequence of calls.
- **Order.** No request is dispatched while an earlier one that overlaps it is unfinished, unless both
  are reads.
- **Limits.** No dispatch is over the size limit, and a request is refused exactly when it's over that
  by itself. A read bridges no gap over `max_gap`. A write's parts lie end to end and fill its range.
- **The map.** A dispatch lists its parts by start, then end, then age. It begins with the first of
  them, and ends with the one that reaches furthest.
- **Merging.** Among the requests of its kind that have nothing left to follow, a dispatch skips none
  between its first part and its last. It leaves out one that could join only if a nearer one can't.
- **Replies.** Each caller's reply is for the range that it asked for. It has exactly that range's
  data, or else exactly the positions in it that failed, as ascending ranges that don't touch.
  `gather` puts each payload in its place.
- **Nothing is lost.** A request waits until it's dispatched, goes once, and is in flight until it's
  finished. If any request is waiting, `dispatch` only returns none while something is in flight.
  `size` and `is_empty` count exactly the unfinished requests.
- **Nothing expired is starved.** Say that a call of `dispatch` finds a request expired, in a queue of
  `n` requests. It then goes within `n * (sweep_after_jump + 1)` more calls of `dispatch`, whatever
  arrives, with whatever expiry times, and however many dispatches are in flight. That doesn't count
  the calls made while something that it must follow, directly or through others, is in flight. Those
  are hurried one at a time, so each can add a trip to the store. See `wait_is_bounded` in proved.stet.
- **No panics or endless loops** in `submit`, `dispatch`, `finish`, `divide`, `scatter` and `gather`.

### Where the proofs stop
- A call can still run out of memory, and `submit` panics once it has given out 2^63 - 1 ids. The
  claims also allow a panic at 2^48 queued requests, which is more than memory holds.
- Running out of stack isn't ruled out. The only recursion in the queue's own code is down a tree, which
  is proved to stay balanced and at most 96 levels deep.
- `scatter` and `gather` are generic, and their proofs are checked for bytes, in proved.stet.
  `stet prove` lists a few of their steps as not built, but with `-v` it shows their claims as proved.
- Nothing is proved about how long a call takes, and the proofs rely on the claims of Stet's libraries.

## What's checked at run time
Calling `scatter` on a write, or `gather` on a read, panics. So does a number outside its type's range,
such as a `max_size` or a `unit` of 0.

## What's only tested
- That an expired request goes ahead of older ones that haven't expired. The proved bound on its wait
  allows for serving all of those first.
- The order of the sweep, and the order among expired requests.
- That the queue doesn't jump before something expires, and sweeps `sweep_after_jump` times afterward.
- That a dispatch grows ahead before it grows behind, and which `Mismatch` a refusal gives.

The main tests are these.
- tests/model.tests compares every dispatch with a plain model. Where the queue may hurry any of
  several requests, the model follows its pick.
- tests/store.tests runs the queue in front of a store that reorders and fails its work.
- tests/starvation.tests pits an expired request against streams of arrivals.
- test/scale.stet drains large backlogs in awkward shapes, and prints the time that they take.
- test/growth.stet draws backlogs of 60,000 requests, and fails if one takes 20 times as long as usual.
