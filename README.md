# sweepqueue

An elevator queue for reads and writes on numbered ranges, for stores that are much faster when nearby
positions are visited together. It serves requests in sweeps by position, joins neighbors, bridges small
gaps between reads, and jumps to a request that has expired. Each dispatch has a map that divides its
result, or a partial failure, among the original callers.

The queue is a plain value. It does no input or output, holds no data and reads no clock.

## Using it
Add it to a Stet program with `stet add path/to/sweepqueue local/sweepqueue`.

```stet
import local/sweepqueue { Limits, Queue, Range }

fn main() {
  store = "the quick brown fox".bytes
  var queue = Queue(Limits { max_size: 16, max_gap: 2 })
  _ = queue.submit(:read, Range(10, 15), expires: Clock.monotonic() + 50ms)
  _ = queue.submit(:read, Range(4, 9), expires: Clock.monotonic() + 50ms)

  while queue.dispatch(Clock.monotonic()) is some(dispatch) {
    data = store[dispatch.range.start..dispatch.range.end]  // One read, of 4..15.
    queue.finish(dispatch)
    for reply in dispatch.scatter(data) {
      match reply.outcome {
        :done(own) => Console.print("request {reply.id}: {own.utf8_lossy()}")
        :failed(ranges) => Console.print("request {reply.id} failed at {ranges}")
      }
    }
  }
}
```

That prints `request 1: quick` and `request 0: brown`. For writes, a deadline and a bad spot, see
demo/main.stet, which `stet run demo/main.stet` runs.

| Call | What it does |
|-|-|
| `Range(start, end)` | The positions from `start` up to `end`, not including `end`. It fails unless `0 <= start < end`. |
| `Queue(limits, sweep_after_jump = 0)` | Makes a queue. `max_size` limits a dispatch, gaps included. `max_gap` is the longest gap to read across. |
| `queue.submit(kind, range, expires)` | Adds a `:read` or a `:write`, and returns its id. It fails if the range alone is over `max_size`. |
| `queue.dispatch(now)` | Returns the store's next job, or none if nothing can go yet. Any number may be in flight. |
| `queue.finish(dispatch)` | Says that the store is done with it. **Finish every dispatch, even one that failed,** or what must follow it waits forever. To retry in order, retry first. |
| `queue.size()`, `queue.is_empty()` | Count the unfinished requests, including those in flight. |
| `dispatch.kind`, `.range`, `.parts` | The job, and its map: each request's `id`, `range` and `offset`. |
| `dispatch.gather(payloads, unit = 1)` | Joins a write's data, from a Map of each request's id to its payload. |
| `dispatch.divide(failed = [])` | Tells each caller that it's done, or which of its own positions failed. `failed` lists ranges of the store, so `[dispatch.range]` fails everyone. |
| `dispatch.scatter(data, failed = [], unit = 1)` | The same for a read, with each caller's slice of the data. If the data stops short, the rest has failed. |

If positions are blocks and data is bytes, pass the block size as `unit`.

Expired requests go first, so a backlog in which all have expired loses the benefit of sweeping. If
your store can fall that far behind, set `sweep_after_jump` to a number such as 16. The queue then
sweeps on for that many dispatches after each jump.

A request takes about 1 µs of queue time in a backlog of a thousand. In a backlog of a million, it
takes 1 to 25 µs and about 330 bytes, even if they all overlap (test/scale.stet). The slow case is many
wide reads behind many separate small writes, since each read may look again after each write.

## What's proved
These hold for any sequence of calls that return.
- No request is dispatched while an earlier one that overlaps it is unfinished, unless both are reads.
- No dispatch is over the size limit, and a request is refused exactly when it's over that by itself.
- A write's parts lie end to end and fill its range, and `gather` puts each payload in its place.
- Each caller's reply is for the range that it asked for. It has exactly that range's data, or else
  exactly the positions in it that failed.
- A request waits until it's dispatched, goes once, and is in flight until it's finished. If any
  request is waiting, `dispatch` only returns none while something is in flight.

`scatter` and `gather` are generic, and their proofs are checked for bytes.

## What's only tested
Which request goes next (the sweep, deadlines and `sweep_after_jump`), that neighbors do get merged,
the limit on gaps between reads, `size`, and that calls return without panicking. tests/model.tests
compares every dispatch with a plain model. tests/store.tests runs the queue in front of a store that
reorders and fails its work. Calling `scatter` on a write, or `gather` on a read, is caught at run
time by a panic.
