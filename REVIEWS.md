# Reviews

## 2027-01-07, of 2bd1ef9
One bug, which is in speed. I saw no wrong answer, lost request or panic.

### Bug: a backlog takes quadratic time if its expired reads are freed least urgent first
**Input.** A header is rewritten `n` times, `n` records are written, and then `n` reads, which have
expired, each cover the header and one more record. The store takes all that it can get, and finishes
each batch from last to first.

```stet
var queue = Queue(Limits { max_size: 1 << 20 })
now = MonotonicTime.distant_past() + 2h
for _ in 0..n { _ = queue.submit(:write, Range(0, 1), now + 1h) }
for i in 1..=n { _ = queue.submit(:write, Range(2 * i, 2 * i + 1), now + 1h) }
for i in 1..=n { _ = queue.submit(:read, Range(0, 2 * i + 1), now) }
while not queue.is_empty() {
  var batch = List<Dispatch>()
  while queue.dispatch(now) is some(sent) { batch.push(sent) }
  for sent in reverse batch { queue.finish(sent) }
}
```

**The right answer** is about a second at `n` = 40,000. Any number of dispatches may be in flight, and
they may finish in any order. README.md gives 2 to 40 µs a request in a backlog of a million, "even if
they all overlap". This isn't its known slow case, since these reads all start at one position.

**What it did,** built by `stet build`, on a machine that had other work. The dispatches are as many in
each column.

| `n` | Requests | As above | Finished first to last | Reads not expired |
|-|-|-|-|-|
| 10,000 | 30,000 | 3.0 s | 0.13 s | 0.10 s |
| 20,000 | 60,000 | 14 s | 0.34 s | 0.27 s |
| 40,000 | 120,000 | 82 s | 0.73 s | 0.69 s |
| 60,000 | 180,000 | 115 s | | |

It takes a deep store: at `n` = 20,000, batches of 1,024 took 1.9 s, and batches of 32 took 0.38 s.
A milder form needs only one dispatch in flight. Submit the reads widest first, with rising expiry times
that have all passed. At `n` = 40,000 that took 8.4 s with `sweep_after_jump` at the 16 that README.md
suggests, and 1.3 s with 0.

### Known gaps that could hurt a user, for the owner to decide
README.md or NOTES.md names each of these. I tried them all.
1. **With `reads_first`, a read of a block that's waiting to be written gains nothing.** On the ticket's
   load with every read of such a block, the median was 507 ms with the option and without. If those
   reads may wait an hour, the slowest took 9.3 s, while other writes went. This is the open question
   in NOTES.md.
2. **An expired request's blockers are hurried one at a time.** One expired read lay over 1,000 waiting
   writes, on a store that takes 32 dispatches a trip. It went on trip 33 when nothing else came, but on
   trip 1,001 with `reads_first` and a stream of other reads. Those writes went in no order of position.
   A read that hadn't expired was still waiting after 3,000 trips.
3. **Finishing a dispatch before its retries isn't noticed.** A later write of 4..8 was sent while the
   earlier one's retry was still to come, so the retry would overwrite newer data.
4. **`finish` accepts a mirror queue's identical dispatch.** The queue then sent a second write of 0..4
   while its own first was in flight.
5. **The known slow case takes most of a minute at 120,000 requests.** For `i` below 40,000, submit all
   the reads of `2i..1,000,000`, then all those of `2i+1..700,000`, and then a write of each position
   `800,000+i`. Submitting took 48 s, and 7.5 s for half as many.

### What else I tried
- 100,000 random runs from a program that added the package by `stet add`, with 6 million replies
  checked against a plain array. They had a collector of Text, units of 1 to 3, positions and limits up
  to the largest Int, a clock that goes backward, three kinds of failing store, retries in any order,
  and `reads_first` on and off. Every reply, and the store's final data, was right.
- 4,500 backlogs of 30,000 requests in test/growth.stet's shapes, adding `sweep_after_jump`,
  `reads_first`, large requests, a moving clock and deeper stores. None took 15 times as long as usual.
- README.md's three examples print what it says, and its 505 ms and 6 ms came out the same. A read of
  65,536 pieces and 256 MiB took 0.3 s, and about twice that memory.

### Claims that say less than README.md did
- `Queue.is_hurried_by` doesn't ask that a follower be in the queue. In a copy, I proved that it holds of
  any request at least two ids older than an expired one, whatever their ranges. So `dispatch`'s own claim
  allows a jump to an unrelated request. The claims of `choose_seed` and `Deadlines.expire` are tighter.
- No claim ties the collector's reply to what `Assembly.join` returns. In a copy, `Collector.keep` dropped
  all the data and most of the failed ranges, and its claims were still proved. Eleven tests failed.
