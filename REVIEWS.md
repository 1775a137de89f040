# Reviews

## 2027-01-07, of 2bd1ef9
One bug, which is in speed. I saw no wrong answer, lost request or panic.

### Bug: a backlog takes quadratic time if its expired reads are freed least urgent first
**Input.** A header is rewritten `n` times, `n` records are written, and then `n` reads, which have
expired, each cover the header and one more record. The store takes all that it can get, and finishes
each batch from last to first.

```stet
var queue = Queue(Limits { max_size: 1 << 20 })
now = MonotonicTime.distant_past() + 2h
for _ in 0..n { _ = queue.submit(:write, Range(0, 1), now + 1h) }
for i in 1..=n { _ = queue.submit(:write, Range(2 * i, 2 * i + 1), now + 1h) }
for i in 1..=n { _ = queue.submit(:read, Range(0, 2 * i + 1), now) }
while not queue.is_empty() {
  var batch = List<Dispatch>()
  while queue.dispatch(now) is some(sent) { batch.push(sent) }
  for sent in reverse batch { queue.finish(sent) }
}
```

**The right answer** is about a second at `n` = 40,000. Any number of dispatches may be in flight, and
they may finish in any order. README.md gives 2 to 40 µs a request in a backlog of a million, "even if
they all overlap". This isn't its known slow case, since these reads all start at one position.

**What it did,** built by `stet build`, on a machine that had other work. The dispatches are as many in
each column.

| `n` | Requests | As above | Finished first to last | Reads not expired |
|-|-|-|-|-|
| 10,000 | 30,000 | 3.0 s | 0.13 s | 0.10 s |
| 20,000 | 60,000 | 14 s | 0.34 s | 0.27 s |
| 40,000 | 120,000 | 82 s | 0.73 s | 0.69 s |
| 60,000 | 180,000 | 115 s | | |

It takes a deep store: at `n` = 20,000, batches of 1,024 took 1.9 s, and batches of 32 took 0.38 s.
A milder form needs only one dispatch in flight. Submit the reads widest first, with rising expiry times
that have all passed. At `n` = 40,000 that took 8.4 s with `sweep_after_jump` at the 16 that README.md
suggests, and 1.3 s with 0.

### Known gaps that could hurt a user, for the owner to decide
README.md or NOTES.md names each of these. I tried them all.
1. **With `reads_first`, a read of a block that's waiting to be written gains nothing.** On the ticket's
   load with every read of such a block, the median was 507 ms with the option and without. If those
   reads may wait an hour, the slowest took 9.3 s, while other writes went. This is the open question
   in NOTES.md.
2. **An expired request's blockers are hurried one at a time.** One expired read lay over 1,000 waiting
   writes, on a store that takes 32 dispatches a trip. It went on trip 33 when nothing else came, but on
   trip 1,001 with `reads_first` and a stream of other reads. Those writes went in no order of position.
   A read that hadn't expired was still waiting after 3,000 trips.
3. **Finishing a dispatch before its retries isn't noticed.** A later write of 4..8 was sent while the
   earlier one's retry was still to come, so the retry would overwrite newer data.
4. **`finish` accepts a mirror queue's identical dispatch.** The queue then sent a second write of 0..4
   while its own first was in flight.
5. **The known slow case takes most of a minute at 120,000 requests.** For `i` below 40,000, submit all
   the reads of `2i..1,000,000`, then all those of `2i+1..700,000`, and then a write of each position
   `800,000+i`. Submitting took 48 s, and 7.5 s for half as many.

### What else I tried
- 100,000 random runs from a program that added the package by `stet add`, with 6 million replies
  checked against a plain array. They had a collector of Text, units of 1 to 3, positions and limits up
  to the largest Int, a clock that goes backward, three kinds of failing store, retries in any order,
  and `reads_first` on and off. Every reply, and the store's final data, was right.
- 4,500 backlogs of 30,000 requests in test/growth.stet's shapes, adding `sweep_after_jump`,
  `reads_first`, large requests, a moving clock and deeper stores. None took 15 times as long as usual.
- README.md's three examples print what it says, and its 505 ms and 6 ms came out the same. A read of
  65,536 pieces and 256 MiB took 0.3 s, and about twice that memory.

### Claims that say less than README.md did
- `Queue.is_hurried_by` doesn't ask that a follower be in the queue. In a copy, I proved that it holds of
  any request at least two ids older than an expired one, whatever their ranges. So `dispatch`'s own claim
  allows a jump to an unrelated request. The claims of `choose_seed` and `Deadlines.expire` are tighter.
- No claim ties the collector's reply to what `Assembly.join` returns. In a copy, `Collector.keep` dropped
  all the data and most of the failed ranges, and its claims were still proved. Eleven tests failed.

## 2027-01-07, a second review, of 7258e71
The code is the same as above. That review drained backlogs, so this one kept requests arriving. One
more bug, which is in how many trips the store makes. I saw no wrong data, lost request or panic.

### Bug: the sweep crawls under a heavy, even load, and the store makes 7 times the trips
**Input.** 4,000 callers each read one random block of 8,192, and ask again as soon as they're answered.
One dispatch is in flight, and nothing expires.

```stet
var queue = Queue(Limits { max_size: 1024, max_gap: 16 }), rng = random.new(1)
var served = 0, trips = 0
now = MonotonicTime.distant_past()
while served < 1_000_000 {
  while queue.size() < 4000 {
    at = rng.below(8192)
    _ = queue.submit(:read, Range(at, at + 1), now + 1h)
  }

  sent = queue.dispatch(now) else panic("idle")
  queue.finish(sent)
  served += sent.parts.size
  trips += 1
}
```

**The right answer** is about 2,300 trips at most, with no wait much over 10. Eight dispatches cover the
store, and this same queue does that well if the program holds its callers back until the queue is
empty. Telling the queue of a request sooner shouldn't make the longest wait 15 times as long.

**What it did.** It made 15,643 trips, which at 10 ms each is 156 s against 23 s. Of those, 4,488 carried
one or two requests while 4,000 waited. Three other seeds gave the same to within 1%.

| Callers | Trips | Longest wait, in trips | Trips, if held back | Longest wait, if held back |
|-|-|-|-|-|
| 1,000 | 53,395 | 149 | 118,749 | 137 |
| 4,000 | 15,643 | 160 | 2,252 | 11 |
| 16,000 | 4,173 | 189 | 537 | 9 |

- **It misses deadlines that it could meet.** Take 65,536 positions, `max_size` 1,024 and `max_gap` 64, so
  that 64 dispatches cover the store. With 64 aligned reads of 8 positions arriving each trip, the median
  wait was 68 trips, and with 512 it was 300. When those 512 expired after 250 trips, 57% were served
  late with `sweep_after_jump` at the 16 that README.md suggests, and 0.7% with 0.
- **The smallest form.** With `max_size` 4,096, submit a read at 1,000,000. Before each dispatch, submit a
  read of `i..i+1` for each `i` below 100. The queue sends 0..100 a hundred times in a row before the far
  read, though each of those dispatches leaves nothing else waiting. With 4,096 reads, it's 4,096 times.
  Writes do the same.

It takes a load so heavy that several requests arrive within a dispatch's range during its trip. Each
dispatch obeys README.md's rule for the sweep, so mending this changes a stated rule. README.md warns of
"a stream of arrivals just ahead of the sweep", but the first load favors no position.

### More known gaps that could hurt a user, for the owner to decide
I tried each of these, and the review above lists none of them.
1. **An expired large request holds up every request that expires after it.** Behind an expired write of
   65,536 pieces, an expired read of a lower position went on trip 65,536. The proved bound allows this.
   Neither `sweep_after_jump` at 16 nor `reads_first` helped alone. With both, it went on trip 1.
2. **The known slow case has a mirror image, in which one call of `finish` takes 22 s.** With `max_size`
   2^20, submit a write of 0..1,000,000. For `i` below 40,000, submit all the reads of `2i+1..700,000`,
   then a write of each position `800,000+i`, and then all the reads of `2i..1,000,000`. Dispatch the first
   write and finish it. Half as many took 4.6 s. README.md only names a *later* request that overlaps the
   *older* reads.
3. **`collector.divide` calls a read done with no data, and can spoil its neighbor's answer.** With
   `max_size` 16, submit a large read of 0..20 and a read of 20..24. `divide` accepted 0..16. The real data
   for 16..24 was then refused with `different_unit`, for the ordinary read too. Answering that by `divide`
   told both callers `:done`, with no data.

### What else I tried
- 100,000 random runs that only watch what a caller sees, for the rules on jumps that README.md calls
  only tested. They had `sweep_after_jump` at 0, large requests, tied expiry times, and the earliest and
  latest times. In 3 million checks, the dispatch had the most urgent expired request that was free, or
  served a more urgent one. No dispatch left the sweep before something had expired. A copy of the queue
  and its collector, taken at any point, went on as the original did.
- 16 tasks shared one queue and a `Collector<F64>` through a port. All 8,000 replies were right. That
  program passed `stet release`, and `stet prove deps` passed in another that added the package.
- Memory stayed at 14 MB over 10 million requests, with 1,000 queued. Large reads of 256 MiB, a piece more,
  and 300 MB each took twice their data. Requests of two pieces took 430 bytes a piece in all, and those
  of 16 or more were within README.md's 80 to 200.
- One dispatch of a million reads was failed whole, retried and divided by a million bad spots in 2 s.
- I didn't try it in a web page.
