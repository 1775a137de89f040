# Notes

## Open questions about the spec
- **What about one request that's over the size limit by itself?** It's refused, since the limit
  usually stands for what the store can take. Splitting it is left to the caller.
- **Does "never change order" hold while the store is at work?** Yes. A store may finish its
  dispatches in any order, so a request is held until the ones that it must follow have been reported
  finished, and not just until they've been dispatched.
- **What happens at an expiry time?** The request is hurried, and never dropped. Order comes first,
  so what it must follow is hurried ahead of it.

## Rules that must always hold
1. Overlapping requests never change order when either is a write.
2. A merged request never exceeds the size limit.
3. Writes are never joined across a gap, so nothing is written that nobody asked to write.
4. Every caller receives exactly the range that it asked for, and hears of a failure exactly when
   part of that range failed.
5. No request is lost, stuck or served twice.
6. A busy neighborhood can't keep an expired request waiting.

## Other rules
- A sweep only goes up, by start and then end, and then begins again at the lowest request. A request
  that arrives at or behind the sweep's place waits for the next sweep, unless it can join a dispatch.
- After a jump, the sweep goes on from the request that it jumped to.
- A request has expired once `now` reaches its expiry time. Expired requests go in the order that
  `dispatch` found them expired, and then by expiry time and age. So a backdated request doesn't pass
  one that was already overdue.
- A request that was found expired stays so, even if a later call gives an earlier `now`.
- An expired request that's blocked hurries what it must follow, one at a time. While that one is in
  flight, the queue serves others. If the latest of them is unfinished it goes first, and the rest go in
  no set order, though the same calls always give the same dispatches.
- A dispatch grows by one neighbor of the same kind at a time, in order of start and then end: the next
  one ahead if it can join, and otherwise the next one behind. It stops when neither can. So a read
  ahead that was too far away still joins if a long read from behind has closed the gap.
- A dispatch never reaches past a neighbor that can't join, even for one that could.
- Reads that overlap can share a dispatch. Writes that overlap never do, and none is dropped as
  overwritten.
- A bridged gap may cover positions that are being written, since nobody is given the gap's data.
- A failed write frees the requests that follow it just as a successful one does.
- A failed range that doesn't touch the dispatch, too much data, or a payload that's missing or the
  wrong size is refused with a `Mismatch`.
- `finish` refuses a dispatch that isn't in flight. It knows one by its requests' ids, kinds and
  ranges, so it can't tell it from an identical one of another queue.
