# Notes

## Open questions about the spec
None.

## Rules that must always hold
1. Overlapping requests never change order when either is a write. A store may finish its dispatches
   in any order, so a request is held until all that it must follow has finished.
2. A merged request never exceeds the size limit. A request that's over it by itself is refused.
3. Writes are never joined across a gap, so nothing is written that nobody asked to write.
4. Every caller receives exactly the range that it asked for, and hears of a failure exactly when
   part of that range failed.
5. No request is lost, stuck or served twice.
6. A busy neighborhood can't keep an expired request waiting. It's hurried, and never dropped.
7. A caller that's answered by `scatter_prefix` or `divide_prefix` is done only if its whole range
   succeeded, and fails only if the bad position has to be one of its own.
8. A retry ends in done or failed, and never in another retry.
9. Retrying never lets overlapping requests change order when either is a write, and leaves no request
   stuck.

## Other rules
- A sweep only goes up, by start and then end, and then begins again at the lowest request. A request
  that arrives at or behind the sweep's place waits for the next sweep, unless it can join a dispatch.
- After a jump, the sweep goes on from the request that it jumped to.
- A request has expired once `now` reaches its expiry time. Expired requests go in the order that
  `dispatch` found them expired, and then by expiry time and age. So a backdated request doesn't pass
  one that was already overdue.
- A request that was found expired stays so, even if a later call gives an earlier `now`.
- An expired request that's blocked hurries what it must follow, one at a time. While that one is in
  flight, the queue serves others. It begins with the latest of them, unless that one has finished, and
  takes the rest in no set order. The same calls always give the same dispatches.
- A dispatch grows by one neighbor of the same kind at a time, in order of start and then end: the next
  one ahead if it can join, and otherwise the next one behind. It stops when neither can. So a read
  ahead that was too far away still joins if a long read from behind has closed the gap.
- A dispatch never reaches past a neighbor that can't join, even for one that could.
- Reads that overlap can share a dispatch. Writes that overlap never do, and none is dropped as
  overwritten.
- A bridged gap may cover positions that are being written, since nobody is given the gap's data.
- A failed write frees the requests that follow it just as a successful one does.
- A failed range that doesn't touch the dispatch, too much data, or a payload that's missing or the
  wrong size is refused with a `Mismatch`. A count over the dispatch's size is refused as too much data.
- `finish` refuses a dispatch that isn't in flight, and any retry, with `NotInFlight`. It needn't tell
  another queue's identical dispatch from its own.
