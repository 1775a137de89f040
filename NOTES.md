# Notes

## Open questions about the spec
None.

## Rules that must always hold
1. Overlapping requests never change order when either is a write, however they're cut. A store may
   finish its dispatches in any order, so a request is held until all that it must follow has finished.
   A large request has one place in the order, for its whole range, until its last piece has finished.
2. No dispatch or retry exceeds the size limit. `submit` refuses a request that's over it by itself, and
   `submit_large` cuts one at every multiple of it, unless that makes more than 65,536 pieces.
3. Writes are never joined across a gap, so nothing is written that nobody asked to write.
4. Every caller receives exactly the range that it asked for, and hears of a failure exactly when
   part of that range failed.
5. No request is lost, stuck or served twice.
6. A busy neighborhood can't keep an expired request waiting, and nor can a stream of reads with
   `reads_first`. It's hurried, never dropped, and goes within the bound that README.md gives.
7. A caller that's answered by `scatter_prefix` or `divide_prefix` is done only if its whole range
   succeeded, and fails only if the bad position has to be one of its own.
8. A retry ends in done or failed, and never in another retry.
9. Retrying never lets overlapping requests change order when either is a write, and leaves no request
   stuck.
10. A large request gets exactly one reply, for exactly the range that it asked for, and is done only if
    all of that range succeeded. Nothing of it is kept once it's answered and finished.
11. A piece is answered once, and an answer that's refused changes nothing for anyone in that dispatch.
12. With `reads_first`, the sweep never chooses a write over a read that has nothing left to follow.
    Rule 1 still holds, so no read passes an earlier write that it overlaps.
13. Without `reads_first`, which is off unless it's asked for, the sweep treats reads and writes alike.
14. A reader that the collector calls done gets all of its data.
15. A sweep never goes back for a request that it has passed, except to join or jump to it, and skips none
    that's free ahead of it, except writes while reads go first.

## Other rules
- The sweep keeps its place while the queue is empty.
- Starting afresh forgets what the sweep had passed of both kinds. That includes a jump to the request
  that the sweep would have come to anyway, and, with `reads_first`, beginning again at the lowest read.
- With `reads_first`, a read that has something left to follow doesn't hold the writes back, and doesn't
  hurry an earlier write until it has expired.
- A request has expired once `now` reaches its expiry time. Expired requests go in the order that
  `dispatch` found them expired, and then by expiry time and age. So a backdated request doesn't pass
  one that was already overdue.
- A request that was found expired stays so, even if a later call gives an earlier `now`.
- An expired request that's blocked hurries what it must follow, one at a time. While that one is in
  flight, the queue serves others. It begins with the latest of them, unless that one has finished, and
  takes the rest in no set order. The same calls always give the same dispatches.
- A dispatch grows by one neighbor of the same kind at a time, in order of start and then end: the next
  one ahead if it can join, and otherwise the next one behind. It stops when neither can. So a read
  ahead that was too far away still joins if a long read from behind has closed the gap.
- A dispatch never reaches past a neighbor that can't join, even for one that could.
- Reads that overlap can share a dispatch. Writes that overlap never do, and none is dropped as
  overwritten.
- A bridged gap may cover positions that are being written, since nobody is given the gap's data.
- A failed write frees the requests that follow it just as a successful one does.
- A failed range that doesn't touch the dispatch, too much data, or a payload that's missing or the
  wrong size is refused with a `Mismatch`. A count over the dispatch's size is refused as too much data.
- `finish` refuses a dispatch that isn't in flight, and any retry, with `NotInFlight`. It needn't tell
  another queue's identical dispatch from its own.
- A piece is swept and joined as a request of its range and its request's age would be. A large request
  that's hurried stays so until its last piece has gone, and each jump takes its lowest waiting piece.
- Once a piece has been given a retry, only that retry can answer it. Answering its first dispatch again
  counts as a second answer.
- Empty data has no unit, so it's never refused for its unit and doesn't settle the request's.
- A second answer for a piece is refused as that, even if its data is missing too.
