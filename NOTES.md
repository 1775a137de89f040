# Notes

## Rules that must always hold
1. Overlapping requests never change order when either is a write, however they're cut or retried. A
   store may finish its dispatches in any order, so a request is held until all that it must follow has
   finished. A large request has one place in the order, for its whole range, until its last piece has
   finished.
2. No dispatch or retry exceeds the size limit. `submit` refuses a request that's over it by itself, and
   `submit_large` cuts one at every multiple of it, unless that makes more than 65,536 pieces.
3. Writes are never joined across a gap, so nothing is written that nobody asked to write.
4. Every caller, large or not, gets exactly one reply, for exactly the range that it asked for. It's done
   only if all of that range succeeded, and fails only if a position of its own has to be bad. A reader
   that the collector calls done gets all of its data.
5. No request is lost, stuck or served twice, even if it's retried. A retry ends in done or failed, and
   never in another retry. Nothing of a request is kept once it's answered and finished.
6. A piece is answered once, and an answer that's refused changes nothing for anyone in that dispatch.
7. Neither a busy neighborhood nor a stream of reads that go first can keep an expired request waiting.
   It's never dropped, and goes within the bound that README.md gives.
8. A sweep never goes back for a request that it has passed, except to join or jump to it, and skips none
   that's free ahead of it. Only `reads_first` makes it treat the kinds differently: it then never chooses
   a write over a read that has nothing left to follow.

## Other rules
- While the queue is empty, the sweep keeps its place, and the sweeps that are left after a jump are
  still to be made.
- Starting afresh forgets what the sweep had passed of both kinds. That includes a jump to the request
  that the sweep would have come to anyway, and, with `reads_first`, beginning again at the lowest read,
  which it does when no read is ahead. When no read is free, it goes on to the writes that it hasn't passed.
- A request has expired once `now` reaches its expiry time. Expired requests go in the order that
  `dispatch` found them expired, and then by expiry time and age. So a backdated request doesn't pass
  one that was already overdue.
- A request that was found expired stays so, even if a later call gives an earlier `now`.
- Of the requests that an expired one must follow, it hurries the latest first, unless that one has
  finished, and takes the rest in no set order. While one is in flight, the queue serves others. The same
  calls always give the same dispatches.
- A dispatch grows by one neighbor of the same kind at a time, in order of start and then end: the next
  one ahead if it can join, and otherwise the next one behind. It stops when neither can. So a read
  ahead that was too far away still joins if a long read from behind has closed the gap, but a dispatch
  never reaches past a neighbor that can't join.
- Reads that overlap can share a dispatch. Writes that overlap never do, and none is dropped as
  overwritten.
- A bridged gap may cover positions that are being written, since nobody is given the gap's data.
- A failed write frees the requests that follow it just as a successful one does.
- A failed range that doesn't touch the dispatch, too much data, or a payload that's missing or the
  wrong size is refused with a `Mismatch`. A count over the dispatch's size is refused as too much data.
- `finish` refuses a dispatch that isn't in flight, and any retry, with `NotInFlight`, which changes
  nothing. `TooManyPieces` says how many pieces the request would need.
- A reply lists its failed positions as ascending ranges that don't touch. From the collector, a reader's
  data is in order of position, and a writer's is empty.
- A piece is swept and joined as a request of its range and its request's age would be. Each jump to a
  large request takes its lowest waiting piece.
- Once a piece has been given a retry, only that retry can answer it. Answering its first dispatch again
  counts as a second answer.
- The first piece that's done or has failed in an answer with data settles its request's unit. Empty data
  has no unit, so it's never refused for its unit and doesn't settle the request's.
- A second answer for a piece is refused as that, even if its data is missing too.
