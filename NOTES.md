# Notes

## Open questions about the spec
- **What about one request that's over the size limit by itself?** It's refused, since the limit
  usually stands for what the store can take. Splitting it is left to the caller.
- **Does "never change order" hold while the store is at work?** Yes. A store may finish its
  dispatches in any order, so a request is held until the ones that it must follow have been reported
  finished, and not just until they've been dispatched.
- **What happens at an expiry time?** The request is hurried, and never dropped. Order comes first,
  so what it must follow is hurried ahead of it.

## Rules that must always hold
1. Overlapping requests never change order when either is a write.
2. A merged request never exceeds the size limit.
3. Writes are never joined across a gap, so nothing is written that nobody asked to write.
4. Every caller receives exactly the range that it asked for, and hears of a failure exactly when
   part of that range failed.
5. No request is lost, stuck or served twice.
6. A busy neighborhood can't keep an expired request waiting.
