# Notes

## Open questions about the spec
- **What is "measured cost"?** Here it's simulated time: the seeks, sectors and flushes that the
  file system counts, at prices that the caller gives. No clock is read.
- **Does "redirect the file" move all of it?** Here only the blocks that a write touches are moved,
  which is why redirecting can fragment a file.
- **What can the disk be trusted to do?** Here it writes each 512-byte sector whole or not at all,
  and keeps what was flushed. A crash may keep any of the sectors written since, in any order.

## Rules that must always hold
1. After a crash, each write is entirely there or entirely absent, whichever method was used.
2. A write that has returned is never lost, and no other file is changed by it.
3. An older journaled write never overrides a newer one made another way.
4. The method chosen has the lowest estimated cost among those that are safe.
5. The report tells the truth: it counts each write's method, and all that the disk was asked to do.
6. A write that's refused changes nothing.
