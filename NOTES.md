# Notes

## Open questions about the spec
- **What is "measured cost"?** Here it's simulated time: the seeks, sectors and flushes that the
  file system counts, at prices that the caller gives. No clock is read.
- **Does "redirect the file" move all of it?** Here only the blocks that a write touches are moved,
  which is why redirecting can fragment a file.
- **What can the disk be trusted to do?** Here it writes each 512-byte sector whole or not at all,
  and keeps what was flushed. A crash may keep any of the sectors written since, in any order.
- **Should an estimate expect a sector to be edited again?** Here each write is judged alone. So on a
  hard disk, 1,000 edits of one row are all patched and cost 20 s, where journaling them would cost 4 s.
  The alternative is to keep a history of writes as well as reads.
- **Should the report count a write that failed but took effect?** Here it doesn't, since the caller was
  told that it failed. The alternative is a fourth count, of writes whose outcome wasn't known.
- **Should a damaged disk still open?** Here the mount fails rather than lose a write quietly, and there's
  no way to salvage the rest.
- **Should a failed `format` or `mount` give the disk back?** Here it's dropped, so a caller who wants to
  try again has to open it again. The alternative is to return it with the failure.

## Rules that must always hold
1. After a crash, each write is entirely there or entirely absent, whichever method was used.
2. A write that has returned is never lost, and no other file is changed by it.
3. An older journaled write never overrides a newer one made another way.
4. The method chosen has the lowest estimated cost among those that are safe.
5. The report tells the truth: it counts each write's method, and all that the disk was asked to do.
6. A write that's refused changes nothing, and it's refused as `:full` only if no method is safe.
7. Each data block is either free or belongs to one file, and a redirect writes only to free ones.
8. Damage to one bit of the superblock never makes a disk look unformatted.

## Other rules that a user would notice
- Files are in one flat folder. A name is any text of 1 to 255 bytes.
- A write of no bytes, or a `resize` to the same size, does nothing and isn't counted.
- A write that fails with a `DeviceError` isn't counted, even if it turns out to have taken effect.
- A gap past a file's end is filled with real zeros, which take space.
- A write that's too large for the journal needs free space for all of its blocks, even the ones that
  it overwrites. If no method is safe, it fails with `:full`.
- Equal estimates go to patching first, then journaling, then redirecting.
- A checkpoint's cost is shared among the entries that filled the journal, so the write that sets one
  off costs more than its own estimate. That write gets no credit for sectors that were already waiting.
- Each write is judged alone. Estimates give no credit for the reads that are served from memory
  while journaled sectors wait, so a fixed method can come out ahead on some workloads.
- Reading a file through counts as one pass, and a new seam is expected to cost a seek for each pass.
  Overwriting or cutting off all of a file halves its passes. A mount or a `recover` forgets those since
  the last checkpoint.
- A mount always writes to the disk. The report starts again from it, but not from `recover`.
- Damage to the superblock, the file table or the journal fails the mount. The exception is damage that
  looks just like a crash: a lost stamp or a raised size in the journal's last entry, or the lost stamps
  of several at its end. Those entries are dropped. The contents of files have no checksums.
- A disk of the first format (`3WAYSFS1`) is upgraded by its next mount, and older code then refuses it.
- Only the first 64 PiB of a disk is used, since a `Size` can't count more bytes.
- A crash during `format` can leave a disk that's not formatted.
