# Notes

## Open questions about the spec
None.

## Rules that must always hold
1. After a crash, each write or batch is entirely there or entirely absent, whichever methods made it and
   the writes before it. One that has returned is never lost, and none changes a file that it doesn't name.
2. An older journaled write never overrides a newer one, however that was made. An ordinary mount's reads
   always return the newest bytes.
3. A write or a whole batch is made by the method that has the lowest estimated cost among those that are
   safe. It's refused as `:full` only if none is.
4. A write, a batch or a gathering that's refused changes nothing.
5. The report tells the truth: it counts each write's method, and all that the disk was asked to do.
6. Each data block is either free or belongs to one file, and a redirect writes only to free ones.
7. A batch leaves the files as its steps would one at a time. A batch of one step also has that step's
   result, estimates and traffic.
8. When gathering returns, the file is in one piece. It reads just as it did before, then and after a
   crash at any point. It keeps its name, size and reading history, free space is as before, and no other
   file is moved.
9. Damage to one bit of the superblock never makes a disk look unformatted.
10. With any one bit of the journal wrong, a mount gives every write that returned, or else fails with
    `:damaged` and writes nothing. If the bit's sector hasn't been written since the last checkpoint, it
    makes no difference. Both apply to an older disk once it has been upgraded.
11. A crash alone never makes a disk `:damaged`.
12. A mount that only reads never writes or flushes. It gives what an ordinary mount would at that moment,
    and refuses the same disks.
13. Reading a file through, in calls of any size, takes the same traffic as reading it in one, if nothing
    else uses the disk between them and none of its sectors waits in the journal.

## Other rules that a user would notice
- Files are in one flat folder. A name is any text of 1 to 255 bytes.
- A write of no bytes, or a `resize` to the same size, does nothing and isn't counted.
- A write that fails with a `DeviceError` isn't counted, even if it turns out to have taken effect.
- A gap past a file's end is filled with real zeros, which take space.
- A write that's too large for the journal needs free space for all of its blocks, even the ones that
  it overwrites. If no method is safe, it fails with `:full`.
- A batch fails with the error of its first step that would be refused for a name or for the number of
  files. Space is judged after that, for the whole batch, and the blocks that it frees don't count.
- A batch is judged by what it leaves, and not by the order of its steps. A file that it removes and
  creates again is a new one, of size 0 and with no history. One that it creates and removes is ignored.
- A batch counts as one write, and if it's patched, as one patch. One that leaves no byte written and no
  size changed returns no choice and isn't counted. If it also leaves no file created or removed, it
  doesn't touch the disk.
- A batch's journal entry holds its file's name again for each separate stretch of sectors or blocks.
- Each stretch that needs blocks gets those that follow on in its file, if they're free. The other
  stretches of a batch share as few runs as possible, so a scattered disk can give one of them a seam.
- A cost is the seeks, sectors and flushes that were counted, at the caller's prices. No clock is read.
- A redirect moves only the blocks that the write touches, which is why it can fragment a file.
- Equal estimates go to patching first, then journaling, then redirecting.
- A checkpoint's cost is shared among the entries that filled the journal, so the write that sets one
  off costs more than its own estimate. That write gets no credit for sectors that were already waiting.
- A patch's `later` is one seek's price for each of the last 1,024 successful patches that went to the
  same sector of the disk, whichever file had it then. Only a patch adds to that memory or pushes an
  older one out. A mount or a `recover` empties it, and it isn't saved. The report never includes it.
- Estimates give no credit for the reads that are served from memory while journaled sectors wait, so a
  fixed method can come out ahead on some workloads.
- Reading a file through counts as one pass, and a new seam is expected to cost a seek for each pass.
  Overwriting or cutting off all of a file halves its passes. A mount or a `recover` forgets those since
  the last checkpoint.
- A read is spared a sector only if it starts at the very byte where the last one ended, with no transfer
  between them. Reading the same bytes again goes to the disk, and so does a write that needs old bytes.
- A batch fades a history once, by the old bytes that are gone when it ends.
- Gathering copies the file to the shortest free stretch that holds it. Only if there's none does it use a
  stretch that has some of the file's blocks, and then it leaves as many of them in place as it can.
- Gathering is `:full` where no move is safe, though there's a stretch for the file. That's when no block
  is free, and the journal can't hold two of the file's.
- A crash or a `DeviceError` may leave a file partly gathered, and even in more pieces.
- A read that fails during a gathering needs no `recover`, as with a write.
- An ordinary mount always writes to the disk. The report starts again from a mount, but not from `recover`.
- A mount that only reads adds to no reading history. Since it doesn't flush, it may show a write that
  hasn't returned, which a power cut can still take away.
- Damage to the superblock, the file table or a journal entry fails the mount, apart from what README.md
  says can go unnoticed. One wrong bit in an entry's stamp is put right, and isn't reported.
- There's no way to salvage a disk that's `:damaged`. A mount that only reads refuses it too.
- A `format` or a `mount` that fails doesn't give the disk back, so to try again, open it again.
- A disk of an older format (`3WAYSFS1` or `3WAYSFS2`) is upgraded to `3WAYSFS3` by its next ordinary
  mount. Older code then refuses it as `:not_formatted`.
- Only the first 64 PiB of a disk is used, since a `Size` can't count more bytes.
- A crash during `format` can leave a disk that's not formatted.
