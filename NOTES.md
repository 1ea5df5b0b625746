# Notes

## Open questions about the spec
None.

## Rules that must always hold
1. After a crash, each write or batch is entirely there or entirely absent, whichever methods made it and
   the writes before it. One that has returned is never lost, and none changes a file that it doesn't name.
2. An older journaled write never overrides a newer one, however that was made. An ordinary mount's reads
   always return the newest bytes.
3. A write or a whole batch is made by the method that has the lowest estimated cost among those that are
   safe. It's refused as `:full` only if none is.
4. A write, a batch or a gathering that's refused changes nothing.
5. The report tells the truth: it counts each write's method, and all that the disk was asked to do.
6. Each data block is either free or belongs to one file, and a redirect writes only to free ones.
7. A batch leaves the files as its steps would one at a time. A batch of one step also has that step's
   result, estimates and traffic.
8. When gathering returns, the file is in one piece. It reads just as it did before, then and after a
   crash at any point. It keeps its name, size and reading history, free space is as before, and no other
   file is moved.
9. Damage to one bit of the superblock never makes a disk look unformatted.
10. With any one bit of the journal wrong, a mount gives every write that returned, or else fails with
    `:damaged` and writes nothing. If the bit's sector hasn't been written since the last checkpoint, it
    makes no difference. Both apply to an older disk once it has been upgraded.
11. A crash alone never makes a disk `:damaged`.
12. A mount that only reads never writes or flushes. It gives what an ordinary mount would at that moment,
    and refuses the same disks.
13. Reading a file through, in calls of any size, takes the same traffic as reading it in one, if nothing
    else uses the disk between them and none of its sectors waits in the journal.

## Other rules that a user would notice
**Files and writes**
- Files are in one flat folder. A name is any text of 1 to 255 bytes.
- A write of no bytes, or a `resize` to the same size, does nothing and isn't counted.
- A write that fails with a `DeviceError` isn't counted, even if it turns out to have taken effect.
- If it's only a read of the disk that fails, during a write or a gathering, no `recover` is needed.
- A gap past a file's end is filled with real zeros, which take space.
- A redirect moves only the blocks that the write touches, which is why it can fragment a file.
- Gathering copies the file to the shortest free stretch that holds it. If there's none, it leaves as many
  of the file's blocks in place as it can.

**Batches**
- The order of a batch's steps matters only for what they leave. A file that it removes and creates again
  is a new one, of size 0 and with no history. One that it creates and removes is ignored.
- A batch counts as one write, and if it's patched, as one patch. One that leaves nothing changed doesn't
  touch the disk.
- A batch's journal entry holds its file's name again for each separate stretch of sectors or blocks.
- Each stretch that needs blocks gets those that follow on in its file, if they're free. The other
  stretches of a batch share as few runs as possible, so a scattered disk can give one of them a seam.

**Estimates and costs**
- Equal estimates go to patching first, then journaling, then redirecting.
- A checkpoint's cost is shared among the entries that filled the journal, so the write that sets one
  off costs more than its own estimate. That write gets no credit for sectors that were already waiting.
- The 1,024 patches that are remembered are the last that succeeded, whichever files had their sectors.
  A mount or a `recover` forgets them.
- Estimates give no credit for the reads that are served from memory while journaled sectors wait, so a
  fixed method can come out ahead on some workloads.
- A new seam between a file's pieces is expected to cost a seek for each pass in its history. A write or a
  batch fades that history once, by the old bytes that are gone when it ends, and halves it if they all are.
  A `recover` forgets the passes since the last checkpoint, and a mount that only reads adds none.
- Only a read that starts at the very byte where the last one ended, with no transfer between them, takes
  the rest of that sector from memory.
- The report starts again from a mount, but not from `recover`.

**Mounts**
- A mount that only reads may show a write that hasn't returned, which a power cut can still take away.
- A superblock of any format that's damaged only in its first 8 bytes, or only after them, gives `:damaged`.
- One wrong bit in a journal entry's stamp is put right, and isn't reported.
- A `format` or a `mount` that fails doesn't give the disk back, so to try again, open it again.
- A crash during `format` can leave a disk that's not formatted.
- Only the first 64 PiB of a disk is used, since a `Size` can't count more bytes.
