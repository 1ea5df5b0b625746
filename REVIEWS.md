# Reviews

## 2027-01-09, after `gather` (858bceb)
**No bug found.** Prices below are `hard_disk`, and options are the defaults unless they're given.

### What was tried
- 62,000 random runs of 300 calls against a new plain model: lone writes, batches, checkpoints and
  gatherings, on crowded disks, with journals of 0 to 64 KiB and odd names. About 690,000 gatherings moved
  blocks, 8,000 of them with no block free, and 30,000 calls were stopped by a failure and a crash.
  Contents, refusals, free space, piece counts, histories and other files' blocks all matched, apart
  from 3 below.
- A file system inside another's file, with both gathered and then a power cut.
- Offsets and sizes of 2^56, alone and in a batch of 1,000 files.
- Gathering files of up to 1 GiB, in 2 to 233,000 pieces, with 0, 1 or 256 blocks free.
- One wrong bit in each field of the journal's last entry, and the gaps that follow.

### For the owner to decide
README.md or NOTES.md names each of these gaps, but 1 and 2 go further than they say. The worst is first.

1. **One wrong bit in the journal can silently lose many writes that had returned.** On a 16 MiB disk,
   append 4,096 bytes to `db` and `log` by turns, 100 times. Make a checkpoint, gather `db`, and write `PAID`
   at the start of each of its 100 blocks, which is 100 patches. Flip the bit worth 4 in byte 0, 1 or 18 of
   the last journal entry, which is its stamp or its size. The mount succeeds, and all 100 payments are gone.
   NOTES.md says that such an entry is dropped, but not that later patches to its blocks go with it. Byte 18
   does the same after a `replace` in place of the gathering. Should that mount say `:damaged`?
2. **Gathering on a nearly full disk can cost far more than README.md's 12 minutes, and save almost
   nothing.** The caller gets no estimate first, and README.md's example gathers every file.
   - A 249 MiB file in just 2 pieces, in the wrong order, on a 256 MiB disk with one free block, takes 34
     simulated minutes. That saves one 8 ms seek on each read. With 256 free blocks it takes 19 s.
   - With a small journal, the work grows with the square of the pieces. A file that fills a 1 GiB disk, in
     233,000 pieces, takes 188 s of *real* time and writes over 100 GiB. That's with a 16 KiB journal and no
     free block, or with no journal and one. With the default journal it takes 2 s at most, and writes 1 to 3 GiB.
3. **Gathering can be refused though the ticket's stretch is there** (NOTES.md's first question). On a
   16 MiB disk with a `journal_size` of 0 or 8,192, save `x` as 4,096 bytes and fill the rest with `big`.
   Remove `x`, and append 4,096 bytes to `big`. Gathering it fails with `:full`. With 9,216 it works.
4. **A crash during a gathering can leave the file far more scattered** (NOTES.md's second question). A file in 2
   pieces, on a 16 MiB disk with one free block, was in 550 after a power cut.
5. **Other damage.** One wrong bit in the last entry's checksum or body makes the whole disk `:damaged`, with
   no way to salvage it. One in a file's contents is read back without warning. A wiped first sector gives
   `:not_formatted`, though the files are still there.
6. **A bulk save needs room for both copies.** On a 16 MiB disk, a 9 MiB file can be saved once, and
   saving it again fails with `:full`.
7. **The estimates' known misses are as README.md says.** 1,000 batches of three distant edits cost 48 s if
   the file was never read, and 4 s if it was. 1,000 edits of one row cost 34 s with a 2,560-byte journal.

## 2027-01-09, a second review of the same code (ba69bd2)
**No bug found.** This one used the package from another program, through `stet add`, and looked where the
review above didn't. Prices and options are as there.

### What was tried
- README.md's three examples, the demo and `stet release`.
- 80,000 random runs on disks written by this code and by three older versions, from the first format on.
  Nearly all were stopped, on a disk whose failed writes land in any subset and whose failed reads leave
  junk. Files held pieces of the disk's own image, and prices ran from 0 to 2^59 µs. Every mount gave the files
  as they were before the stopped call or after it. About 20,000 runs were also made by both this code and that
  from before `gather`, and left the same costs and the same bytes on the disk.
- A real file as the `Device`, with the program killed 300 times in 15,000 batches and gatherings, and a
  sparse one of 4 TiB.
- Every bit of a small disk's superblock, tables and journal, flipped in turn. Only the last entry's were
  lost silently, as in 1 above. Also that disk cut short at each sector or lengthened, every disk size
  under 100 KiB with extreme options, and a crash at each step of formatting over an old file system.
- Over a dozen workloads at two sizes, up to 100,000 files or pieces, in a normal and a development build.
  Real time grew about in step with size in all of them.

### For the owner to decide
These carry on from the list above, and the worst is first. No document warns of 8 or 10.

8. **A second mount of a disk that's in use silently loses writes, even if it only looks.** Use a 16 MiB file
   as the disk. Format it and create `log`. Open the file again, mount it, and call `names`, as a backup
   might. Then append `PAID` 100 times through the first file system, and drop it with no checkpoint. Every
   append returned, but the next mount finds `log` empty. Without the look, it has 400 bytes. This isn't counted
   as a bug, since it takes two `Device`s on one disk, and only they could lock it. But neither README.md nor
   src/device.stet says that they must.
9. **One bad sector, or one bit that nothing needs, can lock away every file.** NOTES.md says that a mount
   always writes and that there's no salvage. In each of these cases the files' bytes are intact:
   - Save `db` and `other` as 1 MiB each, and make `db`'s first sector unwritable. A write of 40 bytes at 500
     is journaled and returns. The next checkpoint fails, and so does every `recover` and `mount` after it, so
     `other` can't be read either. Should there be a mount that only reads? It would help with 8 too.
   - On a 16 MiB disk, any one of the journal's 512 sectors fails the mount if it's unreadable, even when
     the journal is empty.
   - Format, create a file and make two checkpoints. Flip the bit worth 2 in byte 1 of the journal, whose
     only entry was retired by the first of them. The mount says `:damaged`.
10. **Gathering hardly helps a reader whose calls don't end on a sector's edge.** Each such call costs a seek,
    though README.md says that reading a file through takes one for each piece. Take log `a` of the ticket's
    first case. Read 4,096 bytes at a time, it takes 7.8 s before gathering and 34 ms after. Read in the
    1,000-byte records that it was written in, it takes 39 s before and 32 s after. The report is truthful.
11. **Reads can leave no history, and the file is then scattered as if nobody read it.** Read a 32 MiB `db`
    through ten times, 4,096 bytes at a time, and then submit 1,000 batches of three edits, in different blocks
    each time. It stays in one piece, and reads in 0.23 s. It ends in 2,670 pieces, and reads in 22 s, if:
    - it's mounted again after the reads, with no checkpoint. NOTES.md says so, but overwrite.stet says
      "there's nothing to close", and a program that only reads never sets off a checkpoint.
    - or its first 100 bytes are read after each of those calls, as by a second reader.
