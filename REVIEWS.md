# Reviews

## 2027-01-09, after `gather` (858bceb)
**No bug found.** Prices below are `hard_disk`, and options are the defaults unless they're given.

### What was tried
- 62,000 random runs of 300 calls against a new plain model: lone writes, batches, checkpoints and
  gatherings, on crowded disks, with journals of 0 to 64 KiB and odd names. About 690,000 gatherings moved
  blocks, 8,000 of them with no block free, and 30,000 calls were stopped by a failure and a crash.
  Contents, refusals, free space, piece counts, histories and other files' blocks all matched, apart
  from 3 below.
- A file system inside another's file, with both gathered and then a power cut.
- Offsets and sizes of 2^56, alone and in a batch of 1,000 files.
- Gathering files of up to 1 GiB, in 2 to 233,000 pieces, with 0, 1 or 256 blocks free.
- One wrong bit in each field of the journal's last entry, and the gaps that follow.

### For the owner to decide
README.md or NOTES.md names each of these gaps, but 1 and 2 go further than they say. The worst is first.

1. **One wrong bit in the journal can silently lose many writes that had returned.** On a 16 MiB disk,
   append 4,096 bytes to `db` and `log` by turns, 100 times. Make a checkpoint, gather `db`, and write `PAID`
   at the start of each of its 100 blocks, which is 100 patches. Flip the bit worth 4 in byte 0, 1 or 18 of
   the last journal entry, which is its stamp or its size. The mount succeeds, and all 100 payments are gone.
   NOTES.md says that such an entry is dropped, but not that later patches to its blocks go with it. Byte 18
   does the same after a `replace` in place of the gathering. Should that mount say `:damaged`?
2. **Gathering on a nearly full disk can cost far more than README.md's 12 minutes, and save almost
   nothing.** The caller gets no estimate first, and README.md's example gathers every file.
   - A 249 MiB file in just 2 pieces, in the wrong order, on a 256 MiB disk with one free block, takes 34
     simulated minutes. That saves one 8 ms seek on each read. With 256 free blocks it takes 19 s.
   - With a small journal, the work grows with the square of the pieces. A file that fills a 1 GiB disk, in
     233,000 pieces, takes 188 s of *real* time and writes over 100 GiB. That's with a 16 KiB journal and no
     free block, or with no journal and one. With the default journal it takes 2 s at most, and writes 1 to 3 GiB.
3. **Gathering can be refused though the ticket's stretch is there** (NOTES.md's first question). On a
   16 MiB disk with a `journal_size` of 0 or 8,192, save `x` as 4,096 bytes and fill the rest with `big`.
   Remove `x`, and append 4,096 bytes to `big`. Gathering it fails with `:full`. With 9,216 it works.
4. **A crash during a gathering can leave the file far more scattered** (NOTES.md's second question). A file in 2
   pieces, on a 16 MiB disk with one free block, was in 550 after a power cut.
5. **Other damage.** One wrong bit in the last entry's checksum or body makes the whole disk `:damaged`, with
   no way to salvage it. One in a file's contents is read back without warning. A wiped first sector gives
   `:not_formatted`, though the files are still there.
6. **A bulk save needs room for both copies.** On a 16 MiB disk, a 9 MiB file can be saved once, and
   saving it again fails with `:full`.
7. **The estimates' known misses are as README.md says.** 1,000 batches of three distant edits cost 48 s if
   the file was never read, and 4 s if it was. 1,000 edits of one row cost 34 s with a 2,560-byte journal.
