// Runs very large batches through the built package, checks every byte after a power cut, and
// prints how long each took to build and submit.
import overwrite { Batch, FileSystem, MemoryDisk, Options, block_size, hard_disk }
import random

const database_size = 128 << 20
const file_count = 100_000

data Mismatch { name: Text }
data TooSlow { what: Text }

fn timed(edit files: FileSystem<MemoryDisk>, what: Str, add_steps: fn(edit Batch)) {
  start = Clock.monotonic()
  var batch = Batch()
  add_steps(edit batch)
  _ = files.submit(batch)
  took = Clock.monotonic() - start
  Console.print("{what}: {took.ms()} ms")
  if took > 10s { fail TooSlow { what } }
}

// Makes the same edit in a batch and in a plain copy of the database.
fn edit_row(edit batch: Batch, edit plain: [u8], offset: Int, number: Int) {
  row = [u8(number % 251); 40]
  batch.write("database", offset, row)
  plain[offset..offset + 40].copy_from(row)
}

fn main() {
  options = Options { max_files: file_count + 1 }
  var files = overwrite.format(MemoryDisk(832 << 20), hard_disk, options), rng = random.new(1)
  var plain = List.filled(database_size, u8(1))
  files.create("database")
  files.replace("database", plain)

  timed(edit files, "100,000 edits, last first", (edit batch) => {
    for n in reverse 0..100_000 { edit_row(edit batch, edit plain, 320 * n, n) }
  })

  timed(edit files, "an edit in every other block", (edit batch) => {
    for at in 0..database_size by 2 * block_size { edit_row(edit batch, edit plain, at + 100, at) }
  })

  timed(edit files, "1,000,000 scattered edits", (edit batch) => {
    for n in 0..1_000_000 {
      edit_row(edit batch, edit plain, rng.below(database_size - 40), n)
    }
  })

  timed(edit files, "1,000,000 edits that overlap", (edit batch) => {
    for n in 0..1_000_000 { edit_row(edit batch, edit plain, rng.below(100_000), n) }
  })

  timed(
    edit files,
    "100,000 new files",
    (edit batch) => for n in 0..file_count {
      batch.create("note {n}")
      batch.replace("note {n}", "{n}")
    },
  )

  timed(edit files, "removing half of them", (edit batch) => {
    for n in 1..file_count by 2 { batch.remove("note {n}") }
  })

  timed(edit files, "lengthening the rest, into the gaps", (edit batch) => {
    for n in 0..file_count by 2 { batch.write("note {n}", block_size, "end") }
  })

  var disk = files.into_disk()
  disk.cut_power(_ => false)
  files = overwrite.mount(disk, hard_disk)
  if files.read("database") != plain { fail Mismatch { name: "database" } }
  if files.names().size != file_count / 2 + 1 { fail Mismatch { name: "the list of files" } }
  for n in 0..file_count by 2 {
    name = "note {n}"
    var expected = copy "{n}".bytes
    expected.grow_to(block_size, 0)
    if files.read(name) != concat([expected, "end"]) { fail Mismatch { name } }
  }
}
