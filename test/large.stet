// Runs a server's worth of work through the built package, checks every byte after a power cut, and
// prints how long each part took.
import overwrite { FileSystem, MemoryDisk, Options, hard_disk }
import random

const database_size = 64 << 20
const drawing_size = 32 << 20

data Mismatch { name: Text }

fn timed<E>(what: Str, work: fn() fails E) fails E {
  start = Clock.monotonic()
  work()
  Console.print("{what}: {(Clock.monotonic() - start).ms()} ms")
}

// Makes the same scattered edits to a file and to a plain copy of it.
fn scatter(edit files: FileSystem<MemoryDisk>, name: Str, edit plain: [u8], count: Int, size: Int) {
  var rng = random.new(count), bytes = List.filled(size, u8(0))
  for number in 0..count {
    offset = rng.below(plain.size - size)
    bytes.fill(u8(number % 256))
    files.write(name, offset, bytes)
    plain[offset..offset + size].copy_from(bytes)
  }
}

fn main() {
  var files = overwrite.format(MemoryDisk(512 << 20), hard_disk, Options { max_files: 100_002 })
  var database = List.filled(database_size, u8(1)), drawing = List.filled(drawing_size, u8(2))
  for name in ["database", "drawing"] { files.create(name) }
  files.replace("database", database)

  timed(
    "1,000,000 edits of 40 bytes",
    () => scatter(edit files, "database", edit database, 1_000_000, 40),
  )
  timed(
    "100,000 edits of 4 KiB",
    () => scatter(edit files, "database", edit database, 100_000, 4096),
  )
  timed("32 saves of 32 MiB", () => for _ in 0..32 { files.replace("drawing", drawing) })
  timed("2,000 edits of 1 MiB", () => scatter(edit files, "drawing", edit drawing, 2000, 1 << 20))

  var buffer = List.filled(drawing_size, u8(0))
  timed(
    "32 reads of 32 MiB",
    () => for _ in 0..32 { _ = files.read_into("drawing", 0, edit buffer) },
  )
  timed(
    "100,000 new files, half of them with a note",
    () => for number in 0..100_000 {
      files.create("note {number}")
      if number % 2 == 0 { files.replace("note {number}", "{number}") }
    },
  )

  Console.print("{files.report()}")
  var disk = files.into_disk()
  disk.cut_power(_ => false)
  start = Clock.monotonic()
  files = overwrite.mount(disk, hard_disk)
  Console.print("a mount: {(Clock.monotonic() - start).ms()} ms")

  if files.read("database") != database { fail Mismatch { name: "database" } }
  if files.read("drawing") != drawing { fail Mismatch { name: "drawing" } }
  for number in 0..100_000 by 2 {
    name = "note {number}"
    if files.read(name).to_int() != number { fail Mismatch { name } }
  }
}
