// Rows that are edited again and again, at a hard disk's prices.
import overwrite { Choice, FileSystem, MemoryDisk, Method, Tally, hard_disk }
import ../src/model { pattern }

type Simulated = FileSystem<MemoryDisk>

fn database() -> Simulated {
  var files = overwrite.format(MemoryDisk(256 << 20), hard_disk)
  files.create("db")
  files.replace("db", List.filled(32 << 20, u8(1)))
  files.checkpoint()
  files
}

// Returns the method, and the `later` of a patch if that was safe.
fn edit_row(edit files: Simulated, offset: Int) -> (Method, Duration?) {
  chosen = files.write("db", offset, pattern(40, offset)) else panic("there was something to write")
  (chosen.method, chosen.estimates.patch?.later)
}

test "a row's third edit is journaled, and so are the rest, until a mount forgets its patches" {
  var files = database()
  before = files.report().cost
  expect edit_row(edit files, 2000) == (:patch, 0s)
  expect edit_row(edit files, 2000) == (:patch, 8ms)
  expect edit_row(edit files, 2000) == (:journal, 16ms)
  for _ in 3..1000 { expect edit_row(edit files, 2000) == (:journal, none) }
  files.checkpoint()
  expect files.report().cost - before < 4.2s

  expect edit_row(edit files, 2000) == (:journal, 16ms)
  var disk = files.into_disk()
  disk.cut_power(_ => false)
  files = overwrite.mount(disk, hard_disk)
  expect edit_row(edit files, 2000) == (:patch, 0s)
}

test "a patch is remembered until 1,024 others have been made" {
  (others, later) = each((1023, 8ms), (1024, 0s))
  var files = database()
  expect edit_row(edit files, 2000) == (:patch, 0s)
  for n in 1..=others { expect edit_row(edit files, 6144 * n) == (:patch, 0s) }
  expect edit_row(edit files, 2000) == (:patch, later)
}

test "ten rows that are edited in turn are each patched twice" {
  var files = database()
  before = files.report()
  for turn in 0..3000 { _ = edit_row(edit files, 102_400 * (1 + turn % 10)) }
  files.checkpoint()
  expect files.report().writes == Tally { ..before.writes, patched: 20, journaled: 2980 }
  expect files.report().cost - before.cost < 13s
}
