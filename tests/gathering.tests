// Counting a file's pieces and gathering them, at a hard disk's prices.
import overwrite { Error, FileSystem, MemoryDisk, Options, hard_disk }
import ../src/model { pattern }

type Simulated = FileSystem<MemoryDisk>

fn save(edit files: Simulated, name: Str, bytes: [u8]) {
  files.create(name)
  files.replace(name, bytes)
}

// Each file ends up holding the pattern whose seed is its place in `names`.
fn append_by_turns(edit files: Simulated, names: [Str], count: Int, turns: Int) {
  logs = List.filled_by(names.size, seed => pattern(count * turns, seed))
  for name in names { files.create(name) }
  for at in 0..count * turns by count {
    for seed, name in names { files.write(name, at, logs[seed][at..at + count]) }
  }
}

test "two logs that grow by turns" {
  var files = overwrite.format(MemoryDisk(256 << 20), hard_disk)
  append_by_turns(edit files, ["a", "b"], 1000, 4000)
  files.checkpoint()
  expect files.piece_count("a") == 973 and files.piece_count("b") == 971
}

test "a file that's empty or in one piece is left alone" {
  var files = overwrite.format(MemoryDisk(16 << 20), hard_disk)
  sizes = [("empty", 0, 0), ("byte", 1, 1), ("whole", 1 << 20, 1)]
  for (name, size, _) in sizes { save(edit files, name, pattern(size, 1)) }
  before = files.report()
  for (name, _, pieces) in sizes { expect files.piece_count(name) == pieces }

  expect files.piece_count("z") fails :missing
  expect files.report() == before
}

test "blocks that are side by side in the wrong order are two pieces" {
  var files = overwrite.format(MemoryDisk(16 << 20), hard_disk, Options { journal_size: 0 })
  save(edit files, "x", pattern(4096, 1))
  save(edit files, "y", pattern(8192, 2))
  files.remove("x")
  files.write("y", 4096, pattern(4096, 3))
  expect files.piece_count("y") == 2
}
