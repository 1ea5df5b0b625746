// Batches, at a hard disk's prices.
import overwrite { Batch, Error, FileSystem, MemoryDisk, Options, Tally, block_size, hard_disk }
import ../src/model { pattern }

type Simulated = FileSystem<MemoryDisk>

fn after_power_cut(take files: Simulated) -> Simulated {
  var disk = files.into_disk()
  disk.cut_power(_ => false)
  overwrite.mount(disk, hard_disk)
}

fn count_of(writes: Tally) -> Int { writes.patched + writes.journaled + writes.redirected }

fn batch_of(add_steps: fn(edit Batch)) -> Batch {
  var batch = Batch()
  add_steps(edit batch)
  batch
}

test "steps take effect in order, and only what they leave is counted" {
  var files = overwrite.format(MemoryDisk(16 << 20), hard_disk), first = Batch()
  free = files.free_space()
  first.create("a")
  first.write("a", 0, "hello")
  first.write("a", 0, "J")
  first.resize("a", 3)
  first.write("a", 5, "!")
  first.create("b")
  first.resize("b", 1 << 30)
  first.remove("b")
  expect files.names() == []
  files.submit(first)
  expect files.names() == ["a"] and files.read("a") == concat(["Jel", [0, 0], "!"])
  expect files.free_space() == free - 4096 and count_of(files.report().writes) == 1

  var second = Batch()
  second.remove("a")
  second.create("a")
  second.write("a", 2, "x")
  files.submit(second)
  expect files.read("a") == [0, 0, 'x']

  var third = Batch()
  third.create("c")
  third.remove("a")
  expect files.submit(third) is none and count_of(files.report().writes) == 2
  expect after_power_cut(files).names() == ["c"]
}

test "a batch fails as its first refused step would, and changes nothing" {
  var files = overwrite.format(MemoryDisk(16 << 20), hard_disk, Options { max_files: 2 })
  for name in ["a", "b"] {
    files.create(name)
    files.replace(name, name)
  }

  before = (files.free_space(), files.report())
  expect files.submit(batch_of((edit batch) => {
    batch.replace("a", "new")
    batch.remove("a")
    batch.write("a", 0, "new")
  })) fails Error.missing

  expect files.submit(batch_of((edit batch) => {
    batch.replace("a", "new")
    batch.create("b")
    batch.remove("z")
  })) fails Error.exists

  expect files.submit(batch_of((edit batch) => {
    batch.create("c")
    batch.remove("a")
  })) fails Error.too_many_files

  expect files.submit(batch_of((edit batch) => {
    batch.resize("a", 1 << 30)
    batch.remove("z")
  })) fails Error.missing

  expect files.submit(batch_of((edit batch) => batch.create(""))) fails Error.bad_name
  expect files.submit(batch_of((edit batch) => batch.write("z", 0, ""))) fails Error.missing
  expect files.submit(Batch()) is none
  expect (files.free_space(), files.report()) == before and files.names() == ["a", "b"]
  expect files.read("a") == "a".bytes and files.read("b") == "b".bytes

  files.submit(batch_of((edit batch) => {
    batch.remove("a")
    batch.create("c")
  }))

  expect files.names() == ["b", "c"]
}

test "a batch needs space for what it leaves, and can't use the blocks that it frees" {
  var files = overwrite.format(MemoryDisk(16 << 20), hard_disk, Options { journal_size: 16 << 10 })
  for name in ["a", "b", "rest"] { files.create(name) }
  for name in ["a", "b"] { files.replace(name, pattern(100 * block_size, 1)) }
  files.resize("rest", files.free_space() - 150 * block_size)

  expect files.submit(batch_of((edit batch) => {
    for name in ["a", "b"] { batch.replace(name, pattern(100 * block_size, 2)) }
  })) fails Error.full

  var thrice = Batch()
  for seed in 3..6 { thrice.replace("a", pattern(100 * block_size, seed)) }
  expect files.submit(thrice)?.method == :redirect and files.free_space() == 150 * block_size
  expect files.read("a") == pattern(100 * block_size, 5)

  var swap = Batch()
  swap.remove("a")
  swap.create("c")
  swap.replace("c", pattern(151 * block_size, 6))
  expect files.submit(swap) fails Error.full
  swap.replace("c", pattern(150 * block_size, 7))
  expect files.submit(swap)?.method == :redirect and files.free_space() == 100 * block_size
  var mounted = after_power_cut(files)
  expect mounted.names() == ["b", "c", "rest"] and mounted.read("c") == pattern(150 * block_size, 7)
  expect mounted.read("b") == pattern(100 * block_size, 1)
}
