// Batches. The examples are at a hard disk's prices, and batch_crashes.tests has their crashes.
import overwrite {
  Batch, DeviceError, Error, MemoryDisk, Options, Prices, Tally, block_size, hard_disk,
}
import random
import ../src/model { Action, Name }
import ../src/samples { pattern }
import ./calls { Call, answer_to, contents, random_action }
import ./setups { Simulated, after_power_cut, fail_after_mount, large_db_size, with_large_db }

fn count_of(writes: Tally) -> Int { writes.patched + writes.journaled + writes.redirected }

fn batch_of(add_steps: fn(edit Batch)) -> Batch {
  var batch = Batch()
  add_steps(edit batch)
  batch
}

test "steps take effect in order, and only what they leave is counted" {
  var files = overwrite.format(MemoryDisk(16 << 20), hard_disk), first = Batch()
  free = files.free_space()
  first.create("a")
  first.write("a", 0, "hello")
  first.write("a", 0, "J")
  first.resize("a", 3)
  first.write("a", 5, "!")
  first.create("b")
  first.resize("b", 1 << 30)
  first.remove("b")
  expect files.names() == []
  files.submit(first)
  expect files.names() == ["a"] and files.read("a") == concat(["Jel", [0, 0], "!"])
  expect files.free_space() == free - 4096 and count_of(files.report().writes) == 1

  var second = Batch()
  second.remove("a")
  second.create("a")
  second.write("a", 2, "x")
  files.submit(second)
  expect files.read("a") == [0, 0, 'x']

  var third = Batch()
  third.create("c")
  third.remove("a")
  expect files.submit(third) is none and count_of(files.report().writes) == 2
  expect after_power_cut(files).names() == ["c"]
}

test "a batch fails as its first refused step would, and changes nothing" {
  var files = overwrite.format(MemoryDisk(16 << 20), hard_disk, Options { max_files: 2 })
  for name in ["a", "b"] {
    files.create(name)
    files.replace(name, name)
  }

  before = (files.free_space(), files.report())
  expect files.submit(batch_of((edit batch) => {
    batch.replace("a", "new")
    batch.remove("a")
    batch.write("a", 0, "new")
  })) fails Error.missing

  expect files.submit(batch_of((edit batch) => {
    batch.replace("a", "new")
    batch.create("b")
    batch.remove("z")
  })) fails Error.exists

  expect files.submit(batch_of((edit batch) => {
    batch.create("c")
    batch.remove("a")
  })) fails Error.too_many_files

  expect files.submit(batch_of((edit batch) => {
    batch.resize("a", 1 << 30)
    batch.remove("z")
  })) fails Error.missing

  expect files.submit(batch_of((edit batch) => batch.create(""))) fails Error.bad_name
  expect files.submit(batch_of((edit batch) => batch.write("z", 0, ""))) fails Error.missing
  expect files.submit(Batch()) is none
  expect (files.free_space(), files.report()) == before and files.names() == ["a", "b"]
  expect files.read("a") == "a".bytes and files.read("b") == "b".bytes

  files.submit(batch_of((edit batch) => {
    batch.remove("a")
    batch.create("c")
  }))

  expect files.names() == ["b", "c"]
}

test "a stopped file system asks for a recovery before it looks at a batch's steps" {
  var disk = overwrite.format(MemoryDisk(16 << 20), hard_disk).into_disk()
  fail_after_mount(edit disk, 0)
  var files = overwrite.mount(disk, hard_disk)
  expect files.create("a") fails DeviceError { .. }
  expect files.submit(batch_of((edit batch) => batch.remove("z"))) fails Error.needs_recovery
}

test "a batch needs space for what it leaves, and can't use the blocks that it frees" {
  var files = overwrite.format(MemoryDisk(16 << 20), hard_disk, Options { journal_size: 16 << 10 })
  for name in ["a", "b", "rest"] { files.create(name) }
  for name in ["a", "b"] { files.replace(name, pattern(100 * block_size, 1)) }
  files.resize("rest", files.free_space() - 150 * block_size)

  expect files.submit(batch_of((edit batch) => {
    for name in ["a", "b"] { batch.replace(name, pattern(100 * block_size, 2)) }
  })) fails Error.full

  var thrice = Batch()
  for seed in 3..6 { thrice.replace("a", pattern(100 * block_size, seed)) }
  expect files.submit(thrice)?.method == :redirect and files.free_space() == 150 * block_size
  expect files.read("a") == pattern(100 * block_size, 5)

  var swap = Batch()
  swap.remove("a")
  swap.create("c")
  swap.replace("c", pattern(151 * block_size, 6))
  expect files.submit(swap) fails Error.full
  swap.replace("c", pattern(150 * block_size, 7))
  expect files.submit(swap)?.method == :redirect and files.free_space() == 100 * block_size
  var mounted = after_power_cut(files)
  expect mounted.names() == ["b", "c", "rest"] and mounted.read("c") == pattern(150 * block_size, 7)
  expect mounted.read("b") == pattern(100 * block_size, 1)
}

// Its "db" has been read through once, so a seam in it has a cost.
fn with_read_db() -> Simulated {
  var files = with_large_db()
  _ = files.read("db")
  files
}

fn editing(offsets: [Int]) -> Batch {
  batch_of((edit batch) => for offset in offsets { batch.write("db", offset, pattern(40, offset)) })
}

const payment: List<Int> = [102_400, 10_240_000, 30_720_000]

test "a payment is journaled with one flush, and a thousand cost a third of their edits" {
  var files = with_read_db(), lone = with_read_db()
  before = files.report()
  chosen = try files.submit(editing(payment))
  expect chosen.method == :journal and chosen.estimates.patch is none
  expect 60ms <= (try chosen.estimates.journal).total() <= 60.1ms
  expect chosen.estimates.redirect?.fragmentation == 48ms
  expect files.report().traffic.flushes == before.traffic.flushes + 1

  for _ in 1..1000 { files.submit(editing(payment)) }
  files.checkpoint()
  expect count_of(files.report().writes) == count_of(before.writes) + 1000
  expect files.report().cost - before.cost < 4.2s

  for _ in 0..1000 {
    for offset in payment { lone.write("db", offset, pattern(40, offset)) }
  }

  lone.checkpoint()
  expect 12.15s < lone.report().cost - before.cost < 12.25s
}

test "a batch is patched only if it leaves one sector changed, and is remembered as one patch" {
  var files = with_read_db()
  expect files.submit(editing([102_400, 102_500]))?.method == :patch
  expect files.write("db", 102_400, pattern(40, 1))?.estimates.patch?.later == 8ms
  expect files.read("db", 102_500, 40) == pattern(40, 102_500)
  expect (try files.submit(editing([102_400, 102_912]))).estimates.patch is none

  var with_file = editing([204_800])
  with_file.create("empty")
  expect (try files.submit(with_file)).estimates.patch is none

  // What's undone by a later step doesn't count.
  var undone = editing([307_200, large_db_size + 9000])
  undone.resize("db", large_db_size)
  undone.create("brief")
  undone.remove("brief")
  expect files.submit(undone)?.method == :patch

  // An empty file that's removed and created again is still a new one.
  var renewed = editing([409_600])
  renewed.remove("empty")
  renewed.create("empty")
  expect (try files.submit(renewed)).estimates.patch is none
}

test "a batch's journaled bytes don't override a file's next life, or its blocks' next owner" {
  var files = with_read_db(), again = Batch()
  files.submit(editing(payment))
  expect (try files.write("db", 102_400, pattern(40, 1))).estimates.patch is none

  other = List.filled(large_db_size, u8(2))
  again.remove("db")
  again.create("db")
  again.replace("db", other)
  files.submit(again)
  rest = List.filled(files.free_space(), u8(3))
  files.create("rest")
  files.replace("rest", rest)
  var mounted = after_power_cut(files)
  expect mounted.read("db") == other and mounted.read("rest") == rest
}

test "100,000 edits are redirected as one write" {
  var files = with_read_db(), batch = Batch(), expected = List.filled(large_db_size, u8(1))
  for n in reverse 0..100_000 {
    row = [u8(n % 251); 40]
    batch.write("db", 320 * n, row)
    expected[320 * n..320 * n + 40].copy_from(row)
  }

  before = files.report().writes
  files.submit(batch)
  expect files.report().writes == Tally { ..before, redirected: before.redirected + 1 }
  var mounted = after_power_cut(files)
  expect mounted.read("db") == expected
}

test "1,000 new files are redirected side by side" {
  var files = overwrite.format(MemoryDisk(256 << 20), hard_disk), batch = Batch()
  var lone = overwrite.format(MemoryDisk(256 << 20), hard_disk)
  before = files.report().cost
  for n in 0..1000 {
    bytes = pattern(8192, n)
    batch.create("sheet {n}")
    batch.replace("sheet {n}", bytes)
    lone.create("sheet {n}")
    lone.replace("sheet {n}", bytes)
  }

  expect files.submit(batch)?.method == :redirect and files.report().cost - before < 0.2s
  expect 8.25s < lone.report().cost < 8.35s  // This includes the format's 64 ms.
  var mounted = after_power_cut(files)
  expect mounted.names().size == 1000
  for n in 0..1000 { expect mounted.read("sheet {n}") == pattern(8192, n) }
}

// Says what two seams in the file are expected to cost, which is 16 ms for each pass over it.
fn cost_of_two_seams(edit files: Simulated, name: Str) -> Duration? {
  files.write(name, 5000, "x")?.estimates.redirect?.fragmentation
}

test "a history fades once, by the old bytes that are gone, and a new file has none" {
  var files = overwrite.format(MemoryDisk(16 << 20), hard_disk), batch = Batch()
  whole = pattern(1 << 20, 1)
  for name in ["replaced", "edited", "renewed"] {
    files.create(name)
    files.replace(name, whole)
    _ = files.read(name)
  }

  for _ in 0..3 {
    batch.replace("replaced", whole)
    batch.write("edited", 1 << 19, whole[..1 << 19])
  }

  batch.remove("renewed")
  batch.create("renewed")
  batch.replace("renewed", whole)
  files.submit(batch)
  expect cost_of_two_seams(edit files, "replaced") == 8ms
  expect cost_of_two_seams(edit files, "edited") == 12ms
  expect cost_of_two_seams(edit files, "renewed") == 0s
}

test "a batch that leaves nothing changed doesn't touch the disk" {
  var files = overwrite.format(MemoryDisk(1 << 20), hard_disk), batch = Batch()
  files.create("a")
  files.replace("a", "kept")
  before = files.report()
  batch.write("a", 1 << 56, "far")
  batch.resize("a", 4)
  batch.create("b")
  batch.replace("b", "gone")
  batch.remove("b")
  expect files.submit(batch) is none and files.report() == before
}

test "a batch that's far too large for any disk is just refused" {
  var files = overwrite.format(MemoryDisk(1 << 20), hard_disk), batch = Batch()
  for name in ["a", "b"] {
    batch.create(name)
    batch.write(name, 1 << 56, "far")
  }

  expect files.submit(batch) fails Error.full
  expect files.names() == []
}

test "on a full disk, a batch is made just if its sectors fit in the journal together" {
  var files = overwrite.format(MemoryDisk(1 << 20), hard_disk, Options { journal_size: 4096 })
  files.create("db")
  files.resize("db", files.free_space())
  expect files.submit(editing(List.filled_by(8, row => 10_000 * row))) fails Error.full
  expect files.submit(editing(List.filled_by(7, row => 10_000 * row)))?.method == :journal
  var mounted = after_power_cut(files)
  for row in 0..7 {
    expect mounted.read("db", 10_000 * row, 40) == pattern(40, 10_000 * row)
  }
}

test "files that are lengthened together each carry on with no seam" {
  var files = overwrite.format(MemoryDisk(1 << 20), hard_disk), batch = Batch()
  for name in ["a", "gap", "b"] {
    files.create(name)
    files.resize(name, 2 * block_size)
    _ = files.read(name)
  }

  files.remove("gap")
  for name in ["a", "b"] { batch.write(name, 2 * block_size, "more") }
  chosen = try files.submit(batch)
  expect chosen.estimates.journal?.fragmentation == 0s
  expect chosen.estimates.redirect?.fragmentation == 0s
}

fn random_system(edit rng: random.Rng) -> Simulated {
  prices = Prices { seek: rng.below(9) * 1ms, mebibyte: rng.below(4) * 500ms, flush: 4ms }
  options = Options { max_files: 2 + rng.below(2), journal_size: 512 * rng.below(40) }
  overwrite.format(MemoryDisk((72 + rng.below(100)) << 10), prices, options)
}

test "a batch of one step has that step's result, estimates and traffic" (seed: u32) {
  var rng = random.new(seed), twin = random.new(seed)
  var lone = random_system(edit rng), batched = random_system(edit twin)
  for step in 0..200 {
    action = random_action(edit rng)
    expect answer_to(edit lone, Call { actions: [action], is_batch: false }, step) == answer_to(
      edit batched,
      Call { actions: [action], is_batch: action is not :checkpoint },
      step,
    )
    expect lone.report() == batched.report()
    if rng.below(10) == 0 { expect contents(edit lone) == contents(edit batched) }
  }
}

test "batches that leave the same bytes written are judged alike, whatever their order" (
  seed: u32,
) {
  var rng = random.new(seed), twin = random.new(seed)
  var one = random_system(edit rng), other = random_system(edit twin)
  for step in 0..30 {
    var actions = List<Action>()
    for name in [Name.a, :b] {
      if step == 0 { actions.push(:create(name)) }
      for _ in 0..3 {
        actions.push(:write(name, rng.below(20_000), rng.below(700)))
      }
    }

    // This repeats each write, and in the opposite order.
    again = actions + actions.filter(action => action is not :create(_)).reversed()
    expect answer_to(edit one, Call { actions, is_batch: true }, step)
      == answer_to(edit other, Call { actions: again, is_batch: true }, step)
    expect one.report() == other.report()
  }
}
