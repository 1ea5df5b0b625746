// Counting a file's pieces and gathering them, at a hard disk's prices.
import overwrite { Batch, DeviceError, Error, FileSystem, MemoryDisk, Options, hard_disk }
import random
import ../src/model { Files }
import ../src/samples { pattern }
import ./calls { contents, random_call }
import ./disks { Flaky, mount_flaky, until_it_works }
import ./setups { Simulated, after_power_cut, save, with_file }

// Each file ends up holding the pattern whose seed is its place in `names`.
fn append_by_turns(edit files: Simulated, names: [Str], count: Int, turns: Int) {
  logs = List.filled_by(names.size, seed => pattern(count * turns, seed))
  for name in names { files.create(name) }
  for at in 0..count * turns by count {
    for seed, name in names { files.write(name, at, logs[seed][at..at + count]) }
  }
}

test "two logs that grow by turns" {
  var files = overwrite.format(MemoryDisk(256 << 20), hard_disk)
  append_by_turns(edit files, ["a", "b"], 1000, 4000)
  files.checkpoint()
  expect files.piece_count("a") == 973 and files.piece_count("b") == 971
  expect files.free_space() == 253_374_464

  before = files.report()
  files.gather("a")
  gathered = files.report()
  expect gathered.writes == before.writes and 7s < gathered.cost - before.cost < 9s
  _ = files.read("a")
  expect files.report().traffic.seeks == gathered.traffic.seeks + 1
  expect files.report().cost - gathered.cost < 35ms

  if each(false, true) { files = after_power_cut(files) }
  expect files.piece_count("a") == 1 and files.piece_count("b") == 971
  expect files.read("a") == pattern(4_000_000, 0) and files.read("b") == pattern(4_000_000, 1)
  expect files.free_space() == 253_374_464
}

test "a gathered file keeps its reading history" {
  var files = with_file("db", pattern(32 << 20, 3), 256 << 20), first = Batch(), second = Batch()
  _ = files.read("db")
  expect files.piece_count("db") == 1

  first.create("sheet")
  first.replace("sheet", List.filled(5 << 20, u8(2)))
  for offset in [102_400, 10_240_000] { first.write("db", offset, pattern(40, 1)) }
  expect files.submit(first)?.method == :redirect and files.piece_count("db") == 5
  files.gather("db")
  expect files.piece_count("db") == 1

  for offset in [204_800, 20_480_000, 30_720_000] { second.write("db", offset, pattern(40, 2)) }
  chosen = try files.submit(second)
  expect chosen.method == :journal and chosen.estimates.redirect?.fragmentation == 48ms

  var expected = pattern(32 << 20, 3)
  for at in [102_400, 10_240_000] { expected[at..at + 40].copy_from(pattern(40, 1)) }
  for at in [204_800, 20_480_000, 30_720_000] { expected[at..at + 40].copy_from(pattern(40, 2)) }
  expect files.read("db") == expected
}

test "a file that's empty or in one piece is left alone" {
  var files = overwrite.format(MemoryDisk(16 << 20), hard_disk)
  sizes = [("empty", 0, 0), ("byte", 1, 1), ("whole", 1 << 20, 1)]
  for (name, size, _) in sizes { save(edit files, name, pattern(size, 1)) }
  before = files.report()
  for (name, _, pieces) in sizes {
    expect files.piece_count(name) == pieces
    files.gather(name)
  }

  expect files.piece_count("z") fails :missing
  expect files.gather("z") fails Error.missing
  expect files.report() == before
}

test "blocks that are side by side in the wrong order are two pieces" {
  var files = overwrite.format(MemoryDisk(16 << 20), hard_disk, Options { journal_size: 0 })
  save(edit files, "x", pattern(4096, 1))
  save(edit files, "y", pattern(8192, 2))
  files.remove("x")
  files.write("y", 4096, pattern(4096, 3))
  expect files.piece_count("y") == 2
  files.gather("y")
  expect files.piece_count("y") == 1 and files.read("y") == pattern(4096, 2) + pattern(4096, 3)
}

test "with no room, gathering is refused and changes nothing" {
  var files = overwrite.format(MemoryDisk(16 << 20), hard_disk, Options { journal_size: 16 << 10 })
  append_by_turns(edit files, ["a", "b", "c"], 4096, 1300)
  files.remove("c")
  files.checkpoint()
  expect files.free_space() == 1450 * 4096

  before = files.report()
  expect files.gather("a") fails Error.full
  expect files.report() == before and files.free_space() == 1450 * 4096
  expect files.names() == ["a", "b"] and files.piece_count("a") == 1300
  for seed, name in ["a", "b"] { expect files.read(name) == pattern(1300 * 4096, seed) }
}

test "a full disk's smallest default journal is enough, even for the longest name" {
  var files = overwrite.format(MemoryDisk(1 << 20), hard_disk)
  name = "n".repeat(255)
  size = files.free_space()
  save(edit files, "x", pattern(size / 2, 1))
  save(edit files, name, pattern(size, 2)[..files.free_space()])
  files.remove("x")
  files.write(name, files.size(name), pattern(size, 2)[files.size(name)..])
  expect files.free_space() == 0 and files.piece_count(name) == 2

  files.gather(name)
  if each(false, true) { files = after_power_cut(files) }
  expect files.piece_count(name) == 1 and files.read(name) == pattern(size, 2)
}

test "with no block free, a name that's one byte longer can make a swap too large for the journal" {
  (name_size, has_room) = each((101, true), (102, false))
  var files = overwrite.format(MemoryDisk(2 << 20), hard_disk, Options { journal_size: 8704 })
  name = "n".repeat(name_size)
  bytes = pattern(2_064_384, 2)
  save(edit files, "x", pattern(4096, 1))
  save(edit files, name, bytes[..files.free_space()])
  files.remove("x")
  files.write(name, files.size(name), bytes.last_items(4096))
  expect files.free_space() == 0 and files.piece_count(name) == 2

  before = files.report()
  if has_room {
    files.gather(name)
    expect files.piece_count(name) == 1
  } else {
    expect files.gather(name) fails Error.full
    expect files.piece_count(name) == 2 and files.report() == before
  }

  expect files.read(name) == bytes
}

// Returns false if there's no room. A failure may not change what any file holds.
fn gathers(edit system: FileSystem<Flaky>, name: Str, files: Files) -> Bool {
  loop {
    system.gather(name) catch error {
      match error {
        Error(reason) => {
          expect reason == :full
          return false
        }
        DeviceError(failure) => if failure.reason != "read" {
          expect system.names() fails :needs_recovery
          until_it_works(() => system.recover())
        }
      }

      expect until_it_works(() => contents(edit system)) == files
      continue
    }

    return true
  }
}

test "gathering between other calls, on a crowded disk that fails, changes no file" (seed: u32) {
  var rng = random.new(seed), files = Files()
  options = Options { max_files: 3, journal_size: 512 * rng.below(40) }
  disk = overwrite.format(MemoryDisk((48 + rng.below(60)) << 10), hard_disk, options).into_disk()
  var system = mount_flaky(disk, edit rng)

  for step in 0..100 {
    call = random_call(edit rng, files, has_batches: true)
    _ = call.make(edit system, step) catch error {
      if error is DeviceError(_) { until_it_works(() => system.recover()) }
    }

    files = until_it_works(() => contents(edit system))
    name = rng.choice(system.names()) else continue
    before = (system.free_space(), system.report().writes)
    var pieces = Map.of(system.names(), other => (other, system.piece_count(other)))
    if gathers(edit system, name, files) { pieces[name] = min(pieces[name], 1) }
    expect pieces.all((other, count) => system.piece_count(other) == count)
    expect (system.free_space(), system.report().writes) == before
    expect until_it_works(() => contents(edit system)) == files
  }

  var crashed = system.into_disk().disk
  crashed.cut_power(_ => false)
  var mounted = overwrite.mount(crashed, hard_disk)
  expect contents(edit mounted) == files
}
