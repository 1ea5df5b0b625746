// Reading a file a few bytes at a time, at a hard disk's prices.
import overwrite { DeviceError, Error, FileSystem, MemoryDisk, hard_disk }
import random
import ../src/model { Action, Files, Name, after }
import ../src/samples { pattern }
import ./calls { random_action, run }
import ./disks { Spy, mount_flaky, until_it_works }
import ./setups { Simulated, db_bytes, with_db }

// Reads "a" through, and returns the seeks, the sectors and the cost that it took.
fn read_through(edit files: Simulated, count: Int, log: [u8]) -> (Int, Int, Duration) {
  before = files.report()
  for index, record in log.chunks(count) { expect files.read("a", index * count, count) == record }
  after = files.report()
  (
    after.traffic.seeks - before.traffic.seeks,
    after.traffic.sectors_read - before.traffic.sectors_read,
    after.cost - before.cost,
  )
}

test "a log that's read in records takes a seek for each piece, and each sector once" {
  count = each(1000, 100)
  var files = overwrite.format(MemoryDisk(256 << 20), hard_disk)
  log = pattern(4_000_000, 1)
  for name in ["a", "b"] { files.create(name) }
  for record in log.chunks(1000) {
    for name in ["a", "b"] { files.write(name, files.size(name), record) }
  }

  files.checkpoint()
  expect read_through(edit files, count, log) is (973, 7813, _)
  files.gather("a")
  expect read_through(edit files, count, log) is (1, 7813, cost) and cost < 35ms
}

test "a patch between two reads costs what it always did, and the second read has its bytes" {
  var files = with_db(), db = db_bytes()
  _ = files.read("db", 0, 100)
  chosen = try files.write("db", 120, pattern(40, 2))
  expect chosen.method == :patch and chosen.estimates.patch?.now == 20_006us
  db[120..160].copy_from(pattern(40, 2))
  expect files.read("db", 100, 100) == db[100..200]
}

test "the second read also has the bytes of a journaled edit" {
  var files = with_db(), db = db_bytes()
  _ = files.read("db", 0, 100)
  expect files.write("db", 490, pattern(40, 2))?.method == :journal
  db[490..530].copy_from(pattern(40, 2))
  expect files.read("db", 100, 500) == db[100..600]
}

test "a read carries on from memory only if no other came between" {
  (is_interrupted, transfers) = each((false, 1), (true, 3))
  var files = with_db()
  before = files.report().traffic
  _ = files.read("db", 0, 100)
  if is_interrupted { _ = files.read("db", 8192, 512) }
  expect files.read("db", 100, 100) == db_bytes()[100..200]
  expect files.report().traffic.seeks - before.seeks == transfers
  expect files.report().traffic.sectors_read - before.sectors_read == transfers
}

// Its files are scattered, and none has a sector waiting but "hot". It has just made a short read.
fn system_to_read(seed: u32) -> FileSystem<Spy> {
  var rng = random.new(seed)
  var system = overwrite.format(Spy { disk: MemoryDisk(256 << 10) }, hard_disk)
  for file in Name.all { system.create(file.name) }
  for step in 0..rng.below(30) {
    _ = run(edit system, :write(Name.all[rng.below(3)], rng.below(20_000), rng.below(5000)), step)
  }

  system.checkpoint()
  system.create("hot")
  expect system.write("hot", 0, "waiting")?.method == :journal
  _ = system.read("a", 0, rng.below(600))
  system
}

test "reading a file through takes the same traffic, however it's split into calls" (seed: u32) {
  var rng = random.new(seed), whole = system_to_read(seed), split = system_to_read(seed)
  var bytes = List<u8>()
  limit = each(3, 600, 10_000)
  while bytes.size < split.size("a") {
    bytes.extend(split.read("a", bytes.size, rng.below(limit)))

    // Neither of these uses the disk.
    if rng.below(9) == 0 { expect split.read("hot", 1, 3) == "ait".bytes }
    if rng.below(9) == 0 { expect split.create("a") fails Error.exists }
  }

  expect bytes == whole.read("a") and split.report() == whole.report()

  var look = overwrite.mount_read_only(whole.into_disk(), hard_disk)
  var split_look = overwrite.mount_read_only(split.into_disk(), hard_disk), at = 0
  while at < bytes.size { at += split_look.read("a", at, rng.below(limit)).size }
  expect bytes == look.read("a") and split_look.report() == look.report()
}

test "a read that carries on from the last has the newest bytes, whatever came between" (
  seed: u32,
) {
  var rng = random.new(seed), files = Files(), at = 0
  disk = overwrite.format(MemoryDisk(256 << 10), hard_disk).into_disk()
  var system = mount_flaky(disk, edit rng)

  for step in 0..300 {
    // Half of these write where the reader is about to go, and some don't have to read first.
    action = match rng.below(4) {
      0 => Action.write(:a, at + rng.below(50), 1 + rng.below(50))
      1 => :write(:a, at - at % 512, 512)
      else => random_action(edit rng)
    }

    if rng.below(3) == 0 and after(files, action, step) is some(wanted) {
      // Making an action again does no harm, but it may then be refused.
      until_it_works(() => {
        _ = run(edit system, action, step) catch error {
          if error is DeviceError(failure) {
            until_it_works(() => system.recover())
            fail failure
          }
        }
      })

      files = wanted
    }

    bytes = files.get("a") else continue
    if at >= min(bytes.size, 5000) { at = 0 }
    count = min(rng.below(200), bytes.size - at)
    expect until_it_works(() => system.read("a", at, count)) == bytes[at..at + count]
    at += count
  }
}
