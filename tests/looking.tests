// Mounts that only look at a disk, at a hard disk's prices.
import overwrite { Device, DeviceError, Error, MemoryDisk, Tally, hard_disk, mount_read_only }
import random
import ../src/samples { pattern }
import ./checking { used_disk }
import ./disks { Bay, Cable, Enclosure, Snapshot, Spy, bytes_of, flip, old_versions, sample_disk }
import ./setups { with_file }

test "a look at a disk that's in use loses none of its later writes"
    with Bay = Enclosure { disk: MemoryDisk(16 << 20) } {
  var files = overwrite.format(Cable {}, hard_disk)
  files.create("log")
  early = mount_read_only(Cable {}, hard_disk)
  expect early.names() == ["log"] and early.size("log") == 0
  for _ in 0..100 { files.write("log", files.size("log"), "PAID") }

  var late = mount_read_only(Cable {}, hard_disk)
  expect late.read("log") == "PAID".repeat(100).bytes
  expect late.report().traffic.sectors_written == 0 and late.report().traffic.flushes == 0
  files = overwrite.mount(Cable {}, hard_disk)
  expect files.read("log") == "PAID".repeat(100).bytes
}

test "a sector that can't be written doesn't lock away the files, or its own edit" {
  var saving = overwrite.format(MemoryDisk(16 << 20), hard_disk), db = pattern(1 << 20, 1)
  for name in ["db", "other"] { saving.create(name) }
  saving.replace("db", db)
  saving.replace("other", List.filled(1 << 20, u8('o')))
  saving.checkpoint()
  var disk = Snapshot(saving.into_disk())
  disk.unwritable_sector = (try disk.image.find_bytes(db[..512])) / 512

  var files = overwrite.mount(disk, hard_disk)
  expect files.write("db", 500, pattern(40, 2))?.method == :journal
  db[500..540].copy_from(pattern(40, 2))
  expect files.checkpoint() fails DeviceError { reason: "bad sector" }
  disk = files.into_disk()
  expect overwrite.mount(disk, hard_disk) fails DeviceError { reason: "bad sector" }

  var look = mount_read_only(disk, hard_disk)
  expect look.read("other") == List.filled(1 << 20, u8('o')) and look.read("db") == db
}

test "a look's `read_into` fills only as much of the buffer as the file has" {
  (offset, count, after) = each((1, 3, "AID#####"), (4, 0, "########"), (5000, 0, "########"))
  var look = mount_read_only(with_file("log", "PAID", 16 << 20).into_disk(), hard_disk)
  var buffer = copy "########".bytes
  expect look.read_into("log", offset, edit buffer) == count
  expect buffer == after.bytes
}

// Every write and flush of it fails.
fn stuck(take disk: MemoryDisk) -> MemoryDisk {
  disk.fail_after(0)
  disk
}

test "a crashed disk of an older format can be read, though it takes no writes" {
  disk = sample_disk(each(old_versions))
  var look = mount_read_only(stuck(disk), hard_disk), mounted = overwrite.mount(disk, hard_disk)
  expect look.names() == ["a", "b"] and look.free_space() == mounted.free_space()
  for name in mounted.names() { expect look.read(name) == mounted.read(name) }
  expect look.read("c") fails Error.missing
}

test "a disk that takes no writes is still told to be blank or damaged" {
  expect mount_read_only(stuck(MemoryDisk(each(0, 1 << 20))), hard_disk) fails Error.not_formatted
  var disk = overwrite.format(MemoryDisk(1 << 20), hard_disk).into_disk()
  flip(edit disk, each(0, 56, 100, 4095))
  expect mount_read_only(stuck(disk), hard_disk) fails Error.damaged
}

test "a look at any disk gives what a mount would, and never writes or flushes" (seed: u32) {
  var rng = random.new(seed), disk = used_disk(edit rng).0.disk

  // Some of these are damaged, in the superblock, a table or the journal, and some are wiped.
  for _ in 0..rng.below(4) { flip(edit disk, rng.below(16) * 4096 + rng.below(256)) }
  if rng.below(20) == 0 { disk.write(0, [u8(0); 512]) }
  var stuck = copy disk
  stuck.fail_after(0)

  var mounted = overwrite.mount(disk, hard_disk) catch Error(reason) {
    _ = overwrite.mount_read_only(stuck, hard_disk) catch Error(same) {
      expect same == reason
      return
    }

    panic("a look didn't refuse the disk")
  }

  var look = overwrite.mount_read_only(Spy { disk: stuck }, hard_disk)
  expect look.names() == mounted.names() and look.free_space() == mounted.free_space()
  for name in mounted.names() {
    expect look.size(name) == mounted.size(name) and look.read(name) == mounted.read(name)
    expect look.piece_count(name) == mounted.piece_count(name)
    (offset, count) = (rng.below(20_000), rng.below(5000))
    expect look.read(name, offset, count) == mounted.read(name, offset, count)
  }

  report = look.report()
  spy = look.into_disk()
  expect report.writes == Tally {} and report.traffic == spy.seen
  expect report.cost == 8ms * spy.seen.seeks + 7ms * spy.seen.sectors_read / 2048
  expect spy.seen.sectors_written == 0 and spy.seen.flushes == 0
  expect bytes_of(spy.disk) == bytes_of(disk)
}
