// One wrong bit in the journal of a 16 MiB disk, at a hard disk's prices.
import overwrite { DeviceError, Error, FileSystem, MemoryDisk, hard_disk }
import random
import ../src/layout { Layout }
import ../src/samples { pattern }
import ./calls { contents }
import ./checking { short_disk_sectors, short_journal, used_disk }
import ./disks { Snapshot, flip, old_versions, sample_disk }
import ./setups { db_bytes, fail_after_mount, fail_at_first_write, with_db }

const journal_bit = 171_520 * 8
const sector_bits = 512 * 8

// Returns none if the disk is refused as damaged, with nothing written.
fn mount_with_wrong_bit(take disk: Snapshot, bit: Int) -> FileSystem<Snapshot>? {
  flip(edit disk, journal_bit + bit)
  overwrite.mount(disk, hard_disk) catch Error(_) {
    expect overwrite.mount(Snapshot { ..disk, takes_writes: false }, hard_disk) fails Error.damaged
    return none
  }
}

test "no wrong bit in the entry that moved a file loses the payments that were patched into it" {
  var files = overwrite.format(MemoryDisk(16 << 20), hard_disk), expected = pattern(409_600, 1)
  for name in ["db", "log"] { files.create(name) }
  for block in expected.chunks(4096) {
    for name in ["db", "log"] { files.write(name, files.size(name), block) }
  }

  files.checkpoint()
  if each(false, true) { files.gather("db") } else { files.replace("db", expected) }
  for at in 0..expected.size by 4096 {
    expect files.write("db", at, "PAID")?.method == :patch
    expected[at..at + 4].copy_from("PAID")
  }

  disk = Snapshot(files.into_disk())
  var losing_bits = 0
  for bit in 0..sector_bits {
    var mounted = mount_with_wrong_bit(disk, bit) else continue
    if mounted.read("db") != expected { losing_bits += 1 }
  }

  expect losing_bits == 0
}

test "no wrong bit in an entry of three sectors loses its edit" {
  var files = with_db()
  written = files.report().traffic.sectors_written
  expect files.write("db", 500, pattern(40, 2))?.method == :journal
  expect files.report().traffic.sectors_written == written + 3

  disk = Snapshot(files.into_disk())
  var losing_bits = 0
  for bit in 0..3 * sector_bits {
    var mounted = mount_with_wrong_bit(disk, bit) else continue
    if mounted.read("db", 500, 40) != pattern(40, 2) { losing_bits += 1 }
  }

  expect losing_bits == 0
}

test "if the power is cut before that entry is flushed, the mount has all of the edit or none" {
  saved = each(0..8)
  var disk = with_db().into_disk(), expected = db_bytes()

  // This lets through the entry's 3 sectors, but not their flush.
  fail_after_mount(edit disk, 3)
  var files = overwrite.mount(disk, hard_disk)
  expect files.write("db", 500, pattern(40, 2)) fails DeviceError { .. }
  disk = files.into_disk()
  expect disk.unflushed_count() == 3
  disk.cut_power(index => ((saved >> index) & 1) == 1)

  if saved == 7 { expected[500..540].copy_from(pattern(40, 2)) }
  files = overwrite.mount(disk, hard_disk)
  expect files.read("db") == expected
}

test "no wrong bit in a retired entry, or in the unused sector after it, stops either mount" {
  var files = overwrite.format(MemoryDisk(16 << 20), hard_disk)
  files.create("a")
  for _ in 0..2 { files.checkpoint() }

  disk = Snapshot(files.into_disk())
  for bit in 0..2 * sector_bits {
    expect mount_with_wrong_bit(disk, bit) is some(mounted) and mounted.names() == ["a"]
    var spoiled = copy disk
    flip(edit spoiled, journal_bit + bit)
    expect overwrite.mount_read_only(spoiled, hard_disk).names() == ["a"]
  }
}

test "once an old disk is upgraded, no wrong bit in its old entries or its new one loses a file" {
  var disk = sample_disk(each(old_versions))
  var files = overwrite.mount(disk, hard_disk)
  files.remove("b")
  expected = files.read("a")
  upgraded = files.into_disk()

  // The journal starts at sector 5, which now has the entry that removes "b".
  for bit in 5 * sector_bits..15 * sector_bits {
    disk = upgraded
    flip(edit disk, bit)
    var mounted = overwrite.mount(disk, hard_disk) catch Error(reason) {
      expect reason == :damaged and bit < 6 * sector_bits
      continue
    }

    expect mounted.names() == ["a"] and mounted.read("a") == expected
  }
}

// All the bits at the start of each of the journal's sectors, and some of the others.
fn journal_bits(edit rng: random.Rng) -> List<Int> {
  layout = Layout(short_disk_sectors, short_journal)
  var bits = List<Int>()
  for sector in layout.journal_start()..layout.journal_start() + layout.journal_sectors {
    for bit in 0..256 { bits.push(sector * 4096 + bit) }
    for _ in 0..16 { bits.push(sector * 4096 + rng.below(4096)) }
  }

  bits
}

test "after any workload, a wrong bit in the journal is reported or loses nothing" (seed: u32) {
  var rng = random.new(seed)
  (spy, allowed) = used_disk(edit rng)
  for bit in journal_bits(edit rng) {
    var disk = copy spy.disk
    flip(edit disk, bit)
    var system = overwrite.mount(disk, hard_disk) catch Error(_) {
      fail_at_first_write(edit disk)
      expect overwrite.mount(disk, hard_disk) fails Error.damaged
      continue
    }

    expect allowed.has(contents(edit system))
  }
}

test "after any workload, a wrong bit in a retired journal sector makes no difference" (seed: u32) {
  var rng = random.new(seed)
  spy = used_disk(edit rng).0
  var intact = overwrite.mount(spy.disk, hard_disk)
  expected = (contents(edit intact), intact.report())
  for bit in journal_bits(edit rng) {
    if spy.since_checkpoint.has(bit / 4096) { continue }
    var disk = copy spy.disk
    flip(edit disk, bit)
    var system = overwrite.mount(disk, hard_disk)
    expect (contents(edit system), system.report()) == expected
  }
}
