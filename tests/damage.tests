// Damage to the superblock, the file table and the journal, in that order, and then sectors that
// can't be read. version_1.tests and version_2.tests have damage to the older formats' journals.
import crc
import overwrite { Device, DeviceError, Error, FileSystem, MemoryDisk, hard_disk }
import random
import ../src/layout { Layout, Version }
import ../src/samples { pattern }
import ./calls { contents }
import ./checking { short_disk_sectors, short_journal, used_disk }
import ./disks { Bay, Cable, Enclosure, Scratched, Snapshot, flip, old_versions, sample_disk }
import ./setups { db_bytes, fail_after_mount, fail_at_first_write, with_db }

test "a disk whose first 8 bytes are damaged isn't called unformatted, and still has its files" {
  var files = overwrite.format(MemoryDisk(1 << 20), hard_disk)
  files.create("a")
  files.replace("a", pattern(20_000, 1))
  var disk = files.into_disk(), intact = [u8(0); 512]
  disk.read(0, edit intact)

  for bit in 0..=64 {
    var sector = copy intact
    if bit < 64 { sector[bit / 8] ^= u8(1) << (bit % 8) } else { sector[..8].fill(0) }
    disk.write(0, sector)
    expect overwrite.mount(disk, hard_disk) fails Error.damaged
  }

  disk.write(0, intact)
  var mounted = overwrite.mount(disk, hard_disk)
  expect mounted.read("a") == pattern(20_000, 1)
}

test "any other first 8 bytes are damage, on which nothing is written" (start: [u8; 8])
    with Bay = Enclosure { disk: MemoryDisk(256 << 10) } {
  var files = overwrite.format(Cable {}, hard_disk)
  var disk = sample_disk(each(Version.all)), sector = [u8(0); 512]
  disk.read(0, edit sector)

  // Another version's name is damage too.
  other = each("3WAYSFS1", "3WAYSFS2", "3WAYSFS3")
  wrong = each(copy start[..], copy other.bytes)
  if sector.starts_with(wrong) { return }
  sector[..8].copy_from(wrong)
  disk.write(0, sector)

  fail_at_first_write(edit disk)
  expect overwrite.mount(disk, hard_disk) fails Error.damaged
  Bay.disk = disk
  expect files.recover() fails Error.damaged
  expect files.names() fails :needs_recovery
}

test "a disk of zeros, or of some other byte, isn't formatted" {
  var disk = MemoryDisk(1 << 20)
  disk.write(0, List.filled(1 << 20, each(u8(0), u8('x'), u8(255))))
  expect overwrite.mount(disk, hard_disk) fails Error.not_formatted
}

test "a recovery that finds damage doesn't let calls carry on from what's in memory"
    with Bay = Enclosure { disk: MemoryDisk(256 << 10) } {
  var files = overwrite.format(Cable {}, hard_disk)
  files.create("a")
  Bay.write(0, [u8(0); 512])
  expect files.recover() fails Error.not_formatted
  expect files.create("b") fails Error.needs_recovery
}

// Sets one of the superblock's five numbers, and makes its checksum right again.
fn forge(edit disk: MemoryDisk, field: Int, number: u64) {
  var sector = [u8(0); 512]
  disk.read(0, edit sector)
  sector[8 + 8 * field..16 + 8 * field].copy_from(number.le_bytes())
  checksum = crc.crc64(0, sector[..504])
  sector[504..].copy_from(checksum.le_bytes())
  disk.write(0, sector)
}

test "a superblock whose generation can't be counted on from is damaged" {
  var disk = overwrite.format(MemoryDisk(256 << 10), hard_disk).into_disk()
  forge(edit disk, 3, 1 << 56)
  expect overwrite.mount(disk, hard_disk) fails Error.damaged
}

test "whatever numbers a superblock has, the mount is refused or the disk works" {
  field = each(0..5)
  powers = List.filled_by(64, bit => u64(1) << bit)
  for number in powers + powers.map(power => power - 1) {
    var disk = overwrite.format(MemoryDisk(128 << 10), hard_disk).into_disk()
    forge(edit disk, field, number)
    var files = overwrite.mount(disk, hard_disk) catch Error(:damaged) { continue }
    for _ in 0..3 { files.checkpoint() }
    expect files.names() == [] and files.free_space() <= 128 << 10
  }
}

test "damage to the file table is reported" {
  var disk = overwrite.mount(sample_disk(:third), hard_disk).into_disk()
  disk.write(1, [u8(0); 512])
  expect overwrite.mount(disk, hard_disk) fails Error.damaged
}

// Changes one bit of these bytes, wherever they are on the disk.
fn spoil(edit disk: MemoryDisk, bytes: [u8]) {
  var sector = [u8(0); 512]
  for number in 0..disk.sector_count() {
    disk.read(number, edit sector)
    at = sector.find_bytes(bytes) else continue
    sector[at] ^= 1
    disk.write(number, sector)
  }
}

test "damage to the last write that returned isn't taken for a crash, even if one came next" {
  var files = overwrite.format(MemoryDisk(256 << 10), hard_disk)
  files.create("a")
  files.replace("a", "due")
  var disk = files.into_disk()

  // This lets through an entry's 2 sectors and their flush, and the first sector of another.
  fail_after_mount(edit disk, 4)
  files = overwrite.mount(disk, hard_disk)
  expect files.replace("a", "paid in full")?.method == :journal
  if each(false, true) {
    expect files.replace("a", "refunded") fails DeviceError { .. }
  }

  disk = files.into_disk()
  disk.cut_power(_ => true)
  spoil(edit disk, "paid in full")
  expect overwrite.mount(disk, hard_disk) fails Error.damaged
}

// Where the journal of a 16 MiB disk starts.
const journal_bit = 171_520 * 8
const sector_bits = 512 * 8

// Returns none if the disk is refused as damaged, with nothing written.
fn mount_with_wrong_bit(take disk: Snapshot, bit: Int) -> FileSystem<Snapshot>? {
  flip(edit disk, journal_bit + bit)
  overwrite.mount(disk, hard_disk) catch Error(_) {
    expect overwrite.mount(Snapshot { ..disk, takes_writes: false }, hard_disk) fails Error.damaged
    return none
  }
}

test "no wrong bit in the entry that moved a file loses the payments that were patched into it" {
  var files = overwrite.format(MemoryDisk(16 << 20), hard_disk), expected = pattern(409_600, 1)
  for name in ["db", "log"] { files.create(name) }
  for block in expected.chunks(4096) {
    for name in ["db", "log"] { files.write(name, files.size(name), block) }
  }

  files.checkpoint()
  if each(false, true) { files.gather("db") } else { files.replace("db", expected) }
  for at in 0..expected.size by 4096 {
    expect files.write("db", at, "PAID")?.method == :patch
    expected[at..at + 4].copy_from("PAID")
  }

  disk = Snapshot(files.into_disk())
  var losing_bits = 0
  for bit in 0..sector_bits {
    var mounted = mount_with_wrong_bit(disk, bit) else continue
    if mounted.read("db") != expected { losing_bits += 1 }
  }

  expect losing_bits == 0
}

test "no wrong bit in an entry of three sectors loses its edit" {
  var files = with_db()
  written = files.report().traffic.sectors_written
  expect files.write("db", 500, pattern(40, 2))?.method == :journal
  expect files.report().traffic.sectors_written == written + 3

  disk = Snapshot(files.into_disk())
  var losing_bits = 0
  for bit in 0..3 * sector_bits {
    var mounted = mount_with_wrong_bit(disk, bit) else continue
    if mounted.read("db", 500, 40) != pattern(40, 2) { losing_bits += 1 }
  }

  expect losing_bits == 0
}

test "if the power is cut before that entry is flushed, the mount has all of the edit or none" {
  saved = each(0..8)
  var disk = with_db().into_disk(), expected = db_bytes()

  // This lets through the entry's 3 sectors, but not their flush.
  fail_after_mount(edit disk, 3)
  var files = overwrite.mount(disk, hard_disk)
  expect files.write("db", 500, pattern(40, 2)) fails DeviceError { .. }
  disk = files.into_disk()
  expect disk.unflushed_count() == 3
  disk.cut_power(index => ((saved >> index) & 1) == 1)

  if saved == 7 { expected[500..540].copy_from(pattern(40, 2)) }
  files = overwrite.mount(disk, hard_disk)
  expect files.read("db") == expected
}

test "no wrong bit in a retired entry, or in the unused sector after it, stops either mount" {
  var files = overwrite.format(MemoryDisk(16 << 20), hard_disk)
  files.create("a")
  for _ in 0..2 { files.checkpoint() }

  disk = Snapshot(files.into_disk())
  for bit in 0..2 * sector_bits {
    expect mount_with_wrong_bit(disk, bit) is some(mounted) and mounted.names() == ["a"]
    var spoiled = copy disk
    flip(edit spoiled, journal_bit + bit)
    expect overwrite.mount_read_only(spoiled, hard_disk).names() == ["a"]
  }
}

test "once an old disk is upgraded, no wrong bit in its old entries or its new one loses a file" {
  var disk = sample_disk(each(old_versions))
  var files = overwrite.mount(disk, hard_disk)
  files.remove("b")
  expected = files.read("a")
  upgraded = files.into_disk()

  // The journal starts at sector 5, which now has the entry that removes "b".
  for bit in 5 * sector_bits..15 * sector_bits {
    disk = upgraded
    flip(edit disk, bit)
    var mounted = overwrite.mount(disk, hard_disk) catch Error(reason) {
      expect reason == :damaged and bit < 6 * sector_bits
      continue
    }

    expect mounted.names() == ["a"] and mounted.read("a") == expected
  }
}

// All the bits at the start of each of the journal's sectors, and some of the others.
fn journal_bits(edit rng: random.Rng) -> List<Int> {
  layout = Layout(short_disk_sectors, short_journal)
  var bits = List<Int>()
  for sector in layout.journal_start()..layout.journal_start() + layout.journal_sectors {
    for bit in 0..256 { bits.push(sector * 4096 + bit) }
    for _ in 0..16 { bits.push(sector * 4096 + rng.below(4096)) }
  }

  bits
}

test "after any workload, a wrong bit in the journal is reported or loses nothing" (seed: u32) {
  var rng = random.new(seed)
  (spy, allowed) = used_disk(edit rng)
  for bit in journal_bits(edit rng) {
    var disk = copy spy.disk
    flip(edit disk, bit)
    var system = overwrite.mount(disk, hard_disk) catch Error(_) {
      fail_at_first_write(edit disk)
      expect overwrite.mount(disk, hard_disk) fails Error.damaged
      continue
    }

    expect allowed.has(contents(edit system))
  }
}

test "after any workload, a wrong bit in a retired journal sector makes no difference" (seed: u32) {
  var rng = random.new(seed)
  spy = used_disk(edit rng).0
  var intact = overwrite.mount(spy.disk, hard_disk)
  expected = (contents(edit intact), intact.report())
  for bit in journal_bits(edit rng) {
    if spy.since_checkpoint.has(bit / 4096) { continue }
    var disk = copy spy.disk
    flip(edit disk, bit)
    var system = overwrite.mount(disk, hard_disk)
    expect (contents(edit system), system.report()) == expected
  }
}

test "an unreadable sector fails only the calls that need it, and can be overwritten" {
  var files = overwrite.format(Scratched { disk: MemoryDisk(256 << 10) }, hard_disk)
  files.create("a")
  files.replace("a", concat(["bad", pattern(30_000, 1)]))
  expect files.read("a") fails DeviceError { reason: "scratch" }
  expect files.write("a", 500, pattern(100, 2)) fails DeviceError { reason: "scratch" }
  expect files.read("a", 512, 100) == pattern(30_000, 1)[509..609]

  files.write("a", 0, pattern(512, 3))
  files.recover()
  expect files.read("a") == concat([pattern(512, 3), pattern(30_000, 1)[509..]])
}

test "one unreadable sector of an empty journal fails both kinds of mount" {
  // These are the journal's first sector and its last.
  disk = Snapshot { ..Snapshot(with_db().into_disk()), unreadable_sector: each(335, 846) }
  expect overwrite.mount(disk, hard_disk) fails DeviceError { reason: "unreadable sector" }
  expect overwrite.mount_read_only(disk, hard_disk) fails DeviceError {
    reason: "unreadable sector",
  }
}
