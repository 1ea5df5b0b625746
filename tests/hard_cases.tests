// Cases that random workloads are too small or too tidy to reach.
import crc
import overwrite { Device, DeviceError, Error, MemoryDisk, Options, block_size, hard_disk }
import ../src/samples { pattern }
import ./disks { Scratched }
import ./setups { Simulated, fail_after_mount, steps_of }

test "a long write with a long gap, at an odd place" {
  var files = overwrite.format(MemoryDisk(4 << 20), hard_disk)
  files.create("a")
  files.replace("a", pattern(777, 1))
  files.write("a", 400_001, pattern(1_000_003, 2))
  var mounted = overwrite.mount(files.into_disk(), hard_disk)
  expect mounted.read("a")
    == concat([pattern(777, 1), List.filled(400_001 - 777, u8(0)), pattern(1_000_003, 2)])
}

test "a redirect into so many scraps that its entry doesn't fit the journal is still atomic" {
  options = Options { max_files: 700, journal_size: 512 }
  var files = overwrite.format(MemoryDisk(3 << 20), hard_disk, options)
  count = files.free_space() / block_size
  for number in 0..count {
    files.create("{number}")
    files.resize("{number}", 1)
  }

  for number in 0..count by 2 { files.remove("{number}") }
  files.create("long")
  bytes = pattern(files.free_space(), 1)
  expect bytes.size > 300 * block_size
  disk = files.into_disk()

  // This works back from the write's last step, which is the flush of the superblock.
  var rehearsal = overwrite.mount(disk, hard_disk)
  rehearsal.replace("long", bytes)
  steps = steps_of(rehearsal)
  for missing in 0..5 {
    var failing = copy disk
    failing.fail_after(steps - missing)
    var system = overwrite.mount(failing, hard_disk)
    _ = system.replace("long", bytes) catch DeviceError(_) { expect missing > 0 }
    var crashed = system.into_disk()
    crashed.cut_power(_ => true)
    var mounted = overwrite.mount(crashed, hard_disk)
    expect mounted.read("long") == if missing <= 1 { bytes } else { [] }
  }
}

test "a patch that fails isn't remembered" {
  var files = overwrite.format(Scratched { disk: MemoryDisk(256 << 10) }, hard_disk)
  files.create("a")
  files.replace("a", concat(["bad", pattern(30_000, 1)]))
  expect files.write("a", 100, "edit") fails DeviceError { reason: "scratch" }
  expect files.write("a", 0, pattern(512, 2))?.estimates.patch?.later == 0s
}

// It has one file, of whole blocks, and a journal of 8 sectors.
fn nearly_full(free_blocks: Int) -> Simulated {
  var files = overwrite.format(MemoryDisk(256 << 10), hard_disk, Options { journal_size: 4096 })
  files.create("a")
  files.replace("a", pattern(files.free_space() - free_blocks * block_size, 1))
  files
}

test "a write whose entry just fills the journal is made, and one byte more is refused" {
  var files = nearly_full(0)
  expect files.write("a", 512, pattern(7 * 512 + 1, 2)) fails Error.full
  expect files.write("a", 512, pattern(7 * 512, 2))?.method == :journal
  var mounted = overwrite.mount(files.into_disk(), hard_disk)
  expect mounted.read("a", 512, 7 * 512) == pattern(7 * 512, 2)
}

test "a redirect can take the last free blocks, wherever in the file it starts" {
  var files = nearly_full(2)
  offset = each(0, block_size, 5 * block_size, files.size("a"))
  expect files.write("a", offset, pattern(2 * block_size + 1, 2)) fails Error.full
  expect files.write("a", offset, pattern(2 * block_size, 2))?.method == :redirect
  var mounted = overwrite.mount(files.into_disk(), hard_disk)
  expect mounted.read("a", offset, 2 * block_size) == pattern(2 * block_size, 2)
}

test "a journaled write can take the last free block" {
  var files = nearly_full(1)
  chosen = try files.write("a", files.size("a") - 1, "xy")
  expect chosen.method == :journal and chosen.estimates.redirect is none
  expect files.free_space() == 0
}

// A database's page, with a record at each end. Each record ends with its own CRC-64, so swapping
// it for another leaves the CRC-64 of the whole page as it was.
fn page_of_records(version: Int) -> List<u8> {
  var record = pattern(32, version)
  record.put_le64(crc.crc64(0, record))
  concat([record, List.filled(1024 - 2 * record.size, u8(0)), record])
}

test "a torn write isn't taken for whole because the file's records have their own checksums" {
  saved = each(0..8)
  var files = nearly_full(0)
  for version in 1..=2 {
    files.checkpoint()
    files.write("a", 0, page_of_records(version))
  }

  files.checkpoint()
  var disk = files.into_disk()

  // This lets through the entry's 3 sectors, but not their flush.
  fail_after_mount(edit disk, 3)
  var failing = overwrite.mount(disk, hard_disk)
  expect failing.write("a", 0, page_of_records(3)) fails DeviceError { .. }
  var crashed = failing.into_disk()
  expect crashed.unflushed_count() == 3
  crashed.cut_power(index => ((saved >> index) & 1) == 1)
  var mounted = overwrite.mount(crashed, hard_disk)
  expect mounted.read("a", 0, 1024) == page_of_records(if saved == 7 { 3 } else { 2 })
}

// It's as large as a disk can say it is, and keeps nothing.
type Bottomless {}

Bottomless is Device {
  fn sector_count(self) -> Size { 1 << 56 }

  fn read(edit self, _sector: Size, edit into: [u8]) fails DeviceError { into.fill(0) }

  fn write(edit self, _sector: Size, _bytes: [u8]) fails DeviceError {}

  fn flush(edit self) fails DeviceError {}
}

test "the largest disk can be formatted, and used for nearly as many bytes as a Size can count" {
  var files = overwrite.format(Bottomless {}, hard_disk)
  files.create("a")
  files.write("a", 5000, "end")
  expect files.free_space() > (1 << 56) / 100 * 98
}
