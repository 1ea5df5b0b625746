// Cases that random workloads are too small or too tidy to reach.
import overwrite { Device, DeviceError, MemoryDisk, Options, block_size, hard_disk }
import ../src/model { pattern }

test "a long write with a long gap, at an odd place" {
  var files = overwrite.format(MemoryDisk(4 << 20), hard_disk)
  files.create("a")
  files.replace("a", pattern(777, 1))
  files.write("a", 400_001, pattern(1_000_003, 2))
  var mounted = overwrite.mount(files.into_disk(), hard_disk)
  expect mounted.read("a")
    == concat([pattern(777, 1), List.filled(400_001 - 777, u8(0)), pattern(1_000_003, 2)])
}

test "a redirect into so many scraps that its entry doesn't fit the journal is still atomic" {
  options = Options { max_files: 700, journal_size: 512 }
  var files = overwrite.format(MemoryDisk(3 << 20), hard_disk, options)
  count = files.free_space() / block_size
  for number in 0..count {
    files.create("{number}")
    files.resize("{number}", 1)
  }

  for number in 0..count by 2 { files.remove("{number}") }
  files.create("long")
  bytes = pattern(files.free_space(), 1)
  expect bytes.size > 300 * block_size
  disk = files.into_disk()

  // This works back from the write's last step, which is the flush of the superblock.
  var rehearsal = overwrite.mount(disk, hard_disk)
  rehearsal.replace("long", bytes)
  steps = rehearsal.report().traffic.sectors_written + rehearsal.report().traffic.flushes
  for missing in 0..5 {
    var failing = copy disk
    failing.fail_after(steps - missing)
    var system = overwrite.mount(failing, hard_disk)
    _ = system.replace("long", bytes) catch DeviceError(_) { expect missing > 0 }
    var crashed = system.into_disk()
    crashed.cut_power(_ => true)
    var mounted = overwrite.mount(crashed, hard_disk)
    expect mounted.read("long") == if missing <= 1 { bytes } else { [] }
  }
}

// A sector that starts with "bad" can't be read.
type Scratched { disk: MemoryDisk }

Scratched is Device {
  fn sector_count(self) -> Size { @disk.sector_count() }

  fn read(edit self, sector: Size, edit into: [u8]) fails DeviceError {
    @disk.read(sector, edit into)
    if into.chunks(512).any(bytes => bytes.starts_with("bad")) {
      fail DeviceError { reason: "scratch" }
    }
  }

  fn write(edit self, sector: Size, bytes: [u8]) fails DeviceError { @disk.write(sector, bytes) }

  fn flush(edit self) fails DeviceError { @disk.flush() }
}

test "an unreadable sector fails only the calls that need it, and can be overwritten" {
  var files = overwrite.format(Scratched { disk: MemoryDisk(256 << 10) }, hard_disk)
  files.create("a")
  files.replace("a", concat(["bad", pattern(30_000, 1)]))
  expect files.read("a") fails DeviceError { reason: "scratch" }
  expect files.write("a", 500, pattern(100, 2)) fails DeviceError { reason: "scratch" }
  expect files.read("a", 512, 100) == pattern(30_000, 1)[509..609]

  files.write("a", 0, pattern(512, 3))
  files.recover()
  expect files.read("a") == concat([pattern(512, 3), pattern(30_000, 1)[509..]])
}
