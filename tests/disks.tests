// Disks that several tests use.
import overwrite {
  Device, DeviceError, Error, FileSystem, MemoryDisk, Traffic, hard_disk, sector_size,
}
import random
import ../src/layout { Version }

// version_1.tests and version_2.tests say what's on these.
const version_1_image: [u8] = embed "version_1.disk"
const version_2_image: [u8] = embed "version_2.disk"
const version_2_retired_image: [u8] = embed "version_2_retired.disk"

pub const old_versions: List<Version> = [:first, :second]

// A small disk in that version of the format, whose journal has the entry that created "a".
pub fn sample_disk(version: Version) -> MemoryDisk {
  match version {
    :first => disk_holding(version_1_image)
    :second => disk_holding(version_2_image)
    :third => {
      var files = overwrite.format(MemoryDisk(256 << 10), hard_disk)
      files.create("a")
      files.into_disk()
    }
  }
}

pub fn version_2_disk_with_retired_entry() -> MemoryDisk {
  disk_holding(version_2_retired_image, size: 128 << 10)
}

// Any sectors after the image are blank.
fn disk_holding(image: [u8], size: Size? = none) -> MemoryDisk {
  var disk = MemoryDisk(size else image.size)
  disk.write(0, image)
  disk.flush()
  disk
}

pub fn bytes_of(take disk: MemoryDisk) -> List<u8> {
  var bytes = List.filled(disk.sector_count() * sector_size, u8(0))
  disk.read(0, edit bytes) catch _ { panic("a MemoryDisk can always be read") }
  bytes
}

// The bits are numbered from the start of the disk.
pub fn flip<D: Device>(edit disk: D, bit: Int) {
  var sector = [u8(0); sector_size]
  disk.read(bit / 8 / sector_size, edit sector)
  sector[bit / 8 % sector_size] ^= u8(1) << (bit % 8)
  disk.write(bit / 8 / sector_size, sector)
}

// A disk that's quick to copy, however large, since each copy holds only what was written to it.
pub data Snapshot {
  image: Frozen<List<u8>>,
  written: Map<Int, List<u8>> = Map(),
  takes_writes: Bool = true,
  unwritable_sector: Int? = none,
  unreadable_sector: Int? = none,
}

pub fn Snapshot.new(take disk: MemoryDisk) -> Snapshot {
  Snapshot { image: Frozen.of(bytes_of(disk)) }
}

pub Snapshot is Device {
  fn sector_count(self) -> Size { @image.size / sector_size }

  fn read(edit self, sector: Size, edit into: [u8]) fails DeviceError {
    if @unreadable_sector is some(bad) and sector <= bad < sector + into.size / sector_size {
      fail DeviceError { reason: "unreadable sector" }
    }

    into.copy_from(@image[sector * sector_size..][..into.size])
    for number, bytes in @written {
      at = (number - sector) * sector_size
      if 0 <= at < into.size { into[at..at + sector_size].copy_from(bytes) }
    }
  }

  fn write(edit self, sector: Size, bytes: [u8]) fails DeviceError {
    if not @takes_writes { fail DeviceError { reason: "no writes" } }
    if @unwritable_sector is some(bad) and sector <= bad < sector + bytes.size / sector_size {
      fail DeviceError { reason: "bad sector" }
    }

    for index, one in bytes.chunks(sector_size) { @written[sector + index] = one }
  }

  fn flush(edit self) fails DeviceError {}
}

// Counts what really reaches the disk, with none of the file system's code.
pub data Spy {
  disk: MemoryDisk,
  seen: Traffic = Traffic {},
  head: Int = -1,
  since_checkpoint: Set<Int> = Set(),  // The sectors that have been written.
}

fn Spy.pass_over(edit self, sector: Int, size: Int) {
  if sector != @head { @seen.seeks += 1 }
  @head = sector + size / 512
}

pub Spy is Device {
  fn sector_count(self) -> Size { @disk.sector_count() }

  fn read(edit self, sector: Size, edit into: [u8]) fails DeviceError {
    @pass_over(sector, into.size)
    @seen.sectors_read += into.size / 512
    @disk.read(sector, edit into)
  }

  fn write(edit self, sector: Size, bytes: [u8]) fails DeviceError {
    @pass_over(sector, bytes.size)
    @seen.sectors_written += bytes.size / 512
    for index in 0..bytes.size / 512 { @since_checkpoint.add(sector + index) }
    @disk.write(sector, bytes)
  }

  fn flush(edit self) fails DeviceError {
    @seen.flushes += 1
    @disk.flush()
    if @since_checkpoint.has(0) { @since_checkpoint.clear() }
  }
}

// Any call fails now and then, and the next may work. A write that fails has saved some of its
// sectors, or all of them.
pub data Flaky { disk: MemoryDisk, rng: random.Rng }

fn Flaky.fails_now(edit self) -> Bool { @rng.below(40) == 0 }

pub Flaky is Device {
  fn sector_count(self) -> Size { @disk.sector_count() }

  fn read(edit self, sector: Size, edit into: [u8]) fails DeviceError {
    if not @fails_now() { return @disk.read(sector, edit into) }
    into.fill(0xee)
    fail DeviceError { reason: "read" }
  }

  fn write(edit self, sector: Size, bytes: [u8]) fails DeviceError {
    if not @fails_now() { return @disk.write(sector, bytes) }
    for index in 0..bytes.size / 512 {
      if @rng.below(3) > 0 {
        @disk.write(sector + index, bytes[index * 512..(index + 1) * 512])
      }
    }

    fail DeviceError { reason: "write" }
  }

  fn flush(edit self) fails DeviceError {
    if @fails_now() { fail DeviceError { reason: "flush" } }
    @disk.flush()
  }
}

pub fn until_it_works<T: Owned>(work: fn() -> T fails Error | DeviceError) -> T {
  for _ in 0..1000 {
    return work() catch DeviceError(_) { continue }
  }

  panic("it never worked")
}

// Mounts the disk behind a Flaky one.
pub fn mount_flaky(disk: MemoryDisk, edit rng: random.Rng) -> FileSystem<Flaky> {
  until_it_works(
    () => overwrite.mount(Flaky { disk, rng: random.new(rng.below(1 << 32)) }, hard_disk)
  )
}

// A sector that starts with "bad" can't be read.
pub data Scratched { disk: MemoryDisk }

pub Scratched is Device {
  fn sector_count(self) -> Size { @disk.sector_count() }

  fn read(edit self, sector: Size, edit into: [u8]) fails DeviceError {
    @disk.read(sector, edit into)
    if into.chunks(512).any(bytes => bytes.starts_with("bad")) {
      fail DeviceError { reason: "scratch" }
    }
  }

  fn write(edit self, sector: Size, bytes: [u8]) fails DeviceError { @disk.write(sector, bytes) }

  fn flush(edit self) fails DeviceError { @disk.flush() }
}

// Holds a disk that a test, or a second mount, can reach while a file system is using it.
pub shared type Enclosure { pub disk: MemoryDisk }

fn Enclosure.sector_count(self) -> Size { @disk.sector_count() }

fn Enclosure.read(edit self, sector: Size, edit into: [u8]) fails DeviceError {
  @disk.read(sector, edit into)
}

fn Enclosure.write(edit self, sector: Size, bytes: [u8]) fails DeviceError {
  @disk.write(sector, bytes)
}

fn Enclosure.flush(edit self) fails DeviceError { @disk.flush() }

pub shared port Bay = Enclosure { sector_count, read, write, flush }

// Each of these reaches the one disk that's in the bay.
pub data Cable {}

pub Cable is Device {
  fn sector_count(self) -> Size { Bay.sector_count() }

  fn read(edit self, sector: Size, edit into: [u8]) fails DeviceError {
    Bay.read(sector, edit into)
  }

  fn write(edit self, sector: Size, bytes: [u8]) fails DeviceError { Bay.write(sector, bytes) }

  fn flush(edit self) fails DeviceError { Bay.flush() }
}
