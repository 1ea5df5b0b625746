// A simulated disk, which can be made to fail and to lose power.
import ./device { Device, DeviceError, sector_size }

pub type MemoryDisk {
  bytes: List<u8>,

  // Each sector write since the last flush, oldest first, and the bytes that it replaced.
  unflushed: List<Size> = [],
  replaced: List<u8> = [],

  steps_left: Size? = none,
}

// Makes a disk of zeros, whose size in bytes is rounded down to whole sectors.
pub fn MemoryDisk.new(size: Size) -> MemoryDisk {
  MemoryDisk { bytes: List.filled(size - size % sector_size, u8(0)) }
}

// Lets this many more steps succeed, and fails the rest. A step is a flush or the write of one
// sector, so a long write can fail partway through.
pub fn MemoryDisk.fail_after(edit self, steps: Size) { @steps_left = steps }

// The number of sector writes that a power cut could lose.
pub fn MemoryDisk.unflushed_count(self) -> Size { @unflushed.size }

// Makes the disk work again and loses nothing, as when a program is killed but its machine stays
// up.
pub fn MemoryDisk.repair(edit self) { @steps_left = none }

// Cuts the power and restores it. The unflushed sector writes are numbered from 0, oldest first,
// and `survives` says which of them had been saved.
pub fn MemoryDisk.cut_power(edit self, survives: fn(Int) -> Bool) {
  var settled = Set<Int>()
  for index, sector in reverse @unflushed {
    if settled.has(sector) { continue }
    if survives(index) {
      settled.add(sector)
    } else {
      before = @replaced[index * sector_size..(index + 1) * sector_size]
      @bytes[sector * sector_size..(sector + 1) * sector_size].copy_from(before)
    }
  }

  @unflushed.clear()
  @replaced.clear()
  @repair()
}

// Returns how many of these steps can be taken before the disk fails.
fn MemoryDisk.take_steps(edit self, wanted: Size) -> Size {
  left = @steps_left else return wanted
  taken = min(wanted, left)
  @steps_left = left - taken
  taken
}

pub MemoryDisk is Device {
  fn sector_count(self) -> Size { @bytes.size / sector_size }

  fn read(edit self, sector: Size, edit into: [u8]) fails DeviceError {
    start = sector * sector_size
    into.copy_from(@bytes[start..start + into.size])
  }

  fn write(edit self, sector: Size, bytes: [u8]) fails DeviceError {
    // This isn't a DeviceError, or a test would take such a bug for a crash, and carry on.
    if sector + bytes.size / sector_size > @sector_count() {
      panic("a write has to lie within the disk")
    }

    count = @take_steps(bytes.size / sector_size)
    start = sector * sector_size
    size = count * sector_size
    for index in 0..count { @unflushed.push(sector + index) }
    @replaced.extend(@bytes[start..start + size])
    @bytes[start..start + size].copy_from(bytes[..size])
    if size < bytes.size { fail DeviceError { reason: "simulated failure" } }
  }

  fn flush(edit self) fails DeviceError {
    if @take_steps(1) == 0 { fail DeviceError { reason: "simulated failure" } }
    @unflushed.clear()
    @replaced.clear()
  }
}
