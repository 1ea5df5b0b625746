// What the file system needs from a disk.

pub const sector_size = 512

pub data DeviceError { reason: Text }

DeviceError is Shown {
  fn text(self) -> Text { "the disk failed: {@reason}" }
}

// A disk of 512-byte sectors. Each transfer is a whole number of sectors, and lies within the disk.
//
// A crash has to leave each sector with either what it held at the last flush or something that was
// written to it since, and never a mixture. Nothing is assumed about the order in which sectors are
// saved between two flushes.
//
// A flush that succeeds has to save all that a read would return, even after a flush that failed.
// A second sync of an operating system's file may not, so such a Device has to write it again.
//
// Nothing here locks the disk. If several Devices reach the same one, their caller has to see that
// it has only one ordinary mount at a time.
pub trait Device: Owned {
  sector_count(self) -> Size

  read(edit self, sector: Size, edit into: [u8]) fails DeviceError
    require into.size % sector_size == 0

  write(edit self, sector: Size, bytes: [u8]) fails DeviceError
    require bytes.size % sector_size == 0

  flush(edit self) fails DeviceError
}

// One sector out of several.
pub spec fn sector_of(sectors: [u8], index: Int) -> List<u8> {
  require 0 <= index < sectors.size / sector_size

  sectors[index * sector_size..index * sector_size + sector_size]
}
