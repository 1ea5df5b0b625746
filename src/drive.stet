// The file system's only way to its disk, so that every transfer is measured.
import ./cost { Meter }
import ./device { Device, DeviceError, sector_size }
import ./errors { Error }

pub type Drive<D: Device> {
  pub device: D,
  pub readonly meter: Meter,

  // After a write or a flush has failed, nobody knows what the disk holds. Carrying on could reuse
  // blocks that a change which did reach the disk refers to.
  pub readonly has_failed: Bool = false,
}

pub fn Drive.new(take device: D) -> Drive<D> { Drive { device, meter: Meter() } }

pub fn Drive.read(edit self, sector: Int, edit into: [u8]) fails DeviceError | Error {
  require into.size % sector_size == 0

  @check_working()
  if into.is_empty() { return }
  @meter.read(sector, into.size / sector_size)
  @device.read(sector, edit into)
}

pub fn Drive.write(edit self, sector: Int, bytes: [u8]) fails DeviceError | Error {
  require bytes.size % sector_size == 0

  @check_working()
  if bytes.is_empty() { return }
  @meter.write(sector, bytes.size / sector_size)
  @has_failed = true
  @device.write(sector, bytes)
  @has_failed = false
}

pub fn Drive.flush(edit self) fails DeviceError | Error {
  @check_working()
  @meter.flush()
  @has_failed = true
  @device.flush()
  @has_failed = false
}

pub fn Drive.check_working(self) fails Error {
  if @has_failed { fail :needs_recovery }
}

pub fn Drive.stop(edit self) { @has_failed = true }

// Starts again after a failure. It flushes, so that whatever is read afterward can't still be lost.
pub fn Drive.restart(edit self) fails DeviceError | Error {
  @has_failed = false
  @flush()
}
