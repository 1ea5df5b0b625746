// The file system's only way to its disk, so that every transfer is measured.
import ./cost { Meter }
import ./device { Device, DeviceError, sector_of, sector_size }
import ./errors { Error }

pub type Drive<D: Device> {
  // Other modules can't change it, so no transfer escapes the meter or the claims about `writes`.
  pub readonly device: D,
  pub readonly meter: Meter,

  // After a write or a flush has failed, nobody knows what the disk holds. Carrying on could reuse
  // blocks that a change which did reach the disk refers to.
  pub readonly has_failed: Bool = false,

  // Each write that the disk was asked for, even if it then failed, and whether any came after the
  // last flush. A disk can fail at any step, so a claim that covers failures covers crashes too.
  pub readonly writes: ProofOnly<List<Transfer>> = proof_only([]),
  has_unflushed: ProofOnly<Bool> = proof_only(false),

  // There's one only while the last transfer was a `read_within_sector`.
  bookmark: Bookmark? = none,
}
  // What was read before a write is never used after it.
  claim every method { @writes == old @writes or @bookmark is none }

// Where in a sector a read stopped, and all that the sector holds.
data Bookmark { sector: Int, byte: Int, contents: [u8; sector_size] }

pub spec data Transfer { first: Int, bytes: List<u8> }

// What the last of these writes to the sector put there.
pub spec fn latest(writes: [Transfer], sector: Int) -> List<u8>? {
  last = writes.last() else return none
  if last.first <= sector < last.first + last.bytes.size / sector_size {
    sector_of(last.bytes, sector - last.first)
  } else {
    latest(writes[..writes.size - 1], sector)
  }
}

// Whether it's working, and a crash now would lose nothing that was written.
pub spec fn Drive.is_settled(self) -> Bool { not @has_failed and not @has_unflushed }

pub fn Drive.new(take device: D) -> Drive<D> { Drive { device, meter: Meter() } }

pub fn Drive.into_device(take self) -> D { take @device }

pub fn Drive.read(edit self, sector: Int, edit into: [u8]) fails DeviceError | Error {
  require into.size % sector_size == 0

  @check_working()
  if into.is_empty() { return }
  @bookmark = none
  @meter.read(sector, into.size / sector_size)
  @device.read(sector, edit into)
}

// Reads some of one sector, from its byte `start`. If that carries on from the last transfer, the
// head has just passed the sector, so it comes from memory in place of a seek back.
pub fn Drive.read_within_sector(edit self, sector: Int, start: Size, edit into: [u8])
    fails DeviceError | Error {
  require start + into.size <= sector_size

  @check_working()
  end = start + into.size
  if edit @bookmark is some(mark) and mark.sector == sector and mark.byte == start {
    into.copy_from(mark.contents[start..end])
    mark.byte = end
    return
  }

  var contents = [u8(0); sector_size]
  @read(sector, edit contents)
  into.copy_from(contents[start..end])
  @bookmark = Bookmark { sector, byte: end, contents }
}

pub fn Drive.write(edit self, sector: Int, bytes: [u8]) fails DeviceError | Error {
  require bytes.size % sector_size == 0
  claim every other: Int {
    latest(@writes, other)
      == if not old @has_failed and sector <= other < sector + bytes.size / sector_size {
        sector_of(bytes, other - sector)
      } else {
        latest(old @writes, other)
      }
  }

  @check_working()
  @writes = proof_only(@writes + [Transfer { first: sector, bytes }])
  @has_unflushed = proof_only(true)
  @bookmark = none
  if bytes.is_empty() { return }
  @meter.write(sector, bytes.size / sector_size)
  @has_failed = true
  @device.write(sector, bytes)
  @has_failed = false
}

pub fn Drive.flush(edit self) fails DeviceError | Error {
  @check_working()
  @meter.flush()
  @has_failed = true
  @device.flush()
  @has_unflushed = proof_only(false)
  @has_failed = false
}

// Overwrites one sector by itself, so that a crash leaves all that came before, and the sector
// either as it was or as it should be.
pub fn Drive.switch(edit self, sector: Int, bytes: [u8]) fails DeviceError | Error {
  require bytes.size == sector_size
  proved require @is_settled()

  @write(sector, bytes)
  @flush()
}

pub fn Drive.check_working(self) fails Error {
  if @has_failed { fail :needs_recovery }
}

pub fn Drive.stop(edit self) { @has_failed = true }

// Starts again after a failure. It flushes, so that whatever is read afterward can't still be lost.
pub fn Drive.restart(edit self) fails DeviceError | Error {
  @has_failed = false
  @flush()
}
