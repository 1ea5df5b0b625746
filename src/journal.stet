// The log of what has changed since the last checkpoint.
//
// An entry is a checksum, a generation, a size and a body, and starts on a sector of its own. The
// first byte of every sector says whether an entry starts there. So a file's bytes that an old
// entry left behind are never taken for an entry, even if that file is the image of another disk.
import crc
import ./device { Device, DeviceError, sector_size }
import ./drive { Drive }
import ./errors { Error }
import ./layout { Layout }

const starts_entry: u8 = 1
const continues_entry: u8 = 0
const sector_room = sector_size - 1
const header_size = 24

pub type Journal {
  start: Int,
  pub readonly capacity: Int,  // This and `used` count sectors.
  pub readonly used: Int = 0,
  pub readonly generation: Int,
  buffer: List<u8> = [],
}

// Returns a journal with no entries. Those of earlier generations no longer count.
pub fn Journal.new(layout: Layout, generation: Int) -> Journal {
  Journal { start: layout.journal_start(), capacity: layout.journal_sectors, generation }
}

pub fn sectors_for(body_size: Int) -> Int { (header_size + body_size).ceil_div(sector_room) }

pub fn Journal.has_room(self, body_size: Int) -> Bool {
  sectors_for(body_size) <= @capacity - @used
}

pub fn Journal.next_sector(self) -> Int { @start + @used }

// Adds an entry, which is safe on the disk once this returns.
pub fn Journal.append<D: Device>(edit self, edit drive: Drive<D>, body: [u8]) {
  require @has_room(body.size)

  first_size = min(body.size, sector_room - header_size)
  @buffer.clear()
  @buffer.push(starts_entry)
  @buffer.put_le64(checksum(@generation, body))
  @buffer.put_le64(u64(@generation))
  @buffer.put_le64(u64(body.size))
  @buffer.extend(body[..first_size])
  for piece in body[first_size..].chunks(sector_room) {
    @buffer.push(continues_entry)
    @buffer.extend(piece)
  }

  @buffer.grow_to(@buffer.size.round_up(sector_size), 0)
  drive.write(@next_sector(), @buffer)
  drive.flush()
  @used += sectors_for(body.size)
}

// Returns the bodies of this generation's entries, oldest first. One that a crash tore is left out.
pub fn Journal.read_entries<D: Device>(self, edit drive: Drive<D>) -> List<List<u8>> {
  var area = List.filled(@capacity * sector_size, u8(0)), bodies = List<List<u8>>(), at = 0
  drive.read(@start, edit area)
  while entry_at(area[at * sector_size..], @generation) is some(body) {
    decreases @capacity - at

    at += sectors_for(body.size)
    bodies.push(body)
  }

  // Each entry is flushed before the next is begun, so a crash can only tear the last. Stopping
  // quietly at a bad one in the middle would lose the writes after it.
  for later in at + 1..@capacity {
    if entry_at(area[later * sector_size..], @generation) is not none { fail Error.damaged }
  }

  bodies
}

fn entry_at(area: [u8], generation: Int) -> List<u8>? {
  if area.first() != starts_entry or area.load_le64(9) != u64(generation) { return none }
  size = try Size.of(area.load_le64(17))
  sectors = try area.slice(0, sectors_for(size) * sector_size)
  var body = copy sectors[1 + header_size..sector_size]
  for sector in sectors[sector_size..].chunks(sector_size) { body.extend(sector[1..]) }
  body.truncate(size)
  if area.load_le64(1) == checksum(generation, body) { body } else { none }
}

fn checksum(generation: Int, body: [u8]) -> u64 { crc.crc64(u64(generation), body) }
