// The log of what has changed since the last checkpoint.
//
// An entry is a checksum, a size and a body, and starts on a sector of its own. Every sector begins
// with a stamp, which is a byte that says whether an entry starts there, and then the generation. A
// generation writes each sector once at most, so an entry is whole if all its sectors are stamped.
// The checksum is only there to find damage. It can't be trusted to find a tear, since a file's
// bytes can keep a CRC from changing, as records that end with their own do.
//
// A file's bytes never lie where a stamp does. So those that an old entry left behind are never
// taken for an entry, even if that file is the image of another disk.
import crc
import ./device { Device, DeviceError, sector_size }
import ./drive { Drive }
import ./errors { Error }
import ./layout { Layout }

// Version 1's sectors begin with 0 or 1, and so never look stamped.
const starts_entry: u8 = 2
const continues_entry: u8 = 3
const stamp_size = 9
const sector_room = sector_size - stamp_size
const header_size = 16

pub type Journal {
  start: Int,
  pub readonly capacity: Int,  // This and `used` count sectors.
  pub readonly used: Int = 0,
  pub readonly generation: Int,
  buffer: List<u8> = [],

  // The entries that have been appended in this generation.
  pub readonly bodies: ProofOnly<List<List<u8>>> = proof_only([]),
}

// Returns a journal with no entries. Those of earlier generations no longer count.
pub fn Journal.new(layout: Layout, generation: Int) -> Journal {
  Journal { start: layout.journal_start(), capacity: layout.journal_sectors, generation }
}

pub fn sectors_for(body_size: Int) -> Int { (header_size + body_size).ceil_div(sector_room) }

// Whether this many sectors have room for an entry.
pub spec fn could_hold(sectors: Int, body_size: Int) -> Bool {
  header_size + body_size <= sectors * sector_room
}

pub fn Journal.has_room(self, body_size: Int) -> Bool {
  claim result == could_hold(@capacity - @used, body_size)

  sectors_for(body_size) <= @capacity - @used
}

pub fn Journal.next_sector(self) -> Int { @start + @used }

// Adds an entry, which is safe on the disk once this returns.
pub fn Journal.append<D: Device>(edit self, edit drive: Drive<D>, body: [u8]) {
  require @has_room(body.size)
  claim if succeeds { @bodies == old @bodies + [body] } else { drive.has_failed }

  frame(edit @buffer, @generation, body)
  drive.write(@next_sector(), @buffer)
  drive.flush()
  @used += sectors_for(body.size)
  @bodies = proof_only(@bodies + [body])
}

// Returns the bodies of this generation's entries, oldest first. One that a crash tore is left out.
pub fn Journal.read_entries<D: Device>(self, edit drive: Drive<D>) -> List<List<u8>> {
  var area = List.filled(@capacity * sector_size, u8(0)), bodies = List<List<u8>>(), at = 0
  drive.read(@start, edit area)
  while entry_at(area[at * sector_size..], @generation) is some(body) {
    decreases @capacity - at

    at += sectors_for(body.size)
    bodies.push(body)
  }

  // Each entry is flushed before the next is begun, so a crash can only tear the last. Stopping
  // quietly at a bad one in the middle would lose the writes after it.
  for later in at + 1..@capacity {
    if entry_at(area[later * sector_size..], @generation) is not none { fail Error.damaged }
  }

  bodies
}

// Replaces `out` with the sectors of an entry.
fn frame(edit out: List<u8>, generation: Int, body: [u8]) {
  out.clear()
  for index in 0..sectors_for(body.size) {
    out.push(if index == 0 { starts_entry } else { continues_entry })
    out.put_le64(u64(generation))
    if index == 0 {
      out.put_le64(checksum(generation, body))
      out.put_le64(u64(body.size))
    }

    out.extend(body[body_before(index, body.size)..body_before(index + 1, body.size)])
  }

  out.grow_to(out.size.round_up(sector_size), 0)
}

fn entry_at(area: [u8], generation: Int) -> List<u8>? {
  if not is_stamped(area, 0, generation) { return none }
  size = try Size.of(area.load_le64(stamp_size + 8))
  var body = List<u8>()
  for index in 0..sectors_for(size) {
    if not is_stamped(area, index, generation) { return none }
    start = index * sector_size + stamp_size + (if index == 0 { header_size } else { 0 })
    body.extend(area[start..start + body_before(index + 1, size) - body.size])
  }

  if area.load_le64(stamp_size) == checksum(generation, body) { body } else { none }
}

// Whether this generation wrote the sector, for an entry that starts where `area` does.
fn is_stamped(area: [u8], index: Int, generation: Int) -> Bool {
  at = index * sector_size
  at + sector_size <= area.size
    and area[at] == (if index == 0 { starts_entry } else { continues_entry })
    and area.load_le64(at + 1) == u64(generation)
}

// How many of a body's bytes are in the entry's sectors before this one.
fn body_before(index: Int, body_size: Int) -> Int {
  (index * sector_room - header_size).clamp(0, body_size)
}

fn checksum(generation: Int, body: [u8]) -> u64 { crc.crc64(u64(generation), body) }
