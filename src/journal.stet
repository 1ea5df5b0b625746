// The log of what has changed since the last checkpoint, in the third format, 3WAYSFS3.
//
// An entry is a checksum, a size and a body, and starts on a sector of its own. Every sector begins
// with a stamp, which is a byte that says whether an entry starts there, and then the generation. A
// generation writes each sector once at most, so an entry is whole if all its sectors are stamped.
// The checksum is only there to find damage. It can't be trusted to find a tear, since a file's
// bytes can keep a CRC from changing, as records that end with their own do.
//
// One wrong bit mustn't pass for a tear, or make an old sector look new. So any two stamps differ
// in three bits at least, and one that's a bit out still counts. Sizes are spaced out in the same
// way, and since a crash can't change one, a wrong size is damage.
//
// A file's bytes never lie where a stamp does. So those that an old entry left behind are never
// taken for an entry, even if that file is the image of another disk.
part journal_damage, journal_proofs

import crc
import ./device { Device, DeviceError, sector_of, sector_size }
import ./drive { Drive, Transfer }
import ./errors { Error }
import ./layout { Layout }
import ./spacing { has_one_wrong_bit, is_near }

// A sector that's blank, or from an older format, begins with 0 to 3. That's three bits from these.
const starts_entry: u8 = 0b0001_1100
const continues_entry: u8 = 0b1110_0000
const stamp_size = 9
const sector_room = sector_size - stamp_size
const header_size = 16
const checksum_at = stamp_size
const size_at = stamp_size + 8

pub type Journal {
  pub readonly start: Int,
  pub readonly capacity: Int,  // This and `used` count sectors.
  pub readonly used: Int = 0,
  pub readonly generation: Size,
  buffer: List<u8> = [],

  // The entries that have been appended in this generation.
  pub readonly bodies: ProofOnly<List<List<u8>>> = proof_only([]),
}
  claim @used == sectors_used(@bodies) and 0 <= @used <= @capacity

// Returns a journal with no entries. Those of earlier generations no longer count.
pub fn Journal.new(layout: Layout, generation: Int) -> Journal {
  Journal { start: layout.journal_start(), capacity: layout.journal_sectors, generation }
}

pub fn sectors_for(body_size: Int) -> Int {
  claim result == length(body_size)

  (header_size + body_size).ceil_div(sector_room)
}

// Whether this many sectors have room for an entry.
pub spec fn could_hold(sectors: Int, body_size: Int) -> Bool {
  header_size + body_size <= sectors * sector_room
}

pub fn Journal.has_room(self, body_size: Int) -> Bool {
  claim result == could_hold(@capacity - @used, body_size)

  sectors_for(body_size) <= @capacity - @used
}

pub fn Journal.next_sector(self) -> Int { @start + @used }

// Adds an entry, which is safe on the disk once this returns.
pub fn Journal.append<D: Device>(edit self, edit drive: Drive<D>, body: [u8]) {
  require @has_room(body.size)

  // All that the entry refers to is already on the disk, and so is the entry before it.
  proved require drive.is_settled()
  claim if succeeds {
    @bodies == old @bodies + [body] and drive.is_settled()
  } else {
    fails DeviceError(_) and drive.has_failed
  }

  // It writes the entry just after the others, and nothing else.
  claim drive.writes == old drive.writes + [Transfer { first: @start + old @used, bytes: @buffer }]
  claim @buffer.size == length(body.size) * sector_size and has_entry(@buffer, 0, @generation, body)

  frame(edit @buffer, @generation, body)
  drive.write(@next_sector(), @buffer)
  drive.flush()
  @used += sectors_for(body.size)
  @bodies = proof_only(@bodies + [body])
}

// Returns the bodies of this generation's entries, oldest first. One that a crash tore is left out.
pub fn Journal.read_entries<D: Device>(self, edit drive: Drive<D>) -> List<List<u8>> {
  entries_in(@read_area(edit drive), @generation)
}

// Returns all of its sectors, whichever format they're in.
pub fn Journal.read_area<D: Device>(self, edit drive: Drive<D>) -> List<u8> {
  var area = List.filled(@capacity * sector_size, u8(0))
  drive.read(@start, edit area)
  area
}

fn entries_in(area: [u8], generation: Size) -> List<List<u8>> fails Error {
  claim every bodies: List<List<u8>> {
    if has_only(area, generation, bodies) { succeeds and result == bodies }
  }

  // It never leaves out an entry that the stamps show was saved, whatever damage it has.
  claim if succeeds { is_torn_at_most(area, sectors_used(result), generation) }
  claim if succeeds { has_bodies(area, generation, result) } else { fails :damaged }

  var found = List<List<u8>>(), at = 0
  while entry_at(area, at, generation) is some(body) {
    decreases area.size / sector_size - at
    invariant at >= 0 and at == sectors_used(found) and has_bodies(area, generation, found)
    invariant every bodies: List<List<u8>> {
      if has_only(area, generation, bodies) {
        found.size <= bodies.size
          and found == bodies[..found.size]
          and (found.size == bodies.size or has_entry(area, at, generation, bodies[found.size]))
      }
    }

    at += sectors_for(body.size)
    found.push(body)
  }

  // Each entry is flushed before the next is begun, so a crash can only tear the last. If even a
  // sector of another comes after it, this one was saved, and leaving it out would lose a write.
  prove every bodies: List<List<u8>> {
    if has_only(area, generation, bodies) { found == bodies }
  }

  for later in at + 1..area.size / sector_size {
    if stamped_sector(area, later, 0, generation) is not none { fail :damaged }
  }

  found
}

// Replaces `out` with the sectors of an entry.
fn frame(edit out: List<u8>, generation: Size, body: [u8]) {
  claim out.size == length(body.size) * sector_size and has_entry(out, 0, generation, body)

  out.clear()
  for index in 0..sectors_for(body.size) {
    invariant out.size == index * sector_size
    invariant every done in 0..index {
      is_entry_sector(sector_of(out, done), generation, body, done)
    }

    put_entry_sector(edit out, generation, body, index)
  }
}

fn put_entry_sector(edit out: List<u8>, generation: Size, body: [u8], index: Size) {
  claim out.size == old out.size + sector_size and out[..old out.size] == old out
  claim is_entry_sector(out[old out.size..], generation, body, index)

  end = out.size + sector_size
  out.push(if index == 0 { starts_entry } else { continues_entry })
  out.put_le64(spacing.encode(generation))
  if index == 0 {
    out.put_le64(checksum(generation, body))
    out.put_le64(spacing.encode(body.size))
  }

  out.extend(body[body_before(index, body.size)..body_before(index + 1, body.size)])
  out.grow_to(end, 0)
}

// Returns none if no entry starts there, or it's torn.
fn entry_at(area: [u8], at: Int, generation: Size) -> List<u8>? fails Error {
  require at >= 0
  claim is_whole(area, at, generation) == (fails or result is not none)
  claim if succeeds and result is some(body) { has_body(area, at, generation, body) }
  claim if fails { fails :damaged }
  claim every body: List<u8> {
    if has_entry(area, at, generation, body) { succeeds and result == body }
  }

  head = try stamped_sector(area, at, 0, generation)
  size = spacing.decode(head.load_le64(size_at)) else fail :damaged
  var found = List<u8>()
  for index in 0..sectors_for(size) {
    invariant found.size == body_offset(index, size)
    invariant every done in 0..index { is_stamped(area, at, done, generation) }
    invariant every done in 0..index { has_bytes(sector_of(area, at + done), found, size, done) }
    invariant every body: List<u8> {
      if has_entry(area, at, generation, body) { size == body.size and found == body[..found.size] }
    }

    sector = try stamped_sector(area, at, index, generation)
    start = stamp_size + (if index == 0 { header_size } else { 0 })
    found.extend(sector[start..start + body_before(index + 1, size) - found.size])
  }

  if head.load_le64(checksum_at) != checksum(generation, found) { fail :damaged }
  found
}

// Returns one sector of the entry that starts at the sector `at`, if this generation wrote it.
fn stamped_sector(area: [u8], at: Int, index: Int, generation: Size) -> [u8]? {
  proved require at >= 0 and index >= 0
  claim (result is not none) == is_stamped(area, at, index, generation)
  claim if result is some(sector) { sector == sector_of(area, at + index) }

  sector = try area.slice((at + index) * sector_size, (at + index + 1) * sector_size)
  mark = if index == 0 { starts_entry } else { continues_entry }
  is_current = is_near(sector.load_le64(1), spacing.encode(generation))
  if is_near(sector[0], mark) and is_current { sector } else { none }
}

// How many of a body's bytes are in the entry's sectors before this one.
fn body_before(index: Int, body_size: Size) -> Int {
  claim result == body_offset(index, body_size)

  (index * sector_room - header_size).clamp(0, body_size)
}

fn checksum(generation: Int, body: [u8]) -> u64 { crc.crc64(u64(generation), body) }
