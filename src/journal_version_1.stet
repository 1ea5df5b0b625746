// Reads a journal of the first format, 3WAYSFS1. Nothing writes one any longer, and it shares no
// constant with today's, so that a change to that can't change how an old disk reads.
//
// The first byte of each sector is a mark, which is 1 if an entry starts there, or else 0. Between
// its marks, an entry is a checksum, a generation, a size and a body.
import crc
import ./device { sector_size }
import ./errors { Error }

const start_mark: u8 = 1
const mark_size = 1

// These are places in an entry's first sector.
const checksum_offset = mark_size
const generation_offset = checksum_offset + 8
const size_offset = generation_offset + 8
const header_end = size_offset + 8

// Returns the bodies of the generation's entries, oldest first.
pub fn bodies_in(area: [u8], generation: Int) -> List<List<u8>> fails Error {
  var bodies = List<List<u8>>(), next = 0
  for at in 0..area.size / sector_size {
    body = checked_body(area[at * sector_size..], generation) else continue

    // Only the last entry can be torn, so a gap is damage.
    if at != next { fail :damaged }
    next += marked_sectors(body.size)
    bodies.push(body)
  }

  bodies
}

// How many sectors an entry takes, with a mark in each.
fn marked_sectors(body_size: Int) -> Int {
  (header_end - mark_size + body_size).ceil_div(sector_size - mark_size)
}

// Returns none if no entry starts here, or it's torn, which only its checksum shows.
fn checked_body(area: [u8], generation: Int) -> List<u8>? {
  if area[0] != start_mark or area.load_le64(generation_offset) != u64(generation) { return none }
  size = try Size.of(area.load_le64(size_offset))
  sectors = try area.slice(0, marked_sectors(size) * sector_size)
  var body = copy sectors[header_end..sector_size]
  for sector in sectors[sector_size..].chunks(sector_size) { body.extend(sector[mark_size..]) }
  body.truncate(size)
  if area.load_le64(checksum_offset) == crc.crc64(u64(generation), body) { body } else { none }
}
