// Reads a journal of the second format, 3WAYSFS2. Nothing writes one any longer, and it shares no
// constant with today's, so that a change to that can't change how an old disk reads.
//
// Each sector begins with a stamp, which is a mark that says whether an entry starts there, and
// then the generation. Between its stamps, an entry is a checksum, a size and a body. Unlike
// today's, its numbers aren't spaced out, so a stamp has to match exactly.
import crc
import ./device { sector_size }
import ./errors { Error }

const start_mark: u8 = 2
const continuation_mark: u8 = 3

// These are places in any sector.
const generation_offset = 1
const stamp_end = generation_offset + 8

// These are places in an entry's first sector.
const checksum_offset = stamp_end
const size_offset = checksum_offset + 8
const header_end = size_offset + 8

// Returns the bodies of the generation's entries, oldest first.
pub fn bodies_in(area: [u8], generation: Int) -> List<List<u8>> fails Error {
  var bodies = List<List<u8>>(), next = 0
  for at, sector in area.chunks(sector_size) {
    if not matches_stamp(sector, start_mark, generation) { continue }

    // Only the last entry can be torn, so even one sector of another after it is damage.
    if at != next { fail :damaged }
    (body, count) = stamped_body(area[at * sector_size..], generation) else continue
    if sector.load_le64(checksum_offset) != crc.crc64(u64(generation), body) { fail :damaged }
    next += count
    bodies.push(body)
  }

  bodies
}

fn matches_stamp(sector: [u8], mark: u8, generation: Int) -> Bool {
  sector[0] == mark and sector.load_le64(generation_offset) == u64(generation)
}

// Returns the entry's body and its number of sectors, or none if it's torn.
fn stamped_body(area: [u8], generation: Int) -> (List<u8>, Int)? {
  size = try Size.of(area.load_le64(size_offset))
  var body = copy area[header_end..sector_size], count = 1
  while body.size < size {
    sector = try area.slice(count * sector_size, (count + 1) * sector_size)
    if not matches_stamp(sector, continuation_mark, generation) { return none }
    body.extend(sector[stamp_end..])
    count += 1
  }

  body.truncate(size)
  (body, count)
}
