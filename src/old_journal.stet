// Reads the journal of a disk that was last used by an older version of the format. The checkpoint
// that ends an ordinary mount then upgrades the disk.
import crc
import ./device { Device, sector_size }
import ./drive { Drive }
import ./errors { Error }
import ./layout { Layout }

fn read_area<D: Device>(edit drive: Drive<D>, layout: Layout) -> List<u8> {
  var area = List.filled(layout.journal_sectors * sector_size, u8(0))
  drive.read(layout.journal_start(), edit area)
  area
}

// Returns the bodies of the generation's entries, oldest first.
//
// An entry is a checksum, a generation, a size and a body. The first byte of each of its sectors is
// 1 if the entry starts there, or else 0.
pub fn read_first_version<D: Device>(
  edit drive: Drive<D>,
  layout: Layout,
  generation: Int,
) -> List<List<u8>> {
  area = read_area(edit drive, layout)
  var bodies = List<List<u8>>(), next = 0
  for at in 0..layout.journal_sectors {
    body = entry_at(area[at * sector_size..], generation) else continue

    // Only the last entry can be torn, so a gap is damage.
    if at != next { fail Error.damaged }
    next += sectors_for(body.size)
    bodies.push(body)
  }

  bodies
}

const header_size = 24

fn sectors_for(body_size: Int) -> Int { (header_size + body_size).ceil_div(sector_size - 1) }

fn entry_at(area: [u8], generation: Int) -> List<u8>? {
  if area[0] != 1 or area.load_le64(9) != u64(generation) { return none }
  size = try Size.of(area.load_le64(17))
  sectors = try area.slice(0, sectors_for(size) * sector_size)
  var body = copy sectors[1 + header_size..sector_size]
  for sector in sectors[sector_size..].chunks(sector_size) { body.extend(sector[1..]) }
  body.truncate(size)
  if area.load_le64(1) == crc.crc64(u64(generation), body) { body } else { none }
}

// An entry is a checksum, a size and a body. Each of its sectors begins with a stamp, which is 2 if
// the entry starts there, or else 3, and then the generation.
pub fn read_second_version<D: Device>(
  edit drive: Drive<D>,
  layout: Layout,
  generation: Int,
) -> List<List<u8>> {
  area = read_area(edit drive, layout)
  var bodies = List<List<u8>>(), next = 0
  for at, sector in area.chunks(sector_size) {
    if not has_stamp(sector, 2, generation) { continue }

    // Only the last entry can be torn, so even a piece of another after it is damage.
    if at != next { fail Error.damaged }
    (body, count) = stamped_entry_at(area[at * sector_size..], generation) else continue
    if sector.load_le64(stamp_size) != crc.crc64(u64(generation), body) { fail Error.damaged }
    next += count
    bodies.push(body)
  }

  bodies
}

const stamp_size = 9

fn has_stamp(sector: [u8], mark: u8, generation: Int) -> Bool {
  sector[0] == mark and sector.load_le64(1) == u64(generation)
}

// Returns the entry's body and its number of sectors, or none if it's torn.
fn stamped_entry_at(area: [u8], generation: Int) -> (List<u8>, Int)? {
  size = try Size.of(area.load_le64(stamp_size + 8))
  var body = copy area[stamp_size + 16..sector_size], count = 1
  while body.size < size {
    sector = try area.slice(count * sector_size, (count + 1) * sector_size)
    if not has_stamp(sector, 3, generation) { return none }
    body.extend(sector[stamp_size..])
    count += 1
  }

  body.truncate(size)
  (body, count)
}
