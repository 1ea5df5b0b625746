// Reads the journal of a disk that was last used by version 1 of the format. The checkpoint that
// ends the mount then upgrades the disk.
//
// An entry is a checksum, a generation, a size and a body. The first byte of each of its sectors is
// 1 if the entry starts there, or else 0.
import crc
import ./device { Device, sector_size }
import ./drive { Drive }
import ./errors { Error }
import ./layout { Layout }

const header_size = 24

// Returns the bodies of the generation's entries, oldest first.
pub fn read_entries<D: Device>(
  edit drive: Drive<D>,
  layout: Layout,
  generation: Int,
) -> List<List<u8>> {
  var area = List.filled(layout.journal_sectors * sector_size, u8(0))
  drive.read(layout.journal_start(), edit area)

  var bodies = List<List<u8>>(), next = 0
  for at in 0..layout.journal_sectors {
    body = entry_at(area[at * sector_size..], generation) else continue

    // Only the last entry can be torn, so a gap is damage.
    if at != next { fail Error.damaged }
    next += sectors_for(body.size)
    bodies.push(body)
  }

  bodies
}

fn sectors_for(body_size: Int) -> Int { (header_size + body_size).ceil_div(sector_size - 1) }

fn entry_at(area: [u8], generation: Int) -> List<u8>? {
  if area[0] != 1 or area.load_le64(9) != u64(generation) { return none }
  size = try Size.of(area.load_le64(17))
  sectors = try area.slice(0, sectors_for(size) * sector_size)
  var body = copy sectors[1 + header_size..sector_size]
  for sector in sectors[sector_size..].chunks(sector_size) { body.extend(sector[1..]) }
  body.truncate(size)
  if area.load_le64(1) == crc.crc64(u64(generation), body) { body } else { none }
}
