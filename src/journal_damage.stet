// Proves what one wrong bit in the journal can do to a recovery. None of this runs.
part of journal

// The journal had these entries, and anything at all after them. With any one bit wrong, a recovery
// still reads them all, or else refuses the disk.
pub proof fn one_wrong_bit_loses_no_entry(
  area: [u8],
  spoiled: [u8],
  at: Int,
  generation: Size,
  bodies: List<List<u8>>,
) {
  require has_entries(area, generation, bodies), has_one_wrong_bit(spoiled, area, at)
  claim if entries_in(spoiled, generation) returns found { found.starts_with(bodies) }

  if entries_in(spoiled, generation) returns found {
    finds_each_entry(area, spoiled, at, generation, bodies, found, bodies.size)
  }
}

// The journal has these entries, and perhaps a torn one. With one bit wrong in a sector that this
// generation hasn't written, a recovery reads just what it would have.
pub proof fn retired_sector_makes_no_difference(
  area: [u8],
  spoiled: [u8],
  at: Int,
  generation: Size,
  bodies: List<List<u8>>,
) {
  require has_only(area, generation, bodies), has_one_wrong_bit(spoiled, area, at)
  require area.size % sector_size == 0, is_retired(sector_of(area, at / sector_size), generation)
  claim entries_in(spoiled, generation) == bodies

  spec wrong = at / sector_size
  spoils_one_sector(area, spoiled, at)
  retired_sector_has_no_stamp(
    sector_of(area, wrong),
    sector_of(spoiled, wrong),
    at % sector_size,
    generation,
  )
  prove has_entries(spoiled, generation, bodies)
  prove has_only(spoiled, generation, bodies)
}

// Whether the sector is blank, or was written by an older format or another generation.
spec fn is_retired(sector: [u8], generation: Size) -> Bool {
  sector.size == sector_size
    and (sector[0] <= 3 or any other: Size {
      other != generation
        and (has_exact_stamp(sector, other, 0) or has_exact_stamp(sector, other, 1))
    })
}

proof fn retired_sector_has_no_stamp(sector: [u8], spoiled: [u8], at: Int, generation: Size) {
  require is_retired(sector, generation), has_one_wrong_bit(spoiled, sector, at)
  claim every index: Int { not has_stamp(spoiled, generation, index) }
  claim every index: Int { not has_exact_stamp(sector, generation, index) }

  if sector[0] <= 3 {
    marks_are_far_from_old_ones(sector[0], spoiled[0])
  } else if is_near(spoiled.load_le64(1), spacing.encode(generation)) {
    spacing.word_stays_near(spoiled, sector, at, 1)
    spacing.is_near_one_at_most(
      spoiled.load_le64(1),
      sector.load_le64(1),
      spacing.encode(generation),
    )
  }
}

proof fn marks_are_far_from_old_ones(byte: u8, spoiled: u8) {
  require byte <= 3, is_near(spoiled, byte)
  claim not is_near(spoiled, starts_entry) and not is_near(spoiled, continues_entry)
}

proof fn spoils_one_sector(area: [u8], spoiled: [u8], at: Int) {
  require has_one_wrong_bit(spoiled, area, at)
  claim every sector in 0..area.size / sector_size {
    if sector == at / sector_size {
      has_one_wrong_bit(sector_of(spoiled, sector), sector_of(area, sector), at % sector_size)
    } else {
      sector_of(spoiled, sector) == sector_of(area, sector)
    }
  }
}

// What a recovery has found starts with the first `count` of the entries.
proof fn finds_each_entry(
  area: [u8],
  spoiled: [u8],
  at: Int,
  generation: Size,
  bodies: [List<u8>],
  found: [List<u8>],
  count: Int,
) {
  require has_entries(area, generation, bodies), has_one_wrong_bit(spoiled, area, at)
  require has_bodies(spoiled, generation, found),
    not is_whole(spoiled, sectors_used(found), generation)
  require 0 <= count <= bodies.size
  claim count <= found.size and found[..count] == bodies[..count]

  if count > 0 {
    finds_each_entry(area, spoiled, at, generation, bodies, found, count - 1)
    spec start = sectors_used(bodies[..count - 1])
    entry_stays_whole(area, spoiled, at, start, generation, bodies[count - 1])
    body_stays_the_same(area, spoiled, at, start, generation, bodies[count - 1], found[count - 1])
  }
}

// One wrong bit never makes an entry look torn.
proof fn entry_stays_whole(
  area: [u8],
  spoiled: [u8],
  at: Int,
  start: Int,
  generation: Size,
  body: [u8],
) {
  require has_entry(area, start, generation, body), has_one_wrong_bit(spoiled, area, at)
  claim is_whole(spoiled, start, generation)

  spoils_one_sector(area, spoiled, at)
  size_stays_the_same(area, spoiled, at, start, body.size)
  prove every index in 0..length(body.size) { is_stamped(spoiled, start, index, generation) } by {
    prove has_exact_stamp(sector_of(area, start + index), generation, index)
    if start + index == at / sector_size {
      spacing.word_stays_near(
        sector_of(spoiled, start + index),
        sector_of(area, start + index),
        at % sector_size,
        1,
      )
    }
  }
}

// A size with one wrong bit is never taken for another.
proof fn size_stays_the_same(area: [u8], spoiled: [u8], at: Int, start: Int, size: Int) {
  require has_one_wrong_bit(spoiled, area, at), 0 <= start < area.size / sector_size
  require spacing.decode(sector_of(area, start).load_le64(size_at)) == size

  spec word = sector_of(spoiled, start).load_le64(size_at)
  claim if spacing.decode(word) is some(found) { found == size }

  if start == at / sector_size and spacing.decode(word) is not none {
    spacing.word_stays_near(
      sector_of(spoiled, start),
      sector_of(area, start),
      at % sector_size,
      size_at,
    )
    spacing.is_near_one_at_most(word, word, sector_of(area, start).load_le64(size_at))
  }
}

// Nor is a body with one wrong bit, since its checksum would be wrong.
proof fn body_stays_the_same(
  area: [u8],
  spoiled: [u8],
  at: Int,
  start: Int,
  generation: Size,
  body: [u8],
  found: [u8],
) {
  require has_body(area, start, generation, body), has_one_wrong_bit(spoiled, area, at)
  require has_body(spoiled, start, generation, found)
  claim found == body

  size_stays_the_same(area, spoiled, at, start, body.size)
  has_each_byte(area, start, generation, body)
  has_each_byte(spoiled, start, generation, found)
  spec index =
    (at / sector_size - start) * sector_room + at % sector_size - stamp_size - header_size
  if 0 <= index < body.size and place_of(start, index) == at {
    loads_same(sector_of(area, start), checksum_at, sector_of(spoiled, start), checksum_at)
    prove found == body.with_item_at(index, found[index])

    // The two have the same checksum and differ in one byte at most, which a CRC always shows.
    crc.crc64_shows_change(u64(generation), body, index, found[index])
  }
}

// Where in the journal an entry that starts at the sector `start` has this byte of its body.
spec fn place_of(start: Int, index: Int) -> Int {
  (start + (header_size + index) / sector_room) * sector_size
    + stamp_size
    + (header_size + index) % sector_room
}

proof fn has_each_byte(area: [u8], start: Int, generation: Size, body: [u8]) {
  require has_body(area, start, generation, body)
  claim every index in 0..body.size { area.get(place_of(start, index)) == body[index] } by {
    spec number = (header_size + index) / sector_room
    prove has_share(sector_of(area, start + number), generation, body, number)
  }
}
