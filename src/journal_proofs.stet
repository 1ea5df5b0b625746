// Describes the journal's sectors, and proves that a crash leaves an entry whole or absent.
part of journal

// The number of sectors in an entry.
pub spec fn length(body_size: Int) -> Int { (header_size + body_size).ceil_div(sector_room) }

spec fn sectors_used(bodies: [List<u8>]) -> Int { bodies.sum(body => length(body.size)) }

spec fn body_offset(index: Int, body_size: Int) -> Int {
  max(0, min(index * sector_room - header_size, body_size))
}

spec fn mark_of(index: Int) -> u8 {
  if index == 0 { starts_entry } else { continues_entry }
}

// Whether the sector has the stamp just as it's written.
spec fn has_exact_stamp(sector: [u8], generation: Size, index: Int) -> Bool {
  sector.size == sector_size
    and sector[0] == mark_of(index)
    and sector.load_le64(1) == spacing.encode(generation)
}

// Whether a recovery takes the sector to have the stamp.
spec fn has_stamp(sector: [u8], generation: Size, index: Int) -> Bool {
  sector.size == sector_size
    and is_near(sector[0], mark_of(index))
    and is_near(sector.load_le64(1), spacing.encode(generation))
}

// Whether the sector is this one of the body's entry.
spec fn is_entry_sector(sector: [u8], generation: Size, body: [u8], index: Int) -> Bool {
  has_exact_stamp(sector, generation, index) and has_share(sector, generation, body, index)
}

// Whether it has that one's share of the entry, which is all that comes after its stamp.
spec fn has_share(sector: [u8], generation: Size, body: [u8], index: Int) -> Bool {
  has_bytes(sector, body, body.size, index)
    and if index == 0 {
      spacing.decode(sector.load_le64(size_at)) == body.size
        and sector.load_le64(checksum_at) == crc.crc64_of(u64(generation), body)
    } else {
      true
    }
}

// Whether it has the right bytes of a body of this size, which starts with `bytes`.
spec fn has_bytes(sector: [u8], bytes: [u8], size: Int, index: Int) -> Bool {
  (first, end) = (body_offset(index, size), body_offset(index + 1, size))
  start = stamp_size + (if index == 0 { header_size } else { 0 })
  index >= 0
    and sector.size == sector_size
    and end <= bytes.size
    and sector[start..start + end - first] == bytes[first..end]
}

// Whether the area has all of the body's entry, from the sector `at` onward.
pub spec fn has_entry(area: [u8], at: Int, generation: Size, body: [u8]) -> Bool {
  0 <= at <= area.size / sector_size - length(body.size)
    and every sector in at..at + length(body.size) {
      is_entry_sector(sector_of(area, sector), generation, body, sector - at)
    }
}

// The same, whatever the stamps are.
spec fn has_body(area: [u8], at: Int, generation: Size, body: [u8]) -> Bool {
  0 <= at <= area.size / sector_size - length(body.size)
    and every sector in at..at + length(body.size) {
      has_share(sector_of(area, sector), generation, body, sector - at)
    }
}

spec fn is_stamped(area: [u8], at: Int, index: Int, generation: Size) -> Bool {
  0 <= at + index < area.size / sector_size
    and has_stamp(sector_of(area, at + index), generation, index)
}

// Whether an entry starts at the sector `at`, and lacks none of the stamps that its size calls for.
// A size that's damaged calls for no more than the first.
spec fn is_whole(area: [u8], at: Int, generation: Size) -> Bool {
  is_stamped(area, at, 0, generation)
    and every index in 0..length(spacing.decode(sector_of(area, at).load_le64(size_at)) else 0) {
      is_stamped(area, at, index, generation)
    }
}

// Whether all that's there from the sector `at` onward could belong to one entry. Each entry is
// flushed before the next is begun, so that's the most that a crash can leave.
spec fn is_torn_at_most(area: [u8], at: Int, generation: Size) -> Bool {
  not is_whole(area, at, generation) and every later in at + 1..area.size / sector_size {
    not is_stamped(area, later, 0, generation)
  }
}

spec fn has_entries(area: [u8], generation: Size, bodies: [List<u8>]) -> Bool {
  every index, body in bodies {
    has_entry(area, sectors_used(bodies[..index]), generation, body)
  }
}

spec fn has_bodies(area: [u8], generation: Size, bodies: [List<u8>]) -> Bool {
  every index, body in bodies {
    has_body(area, sectors_used(bodies[..index]), generation, body)
  }
}

// Whether the area starts with these entries, and has no more after them than a torn one.
spec fn has_only(area: [u8], generation: Size, bodies: [List<u8>]) -> Bool {
  has_entries(area, generation, bodies) and is_torn_at_most(area, sectors_used(bodies), generation)
}

// Whether the generation has written these entries, and none of the sectors after them.
spec fn has_written(area: [u8], generation: Size, bodies: [List<u8>]) -> Bool {
  has_entries(area, generation, bodies)
    and every at in max(sectors_used(bodies), 0)..area.size / sector_size {
      not has_stamp(sector_of(area, at), generation, 0)
        and not has_stamp(sector_of(area, at), generation, 1)
    }
}

// The journal's sectors were `before`, and `entry` was being written after its `bodies`. A crash
// has left `crashed`, with any of the entry's sectors saved. Then a recovery reads the earlier
// entries, and the new one just if all of it was saved, whatever bytes any of them hold.
pub proof fn entry_is_whole_or_absent(
  before: [u8],
  crashed: [u8],
  entry: [u8],
  generation: Size,
  bodies: List<List<u8>>,
  body: List<u8>,
) {
  spec start = sectors_used(bodies)
  spec end = start + length(body.size)

  require has_written(before, generation, bodies), has_entry(entry, 0, generation, body)
  require crashed.size == before.size, 0 <= start, end <= before.size / sector_size
  require every at in 0..before.size / sector_size {
    sector_of(crashed, at) == sector_of(before, at)
      or (start <= at < end and sector_of(crashed, at) == sector_of(entry, at - start))
  }

  spec is_saved = every at in start..end { sector_of(crashed, at) == sector_of(entry, at - start) }
  claim entries_in(crashed, generation) == if is_saved { bodies + [body] } else { bodies }

  // The next entry then starts from the same conditions as this one did.
  claim if is_saved { has_written(crashed, generation, bodies + [body]) }

  // Either way, it's a journal that the proof about retired sectors covers.
  claim has_only(crashed, generation, if is_saved { bodies + [body] } else { bodies })

  prove has_entries(crashed, generation, bodies)
  if is_saved {
    prove has_written(crashed, generation, bodies + [body])
  } else {
    // A sector that wasn't saved lacks this generation's stamp. No checksum comes into it.
    prove not is_whole(crashed, start, generation)
    prove has_only(crashed, generation, bodies)
  }
}
