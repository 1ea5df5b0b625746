// Where things are on the disk. In order, it has the superblock, two slots for the file table, the
// journal, and the data blocks.
import crc
import ./catalog { sectors_per_block }
import ./device { sector_size }
import ./encoding
import ./errors { Error }
import ./space { Run }

// A Size counts the bytes of this many sectors at most, so any more go unused.
const max_sectors = (1 << 56) / sector_size

// A million checkpoints a second would take over 1,000 years to get here, and as long again to get
// from here to the largest Size.
const max_generation = 1 << 55

// The sizes that are fixed when a disk is formatted.
// - `max_files`: by default, one for each 64 KiB of the disk, and at least 16.
// - `journal_size`: in bytes. By default it's 1/64 of the disk, from 16 KiB to 8 MiB. A write that
//   doesn't fit in it can't be journaled, and the file system keeps up to this much in memory.
pub data Options { max_files: Size? = none, journal_size: Size? = none }

pub type Layout {
  pub readonly block_count: Int,
  pub readonly max_files: Int,
  pub readonly journal_sectors: Size,
  pub readonly table_sectors: Size,  // In each of the two slots.
}

pub fn Layout.new(sector_count: Size, options: Options) -> Layout fails Error {
  claim never panics

  usable = min(sector_count, max_sectors)
  disk_size = usable * sector_size
  max_files = options.max_files else max(disk_size / (64 << 10), 16)
  journal_size = options.journal_size else (disk_size / 64).clamp(16 << 10, 8 << 20)
  block_count = usable / sectors_per_block
  checked(block_count, max_files, journal_size.ceil_div(sector_size)) else fail :too_small
}

// Returns none if there'd be no room for data.
fn checked(block_count: Int, max_files: Int, journal_sectors: Int) -> Layout? {
  // A file takes over a sector in the two tables, and ruling this out first avoids an overflow.
  if max_files > block_count * sectors_per_block { return none }
  table_sectors = encoding.max_table_size(max_files, block_count).ceil_div(sector_size)
  layout = Layout { block_count, max_files, journal_sectors, table_sectors }
  if layout.data_area().count > 0 { layout } else { none }
}

// Generations take turns with the two slots, so a new table never overwrites the one in use.
pub fn Layout.table_start(self, generation: Int) -> Int { 1 + generation % 2 * @table_sectors }

pub fn Layout.journal_start(self) -> Int { 1 + 2 * @table_sectors }

pub fn Layout.data_area(self) -> Run {
  start = (@journal_start() + @journal_sectors).ceil_div(sectors_per_block)
  Run { start, count: @block_count - start }
}

// Sector 0. Each checkpoint starts a new generation by rewriting it, which switches to a new table
// and retires every entry of the journal in one indivisible step.
pub data Superblock {
  layout: Layout,
  generation: Int,
  table_size: Int,
  table_checksum: u64,
  version: Version = :third,
}

// The versions differ only in the journal's entries.
pub table Version | magic: Str {
  first           | "3WAYSFS1"
  second          | "3WAYSFS2"
  third           | "3WAYSFS3"
}

const checksum_at = sector_size - 8

// Whether this is a superblock of any version, with the checksum that it was written with.
spec fn is_intact(sector: [u8]) -> Bool {
  sector.size == sector_size
    and Version.all.any(version => sector[..8] == version.magic.bytes)
    and sector.load_le64(checksum_at) == crc.crc64_of(0, sector[..checksum_at])
}

pub fn Superblock.encode(self) -> List<u8> {
  claim is_intact(result)

  var sector = copy @version.magic.bytes
  for number in [
    @layout.block_count,
    @layout.max_files,
    @layout.journal_sectors,
    @generation,
    @table_size,
  ] {
    sector.put_le64(u64(number))
  }

  sector.put_le64(@table_checksum)
  sector.grow_to(checksum_at, 0)
  sector.put_le64(crc.crc64(0, sector))
  sector
}

pub fn Superblock.decode(sector: [u8; sector_size], sector_count: Size) -> Superblock fails Error {
  claim never panics

  // A caller may erase a disk that's said to be unformatted, so one wrong byte never causes that.
  claim every written: List<u8> {
    every at in 0..sector_size {
      if is_intact(written) and sector[..] == written.with_item_at(at, sector[at]) {
        never fails :not_formatted
      }
    }
  }

  // Whatever has happened to the first 8 bytes, it's damage if the rest is intact.
  claim every written: List<u8> {
    if is_intact(written) and sector[8..] == written[8..] and sector[..] != written {
      fails :damaged
    }
  }

  // A sector is foreign just if it has neither a superblock's first 8 bytes nor the rest of one.
  claim (fails :not_formatted) == every known in Version.all {
    sector[..8] != known.magic.bytes and not is_intact(known.magic.bytes + sector[8..])
  }

  // Any two magics differ in one byte, so a checksum never fits both.
  spec rest = sector[8..checksum_at]
  prove every a: Version {
    every b: Version {
      a == b or crc.crc64_of(0, a.magic.bytes + rest) != crc.crc64_of(0, b.magic.bytes + rest)
    }
  } by {
    crc.crc64_shows_change(0, a.magic.bytes + rest, 7, b.magic.bytes[7])
    prove (a.magic.bytes + rest).with_item_at(7, b.magic.bytes[7]) == b.magic.bytes + rest
  }

  version = Version.all.first_where(known => sector.starts_with(known.magic)) else {
    // The checksum covers the magic, so it still tells a superblock that has lost only that.
    if Version.all.any(known => checks_out(known.magic, sector)) { fail :damaged }
    fail :not_formatted
  }

  if not checks_out(sector[..8], sector) { fail :damaged }

  block_count = number_at(sector, 8)
  if block_count > min(sector_count, max_sectors) / sectors_per_block { fail :damaged }
  layout = checked(block_count, number_at(sector, 16), number_at(sector, 24)) else fail :damaged
  table_size = number_at(sector, 40)
  if table_size > layout.table_sectors * sector_size { fail :damaged }
  generation = number_at(sector, 32)
  if generation > max_generation { fail :damaged }
  Superblock { layout, generation, table_size, table_checksum: sector.load_le64(48), version }
}

// Whether the sector's checksum is right if these are taken for its first 8 bytes.
fn checks_out(start: [u8], sector: [u8; sector_size]) -> Bool {
  sector.load_le64(checksum_at) == crc.crc64(0, concat([start, sector[8..checksum_at]]))
}

fn number_at(sector: [u8], at: Int) -> Size fails Error {
  Size.of(sector.load_le64(at)) else fail :damaged
}
