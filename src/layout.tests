fn sector_of(superblock: Superblock) -> [u8; sector_size] {
  var sector = [u8(0); sector_size]
  sector[..].copy_from(superblock.encode())
  sector
}

fn sample() -> Superblock {
  Superblock { layout: Layout(2048, Options {}), generation: 7, table_size: 99, table_checksum: 5 }
}

test "the areas follow each other and fit the disk" (sector_count: u32, options: Options) {
  layout = Layout(sector_count, options) catch error {
    expect error == :too_small
    return
  }

  table_sectors = layout.table_sectors
  expect layout.table_start(0) == 1 and layout.table_start(1) == 1 + table_sectors
  expect layout.journal_start() == layout.table_start(1) + table_sectors
  area = layout.data_area()
  expect area.start * sectors_per_block >= layout.journal_start() + layout.journal_sectors
  expect area.count > 0 and area.end() * sectors_per_block <= sector_count
}

test "by default, nearly all of a large disk holds data" {
  layout = Layout(1 << 31, Options {})
  expect layout.data_area().count > layout.block_count * 98 / 100
}

test "a superblock reads back, unless the disk has shrunk" {
  expect Superblock.decode(sector_of(sample()), 2048) == sample()
  expect Superblock.decode(sector_of(sample()), 2047) fails :damaged
}

test "a change to any bit of a superblock, of any version, is damage" {
  intact = sector_of(Superblock { ..sample(), version: each(Version.all) })
  for bit in 0..sector_size * 8 {
    var sector = copy intact
    sector[bit / 8] ^= u8(1) << (bit % 8)
    expect Superblock.decode(sector, 2048) fails :damaged
  }
}
