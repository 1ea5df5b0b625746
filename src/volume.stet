// A mounted file system's state, and the steps that keep it safe on the disk. What the disk holds
// is always the table that the superblock names, followed by the journal's entries of that
// generation.
part volume_terms

import crc
import ./backlog { Backlog }
import ./catalog {
  Catalog, File, Update, blank_file, block_of, home, homes_are_distinct, sectors_have_one_owner,
  sectors_per_block,
}
import ./device { Device, DeviceError, sector_of, sector_size }
import ./drive { Drive, Transfer, latest }
import ./edits { Edit }
import ./encoding { Record }
import ./errors { Error }
import ./history { History }
import ./journal { Journal }
import ./journal_version_1
import ./journal_version_2
import ./layout { Layout, Options, Superblock }
import ./recent_patches { RecentPatches }
import ./replay { replays_in_two_stages, shape_after, waiting_after, waiting_after_record }

pub type Volume {
  layout: Layout,
  pub readonly catalog: Catalog,
  pub readonly journal: Journal,
  pub readonly backlog: Backlog,
  pub readonly table_sectors: Int = 0,  // As of the last checkpoint.
  pub readonly patches: RecentPatches,  // Since the mount. They're never saved.

  // The catalog that the last checkpoint saved, and what the journal's entries have said since.
  saved: ProofOnly<Catalog>,
  log: ProofOnly<List<List<Record>>> = proof_only([]),

  // How many entries and patches have been made, each of which a crash keeps or loses by itself.
  pub readonly commits: ProofOnly<Commits> = proof_only(Commits { count: 0 }),
}
  // The superblock, the two tables, the journal and the data blocks don't overlap.
  claim @journal.start == 1 + 2 * @layout.table_sectors
    and @journal.capacity == @layout.journal_sectors
  claim @journal.start + @journal.capacity <= @catalog.data_area.start * sectors_per_block

fn empty(layout: Layout, generation: Int) -> Volume {
  catalog = Catalog(layout.data_area(), layout.max_files)
  Volume {
    layout,
    catalog,
    journal: Journal(layout, generation),
    backlog: Backlog(),
    patches: RecentPatches(),
    saved: proof_only(catalog),
  }
}

pub fn format<D: Device>(edit drive: Drive<D>, options: Options) -> Volume {
  proved require drive.is_settled()
  claim if succeeds { result.is_ready(drive) }
  claim if fails Error(_) { drive.writes == old drive.writes }

  layout = Layout(drive.device.sector_count(), options)

  // The old superblock goes first, so that a crash can't leave an old file system half erased. The
  // journal is erased because an old one's generations will come around again.
  drive.switch(0, [u8(0); sector_size])
  drive.write(layout.journal_start(), List.filled(layout.journal_sectors * sector_size, u8(0)))

  var volume = empty(layout, 0)
  volume.checkpoint(edit drive)
  volume
}

pub fn mount<D: Device>(edit drive: Drive<D>) -> Volume {
  claim if succeeds { result.is_ready(drive) and result.patches.list() == [] }
  claim if fails Error(_) { drive.writes == old drive.writes }

  // `load` would refuse such a disk too, but only after the restart's flush, which could fail.
  check_has_sectors(drive)
  drive.restart()
  var volume = load(edit drive)

  // This is needed even if there were no entries. Sectors of a torn one may still be there, and in
  // the same generation, those of a new one could complete it and bring back a write that was
  // absent.
  volume.checkpoint(edit drive)
  volume
}

// Reads the table and replays the journal in memory. The volume can then be read, but it takes a
// checkpoint to make it ready for a change.
pub fn load<D: Device>(edit drive: Drive<D>) -> Volume {
  claim if succeeds { result.is_sound() and result.patches.list() == [] }

  check_has_sectors(drive)
  var sector = [u8(0); sector_size]
  drive.read(0, edit sector)
  superblock = Superblock.decode(sector, drive.device.sector_count())

  table = read_table(edit drive, superblock)
  log = Journal(superblock.layout, superblock.generation)

  // An older format is only read. The checkpoint that ends an ordinary mount upgrades the disk.
  bodies = match superblock.version {
    :first => journal_version_1.bodies_in(log.read_area(edit drive), log.generation)
    :second => journal_version_2.bodies_in(log.read_area(edit drive), log.generation)
    :third => log.read_entries(edit drive)
  }

  rebuild(superblock, table, bodies)
}

// A Device is never asked for a sector that it lacks, even the superblock's.
fn check_has_sectors<D: Device>(drive: Drive<D>) fails Error {
  if drive.device.sector_count() == 0 { fail :not_formatted }
}

fn rebuild(superblock: Superblock, table: [u8], bodies: [List<u8>]) -> Volume fails Error {
  claim if succeeds { result.is_sound() and result.patches.list() == [] }

  // Given the table and the entries that a system wrote, it has that system's files, and replays
  // just the sectors that were waiting in that system's memory.
  claim every running: Volume {
    if succeeds and running.is_recoverable() and running.wrote(table, bodies) {
      (every name: Text { result.catalog.shape(name) == running.catalog.shape(name) })
        and every sector: Int { result.backlog.get(sector) == running.backlog.get(sector) }
    }
  }

  var volume = empty(superblock.layout, superblock.generation)
  encoding.load_table(edit volume.catalog, table)
  for done, body in bodies {
    invariant every running: Volume {
      if running.is_recoverable() and running.wrote(table, bodies) {
        volume.follows(running.saved, joined(running.log[..done]))
      }
    }

    records = encoding.decode_entry(body) catch _ { fail :damaged }
    spec before = volume
    if not volume.apply_all(records) { fail :damaged }
    prove every running: Volume {
      if running.is_recoverable() and running.wrote(table, bodies) {
        volume.follows(running.saved, joined(running.log[..done + 1]))
      }
    } by {
      prove records == running.log[done]
      follows_one_more(before, volume, running.saved, running.log[..done + 1])
    }
  }

  volume
}

fn read_table<D: Device>(edit drive: Drive<D>, superblock: Superblock) -> List<u8> {
  var table = List.filled(superblock.table_size.round_up(sector_size), u8(0))
  drive.read(superblock.layout.table_start(superblock.generation), edit table)
  table.truncate(superblock.table_size)
  if crc.crc64(0, table) != superblock.table_checksum { fail Error.damaged }
  table
}

// A new entry and a replayed one both come through here. So a recovery forgets the journaled
// sectors of a freed block just where the running system did. Returns false if the entry makes no
// sense.
fn Volume.apply_all(edit self, records: [Record]) -> Bool {
  claim if (old self).is_sound() and result { @is_sound() }
  claim @commits.count == old @commits.count + 1
  claim if result { @is_after_all(old self, records) }
  claim if (old self).is_sound() and result {
    @has_all_waiting(records) and @keeps_waiting(old self, names_in(records))
  }

  claim if result and records.all(record => record.sectors.is_empty()) {
    @has_no_more_waiting(old self)
  }

  @commits = proof_only(@commits.next())
  for done, record in records {
    invariant if (old self).is_sound() { @is_sound() }
    invariant @is_after_all(old self, records[..done])
    invariant if (old self).is_sound() { @keeps_waiting(old self, names_in(records[..done])) }

    // This is the fact that `waits_one_more` carries from one record to the next.
    invariant if (old self).is_sound() { @has_all_waiting(records[..done]) }

    spec before = self
    if not @apply(record) { return false }
    proof applies_one_more(old self, before, self, records[..done + 1])
    proof if (old self).is_sound() { waits_one_more(before, self, records[..done + 1]) }
  }

  true
}

fn Volume.apply(edit self, record: Record) -> Bool {
  claim if (old self).is_sound() and result { @is_sound() }
  claim if result { @is_after(old self, record) }
  claim if (old self).is_sound() and result { @has_waiting(record) }

  claim if (old self).is_sound() and result { @keeps_waiting(old self, [record.change.name()]) }

  freed = @catalog.apply(record.change) else return false
  proof if (old self).is_sound() { sectors_have_one_owner(@catalog) }

  @backlog.forget_blocks(freed)
  if record.sectors.is_empty() { return true }

  :update(update) = record.change else return false
  file = @catalog.files.get(update.name) else panic("the file was just updated")
  room = file.blocks.count * sectors_per_block - record.first
  if record.sectors.size % sector_size != 0 or record.sectors.size / sector_size > room {
    return false
  }

  prove every sector in 0..file.blocks.count * sectors_per_block {
    @catalog.gives(update.name, home(file.blocks.list, sector))
  }

  proof if @catalog.is_sound() { homes_are_distinct(@catalog, update.name) }
  @backlog.put_in_file(file, record.first, record.sectors)

  true
}

pub fn Volume.file(self, name: Str) -> read File {
  from self
  require @catalog.files.has(name)

  @catalog.files[name]
}

// The file as an edit finds it.
pub fn Volume.file_for(self, change: Edit) -> read File {
  from self

  if change.is_new { blank_file } else { @file(change.name) }
}

pub fn Volume.edit_history(edit self, name: Str, change: fn(edit History)) {
  claim if (old self).is_intact() { @is_intact() }
  claim every other: Text { @catalog.shape(other) == (old @catalog).shape(other) }
  claim identical(@backlog, old @backlog)

  change(edit @catalog.history(name))
}

pub fn Volume.note_read(edit self, name: Str, offset: Size, count: Size) {
  claim if (old self).is_intact() { @is_intact() }

  size = @catalog.files[name].size
  @edit_history(name, (edit history) => history.note_read(offset, count, size))
}

// Reads whole sectors of a file, from `first` onward.
pub fn Volume.read_sectors<D: Device>(
  self,
  edit drive: Drive<D>,
  file: File,
  first: Int,
  edit into: [u8],
) {
  claim if fails and not old drive.has_failed { fails DeviceError(_) }

  for extent in file.extents(first, into.size / sector_size) {
    (start, end) = extent.byte_range(first)
    @backlog.read(edit drive, extent.on_disk, edit into[start..end])
  }
}

// Reads any bytes that lie within a file. Whole sectors go straight to `into`.
pub fn Volume.read_bytes<D: Device>(
  self,
  edit drive: Drive<D>,
  file: File,
  offset: Int,
  edit into: [u8],
) {
  var done = 0
  while done < into.size {
    decreases into.size - done

    first = (offset + done) / sector_size
    skip = (offset + done) % sector_size
    left = into.size - done
    if skip == 0 and left >= sector_size {
      count = left - left % sector_size
      @read_sectors(edit drive, file, first, edit into[done..done + count])
      done += count
    } else {
      count = min(left, sector_size - skip)
      @backlog.read_within_sector(
        edit drive,
        file.on_disk(first),
        skip,
        edit into[done..done + count],
      )
      done += count
    }
  }
}

// Makes some changes atomically, in order. The caller has checked that they make sense.
pub fn Volume.commit<D: Device>(edit self, edit drive: Drive<D>, records: [Record]) {
  proved require @is_ready(drive) and every record in records { record.sectors.is_empty() }
  claim if succeeds { @is_ready(drive) } else { fails DeviceError(_) and drive.has_failed }

  claim if succeeds {
    @keeps_others(drive.writes, old self, old drive.writes, names_in(records))
  }

  claim if succeeds { @has_made(records, old self) }
  claim @commits.count <= old @commits.count + 1

  // It harms nothing that a recovery depends on, even where a checkpoint commits the changes.
  claim (old self).is_spared(drive.writes, old drive.writes)
    or (old self).is_switched(drive.writes, old drive.writes)

  body = encoding.encode_entry(records)

  // If the entry doesn't fit, the checkpoint's new table commits the changes instead.
  if @journal.has_room(body.size) { return @append(edit drive, records, body) }
  if not @apply_all(records) { panic("a new change has been checked") }
  proof sectors_have_one_owner(@catalog)

  @checkpoint(edit drive)
}

// Makes some changes atomically, along with the new contents of their sectors.
pub fn Volume.commit_sectors<D: Device>(edit self, edit drive: Drive<D>, records: [Record]) {
  proved require @is_ready(drive)
  claim if succeeds { @is_ready(drive) } else { fails DeviceError(_) and drive.has_failed }

  claim if succeeds {
    @keeps_others(drive.writes, old self, old drive.writes, names_in(records))
  }

  claim if succeeds { @has_made(records, old self) and @has_all_waiting(records) }
  claim @commits.count <= old @commits.count + 1

  proof sectors_have_one_owner(@catalog)
  if records.all(record => record.sectors.is_empty()) { return @commit(edit drive, records) }
  body = encoding.encode_entry(records)
  if not @journal.has_room(body.size) { @checkpoint(edit drive) }
  @append(edit drive, records, body)
}

fn Volume.append<D: Device>(edit self, edit drive: Drive<D>, records: [Record], body: [u8]) {
  proved require encoding.is_body_of(body, records)
  proved require @is_ready(drive)
  claim if succeeds { @is_ready(drive) } else { fails DeviceError(_) and drive.has_failed }

  claim (old self).is_spared(drive.writes, old drive.writes)
  claim @commits.count <= old @commits.count + 1
  claim if succeeds { @has_made(records, old self) and @has_all_waiting(records) }
  claim if succeeds {
    @keeps_others(drive.writes, old self, old drive.writes, names_in(records))
  }

  proof sectors_have_one_owner(@catalog)
  @journal.append(edit drive, body)
  spec before = self
  if not @apply_all(records) { panic("a new change has been checked") }
  @log = proof_only(@log + [records])
  proof follows_one_more(before, self, @saved, @log)
}

// Overwrites one sector where it lies, which the disk does atomically.
pub fn Volume.patch<D: Device>(
  edit self,
  edit drive: Drive<D>,
  sector: Int,
  bytes: [u8; sector_size],
) {
  // A checkpoint or a recovery would copy the journal's older bytes over the patch.
  proved require not @backlog.holds(sector) and drive.is_settled()
  claim drive.writes == old drive.writes + [Transfer { first: sector, bytes }]
  claim @newest(drive.writes, sector) == bytes
  claim identical(self, Volume {
    ..old self,
    patches: @patches,
    commits: proof_only((old @commits).next()),
  })

  claim if (old self).is_intact() { @is_intact() }
  claim if succeeds { drive.is_settled() } else { fails DeviceError(_) and drive.has_failed }

  @commits = proof_only(@commits.next())
  drive.switch(sector, bytes)
  @patches.note(sector)
}

// Writes whole sectors for a redirect, without flushing.
pub fn Volume.write_unused<D: Device>(self, edit drive: Drive<D>, first: Int, sectors: [u8]) {
  // No file has them, and nothing older will be copied over them.
  proved require every sector in first..first + sectors.size / sector_size {
    @catalog.data_area.has(block_of(sector))
      and @catalog.space.has(block_of(sector))
      and not @backlog.holds(sector)
  }

  claim @is_spared(drive.writes, old drive.writes)
  claim every sector: Int {
    if @catalog.is_in_use(sector) {
      @newest(drive.writes, sector) == @newest(old drive.writes, sector)
    }
  }

  drive.write(first, sectors)
}

// Copies the journaled sectors home, saves the file table, and empties the journal.
pub fn Volume.checkpoint<D: Device>(edit self, edit drive: Drive<D>) {
  proved require @is_sound() and not drive.has_failed
  claim if succeeds { @is_ready(drive) } else { fails DeviceError(_) and drive.has_failed }

  // Until it switches the superblock, a recovery finds all that it would have before. By then, the
  // new generation is ready.
  claim if succeeds or not (old self).is_spared(drive.writes, old drive.writes) {
    (old self).is_switched(drive.writes, old drive.writes)
      and (old self).is_prepared(drive.writes[..drive.writes.size - 1])
  }

  // Nor does it touch the blocks that a change has just freed, which the old table still names.
  claim every sector: Int {
    if sector >= old @journal.start and not (old @backlog).holds(sector) {
      latest(drive.writes, sector) == latest(old drive.writes, sector)
    }
  }

  // It changes no file. In particular, it never puts older bytes over newer ones.
  claim identical(@catalog, old @catalog)
  claim every sector: Int {
    if succeeds and @catalog.is_in_use(sector) {
      @newest(drive.writes, sector) == (old self).newest(old drive.writes, sector)
    }
  }

  @backlog.copy_home(edit drive)
  superblock = @save_table(edit drive)
  drive.flush()
  prove (old self).is_spared(drive.writes, old drive.writes)
    and (old self).is_prepared(drive.writes)
  drive.switch(0, superblock.encode())
  @journal = Journal(@layout, superblock.generation)
  @table_sectors = superblock.table_size.ceil_div(sector_size)
  @saved = proof_only(@catalog)
  @log = proof_only([])
}

// Writes the next generation's table, without flushing, and returns the superblock that names it.
fn Volume.save_table<D: Device>(self, edit drive: Drive<D>) -> Superblock {
  proved require @catalog.is_sound() and not drive.has_failed
  claim drive.has_failed == fails and if fails { fails DeviceError(_) }
  claim drive.writes.last() is some(written)
    and drive.writes == old drive.writes + [written]
    and written.first == @table_start(@journal.generation + 1)
    and written.bytes.size <= @layout.table_sectors * sector_size
    and if succeeds {
      result.generation == @journal.generation + 1
        and 0 <= result.table_size <= written.bytes.size
        and encoding.is_table_of(written.bytes[..result.table_size], @catalog)
    } else {
      true
    }

  var table = List<u8>()
  encoding.put_table(edit table, @catalog)
  superblock = Superblock {
    layout: @layout,
    generation: @journal.generation + 1,
    table_size: table.size,
    table_checksum: crc.crc64(0, table),
  }

  table.grow_to(table.size.round_up(sector_size), 0)
  if table.size > @layout.table_sectors * sector_size {
    panic("a slot has room for the largest table")
  }

  drive.write(@layout.table_start(superblock.generation), table)
  superblock
}
