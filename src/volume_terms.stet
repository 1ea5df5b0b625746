// The terms of a volume's claims. None of this runs.
part of volume

pub spec data Commits { count: Int }

spec fn Commits.next(self) -> Commits { Commits { count: @count + 1 } }

// How each change finds the volume and its disk, and leaves them unless the disk fails.
pub spec fn Volume.is_ready<D: Device>(self, drive: Drive<D>) -> Bool {
  @is_intact() and drive.is_settled()
}

pub spec fn Volume.is_intact(self) -> Bool {
  opaque
  @is_sound() and @is_recoverable()
}

// Nothing waits to be copied home to a free block, where it would overwrite the next redirect.
pub spec fn Volume.is_sound(self) -> Bool {
  @catalog.is_sound() and every sector: Int {
    if @backlog.holds(sector) { @catalog.is_in_use(sector) }
  }
}

// A proof's lists have no limit, but one that a recovery returns has this one.
const max_list_size = 1 << 48

// The files and the waiting sectors are just what the saved table and the journal's entries say.
spec fn Volume.is_recoverable(self) -> Bool {
  @log.size == @journal.bodies.size
    and (every index, records in @log {
      records.size <= max_list_size and encoding.is_body_of(@journal.bodies[index], records)
    })
    and @follows(@saved, joined(@log))
}

spec fn joined(entries: [List<Record>]) -> List<Record> { entries.flat_map(records => records) }

spec fn Volume.follows(self, saved: Catalog, log: [Record]) -> Bool {
  (every name: Text { @catalog.shape(name) == shape_after(saved, log, name) })
    and every sector: Int {
      @backlog.get(sector) == waiting_after(saved, none, log, sector)
    }
}

// Whether a recovery depends on what this sector of the disk holds. Those are the superblock, the
// table that it names, the journal's entries, and each sector of a file that no entry replaces.
spec fn Volume.needs(self, sector: Int) -> Bool {
  sector == 0
    or 0 <= sector - @table_start(@journal.generation) < @layout.table_sectors
    or 0 <= sector - @journal.start < @journal.used
    or (@catalog.is_in_use(sector) and not @backlog.holds(sector))
}

spec fn Volume.table_start(self, generation: Int) -> Int {
  1 + generation % 2 * @layout.table_sectors
}

// Whether the writes since `before` have left alone all that a recovery depends on.
spec fn Volume.is_spared(self, writes: [Transfer], before: [Transfer]) -> Bool {
  every sector: Int {
    if @needs(sector) { latest(writes, sector) == latest(before, sector) }
  }
}

// Whether the last of the writes was the superblock's, and the others spared this volume.
spec fn Volume.is_switched(self, writes: [Transfer], before: [Transfer]) -> Bool {
  writes.last() is some(last)
    and last.first == 0
    and last.bytes.size == sector_size
    and @is_spared(writes[..writes.size - 1], before)
}

// Whether the writes have copied home all that's waiting, and then put a table of the files in the
// other slot.
spec fn Volume.is_prepared(self, writes: [Transfer]) -> Bool {
  (every sector: Int {
    if @backlog.holds(sector) { latest(writes, sector) == @backlog.get(sector) }
  })
    and writes.last() is some(table)
    and table.first == @table_start(@journal.generation + 1)
    and any size in 0..=table.bytes.size { encoding.is_table_of(table.bytes[..size], @catalog) }
}

// The newest bytes of a file's sector, or none if it hasn't been written since the mount.
pub spec fn Volume.newest(self, writes: [Transfer], sector: Int) -> List<u8>? {
  if @backlog.holds(sector) { @backlog.get(sector) } else { latest(writes, sector) }
}

// Whether each file now has the size and the blocks that the records give it.
pub spec fn Volume.has_made(self, records: [Record], before: Volume) -> Bool {
  every name: Text {
    @catalog.shape(name) == shape_after(before.catalog, records, name)
  }
}

// Whether the record's bytes are the ones that wait for those sectors of its file.
spec fn Volume.has_waiting(self, record: Record) -> Bool {
  blocks = @catalog.shape(record.change.name())?.blocks else []
  every index in 0..record.sectors.size / sector_size {
    sector = home(blocks, record.first + index)
    @catalog.gives(record.change.name(), sector)
      and @backlog.get(sector) == sector_of(record.sectors, index)
  }
}

// Whether that's so of each record that's the last one for its file.
spec fn Volume.has_all_waiting(self, records: [Record]) -> Bool {
  every index, record in records {
    @has_waiting(record) or any later in index + 1..records.size {
      records[later].change.name() == record.change.name()
    }
  }
}

pub spec fn names_in(records: [Record]) -> List<Str> { records.map(record => record.change.name()) }

// Whether every file but these has the size, the blocks and the bytes that it had before.
pub spec fn Volume.keeps_others(
  self,
  writes: [Transfer],
  before: Volume,
  earlier: [Transfer],
  names: [Str],
) -> Bool {
  every other: Text {
    names.has(other)
      or (@catalog.shape(other) == before.catalog.shape(other) and every sector: Int {
        if before.catalog.gives(other, sector) {
          @newest(writes, sector) == before.newest(earlier, sector)
        }
      })
  }
}

// Whether every file but these has the size, the blocks and the waiting bytes that it had before.
spec fn Volume.keeps_waiting(self, before: Volume, names: [Str]) -> Bool {
  every other: Text {
    names.has(other)
      or (@catalog.shape(other) == before.catalog.shape(other) and every sector: Int {
        if before.catalog.gives(other, sector) {
          @backlog.get(sector) == before.backlog.get(sector)
        }
      })
  }
}

spec fn Volume.has_no_more_waiting(self, before: Volume) -> Bool {
  every sector: Int {
    if @backlog.holds(sector) { before.backlog.holds(sector) }
  }
}

// Whether these are the table and the entries that this volume has written.
spec fn Volume.wrote(self, table: [u8], bodies: [List<u8>]) -> Bool {
  encoding.is_table_of(table, @saved) and bodies == @journal.bodies
}

// Whether this is `before` with the record applied.
spec fn Volume.is_after(self, before: Volume, record: Record) -> Bool {
  shape = before.catalog.shape(record.change.name())
  (every name: Text {
    @catalog.shape(name)
      == if name == record.change.name() {
        record.change.shape_after(shape)
      } else {
        before.catalog.shape(name)
      }
  })
    and every sector: Int {
      @backlog.get(sector)
        == waiting_after_record(record, shape, sector, before.backlog.get(sector))
    }
}

// Whether this is `before` with all of the records applied.
spec fn Volume.is_after_all(self, before: Volume, records: [Record]) -> Bool {
  @has_made(records, before) and every sector: Int {
    @backlog.get(sector)
      == waiting_after(before.catalog, before.backlog.get(sector), records, sector)
  }
}

proof fn applies_one_more(start: Volume, before: Volume, after: Volume, records: [Record]) {
  require records.size > 0, before.is_after_all(start, records[..records.size - 1])
  require after.is_after(before, records[records.size - 1])
  claim after.is_after_all(start, records)
}

proof fn follows_one_more(before: Volume, after: Volume, saved: Catalog, log: [List<Record>]) {
  require log.size > 0, before.follows(saved, joined(log[..log.size - 1]))
  require after.is_after_all(before, log[log.size - 1])
  claim after.follows(saved, joined(log))

  spec earlier = joined(log[..log.size - 1])
  replays_in_two_stages(saved, earlier, before.catalog, log[log.size - 1])
}

proof fn waits_one_more(before: Volume, after: Volume, records: [Record]) {
  require records.size > 0, before.has_all_waiting(records[..records.size - 1])
  require after.has_waiting(records[records.size - 1])
  require after.keeps_waiting(before, [records[records.size - 1].change.name()])
  claim after.has_all_waiting(records)
}
