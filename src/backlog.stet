// The sectors that have been journaled and not yet copied home. They wait for the next checkpoint,
// so a sector that's journaled many times is copied once, and neighbors are copied together.
//
// After a crash, replaying the journal rebuilds the backlog and copies it home. So these are
// exactly the sectors that a recovery would overwrite.
import sorted { SortedMap }
import ./catalog { File, block_of, home, index_at, sectors_per_block }
import ./device { Device, DeviceError, sector_of, sector_size }
import ./drive { Drive, latest }
import ./space { Run, has_each_block_once, listed }

// `slots` says where in `bytes` each sector is. It never has more than the journal does.
pub type Backlog { slots: SortedMap<Int, Int>, bytes: List<u8> = [] }
  claim @slots.is_valid()
  claim every slot in @slots.entries() { 0 <= slot.value <= @bytes.size - sector_size }
  claim every a in @slots.entries() {
    every b in @slots.entries() { a.key == b.key or (a.value - b.value).abs() >= sector_size }
  }

pub spec fn Backlog.holds(self, sector: Int) -> Bool {
  Int.min_value() <= sector <= Int.max_value() and @slots.has(sector)
}

// The bytes that are waiting for this sector.
pub spec fn Backlog.get(self, sector: Int) -> List<u8>? {
  if not @holds(sector) { return none }
  at = try @slots.get(sector)
  @bytes[at..at + sector_size]
}

pub fn Backlog.new() -> Backlog {
  claim every sector: Int { not result.holds(sector) }

  Backlog { slots: SortedMap() }
}

pub fn Backlog.has(self, sector: Int) -> Bool {
  claim result == @holds(sector)

  @slots.has(sector)
}

// Most ranges are short, so walking to the end of one is quicker than searching for it.
pub fn Backlog.count_in(self, first: Int, count: Int) -> Int {
  var held = 0
  for entry in @slots.iter().at_least(first) {
    if entry.key >= first + count { break }
    held += 1
  }

  held
}

// Newer bytes replace older ones.
pub fn Backlog.put(edit self, first: Int, sectors: [u8]) {
  claim every sector in first..first + sectors.size / sector_size { @holds(sector) }
  claim every sector: Int {
    @get(sector)
      == if first <= sector < first + sectors.size / sector_size {
        sector_of(sectors, sector - first)
      } else {
        (old self).get(sector)
      }
  }

  for index in 0..sectors.size / sector_size {
    @put_one(first + index, sectors[index * sector_size..(index + 1) * sector_size])
  }
}

fn Backlog.put_one(edit self, sector: Int, bytes: [u8]) {
  proved require bytes.size == sector_size
  claim @get(sector) == bytes
  claim every other: Int { other == sector or @get(other) == (old self).get(other) }

  if @slots.get(sector) is some(at) {
    @bytes[at..at + sector_size].copy_from(bytes)
  } else {
    _ = @slots.put(sector, @bytes.size)
    @bytes.extend(bytes)
  }
}

// Drops sectors that no file has any longer. Otherwise copying them home would overwrite whatever
// is put there next.
pub fn Backlog.forget(edit self, first: Int, count: Int) {
  claim every sector: Int {
    @get(sector) == if first <= sector < first + count { none } else { (old self).get(sector) }
  }

  while @slots.iter().at_least(first).less_than(first + count).first()?.key is some(sector) {
    invariant every key: Int {
      @slots.get(key) == (old @slots).get(key)
        or (first <= key < first + count and not @slots.has(key))
    }

    _ = @slots.remove(sector)
  }
}

pub fn Backlog.forget_blocks(edit self, runs: [Run]) {
  claim every sector: Int {
    @get(sector) == if listed(runs).has(block_of(sector)) { none } else { (old self).get(sector) }
  }

  for done, run in runs {
    invariant every sector: Int {
      @get(sector)
        == if listed(runs[..done]).has(block_of(sector)) { none } else { (old self).get(sector) }
    }

    @forget(run.start * sectors_per_block, run.count * sectors_per_block)
    proof has_each_block_once(run)
  }
}

// Puts a file's sectors from `first` onward, each at its home on the disk.
pub fn Backlog.put_in_file(edit self, file: File, first: Int, sectors: [u8]) {
  spec blocks = file.blocks.list
  spec count = sectors.size / sector_size
  claim count == 0 or (0 <= first and first + count <= blocks.size * sectors_per_block)
  claim every at in first..first + count { @holds(home(blocks, at)) }
  claim every sector: Int {
    @get(sector)
      == if index_at(blocks, first, count, sector) is some(index) {
        sector_of(sectors, index)
      } else {
        (old self).get(sector)
      }
  }

  for extent in file.extents(first, sectors.size / sector_size) {
    invariant _rest.blocks.list == blocks
      and 0 <= first <= _rest.at <= _rest.end
      and _rest.end == first + count
    invariant every at in first.._rest.at { @holds(home(blocks, at)) }
    invariant _rest.at == first or _rest.at <= blocks.size * sectors_per_block
    invariant every sector: Int {
      @get(sector)
        == if index_at(blocks, first, _rest.at - first, sector) is some(index) {
          sector_of(sectors, index)
        } else {
          (old self).get(sector)
        }
    }

    (start, end) = extent.byte_range(first)
    spec done = extent.in_file - first
    prove every sector: Int {
      index_at(blocks, first, done + extent.count, sector)
        == if extent.on_disk <= sector < extent.on_disk + extent.count {
          done + sector - extent.on_disk
        } else {
          index_at(blocks, first, done, sector)
        }
    } by {
      prove if extent.on_disk <= sector < extent.on_disk + extent.count {
        home(blocks, extent.in_file + sector - extent.on_disk) == sector
      }
    }

    @put(extent.on_disk, sectors[start..end])
  }
}

// Reads the newest contents of sectors, and spares the disk if they're all here.
pub fn Backlog.read<D: Device>(self, edit drive: Drive<D>, first: Int, edit into: [u8]) {
  count = into.size / sector_size
  held = @count_in(first, count)
  if held < count { drive.read(first, edit into) }
  if held == 0 { return }
  for entry in @slots.iter().at_least(first).less_than(first + count) {
    at = (entry.key - first) * sector_size
    into[at..at + sector_size].copy_from(@bytes[entry.value..entry.value + sector_size])
  }
}

// The same, for some of one sector, from its byte `start`.
pub fn Backlog.read_within_sector<D: Device>(
  self,
  edit drive: Drive<D>,
  sector: Int,
  start: Size,
  edit into: [u8],
) {
  require start + into.size <= sector_size

  at = @slots.get(sector) else return drive.read_within_sector(sector, start, edit into)
  into.copy_from(@bytes[at + start..at + start + into.size])
}

// Writes the sectors in the disk's order, without flushing, and empties the backlog.
pub fn Backlog.copy_home<D: Device>(edit self, edit drive: Drive<D>) {
  claim if succeeds {
    every sector: Int { not @holds(sector) }
  } else {
    identical(self, old self)
  }

  // It writes nothing but the waiting bytes, each to its own sector, and misses none.
  claim every sector: Int {
    now = latest(drive.writes, sector)
    if (old self).holds(sector) {
      now == (old self).get(sector) or (fails and now == latest(old drive.writes, sector))
    } else {
      now == latest(old drive.writes, sector)
    }
  }

  claim if not old drive.has_failed {
    drive.has_failed == fails and if fails { fails DeviceError(_) }
  }

  var stretch = List<u8>(), first = 0
  for entry in @slots.iter() {
    invariant stretch.size % sector_size == 0 and drive.has_failed == old drive.has_failed
    invariant every slot in _rest.entries() { @slots.get(slot.key) == slot.value }
    invariant every sector in first..first + stretch.size / sector_size {
      @get(sector) == sector_of(stretch, sector - first)
    }

    invariant every sector: Int {
      now = latest(drive.writes, sector)
      now == latest(old drive.writes, sector) or (@holds(sector) and now == @get(sector))
    }

    invariant every slot in @slots.entries() {
      _rest.entries().has(slot)
        or first <= slot.key < first + stretch.size / sector_size
        or latest(drive.writes, slot.key) == @get(slot.key)
    }

    if entry.key != first + stretch.size / sector_size {
      drive.write(first, stretch)
      stretch.clear()
      first = entry.key
    }

    stretch.extend(@bytes[entry.value..entry.value + sector_size])
  }

  drive.write(first, stretch)
  @slots.clear()
  @bytes.clear()
}
