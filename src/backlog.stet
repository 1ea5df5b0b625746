// The sectors that have been journaled and not yet copied home. They wait for the next checkpoint,
// so a sector that's journaled many times is copied once, and neighbors are copied together.
//
// After a crash, replaying the journal rebuilds the backlog and copies it home. So these are
// exactly the sectors that a recovery would overwrite.
import sorted { SortedMap }
import ./device { Device, sector_size }
import ./drive { Drive }

// `slots` says where in `bytes` each sector is. It never has more than the journal does.
pub type Backlog { slots: SortedMap<Int, Int>, bytes: List<u8> = [] }
  claim @slots.is_valid()

pub spec fn Backlog.holds(self, sector: Int) -> Bool {
  Int.min_value() <= sector <= Int.max_value() and @slots.has(sector)
}

pub fn Backlog.new() -> Backlog { Backlog { slots: SortedMap() } }

pub fn Backlog.has(self, sector: Int) -> Bool {
  claim result == @holds(sector)

  @slots.has(sector)
}

pub fn Backlog.count_in(self, first: Int, count: Int) -> Int {
  @slots.iter().at_least(first).less_than(first + count).count()
}

pub fn Backlog.put(edit self, first: Int, sectors: [u8]) {
  for index in 0..sectors.size / sector_size {
    bytes = sectors[index * sector_size..(index + 1) * sector_size]
    at = copy @slots.get_or_insert(first + index, @bytes.size)
    if at == @bytes.size {
      @bytes.extend(bytes)
    } else {
      @bytes[at..at + sector_size].copy_from(bytes)
    }
  }
}

// Drops sectors that no file has any longer. Otherwise copying them home would overwrite whatever
// is put there next.
pub fn Backlog.forget(edit self, first: Int, count: Int) {
  for sector in @slots.iter().at_least(first).less_than(first + count).map((key, _) => key) {
    _ = @slots.remove(sector)
  }
}

// Reads the newest contents of sectors, and spares the disk if they're all here.
pub fn Backlog.read<D: Device>(self, edit drive: Drive<D>, first: Int, edit into: [u8]) {
  count = into.size / sector_size
  if @count_in(first, count) < count { drive.read(first, edit into) }
  for entry in @slots.iter().at_least(first).less_than(first + count) {
    at = (entry.key - first) * sector_size
    into[at..at + sector_size].copy_from(@bytes[entry.value..entry.value + sector_size])
  }
}

// Writes the sectors in the disk's order, without flushing, and empties the backlog.
pub fn Backlog.copy_home<D: Device>(edit self, edit drive: Drive<D>) {
  var stretch = List<u8>(), first = 0
  for entry in @slots.iter() {
    if entry.key != first + stretch.size / sector_size {
      drive.write(first, stretch)
      stretch.clear()
      first = entry.key
    }

    stretch.extend(@bytes[entry.value..entry.value + sector_size])
  }

  drive.write(first, stretch)
  @slots.clear()
  @bytes.clear()
}
