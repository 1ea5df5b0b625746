// Says when each method is safe for a write, as README.md's table does. It's what the claims mean
// by "safe", so it mustn't be written in terms of the code that plans a write.
import ./catalog { File, Update, block_size, home }
import ./choice { Method }
import ./device { sector_size }
import ./edits { Edit, Piece }
import ./encoding
import ./journal
import ./volume { Volume }

pub spec fn is_safe(state: Volume, change: Edit, method: Method) -> Bool {
  file = state.catalog.files.get(change.name) else return false
  free = state.catalog.space.total
  match method {
    :patch => change.size == file.size
      and touched(change, sector_size) == 1
      and not state.backlog.holds(home(file.blocks.list, change.pieces[0].start / sector_size))
    :journal => growth(file, change) <= free and entry_fits(state, file, change)
    :redirect => touched(change, block_size) <= free
  }
}

// The sectors or blocks from `first` up to `end`.
spec data Stretch { first: Int, end: Int }

// The separate stretches of sectors or blocks that the pieces have any bytes in.
spec fn stretches(pieces: [Piece], unit: Int) -> List<Stretch> {
  require unit > 0

  last = pieces.last() else return []
  earlier = stretches(pieces[..pieces.size - 1], unit)
  first = last.start / unit
  end = (last.start + last.zeros + last.bytes.size - 1) / unit + 1
  if earlier.last() is some(before) and first <= before.end {
    earlier[..earlier.size - 1] + [Stretch { first: before.first, end }]
  } else {
    earlier + [Stretch { first, end }]
  }
}

// How many sectors or blocks the edit has any bytes in.
spec fn touched(change: Edit, unit: Int) -> Int {
  require unit > 0

  stretches(change.pieces, unit).sum(stretch => stretch.end - stretch.first)
}

// How many blocks the write adds to the file.
spec fn growth(file: File, change: Edit) -> Int {
  max(change.size.ceil_div(block_size) - file.blocks.count, 0)
}

// An entry lists the blocks that it adds, so its size depends a little on which ones are found.
spec fn entry_fits(state: Volume, file: File, change: Edit) -> Bool {
  plain = Update { name: change.name, size: change.size }
  var last = plain
  if growth(file, change) > 0 {
    had = file.blocks.count
    fresh = state.catalog.space.find(growth(file, change), file.blocks.seamless_at(had)) else []
    last = Update { ..plain, position: had, fresh }
  }

  all = stretches(change.pieces, sector_size)
  final = all.last() else Stretch { first: 0, end: 0 }
  sizes =
    all[..max(all.size - 1, 0)].map(stretch => size_of(plain, stretch)) + [size_of(last, final)]
  journal.could_hold(state.journal.capacity, encoding.size_of_entry(sizes))
}

spec fn size_of(update: Update, sectors: Stretch) -> Int {
  encoding.size_of_record(update, sectors.first, sectors.end - sectors.first)
}
