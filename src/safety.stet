// Says when each method is safe for a write, as README.md's table does. It's what the claims mean
// by "safe", so it mustn't be written in terms of the code that plans a write.
import ./catalog { File, Update, block_size, home }
import ./choice { Method }
import ./device { sector_size }
import ./edits { Edit }
import ./encoding
import ./journal
import ./volume { Volume }

pub spec fn is_safe(state: Volume, change: Edit, method: Method) -> Bool {
  file = state.catalog.files.get(change.name) else return false
  free = state.catalog.space.total
  match method {
    :patch => change.size == file.size
      and touched(change, sector_size) == 1
      and not state.backlog.holds(home(file.blocks.list, change.start / sector_size))
    :journal => growth(file, change) <= free and entry_fits(state, file, change)
    :redirect => touched(change, block_size) <= free
  }
}

// How many sectors or blocks the write has any bytes in.
spec fn touched(change: Edit, unit: Int) -> Int {
  require unit > 0

  count = change.zeros + change.bytes.size
  if count == 0 { 0 } else { (change.start + count - 1) / unit - change.start / unit + 1 }
}

// How many blocks the write adds to the file.
spec fn growth(file: File, change: Edit) -> Int {
  max(change.size.ceil_div(block_size) - file.blocks.count, 0)
}

// An entry lists the blocks that it adds, so its size depends a little on which ones are found.
spec fn entry_fits(state: Volume, file: File, change: Edit) -> Bool {
  var update = Update { name: change.name, size: change.size }
  if growth(file, change) > 0 {
    had = file.blocks.count
    fresh = state.catalog.space.find(growth(file, change), file.blocks.seamless_at(had)) else []
    update = Update { ..update, position: had, fresh }
  }

  size = encoding.size_of_record(update, change.start / sector_size, touched(change, sector_size))
  journal.could_hold(state.journal.capacity, size)
}
