// Says when each method is safe for a write, as README.md's table does. It's what the claims mean
// by "safe", so it mustn't be written in terms of the code that plans a write.
import ./catalog { Shape, Update, block_size, home }
import ./choice { Method }
import ./device { sector_size }
import ./edits { Edit, Outcome, Piece }
import ./encoding
import ./journal
import ./space { Need, Run }
import ./volume { Volume }

pub spec fn is_safe(state: Volume, outcome: Outcome, method: Method) -> Bool {
  free = state.catalog.space.total
  match method {
    :patch => outcome.removed.is_empty()
      and outcome.created.is_empty()
      and outcome.edits is [change]
      and change.size == before(state, change).size
      and touched(change, sector_size) == 1
      and not state.backlog.holds(first_sector(state, outcome))
    :journal =>
      outcome.edits.sum(change => growth(state, change)) <= free and entry_fits(state, outcome)
    :redirect => outcome.edits.sum(change => touched(change, block_size)) <= free
  }
}

// The size and the blocks that an edit's file starts with.
spec fn before(state: Volume, change: Edit) -> Shape {
  blank = Shape { size: 0, blocks: [] }
  if change.is_new { blank } else { state.catalog.shape(change.name) else blank }
}

// The sector of the disk that has the first byte to be written, which is where a patch would go.
pub spec fn first_sector(state: Volume, outcome: Outcome) -> Int {
  change = outcome.edits.first() else return 0
  home(before(state, change).blocks, (change.pieces.first()?.start else 0) / sector_size)
}

// The sectors or blocks from `first` up to `end`.
spec data Stretch { first: Int, end: Int }

// The separate stretches of sectors or blocks that the pieces have any bytes in.
spec fn stretches(pieces: [Piece], unit: Int) -> List<Stretch> {
  require unit > 0

  last = pieces.last() else return []
  earlier = stretches(pieces[..pieces.size - 1], unit)
  first = last.start / unit
  end = (last.start + last.zeros + last.bytes.size - 1) / unit + 1
  if earlier.last() is some(previous) and first <= previous.end {
    earlier[..earlier.size - 1] + [Stretch { first: previous.first, end }]
  } else {
    earlier + [Stretch { first, end }]
  }
}

// How many sectors or blocks the edit has any bytes in.
spec fn touched(change: Edit, unit: Int) -> Int {
  require unit > 0

  stretches(change.pieces, unit).sum(stretch => stretch.end - stretch.first)
}

// How many blocks the edit adds to its file.
spec fn growth(state: Volume, change: Edit) -> Int {
  max(change.size.ceil_div(block_size) - before(state, change).blocks.size, 0)
}

// An entry lists the blocks that it adds, so its size depends a little on which ones are found.
spec fn entry_fits(state: Volume, outcome: Outcome) -> Bool {
  needs = outcome.edits.map(change => need_of(state, change))
  found = state.catalog.space.find_each(needs) else return false
  sizes = (outcome.removed + outcome.created).map(encoding.size_of_naming)
    + range_list(0, found.size)
      .flat_map(index => sizes_of(state, outcome.edits[index], found[index]))
  journal.could_hold(state.journal.capacity, encoding.size_of_entry(sizes))
}

// A file prefers to grow into the blocks that follow its last one.
spec fn need_of(state: Volume, change: Edit) -> Need {
  count = growth(state, change)
  Need {
    count,
    preferred: if count == 0 {
      none
    } else {
      before(state, change).blocks.last().map(block => block + 1)
    },
  }
}

// An edit has a record for each stretch of sectors, or else just one. The last adds the blocks.
spec fn sizes_of(state: Volume, change: Edit, fresh: List<Run>) -> List<Int> {
  plain = Update { name: change.name, size: change.size }
  had = before(state, change).blocks.size
  growing = if fresh.is_empty() { plain } else { Update { ..plain, position: had, fresh } }
  all = stretches(change.pieces, sector_size)
  last = all.last() else return [encoding.size_of_record(growing, 0, 0)]
  all[..all.size - 1].map(stretch => size_of(plain, stretch)) + [size_of(growing, last)]
}

spec fn size_of(update: Update, sectors: Stretch) -> Int {
  encoding.size_of_record(update, sectors.first, sectors.end - sectors.first)
}
