// Says when each method is safe for a write, as README.md's table does. It's what the claims mean
// by "safe", so it mustn't be written in terms of the code that plans a write.
import ./catalog { File, Update, block_size, home }
import ./choice { Method }
import ./device { sector_size }
import ./edits { Edit, Outcome, Splice }
import ./encoding
import ./journal
import ./space { Need, Run }
import ./volume { Volume }

pub spec fn is_safe(state: Volume, outcome: Outcome, method: Method) -> Bool {
  free = state.catalog.space.total
  match method {
    :patch => outcome.removed.is_empty()
      and outcome.created.is_empty()
      and outcome.edits is [change]
      and change.size == (old_file(state, change)?.size else 0)
      and touched(change, sector_size) == 1
      and not state.backlog.holds(first_sector(state, outcome))
    :journal =>
      outcome.edits.sum(change => growth(state, change)) <= free and entry_fits(state, outcome)
    :redirect => outcome.edits.sum(change => touched(change, block_size)) <= free
  }
}

// The file that an edit starts with. A new one has no size and no blocks.
spec fn old_file(state: Volume, change: Edit) -> File? {
  if change.is_new { none } else { state.catalog.files.get(change.name) }
}

pub spec fn old_blocks(state: Volume, change: Edit) -> List<Int> {
  file = old_file(state, change) else return []
  file.blocks.list
}

// The sector of the disk that has the first byte to be written, which is where a patch would go.
pub spec fn first_sector(state: Volume, outcome: Outcome) -> Int {
  change = outcome.edits.first() else return 0
  home(old_blocks(state, change), (change.splices.first()?.start else 0) / sector_size)
}

pub spec fn end_of(splice: Splice) -> Int { splice.start + splice.zeros + splice.bytes.size }

// Whether each splice has some bytes, and they come after those of the one before.
pub spec fn are_in_order(splices: [Splice]) -> Bool {
  every index, splice in splices {
    0 <= splice.start < end_of(splice)
      and (index == 0 or end_of(splices[index - 1]) <= splice.start)
  }
}

// The sectors or blocks from `first` up to `end`.
pub spec data Stretch { first: Int, end: Int }

// The separate stretches of sectors or blocks that the splices have any bytes in.
pub spec fn stretches(splices: [Splice], unit: Int) -> List<Stretch> {
  require unit > 0

  last = splices.last() else return []
  earlier = stretches(splices[..splices.size - 1], unit)
  first = last.start / unit
  end = (end_of(last) - 1) / unit + 1
  if earlier.last() is some(previous) and first <= previous.end {
    earlier[..earlier.size - 1] + [Stretch { first: previous.first, end }]
  } else {
    earlier + [Stretch { first, end }]
  }
}

// A sector or a block is in a stretch just if some splice has a byte in it, and then it's in only
// one.
pub proof fn stretches_count_each_once(splices: [Splice], unit: Int) {
  require unit == sector_size or unit == block_size, are_in_order(splices)

  spec all = stretches(splices, unit)
  claim every number: Int {
    all.count(stretch => stretch.first <= number < stretch.end) == Int(
      splices.any(splice => splice.start < (number + 1) * unit and number * unit < end_of(splice))
    )
  }

  // The last stretch has the last splice, and no splice goes further.
  claim splices.size == 0
    or (all.last() is some(stretch)
      and stretch.first <= splices[splices.size - 1].start / unit
      and stretch.end == (end_of(splices[splices.size - 1]) - 1) / unit + 1
      and every splice in splices { end_of(splice) <= stretch.end * unit })

  if splices.size > 0 { stretches_count_each_once(splices[..splices.size - 1], unit) }
}

// How many sectors or blocks the edit has any bytes in.
pub spec fn touched(change: Edit, unit: Int) -> Int {
  require unit > 0

  stretches(change.splices, unit).sum(stretch => stretch.end - stretch.first)
}

// How many blocks the edit adds to its file.
pub spec fn growth(state: Volume, change: Edit) -> Int {
  max(change.size.ceil_div(block_size) - old_blocks(state, change).size, 0)
}

// An entry lists the blocks that it adds, so its size depends a little on which ones are found.
spec fn entry_fits(state: Volume, outcome: Outcome) -> Bool {
  needs = outcome.edits.map(change => need_of(state, change))
  found = state.catalog.space.find_each(needs) else return false
  sizes = naming_sizes(outcome) + all_sizes(state, outcome.edits, found)
  journal.could_hold(state.journal.capacity, encoding.size_of_entry(sizes))
}

// A file prefers to grow into the blocks that follow its last one.
pub spec fn need_of(state: Volume, change: Edit) -> Need {
  count = growth(state, change)
  file = old_file(state, change) else return Need { count }
  last = file.blocks.list.last() else return Need { count }
  Need { count, preferred: if count == 0 { none } else { last.checked_add(1) } }
}

// The sizes of the records that remove and create files.
pub spec fn naming_sizes(outcome: Outcome) -> List<Int> {
  outcome.removed.map(encoding.size_of_naming) + outcome.created.map(encoding.size_of_naming)
}

// The sizes of the edits' records, given the blocks that were found for each.
pub spec fn all_sizes(state: Volume, edits: [Edit], found: [List<Run>]) -> List<Int> {
  last = edits.last() else return []
  fresh = found.get(edits.size - 1) else return []
  all_sizes(state, edits[..edits.size - 1], found) + sizes_of(state, last, fresh)
}

// An edit has a record for each stretch of sectors, or else just one. The last adds the blocks.
pub spec fn sizes_of(state: Volume, change: Edit, fresh: List<Run>) -> List<Int> {
  plain = Update { name: change.name, size: change.size }
  had = old_blocks(state, change).size
  growing = if fresh.is_empty() { plain } else { Update { ..plain, position: had, fresh } }
  all = stretches(change.splices, sector_size)
  last = all.last() else return [encoding.size_of_record(growing, 0, 0)]
  all[..all.size - 1].map(stretch => size_of(plain, stretch)) + [size_of(growing, last)]
}

spec fn size_of(update: Update, sectors: Stretch) -> Int {
  encoding.size_of_record(update, sectors.first, sectors.end - sectors.first)
}
