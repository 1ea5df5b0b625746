// Says what a file table and the journal's records after it mean. The running system is proved to
// stay in step with this, and a recovery to arrive at it, so the two agree.
import ./catalog { Catalog, Change, Shape, block_of, index_at }
import ./device { sector_of, sector_size }
import ./encoding { Record }

pub spec fn shape_after(saved: Catalog, log: [Record], name: Str) -> Shape? {
  last = log.last() else return saved.shape(name)
  before = shape_after(saved, log[..log.size - 1], name)
  if name == last.change.name() { last.change.shape_after(before) } else { before }
}

// The bytes that wait to be copied home to this sector of the disk, if `first` did before the log.
// A recovery starts with none.
pub spec fn waiting_after(
  saved: Catalog,
  first: List<u8>?,
  log: [Record],
  sector: Int,
) -> List<u8>? {
  last = log.last() else return first
  earlier = log[..log.size - 1]
  shape = shape_after(saved, earlier, last.change.name())
  waiting_after_record(last, shape, sector, waiting_after(saved, first, earlier, sector))
}

// A record's bytes replace older ones, and it drops the older ones of any block that it frees.
// `shape` is its file's, and `older` is what was waiting for the sector, both before the record.
pub spec fn waiting_after_record(
  record: Record,
  shape: Shape?,
  sector: Int,
  older: List<u8>?,
) -> List<u8>? {
  blocks = record.change.shape_after(shape)?.blocks else []
  if index_at(blocks, record.first, record.sectors.size / sector_size, sector) is some(index) {
    return sector_of(record.sectors, index)
  }

  if record.change.freed(shape).has(block_of(sector)) { none } else { older }
}

// Replaying `log` and then `more` is the same as replaying them both together.
pub proof fn replays_in_two_stages(
  saved: Catalog,
  log: [Record],
  between: Catalog,
  more: [Record],
) {
  require every name: Text { between.shape(name) == shape_after(saved, log, name) }
  claim every name: Text {
    shape_after(saved, log + more, name) == shape_after(between, more, name)
  }

  claim every sector: Int {
    waiting_after(saved, none, log + more, sector)
      == waiting_after(between, waiting_after(saved, none, log, sector), more, sector)
  }

  if more.size > 0 {
    replays_in_two_stages(saved, log, between, more[..more.size - 1])
  }
}

// The size that a change leaves its file with, or none if it removes it.
pub spec fn size_after(change: Change) -> Int? {
  match change {
    :create(_) => 0
    :remove(_) => none
    :update(update) => update.size
  }
}

// A file has the size that a record gives it, unless a later one gives it another.
pub proof fn keeps_its_size(saved: Catalog, log: [Record], index: Int, name: Str) {
  require 0 <= index < log.size, log[index].change.name() == name
  require every later in index..log.size {
    log[later].change.name() != name
      or size_after(log[later].change) == size_after(log[index].change)
  }

  claim shape_after(saved, log, name)?.size == size_after(log[index].change)

  if index < log.size - 1 { keeps_its_size(saved, log[..log.size - 1], index, name) }
}
