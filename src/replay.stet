// Says what a file table and the journal's records after it mean. The running system is proved to
// stay in step with this, and a recovery to arrive at it, so the two agree.
import ./catalog { Catalog, Shape, block_of, index_at }
import ./device { sector_of, sector_size }
import ./encoding { Record }

pub spec fn shape_after(saved: Catalog, log: [Record], name: Str) -> Shape? {
  last = log.last() else return saved.shape(name)
  before = shape_after(saved, log[..log.size - 1], name)
  if name == last.change.name() { last.change.shape_after(before) } else { before }
}

// The bytes that a recovery would copy home to this sector of the disk.
pub spec fn waiting_after(saved: Catalog, log: [Record], sector: Int) -> List<u8>? {
  last = log.last() else return none
  earlier = log[..log.size - 1]
  shape = shape_after(saved, earlier, last.change.name())
  waiting_after_record(last, shape, sector, waiting_after(saved, earlier, sector))
}

// A record's bytes replace older ones, and it drops the older ones of any block that it frees.
// `shape` is its file's, and `older` is what was waiting for the sector, both before the record.
pub spec fn waiting_after_record(
  record: Record,
  shape: Shape?,
  sector: Int,
  older: List<u8>?,
) -> List<u8>? {
  blocks = record.change.shape_after(shape)?.blocks else []
  if index_at(blocks, record.first, record.sectors.size / sector_size, sector) is some(index) {
    return sector_of(record.sectors, index)
  }

  if record.change.freed(shape).has(block_of(sector)) { none } else { older }
}
