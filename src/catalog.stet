// Which files exist, where their blocks are, and which blocks are free.
import ./block_map { BlockMap }
import ./device { sector_size }
import ./errors { Error, max_name_size }
import ./history { History }
import ./space { FreeSpace, Run }

pub const sectors_per_block = 8
pub const block_size = sectors_per_block * sector_size

// The bytes of the last block that lie past `size` are arbitrary. Nobody sees them, since a write
// that lengthens a file supplies every new byte.
pub data File { size: Int = 0, blocks: BlockMap, history: History }

// Gives a file a new size, and puts the free blocks `fresh` in it from the block at `position`.
pub data Update { name: Str, size: Int, position: Int = 0, fresh: List<Run> = [] }

pub type Change = create(Str) | remove(Str) | update(Update)

pub type Catalog {
  pub readonly files: Map<Text, File>,
  pub readonly space: FreeSpace,
  max_files: Int,
}

pub fn Catalog.new(data_area: Run, max_files: Int) -> Catalog {
  Catalog { files: Map(), space: FreeSpace(data_area), max_files }
}

pub fn Catalog.file(self, name: Str) -> read File fails Error {
  @files.get(name) else fail :missing
}

// A history is only a hint, so it changes without being journaled, and is saved by checkpoints.
pub fn Catalog.history(edit self, name: Str) -> edit History {
  (@files.get(name) else panic("the caller has found the file")).history
}

pub fn Catalog.check_can_create(self, name: Str) fails Error {
  if not 1 <= name.size <= max_name_size { fail :bad_name }
  if @files.has(name) { fail :exists }
  if @files.size >= @max_files { fail :too_many_files }
}

// Makes a change, whether it's new or was read from the disk, and returns the blocks that it freed.
// It returns none for a change that makes no sense, and the catalog mustn't be used after that.
pub fn Catalog.apply(edit self, change: Change) -> List<Run>? {
  freed = match change {
    :create(name) => {
      @check_can_create(name) catch _ { return none }
      @files[name] = File { blocks: BlockMap(), history: History() }
      List<Run>()
    }
    :remove(name) => (try @files.swap_remove(name)).blocks.all_runs()
    :update(update) => try @update_file(update)
  }

  for run in freed { @space.release(run) }
  freed
}

fn Catalog.update_file(edit self, update: Update) -> List<Run>? {
  edit file = try @files.get(update.name)
  if update.position > file.blocks.count { return none }
  for run in update.fresh {
    if run.count <= 0 or not @space.occupy(run) { return none }
  }

  var freed = file.blocks.replace(update.position, update.fresh)
  needed = update.size.ceil_div(block_size)
  if needed > file.blocks.count { return none }
  freed.append(file.blocks.truncate(needed))
  file.size = update.size
  freed
}

// `count` sectors that lie side by side both in a file, from `in_file`, and on the disk.
pub data Extent { in_file: Int, on_disk: Int, count: Int }

// The part of a buffer that goes with this extent, if the buffer starts at the file's sector
// `first`.
pub fn Extent.byte_range(self, first: Int) -> (Int, Int) {
  ((@in_file - first) * sector_size, (@in_file - first + @count) * sector_size)
}

pub type Extents { blocks: read BlockMap, at: Int, end: Int }

// Says where `count` of the file's sectors are, from `first` onward.
pub fn File.extents(self, first: Int, count: Int) -> Extents {
  Extents { blocks: @blocks, at: first, end: first + count }
}

pub fn File.on_disk(self, sector: Int) -> Int {
  @blocks.run_at(sector / sectors_per_block).start * sectors_per_block + sector % sectors_per_block
}

pub Extents is Iterator {
  fn next(edit self) -> Extent? {
    if @at == @end { return none }
    run = @blocks.run_at(@at / sectors_per_block)
    on_disk = run.start * sectors_per_block + @at % sectors_per_block
    count = min(run.end() * sectors_per_block - on_disk, @end - @at)
    @at += count
    Extent { in_file: @at - count, on_disk, count }
  }
}

// Says where the fresh blocks are, as far as the file's sector `end`.
pub fn Update.extents(self, end: Int) -> List<Extent> {
  var extents = List<Extent>(), in_file = @position * sectors_per_block
  for run in @fresh {
    count = min(run.count * sectors_per_block, end - in_file)
    extents.push(Extent { in_file, on_disk: run.start * sectors_per_block, count })
    in_file += count
  }

  extents
}
