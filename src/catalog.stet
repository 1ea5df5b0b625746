// Which files exist, where their blocks are, and which blocks are free.
import ./block_map { BlockMap, overwritten }
import ./device { sector_size }
import ./errors { Error, max_name_size }
import ./history { History }
import ./space { FreeSpace, Run, listed }

pub const sectors_per_block = 8
pub const block_size = sectors_per_block * sector_size

// The bytes of the last block that lie past `size` are arbitrary. Nobody sees them, since a write
// that lengthens a file supplies every new byte.
pub data File { size: Int = 0, blocks: BlockMap, history: History }

pub const blank_file = File { blocks: BlockMap(), history: History() }

// Gives a file a new size, and puts the free blocks `fresh` in it from the block at `position`.
pub data Update { name: Str, size: Int, position: Int = 0, fresh: List<Run> = [] }

pub type Change = create(Str) | remove(Str) | update(Update)

// All that a crash has to preserve about a file, apart from what its blocks hold.
pub spec data Shape { size: Int, blocks: List<Int> }

pub spec fn Change.name(self) -> Str {
  match self {
    :create(name) | :remove(name) => name
    :update(update) => update.name
  }
}

// What a change does to the file that it names. One that doesn't exist has no shape.
pub spec fn Change.shape_after(self, before: Shape?) -> Shape? {
  match self {
    :create(_) => Shape { size: 0, blocks: [] }
    :remove(_) => none
    :update(update) => {
      blocks = update.put_in(before?.blocks else [])
      Shape {
        size: update.size,
        blocks: blocks[..update.size.ceil_div(block_size).clamp(0, blocks.size)],
      }
    }
  }
}

// The blocks that a change takes away from the file that it names.
pub spec fn Change.freed(self, before: Shape?) -> List<Int> {
  had = before?.blocks else []
  match self {
    :create(_) => []
    :remove(_) => had
    :update(update) => {
      start = update.position.clamp(0, had.size)
      blocks = update.put_in(had)
      had[start..min(start + listed(update.fresh).size, had.size)]
        + blocks[update.size.ceil_div(block_size).clamp(0, blocks.size)..]
    }
  }
}

spec fn Update.put_in(self, blocks: [Int]) -> List<Int> {
  overwritten(blocks, @position.clamp(0, blocks.size), listed(@fresh))
}

pub spec fn File.shape(self) -> Shape { Shape { size: @size, blocks: @blocks.list } }

pub type Catalog {
  pub readonly files: Map<Text, File>,
  pub readonly space: FreeSpace,
  max_files: Int,
  pub readonly data_area: ProofOnly<Run>,
}

// Each block of the data area is either free or in one place in one file, and no other block is
// either. Each file has just the blocks that its size needs.
pub spec fn Catalog.is_sound(self) -> Bool {
  (every block: Int {
    @uses(block) + Int(@space.has(block)) == Int(@data_area.has(block))
  })
    and every _, file in @files {
      file.size >= 0 and file.blocks.count == file.size.ceil_div(block_size)
    }
}

pub spec fn Catalog.shape(self, name: Str) -> Shape? { (try @files.get(name)).shape() }

// Whether the disk's sector is in a block of some file's, given that the catalog is sound.
pub spec fn Catalog.is_in_use(self, sector: Int) -> Bool {
  @data_area.has(block_of(sector)) and not @space.has(block_of(sector))
}

// Whether the disk's sector is in a block of this file's.
pub spec fn Catalog.gives(self, name: Str, sector: Int) -> Bool {
  @shape(name) is some(shape) and shape.blocks.has(block_of(sector))
}

pub spec fn block_of(sector: Int) -> Int { sector.floor_div(sectors_per_block) }

// How many times the files have this block.
spec fn Catalog.uses(self, block: Int) -> Int {
  @files.values().sum(file => file.blocks.list.count_of(block))
}

// No block belongs to two files, or twice to one, and no file's block is free.
pub proof fn no_block_is_shared(catalog: Catalog, name: Text, at: Int, other: Text, other_at: Int) {
  require catalog.is_sound(), catalog.files.has(name), catalog.files.has(other)
  require 0 <= at < catalog.files[name].blocks.count,
    0 <= other_at < catalog.files[other].blocks.count

  spec block = catalog.files[name].blocks.list[at]
  claim catalog.data_area.has(block) and not catalog.space.has(block)
  claim if catalog.files[other].blocks.list[other_at] == block { other == name and other_at == at }
}

pub proof fn sectors_have_one_owner(catalog: Catalog) {
  require catalog.is_sound()
  claim every name: Text {
    every sector: Int {
      if catalog.gives(name, sector) { catalog.is_in_use(sector) }
    }
  } by {
    if catalog.files[name].blocks.list.find_where(block => block == block_of(sector)) is some(at) {
      no_block_is_shared(catalog, name, at, name, at)
    }
  }

  claim every name: Text {
    every other: Text {
      every sector: Int {
        if catalog.gives(name, sector) and catalog.gives(other, sector) { name == other }
      }
    }
  } by {
    if catalog.files[name].blocks.list.find_where(block => block == block_of(sector)) is some(at)
        and catalog.files[other].blocks.list.find_where(block => block == block_of(sector))
          is some(other_at) {
      no_block_is_shared(catalog, name, at, other, other_at)
    }
  }
}

pub proof fn homes_are_distinct(catalog: Catalog, name: Text) {
  require catalog.is_sound(), catalog.files.has(name)

  spec blocks = catalog.files[name].blocks.list
  claim every a in 0..blocks.size * sectors_per_block {
    every b in 0..blocks.size * sectors_per_block {
      if home(blocks, a) == home(blocks, b) { a == b }
    }
  } by {
    no_block_is_shared(catalog, name, a / sectors_per_block, name, b / sectors_per_block)
  }
}

pub proof fn free_blocks_are_in_data_area(catalog: Catalog) {
  require catalog.is_sound()
  claim every block: Int {
    if catalog.space.has(block) { catalog.data_area.has(block) }
  }
}

pub fn Catalog.new(data_area: Run, max_files: Int) -> Catalog {
  claim result.is_sound() and result.files.is_empty() and result.data_area == data_area

  Catalog { files: Map(), space: FreeSpace(data_area), max_files, data_area: proof_only(data_area) }
}

pub fn Catalog.file(self, name: Str) -> read File fails Error {
  @files.get(name) else fail :missing
}

// A history is only a hint, so it changes without being journaled, and is saved by checkpoints.
pub fn Catalog.history(edit self, name: Str) -> edit History {
  (@files.get(name) else panic("the caller has found the file")).history
}

pub fn Catalog.check_can_create(self, name: Str) fails Error {
  @check_can_add(name, @files.has(name), @files.size)
}

// The same check, for the files that there would be partway through a batch.
pub fn Catalog.check_can_add(self, name: Str, is_taken: Bool, file_count: Int) fails Error {
  if not 1 <= name.size <= max_name_size { fail :bad_name }
  if is_taken { fail :exists }
  if file_count >= @max_files { fail :too_many_files }
}

// Makes a change, whether it's new or was read from the disk, and returns the blocks that it freed.
// It returns none for a change that makes no sense, and the catalog mustn't be used after that.
pub fn Catalog.apply(edit self, change: Change) -> List<Run>? {
  claim if (old self).is_sound() and result is not none { @is_sound() }
  claim @data_area == old @data_area

  // It does just what the change says, and leaves every other file alone.
  claim if result is some(freed) {
    listed(freed) == change.freed((old self).shape(change.name()))
  }

  claim if result is not none {
    every name: Text {
      before = (old self).shape(name)
      @shape(name) == if name == change.name() { change.shape_after(before) } else { before }
    }
  }

  // It frees just the blocks that it returns.
  claim if result is some(freed) {
    every block: Int {
      if listed(freed).has(block) {
        @space.has(block)
      } else if @space.has(block) {
        (old @space).has(block)
      }
    }
  }

  freed = match change {
    :create(name) => {
      @check_can_create(name) catch _ { return none }
      @files[name] = File { blocks: BlockMap(), history: History() }
      List<Run>()
    }
    :remove(name) => (try @files.swap_remove(name)).blocks.all_runs()
    :update(update) => try @update_file(update)
  }

  prove if (old self).is_sound() {
    every block: Int {
      @uses(block) + Int(@space.has(block)) + listed(freed).count_of(block)
        == Int(@data_area.has(block))
    }
  }

  prove every block: Int { @uses(block) >= 0 }
  @space.release_all(freed)
  freed
}

fn Catalog.update_file(edit self, update: Update) -> List<Run>? {
  edit file = try @files.get(update.name)
  if not @space.occupy_all(update.fresh) { return none }
  file.update(update)
}

fn File.update(edit self, update: Update) -> List<Run>? {
  proved require every run in update.fresh { run.is_proper() }
  claim if result is some(freed) {
    @size == update.size
      and @size >= 0
      and @blocks.count == @size.ceil_div(block_size)
      and every block: Int {
        @blocks.list.count_of(block) + listed(freed).count_of(block)
          == (old @blocks).list.count_of(block) + listed(update.fresh).count_of(block)
      }
  }

  claim if result is some(freed) {
    @shape() == Change.update(update).shape_after((old self).shape())
      and listed(freed) == Change.update(update).freed((old self).shape())
  }

  if update.size < 0 or update.position > @blocks.count { return none }
  var freed = @blocks.replace(update.position, update.fresh)
  needed = update.size.ceil_div(block_size)
  if needed > @blocks.count { return none }
  freed.append(@blocks.truncate(needed))
  @size = update.size
  freed
}

// `count` sectors that lie side by side both in a file, from `in_file`, and on the disk.
pub data Extent { in_file: Int, on_disk: Int, count: Int }

pub spec fn Extent.lies_in(self, blocks: [Int]) -> Bool {
  every sector in @in_file..@in_file + @count {
    0 <= sector < blocks.size * sectors_per_block
      and home(blocks, sector) == @on_disk + sector - @in_file
  }
}

pub spec fn Extent.is_within(self, run: Run) -> Bool {
  @on_disk == run.start * sectors_per_block and @count <= run.count * sectors_per_block
}

// The bytes of a buffer that go with this extent, if the buffer starts at the file's sector
// `first`.
pub fn Extent.byte_range(self, first: Int) -> (Int, Int) {
  ((@in_file - first) * sector_size, (@in_file - first + @count) * sector_size)
}

pub type Extents { pub readonly blocks: read BlockMap, pub readonly at: Int, pub readonly end: Int }
  where at >= 0, end >= 0

// Says where `count` of the file's sectors are, from `first` onward.
pub fn File.extents(self, first: Int, count: Int) -> Extents {
  Extents { blocks: @blocks, at: first, end: first + count }
}

// Where on the disk a file with these blocks has its sector.
pub spec fn home(blocks: [Int], sector: Int) -> Int {
  (blocks.get(sector / sectors_per_block) else 0) * sectors_per_block + sector % sectors_per_block
}

// Which of a file's `count` sectors, counting from `first`, is at this sector of the disk.
pub spec fn index_at(blocks: [Int], first: Int, count: Int, sector: Int) -> Int? {
  claim if result is some(index) { 0 <= index < count and home(blocks, first + index) == sector }
  claim every index in 0..count {
    if home(blocks, first + index) == sector { result is some(found) and index <= found }
  }

  if count <= 0 { return none }
  if home(blocks, first + count - 1) == sector { return count - 1 }
  index_at(blocks, first, count - 1, sector)
}

pub fn File.on_disk(self, sector: Int) -> Int {
  claim result == home(@blocks.list, sector)

  @blocks.run_at(sector / sectors_per_block).start * sectors_per_block + sector % sectors_per_block
}

pub Extents is Iterator {
  fn next(edit self) -> Extent? {
    claim @end == old @end and @blocks.list == old @blocks.list
    claim if result is some(extent) {
      extent.in_file == old @at and @at == old @at + extent.count and extent.lies_in(@blocks.list)
    } else {
      @at == old @at and @at == @end
    }

    claim if old @at <= @end { old @at <= @at <= @end }

    if @at == @end { return none }
    run = @blocks.run_at(@at / sectors_per_block)
    on_disk = run.start * sectors_per_block + @at % sectors_per_block
    count = min(run.end() * sectors_per_block - on_disk, @end - @at)
    @at += count
    Extent { in_file: @at - count, on_disk, count }
  }
}

// Says where the fresh blocks are, as far as the file's sector `end`.
pub fn Update.extents(self, end: Int) -> List<Extent> {
  claim result.size == @fresh.size
    and every index, extent in result { extent.is_within(@fresh[index]) }

  var extents = List<Extent>(), in_file = @position * sectors_per_block
  for run in @fresh {
    count = min(run.count * sectors_per_block, end - in_file)
    extents.push(Extent { in_file, on_disk: run.start * sectors_per_block, count })
    in_file += count
  }

  extents
}
