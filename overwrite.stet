// A file system whose writes are all atomic. For each write it estimates what it would cost to
// patch one sector, to journal the bytes and copy them home, or to redirect them to fresh blocks,
// and uses the cheapest of those that are safe.

pub module

import ./src/backlog
import ./src/batch { outcome_of }
import ./src/block_map { is_one_piece }
import ./src/catalog
import ./src/choice
import ./src/cost
import ./src/deciding
import ./src/device
import ./src/drive { Drive }
import ./src/edits { Outcome, replacing, resizing, writing_at }
import ./src/encoding { Record }
import ./src/errors
import ./src/gathering
import ./src/journal
import ./src/layout
import ./src/memory_disk
import ./src/read_only
import ./src/reading
import ./src/report
import ./src/safety { first_sector, is_safe }
import ./src/volume { Volume }
import ./src/writing

// Each of these has claims about where it writes, and when.
claim never uses Drive.write except [
  Drive.switch,
  Volume.write_unused,
  Volume.save_table,
  backlog.Backlog.copy_home,
  journal.Journal.append,
  volume.format,
]

claim never uses Drive.switch except [Volume.patch, Volume.checkpoint, volume.format]

pub type Traffic = cost.Traffic

pub type Price = cost.Price

pub trait Device = device.Device
pub type DeviceError = device.DeviceError
pub type MemoryDisk = memory_disk.MemoryDisk
pub type ReadOnlyFileSystem<D: Device> = read_only.ReadOnlyFileSystem<D>
pub type Batch = batch.Batch
pub type Error = errors.Error
pub type Options = layout.Options
pub type Prices = cost.Prices
pub type Method = choice.Method
pub type Estimate = choice.Estimate
pub type Estimates = choice.Estimates
pub type Choice = choice.Choice
pub type Tally = report.Tally
pub type Report = report.Report

pub const sector_size = device.sector_size
pub const block_size = catalog.block_size
pub const hard_disk: Prices = cost.hard_disk
pub const solid_state: Prices = cost.solid_state

// Each change is on the disk when its call returns, but only a checkpoint saves the reading
// histories. So to keep those, call `checkpoint` before you drop it or take its disk back.
//
// A call that fails with an Error has changed nothing. If the disk fails to write or flush, the
// call fails with a DeviceError and may have taken effect, and others fail with `:needs_recovery`
// until `recover`.
pub unique type FileSystem<D: Device> {
  drive: Drive<D>,
  volume: Volume,
  prices: Prices,
  writes: Tally = Tally {},
}
  // Whenever it will take a call, each block is free or in one file, no free block has a sector
  // waiting, and what it has in memory is what a recovery would rebuild.
  claim @drive.has_failed or @volume.is_intact()

  // All that a call has written is flushed by the time that it returns.
  claim @drive.has_failed or @drive.is_settled()

  // A call that's refused changes nothing, in memory or on the disk.
  claim every method except [recover] {
    if fails Error(_) { identical(self, old self) }
  }

  // A call commits once at most, so no crash can come between two parts of it. A gathering may take
  // several commits, since none of them changes what a file holds.
  claim every method except [recover, gather] {
    @volume.commits.count <= old @volume.commits.count + 1
  }

  // Only a write changes the report's counts of writes. In particular, `recover` doesn't.
  claim every method except [write, replace, resize, submit, make] { @writes == old @writes }

  // Only a write or a recovery changes which patches are remembered. A checkpoint doesn't.
  claim every method except [write, replace, resize, submit, make, recover] {
    @volume.patches.list() == (old @volume).patches.list()
  }

// Erases the disk, and starts an empty file system on it.
pub fn format<D: Device>(
  take disk: D,
  prices: Prices,
  options: Options = Options {},
) -> FileSystem<D> fails Error | DeviceError {
  var drive = Drive.new(disk)
  formatted = volume.format(edit drive, options)
  FileSystem { drive, volume: formatted, prices }
}

// Opens the file system that's on the disk, and recovers it if it had crashed. That writes to the
// disk, and a file system that was already using it would lose its later writes.
pub fn mount<D: Device>(take disk: D, prices: Prices) -> FileSystem<D> fails Error | DeviceError {
  claim if succeeds { result.volume.patches.list() == [] }

  var drive = Drive.new(disk)
  mounted = volume.mount(edit drive)
  FileSystem { drive, volume: mounted, prices }
}

// Opens the file system as `mount` would, but only to read it. It never writes or flushes the disk,
// so that may be in use, or unable to take writes.
pub fn mount_read_only<D: Device>(take disk: D, prices: Prices) -> ReadOnlyFileSystem<D>
    fails Error | DeviceError {
  read_only.mount(disk, prices)
}

// Mounts the same disk again, after it has failed.
pub fn FileSystem.recover(edit self) fails Error | DeviceError {
  // If it fails, the file system stays stopped.
  claim if fails { @drive.has_failed }

  // If it refuses the disk, it has written nothing to it.
  claim if fails Error(_) { @drive.writes == old @drive.writes }
  claim if succeeds { @volume.patches.list() == [] }

  @volume = volume.mount(edit @drive) catch error {
    @drive.stop()
    fail error
  }
}

// Gives the disk back just as it is, which is what a crash would do.
pub fn FileSystem.into_disk(take self) -> D { (take @drive).into_device() }

// Makes an empty file.
pub fn FileSystem.create(edit self, name: Str) fails Error | DeviceError {
  claim if succeeds { @volume.catalog.shape(name)?.size == 0 }
  claim if succeeds {
    @volume.keeps_others(@drive.writes, old @volume, old @drive.writes, [name])
  }

  @drive.check_working()
  @volume.catalog.check_can_create(name)
  @volume.commit(edit @drive, [Record { change: :create(name) }])
}

pub fn FileSystem.remove(edit self, name: Str) fails Error | DeviceError {
  claim if succeeds { @volume.catalog.shape(name) is none }
  claim if succeeds {
    @volume.keeps_others(@drive.writes, old @volume, old @drive.writes, [name])
  }

  // These refuse a stopped file system and a missing file.
  @drive.check_working()
  _ = @volume.catalog.file(name)
  @volume.commit(edit @drive, [Record { change: :remove(name) }])
}

// Lists the files, in order of name.
pub fn FileSystem.names(self) -> List<Text> fails Error {
  claim if succeeds {
    result.is_sorted() and is_permutation(result, @volume.catalog.files.keys())
  }

  @drive.check_working()
  reading.names(@volume)
}

pub fn FileSystem.size(self, name: Str) -> Size fails Error {
  @drive.check_working()
  reading.size(@volume, name)
}

// A piece is a longest run of the file's blocks that follow one another on the disk, in the file's
// order. An empty file has none.
pub fn FileSystem.piece_count(self, name: Str) -> Size fails Error {
  @drive.check_working()
  reading.piece_count(@volume, name)
}

// The bytes that are free for files, which take a whole number of blocks each.
pub fn FileSystem.free_space(self) -> Size fails Error {
  @drive.check_working()
  reading.free_space(@volume)
}

// Fills `into` from `offset` onward. Returns the number of bytes read, which is smaller only where
// the file ends.
pub fn FileSystem.read_into(edit self, name: Str, offset: Size, edit into: [u8]) -> Size
    fails Error | DeviceError {
  @drive.check_working()
  count = reading.read_into(@volume, edit @drive, name, offset, edit into)
  @volume.note_read(name, offset, count)
  count
}

// Returns `count` bytes from `offset` onward, or as many of them as the file has. With just a name,
// it returns the whole file.
pub fn FileSystem.read(edit self, name: Str, offset: Size = 0, count: Size? = none) -> List<u8>
    fails Error | DeviceError {
  @drive.check_working()
  bytes = reading.read(@volume, edit @drive, name, offset, count)
  @volume.note_read(name, offset, bytes.size)
  bytes
}

// Puts bytes at `offset`, lengthening the file if need be. A gap after its old end reads as zeros.
// Like `replace` and `resize`, it returns how the write was made, or none if there was nothing to
// write.
pub fn FileSystem.write(edit self, name: Str, offset: Size, bytes: [u8]) -> ignorable Choice?
    fails Error | DeviceError {
  claim if succeeds and result is some(chosen) { chosen.is_cheapest_safe() }
  claim @writes.follows(old @writes, if succeeds { result } else { none })

  @make(Outcome.of(writing_at(name, @size(name), offset, bytes)))
}

// Replaces all that the file holds, and so its size too, in one atomic write.
pub fn FileSystem.replace(edit self, name: Str, bytes: [u8]) -> ignorable Choice?
    fails Error | DeviceError {
  claim if succeeds and result is some(chosen) { chosen.is_cheapest_safe() }
  claim @writes.follows(old @writes, if succeeds { result } else { none })

  @make(Outcome.of(replacing(name, @size(name), bytes)))
}

// Cuts the file short, or lengthens it with zeros, in one atomic write.
pub fn FileSystem.resize(edit self, name: Str, size: Size) -> ignorable Choice?
    fails Error | DeviceError {
  claim if succeeds and result is some(chosen) { chosen.is_cheapest_safe() }
  claim @writes.follows(old @writes, if succeeds { result } else { none })

  @make(Outcome.of(resizing(name, @size(name), size)))
}

// Makes all of a batch's steps, in order, as one atomic write. It fails as the first step to be
// refused for a name or for the number of files would, and after that, with `:full` if no method is
// safe for the whole batch. It returns none if that leaves no byte written and no size changed.
pub fn FileSystem.submit(edit self, steps: Batch) -> ignorable Choice? fails Error | DeviceError {
  claim if succeeds and result is some(chosen) { chosen.is_cheapest_safe() }
  claim @writes.follows(old @writes, if succeeds { result } else { none })

  @drive.check_working()
  @make(outcome_of(steps, @volume.catalog))
}

// Copies the journaled writes home and saves the reading histories. That also happens whenever the
// journal fills, and at a mount.
pub fn FileSystem.checkpoint(edit self) fails Error | DeviceError {
  @drive.check_working()
  @volume.checkpoint(edit @drive)
}

// Moves a file into one piece, and changes nothing else about it. It fails with `:full` if there's
// no room for that.
pub fn FileSystem.gather(edit self, name: Str) fails Error | DeviceError {
  claim if succeeds {
    @volume.catalog.shape(name) is some(shape) and is_one_piece(shape.blocks)
  }

  claim if succeeds {
    @volume.catalog.shape(name)?.size == (old @volume).catalog.shape(name)?.size
  }

  claim if succeeds {
    @volume.keeps_others(@drive.writes, old @volume, old @drive.writes, [name])
  }

  // It's never refused, and commits once at most, if a free stretch holds the file.
  claim if not old @drive.has_failed and gathering.has_free_stretch(old @volume, name) {
    not (fails Error(_)) and @volume.commits.count <= old @volume.commits.count + 1
  }

  @drive.check_working()
  gathering.gather(edit @volume, edit @drive, name)
}

// Says what has been chosen and spent, starting with the call of `format` or `mount`.
pub fn FileSystem.report(self) -> Report {
  claim result.writes == @writes and result.traffic == @drive.meter.traffic
  claim result.cost == @prices.of(result.traffic)

  reading.report(@drive, @prices, @writes)
}

fn FileSystem.make(edit self, outcome: Outcome) -> Choice? fails Error | DeviceError {
  proved require not @drive.has_failed
  claim if succeeds and result is some(chosen) { chosen.is_cheapest_safe() }
  claim @writes.follows(old @writes, if succeeds { result } else { none })

  // Its files are created, removed and given their new sizes, and no other file is changed.
  claim if succeeds { writing.is_made(outcome, @volume) }
  claim if succeeds {
    @volume.keeps_others(@drive.writes, old @volume, old @drive.writes, outcome.names())
  }

  // The methods that were compared are just the safe ones, and `:full` means that there were none.
  claim every method: Method {
    is_it_safe = is_safe(old @volume, outcome, method)
    if fails Error.full {
      not is_it_safe
    } else if succeeds and result is some(chosen) {
      is_it_safe == (chosen.estimates.of(method) is not none)
    }
  }

  // A patch is charged a seek for each remembered one of the same sector, and only a patch that
  // succeeds is remembered.
  spec recent = old @volume.patches
  spec sector = first_sector(old @volume, outcome)
  claim if succeeds and result is some(chosen) and chosen.estimates.patch is some(patch) {
    patch.later == @prices.seek * recent.list().count(other => other == sector)
  }

  claim if succeeds and result?.method == :patch {
    @volume.patches.follows(recent, sector)
  } else {
    @volume.patches.list() == recent.list()
  }

  if outcome.edits.is_empty() {
    writing.create_and_remove(edit @volume, edit @drive, outcome)
    return none
  }

  (chosen, plan) = deciding.decide(@volume, @drive.meter, @prices, outcome) else fail Error.full
  writing.carry_out(edit @volume, edit @drive, outcome, plan)
  for change in outcome.edits {
    gone = change.gone()
    @volume.edit_history(
      change.name,
      (edit history) => history.note_overwrite(gone, change.old_size),
    )
  }

  @writes.add(chosen.method)
  chosen
}
