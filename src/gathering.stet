// Puts a file's blocks in one piece, by one of two kinds of step. While any block is free it makes
// moves, which like redirects write only to free blocks, and then switch the file to them. With no
// block free it makes swaps, each of which exchanges two of the file's blocks by one journal entry
// that has the bytes of both. So a crash during any step, or between two, leaves the file's bytes
// as they were.
import ./block_map { BlockMap, is_one_piece }
import ./catalog {
  File, Update, block_size, free_blocks_are_in_data_area, sectors_have_one_owner, sectors_per_block,
}
import ./device { Device, DeviceError, sector_size }
import ./drive { Drive, Transfer }
import ./encoding { Record }
import ./errors { Error }
import ./journal
import ./space { FreeSpace, Run }
import ./volume { Volume }

// A move reads this many sectors, which is 4 MiB, before it seeks away to write them.
const buffer_sectors = 8192

// Takes as many of the file's blocks as `to` has, from `position` onward.
data Move { position: Int, to: Run }

spec fn are_free(moves: [Move], space: FreeSpace) -> Bool {
  every move in moves { space.has_all([move.to]) }
}

pub spec fn has_free_stretch(state: Volume, name: Str) -> Bool {
  state.catalog.shape(name) is some(shape) and state.catalog.space.has_run_of(shape.blocks.size)
}

// Whether the file has the size that it had, and the others have their blocks and bytes too.
pub spec fn only_moves(
  state: Volume,
  writes: [Transfer],
  before: Volume,
  earlier: [Transfer],
  name: Str,
) -> Bool {
  state.catalog.shape(name)?.size == before.catalog.shape(name)?.size
    and state.keeps_others(writes, before, earlier, [name])
}

pub fn gather<D: Device>(edit state: Volume, edit drive: Drive<D>, name: Str) {
  proved require state.is_ready(drive)
  claim if fails Error(_) { identical(state, old state) and identical(drive, old drive) }
  claim drive.has_failed or state.is_ready(drive)
  claim if succeeds {
    state.catalog.shape(name) is some(shape) and is_one_piece(shape.blocks)
  }

  claim if succeeds {
    only_moves(state, drive.writes, old state, old drive.writes, name)
  }

  claim if has_free_stretch(old state, name) {
    not (fails Error(_)) and state.commits.count <= old state.commits.count + 1
  }

  if state.catalog.file(name).blocks.run_count() <= 1 { return }
  count = state.file(name).blocks.count
  if state.catalog.space.find(count, none) is some([free]) {
    return make_moves(edit state, edit drive, name, [Move { position: 0, to: free }])
  }

  stretch = stretch_for(state.file(name).blocks, state.catalog.space) else fail Error.full
  if state.catalog.space.total == 0 { return sort_by_swaps(edit state, edit drive, name, stretch) }

  // Each round puts one block in its place for each block of the disk that's free.
  while state.file(name).blocks.run_count() > 1 {
    invariant state.is_ready(drive)
    invariant only_moves(state, drive.writes, old state, old drive.writes, name)

    make_round(edit state, edit drive, name, stretch)
  }
}

// Moves aside as many blocks as it can, and then fills each gap with the ones that belong there.
fn make_round<D: Device>(edit state: Volume, edit drive: Drive<D>, name: Str, stretch: Run) {
  proved require state.is_ready(drive) and state.catalog.files.has(name)
  claim if fails { fails DeviceError(_) }
  claim if succeeds { state.is_ready(drive) } else { drive.has_failed or state.is_ready(drive) }
  claim if succeeds {
    only_moves(state, drive.writes, old state, old drive.writes, name)
  }

  aside = moves_out_of(stretch, state.file(name).blocks, state.catalog.space)
  if not aside.is_empty() { make_moves(edit state, edit drive, name, aside) }
  gaps = state.catalog.space.runs_in(stretch)
  if gaps.is_empty() {
    panic("a block that's out of place leaves a gap, once it's moved aside")
  }

  moves = gaps.map(gap => Move { position: gap.start - stretch.start, to: gap })
  make_moves(edit state, edit drive, name, moves)
}

// Of the stretches that have some of the file's blocks and none of another's, returns the one that
// has the most already in place.
fn stretch_for(blocks: BlockMap, space: FreeSpace) -> Run? {
  rooms = rooms_around(blocks, space).filter(room => room.count >= blocks.count)
  var best = (try rooms.first()).start, most = 0, in_place = Map<Int, Int>(), position = 0
  for run in blocks.all_runs() {
    start = run.start - position
    position += run.count
    if rooms.any(room => room.start <= start <= room.end() - blocks.count) {
      in_place.get_or_insert(start, 0) += run.count
      if in_place[start] > most { (best, most) = (start, in_place[start]) }
    }
  }

  Run { start: best, count: blocks.count }
}

// The longest runs that have some of the file's blocks, and otherwise only free ones.
fn rooms_around(blocks: BlockMap, space: FreeSpace) -> List<Run> {
  var rooms = List<Run>()
  for run in blocks.all_runs().sorted_by(run => run.start) {
    room = space.widen(run)
    if edit rooms.last() is some(last) and last.end() >= room.start {
      last.count = room.end() - last.start
    } else {
      rooms.push(room)
    }
  }

  rooms
}

// Takes the blocks that are in the stretch, but out of place, to free ones outside it, for as long
// as those last.
fn moves_out_of(stretch: Run, blocks: BlockMap, space: FreeSpace) -> List<Move> {
  claim are_free(result, space)

  free = space.find(min(space.total, blocks.count), none) else panic("that many are free")
  spare = free.filter_map(run => run.between(run.start, stretch.start))
    + free.filter_map(run => run.between(stretch.end(), run.end()))

  var moves = List<Move>(), position = 0
  for room in spare {
    var used = 0
    while used < room.count {
      (first, count) = next_in_the_way(stretch, blocks, position) else return moves
      to = Run { start: room.start + used, count: min(count, room.count - used) }
      moves.push(Move { position: first, to })
      used += to.count
      position = first + to.count
    }
  }

  moves
}

// Returns the position and the length of the first run, from `position` onward, that's in the
// stretch but out of place.
fn next_in_the_way(stretch: Run, blocks: BlockMap, position: Int) -> (Int, Int)? {
  var at = position
  while at < blocks.count {
    run = blocks.run_at(at)
    if run.start != stretch.start + at
        and run.between(stretch.start, stretch.end()) is some(inside) {
      return (at + inside.start - run.start, inside.count)
    }

    at += run.count
  }

  none
}

// Makes all of the moves atomically.
fn make_moves<D: Device>(edit state: Volume, edit drive: Drive<D>, name: Str, moves: [Move]) {
  proved require state.is_ready(drive) and state.catalog.files.has(name)
  proved require are_free(moves, state.catalog.space)
  claim if fails { fails DeviceError(_) }
  claim if succeeds { state.is_ready(drive) } else { drive.has_failed or state.is_ready(drive) }
  claim state.commits.count <= old state.commits.count + 1
  claim if succeeds {
    only_moves(state, drive.writes, old state, old drive.writes, name)
  }

  claim if succeeds
      and moves is [move]
      and move.position == 0
      and move.to.count == (old state).file(name).blocks.count {
    state.catalog.shape(name)?.blocks == move.to.blocks()
  }

  for move in moves {
    invariant not drive.has_failed and state.keeps_others(drive.writes, state, old drive.writes, [])

    copy_blocks(state, edit drive, name, move) catch error {
      // A read that fails has to leave nothing to recover from.
      if not drive.has_failed { drive.flush() }
      fail error
    }
  }

  // The blocks have to be on the disk before anything there refers to them.
  drive.flush()
  size = state.file(name).size
  records = moves.map(move => {
    Record { change: :update(Update { name, size, position: move.position, fresh: [move.to] }) }
  })

  state.commit(edit drive, records)
}

// Copies the newest bytes, even those that are still waiting in the journal, without flushing.
fn copy_blocks<D: Device>(state: Volume, edit drive: Drive<D>, name: Str, move: Move) {
  proved require state.is_intact() and state.catalog.space.has_all([move.to])
  proved require not drive.has_failed
  claim if succeeds { not drive.has_failed } else { fails DeviceError(_) }
  claim if succeeds {
    state.keeps_others(drive.writes, state, old drive.writes, [])
  }

  proof free_blocks_are_in_data_area(state.catalog)
  proof sectors_have_one_owner(state.catalog)
  file = state.file(name)
  first = move.position * sectors_per_block
  count = min(move.to.count * sectors_per_block, file.size.ceil_div(sector_size) - first)
  var buffer = List.filled(min(count, buffer_sectors) * sector_size, u8(0))
  for done in 0..count by buffer_sectors {
    invariant not drive.has_failed and state.keeps_others(drive.writes, state, old drive.writes, [])

    edit sectors = buffer[..min(count - done, buffer_sectors) * sector_size]
    state.read_sectors(edit drive, file, first + done, edit sectors)
    state.write_unused(edit drive, move.to.start * sectors_per_block + done, sectors)
  }
}

// With no block free, the stretch has just the file's blocks, and only the journal can hold one
// while it's overwritten. A file can give up no block but its last, so each swap is with that one.
fn sort_by_swaps<D: Device>(edit state: Volume, edit drive: Drive<D>, name: Str, stretch: Run) {
  proved require state.is_ready(drive) and state.catalog.files.has(name)
  claim if fails Error(_) { identical(state, old state) and identical(drive, old drive) }
  claim drive.has_failed or state.is_ready(drive)
  claim if succeeds {
    state.catalog.shape(name) is some(shape) and is_one_piece(shape.blocks)
  }

  claim if succeeds {
    only_moves(state, drive.writes, old state, old drive.writes, name)
  }

  // No swap's entry is longer than the one with the largest numbers.
  file = state.file(name)
  homes = (stretch.end() - 1, stretch.end() - 1)
  (block, tail) = ([u8(0); block_size], blank_tail(file))
  longest = swap_records(name, file.size, stretch.count - 2, homes, block, tail)
  if journal.sectors_for(encoding.encode_entry(longest).size) > state.journal.capacity {
    fail Error.full
  }

  while state.file(name).blocks.run_count() > 1 {
    invariant state.is_ready(drive)
    invariant only_moves(state, drive.writes, old state, old drive.writes, name)

    swap_with_last(edit state, edit drive, name, next_to_swap(state.file(name).blocks, stretch))
  }
}

fn swap_with_last<D: Device>(edit state: Volume, edit drive: Drive<D>, name: Str, position: Int) {
  proved require state.is_ready(drive) and state.catalog.files.has(name)
  claim if fails { fails DeviceError(_) }
  claim if succeeds { state.is_ready(drive) } else { drive.has_failed or state.is_ready(drive) }
  claim if succeeds {
    only_moves(state, drive.writes, old state, old drive.writes, name)
  }

  file = state.file(name)
  last = file.blocks.count - 1
  var block = [u8(0); block_size], tail = blank_tail(file)
  state.read_sectors(edit drive, file, position * sectors_per_block, edit block)
  state.read_sectors(edit drive, file, last * sectors_per_block, edit tail)
  homes = (file.blocks.run_at(position).start, file.blocks.run_at(last).start)
  records = swap_records(name, file.size, position, homes, block, tail)
  state.commit_sectors(edit drive, records)
}

// Room for those sectors of the file's last block that have its bytes.
fn blank_tail(file: File) -> List<u8> {
  List.filled(file.size.round_up(sector_size) - (file.blocks.count - 1) * block_size, u8(0))
}

// It's the block that belongs where the last one is, or if that's in place, the first that isn't.
fn next_to_swap(blocks: BlockMap, stretch: Run) -> Int {
  position = blocks.run_at(blocks.count - 1).start - stretch.start
  if position < blocks.count - 1 { return position }
  next_in_the_way(stretch, blocks, 0)?.0 else panic("the file is in several pieces")
}

// These cut off the file's last block, move the one at `position` there, and put the last one back
// in the block that this frees. `homes` says where those two are, and the rest are their bytes.
fn swap_records(
  name: Str,
  size: Int,
  position: Int,
  homes: (Int, Int),
  block: [u8],
  tail: [u8],
) -> List<Record> {
  last = size.ceil_div(block_size) - 1
  cut = Update { name, size: last * block_size }
  moved = Update { ..cut, position, fresh: [Run { start: homes.1, count: 1 }] }
  restored = Update { name, size, position: last, fresh: [Run { start: homes.0, count: 1 }] }
  [
    Record { change: :update(cut) },
    Record { change: :update(moved), first: position * sectors_per_block, sectors: block },
    Record { change: :update(restored), first: last * sectors_per_block, sectors: tail },
  ]
}
