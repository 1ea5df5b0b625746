// Moves a file's blocks until they're in one piece. Like a redirect, a move writes only to free
// blocks, and then switches the file to them.
import ./catalog { Update, sectors_per_block }
import ./device { Device, DeviceError, sector_size }
import ./drive { Drive }
import ./encoding { Record }
import ./errors { Error }
import ./space { Run }
import ./volume { Volume }

// A move reads this many sectors, which is 4 MiB, before it seeks away to write them.
const buffer_sectors = 8192

// Takes as many of the file's blocks as `to` has, from `position` onward.
data Move { position: Int, to: Run }

pub fn gather<D: Device>(edit state: Volume, edit drive: Drive<D>, name: Str) {
  if state.file(name).blocks.run_count() <= 1 { return }
  count = state.file(name).blocks.count
  [free] = (state.catalog.space.find(count, none) else []) else fail Error.full
  make_moves(edit state, edit drive, name, [Move { position: 0, to: free }])
}

// Makes all of the moves atomically.
fn make_moves<D: Device>(edit state: Volume, edit drive: Drive<D>, name: Str, moves: [Move]) {
  for move in moves {
    copy_blocks(state, edit drive, name, move) catch error {
      // A read that fails has to leave nothing to recover from.
      if not drive.has_failed { drive.flush() }
      fail error
    }
  }

  // The blocks have to be on the disk before anything there refers to them.
  drive.flush()
  size = state.file(name).size
  records = moves.map(move => {
    Record { change: :update(Update { name, size, position: move.position, fresh: [move.to] }) }
  })

  state.commit(edit drive, records)
}

// Copies the newest bytes, even those that are still waiting in the journal, without flushing.
fn copy_blocks<D: Device>(state: Volume, edit drive: Drive<D>, name: Str, move: Move) {
  file = state.file(name)
  first = move.position * sectors_per_block
  count = min(move.to.count * sectors_per_block, file.size.ceil_div(sector_size) - first)
  var buffer = List.filled(min(count, buffer_sectors) * sector_size, u8(0))
  for done in 0..count by buffer_sectors {
    edit sectors = buffer[..min(count - done, buffer_sectors) * sector_size]
    state.read_sectors(edit drive, file, first + done, edit sectors)
    state.write_unused(edit drive, move.to.start * sectors_per_block + done, sectors)
  }
}
