// The calls that both kinds of mount answer in the same way.
import ./catalog { block_size }
import ./cost { Prices }
import ./device { Device }
import ./drive { Drive }
import ./errors { Error }
import ./report { Report, Tally }
import ./volume { Volume }

pub fn names(state: Volume) -> List<Text> {
  claim result.is_sorted() and is_permutation(result, state.catalog.files.keys())

  state.catalog.files.keys().sorted()
}

pub fn size(state: Volume, name: Str) -> Size fails Error { state.catalog.file(name).size }

pub fn piece_count(state: Volume, name: Str) -> Size fails Error {
  state.catalog.file(name).blocks.run_count()
}

pub fn free_space(state: Volume) -> Size { state.catalog.space.total * block_size }

// Returns the number of bytes read, which is smaller than `into` only where the file ends.
pub fn read_into<D: Device>(
  state: Volume,
  edit drive: Drive<D>,
  name: Str,
  offset: Size,
  edit into: [u8],
) -> Size {
  file = state.catalog.file(name)
  count = (file.size - offset).clamp(0, into.size)
  state.read_bytes(edit drive, file, offset, edit into[..count])
  count
}

// With no `count`, it reads to the file's end.
pub fn read<D: Device>(
  state: Volume,
  edit drive: Drive<D>,
  name: Str,
  offset: Size,
  count: Size?,
) -> List<u8> {
  file = state.catalog.file(name)
  available = max(file.size - offset, 0)
  var bytes = List.filled(min(count else available, available), u8(0))
  state.read_bytes(edit drive, file, offset, edit bytes)
  bytes
}

pub fn report<D: Device>(drive: Drive<D>, prices: Prices, writes: Tally) -> Report {
  traffic = drive.meter.traffic
  Report { writes, traffic, cost: prices.of(traffic) }
}
