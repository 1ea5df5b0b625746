// A mount that only reads. It replays the journal in memory, and leaves the disk as it is.
import ./cost { Prices }
import ./device { Device, DeviceError }
import ./drive { Drive }
import ./errors { Error }
import ./reading
import ./report { Report, Tally }
import ./volume { Volume }

// Its calls give what a FileSystem's would have when it was mounted. If another mount then changes
// the disk, they may give stale or wrong bytes.
pub unique type ReadOnlyFileSystem<D: Device> { drive: Drive<D>, volume: Volume, prices: Prices }
  // The disk has never been asked to write or to flush.
  claim @drive.writes == [] and @drive.meter.traffic.flushes == 0

pub fn mount<D: Device>(take disk: D, prices: Prices) -> ReadOnlyFileSystem<D>
    fails Error | DeviceError {
  // Nor is it by a mount that fails.
  claim never uses Drive.write
  claim never uses Drive.flush

  var drive = Drive.new(disk)
  loaded = volume.load(edit drive)
  ReadOnlyFileSystem { drive, volume: loaded, prices }
}

pub fn ReadOnlyFileSystem.into_disk(take self) -> D { (take @drive).into_device() }

// Lists the files, in order of name.
pub fn ReadOnlyFileSystem.names(self) -> List<Text> {
  claim result.is_sorted() and is_permutation(result, @volume.catalog.files.keys())

  reading.names(@volume)
}

pub fn ReadOnlyFileSystem.size(self, name: Str) -> Size fails Error { reading.size(@volume, name) }

pub fn ReadOnlyFileSystem.piece_count(self, name: Str) -> Size fails Error {
  reading.piece_count(@volume, name)
}

pub fn ReadOnlyFileSystem.free_space(self) -> Size { reading.free_space(@volume) }

// Fills `into` from `offset` onward. Returns the number of bytes read, which is smaller only where
// the file ends.
pub fn ReadOnlyFileSystem.read_into(edit self, name: Str, offset: Size, edit into: [u8]) -> Size
    fails Error | DeviceError {
  reading.read_into(@volume, edit @drive, name, offset, edit into)
}

// Returns `count` bytes from `offset` onward, or as many of them as the file has. With just a name,
// it returns the whole file.
pub fn ReadOnlyFileSystem.read(
  edit self,
  name: Str,
  offset: Size = 0,
  count: Size? = none,
) -> List<u8> fails Error | DeviceError {
  reading.read(@volume, edit @drive, name, offset, count)
}

// Says what has been spent, starting with the mount.
pub fn ReadOnlyFileSystem.report(self) -> Report {
  claim result.writes == Tally {} and result.traffic == @drive.meter.traffic
  claim result.cost == @prices.of(result.traffic)

  reading.report(@drive, @prices, Tally {})
}
