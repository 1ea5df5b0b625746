// File systems for tests to start from, and ways to stop them.
import overwrite { FileSystem, MemoryDisk, Options, Prices, hard_disk }
import ../src/samples { pattern }

pub type Simulated = FileSystem<MemoryDisk>

pub fn save(edit files: Simulated, name: Str, bytes: [u8]) {
  files.create(name)
  files.replace(name, bytes)
}

// It has just this file, and has made a checkpoint, so its journal is empty.
pub fn with_file(
  name: Str,
  bytes: [u8],
  disk_size: Size,
  options: Options = Options {},
  prices: Prices = hard_disk,
) -> Simulated {
  var files = overwrite.format(MemoryDisk(disk_size), prices, options)
  save(edit files, name, bytes)
  files.checkpoint()
  files
}

// What `with_db` saves.
pub fn db_bytes() -> List<u8> { pattern(1 << 20, 1) }

pub fn with_db() -> Simulated { with_file("db", db_bytes(), 16 << 20) }

pub const large_db_size = 32 << 20

// Each byte of its "db" is 1.
pub fn with_large_db(options: Options = Options {}) -> Simulated {
  with_file("db", List.filled(large_db_size, u8(1)), 256 << 20, options)
}

// Cuts the power so that nothing unflushed survives, and mounts the disk again.
pub fn after_power_cut(take files: Simulated) -> Simulated {
  var disk = files.into_disk()
  disk.cut_power(_ => false)
  overwrite.mount(disk, hard_disk)
}

// How many steps its disk has been asked for. Each sector write and each flush is one.
pub fn steps_of(files: Simulated) -> Int {
  files.report().traffic.sectors_written + files.report().traffic.flushes
}

// Lets the next mount through, and then this many more steps, and fails the rest.
pub fn fail_after_mount(edit disk: MemoryDisk, steps: Size) {
  disk.repair()
  mounting = steps_of(overwrite.mount(disk, hard_disk))
  disk.fail_after(mounting + steps)
}

// Lets through the flush that a mount or a recovery starts with, and fails any write.
pub fn fail_at_first_write(edit disk: MemoryDisk) { disk.fail_after(1) }
