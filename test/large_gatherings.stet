// Gathers large files through the built package, checks every byte after a power cut, and prints
// the real and the simulated time that each took.
import overwrite { Batch, FileSystem, MemoryDisk, block_size, hard_disk }

const size = 64 << 20

data Mismatch { what: Text }
data TooSlow { what: Text }

// Returns a disk whose file "big" has had every other block redirected, and that file's bytes.
fn scattered(disk_size: Size) -> (FileSystem<MemoryDisk>, List<u8>) {
  var files = overwrite.format(MemoryDisk(disk_size), hard_disk), batch = Batch()
  var plain = List.filled_by(size, at => u8((at + at / 65_521) % 251))
  files.create("big")
  files.replace("big", plain)
  for at in 0..size by 2 * block_size {
    batch.write("big", at, [u8(255); 40])
    plain[at..at + 40].fill(255)
  }

  files.submit(batch)
  (files, plain)
}

// Lengthens the file until just this many blocks are free. Its new blocks go in the gaps.
fn fill(edit files: FileSystem<MemoryDisk>, edit plain: List<u8>, free_blocks: Int) {
  count = files.free_space() - free_blocks * block_size
  more = List.filled_by(count, at => u8((at + at / 65_521) % 241))
  files.write("big", plain.size, more)
  plain.extend(more)
}

fn timed(take files: FileSystem<MemoryDisk>, plain: [u8], what: Str) {
  pieces = files.piece_count("big")
  before = (files.report().cost, files.free_space())
  start = Clock.monotonic()
  files.gather("big")
  took = Clock.monotonic() - start
  cost = files.report().cost - before.0
  Console.print("{pieces} pieces, {what}: {took.ms()} ms, and {cost.seconds()} s simulated")
  if took > 10s { fail TooSlow { what } }

  var disk = files.into_disk()
  disk.cut_power(_ => false)
  files = overwrite.mount(disk, hard_disk)
  if files.piece_count("big") != 1 or files.free_space() != before.1 or files.read("big") != plain {
    fail Mismatch { what }
  }
}

fn main() {
  var (files, plain) = scattered(256 << 20)
  if files.piece_count("big") != 16_384 { fail Mismatch { what: "the number of pieces" } }
  timed(files, plain, "with a free stretch")

  (files, plain) = scattered(104 << 20)
  timed(files, plain, "with gaps where its blocks were")

  for free_blocks in [4096, 1, 0] {
    (files, plain) = scattered(104 << 20)
    fill(edit files, edit plain, free_blocks)
    timed(files, plain, "with {free_blocks} free blocks")
  }
}
