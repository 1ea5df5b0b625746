import random
import ./src/drive { disk_of }
import ./src/model { later_for_patch }
import ./src/planning
import ./src/samples { pattern }
import ./tests/setups { Simulated, after_power_cut, steps_of, with_db, with_file }

// Its journal has 32 sectors, and it has room for 16 files.
fn small() -> Simulated { format(MemoryDisk(256 << 10), hard_disk) }

test "files that were created and removed stay so, through many checkpoints" {
  var files = small()
  for number in 0..100 {
    files.create("file {number}")
    if number >= 2 { files.remove("file {number - 2}") }
  }

  expect after_power_cut(files).names() == ["file 98", "file 99"]
}

test "names are listed in order, not as they were created" {
  var files = small()
  for name in ["c", "a", "b"] { files.create(name) }
  expect files.names() == ["a", "b", "c"]
  expect after_power_cut(files).names() == ["a", "b", "c"]
}

test "a name is refused if it's taken, and missing if it isn't" {
  var files = small()
  files.create("a")
  expect files.create("a") fails Error.exists
  expect files.remove("b") fails Error.missing
  expect after_power_cut(files).names() == ["a"]
}

test "a disk that's blank or tiny is refused" {
  expect mount(MemoryDisk(each(0, 256 << 10)), hard_disk) fails Error.not_formatted
  expect format(MemoryDisk(each(0, 16 << 10)), hard_disk) fails Error.too_small
}

test "a disk with no sectors isn't formatted, even if it can't be flushed" {
  var disk = MemoryDisk(0)
  disk.fail_after(0)
  expect mount(disk, hard_disk) fails Error.not_formatted
}

test "a mount takes five steps, and one more for each sector that it copies home" {
  var files = small()
  files.create("a")
  expect steps_of(after_power_cut(files)) == 5

  files = small()
  files.create("a")
  expect files.replace("a", "due")?.method == :journal
  expect steps_of(after_power_cut(files)) == 6
}

test "formatting leaves nothing of the old file system" {
  var files = small()
  files.create("old")
  expect after_power_cut(format(files.into_disk(), hard_disk)).names() == []
}

test "after the disk fails, calls are refused until a recovery succeeds" {
  var files = small()
  disk_of(edit files.drive).fail_after(1)
  expect files.create("a") fails DeviceError { .. }
  expect files.recover() fails DeviceError { .. }
  disk_of(edit files.drive).repair()
  expect files.names() fails :needs_recovery
  expect files.create("b") fails Error.needs_recovery

  files.recover()
  expect files.names() == ["a"]
}

test "a file reads back from any offset, before and after a power cut" {
  var files = small(), expected = pattern(20_000, 1)
  files.create("a")
  files.replace("a", expected)
  files.write("a", 4000, pattern(5000, 2))
  expected[4000..9000].copy_from(pattern(5000, 2))

  expect files.read("a", 511, 9000) == expected[511..9511]
  expect files.read("a", 19_990, 100) == expected[19_990..]
  expect files.read("a", 30_000) == []
  var mounted = after_power_cut(files)
  expect mounted.read("a") == expected
}

test "a gap reads as zeros, whatever the file held there before" {
  var files = small()
  files.create("a")
  files.replace("a", pattern(9000, 1))
  files.resize("a", 10)
  files.write("a", 5000, "end")
  files.resize("a", 5010)
  files.write("a", 9000, "")
  expect files.read("a") == concat([pattern(10, 1), [u8(0); 4990], "end", [u8(0); 7]])
}

test "a write that doesn't fit is refused, and changes nothing" {
  var files = small()
  room = files.free_space()
  files.create("a")
  files.replace("a", pattern(room, 1))
  expect files.write("a", room, "x") fails Error.full
  expect files.write("a", 1 << 56, "x") fails Error.full
  expect files.replace("a", pattern(room, 2)) fails Error.full
  expect files.read("a") == pattern(room, 1)

  files.resize("a", 1)
  expect files.free_space() == room - block_size
}

// Writes by a method that may not be the cheapest.
fn FileSystem.write_by(edit self, method: Method, name: Str, offset: Int, bytes: [u8]) {
  change = Outcome.of(writing_at(name, @size(name), offset, bytes))
  plan = planning.plan(@volume, change, method) else panic("{method} isn't safe")
  writing.carry_out(edit @volume, edit @drive, change, plan)
}

test "a full disk can still be edited, through the journal" {
  var files = small(), expected = pattern(files.free_space(), 1)
  files.create("a")
  files.replace("a", expected)
  for round in 0..30 {
    files.write("a", round * 700, pattern(1000, round))
    expected[round * 700..round * 700 + 1000].copy_from(pattern(1000, round))
    expect files.read("a") == expected
  }

  if each(false, true) { files.checkpoint() }
  var mounted = after_power_cut(files)
  expect mounted.read("a") == expected
}

test "a journaled write can lengthen a file" {
  var files = small()
  files.create("a")
  files.write_by(:journal, "a", 0, "start")
  files.write_by(:journal, "a", 5000, "end")
  var mounted = after_power_cut(files)
  expect mounted.read("a") == concat(["start", [u8(0); 4995], "end"])
}

test "an older journaled write doesn't override a redirected one, or the block's next owner" {
  var files = small()
  for name in ["a", "b"] { files.create(name) }
  files.replace("a", pattern(block_size, 1))
  block = files.volume.file("a").blocks.all_runs()
  files.write_by(:journal, "a", 100, pattern(1000, 2))
  files.write_by(:redirect, "a", 0, pattern(block_size, 3))
  files.write_by(:redirect, "b", 0, pattern(block_size, 4))
  expect files.volume.file("b").blocks.all_runs() == block

  if each(false, true) { files.checkpoint() }
  var mounted = after_power_cut(files)
  expect mounted.read("a") == pattern(block_size, 3)
  expect mounted.read("b") == pattern(block_size, 4)
}

fn FileSystem.can_patch(self, name: Str, offset: Int, count: Int) -> Bool {
  bytes = pattern(count, 0)
  planning.plan(@volume, Outcome.of(writing_at(name, @size(name), offset, bytes)), :patch)
    is not none
}

test "a patch is safe only within one sector of the file's present size" {
  var files = with_file("a", pattern(2000, 1), 256 << 10)
  expect files.can_patch("a", 512, 512) and files.can_patch("a", 1999, 1)
  expect not files.can_patch("a", 511, 2) and not files.can_patch("a", 1999, 2)
}

test "a sector that the journal has isn't patched until it has been copied home" {
  var files = with_file("a", pattern(2000, 1), 256 << 10)
  files.write_by(:journal, "a", 0, "older")
  expect not files.can_patch("a", 100, 5) and files.can_patch("a", 512, 5)

  if each(false, true) {
    files.checkpoint()
    expect files.can_patch("a", 0, 5)
  }

  files.write("a", 0, "newer")
  var mounted = after_power_cut(files)
  expect mounted.read("a", 0, 5) == "newer".bytes
}

// It has a 2 MiB file named "a", and an empty journal of 4 MiB.
fn roomy(prices: Prices) -> Simulated {
  with_file("a", List.filled(2 << 20, u8(1)), 12 << 20, Options { journal_size: 4 << 20 }, prices)
}

fn method_for(offset: Int, count: Int) -> Method? {
  var files = roomy(hard_disk)
  files.write("a", offset, List.filled(count, u8(2)))?.method
}

test method_for {
  100, 20    => :patch
  500, 20    => :journal
  8192, 4096 => :journal
  0, 1 << 20 => :redirect
  100, 0     => none
}

test "the estimates for a tiny edit are what a hand calculation gives" {
  // A sector takes 1 ms, and the journal has 8192 of them.
  var files = roomy(Prices { seek: 100ms, mebibyte: 2048ms, flush: 10ms })
  share = (2 * 100ms + 2 * 1ms + 2 * 10ms) / 8192
  expect files.write("a", 100, "edit") == Choice {
    method: :patch,
    estimates: Estimates {
      patch: Estimate { now: 101ms + 101ms + 10ms },
      journal: Estimate { now: 101ms + 102ms + 10ms, later: 101ms + 2 * share },
      redirect: Estimate { now: 108ms + 108ms + 10ms + 101ms + 10ms, later: share },
    },
  }
}

test "with no journal, an estimate has its write's checkpoint, whatever the table's size" {
  others = each(100, 0, 10, 250)
  var files = format(MemoryDisk(16 << 20), hard_disk, Options { journal_size: 0 })
  for number in 0..others { files.create(number.zero_pad(200)) }
  files.create("d")
  files.replace("d", List.filled(1 << 20, u8(1)))

  before = files.report().cost
  chosen = try files.write("d", 0, pattern(4096, 2))
  added = files.report().cost - before
  expect chosen.method == :redirect
  expect ((try chosen.estimates.redirect).total() - added).micros().abs() < 10
  if others == 100 { expect 36_165us <= added < 36_175us }
}

test "the prices decide: where only transfers cost anything, even a page is redirected" {
  var files = roomy(Prices { seek: 0s, mebibyte: 2048ms, flush: 0s })
  expect files.write("a", 8192, pattern(4096, 1))?.method == :redirect
}

test "journaling a sector again adds nothing to copy home" {
  var files = roomy(hard_disk)
  first = try files.write("a", 500, pattern(20, 1))?.estimates.journal
  again = try files.write("a", 600, pattern(20, 2))
  expect again.method == :journal and again.estimates.patch is none
  expect first.later > 8ms and (try again.estimates.journal).later < 1ms
}

test "a sector beside one that's waiting needs no seek to copy home, and so is journaled" {
  (offset, later, method) = each(
    (1024, 96us, Method.journal),
    (3072, 96us, Method.journal),
    (512, 8096us, Method.patch),
    (3584, 8096us, Method.patch),
  )

  var files = with_db()
  expect files.write("db", 1536, pattern(1536, 2))?.method == :journal
  chosen = try files.write("db", offset, pattern(512, 3))
  expect chosen.estimates.journal?.later == later and chosen.method == method
}

test "a patch pays for the earlier ones of its disk sector, whatever came between" (seed: u32) {
  var rng = random.new(seed), patched = List<Int>()
  prices = Prices { seek: rng.below(9) * 1ms, mebibyte: 7ms, flush: rng.below(5) * 1ms }
  var files = format(MemoryDisk(256 << 10), prices, Options { journal_size: 512 * rng.below(40) })
  for name in ["a", "b"] {
    files.create(name)
    files.resize(name, 2 * block_size)
  }

  for _ in 0..200 {
    name = ["a", "b"][rng.below(2)]
    match rng.below(40) {
      0 => {
        files.recover()
        patched.clear()
      }
      1..=4 => files.checkpoint()

      // These move a file, so its old sectors may go to the other one.
      5 | 6 => files.write_by(:redirect, name, 0, pattern(2 * block_size, 1))
      else => {
        offset = 2000 * rng.below(4)
        sector = files.volume.file(name).on_disk(offset / sector_size)
        chosen = try files.write(name, offset, pattern(40, 2))
        if chosen.estimates.patch is some(patch) {
          expect patch.later == later_for_patch(patched, sector, prices.seek)
        }

        if chosen.method == :patch { patched.push(sector) }
      }
    }
  }
}

test "a sheet that's saved again and again isn't journaled for good, at twice the transfers" {
  var files = format(MemoryDisk(12 << 20), hard_disk, Options { journal_size: 1 << 20 })
  files.create("a")
  files.resize("a", 2 << 20)
  for _ in 0..3 { _ = files.read("a") }

  // It's journaled while those reads count. Two of these don't fit in the journal together.
  sheet = pattern(900_000, 1)
  expect files.write("a", 1 << 19, sheet)?.method == :journal
  for _ in 0..10 { files.write("a", 1 << 19, sheet) }
  expect files.write("a", 1 << 19, sheet)?.method == :redirect
}

test "a file that's often read through is kept in one piece, even after a mount" {
  is_read = each(false, true)
  var files = roomy(hard_disk)
  if is_read {
    for _ in 0..3 { _ = files.read("a") }
  }

  files.checkpoint()
  var mounted = after_power_cut(files)
  chosen = try mounted.write("a", 1 << 19, List.filled(1 << 20, u8(2)))

  // Redirecting the middle makes two seams, and each is expected to cost three seeks.
  expect chosen.estimates.redirect?.fragmentation == if is_read { 48ms } else { 0s }
  expect chosen.method == if is_read { :journal } else { :redirect }
}

test "only a checkpoint saves a reading history for the next mount" {
  (has_checkpoint, fragmentation) = each((false, 0s), (true, 48ms))
  var files = with_db()
  for _ in 0..3 { _ = files.read("db") }
  if has_checkpoint { files.checkpoint() }
  var mounted = mount(files.into_disk(), hard_disk)
  expect mounted.write("db", 5000, "x")?.estimates.redirect?.fragmentation == fragmentation
}

test "a file that's read a page at a time is kept in one piece too" {
  page = each(4096, 1 << 20)
  var files = with_file("a", List.filled(1 << 20, u8(1)), 16 << 20)
  for _ in 0..3 {
    for offset in 0..1 << 20 by page { _ = files.read("a", offset, page) }
  }

  chosen = try files.write("a", 409_600, pattern(204_800, 2))
  expect chosen.estimates.redirect?.fragmentation == 48ms and chosen.method == :journal
}

test "but those reads are no pass if other reads of the file come between them" {
  var files = with_db()
  for offset in 0..files.size("db") by block_size {
    _ = files.read("db", offset, block_size)
    _ = files.read("db", 0, 100)
  }

  expect files.volume.file("db").history.passes == 0.0
}

test "reading a file through is one pass, however it's split into calls" (counts: List<u16>) {
  var files = small(), offset = 0
  files.create("a")

  // Its blocks have 32 boundaries between them, so their shares of a pass add up exactly.
  files.resize("a", 33 * block_size - 100)
  for count in counts {
    var buffer = List.filled(count, u8(0))
    offset += files.read_into("a", offset, edit buffer)
  }

  _ = files.read("a", offset)
  expect files.volume.file("a").history.passes == 1.0
}

test "a small write is redirected if that mends the seams of a file that's often read" {
  var files = roomy(hard_disk)
  files.write_by(:redirect, "a", 8192, pattern(4096, 1))
  for _ in 0..2 { _ = files.read("a") }
  chosen = try files.write("a", 8192, pattern(4096, 2))
  expect chosen.method == :redirect and chosen.estimates.redirect?.fragmentation == -32ms
  expect files.volume.file("a").blocks.run_count() == 1
}

test "rewriting a file makes its old reads count for less" {
  var files = roomy(hard_disk)
  files.replace("a", files.read("a"))
  expect files.volume.file("a").history.passes == 0.5
}

test "so does replacing it with something shorter" {
  var files = roomy(hard_disk)
  files.replace("a", files.read("a")[..1 << 16])
  expect files.volume.file("a").history.passes == 0.5
}

test "any write fades the history by the share of the old bytes that are gone" (a: u16, b: u16) {
  var files = small()
  files.create("a")
  files.replace("a", List.filled(1 << 15, u8(1)))
  _ = files.read("a")
  _ = match each(0..3) {
    0 => files.write("a", a, List.filled(b, u8(2)))
    1 => files.replace("a", List.filled(a, u8(2)))
    else => files.resize("a", a)
  }

  passes = copy files.volume.file("a").history.passes
  kept = files.read("a").count(byte => byte == 1)
  expect passes == 0.5 + 0.5 * F64(kept) / F64(1 << 15)
}

test "the report counts each method, and prices all of the traffic" {
  var files = format(MemoryDisk(256 << 10), Prices { seek: 1s, mebibyte: 2048ms, flush: 100ms })
  files.create("a")
  expect files.replace("a", pattern(40 * 512, 1))?.method == :redirect
  expect files.write("a", 0, pattern(512, 2))?.method == :patch
  expect files.write("a", 512, pattern(512, 3))?.method == :patch
  expect files.write("a", 1024, pattern(1024, 4))?.method == :journal
  expect files.write("a", 1 << 20, "too far") fails Error.full
  _ = files.read("a", 4096, 512)

  // Formatting wrote 34 sectors, with 3 seeks and 3 flushes.
  expect "{files.report()}" == """
    writes: 2 patched, 1 journaled, 1 redirected
    sectors: 1 read, 81 written
    seeks: 9, flushes: 9
    simulated disk cost: 9.982s
    """
}

// A database gets tiny edits and lookups, while drawings are saved, revised and plotted. With a
// `habit`, every write is made that way.
fn cost_of_a_day(prices: Prices, habit: Method?) -> Duration {
  var files = roomy(prices), rng = random.new(1)
  files.create("drawings")
  drawings = List.filled(2 << 20, u8(3))
  for minute in 0..600 {
    (name, offset, count) = match minute % 60 {
      0 => ("drawings", 0, drawings.size)
      20 | 40 => ("drawings", rng.below(1 << 20), 100_000)
      else => ("a", rng.below(2_000_000), 40)
    }

    if habit is some(method) {
      files.write_by(method, name, offset, drawings[..count])
    } else {
      files.write(name, offset, drawings[..count])
    }

    _ = files.read("a", 4096 * rng.below(512), 4096)
    if minute % 30 == 0 { _ = files.read("drawings") }
  }

  files.checkpoint()

  // Journaled sectors are read from memory until they're copied home, which makes a large journal a
  // read cache. That isn't a cost of writing, so sectors read are left out. Their seeks still
  // count.
  prices.of(Traffic { ..files.report().traffic, sectors_read: 0 })
}

test "on a mixed day, choosing costs less than always journaling or always redirecting" {
  prices = each(hard_disk, solid_state)
  chosen = cost_of_a_day(prices, none)
  expect chosen < cost_of_a_day(prices, :journal) and chosen < cost_of_a_day(prices, :redirect)
}

test "the report carries on through a recovery, and starts again at a mount" {
  var files = small()
  files.create("a")
  files.replace("a", pattern(40 * 512, 1))
  files.write("a", 0, pattern(512, 2))
  files.write("a", 1024, pattern(1024, 3))
  writes = Tally { patched: 1, journaled: 1, redirected: 1 }

  // The write that the disk fails isn't counted, and nor does a failed recovery lose anything.
  if each(false, true) {
    disk_of(edit files.drive).fail_after(0)
    expect files.write("a", 0, "x") fails DeviceError { .. }
    expect files.recover() fails DeviceError { .. }
    disk_of(edit files.drive).repair()
  }

  before = files.report()
  var mounted = mount(files.drive.device, hard_disk)
  files.recover()
  expect before.writes == writes and files.report().writes == writes
  expect mounted.report().writes == Tally {}

  // A recovery does to the disk just what a mount does.
  added = mounted.report().traffic
  expect files.report().traffic == Traffic {
    seeks: before.traffic.seeks + added.seeks,
    sectors_read: before.traffic.sectors_read + added.sectors_read,
    sectors_written: before.traffic.sectors_written + added.sectors_written,
    flushes: before.traffic.flushes + added.flushes,
  }
}

test "a stopped file system neither counts pieces nor gathers them, until it's recovered" {
  var files = small()
  for name in ["a", "b"] { files.create(name) }
  for name in ["a", "b", "a"] { files.write(name, files.size(name), pattern(block_size, 1)) }
  disk_of(edit files.drive).fail_after(0)
  expect files.write("a", 0, "x") fails DeviceError { .. }
  disk_of(edit files.drive).repair()
  for name in ["a", "b", "z"] {
    expect files.piece_count(name) fails :needs_recovery
    expect files.gather(name) fails Error.needs_recovery
  }

  files.recover()
  expect files.piece_count("a") == 2
  files.gather("a")
  expect files.piece_count("a") == 1
}
