// Stops one batch, which changes four files, at every step.
import overwrite { Batch, Device, DeviceError, Error, MemoryDisk, Method, Options, hard_disk }
import random
import ../src/model { Files }
import ../src/samples { pattern }
import ./setups { Simulated, save, steps_of }

// Before the batch, the journal gets `edits` entries of three sectors each. A checkpoint takes two
// flushes.
table Situation                | journal_size: Size | edits: Int | method: Method | flushes: Int {
  journaled                    | 64 << 10           | 3          | :journal       | 1
  journaled_after_checkpoint   | 64 << 10           | 30         | :journal       | 3
  redirected                   | 16 << 10           | 3          | :redirect      | 2
  redirected_with_full_journal | 30 * 512           | 10         | :redirect      | 3
  no_journal                   | 0                  | 3          | :redirect      | 3
}

fn before() -> Files {
  Map.of_pairs([
    ("plan", pattern(20_000, 1)),
    ("register", pattern(40_000, 2)),
    ("old", pattern(5000, 3)),
  ])
}

fn after() -> Files {
  var register = pattern(40_000, 2)
  for offset in [500, 33_000] { register[offset..offset + 40].copy_from(pattern(40, 5)) }
  Map.of_pairs([("plan", pattern(30_000, 4)), ("register", register), ("note", pattern(100, 6))])
}

fn issue() -> Batch {
  var batch = Batch()
  batch.replace("plan", pattern(30_000, 4))
  for offset in [500, 33_000] { batch.write("register", offset, pattern(40, 5)) }
  batch.create("note")
  batch.replace("note", pattern(100, 6))
  batch.remove("old")
  batch
}

// Mounts the disk, and leaves older bytes of each file in the journal, if there is one.
fn start(take disk: MemoryDisk, situation: Situation) -> Simulated {
  var files = overwrite.mount(disk, hard_disk)
  held = before().entry_list()
  for index in 0..situation.edits {
    file = held[index % 3]
    made = files.write(file.key, 500, file.value[500..540])
    expect made?.method == if situation == :no_journal { :redirect } else { :journal }
  }

  files
}

// Returns the files, once it has checked that the free space agrees with them.
fn contents(take disk: MemoryDisk, capacity: Int) -> Files {
  var files = overwrite.mount(disk, hard_disk), found = Files()
  for name in files.names() { found[name] = files.read(name) }
  expect files.free_space() == capacity - found.values().sum(bytes => bytes.size.round_up(4096))
  found
}

// It keeps all of the unflushed sectors, or none, or all but one, or a random half.
fn after_cuts(disk: MemoryDisk, edit rng: random.Rng) -> List<MemoryDisk> {
  count = disk.unflushed_count()
  lost = rng.below(max(count, 1))
  List.filled_by(if count == 0 { 1 } else { 4 }, way => {
    var crashed = copy disk
    crashed.cut_power(index => [true, false, index != lost, rng.below(2) == 0][way])
    crashed
  })
}

// It hides its disk's failures, since a mount that fails doesn't give the disk back.
type Silent { disk: MemoryDisk, has_stopped: Bool = false }

Silent is Device {
  fn sector_count(self) -> Size { @disk.sector_count() }

  fn read(edit self, sector: Size, edit into: [u8]) fails DeviceError {
    @disk.read(sector, edit into)
  }

  fn write(edit self, sector: Size, bytes: [u8]) fails DeviceError {
    @disk.write(sector, bytes) catch _ { @has_stopped = true }
  }

  fn flush(edit self) fails DeviceError {
    @disk.flush() catch _ { @has_stopped = true }
  }
}

// A recovery that's stopped at any step, and loses half of what it hadn't flushed, changes nothing.
fn expect_recovery_keeps(disk: MemoryDisk, found: Files, capacity: Int, edit rng: random.Rng) {
  for limit in 0..1000 {
    var failing = copy disk
    failing.fail_after(limit)
    var stopped = overwrite.mount(Silent { disk: failing }, hard_disk).into_disk()
    stopped.disk.cut_power(_ => rng.below(2) == 0)
    expect contents(stopped.disk, capacity) == found
    if not stopped.has_stopped { return }
  }

  panic("the recovery never ended")
}

test "after a crash at any step, all of a batch is there or none is, and it is if it returned" {
  set_time_limit(120s)
  situation = each(Situation.all)
  options = Options { max_files: 4, journal_size: situation.journal_size }
  var files = overwrite.format(MemoryDisk(192 << 10), hard_disk, options), rng = random.new(1)
  capacity = files.free_space()
  for name, bytes in before() { save(edit files, name, bytes) }

  // These reads make the seams of a redirect cost more than the journal does.
  for _ in 0..3 { _ = files.read("register") }
  files.checkpoint()
  saved = files.into_disk()
  var rehearsal = start(saved, situation)
  first = steps_of(rehearsal)
  flushes = rehearsal.report().traffic.flushes
  expect rehearsal.submit(issue())?.method == situation.method
  expect rehearsal.report().traffic.flushes - flushes == situation.flushes
  last = steps_of(rehearsal)

  for limit in first..=last {
    var disk = copy saved
    disk.fail_after(limit)
    files = start(disk, situation)
    _ = files.submit(issue()) catch DeviceError(_) {
      expect limit < last
      expect files.submit(Batch()) fails Error.needs_recovery
    }

    for crashed in after_cuts(files.into_disk(), edit rng) {
      found = contents(crashed, capacity)
      expect found == after() or (limit < last and found == before())
      expect_recovery_keeps(crashed, found, capacity, edit rng)
    }
  }
}
