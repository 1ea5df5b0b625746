// Long random workloads, through the calls that a user has.
import overwrite {
  Device, DeviceError, Error, FileSystem, MemoryDisk, Options, Prices, Tally, hard_disk,
}
import random
import ../src/layout { Layout }
import ../src/model { Action, Files, Name, Room, after, after_all }
import ./calls { Call, answer_to, contents, random_action, random_call, run }
import ./checking { run_until_failure }
import ./disks { Flaky, Spy, bytes_of, flip, mount_flaky, until_it_works }
import ./setups { Simulated, fail_after_mount, fail_at_first_write }

test "through any prices, failures and crashes, the files match a plain model" (seed: u32) {
  has_batches = each(false, true)
  var rng = random.new(seed)
  prices = Prices {
    seek: rng.below(9) * 1ms,
    mebibyte: rng.below(4) * 500ms,
    flush: rng.below(5) * 1ms,
  }

  // Some of these disks fill up, and some have no journal at all.
  journal_sectors = max(rng.below(45) - 4, 0)
  options = Options { max_files: 3, journal_size: 512 * journal_sectors }
  blank = Spy { disk: MemoryDisk((72 + rng.below(100)) << 10) }
  formatted = overwrite.format(blank, prices, options)
  empty = Room { free_blocks: formatted.free_space() / 4096, journal_sectors }
  var disk = formatted.into_disk().disk
  var allowed = [Files(), Files()]
  for _ in 0..8 {
    fail_after_mount(edit disk, rng.below(850))
    var system = overwrite.mount(Spy { disk }, prices)
    expect allowed.has(contents(edit system))
    allowed = run_until_failure(edit system, edit rng, empty, has_batches)
    report = system.report()
    spy = system.into_disk()
    expect report.traffic == spy.seen
    sectors = spy.seen.sectors_read + spy.seen.sectors_written
    expect report.cost
      == prices.seek * spy.seen.seeks
        + prices.flush * spy.seen.flushes
        + prices.mebibyte * sectors / 2048

    disk = spy.disk
    if rng.below(4) > 0 { disk.cut_power(_ => rng.below(2) == 0) }
  }
}

test "a file system carries on through failed reads, writes, flushes and recoveries" (seed: u32) {
  has_batches = each(false, true)
  var rng = random.new(seed), files = Files()
  options = Options { max_files: 3, journal_size: 512 * rng.below(40) }
  disk = overwrite.format(MemoryDisk(256 << 10), hard_disk, options).into_disk()
  var system = mount_flaky(disk, edit rng)

  for step in 0..200 {
    call = random_call(edit rng, files, has_batches)
    wanted = after_all(files, call.actions, step) else continue
    var allowed = [wanted, wanted]
    _ = call.make(edit system, step) catch DeviceError(error) {
      // A failed read changes nothing, and needs no recovery.
      if error.reason == "read" {
        allowed = [files, files]
      } else {
        allowed = [files, wanted]
        until_it_works(() => system.recover())
      }
    }

    files = until_it_works(() => contents(edit system))
    expect allowed.has(files)
  }

  var crashed = system.into_disk().disk
  crashed.cut_power(_ => false)
  var mounted = overwrite.mount(crashed, hard_disk)
  expect contents(edit mounted) == files
}

fn random_system(edit rng: random.Rng) -> Simulated {
  prices = Prices { seek: rng.below(9) * 1ms, mebibyte: rng.below(4) * 500ms, flush: 4ms }
  options = Options { max_files: 2 + rng.below(2), journal_size: 512 * rng.below(40) }
  overwrite.format(MemoryDisk((72 + rng.below(100)) << 10), prices, options)
}

test "a batch of one step has that step's result, estimates and traffic" (seed: u32) {
  var rng = random.new(seed), twin = random.new(seed)
  var lone = random_system(edit rng), batched = random_system(edit twin)
  for step in 0..200 {
    action = random_action(edit rng)
    expect answer_to(edit lone, Call { actions: [action], is_batch: false }, step) == answer_to(
      edit batched,
      Call { actions: [action], is_batch: action is not :checkpoint },
      step,
    )
    expect lone.report() == batched.report()
    if rng.below(10) == 0 { expect contents(edit lone) == contents(edit batched) }
  }
}

test "batches that leave the same bytes written are judged alike, whatever their order" (
  seed: u32,
) {
  var rng = random.new(seed), twin = random.new(seed)
  var one = random_system(edit rng), other = random_system(edit twin)
  for step in 0..30 {
    var actions = List<Action>()
    for name in [Name.a, :b] {
      if step == 0 { actions.push(:create(name)) }
      for _ in 0..3 {
        actions.push(:write(name, rng.below(20_000), rng.below(700)))
      }
    }

    // This repeats each write, and in the opposite order.
    again = actions + actions.filter(action => action is not :create(_)).reversed()
    expect answer_to(edit one, Call { actions, is_batch: true }, step)
      == answer_to(edit other, Call { actions: again, is_batch: true }, step)
    expect one.report() == other.report()
  }
}

// Returns false if there's no room. A failure may not change what any file holds.
fn gathers(edit system: FileSystem<Flaky>, name: Str, files: Files) -> Bool {
  loop {
    system.gather(name) catch error {
      match error {
        Error(reason) => {
          expect reason == :full
          return false
        }
        DeviceError(failure) => if failure.reason != "read" {
          expect system.names() fails :needs_recovery
          until_it_works(() => system.recover())
        }
      }

      expect until_it_works(() => contents(edit system)) == files
      continue
    }

    return true
  }
}

test "gathering between other calls, on a crowded disk that fails, changes no file" (seed: u32) {
  var rng = random.new(seed), files = Files()
  options = Options { max_files: 3, journal_size: 512 * rng.below(40) }
  disk = overwrite.format(MemoryDisk((48 + rng.below(60)) << 10), hard_disk, options).into_disk()
  var system = mount_flaky(disk, edit rng)

  for step in 0..100 {
    call = random_call(edit rng, files, has_batches: true)
    _ = call.make(edit system, step) catch error {
      if error is DeviceError(_) { until_it_works(() => system.recover()) }
    }

    files = until_it_works(() => contents(edit system))
    name = rng.choice(system.names()) else continue
    before = (system.free_space(), system.report().writes)
    var pieces = Map.of(system.names(), other => (other, system.piece_count(other)))
    if gathers(edit system, name, files) { pieces[name] = min(pieces[name], 1) }
    expect pieces.all((other, count) => system.piece_count(other) == count)
    expect (system.free_space(), system.report().writes) == before
    expect until_it_works(() => contents(edit system)) == files
  }

  var crashed = system.into_disk().disk
  crashed.cut_power(_ => false)
  var mounted = overwrite.mount(crashed, hard_disk)
  expect contents(edit mounted) == files
}

const short_journal = Options { max_files: 3, journal_size: 8 * 512 }
const short_disk_sectors = 256

// Runs a workload that may end in a crash. Returns the disk, and what its files may hold.
fn used_disk(edit rng: random.Rng) -> (Spy, [Files; 2]) {
  formatted = overwrite.format(MemoryDisk(short_disk_sectors * 512), hard_disk, short_journal)
  empty = Room { free_blocks: formatted.free_space() / 4096, journal_sectors: 8 }
  var disk = formatted.into_disk()
  fail_after_mount(edit disk, rng.below(800))
  var system = overwrite.mount(Spy { disk }, hard_disk)
  allowed = run_until_failure(edit system, edit rng, empty, has_batches: true)
  var spy = system.into_disk()
  spy.disk.cut_power(_ => rng.below(2) == 0)
  (spy, allowed)
}

// All the bits at the start of each of the journal's sectors, and some of the others.
fn journal_bits(edit rng: random.Rng) -> List<Int> {
  layout = Layout(short_disk_sectors, short_journal)
  var bits = List<Int>()
  for sector in layout.journal_start()..layout.journal_start() + layout.journal_sectors {
    for bit in 0..256 { bits.push(sector * 4096 + bit) }
    for _ in 0..16 { bits.push(sector * 4096 + rng.below(4096)) }
  }

  bits
}

test "after any workload, a wrong bit in the journal is reported or loses nothing" (seed: u32) {
  var rng = random.new(seed)
  (spy, allowed) = used_disk(edit rng)
  for bit in journal_bits(edit rng) {
    var disk = copy spy.disk
    flip(edit disk, bit)
    var system = overwrite.mount(disk, hard_disk) catch Error(_) {
      fail_at_first_write(edit disk)
      expect overwrite.mount(disk, hard_disk) fails Error.damaged
      continue
    }

    expect allowed.has(contents(edit system))
  }
}

test "after any workload, a wrong bit in a retired journal sector makes no difference" (seed: u32) {
  var rng = random.new(seed)
  spy = used_disk(edit rng).0
  var intact = overwrite.mount(spy.disk, hard_disk)
  expected = (contents(edit intact), intact.report())
  for bit in journal_bits(edit rng) {
    if spy.since_checkpoint.has(bit / 4096) { continue }
    var disk = copy spy.disk
    flip(edit disk, bit)
    var system = overwrite.mount(disk, hard_disk)
    expect (contents(edit system), system.report()) == expected
  }
}

test "a look at any disk gives what a mount would, and never writes or flushes" (seed: u32) {
  var rng = random.new(seed), disk = used_disk(edit rng).0.disk

  // Some of these are damaged, in the superblock, a table or the journal, and some are wiped.
  for _ in 0..rng.below(4) { flip(edit disk, rng.below(16) * 4096 + rng.below(256)) }
  if rng.below(20) == 0 { disk.write(0, [u8(0); 512]) }
  var stuck = copy disk
  stuck.fail_after(0)

  var mounted = overwrite.mount(disk, hard_disk) catch Error(reason) {
    _ = overwrite.mount_read_only(stuck, hard_disk) catch Error(same) {
      expect same == reason
      return
    }

    panic("a look didn't refuse the disk")
  }

  var look = overwrite.mount_read_only(Spy { disk: stuck }, hard_disk)
  expect look.names() == mounted.names() and look.free_space() == mounted.free_space()
  for name in mounted.names() {
    expect look.size(name) == mounted.size(name) and look.read(name) == mounted.read(name)
    expect look.piece_count(name) == mounted.piece_count(name)
    (offset, count) = (rng.below(20_000), rng.below(5000))
    expect look.read(name, offset, count) == mounted.read(name, offset, count)
  }

  report = look.report()
  spy = look.into_disk()
  expect report.writes == Tally {} and report.traffic == spy.seen
  expect report.cost == 8ms * spy.seen.seeks + 7ms * spy.seen.sectors_read / 2048
  expect spy.seen.sectors_written == 0 and spy.seen.flushes == 0
  expect bytes_of(spy.disk) == bytes_of(disk)
}

// Its files are scattered, and none has a sector waiting but "hot". It has just made a short read.
fn system_to_read(seed: u32) -> FileSystem<Spy> {
  var rng = random.new(seed)
  var system = overwrite.format(Spy { disk: MemoryDisk(256 << 10) }, hard_disk)
  for file in Name.all { system.create(file.name) }
  for step in 0..rng.below(30) {
    _ = run(edit system, :write(Name.all[rng.below(3)], rng.below(20_000), rng.below(5000)), step)
  }

  system.checkpoint()
  system.create("hot")
  expect system.write("hot", 0, "waiting")?.method == :journal
  _ = system.read("a", 0, rng.below(600))
  system
}

test "reading a file through takes the same traffic, however it's split into calls" (seed: u32) {
  var rng = random.new(seed), whole = system_to_read(seed), split = system_to_read(seed)
  var bytes = List<u8>()
  limit = each(3, 600, 10_000)
  while bytes.size < split.size("a") {
    bytes.extend(split.read("a", bytes.size, rng.below(limit)))

    // Neither of these uses the disk.
    if rng.below(9) == 0 { expect split.read("hot", 1, 3) == "ait".bytes }
    if rng.below(9) == 0 { expect split.create("a") fails Error.exists }
  }

  expect bytes == whole.read("a") and split.report() == whole.report()

  var look = overwrite.mount_read_only(whole.into_disk(), hard_disk)
  var split_look = overwrite.mount_read_only(split.into_disk(), hard_disk), at = 0
  while at < bytes.size { at += split_look.read("a", at, rng.below(limit)).size }
  expect bytes == look.read("a") and split_look.report() == look.report()
}

test "a read that carries on from the last has the newest bytes, whatever came between" (
  seed: u32,
) {
  var rng = random.new(seed), files = Files(), at = 0
  disk = overwrite.format(MemoryDisk(256 << 10), hard_disk).into_disk()
  var system = mount_flaky(disk, edit rng)

  for step in 0..300 {
    // Half of these write where the reader is about to go, and some don't have to read first.
    action = match rng.below(4) {
      0 => Action.write(:a, at + rng.below(50), 1 + rng.below(50))
      1 => :write(:a, at - at % 512, 512)
      else => random_action(edit rng)
    }

    if rng.below(3) == 0 and after(files, action, step) is some(wanted) {
      // Making an action again does no harm, but it may then be refused.
      until_it_works(() => {
        _ = run(edit system, action, step) catch error {
          if error is DeviceError(failure) {
            until_it_works(() => system.recover())
            fail failure
          }
        }
      })

      files = wanted
    }

    bytes = files.get("a") else continue
    if at >= min(bytes.size, 5000) { at = 0 }
    count = min(rng.below(200), bytes.size - at)
    expect until_it_works(() => system.read("a", at, count)) == bytes[at..at + count]
    at += count
  }
}
