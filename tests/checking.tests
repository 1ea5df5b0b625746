// Runs random calls on a file system, and checks each answer against src/model.tests.
import overwrite {
  Choice, DeviceError, Error, FileSystem, MemoryDisk, Method, Options, Tally, hard_disk,
}
import random
import ../src/model { Action, Files, Room, Safe, Write, after_all, write_of }
import ./calls { Call, answer_to, contents, random_call }
import ./disks { Spy }
import ./setups { fail_after_mount }

// Runs calls until the disk fails or 60 are done. Returns what the files may hold after a crash.
// `empty` is the room that the disk would have with no files.
pub fn run_until_failure(
  edit system: FileSystem<Spy>,
  edit rng: random.Rng,
  empty: Room,
  has_batches: Bool,
) -> [Files; 2] {
  var expected = Expected(contents(edit system), empty)
  for _ in 0..60 {
    // No block has leaked, or belongs to two files.
    expect system.free_space() == expected.room.free_blocks * 4096

    call = random_call(edit rng, expected.files, has_batches)
    seed = rng.below(255)
    forecast = expected.forecast(call, seed)
    before = system.report()
    answer = answer_to(edit system, call, seed) catch DeviceError(_) {
      return [expected.files, forecast.files else panic("a bad call reached the disk")]
    }

    match answer {
      :refused(reason) => {
        forecast.expect_refusal(reason)
        expect system.report() == before and contents(edit system) == expected.files
      }
      :made(choice) => {
        forecast.expect_choice(choice)
        flushes = system.report().traffic.flushes - before.traffic.flushes
        expected.follow(call, forecast, choice?.method, flushes)
        expect system.report().writes == expected.writes
        if rng.below(3) == 0 { expect contents(edit system) == expected.files }
      }
    }
  }

  [expected.files, expected.files]
}

// What a file system should have, after the calls since its mount.
type Expected { files: Files, room: Room, block_count: Int, writes: Tally = Tally {} }

fn Expected.new(take files: Files, empty: Room) -> Expected {
  block_count = empty.free_blocks
  room = Room { ..empty, free_blocks: block_count - blocks_in(files) }
  Expected { files, room, block_count }
}

fn blocks_in(files: Files) -> Int { files.values().sum(bytes => bytes.size.ceil_div(4096)) }

// What a call should do. It has no `files` if one of its actions should be `refused` for its name.
type Forecast { files: Files?, refused: Action?, write: Write?, safe: Safe? }

fn Expected.forecast(self, call: Call, seed: Int) -> Forecast {
  files = after_all(@files, call.actions, seed)
  write = write_of(@files, call.actions)
  Forecast {
    files,
    refused: if files is none { first_refused(@files, call.actions) } else { none },
    write,
    safe: write.map(it => @room.safe_for(it)),
  }
}

fn first_refused(files: Files, actions: [Action]) -> Action? {
  for index, action in actions {
    if after_all(files, actions[..index + 1], 0) is none { return action }
  }

  none
}

// Takes in a call that was made by this method, or that needed none.
fn Expected.follow(edit self, call: Call, take forecast: Forecast, method: Method?, flushes: Int) {
  @files = take forecast.files else panic("a bad call succeeded")
  @room.free_blocks = @block_count - blocks_in(@files)

  // A change flushes once, or twice if it's redirected. Any more than that were a checkpoint's.
  if flushes > 1 + Int(method == :redirect) { @room.journaled.clear() }
  @room.note_removed(call.actions)
  @room.keep_within(@files)

  write = forecast.write else return
  if method == :journal { @room.note_journaled(write) }
  if method == :redirect { @room.note_redirected(write) }
  @writes.patched += Int(method == :patch)
  @writes.journaled += Int(method == :journal)
  @writes.redirected += Int(method == :redirect)
}

fn Forecast.expect_refusal(self, reason: Error) {
  if @refused is some(action) {
    expect reason == if action is :create(_) { :exists } else { :missing }
  } else {
    expect reason == :full and @safe == Safe { patch: false, journal: false, redirect: false }
  }
}

fn Forecast.expect_choice(self, made: Choice?) {
  expect made.map(compared) == @safe
  if made is some(chosen) { expect_cheapest(chosen) }
}

fn compared(chosen: Choice) -> Safe {
  Safe {
    patch: chosen.estimates.patch is not none,
    journal: chosen.estimates.journal is not none,
    redirect: chosen.estimates.redirect is not none,
  }
}

fn expect_cheapest(chosen: Choice) {
  paid = chosen.estimates.of(chosen.method) else panic("an unsafe method was chosen")
  for other in [chosen.estimates.patch, chosen.estimates.journal, chosen.estimates.redirect] {
    rival = other else continue
    expect paid.now + paid.later + paid.fragmentation
      <= rival.now + rival.later + rival.fragmentation
  }
}

pub const short_journal = Options { max_files: 3, journal_size: 8 * 512 }
pub const short_disk_sectors = 256

// Runs a workload that may end in a crash. Returns the disk, and what its files may hold.
pub fn used_disk(edit rng: random.Rng) -> (Spy, [Files; 2]) {
  formatted = overwrite.format(MemoryDisk(short_disk_sectors * 512), hard_disk, short_journal)
  empty = Room { free_blocks: formatted.free_space() / 4096, journal_sectors: 8 }
  var disk = formatted.into_disk()
  fail_after_mount(edit disk, rng.below(800))
  var system = overwrite.mount(Spy { disk }, hard_disk)
  allowed = run_until_failure(edit system, edit rng, empty, has_batches: true)
  var spy = system.into_disk()
  spy.disk.cut_power(_ => rng.below(2) == 0)
  (spy, allowed)
}
