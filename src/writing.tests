// Crashes each method at every step, whether or not it would have been the cheapest.
import ./choice { Method }
import ./device { DeviceError }
import ./drive { disk_of }
import ./edits { replacing, resizing, writing_at }
import ./layout { Options }
import ./memory_disk { MemoryDisk }
import ./model { Action, Files, after }
import ./planning { plan }
import ./samples { pattern }
import ./volume

data Machine { drive: Drive<MemoryDisk>, state: Volume }

// The journal is tiny, so that it often fills.
fn new_machine() -> Machine {
  var drive = Drive.new(MemoryDisk(96 << 10))
  state = volume.format(edit drive, Options { max_files: 3, journal_size: 12 * sector_size })
  Machine { drive, state }
}

// Returns false, having done nothing, if the method isn't safe.
fn Machine.run(edit self, action: Action, method: Method, seed: Int) -> Bool {
  match action {
    :create(file) => @state.commit(edit @drive, [Record { change: :create(file.name) }])
    :remove(file) => @state.commit(edit @drive, [Record { change: :remove(file.name) }])
    :checkpoint => @state.checkpoint(edit @drive)
    :write(file, offset, count) => {
      bytes = pattern(count, seed)
      return @make(writing_at(file.name, @state.file(file.name).size, offset, bytes), method)
    }
    :replace(file, size) => {
      bytes = pattern(size, seed)
      return @make(replacing(file.name, @state.file(file.name).size, bytes), method)
    }
    :resize(file, size) =>
      return @make(resizing(file.name, @state.file(file.name).size, size), method)
  }

  true
}

fn Machine.make(edit self, change: Edit, method: Method) -> Bool {
  outcome = Outcome.of(change)
  chosen = plan(@state, outcome, method) else return false
  carry_out(edit @state, edit @drive, outcome, chosen)
  true
}

fn Machine.files(edit self) -> Files {
  var files = Files()
  for name, file in @state.catalog.files {
    var bytes = List.filled(file.size, u8(0))
    @state.read_bytes(edit @drive, file, 0, edit bytes)
    files[name] = bytes
  }

  files
}

fn boot(take disk: MemoryDisk) -> Machine {
  var drive = Drive.new(disk)
  state = volume.mount(edit drive)
  Machine { drive, state }
}

fn files_after_cut(take disk: MemoryDisk, survives: fn(Int) -> Bool) -> Files {
  disk.cut_power(survives)
  var machine = boot(disk)
  machine.files()
}

// Tries every subset of a few unflushed sectors. Of more, it loses or keeps each one alone.
fn expect_atomic(disk: MemoryDisk, before: Files, wanted: Files) {
  count = disk.unflushed_count()
  for choice in 0..(if count <= 4 { 1 << count } else { 2 * count + 2 }) {
    found = files_after_cut(disk, index => {
      if count <= 4 {
        ((choice >> index) & 1) == 1
      } else {
        (index == choice / 2) == (choice % 2 == 0)
      }
    })

    expect found == before or found == wanted
  }
}

// The program is killed, and then the power fails at each step of the recovery.
fn expect_atomic_recovery(disk: MemoryDisk, before: Files, wanted: Files) {
  for limit in 0..1000 {
    var drive = Drive.new(disk)
    disk_of(edit drive).fail_after(limit)
    state = volume.mount(edit drive) catch DeviceError(_) {
      for parity in 0..2 {
        found = files_after_cut(drive.device, index => index % 2 == parity)
        expect found == before or found == wanted
      }

      continue
    }

    // Whatever a recovery has shown can't be taken back.
    var machine = Machine { drive, state }
    expect machine.files() == files_after_cut(machine.drive.device, _ => false)
    return
  }

  panic("the recovery never ended")
}

// Returns the number of steps that were safe, and so were made.
fn crash_everywhere<E>(
  steps: [(Action, Method)],
  on_crash: fn(MemoryDisk, Files, Files) fails E,
) -> Int {
  var machine = new_machine(), files = Files(), made = 0
  for seed, (action, method) in steps {
    wanted = after(files, action, seed) else continue
    for limit in 0..1000 {
      var trial = copy machine
      disk_of(edit trial.drive).fail_after(limit)
      _ = trial.run(action, method, seed) catch DeviceError(_) {
        on_crash(trial.drive.device, files, wanted)
        continue
      }

      break
    }

    if machine.run(action, method, seed) {
      files = wanted
      made += 1
    }

    expect machine.files() == files
    expect files_after_cut(machine.drive.device, _ => false) == files
  }

  made
}

// Each method follows each other on the same bytes, and freed blocks go to another file.
const script: List<(Action, Method)> = [
  (:create(:a), :journal),
  (:replace(:a, 9000), :redirect),
  (:write(:a, 100, 20), :patch),
  (:write(:a, 110, 600), :journal),
  (:write(:a, 1100, 20), :patch),
  (:write(:a, 200, 20), :redirect),
  (:create(:b), :journal),
  (:replace(:b, 3000), :redirect),
  (:write(:b, 120, 20), :patch),
  (:write(:a, 210, 20), :patch),
  (:write(:a, 4000, 200), :journal),
  (:write(:b, 4090, 10), :journal),
  (:write(:a, 4050, 5000), :redirect),
  (:write(:a, 4100, 20), :journal),
  (:resize(:a, 4110), :journal),
  (:resize(:a, 5000), :journal),
  (:write(:b, 0, 4100), :journal),
  (:remove(:b), :journal),
  (:write(:a, 9000, 10), :redirect),
  (:write(:a, 0, 5000), :journal),
  (:replace(:a, 700), :redirect),
  (:write(:a, 10, 10), :journal),
  (:checkpoint, :journal),
  (:write(:a, 15, 10), :patch),
]

test "a power cut at any step of the script leaves each write whole or absent" {
  expect crash_everywhere(script, expect_atomic) == script.size
}

test "so does a second crash, at any step of the recovery" {
  expect crash_everywhere(script, expect_atomic_recovery) == script.size
}

type Steps = List<(Action, Method)> where it.size <= 8

test "and so does a power cut at any step of any writes" (steps: Steps) {
  set_time_limit(120s)
  start: List<(Action, Method)> = [(:create(:a), :journal), (:replace(:a, 5000), :redirect)]
  expect crash_everywhere(start + steps, expect_atomic) >= 2
}

test "a torn entry isn't completed by a later one that ends the same way" {
  var machine = new_machine()
  expect machine.run(:create(:a), :journal, 0) and machine.run(:replace(:a, 2000), :redirect, 1)
  machine = boot(machine.drive.device)

  // Only the first of the entry's two sectors is saved.
  disk_of(edit machine.drive).fail_after(2)
  expect machine.run(:write(:a, 0, 10), :journal, 2) fails DeviceError { .. }
  disk_of(edit machine.drive).cut_power(index => index == 0)
  machine = boot(machine.drive.device)
  expect machine.run(:write(:a, 0, 10), :patch, 3)
  patched = machine.files()

  // Only the second sector of this one is, and it's what the first entry lacked.
  disk_of(edit machine.drive).fail_after(2)
  expect machine.run(:write(:a, 0, 10), :journal, 4) fails DeviceError { .. }
  expect files_after_cut(machine.drive.device, index => index == 1) == patched
}
