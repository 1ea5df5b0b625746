// Rows that are edited again and again, at a hard disk's prices.
import overwrite { DeviceError, Method, Options, Tally, hard_disk }
import ../src/samples { pattern }
import ./setups { Simulated, after_power_cut, fail_after_mount, with_file, with_large_db }

// Returns the method, and the `later` of a patch if that was safe.
fn edit_row(edit files: Simulated, offset: Int) -> (Method, Duration?) {
  chosen = files.write("db", offset, pattern(40, offset)) else panic("there was something to write")
  (chosen.method, chosen.estimates.patch?.later)
}

test "a row's third edit is journaled, and so are the rest, until a mount forgets its patches" {
  var files = with_large_db()
  before = files.report().cost
  expect edit_row(edit files, 2000) == (:patch, 0s)
  expect edit_row(edit files, 2000) == (:patch, 8ms)
  expect edit_row(edit files, 2000) == (:journal, 16ms)
  for _ in 3..1000 { expect edit_row(edit files, 2000) == (:journal, none) }
  files.checkpoint()
  expect files.report().cost - before < 4.2s

  expect edit_row(edit files, 2000) == (:journal, 16ms)
  files = after_power_cut(files)
  expect edit_row(edit files, 2000) == (:patch, 0s)
}

test "a patch is remembered until 1,024 others have been made" {
  (others, later) = each((1023, 8ms), (1024, 0s))
  var files = with_large_db()
  expect edit_row(edit files, 2000) == (:patch, 0s)
  for n in 1..=others { expect edit_row(edit files, 6144 * n) == (:patch, 0s) }
  expect edit_row(edit files, 2000) == (:patch, later)
}

test "ten rows that are edited in turn are each patched twice" {
  var files = with_large_db()
  before = files.report()
  for turn in 0..3000 { _ = edit_row(edit files, 102_400 * (1 + turn % 10)) }
  files.checkpoint()
  expect files.report().writes == Tally { ..before.writes, patched: 20, journaled: 2980 }
  expect files.report().cost - before.cost < 13s
}

test "a journal of 2,560 bytes is too small for a row's edits, and one of 3,072 isn't" {
  (journal_size, method, cost) = each((2560, Method.redirect, 34s), (3072, Method.journal, 17s))
  var files = with_large_db(Options { journal_size }), count = 0
  before = files.report().cost
  for _ in 0..1000 { count += Int(edit_row(edit files, 2000).0 == method) }
  files.checkpoint()
  expect count > 990 and cost - 0.5s < files.report().cost - before < cost + 0.5s
}

// Each version of the file differs from the others in all of one row's bytes, and in no others.
fn version(number: Int) -> List<u8> {
  var bytes = pattern(20_000, 0)
  bytes[2000..2040].copy_from(pattern(40, number))
  bytes
}

// Edits the row 40 times, unless the disk fails. `returned` counts the edits that have returned.
fn edit_often(edit files: Simulated, edit returned: Int) {
  for number in 1..=40 {
    // The journal fills by itself before this checkpoint. After the recovery, the row is patched
    // again where older journaled bytes have been.
    if number == 25 { files.checkpoint() }
    if number == 30 { files.recover() }
    files.write("db", 2000, version(number)[2000..2040])
    returned = number
  }
}

test "after a crash at any step, a patched and journaled row has its last edit, or the next" {
  saved = with_file("db", version(0), 128 << 10).into_disk()
  for limit in 0..1000 {
    var disk = copy saved, returned = 0
    fail_after_mount(edit disk, limit)
    var files = overwrite.mount(disk, hard_disk)
    edit_often(edit files, edit returned) catch DeviceError(_) {}
    writes = files.report().writes
    disk = files.into_disk()

    for subset in 0..1 << disk.unflushed_count() {
      var crashed = copy disk
      crashed.cut_power(index => ((subset >> index) & 1) == 1)
      var mounted = overwrite.mount(crashed, hard_disk)
      found = mounted.read("db")
      expect found == version(returned) or (returned < 40 and found == version(returned + 1))
    }

    if returned == 40 {
      expect writes == Tally { patched: 4, journaled: 36 }
      return
    }
  }

  panic("the edits never ended")
}
