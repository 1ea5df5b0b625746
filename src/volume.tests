import ./catalog { Change, block_size }
import ./device { DeviceError }
import ./drive { disk_of }
import ./memory_disk { MemoryDisk }
import ./space { Run }

fn with_one_file() -> (Drive<MemoryDisk>, Volume) {
  var drive = Drive.new(MemoryDisk(128 << 10))
  var state = format(edit drive, Options {})
  state.commit(edit drive, [Record { change: :create("a") }])
  fresh: List<Run> = [Run { start: 20, count: 1 }]
  state.commit(edit drive, [
    Record { change: :update(Update { name: "a", size: block_size, fresh }) },
  ])
  (drive, state)
}

test "a crash in a format leaves the old file system, the new one, or none" {
  limit = each(0..38)
  parity = each(0, 1)
  var drive = with_one_file().0
  disk_of(edit drive).fail_after(limit)
  _ = format(edit drive, Options { max_files: 5 }) catch DeviceError(_) {}
  disk_of(edit drive).cut_power(index => index % 2 == parity)
  state = mount(edit drive) catch error {
    expect error is Error(:not_formatted)
    return
  }

  expect state.catalog.files.size == if state.layout.max_files == 5 { 0 } else { 1 }
}

test "an entry whose sectors are partial or outside its file is damage" {
  (first, size) = each((0, 100), (8, 512), (7, 1024), (1 << 56, 512))
  var (drive, state) = with_one_file()
  change = Change.update(Update { name: "a", size: block_size })
  state.journal.append(edit drive, encoding.encode_entry([
    Record { change, first, sectors: List.filled(size, u8(1)) },
  ]))
  expect mount(edit drive) fails Error.damaged
}

test "no entry makes a mount panic" (tag: u8, rest: List<u8>) {
  var (drive, state) = with_one_file()
  state.journal.append(edit drive, concat([[tag % 5, 1, 'a'], rest]))
  _ = mount(edit drive) catch error { expect error is Error(:damaged) }
}

test "an entry's records are replayed in order, and all or none of them" {
  limit = each(0..=3)
  saved = each(0..4)
  var (drive, state) = with_one_file()
  update = Update { name: "b", size: 9, fresh: [Run { start: 21, count: 1 }] }
  disk_of(edit drive).fail_after(limit)
  state.commit_sectors(edit drive, [
    Record { change: :remove("a") },
    Record { change: :create("b") },
    Record { change: :update(update), sectors: [u8(7); sector_size] },
  ]) catch DeviceError(_) {
    expect limit < 3
  }

  disk_of(edit drive).cut_power(index => ((saved >> index) & 1) == 1)
  state = mount(edit drive)
  is_whole = limit == 3 or (limit == 2 and saved == 3)
  expect state.catalog.files.keys() == [if is_whole { "b" } else { "a" }]
  if is_whole {
    var bytes = [u8(0); 9]
    state.read_bytes(edit drive, state.file("b"), 0, edit bytes)
    expect bytes == [u8(7); 9]
  }
}
