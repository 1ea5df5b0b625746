import ./catalog { block_size }
import ./device { DeviceError }
import ./drive { disk_of }
import ./memory_disk { MemoryDisk }
import ./space { Run }

fn with_one_file() -> (Drive<MemoryDisk>, Volume) {
  var drive = Drive.new(MemoryDisk(128 << 10))
  var state = format(edit drive, Options {})
  state.commit(edit drive, :create("a"))
  fresh: List<Run> = [Run { start: 20, count: 1 }]
  state.commit(edit drive, :update(Update { name: "a", size: block_size, fresh }))
  (drive, state)
}

test "a crash in a format leaves the old file system, the new one, or none" {
  limit = each(0..38)
  parity = each(0, 1)
  var drive = with_one_file().0
  disk_of(edit drive).fail_after(limit)
  _ = format(edit drive, Options { max_files: 5 }) catch DeviceError(_) {}
  disk_of(edit drive).cut_power(index => index % 2 == parity)
  state = mount(edit drive) catch error {
    expect error is Error(:not_formatted)
    return
  }

  expect state.catalog.files.size == if state.layout.max_files == 5 { 0 } else { 1 }
}

test "an entry whose sectors are partial or outside its file is damage" {
  (first, size) = each((0, 100), (8, 512), (7, 1024), (1 << 56, 512))
  var (drive, state) = with_one_file()
  change = Change.update(Update { name: "a", size: block_size })
  state.journal.append(
    edit drive,
    Record { change, first, sectors: List.filled(size, u8(1)) }.encode(),
  )
  expect mount(edit drive) fails Error.damaged
}

test "no entry makes a mount panic" (tag: u8, rest: List<u8>) {
  var (drive, state) = with_one_file()
  state.journal.append(edit drive, concat([[tag % 4, 1, 'a'], rest]))
  _ = mount(edit drive) catch error { expect error is Error(:damaged) }
}
