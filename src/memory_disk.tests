import ./samples { sectors_of }

fn contents(edit disk: MemoryDisk) -> List<u8> {
  var bytes = List.filled(disk.sector_count() * sector_size, u8(0))
  disk.read(0, edit bytes)
  bytes
}

test "a power cut keeps what was flushed, and the chosen sectors of the rest" {
  var disk = MemoryDisk(4 * sector_size)
  disk.write(0, sectors_of([1, 1]))
  disk.flush()
  disk.write(1, sectors_of([2, 2, 2]))
  expect disk.unflushed_count() == 3
  disk.cut_power(index => index == 1)
  expect contents(edit disk) == sectors_of([1, 1, 2, 0])
}

test "a sector that was written several times can be left with any of its versions" {
  survivor = each(-1..3)
  var disk = MemoryDisk(sector_size)
  for version in 1..=3 { disk.write(0, sectors_of([u8(version)])) }
  disk.cut_power(index => index <= survivor)
  expect contents(edit disk) == sectors_of([u8(survivor + 1)])
}

test "a failure stops a write partway, and lasts until the disk is repaired" {
  var disk = MemoryDisk(3 * sector_size)
  disk.fail_after(2)
  expect disk.write(0, sectors_of([1, 2, 3])) fails DeviceError { .. }
  expect disk.flush() fails DeviceError { .. }
  disk.repair()
  disk.flush()
  expect contents(edit disk) == sectors_of([1, 2, 0])
}
