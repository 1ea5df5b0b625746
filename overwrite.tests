type Simulated = FileSystem<MemoryDisk>

// Its journal has 32 sectors, and it has room for 16 files.
fn small() -> Simulated { format(MemoryDisk(256 << 10)) }

// Cuts the power so that nothing unflushed survives, and mounts the disk again.
fn after_power_cut(take files: Simulated) -> Simulated {
  var disk = files.into_disk()
  disk.cut_power(_ => false)
  mount(disk)
}

test "files that were created and removed stay so, through many checkpoints" {
  var files = small()
  for number in 0..100 {
    files.create("file {number}")
    if number >= 2 { files.remove("file {number - 2}") }
  }

  expect after_power_cut(files).names() == ["file 98", "file 99"]
}

test "a name is refused if it's taken, and missing if it isn't" {
  var files = small()
  files.create("a")
  expect files.create("a") fails Error.exists
  expect files.remove("b") fails Error.missing
  expect after_power_cut(files).names() == ["a"]
}

test "a disk that's blank or tiny is refused" {
  expect mount(MemoryDisk(each(0, 256 << 10))) fails Error.not_formatted
  expect format(MemoryDisk(each(0, 16 << 10))) fails Error.too_small
}

test "formatting leaves nothing of the old file system" {
  var files = small()
  files.create("old")
  expect after_power_cut(format(files.into_disk())).names() == []
}

test "damage to the file table is reported" {
  var files = small()
  files.create("a")
  var disk = after_power_cut(files).into_disk()
  disk.write(1, [u8(0); sector_size])
  expect mount(disk) fails Error.damaged
}

test "after the disk fails, calls are refused until a recovery succeeds" {
  var files = small()
  files.drive.device.fail_after(1)
  expect files.create("a") fails DeviceError { .. }
  expect files.recover() fails DeviceError { .. }
  files.drive.device.repair()
  expect files.names() fails :needs_recovery
  expect files.create("b") fails Error.needs_recovery

  files.recover()
  expect files.names() == ["a"]
}
