import ./cost { Traffic }
import ./memory_disk { MemoryDisk }

test "each transfer is measured" {
  var drive = Drive.new(MemoryDisk(4096)), sector = [u8(0); sector_size]
  drive.write(2, [u8(7); 1024])
  drive.flush()
  drive.read(3, edit sector)
  expect sector[0] == 7
  expect drive.meter.traffic
    == Traffic { seeks: 2, sectors_read: 1, sectors_written: 2, flushes: 1 }
}

test "after a failed write, nothing reaches the disk until a restart, which flushes" {
  var drive = Drive.new(MemoryDisk(4096)), sector = [u8(0); sector_size]
  drive.device.fail_after(1)
  expect drive.write(0, [u8(7); 1024]) fails DeviceError { .. }
  drive.device.repair()
  expect drive.write(0, sector) fails Error.needs_recovery
  expect drive.read(0, edit sector) fails Error.needs_recovery
  expect drive.flush() fails Error.needs_recovery

  drive.restart()
  expect drive.device.unflushed_count() == 0
  expect drive.read(0, edit sector) succeeds
}

test "only a read that carries on from the last transfer is spared the disk" {
  var drive = Drive.new(MemoryDisk(4096)), into = [u8(0); 100]
  drive.read_within_sector(1, 0, edit into)
  drive.read_within_sector(1, 100, edit into)
  expect drive.meter.traffic == Traffic { seeks: 1, sectors_read: 1 }

  drive.read_within_sector(1, 100, edit into)
  drive.read_within_sector(3, 200, edit into)
  expect drive.meter.traffic == Traffic { seeks: 3, sectors_read: 3 }
  drive.write(3, [u8(7); sector_size])
  drive.read_within_sector(3, 300, edit into)
  expect into == [u8(7); 100]
}
