test "only a transfer that starts away from the head is a seek" {
  var meter = Meter()
  meter.write(10, 2)
  meter.read(12, 1)
  meter.flush()
  meter.write(13, 1)
  meter.write(13, 1)
  expect meter.traffic == Traffic { seeks: 2, sectors_read: 1, sectors_written: 4, flushes: 1 }
}

test "a rehearsal starts at the same head, with nothing counted" {
  var meter = Meter()
  meter.write(10, 2)
  var rehearsal = meter.rehearsal()
  rehearsal.read(12, 3)
  expect rehearsal.traffic == Traffic { sectors_read: 3 }
}

test "seeks, transfers and flushes are each charged at their own price" {
  traffic = Traffic { seeks: 2, sectors_read: 1024, sectors_written: 5120, flushes: 5 }
  expect hard_disk.of(traffic) == 16ms + 21ms + 20ms
}

test "the cost of transfers keeps growing, up to the longest Duration" {
  // At a day for each mebibyte, 8 GiB takes 22 years. A Duration holds over 36,000.
  prices = Prices { seek: 0s, mebibyte: 24h, flush: 0s }
  expect prices.of(Traffic { sectors_written: 8192 * 2048 }) == 8192 * 24h
}
