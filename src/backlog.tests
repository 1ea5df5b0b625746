import ./cost { Traffic }
import ./memory_disk { MemoryDisk }
import ./samples { sectors_of }

fn sample() -> Backlog {
  var backlog = Backlog()
  backlog.put(4, sectors_of([4, 5]))
  backlog.put(1, sectors_of([1, 9]))
  backlog.put(2, sectors_of([2]))
  backlog.forget(5, 1)
  backlog
}

test "a read sees the newest sectors, and uses the disk only if it has to" {
  var drive = Drive.new(MemoryDisk(4096)), into = sectors_of([7, 7, 7, 7, 7, 7])
  sample().read(edit drive, 1, edit into[..2 * sector_size])
  expect into == sectors_of([1, 2, 7, 7, 7, 7]) and drive.meter.traffic == Traffic {}
  sample().read(edit drive, 0, edit into)
  expect into == sectors_of([0, 1, 2, 0, 4, 0])
}

test "each sector is copied home once, with one seek for each stretch" {
  var drive = Drive.new(MemoryDisk(4096)), backlog = sample(), into = sectors_of([7, 7, 7, 7, 7, 7])
  backlog.copy_home(edit drive)
  expect drive.meter.traffic == Traffic { seeks: 2, sectors_written: 3 }
  expect backlog.count_in(0, 8) == 0
  drive.read(0, edit into)
  expect into == sectors_of([0, 1, 2, 0, 4, 0])
}
