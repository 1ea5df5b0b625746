import ./drive { disk_of }
import ./layout { Options }
import ./memory_disk { MemoryDisk }

fn new_drive() -> Drive<MemoryDisk> { Drive.new(MemoryDisk(64 << 10)) }

fn journal_of(generation: Int) -> Journal { Journal(Layout(128, Options {}), generation) }

fn body_of(size: Int) -> List<u8> { List.filled_by(size, at => u8((at + size) % 251)) }

test "entries of every size around a sector's end read back" {
  var drive = new_drive(), journal = journal_of(1)
  bodies = [1, 486, 487, 488, 990, 991, 3000].map(body_of)
  for body in bodies { journal.append(edit drive, body) }
  expect journal.used == 1 + 1 + 1 + 2 + 2 + 3 + 6
  disk_of(edit drive).cut_power(_ => false)
  expect journal.read_entries(edit drive) == bodies
  expect journal_of(2).read_entries(edit drive) == []
}

test "an entry can fill the journal" {
  var drive = new_drive(), journal = journal_of(1)
  size = 32 * sector_room - header_size
  expect not journal.has_room(size + 1)
  journal.append(edit drive, body_of(size))
  expect journal.read_entries(edit drive) == [body_of(size)] and not journal.has_room(1)
}

test "an entry counts only if all of its sectors were saved" {
  saved = each(0..8)
  var drive = new_drive(), journal = journal_of(1)
  journal.append(edit drive, "first")
  disk_of(edit drive).fail_after(3)
  expect journal.append(edit drive, body_of(1200)) fails DeviceError { .. }
  disk_of(edit drive).cut_power(index => ((saved >> index) & 1) == 1)
  drive.restart()
  expect journal.read_entries(edit drive).size == if saved == 7 { 2 } else { 1 }
}

test "damage to an entry before the last is reported" {
  var drive = new_drive(), journal = journal_of(1)
  for body in ["a", "b", "c"] { journal.append(edit drive, body) }
  drive.write(journal.start + 1, [u8(0); sector_size])
  expect journal.read_entries(edit drive) fails Error.damaged
}

test "a body that holds a copy of a future entry isn't taken for one, wherever the copy lies" {
  var other = new_drive(), future = journal_of(2)
  future.append(edit other, "forged")
  for padding in 0..sector_size {
    var drive = new_drive(), journal = journal_of(1)
    journal.append(edit drive, List.filled(padding, u8(0)) + future.buffer)
    expect future.read_entries(edit drive) == []
  }
}

test "damage inside an entry that has all its stamps is found by the checksum" {
  var drive = new_drive(), journal = journal_of(1), sector = [u8(0); sector_size]
  for size in [600, 1] { journal.append(edit drive, body_of(size)) }
  drive.read(journal.start + 1, edit sector)
  sector[100] ^= 1
  drive.write(journal.start + 1, sector)
  expect journal.read_entries(edit drive) fails Error.damaged
}
