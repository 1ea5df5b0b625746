// version_2.disk was written before there were batches, and then lost its power. Its table has a
// file named "gone". Its journal's entries create "a", fill it, edit it, remove "gone" and create
// "b", and the last one, which fills "b", is torn. They're in sectors 5 to 14.
import overwrite { Device, Error, hard_disk }
import ./disks { flip, sample_disk, version_2_disk_with_retired_entry }

test "a disk that crashed before there were batches keeps its journaled writes" {
  var expected = copy "old words ".repeat(100).bytes
  expected[510..513].copy_from("new")
  var files = overwrite.mount(sample_disk(:second), hard_disk)
  expect files.names() == ["a", "b"] and files.read("a") == expected and files.size("b") == 0
}

test "a missing sector of an entry before the last is damage" {
  var disk = sample_disk(:second)
  disk.write(each(5..14), [u8(0); 512])
  expect overwrite.mount(disk, hard_disk) fails Error.damaged
}

test "a wrong bit in the body of an entry that has all its stamps is damage" {
  var disk = sample_disk(:second)
  flip(edit disk, (each(6..12) * 512 + 30) * 8)
  expect overwrite.mount(disk, hard_disk) fails Error.damaged
}

// Commit 328022f formatted this disk, created "a" and "b", made a checkpoint and removed "a". The
// entry that created "b" is still in the journal's second sector.
test "an entry that a checkpoint retired isn't replayed, or taken for damage" {
  disk = version_2_disk_with_retired_entry()
  expect overwrite.mount_read_only(disk, hard_disk).names() == ["b"]
  expect overwrite.mount(disk, hard_disk).names() == ["b"]
}
