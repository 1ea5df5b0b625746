// version_1.disk was written by version 1 of the format. Its journal has four entries, which create
// "a", fill it, edit it and create "b".
import overwrite { Device, Error, hard_disk }
import ./disks { sample_disk }

test "an old disk keeps its journaled writes, and is upgraded" {
  var expected = copy "old words ".repeat(100).bytes
  expected[510..513].copy_from("new")
  var files = overwrite.mount(sample_disk(:first), hard_disk)
  expect files.names() == ["a", "b"] and files.read("a") == expected

  expect files.write("a", 511, "xy")?.method == :journal
  expected[511..513].copy_from("xy")
  var again = overwrite.mount(files.into_disk(), hard_disk)
  expect again.names() == ["a", "b"] and again.read("a") == expected
}

test "a gap in an old disk's journal is damage" {
  var disk = sample_disk(:first)
  disk.write(7, [u8(0); 512])
  expect overwrite.mount(disk, hard_disk) fails Error.damaged
}
