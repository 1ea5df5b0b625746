// version_2.disk was written before there were batches, and then lost its power. Its table has a
// file named "gone". Its journal's entries create "a", fill it, edit it, remove "gone" and create
// "b", and the last one, which fills "b", is torn.
import overwrite { Device, MemoryDisk, hard_disk }

const image: [u8] = embed "version_2.disk"

test "a disk that crashed before there were batches keeps its journaled writes" {
  var disk = MemoryDisk(image.size), expected = copy "old words ".repeat(100).bytes
  disk.write(0, image)
  expected[510..513].copy_from("new")
  var files = overwrite.mount(disk, hard_disk)
  expect files.names() == ["a", "b"] and files.read("a") == expected and files.size("b") == 0
}
