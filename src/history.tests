const size = 9 * block_size

test "reading a file through is one pass, whatever the size of each read" {
  step = each(100, 4096, 5000, size)
  var history = History()
  for _ in 0..3 {
    for offset in 0..size by step { history.note_read(offset, min(step, size - offset), size) }
  }

  expect history.passes == 3.0
  expect history.cost_of_seams(2, 8ms) == 48ms and history.cost_of_seams(-1, 8ms) == -24ms
}

test "scattered reads of single blocks don't mind seams" {
  var history = History()
  for block in [3, 0, 7, 2, 8] { history.note_read(block * block_size, block_size, size) }
  expect history.cost_of_seams(2, 8ms) == 0s
}

test "the history fades with the share of the file that's overwritten" {
  var history = try History.restore(8.0)
  history.note_overwrite(size, size)
  expect history.passes == 4.0
  history.note_overwrite(size / 2, size)
  expect history.passes == 3.0
  history.note_overwrite(0, 0)
  expect history.passes == 3.0
}

expect History.restore(-1.0) is none and History.restore(F64.infinity()) is none
