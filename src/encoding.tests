import ./catalog { block_size }

test "a change reads back as it was written" (name: Text, size: Size, runs: List<(Size, Size)>) {
  fresh = runs.map(((start, count)) => Run { start, count })
  update = Update { name, size, position: size / 2, fresh }
  for change in [Change.create(name), :remove(name), :update(update)] {
    var bytes = List<u8>()
    put_change(edit bytes, change)
    var input = cursor.new(bytes)
    expect read_change(edit input) == change and input.is_at_end()
  }
}

test "a record's size is known beforehand" (name: Text, size: Size, runs: List<(Size, Size)>) {
  fresh = runs.map(((start, count)) => Run { start, count })
  update = Update { name, size, position: size / 2, fresh }
  alone = Record { change: :update(update) }.encode()
  with_sectors =
    Record { change: :update(update), first: size / 3, sectors: [u8(0); 1024] }.encode()
  expect record_size(update, size / 3, 0) == alone.size
  expect record_size(update, size / 3, 2) == with_sectors.size
}

test "an entry reads back, with any number of records" (rows: List<(Text, Size, List<u8>)>) {
  var records = List<Record>()
  for (name, first, sectors) in rows {
    change = Change.update(Update { name, size: first })
    records.push(Record { change, first: if sectors.is_empty() { 0 } else { first }, sectors })
  }

  body = encode_entry(records)
  expect decode_entry(body) == records
}

const data_area = Run { start: 100, count: 200 }

test "the largest table reads back, and fits the room that's kept for it" {
  var catalog = Catalog(data_area, max_files: 2)
  for index, letter in ["a", "b"] {
    name = letter.repeat(max_name_size)
    fresh = List.filled_by(100, block => Run { start: 100 + 2 * block + index, count: 1 })
    expect catalog.apply(:create(name)) == []
    expect catalog.apply(:update(Update { name, size: 100 * block_size - 1, fresh })) == []
  }

  var table = List<u8>(), loaded = Catalog(data_area, max_files: 2)
  put_table(edit table, catalog)
  expect table.size <= max_table_size(2, data_area.end())
  load_table(edit loaded, table)
  expect loaded.space.total == 0 and loaded.files.keys() == catalog.files.keys()
  for name, file in catalog.files {
    expect loaded.file(name).size == file.size
    expect loaded.file(name).blocks.all_runs() == file.blocks.all_runs()
  }
}

test "a table that's cut short, or gives a block to two files, is damaged" {
  var catalog = Catalog(data_area, max_files: 2)
  a = concat([[1, 'a', 5, 1, 100, 1], [u8(0); 8]])
  b = concat([[1, 'b', 5, 1, 100, 1], [u8(0); 8]])
  table = if each(false, true) { copy a[..5] } else { a + b }
  expect load_table(edit catalog, table) fails :damaged
}

test "no table makes the reader panic" (table: List<u8>) {
  var catalog = Catalog(data_area, max_files: 2)
  load_table(edit catalog, table) catch error { expect error == :damaged }
  expect catalog.files.size <= 2
}
