// Turns changes and whole catalogs into bytes, and back. Every integer is a LEB128 varint.
import cursor { Cursor }
import leb128
import ./catalog { Catalog, Change, File, Update, block_size }
import ./device { sector_size }
import ./errors { Error, max_name_size }
import ./history { History }
import ./space { Run }

const create_tag: u8 = 1
const remove_tag: u8 = 2
const update_tag: u8 = 3
const several_tag: u8 = 4

spec fn number_bytes(number: Int) -> List<u8> { leb128.encoding(max(number, 0)) }

spec fn name_bytes(name: Str) -> List<u8> { number_bytes(name.size) + name.bytes }

spec fn run_bytes(run: Run) -> List<u8> { number_bytes(run.start) + number_bytes(run.count) }

spec fn runs_bytes(runs: [Run]) -> List<u8> { number_bytes(runs.size) + runs.flat_map(run_bytes) }

spec fn update_bytes(update: Update) -> List<u8> {
  name_bytes(update.name)
    + number_bytes(update.size)
    + number_bytes(update.position)
    + runs_bytes(update.fresh)
}

spec fn change_bytes(change: Change) -> List<u8> {
  match change {
    :create(name) => [create_tag] + name_bytes(name)
    :remove(name) => [remove_tag] + name_bytes(name)
    :update(update) => [update_tag] + update_bytes(update)
  }
}

// A varint can't be negative.
spec fn can_encode_runs(runs: [Run]) -> Bool {
  every run in runs { run.start >= 0 and run.count >= 0 }
}

spec fn can_encode_update(update: Update) -> Bool {
  update.size >= 0 and update.position >= 0 and can_encode_runs(update.fresh)
}

spec fn can_encode(change: Change) -> Bool {
  if change is :update(update) { can_encode_update(update) } else { true }
}

pub fn put_change(edit out: List<u8>, change: Change) {
  claim can_encode(change) and out == old out + change_bytes(change)

  match change {
    :create(name) => {
      out.push(create_tag)
      cursor.put_length_prefixed(edit out, name)
    }
    :remove(name) => {
      out.push(remove_tag)
      cursor.put_length_prefixed(edit out, name)
    }
    :update(update) => {
      out.push(update_tag)
      cursor.put_length_prefixed(edit out, update.name)
      put_number(edit out, update.size)
      put_number(edit out, update.position)
      put_runs(edit out, update.fresh)
    }
  }
}

pub fn read_change(edit input: Cursor) -> Change fails Error | cursor.Error {
  claim every change: Change {
    if succeeds and can_encode(change) and (old input.rest).starts_with(change_bytes(change)) {
      result == change and old input.rest == change_bytes(change) + input.rest
    }
  }

  tag = input.u8()
  if tag == create_tag { return :create(read_name(edit input)) }
  if tag == remove_tag { return :remove(read_name(edit input)) }
  if tag != update_tag { fail Error.damaged }
  :update(read_update(edit input))
}

fn read_update(edit input: Cursor) -> Update {
  claim every update: Update {
    if succeeds
        and can_encode_update(update)
        and (old input.rest).starts_with(update_bytes(update)) {
      result == update and old input.rest == update_bytes(update) + input.rest
    }
  }

  name = read_name(edit input)
  size = read_number(edit input)
  position = read_number(edit input)
  Update { name, size, position, fresh: read_runs(edit input) }
}

// What the journal keeps: a change, and for a journaled write, new contents for the file's sectors
// from `first` onward.
pub data Record { change: Change, first: Int = 0, sectors: [u8] = "" }

spec fn can_encode_record(record: Record) -> Bool {
  can_encode(record.change)
    and if record.sectors.is_empty() { record.first == 0 } else { record.first >= 0 }
}

spec fn record_bytes(record: Record) -> List<u8> {
  if record.sectors.is_empty() { return change_bytes(record.change) }
  change_bytes(record.change) + number_bytes(record.first) + record.sectors
}

fn Record.encode(self) -> List<u8> {
  require @first == 0 or not @sectors.is_empty()
  claim can_encode_record(self) and result == record_bytes(self)

  // This is room for most changes, so that the body seldom has to grow.
  var body = List<u8>()
  body.reserve(64 + @sectors.size)
  put_change(edit body, @change)
  if not @sectors.is_empty() {
    put_number(edit body, @first)
    body.extend(@sectors)
  }

  body
}

fn Record.decode(body: [u8]) -> Record fails Error | cursor.Error {
  claim every record: Record {
    if succeeds and can_encode_record(record) and body == record_bytes(record) { result == record }
  }

  var input = cursor.new(body)
  change = read_change(edit input)
  if input.is_at_end() { return Record { change } }
  first = read_number(edit input)
  Record { change, first, sectors: input.rest }
}

// An entry's body is one record, or else a tag and then each of several, after its size.
pub spec fn is_body_of(body: [u8], records: [Record]) -> Bool {
  (every record in records { can_encode_record(record) })
    and body
      == if records.size == 1 {
        record_bytes(records[0])
      } else {
        [several_tag] + records.flat_map(sized_record_bytes)
      }
}

spec fn sized_record_bytes(record: Record) -> List<u8> {
  opaque
  number_bytes(record_bytes(record).size) + record_bytes(record)
}

pub fn encode_entry(records: [Record]) -> List<u8> {
  claim is_body_of(result, records)

  if records is [record] { return record.encode() }
  var body: List<u8> = [several_tag]
  for done, record in records {
    invariant body == [several_tag] + records[..done].flat_map(sized_record_bytes)
    invariant every earlier in records[..done] { can_encode_record(earlier) }

    bytes = record.encode()
    prove sized_record_bytes(record) == leb128.encoding(bytes.size) + bytes
    cursor.put_length_prefixed(edit body, bytes)
  }

  body
}

pub fn decode_entry(body: [u8]) -> List<Record> fails Error | cursor.Error {
  claim every records: List<Record> {
    if succeeds and is_body_of(body, records) { result == records }
  }

  if body.first() != several_tag { return [Record.decode(body)] }
  var input = cursor.new(body[1..]), found = List<Record>()
  while not input.is_at_end() {
    invariant every records: List<Record> {
      if is_body_of(body, records) {
        found.size <= records.size
          and found == records[..found.size]
          and input.rest == records[found.size..].flat_map(sized_record_bytes)
      }
    }

    spec rest = input.rest
    spec done = found.size
    prove every records: List<Record> {
      if is_body_of(body, records) {
        done < records.size
          and rest
            == sized_record_bytes(records[done]) + records[done + 1..].flat_map(sized_record_bytes)
          and rest.starts_with(sized_record_bytes(records[done]))
          and can_encode_record(records[done])
      }
    }

    found.push(read_sized_record(edit input))
  }

  found
}

fn read_sized_record(edit input: Cursor) -> Record {
  claim every record: Record {
    if succeeds
        and can_encode_record(record)
        and (old input.rest).starts_with(sized_record_bytes(record)) {
      result == record and old input.rest == sized_record_bytes(record) + input.rest
    }
  }

  Record.decode(input.length_prefixed())
}

pub spec fn size_of_record(update: Update, first: Int, sector_count: Int) -> Int {
  change_bytes(:update(update)).size
    + if sector_count == 0 { 0 } else { number_bytes(first).size + sector_count * sector_size }
}

// The size of the record for an update that comes with this many sectors, or with none.
pub fn record_size(update: Update, first: Int, sector_count: Int) -> Int {
  claim result == size_of_record(update, first, sector_count)

  name = number_size(update.name.size) + update.name.size
  sectors = if sector_count == 0 { 0 } else { number_size(first) + sector_count * sector_size }
  1
    + name
    + number_size(update.size)
    + number_size(update.position)
    + runs_size(update.fresh)
    + sectors
}

pub spec fn size_of_naming(name: Str) -> Int {
  claim result == change_bytes(:create(name)).size and result == change_bytes(:remove(name)).size

  1 + name_bytes(name).size
}

// The size of the record that creates or removes a file.
pub fn naming_size(name: Str) -> Int {
  claim result == size_of_naming(name)

  1 + number_size(name.size) + name.size
}

pub spec fn size_of_entry(record_sizes: [Int]) -> Int {
  if record_sizes.size == 1 { return record_sizes[0] }
  1 + record_sizes.sum(size => number_bytes(size).size + size)
}

// The size of the body of an entry whose records have these sizes.
pub fn entry_size(record_sizes: [Int]) -> Int {
  claim result == size_of_entry(record_sizes)

  if record_sizes is [only] { only } else { 1 + record_sizes.sum(size => number_size(size) + size) }
}

// The file table has each file's name, size, runs and reading history.
pub spec fn is_table_of(table: [u8], catalog: Catalog) -> Bool {
  table == catalog.files.entry_list().flat_map(row_bytes)
    and every _, file in catalog.files { can_encode_file(file) }
}

spec fn row_bytes(row: MapEntry<Text, File>) -> List<u8> {
  opaque
  name_bytes(row.key) + file_bytes(row.value)
}

spec fn file_bytes(file: File) -> List<u8> {
  number_bytes(file.size)
    + runs_bytes(file.blocks.run_list())
    + file.history.passes.bits().le_bytes()
}

spec fn can_encode_file(file: File) -> Bool {
  file.size >= 0
    and file.blocks.count == file.size.ceil_div(block_size)
    and can_encode_runs(file.blocks.run_list())
}

pub fn put_table(edit out: List<u8>, catalog: Catalog) {
  claim if catalog.is_sound() and old out.size == 0 { is_table_of(out, catalog) }

  spec rows = catalog.files.entry_list()
  spec var done = 0
  for name, file in catalog.files {
    invariant out == old out + rows[..done].flat_map(row_bytes)
    invariant every row in rows[..done] { can_encode_runs(row.value.blocks.run_list()) }

    cursor.put_length_prefixed(edit out, name)
    put_file(edit out, file)
    prove row_bytes(rows[done]) == name_bytes(name) + file_bytes(file)
    spec done += 1
  }
}

fn put_file(edit out: List<u8>, file: File) {
  claim out == old out + file_bytes(file) and can_encode_runs(file.blocks.run_list())

  put_number(edit out, file.size)
  put_runs(edit out, file.blocks.all_runs())
  out.extend(file.history.passes.bits().le_bytes())
}

// Adds a table's files to an empty catalog.
pub fn load_table(edit catalog: Catalog, table: [u8]) fails Error {
  proved require catalog.is_sound() and catalog.files.is_empty()
  claim if succeeds { catalog.is_sound() }
  claim catalog.data_area == old catalog.data_area
  claim every saved: Catalog {
    if succeeds and is_table_of(table, saved) {
      every name: Text { catalog.shape(name) == saved.shape(name) }
    }
  }

  var input = cursor.new(table)
  spec var done = 0
  while not input.is_at_end() {
    invariant catalog.is_sound() and done >= 0
    invariant every saved: Catalog {
      rows = saved.files.entry_list()
      if is_table_of(table, saved) {
        done <= rows.size and input.rest == rows[done..].flat_map(row_bytes) and every name: Text {
          catalog.shape(name)
            == if rows[..done].any(row => row.key == name) { saved.shape(name) } else { none }
        }
      }
    }

    spec rest = input.rest
    prove every saved: Catalog {
      rows = saved.files.entry_list()
      if is_table_of(table, saved) {
        done < rows.size
          and rest == row_bytes(rows[done]) + rows[done + 1..].flat_map(row_bytes)
          and rest.starts_with(row_bytes(rows[done]))
          and can_encode_file(rows[done].value)
          and saved.shape(rows[done].key) == rows[done].value.shape()
      }
    }

    load_file(edit catalog, edit input) catch _ { fail :damaged }

    spec done += 1
  }
}

fn load_file(edit catalog: Catalog, edit input: Cursor) {
  claim if (old catalog).is_sound() and succeeds { catalog.is_sound() }
  claim every row: MapEntry<Text, File> {
    if succeeds and can_encode_file(row.value) and (old input.rest).starts_with(row_bytes(row)) {
      old input.rest == row_bytes(row) + input.rest and every name: Text {
        catalog.shape(name)
          == if name == row.key { row.value.shape() } else { (old catalog).shape(name) }
      }
    }
  }

  name = read_name(edit input)
  size = read_number(edit input)
  fresh = read_runs(edit input)
  _ = catalog.apply(:create(name)) else fail Error.damaged
  _ = catalog.apply(:update(Update { name, size, fresh })) else fail Error.damaged
  catalog.history(name) = History.restore(F64.from_bits(input.le64())) else fail Error.damaged
}

// The size of a table with the longest names, in which every block is a run of its own. A longer
// run never takes more bytes for each of its blocks.
pub fn max_table_size(max_files: Size, block_count: Size) -> Int {
  require max_files <= 1 << 48
  claim never panics

  per_file = number_size(max_name_size) + max_name_size + 2 * leb128.max_size + 8
  max_files * per_file + block_count * (number_size(block_count) + 1)
}

fn number_size(number: Int) -> Int {
  require number >= 0
  claim result == number_bytes(number).size
  claim 1 <= result <= leb128.max_size

  var size = 1, rest = u64(number)
  while rest >= 128 {
    rest /= 128
    size += 1
  }

  size
}

fn runs_size(runs: [Run]) -> Int {
  claim result == runs_bytes(runs).size

  var size = number_size(runs.size)
  for done, run in runs {
    invariant size == number_bytes(runs.size).size + runs[..done].flat_map(run_bytes).size

    size += number_size(run.start) + number_size(run.count)
  }

  size
}

fn put_number(edit out: List<u8>, number: Int) {
  claim number >= 0 and out == old out + number_bytes(number)

  leb128.put(edit out, u64(number))
}

fn put_runs(edit out: List<u8>, runs: [Run]) {
  claim can_encode_runs(runs) and out == old out + runs_bytes(runs)

  put_number(edit out, runs.size)
  for done, run in runs {
    invariant out == old out + number_bytes(runs.size) + runs[..done].flat_map(run_bytes)

    put_number(edit out, run.start)
    put_number(edit out, run.count)
  }
}

fn read_number(edit input: Cursor) -> Size {
  claim every number: Int {
    if succeeds and number >= 0 and (old input.rest).starts_with(number_bytes(number)) {
      result == number and old input.rest == number_bytes(number) + input.rest
    }
  }

  input.varint_size()
}

fn read_run(edit input: Cursor) -> Run {
  claim every run: Run {
    if succeeds
        and run.start >= 0
        and run.count >= 0
        and (old input.rest).starts_with(run_bytes(run)) {
      result == run and old input.rest == run_bytes(run) + input.rest
    }
  }

  Run { start: read_number(edit input), count: read_number(edit input) }
}

fn read_runs(edit input: Cursor) -> List<Run> {
  claim every runs: List<Run> {
    if succeeds and can_encode_runs(runs) and (old input.rest).starts_with(runs_bytes(runs)) {
      result == runs and old input.rest == runs_bytes(runs) + input.rest
    }
  }

  count = read_number(edit input)
  var found = List<Run>()
  for done in 0..count {
    invariant every runs: List<Run> {
      if can_encode_runs(runs) and (old input.rest).starts_with(runs_bytes(runs)) {
        count == runs.size
          and found == runs[..done]
          and old input.rest == number_bytes(count) + runs[..done].flat_map(run_bytes) + input.rest
      }
    }

    found.push(read_run(edit input))
  }

  found
}

fn read_name(edit input: Cursor) -> Str {
  claim every name: Str {
    if succeeds and (old input.rest).starts_with(name_bytes(name)) {
      result == name and old input.rest == name_bytes(name) + input.rest
    }
  }

  input.length_prefixed().utf8() else fail Error.damaged
}
