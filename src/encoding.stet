// Turns changes and whole catalogs into bytes, and back. Every integer is a LEB128 varint.
import cursor { Cursor }
import leb128
import ./catalog { Catalog, Change, Update }
import ./device { sector_size }
import ./errors { Error, max_name_size }
import ./history { History }
import ./space { Run }

const create_tag: u8 = 1
const remove_tag: u8 = 2
const update_tag: u8 = 3

spec fn number_bytes(number: Int) -> List<u8> { leb128.encoding(max(number, 0)) }

spec fn name_bytes(name: Str) -> List<u8> { number_bytes(name.size) + name.bytes }

spec fn run_bytes(run: Run) -> List<u8> { number_bytes(run.start) + number_bytes(run.count) }

spec fn runs_bytes(runs: [Run]) -> List<u8> { number_bytes(runs.size) + runs.flat_map(run_bytes) }

spec fn update_bytes(update: Update) -> List<u8> {
  name_bytes(update.name)
    + number_bytes(update.size)
    + number_bytes(update.position)
    + runs_bytes(update.fresh)
}

pub spec fn change_bytes(change: Change) -> List<u8> {
  match change {
    :create(name) => [create_tag] + name_bytes(name)
    :remove(name) => [remove_tag] + name_bytes(name)
    :update(update) => [update_tag] + update_bytes(update)
  }
}

pub fn put_change(edit out: List<u8>, change: Change) {
  claim out == old out + change_bytes(change)

  match change {
    :create(name) => {
      out.push(create_tag)
      cursor.put_length_prefixed(edit out, name)
    }
    :remove(name) => {
      out.push(remove_tag)
      cursor.put_length_prefixed(edit out, name)
    }
    :update(update) => {
      out.push(update_tag)
      cursor.put_length_prefixed(edit out, update.name)
      put_number(edit out, update.size)
      put_number(edit out, update.position)
      put_runs(edit out, update.fresh)
    }
  }
}

pub fn read_change(edit input: Cursor) -> Change fails Error | cursor.Error {
  tag = input.u8()
  name = read_name(edit input)
  if tag == create_tag { return :create(name) }
  if tag == remove_tag { return :remove(name) }
  if tag != update_tag { fail Error.damaged }
  size = input.varint_size()
  position = input.varint_size()
  :update(Update { name, size, position, fresh: read_runs(edit input) })
}

// A journaled write is its update, the place in the file of its first sector, and its sectors.
pub fn put_entry(edit out: List<u8>, update: Update, first: Int, sectors: [u8]) {
  claim out == old out + change_bytes(:update(update)) + number_bytes(first) + sectors

  put_change(edit out, :update(update))
  put_number(edit out, first)
  out.extend(sectors)
}

pub spec fn size_of_entry(update: Update, first: Int, sector_count: Int) -> Int {
  change_bytes(:update(update)).size
    + if sector_count == 0 { 0 } else { number_bytes(first).size + sector_count * sector_size }
}

// The size of the journal's entry for an update that comes with this many sectors, or with none.
pub fn entry_size(update: Update, first: Int, sector_count: Int) -> Int {
  claim result == size_of_entry(update, first, sector_count)

  name = number_size(update.name.size) + update.name.size
  sectors = if sector_count == 0 { 0 } else { number_size(first) + sector_count * sector_size }
  1
    + name
    + number_size(update.size)
    + number_size(update.position)
    + runs_size(update.fresh)
    + sectors
}

// The file table has each file's name, size, runs and reading history.
pub fn put_table(edit out: List<u8>, catalog: Catalog) {
  for name, file in catalog.files {
    cursor.put_length_prefixed(edit out, name)
    put_number(edit out, file.size)
    put_runs(edit out, file.blocks.all_runs())
    out.put_le64(file.history.passes.bits())
  }
}

// Adds a table's files to an empty catalog.
pub fn load_table(edit catalog: Catalog, table: [u8]) fails Error {
  claim if (old catalog).is_sound() and succeeds { catalog.is_sound() }
  claim catalog.data_area == old catalog.data_area

  var input = cursor.new(table)
  while not input.is_at_end() {
    invariant if (old catalog).is_sound() { catalog.is_sound() }

    load_file(edit catalog, edit input) catch _ { fail :damaged }
  }
}

fn load_file(edit catalog: Catalog, edit input: Cursor) {
  claim if (old catalog).is_sound() and succeeds { catalog.is_sound() }

  name = read_name(edit input)
  size = input.varint_size()
  fresh = read_runs(edit input)
  _ = catalog.apply(:create(name)) else fail Error.damaged
  _ = catalog.apply(:update(Update { name, size, fresh })) else fail Error.damaged
  catalog.history(name) = History.restore(F64.from_bits(input.le64())) else fail Error.damaged
}

// The size of a table with the longest names, in which every block is a run of its own. A longer
// run never takes more bytes for each of its blocks.
pub fn max_table_size(max_files: Int, block_count: Int) -> Int {
  per_file = number_size(max_name_size) + max_name_size + 2 * leb128.max_size + 8
  max_files * per_file + block_count * (number_size(block_count) + 1)
}

fn number_size(number: Int) -> Int {
  claim result == number_bytes(number).size

  var size = 1, rest = u64(number)
  while rest >= 128 {
    invariant size + number_bytes(rest).size == number_bytes(number).size + 1

    rest /= 128
    size += 1
  }

  size
}

fn runs_size(runs: [Run]) -> Int {
  claim result == runs_bytes(runs).size

  var size = number_size(runs.size)
  for done, run in runs {
    invariant size == number_bytes(runs.size).size + runs[..done].flat_map(run_bytes).size

    size += number_size(run.start) + number_size(run.count)
  }

  size
}

fn put_number(edit out: List<u8>, number: Int) {
  claim out == old out + number_bytes(number)

  leb128.put(edit out, u64(number))
}

fn put_runs(edit out: List<u8>, runs: [Run]) {
  claim out == old out + runs_bytes(runs)

  put_number(edit out, runs.size)
  for done, run in runs {
    invariant out == old out + number_bytes(runs.size) + runs[..done].flat_map(run_bytes)

    put_number(edit out, run.start)
    put_number(edit out, run.count)
  }
}

fn read_runs(edit input: Cursor) -> List<Run> {
  var runs = List<Run>()
  for _ in 0..input.varint_size() {
    runs.push(Run { start: input.varint_size(), count: input.varint_size() })
  }

  runs
}

fn read_name(edit input: Cursor) -> Str { input.length_prefixed().utf8() else fail Error.damaged }
