// Plans a write, and carries the plan out.
import ./catalog {
  Change, File, Update, block_size, free_blocks_are_in_data_area, home, sectors_have_one_owner,
  sectors_per_block,
}
import ./choice { Method }
import ./device { Device, DeviceError, sector_size }
import ./drive { Drive }
import ./edits { Edit, Image, Outcome, Span }
import ./encoding { Record }
import ./journal
import ./safety { first_sector, is_safe }
import ./space { Need, Run }
import ./volume { Volume }

// A long write goes to the disk this many sectors at a time, which stay in the processor's cache.
const buffer_sectors = 256

// One of an edit's spans, and the update that goes with it. Each has a record in the journal.
pub data Part { change: read Edit, span: Span, update: Update }

// A patch holds the disk's sector that it overwrites.
pub type Plan = patch(Int) | journal(List<Part>) | redirect(List<Part>)

pub spec fn Plan.method(self) -> Method {
  match self {
    :patch(_) => :patch
    :journal(_) => :journal
    :redirect(_) => :redirect
  }
}

// A patch is to the file's own sector, which isn't waiting to be copied home. The other methods
// only take blocks that are free.
pub spec fn Plan.is_harmless(self, state: Volume, outcome: Outcome) -> Bool {
  match self {
    :patch(sector) => outcome.removed.is_empty()
      and outcome.created.is_empty()
      and outcome.edits is [change]
      and state.catalog.files.get(change.name) is some(file)
      and sector == first_sector(state, outcome)
      and change.size == file.size
      and state.catalog.gives(change.name, sector)
      and not state.backlog.holds(sector)
    :journal(parts) | :redirect(parts) => are_for(parts, outcome)
      and every part in parts { state.catalog.space.has_all(part.update.fresh) }
  }
}

// Whether the parts update just the files that are edited, each to its new size.
spec fn are_for(parts: [Part], outcome: Outcome) -> Bool {
  (every part in parts {
    any change in outcome.edits {
      part.update.name == change.name and part.update.size == change.size
    }
  })
    and every change in outcome.edits {
      any part in parts { part.update.name == change.name }
    }
}

// Returns none if the method isn't safe for this write.
pub fn plan(state: Volume, outcome: Outcome, method: Method) -> Plan? {
  from outcome
  claim if result is some(made) { made.method() == method and made.is_harmless(state, outcome) }
  claim (result is not none) == is_safe(state, outcome, method)

  match method {
    :patch => :patch(try sector_to_patch(state, outcome))
    :journal => :journal(try plan_journal(state, outcome))
    :redirect => :redirect(try plan_redirect(state, outcome))
  }
}

// A write can be patched if one sector is all that changes, which rules out a new size. The journal
// mustn't have that sector, or its older bytes would later be copied over the patch.
fn sector_to_patch(state: Volume, outcome: Outcome) -> Int? {
  if outcome.changes_names() { return none }
  [change] = outcome.edits else return none
  span = change.bounds()
  file = state.file_for(change)
  if span.count() != 1 or change.size != file.size { return none }
  sector = file.on_disk(span.first)
  if state.backlog.has(sector) { none } else { sector }
}

// A write can be journaled if its entry fits in an empty journal, and there are free blocks for
// what it adds to each file.
fn plan_journal(state: Volume, outcome: Outcome) -> List<Part>? {
  from outcome

  found = try state.catalog.space.find_each(outcome.edits.map(change => {
    file = state.file_for(change)
    had = file.blocks.count
    need_at(file, had, max(change.size.ceil_div(block_size) - had, 0))
  }))

  var parts = List<Part>()
  for index, fresh in take found {
    change = outcome.edits[index]
    add_parts(edit parts, change, sector_size)
    if fresh.is_empty() { continue }
    parts[parts.size - 1].give(state.file_for(change).blocks.count, fresh)
  }

  entry_sectors = journal.sectors_for(entry_size(outcome, parts, has_sectors: true))
  if entry_sectors <= state.journal.capacity { parts } else { none }
}

// A write can be redirected if there are free blocks for all that it touches.
fn plan_redirect(state: Volume, outcome: Outcome) -> List<Part>? {
  from outcome

  var parts = List<Part>()
  for change in outcome.edits { add_parts(edit parts, change, block_size) }
  found = try state.catalog.space.find_each(parts.map(part => {
    count = part.span.count().ceil_div(sectors_per_block)
    need_at(state.file_for(part.change), part.span.first / sectors_per_block, count)
  }))

  for index, fresh in take found {
    parts[index].give(parts[index].span.first / sectors_per_block, fresh)
  }

  parts
}

fn add_parts(edit parts: List<Part>, change: Edit, unit: Int) {
  from change

  for span in change.spans(unit) {
    parts.push(Part { change, span, update: Update { name: change.name, size: change.size } })
  }
}

fn need_at(file: File, position: Int, count: Int) -> Need {
  Need { count, preferred: if count == 0 { none } else { file.blocks.seamless_at(position) } }
}

fn Part.give(edit self, position: Int, take fresh: List<Run>) {
  @update.position = position
  @update.fresh = fresh
}

fn Part.record_size(self, has_sectors: Bool) -> Int {
  encoding.record_size(@update, @span.first, if has_sectors { @span.count() } else { 0 })
}

// The size of the journal's entry that commits a write with these parts.
pub fn entry_size(outcome: Outcome, parts: [Part], has_sectors: Bool) -> Int {
  if parts is [only] and not outcome.changes_names() { return only.record_size(has_sectors) }
  var sizes = List<Int>()
  for name in outcome.removed { sizes.push(encoding.naming_size(name)) }
  for name in outcome.created { sizes.push(encoding.naming_size(name)) }
  for part in parts { sizes.push(part.record_size(has_sectors)) }
  encoding.entry_size(sizes)
}

// `sectors` has the bytes for each part, or is empty. The parts go last first, since it's a file's
// last part that brings the blocks for its new size.
fn records_for(outcome: Outcome, parts: [Part], sectors: [List<u8>]) -> List<Record> {
  var records = List<Record>()
  for name in outcome.removed { records.push(Record { change: :remove(name) }) }
  for name in outcome.created { records.push(Record { change: :create(name) }) }
  for index, part in reverse parts {
    change = Change.update(part.update)
    records.push(
      if sectors.is_empty() {
        Record { change }
      } else {
        Record { change, first: part.span.first, sectors: sectors[index] }
      }
    )
  }

  records
}

// Whether the files that the write names are there or not, and at the sizes, that it says.
pub spec fn is_made(outcome: Outcome, state: Volume) -> Bool {
  edited = outcome.edits.map(change => change.name)
  (every change in outcome.edits { state.catalog.shape(change.name)?.size == change.size })
    and (every name in outcome.created { edited.has(name) or state.catalog.shape(name)?.size == 0 })
    and every name in outcome.removed {
      edited.has(name) or outcome.created.has(name) or state.catalog.shape(name) is none
    }
}

pub fn carry_out<D: Device>(
  edit state: Volume,
  edit drive: Drive<D>,
  outcome: Outcome,
  chosen: Plan,
) {
  proved require state.is_ready(drive) and chosen.is_harmless(state, outcome)
  claim if fails { fails DeviceError(_) }
  claim drive.has_failed or state.is_ready(drive)
  claim state.commits.count <= old state.commits.count + 1
  claim if succeeds {
    state.keeps_others(drive.writes, old state, old drive.writes, outcome.names())
      and is_made(outcome, state)
  }

  claim if succeeds and chosen is :patch(sector) {
    state.patches.follows(old state.patches, sector)
  } else {
    state.patches.list() == (old state.patches).list()
  }

  match chosen {
    :patch(sector) => patch(edit state, edit drive, outcome.edits[0], sector)
    :journal(parts) => write_to_journal(edit state, edit drive, outcome, parts)
    :redirect(parts) => redirect(edit state, edit drive, outcome, parts)
  }
}

fn patch<D: Device>(edit state: Volume, edit drive: Drive<D>, change: Edit, sector: Int) {
  proved require not state.backlog.holds(sector) and drive.is_settled()
  proved require state.is_intact() and state.catalog.gives(change.name, sector)
  claim state.keeps_others(drive.writes, old state, old drive.writes, [change.name])
  claim drive.has_failed or state.is_ready(drive)
  claim state.commits.count <= old state.commits.count + 1
  claim if fails { fails DeviceError(_) }

  span = change.bounds()
  proof sectors_have_one_owner(state.catalog)
  var bytes = [u8(0); sector_size]
  read_image(state, edit drive, change, span).copy_to(span.first, edit bytes)
  state.patch(edit drive, sector, bytes)
}

fn write_to_journal<D: Device>(
  edit state: Volume,
  edit drive: Drive<D>,
  outcome: Outcome,
  parts: [Part],
) {
  proved require state.is_ready(drive) and are_for(parts, outcome)
  claim if fails { fails DeviceError(_) }
  claim drive.has_failed or state.is_ready(drive)
  claim state.commits.count <= old state.commits.count + 1
  claim if succeeds {
    state.keeps_others(drive.writes, old state, old drive.writes, outcome.names())
      and is_made(outcome, state)
  }

  sectors = parts.map(part => {
    var bytes = List.filled(part.span.count() * sector_size, u8(0))
    read_image(state, edit drive, part.change, part.span).copy_to(part.span.first, edit bytes)
    bytes
  })

  state.commit_sectors(edit drive, records_for(outcome, parts, sectors))
}

fn redirect<D: Device>(edit state: Volume, edit drive: Drive<D>, outcome: Outcome, parts: [Part]) {
  proved require state.is_ready(drive) and are_for(parts, outcome)
  proved require every part in parts { state.catalog.space.has_all(part.update.fresh) }
  claim if fails { fails DeviceError(_) }
  claim drive.has_failed or state.is_ready(drive)
  claim state.commits.count <= old state.commits.count + 1
  claim if succeeds {
    state.keeps_others(drive.writes, old state, old drive.writes, outcome.names())
      and is_made(outcome, state)
  }

  proof sectors_have_one_owner(state.catalog)

  // All the reads come first, so that one which fails leaves nothing to recover from.
  images = parts.map(part => read_image(state, edit drive, part.change, part.span))
  for index, part in parts { write_part(state, edit drive, part, images[index]) }

  // The blocks have to be on the disk before anything there refers to them.
  drive.flush()
  state.commit(edit drive, records_for(outcome, parts, []))
}

// Makes a write that has no edits, and so needs no method.
pub fn create_and_remove<D: Device>(edit state: Volume, edit drive: Drive<D>, outcome: Outcome) {
  proved require state.is_ready(drive) and outcome.edits.is_empty()
  claim if fails { fails DeviceError(_) }
  claim drive.has_failed or state.is_ready(drive)
  claim state.commits.count <= old state.commits.count + 1
  claim if succeeds {
    state.keeps_others(drive.writes, old state, old drive.writes, outcome.names())
      and is_made(outcome, state)
  }

  records = records_for(outcome, [], [])
  if not records.is_empty() { state.commit(edit drive, records) }
}

fn write_part<D: Device>(state: Volume, edit drive: Drive<D>, part: Part, image: Image) {
  proved require state.is_intact() and state.catalog.space.has_all(part.update.fresh)

  proof free_blocks_are_in_data_area(state.catalog)
  var buffer = List.filled(min(part.span.count(), buffer_sectors) * sector_size, u8(0))
  for extent in part.update.extents(part.span.end) {
    for done in 0..extent.count by buffer_sectors {
      edit sectors = buffer[..min(extent.count - done, buffer_sectors) * sector_size]
      image.copy_to(extent.in_file + done, edit sectors)
      state.write_unused(edit drive, extent.on_disk + done, sectors)
    }
  }
}

fn read_image<D: Device>(state: Volume, edit drive: Drive<D>, change: Edit, span: Span) -> Image {
  from change
  proved require drive.is_settled()
  claim drive.is_settled()
    and drive.writes == old drive.writes
    and if fails { fails DeviceError(_) }

  file = state.file_for(change)
  Image.new(
    change,
    span,
    (first, edit into) => state.read_sectors(edit drive, file, first, edit into),
  )
}
