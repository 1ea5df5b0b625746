// Plans a write, and carries the plan out.
import ./catalog {
  Change, File, Update, block_size, free_blocks_are_in_data_area, home, sectors_have_one_owner,
  sectors_per_block,
}
import ./choice { Method }
import ./device { Device, DeviceError, sector_size }
import ./drive { Drive }
import ./edits { Edit, Image, Span }
import ./encoding { Record }
import ./journal
import ./safety { is_safe }
import ./space { Need, Run }
import ./volume { Volume }

// A long write goes to the disk this many sectors at a time, which stay in the processor's cache.
const buffer_sectors = 256

// One of an edit's spans, and the update that goes with it. Each has a record in the journal.
pub data Part { change: read Edit, span: Span, update: Update }

// A patch holds the disk's sector that it overwrites.
pub type Plan = patch(Int) | journal(List<Part>) | redirect(List<Part>)

pub spec fn Plan.method(self) -> Method {
  match self {
    :patch(_) => :patch
    :journal(_) => :journal
    :redirect(_) => :redirect
  }
}

// A patch is to the file's own sector, which isn't waiting to be copied home. The other methods
// only take blocks that are free.
pub spec fn Plan.is_harmless(self, state: Volume, change: Edit) -> Bool {
  match self {
    :patch(sector) => state.catalog.files.get(change.name) is some(file)
      and sector == home(file.blocks.list, change.pieces[0].start / sector_size)
      and change.size == file.size
      and state.catalog.gives(change.name, sector)
      and not state.backlog.holds(sector)
    :journal(parts) | :redirect(parts) => are_harmless(parts, state, change)
  }
}

spec fn are_harmless(parts: [Part], state: Volume, change: Edit) -> Bool {
  parts.size > 0 and every part in parts {
    part.update.name == change.name
      and part.update.size == change.size
      and state.catalog.space.has_all(part.update.fresh)
  }
}

// Returns none if the method isn't safe for this write.
pub fn plan(state: Volume, change: Edit, method: Method) -> Plan? {
  from change
  proved require state.catalog.files.has(change.name)
  claim if result is some(made) { made.method() == method and made.is_harmless(state, change) }
  claim (result is not none) == is_safe(state, change, method)

  match method {
    :patch => :patch(try sector_to_patch(state, change))
    :journal => :journal(try plan_journal(state, change))
    :redirect => :redirect(try plan_redirect(state, change))
  }
}

// A write can be patched if one sector is all that changes, which rules out a new size. The journal
// mustn't have that sector, or its older bytes would later be copied over the patch.
fn sector_to_patch(state: Volume, change: Edit) -> Int? {
  file = state.file(change.name)
  [span] = change.spans(sector_size) else return none
  if span.count() != 1 or change.size != file.size { return none }
  sector = file.on_disk(span.first)
  if state.backlog.has(sector) { none } else { sector }
}

// A write can be journaled if its entry fits in an empty journal, and there are free blocks for
// what it adds to the file.
fn plan_journal(state: Volume, change: Edit) -> List<Part>? {
  from change

  file = state.file(change.name)
  had = file.blocks.count
  growth = max(change.size.ceil_div(block_size) - had, 0)
  found = try state.catalog.space.find_each([need_at(file, had, growth)])
  var parts = parts_of(change, sector_size)
  parts[parts.size - 1].give(had, found[0])
  entry_sectors = journal.sectors_for(entry_size(parts, has_sectors: true))
  if entry_sectors <= state.journal.capacity { parts } else { none }
}

// A write can be redirected if there are free blocks for all that it touches.
fn plan_redirect(state: Volume, change: Edit) -> List<Part>? {
  from change

  var parts = parts_of(change, block_size)
  found = try state.catalog.space.find_each(parts.map(part => {
    count = part.span.count().ceil_div(sectors_per_block)
    need_at(state.file(part.change.name), part.span.first / sectors_per_block, count)
  }))

  for index, fresh in take found {
    parts[index].give(parts[index].span.first / sectors_per_block, fresh)
  }

  parts
}

fn parts_of(change: Edit, unit: Int) -> List<Part> {
  update = Update { name: change.name, size: change.size }
  change.spans(unit).map(span => Part { change, span, update })
}

fn need_at(file: File, position: Int, count: Int) -> Need {
  Need { count, preferred: if count == 0 { none } else { file.blocks.seamless_at(position) } }
}

fn Part.give(edit self, position: Int, take fresh: List<Run>) {
  if fresh.is_empty() { return }
  @update.position = position
  @update.fresh = fresh
}

// The size of the journal's entry that commits these parts.
pub fn entry_size(parts: [Part], has_sectors: Bool) -> Int {
  encoding.entry_size(parts.map(part => {
    encoding.record_size(
      part.update,
      part.span.first,
      if has_sectors { part.span.count() } else { 0 },
    )
  }))
}

// `sectors` has the bytes for each part, or is empty. The parts go last first, since it's a file's
// last part that brings the blocks for its new size.
fn records_for(parts: [Part], sectors: [List<u8>]) -> List<Record> {
  var records = List<Record>()
  for index, part in reverse parts {
    change = Change.update(part.update)
    records.push(
      if sectors.is_empty() {
        Record { change }
      } else {
        Record { change, first: part.span.first, sectors: sectors[index] }
      }
    )
  }

  records
}

pub fn carry_out<D: Device>(edit state: Volume, edit drive: Drive<D>, change: Edit, chosen: Plan) {
  proved require state.is_ready(drive) and chosen.is_harmless(state, change)
  claim if fails { fails DeviceError(_) }
  claim drive.has_failed or state.is_ready(drive)
  claim state.commits.count <= old state.commits.count + 1
  claim if succeeds {
    state.keeps_others(drive.writes, old state, old drive.writes, [change.name])
      and state.catalog.shape(change.name)?.size == change.size
  }

  claim if succeeds and chosen is :patch(sector) {
    state.patches.follows(old state.patches, sector)
  } else {
    state.patches.list() == (old state.patches).list()
  }

  match chosen {
    :patch(sector) => patch(edit state, edit drive, change, sector)
    :journal(parts) => write_to_journal(edit state, edit drive, change, parts)
    :redirect(parts) => redirect(edit state, edit drive, change, parts)
  }
}

fn patch<D: Device>(edit state: Volume, edit drive: Drive<D>, change: Edit, sector: Int) {
  proved require not state.backlog.holds(sector) and drive.is_settled()
  proved require state.is_intact() and state.catalog.gives(change.name, sector)
  claim state.keeps_others(drive.writes, old state, old drive.writes, [change.name])
  claim drive.has_failed or state.is_ready(drive)
  claim state.commits.count <= old state.commits.count + 1
  claim if fails { fails DeviceError(_) }

  span = change.spans(sector_size)[0]
  proof sectors_have_one_owner(state.catalog)
  var bytes = [u8(0); sector_size]
  read_image(state, edit drive, change, span).copy_to(span.first, edit bytes)
  state.patch(edit drive, sector, bytes)
}

fn write_to_journal<D: Device>(
  edit state: Volume,
  edit drive: Drive<D>,
  change: Edit,
  parts: [Part],
) {
  proved require state.is_ready(drive) and are_harmless(parts, state, change)
  claim if fails { fails DeviceError(_) }
  claim drive.has_failed or state.is_ready(drive)
  claim state.commits.count <= old state.commits.count + 1
  claim if succeeds {
    state.keeps_others(drive.writes, old state, old drive.writes, [change.name])
      and state.catalog.shape(change.name)?.size == change.size
  }

  var sectors = List<List<u8>>()
  for part in parts {
    var bytes = List.filled(part.span.count() * sector_size, u8(0))
    read_image(state, edit drive, part.change, part.span).copy_to(part.span.first, edit bytes)
    sectors.push(bytes)
  }

  state.commit_sectors(edit drive, records_for(parts, sectors))
}

fn redirect<D: Device>(edit state: Volume, edit drive: Drive<D>, change: Edit, parts: [Part]) {
  proved require state.is_ready(drive) and are_harmless(parts, state, change)
  claim if fails { fails DeviceError(_) }
  claim drive.has_failed or state.is_ready(drive)
  claim state.commits.count <= old state.commits.count + 1
  claim if succeeds {
    state.keeps_others(drive.writes, old state, old drive.writes, [change.name])
      and state.catalog.shape(change.name)?.size == change.size
  }

  proof sectors_have_one_owner(state.catalog)

  // All the reads come first, so that one which fails leaves nothing to recover from.
  images = parts.map(part => read_image(state, edit drive, part.change, part.span))
  for index, part in parts { write_part(state, edit drive, part, images[index]) }

  // The blocks have to be on the disk before anything there refers to them.
  drive.flush()
  state.commit(edit drive, records_for(parts, []))
}

fn write_part<D: Device>(state: Volume, edit drive: Drive<D>, part: Part, image: Image) {
  proved require state.is_intact() and state.catalog.space.has_all(part.update.fresh)

  proof free_blocks_are_in_data_area(state.catalog)
  var buffer = List.filled(min(part.span.count(), buffer_sectors) * sector_size, u8(0))
  for extent in part.update.extents(part.span.end) {
    for done in 0..extent.count by buffer_sectors {
      edit sectors = buffer[..min(extent.count - done, buffer_sectors) * sector_size]
      image.copy_to(extent.in_file + done, edit sectors)
      state.write_unused(edit drive, extent.on_disk + done, sectors)
    }
  }
}

fn read_image<D: Device>(state: Volume, edit drive: Drive<D>, change: Edit, span: Span) -> Image {
  from change
  proved require drive.is_settled()
  claim drive.is_settled()
    and drive.writes == old drive.writes
    and if fails { fails DeviceError(_) }

  file = state.file(change.name)
  Image.new(
    change,
    span,
    (first, edit into) => state.read_sectors(edit drive, file, first, edit into),
  )
}
