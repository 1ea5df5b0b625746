// Plans a write, and carries the plan out.
part writing_proofs

import ./catalog {
  Change, File, Update, block_size, free_blocks_are_in_data_area, home, sectors_have_one_owner,
  sectors_per_block,
}
import ./choice { Method }
import ./device { Device, DeviceError, sector_size }
import ./drive { Drive }
import ./edits { Edit, Image, Outcome, Piece, Span }
import ./encoding { Record }
import ./journal
import ./replay { keeps_its_size }
import ./safety { are_in_order, end_of, first_sector, is_safe, stretches, touched }
import ./space { Need, Run }
import ./volume { Volume, names_in }

// A long write goes to the disk this many sectors at a time, which stay in the processor's cache.
const buffer_sectors = 256

// One of an edit's spans, and the update that goes with it. Each has a record in the journal.
pub data Part { change: read Edit, span: Span, update: Update }

// A patch holds the disk's sector that it overwrites.
pub type Plan = patch(Int) | journal(List<Part>) | redirect(List<Part>)

pub spec fn Plan.method(self) -> Method {
  match self {
    :patch(_) => :patch
    :journal(_) => :journal
    :redirect(_) => :redirect
  }
}

// A patch is to the file's own sector, which isn't waiting to be copied home. The other methods
// only take blocks that are free.
pub spec fn Plan.is_harmless(self, state: Volume, outcome: Outcome) -> Bool {
  match self {
    :patch(sector) => outcome.removed.is_empty()
      and outcome.created.is_empty()
      and outcome.edits is [change]
      and state.catalog.files.get(change.name) is some(file)
      and sector == first_sector(state, outcome)
      and change.size == file.size
      and state.catalog.gives(change.name, sector)
      and not state.backlog.holds(sector)
    :journal(parts) | :redirect(parts) => are_for(parts, outcome.edits) and are_free(parts, state)
  }
}

// Whether the parts update just the files that are edited, each to its new size.
spec fn are_for(parts: [Part], edits: [Edit]) -> Bool {
  opaque
  (every part in parts {
    any change in edits {
      part.update.name == change.name and part.update.size == change.size
    }
  })
    and every change in edits {
      any part in parts { part.update.name == change.name }
    }
}

spec fn are_free(parts: [Part], state: Volume) -> Bool {
  every part in parts { state.catalog.space.has_all(part.update.fresh) }
}

// Returns none if the method isn't safe for this write.
pub fn plan(state: Volume, outcome: Outcome, method: Method) -> Plan? {
  from outcome
  claim if result is some(made) { made.method() == method and made.is_harmless(state, outcome) }
  claim (result is not none) == is_safe(state, outcome, method)

  match method {
    :patch => :patch(try sector_to_patch(state, outcome))
    :journal => :journal(try plan_journal(state, outcome))
    :redirect => :redirect(try plan_redirect(state, outcome))
  }
}

// A write can be patched if one sector is all that changes, which rules out a new size. The journal
// mustn't have that sector, or its older bytes would later be copied over the patch.
fn sector_to_patch(state: Volume, outcome: Outcome) -> Int? {
  claim if result is some(sector) { Plan.patch(sector).is_harmless(state, outcome) }
  claim (result is not none) == is_safe(state, outcome, :patch)

  if outcome.changes_names() { return none }
  [change] = outcome.edits else return none
  span = change.bounds()
  proof if change.pieces.size > 0 { touches_one_sector(change.pieces) }
  file = state.file_for(change)
  if span.count() != 1 or change.size != file.size { return none }
  sector = file.on_disk(span.first)
  if state.backlog.has(sector) { none } else { sector }
}

// A write can be journaled if its entry fits in an empty journal, and there are free blocks for
// what it adds to each file.
fn plan_journal(state: Volume, outcome: Outcome) -> List<Part>? {
  from outcome
  claim if result is some(parts) { are_for(parts, outcome.edits) and are_free(parts, state) }
  claim (result is not none) == is_safe(state, outcome, :journal)

  needs = outcome.edits.map(change => growth_of(state, change))
  prove needs == outcome.edits.map(change => safety.need_of(state, change))
  prove needs.sum(need => need.count) == outcome.edits.sum(change => safety.growth(state, change))
  found = try state.catalog.space.find_each(needs)
  var parts = List<Part>()
  for index, change in outcome.edits {
    invariant are_for(parts, outcome.edits[..index]) and are_free(parts, state)
    invariant sizes_of(parts, true) == safety.all_sizes(state, outcome.edits[..index], found)

    spec earlier = parts
    add_journaled_parts(edit parts, state, change, found[index])
    proof are_for_one_more(earlier, parts, outcome.edits[..index + 1])
  }

  entry_sectors = journal.sectors_for(entry_size(outcome, parts, has_sectors: true))
  if entry_sectors <= state.journal.capacity { parts } else { none }
}

fn growth_of(state: Volume, change: Edit) -> Need {
  claim result == safety.need_of(state, change)

  file = state.file_for(change)
  had = file.blocks.count
  need_at(file, had, max(change.size.ceil_div(block_size) - had, 0))
}

// The last of them adds the fresh blocks to the file.
fn add_journaled_parts(edit parts: List<Part>, state: Volume, change: Edit, fresh: List<Run>) {
  from change
  claim has_added(parts, old parts, change)
  claim if are_free(old parts, state) and state.catalog.space.has_all(fresh) {
    are_free(parts, state)
  }

  claim sizes_of(parts, true) == sizes_of(old parts, true) + safety.sizes_of(state, change, fresh)

  add_parts(edit parts, change, sector_size)
  if fresh.is_empty() { return }
  parts[parts.size - 1].give(state.file_for(change).blocks.count, fresh)
}

// A write can be redirected if there are free blocks for all that it touches.
fn plan_redirect(state: Volume, outcome: Outcome) -> List<Part>? {
  from outcome
  claim if result is some(parts) { are_for(parts, outcome.edits) and are_free(parts, state) }
  claim (result is not none) == is_safe(state, outcome, :redirect)

  var parts = List<Part>()
  for index, change in outcome.edits {
    invariant are_for(parts, outcome.edits[..index])
    invariant blocks_in(parts) == outcome.edits[..index].sum(done => touched(done, block_size))

    spec earlier = parts
    add_parts(edit parts, change, block_size)
    proof are_for_one_more(earlier, parts, outcome.edits[..index + 1])
  }

  needs = parts.map(part => {
    count = part.span.count().ceil_div(sectors_per_block)
    need_at(state.file_for(part.change), part.span.first / sectors_per_block, count)
  })

  prove needs.sum(need => need.count) == blocks_in(parts)
  found = try state.catalog.space.find_each(needs)
  spec bare = parts
  for index, fresh in take found {
    invariant parts.size == bare.size and every at, part in parts {
      part.update.name == bare[at].update.name and part.update.size == bare[at].update.size
    }

    invariant every done in 0..index { state.catalog.space.has_all(parts[done].update.fresh) }

    parts[index].give(parts[index].span.first / sectors_per_block, fresh)
  }

  parts
}

fn add_parts(edit parts: List<Part>, change: Edit, unit: Int) {
  from change
  proved require unit == sector_size or unit == block_size
  claim has_added(parts, old parts, change)
  claim every at in old parts.size..parts.size {
    parts[at].update == Update { name: change.name, size: change.size }
  }

  claim if unit == block_size {
    blocks_in(parts) == blocks_in(old parts) + touched(change, unit)
  }

  claim parts[old parts.size..].map(part => part.span) == change.spans(unit)

  spans = change.spans(unit)
  for index, span in spans {
    invariant parts.size == old parts.size + index and identical(parts[..old parts.size], old parts)
    invariant every at in old parts.size..parts.size {
      parts[at].update == Update { name: change.name, size: change.size }
        and parts[at].span == spans[at - old parts.size]
    }

    invariant if unit == block_size and change.pieces.size > 0 {
      blocks_in(parts)
        == blocks_in(old parts)
          + stretches(change.pieces, unit)[..index].sum(stretch => stretch.end - stretch.first)
    }

    parts.push(Part { change, span, update: Update { name: change.name, size: change.size } })
  }
}

fn need_at(file: File, position: Int, count: Int) -> Need {
  Need { count, preferred: if count == 0 { none } else { file.blocks.seamless_at(position) } }
}

fn Part.give(edit self, position: Int, take fresh: List<Run>) {
  @update.position = position
  @update.fresh = fresh
}

fn Part.record_size(self, has_sectors: Bool) -> Int {
  claim result == size_of(self, has_sectors)

  encoding.record_size(@update, @span.first, if has_sectors { @span.count() } else { 0 })
}

// The size of the journal's entry that commits a write with these parts.
pub fn entry_size(outcome: Outcome, parts: [Part], has_sectors: Bool) -> Int {
  claim result
    == encoding.size_of_entry(safety.naming_sizes(outcome) + sizes_of(parts, has_sectors))

  if parts is [only] and not outcome.changes_names() { return only.record_size(has_sectors) }
  var sizes = outcome.removed.map(encoding.naming_size)
  sizes.append(outcome.created.map(encoding.naming_size))
  sizes.append(parts.map(part => part.record_size(has_sectors)))
  prove sizes == safety.naming_sizes(outcome) + sizes_of(parts, has_sectors)
  encoding.entry_size(sizes)
}

// `sectors` has the bytes for each part, or is empty. The parts go last first, since it's a file's
// last part that brings the blocks for its new size.
fn records_for(outcome: Outcome, parts: [Part], sectors: [List<u8>]) -> List<Record> {
  claim are_records_of(result, outcome, parts)
  claim if sectors.is_empty() {
    every record in result { record.sectors.is_empty() }
  }

  var records = outcome.removed.map(name => Record { change: :remove(name) })
  for name in outcome.created { records.push(Record { change: :create(name) }) }
  for index, part in reverse parts {
    change = Change.update(part.update)
    records.push(
      if sectors.is_empty() {
        Record { change }
      } else {
        Record { change, first: part.span.first, sectors: sectors[index] }
      }
    )
  }

  records
}

// Whether the files that the write names are there or not, and at the sizes, that it says.
pub spec fn is_made(outcome: Outcome, state: Volume) -> Bool {
  edited = outcome.edits.map(change => change.name)
  (every change in outcome.edits { state.catalog.shape(change.name)?.size == change.size })
    and (every name in outcome.created { edited.has(name) or state.catalog.shape(name)?.size == 0 })
    and every name in outcome.removed {
      edited.has(name) or outcome.created.has(name) or state.catalog.shape(name) is none
    }
}

pub fn carry_out<D: Device>(
  edit state: Volume,
  edit drive: Drive<D>,
  outcome: Outcome,
  chosen: Plan,
) {
  proved require state.is_ready(drive) and chosen.is_harmless(state, outcome)
  claim if fails { fails DeviceError(_) }
  claim drive.has_failed or state.is_ready(drive)
  claim state.commits.count <= old state.commits.count + 1
  claim if succeeds {
    state.keeps_others(drive.writes, old state, old drive.writes, outcome.names())
      and is_made(outcome, state)
  }

  claim if succeeds and chosen is :patch(sector) {
    state.patches.follows(old state.patches, sector)
  } else {
    state.patches.list() == (old state.patches).list()
  }

  match chosen {
    :patch(sector) => patch(edit state, edit drive, outcome.edits[0], sector)
    :journal(parts) => write_to_journal(edit state, edit drive, outcome, parts)
    :redirect(parts) => redirect(edit state, edit drive, outcome, parts)
  }
}

fn patch<D: Device>(edit state: Volume, edit drive: Drive<D>, change: Edit, sector: Int) {
  proved require not state.backlog.holds(sector) and drive.is_settled()
  proved require state.is_intact() and state.catalog.gives(change.name, sector)
  claim state.keeps_others(drive.writes, old state, old drive.writes, [change.name])
  claim drive.has_failed or state.is_ready(drive)
  claim state.commits.count <= old state.commits.count + 1
  claim if fails { fails DeviceError(_) }

  span = change.bounds()
  proof sectors_have_one_owner(state.catalog)
  var bytes = [u8(0); sector_size]
  read_image(state, edit drive, change, span).copy_to(span.first, edit bytes)
  state.patch(edit drive, sector, bytes)
}

fn write_to_journal<D: Device>(
  edit state: Volume,
  edit drive: Drive<D>,
  outcome: Outcome,
  parts: [Part],
) {
  proved require state.is_ready(drive) and are_for(parts, outcome.edits)
  claim if fails { fails DeviceError(_) }
  claim drive.has_failed or state.is_ready(drive)
  claim state.commits.count <= old state.commits.count + 1
  claim if succeeds {
    state.keeps_others(drive.writes, old state, old drive.writes, outcome.names())
      and is_made(outcome, state)
  }

  sectors = parts.map(part => {
    var bytes = List.filled(part.span.count() * sector_size, u8(0))
    read_image(state, edit drive, part.change, part.span).copy_to(part.span.first, edit bytes)
    bytes
  })

  records = records_for(outcome, parts, sectors)
  state.commit_sectors(edit drive, records)
  proof records_make_outcome(old state, state, records, outcome, parts)
}

fn redirect<D: Device>(edit state: Volume, edit drive: Drive<D>, outcome: Outcome, parts: [Part]) {
  proved require state.is_ready(drive) and are_for(parts, outcome.edits)
  proved require are_free(parts, state)
  claim if fails { fails DeviceError(_) }
  claim drive.has_failed or state.is_ready(drive)
  claim state.commits.count <= old state.commits.count + 1
  claim if succeeds {
    state.keeps_others(drive.writes, old state, old drive.writes, outcome.names())
      and is_made(outcome, state)
  }

  // All the reads come first, so that one which fails leaves nothing to recover from.
  images = parts.map(part => read_image(state, edit drive, part.change, part.span))
  for index, part in parts {
    invariant not drive.has_failed and state.keeps_others(drive.writes, state, old drive.writes, [])

    write_part(state, edit drive, part, images[index])
  }

  // The blocks have to be on the disk before anything there refers to them.
  drive.flush()
  records = records_for(outcome, parts, [])
  state.commit(edit drive, records)
  proof records_make_outcome(old state, state, records, outcome, parts)
}

// Makes a write that has no edits, and so needs no method.
pub fn create_and_remove<D: Device>(edit state: Volume, edit drive: Drive<D>, outcome: Outcome) {
  proved require state.is_ready(drive) and outcome.edits.is_empty()
  claim if fails { fails DeviceError(_) }
  claim drive.has_failed or state.is_ready(drive)
  claim state.commits.count <= old state.commits.count + 1
  claim if succeeds {
    state.keeps_others(drive.writes, old state, old drive.writes, outcome.names())
      and is_made(outcome, state)
  }

  records = records_for(outcome, [], [])
  if not records.is_empty() { state.commit(edit drive, records) }
  proof records_make_outcome(old state, state, records, outcome, [])
}

fn write_part<D: Device>(state: Volume, edit drive: Drive<D>, part: Part, image: Image) {
  proved require state.is_intact() and state.catalog.space.has_all(part.update.fresh)
  proved require not drive.has_failed
  claim drive.has_failed == fails and if fails { fails DeviceError(_) }
  claim if succeeds {
    state.keeps_others(drive.writes, state, old drive.writes, [])
  }

  proof free_blocks_are_in_data_area(state.catalog)
  proof sectors_have_one_owner(state.catalog)
  var buffer = List.filled(min(part.span.count(), buffer_sectors) * sector_size, u8(0))
  for extent in part.update.extents(part.span.end) {
    invariant not drive.has_failed and state.keeps_others(drive.writes, state, old drive.writes, [])

    for done in 0..extent.count by buffer_sectors {
      edit sectors = buffer[..min(extent.count - done, buffer_sectors) * sector_size]
      image.copy_to(extent.in_file + done, edit sectors)
      state.write_unused(edit drive, extent.on_disk + done, sectors)
    }
  }
}

fn read_image<D: Device>(state: Volume, edit drive: Drive<D>, change: Edit, span: Span) -> Image {
  from change
  proved require drive.is_settled()
  claim drive.is_settled()
    and drive.writes == old drive.writes
    and if fails { fails DeviceError(_) }

  file = state.file_for(change)
  Image.new(
    change,
    span,
    (first, edit into) => state.read_sectors(edit drive, file, first, edit into),
  )
}
