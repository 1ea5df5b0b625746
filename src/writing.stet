// Plans a write, and carries the plan out.
import ./catalog {
  Update, block_size, free_blocks_are_in_data_area, home, sectors_have_one_owner, sectors_per_block,
}
import ./choice { Method }
import ./device { Device, DeviceError, sector_size }
import ./drive { Drive }
import ./edits { Edit, Image, Span }
import ./encoding { Record }
import ./journal
import ./safety { is_safe }
import ./volume { Volume }

// A long write goes to the disk in pieces of this many sectors, which stay in the processor's
// cache.
const piece_sectors = 256

// A patch holds the disk's sector that it overwrites.
pub type Plan = patch(Int) | journal(Update) | redirect(Update)

pub spec fn Plan.method(self) -> Method {
  match self {
    :patch(_) => :patch
    :journal(_) => :journal
    :redirect(_) => :redirect
  }
}

// A patch is to the file's own sector, which isn't waiting to be copied home. The other methods
// only take blocks that are free.
pub spec fn Plan.is_harmless(self, state: Volume, change: Edit) -> Bool {
  match self {
    :patch(sector) => state.catalog.files.get(change.name) is some(file)
      and sector == home(file.blocks.list, change.start / sector_size)
      and change.size == file.size
      and state.catalog.gives(change.name, sector)
      and not state.backlog.holds(sector)
    :journal(update) | :redirect(update) => update.name == change.name
      and update.size == change.size
      and state.catalog.space.has_all(update.fresh)
  }
}

// Returns none if the method isn't safe for this write.
pub fn plan(state: Volume, change: Edit, method: Method) -> Plan? {
  from change
  proved require state.catalog.files.has(change.name)
  claim if result is some(made) { made.method() == method and made.is_harmless(state, change) }
  claim (result is not none) == is_safe(state, change, method)

  match method {
    :patch => :patch(try sector_to_patch(state, change))
    :journal => :journal(try plan_journal(state, change))
    :redirect => :redirect(try plan_redirect(state, change))
  }
}

// A write can be patched if one sector is all that changes, which rules out a new size. The journal
// mustn't have that sector, or its older bytes would later be copied over the patch.
fn sector_to_patch(state: Volume, change: Edit) -> Int? {
  file = state.file(change.name)
  span = change.span(sector_size)
  if span.count() != 1 or change.size != file.size { return none }
  sector = file.on_disk(span.first)
  if state.backlog.has(sector) { none } else { sector }
}

// A write can be journaled if its entry fits in an empty journal, and there are free blocks for
// what it adds to the file.
fn plan_journal(state: Volume, change: Edit) -> Update? {
  from change

  had = state.file(change.name).blocks.count
  needed = change.size.ceil_div(block_size)
  update = try with_fresh_blocks(state, change, had, max(needed - had, 0))
  span = change.span(sector_size)
  entry_sectors = journal.sectors_for(encoding.record_size(update, span.first, span.count()))
  if entry_sectors <= state.journal.capacity { update } else { none }
}

// A write can be redirected if there are free blocks for all that it touches.
fn plan_redirect(state: Volume, change: Edit) -> Update? {
  from change

  span = change.span(block_size)
  count = span.count().ceil_div(sectors_per_block)
  with_fresh_blocks(state, change, span.first / sectors_per_block, count)
}

fn with_fresh_blocks(state: Volume, change: Edit, position: Int, count: Int) -> Update? {
  from change

  if count == 0 { return Update { name: change.name, size: change.size } }
  preferred = state.file(change.name).blocks.seamless_at(position)
  fresh = try state.catalog.space.find(count, preferred)
  Update { name: change.name, size: change.size, position, fresh }
}

pub fn carry_out<D: Device>(edit state: Volume, edit drive: Drive<D>, change: Edit, chosen: Plan) {
  proved require state.is_ready(drive) and chosen.is_harmless(state, change)
  claim if fails { fails DeviceError(_) }
  claim drive.has_failed or state.is_ready(drive)
  claim state.commits.count <= old state.commits.count + 1
  claim if succeeds {
    state.keeps_others(drive.writes, old state, old drive.writes, [change.name])
      and state.catalog.shape(change.name)?.size == change.size
  }

  claim if succeeds and chosen is :patch(sector) {
    state.patches.follows(old state.patches, sector)
  } else {
    state.patches.list() == (old state.patches).list()
  }

  match chosen {
    :patch(sector) => patch(edit state, edit drive, change, sector)
    :journal(update) => write_to_journal(edit state, edit drive, change, update)
    :redirect(update) => redirect(edit state, edit drive, change, update)
  }
}

fn patch<D: Device>(edit state: Volume, edit drive: Drive<D>, change: Edit, sector: Int) {
  proved require not state.backlog.holds(sector) and drive.is_settled()
  proved require state.is_intact() and state.catalog.gives(change.name, sector)
  claim state.keeps_others(drive.writes, old state, old drive.writes, [change.name])
  claim drive.has_failed or state.is_ready(drive)
  claim state.commits.count <= old state.commits.count + 1
  claim if fails { fails DeviceError(_) }

  span = change.span(sector_size)
  proof sectors_have_one_owner(state.catalog)
  var bytes = [u8(0); sector_size]
  read_image(state, edit drive, change, span).copy_to(span.first, edit bytes)
  state.patch(edit drive, sector, bytes)
}

fn write_to_journal<D: Device>(
  edit state: Volume,
  edit drive: Drive<D>,
  change: Edit,
  update: Update,
) {
  proved require update.name == change.name and update.size == change.size
  proved require state.is_ready(drive)
  claim if fails { fails DeviceError(_) }
  claim drive.has_failed or state.is_ready(drive)
  claim state.commits.count <= old state.commits.count + 1
  claim if succeeds {
    state.keeps_others(drive.writes, old state, old drive.writes, [change.name])
      and state.catalog.shape(change.name)?.size == change.size
  }

  span = change.span(sector_size)
  var sectors = List.filled(span.count() * sector_size, u8(0))
  read_image(state, edit drive, change, span).copy_to(span.first, edit sectors)
  first = if sectors.is_empty() { 0 } else { span.first }
  state.commit_sectors(edit drive, [Record { change: :update(update), first, sectors }])
}

fn redirect<D: Device>(edit state: Volume, edit drive: Drive<D>, change: Edit, update: Update) {
  proved require state.is_ready(drive)
  proved require update.name == change.name
    and update.size == change.size
    and state.catalog.space.has_all(update.fresh)
  claim if fails { fails DeviceError(_) }
  claim drive.has_failed or state.is_ready(drive)
  claim state.commits.count <= old state.commits.count + 1
  claim if succeeds {
    state.keeps_others(drive.writes, old state, old drive.writes, [change.name])
      and state.catalog.shape(change.name)?.size == change.size
  }

  span = change.span(block_size)
  proof free_blocks_are_in_data_area(state.catalog)
  proof sectors_have_one_owner(state.catalog)
  image = read_image(state, edit drive, change, span)
  var buffer = List.filled(min(span.count(), piece_sectors) * sector_size, u8(0))
  for extent in update.extents(span.end) {
    invariant not drive.has_failed
      and state.keeps_others(drive.writes, state, old drive.writes, [change.name])

    for done in 0..extent.count by piece_sectors {
      edit piece = buffer[..min(extent.count - done, piece_sectors) * sector_size]
      image.copy_to(extent.in_file + done, edit piece)
      state.write_unused(edit drive, extent.on_disk + done, piece)
    }
  }

  // The blocks have to be on the disk before anything there refers to them.
  drive.flush()
  state.commit(edit drive, [Record { change: :update(update) }])
}

fn read_image<D: Device>(state: Volume, edit drive: Drive<D>, change: Edit, span: Span) -> Image {
  from change
  proved require drive.is_settled()
  claim drive.is_settled()
    and drive.writes == old drive.writes
    and if fails { fails DeviceError(_) }

  file = state.file(change.name)
  Image.new(
    change,
    span,
    (first, edit into) => state.read_sectors(edit drive, file, first, edit into),
  )
}
