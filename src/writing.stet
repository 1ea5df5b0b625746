// Carries out a write's plan.
part writing_proofs

import ./catalog { free_blocks_are_in_data_area, sectors_have_one_owner }
import ./device { Device, DeviceError, sector_size }
import ./drive { Drive }
import ./edits { Edit, Image, Outcome, Span }
import ./encoding { Record }
import ./entries { Part, are_records_of, records_for }
import ./planning { Plan, are_for, are_free }
import ./replay { keeps_its_size }
import ./volume { Volume, names_in }

// A long write goes to the disk this many sectors at a time, which stay in the processor's cache.
const buffer_sectors = 256

// Whether the files that the write names are there or not, and at the sizes, that it says.
pub spec fn is_made(outcome: Outcome, state: Volume) -> Bool {
  edited = outcome.edits.map(change => change.name)
  (every change in outcome.edits { state.catalog.shape(change.name)?.size == change.size })
    and (every name in outcome.created { edited.has(name) or state.catalog.shape(name)?.size == 0 })
    and every name in outcome.removed {
      edited.has(name) or outcome.created.has(name) or state.catalog.shape(name) is none
    }
}

pub fn carry_out<D: Device>(
  edit state: Volume,
  edit drive: Drive<D>,
  outcome: Outcome,
  chosen: Plan,
) {
  proved require state.is_ready(drive) and chosen.is_harmless(state, outcome)
  claim if fails { fails DeviceError(_) }
  claim drive.has_failed or state.is_ready(drive)
  claim state.commits.count <= old state.commits.count + 1
  claim if succeeds {
    state.keeps_others(drive.writes, old state, old drive.writes, outcome.names())
      and is_made(outcome, state)
  }

  claim if succeeds and chosen is :patch(sector) {
    state.patches.follows(old state.patches, sector)
  } else {
    state.patches.list() == (old state.patches).list()
  }

  match chosen {
    :patch(sector) => patch(edit state, edit drive, outcome.edits[0], sector)
    :journal(parts) => write_to_journal(edit state, edit drive, outcome, parts)
    :redirect(parts) => redirect(edit state, edit drive, outcome, parts)
  }
}

fn patch<D: Device>(edit state: Volume, edit drive: Drive<D>, change: Edit, sector: Int) {
  proved require not state.backlog.holds(sector) and drive.is_settled()
  proved require state.is_intact() and state.catalog.gives(change.name, sector)
  claim state.keeps_others(drive.writes, old state, old drive.writes, [change.name])
  claim drive.has_failed or state.is_ready(drive)
  claim state.commits.count <= old state.commits.count + 1
  claim if fails { fails DeviceError(_) }

  span = change.bounds()
  proof sectors_have_one_owner(state.catalog)
  var bytes = [u8(0); sector_size]
  read_image(state, edit drive, change, span).copy_to(span.first, edit bytes)
  state.patch(edit drive, sector, bytes)
}

fn write_to_journal<D: Device>(
  edit state: Volume,
  edit drive: Drive<D>,
  outcome: Outcome,
  parts: [Part],
) {
  proved require state.is_ready(drive) and are_for(parts, outcome.edits)
  claim if fails { fails DeviceError(_) }
  claim drive.has_failed or state.is_ready(drive)
  claim state.commits.count <= old state.commits.count + 1
  claim if succeeds {
    state.keeps_others(drive.writes, old state, old drive.writes, outcome.names())
      and is_made(outcome, state)
  }

  sectors = parts.map(part => {
    var bytes = List.filled(part.span.count() * sector_size, u8(0))
    read_image(state, edit drive, part.change, part.span).copy_to(part.span.first, edit bytes)
    bytes
  })

  records = records_for(outcome, parts, sectors)
  state.commit_sectors(edit drive, records)
  proof records_make_outcome(old state, state, records, outcome, parts)
}

fn redirect<D: Device>(edit state: Volume, edit drive: Drive<D>, outcome: Outcome, parts: [Part]) {
  proved require state.is_ready(drive) and are_for(parts, outcome.edits)
  proved require are_free(parts, state)
  claim if fails { fails DeviceError(_) }
  claim drive.has_failed or state.is_ready(drive)
  claim state.commits.count <= old state.commits.count + 1
  claim if succeeds {
    state.keeps_others(drive.writes, old state, old drive.writes, outcome.names())
      and is_made(outcome, state)
  }

  // All the reads come first, so that one which fails leaves nothing to recover from.
  images = parts.map(part => read_image(state, edit drive, part.change, part.span))
  for index, part in parts {
    invariant not drive.has_failed and state.keeps_others(drive.writes, state, old drive.writes, [])

    write_part(state, edit drive, part, images[index])
  }

  // The blocks have to be on the disk before anything there refers to them.
  drive.flush()
  records = records_for(outcome, parts)
  state.commit(edit drive, records)
  proof records_make_outcome(old state, state, records, outcome, parts)
}

// Makes a write that has no edits, and so needs no method.
pub fn create_and_remove<D: Device>(edit state: Volume, edit drive: Drive<D>, outcome: Outcome) {
  proved require state.is_ready(drive) and outcome.edits.is_empty()
  claim if fails { fails DeviceError(_) }
  claim drive.has_failed or state.is_ready(drive)
  claim state.commits.count <= old state.commits.count + 1
  claim if succeeds {
    state.keeps_others(drive.writes, old state, old drive.writes, outcome.names())
      and is_made(outcome, state)
  }

  records = records_for(outcome, [])
  if not records.is_empty() { state.commit(edit drive, records) }
  proof records_make_outcome(old state, state, records, outcome, [])
}

fn write_part<D: Device>(state: Volume, edit drive: Drive<D>, part: Part, image: Image) {
  proved require state.is_intact() and state.catalog.space.has_all(part.update.fresh)
  proved require not drive.has_failed
  claim drive.has_failed == fails and if fails { fails DeviceError(_) }
  claim if succeeds {
    state.keeps_others(drive.writes, state, old drive.writes, [])
  }

  proof free_blocks_are_in_data_area(state.catalog)
  proof sectors_have_one_owner(state.catalog)
  var buffer = List.filled(min(part.span.count(), buffer_sectors) * sector_size, u8(0))
  for extent in part.update.extents(part.span.end) {
    invariant not drive.has_failed and state.keeps_others(drive.writes, state, old drive.writes, [])

    for done in 0..extent.count by buffer_sectors {
      edit sectors = buffer[..min(extent.count - done, buffer_sectors) * sector_size]
      image.copy_to(extent.in_file + done, edit sectors)
      state.write_unused(edit drive, extent.on_disk + done, sectors)
    }
  }
}

fn read_image<D: Device>(state: Volume, edit drive: Drive<D>, change: Edit, span: Span) -> Image {
  from change
  proved require drive.is_settled()
  claim drive.is_settled()
    and drive.writes == old drive.writes
    and if fails { fails DeviceError(_) }

  file = state.file_for(change)
  Image.new(
    change,
    span,
    (first, edit into) => state.read_sectors(edit drive, file, first, edit into),
  )
}
