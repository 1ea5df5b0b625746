// Works out what a plan would cost, by rehearsing its transfers on a meter.
import ./backlog { Backlog }
import ./catalog { Extent, block_size }
import ./choice { Estimate }
import ./cost { Meter, Prices, Traffic, scaled }
import ./device { sector_size }
import ./edits { Edit, Outcome, Span }
import ./journal
import ./volume { Volume }
import ./writing { Part, Plan, entry_size }

type Rehearsal { state: read Volume, outcome: read Outcome, prices: Prices, meter: Meter }

// `meter` is the drive's, which knows where the head is.
pub fn estimate(
  state: Volume,
  meter: Meter,
  prices: Prices,
  outcome: Outcome,
  plan: Plan,
) -> Estimate {
  claim if plan is :patch(sector) {
    result.later == prices.seek * state.patches.list().count(other => other == sector)
  }

  var rehearsal = Rehearsal { state, outcome, prices, meter: meter.rehearsal() }
  match plan {
    :patch(sector) => rehearsal.patch(sector)
    :journal(parts) => rehearsal.journal(parts)
    :redirect(parts) => rehearsal.redirect(parts)
  }
}

// A sector that has been patched lately is likely to be edited again. Each of those patches counts
// as a seek that a later edit would be spared if the sector were waiting in memory.
fn Rehearsal.patch(edit self, sector: Int) -> Estimate {
  change = @outcome.edits[0]
  @read_edges(change, change.spans(sector_size)[0])
  @meter.write(sector, 1)
  @meter.flush()
  Estimate {
    now: @prices.of(@meter.traffic),
    later: @prices.seek * @state.patches.count_at(sector),
  }
}

fn Rehearsal.journal(edit self, parts: [Part]) -> Estimate {
  for part in parts { @read_edges(part.change, part.span) }
  body_size = entry_size(@outcome, parts, has_sectors: true)
  checkpoint = @append_entry(body_size)

  // An entry that has no room comes after a checkpoint, which leaves nothing waiting.
  copying = if @state.journal.has_room(body_size) {
    @copying_home(parts, @state.backlog)
  } else {
    @copying_home(parts, Backlog())
  }

  Estimate {
    now: @prices.of(@meter.traffic),
    later: checkpoint + copying,
    fragmentation: @fragmentation(parts),
  }
}

fn Rehearsal.redirect(edit self, parts: [Part]) -> Estimate {
  for part in parts { @read_edges(part.change, part.span) }
  for part in parts {
    for extent in part.update.extents(part.span.end) { @meter.write(extent.on_disk, extent.count) }
  }

  @meter.flush()
  checkpoint = @append_entry(entry_size(@outcome, parts, has_sectors: false))
  Estimate {
    now: @prices.of(@meter.traffic),
    later: checkpoint,
    fragmentation: @fragmentation(parts),
  }
}

// An untouched block lies between any two parts that move a file's blocks, so their seams add up.
fn Rehearsal.fragmentation(self, parts: [Part]) -> Duration {
  var cost = 0s
  for in_file in parts.chunks_by(part => part.change.name) {
    file = @state.file_for(in_file[0].change)
    seams = in_file.sum(part => {
      update = part.update
      file.blocks.seams_added(update.position, update.fresh, update.size.ceil_div(block_size))
    })

    cost += file.history.cost_of_seams(seams, @prices.seek)
  }

  cost
}

fn Rehearsal.read_edges(edit self, change: Edit, span: Span) {
  file = @state.file_for(change)
  for edge in change.edges(span) {
    for extent in file.extents(edge.first, edge.count()) {
      held = @state.backlog.count_in(extent.on_disk, extent.count)
      if held < extent.count { @meter.read(extent.on_disk, extent.count) }
    }
  }
}

// Returns the entry's share of a checkpoint, which is its share of the journal. The write that
// happens to fill the journal has no larger share, or every write would avoid being it.
fn Rehearsal.append_entry(edit self, body_size: Int) -> Duration {
  sectors_written = @state.table_sectors + 1
  checkpoint = @prices.of(Traffic { seeks: 2, sectors_written, flushes: 2 })
  sectors = journal.sectors_for(body_size)
  if sectors > @state.journal.capacity { return checkpoint }
  has_room = @state.journal.has_room(body_size)
  @meter.write(if has_room { @state.journal.next_sector() } else { @state.journal.start }, sectors)
  @meter.flush()
  scaled(checkpoint, sectors, @state.journal.capacity)
}

// A sector that's already waiting to be copied home costs nothing more, and one that's next to such
// a sector needs no seek.
fn Rehearsal.copying_home(self, parts: [Part], waiting: Backlog) -> Duration {
  var traffic = Traffic {}, head: Int? = none
  for extent in parts.flat_map(part => @homes(part)) {
    is_apart = waiting.count_in(extent.on_disk - 1, extent.count + 2) == 0
    traffic.seeks += Int(is_apart and head != extent.on_disk)
    traffic.sectors_written += extent.count - waiting.count_in(extent.on_disk, extent.count)
    head = extent.on_disk + extent.count
  }

  @prices.of(traffic)
}

// A journaled write's sectors go in the blocks that the file has, and then in those that it adds.
fn Rehearsal.homes(self, part: Part) -> List<Extent> {
  file = @state.file_for(part.change)
  span = part.span
  old_end = file.blocks.count * block_size / sector_size
  file.extents(span.first, min(span.end, old_end) - span.first).list()
    + part.update.extents(span.end)
}
