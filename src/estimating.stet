// Works out what a plan would cost, by rehearsing its transfers on a meter.
import ./backlog { Backlog }
import ./catalog { Extent, block_size, sectors_per_block }
import ./choice { Estimate }
import ./cost { Meter, Prices, Traffic, scaled }
import ./edits { Edit, Outcome, Span }
import ./entries { Part, entry_size }
import ./journal
import ./planning { Plan }
import ./volume { Volume }

type Rehearsal { state: read Volume, outcome: read Outcome, prices: Prices, meter: Meter }

// `meter` is the drive's, which knows where the head is.
pub fn estimate(
  state: Volume,
  meter: Meter,
  prices: Prices,
  outcome: Outcome,
  plan: Plan,
) -> Estimate {
  claim if plan is :patch(sector) {
    result.later == prices.seek * state.patches.list().count(other => other == sector)
  }

  var rehearsal = Rehearsal { state, outcome, prices, meter: meter.rehearsal() }
  match plan {
    :patch(sector) => rehearsal.patch(sector)
    :journal(parts) => rehearsal.journal(parts)
    :redirect(parts) => rehearsal.redirect(parts)
  }
}

// A sector that has been patched lately is likely to be edited again. Each of those patches counts
// as a seek that a later edit would be spared if the sector were waiting in memory.
fn Rehearsal.patch(edit self, sector: Int) -> Estimate {
  change = @outcome.edits[0]
  @read_edges(change, change.bounds())
  @meter.write(sector, 1)
  @meter.flush()
  Estimate {
    now: @prices.of(@meter.traffic),
    later: @prices.seek * @state.patches.count_at(sector),
  }
}

fn Rehearsal.journal(edit self, parts: [Part]) -> Estimate {
  for part in parts { @read_edges(part.change, part.span) }
  body_size = entry_size(@outcome, parts)
  checkpoint = @append_entry(body_size)

  // An entry that has no room comes after a checkpoint, which leaves nothing waiting.
  copying = if @state.journal.has_room(body_size) {
    @copying_home(parts, @state.backlog)
  } else {
    @copying_home(parts, Backlog())
  }

  Estimate {
    now: @prices.of(@meter.traffic),
    later: checkpoint + copying,
    fragmentation: @fragmentation(parts),
  }
}

fn Rehearsal.redirect(edit self, parts: [Part]) -> Estimate {
  for part in parts { @read_edges(part.change, part.span) }
  for part in parts {
    for extent in part.update.extents(part.span.end) { @meter.write(extent.on_disk, extent.count) }
  }

  @meter.flush()
  checkpoint = @append_entry(entry_size(@outcome, parts))
  Estimate {
    now: @prices.of(@meter.traffic),
    later: checkpoint,
    fragmentation: @fragmentation(parts),
  }
}

// An untouched block lies between any two parts that move a file's blocks, so their seams add up.
fn Rehearsal.fragmentation(self, parts: [Part]) -> Duration {
  var cost = 0s, seams = 0
  for index, part in parts {
    update = part.update
    if update.fresh.is_empty() { continue }
    file = @state.file_for(part.change)
    seams += file.blocks.seams_added(
      update.position,
      update.fresh,
      update.size.ceil_div(block_size),
    )
    if parts.get(index + 1)?.update.name != update.name {
      cost += file.history.cost_of_seams(seams, @prices.seek)
      seams = 0
    }
  }

  cost
}

fn Rehearsal.read_edges(edit self, change: Edit, span: Span) {
  file = @state.file_for(change)
  for edge in change.edges(span) {
    for extent in file.extents(edge.first, edge.count()) {
      held = @state.backlog.count_in(extent.on_disk, extent.count)
      if held < extent.count { @meter.read(extent.on_disk, extent.count) }
    }
  }
}

// Returns the entry's share of a checkpoint, which is its share of the journal. The write that
// happens to fill the journal has no larger share, or every write would avoid being it.
fn Rehearsal.append_entry(edit self, body_size: Int) -> Duration {
  sectors_written = @state.table_sectors + 1
  checkpoint = @prices.of(Traffic { seeks: 2, sectors_written, flushes: 2 })
  sectors = journal.sectors_for(body_size)
  if sectors > @state.journal.capacity { return checkpoint }
  has_room = @state.journal.has_room(body_size)
  @meter.write(if has_room { @state.journal.next_sector() } else { @state.journal.start }, sectors)
  @meter.flush()
  scaled(checkpoint, sectors, @state.journal.capacity)
}

// A sector that's already waiting to be copied home costs nothing more, and one that's next to such
// a sector needs no seek.
fn Rehearsal.copying_home(self, parts: [Part], waiting: Backlog) -> Duration {
  var traffic = Traffic {}, head: Int? = none
  for part in parts {
    @each_home(part, extent => {
      is_apart = waiting.count_in(extent.on_disk - 1, extent.count + 2) == 0
      held = if is_apart { 0 } else { waiting.count_in(extent.on_disk, extent.count) }
      traffic.seeks += Int(is_apart and head != extent.on_disk)
      traffic.sectors_written += extent.count - held
      head = extent.on_disk + extent.count
    })
  }

  @prices.of(traffic)
}

// A journaled write's sectors go in the blocks that the file has, and then in those that it adds.
fn Rehearsal.each_home(self, part: Part, visit: fn(Extent)) {
  file = @state.file_for(part.change)
  end = min(part.span.end, file.blocks.count * sectors_per_block)
  for extent in file.extents(part.span.first, end - part.span.first) { visit(extent) }
  for extent in part.update.extents(part.span.end) { visit(extent) }
}
