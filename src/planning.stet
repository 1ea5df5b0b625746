// Plans a write by one method, if that's safe. A plan changes nothing until it's carried out.
part planning_proofs

import ./catalog { File, Update, block_size, sectors_per_block }
import ./choice { Method }
import ./device { sector_size }
import ./edits { Edit, Outcome, Splice }
import ./entries { Part, entry_size, sizes_of }
import ./journal
import ./safety { are_in_order, end_of, first_sector, is_safe, stretches, touched }
import ./space { Need, Run }
import ./volume { Volume }

// A patch holds the disk's sector that it overwrites.
pub type Plan = patch(Int) | journal(List<Part>) | redirect(List<Part>)

pub spec fn Plan.method(self) -> Method {
  match self {
    :patch(_) => :patch
    :journal(_) => :journal
    :redirect(_) => :redirect
  }
}

// A patch is to the file's own sector, which isn't waiting to be copied home. The other methods
// only take blocks that are free.
pub spec fn Plan.is_harmless(self, state: Volume, outcome: Outcome) -> Bool {
  match self {
    :patch(sector) => outcome.removed.is_empty()
      and outcome.created.is_empty()
      and outcome.edits is [change]
      and state.catalog.files.get(change.name) is some(file)
      and sector == first_sector(state, outcome)
      and change.size == file.size
      and state.catalog.gives(change.name, sector)
      and not state.backlog.holds(sector)
    :journal(parts) | :redirect(parts) => are_for(parts, outcome.edits) and are_free(parts, state)
  }
}

// Whether the parts update just the files that are edited, each to its new size.
pub spec fn are_for(parts: [Part], edits: [Edit]) -> Bool {
  opaque
  (every part in parts {
    any change in edits {
      part.update.name == change.name and part.update.size == change.size
    }
  })
    and every change in edits {
      any part in parts { part.update.name == change.name }
    }
}

pub spec fn are_free(parts: [Part], state: Volume) -> Bool {
  every part in parts { state.catalog.space.has_all(part.update.fresh) }
}

// Returns none if the method isn't safe for this write.
pub fn plan(state: Volume, outcome: Outcome, method: Method) -> Plan? {
  from outcome
  claim if result is some(made) { made.method() == method and made.is_harmless(state, outcome) }
  claim (result is not none) == is_safe(state, outcome, method)

  match method {
    :patch => :patch(try sector_to_patch(state, outcome))
    :journal => :journal(try plan_journal(state, outcome))
    :redirect => :redirect(try plan_redirect(state, outcome))
  }
}

// A write can be patched if one sector is all that changes, which rules out a new size. The journal
// mustn't have that sector, or its older bytes would later be copied over the patch.
fn sector_to_patch(state: Volume, outcome: Outcome) -> Int? {
  claim if result is some(sector) { Plan.patch(sector).is_harmless(state, outcome) }
  claim (result is not none) == is_safe(state, outcome, :patch)

  if outcome.changes_names() { return none }
  [change] = outcome.edits else return none
  span = change.bounds()
  proof if change.splices.size > 0 { touches_one_sector(change.splices) }
  file = state.file_for(change)
  if span.count() != 1 or change.size != file.size { return none }
  sector = file.on_disk(span.first)
  if state.backlog.has(sector) { none } else { sector }
}

// A write can be journaled if its entry fits in an empty journal, and there are free blocks for
// what it adds to each file.
fn plan_journal(state: Volume, outcome: Outcome) -> List<Part>? {
  from outcome
  claim if result is some(parts) { are_for(parts, outcome.edits) and are_free(parts, state) }
  claim (result is not none) == is_safe(state, outcome, :journal)

  needs = outcome.edits.map(change => growth_of(state, change))
  prove needs == outcome.edits.map(change => safety.need_of(state, change))
  prove needs.sum(need => need.count) == outcome.edits.sum(change => safety.growth(state, change))
  found = try state.catalog.space.find_each(needs)
  var parts = List<Part>()
  for index, change in outcome.edits {
    invariant are_for(parts, outcome.edits[..index]) and are_free(parts, state)
    invariant sizes_of(parts) == safety.all_sizes(state, outcome.edits[..index], found)

    spec earlier = parts
    add_journaled_parts(edit parts, state, change, found[index])
    proof are_for_one_more(earlier, parts, outcome.edits[..index + 1])
  }

  entry_sectors = journal.sectors_for(entry_size(outcome, parts))
  if entry_sectors <= state.journal.capacity { parts } else { none }
}

fn growth_of(state: Volume, change: Edit) -> Need {
  claim result == safety.need_of(state, change)

  file = state.file_for(change)
  had = file.blocks.count
  need_at(file, had, max(change.size.ceil_div(block_size) - had, 0))
}

// The last of them adds the fresh blocks to the file.
fn add_journaled_parts(edit parts: List<Part>, state: Volume, change: Edit, fresh: List<Run>) {
  from change
  claim has_added(parts, old parts, change)
  claim if are_free(old parts, state) and state.catalog.space.has_all(fresh) {
    are_free(parts, state)
  }

  claim sizes_of(parts) == sizes_of(old parts) + safety.sizes_of(state, change, fresh)

  add_parts(edit parts, change, is_journaled: true)
  if fresh.is_empty() { return }
  parts[parts.size - 1].give(state.file_for(change).blocks.count, fresh)
}

// A write can be redirected if there are free blocks for all that it touches.
fn plan_redirect(state: Volume, outcome: Outcome) -> List<Part>? {
  from outcome
  claim if result is some(parts) { are_for(parts, outcome.edits) and are_free(parts, state) }
  claim (result is not none) == is_safe(state, outcome, :redirect)

  var parts = List<Part>()
  for index, change in outcome.edits {
    invariant are_for(parts, outcome.edits[..index])
    invariant blocks_in(parts) == outcome.edits[..index].sum(done => touched(done, block_size))

    spec earlier = parts
    add_parts(edit parts, change, is_journaled: false)
    proof are_for_one_more(earlier, parts, outcome.edits[..index + 1])
  }

  needs = parts.map(part => {
    count = part.span.count().ceil_div(sectors_per_block)
    need_at(state.file_for(part.change), part.span.first / sectors_per_block, count)
  })

  prove needs.sum(need => need.count) == blocks_in(parts)
  found = try state.catalog.space.find_each(needs)
  spec bare = parts
  for index, fresh in take found {
    invariant parts.size == bare.size and every at, part in parts {
      part.update.name == bare[at].update.name and part.update.size == bare[at].update.size
    }

    invariant every done in 0..index { state.catalog.space.has_all(parts[done].update.fresh) }

    parts[index].give(parts[index].span.first / sectors_per_block, fresh)
  }

  parts
}

// The journal takes whole sectors, and a redirect takes whole blocks.
fn unit_for(is_journaled: Bool) -> Int {
  if is_journaled { sector_size } else { block_size }
}

fn add_parts(edit parts: List<Part>, change: Edit, is_journaled: Bool) {
  from change
  claim has_added(parts, old parts, change)
  claim every at in old parts.size..parts.size {
    parts[at].update == Update { name: change.name, size: change.size }
      and parts[at].is_journaled == is_journaled
  }

  claim if not is_journaled {
    blocks_in(parts) == blocks_in(old parts) + touched(change, block_size)
  }

  claim parts[old parts.size..].map(part => part.span) == change.spans(unit_for(is_journaled))

  unit = unit_for(is_journaled)
  spans = change.spans(unit)
  for index, span in spans {
    invariant parts.size == old parts.size + index and identical(parts[..old parts.size], old parts)
    invariant every at in old parts.size..parts.size {
      parts[at].update == Update { name: change.name, size: change.size }
        and parts[at].is_journaled == is_journaled
        and parts[at].span == spans[at - old parts.size]
    }

    invariant if not is_journaled and change.splices.size > 0 {
      blocks_in(parts)
        == blocks_in(old parts)
          + stretches(change.splices, unit)[..index].sum(stretch => stretch.end - stretch.first)
    }

    update = Update { name: change.name, size: change.size }
    parts.push(Part { change, span, update, is_journaled })
  }
}

fn need_at(file: File, position: Int, count: Int) -> Need {
  Need { count, preferred: if count == 0 { none } else { file.blocks.seamless_at(position) } }
}
