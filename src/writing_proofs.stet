// The terms and the lemmas of the proofs about plans. None of this runs.
part of writing

spec fn size_of(part: Part, has_sectors: Bool) -> Int {
  count = if has_sectors { part.span.end - part.span.first } else { 0 }
  encoding.size_of_record(part.update, part.span.first, count)
}

spec fn sizes_of(parts: [Part], has_sectors: Bool) -> List<Int> {
  parts.map(part => size_of(part, has_sectors))
}

spec fn blocks_in(parts: [Part]) -> Int {
  parts.sum(part => (part.span.end - part.span.first).ceil_div(sectors_per_block))
}

// Whether `parts` has the earlier ones, and then at least one for this edit.
spec fn has_added(parts: [Part], earlier: [Part], change: Edit) -> Bool {
  parts.size > earlier.size
    and identical(parts[..earlier.size], earlier)
    and every at in earlier.size..parts.size {
      parts[at].update.name == change.name and parts[at].update.size == change.size
    }
}

proof fn are_for_one_more(earlier: [Part], parts: [Part], edits: [Edit]) {
  require edits.size > 0, are_for(earlier, edits[..edits.size - 1])
  require has_added(parts, earlier, edits[edits.size - 1])
  claim are_for(parts, edits)
}

// Pieces touch one sector just if the first starts in the sector where the last ends.
proof fn touches_one_sector(pieces: [Piece]) {
  require pieces.size > 0, are_in_order(pieces)

  spec all = stretches(pieces, sector_size)
  spec count = all.sum(stretch => stretch.end - stretch.first)
  spec first = pieces[0].start / sector_size
  spec last = (end_of(pieces[pieces.size - 1]) - 1) / sector_size
  claim all.size > 0 and all[all.size - 1].end == last + 1 and first <= last
  claim count >= 1 and (count == 1) == (first == last)

  if pieces.size > 1 { touches_one_sector(pieces[..pieces.size - 1]) }
}

// Whether the records remove and create the write's files, and then make its parts, last first.
spec fn are_records_of(records: [Record], outcome: Outcome, parts: [Part]) -> Bool {
  created_at = outcome.removed.size
  parts_at = created_at + outcome.created.size
  records.size == parts_at + parts.size and every at, record in records {
    if at < created_at {
      record.change == :remove(outcome.removed[at])
    } else if at < parts_at {
      record.change == :create(outcome.created[at - created_at])
    } else {
      record.change == :update(parts[records.size - 1 - at].update)
    }
  }
}

proof fn records_make_outcome(
  before: Volume,
  after: Volume,
  records: [Record],
  outcome: Outcome,
  parts: [Part],
) {
  require are_records_of(records, outcome, parts), are_for(parts, outcome.edits)
  require after.has_made(records, before)
  claim is_made(outcome, after)
  claim every name: Text {
    if names_in(records).has(name) { outcome.names().has(name) }
  }

  spec edited = outcome.edits.map(change => change.name)
  prove every part in parts { edited.has(part.update.name) }
  prove every a in 0..outcome.edits.size {
    every b in 0..outcome.edits.size {
      if outcome.edits[a].name == outcome.edits[b].name { a == b }
    }
  }

  prove every change in outcome.edits { after.catalog.shape(change.name)?.size == change.size } by {
    if parts.find_where(part => part.update.name == change.name) is some(at) {
      keeps_its_size(before.catalog, records, records.size - 1 - at, change.name)
    }
  }

  // A file that's created and not edited is empty, and one that's only removed is gone.
  prove every at, name in outcome.created {
    if not edited.has(name) { after.catalog.shape(name)?.size == 0 }
  } by {
    keeps_its_size(before.catalog, records, outcome.removed.size + at, name)
  }

  prove every at, name in outcome.removed {
    if not edited.has(name) and not outcome.created.has(name) { after.catalog.shape(name) is none }
  } by {
    keeps_its_size(before.catalog, records, at, name)
  }
}
