// Proves that a write's records leave its files as it says. None of this runs.
part of writing

proof fn records_make_outcome(
  before: Volume,
  after: Volume,
  records: [Record],
  outcome: Outcome,
  parts: [Part],
) {
  require are_records_of(records, outcome, parts), are_for(parts, outcome.edits)
  require after.has_made(records, before)
  claim is_made(outcome, after)
  claim every name: Text {
    if names_in(records).has(name) { outcome.names().has(name) }
  }

  spec edited = outcome.edits.map(change => change.name)
  prove every part in parts { edited.has(part.update.name) }
  prove every a in 0..outcome.edits.size {
    every b in 0..outcome.edits.size {
      if outcome.edits[a].name == outcome.edits[b].name { a == b }
    }
  }

  prove every change in outcome.edits { after.catalog.shape(change.name)?.size == change.size } by {
    if parts.find_where(part => part.update.name == change.name) is some(at) {
      keeps_its_size(before.catalog, records, records.size - 1 - at, change.name)
    }
  }

  // A file that's created and not edited is empty, and one that's only removed is gone.
  prove every at, name in outcome.created {
    if not edited.has(name) { after.catalog.shape(name)?.size == 0 }
  } by {
    keeps_its_size(before.catalog, records, outcome.removed.size + at, name)
  }

  prove every at, name in outcome.removed {
    if not edited.has(name) and not outcome.created.has(name) { after.catalog.shape(name) is none }
  } by {
    keeps_its_size(before.catalog, records, at, name)
  }
}
