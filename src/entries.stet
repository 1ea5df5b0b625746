// The journal entry that commits a write: how large it would be, and the records that it holds.
import ./catalog { Change, Update }
import ./edits { Edit, Outcome, Span }
import ./encoding { Record }
import ./safety
import ./space

// One of an edit's spans, and the update that goes with it. Each has a record in the journal.
pub data Part { change: read Edit, span: Span, update: Update }

// Puts fresh blocks in the file, from its block at `position`.
pub fn Part.give(edit self, position: Int, take fresh: List<space.Run>) {
  @update.position = position
  @update.fresh = fresh
}

spec fn size_of(part: Part, has_sectors: Bool) -> Int {
  count = if has_sectors { part.span.end - part.span.first } else { 0 }
  encoding.size_of_record(part.update, part.span.first, count)
}

pub spec fn sizes_of(parts: [Part], has_sectors: Bool) -> List<Int> {
  parts.map(part => size_of(part, has_sectors))
}

fn Part.record_size(self, has_sectors: Bool) -> Int {
  claim result == size_of(self, has_sectors)

  encoding.record_size(@update, @span.first, if has_sectors { @span.count() } else { 0 })
}

// The size of the journal's entry that commits a write with these parts.
pub fn entry_size(outcome: Outcome, parts: [Part], has_sectors: Bool) -> Int {
  claim result
    == encoding.size_of_entry(safety.naming_sizes(outcome) + sizes_of(parts, has_sectors))

  if parts is [only] and not outcome.changes_names() { return only.record_size(has_sectors) }
  var sizes = outcome.removed.map(encoding.naming_size)
  sizes.append(outcome.created.map(encoding.naming_size))
  sizes.append(parts.map(part => part.record_size(has_sectors)))
  prove sizes == safety.naming_sizes(outcome) + sizes_of(parts, has_sectors)
  encoding.entry_size(sizes)
}

// Whether the records remove and create the write's files, and then make its parts, last first.
pub spec fn are_records_of(records: [Record], outcome: Outcome, parts: [Part]) -> Bool {
  created_at = outcome.removed.size
  parts_at = created_at + outcome.created.size
  records.size == parts_at + parts.size and every at, record in records {
    if at < created_at {
      record.change == :remove(outcome.removed[at])
    } else if at < parts_at {
      record.change == :create(outcome.created[at - created_at])
    } else {
      record.change == :update(parts[records.size - 1 - at].update)
    }
  }
}

// `sectors` has the bytes for each part, or is empty. The parts go last first, since it's a file's
// last part that brings the blocks for its new size.
pub fn records_for(outcome: Outcome, parts: [Part], sectors: [List<u8>]) -> List<Record> {
  claim are_records_of(result, outcome, parts)
  claim if sectors.is_empty() {
    every record in result { record.sectors.is_empty() }
  }

  var records = outcome.removed.map(name => Record { change: :remove(name) })
  for name in outcome.created { records.push(Record { change: :create(name) }) }
  for index, part in reverse parts {
    change = Change.update(part.update)
    records.push(
      if sectors.is_empty() {
        Record { change }
      } else {
        Record { change, first: part.span.first, sectors: sectors[index] }
      }
    )
  }

  records
}
