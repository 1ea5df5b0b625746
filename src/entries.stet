// The journal entry that commits a write: how large it would be, and the records that it holds.
import ./catalog { Change, Update }
import ./edits { Edit, Outcome, Span }
import ./encoding { Record }
import ./safety
import ./space { Run }

// One of an edit's spans, and the update that goes with it. Each has a record in the entry. If it
// `is_journaled`, that carries the span's sectors, and otherwise they go straight to fresh blocks.
pub data Part { change: read Edit, span: Span, update: Update, is_journaled: Bool }

// Puts fresh blocks in the file, from its block at `position`.
pub fn Part.give(edit self, position: Int, take fresh: List<Run>) {
  @update.position = position
  @update.fresh = fresh
}

spec fn size_of(part: Part) -> Int {
  count = if part.is_journaled { part.span.end - part.span.first } else { 0 }
  encoding.size_of_record(part.update, part.span.first, count)
}

pub spec fn sizes_of(parts: [Part]) -> List<Int> { parts.map(size_of) }

fn Part.record_size(self) -> Int {
  claim result == size_of(self)

  encoding.record_size(@update, @span.first, if @is_journaled { @span.count() } else { 0 })
}

// The size of the journal's entry that commits a write with these parts.
pub fn entry_size(outcome: Outcome, parts: [Part]) -> Int {
  claim result == encoding.size_of_entry(safety.naming_sizes(outcome) + sizes_of(parts))

  // The rest gives the same answer, but most writes have one part, and building its lists would add
  // about 5% to the work of a tiny edit.
  if parts is [only] and not outcome.changes_names() { return only.record_size() }

  var sizes = outcome.removed.map(encoding.naming_size)
  sizes.append(outcome.created.map(encoding.naming_size))
  sizes.append(parts.map(part => part.record_size()))
  prove sizes == safety.naming_sizes(outcome) + sizes_of(parts)
  encoding.entry_size(sizes)
}

// Whether the records remove and create the write's files, and then make its parts, last first.
pub spec fn are_records_of(records: [Record], outcome: Outcome, parts: [Part]) -> Bool {
  created_at = outcome.removed.size
  parts_at = created_at + outcome.created.size
  records.size == parts_at + parts.size and every at, record in records {
    if at < created_at {
      record.change == :remove(outcome.removed[at])
    } else if at < parts_at {
      record.change == :create(outcome.created[at - created_at])
    } else {
      record.change == :update(parts[records.size - 1 - at].update)
    }
  }
}

// Journaled parts need their `sectors`, in the same order. The parts go last first, since it's a
// file's last part that brings the blocks for its new size.
pub fn records_for(outcome: Outcome, parts: [Part], sectors: [List<u8>] = []) -> List<Record> {
  claim are_records_of(result, outcome, parts)
  claim if sectors.is_empty() {
    every record in result { record.sectors.is_empty() }
  }

  var records = outcome.removed.map(name => Record { change: :remove(name) })
  for name in outcome.created { records.push(Record { change: :create(name) }) }
  for index, part in reverse parts {
    change = Change.update(part.update)
    records.push(
      if part.is_journaled {
        Record { change, first: part.span.first, sectors: sectors[index] }
      } else {
        Record { change }
      }
    )
  }

  records
}
