// The terms and the lemmas of the proofs about plans. None of this runs.
part of planning

spec fn blocks_in(parts: [Part]) -> Int {
  parts.sum(part => (part.span.end - part.span.first).ceil_div(sectors_per_block))
}

// Whether `parts` has the earlier ones, and then at least one for this edit.
spec fn has_added(parts: [Part], earlier: [Part], change: Edit) -> Bool {
  parts.size > earlier.size
    and identical(parts[..earlier.size], earlier)
    and every at in earlier.size..parts.size {
      parts[at].update.name == change.name and parts[at].update.size == change.size
    }
}

proof fn are_for_one_more(earlier: [Part], parts: [Part], edits: [Edit]) {
  require edits.size > 0, are_for(earlier, edits[..edits.size - 1])
  require has_added(parts, earlier, edits[edits.size - 1])
  claim are_for(parts, edits)
}

// Splices touch one sector just if the first starts in the sector where the last ends.
proof fn touches_one_sector(splices: [Splice]) {
  require splices.size > 0, are_in_order(splices)

  spec all = stretches(splices, sector_size)
  spec count = all.sum(stretch => stretch.end - stretch.first)
  spec first = splices[0].start / sector_size
  spec last = (end_of(splices[splices.size - 1]) - 1) / sector_size
  claim all.size > 0 and all[all.size - 1].end == last + 1 and first <= last
  claim count >= 1 and (count == 1) == (first == last)

  if splices.size > 1 { touches_one_sector(splices[..splices.size - 1]) }
}
