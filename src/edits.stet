// Widens a write of any bytes into the whole sectors that a disk can take.
import ./device { sector_size }

// Puts `zeros` zeros and then `bytes` at `start`, and leaves the file with `size` bytes. `start` is
// never past the file's old end.
pub data Edit { name: Str, start: Int, zeros: Int = 0, bytes: [u8], size: Int }
  where start >= 0, zeros >= 0, start + zeros + bytes.size <= size

pub fn writing_at(name: Str, old_size: Int, offset: Int, bytes: [u8]) -> Edit {
  // As elsewhere, writing nothing past a file's end doesn't lengthen it.
  if bytes.is_empty() { return resizing(name, old_size, old_size) }
  start = min(offset, old_size)
  Edit { name, start, zeros: offset - start, bytes, size: max(old_size, offset + bytes.size) }
}

pub fn resizing(name: Str, old_size: Int, size: Int) -> Edit {
  start = min(size, old_size)
  Edit { name, start, zeros: size - start, bytes: "", size }
}

pub fn Edit.end(self) -> Int { @start + @zeros + @bytes.size }

// The sectors of a file from `first` up to `end`.
pub data Span { first: Int, end: Int }

pub fn Span.count(self) -> Int { @end - @first }

pub fn covering(start: Int, end: Int) -> Span {
  first = start / sector_size
  Span { first, end: if start < end { end.ceil_div(sector_size) } else { first } }
}

// The sectors to write if the file is only written in units of this many bytes. Those past the
// file's end are left out.
pub fn Edit.span(self, unit: Int) -> Span {
  if @end() == @start { return covering(@start, @start) }
  covering(@start - @start % unit, min(@end().round_up(unit), @size))
}

// Up to this many sectors are read in one go, since that costs less than a seek between their ends.
const short_span = 8

// The sectors that have to be read before `span` is written, since the edit keeps some of their
// bytes. Either of the two may be empty.
pub fn Edit.edges(self, span: Span) -> [Span; 2] {
  nothing = Span { first: span.first, end: span.first }
  if span.count() == 0 { return [nothing, nothing] }
  head = covering(span.first * sector_size, @start)
  tail = covering(@end(), min(span.end * sector_size, @size))
  if head.count() > 0 and tail.count() > 0 and span.count() <= short_span {
    [span, nothing]
  } else {
    [head, tail]
  }
}

// What a span holds after an edit. It's put together in pieces, so a long write needs no copy of
// its own, and nor does a long gap of zeros.
pub type Image { change: Edit, kept: [(Span, List<u8>); 2] }

pub fn Image.new<E>(change: Edit, span: Span, read: fn(Int, edit [u8]) fails E) -> Image fails E {
  [head, tail] = change.edges(span)
  var head_bytes = List.filled(head.count() * sector_size, u8(0))
  var tail_bytes = List.filled(tail.count() * sector_size, u8(0))
  read(head.first, edit head_bytes)
  read(tail.first, edit tail_bytes)
  Image { change, kept: [(head, head_bytes), (tail, tail_bytes)] }
}

// Fills `into` with the file's sectors from `first` onward.
pub fn Image.copy_to(self, first: Int, edit into: [u8]) {
  at = first * sector_size
  into.fill(0)
  for (edge, bytes) in @kept { overlay(edit into, at, bytes, edge.first * sector_size) }

  gap_end = @change.start + @change.zeros
  into[(@change.start - at).clamp(0, into.size)..(gap_end - at).clamp(0, into.size)].fill(0)
  overlay(edit into, at, @change.bytes, gap_end)
}

// Copies the part of `source` that overlaps `into`, given where each of them starts in the file.
fn overlay(edit into: [u8], into_at: Int, source: [u8], source_at: Int) {
  start = max(into_at, source_at)
  end = min(into_at + into.size, source_at + source.size)
  if start < end {
    into[start - into_at..end - into_at].copy_from(source[start - source_at..end - source_at])
  }
}
