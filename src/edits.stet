// Says what a write does to its files, and widens that into the whole sectors that a disk can take.
import ./catalog { block_size }
import ./device { sector_size }
import ./safety { Stretch, stretches }

// Puts `zeros` zeros and then `bytes` at `start`, over whatever the file had there.
pub data Splice { start: Int, zeros: Int = 0, bytes: [u8] = "" } where start >= 0, zeros >= 0

pub fn Splice.end(self) -> Int { @start + @zeros + @bytes.size }

// Writes the splices, and leaves the file with `size` bytes. They supply every byte past
// `old_size`. A file that `is_new` starts empty, whichever file had its name before.
pub data Edit { name: Str, is_new: Bool = false, old_size: Int, size: Int, splices: List<Splice> }
  where every splice in splices { splice.start < splice.end() <= size },
    every index in 1..splices.size { splices[index - 1].end() <= splices[index].start }

fn Edit.new(name: Str, old_size: Int, size: Int, splice: Splice) -> Edit {
  Edit { name, old_size, size, splices: if splice.start < splice.end() { [splice] } else { [] } }
}

pub fn writing_at(name: Str, old_size: Int, offset: Int, bytes: [u8]) -> Edit {
  // As elsewhere, writing nothing past a file's end doesn't lengthen it.
  if bytes.is_empty() { return resizing(name, old_size, old_size) }
  start = min(offset, old_size)
  size = max(old_size, offset + bytes.size)
  Edit(name, old_size, size, Splice { start, zeros: offset - start, bytes })
}

pub fn replacing(name: Str, old_size: Int, bytes: [u8]) -> Edit {
  Edit(name, old_size, bytes.size, Splice { start: 0, bytes })
}

pub fn resizing(name: Str, old_size: Int, size: Int) -> Edit {
  start = min(size, old_size)
  Edit(name, old_size, size, Splice { start, zeros: size - start })
}

pub fn Edit.does_nothing(self) -> Bool { @splices.is_empty() and @size == @old_size }

// How many of the file's old bytes are overwritten or cut off.
pub fn Edit.gone(self) -> Int {
  overwritten = @splices.sum(splice => min(splice.end(), @old_size) - min(splice.start, @old_size))
  overwritten + max(@old_size - @size, 0)
}

// The splices that have any bytes from `start` up to `end`.
fn Edit.splices_in(self, start: Int, end: Int) -> [Splice] {
  rest = @splices[@splices.partition_point(splice => splice.end() <= start)..]
  rest[..rest.partition_point(splice => splice.start < end)]
}

// All that one write leaves changed. It removes files, then creates others, and then makes the
// edits, which are in order of name.
pub data Outcome { removed: List<Str> = [], created: List<Str> = [], edits: List<Edit> = [] }
  where every change in edits { not change.does_nothing() },
    every index in 1..edits.size { edits[index - 1].name < edits[index].name }

pub fn Outcome.of(take change: Edit) -> Outcome {
  Outcome { edits: if change.does_nothing() { [] } else { [change] } }
}

pub fn Outcome.changes_names(self) -> Bool { not @removed.is_empty() or not @created.is_empty() }

pub spec fn Outcome.names(self) -> List<Str> {
  @removed + @created + @edits.map(change => change.name)
}

// The sectors of a file from `first` up to `end`.
pub data Span { first: Int, end: Int }

pub fn Span.count(self) -> Int { @end - @first }

pub fn covering(start: Int, end: Int) -> Span {
  first = start / sector_size
  Span { first, end: if start < end { end.ceil_div(sector_size) } else { first } }
}

// The sectors from the first splice to the last.
pub fn Edit.bounds(self) -> Span {
  if @splices.is_empty() { return Span { first: 0, end: 0 } }
  covering(@splices[0].start, @splices[@splices.size - 1].end())
}

// The separate stretches of sectors to write, if the file is only written in units of this many
// bytes. Those past the file's end are left out. An edit with no splices has one empty span.
pub fn Edit.spans(self, unit: Int) -> List<Span> {
  proved require unit == sector_size or unit == block_size
  claim if @splices.is_empty() {
    result == [Span { first: 0, end: 0 }]
  } else {
    @are_spans(result, stretches(@splices, unit), unit)
  }

  if @splices.is_empty() { return [@bounds()] }
  var spans: List<Span> = [@span_of(@splices[0], unit)]
  for index in 1..@splices.size {
    invariant @are_spans(spans, stretches(@splices[..index], unit), unit)
    invariant spans[spans.size - 1].first * sector_size <= @splices[index - 1].start

    span = @span_of(@splices[index], unit)
    if edit spans.last() is some(last) and span.first <= last.end {
      last.end = span.end
    } else {
      spans.push(span)
    }
  }

  spans
}

// Whether each span has the sectors of its stretch, as far as the file's end.
pub spec fn Edit.are_spans(self, spans: [Span], all: [Stretch], unit: Int) -> Bool {
  spans.size == all.size > 0 and every index, stretch in all {
    0 <= stretch.first < stretch.end
      and (stretch.end - 1) * unit < @size
      and spans[index].first * sector_size == stretch.first * unit
      and spans[index].end == min(stretch.end * unit, @size).ceil_div(sector_size)
  }
}

fn Edit.span_of(self, splice: Splice, unit: Int) -> Span {
  covering(splice.start - splice.start % unit, min(splice.end().round_up(unit), @size))
}

// Up to this many sectors are read in one go, since that costs less than a seek between their ends.
const short_span = 8

// The sectors that have to be read before `span` is written, since the edit keeps some of their
// bytes.
pub fn Edit.edges(self, span: Span) -> Edges {
  at = span.first * sector_size
  end = min(span.end * sector_size, @size)
  Edges { splices: @splices_in(at, end), at, end }
}

// The bytes from `at` up to `end` are kept, apart from those in `splices`.
pub type Edges { splices: [Splice], at: Int, end: Int }

pub Edges is Iterator {
  fn next(edit self) -> Span? {
    var edge: Span? = none
    while @at < @end {
      kept = covering(@at, @splices.first()?.start else @end)
      if kept.count() > 0 {
        if edge is some(last) and kept.first >= last.end and kept.end - last.first > short_span {
          break
        }

        edge = Span { first: edge?.first else kept.first, end: kept.end }
      }

      @at = @splices.first()?.end() else @end
      @splices = @splices[min(1, @splices.size)..]
    }

    edge
  }
}

// What a span holds after an edit. It's put together as it's needed, so a long write needs no copy
// of its own, and nor does a long gap of zeros.
pub type Image { change: read Edit, kept: List<(Span, List<u8>)> }

pub fn Image.new<E>(change: Edit, span: Span, read: fn(Int, edit [u8]) fails E) -> Image fails E {
  var kept = List<(Span, List<u8>)>()
  for edge in change.edges(span) {
    var bytes = List.filled(edge.count() * sector_size, u8(0))
    read(edge.first, edit bytes)
    kept.push((edge, bytes))
  }

  Image { change, kept }
}

// Fills `into` with the file's sectors from `first` onward.
pub fn Image.copy_to(self, first: Int, edit into: [u8]) {
  at = first * sector_size
  into.fill(0)
  for (edge, bytes) in @kept[@kept.partition_point(((edge, _)) => edge.end <= first)..] {
    if edge.first * sector_size >= at + into.size { break }
    overlay(edit into, at, bytes, edge.first * sector_size)
  }

  for splice in @change.splices_in(at, at + into.size) {
    gap_end = splice.start + splice.zeros
    into[(splice.start - at).clamp(0, into.size)..(gap_end - at).clamp(0, into.size)].fill(0)
    overlay(edit into, at, splice.bytes, gap_end)
  }
}

// Copies the part of `source` that overlaps `into`, given where each of them starts in the file.
fn overlay(edit into: [u8], into_at: Int, source: [u8], source_at: Int) {
  start = max(into_at, source_at)
  end = min(into_at + into.size, source_at + source.size)
  if start < end {
    into[start - into_at..end - into_at].copy_from(source[start - source_at..end - source_at])
  }
}
