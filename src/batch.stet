// A list of steps that happen together or not at all, and what they leave changed.
import sorted { SortedMap }
import ./catalog { Catalog }
import ./edits { Edit, Outcome, Splice, replacing, resizing, writing_at }
import ./errors { Error }

type Step = create | remove | alter(Alteration)
type Alteration = write(Size, List<u8>) | replace(List<u8>) | resize(Size)

// Its methods add steps, which do what FileSystem's of the same names do. It keeps its own copy of
// their bytes, and nothing is checked or changed until it's submitted.
pub type Batch { steps: List<(Text, Step)> = [] }

pub fn Batch.new() -> Batch { Batch {} }

pub fn Batch.create(edit self, name: Str) { @steps.push((name, :create)) }

pub fn Batch.remove(edit self, name: Str) { @steps.push((name, :remove)) }

pub fn Batch.write(edit self, name: Str, offset: Size, bytes: [u8]) {
  @steps.push((name, :alter(:write(offset, bytes))))
}

pub fn Batch.replace(edit self, name: Str, bytes: [u8]) {
  @steps.push((name, :alter(:replace(bytes))))
}

pub fn Batch.resize(edit self, name: Str, size: Size) { @steps.push((name, :alter(:resize(size)))) }

// Goes through the steps in memory. It fails as the first step to be refused would, except that it
// doesn't look at space.
pub fn outcome_of(batch: Batch, catalog: Catalog) -> Outcome fails Error {
  from batch

  // A name has none while there's no such file.
  var drafts = SortedMap<Str, Draft?>(), file_count: Int = catalog.files.size
  for (name, step) in batch.steps {
    old_size = catalog.files.get(name)?.size
    edit slot = drafts.get_or_insert(name, old_size.map(size => Draft(size)))
    match step {
      :create => {
        catalog.check_can_add(name, is_taken: slot is not none, file_count)
        slot = Draft { ..Draft(0), is_new: true }
        file_count += 1
      }
      :remove => {
        _ = slot.take() else fail :missing
        file_count -= 1
      }
      :alter(alteration) => {
        edit draft = slot else fail :missing
        draft.add(alteration.to_edit(name, draft.size))
      }
    }
  }

  var removed = List<Str>(), created = List<Str>(), edits = List<Edit>()
  for (name, slot) in drafts.pairs() {
    if catalog.files.has(name) and (slot?.is_new else true) { removed.push(name) }
    draft = slot else continue
    if draft.is_new { created.push(name) }
    change = draft.to_edit(name)
    if not change.does_nothing() { edits.push(change) }
  }

  Outcome { removed, created, edits }
}

fn Alteration.to_edit(self, name: Str, old_size: Int) -> Edit {
  match self {
    :write(offset, bytes) => writing_at(name, old_size, offset, bytes)
    :replace(bytes) => replacing(name, old_size, bytes)
    :resize(size) => resizing(name, old_size, size)
  }
}

// What the steps so far have done to a file. Its splices are keyed by where they start, and don't
// overlap.
type Draft { is_new: Bool = false, old_size: Int, size: Int, splices: SortedMap<Int, Splice> }

fn Draft.new(size: Int) -> Draft { Draft { old_size: size, size, splices: SortedMap() } }

fn Draft.add(edit self, change: Edit) {
  from change

  if change.size < @size { @drop(change.size, @size) }
  @size = change.size
  for splice in change.splices {
    @drop(splice.start, splice.end())
    _ = @splices.put(splice.start, splice)
  }
}

// Forgets what was written from `start` up to `end`.
fn Draft.drop(edit self, start: Int, end: Int) {
  @split_at(start)
  @split_at(end)
  while @splices.iter().at_least(start).less_than(end).first()?.key is some(key) {
    _ = @splices.remove(key)
  }
}

fn Draft.split_at(edit self, at: Int) {
  splice = copy (@splices.iter().less_than(at).descending().first() else return).value
  if splice.end() <= at { return }
  zeros = min(splice.zeros, at - splice.start)
  count = at - splice.start - zeros
  _ = @splices.put(splice.start, Splice {
    start: splice.start,
    zeros,
    bytes: splice.bytes[..count],
  })

  _ = @splices.put(at, Splice {
    start: at,
    zeros: splice.zeros - zeros,
    bytes: splice.bytes[count..],
  })
}

fn Draft.to_edit(self, name: Str) -> Edit {
  Edit { name, is_new: @is_new, old_size: @old_size, size: @size, splices: @splices.values() }
}
