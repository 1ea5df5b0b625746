// What the calls should do, on plain lists of bytes. It shares no code with the file system.
import ./samples { pattern }

pub type Name = a | b | c
pub type Place = Int where 0 <= it <= 20_000

pub type Action =
  | create(Name)
  | remove(Name)
  | write(Name, Place, Place)
  | replace(Name, Place)
  | resize(Name, Place)
  | checkpoint

pub type Files = Map<Text, List<u8>>

// Returns the files after the action, or none if its file is missing or is already there.
pub fn after(files: Files, action: Action, seed: Int) -> Files? {
  var next = files
  match action {
    :create(file) => {
      if next.has(file.name) { return none }
      next[file.name] = []
    }
    :remove(file) => _ = try next.swap_remove(file.name)
    :write(file, offset, count) => {
      edit bytes = try next.get(file.name)
      if count > 0 {
        while bytes.size < offset + count { bytes.push(0) }
        bytes[offset..offset + count].copy_from(pattern(count, seed))
      }
    }
    :replace(file, size) => {
      edit bytes = try next.get(file.name)
      bytes = pattern(size, seed)
    }
    :resize(file, size) => {
      edit bytes = try next.get(file.name)
      bytes.truncate(size)
      while bytes.size < size { bytes.push(0) }
    }
    :checkpoint => {}
  }

  next
}

// Returns the files after all of a batch's actions, or none if any is refused.
pub fn after_all(files: Files, actions: [Action], seed: Int) -> Files? {
  var next = files
  for index, action in actions { next = try after(next, action, seed + index) }
  next
}

// What some actions leave of a file. It has a flag for each byte, which says if that was written.
data Trace { is_new: Bool, old_size: Int, written: List<Bool> }

// What one action or a batch leaves. `traces` has each file that's there afterward.
pub data Write { has_removed: Bool, traces: Map<Text, Trace> }

// Returns none if an action is refused, or they leave no byte written and no size changed.
pub fn write_of(files: Files, actions: [Action]) -> Write? {
  _ = try after_all(files, actions, 0)
  var traces = Map<Text, Trace>()
  for name, bytes in files {
    written = List.filled(bytes.size, false)
    traces[name] = Trace { is_new: false, old_size: bytes.size, written }
  }

  for action in actions {
    match action {
      :create(file) => traces[file.name] = Trace { is_new: true, old_size: 0, written: [] }
      :remove(file) => _ = traces.swap_remove(file.name)
      :write(file, offset, count) => if count > 0 {
        traces[file.name].written.grow_to(offset + count, true)
        traces[file.name].written[offset..offset + count].fill(true)
      }
      :replace(file, size) => traces[file.name].written = List.filled(size, true)
      :resize(file, size) => {
        traces[file.name].written.truncate(size)
        traces[file.name].written.grow_to(size, true)
      }
      :checkpoint => {}
    }
  }

  if traces.all((_, it) => it.written.size == it.old_size and not it.written.has(true)) {
    return none
  }

  Write { has_removed: files.any((name, _) => not traces.has(name)), traces }
}

// The sectors or blocks that it has any bytes in, each with its file.
fn Write.touched(self, unit: Int) -> List<(Text, Int)> {
  var found = List<(Text, Int)>()
  for name, it in @traces {
    for number, flags in it.written.chunks(unit).list() {
      if flags.has(true) { found.push((name, number)) }
    }
  }

  found
}

// What README.md's table of safe methods depends on. `journaled` has each file's sectors that the
// journal has.
pub data Room { free_blocks: Int, journal_sectors: Int, journaled: Set<(Text, Int)> = Set() }

pub data Safe { patch: Bool, journal: Bool, redirect: Bool }

pub fn Room.safe_for(self, write: Write) -> Safe {
  sectors = write.touched(512)
  traces = write.traces.values()
  growth = traces.sum(it => max(it.written.size.ceil_div(4096) - it.old_size.ceil_div(4096), 0))
  Safe {
    patch: not write.has_removed
      and traces.all(it => not it.is_new and it.written.size == it.old_size)
      and sectors.size == 1
      and not @journaled.has(sectors[0]),

    // With these short names and writes, all that an entry adds to its sectors fits in one more.
    journal: sectors.size + 1 <= @journal_sectors and growth <= @free_blocks,
    redirect: write.touched(4096).size <= @free_blocks,
  }
}

pub fn Room.note_journaled(edit self, write: Write) { @journaled.extend(write.touched(512)) }

pub fn Room.note_redirected(edit self, write: Write) {
  blocks = write.touched(4096)
  @journaled.retain(((name, sector)) => not blocks.has((name, sector / 8)))
}

// Drops the sectors of files that were removed, even if others now have their names.
pub fn Room.note_removed(edit self, actions: [Action]) {
  for action in actions {
    if action is :remove(file) { @journaled.retain(((name, _)) => name != file.name) }
  }
}

// Drops the sectors of blocks that were cut off or removed.
pub fn Room.keep_within(edit self, files: Files) {
  @journaled.retain(((name, sector)) => sector / 8 * 4096 < (files.get(name)?.size else 0))
}

// A patch's `later`, given the sectors of the disk that all the patches since the mount went to.
pub fn later_for_patch(patched: [Int], sector: Int, seek: Duration) -> Duration {
  seek * patched.last_items(1024).count(earlier => earlier == sector)
}

// What a block of the disk has: one of a file's blocks, by its position, or another file's.
pub type Slot = free | own(Int) | other

// Each start of a stretch that's long enough for the file, and in which no other has a block.
pub fn stretch_starts(slots: [Slot]) -> List<Int> {
  count = slots.count(slot => slot is :own(_))
  List
    .filled_by(slots.size - count + 1, start => start)
    .filter(start => not slots[start..start + count].has(:other))
}

pub fn pieces_in(slots: [Slot]) -> Int {
  var pieces = 0
  for at, slot in slots {
    :own(position) = slot else continue
    if slots.get(at - 1) != :own(position - 1) { pieces += 1 }
  }

  pieces
}

// A block can only be moved safely if there's a free one, or else room in the journal for two, of
// which one may be the file's last. All that an entry adds to them fits in one more sector.
pub fn can_gather(slots: [Slot], size: Int, journal_sectors: Int) -> Bool {
  if pieces_in(slots) <= 1 { return true }
  last_sectors = (size - 1) % 4096 / 512 + 1
  not stretch_starts(slots).is_empty()
    and (slots.has(:free) or 8 + last_sectors + 1 <= journal_sectors)
}
