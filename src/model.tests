// What the calls should do, on plain lists of bytes. It shares no code with the file system.

pub type Name = a | b | c
pub type Place = Int where 0 <= it <= 20_000

pub type Action =
  | create(Name)
  | remove(Name)
  | write(Name, Place, Place)
  | replace(Name, Place)
  | resize(Name, Place)
  | checkpoint

pub type Files = Map<Text, List<u8>>

// No byte is zero, and different seeds give different bytes.
pub fn pattern(size: Int, seed: Int) -> List<u8> {
  List.filled_by(size, at => u8((at + at / 251 + seed * 37) % 255 + 1))
}

// Returns the files after the action, or none if its file is missing or is already there.
pub fn after(files: Files, action: Action, seed: Int) -> Files? {
  var next = files
  match action {
    :create(file) => {
      if next.has(file.name) { return none }
      next[file.name] = []
    }
    :remove(file) => _ = try next.swap_remove(file.name)
    :write(file, offset, count) => {
      edit bytes = try next.get(file.name)
      if count > 0 {
        while bytes.size < offset + count { bytes.push(0) }
        bytes[offset..offset + count].copy_from(pattern(count, seed))
      }
    }
    :replace(file, size) => {
      edit bytes = try next.get(file.name)
      bytes = pattern(size, seed)
    }
    :resize(file, size) => {
      edit bytes = try next.get(file.name)
      bytes.truncate(size)
      while bytes.size < size { bytes.push(0) }
    }
    :checkpoint => {}
  }

  next
}

// A write of the bytes from `start` up to `end`, including any gap that it fills with zeros.
pub data Write { name: Text, start: Int, end: Int, old_size: Int, size: Int }

// Returns none if the action isn't a write to a file that exists, or has nothing to write.
pub fn write_of(files: Files, action: Action) -> Write? {
  (:write(file, _, _) | :replace(file, _) | :resize(file, _)) = action else return none
  old_size = (try files.get(file.name)).size
  size = (try after(files, action, 0))[file.name].size
  (start, end) = match action {
    :write(_, offset, count) => if count > 0 {
      (min(offset, old_size), offset + count)
    } else {
      (0, 0)
    }
    :replace(_, _) => (0, size)
    else => (min(old_size, size), size)
  }

  if start == end and size == old_size { return none }
  Write { name: file.name, start, end, old_size, size }
}

// The numbers of the sectors or blocks that it has any bytes in.
fn Write.touched(self, unit: Int) -> List<Int> {
  if @start == @end { return [] }
  List.filled_by((@end - 1) / unit - @start / unit + 1, index => @start / unit + index)
}

// What README.md's table of safe methods depends on. `journaled` has each file's sectors that the
// journal has.
pub data Room { free_blocks: Int, journal_sectors: Int, journaled: Set<(Text, Int)> = Set() }

pub data Safe { patch: Bool, journal: Bool, redirect: Bool }

pub fn Room.safe_for(self, write: Write) -> Safe {
  sectors = write.touched(512)
  growth = write.size.ceil_div(4096) - write.old_size.ceil_div(4096)
  Safe {
    patch: write.size == write.old_size
      and sectors.size == 1
      and not @journaled.has((write.name, sectors[0])),

    // With these short names and writes, all that an entry adds to its sectors fits in one more.
    journal: sectors.size + 1 <= @journal_sectors and growth <= @free_blocks,
    redirect: write.touched(4096).size <= @free_blocks,
  }
}

pub fn Room.note_journaled(edit self, write: Write) {
  for sector in write.touched(512) { @journaled.add((write.name, sector)) }
}

pub fn Room.note_redirected(edit self, write: Write) {
  blocks = write.touched(4096)
  @journaled.retain(((name, sector)) => name != write.name or not blocks.has(sector / 8))
}

// Drops the sectors of blocks that were cut off or removed.
pub fn Room.keep_within(edit self, files: Files) {
  @journaled.retain(((name, sector)) => sector / 8 * 4096 < (files.get(name)?.size else 0))
}

// A patch's `later`, given the sectors of the disk that all the patches since the mount went to.
pub fn later_for_patch(patched: [Int], sector: Int, seek: Duration) -> Duration {
  seek * patched.last_items(1024).count(earlier => earlier == sector)
}
