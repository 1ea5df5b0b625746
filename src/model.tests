// What the calls should do, on plain lists of bytes. It shares no code with the file system.

pub type Name = a | b | c
pub type Place = Int where 0 <= it <= 20_000

pub type Action =
  | create(Name)
  | remove(Name)
  | write(Name, Place, Place)
  | replace(Name, Place)
  | resize(Name, Place)
  | checkpoint

pub type Files = Map<Text, List<u8>>

// No byte is zero, and different seeds give different bytes.
pub fn pattern(size: Int, seed: Int) -> List<u8> {
  List.filled_by(size, at => u8((at + at / 251 + seed * 37) % 255 + 1))
}

// Returns the files after the action, or none if its file is missing or is already there.
pub fn after(files: Files, action: Action, seed: Int) -> Files? {
  var next = files
  match action {
    :create(file) => {
      if next.has(file.name) { return none }
      next[file.name] = []
    }
    :remove(file) => _ = try next.swap_remove(file.name)
    :write(file, offset, count) => {
      edit bytes = try next.get(file.name)
      if count > 0 {
        while bytes.size < offset + count { bytes.push(0) }
        bytes[offset..offset + count].copy_from(pattern(count, seed))
      }
    }
    :replace(file, size) => {
      edit bytes = try next.get(file.name)
      bytes = pattern(size, seed)
    }
    :resize(file, size) => {
      edit bytes = try next.get(file.name)
      bytes.truncate(size)
      while bytes.size < size { bytes.push(0) }
    }
    :checkpoint => {}
  }

  next
}
