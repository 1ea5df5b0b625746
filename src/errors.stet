// The ways in which a call can fail, apart from a failure of the disk itself.

// Names are limited so that the file table always fits in the room that's kept for it.
pub const max_name_size = 255

pub type Error =
  | missing
  | exists
  | bad_name
  | full
  | too_many_files
  | too_small
  | not_formatted
  | damaged
  | needs_recovery

Error is Shown {
  fn text(self) -> Text {
    match self {
      :missing => "there's no file of that name"
      :exists => "there's already a file of that name"
      :bad_name => "a name has to be from 1 to {max_name_size} bytes long"
      :full => "the disk has too little free space to make this write atomically"
      :too_many_files => "the disk already has the max_files that it was formatted for"
      :too_small => "the disk has no room for data beside its journal_size and max_files"
      :not_formatted => "the disk doesn't hold this kind of file system"
      :damaged => "the file system's records on the disk are damaged"
      :needs_recovery => "the disk failed during a change, so the file system has to be recovered"
    }
  }
}
