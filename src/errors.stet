// The ways in which a call can fail, apart from a failure of the disk itself.

pub type Error = | needs_recovery

Error is Shown {
  fn text(self) -> Text {
    match self {
      :needs_recovery => "the disk failed during a change, so the file system has to be recovered"
    }
  }
}
