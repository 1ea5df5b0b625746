// How a file has been read, which predicts what a seam in it would cost.
import ./catalog { block_size }

// `passes` is how many times readers have gone from one of the file's blocks to the next, on
// average over those boundaries. Reading it from end to end adds 1, however that's split into
// calls, and reading inside one block adds nothing. The future is taken to be like the past, so a
// new seam is expected to cost that many seeks.
pub type History { pub readonly passes: F64 = 0.0, last_read_end: Int? = none }

pub fn History.new() -> History { History {} }

// Returns none for a number that no history could have.
pub fn History.restore(passes: F64) -> History? {
  if passes.is_finite() and passes >= 0.0 { History { passes } } else { none }
}

pub fn History.note_read(edit self, offset: Int, count: Int, file_size: Int) {
  if count == 0 { return }

  // A read that carries on from the last one also crosses the boundary between them.
  start = if @last_read_end == offset { offset - 1 } else { offset }
  crossed = (offset + count - 1) / block_size - start / block_size
  if crossed > 0 { @passes += F64(crossed) / F64((file_size - 1) / block_size) }
  @last_read_end = offset + count
}

// A seam only lasts until its part of the file is rewritten, so the history fades as the file turns
// over. Rewriting all of it halves the history.
pub fn History.note_overwrite(edit self, count: Int, file_size: Int) {
  require 0 <= count <= file_size

  if count > 0 { @passes *= 1.0 - F64(count) / F64(2 * file_size) }
}

pub fn History.cost_of_seams(self, seams: Int, seek: Duration) -> Duration {
  // Like all arithmetic on a Duration, this stops at the ends of its range.
  micros = (F64(seams) * @passes * F64(seek.micros())).round()
  micros.to_int_clamped(-(1 << 60), 1 << 60) * 1us
}
