// Says where each of a file's blocks is on the disk.
import sorted { SortedMap }
import ./space { Run }

// Each run is keyed by the position in the file of its first block. The runs cover the file with no
// gaps, and two that are neighbors both in the file and on the disk are always joined. So each key
// but 0 is a seam: a place where a reader has to seek.
pub type BlockMap { runs: SortedMap<Int, Run>, pub readonly count: Int = 0 }

pub fn BlockMap.new() -> BlockMap { BlockMap { runs: SortedMap() } }

// Returns the file's blocks from `position` to the next seam.
pub fn BlockMap.run_at(self, position: Int) -> Run {
  require 0 <= position < @count

  entry = @runs.iter().at_most(position).descending().first() else panic("the runs start at 0")
  skipped = position - entry.key
  Run { start: entry.value.start + skipped, count: entry.value.count - skipped }
}

// Returns the disk block that would follow the file's block before `position` with no seam.
pub fn BlockMap.seamless_at(self, position: Int) -> Int? {
  if position == 0 { none } else { @run_at(position - 1).start + 1 }
}

pub fn BlockMap.all_runs(self) -> List<Run> { @runs.values() }

pub fn BlockMap.run_count(self) -> Int { @runs.size }

// Puts `fresh` at `position` and onward, which may lengthen the file. Returns the runs it replaced.
pub fn BlockMap.replace(edit self, position: Int, fresh: [Run]) -> List<Run> {
  require 0 <= position <= @count

  if fresh.is_empty() { return [] }
  replaced = @cut_out(position, min(position + block_count(fresh), @count))
  var at = position
  for run in fresh {
    _ = @runs.put(at, run)
    @count = max(@count, at + run.count)
    @join_at(at)
    at += run.count
  }

  @join_at(at)
  replaced
}

// Keeps the first `count` blocks, and returns the rest.
pub fn BlockMap.truncate(edit self, count: Int) -> List<Run> {
  require 0 <= count <= @count

  dropped = @cut_out(count, @count)
  @count = count
  dropped
}

// How many more seams a file of `final_count` blocks would have after `replace(position, fresh)`.
// It's negative if that would mend more of them than it makes.
pub fn BlockMap.seams_added(self, position: Int, fresh: [Run], final_count: Int) -> Int {
  if fresh.is_empty() { return 0 }
  var made = 0, expected = @seamless_at(position)
  for run in fresh {
    if expected is some(start) and start != run.start { made += 1 }
    expected = run.end()
  }

  end = position + block_count(fresh)
  if end < final_count and expected != @run_at(end).start { made += 1 }
  made - @runs.iter().at_least(max(position, 1)).at_most(min(end, final_count - 1)).count()
}

pub fn block_count(runs: [Run]) -> Int { runs.sum(run => run.count) }

// Removes the positions from `start` up to `end`, which leaves a gap for the caller to deal with.
fn BlockMap.cut_out(edit self, start: Int, end: Int) -> List<Run> {
  var removed = List<Run>(), at = start
  if start == end { return removed }
  @split_at(start)
  @split_at(end)
  while at < end {
    run = @runs.remove(at) else panic("the runs have no gaps")
    removed.push(run)
    at += run.count
  }

  removed
}

fn BlockMap.split_at(edit self, position: Int) {
  if position == @count or @runs.has(position) { return }
  rest = @run_at(position)
  @run_before(position).count -= rest.count
  _ = @runs.put(position, rest)
}

fn BlockMap.join_at(edit self, position: Int) {
  if position == 0 or position == @count { return }
  next = copy @runs.get(position) else panic("a run starts here")
  edit before = @run_before(position)
  if before.end() != next.start { return }
  before.count += next.count
  _ = @runs.remove(position)
}

fn BlockMap.run_before(edit self, position: Int) -> edit Run {
  key = @runs.iter().less_than(position).descending().first()?.key else panic("the runs start at 0")
  @runs.get(key) else panic("the key was just found")
}
