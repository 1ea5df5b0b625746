// Says where each of a file's blocks is on the disk.
import sorted { SortedMap }
import ./space { Run, listed }

// Each run is keyed by the position in the file of its first block. The runs cover the file with no
// gaps, and two that are neighbors both in the file and on the disk are always joined. So each key
// but 0 is a seam: a place where a reader has to seek.
pub type BlockMap {
  runs: SortedMap<Int, Run>,
  pub readonly count: Int = 0,

  // The plain list of disk blocks that the runs stand for.
  pub readonly list: ProofOnly<List<Int>> = proof_only([]),
}
  claim @runs.is_valid() and @count == @list.size
  claim every entry in @runs.entries() { stands_for(entry.value, entry.key, @list) }
  claim are_apart(@runs) and (@count == 0 or @runs.has(0))
  claim every entry in @runs.entries() {
    entry.key + entry.value.count == @count or @runs.has(entry.key + entry.value.count)
  }

// Whether `list` has the run's blocks from `position` onward.
pub spec fn stands_for(run: Run, position: Int, list: [Int]) -> Bool {
  run.is_proper()
    and 0 <= position
    and position + run.count <= list.size
    and every at in position..position + run.count { list[at] == run.start + at - position }
}

spec fn are_apart(runs: SortedMap<Int, Run>) -> Bool {
  every a in runs.entries() {
    every b in runs.entries() {
      if a.key < b.key { a.key + a.value.count <= b.key }
    }
  }
}

// `list` with `fresh` written over it from `position` onward.
pub spec fn overwritten(list: [Int], position: Int, fresh: [Int]) -> List<Int> {
  require 0 <= position <= list.size

  list[..position] + fresh + list[min(position + fresh.size, list.size)..]
}

pub fn BlockMap.new() -> BlockMap {
  claim result.list == []

  BlockMap { runs: SortedMap() }
}

// Returns the file's blocks from `position` to the next seam.
pub fn BlockMap.run_at(self, position: Int) -> Run {
  require 0 <= position < @count
  claim stands_for(result, position, @list)

  (key, run) = @run_over(position)
  skipped = position - key
  Run { start: run.start + skipped, count: run.count - skipped }
}

// Returns the disk block that would follow the file's block before `position` with no seam.
pub fn BlockMap.seamless_at(self, position: Int) -> Int? {
  if position == 0 { none } else { @run_at(position - 1).start + 1 }
}

pub fn BlockMap.all_runs(self) -> List<Run> {
  claim result == @run_list()

  @runs.values()
}

pub spec fn BlockMap.run_list(self) -> List<Run> {
  claim listed(result) == @list by { first_runs_are_listed(self, @runs.size) }

  @runs.entries().map(entry => entry.value)
}

proof fn first_runs_are_listed(map: BlockMap, count: Int) {
  require 0 <= count <= map.runs.size

  spec entries = map.runs.entries()
  spec end = if count < entries.size { entries[count].key } else { map.count }
  claim listed(entries[..count].map(entry => entry.value)) == map.list[..end]

  prove sorted.is_ascending(entries)
  if count > 0 {
    first_runs_are_listed(map, count - 1)
    last = entries[count - 1]
    prove last.key + last.value.count == end
  }
}

// Whether the blocks follow one another on the disk.
pub spec fn is_one_piece(list: [Int]) -> Bool {
  every at in 1..list.size { list[at] == list[at - 1] + 1 }
}

pub fn BlockMap.run_count(self) -> Int {
  claim if result <= 1 { is_one_piece(@list) }

  @runs.size
}

// Puts `fresh` at `position` and onward, which may lengthen the file. Returns the runs it replaced.
pub fn BlockMap.replace(edit self, position: Int, fresh: [Run]) -> List<Run> {
  require 0 <= position <= @count
  proved require every run in fresh { run.is_proper() }
  claim @list == overwritten(old @list, position, listed(fresh))
  claim listed(result) == (old @list)[position..min(position + listed(fresh).size, old @count)]

  var replaced = List<Run>(), at = position
  for done, run in fresh {
    invariant at == position + listed(fresh[..done]).size
    invariant @list == overwritten(old @list, position, listed(fresh[..done]))

    replaced.append(@put_run(at, run))
    at += run.count
  }

  replaced
}

// Keeps the first `count` blocks, and returns the rest.
pub fn BlockMap.truncate(edit self, count: Int) -> List<Run> {
  require 0 <= count <= @count
  claim @list == (old @list)[..count] and listed(result) == (old @list)[count..]

  @split_at(count)
  dropped = cut_out(edit @runs, count, @count, @list)
  prove every entry in @runs.entries() {
    stands_for(entry.value, entry.key, @list) and entry.key + entry.value.count <= count
  }

  @count = count
  @list = proof_only(@list[..count])
  dropped
}

// How many more seams a file of `final_count` blocks would have after `replace(position, fresh)`.
// It's negative if that would mend more of them than it makes.
pub fn BlockMap.seams_added(self, position: Int, fresh: [Run], final_count: Int) -> Int {
  if fresh.is_empty() { return 0 }
  var made = 0, expected = @seamless_at(position)
  for run in fresh {
    if expected is some(start) and start != run.start { made += 1 }
    expected = run.end()
  }

  end = position + block_count(fresh)
  if end < final_count and expected != @run_at(end).start { made += 1 }
  made - @runs.iter().at_least(max(position, 1)).at_most(min(end, final_count - 1)).count()
}

pub fn block_count(runs: [Run]) -> Int { runs.sum(run => run.count) }

fn BlockMap.put_run(edit self, position: Int, run: Run) -> List<Run> {
  proved require 0 <= position <= @count and run.is_proper()
  claim @list == overwritten(old @list, position, run.blocks())
  claim listed(result) == (old @list)[position..min(position + run.count, old @count)]

  end = position + run.count
  @split_at(position)
  @split_at(min(end, @count))
  replaced = cut_out(edit @runs, position, min(end, @count), @list)
  prove every entry in @runs.entries() {
    stands_for(entry.value, entry.key, @list)
      and (entry.key + entry.value.count <= position or end <= entry.key)
  }

  prove end >= @count or @runs.has(end)
  prove every entry in @runs.entries() {
    next = entry.key + entry.value.count
    next == position or (next == @count and end <= @count) or @runs.has(next)
  }

  @list = proof_only(overwritten(@list, position, run.blocks()))
  prove stands_for(run, position, @list)
  prove every entry in @runs.entries() { stands_for(entry.value, entry.key, @list) }
  _ = @runs.put(position, run)
  @count = max(@count, end)
  @join_at(position)
  @join_at(end)
  replaced
}

// Removes the runs from `start` up to `end`, which leaves a gap for the caller to deal with.
fn cut_out(
  edit runs: SortedMap<Int, Run>,
  start: Int,
  end: Int,
  list: ProofOnly<List<Int>>,
) -> List<Run> {
  proved require 0 <= start <= end <= list.size and runs.is_valid() and are_apart(runs)
  proved require every entry in runs.entries() {
    stands_for(entry.value, entry.key, list) and not entry.key < end < entry.key + entry.value.count
  }

  claim runs.is_valid() and listed(result) == list[start..end]
  claim every key: Int {
    runs.get(key) == if start <= key < end { none } else { (old runs).get(key) }
  }

  claim every entry in runs.entries() {
    (old runs).get(entry.key) == entry.value and not start <= entry.key < end
  }

  var removed = List<Run>(), at = start
  while at < end {
    invariant start <= at <= end and runs.is_valid() and listed(removed) == list[start..at]
    invariant every key: Int {
      runs.get(key) == if start <= key < at { none } else { (old runs).get(key) }
    }

    run = runs.remove(at) else panic("the runs have no gaps")
    prove (old runs).get(at) == run and stands_for(run, at, list)
    removed.push(run)
    at += run.count
  }

  removed
}

fn BlockMap.split_at(edit self, position: Int) {
  proved require 0 <= position <= @count
  claim @list == old @list and (position == @count or @runs.has(position))
  claim every key: Int {
    if (old @runs).has(key) { @runs.has(key) }
  }

  if position == @count or @runs.has(position) { return }
  (key, run) = @run_over(position)
  kept = position - key
  _ = @runs.put(key, Run { start: run.start, count: kept })
  _ = @runs.put(position, Run { start: run.start + kept, count: run.count - kept })
}

fn BlockMap.join_at(edit self, position: Int) {
  proved require 0 <= position <= @count
  claim @list == old @list

  if position == 0 or position == @count { return }
  next = copy @runs.get(position) else panic("a run starts here")
  (key, before) = @run_over(position - 1)
  if before.end() != next.start { return }
  _ = @runs.remove(position)
  _ = @runs.put(key, Run { start: before.start, count: before.count + next.count })
}

// Returns the run that has the block at `position`, and its key.
fn BlockMap.run_over(self, position: Int) -> (Int, Run) {
  proved require 0 <= position < @count
  claim @runs.get(result.0) == result.1 and result.0 <= position < result.0 + result.1.count

  entry = @runs.iter().at_most(position).descending().first() else panic("the runs start at 0")
  (entry.key, entry.value)
}
