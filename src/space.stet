// Keeps track of the free blocks.
import sorted { SortedMap, SortedSet }

// Blocks that are next to each other on the disk.
pub data Run { start: Int, count: Int }

pub fn Run.end(self) -> Int { @start + @count }

// The same runs are kept in two orders. No two of them touch.
pub type FreeSpace {
  by_start: SortedMap<Int, Int>,
  by_count: SortedSet<(Int, Int)>,
  pub readonly total: Int,
}

pub fn FreeSpace.new(all: Run) -> FreeSpace {
  var space = FreeSpace { by_start: SortedMap(), by_count: SortedSet(), total: 0 }
  space.add(all)
  space
}

// Proposes `count` free blocks in as few runs as possible, without taking them. One run that starts
// at `preferred` is best, and after that the tightest fit, which leaves long runs for long writes.
pub fn FreeSpace.find(self, count: Int, preferred: Int?) -> List<Run>? {
  if count > @total { return none }
  if count == 0 { return [] }
  if preferred is some(start) and @by_start.get(start) is some(room) and room >= count {
    return [Run { start, count }]
  }

  if @by_count.iter().at_least((count, 0)).first() is some((_, start)) {
    return [Run { start, count }]
  }

  var runs = List<Run>(), left = count
  for (room, start) in @by_count.iter().descending() {
    runs.push(Run { start, count: min(room, left) })
    left -= room
    if left <= 0 { break }
  }

  runs
}

// Marks the blocks as used. It returns false, and changes nothing, unless they were all free.
pub fn FreeSpace.occupy(edit self, run: Run) -> Bool {
  around = @last_run_up_to(run.start) else return false
  if run.end() > around.end() { return false }
  @remove(around)
  @add(Run { start: around.start, count: run.start - around.start })
  @add(Run { start: run.end(), count: around.end() - run.end() })
  true
}

// Frees blocks that were in use.
pub fn FreeSpace.release(edit self, run: Run) {
  var joined = run
  if @last_run_up_to(run.end() - 1) is some(before) {
    if before.end() > run.start { panic("a block was freed twice") }
    if before.end() == run.start {
      @remove(before)
      joined = Run { start: before.start, count: before.count + run.count }
    }
  }

  if @by_start.get(run.end()) is some(count) {
    joined.count += count
    @remove(Run { start: run.end(), count })
  }

  @add(joined)
}

fn FreeSpace.last_run_up_to(self, block: Int) -> Run? {
  entry = try @by_start.iter().at_most(block).descending().first()
  Run { start: entry.key, count: entry.value }
}

fn FreeSpace.add(edit self, run: Run) {
  if run.count == 0 { return }
  _ = @by_start.put(run.start, run.count)
  _ = @by_count.add((run.count, run.start))
  @total += run.count
}

fn FreeSpace.remove(edit self, run: Run) {
  _ = @by_start.remove(run.start)
  _ = @by_count.remove((run.count, run.start))
  @total -= run.count
}
