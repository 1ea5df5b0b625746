// Keeps track of the free blocks.
import sorted { SortedMap }

// Blocks that are next to each other on the disk.
pub data Run { start: Int, count: Int }

pub fn Run.end(self) -> Int { @start + @count }

// Returns those of its blocks that are from `low` up to `high`, or none if there aren't any.
pub fn Run.between(self, low: Int, high: Int) -> Run? {
  (start, end) = (max(@start, low), min(@end(), high))
  if start < end { Run { start, count: end - start } } else { none }
}

pub spec fn Run.has(self, block: Int) -> Bool { @start <= block < @start + @count }

// Whether the run has any blocks, and all their numbers fit in an Int.
pub spec fn Run.is_proper(self) -> Bool { @count > 0 and @start + @count <= Int.max_value() }

pub spec fn Run.blocks(self) -> List<Int> { range_list(@start, @start + @count) }

// The blocks of some runs, in order.
pub spec fn listed(runs: [Run]) -> List<Int> { runs.flat_map(run => run.blocks()) }

pub proof fn has_each_block_once(run: Run) {
  decreases run.count
  claim every block: Int { run.blocks().count_of(block) == Int(run.has(block)) }

  if run.count > 0 {
    shorter = Run { start: run.start, count: run.count - 1 }
    has_each_block_once(shorter)
  }
}

// The same runs are kept in two orders. No two of them touch.
pub type FreeSpace {
  by_start: SortedMap<Int, Int>,
  by_count: SortedMap<(Int, Int), ()>,
  pub readonly total: Int,
}
  claim @by_start.is_valid() and @by_count.is_valid()
  claim every run in @by_start.entries() { run.value > 0 and @by_count.has((run.value, run.key)) }
  claim every run in @by_count.entries() { @by_start.get(run.key.1) == run.key.0 }
  claim every a in @by_start.entries() {
    every b in @by_start.entries() {
      if a.key < b.key { a.key + a.value < b.key }
    }
  }
  claim @total == @by_start.entries().sum(run => run.value)
  claim @total == @by_count.entries().sum(run => run.key.0)

pub spec fn FreeSpace.has(self, block: Int) -> Bool {
  opaque
  any run in @by_start.entries() { run.key <= block < run.key + run.value }
}

pub spec fn FreeSpace.has_all(self, runs: [Run]) -> Bool {
  every run in runs {
    run.count > 0 and every block in run.start..run.start + run.count { @has(block) }
  }
}

pub spec fn FreeSpace.has_run_of(self, count: Int) -> Bool {
  any run in @by_start.entries() { run.value >= count }
}

pub fn FreeSpace.new(all: Run) -> FreeSpace {
  claim every block: Int { result.has(block) == all.has(block) }

  var space = FreeSpace { by_start: SortedMap(), by_count: SortedMap(), total: 0 }
  space.add(all)
  space
}

// Proposes `count` free blocks in as few runs as possible, without taking them. One run that starts
// at `preferred` is best, and after that the tightest fit, which leaves long runs for long writes.
pub fn FreeSpace.find(self, count: Int, preferred: Int?) -> List<Run>? {
  require count >= 0
  claim (result is none) == (count > @total)
  claim if result is some(runs) { runs.sum(run => run.count) == count and @has_all(runs) }
  claim if count > 0 and @has_run_of(count) { result is some([_]) }

  if count > @total { return none }
  if count == 0 { return [] }
  if preferred is some(start) and @has_room_at(start, count) { return [Run { start, count }] }

  if @by_count.iter().at_least((count, 0)).first() is some(fit) {
    return [Run { start: fit.key.1, count }]
  }

  var runs = List<Run>(), left = count
  for entry in @by_count.iter().descending() {
    invariant @has_all(runs) and runs.sum(run => run.count) + left == count
    invariant 0 < left <= _rest.entries().sum(run => run.key.0)
    invariant every other in _rest.entries() { @by_start.get(other.key.1) == other.key.0 }

    (room, start) = entry.key
    prove @by_start.get(start) == room and room > 0
    prove every block in start..start + room { @has(block) }
    runs.push(Run { start, count: min(room, left) })
    left -= room
    if left <= 0 { break }
  }

  runs
}

fn FreeSpace.has_room_at(self, start: Int, count: Int) -> Bool {
  @by_start.get(start) is some(room) and room >= count
}

// Returns the free blocks that lie in a stretch.
pub fn FreeSpace.runs_in(self, stretch: Run) -> List<Run> {
  claim @has_all(result)

  first = @last_run_up_to(stretch.start)?.start else stretch.start
  var runs = List<Run>()
  for entry in @by_start.iter().at_least(first).less_than(stretch.end()) {
    run = Run { start: entry.key, count: entry.value }
    if run.between(stretch.start, stretch.end()) is some(inside) { runs.push(inside) }
  }

  runs
}

// Returns a run that's in use, along with the free blocks on each side of it.
pub fn FreeSpace.widen(self, used: Run) -> Run {
  before = @last_run_up_to(used.start)
  start = if before is some(run) and run.end() == used.start { run.start } else { used.start }
  Run { start, count: used.end() + (@by_start.get(used.end()) else 0) - start }
}

// The arguments for one `find`.
pub data Need { count: Int, preferred: Int? = none } where count >= 0

pub spec fn FreeSpace.meets(self, need: Need, runs: [Run]) -> Bool {
  runs.sum(run => run.count) == need.count and @has_all(runs)
}

spec fn FreeSpace.is_within(self, all: FreeSpace) -> Bool {
  every block: Int {
    if @has(block) { all.has(block) }
  }
}

// Proposes different free blocks for each need, without taking them.
pub fn FreeSpace.find_each(self, needs: [Need]) -> List<List<Run>>? {
  claim (result is none) == (needs.sum(need => need.count) > @total)
  claim if result is some(found) {
    found.size == needs.size and every index, runs in found { @meets(needs[index], runs) }
  }

  if needs is [only] { return [try @find(only.count, only.preferred)] }
  var pool = try @pool_for(needs), found = List.filled(needs.size, List<Run>())

  // The needs that can start where they prefer go first, so that no other takes those blocks.
  goes_first = needs.map(need => need.preferred is some(start) and @has_room_at(start, need.count))
  for index, need in needs {
    invariant pool.is_within(self) and found.size == needs.size
    invariant every done in 0..index { not goes_first[done] or @meets(needs[done], found[done]) }

    if goes_first[index] { found[index] = pool.take_for(need) }
  }

  for index, need in needs {
    invariant pool.is_within(self) and found.size == needs.size
    invariant every at, runs in found {
      (at >= index and not goes_first[at]) or @meets(needs[at], runs)
    }

    if not goes_first[index] { found[index] = pool.take_for(need) }
  }

  found
}

// Copies just the runs that the needs prefer, and as few others as will hold them all, since a
// copy of every run would make each batch slow on a scattered disk.
fn FreeSpace.pool_for(self, needs: [Need]) -> FreeSpace? {
  claim (result is none) == (needs.sum(need => need.count) > @total)
  claim if result is some(pool) { pool.is_within(self) }

  var count = 0
  for need in needs {
    if need.count > @total - count { return none }
    count += need.count
  }

  var pool = FreeSpace(Run { start: 0, count: 0 })
  starts = (try @find(count, none)).map(run => run.start) + needs.filter_map(need => need.preferred)
  for start in starts {
    // The pool only ever has blocks that are free here.
    invariant pool.is_within(self)

    if @by_start.get(start) is some(room) and not pool.by_start.has(start) {
      pool.release(Run { start, count: room })
    }
  }

  pool
}

fn FreeSpace.take_for(edit self, need: Need) -> List<Run> {
  claim (old self).meets(need, result) and @is_within(old self)

  runs = @find(need.count, need.preferred) else panic("the pool has room for every need")
  if not @occupy_all(runs) { panic("the blocks that are found are free") }
  runs
}

// Marks the blocks as used. It returns false, and changes nothing, unless they were all free.
pub fn FreeSpace.occupy(edit self, run: Run) -> Bool {
  proved require run.count > 0
  claim if result { run.is_proper() and (old self).has_all([run]) }
  claim every block: Int {
    @has(block) == ((old self).has(block) and not (result and run.has(block)))
  }

  around = @last_run_up_to(run.start) else return false
  if run.end() > around.end() { return false }
  prove every block: Int {
    if around.has(block) { @has(block) }
  }

  @remove(around)
  @add(Run { start: around.start, count: run.start - around.start })
  @add(Run { start: run.end(), count: around.end() - run.end() })
  true
}

// Marks the runs as used. It returns false, perhaps partway, unless all their blocks were free.
pub fn FreeSpace.occupy_all(edit self, runs: [Run]) -> Bool {
  claim if result {
    every run in runs { run.is_proper() }
  }

  claim if result {
    every block: Int {
      Int(@has(block)) + listed(runs).count_of(block) == Int((old self).has(block))
    }
  }

  for run in runs {
    if run.count <= 0 or not @occupy(run) { return false }
    proof has_each_block_once(run)
  }

  true
}

pub fn FreeSpace.release_all(edit self, runs: [Run]) {
  claim every block: Int {
    @has(block) == ((old self).has(block) or listed(runs).count_of(block) > 0)
  }

  for run in runs {
    @release(run)
    proof has_each_block_once(run)
  }
}

// Frees blocks that were in use.
pub fn FreeSpace.release(edit self, run: Run) {
  require run.count > 0
  claim every block: Int { @has(block) == ((old self).has(block) or run.has(block)) }

  var joined = run
  if @last_run_up_to(run.end() - 1) is some(before) {
    if before.end() > run.start { panic("a block was freed twice") }
    if before.end() == run.start {
      @remove(before)
      joined = Run { start: before.start, count: before.count + run.count }
    }
  }

  prove every other in @by_start.entries() {
    other.key + other.value < joined.start or run.start + run.count <= other.key
  }

  if @by_start.get(run.end()) is some(count) {
    joined.count += count
    @remove(Run { start: run.end(), count })
  }

  prove every other in @by_start.entries() {
    other.key + other.value < joined.start or joined.start + joined.count < other.key
  }

  @add(joined)
}

fn FreeSpace.last_run_up_to(self, block: Int) -> Run? {
  claim if result is some(run) { run.start <= block and @by_start.get(run.start) == run.count }
  claim every other in @by_start.entries() {
    if other.key <= block { result is some(run) and other.key <= run.start }
  }

  entry = try @by_start.iter().at_most(block).descending().first()
  Run { start: entry.key, count: entry.value }
}

fn FreeSpace.add(edit self, run: Run) {
  proved require run.count <= 0 or every other in @by_start.entries() {
    other.key + other.value < run.start or run.start + run.count < other.key
  }

  claim every block: Int { @has(block) == ((old self).has(block) or run.has(block)) }

  if run.count <= 0 { return }
  _ = @by_start.put(run.start, run.count)
  _ = @by_count.put((run.count, run.start), ())
  @total += run.count
}

fn FreeSpace.remove(edit self, run: Run) {
  proved require @by_start.get(run.start) == run.count
  claim every block: Int {
    @has(block) == ((old self).has(block) and not run.has(block))
  }

  _ = @by_start.remove(run.start)
  _ = @by_count.remove((run.count, run.start))
  @total -= run.count
}
