// Where the latest patches went, which predicts the sectors that will be edited again.

const remembered = 1024

// `sectors` are the disk's, oldest first. `counts` spares each estimate a search of them.
pub type RecentPatches { sectors: Deque<Int> = Deque(), counts: Map<Int, Int> = Map() }
  claim @sectors.size <= remembered
  claim every sector: Int {
    (@counts.get(sector) else 0) == @sectors.items().count(other => other == sector)
  }

  // A sector that has been forgotten takes no memory.
  claim every _, count in @counts { count > 0 }

pub spec fn RecentPatches.list(self) -> List<Int> { @sectors.items() }

pub fn RecentPatches.new() -> RecentPatches {
  claim result.list() == []

  RecentPatches {}
}

pub fn RecentPatches.count_at(self, sector: Int) -> Int {
  claim result == @list().count(other => other == sector)

  @counts.get(sector) else 0
}

pub fn RecentPatches.note(edit self, sector: Int) {
  claim @list() == ((old self).list() + [sector]).last_items(1024)

  @sectors.push_back(sector)
  @counts.increment(sector)
  if @sectors.size > remembered and @sectors.pop_front() is some(oldest) {
    @counts[oldest] -= 1
    if @counts[oldest] == 0 { @counts.swap_remove(oldest) }
  }
}
