// Where the latest patches went, which predicts the sectors that will be edited again.

const remembered = 1024

// `sectors` are the disk's, oldest first. `counts` spares each estimate a search of them.
pub type RecentPatches { sectors: Deque<Int> = Deque(), counts: Map<Int, Int> = Map() }
  claim @sectors.size <= remembered
  claim every sector: Int {
    (@counts.get(sector) else 0) == @sectors.items().count(other => other == sector)
  }

  // A sector that has been forgotten takes no memory.
  claim every _, count in @counts { count > 0 }

pub spec fn RecentPatches.list(self) -> List<Int> { @sectors.items() }

// Whether these are the last 1,024 after one more patch.
pub spec fn RecentPatches.follows(self, before: RecentPatches, sector: Int) -> Bool {
  @list() == (before.list() + [sector]).last_items(1024)
}

pub fn RecentPatches.new() -> RecentPatches {
  claim result.list() == []

  RecentPatches {}
}

pub fn RecentPatches.count_at(self, sector: Int) -> Int {
  claim result == @list().count(other => other == sector)

  @counts.get(sector) else 0
}

pub fn RecentPatches.note(edit self, sector: Int) {
  claim @follows(old self, sector)

  @sectors.push_back(sector)
  @counts.increment(sector)
  spec all = @sectors.items()
  if @sectors.size > remembered and @sectors.pop_front() is some(oldest) {
    prove every kept: Int {
      all.count(other => other == kept)
        == Int(oldest == kept) + @sectors.items().count(other => other == kept)
    }

    @counts[oldest] -= 1
    if @counts[oldest] == 0 { @counts.swap_remove(oldest) }
  }
}
