import random

test "the counts are those of the last 1,024 patches" (seed: u32) {
  var rng = random.new(seed), recent = RecentPatches(), all = List<Int>()
  spread = [1, 30, 2000][rng.below(3)]
  for _ in 0..2500 {
    sector = rng.below(spread)
    expect recent.count_at(sector) == all.last_items(1024).count(other => other == sector)
    recent.note(sector)
    all.push(sector)
  }

  expect recent.counts.size == Set.of(all.last_items(1024)).size
}
