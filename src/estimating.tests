import random
import ./choice { Method }
import ./drive { Drive }
import ./edits { writing_at }
import ./history { History }
import ./layout { Options }
import ./memory_disk { MemoryDisk }
import ./volume
import ./writing

// A sector costs a whole number of microseconds, so costs add up exactly.
const prices = Prices { seek: 1s, mebibyte: 2048us, flush: 3ms }

test "each method's transfers cost just what was estimated, and so do its seams" (seed: u32) {
  var rng = random.new(seed), drive = Drive.new(MemoryDisk(1 << 20))
  var state = volume.format(edit drive, Options { journal_size: 64 << 10 })
  for name in ["a", "b"] { state.commit(edit drive, :create(name)) }

  for _ in 0..100 {
    name = ["a", "b"][rng.below(2)]
    size = state.file(name).size
    bytes = List.filled(1 + rng.below([40, 1000, 20_000][rng.below(3)]), u8(1))
    change = writing_at(name, size, rng.below(min(size + 5000, 200_000)), bytes)
    plan = writing.plan(state, change, Method.all[rng.below(3)]) else continue
    read_once = try History.restore(1.0)
    state.edit_history(name, (edit history) => { history = read_once })
    expected = estimate(state, drive.meter, prices, change, plan)

    spent = prices.of(drive.meter.traffic)
    generation = copy state.journal.generation
    runs = max(state.file(name).blocks.run_count(), 1)
    writing.carry_out(edit state, edit drive, change, plan)
    expect expected.fragmentation == prices.seek * (state.file(name).blocks.run_count() - runs)

    // A checkpoint is charged to all of the entries that filled the journal, as work for later.
    if state.journal.generation == generation {
      expect expected.now == prices.of(drive.meter.traffic) - spent
    }
  }
}
