import random
import ./choice { Method }
import ./device { sector_size }
import ./drive { Drive }
import ./edits { Splice, writing_at }
import ./encoding { Record }
import ./history { History }
import ./layout { Options }
import ./memory_disk { MemoryDisk }
import ./planning
import ./volume
import ./writing

// A sector costs a whole number of microseconds, so costs add up exactly.
const prices = Prices { seek: 1s, mebibyte: 2048us, flush: 3ms }

// It's one write anywhere, or else some scattered splices, the last of which may change the size.
fn random_edit(edit rng: random.Rng, name: Str, size: Int, bytes: [u8]) -> Edit {
  last = writing_at(name, size, rng.below(min(size + 5000, 200_000)), bytes)
  var splices = List<Splice>(), at = 0
  for _ in 0..max(rng.below(8) - 3, 0) {
    splice = Splice { start: at + rng.below(10_000), zeros: 1 + rng.below(600) }
    if splice.end() > last.splices[0].start { break }
    splices.push(splice)
    at = splice.end()
  }

  Edit { ..last, splices: splices + last.splices }
}

fn seeks_for_seams(state: Volume, renewed: [Str]) -> Int {
  [("a", 1), ("b", 3)].sum(((name, passes)) => {
    if renewed.has(name) { 0 } else { passes * max(state.file(name).blocks.run_count() - 1, 0) }
  })
}

test "each method's transfers cost just what was estimated, and so do its seams" (seed: u32) {
  var rng = random.new(seed), drive = Drive.new(MemoryDisk(1 << 20))
  var state = volume.format(edit drive, Options { journal_size: 64 << 10 })
  for name in ["a", "b"] { state.commit(edit drive, [Record { change: :create(name) }]) }

  for _ in 0..100 {
    bytes = List.filled(1 + rng.below([40, 1000, 20_000][rng.below(3)]), u8(1))
    var edits = List<Edit>(), renewed = List<Str>()
    for name in [["a", "b"][..1], ["a", "b"][1..], ["a", "b"][..]][rng.below(3)] {
      is_new = rng.below(10) == 0
      if is_new { renewed.push(name) }
      size = if is_new { 0 } else { state.file(name).size }
      edits.push(Edit { ..random_edit(edit rng, name, size, bytes), is_new })
    }

    outcome = Outcome { removed: renewed, created: renewed, edits }
    plan = planning.plan(state, outcome, Method.all[rng.below(3)]) else continue

    // Each seam costs one seek in "a", three in "b" and none in a new file.
    for (name, passes) in [("a", 1.0), ("b", 3.0)] {
      reads = try History.restore(passes)
      state.edit_history(name, (edit history) => { history = reads })
    }

    expected = estimate(state, drive.meter, prices, outcome, plan)
    spent = prices.of(drive.meter.traffic)
    generation = copy state.journal.generation
    seeks = seeks_for_seams(state, renewed)
    writing.carry_out(edit state, edit drive, outcome, plan)
    expect expected.fragmentation == prices.seek * (seeks_for_seams(state, renewed) - seeks)

    // A checkpoint is charged to all of the entries that filled the journal, as work for later.
    if state.journal.generation == generation {
      expect expected.now == prices.of(drive.meter.traffic) - spent
    }
  }
}

fn cost_of_copying_home(state: Volume) -> Duration {
  var backlog = copy state.backlog, drive = Drive.new(MemoryDisk(256 << 10))
  backlog.copy_home(edit drive)
  prices.of(drive.meter.traffic)
}

// What a checkpoint costs if it comes just after the reads for this write.
fn cost_of_checkpoint(take state: Volume, take drive: Drive<MemoryDisk>, change: Edit) -> Duration {
  for edge in change.edges(change.bounds()) {
    var sectors = List.filled(edge.count() * sector_size, u8(0))
    state.read_sectors(edit drive, state.file(change.name), edge.first, edit sectors)
  }

  before = prices.of(drive.meter.traffic)
  state.checkpoint(edit drive)
  prices.of(drive.meter.traffic) - before
}

test "a journaled write's estimate has all of its own work, however full the journal" (seed: u32) {
  var rng = random.new(seed), drive = Drive.new(MemoryDisk(256 << 10))
  var state = volume.format(edit drive, Options { journal_size: 16 << 10 })
  state.commit(edit drive, [Record { change: :create("a") }])

  for _ in 0..30 {
    bytes = List.filled(1 + rng.below([40, 1000, 15_000][rng.below(3)]), u8(1))
    change = writing_at("a", state.file("a").size, rng.below(15_000), bytes)
    outcome = Outcome.of(change)
    plan = planning.plan(state, outcome, :journal) else continue
    expected = estimate(state, drive.meter, prices, outcome, plan)

    spent = prices.of(drive.meter.traffic)
    generation = copy state.journal.generation
    var checkpoint = cost_of_checkpoint(state, drive, change), owed = cost_of_copying_home(state)
    writing.carry_out(edit state, edit drive, outcome, plan)

    // A checkpoint that makes room for the entry is the earlier entries' work, and finishes it.
    if state.journal.generation == generation { checkpoint = 0s } else { owed = 0s }
    expect expected.now == prices.of(drive.meter.traffic) - spent - checkpoint
    expect expected.later >= cost_of_copying_home(state) - owed
  }
}
