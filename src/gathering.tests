// Gathers a file named "own" on small disks whose blocks are laid out by hand.
import random
import ./catalog { block_size }
import ./drive { disk_of }
import ./layout { Options }
import ./memory_disk { MemoryDisk }
import ./model { Slot, can_gather, pieces_in, stretch_starts }
import ./samples { pattern }

data Mounted { drive: Drive<MemoryDisk>, state: Volume, base: Int }

// A digit is that block of the file's, "x" is another file's block, and "." is free.
fn drawn(picture: Str) -> List<Slot> {
  picture.bytes.map(mark => match mark {
    '.' => Slot.free
    'x' => :other
    else => :own(Int(mark - '0'))
  })
}

// Both files end partway through a sector.
fn bytes_for(name: Str, count: Int) -> List<u8> {
  pattern(max(count * block_size - 700, 0), name.size)
}

// Returns a disk whose space for files is just these blocks.
fn laid_out(slots: [Slot], journal_size: Size) -> Mounted {
  base = (3 * sector_size + journal_size).ceil_div(block_size) + 1
  var drive = Drive.new(MemoryDisk((base + slots.size) * block_size))
  var state = volume.format(edit drive, Options { max_files: 3, journal_size })
  var own = List.filled(slots.count(slot => slot is :own(_)), 0), other = List<Int>()
  for at, slot in slots {
    if slot is :own(position) { own[position] = base + at }
    if slot is :other { other.push(base + at) }
  }

  // This file has any blocks that come before them.
  unused = List.filled_by(state.catalog.space.total - slots.size, index => base - 1 - index)
  for (name, blocks) in [("own", own), ("other", other), ("unused", unused)] {
    var bytes = bytes_for(name, blocks.size)
    fresh = blocks.map(start => Run { start, count: 1 })
    update = Update { name, size: bytes.size, fresh }
    bytes.grow_to(blocks.size * block_size, 0)
    for index, block in blocks {
      drive.write(block * sectors_per_block, bytes[index * block_size..(index + 1) * block_size])
    }

    drive.flush()
    state.commit(edit drive, [Record { change: :create(name) }, Record { change: :update(update) }])
  }

  size = state.file("own").size
  state.edit_history("own", (edit history) => history.note_read(0, size, size))
  state.checkpoint(edit drive)
  Mounted { drive, state, base }
}

fn Mounted.gather(edit self) { gather(edit @state, edit @drive, "own") }

fn Mounted.slots(self) -> List<Slot> {
  var slots = List.filled(@drive.device.sector_count() / sectors_per_block - @base, Slot.free)
  for name in ["own", "other"] {
    blocks = @state.file(name).blocks
    for position in 0..blocks.count {
      at = blocks.run_at(position).start - @base
      slots[at] = if name == "own" { :own(position) } else { :other }
    }
  }

  slots
}

fn Mounted.read(edit self, name: Str) -> List<u8> {
  var bytes = List.filled(@state.file(name).size, u8(0))
  @state.read_bytes(edit @drive, @state.file(name), 0, edit bytes)
  bytes
}

// All that a gathering has to keep.
data Kept { own: List<u8>, passes: F64, other: List<u8>, other_runs: List<Run>, free_blocks: Int }

fn Mounted.kept(edit self) -> Kept {
  Kept {
    own: @read("own"),
    passes: @state.file("own").history.passes,
    other: @read("other"),
    other_runs: @state.file("other").blocks.all_runs(),
    free_blocks: @state.catalog.space.total,
  }
}

fn Mounted.cut_power(edit self, survives: fn(Int) -> Bool) {
  disk_of(edit @drive).cut_power(survives)
  @state = volume.mount(edit @drive)
}

fn in_place(slots: [Slot], start: Int) -> Int {
  List.filled_by(slots.size, at => slots[at] == :own(at - start)).count(flag => flag)
}

fn expect_agrees_with_model(slots: [Slot], journal_size: Size) {
  var disk = laid_out(slots, journal_size)
  expect disk.slots() == slots and disk.state.file("own").blocks.run_count() == pieces_in(slots)
  kept = disk.kept()
  traffic = disk.drive.meter.traffic
  has_room = can_gather(slots, disk.state.file("own").size, journal_size / sector_size)
  if has_room { disk.gather() } else { expect disk.gather() fails Error.full }
  if pieces_in(slots) <= 1 or not has_room {
    expect disk.drive.meter.traffic == traffic and disk.slots() == slots
    return
  }

  gathered = disk.slots()
  expect pieces_in(gathered) == 1 and disk.state.file("own").blocks.run_count() == 1
  expect disk.kept() == kept
  disk.cut_power(_ => false)
  expect disk.slots() == gathered and disk.kept() == kept

  // It goes to a free stretch if there is one, and otherwise to where the most blocks can stay.
  count = disk.state.file("own").blocks.count
  start = gathered.find(:own(0)) else panic("the file has a first block")
  starts = stretch_starts(slots)
  free = starts.filter(at => slots[at..at + count].all(slot => slot is :free))
  if free.is_empty() {
    expect starts.all(at => in_place(slots, at) <= in_place(slots, start))
  } else {
    expect free.has(start)
  }
}

fn after_gathering(picture: Str) -> Text? {
  var disk = laid_out(drawn(picture), 0)
  disk.gather() catch Error(:full) { return none }
  marks = disk.slots().map(slot => match slot {
    :free => "."
    :other => "x"
    :own(position) => "{position}"
  })

  marks.join("")
}

test after_gathering {
  "0x1x...x.." => ".x.x...x01"
  "0.2x1"      => "012x."
  "x.123x0"    => "x0123x."
  "3.012."     => "..0123"
  "10x."       => "01x."
  "2.0x1."     => "012x.."
  "0x1x."      => none
  "10"         => none
}

test "on every disk of five blocks, a file is gathered just if the model says it can be" {
  set_time_limit(120s)
  var layouts: List<List<Slot>> = [[]]
  for size in 0..5 {
    // Each adds a block at the end that isn't the file's, or the file's next block anywhere.
    layouts = layouts.flat_map(slots => {
      next = Slot.own(slots.count(slot => slot is :own(_)))
      [slots + [:free], slots + [:other]]
        + List.filled_by(size + 1, at => slots[..at] + [next] + slots[at..])
    })
  }

  // A swap needs 16 sectors of the journal.
  journal_size = sector_size * each(0, 15, 16)
  for slots in Set.of(layouts) { expect_agrees_with_model(slots, journal_size) }
}

// The file is in a few runs or many, and there are few other blocks.
fn random_slots(edit rng: random.Rng) -> List<Slot> {
  var runs = List<List<Slot>>(), count = 0
  for _ in 0..2 + rng.below(8) {
    runs.push(List.filled_by(1 + rng.below(5), index => Slot.own(count + index)))
    count += runs[runs.size - 1].size
  }

  for _ in 0..rng.below(4) { runs.push(List.filled(1 + rng.below(6), Slot.free)) }
  for _ in 0..rng.below(3) { runs.push([:other]) }
  rng.shuffle(edit runs)
  runs.flat_map(run => run)
}

test "on a larger disk, with any size of journal, gathering agrees with the model" (seed: u32) {
  var rng = random.new(seed)
  expect_agrees_with_model(random_slots(edit rng), sector_size * rng.below(33))
}

// Leaves newer bytes for one sector of each of the file's blocks waiting, while there's room.
fn Mounted.journal_edits(edit self) {
  update = Update { name: "own", size: @state.file("own").size }
  for position in 0..@state.file("own").blocks.count {
    if not @state.journal.has_room(2 * sector_size) { return }
    first = position * sectors_per_block + 1
    sectors = pattern(sector_size, 100 + position)
    @state.commit_sectors(edit @drive, [Record { change: :update(update), first, sectors }])
  }
}

// It saves all of the unflushed sectors, or none, or all but one, or a random half.
fn Mounted.lose_some(edit self, way: Int, edit rng: random.Rng) {
  lost = rng.below(max(@drive.device.unflushed_count(), 1))
  disk_of(edit @drive).cut_power(index => [true, false, index != lost, rng.below(2) == 0][way])
}

test "after a crash at any step, the files are as they were, and gathering can be done again" {
  set_time_limit(120s)

  // These take one move, a move into gaps, rounds of moving aside, and swaps.
  picture = each("0x21x...", "0.2.x31", "3.012", "x210.x", "2x..031", "1203", "x3012")
  journal_sectors = each(0, 8, 17, 64)
  var start = laid_out(drawn(picture), journal_sectors * sector_size), rng = random.new(1)
  if not can_gather(drawn(picture), start.state.file("own").size, journal_sectors) { return }
  start.journal_edits()
  kept = start.kept()
  for limit in 0..1000 {
    var disk = copy start, has_returned = true
    disk_of(edit disk.drive).fail_after(limit)
    disk.gather() catch DeviceError(_) { has_returned = false }
    expect disk.drive.has_failed != has_returned
    for way in 0..4 {
      var crashed = copy disk
      crashed.lose_some(way, edit rng)

      // The first recovery is stopped too, most of the time.
      disk_of(edit crashed.drive).fail_after(rng.below(24))
      _ = volume.mount(edit crashed.drive) catch DeviceError(_) {}
      crashed.cut_power(_ => rng.below(2) == 0)
      expect crashed.kept() == kept

      // A gathering of one step is whole or absent.
      pieces = pieces_in(crashed.slots())
      if has_returned { expect pieces == 1 }
      if picture is "0x21x..." | "0.2.x31" {
        expect pieces == 1 or crashed.slots() == drawn(picture)
      }

      crashed.gather()
      expect pieces_in(crashed.slots()) == 1 and crashed.kept() == kept
    }

    if has_returned { return }
  }

  panic("the gathering never ended")
}
