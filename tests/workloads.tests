// Long random workloads, through the calls that a user has.
import overwrite { DeviceError, MemoryDisk, Options, Prices, hard_disk }
import random
import ../src/model { Files, Room, after_all }
import ./calls { contents, random_call }
import ./checking { run_until_failure }
import ./disks { Spy, mount_flaky, until_it_works }
import ./setups { fail_after_mount }

test "through any prices, failures and crashes, the files match a plain model" (seed: u32) {
  has_batches = each(false, true)
  var rng = random.new(seed)
  prices = Prices {
    seek: rng.below(9) * 1ms,
    mebibyte: rng.below(4) * 500ms,
    flush: rng.below(5) * 1ms,
  }

  // Some of these disks fill up, and some have no journal at all.
  journal_sectors = max(rng.below(45) - 4, 0)
  options = Options { max_files: 3, journal_size: 512 * journal_sectors }
  blank = Spy { disk: MemoryDisk((72 + rng.below(100)) << 10) }
  formatted = overwrite.format(blank, prices, options)
  empty = Room { free_blocks: formatted.free_space() / 4096, journal_sectors }
  var disk = formatted.into_disk().disk
  var allowed = [Files(), Files()]
  for _ in 0..8 {
    fail_after_mount(edit disk, rng.below(850))
    var system = overwrite.mount(Spy { disk }, prices)
    expect allowed.has(contents(edit system))
    allowed = run_until_failure(edit system, edit rng, empty, has_batches)
    report = system.report()
    spy = system.into_disk()
    expect report.traffic == spy.seen
    sectors = spy.seen.sectors_read + spy.seen.sectors_written
    expect report.cost
      == prices.seek * spy.seen.seeks
        + prices.flush * spy.seen.flushes
        + prices.mebibyte * sectors / 2048

    disk = spy.disk
    if rng.below(4) > 0 { disk.cut_power(_ => rng.below(2) == 0) }
  }
}

test "a file system carries on through failed reads, writes, flushes and recoveries" (seed: u32) {
  has_batches = each(false, true)
  var rng = random.new(seed), files = Files()
  options = Options { max_files: 3, journal_size: 512 * rng.below(40) }
  disk = overwrite.format(MemoryDisk(256 << 10), hard_disk, options).into_disk()
  var system = mount_flaky(disk, edit rng)

  for step in 0..200 {
    call = random_call(edit rng, files, has_batches)
    wanted = after_all(files, call.actions, step) else continue
    var allowed = [wanted, wanted]
    _ = call.make(edit system, step) catch DeviceError(error) {
      // A failed read changes nothing, and needs no recovery.
      if error.reason == "read" {
        allowed = [files, files]
      } else {
        allowed = [files, wanted]
        until_it_works(() => system.recover())
      }
    }

    files = until_it_works(() => contents(edit system))
    expect allowed.has(files)
  }

  var crashed = system.into_disk().disk
  crashed.cut_power(_ => false)
  var mounted = overwrite.mount(crashed, hard_disk)
  expect contents(edit mounted) == files
}
