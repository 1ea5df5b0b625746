// Reading a file a few bytes at a time, at a hard disk's prices.
import overwrite { MemoryDisk, hard_disk }
import ../src/samples { pattern }
import ./setups { Simulated, db_bytes, with_db }

// Reads "a" through, and returns the seeks, the sectors and the cost that it took.
fn read_through(edit files: Simulated, count: Int, log: [u8]) -> (Int, Int, Duration) {
  before = files.report()
  for index, record in log.chunks(count) { expect files.read("a", index * count, count) == record }
  after = files.report()
  (
    after.traffic.seeks - before.traffic.seeks,
    after.traffic.sectors_read - before.traffic.sectors_read,
    after.cost - before.cost,
  )
}

test "a log that's read in records takes a seek for each piece, and each sector once" {
  count = each(1000, 100)
  var files = overwrite.format(MemoryDisk(256 << 20), hard_disk)
  log = pattern(4_000_000, 1)
  for name in ["a", "b"] { files.create(name) }
  for record in log.chunks(1000) {
    for name in ["a", "b"] { files.write(name, files.size(name), record) }
  }

  files.checkpoint()
  expect read_through(edit files, count, log) is (973, 7813, _)
  files.gather("a")
  expect read_through(edit files, count, log) is (1, 7813, cost) and cost < 35ms
}

test "a patch between two reads costs what it always did, and the second read has its bytes" {
  var files = with_db(), db = db_bytes()
  _ = files.read("db", 0, 100)
  chosen = try files.write("db", 120, pattern(40, 2))
  expect chosen.method == :patch and chosen.estimates.patch?.now == 20_006us
  db[120..160].copy_from(pattern(40, 2))
  expect files.read("db", 100, 100) == db[100..200]
}

test "the second read also has the bytes of a journaled edit" {
  var files = with_db(), db = db_bytes()
  _ = files.read("db", 0, 100)
  expect files.write("db", 490, pattern(40, 2))?.method == :journal
  db[490..530].copy_from(pattern(40, 2))
  expect files.read("db", 100, 500) == db[100..600]
}
