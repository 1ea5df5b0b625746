// A day on a contractor's server: a database gets tiny edits, a set of drawings is saved in bulk,
// and then the power fails in the middle of a save.
import overwrite { Choice, DeviceError, Estimate, MemoryDisk, Options, hard_disk }

const mebibyte = 1 << 20

fn total(estimate: Estimate?) -> Text {
  (if estimate is some(safe) { "{safe.total().ms()} ms" } else { "unsafe" }).pad_start(10)
}

fn show(what: Str, made: Choice?) {
  choice = made else return
  costs = choice.estimates
  Console.print(
    "{what.pad_end(44)}{total(costs.patch)}{total(costs.journal)}{total(costs.redirect)}  {choice.method}"
  )
}

fn filled(size: Size, letter: u8) -> List<u8> { List.filled(size, letter) }

fn main() {
  options = Options { journal_size: 4 * mebibyte }
  var files = overwrite.format(MemoryDisk(64 * mebibyte), hard_disk, options)
  files.create("jobs.db")
  files.create("tower.dwg")

  Console.print("{"".pad_end(44)}     patch   journal  redirect  chosen")
  show("Load a 1 MiB database", files.replace("jobs.db", filled(mebibyte, '.')))
  show("Mark an invoice paid", files.write("jobs.db", 2000, "PAID"))
  show("Edit a row that spans two sectors", files.write("jobs.db", 9210, "rebar, 40 t"))
  show("Edit it again, before it's copied home", files.write("jobs.db", 9217, "45"))
  show("Save 8 MiB of drawings", files.replace("tower.dwg", filled(8 * mebibyte, 'A')))

  sheet = filled(mebibyte, 'B')
  show("Revise a 1 MiB sheet that nobody reads", files.write("tower.dwg", mebibyte, sheet))
  for _ in 0..5 { _ = files.read("tower.dwg") }
  show("Revise one after the set is plotted 5 times", files.write("tower.dwg", 4 * mebibyte, sheet))
  Console.print("\n{files.report()}\n")

  var disk = files.into_disk()
  disk.fail_after(10_000)
  files = overwrite.mount(disk, hard_disk)
  saved = files.read("tower.dwg")
  _ = files.replace("tower.dwg", filled(8 * mebibyte, 'C')) catch DeviceError(_) {
    Console.print("The power fails during the next save, and half of what was in flight is lost.")
  }

  disk = files.into_disk()
  disk.cut_power(index => index % 2 == 0)
  files = overwrite.mount(disk, hard_disk)
  Console.print("The drawings are just as they were: {files.read("tower.dwg") == saved}")
  Console.print("The edited row says: {files.read("jobs.db", 9210, 11).utf8_lossy()}")
}
