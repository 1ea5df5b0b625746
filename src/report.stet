// What a file system has chosen, and what its disk has cost.
import ./choice { Choice, Method }
import ./cost { Traffic }

// How many writes were made by each method.
pub data Tally { patched: Int = 0, journaled: Int = 0, redirected: Int = 0 }

pub fn Tally.add(edit self, method: Method) {
  match method {
    :patch => @patched += 1
    :journal => @journaled += 1
    :redirect => @redirected += 1
  }
}

// Whether this is `before` with one more write by the chosen method, or with none.
pub spec fn Tally.follows(self, before: Tally, made: Choice?) -> Bool {
  @patched == before.patched + Int(made?.method == :patch)
    and @journaled == before.journaled + Int(made?.method == :journal)
    and @redirected == before.redirected + Int(made?.method == :redirect)
}

// `traffic` and `cost` cover all use of the disk, including reads, checkpoints and recovery.
pub data Report { writes: Tally, traffic: Traffic, cost: Duration }

pub Report is Shown {
  fn text(self) -> Text {
    """
      writes: {@writes.patched} patched, {@writes.journaled} journaled, {@writes.redirected} redirected
      sectors: {@traffic.sectors_read} read, {@traffic.sectors_written} written
      seeks: {@traffic.seeks}, flushes: {@traffic.flushes}
      simulated disk cost: {@cost}
      """
  }
}
