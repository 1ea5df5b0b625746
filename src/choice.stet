// Chooses among the three ways to make a write.

pub type Method = patch | journal | redirect

// What a write is expected to cost by one method.
// - `now`: the transfers that are made before the write returns.
// - `later`: the work that it leaves for the next checkpoint. For a patch, it's a seek for each of
//   the last 1,024 patches that went to the same sector.
// - `fragmentation`: the seeks that it adds to future reads. It's negative if it saves some.
pub data Estimate { now: Duration, later: Duration = 0s, fragmentation: Duration = 0s }

pub fn Estimate.total(self) -> Duration { @now + @later + @fragmentation }

// A method has an estimate only if it's safe for the write.
pub data Estimates { patch: Estimate?, journal: Estimate?, redirect: Estimate? }

pub fn Estimates.of(self, method: Method) -> Estimate? {
  match method {
    :patch => @patch
    :journal => @journal
    :redirect => @redirect
  }
}

// How a write was made, and why.
pub data Choice { method: Method, estimates: Estimates }

// Whether the method is safe, and no safe method costs less.
pub spec fn Choice.is_cheapest_safe(self) -> Bool {
  @estimates.of(@method) is some(chosen) and every other: Method {
    if @estimates.of(other) is some(rival) {
      chosen.now + chosen.later + chosen.fragmentation
        <= rival.now + rival.later + rival.fragmentation
    }
  }
}

// Returns none if no method is safe. A tie goes to the method that's declared first.
pub fn choose(estimates: Estimates) -> Choice? {
  claim if result is some(choice) { choice.estimates == estimates and choice.is_cheapest_safe() }
  claim (result is none)
    == (estimates.patch is none and estimates.journal is none and estimates.redirect is none)

  var best: (Method, Duration)? = none
  for method in [Method.patch, :journal, :redirect] {
    estimate = estimates.of(method) else continue
    if best is some((_, lowest)) and lowest <= estimate.total() { continue }
    best = (method, estimate.total())
  }

  Choice { method: (try best).0, estimates }
}
