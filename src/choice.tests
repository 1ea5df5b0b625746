fn chosen(patch: Int?, journal: Int?, redirect: Int?) -> Method? {
  choose(Estimates {
    patch: costing(patch),
    journal: costing(journal),
    redirect: costing(redirect),
  })?.method
}

fn costing(ms: Int?) -> Estimate? { Estimate { now: (try ms) * 1ms } }

test chosen {
  1, 2, 3          => :patch
  2, 1, 3          => :journal
  3, 2, 1          => :redirect
  none, 9, 8       => :redirect
  none, 9, none    => :journal
  5, 5, 5          => :patch
  none, 5, 5       => :journal
  none, none, none => none
}

test "later work and fragmentation count as much as the transfers" {
  journal = Estimate { now: 10ms, later: 10ms }
  fragmentation = each(-20ms, 4ms, 6ms)
  redirect = Estimate { now: 15ms, fragmentation }
  expect choose(Estimates { patch: none, journal, redirect })?.method
    == if fragmentation == 6ms { :journal } else { :redirect }
}
