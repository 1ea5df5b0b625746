// Plans a write by every safe method, and keeps the cheapest plan.
import ./choice { Choice, Estimate, Estimates, Method, choose }
import ./cost { Meter, Prices }
import ./edits { Edit }
import ./estimating { estimate }
import ./safety { is_safe }
import ./volume { Volume }
import ./writing { Plan, plan }

// Returns none if no method is safe.
pub fn decide(state: Volume, meter: Meter, prices: Prices, change: Edit) -> (Choice, Plan)? {
  from change
  proved require state.catalog.files.has(change.name)

  // The choice that's reported is the plan that's returned.
  claim if result is some((chosen, best)) {
    chosen.is_cheapest_safe()
      and best.method() == chosen.method
      and chosen.estimates.of(chosen.method) == estimate(state, meter, prices, change, best)
  }

  // That plan is a safe one.
  claim if result is some((chosen, best)) {
    plan(state, change, chosen.method) == best and best.is_harmless(state, change)
  }

  // The methods that are compared are just the safe ones, and a write that has one is never
  // refused.
  claim every method: Method {
    is_safe(state, change, method)
      == (result is some((chosen, _)) and chosen.estimates.of(method) is not none)
  }

  // Each of them is judged by its own plan's estimate.
  claim every method: Method {
    if plan(state, change, method) is some(other) {
      result is some((chosen, _))
        and chosen.estimates.of(method) == estimate(state, meter, prices, change, other)
    }
  }

  patch = plan(state, change, :patch)
  journal = plan(state, change, :journal)
  redirect = plan(state, change, :redirect)
  chosen = try choose(Estimates {
    patch: patch.map(safe => estimate(state, meter, prices, change, safe)),
    journal: journal.map(safe => estimate(state, meter, prices, change, safe)),
    redirect: redirect.map(safe => estimate(state, meter, prices, change, safe)),
  })

  best = match chosen.method {
    :patch => patch
    :journal => journal
    :redirect => redirect
  }

  (chosen, best else panic("only a plan has an estimate"))
}
