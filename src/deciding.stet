// Plans a write by every safe method, and keeps the cheapest plan.
import ./choice { Choice, Estimates, Method, choose }
import ./cost { Meter, Prices }
import ./edits { Outcome }
import ./estimating { estimate }
import ./planning { Plan, plan }
import ./safety { first_sector, is_safe }
import ./volume { Volume }

// Returns none if no method is safe.
pub fn decide(state: Volume, meter: Meter, prices: Prices, outcome: Outcome) -> (Choice, Plan)? {
  from outcome

  // The choice that's reported is the plan that's returned.
  claim if result is some((chosen, best)) {
    chosen.is_cheapest_safe()
      and best.method() == chosen.method
      and chosen.estimates.of(chosen.method) == estimate(state, meter, prices, outcome, best)
  }

  // That plan is a safe one.
  claim if result is some((chosen, best)) {
    plan(state, outcome, chosen.method) == best and best.is_harmless(state, outcome)
  }

  // The methods that are compared are just the safe ones, and a write that has one is never
  // refused.
  claim every method: Method {
    is_safe(state, outcome, method)
      == (result is some((chosen, _)) and chosen.estimates.of(method) is not none)
  }

  // Each of them is judged by its own plan's estimate.
  claim every method: Method {
    if plan(state, outcome, method) is some(other) {
      result is some((chosen, _))
        and chosen.estimates.of(method) == estimate(state, meter, prices, outcome, other)
    }
  }

  // A patch is charged for the earlier ones of the sector that it would go to.
  claim if result is some((chosen, _)) and chosen.estimates.patch is some(patching) {
    sector = first_sector(state, outcome)
    patching.later == prices.seek * state.patches.list().count(other => other == sector)
  }

  patch = plan(state, outcome, :patch)
  journal = plan(state, outcome, :journal)
  redirect = plan(state, outcome, :redirect)
  chosen = try choose(Estimates {
    patch: patch.map(safe => estimate(state, meter, prices, outcome, safe)),
    journal: journal.map(safe => estimate(state, meter, prices, outcome, safe)),
    redirect: redirect.map(safe => estimate(state, meter, prices, outcome, safe)),
  })

  best = match chosen.method {
    :patch => patch
    :journal => journal
    :redirect => redirect
  }

  (chosen, best else panic("only a plan has an estimate"))
}
