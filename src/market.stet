// The steps of a day, as edits to the stored data. Each refuses a request that it can't carry out.
import error
import ./calendar { Day }
import ./state { State }
import ./terms { Terms }

pub fn terms_for(state: State, day: Day) -> Terms {
  state.terms.get(day) else fail error.not_found("The operator hasn't set terms for that day.")
}

pub fn set_terms(edit state: State, day: Day, take terms: Terms) {
  error.check(
    terms.shares.all((name, _) => state.traders.find(it => it.name, name) is not none),
    "One of the shares is for a name that isn't a trader's.",
    code: "unknown_trader",
  )

  period_count = terms.period_count(day)
  error.check(
    terms.reductions.all(reduction => reduction.last_period <= period_count),
    "That day has only {period_count} periods.",
    code: "no_such_period",
  )

  state.terms.put(day, terms)
}
