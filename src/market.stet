// What the operator and the traders can do before a day is cleared.
import error
import server/private_rows { Private }
import ./access { Viewer }
import ./calendar { Day }
import ./day as daily { Limits }
import ./state { Nomination, State }
import ./terms { Terms }

pub fn terms_for(state: State, day: Day) -> Terms {
  state.terms.get(day) else fail error.not_found("The operator hasn't set terms for that day.")
}

pub fn check_not_cleared(state: State, day: Day) {
  if state.is_final(day) {
    fail error.conflict("That day, or a later one, has been cleared.", code: "cleared")
  }
}

pub fn set_terms(edit state: State, day: Day, take terms: Terms) {
  check_not_cleared(state, day)
  error.check(
    terms.shares.all((name, _) => state.traders.find(it => it.name, name) is not none),
    "One of the shares is for a name that isn't a trader's.",
    code: "unknown_trader",
  )

  period_count = terms.period_count(day)
  error.check(
    terms.reductions.all(reduction => reduction.last_period <= period_count),
    "That day has only {period_count} periods.",
    code: "no_such_period",
  )

  // New terms mustn't strand a nomination that has been accepted.
  for (_, name) in state.nominations.all().under(day).keys() {
    if terms.period_minutes != terms_for(state, day).period_minutes {
      fail error.conflict("Traders have nominated, so the periods can't change.", code: "nominated")
    }

    if not terms.shares.has(name) {
      fail error.conflict(
        "A trader who has nominated needs a share, even if it's 0.",
        code: "nominated",
      )
    }
  }

  state.terms.put(day, terms)
  if not can_follow_on(state) {
    fail error.conflict(
      "The link can't ramp from its published flow to that capacity in time.",
      code: "unreachable",
    )
  }
}

// Returns whether the days that are still open can be scheduled from the last published flow.
fn can_follow_on(state: State) -> Bool {
  last = state.last_cleared() else return true
  next = next_with_terms(state, last) else return true
  published = state.link.get(last) else panic("a cleared day has a schedule")
  limits_for(state, next).opening_range().holds(published.closing())
}

fn next_with_terms(state: State, day: Day) -> Day? {
  next = try Day.of(calendar.day_after(day))
  if state.terms.has(next) { next } else { none }
}

// A day has to end where the following days can start, as far ahead as their terms are set without
// a gap.
pub fn limits_for(state: State, day: Day) -> Limits {
  var following = List<Day>()
  while next_with_terms(state, following.last() else day) is some(next) { following.push(next) }

  var closing = daily.any_flow
  for later in reverse following {
    closing = terms_for(state, later).limits(later, closing).opening_range()
  }

  terms_for(state, day).limits(day, closing)
}

pub fn nominate(
  edit state: State,
  trader: Viewer,
  day: Day,
  take nomination: Nomination,
  now: Moment,
) {
  terms = terms_for(state, day)
  if not terms.shares.has(trader.name()) {
    fail error.forbidden("You aren't listed in that day's shares.", code: "not_listed")
  }

  check_not_cleared(state, day)
  if now >= calendar.start_of(day) { fail error.conflict("That day has started.", code: "closed") }

  period_count = terms.period_count(day)
  error.check(
    nomination.flows.size == period_count,
    "That day needs {period_count} flows, one for each period.",
    code: "wrong_period_count",
  )

  state.nominations.put((day, trader.name()), Private(trader.name(), nomination))
}
