// What the operator and the traders can do before a day is cleared.
import error
import server/private_rows { Private }
import ./access { Viewer }
import ./calendar { Day }
import ./look_ahead
import ./soundness { is_sound }
import ./state { Nomination, State }
import ./terms { Reduction, Terms }

pub fn terms_for(state: State, day: Day) -> Terms {
  state.terms.get(day) else fail error.not_found("The operator hasn't set terms for that day.")
}

pub fn check_not_cleared(state: State, day: Day) {
  if state.is_final(day) {
    fail error.conflict("That day, or a later one, has been cleared.", code: "cleared")
  }
}

// Says that nothing is wrong with these terms, unless the link can't reach them.
spec fn are_acceptable(state: State, day: Day, terms: Terms) -> Bool {
  not state.is_final(day)
    and (every name, _ in terms.shares { is_trader(state, name) })
    and (every reduction in terms.reductions { reduction.is_acceptable(terms.period_count(day)) })
    and suspends_listed_traders_once(terms)
    and (every name, _ in terms.ceilings { terms.shares.has(name) })
    and strands_nobody(state, day, terms)
}

fn is_trader(state: State, name: Text) -> Bool {
  state.traders.find(it => it.name, name) is not none
}

pub fn set_terms(edit state: State, day: Day, take terms: Terms) {
  spec is_acceptable = are_acceptable(old state, day, old terms)
  claim succeeds == (is_acceptable and look_ahead.has_way_forward(state))
  claim if is_acceptable { identical(state.terms.row(day), some(old terms)) }
  claim state.terms.differs_only_at(old state.terms, day)

  // So a suspension or a ceiling alters no nomination or schedule, and leaves nothing behind when
  // it's lifted.
  claim identical(state, State { ..old state, terms: state.terms })
  claim if succeeds and is_sound(old state) { is_sound(state) }

  check_not_cleared(state, day)
  error.check(
    terms.shares.all((name, _) => is_trader(state, name)),
    "One of the shares is for a name that isn't a trader's.",
    code: "unknown_trader",
  )

  check_reductions(terms.reductions, terms.period_count(day))
  check_suspended(terms)
  error.check(
    terms.ceilings.all((name, _) => terms.shares.has(name)),
    "A trader with a ceiling has to be listed in that day's shares.",
    code: "bad_ceiling",
  )

  check_nominations(state, day, terms)
  state.terms.put(day, terms)
  proof if is_sound(old state) { soundness.cleared_days_stay_sound(old state, state) }
  if not look_ahead.can_follow_on(state) {
    fail error.conflict(
      "The link couldn't ramp from its revised flow in time for this or a later day's capacity.",
      code: "unreachable",
    )
  }
}

pub fn check_reductions(reductions: [Reduction], period_count: Int) {
  error.check(
    reductions.all(reduction => reduction.last_period <= period_count),
    "That day has only {period_count} periods.",
    code: "no_such_period",
  )
  error.check(
    reductions.all(reduction => reduction.forward is not none or reduction.reverse is not none),
    "Each reduction or outage needs a forward capacity, a reverse one or both.",
    code: "no_direction",
  )
}

spec fn suspends_listed_traders_once(terms: Terms) -> Bool {
  every i, name in terms.suspended {
    terms.shares.has(name) and not terms.suspended[..i].has(name)
  }
}

fn check_suspended(terms: Terms) {
  claim succeeds == suspends_listed_traders_once(terms)

  for i, name in terms.suspended {
    error.check(
      terms.shares.has(name),
      "A suspended trader has to be listed in that day's shares.",
      code: "bad_suspension",
    )
    error.check(
      terms.suspended.find(name) == i,
      "A suspended trader can only be named once.",
      code: "bad_suspension",
    )
  }
}

spec fn strands_nobody(state: State, day: Day, terms: Terms) -> Bool {
  every name: Text {
    if state.nominations.row((day, name)) is not none {
      terms.shares.has(name) and state.terms.row(day)?.period_minutes == terms.period_minutes
    }
  }
}

// New terms mustn't strand a nomination that has been accepted.
fn check_nominations(state: State, day: Day, terms: Terms) {
  claim succeeds == strands_nobody(state, day, terms)

  nominated = state.nominations.all().under(day).keys()
  for done, (_, name) in nominated {
    invariant every key in nominated[..done] { terms.shares.has(key.1) }
    invariant done == 0 or state.terms.row(day)?.period_minutes == terms.period_minutes

    prove state.nominations.row((day, name)) is not none
    if terms.period_minutes != state.terms.get(day)?.period_minutes {
      fail error.conflict("Traders have nominated, so the periods can't change.", code: "nominated")
    }

    if not terms.shares.has(name) {
      fail error.conflict(
        "A trader who has nominated needs a share, even if it's 0.",
        code: "nominated",
      )
    }
  }
}

pub fn nominate(
  edit state: State,
  trader: Viewer,
  day: Day,
  take nomination: Nomination,
  now: Moment,
) {
  claim succeeds
    == (state.terms.row(day) is some(offered)
      and offered.shares.has(trader.name())
      and not offered.suspended.has(trader.name())
      and not state.is_final(day)
      and now < calendar.start_of(day)
      and (old nomination).flows.size == offered.period_count(day)
      and every flow in (old nomination).flows { offered.is_within_ceiling(trader.name(), flow) })
  claim if fails { identical(state, old state) }
  claim if succeeds {
    access.contents(state.nominations.row((day, trader.name()))) == some(old nomination)
  }

  claim state.nominations.differs_only_at(old state.nominations, (day, trader.name()))
  claim if is_sound(old state) { is_sound(state) }

  terms = terms_for(state, day)
  if not terms.shares.has(trader.name()) {
    fail error.forbidden("You aren't listed in that day's shares.", code: "not_listed")
  }

  if terms.suspended.has(trader.name()) {
    fail error.forbidden("You're suspended for that day.", code: "suspended")
  }

  check_not_cleared(state, day)
  if now >= calendar.start_of(day) { fail error.conflict("That day has started.", code: "closed") }

  period_count = terms.period_count(day)
  error.check(
    nomination.flows.size == period_count,
    "That day needs {period_count} flows, one for each period.",
    code: "wrong_period_count",
  )

  if terms.ceilings.get(trader.name()) is some(ceiling) {
    error.check(
      nomination.flows.all(flow => ceiling.holds(flow)),
      "Your ceiling for that day is {ceiling.forward} MW forward and {ceiling.reverse} in reverse.",
      code: "over_ceiling",
    )
  }

  state.nominations.put((day, trader.name()), Private(trader.name(), nomination))
  proof if is_sound(old state) { soundness.cleared_days_stay_sound(old state, state) }
}
