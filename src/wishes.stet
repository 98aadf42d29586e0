// Finds what the scheduling needs to know of each trader.
import server/http { Staff }
import ./access
import ./calendar { Day }
import ./day { Wish }
import ./period { Flow }
import ./state { Revision, Schedule, State, both_schedules, names_on }
import ./terms { Terms }
import ./totals { is_alphabetical }

// The revised flow that a trader ends a day with.
pub spec fn trader_closing(state: State, on: Day?, name: Text) -> Int {
  if name.size > Size.max_items() { return 0 }  // Only a proof's text can be that long.
  day = on else return 0
  if access.contents(state.revisions.row((day, name))) is some(revision) {
    return revision.flows[revision.flows.size - 1]
  }

  schedule = access.contents(state.schedules.row((day, name))) else return 0
  schedule.allowed[schedule.allowed.size - 1]
}

// The flow that a trader takes into the next day to be cleared.
pub spec fn last_trader_closing(state: State, name: Text) -> Int {
  trader_closing(state, state.last_cleared_spec(), name)
}

// Returns a trader's published and revised flows, if they have a part in the day.
pub fn schedules_of(
  state: State,
  operator: Staff<Text>,
  day: Day,
  name: Str,
) -> (Schedule, Revision)? {
  both_schedules(
    state.schedules.get((day, name)).map(stored => access.read_as_operator(operator, stored)),
    state.revisions.get((day, name)).map(stored => access.read_as_operator(operator, stored)),
  )
}

// Returns a day's closing flows that aren't 0, by trader.
pub fn trader_closings(state: State, operator: Staff<Text>, on: Day?) -> Map<Text, Flow> {
  claim every name: Text { (result.get(name) else 0) == trader_closing(state, on, name) }
  claim every _, flow in result { flow != 0 }

  var flows = Map<Text, Flow>()
  day = on else return flows
  names = state.traders_on(day)
  for done, name in names {
    invariant every other, flow in flows { flow != 0 and flow == trader_closing(state, on, other) }
    invariant every other in names[..done] {
      flows.has(other) or trader_closing(state, on, other) == 0
    }

    (_, revised) = schedules_of(state, operator, day, name) else panic("that name was just listed")
    if revised.closing() != 0 { flows[name] = revised.closing() }
  }

  flows
}

// A trader has the same share and return target in clearing and in revising.
fn wish_under(terms: Terms, name: Text, opening: Flow, take requested: List<Flow>) -> Wish {
  Wish {
    opening,
    requested,
    share: terms.share_for(name),
    return_target: terms.return_target_for(name),
  }
}

// Says that `wish` has this trader's own flow, share and nomination, up to their ceiling. One
// that's missing is 0, and so are a suspended trader's share and request.
pub spec fn is_wish_of(state: State, day: Day, terms: Terms, name: Text, wish: Wish) -> Bool {
  is_suspended = terms.suspended.has(name)
  wish.opening == last_trader_closing(state, name)
    and wish.share == terms.share_for_spec(name)
    and wish.return_target == terms.return_target_for(name)
    and match access.contents(state.nominations.row((day, name))) {
      some(nomination) if not is_suspended => wish.requested.size == nomination.flows.size
        and every t, flow in nomination.flows { wish.requested[t] == terms.request_for(name, flow) }
      else => wish.requested.size == terms.period_count(day)
        and every flow in wish.requested { flow == 0 }
    }
}

// A trader who isn't listed today still has to be ramped down from yesterday's flow.
pub spec fn takes_part(state: State, terms: Terms, name: Text) -> Bool {
  terms.shares.has(name) or last_trader_closing(state, name) != 0
}

// Says that `names` has just those who take part in the day, and `wishes` what each of them wants.
pub spec fn are_wishes(
  state: State,
  day: Day,
  terms: Terms,
  names: [Text],
  wishes: [Wish],
) -> Bool {
  is_alphabetical(names)
    and (every name: Text { names.has(name) == takes_part(state, terms, name) })
    and wishes.size == names.size
    and every i, name in names { is_wish_of(state, day, terms, name, wishes[i]) }
}

pub fn gather_wishes(
  state: State,
  operator: Staff<Text>,
  day: Day,
  terms: Terms,
) -> (List<Text>, List<Wish>) {
  claim are_wishes(state, day, terms, result.0, result.1)

  openings = trader_closings(state, operator, state.last_cleared())
  names = Set.of(terms.shares.keys() + openings.keys()).keys().sorted()
  zeros = List<Flow>.filled(terms.period_count(day), 0)
  wishes = names.map(name => {
    requested = match state.nominations.get((day, name)) {
      some(stored) if not terms.suspended.has(name) =>
        terms.requests_for(name, access.read_as_operator(operator, stored).flows)
      else => zeros
    }

    wish_under(terms, name, openings.get(name) else 0, requested)
  })

  (names, wishes)
}

// Says that `wish` asks for this trader's published flows, or for 0 if they have none, from their
// revised flow at midnight and with the share and return target that they were cleared with.
pub spec fn is_published_wish(
  state: State,
  day: Day,
  terms: Terms,
  name: Text,
  wish: Wish,
) -> Bool {
  wish.opening == trader_closing(state, calendar.previous_day(day), name)
    and wish.share == terms.share_for_spec(name)
    and wish.return_target == terms.return_target_for(name)
    and match access.contents(state.schedules.row((day, name))) {
      some(schedule) => wish.requested == schedule.allowed
      none => every flow in wish.requested { flow == 0 }
    }
}

// Says that `names` has just those who have a published schedule or are left with a flow into the
// day, and `wishes` what each of them asks for when it's revised.
pub spec fn are_published_wishes(
  state: State,
  day: Day,
  terms: Terms,
  names: [Text],
  wishes: [Wish],
) -> Bool {
  is_alphabetical(names)
    and (every name: Text {
      names.has(name)
        == (state.schedules.row((day, name)) is not none
          or trader_closing(state, calendar.previous_day(day), name) != 0)
    })
    and wishes.size == names.size
    and every i, name in names { is_published_wish(state, day, terms, name, wishes[i]) }
}

pub fn gather_published(
  state: State,
  operator: Staff<Text>,
  day: Day,
  terms: Terms,
) -> (List<Text>, List<Wish>) {
  claim are_published_wishes(state, day, terms, result.0, result.1)

  openings = trader_closings(state, operator, calendar.previous_day(day))
  names = Set.of(names_on(state.schedules, day) + openings.keys()).keys().sorted()
  wishes = names.map(name => {
    requested = match state.schedules.get((day, name)) {
      some(stored) => access.read_as_operator(operator, stored).allowed
      none => List<Flow>.filled(terms.period_count(day), 0)
    }

    wish_under(terms, name, openings.get(name) else 0, requested)
  })

  (names, wishes)
}
