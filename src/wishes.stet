// Finds what the scheduling needs to know of each trader.
import server/http { Staff }
import ./access
import ./calendar { Day }
import ./day { Wish }
import ./period { Flow }
import ./state { State }
import ./terms { Terms }

// The flow that a trader ended the last cleared day with.
pub spec fn running_flow(state: State, name: Text) -> Int {
  if name.size > Size.max_items() { return 0 }  // Only a proof's text can be that long.
  last = state.last_published() else return 0
  schedule = access.contents(state.schedules.row((last, name))) else return 0
  schedule.allowed[schedule.allowed.size - 1]
}

// Returns the running flows that aren't 0, by trader.
pub fn running_flows(state: State, operator: Staff<Text>) -> Map<Text, Flow> {
  claim every name: Text { (result.get(name) else 0) == running_flow(state, name) }
  claim every _, flow in result { flow != 0 }

  var flows = Map<Text, Flow>()
  last = state.last_cleared() else return flows
  keys = state.schedules.all().under(last).keys()
  for done, (_, name) in keys {
    invariant every other, flow in flows { flow != 0 and flow == running_flow(state, other) }
    invariant every key in keys[..done] { flows.has(key.1) or running_flow(state, key.1) == 0 }

    stored = state.schedules.get((last, name)) else panic("that key was just listed")
    closing = access.read_as_operator(operator, stored).closing()
    if closing != 0 { flows[name] = closing }
  }

  flows
}

// Says that the names are in alphabetical order, and that none comes twice.
pub spec fn is_alphabetical(names: [Text]) -> Bool {
  every i in 0..names.size {
    every earlier in 0..i { names[earlier] < names[i] }
  }
}

// Says that `wish` has this trader's own flow, share and nomination. One that's missing is 0, and
// so are a suspended trader's share and request.
pub spec fn is_wish_of(state: State, day: Day, terms: Terms, name: Text, wish: Wish) -> Bool {
  is_suspended = terms.suspended.has(name)
  wish.opening == running_flow(state, name)
    and wish.share == (if is_suspended { 0 } else { terms.shares.get(name) else 0 })
    and match access.contents(state.nominations.row((day, name))) {
      some(nomination) if not is_suspended => wish.requested == nomination.flows
      else => wish.requested.size == terms.period_count(day)
        and every flow in wish.requested { flow == 0 }
    }
}

// A trader who isn't listed today still has to be ramped down from yesterday's flow.
pub spec fn takes_part(state: State, terms: Terms, name: Text) -> Bool {
  terms.shares.has(name) or running_flow(state, name) != 0
}

// Says that `names` has just those who take part in the day, and `wishes` what each of them wants.
pub spec fn are_wishes(
  state: State,
  day: Day,
  terms: Terms,
  names: [Text],
  wishes: [Wish],
) -> Bool {
  is_alphabetical(names)
    and (every name: Text { names.has(name) == takes_part(state, terms, name) })
    and wishes.size == names.size
    and every i, name in names { is_wish_of(state, day, terms, name, wishes[i]) }
}

pub fn gather_wishes(
  state: State,
  operator: Staff<Text>,
  day: Day,
  terms: Terms,
) -> (List<Text>, List<Wish>) {
  claim are_wishes(state, day, terms, result.0, result.1)

  openings = running_flows(state, operator)
  names = Set.of(terms.shares.keys() + openings.keys()).keys().sorted()
  zeros = List<Flow>.filled(terms.period_count(day), 0)
  wishes = names.map(name => {
    opening = openings.get(name) else 0
    if terms.suspended.has(name) { return Wish { opening, requested: zeros, share: 0 } }
    Wish {
      opening,
      requested: match state.nominations.get((day, name)) {
        some(stored) => access.read_as_operator(operator, stored).flows
        none => zeros
      },
      share: terms.shares.get(name) else 0,
    }
  })

  (names, wishes)
}
