// Looks ahead across midnight, so that no day ends with a flow that leaves a later one no schedule.
import server/store
import ./calendar { Day }
import ./day as daily { Limits }
import ./period { Capacity, Flow }
import ./state { State }
import ./terms { Terms, safe_is_allowed }

// Says that if the link ends `day` with this flow, it can keep to the following days' terms, as far
// ahead as they're set without a gap.
pub spec fn can_go_on(all_terms: store.Table<Day, Terms>, day: Day, flow: Int) -> Bool {
  decreases 3_000_000 - day.day_number()

  next = Day.of(calendar.day_after(day)) else return true
  terms = all_terms.row(next) else return true
  any flows: List<Int> {
    terms.allow(next, flow, flows) and can_go_on(all_terms, next, flows[flows.size - 1])
  }
}

// Says that the days that are still open can be scheduled from the last revised flow.
pub spec fn has_way_forward(state: State) -> Bool {
  if state.last_cleared_spec() is some(last) {
    can_go_on(state.terms, last, state.link_closing_spec(last))
  }
}

pub fn can_follow_on(state: State) -> Bool {
  claim result == has_way_forward(state)

  last = state.last_cleared() else return true
  closing_range(state, last).holds(state.link_closing(last))
}

pub fn limits_for(state: State, day: Day) -> Limits {
  claim state.terms.row(day) is some(terms) and terms.matches(day, result)
  claim is_closing_range(state.terms, day, result.closing_range)

  terms_on(state, day).limits(day, closing_range(state, day))
}

// Says that `range` has every flow that the link can go on from, and no other.
pub spec fn is_closing_range(
  all_terms: store.Table<Day, Terms>,
  day: Day,
  range: Capacity,
) -> Bool {
  every flow: Flow { range.holds_spec(flow) == can_go_on(all_terms, day, flow) }
}

pub proof fn one_closing_range(
  all_terms: store.Table<Day, Terms>,
  day: Day,
  a: Capacity,
  b: Capacity,
) {
  require is_closing_range(all_terms, day, a), is_closing_range(all_terms, day, b)
  claim a == b

  prove can_go_on(all_terms, day, -a.reverse) and can_go_on(all_terms, day, -b.reverse)
}

// Returns the flows that `day` may end with.
fn closing_range(state: State, day: Day) -> Capacity {
  claim is_closing_range(state.terms, day, result)

  var days: List<Day> = [day]
  while next_with_terms(state, days[days.size - 1]) is some(next) {
    invariant every i in 1..days.size { next_with_terms(state, days[i - 1]) == some(days[i]) }

    days.push(next)
  }

  var range = daily.any_flow
  for i in reverse 1..days.size {
    invariant is_closing_range(state.terms, days[i - 1], range)

    limits = terms_on(state, days[i]).limits(days[i], range)
    proof one_day_back(state.terms, days[i - 1], days[i], terms_on(state, days[i]), limits)
    range = limits.opening_range()
  }

  range
}

// A day may end with just the flows that the next can start from.
pub proof fn one_day_back(
  all_terms: store.Table<Day, Terms>,
  day: Day,
  next: Day,
  terms: Terms,
  limits: Limits,
) {
  require next == calendar.day_after(day), identical(all_terms.row(next), some(terms))
  require terms.matches(next, limits), is_closing_range(all_terms, next, limits.closing_range)
  claim is_closing_range(all_terms, day, limits.opening_range())

  prove every flow: Flow {
    if limits.opening_range().holds_spec(flow) { can_go_on(all_terms, day, flow) }
  } by {
    spec flows = daily.toward_zero(flow, limits.ramp, limits.capacities.size)
    daily.the_rest_is_possible(limits, flow)
    safe_is_allowed(terms, next, limits, flow, flows)
  }

  prove every flow: Flow {
    every flows: List<Int> {
      if terms.allow(next, flow, flows) and can_go_on(all_terms, next, flows[flows.size - 1]) {
        limits.opening_range().holds_spec(flow)
      }
    }
  } by {
    daily.only_the_impossible_is_ruled_out(limits, flow, flows)
  }
}

fn terms_on(state: State, day: Day) -> Terms {
  state.terms.get(day) else panic("that day has terms")
}

fn next_with_terms(state: State, day: Day) -> Day? {
  next = try Day.of(calendar.day_after(day))
  if state.terms.has(next) { next } else { none }
}
