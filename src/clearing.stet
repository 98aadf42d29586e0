// Clearing turns a day's nominations into published schedules, which are final.
import error
import server/http { Staff }
import server/private_rows { Private }
import ./access
import ./calendar { Day }
import ./day as daily { Period, Wish }
import ./look_ahead
import ./market
import ./period { Flow }
import ./state { LinkPeriod, LinkSchedule, Schedule, State }

pub fn clear(edit state: State, operator: Staff<Text>, day: Day, now: Moment) {
  terms = market.terms_for(state, day)
  market.check_not_cleared(state, day)
  if now < calendar.start_of(calendar.day_before(day)) {
    fail error.conflict("A day can't be cleared until the day before.", code: "too_early")
  }

  // A trader who isn't listed today still has to be ramped down from yesterday's flow.
  openings = opening_flows(state, operator, day)
  names = Set.of(terms.shares.keys() + openings.keys()).keys().sorted()
  wishes = names.map(name => Wish {
    opening: openings.get(name) else 0,
    requested: match state.nominations.get((day, name)) {
      some(stored) => access.read_as_operator(operator, stored).flows
      none => List<Flow>.filled(terms.period_count(day), 0)
    },
    share: terms.shares.get(name) else 0,
  })

  periods = daily.schedule(wishes, look_ahead.limits_for(state, day))
    else panic("terms that can't be reached are refused when they're set")

  state.link.insert(day, LinkSchedule {
    cleared_at: now,
    periods: periods.map(p => link_period(p)),
  })

  for i, name in names {
    schedule = Schedule {
      opening: wishes[i].opening,
      requested: wishes[i].requested,
      allowed: periods.map(p => p.outcome.flows[i]),
    }

    state.schedules.insert((day, name), Private(name, schedule))
  }
}

fn link_period(settled: Period) -> LinkPeriod {
  LinkPeriod {
    requested: settled.positions.sum(position => Int(position.requested)),
    flow: settled.outcome.link,
    usable: settled.usable,
    breached: settled.outcome.breached,
  }
}

// Returns the flows that are running as `day` starts, by trader. Fails if they aren't known yet.
fn opening_flows(state: State, operator: Staff<Text>, day: Day) -> Map<Text, Flow> {
  last_cleared = state.last_cleared()
  earlier = state.terms.all().before(day).reversed().limit(1).keys().first()
  if earlier != last_cleared {
    fail error.conflict("An earlier day has to be cleared first.", code: "out_of_order")
  }

  var flows = Map<Text, Flow>()
  previous = last_cleared else return flows
  for row in state.schedules.all().under(previous) {
    closing = access.read_as_operator(operator, row.value()).closing()
    if closing != 0 { flows[row.key().1] = closing }
  }

  // Nothing flows on a day with no schedule, so one can only be skipped if nobody has a flow.
  if previous != calendar.day_before(day) and not flows.is_empty() {
    fail error.conflict("Flows are running, so no day can be skipped.", code: "out_of_order")
  }

  flows
}
