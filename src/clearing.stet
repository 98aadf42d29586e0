// Clearing turns a day's nominations into published schedules, which are final.
import error
import server/http { Staff }
import server/private_rows { Private }
import ./access
import ./calendar { Day }
import ./day as daily { Period, Wish }
import ./look_ahead
import ./market
import ./state { LinkPeriod, LinkSchedule, Schedule, State }
import ./wishes { gather_wishes, running_flow, running_flows }

// Says that it's this day's turn. Nothing flows on a day with no schedule, so one can only be
// skipped if it has no terms and nobody has a flow.
spec fn may_clear(state: State, day: Day, now: Moment) -> Bool {
  not state.is_final(day)
    and now >= calendar.start_of(calendar.day_before(day))
    and (every earlier: Day {
      if earlier < day and state.terms.row(earlier) is not none { state.is_final(earlier) }
    })
    and (state.last_cleared() is some(last) and last == calendar.day_before(day)
      or every name: Text { running_flow(state, name) == 0 })
}

fn check_turn(state: State, operator: Staff<Text>, day: Day, now: Moment) {
  claim succeeds == may_clear(state, day, now)

  market.check_not_cleared(state, day)
  if now < calendar.start_of(calendar.day_before(day)) {
    fail error.conflict("A day can't be cleared until the day before.", code: "too_early")
  }

  // This reads a key for every day, since a proof can't follow a walk over a range of dates.
  if state.terms.all().keys().any(earlier => earlier < day and not state.is_final(earlier)) {
    fail error.conflict("An earlier day has to be cleared first.", code: "out_of_order")
  }

  last = state.last_cleared() else return
  if last != calendar.day_before(day) and not running_flows(state, operator).is_empty() {
    fail error.conflict("Flows are running, so no day can be skipped.", code: "out_of_order")
  }
}

pub fn clear(edit state: State, operator: Staff<Text>, day: Day, now: Moment) {
  claim succeeds == ((old state).terms.row(day) is not none and may_clear(old state, day, now))

  terms = market.terms_for(state, day)
  check_turn(state, operator, day, now)
  (names, wishes) = gather_wishes(state, operator, day, terms)
  periods = daily.schedule(wishes, look_ahead.limits_for(state, day))
    else panic("terms that can't be reached are refused when they're set")

  state.link.insert(day, LinkSchedule {
    cleared_at: now,
    periods: periods.map(p => link_period(p)),
  })

  for i, name in names {
    schedule = Schedule {
      opening: wishes[i].opening,
      requested: wishes[i].requested,
      allowed: periods.map(p => p.outcome.flows[i]),
    }

    state.schedules.insert((day, name), Private(name, schedule))
  }
}

fn link_period(settled: Period) -> LinkPeriod {
  LinkPeriod {
    requested: settled.positions.sum(position => Int(position.requested)),
    flow: settled.outcome.link,
    usable: settled.usable,
    breached: settled.outcome.breached,
  }
}
