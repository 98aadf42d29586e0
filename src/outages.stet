// Recording an outage revises a cleared day's flows, and leaves the published ones as they are.
import error
import server/http { Staff }
import server/private_rows { Private }
import ./access
import ./calendar { Day }
import ./day as daily
import ./look_ahead
import ./market
import ./period { is_up_to }
import ./state { LinkRevision, RevisedPeriod, Revision, State }
import ./terms { Reductions, outage_capacity }
import ./wishes { gather_published }

// Replaces a cleared day's outages.
pub fn record(edit state: State, operator: Staff<Text>, day: Day, outages: Reductions) {
  if not state.link.has(day) { fail error.not_found("That day hasn't been cleared.") }
  if not state.is_revisable(day) {
    fail error.conflict(
      "Only the last cleared day, and the day before it, can be revised.",
      code: "too_late",
    )
  }

  market.check_periods(outages, market.terms_for(state, day).period_count(day))
  revise(edit state, operator, day, outages)
  if calendar.next_day(day) is some(next) and state.link.has(next) {
    if not is_up_to(state.link_closing(day), cleared_from(state, operator, next)) {
      fail error.conflict(
        "The link has to end that day between 0 and the flow that the next was cleared from.",
        code: "unreachable",
      )
    }

    revise(edit state, operator, next, state.outages_on(next))
  }

  if not look_ahead.can_follow_on(state) {
    fail error.conflict(
      "The link couldn't ramp from its revised flow in time for a later day's capacity.",
      code: "unreachable",
    )
  }
}

// The link's revised flow at the midnight before this day, as it stood when the day was cleared.
fn cleared_from(state: State, operator: Staff<Text>, day: Day) -> Int {
  schedules = state.schedules.all().under(day).values()
  schedules.sum(stored => Int(access.read_as_operator(operator, stored).opening))
}

// Works out a cleared day's revised flows afresh, from those of the day before.
fn revise(edit state: State, operator: Staff<Text>, day: Day, outages: Reductions) {
  terms = state.terms.get(day) else panic("a cleared day has terms")
  (names, wishes) = gather_published(state, operator, day, terms)
  capacities = List.filled_by(terms.period_count(day), t => outage_capacity(outages, t + 1))
  periods = daily.settle_in_turn(wishes, capacities, terms.ramp)

  state.link_revisions.put(day, LinkRevision {
    outages,
    periods: periods.map(p => RevisedPeriod { flow: p.outcome.link, breached: p.outcome.breached }),
  })

  _ = state.revisions.remove_range(:under(day))  // A trader who had joined the day may leave it.
  for i, name in names {
    revision = Revision { opening: wishes[i].opening, flows: periods.map(p => p.outcome.flows[i]) }
    state.revisions.put((day, name), Private(name, revision))
  }
}
