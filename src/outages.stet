// Recording an outage revises a cleared day's flows, and leaves the published ones as they are.
import error
import server/http { Staff }
import server/private_rows { Private }
import ./calendar { Day }
import ./day as daily
import ./look_ahead
import ./market
import ./state { LinkRevision, RevisedPeriod, Revision, State }
import ./terms { Reductions, outage_capacity }
import ./wishes { gather_published }

// Replaces a cleared day's outages.
pub fn record(edit state: State, operator: Staff<Text>, day: Day, outages: Reductions) {
  if not state.link.has(day) { fail error.not_found("That day hasn't been cleared.") }
  if state.last_cleared() != day {
    fail error.conflict("Only the last cleared day can be revised.", code: "too_late")
  }

  market.check_periods(outages, market.terms_for(state, day).period_count(day))
  revise(edit state, operator, day, outages)
  if not look_ahead.can_follow_on(state) {
    fail error.conflict(
      "The link couldn't ramp from its revised flow in time for a later day's capacity.",
      code: "unreachable",
    )
  }
}

// Works out a cleared day's revised flows afresh, from those of the day before.
fn revise(edit state: State, operator: Staff<Text>, day: Day, outages: Reductions) {
  terms = state.terms.get(day) else panic("a cleared day has terms")
  (names, wishes) = gather_published(state, operator, day, terms)
  capacities = List.filled_by(terms.period_count(day), t => outage_capacity(outages, t + 1))
  periods = daily.settle_in_turn(wishes, capacities, terms.ramp)

  state.link_revisions.put(day, LinkRevision {
    outages,
    periods: periods.map(p => RevisedPeriod { flow: p.outcome.link, breached: p.outcome.breached }),
  })

  for i, name in names {
    revision = Revision { opening: wishes[i].opening, flows: periods.map(p => p.outcome.flows[i]) }
    state.revisions.put((day, name), Private(name, revision))
  }
}
