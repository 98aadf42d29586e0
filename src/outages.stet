// Recording an outage revises a cleared day's flows, and leaves the published ones as they are.
part proofs/outages

import error
import server/http { Staff }
import server/private_rows { Private }
import ./access
import ./calendar { Day, next_day, previous_day }
import ./ceilings { ceilings_are_kept, keeps_to_ceiling }
import ./cleared_days {
  allowed_of, can_be_revised, closings_add_up, drops_to_outage, is_cleared_from, is_published_from,
  is_safely_revised, is_sound_day, opening_of, revised_flows_hold, revised_of, same_closings,
  same_published, same_revised, stays_published,
}
import ./day as daily { Period, Wish, is_settled_in_turn, link_before }
import ./look_ahead
import ./market
import ./period { Capacity, Ramp, is_drop, is_up_to, is_up_to_spec, is_within_limits }
import ./soundness { is_sound }
import ./state { LinkRevision, RevisedPeriod, Revision, State }
import ./terms { Reductions, is_reduced, is_within_reductions, outage_capacity }
import ./totals { is_total, total_of }
import ./wishes { are_published_wishes, gather_published, schedules_of, trader_closing }

// Replaces a cleared day's outages.
pub fn record(edit state: State, operator: Staff<Text>, day: Day, outages: Reductions) {
  spec is_acceptable = are_acceptable(old state, day, outages)
  claim succeeds
    == (is_acceptable and leads_into_next_day(state, day) and look_ahead.has_way_forward(state))
  claim if is_acceptable { state.outages_on(day) == outages and is_revised(state, day) }
  claim if succeeds and next_day(day) is some(next) and state.link.row(next) is not none {
    is_revised(state, next)
  }

  claim every other: Day {
    other == day or state.outages_on(other) == (old state).outages_on(other)
  }

  // So no outage alters a published opening, request, flow or cut.
  claim changes_only_revisions(old state, state)

  // This has the limits and ceilings on every day's revised flows, and that accepted terms can be
  // reached.
  claim if succeeds and is_sound(old state) { is_sound(state) }

  if not state.link.has(day) { fail error.not_found("That day hasn't been cleared.") }
  if not state.is_revisable(day) {
    fail error.conflict(
      "Only the last cleared day, and the day before it, can be revised.",
      code: "too_late",
    )
  }

  market.check_reductions(outages, market.terms_for(state, day).period_count(day))
  revise(edit state, operator, day, outages)
  proof calendar.neighbors_are_in_order(day)
  if next_day(day) is some(next) and state.link.has(next) {
    if not is_up_to(state.link_closing(day), cleared_from(state, operator, next)) {
      fail error.conflict(
        "The link has to end that day between 0 and the flow that the next was cleared from.",
        code: "unreachable",
      )
    }

    spec halfway = state
    revise(edit state, operator, next, state.outages_on(next))
    proof stays_revised(halfway, state, day)
  }

  if not look_ahead.can_follow_on(state) {
    fail error.conflict(
      "The link couldn't ramp from its revised flow in time for a later day's capacity.",
      code: "unreachable",
    )
  }

  proof if is_sound(old state) { stays_sound(old state, state, day) }
}

// Says that nothing is wrong with these outages, unless they put a later day out of reach.
spec fn are_acceptable(state: State, day: Day, outages: Reductions) -> Bool {
  state.link.row(day) is not none
    and (state.last_cleared_spec() == day or state.last_cleared_spec() == next_day(day))
    and state.terms.row(day) is some(terms)
    and every outage in outages { outage.is_acceptable(terms.period_count(day)) }
}

// Says that if the next day is cleared, the link ends this one between 0 and the flow that the next
// was cleared from.
spec fn leads_into_next_day(state: State, day: Day) -> Bool {
  if next_day(day) is some(next) and state.link.row(next) is not none {
    every opening: Int {
      if is_cleared_from(state, next, opening) {
        is_up_to_spec(state.link_closing_spec(day), opening)
      }
    }
  }
}

spec fn changes_only_revisions(before: State, after: State) -> Bool {
  identical(after, State {
    ..before,
    link_revisions: after.link_revisions,
    revisions: after.revisions,
  })
}

// The link's revised flow at the midnight before this day, as it stood when the day was cleared.
fn cleared_from(state: State, operator: Staff<Text>, day: Day) -> Int {
  claim is_cleared_from(state, day, result)
  claim every opening: Int {
    if is_cleared_from(state, day, opening) { opening == result }
  }

  names = state.traders_on(day)
  total = names.sum(name => Int(schedules_of(state, operator, day, name)?.0.opening else 0))
  prove every opening: Int { is_cleared_from(state, day, opening) == (opening == total) } by {
    total_of(names, name => opening_of(state, day, name), opening)
  }

  total
}

// `wishes`, and each period's flows, are in the order of `names`.
data Revising {
  outages: Reductions,
  names: List<Text>,
  wishes: List<Wish>,
  capacities: List<Capacity>,
  periods: List<Period>,
}

// Says that a day's stored revised flows are settled by the rules of clearing, from its published
// flows, its outages and the revised flows of the day before.
spec fn is_revised(state: State, day: Day) -> Bool {
  any revising: Revising {
    revising.follows_from(state, day) and revising.is_saved(state, day)
  }
}

spec fn Revising.follows_from(self, state: State, day: Day) -> Bool {
  state.terms.row(day) is some(terms)
    and are_published_wishes(state, day, terms, @names, @wishes)
    and @capacities.size == terms.period_count(day)
    and @has_outages_capacities()
    and is_settled_in_turn(@periods, @wishes, @capacities, terms.ramp)
}

spec fn Revising.has_outages_capacities(self) -> Bool {
  every t, capacity in @capacities { is_reduced(capacity, daily.any_flow, @outages, t + 1) }
}

spec fn Revising.is_link_revision(self, saved: LinkRevision) -> Bool {
  saved.outages == @outages and saved.periods.size == @periods.size and every t, p in @periods {
    saved.periods[t].flow == p.outcome.link and saved.periods[t].breached == p.outcome.breached
  }
}

spec fn Revising.is_revision_of(self, i: Int, saved: Revision) -> Bool {
  saved.opening == @wishes[i].opening
    and saved.flows.size == @periods.size
    and every t, p in @periods { saved.flows[t] == p.outcome.flows[i] }
}

spec fn Revising.is_saved(self, state: State, day: Day) -> Bool {
  state.link_revisions.row(day) is some(link)
    and @is_link_revision(link)
    and (every name: Text { @names.has(name) or state.revisions.row((day, name)) is none })
    and every i, name in @names {
      access.contents(state.revisions.row((day, name))) is some(revision)
        and @is_revision_of(i, revision)
    }
}

// Says that only this day's revised flows have changed, and that each trader owns theirs.
spec fn revises_only(before: State, after: State, day: Day) -> Bool {
  changes_only_revisions(before, after)
    and after.link_revisions.differs_only_at(before.link_revisions, day)
    and every key: (Day, Text) {
      if key.0 == day {
        after.revisions.row(key) is none or after.revisions.row(key)?.owner == key.1
      } else {
        identical(after.revisions.row(key), before.revisions.row(key))
      }
    }
}

// Works out a cleared day's revised flows afresh, from those of the day before.
fn revise(edit state: State, operator: Staff<Text>, day: Day, outages: Reductions) {
  claim is_revised(state, day) and state.link_revisions.row(day)?.outages == outages
  claim revises_only(old state, state, day)

  revising = work_out(state, operator, day, outages)
  save(edit state, day, revising)
}

fn work_out(state: State, operator: Staff<Text>, day: Day, outages: Reductions) -> Revising {
  claim result.follows_from(state, day) and result.outages == outages

  terms = state.terms.get(day) else panic("a cleared day has terms")
  (names, wishes) = gather_published(state, operator, day, terms)
  capacities = List.filled_by(terms.period_count(day), t => outage_capacity(outages, t + 1))
  periods = daily.settle_in_turn(wishes, capacities, terms.ramp)
  Revising { outages, names, wishes, capacities, periods }
}

fn save(edit state: State, day: Day, revising: Revising) {
  proved require revising.wishes.size == revising.names.size
  proved require every p in revising.periods { p.outcome.flows.size == revising.names.size }
  claim revising.is_saved(state, day) and revises_only(old state, state, day)

  Revising { outages, names, wishes, periods, .. } = revising
  state.link_revisions.put(day, LinkRevision {
    outages,
    periods: periods.map(p => RevisedPeriod { flow: p.outcome.link, breached: p.outcome.breached }),
  })

  _ = state.revisions.remove_range(:under(day))  // A trader who had joined the day may leave it.
  spec emptied = state
  prove every name: Text { state.revisions.row((day, name)) is none }
  prove revises_only(old state, state, day)
  for i, name in names {
    invariant identical(state, State { ..emptied, revisions: state.revisions })
    invariant every key: (Day, Text) {
      key.0 == day and names[..i].has(key.1)
        or identical(state.revisions.row(key), emptied.revisions.row(key))
    }

    invariant every done in 0..i {
      access.contents(state.revisions.row((day, names[done]))) is some(saved)
        and state.revisions.row((day, names[done]))?.owner == names[done]
        and revising.is_revision_of(done, saved)
    }

    revision = Revision { opening: wishes[i].opening, flows: periods.map(p => p.outcome.flows[i]) }
    state.revisions.insert((day, name), Private(name, revision))
  }
}
