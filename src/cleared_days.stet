// What's true of every cleared day's stored flows, as part of soundness.stet. None of this runs.
import ./access
import ./calendar { Day, previous_day }
import ./period { Ramp, is_up_to_spec }
import ./state { State }
import ./terms { Reduction, is_within_reductions }
import ./totals { is_total, same_flows }
import ./wishes { trader_closing }

// Says that the link comes from beyond an outage's capacity to exactly that capacity.
pub spec fn drops_to_outage(previous: Int, flow: Int, outages: [Reduction], number: Int) -> Bool {
  any outage in outages {
    outage.first_period <= number <= outage.last_period
      and ((outage.forward is some(limit) and flow == limit and previous > flow)
        or (outage.reverse is some(limit) and -flow == limit and previous < flow))
  }
}

// Says all that's promised of the link's revised flows on a day, after a flow of `opening`.
pub spec fn is_safely_revised(
  revised: [Int],
  opening: Int,
  published: [Int],
  outages: [Reduction],
  ramp: Ramp,
) -> Bool {
  revised.size == published.size and every t, flow in revised {
    previous = if t == 0 { opening } else { revised[t - 1] }
    is_up_to_spec(flow, published[t])
      and is_within_reductions(flow, outages, t + 1)
      and (-ramp.down <= flow - previous <= ramp.up
        or drops_to_outage(previous, flow, outages, t + 1))
  }
}

// These four are 0 for a trader who has no part in the day.
pub spec fn opening_of(state: State, day: Day, name: Text) -> Int {
  if name.size > Size.max_items() { return 0 }  // Only a proof's text can be that long.
  access.contents(state.schedules.row((day, name)))?.opening else 0
}

pub spec fn allowed_of(state: State, day: Day, name: Text, t: Int) -> Int {
  if name.size > Size.max_items() { return 0 }
  schedule = access.contents(state.schedules.row((day, name))) else return 0
  if 0 <= t < schedule.allowed.size { schedule.allowed[t] } else { 0 }
}

pub spec fn revised_opening_of(state: State, day: Day, name: Text) -> Int {
  if name.size > Size.max_items() { return 0 }
  revision =
    access.contents(state.revisions.row((day, name))) else return opening_of(state, day, name)
  revision.opening
}

pub spec fn revised_of(state: State, day: Day, name: Text, t: Int) -> Int {
  if name.size > Size.max_items() { return 0 }
  revision =
    access.contents(state.revisions.row((day, name))) else return allowed_of(state, day, name, t)
  if 0 <= t < revision.flows.size { revision.flows[t] } else { 0 }
}

pub spec fn is_cleared_from(state: State, day: Day, opening: Int) -> Bool {
  is_total(opening, name => opening_of(state, day, name))
}

// Says that a day's published flows add up, and keep to its terms from a link flow of `opening`.
pub spec fn is_published_from(state: State, day: Day, opening: Int) -> Bool {
  flows = state.published_flows(day)
  state.terms.row(day) is some(terms)
    and terms.allow(day, opening, flows)
    and is_cleared_from(state, day, opening)
    and every t, flow in flows { is_total(flow, name => allowed_of(state, day, name, t)) }
}

pub spec fn closings_add_up(state: State, day: Day?) -> Bool {
  is_total(state.link_closing_spec(day), name => trader_closing(state, day, name))
}

// Says that a day's revised flows are safe, add up, and go on from those of the day before.
pub spec fn revised_flows_hold(state: State, day: Day) -> Bool {
  (flows, eve) = (state.revised_flows(day), previous_day(day))
  state.terms.row(day) is some(terms)
    and is_safely_revised(
      flows,
      state.link_closing_spec(eve),
      state.published_flows(day),
      state.outages_on(day),
      terms.ramp,
    )
    and (every t, flow in flows { is_total(flow, name => revised_of(state, day, name, t)) })
    and closings_add_up(state, day)
    and every name: Text {
      revised_opening_of(state, day, name) == trader_closing(state, eve, name)
    }
}

// Says that the day before ends between 0 and the flow that this day was cleared from.
pub spec fn can_be_revised(state: State, day: Day) -> Bool {
  any opening: Int {
    is_published_from(state, day, opening)
      and is_up_to_spec(state.link_closing_spec(previous_day(day)), opening)
  }
}

pub spec fn is_sound_day(state: State, day: Day) -> Bool {
  can_be_revised(state, day) and revised_flows_hold(state, day)
}

pub spec fn same_published(a: State, b: State, day: Day) -> Bool {
  identical(a.terms.row(day), b.terms.row(day))
    and identical(a.link.row(day), b.link.row(day))
    and every name: Text {
      identical(a.schedules.row((day, name)), b.schedules.row((day, name)))
    }
}

pub spec fn same_revised(a: State, b: State, day: Day) -> Bool {
  identical(a.link_revisions.row(day), b.link_revisions.row(day)) and every name: Text {
    identical(a.revisions.row((day, name)), b.revisions.row((day, name)))
  }
}

pub spec fn same_closings(a: State, b: State, day: Day?) -> Bool {
  a.link_closing_spec(day) == b.link_closing_spec(day)
    and every name: Text { trader_closing(a, day, name) == trader_closing(b, day, name) }
}

proof fn stays_published_from(a: State, b: State, day: Day, opening: Int) {
  require is_published_from(a, day, opening), same_published(a, b, day)
  claim is_published_from(b, day, opening)

  same_flows(opening, name => opening_of(a, day, name), name => opening_of(b, day, name))
  prove every t, flow in b.published_flows(day) {
    is_total(flow, name => allowed_of(b, day, name, t))
  } by {
    same_flows(flow, name => allowed_of(a, day, name, t), name => allowed_of(b, day, name, t))
  }
}

pub proof fn stays_published(a: State, b: State, day: Day) {
  require same_published(a, b, day)
  claim every opening: Int {
    if is_published_from(a, day, opening) { is_published_from(b, day, opening) }
  } by {
    stays_published_from(a, b, day, opening)
  }
}

// A day stays sound as long as its own rows, and the flows that lead into it, are left alone.
pub proof fn day_stays_sound(a: State, b: State, day: Day) {
  require is_sound_day(a, day), same_published(a, b, day), same_revised(a, b, day)
  require same_closings(a, b, previous_day(day))
  claim is_sound_day(b, day)

  stays_published(a, b, day)
  same_flows(
    a.link_closing_spec(day),
    name => trader_closing(a, day, name),
    name => trader_closing(b, day, name),
  )
  prove every t, flow in b.revised_flows(day) {
    is_total(flow, name => revised_of(b, day, name, t))
  } by {
    same_flows(flow, name => revised_of(a, day, name, t), name => revised_of(b, day, name, t))
  }
}

// A day that has just been cleared from the revised flows is sound, with nothing to revise.
pub proof fn unrevised_day_is_sound(state: State, day: Day) {
  spec (flows, eve) = (state.published_flows(day), previous_day(day))

  require is_published_from(state, day, state.link_closing_spec(eve)),
    state.link_revisions.row(day) is none
  require every name: Text {
    state.revisions.row((day, name)) is none
      and opening_of(state, day, name) == trader_closing(state, eve, name)
      and if access.contents(state.schedules.row((day, name))) is some(schedule) {
        schedule.allowed.size == flows.size
      }
  }

  claim is_sound_day(state, day)

  spec last = flows.size - 1
  same_flows(
    flows[last],
    name => allowed_of(state, day, name, last),
    name => trader_closing(state, day, name),
  )
  prove every t, flow in flows { is_total(flow, name => revised_of(state, day, name, t)) } by {
    same_flows(
      flow,
      name => allowed_of(state, day, name, t),
      name => revised_of(state, day, name, t),
    )
  }
}
