// The lemmas behind the claims in clearing.stet.
part of clearing

// The day is scheduled from the flow that was published for the link.
proof fn openings_add_up(state: State, day: Day, terms: Terms, names: List<Text>, wishes: [Wish]) {
  require is_sound(state), are_wishes(state, day, terms, names, wishes), names.size <= 1 << 48
  claim wishes.sum(wish => wish.opening) == state.last_link_closing()

  soundness.every_midnight_adds_up(state, state.last_cleared_spec())
  total_of(
    names,
    name => trader_closing(state, state.last_cleared_spec(), name),
    state.last_link_closing(),
  )
}

// The last closing flows are those of the calendar day before, since a day is only skipped from 0.
proof fn starts_from_the_eve(state: State, day: Day) {
  require is_sound(state), skips_no_flow(state, day), not state.is_final(day)

  spec eve = calendar.previous_day(day)
  claim state.last_link_closing() == state.link_closing_spec(eve)
  claim every name: Text {
    last_trader_closing(state, name) == trader_closing(state, eve, name)
  }

  if state.last_cleared_spec() != eve { is_at_rest(state) }
}

proof fn is_at_rest(state: State) {
  require is_sound(state), every name: Text { last_trader_closing(state, name) == 0 }
  claim state.last_link_closing() == 0

  soundness.every_midnight_adds_up(state, state.last_cleared_spec())
}

// The day follows one that looked ahead to it, or else it starts from 0.
proof fn is_in_reach(state: State, day: Day, terms: Terms, limits: Limits) {
  require is_sound(state), skips_no_flow(state, day), identical(state.terms.row(day), some(terms))
  require terms.matches(day, limits), is_closing_range(state.terms, day, limits.closing_range)
  claim limits.opening_range().holds_spec(state.last_link_closing())

  if state.last_cleared_spec() is some(last) and last == calendar.day_before(day) {
    look_ahead.one_day_back(state.terms, last, day, terms, limits)
  } else {
    is_at_rest(state)
  }
}

// The cleared day becomes the last, and it ends in its closing range.
proof fn stays_sound(before: State, after: State, day: Day, terms: Terms, clearing: Clearing) {
  require is_sound(before), not before.is_final(day), skips_no_flow(before, day)
  require identical(before.terms.row(day), some(terms))
  require clearing.follows_from(before, day),
    clearing.is_published(after, day),
    clearing.is_only_change(before, after, day)
  claim is_sound(after)
  claim after.link.row(day) is some(link)
    and terms.allow(day, before.last_link_closing(), link.periods.map(p => p.flow))

  spec last = clearing.periods[clearing.periods.size - 1].outcome
  openings_add_up(before, day, terms, clearing.names, clearing.wishes)
  prove after.link.row(day) is some(link)
    and link.periods.map(p => p.flow) == clearing.periods.map(p => p.outcome.link)
  safe_is_allowed(
    terms,
    day,
    clearing.limits,
    before.last_link_closing(),
    clearing.periods.map(p => p.outcome.link),
  )

  prove after.last_cleared_spec() == some(day)
  soundness.cleared_days_stay_sound(before, after)
  starts_from_the_eve(before, day)
  prove cleared_days.same_closings(before, after, calendar.previous_day(day))
  published_flows_add_up(after, day, clearing)
  prove is_published_from(after, day, before.last_link_closing())
  prove every name: Text {
    opening_of(after, day, name) == last_trader_closing(before, name)
  }

  cleared_days.unrevised_day_is_sound(after, day)
  ceilings_stay_kept(before, after, day, terms, clearing)
}

proof fn published_flows_add_up(state: State, day: Day, clearing: Clearing) {
  require is_schedule(clearing.periods, clearing.wishes, clearing.limits),
    clearing.is_published(state, day)
  require totals.is_alphabetical(clearing.names), clearing.wishes.size == clearing.names.size
  require every name: Text {
    clearing.names.has(name) or state.schedules.row((day, name)) is none
  }

  claim is_total(
    clearing.wishes.sum(wish => wish.opening),
    name => opening_of(state, day, name),
  ) by {
    total_of(
      clearing.names,
      name => opening_of(state, day, name),
      clearing.wishes.sum(wish => wish.opening),
    )
  }

  claim every t, flow in state.published_flows(day) {
    is_total(flow, name => allowed_of(state, day, name, t))
  } by {
    prove every i, name in clearing.names {
      allowed_of(state, day, name, t) == clearing.periods[t].outcome.flows[i]
    }

    total_of(clearing.names, name => allowed_of(state, day, name, t), flow)
  }
}

// Says all that `clear` promises of one trader's saved schedule, after a flow of `opening`.
spec fn keeps_promises(
  terms: Terms,
  name: Text,
  opening: Int,
  schedule: Schedule,
  link: LinkSchedule,
) -> Bool {
  is_unharmed(opening, schedule, link)
    and (if terms.suspended.has(name) { only_winds_down(opening, schedule) })
    and if terms.ceilings.get(name) is some(ceiling) {
      is_held_to(ceiling, opening, schedule, link)
    }
}

proof fn promises_are_kept(
  before: State,
  after: State,
  day: Day,
  terms: Terms,
  clearing: Clearing,
) {
  require identical(before.terms.row(day), some(terms))
  require clearing.follows_from(before, day), clearing.is_published(after, day)
  claim every i, name in clearing.names {
    after.link.row(day) is some(link)
      and access.contents(after.schedules.row((day, name))) is some(schedule)
      and keeps_promises(terms, name, last_trader_closing(before, name), schedule, link)
  } by {
    if after.link.row(day) is some(saved_link)
        and access.contents(after.schedules.row((day, name))) is some(saved) {
      promises_are_kept_to(terms, name, clearing, i, saved, saved_link)
    }
  }
}

// The promises follow from how each period is settled, and from what the trader counts as asking.
proof fn promises_are_kept_to(
  terms: Terms,
  name: Text,
  clearing: Clearing,
  i: Int,
  schedule: Schedule,
  link: LinkSchedule,
) {
  require is_schedule(clearing.periods, clearing.wishes, clearing.limits),
    0 <= i < clearing.wishes.size
  require clearing.is_schedule_of(i, schedule), clearing.is_link_schedule(link)
  require every flow in schedule.requested {
    terms.is_within_ceiling(name, flow) and if terms.suspended.has(name) { flow == 0 }
  }

  claim keeps_promises(terms, name, clearing.wishes[i].opening, schedule, link)
}

proof fn ceilings_stay_kept(
  before: State,
  after: State,
  day: Day,
  terms: Terms,
  clearing: Clearing,
) {
  require ceilings_are_kept(before), soundness.only_cleared_days_have_schedules(before)
  require before.link.row(day) is none, identical(before.terms.row(day), some(terms))
  require clearing.follows_from(before, day),
    clearing.is_published(after, day),
    clearing.is_only_change(before, after, day)
  claim ceilings_are_kept(after)

  promises_are_kept(before, after, day, terms, clearing)
}
