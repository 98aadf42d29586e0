// The lemmas behind the claims in clearing.stet.
part of clearing

// The day is scheduled from the flow that was published for the link.
proof fn openings_add_up(state: State, day: Day, terms: Terms, names: List<Text>, wishes: [Wish]) {
  require soundness.running_flows_add_up(state),
    are_wishes(state, day, terms, names, wishes),
    names.size <= 1 << 48
  claim wishes.sum(wish => wish.opening) == published_flow(state)
}

// The day follows one that looked ahead to it, or else it starts from 0.
proof fn is_in_reach(state: State, day: Day, terms: Terms, limits: Limits) {
  require is_sound(state), skips_no_flow(state, day), identical(state.terms.row(day), some(terms))
  require terms.matches(day, limits), is_closing_range(state.terms, day, limits.closing)
  claim daily.is_inside(published_flow(state), limits.opening_range())

  if state.last_published() is some(last) and last == calendar.day_before(day) {
    look_ahead.one_day_back(state.terms, last, day, terms, limits)
  } else {
    prove published_flow(state) == 0  // Nobody has a flow, so neither has the link.
  }
}

// The cleared day becomes the last, and it ends in its closing range.
proof fn stays_sound(before: State, after: State, day: Day, terms: Terms, clearing: Clearing) {
  require is_sound(before), not before.is_final(day), identical(before.terms.row(day), some(terms))
  require clearing.follows_from(before, day),
    clearing.is_published(after, day),
    clearing.is_only_change(before, after, day)
  claim is_sound(after)
  claim after.link.row(day) is some(link)
    and terms.allow(day, published_flow(before), link.periods.map(p => p.flow))

  spec last = clearing.periods[clearing.periods.size - 1].outcome
  openings_add_up(before, day, terms, clearing.names, clearing.wishes)
  prove after.link.row(day) is some(link)
    and link.periods.map(p => p.flow) == clearing.periods.map(p => p.outcome.link)
  safe_is_allowed(
    terms,
    day,
    clearing.limits,
    published_flow(before),
    clearing.periods.map(p => p.outcome.link),
  )

  prove after.last_published() == some(day)
  prove every i, name in clearing.names { running_flow(after, name) == last.flows[i] }
  prove every names: List<Text> {
    if lists_every_flow(after, names) { names.sum(name => running_flow(after, name)) == last.link }
  } by {
    soundness.same_total(after, names, clearing.names)
  }
}

proof fn nobody_is_harmed(before: State, after: State, day: Day, clearing: Clearing) {
  require clearing.follows_from(before, day), clearing.is_published(after, day)
  claim every i, name in clearing.names {
    after.link.row(day) is some(link)
      and access.contents(after.schedules.row((day, name))) is some(schedule)
      and is_unharmed(running_flow(before, name), schedule, link)
  } by {
    if after.link.row(day) is some(saved_link)
        and access.contents(after.schedules.row((day, name))) is some(saved) {
      trader_is_unharmed(clearing, i, saved, saved_link)
    }
  }
}

proof fn trader_is_unharmed(clearing: Clearing, i: Int, schedule: Schedule, link: LinkSchedule) {
  require is_schedule(clearing.periods, clearing.wishes, clearing.limits),
    0 <= i < clearing.wishes.size
  require clearing.is_schedule_of(i, schedule), clearing.is_link_schedule(link)
  claim is_unharmed(clearing.wishes[i].opening, schedule, link)
}

proof fn suspended_wind_down(
  before: State,
  after: State,
  day: Day,
  terms: Terms,
  clearing: Clearing,
) {
  require identical(before.terms.row(day), some(terms))
  require clearing.follows_from(before, day), clearing.is_published(after, day)
  claim every i, name in clearing.names {
    if terms.suspended.has(name) {
      access.contents(after.schedules.row((day, name))) is some(schedule)
        and only_winds_down(running_flow(before, name), schedule)
    }
  } by {
    if terms.suspended.has(name)
        and access.contents(after.schedules.row((day, name))) is some(saved) {
      trader_winds_down(clearing, i, saved)
    }
  }
}

proof fn trader_winds_down(clearing: Clearing, i: Int, schedule: Schedule) {
  require is_schedule(clearing.periods, clearing.wishes, clearing.limits),
    0 <= i < clearing.wishes.size
  require clearing.is_schedule_of(i, schedule), every flow in schedule.requested { flow == 0 }
  claim only_winds_down(clearing.wishes[i].opening, schedule)
}
