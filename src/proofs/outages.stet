// The lemmas behind the claims in outages.stet.
part of outages

// Revising one day doesn't disturb what another was revised from, unless it's the day before.
proof fn stays_revised(a: State, b: State, day: Day) {
  require is_revised(a, day), same_published(a, b, day), same_revised(a, b, day)
  require same_closings(a, b, previous_day(day))
  claim is_revised(b, day)
}

// Says that the traders ask for `published`, which keeps to the ramp limit from `opening`.
spec fn Revising.asks_for(self, published: [Int], opening: Int, ramp: Ramp) -> Bool {
  is_settled_in_turn(@periods, @wishes, @capacities, ramp)
    and is_up_to_spec(@wishes.sum(wish => wish.opening), opening)
    and published.size == @periods.size
    and every t, flow in published {
      flow == @wishes.sum(wish => wish.requested[t])
        and -ramp.down <= flow - (if t == 0 { opening } else { published[t - 1] }) <= ramp.up
    }
}

// Each published step was within the ramp limit. So from a flow that's nearer to 0, the ramp can
// only hold the link short of its published flow, and never beyond it.
proof fn each_step_is_safe(revising: Revising, published: [Int], opening: Int, ramp: Ramp, t: Int) {
  require revising.asks_for(published, opening, ramp), 0 <= t < published.size
  decreases t

  spec (p, previous) = (revising.periods[t], link_before(revising.periods, t, revising.wishes))
  claim is_up_to_spec(p.outcome.link, published[t])
  claim is_within_limits(previous, p.outcome.link, p.usable, ramp)
    or is_drop(previous, p.outcome.link, p.usable)

  if t > 0 { each_step_is_safe(revising, published, opening, ramp, t - 1) }
  daily.positions_add_up(revising.periods, revising.wishes, revising.capacities, ramp)
}

proof fn link_is_safely_revised(revising: Revising, published: [Int], opening: Int, ramp: Ramp) {
  spec start = revising.wishes.sum(wish => wish.opening)

  require revising.asks_for(published, opening, ramp), revising.has_outages_capacities()
  require daily.any_flow.holds_spec(start)

  claim is_safely_revised(
    revising.periods.map(p => p.outcome.link),
    start,
    published,
    revising.outages,
    ramp,
  )

  prove every t, p in revising.periods {
    (previous, flow) = (link_before(revising.periods, t, revising.wishes), p.outcome.link)
    is_up_to_spec(flow, published[t])
      and is_within_reductions(flow, revising.outages, t + 1)
      and (-ramp.down <= flow - previous <= ramp.up
        or drops_to_outage(previous, flow, revising.outages, t + 1))
  } by {
    each_step_is_safe(revising, published, opening, ramp, t)
  }
}

// The wishes add up to the link's revised flow at midnight, and to its published flows.
proof fn wishes_add_up(state: State, day: Day, revising: Revising, opening: Int) {
  spec eve = previous_day(day)

  require revising.follows_from(state, day), is_published_from(state, day, opening)
  require closings_add_up(state, eve)

  claim revising.wishes.sum(wish => wish.opening) == state.link_closing_spec(eve) by {
    total_of(revising.names, name => trader_closing(state, eve, name), state.link_closing_spec(eve))
  }

  claim every t, flow in state.published_flows(day) {
    flow == revising.wishes.sum(wish => wish.requested[t])
  } by {
    prove every i, name in revising.names {
      allowed_of(state, day, name, t) == revising.wishes[i].requested[t]
    }

    total_of(revising.names, name => allowed_of(state, day, name, t), flow)
  }
}

proof fn saved_flows_add_up(state: State, day: Day, revising: Revising) {
  require revising.follows_from(state, day), revising.is_saved(state, day)
  require state.link.row(day) is not none
  claim every t, flow in state.revised_flows(day) {
    is_total(flow, name => revised_of(state, day, name, t))
  } by {
    prove every i, name in revising.names {
      revised_of(state, day, name, t) == revising.periods[t].outcome.flows[i]
    }

    total_of(revising.names, name => revised_of(state, day, name, t), flow)
  }

  claim closings_add_up(state, day) by {
    spec last = revising.periods[revising.periods.size - 1].outcome
    prove every i, name in revising.names { trader_closing(state, day, name) == last.flows[i] }
    total_of(revising.names, name => trader_closing(state, day, name), last.link)
  }
}

proof fn saved_flows_hold(state: State, day: Day, revising: Revising, opening: Int) {
  spec eve = previous_day(day)

  require revising.follows_from(state, day), revising.is_saved(state, day)
  require is_published_from(state, day, opening), closings_add_up(state, eve)
  require is_up_to_spec(state.link_closing_spec(eve), opening)

  claim revised_flows_hold(state, day)

  wishes_add_up(state, day, revising, opening)
  saved_flows_add_up(state, day, revising)
  prove state.revised_flows(day) == revising.periods.map(p => p.outcome.link)
  if state.terms.row(day) is some(terms) {
    link_is_safely_revised(revising, state.published_flows(day), opening, terms.ramp)
  }
}

proof fn revised_day_is_sound(state: State, day: Day) {
  require is_revised(state, day),
    can_be_revised(state, day),
    closings_add_up(state, previous_day(day))
  claim is_sound_day(state, day)

  prove every revising: Revising {
    every opening: Int {
      if revising.follows_from(state, day)
          and revising.is_saved(state, day)
          and is_published_from(state, day, opening)
          and is_up_to_spec(state.link_closing_spec(previous_day(day)), opening) {
        revised_flows_hold(state, day)
      }
    }
  } by {
    saved_flows_hold(state, day, revising, opening)
  }
}

// Says that recording outages for `day` revises `other`.
spec fn reaches(day: Day, other: Day) -> Bool { other == day or next_day(day) == other }

// Says that `after` is `before` with this day revised, and the next too if it's cleared.
spec fn is_recorded(before: State, after: State, day: Day) -> Bool {
  changes_only_revisions(before, after)
    and before.link.row(day) is not none
    and before.is_revisable(day)
    and leads_into_next_day(after, day)
    and every other: Day {
      if reaches(day, other) and before.link.row(other) is not none {
        is_revised(after, other)
      } else {
        same_revised(before, after, other)
      }
    }
}

proof fn recorded_day_is_sound(before: State, after: State, day: Day) {
  require is_sound(before), is_recorded(before, after, day)
  claim is_sound_day(after, day)

  spec eve = previous_day(day)
  prove same_closings(before, after, eve)
  soundness.every_midnight_adds_up(before, eve)
  stays_published(before, after, day)
  revised_day_is_sound(after, day)
}

proof fn each_day_is_sound(before: State, after: State, day: Day, other: Day) {
  require is_sound(before), is_recorded(before, after, day), before.link.row(other) is not none
  claim is_sound_day(after, other)

  recorded_day_is_sound(before, after, day)
  calendar.neighbors_are_in_order(day)
  calendar.neighbors_are_in_order(other)
  if next_day(day) == other {
    stays_published(before, after, other)
    revised_day_is_sound(after, other)
  } else if other != day {
    // No cleared day comes after the two that may be revised.
    prove before.is_final(other)
    prove if previous_day(other) is some(eve) { not reaches(day, eve) }
    cleared_days.day_stays_sound(before, after, other)
  }
}

// A revised flow is between 0, the one before it and the allowed one, so it keeps to any ceiling.
proof fn revised_day_keeps_to_ceiling(before: State, after: State, day: Day, name: Text) {
  require keeps_to_ceiling(before, day, name), changes_only_revisions(before, after)
  require is_revised(after, day)
  claim keeps_to_ceiling(after, day, name)
}

proof fn ceilings_stay_kept(before: State, after: State, day: Day) {
  require ceilings_are_kept(before), is_recorded(before, after, day)
  claim ceilings_are_kept(after)

  prove every other: Day {
    every name: Text { keeps_to_ceiling(after, other, name) }
  } by {
    if reaches(day, other) and before.link.row(other) is not none {
      revised_day_keeps_to_ceiling(before, after, other, name)
    }
  }
}

proof fn stays_sound(before: State, after: State, day: Day) {
  require is_sound(before), is_recorded(before, after, day), look_ahead.has_way_forward(after)
  claim is_sound(after)

  ceilings_stay_kept(before, after, day)
  prove every other: Day {
    if after.link.row(other) is not none { is_sound_day(after, other) }
  } by {
    each_day_is_sound(before, after, day, other)
  }
}
