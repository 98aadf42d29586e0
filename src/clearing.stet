// Clearing turns a day's nominations into published schedules, which are final.
part proofs/clearing, proofs/ignored_nominations

import error
import server/http { Staff }
import server/private_rows { Private }
import ./access
import ./calendar { Day }
import ./ceilings { ceiling_of, ceilings_are_kept }
import ./cleared_days { allowed_of, is_published_from, opening_of }
import ./day as daily { Limits, Period, Wish, is_schedule }
import ./look_ahead { is_closing_range }
import ./market
import ./period { Capacity }
import ./soundness { is_sound }
import ./state { LinkPeriod, LinkSchedule, Schedule, State }
import ./terms { Terms, safe_is_allowed }
import ./totals { is_total, total_of }
import ./wishes {
  are_wishes, gather_wishes, is_wish_of, last_trader_closing, takes_part, trader_closing,
  trader_closings,
}

pub fn clear(edit state: State, operator: Staff<Text>, day: Day, now: Moment) {
  claim succeeds == ((old state).terms.row(day) is not none and may_clear(old state, day, now))
  claim if succeeds {
    any clearing: Clearing {
      clearing.follows_from(old state, day)
        and clearing.is_published(state, day)
        and clearing.is_only_change(old state, state, day)
    }
  }

  claim if succeeds { state.link.row(day)?.cleared_at == now }

  // These are about the saved rows alone, however they were worked out.
  claim every name: Text {
    if succeeds
        and (old state).terms.row(day) is some(offered)
        and takes_part(old state, offered, name) {
      state.link.row(day) is some(link)
        and access.contents(state.schedules.row((day, name))) is some(schedule)
        and is_unharmed(last_trader_closing(old state, name), schedule, link)
    }
  }

  claim every name: Text {
    if succeeds
        and (old state).terms.row(day) is some(offered)
        and offered.shares.has(name)
        and offered.suspended.has(name) {
      access.contents(state.schedules.row((day, name))) is some(schedule)
        and only_winds_down(last_trader_closing(old state, name), schedule)
    }
  }

  claim every name: Text {
    if succeeds
        and (old state).terms.row(day) is some(offered)
        and offered.shares.has(name)
        and offered.ceilings.get(name) is some(ceiling) {
      state.link.row(day) is some(link)
        and access.contents(state.schedules.row((day, name))) is some(schedule)
        and is_held_to(ceiling, last_trader_closing(old state, name), schedule, link)
    }
  }

  claim if is_sound(old state) { is_sound(state) }
  claim if succeeds and is_sound(old state) {
    state.terms.row(day) is some(offered)
      and state.link.row(day) is some(link)
      and offered.allow(day, (old state).last_link_closing(), link.periods.map(p => p.flow))
  }

  terms = market.terms_for(state, day)
  check_turn(state, operator, day, now)
  clearing = work_out(state, operator, day, terms)
    else panic("terms that can't be reached are refused when they're set")
  publish(edit state, day, clearing, now)
  proof promises_are_kept(old state, state, day, terms, clearing)
  proof if is_sound(old state) { stays_sound(old state, state, day, terms, clearing) }
}

// Says that a trader who ended the day before at `flow` is cut only where a limit is named, and
// never for a ramp limit that their change eases, even at midnight.
spec fn is_unharmed(flow: Int, schedule: Schedule, link: LinkSchedule) -> Bool {
  schedule.allowed.size == link.periods.size and every t, period in link.periods {
    change = schedule.requested[t] - if t == 0 { flow } else { schedule.allowed[t - 1] }
    schedule.allowed[t] == schedule.requested[t] or match period.breached {
      none => false
      some(:ramp_up) => change > 0
      some(:ramp_down) => change < 0
      some(:forward_capacity | :reverse_capacity) => true
    }
  }
}

// Says that a trader who ended the day before at `flow` asks for nothing, and that their flow never
// grows or changes direction. So once it's 0, it stays there.
spec fn only_winds_down(flow: Int, schedule: Schedule) -> Bool {
  every t, allowed in schedule.allowed {
    previous = if t == 0 { flow } else { schedule.allowed[t - 1] }
    schedule.requested[t] == 0 and min(previous, 0) <= allowed <= max(previous, 0)
  }
}

// Says that a trader who ended the day before at `flow` asks for nothing beyond their ceiling.
// Their flow is beyond it only if it was already, and the ramp limit holds back its return.
spec fn is_held_to(ceiling: Capacity, flow: Int, schedule: Schedule, link: LinkSchedule) -> Bool {
  schedule.allowed.size == link.periods.size and every t, allowed in schedule.allowed {
    previous = if t == 0 { flow } else { schedule.allowed[t - 1] }
    breached = link.periods[t].breached
    ceiling.holds_spec(schedule.requested[t])
      and (if allowed > ceiling.forward { allowed <= previous and breached == :ramp_down })
      and (if allowed < -ceiling.reverse { allowed >= previous and breached == :ramp_up })
  }
}

// Says that it's this day's turn.
spec fn may_clear(state: State, day: Day, now: Moment) -> Bool {
  not state.is_final(day)
    and now >= calendar.start_of(calendar.day_before(day))
    and (every earlier: Day {
      if earlier < day and state.terms.row(earlier) is not none { state.is_final(earlier) }
    })
    and skips_no_flow(state, day)
}

// Nothing flows on a day with no schedule, so one can only be skipped if nobody has a flow.
spec fn skips_no_flow(state: State, day: Day) -> Bool {
  state.last_cleared_spec() is some(last) and last == calendar.day_before(day)
    or every name: Text { last_trader_closing(state, name) == 0 }
}

fn check_turn(state: State, operator: Staff<Text>, day: Day, now: Moment) {
  claim succeeds == may_clear(state, day, now)

  market.check_not_cleared(state, day)
  if now < calendar.start_of(calendar.day_before(day)) {
    fail error.conflict("A day can't be cleared until the day before.", code: "too_early")
  }

  // This reads a key for every day, since a proof can't follow a walk over a range of dates.
  if state.terms.all().keys().any(earlier => earlier < day and not state.is_final(earlier)) {
    fail error.conflict("An earlier day has to be cleared first.", code: "out_of_order")
  }

  last = state.last_cleared() else return
  if last != calendar.day_before(day) and not trader_closings(state, operator, last).is_empty() {
    fail error.conflict("Flows are running, so no day can be skipped.", code: "out_of_order")
  }
}

// `wishes`, and each period's flows, are in the order of `names`.
data Clearing { names: List<Text>, wishes: List<Wish>, limits: Limits, periods: List<Period> }

// Says that this is the schedule for the stored terms, nominations and last closing flows.
spec fn Clearing.follows_from(self, state: State, day: Day) -> Bool {
  state.terms.row(day) is some(terms)
    and are_wishes(state, day, terms, @names, @wishes)
    and terms.matches(day, @limits)
    and is_closing_range(state.terms, day, @limits.closing_range)
    and is_schedule(@periods, @wishes, @limits)
    and daily.schedule(@wishes, @limits) == some(@periods)
}

fn work_out(state: State, operator: Staff<Text>, day: Day, terms: Terms) -> Clearing? {
  proved require identical(state.terms.row(day), some(terms))
  claim if result is some(clearing) { clearing.follows_from(state, day) }

  // Terms that were accepted can be reached, whatever order they were set in.
  claim if is_sound(state) and skips_no_flow(state, day) { result is not none }

  (names, wishes) = gather_wishes(state, operator, day, terms)
  limits = look_ahead.limits_for(state, day)
  proof if is_sound(state) and skips_no_flow(state, day) {
    openings_add_up(state, day, terms, names, wishes)
    is_in_reach(state, day, terms, limits)
  }

  periods = try daily.schedule(wishes, limits)
  Clearing { names, wishes, limits, periods }
}

spec fn Clearing.is_link_schedule(self, link: LinkSchedule) -> Bool {
  link.periods.size == @periods.size and every t, p in @periods {
    saved = link.periods[t]
    saved.requested == p.positions.sum(position => position.requested)
      and saved.flow == p.outcome.link
      and saved.usable == p.usable
      and saved.breached == p.outcome.breached
  }
}

spec fn Clearing.is_schedule_of(self, i: Int, schedule: Schedule) -> Bool {
  schedule.opening == @wishes[i].opening
    and schedule.requested == @wishes[i].requested
    and schedule.allowed.size == @periods.size
    and every t, p in @periods { schedule.allowed[t] == p.outcome.flows[i] }
}

spec fn Clearing.is_published(self, state: State, day: Day) -> Bool {
  state.link.row(day) is some(link) and @is_link_schedule(link) and every i, name in @names {
    access.contents(state.schedules.row((day, name))) is some(schedule)
      and state.schedules.row((day, name))?.owner == name
      and @is_schedule_of(i, schedule)
  }
}

// Says that only this day's link schedule, and its traders' schedules, have changed.
spec fn Clearing.is_only_change(self, before: State, after: State, day: Day) -> Bool {
  identical(after, State { ..before, link: after.link, schedules: after.schedules })
    and after.link.differs_only_at(before.link, day)
    and every key: (Day, Text) {
      key.0 == day and @names.has(key.1)
        or identical(after.schedules.row(key), before.schedules.row(key))
    }
}

fn publish(edit state: State, day: Day, clearing: Clearing, now: Moment) {
  proved require clearing.wishes.size == clearing.names.size
  proved require every p in clearing.periods { p.outcome.flows.size == clearing.names.size }
  claim clearing.is_published(state, day) and clearing.is_only_change(old state, state, day)
  claim state.link.row(day)?.cleared_at == now

  Clearing { names, wishes, periods, .. } = clearing
  state.link.insert(day, LinkSchedule {
    cleared_at: now,
    periods: periods.map(p => link_period(p)),
  })

  for i, name in names {
    schedule = Schedule {
      opening: wishes[i].opening,
      requested: wishes[i].requested,
      allowed: periods.map(p => p.outcome.flows[i]),
    }

    state.schedules.insert((day, name), Private(name, schedule))
  }
}

fn link_period(settled: Period) -> LinkPeriod {
  LinkPeriod {
    requested: settled.positions.sum(position => Int(position.requested)),
    flow: settled.outcome.link,
    usable: settled.usable,
    breached: settled.outcome.breached,
  }
}
