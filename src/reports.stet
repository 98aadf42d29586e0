// How a cleared day is shown.
import error
import json { Json }
import ./calendar { Day }
import ./market
import ./period { Capacity, Flow, Limit, Megawatts }
import ./state { LinkPeriod, LinkSchedule, Schedule, State }
import ./terms { Terms }

pub table Reason            | explanation: Str {
  ramp_up                   | "Together, the requests would have raised the flow faster than the ramp limit allows."
  ramp_down                 | "Together, the requests would have lowered the flow faster than the ramp limit allows."
  forward_capacity          | "Together, the requests were over the link's forward capacity."
  reverse_capacity          | "Together, the requests were over the link's reverse capacity."
  upcoming_forward_capacity | "The link has to ramp in time for a lower forward capacity in a later period."
  upcoming_reverse_capacity | "The link has to ramp in time for a lower reverse capacity in a later period."
}

// `capacity` is what the operator set for the period.
fn reason_for(limit: Limit, usable: Capacity, capacity: Capacity) -> Reason {
  match limit {
    :ramp_up => :ramp_up
    :ramp_down => :ramp_down
    :forward_capacity if usable.forward < capacity.forward => :upcoming_forward_capacity
    :forward_capacity => :forward_capacity
    :reverse_capacity if usable.reverse < capacity.reverse => :upcoming_reverse_capacity
    :reverse_capacity => :reverse_capacity
  }
}

pub fn link_schedule(state: State, day: Day) -> LinkSchedule {
  state.link.get(day) else fail error.not_found("That day hasn't been cleared.")
}

pub data LinkReport is Json {
  day: Day,
  cleared_at: Moment,
  traders: List<Text>,
  periods: List<LinkLine>,
}

pub data LinkLine {
  period: Int,
  starts_at: Moment,
  requested: Int,
  flow: Flow,
  usable_capacity: Capacity,
  limited_by: Reason?,
}

pub fn for_link(state: State, day: Day) -> LinkReport {
  (link, terms) = (link_schedule(state, day), market.terms_for(state, day))
  LinkReport {
    day,
    cleared_at: link.cleared_at,
    traders: state.schedules.all().under(day).keys().map(((_, name)) => name),
    periods: List.filled_by(link.periods.size, t => LinkLine {
      period: t + 1,
      starts_at: calendar.period_start(day, terms.period_minutes, t),
      requested: link.periods[t].requested,
      flow: link.periods[t].flow,
      usable_capacity: link.periods[t].usable,
      limited_by: link.periods[t].breached.map(limit => {
        reason_for(limit, link.periods[t].usable, terms.capacity_in(t + 1))
      }),
    }),
  }
}

pub data TraderReport is Json { day: Day, trader: Text, opening: Flow, periods: List<TraderLine> }
pub data TraderLine { period: Int, starts_at: Moment, requested: Flow, allowed: Flow, cut: Cut? }

// `megawatts` is how far the allowed flow is from the request, and `limit` is what the whole link
// was held to.
pub data Cut { megawatts: Int, reason: Reason, limit: Megawatts, explanation: Text }

pub fn for_trader(
  day: Day,
  terms: Terms,
  link: LinkSchedule,
  trader: Str,
  schedule: Schedule,
) -> TraderReport {
  claim result.periods.size == schedule.allowed.size
  claim every t, line in result.periods {
    line.requested == schedule.requested[t]
      and line.allowed == schedule.allowed[t]
      and (line.cut is none) == (line.allowed == line.requested)
  }

  periods = List.filled_by(schedule.allowed.size, t => {
    (requested, allowed) = (schedule.requested[t], schedule.allowed[t])
    TraderLine {
      period: t + 1,
      starts_at: calendar.period_start(day, terms.period_minutes, t),
      requested,
      allowed,
      cut: if allowed == requested {
        none
      } else {
        explain_cut((requested - allowed).abs(), link.periods[t], terms, t + 1)
      },
    }
  })

  TraderReport { day, trader, opening: schedule.opening, periods }
}

fn explain_cut(megawatts: Int, link: LinkPeriod, terms: Terms, number: Int) -> Cut {
  limit = link.breached else panic("`settle` only cuts a trader when a limit is breached")
  reason = reason_for(limit, link.usable, terms.capacity_in(number))
  Cut {
    megawatts,
    reason,
    limit: limit.megawatts(link.usable, terms.ramp),
    explanation: reason.explanation,
  }
}
