// How a cleared day is shown.
import error
import json { Json }
import ./calendar { Day }
import ./market
import ./period { Capacity, Flow, Limit, Megawatts, Ramp }
import ./state { LinkPeriod, LinkRevision, LinkSchedule, Revision, Schedule, State }
import ./terms { Terms, outage_capacity }

pub table Reason            | explanation: Str {
  ramp_up                   | "Together, the requests would have raised the flow faster than the ramp limit allows."
  ramp_down                 | "Together, the requests would have lowered the flow faster than the ramp limit allows."
  forward_capacity          | "Together, the requests were over the link's forward capacity."
  reverse_capacity          | "Together, the requests were over the link's reverse capacity."
  upcoming_forward_capacity | "The link has to ramp in time for a lower forward capacity in a later period."
  upcoming_reverse_capacity | "The link has to ramp in time for a lower reverse capacity in a later period."
  forward_outage            | "Together, the allowed flows were over the forward capacity that an outage left."
  reverse_outage            | "Together, the allowed flows were over the reverse capacity that an outage left."
}

// `capacity` is what the operator set for the period.
fn reason_for(limit: Limit, usable: Capacity, capacity: Capacity) -> Reason {
  match limit {
    :ramp_up => :ramp_up
    :ramp_down => :ramp_down
    :forward_capacity if usable.forward < capacity.forward => :upcoming_forward_capacity
    :forward_capacity => :forward_capacity
    :reverse_capacity if usable.reverse < capacity.reverse => :upcoming_reverse_capacity
    :reverse_capacity => :reverse_capacity
  }
}

// Says that `reason` names the limit that this period breached, and `megawatts` is that limit.
// `capacity` is what the operator set for the period.
spec fn is_true_reason(
  reason: Reason,
  megawatts: Int,
  period: LinkPeriod,
  capacity: Capacity,
  ramp: Ramp,
) -> Bool {
  match reason {
    :ramp_up => period.breached == :ramp_up and megawatts == ramp.up
    :ramp_down => period.breached == :ramp_down and megawatts == ramp.down
    :forward_capacity | :upcoming_forward_capacity => period.breached == :forward_capacity
      and megawatts == period.usable.forward
      and (reason == :upcoming_forward_capacity) == (megawatts < capacity.forward)
    :reverse_capacity | :upcoming_reverse_capacity => period.breached == :reverse_capacity
      and megawatts == period.usable.reverse
      and (reason == :upcoming_reverse_capacity) == (megawatts < capacity.reverse)
    :forward_outage | :reverse_outage => false
  }
}

table curtailment_reason(limit: Limit) -> Reason {
  :ramp_up          => :ramp_up
  :ramp_down        => :ramp_down
  :forward_capacity => :forward_outage
  :reverse_capacity => :reverse_outage
}

// Says that `reason` names the limit that a revised period breached, or that there's neither.
spec fn is_true_curtailment(reason: Reason?, breached: Limit?) -> Bool {
  (reason, breached) is (none, none)
    | (some(:ramp_up), some(:ramp_up))
    | (some(:ramp_down), some(:ramp_down))
    | (some(:forward_outage), some(:forward_capacity))
    | (some(:reverse_outage), some(:reverse_capacity))
}

pub fn link_schedules(state: State, day: Day) -> (LinkSchedule, LinkRevision) {
  published = state.link.get(day) else fail error.not_found("That day hasn't been cleared.")
  (published, state.revised_link(day) else panic("a cleared day has revised flows"))
}

pub data LinkReport is Json {
  day: Day,
  cleared_at: Moment,
  traders: List<Text>,
  periods: List<LinkLine>,
}

pub data LinkLine {
  period: Int,
  starts_at: Moment,
  requested: Int,
  flow: Flow,
  usable_capacity: Capacity,
  limited_by: Reason?,
  revised: Flow,
  curtailed_by: Reason?,
}

spec fn LinkLine.shows(self, day: Day, terms: Terms, t: Int, saved: LinkPeriod) -> Bool {
  @period == t + 1
    and @starts_at == calendar.period_start(day, terms.period_minutes, t)
    and (@requested, @flow, @usable_capacity) == (saved.requested, saved.flow, saved.usable)
    and match (@limited_by, saved.breached) {
      (none, none) => true
      (some(reason), some(limit)) => is_true_reason(
        reason,
        limit.megawatts_spec(saved.usable, terms.ramp),
        saved,
        terms.capacity_in(t + 1),
        terms.ramp,
      )
      else => false
    }
}

pub fn for_link(state: State, day: Day) -> LinkReport {
  claim succeeds == (state.link.row(day) is not none and state.terms.row(day) is not none)
  claim if succeeds
      and state.link.row(day) is some(saved)
      and state.terms.row(day) is some(offered) {
    result.day == day
      and result.cleared_at == saved.cleared_at
      and result.periods.size == saved.periods.size
      and every t, line in result.periods { line.shows(day, offered, t, saved.periods[t]) }
  }

  claim if succeeds and state.revised_link(day) is some(saved) {
    every t, line in result.periods {
      line.revised == saved.periods[t].flow
        and is_true_curtailment(line.curtailed_by, saved.periods[t].breached)
    }
  }

  (link, revised) = link_schedules(state, day)
  terms = market.terms_for(state, day)
  LinkReport {
    day,
    cleared_at: link.cleared_at,
    traders: state.traders_on(day),
    periods: List.filled_by(link.periods.size, t => LinkLine {
      period: t + 1,
      starts_at: calendar.period_start(day, terms.period_minutes, t),
      requested: link.periods[t].requested,
      flow: link.periods[t].flow,
      usable_capacity: link.periods[t].usable,
      limited_by: link.periods[t].breached.map(limit => {
        reason_for(limit, link.periods[t].usable, terms.capacity_in(t + 1))
      }),
      revised: revised.periods[t].flow,
      curtailed_by: revised.periods[t].breached.map(limit => curtailment_reason(limit)),
    }),
  }
}

pub data TraderReport is Json {
  day: Day,
  trader: Text,
  suspended: Bool,
  ceiling: Capacity?,
  opening: Flow,
  revised_opening: Flow,
  periods: List<TraderLine>,
}

pub data TraderLine {
  period: Int,
  starts_at: Moment,
  requested: Flow,
  allowed: Flow,
  cut: Cut?,
  revised: Flow,
  curtailment: Cut?,
}

// `megawatts` is how far the allowed flow is from the request, or in a curtailment from the revised
// flow. `limit` is what the whole link was held to.
pub data Cut { megawatts: Int, reason: Reason, limit: Megawatts, explanation: Text }

pub fn for_trader(
  day: Day,
  terms: Terms,
  link: LinkSchedule,
  revised_link: LinkRevision,
  trader: Str,
  schedule: Schedule,
  revision: Revision,
) -> TraderReport {
  claim result.periods.size == schedule.allowed.size
  claim every t, line in result.periods {
    line.requested == schedule.requested[t]
      and line.allowed == schedule.allowed[t]
      and (line.cut is none) == (line.allowed == line.requested)
  }

  claim result.day == day and result.trader == trader and result.opening == schedule.opening
  claim result.suspended == any name in terms.suspended { name == trader }
  claim result.ceiling == terms.ceilings.get(trader)
  claim every t, line in result.periods {
    line.period == t + 1 and line.starts_at == calendar.period_start(day, terms.period_minutes, t)
  }

  claim every t, line in result.periods {
    if line.cut is some(cut) {
      cut.megawatts == max(line.requested - line.allowed, line.allowed - line.requested)
        and is_true_reason(
          cut.reason,
          cut.limit,
          link.periods[t],
          terms.capacity_in(t + 1),
          terms.ramp,
        )
        and cut.explanation == cut.reason.explanation
    }
  }

  claim result.revised_opening == revision.opening
  claim every t, line in result.periods {
    line.revised == revision.flows[t]
      and (line.curtailment is none) == (line.revised == line.allowed)
  }

  claim every t, line in result.periods {
    if line.curtailment is some(cut) {
      cut.megawatts == max(line.allowed - line.revised, line.revised - line.allowed)
        and revised_link.periods[t].breached is some(limit)
        and is_true_curtailment(cut.reason, limit)
        and cut.limit
          == limit.megawatts_spec(outage_capacity(revised_link.outages, t + 1), terms.ramp)
        and cut.explanation == cut.reason.explanation
    }
  }

  periods = List.filled_by(schedule.allowed.size, t => {
    (requested, allowed, revised) = (schedule.requested[t], schedule.allowed[t], revision.flows[t])
    TraderLine {
      period: t + 1,
      starts_at: calendar.period_start(day, terms.period_minutes, t),
      requested,
      allowed,
      cut: if allowed == requested {
        none
      } else {
        explain_cut((requested - allowed).abs(), link.periods[t], terms, t + 1)
      },
      revised,
      curtailment: if revised == allowed {
        none
      } else {
        explain_curtailment((allowed - revised).abs(), revised_link, terms.ramp, t)
      },
    }
  })

  TraderReport {
    day,
    trader,
    suspended: terms.suspended.has(trader),
    ceiling: terms.ceilings.get(trader),
    opening: schedule.opening,
    revised_opening: revision.opening,
    periods,
  }
}

fn explain_cut(megawatts: Int, link: LinkPeriod, terms: Terms, number: Int) -> Cut {
  limit = link.breached else panic("`settle` only cuts a trader when a limit is breached")
  reason = reason_for(limit, link.usable, terms.capacity_in(number))
  Cut {
    megawatts,
    reason,
    limit: limit.megawatts(link.usable, terms.ramp),
    explanation: reason.explanation,
  }
}

fn explain_curtailment(megawatts: Int, link: LinkRevision, ramp: Ramp, t: Int) -> Cut {
  limit =
    link.periods[t].breached else panic("`settle` only cuts a trader when a limit is breached")
  reason = curtailment_reason(limit)
  Cut {
    megawatts,
    reason,
    limit: limit.megawatts(outage_capacity(link.outages, t + 1), ramp),
    explanation: reason.explanation,
  }
}
