// How a cleared day is shown.
import error
import json { Json }
import ./calendar { Day }
import ./market
import ./period { Capacity, Flow, Limit }
import ./state { LinkSchedule, State }

fn link_schedule(state: State, day: Day) -> LinkSchedule {
  state.link.get(day) else fail error.not_found("That day hasn't been cleared.")
}

pub data LinkReport is Json {
  day: Day,
  cleared_at: Moment,
  traders: List<Text>,
  periods: List<LinkLine>,
}

pub data LinkLine {
  period: Int,
  starts_at: Moment,
  requested: Int,
  flow: Flow,
  usable_capacity: Capacity,
  limited_by: Limit?,
}

pub fn for_link(state: State, day: Day) -> LinkReport {
  (link, terms) = (link_schedule(state, day), market.terms_for(state, day))
  LinkReport {
    day,
    cleared_at: link.cleared_at,
    traders: state.schedules.all().under(day).keys().map(((_, name)) => name),
    periods: List.filled_by(link.periods.size, t => LinkLine {
      period: t + 1,
      starts_at: calendar.period_start(day, terms.period_minutes, t),
      requested: link.periods[t].requested,
      flow: link.periods[t].flow,
      usable_capacity: link.periods[t].usable,
      limited_by: link.periods[t].breached,
    }),
  }
}
