// What's true of a trader's stored flows on a day that gives them a ceiling, as part of
// soundness.stet. None of this runs.
import ./access
import ./calendar { Day }
import ./cleared_days { allowed_of, opening_of, revised_of, revised_opening_of }
import ./period { Capacity }
import ./state { Revision, Schedule, State }

pub spec fn ceiling_of(state: State, day: Day, name: Text) -> Capacity? {
  terms = state.terms.row(day) else return none
  terms.ceilings.get(name)
}

// Says that `flow` is within the ceiling, or else that `other` is at least as far beyond it in the
// same direction.
pub spec fn is_no_further_out(flow: Int, other: Int, ceiling: Capacity) -> Bool {
  min(-ceiling.reverse, other) <= flow <= max(ceiling.forward, other)
}

pub spec fn never_moves_out(schedule: Schedule, ceiling: Capacity) -> Bool {
  every t, flow in schedule.allowed {
    is_no_further_out(
      flow,
      if t == 0 { schedule.opening } else { schedule.allowed[t - 1] },
      ceiling,
    )
  }
}

// Says that an allowed flow never moves further beyond the ceiling, and that a revised one does so
// only as far as the allowed one.
pub spec fn keeps_to_ceiling(state: State, day: Day, name: Text) -> Bool {
  ceiling = ceiling_of(state, day, name) else return true
  (if access.contents(state.schedules.row((day, name))) is some(schedule) {
    never_moves_out(schedule, ceiling)
  })
    and if access.contents(state.revisions.row((day, name))) is some(revision) {
      every t, flow in revision.flows {
        previous = if t == 0 { revision.opening } else { revision.flows[t - 1] }
        is_no_further_out(flow, previous, ceiling)
          or is_no_further_out(flow, allowed_of(state, day, name, t), ceiling)
      }
    }
}

pub spec fn ceilings_are_kept(state: State) -> Bool {
  every day: Day {
    every name: Text { keeps_to_ceiling(state, day, name) }
  }
}

// A trader who starts a day within their ceiling stays within it, whatever outages are recorded.
pub proof fn stays_within_ceiling(state: State, day: Day, name: Text, ceiling: Capacity, t: Int) {
  require ceilings_are_kept(state), ceiling_of(state, day, name) == ceiling
  require ceiling.holds_spec(opening_of(state, day, name))
  decreases t
  claim ceiling.holds_spec(allowed_of(state, day, name, t))
  claim if ceiling.holds_spec(revised_opening_of(state, day, name)) {
    ceiling.holds_spec(revised_of(state, day, name, t))
  }

  if t > 0 { stays_within_ceiling(state, day, name, ceiling, t - 1) }
}
