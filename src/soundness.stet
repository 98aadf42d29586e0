// What clearing and revising take for granted about the stored data. It's true of a new server, and
// `State.rules` has every change prove that it stays true. None of this runs.
import ./access
import ./calendar { Day }
import ./ceilings { ceilings_are_kept }
import ./cleared_days {
  closings_add_up, day_stays_sound, is_sound_day, same_published, same_revised,
}
import ./look_ahead { has_way_forward }
import ./state { State }

pub spec fn is_sound(state: State) -> Bool {
  has_way_forward(state)
    and cleared_days_are_sound(state)
    and ceilings_are_kept(state)
    and nominations_fit(state)
    and only_cleared_days_have_schedules(state)
}

pub proof fn new_state_is_sound() { claim is_sound(State {}) }

pub spec fn cleared_days_are_sound(state: State) -> Bool {
  every day: Day {
    if state.link.row(day) is not none { is_sound_day(state, day) }
  }
}

// Says that each nomination is a listed trader's, and has a flow for each of its day's periods.
pub spec fn nominations_fit(state: State) -> Bool {
  every day: Day {
    every name: Text {
      if access.contents(state.nominations.row((day, name))) is some(nomination) {
        state.terms.row(day) is some(terms)
          and terms.shares.has(name)
          and nomination.flows.size == terms.period_count(day)
      }
    }
  }
}

pub spec fn only_cleared_days_have_schedules(state: State) -> Bool {
  every day: Day {
    if state.link.row(day) is none {
      state.link_revisions.row(day) is none and every name: Text {
        state.schedules.row((day, name)) is none and state.revisions.row((day, name)) is none
      }
    }
  }
}

// The traders' flows add up to the link's at the end of any day, whether or not it was cleared.
pub proof fn every_midnight_adds_up(state: State, day: Day?) {
  require cleared_days_are_sound(state), only_cleared_days_have_schedules(state)
  claim closings_add_up(state, day)
}

// A change to days that are still open leaves the cleared ones sound.
pub proof fn cleared_days_stay_sound(before: State, after: State) {
  require cleared_days_are_sound(before)
  require every day: Day {
    if before.last_cleared_spec() is some(last) and day <= last {
      same_published(before, after, day) and same_revised(before, after, day)
    }
  }

  claim every day: Day {
    if before.link.row(day) is not none { is_sound_day(after, day) }
  } by {
    day_stays_sound(before, after, day)
  }
}
