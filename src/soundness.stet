// What clearing takes for granted about the stored data. It's true of a new server, and
// `State.rules` has every change prove that it stays true. None of this runs.
import ./access
import ./calendar { Day }
import ./look_ahead { has_way_forward }
import ./state { State }
import ./wishes { is_alphabetical, running_flow }

pub spec fn is_sound(state: State) -> Bool {
  has_way_forward(state)
    and running_flows_add_up(state)
    and nominations_fit(state)
    and only_cleared_days_have_schedules(state)
}

pub proof fn new_state_is_sound() { claim is_sound(State {}) }

// The flow that the link ended the last cleared day with.
pub spec fn published_flow(state: State) -> Int {
  last = state.last_published() else return 0
  link = state.link.row(last) else return 0
  link.periods[link.periods.size - 1].flow
}

// Says that `names` has every trader who has a running flow, and has nobody twice.
pub spec fn lists_every_flow(state: State, names: [Text]) -> Bool {
  is_alphabetical(names) and every name: Text { names.has(name) or running_flow(state, name) == 0 }
}

pub spec fn running_flows_add_up(state: State) -> Bool {
  every names: List<Text> {
    if lists_every_flow(state, names) {
      names.sum(name => running_flow(state, name)) == published_flow(state)
    }
  }
}

// Says that each nomination is a listed trader's, and has a flow for each of its day's periods.
pub spec fn nominations_fit(state: State) -> Bool {
  every day: Day {
    every name: Text {
      if access.contents(state.nominations.row((day, name))) is some(nomination) {
        state.terms.row(day) is some(terms)
          and terms.shares.has(name)
          and nomination.flows.size == terms.period_count(day)
      }
    }
  }
}

pub spec fn only_cleared_days_have_schedules(state: State) -> Bool {
  every day: Day {
    every name: Text {
      state.schedules.row((day, name)) is none or state.link.row(day) is not none
    }
  }
}

// Traders who have no flow make no difference to the total.
pub proof fn same_total(state: State, a: [Text], b: [Text]) {
  require lists_every_flow(state, a), lists_every_flow(state, b)
  claim a.sum(name => running_flow(state, name)) == b.sum(name => running_flow(state, name))

  filter_sum(a, name => running_flow(state, name) != 0, name => running_flow(state, name))
  filter_sum(b, name => running_flow(state, name) != 0, name => running_flow(state, name))
  same_members_sorted(
    a.filter(name => running_flow(state, name) != 0),
    b.filter(name => running_flow(state, name) != 0),
    (x, y) => x < y,
  )
}
