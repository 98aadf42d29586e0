// The checks on every write. rules.tests breaks each of them on purpose. They repeat what the code
// works out so that they can catch a slip in it, so don't merge them with that code.
part of state

pub State is saved_state.Stored {
  keeps_members = true

  // This runs after every change, whichever route made it. If a rule is broken, nothing is saved.
  fn rules(before: State, after: State, edit tx: Tx) {
    // A new table won't compile until it's listed here, as a reminder to give it rules.
    State {
      traders: _,
      terms: _,
      link: _,
      nominations: _,
      schedules: _,
      link_revisions: _,
      revisions: _,
    } = after

    // These are also proved of every route.
    check_who_adds_traders(before, after, edit tx)
    check_who_sets_terms(before, after, edit tx)
    check_who_nominates(before, after, edit tx)
    check_who_clears(before, after, edit tx)
    check_cleared_days_stay_final(before, after, edit tx)
    check_who_revises(before, after, edit tx)
    check_directions(before, after, edit tx)

    // `clearing.clear` is proved to keep these. They also cover other code that publishes a day.
    check_published_limits(before, after, edit tx)
    check_published_totals(before, after, edit tx)
    check_published_openings(before, after, edit tx)

    // The same goes for `outages.record`, and other code that revises a day.
    if changes_a_revision(before, after) and after.last_cleared() is some(last) {
      check_revised_day(after, last, edit tx)
      if calendar.previous_day(last) is some(eve) { check_revised_day(after, eve, edit tx) }
    }

    // Only the tests that break a rule on purpose skip this proof.
    if not tx.skips_proof {
      proved require if soundness.is_sound(before) { soundness.is_sound(after) }
    }
  }
}

// What may change, and who may change it. Each check is `inline`, so that it's the routes that have
// to prove it.

fn is_operator(tx: Tx) -> Bool { tx.role >= operator_role }

inline fn check_who_adds_traders(before: State, after: State, edit tx: Tx) {
  holds = after.traders.all_changes(before.traders, (_, was, _) => is_operator(tx) and was is none)
  kept = tx.keeps_rule("only the operator adds a trader, and none is renamed or removed", holds)
  proved require kept
}

inline fn check_who_sets_terms(before: State, after: State, edit tx: Tx) {
  holds = after.terms.all_changes(before.terms, (_, _, _) => is_operator(tx))
  kept = tx.keeps_rule("only the operator sets terms", holds)
  proved require kept
}

inline fn check_who_nominates(before: State, after: State, edit tx: Tx) {
  holds = after.nominations.all_changes(before.nominations, ((_, name), _, row) => {
    after.traders.get(tx.user_id)?.name == name and row?.owner == name
  })

  kept = tx.keeps_rule("only its trader changes a nomination, and none is removed", holds)
  proved require kept
}

inline fn check_who_clears(before: State, after: State, edit tx: Tx) {
  holds = after.link.all_changes(before.link, (_, _, _) => is_operator(tx))
    and after.schedules.all_changes(before.schedules, ((day, name), _, row) => {
      after.link.has(day) and row?.owner == name
    })

  kept = tx.keeps_rule("the operator clears a day, and each trader owns their schedule", holds)
  proved require kept
}

inline fn check_cleared_days_stay_final(before: State, after: State, edit tx: Tx) {
  State { terms, link, nominations, schedules, .. } = after
  holds = terms.all_changes(before.terms, (day, _, _) => not before.is_final(day))
    and link.all_changes(before.link, (day, _, _) => not before.is_final(day))
    and nominations.all_changes(before.nominations, ((day, _), _, _) => not before.is_final(day))
    and schedules.all_changes(before.schedules, ((day, _), _, _) => not before.is_final(day))
  kept = tx.keeps_rule("only a cleared day's outages and revised flows change", holds)
  proved require kept
}

inline fn check_who_revises(before: State, after: State, edit tx: Tx) {
  may_revise_link = after.link_revisions.all_changes(before.link_revisions, (day, _, _) => {
    is_operator(tx) and after.link.has(day) and before.is_revisable(day)
  })

  holds = may_revise_link
    and after.revisions.all_changes(before.revisions, ((day, name), _, row) => {
      is_operator(tx)
        and after.link_revisions.has(day)
        and before.is_revisable(day)
        and (row is none or row?.owner == name)
    })

  kept = tx.keeps_rule(
    "the operator revises the last two days, and each trader owns their revised flows",
    holds,
  )
  proved require kept
}

// This isn't a `where` on Reduction, since older data may break it. Revising a day saves the
// outages that it already had again.
inline fn check_directions(before: State, after: State, edit tx: Tx) {
  in_terms = after.terms.all_changes(before.terms, (_, _, row) => {
    all_limit_something(row?.reductions else [])
  })

  holds = in_terms and after.link_revisions.all_changes(before.link_revisions, (day, _, _) => {
    after.outages_on(day) == before.outages_on(day) or all_limit_something(after.outages_on(day))
  })

  kept = tx.keeps_rule("each new reduction or outage limits a direction", holds)
  proved require kept
}

fn all_limit_something(reductions: Reductions) -> Bool {
  reductions.all(reduction => (reduction.forward else reduction.reverse) is not none)
}

// The flows of a day that's being published.

fn check_published_limits(before: State, after: State, edit tx: Tx) {
  holds = after.link.all_changes(before.link, (day, _, _) => after.is_published_within_limits(day))
  tx.guard_rule("the link keeps to its capacity and ramp limits", holds)
}

fn State.is_published_within_limits(self, day: Day) -> Bool {
  terms = @terms.get(day) else return false
  published = @link.get(day) else return false
  if published.periods.size != terms.period_count(day) { return false }

  var previous = @link_closing(calendar.previous_day(day))
  for t, period in published.periods {
    if not terms.capacity_in(t + 1).holds(period.flow) { return false }
    if period.flow - previous > terms.ramp.up or previous - period.flow > terms.ramp.down {
      return false
    }

    previous = period.flow
  }

  true
}

fn check_published_totals(before: State, after: State, edit tx: Tx) {
  holds = after.link.all_changes(before.link, (day, _, _) => {
    allowed = after.schedules.all().under(day).values().map(stored => opened(stored).allowed)
    after.link.get(day) is some(link) and is_sum_of(link.periods.map(p => p.flow), allowed)
  })

  tx.guard_rule("the traders' flows add up to the link's", holds)
}

fn check_published_openings(before: State, after: State, edit tx: Tx) {
  holds = after.link.all_changes(before.link, (day, _, _) => {
    closings = before.nonzero_flows(before.last_cleared(), (_, revised) => revised.closing())
    after.nonzero_flows(day, (published, _) => published.opening) == closings
      and (closings.is_empty() or before.last_cleared() == calendar.previous_day(day))
  })

  tx.guard_rule("each trader starts a day with the flow that they had at midnight", holds)
}

// The revised flows.

fn changes_a_revision(before: State, after: State) -> Bool {
  has_changed(before.link_revisions, after.link_revisions)
    or has_changed(before.revisions, after.revisions)
}

// `all_changes` tests only the rows that were added, edited or removed, so it can pass a test that
// is always false only if there are none. Comparing the tables would read every row.
fn has_changed<K: store.SavedKey, V: Copy + Owned + Equal>(
  before: store.Table<K, V>,
  after: store.Table<K, V>,
) -> Bool {
  not after.all_changes(before, (_, _, _) => false)
}

fn check_revised_day(state: State, day: Day, edit tx: Tx) {
  revised = state.revised_link(day) else return
  tx.guard_rule(
    "the revised link keeps within its published flow, the outages and the ramp limits",
    state.is_revised_within_limits(day, revised),
  )

  flows = state.traders_on(day).map(name => state.opened_schedules(day, name).1.flows)
  adds_up = is_sum_of(revised.periods.map(p => p.flow), flows)
  tx.guard_rule("the traders' revised flows add up to the link's", adds_up)

  openings = state.nonzero_flows(day, (_, revision) => revision.opening)
  closings = state.nonzero_flows(calendar.previous_day(day), (_, revision) => revision.closing())
  tx.guard_rule("each trader's revised flow carries over at midnight", openings == closings)
}

fn State.is_revised_within_limits(self, day: Day, revised: LinkRevision) -> Bool {
  terms = @terms.get(day) else return false
  published = @link.get(day) else return false
  if revised.periods.size != published.periods.size { return false }

  var previous = @link_closing(calendar.previous_day(day))
  for t, period in revised.periods {
    (flow, capacity) = (period.flow, outage_capacity(revised.outages, t + 1))
    if not is_up_to(flow, published.periods[t].flow) or not capacity.holds(flow) { return false }
    if flow - previous > terms.ramp.up and flow != -capacity.reverse { return false }
    if previous - flow > terms.ramp.down and flow != capacity.forward { return false }
    previous = flow
  }

  true
}

// What the checks of published and revised flows share.

fn is_sum_of(link_flows: [Flow], traders_flows: [List<Flow>]) -> Bool {
  for t, flow in link_flows {
    if traders_flows.sum(flows => Int(flows[t])) != flow { return false }
  }

  true
}

// Only the rules may call this.
fn opened<T: Copy + Owned>(stored: Private<T>) -> T {
  stored.read(private_rows.read_as(stored.owner)) else panic("an owner can read their row")
}

fn State.opened_schedules(self, day: Day, name: Str) -> (Schedule, Revision) {
  published = @schedules.get((day, name)).map(stored => opened(stored))
  revised = @revisions.get((day, name)).map(stored => opened(stored))
  both_schedules(published, revised) else panic("that trader has a part in the day")
}

// Picks a flow from each trader's schedules for a day, and returns those that aren't 0.
fn State.nonzero_flows(self, on: Day?, pick: fn(Schedule, Revision) -> Flow) -> Map<Text, Flow> {
  var flows = Map<Text, Flow>()
  day = on else return flows
  for name in @traders_on(day) {
    (published, revised) = @opened_schedules(day, name)
    flow = pick(published, revised)
    if flow != 0 { flows[name] = flow }
  }

  flows
}
