// The checks on every write. rules.tests breaks each of them on purpose.
part of state

fn is_sum_of(link_flows: [Flow], traders_flows: [List<Flow>]) -> Bool {
  for t, flow in link_flows {
    if traders_flows.sum(flows => Int(flows[t])) != flow { return false }
  }

  true
}

fn State.is_within_limits(self, day: Day) -> Bool {
  terms = @terms.get(day) else return false
  published = @link.get(day) else return false
  if published.periods.size != terms.period_count(day) { return false }

  var previous = @link_closing(calendar.previous_day(day))
  for t, period in published.periods {
    if not terms.capacity_in(t + 1).holds(period.flow) { return false }
    if period.flow - previous > terms.ramp.up or previous - period.flow > terms.ramp.down {
      return false
    }

    previous = period.flow
  }

  true
}

fn State.is_revised_within_limits(self, day: Day, revised: LinkRevision) -> Bool {
  terms = @terms.get(day) else return false
  published = @link.get(day) else return false
  if revised.periods.size != published.periods.size { return false }

  var previous = @link_closing(calendar.previous_day(day))
  for t, period in revised.periods {
    (flow, capacity) = (period.flow, outage_capacity(revised.outages, t + 1))
    if not is_up_to(flow, published.periods[t].flow) or not capacity.holds(flow) { return false }
    if flow - previous > terms.ramp.up and flow != -capacity.reverse { return false }
    if previous - flow > terms.ramp.down and flow != capacity.forward { return false }
    previous = flow
  }

  true
}

fn all_limit_something(reductions: Reductions) -> Bool {
  reductions.all(reduction => (reduction.forward else reduction.reverse) is not none)
}

// Only the rules may call this.
fn opened<T: Copy + Owned>(stored: Private<T>) -> T {
  stored.read(private_rows.read_as(stored.owner)) else panic("an owner can read their row")
}

fn State.opened_schedules(self, day: Day, name: Str) -> (Schedule, Revision) {
  published = @schedules.get((day, name)).map(stored => opened(stored))
  revised = @revisions.get((day, name)).map(stored => opened(stored))
  both_schedules(published, revised) else panic("that trader has a part in the day")
}

// Picks a flow from each trader's schedules for a day, and returns those that aren't 0.
fn State.nonzero_flows(self, on: Day?, pick: fn(Schedule, Revision) -> Flow) -> Map<Text, Flow> {
  var flows = Map<Text, Flow>()
  day = on else return flows
  for name in @traders_on(day) {
    (published, revised) = @opened_schedules(day, name)
    flow = pick(published, revised)
    if flow != 0 { flows[name] = flow }
  }

  flows
}

fn State.guard_revised_flows(self, day: Day, edit tx: Tx) {
  revised = @revised_link(day) else return
  tx.guard_rule(
    "the revised link keeps within its published flow, the outages and the ramp limits",
    @is_revised_within_limits(day, revised),
  )

  flows = @traders_on(day).map(name => @opened_schedules(day, name).1.flows)
  adds_up = is_sum_of(revised.periods.map(p => p.flow), flows)
  tx.guard_rule("the traders' revised flows add up to the link's", adds_up)

  openings = @nonzero_flows(day, (_, revision) => revision.opening)
  closings = @nonzero_flows(calendar.previous_day(day), (_, revision) => revision.closing())
  tx.guard_rule("each trader's revised flow carries over at midnight", openings == closings)
}

pub State is saved_state.Stored {
  keeps_members = true

  // This runs after every change, whichever route made it. If a rule is broken, nothing is saved.
  fn rules(before: State, after: State, edit tx: Tx) {
    // A new table won't compile until it's listed here.
    State { traders, terms, link, nominations, schedules, link_revisions, revisions } = after
    is_operator = tx.role >= operator_role

    only_added = traders.all_changes(before.traders, (_, was, _) => is_operator and was is none)
    kept_only_added =
      tx.keeps_rule("only the operator adds a trader, and none is renamed or removed", only_added)
    proved require kept_only_added

    operator_sets_terms = terms.all_changes(before.terms, (_, _, _) => is_operator)
    kept_operator_sets_terms = tx.keeps_rule("only the operator sets terms", operator_sets_terms)
    proved require kept_operator_sets_terms

    own_nominations = nominations.all_changes(before.nominations, ((_, name), _, row) => {
      traders.get(tx.user_id)?.name == name and row?.owner == name
    })

    kept_own_nominations =
      tx.keeps_rule("only its trader changes a nomination, and none is removed", own_nominations)
    proved require kept_own_nominations

    operator_clears = link.all_changes(before.link, (_, _, _) => is_operator)
      and schedules.all_changes(before.schedules, ((day, name), _, row) => {
        link.has(day) and row?.owner == name
      })

    kept_operator_clears = tx.keeps_rule(
      "the operator clears a day, and each trader owns their schedule",
      operator_clears,
    )
    proved require kept_operator_clears

    stays_final = terms.all_changes(before.terms, (day, _, _) => not before.is_final(day))
      and link.all_changes(before.link, (day, _, _) => not before.is_final(day))
      and nominations.all_changes(before.nominations, ((day, _), _, _) => not before.is_final(day))
      and schedules.all_changes(before.schedules, ((day, _), _, _) => not before.is_final(day))
    kept_stays_final =
      tx.keeps_rule("only a cleared day's outages and revised flows change", stays_final)
    proved require kept_stays_final

    may_revise = link_revisions.all_changes(before.link_revisions, (day, _, _) => {
      is_operator and link.has(day) and before.is_revisable(day)
    })

    operator_revises = may_revise
      and revisions.all_changes(before.revisions, ((day, name), _, row) => {
        is_operator
          and link_revisions.has(day)
          and before.is_revisable(day)
          and (row is none or row?.owner == name)
      })

    kept_operator_revises = tx.keeps_rule(
      "the operator revises the last two days, and each trader owns their revised flows",
      operator_revises,
    )
    proved require kept_operator_revises

    // This isn't a `where` on Reduction, since older data may break it. Revising a day saves the
    // outages that it already had again.
    have_directions = terms.all_changes(before.terms, (_, _, row) => {
      all_limit_something(row?.reductions else [])
    })
      and link_revisions.all_changes(before.link_revisions, (day, _, _) => {
        after.outages_on(day) == before.outages_on(day)
          or all_limit_something(after.outages_on(day))
      })

    kept_have_directions =
      tx.keeps_rule("each new reduction or outage limits a direction", have_directions)
    proved require kept_have_directions

    // `clear` is proved to keep these three. They also cover any other code that publishes a day.
    within_limits = link.all_changes(before.link, (day, _, _) => after.is_within_limits(day))
    tx.guard_rule("the link keeps to its capacity and ramp limits", within_limits)

    adds_up = link.all_changes(before.link, (day, _, _) => {
      allowed = schedules.all().under(day).values().map(stored => opened(stored).allowed)
      link.get(day) is some(published) and is_sum_of(published.periods.map(p => p.flow), allowed)
    })

    tx.guard_rule("the traders' flows add up to the link's", adds_up)

    carried_over = link.all_changes(before.link, (day, _, _) => {
      closings = before.nonzero_flows(before.last_cleared(), (_, revised) => revised.closing())
      after.nonzero_flows(day, (published, _) => published.opening) == closings
        and (closings.is_empty() or before.last_cleared() == calendar.previous_day(day))
    })

    tx.guard_rule("each trader starts a day with the flow that they had at midnight", carried_over)

    // The same goes for `outages.record`, and any other code that revises a day.
    revises_nothing = link_revisions.all_changes(before.link_revisions, (_, _, _) => false)
      and revisions.all_changes(before.revisions, (_, _, _) => false)
    if not revises_nothing and after.last_cleared() is some(last) {
      after.guard_revised_flows(last, edit tx)
      if calendar.previous_day(last) is some(eve) { after.guard_revised_flows(eve, edit tx) }
    }

    // Only the tests that break a rule on purpose skip this proof.
    if not tx.skips_proof {
      proved require if soundness.is_sound(before) { soundness.is_sound(after) }
    }
  }
}
