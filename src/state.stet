// The stored data, and the rules that it follows. Rows are kept in memory, and each change is
// synced to a log on disk before its response is sent.
import server/private_rows { Private }
import server/saved_state { Tx }
import server/store
import ./calendar { Day }
import ./period { Capacity, Flow, Limit, is_up_to }
import ./soundness
import ./terms { Reductions, Terms, outage_capacity }
import ./totals { is_alphabetical }

pub const operator_role = 1

const name_characters = ascii_set("abcdefghijklmnopqrstuvwxyz0123456789-")

pub type TraderName = Text
  where 1 <= it.size <= 40 and it.skip(0, name_characters) == it.size,
    "must be 1 to 40 lower-case letters, digits or hyphens"

// A trader's name never changes, so the other tables use it in their keys.
pub data Trader { name: TraderName }
pub data TraderIndexes { name: store.Index<Text> }

pub TraderIndexes is store.Indexes<Text, Trader> {
  fn add_keys(edit self, _member_id: Text, trader: Trader) { @name.add_unique(trader.name) }
}

// The flow that a trader asks for in each period of a day.
pub data Nomination { flows: List<Flow> }

// What a trader was allowed on a day. `opening` is their revised flow at the end of the day before,
// as it stood at clearing.
pub data Schedule { opening: Flow, requested: List<Flow>, allowed: List<Flow> }
  where not allowed.is_empty() and allowed.size == requested.size

// `requested` is the traders' net request. See day.Period and period.Outcome for the rest.
pub data LinkPeriod { requested: Int, flow: Flow, usable: Capacity, breached: Limit? }
pub data LinkSchedule { cleared_at: Moment, periods: List<LinkPeriod> } where not periods.is_empty()

fn is_sum_of(link_flows: [Flow], traders_flows: [List<Flow>]) -> Bool {
  for t, flow in link_flows {
    if traders_flows.sum(flows => Int(flows[t])) != flow { return false }
  }

  true
}

// What the outages leave a trader with. `opening` is their revised flow at the end of the day
// before.
pub data Revision { opening: Flow, flows: List<Flow> } where not flows.is_empty()

pub fn Revision.closing(self) -> Flow { @flows[@flows.size - 1] }

// A capacity that's `breached` here is an outage's.
pub data RevisedPeriod { flow: Flow, breached: Limit? }

pub data LinkRevision { outages: Reductions, periods: List<RevisedPeriod> }
  where not periods.is_empty()

// Fills in whichever of a trader's two rows is missing. Returns none if they have no part in the
// day.
pub fn both_schedules(published: Schedule?, revised: Revision?) -> (Schedule, Revision)? {
  match (published, revised) {
    (some(schedule), some(revision)) => (schedule, revision)
    (some(schedule), none) =>
      (schedule, Revision { opening: schedule.opening, flows: schedule.allowed })
    (none, some(revision)) => {
      zeros = List<Flow>.filled(revision.flows.size, 0)
      (Schedule { opening: 0, requested: zeros, allowed: zeros }, revision)
    }
    (none, none) => none
  }
}

pub type State {
  // By member id. The operator is a member too, but isn't in this table.
  pub traders: store.Table<Text, Trader, store.InMemory, TraderIndexes> = store.Table(),
  pub terms: store.Table<Day, Terms> = store.Table(),
  pub link: store.Table<Day, LinkSchedule> = store.Table(),  // A day is here once it's cleared.

  // These are by day and trader's name, who is also the row's owner.
  pub nominations: store.Table<(Day, Text), Private<Nomination>> = store.Table(),
  pub schedules: store.Table<(Day, Text), Private<Schedule>> = store.Table(),

  // A day is in these once outages have been recorded for it or for the day before. Until then, its
  // revised flows are the published ones. A trader who only joins a day by being left with a flow
  // has a revision, but no row in `schedules`.
  pub link_revisions: store.Table<Day, LinkRevision> = store.Table(),
  pub revisions: store.Table<(Day, Text), Private<Revision>> = store.Table(),
}

pub State is store.Tables

pub fn State.last_cleared(self) -> Day? {
  claim result == @last_cleared_spec()

  @link.all().reversed().limit(1).keys().first()
}

// Unlike its twin, a proof knows this to return.
pub spec fn State.last_cleared_spec(self) -> Day? { @link.entries().last().map(entry => entry.0) }

// Days are cleared in order, so one that was skipped is final too.
pub fn State.is_final(self, day: Day) -> Bool {
  // The rules and the other claims call this too, so they wouldn't notice a slip in it.
  claim result == any cleared: Day { @link.row(cleared) is not none and day <= cleared }

  @last_cleared() is some(last) and day <= last
}

// Returns whether this is the last cleared day, or the calendar day before that.
pub fn State.is_revisable(self, day: Day) -> Bool {
  @last_cleared() is some(last) and (last == day or last == calendar.day_after(day))
}

pub fn State.outages_on(self, day: Day) -> Reductions { @link_revisions.get(day)?.outages else [] }

// Returns none if the day hasn't been cleared.
pub fn State.revised_link(self, day: Day) -> LinkRevision? {
  claim (result is none) == (@link.row(day) is none)
  claim if result is some(revised) { revised.periods.map(p => p.flow) == @revised_flows(day) }
  claim if result is some(revised) {
    match @link_revisions.row(day) {
      some(stored) => revised == stored
      none => every p in revised.periods { p.breached is none }
    }
  }

  published = try @link.get(day)
  @link_revisions.get(day) else LinkRevision {
    outages: [],
    periods: published.periods.map(p => RevisedPeriod { flow: p.flow, breached: none }),
  }
}

pub spec fn State.published_flows(self, day: Day) -> [Int] {
  published = @link.row(day) else return []
  published.periods.map(p => p.flow)
}

pub spec fn State.revised_flows(self, day: Day) -> [Int] {
  revised = @link_revisions.row(day) else return @published_flows(day)
  revised.periods.map(p => p.flow)
}

// The revised flow that the link ends a day with. Nothing flows on a day that has no schedule.
pub fn State.link_closing(self, day: Day?) -> Flow {
  claim result == @link_closing_spec(day)

  revised = @revised_link(day else return 0) else return 0
  revised.periods[revised.periods.size - 1].flow
}

pub spec fn State.link_closing_spec(self, on: Day?) -> Int {
  day = on else return 0
  if @link.row(day) is none { return 0 }
  flows = @revised_flows(day)
  flows[flows.size - 1]
}

// The flow that the link takes into the next day to be cleared.
pub spec fn State.last_link_closing(self) -> Int { @link_closing_spec(@last_cleared_spec()) }

// Returns everyone who has a published or a revised schedule, in alphabetical order.
pub fn State.traders_on(self, day: Day) -> List<Text> {
  claim is_alphabetical(result)
  claim every name: Text {
    result.has(name)
      == (@schedules.row((day, name)) is not none or @revisions.row((day, name)) is not none)
  }

  Set.of(names_on(@schedules, day) + names_on(@revisions, day)).keys().sorted()
}

pub fn names_on<T: Copy + Owned>(rows: store.Table<(Day, Text), T>, day: Day) -> List<Text> {
  claim every name: Text { result.has(name) == (rows.row((day, name)) is not none) }

  rows.all().under(day).keys().map(((_, name)) => name)
}

fn State.is_within_limits(self, day: Day) -> Bool {
  terms = @terms.get(day) else return false
  published = @link.get(day) else return false
  if published.periods.size != terms.period_count(day) { return false }

  var previous = @link_closing(calendar.previous_day(day))
  for t, period in published.periods {
    if not terms.capacity_in(t + 1).holds(period.flow) { return false }
    if period.flow - previous > terms.ramp.up or previous - period.flow > terms.ramp.down {
      return false
    }

    previous = period.flow
  }

  true
}

fn State.is_revised_within_limits(self, day: Day, revised: LinkRevision) -> Bool {
  terms = @terms.get(day) else return false
  published = @link.get(day) else return false
  if revised.periods.size != published.periods.size { return false }

  var previous = @link_closing(calendar.previous_day(day))
  for t, period in revised.periods {
    (flow, capacity) = (period.flow, outage_capacity(revised.outages, t + 1))
    if not is_up_to(flow, published.periods[t].flow) or not capacity.holds(flow) { return false }
    if flow - previous > terms.ramp.up and flow != -capacity.reverse { return false }
    if previous - flow > terms.ramp.down and flow != capacity.forward { return false }
    previous = flow
  }

  true
}

fn all_limit_something(reductions: Reductions) -> Bool {
  reductions.all(reduction => (reduction.forward else reduction.reverse) is not none)
}

// Only the rules may call this.
fn opened<T: Copy + Owned>(stored: Private<T>) -> T {
  stored.read(private_rows.read_as(stored.owner)) else panic("an owner can read their row")
}

fn State.opened_schedules(self, day: Day, name: Str) -> (Schedule, Revision) {
  published = @schedules.get((day, name)).map(stored => opened(stored))
  revised = @revisions.get((day, name)).map(stored => opened(stored))
  both_schedules(published, revised) else panic("that trader has a part in the day")
}

// Picks a flow from each trader's schedules for a day, and returns those that aren't 0.
fn State.nonzero_flows(self, on: Day?, pick: fn(Schedule, Revision) -> Flow) -> Map<Text, Flow> {
  var flows = Map<Text, Flow>()
  day = on else return flows
  for name in @traders_on(day) {
    (published, revised) = @opened_schedules(day, name)
    flow = pick(published, revised)
    if flow != 0 { flows[name] = flow }
  }

  flows
}

fn State.guard_revised_flows(self, day: Day, edit tx: Tx) {
  revised = @revised_link(day) else return
  tx.guard_rule(
    "the revised link keeps within its published flow, the outages and the ramp limits",
    @is_revised_within_limits(day, revised),
  )

  flows = @traders_on(day).map(name => @opened_schedules(day, name).1.flows)
  adds_up = is_sum_of(revised.periods.map(p => p.flow), flows)
  tx.guard_rule("the traders' revised flows add up to the link's", adds_up)

  openings = @nonzero_flows(day, (_, revision) => revision.opening)
  closings = @nonzero_flows(calendar.previous_day(day), (_, revision) => revision.closing())
  tx.guard_rule("each trader's revised flow carries over at midnight", openings == closings)
}

pub const database = saved_state.Database<State>.new()

pub State is saved_state.Stored {
  keeps_members = true

  // This runs after every change, whichever route made it. If a rule is broken, nothing is saved.
  fn rules(before: State, after: State, edit tx: Tx) {
    // A new table won't compile until it's listed here.
    State { traders, terms, link, nominations, schedules, link_revisions, revisions } = after
    is_operator = tx.role >= operator_role

    only_added = traders.all_changes(before.traders, (_, was, _) => is_operator and was is none)
    kept_only_added =
      tx.keeps_rule("only the operator adds a trader, and none is renamed or removed", only_added)
    proved require kept_only_added

    operator_sets_terms = terms.all_changes(before.terms, (_, _, _) => is_operator)
    kept_operator_sets_terms = tx.keeps_rule("only the operator sets terms", operator_sets_terms)
    proved require kept_operator_sets_terms

    own_nominations = nominations.all_changes(before.nominations, ((_, name), _, row) => {
      traders.get(tx.user_id)?.name == name and row?.owner == name
    })

    kept_own_nominations =
      tx.keeps_rule("only its trader changes a nomination, and none is removed", own_nominations)
    proved require kept_own_nominations

    operator_clears = link.all_changes(before.link, (_, _, _) => is_operator)
      and schedules.all_changes(before.schedules, ((day, name), _, row) => {
        link.has(day) and row?.owner == name
      })

    kept_operator_clears = tx.keeps_rule(
      "the operator clears a day, and each trader owns their schedule",
      operator_clears,
    )
    proved require kept_operator_clears

    stays_final = terms.all_changes(before.terms, (day, _, _) => not before.is_final(day))
      and link.all_changes(before.link, (day, _, _) => not before.is_final(day))
      and nominations.all_changes(before.nominations, ((day, _), _, _) => not before.is_final(day))
      and schedules.all_changes(before.schedules, ((day, _), _, _) => not before.is_final(day))
    kept_stays_final =
      tx.keeps_rule("only a cleared day's outages and revised flows change", stays_final)
    proved require kept_stays_final

    may_revise = link_revisions.all_changes(before.link_revisions, (day, _, _) => {
      is_operator and link.has(day) and before.is_revisable(day)
    })

    operator_revises = may_revise
      and revisions.all_changes(before.revisions, ((day, name), _, row) => {
        is_operator
          and link_revisions.has(day)
          and before.is_revisable(day)
          and (row is none or row?.owner == name)
      })

    kept_operator_revises = tx.keeps_rule(
      "the operator revises the last two days, and each trader owns their revised flows",
      operator_revises,
    )
    proved require kept_operator_revises

    // This isn't a `where` on Reduction, since older data may break it. Revising a day saves the
    // outages that it already had again.
    have_directions = terms.all_changes(before.terms, (_, _, row) => {
      all_limit_something(row?.reductions else [])
    })
      and link_revisions.all_changes(before.link_revisions, (day, _, _) => {
        after.outages_on(day) == before.outages_on(day)
          or all_limit_something(after.outages_on(day))
      })

    kept_have_directions =
      tx.keeps_rule("each new reduction or outage limits a direction", have_directions)
    proved require kept_have_directions

    // `clear` is proved to keep these three. They also cover any other code that publishes a day.
    within_limits = link.all_changes(before.link, (day, _, _) => after.is_within_limits(day))
    tx.guard_rule("the link keeps to its capacity and ramp limits", within_limits)

    adds_up = link.all_changes(before.link, (day, _, _) => {
      allowed = schedules.all().under(day).values().map(stored => opened(stored).allowed)
      link.get(day) is some(published) and is_sum_of(published.periods.map(p => p.flow), allowed)
    })

    tx.guard_rule("the traders' flows add up to the link's", adds_up)

    carried_over = link.all_changes(before.link, (day, _, _) => {
      closings = before.nonzero_flows(before.last_cleared(), (_, revised) => revised.closing())
      after.nonzero_flows(day, (published, _) => published.opening) == closings
        and (closings.is_empty() or before.last_cleared() == calendar.previous_day(day))
    })

    tx.guard_rule("each trader starts a day with the flow that they had at midnight", carried_over)

    // The same goes for `outages.record`, and any other code that revises a day.
    revises_nothing = link_revisions.all_changes(before.link_revisions, (_, _, _) => false)
      and revisions.all_changes(before.revisions, (_, _, _) => false)
    if not revises_nothing and after.last_cleared() is some(last) {
      after.guard_revised_flows(last, edit tx)
      if calendar.previous_day(last) is some(eve) { after.guard_revised_flows(eve, edit tx) }
    }

    // Only the tests that break a rule on purpose skip this proof.
    if not tx.skips_proof {
      proved require if soundness.is_sound(before) { soundness.is_sound(after) }
    }
  }
}
