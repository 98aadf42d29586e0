// Looks things up in the stored data. Nothing here opens a private row.
part of state

pub fn State.last_cleared(self) -> Day? {
  claim result == @last_cleared_spec()

  @link.all().reversed().limit(1).keys().first()
}

// Unlike its twin, a proof knows this to return.
pub spec fn State.last_cleared_spec(self) -> Day? { @link.entries().last().map(entry => entry.0) }

// Days are cleared in order, so one that was skipped is final too.
pub fn State.is_final(self, day: Day) -> Bool {
  // The rules and the other claims call this too, so they wouldn't notice a slip in it.
  claim result == any cleared: Day { @link.row(cleared) is not none and day <= cleared }

  @last_cleared() is some(last) and day <= last
}

// Returns whether this is the last cleared day, or the calendar day before that.
pub fn State.is_revisable(self, day: Day) -> Bool {
  @last_cleared() is some(last) and (last == day or last == calendar.day_after(day))
}

pub fn State.outages_on(self, day: Day) -> Reductions { @link_revisions.get(day)?.outages else [] }

// Returns none if the day hasn't been cleared.
pub fn State.revised_link(self, day: Day) -> LinkRevision? {
  claim (result is none) == (@link.row(day) is none)
  claim if result is some(revised) { revised.periods.map(p => p.flow) == @revised_flows(day) }
  claim if result is some(revised) {
    match @link_revisions.row(day) {
      some(stored) => revised == stored
      none => every p in revised.periods { p.breached is none }
    }
  }

  published = try @link.get(day)
  @link_revisions.get(day) else LinkRevision {
    outages: [],
    periods: published.periods.map(p => RevisedPeriod { flow: p.flow, breached: none }),
  }
}

pub spec fn State.published_flows(self, day: Day) -> [Int] {
  published = @link.row(day) else return []
  published.periods.map(p => p.flow)
}

pub spec fn State.revised_flows(self, day: Day) -> [Int] {
  revised = @link_revisions.row(day) else return @published_flows(day)
  revised.periods.map(p => p.flow)
}

// The revised flow that the link ends a day with. Nothing flows on a day that has no schedule.
pub fn State.link_closing(self, day: Day?) -> Flow {
  claim result == @link_closing_spec(day)

  revised = @revised_link(day else return 0) else return 0
  revised.periods[revised.periods.size - 1].flow
}

pub spec fn State.link_closing_spec(self, on: Day?) -> Int {
  day = on else return 0
  if @link.row(day) is none { return 0 }
  flows = @revised_flows(day)
  flows[flows.size - 1]
}

// The flow that the link takes into the next day to be cleared.
pub spec fn State.last_link_closing(self) -> Int { @link_closing_spec(@last_cleared_spec()) }

// Returns everyone who has a published or a revised schedule, in alphabetical order.
pub fn State.traders_on(self, day: Day) -> List<Text> {
  claim is_alphabetical(result)
  claim every name: Text {
    result.has(name)
      == (@schedules.row((day, name)) is not none or @revisions.row((day, name)) is not none)
  }

  Set.of(names_on(@schedules, day) + names_on(@revisions, day)).keys().sorted()
}

pub fn names_on<T: Copy + Owned>(rows: store.Table<(Day, Text), T>, day: Day) -> List<Text> {
  claim every name: Text { result.has(name) == (rows.row((day, name)) is not none) }

  rows.all().under(day).keys().map(((_, name)) => name)
}

// Fills in whichever of a trader's two rows is missing. Returns none if they have no part in the
// day.
pub fn both_schedules(published: Schedule?, revised: Revision?) -> (Schedule, Revision)? {
  match (published, revised) {
    (some(schedule), some(revision)) => (schedule, revision)
    (some(schedule), none) =>
      (schedule, Revision { opening: schedule.opening, flows: schedule.allowed })
    (none, some(revision)) => {
      zeros = List<Flow>.filled(revision.flows.size, 0)
      (Schedule { opening: 0, requested: zeros, allowed: zeros }, revision)
    }
    (none, none) => none
  }
}
