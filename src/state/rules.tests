// These tests break each rule in `State.rules` on purpose. The routes never do, so nothing else
// would notice if a rule were weakened or removed.
import time
import ../period { Capacity, Megawatts, Ramp }
import ../terms { Reduction }

const monday: Day = time.Date { year: 2027, month: 3, day: 1 }
const tuesday: Day = time.Date { year: 2027, month: 3, day: 2 }
const wednesday: Day = time.Date { year: 2027, month: 3, day: 3 }

const hourly = Terms {
  period_minutes: 60,
  capacity: Capacity { forward: 150, reverse: 120 },
  ramp: Ramp { up: 100, down: 80 },
  shares: Map.of_pairs([("ann", 1), ("bo", 1)]),
}

// Returns whether the rules let this member make the edit. Ann's member id is "ann-id".
fn is_allowed(before: State, member_id: Str, make_edit: fn(edit State)) -> Bool {
  role = if member_id == "operator" { operator_role } else { 0 }
  var after = copy before, tx = saved_state.fake_tx(member_id, Moment.epoch(), role)
  make_edit(edit after)
  saved_state.run_rules(before, after, edit tx)
  tx.broken_rule is none
}

fn with_traders() -> State {
  var state = State {}
  state.traders.insert("ann-id", Trader { name: "ann" })
  state.traders.insert("bo-id", Trader { name: "bo" })
  state
}

test "only the operator adds a trader, and none is renamed or removed" {
  (before, cy) = (with_traders(), Trader { name: "cy" })
  expect is_allowed(before, "operator", state => state.traders.insert("cy-id", cy))
  expect not is_allowed(before, "ann-id", state => state.traders.insert("cy-id", cy))
  expect not is_allowed(before, "operator", state => state.traders.put("ann-id", cy))
  expect not is_allowed(before, "operator", state => state.traders.remove("ann-id"))
}

test "only the operator sets terms" {
  expect is_allowed(with_traders(), "operator", state => state.terms.put(monday, hourly))
  expect not is_allowed(with_traders(), "ann-id", state => state.terms.put(monday, hourly))
}

fn nominate(edit state: State, name: Str, owner: Str) {
  state.nominations.put((monday, name), Private(owner, Nomination { flows: List.filled(24, 10) }))
}

test "only its trader changes a nomination, and none is removed" {
  var before = with_traders()
  expect is_allowed(before, "ann-id", state => nominate(edit state, "ann", "ann"))
  expect not is_allowed(
    before,
    each("bo-id", "operator"),
    state => nominate(edit state, "ann", "ann"),
  )
  expect not is_allowed(before, "ann-id", state => nominate(edit state, "ann", "bo"))

  nominate(edit before, "ann", "ann")
  expect not is_allowed(before, "ann-id", state => state.nominations.remove((monday, "ann")))
}

// Saves a cleared day on which Ann has these flows first, and then keeps the last of them.
fn publish(edit state: State, day: Day, first: [Flow], opening: Flow = 0) {
  flows = List.filled_by(24, t => first[min(t, first.size - 1)])
  periods =
    flows.map(flow => LinkPeriod { requested: flow, flow, usable: hourly.capacity, breached: none })
  state.terms.put(day, hourly)
  state.link.put(day, LinkSchedule { cleared_at: Moment.epoch(), periods })
  state.schedules.put((day, "ann"), Private("ann", Schedule {
    opening,
    requested: flows,
    allowed: flows,
  }))
}

test "the operator clears a day, and each trader owns their schedule" {
  var before = with_traders()
  before.terms.put(monday, hourly)
  expect is_allowed(before, "operator", state => publish(edit state, monday, [10]))
  expect not is_allowed(before, "ann-id", state => publish(edit state, monday, [10]))

  idle = Schedule { opening: 0, requested: List.filled(24, 0), allowed: List.filled(24, 0) }
  expect not is_allowed(
    before,
    "operator",
    state => state.schedules.put((monday, "bo"), Private("bo", idle)),
  )
  expect not is_allowed(before, "operator", state => {
    publish(edit state, monday, [10])
    state.schedules.put((monday, "bo"), Private("ann", idle))
  })
}

// Saves a revision in which Ann has these flows first, and then keeps the last of them.
fn revise(edit state: State, day: Day, first: [Flow], outages: Reductions = [], opening: Flow = 0) {
  flows = List.filled_by(24, t => first[min(t, first.size - 1)])
  periods = flows.map(flow => RevisedPeriod { flow, breached: none })
  state.link_revisions.put(day, LinkRevision { outages, periods })
  state.revisions.put((day, "ann"), Private("ann", Revision { opening, flows }))
}

test "the operator revises the last two days, and each trader owns their revised flows" {
  var before = with_traders()
  publish(edit before, monday, [10])
  expect is_allowed(before, "operator", state => revise(edit state, monday, [10]))
  expect not is_allowed(before, "ann-id", state => revise(edit state, monday, [10]))
  expect not is_allowed(before, "operator", state => revise(edit state, wednesday, [0]))

  idle = Revision { opening: 0, flows: List.filled(24, 0) }
  expect not is_allowed(
    before,
    "operator",
    state => state.revisions.put((monday, "bo"), Private("bo", idle)),
  )

  revise(edit before, monday, [10])
  (member_id, owner) = each(("operator", "bo"), ("operator", "ann"), ("bo-id", "bo"))
  expect is_allowed(
    before,
    member_id,
    state => state.revisions.put((monday, "bo"), Private(owner, idle)),
  ) == (member_id == "operator" and owner == "bo")

  for day in [tuesday, wednesday] { publish(edit before, day, [10], opening: 10) }
  harmless = Reduction { first_period: 1, last_period: 1, forward: 150 }
  expect is_allowed(before, "operator", state => revise(edit state, tuesday, [10], [harmless], 10))
  expect not is_allowed(before, "operator", state => revise(edit state, monday, [10], [harmless]))
  expect not is_allowed(before, "operator", state => state.revisions.remove((monday, "ann")))
}

test "each new reduction or outage limits a direction" {
  (forward, backward): (Megawatts?, Megawatts?) = (each(none, 150), each(none, 0))
  entries: Reductions = [Reduction { first_period: 1, last_period: 1, forward, reverse: backward }]
  is_good = forward is not none or backward is not none
  var before = with_traders()
  publish(edit before, monday, [10])
  reduced = Terms { ..hourly, reductions: entries }
  expect is_allowed(before, "operator", state => state.terms.put(tuesday, reduced)) == is_good
  expect is_allowed(before, "operator", state => revise(edit state, monday, [10], entries))
    == is_good

  // One that's stored already can stay.
  revise(edit before, monday, [10], entries)
  expect is_allowed(before, "operator", state => revise(edit state, monday, [5], entries))
}

test "nothing else about a cleared day changes" {
  var before = with_traders()
  publish(edit before, monday, [10])
  expect not is_allowed(before, "operator", state => publish(edit state, monday, [20]))
  expect not is_allowed(before, "operator", state => state.terms.remove(monday))
  expect not is_allowed(before, "operator", state => state.link.remove(monday))
  expect not is_allowed(before, "ann-id", state => nominate(edit state, "ann", "ann"))

  idle = Schedule { opening: 0, requested: List.filled(24, 0), allowed: List.filled(24, 0) }
  expect not is_allowed(
    before,
    "operator",
    state => state.schedules.put((monday, "bo"), Private("bo", idle)),
  )
}

test "the link keeps to its capacity and ramp limits" {
  var before = with_traders()
  expect is_allowed(before, "operator", state => publish(edit state, monday, [
    100, 150, 70, -10, -90, -120,
  ]))
  bad: List<List<Flow>> = [[101], [-81], [0, 101], [100, 19], [100, 151], [-80, -121]]
  for flows in bad {
    expect not is_allowed(before, "operator", state => publish(edit state, monday, flows))
  }

  publish(edit before, monday, [100])
  expect is_allowed(before, "operator", state => publish(edit state, tuesday, [20], opening: 100))
  expect not is_allowed(
    before,
    "operator",
    state => publish(edit state, tuesday, [19], opening: 100),
  )
}

test "the traders' flows add up to the link's" {
  expect not is_allowed(with_traders(), "operator", state => {
    publish(edit state, monday, [0, 1, 0])
    state.schedules.remove((monday, "ann"))
  })
}

test "each trader starts a day with the flow that they had at midnight" {
  var before = with_traders()
  expect not is_allowed(before, "operator", state => publish(edit state, monday, [10], opening: 1))

  publish(edit before, monday, [30, 10])
  expect is_allowed(before, "operator", state => publish(edit state, tuesday, [0], opening: 10))
  bad: List<(Day, Flow)> = [(tuesday, 0), (tuesday, 30), (wednesday, 0), (wednesday, 10)]
  for (day, opening) in bad {
    expect not is_allowed(before, "operator", state => publish(edit state, day, [0], opening))
  }

  // The link's total is right, but Bo starts with Ann's flow.
  swapped = Schedule { opening: 10, requested: List.filled(24, 0), allowed: List.filled(24, 0) }
  expect not is_allowed(before, "operator", state => {
    publish(edit state, tuesday, [0])
    state.schedules.put((tuesday, "bo"), Private("bo", swapped))
  })
}

test "a day is published from the revised flows of the day before" {
  var before = with_traders()
  publish(edit before, monday, [100, 150])
  revise(edit before, monday, [10], [Reduction { first_period: 1, last_period: 24, forward: 10 }])
  expect is_allowed(before, "operator", state => publish(edit state, tuesday, [0], opening: 10))
  bad: List<(Flow, Flow)> = [(111, 10), (100, 150)]
  for (flow, opening) in bad {
    expect not is_allowed(
      before,
      "operator",
      state => publish(edit state, tuesday, [flow], opening),
    )
  }
}

test "the revised link keeps within its published flow, the outages and the ramp limits" {
  var before = with_traders()
  publish(edit before, monday, [100, 150, 150, 150, 70, -10, -90, -120, -120, -120])
  outages: Reductions = [
    Reduction { first_period: 3, last_period: 3, forward: 20 },
    Reduction { first_period: 9, last_period: 9, reverse: 10 },
  ]

  var flows: List<Flow> = [100, 150, 20, 120, 70, -10, -90, -120, -10, -90]
  expect is_allowed(before, "operator", state => revise(edit state, monday, flows, outages))

  // Over an outage, further than it needs, too fast back, and beyond the published flow.
  (t, bad) = each((2, 21), (8, -11), (2, 19), (8, -9), (3, 121), (9, -91), (9, 1), (1, 151))
  flows[t] = Flow(bad)
  expect not is_allowed(before, "operator", state => revise(edit state, monday, flows, outages))
}

test "the traders' revised flows add up to the link's" {
  var before = with_traders()
  publish(edit before, monday, [10])
  revise(edit before, monday, [5])
  expect not is_allowed(before, "operator", state => state.revisions.remove((monday, "ann")))
}

test "each trader's revised flow carries over at midnight" {
  var before = with_traders()
  publish(edit before, monday, [10])
  publish(edit before, tuesday, [10], opening: 10)
  expect not is_allowed(before, "operator", state => revise(edit state, monday, [5]))

  opening: Flow = each(5, 10)
  expect (opening == 5) == is_allowed(before, "operator", state => {
    revise(edit state, monday, [5])
    revise(edit state, tuesday, [10], [], opening)
  })
}
