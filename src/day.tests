import ./day_model

fn limits_of(forward: [period.Megawatts], closing_range: Capacity = any_flow) -> Limits {
  Limits {
    capacities: forward.map(megawatts => Capacity { forward: megawatts, reverse: 500 }),
    ramp: Ramp { up: 100, down: 200 },
    closing_range,
  }
}

// Returns the link's flows, when one trader asks for the same flow all day.
fn link_flows(opening: Flow, requested: Flow, limits: Limits) -> List<Flow>? {
  wish = Wish { opening, requested: List.filled(limits.capacities.size, requested), share: 1 }
  schedule([wish], limits).map(periods => periods.map(p => p.outcome.link))
}

test "a trimmed trader catches up, starting from the previous day's flow" {
  expect link_flows(50, 300, limits_of([600, 600, 600, 600])) == some([150, 250, 300, 300])
  expect link_flows(300, -600, limits_of([600; 5])) == some([100, -100, -300, -500, -500])
}

test "the link ramps down in time for an outage, and up again after it" {
  limits = limits_of([600, 600, 600, 600, 0, 600])
  expect link_flows(600, 600, limits) == some([600, 600, 400, 200, 0, 100])
}

test "the day ends where the next one can start" {
  limits = limits_of([600, 600, 600], Capacity { forward: 250, reverse: 0 })
  expect link_flows(600, 600, limits) == some([600, 450, 250])
}

test "a capacity that can't be reached in time has no schedule" {
  expect link_flows(400, 0, limits_of([600, 0])) == some([200, 0])
  expect link_flows(401, 0, limits_of([600, 0])) is none
}

test "without looking ahead, the link drops to a capacity at once, and ramps back" {
  limits = limits_of([600, 50, 600, 600])
  wish = Wish { opening: 600, requested: List.filled(4, 600), share: 1 }
  periods = settle_in_turn([wish], limits.capacities, limits.ramp)
  expect periods.map(p => p.outcome.link) == [600, 50, 150, 250]
}

type SmallFlow = Int where -9 <= it <= 9
type SmallLimit = Int where 0 <= it <= 12
type SmallRamp = Int where 0 <= it <= 5
type SmallShare = Int where 0 <= it <= 4
type SmallTarget = Int where 0 <= it <= 5

data SmallTrader {
  opening: SmallFlow,
  requested: [SmallFlow; 4],
  share: SmallShare,
  return_target: (SmallTarget, SmallTarget)?,
}

fn wish_of(trader: SmallTrader) -> Wish {
  Wish {
    opening: trader.opening,
    requested: trader.requested.map(flow => Flow(flow)),
    share: trader.share,
    return_target: trader.return_target.map(pair => Capacity { forward: pair.0, reverse: pair.1 }),
  }
}

test "a day's schedule agrees with the model" (
  traders: [SmallTrader; 4],
  capacities: [(SmallLimit, SmallLimit); 4],
  ramp: (SmallRamp, SmallRamp),
  closing_range: (SmallLimit, SmallLimit),
) {
  wishes = traders.map(trader => wish_of(trader))
  limits = Limits {
    capacities: capacities.map(pair => Capacity { forward: pair.0, reverse: pair.1 }),
    ramp: Ramp { up: ramp.0, down: ramp.1 },
    closing_range: Capacity { forward: closing_range.0, reverse: closing_range.1 },
  }

  flows = schedule(wishes, limits)
    .map(periods => periods.map(p => p.outcome.flows.map(flow => Int(flow))))
  expect flows == day_model.schedule(wishes, limits)
}

type Crowd = Int where 2 <= it <= 7

// This covers returns and shares of 0 too.
test "traders who are alike stay within a megawatt of each other as they ramp to a flow" (
  trader: SmallTrader,
  crowd: Crowd,
  ramp: (SmallRamp, SmallRamp),
) {
  wish = Wish { ..wish_of(trader), requested: List<Flow>.filled(24, trader.requested[0]) }
  capacities = List.filled(24, any_flow)
  for p in settle_in_turn(List.filled(crowd, wish), capacities, Ramp { up: ramp.0, down: ramp.1 }) {
    flows = p.outcome.flows.sorted()
    expect flows[crowd - 1] - flows[0] <= 1
  }
}
