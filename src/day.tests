fn limits_of(forward: [period.Megawatts], closing: Capacity = any_flow) -> Limits {
  Limits {
    capacities: forward.map(megawatts => Capacity { forward: megawatts, reverse: 500 }),
    ramp: Ramp { up: 100, down: 200 },
    closing,
  }
}

// Returns the link's flows, when one trader asks for the same flow all day.
fn link_flows(opening: Flow, requested: Flow, limits: Limits) -> List<Flow>? {
  wish = Wish { opening, requested: List.filled(limits.capacities.size, requested), share: 1 }
  schedule([wish], limits).map(periods => periods.map(p => p.outcome.link))
}

test "a trimmed trader catches up, starting from the previous day's flow" {
  expect link_flows(50, 300, limits_of([600, 600, 600, 600])) == some([150, 250, 300, 300])
  expect link_flows(300, -600, limits_of([600; 5])) == some([100, -100, -300, -500, -500])
}

test "the link ramps down in time for an outage, and up again after it" {
  limits = limits_of([600, 600, 600, 600, 0, 600])
  expect link_flows(600, 600, limits) == some([600, 600, 400, 200, 0, 100])
}

test "the day ends where the next one can start" {
  limits = limits_of([600, 600, 600], Capacity { forward: 250, reverse: 0 })
  expect link_flows(600, 600, limits) == some([600, 450, 250])
}

test "a capacity that can't be reached in time has no schedule" {
  expect link_flows(400, 0, limits_of([600, 0])) == some([200, 0])
  expect link_flows(401, 0, limits_of([600, 0])) is none
}

// The rest is a slow model, which finds by trial what the code works out. It calls none of the
// code.

type SmallFlow = Int where -9 <= it <= 9
type SmallLimit = Int where 0 <= it <= 12
type SmallRamp = Int where 0 <= it <= 5
type SmallShare = Int where 0 <= it <= 4
data SmallTrader { opening: SmallFlow, requested: [SmallFlow; 4], share: SmallShare }

// Returns, for each period, every link flow from which the day can be finished.
fn model_possible_flows(limits: Limits) -> List<List<Int>> {
  var possible = List<List<Int>>()
  for capacity in reverse limits.capacities {
    var flows = List<Int>()
    for flow in -Int(capacity.reverse)..=capacity.forward {
      can_go_on = match possible.first() {
        none => -limits.closing.reverse <= flow <= limits.closing.forward
        some(next) => next.any(later => -limits.ramp.down <= later - flow <= limits.ramp.up)
      }

      if can_go_on { flows.push(flow) }
    }

    possible.insert(0, flows)
  }

  possible
}

// Tries every rate until one uses up the room, and then rounds up the largest remainders.
fn model_divide(room: Int, wanted: [Int], shares: [Int]) -> List<Int> {
  everyone = List.filled_by(wanted.size, i => i)
  for per in 1..=shares.sum() {
    for rate in 0..=room {
      exact = everyone.map(i => min(wanted[i] * per, rate * shares[i]))
      if exact.sum() != room * per { continue }

      var parts = exact.map(part => part / per)
      for i in everyone.sorted_by(j => -(exact[j] % per)) {
        if parts.sum() < room { parts[i] += 1 }
      }

      return parts
    }
  }

  // Those who have shares can't use it all.
  met = everyone.map(i => if shares[i] > 0 { wanted[i] } else { 0 })
  rest = model_divide(room - met.sum(), everyone.map(i => wanted[i] - met[i]), shares.map(_ => 1))
  everyone.map(i => met[i] + rest[i])
}

// Returns every trader's flow in each period.
fn model_schedule(wishes: [Wish], limits: Limits) -> List<List<Int>>? {
  var flows = wishes.map(wish => Int(wish.opening)), result = List<List<Int>>()
  for t, possible in model_possible_flows(limits) {
    requested = wishes.map(wish => Int(wish.requested[t]))
    (previous, total) = (flows.sum(), requested.sum())
    in_reach = possible.filter(flow => -limits.ramp.down <= flow - previous <= limits.ramp.up)
    link = try in_reach.min_by(flow => (flow - total).abs())
    if link == total {
      flows = requested
    } else {
      sign = (total - link).sign()
      is_ramp = link == previous + if sign > 0 { limits.ramp.up } else { -limits.ramp.down }
      wanted = List.filled_by(wishes.size, i => {
        max(sign * (requested[i] - if is_ramp { flows[i] } else { 0 }), 0)
      })

      room = wanted.sum() - (total - link).abs()
      granted = model_divide(room, wanted, wishes.map(wish => Int(wish.share)))
      flows = List.filled_by(wishes.size, i => requested[i] - sign * (wanted[i] - granted[i]))
    }

    result.push(flows)
  }

  result
}

test "a day's schedule agrees with the model" (
  traders: [SmallTrader; 4],
  capacities: [(SmallLimit, SmallLimit); 4],
  ramp: (SmallRamp, SmallRamp),
  closing: (SmallLimit, SmallLimit),
) {
  wishes = traders.map(trader => Wish {
    opening: trader.opening,
    requested: trader.requested.map(flow => Flow(flow)),
    share: trader.share,
  })

  limits = Limits {
    capacities: capacities.map(pair => Capacity { forward: pair.0, reverse: pair.1 }),
    ramp: Ramp { up: ramp.0, down: ramp.1 },
    closing: Capacity { forward: closing.0, reverse: closing.1 },
  }

  flows = schedule(wishes, limits)
    .map(periods => periods.map(p => p.outcome.flows.map(flow => Int(flow))))
  expect flows == model_schedule(wishes, limits)
}
