// Works forward through a day, settling each period from the one before.
import ./period { Capacity, Flow, Outcome, Position, Ramp, is_settled, is_within_limits }
import ./sharing { Share }

// `capacities` has one item for each period. The last period's flow also has to be within
// `closing_range`, so that the next day can follow on from it.
pub data Limits { capacities: List<Capacity>, ramp: Ramp, closing_range: Capacity }
  where not capacities.is_empty()

// One trader's flow in the last period of the day before, and what they ask for in each of today's.
// See period.Position for `return_target`.
pub data Wish {
  opening: Flow,
  requested: List<Flow>,
  share: Share,
  return_target: Capacity? = none,
}

// `usable` is the period's capacity, or less if the link has to ramp toward a lower one.
pub data Period { positions: List<Position>, usable: Capacity, outcome: Outcome }

pub const any_flow = Capacity { forward: 100_000, reverse: 100_000 }

// Returns the flows from which one step can bring the link within `target`.
fn one_step_from(target: Capacity, ramp: Ramp) -> Capacity {
  Capacity {
    forward: min(target.forward + ramp.down, any_flow.forward),
    reverse: min(target.reverse + ramp.up, any_flow.reverse),
  }
}

// Says that the link could carry these flows, one for each period, after a flow of `opening`.
pub spec fn is_safe(flows: [Int], opening: Int, limits: Limits) -> Bool {
  flows.size == limits.capacities.size
    and limits.closing_range.holds_spec(flows[flows.size - 1])
    and every t, flow in flows {
      is_within_limits(
        if t == 0 { opening } else { flows[t - 1] },
        flow,
        limits.capacities[t],
        limits.ramp,
      )
    }
}

// Says that `usable[t]` is as much of period t's capacity as leaves a way to the next period's.
pub spec fn is_usable_at(usable: [Capacity], t: Int, limits: Limits) -> Bool {
  is_last = t == usable.size - 1
  forward = if is_last {
    limits.closing_range.forward
  } else {
    usable[t + 1].forward + limits.ramp.down
  }

  backward = if is_last {
    limits.closing_range.reverse
  } else {
    usable[t + 1].reverse + limits.ramp.up
  }

  usable[t].forward == min(limits.capacities[t].forward, forward)
    and usable[t].reverse == min(limits.capacities[t].reverse, backward)
}

// Working only forward would meet a drop in capacity too late to ramp down for it. So this first
// works backward, to find the flows in each period from which the rest of the day is possible.
pub fn Limits.usable(self) -> List<Capacity> {
  claim result.size == @capacities.size
  claim every t in 0..result.size { is_usable_at(result, t, self) }

  var usable = copy @capacities, allowed_by_next = @closing_range
  for t, capacity in reverse @capacities {
    invariant allowed_by_next
      == if t == usable.size { @closing_range } else { one_step_from(usable[t], @ramp) }

    usable[t] = Capacity {
      forward: min(capacity.forward, allowed_by_next.forward),
      reverse: min(capacity.reverse, allowed_by_next.reverse),
    }

    allowed_by_next = one_step_from(usable[t], @ramp)
  }

  usable
}

// Returns the flows that the day before may end with.
pub fn Limits.opening_range(self) -> Capacity { one_step_from(@usable()[0], @ramp) }

// Looking ahead rules out only what's impossible: every safe schedule is within the usable
// capacities, and starts within the opening range.
pub proof fn only_the_impossible_is_ruled_out(limits: Limits, opening: Flow, flows: [Int]) {
  require is_safe(flows, opening, limits)
  claim every t, flow in flows { limits.usable()[t].holds_spec(flow) }
  claim limits.opening_range().holds_spec(opening)
}

// The link's flows, if it ramps from `opening` toward 0 as fast as it may.
pub spec fn toward_zero(opening: Int, ramp: Ramp, count: Int) -> [Int] {
  claim result.size == max(count, 0)
  claim every t, flow in result {
    flow == step_toward_zero(if t == 0 { opening } else { result[t - 1] }, ramp)
  }

  if count <= 0 { return [] }
  earlier = toward_zero(opening, ramp, count - 1)
  earlier + [step_toward_zero(earlier.last() else opening, ramp)]
}

spec fn step_toward_zero(flow: Int, ramp: Ramp) -> Int {
  if flow > 0 { max(flow - ramp.down, 0) } else { min(flow + ramp.up, 0) }
}

// From every flow in the opening range, there's a safe schedule.
pub proof fn the_rest_is_possible(limits: Limits, opening: Int) {
  require limits.opening_range().holds_spec(opening)

  spec flows = toward_zero(opening, limits.ramp, limits.capacities.size)
  claim is_safe(flows, opening, limits)

  prove every t in 0..flows.size { limits.usable()[t].holds_spec(flows[t]) }
}

// Says that period `t` starts from each trader's flow in the period before, and their request.
pub spec fn follows_on(periods: [Period], t: Int, wishes: [Wish]) -> Bool {
  periods[t].positions.size == wishes.size and every i, wish in wishes {
    position = periods[t].positions[i]
    position.requested == wish.requested[t]
      and position.share == wish.share
      and position.return_target == wish.return_target
      and position.previous == if t == 0 { wish.opening } else { periods[t - 1].outcome.flows[i] }
  }
}

// Says that each period is settled from the one before, under its own capacity.
pub spec fn is_settled_in_turn(
  periods: [Period],
  wishes: [Wish],
  capacities: [Capacity],
  ramp: Ramp,
) -> Bool {
  periods.size == capacities.size
    and (every wish in wishes { wish.requested.size == periods.size })
    and (every p in periods { p.outcome.flows.size == wishes.size })
    and every t, p in periods {
      is_settled(p.outcome, p.positions, p.usable, ramp)
        and p.usable == capacities[t]
        and follows_on(periods, t, wishes)
    }
}

// Says all that's promised of one day.
pub spec fn is_schedule(periods: [Period], wishes: [Wish], limits: Limits) -> Bool {
  is_safe(periods.map(p => p.outcome.link), wishes.sum(wish => wish.opening), limits)
    and is_settled_in_turn(periods, wishes, limits.usable(), limits.ramp)
}

// Returns none if no schedule can get from the traders' opening flows to the day's capacity in
// time.
pub fn schedule(wishes: [Wish], limits: Limits) -> List<Period>? {
  require every wish in wishes { wish.requested.size == limits.capacities.size }
  spec opening = wishes.sum(wish => wish.opening)
  claim (result is not none) == limits.opening_range().holds_spec(opening)
  claim if result is some(periods) { is_schedule(periods, wishes, limits) }

  if not limits.opening_range().holds(wishes.sum(wish => Int(wish.opening))) { return none }
  periods = settle_in_turn(wishes, limits.usable(), limits.ramp)
  proof never_has_to_drop(periods, wishes, limits)
  periods
}

// This doesn't look ahead, so the link drops at once to a capacity that's more than a step away.
pub fn settle_in_turn(wishes: [Wish], capacities: [Capacity], ramp: Ramp) -> List<Period> {
  require every wish in wishes { wish.requested.size == capacities.size }
  claim is_settled_in_turn(result, wishes, capacities, ramp)

  var flows = wishes.map(wish => wish.opening), periods = List<Period>()
  var odd_counts = List.filled(wishes.size, 0)
  for t, usable in capacities {
    invariant flows
      == if t == 0 { wishes.map(wish => wish.opening) } else { periods[t - 1].outcome.flows }

    positions = List.filled_by(wishes.size, i => {
      Wish { requested, share, return_target, .. } = wishes[i]
      Position { previous: flows[i], requested: requested[t], share, return_target }
    })

    outcome = period.settle(positions, usable, ramp, edit odd_counts)
    flows = outcome.flows
    periods.push(Period { positions, usable, outcome })
  }

  periods
}

// The link's flow in the period before `t`.
pub spec fn link_before(periods: [Period], t: Int, wishes: [Wish]) -> Int {
  if t == 0 { wishes.sum(wish => wish.opening) } else { periods[t - 1].outcome.link }
}

// Each period starts from the link's flow in the one before, and nets the traders' requests.
pub proof fn positions_add_up(
  periods: [Period],
  wishes: [Wish],
  capacities: [Capacity],
  ramp: Ramp,
) {
  require is_settled_in_turn(periods, wishes, capacities, ramp)
  claim every t, p in periods {
    p.positions.sum(position => position.previous) == link_before(periods, t, wishes)
      and p.positions.sum(position => position.requested) == wishes.sum(wish => wish.requested[t])
  }
}

// Having looked ahead, the link is always within a step of the next period's capacity.
proof fn never_has_to_drop(periods: [Period], wishes: [Wish], limits: Limits) {
  require is_settled_in_turn(periods, wishes, limits.usable(), limits.ramp)
  require limits.opening_range().holds_spec(wishes.sum(wish => wish.opening))
  claim every t, p in periods {
    is_within_limits(link_before(periods, t, wishes), p.outcome.link, p.usable, limits.ramp)
  }

  positions_add_up(periods, wishes, limits.usable(), limits.ramp)
}
