// What the operator sets for a day.
import json { Json }
import ./calendar { Day, PeriodMinutes }
import ./day as daily { Limits, is_safe }
import ./period { Capacity, Flow, Megawatts, Ramp }
import ./sharing { Share }

pub const max_traders = 200

// A day's periods are numbered from 1, and the longest day has 100 quarter hours.
pub type PeriodNumber = Int where 1 <= it <= 100

// Lowers the capacity in some periods, as for maintenance. A direction that's left out is
// unchanged.
pub data Reduction {
  first_period: PeriodNumber,
  last_period: PeriodNumber,
  forward: Megawatts? = none,
  reverse: Megawatts? = none,
} where first_period <= last_period, "can't end before it starts"

// Says that the operator may send this for a day that has so many periods.
pub spec fn Reduction.is_acceptable(self, period_count: Int) -> Bool {
  @last_period <= period_count and not (@forward is none and @reverse is none)
}

pub type Reductions = List<Reduction> where it.size <= 200, "can have at most 200 items"

// By trader's name. Only those who are listed may submit flows for the day.
pub type Shares = Map<Text, Share> where it.size <= max_traders, "can list at most 200 traders"

pub data Terms {
  period_minutes: PeriodMinutes,
  capacity: Capacity,
  reductions: Reductions = [],
  ramp: Ramp,
  shares: Shares,
  suspended: List<Text> = [],  // Traders' names, in the order that the operator gave them.
  ceilings: Map<Text, Capacity> = Map(),  // By trader's name. One who isn't named has no ceiling.
}

pub Terms is Json

pub fn Terms.period_count(self, day: Day) -> Int { calendar.period_count(day, @period_minutes) }

// Says that this flow is within the trader's ceiling, if they have one.
pub spec fn Terms.is_within_ceiling(self, name: Text, flow: Int) -> Bool {
  if @ceilings.get(name) is some(ceiling) { ceiling.holds_spec(flow) }
}

// Returns what a trader's share counts as, which is 0 if they're suspended or aren't listed.
pub fn Terms.share_for(self, name: Text) -> Share {
  if @suspended.has(name) { return 0 }
  @shares.get(name) else 0
}

pub spec fn Terms.share_for_spec(self, name: Text) -> Int {
  if @shares.get(name) is some(share) and not @suspended.has(name) { share } else { 0 }
}

// Returns the range that a trader's flow is brought back to ahead of other changes. That's their
// ceiling, or 0 if they're suspended or aren't listed, whatever ceiling the terms show.
pub fn Terms.return_target_for(self, name: Text) -> Capacity? {
  // The other claims call this too, so they wouldn't notice a slip in it.
  claim if @shares.has(name) and not @suspended.has(name) {
    result == @ceilings.get(name)
  } else {
    result is some(target) and target.forward == 0 and target.reverse == 0
  }

  if @suspended.has(name) or not @shares.has(name) { return Capacity { forward: 0, reverse: 0 } }
  @ceilings.get(name)
}

// What one of a trader's nominated flows counts as at clearing.
pub spec fn Terms.request_for(self, name: Text, flow: Int) -> Int {
  ceiling = @ceilings.get(name) else return flow
  if ceiling.holds_spec(flow) { return flow }
  if flow > 0 { ceiling.forward } else { -ceiling.reverse }
}

// Returns what a trader's nominated flows count as, since their ceiling may have been set later.
pub fn Terms.requests_for(self, name: Text, flows: [Flow]) -> List<Flow> {
  claim result.size == flows.size
  claim every t, flow in flows { result[t] == @request_for(name, flow) }

  ceiling = @ceilings.get(name) else return flows
  flows.map(flow => Flow(flow.clamp(-ceiling.reverse, ceiling.forward)))
}

// Says that in each direction, `capacity` is the lowest of `full` and the reductions that cover
// this period.
pub spec fn is_reduced(
  capacity: Capacity,
  full: Capacity,
  reductions: [Reduction],
  number: Int,
) -> Bool {
  covering = reductions.filter(r => r.first_period <= number <= r.last_period)
  capacity.forward <= full.forward
    and capacity.reverse <= full.reverse
    and (every r in covering {
      if r.forward is some(limit) { capacity.forward <= limit }
    })
    and (every r in covering {
      if r.reverse is some(limit) { capacity.reverse <= limit }
    })
    and (capacity.forward == full.forward or any r in covering { r.forward == capacity.forward })
    and (capacity.reverse == full.reverse or any r in covering { r.reverse == capacity.reverse })
}

// Says that `capacity` is what the operator set for this period.
pub spec fn Terms.is_capacity_in(self, number: Int, capacity: Capacity) -> Bool {
  is_reduced(capacity, @capacity, @reductions, number)
}

// Says that `limits` has this day's periods, capacities and ramp limits.
pub spec fn Terms.matches(self, day: Day, limits: Limits) -> Bool {
  limits.capacities.size == @period_count(day)
    and limits.ramp == @ramp
    and every t, capacity in limits.capacities { @is_capacity_in(t + 1, capacity) }
}

pub fn Terms.capacity_in(self, number: Int) -> Capacity {
  claim @is_capacity_in(number, result)

  reduced(@capacity, @reductions, number)
}

// What a day's outages leave of a period. The terms' own capacity doesn't come into it, since the
// published flows are within that already.
pub fn outage_capacity(outages: [Reduction], number: Int) -> Capacity {
  claim is_reduced(result, daily.any_flow, outages, number)

  reduced(daily.any_flow, outages, number)
}

fn reduced(full: Capacity, reductions: [Reduction], number: Int) -> Capacity {
  claim is_reduced(result, full, reductions, number)

  var capacity = full
  for reduction in reductions {
    if number < reduction.first_period or number > reduction.last_period { continue }
    if reduction.forward is some(limit) { capacity.forward = min(capacity.forward, limit) }
    if reduction.reverse is some(limit) { capacity.reverse = min(capacity.reverse, limit) }
  }

  capacity
}

pub fn Terms.limits(self, day: Day, closing_range: Capacity) -> Limits {
  claim @matches(day, result) and result.closing_range == closing_range

  capacities = List.filled_by(@period_count(day), index => @capacity_in(index + 1))
  Limits { capacities, ramp: @ramp, closing_range }
}

// Says that this flow is within the day's capacity, and every reduction that covers the period.
pub spec fn Terms.has_room_for(self, number: Int, flow: Int) -> Bool {
  @capacity.holds_spec(flow) and is_within_reductions(flow, @reductions, number)
}

pub spec fn is_within_reductions(flow: Int, reductions: [Reduction], number: Int) -> Bool {
  every r in reductions {
    if r.first_period <= number <= r.last_period {
      (if r.forward is some(limit) { flow <= limit })
        and (if r.reverse is some(limit) { -flow <= limit })
    }
  }
}

// Says that these terms let the link carry `flows`, one for each period, after a flow of `opening`.
pub spec fn Terms.allow(self, day: Day, opening: Int, flows: [Int]) -> Bool {
  flows.size == @period_count(day) and flows.size > 0 and every t, flow in flows {
    step = flow - if t == 0 { opening } else { flows[t - 1] }
    @has_room_for(t + 1, flow) and -@ramp.down <= step <= @ramp.up
  }
}

// What's safe under a day's limits is just what its terms allow, if it ends in the closing range.
pub proof fn safe_is_allowed(terms: Terms, day: Day, limits: Limits, opening: Int, flows: [Int]) {
  require terms.matches(day, limits)
  claim is_safe(flows, opening, limits)
    == (terms.allow(day, opening, flows) and limits.closing_range.holds_spec(flows[flows.size - 1]))
}
