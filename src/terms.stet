// What the operator sets for a day.
import json { Json }
import ./calendar { Day, PeriodMinutes }
import ./day as daily { Limits }
import ./period { Capacity, Megawatts, Ramp }
import ./sharing { Share }

pub const max_traders = 200

// A day's periods are numbered from 1, and the longest day has 100 quarter hours.
pub type PeriodNumber = Int where 1 <= it <= 100

// Lowers the capacity in some periods, as for maintenance. A direction that's left out is
// unchanged.
pub data Reduction {
  first_period: PeriodNumber,
  last_period: PeriodNumber,
  forward: Megawatts? = none,
  reverse: Megawatts? = none,
} where first_period <= last_period, "can't end before it starts"

pub type Reductions = List<Reduction> where it.size <= 200, "can have at most 200 items"

// By trader's name. Only those who are listed may submit flows for the day.
pub type Shares = Map<Text, Share> where it.size <= max_traders, "can list at most 200 traders"

pub data Terms {
  period_minutes: PeriodMinutes,
  capacity: Capacity,
  reductions: Reductions = [],
  ramp: Ramp,
  shares: Shares,
}

pub Terms is Json

pub fn Terms.period_count(self, day: Day) -> Int { calendar.period_count(day, @period_minutes) }

// Where reductions overlap, the lowest applies.
pub fn Terms.capacity_in(self, number: Int) -> Capacity {
  claim result.forward <= @capacity.forward and result.reverse <= @capacity.reverse
  claim every reduction in @reductions {
    if reduction.first_period <= number <= reduction.last_period {
      (if reduction.forward is some(limit) { result.forward <= limit })
        and (if reduction.reverse is some(limit) { result.reverse <= limit })
    }
  }

  var capacity = @capacity
  for reduction in @reductions {
    if number < reduction.first_period or number > reduction.last_period { continue }
    if reduction.forward is some(limit) { capacity.forward = min(capacity.forward, limit) }
    if reduction.reverse is some(limit) { capacity.reverse = min(capacity.reverse, limit) }
  }

  capacity
}

pub fn Terms.limits(self, day: Day, closing: Capacity) -> Limits {
  capacities = List.filled_by(@period_count(day), index => @capacity_in(index + 1))
  Limits { capacities, ramp: @ramp, closing }
}
