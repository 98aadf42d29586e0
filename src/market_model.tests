// A slow model of the whole market, written from README.md and NOTES.md. It calls none of the code.
// A date is a day of March 2027, before the clocks change.
import json { Json }
import time
import ./day { Limits, Wish }
import ./day_model
import ./period { Capacity, Flow, Megawatts, Ramp }
import ./terms { Reduction, Terms }

// In alphabetical order.
pub const traders: List<Text> = ["ann", "bo", "cy"]

pub data LinkReport is Json { traders: List<Text>, periods: List<LinkLine> }

pub data LinkLine {
  period: Int,
  starts_at: Moment,
  requested: Int,
  flow: Int,
  usable_capacity: Capacity,
  limited_by: Text?,
  revised: Int? = none,
  curtailed_by: Text? = none,
}

pub data TraderReport is Json {
  trader: Text,
  suspended: Bool,
  ceiling: Capacity? = none,
  opening: Int,
  revised_opening: Int? = none,
  periods: List<TraderLine>,
}

pub data TraderLine {
  period: Int,
  starts_at: Moment,
  requested: Int,
  allowed: Int,
  cut: Cut?,
  revised: Int? = none,
  curtailment: Cut? = none,
}

pub data Cut { megawatts: Int, reason: Text, limit: Int }
pub data Published { link: LinkReport, schedules: List<TraderReport> }

pub data Market {
  today: Int = 1,
  terms: Map<Int, Terms> = Map(),
  nominations: Map<(Int, Text), List<Flow>> = Map(),
  published: Map<Int, Published> = Map(),  // These leave out the revised flows.
  outages: Map<Int, List<Reduction>> = Map(),
  revised: Map<Int, Published> = Map(),  // The whole reports.
  last_cleared: Int = 0,
}

fn Market.closing_of(self, date: Int, name: Str) -> Int {
  reports = @revised.get(date) else return 0
  schedule = reports.schedules.first_where(report => report.trader == name) else return 0
  schedule.periods[schedule.periods.size - 1].revised else panic("that report is whole")
}

// The revised flow that a trader ended the last cleared day with.
fn Market.flow_of(self, name: Str) -> Int { @closing_of(@last_cleared, name) }

pub fn period_count(terms: Terms) -> Size { 24 * 60 / terms.period_minutes }

fn capacities(terms: Terms) -> List<Capacity> {
  var all = List.filled(period_count(terms), terms.capacity)
  for reduction in terms.reductions {
    for edit capacity in all[reduction.first_period - 1..reduction.last_period] {
      if reduction.forward is some(lower) and lower < capacity.forward { capacity.forward = lower }
      if reduction.reverse is some(lower) and lower < capacity.reverse { capacity.reverse = lower }
    }
  }

  all
}

// `flows` is in rising order.
fn span_of(flows: [Int]) -> Capacity {
  Capacity { forward: Megawatts(flows[flows.size - 1]), reverse: Megawatts(-flows[0]) }
}

fn Market.limits(self, date: Int) -> Limits {
  terms = @terms[date]
  Limits {
    capacities: capacities(terms),
    ramp: terms.ramp,
    closing_range: @possible_openings(date + 1),
  }
}

fn Market.possible_openings(self, date: Int) -> Capacity {
  terms = @terms.get(date) else return Capacity { forward: 100_000, reverse: 100_000 }
  first = span_of(day_model.possible_flows(@limits(date))[0])
  Capacity {
    forward: Megawatts(first.forward + terms.ramp.down),
    reverse: Megawatts(first.reverse + terms.ramp.up),
  }
}

fn Market.can_reach_terms(self) -> Bool {
  range = @possible_openings(@last_cleared + 1)
  -range.reverse <= traders.sum(name => @flow_of(name)) <= range.forward
}

fn lacks_direction(entries: [Reduction]) -> Bool {
  entries.any(entry => (entry.forward, entry.reverse) is (none, none))
}

// This and the other actions return "ok", or the code of the refusal.
pub fn Market.set_terms(edit self, date: Int, terms: Terms) -> Text {
  if date <= @last_cleared { return "cleared" }
  if lacks_direction(terms.reductions) { return "no_direction" }
  if terms.ceilings.keys().any(name => not terms.shares.has(name)) { return "bad_ceiling" }
  for name in traders {
    flows = @nominations.get((date, name)) else continue
    if flows.size != period_count(terms) or not terms.shares.has(name) { return "nominated" }
  }

  var changed = copy self
  changed.terms[date] = terms
  if not changed.can_reach_terms() { return "unreachable" }
  self = changed
  "ok"
}

fn is_beyond_ceiling(terms: Terms, name: Str, flow: Int) -> Bool {
  ceiling = terms.ceilings.get(name) else return false
  flow.abs() > if flow > 0 { ceiling.forward } else { ceiling.reverse }
}

pub fn Market.nominate(edit self, date: Int, name: Text, flows: List<Flow>) -> Text {
  terms = @terms.get(date) else return "not_found"
  if not terms.shares.has(name) { return "not_listed" }
  if terms.suspended.has(name) { return "suspended" }
  if date <= @last_cleared { return "cleared" }
  if date <= @today { return "closed" }
  if flows.size != period_count(terms) { return "wrong_period_count" }
  if flows.any(flow => is_beyond_ceiling(terms, name, flow)) { return "over_ceiling" }
  @nominations[(date, name)] = flows
  "ok"
}

pub fn Market.clear(edit self, date: Int) -> Text {
  if not @terms.has(date) { return "not_found" }
  if date <= @last_cleared { return "cleared" }
  if date > @today + 1 { return "too_early" }
  for skipped in @last_cleared + 1..date {
    if @terms.has(skipped) or traders.any(name => @flow_of(name) != 0) { return "out_of_order" }
  }

  @published[date] = @reports(date)
  @last_cleared = date
  @revise_every_day()
  "ok"
}

pub fn Market.record(edit self, date: Int, outages: List<Reduction>) -> Text {
  if not @published.has(date) { return "not_found" }
  if date < @last_cleared - 1 { return "too_late" }
  if outages.any(outage => outage.last_period > period_count(@terms[date])) {
    return "no_such_period"
  }

  if lacks_direction(outages) { return "no_direction" }

  var changed = copy self
  changed.outages[date] = outages
  changed.revised[date] = changed.revised_reports(date)

  // This comes first, since the next day may have no revised flows from such a closing flow.
  if @published.get(date + 1) is some(next) {
    closing = traders.sum(name => changed.closing_of(date, name))
    if closing * (next.schedules.sum(report => report.opening) - closing) < 0 {
      return "unreachable"
    }
  }

  changed.revise_every_day()
  if not changed.can_reach_terms() { return "unreachable" }
  self = changed
  "ok"
}

fn Market.revise_every_day(edit self) {
  for date in @published.keys() { @revised[date] = @revised_reports(date) }
}

// Names what held the link at `flow` in period `t`, and gives that limit's megawatts.
fn limit_at(limits: Limits, t: Int, previous: Int, flow: Int, requested: Int) -> (Text, Int) {
  if flow < requested {
    if flow - previous == limits.ramp.up { return ("ramp_up", flow - previous) }
    if flow == limits.capacities[t].forward { return ("forward_capacity", flow) }
    ("upcoming_forward_capacity", flow)
  } else {
    if previous - flow == limits.ramp.down { return ("ramp_down", previous - flow) }
    if -flow == limits.capacities[t].reverse { return ("reverse_capacity", -flow) }
    ("upcoming_reverse_capacity", -flow)
  }
}

fn return_target_of(terms: Terms, name: Text) -> Capacity? {
  may_trade = terms.shares.has(name) and not terms.suspended.has(name)
  if may_trade { terms.ceilings.get(name) } else { Capacity { forward: 0, reverse: 0 } }
}

fn Market.reports(self, date: Int) -> Published {
  (terms, limits) = (@terms[date], @limits(date))
  names = traders.filter(name => terms.shares.has(name) or @flow_of(name) != 0)
  var nominations = copy @nominations, shares = copy terms.shares
  for name in terms.suspended {
    nominations[(date, name)] = List.filled(period_count(terms), 0)
    shares[name] = 0
  }

  for name in names {
    edit flows = nominations.get((date, name)) else continue
    for edit flow in flows {
      while is_beyond_ceiling(terms, name, flow) { flow -= flow.sign() }
    }
  }

  wishes = names.map(name => Wish {
    opening: Flow(@flow_of(name)),
    requested: nominations.get((date, name)) else List<Flow>.filled(period_count(terms), 0),
    share: shares.get(name) else 0,
    return_target: return_target_of(terms, name),
  })

  allowed = day_model.schedule(wishes, limits) else panic("accepted terms can be reached")
  midnight = time.Date { year: 2027, month: 3, day: 1 }.start_of_day() + 24h * (date - 1) - 1h
  var link = LinkReport { traders: names, periods: [] }
  var schedules = names.map(trader => TraderReport {
    trader,
    suspended: terms.suspended.has(trader),
    ceiling: terms.ceilings.get(trader),
    opening: @flow_of(trader),
    periods: [],
  })

  var previous = names.sum(name => @flow_of(name))
  for t, possible in day_model.possible_flows(limits) {
    starts_at = midnight + 1m * (t * terms.period_minutes)
    (flow, net_request) = (allowed[t].sum(), wishes.sum(wish => Int(wish.requested[t])))
    (reason, limit) = limit_at(limits, t, previous, flow, net_request)
    previous = flow
    link.periods.push(LinkLine {
      period: t + 1,
      starts_at,
      requested: net_request,
      flow,
      usable_capacity: span_of(possible),
      limited_by: if flow == net_request { none } else { reason },
    })

    for i, wish in wishes {
      megawatts = (wish.requested[t] - allowed[t][i]).abs()
      schedules[i].periods.push(TraderLine {
        period: t + 1,
        starts_at,
        requested: wish.requested[t],
        allowed: allowed[t][i],
        cut: if megawatts == 0 { none } else { Cut { megawatts, reason, limit } },
      })
    }
  }

  Published { link, schedules }
}

// Names what held the link at `flow`, short of its published one, and gives that limit's megawatts.
fn curtailed_at(ramp: Ramp, previous: Int, flow: Int, published: Int) -> (Text, Int) {
  if flow < published {
    if flow - previous == ramp.up { ("ramp_up", flow - previous) } else { ("forward_outage", flow) }
  } else if previous - flow == ramp.down {
    ("ramp_down", previous - flow)
  } else {
    ("reverse_outage", -flow)
  }
}

// A trader who is left with a flow into a day has a schedule there, even if it's only zeros.
fn Market.schedule_of(self, date: Int, trader: Text) -> TraderReport? {
  Published { link, schedules } = @published[date]
  if schedules.first_where(report => report.trader == trader) is some(found) { return found }
  if @closing_of(date - 1, trader) == 0 { return none }
  periods = link.periods.map(line => {
    TraderLine {
      period: line.period,
      starts_at: line.starts_at,
      requested: 0,
      allowed: 0,
      cut: none,
    }
  })

  TraderReport { trader, suspended: false, opening: 0, periods }
}

fn Market.revised_reports(self, date: Int) -> Published {
  terms = @terms[date]
  var link = copy @published[date].link, shares = copy terms.shares
  var schedules = traders.filter_map(name => @schedule_of(date, name))
  link.traders = schedules.map(report => report.trader)
  for name in terms.suspended { shares[name] = 0 }
  wishes = schedules.map(report => Wish {
    opening: Flow(@closing_of(date - 1, report.trader)),
    requested: report.periods.map(line => Flow(line.allowed)),
    share: shares.get(report.trader) else 0,
    return_target: return_target_of(terms, report.trader),
  })

  for i, wish in wishes { schedules[i].revised_opening = wish.opening }
  revised = day_model.revise(wishes, terms.ramp, @outages.get(date) else [], link.periods.size)
  var previous = wishes.sum(wish => Int(wish.opening))
  for t, flows in revised {
    (reason, limit) = curtailed_at(terms.ramp, previous, flows.sum(), link.periods[t].flow)
    previous = flows.sum()
    link.periods[t].revised = flows.sum()
    for i, flow in flows {
      edit line = schedules[i].periods[t]
      line.revised = flow
      if flow == line.allowed { continue }
      line.curtailment = Cut { megawatts: (line.allowed - flow).abs(), reason, limit }
      link.periods[t].curtailed_by = reason
    }
  }

  Published { link, schedules }
}
