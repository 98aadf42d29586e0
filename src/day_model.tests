// A slow model of one day, which finds by trial what the code works out. It calls none of the code.
import ./day { Limits, Wish }
import ./period { Ramp }
import ./terms { Reduction }

// Returns, for each period, every link flow from which the day can be finished.
pub fn possible_flows(limits: Limits) -> List<List<Int>> {
  var possible = List<List<Int>>()
  for capacity in reverse limits.capacities {
    var flows = List<Int>()
    for flow in -Int(capacity.reverse)..=capacity.forward {
      can_go_on = match possible.first() {
        none => -limits.closing_range.reverse <= flow <= limits.closing_range.forward
        some(next) => next.any(later => -limits.ramp.down <= later - flow <= limits.ramp.up)
      }

      if can_go_on { flows.push(flow) }
    }

    possible.insert(0, flows)
  }

  possible
}

// Tries every rate until one uses up the room, and then rounds up the largest remainders. `turns`
// has a trader's index for each time that they've been rounded up.
fn divide(room: Int, wanted: [Int], shares: [Int], edit turns: List<Int>) -> List<Int> {
  everyone = List.filled_by(wanted.size, i => i)
  for per in 1..=shares.sum() {
    for rate in 0..=room {
      exact = everyone.map(i => min(wanted[i] * per, rate * shares[i]))
      if exact.sum() != room * per { continue }

      var parts = exact.map(part => part / per)
      queue = everyone.sorted_by(j => (-(exact[j] % per), turns.count(had => had == j), j))
      for i in queue[..room - parts.sum()] {
        parts[i] += 1
        turns.push(i)
      }

      return parts
    }
  }

  // Those who have shares can't use it all.
  met = everyone.map(i => if shares[i] > 0 { wanted[i] } else { 0 })
  rest =
    divide(room - met.sum(), everyone.map(i => wanted[i] - met[i]), shares.map(_ => 1), edit turns)
  everyone.map(i => met[i] + rest[i])
}

// Counts the first steps of a change that each bring a flow nearer to the trader's return target.
fn return_of(wish: Wish, previous: Int, step: Int, steps: Int) -> Int {
  target = wish.return_target else return 0
  for taken in 0..steps {
    flow = previous + step * taken
    if flow.sign() == step or -target.reverse <= flow <= target.forward { return taken }
  }

  steps
}

// Returns every trader's flow in period `t`, given the link's, and their own in the period before.
fn share_link(
  wishes: [Wish],
  t: Int,
  flows: [Int],
  link: Int,
  ramp: Ramp,
  edit turns: List<Int>,
) -> List<Int> {
  requested = wishes.map(wish => Int(wish.requested[t]))
  total = requested.sum()
  if link == total { return requested }

  sign = (total - link).sign()
  is_ramp = link == flows.sum() + if sign > 0 { ramp.up } else { -ramp.down }
  wanted = List.filled_by(wishes.size, i => {
    max(sign * (requested[i] - if is_ramp { flows[i] } else { 0 }), 0)
  })

  room = wanted.sum() - (total - link).abs()
  var granted = List.filled_by(wishes.size, i => {
    if is_ramp { return_of(wishes[i], flows[i], sign, wanted[i]) } else { 0 }
  })

  var forgotten = List<Int>()
  edit counted = if is_ramp { turns } else { forgotten }
  if granted.sum() > room {
    granted = divide(room, granted, wishes.map(_ => 1), edit counted)
  } else {
    rest = List.filled_by(wishes.size, i => wanted[i] - granted[i])
    parts = divide(room - granted.sum(), rest, wishes.map(wish => Int(wish.share)), edit counted)
    for i, part in parts { granted[i] += part }
  }

  List.filled_by(wishes.size, i => requested[i] - sign * (wanted[i] - granted[i]))
}

// Returns every trader's flow in each period.
pub fn schedule(wishes: [Wish], limits: Limits) -> List<List<Int>>? {
  var flows = wishes.map(wish => Int(wish.opening)), result = List<List<Int>>(), turns = List<Int>()
  for t, possible in possible_flows(limits) {
    (previous, total) = (flows.sum(), wishes.sum(wish => Int(wish.requested[t])))
    in_reach = possible.filter(flow => -limits.ramp.down <= flow - previous <= limits.ramp.up)
    link = try in_reach.min_by(flow => (flow - total).abs())
    flows = share_link(wishes, t, flows, link, limits.ramp, edit turns)
    result.push(flows)
  }

  result
}

fn rules_out(outage: Reduction, number: Int, flow: Int) -> Bool {
  limit = (if flow > 0 { outage.forward } else { outage.reverse }) else return false
  outage.first_period <= number <= outage.last_period and flow.abs() > limit
}

// Returns every trader's revised flow in each period. They ask for their published flows.
pub fn revise(wishes: [Wish], ramp: Ramp, outages: [Reduction], count: Int) -> List<List<Int>> {
  var flows = wishes.map(wish => Int(wish.opening)), result = List<List<Int>>(), turns = List<Int>()
  for t in 0..count {
    (previous, total) = (flows.sum(), wishes.sum(wish => Int(wish.requested[t])))
    var link = total.clamp(previous - ramp.down, previous + ramp.up)
    while outages.any(outage => rules_out(outage, t + 1, link)) { link -= link.sign() }
    flows = share_link(wishes, t, flows, link, ramp, edit turns)
    result.push(flows)
  }

  result
}
