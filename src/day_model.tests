// A slow model of one day, which finds by trial what the code works out. It calls none of the code.
import ./day { Limits, Wish }

// Returns, for each period, every link flow from which the day can be finished.
pub fn possible_flows(limits: Limits) -> List<List<Int>> {
  var possible = List<List<Int>>()
  for capacity in reverse limits.capacities {
    var flows = List<Int>()
    for flow in -Int(capacity.reverse)..=capacity.forward {
      can_go_on = match possible.first() {
        none => -limits.closing.reverse <= flow <= limits.closing.forward
        some(next) => next.any(later => -limits.ramp.down <= later - flow <= limits.ramp.up)
      }

      if can_go_on { flows.push(flow) }
    }

    possible.insert(0, flows)
  }

  possible
}

// Tries every rate until one uses up the room, and then rounds up the largest remainders.
fn divide(room: Int, wanted: [Int], shares: [Int]) -> List<Int> {
  everyone = List.filled_by(wanted.size, i => i)
  for per in 1..=shares.sum() {
    for rate in 0..=room {
      exact = everyone.map(i => min(wanted[i] * per, rate * shares[i]))
      if exact.sum() != room * per { continue }

      var parts = exact.map(part => part / per)
      for i in everyone.sorted_by(j => -(exact[j] % per)) {
        if parts.sum() < room { parts[i] += 1 }
      }

      return parts
    }
  }

  // Those who have shares can't use it all.
  met = everyone.map(i => if shares[i] > 0 { wanted[i] } else { 0 })
  rest = divide(room - met.sum(), everyone.map(i => wanted[i] - met[i]), shares.map(_ => 1))
  everyone.map(i => met[i] + rest[i])
}

// Returns every trader's flow in each period.
pub fn schedule(wishes: [Wish], limits: Limits) -> List<List<Int>>? {
  var flows = wishes.map(wish => Int(wish.opening)), result = List<List<Int>>()
  for t, possible in possible_flows(limits) {
    requested = wishes.map(wish => Int(wish.requested[t]))
    (previous, total) = (flows.sum(), requested.sum())
    in_reach = possible.filter(flow => -limits.ramp.down <= flow - previous <= limits.ramp.up)
    link = try in_reach.min_by(flow => (flow - total).abs())
    if link == total {
      flows = requested
    } else {
      sign = (total - link).sign()
      is_ramp = link == previous + if sign > 0 { limits.ramp.up } else { -limits.ramp.down }
      wanted = List.filled_by(wishes.size, i => {
        max(sign * (requested[i] - if is_ramp { flows[i] } else { 0 }), 0)
      })

      room = wanted.sum() - (total - link).abs()
      granted = divide(room, wanted, wishes.map(wish => Int(wish.share)))
      flows = List.filled_by(wishes.size, i => requested[i] - sign * (wanted[i] - granted[i]))
    }

    result.push(flows)
  }

  result
}
