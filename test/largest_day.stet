// Runs the largest day through the built server: the most traders, ceilings, reductions and
// outages, the largest flows and shares, and a year of later terms to look ahead through, which
// suspend everyone.
import exec
import json
import random
import ./built_server {
  Capacity, Day, Link, Nomination, Outages, Ramp, Reduction, Schedule, Terms, largest_flow, put,
}

const most_traders = 200

fn largest_terms(names: [Text], suspends_all: Bool) -> Terms {
  Terms {
    period_minutes: 15,
    capacity: Capacity { forward: largest_flow, reverse: largest_flow },
    reductions: List.filled_by(200, i => {
      Reduction { first_period: 40, last_period: 41 + i % 9, forward: 500 + i, reverse: 500 + i }
    }),
    ramp: Ramp { up: 30_000, down: 30_000 },
    shares: Map.of_pairs(List.filled_by(names.size, i => (names[i], 1_000_000 - i * 5_000))),
    suspended: if suspends_all { names } else { [] },
    ceilings: Map.of(
      names,
      name => (name, Capacity { forward: largest_flow, reverse: largest_flow }),
    ),
  }
}

fn main() {
  var server = built_server.start()
  operator = built_server.log_in("operator")
  names = List.filled_by(most_traders, i => i.zero_pad(40))
  traders = names.map(name => built_server.add_trader(operator, name))

  day = built_server.next_delivery_day()
  for ahead in 0..366 {
    later = day.plus_days(ahead) else panic("there's a next year")
    put(operator, "/days/{later}", json.encode(largest_terms(names, suspends_all: ahead > 0)))
  }

  periods = operator.get_json<Day>("/days/{day}").periods
  var rng = random.new(1)
  for trader in traders {
    flows = List.filled_by(periods, _ => rng.below(2 * largest_flow + 1) - largest_flow)
    put(trader, "/days/{day}/nomination", json.encode(Nomination { flows }))
  }

  // Every other trader's ceiling is lowered after they've nominated.
  var terms = largest_terms(names, suspends_all: false)
  for i in 0..most_traders by 2 {
    terms.ceilings[names[i]] = Capacity { forward: 60_000 + i, reverse: 40_000 + i }
  }

  put(operator, "/days/{day}", json.encode(terms))
  began = Clock.monotonic()
  link = operator.post_json<Link>("/days/{day}/clear", json.object().finish())
  Console.print("Clearing took {Clock.monotonic() - began}.")

  outages = List.filled_by(200, i => {
    Reduction { first_period: 1 + i % 9, last_period: periods, forward: 7 + i, reverse: 7 + i }
  })

  tripped = Clock.monotonic()
  put(operator, "/days/{day}/outages", json.encode(Outages { outages }))
  Console.print("Recording the outages took {Clock.monotonic() - tripped}.")

  // The schedules are really on the disk.
  _ = exec.stop(server, :kill, 0s)
  server = built_server.start()
  var totals = List.filled(periods, 0), revised_totals = List.filled(periods, 0)
  for i, trader in traders {
    ceiling = terms.ceilings[names[i]]
    for t, line in trader.get_json<Schedule>("/days/{day}/schedule").periods {
      if (line.cut is none) != (line.allowed == line.requested) { panic("a cut has no reason") }
      if (line.curtailment is none) != (line.revised == line.allowed) {
        panic("a curtailment has no reason")
      }

      for flow in [line.requested, line.allowed, line.revised] {
        if flow > ceiling.forward or -flow > ceiling.reverse { panic("a flow is over its ceiling") }
      }

      totals[t] += line.allowed
      revised_totals[t] += line.revised
    }
  }

  if totals != link.periods.map(line => line.flow) { panic("the flows don't add up") }
  if totals[39].abs() > 500 { panic("the link is over its capacity") }

  revised = operator.get_json<Link>("/days/{day}/link").periods.map(line => line.revised)
  if revised_totals != revised { panic("the revised flows don't add up") }
  if revised.any(flow => flow.abs() > 7) { panic("the link is over an outage's capacity") }
  built_server.stop(server)
}
