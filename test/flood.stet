// Ten traders send a small server as many nominations as it will take, each under a new idempotency
// key. Another trader then has to be able to nominate.
import json
import tasks
import time
import web
import ./built_server { Capacity, Day, Nomination, Ramp, Terms, largest_flow, put }

// Returns the response's status.
fn nominate(trader: web.Client, day: time.Date, periods: Size, key: Str) -> Int {
  body = json.encode(Nomination { flows: List.filled(periods, -largest_flow) })
  request = web.Request { method: "PUT", headers: [("idempotency-key", key)], body: :json(body) }
  trader.send("/days/{day}/nomination", request).status() else panic("the server didn't respond")
}

fn flood(trader: web.Client, day: time.Date, periods: Size) {
  var sent = 0
  while nominate(trader, day, periods, "key-{sent}") == 200 { sent += 1 }
}

fn main() {
  server = built_server.start(memory: "64M")
  operator = built_server.log_in("operator")
  names = List.filled_by(11, i => "trader-{i}")
  traders = names.map(name => built_server.add_trader(operator, name))

  day = built_server.next_delivery_day()
  put(operator, "/days/{day}", json.encode(Terms {
    period_minutes: 15,
    capacity: Capacity { forward: 600, reverse: 600 },
    reductions: [],
    ramp: Ramp { up: 100, down: 100 },
    shares: Map.of(names, name => (name, 1)),
    suspended: [],
    ceilings: Map(),
  }))

  // When memory is short, the store holds some back for callers who have used few keys. The second
  // wave is there to take that too.
  periods = operator.get_json<Day>("/days/{day}").periods
  for wave in [traders[1..5], traders[5..]] {
    _ = tasks.map_index(wave.size, i => flood(wave[i], day, periods))
  }

  status = nominate(traders[0], day, periods, "first")
  if status != 200 { panic("a trader's first nomination got {status}") }
  built_server.stop(server)
}
