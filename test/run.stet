// Runs the largest day through the built server: the most traders and reductions, the largest flows
// and shares, and a year of later terms to look ahead through. It runs in an empty folder, with the
// program's path in PROGRAM, a free port in PORT, and its address in URL.
import clock
import exec
import json { Json }
import random
import settings
import time
import tzdata
import unix
import web

data Login is Json { name: Text, password: Text }
data Session is Json { token: Text }
data Reduction { first_period: Int, last_period: Int, forward: Int, reverse: Int }
data Capacity { forward: Int, reverse: Int }
data Ramp { up: Int, down: Int }

data Terms is Json {
  period_minutes: Int,
  capacity: Capacity,
  reductions: List<Reduction>,
  ramp: Ramp,
  shares: Map<Text, Int>,
}

data Day is Json { periods: Int }
data Nomination is Json { flows: List<Int> }
data Link is Json { periods: List<LinkLine> }
data LinkLine { flow: Int }
data Schedule is Json { periods: List<TraderLine> }
data TraderLine { requested: Int, allowed: Int, cut: json.RawJson? }

const most_traders = 200
const largest_flow = 100_000
const password = "a long password"

// Starts the server, and waits until it says that it's ready.
fn start() -> exec.Child {
  program = settings.program("PROGRAM") else panic("PROGRAM isn't set")
  options = exec.Start {
    output: :pipe,
    error: :inherit,
    overrides: exec.any_environment(),
    settings: [
      exec.EnvVar { name: "OPERATOR_NAME", value: "operator" },
      exec.EnvVar { name: "OPERATOR_PASSWORD", value: password },
    ],
  }

  :started(server) = exec.start(program, options) else panic("the server didn't start")
  if Exec.stream(server, :output)?.next() is none { panic("the server didn't start") }
  server
}

fn log_in(name: Str) -> web.Client {
  url = settings.url("URL") else panic("URL isn't set")
  var api = web.Client { site: web.site(url) }
  token = api.post_json<Session>("/login", json.encode(Login { name, password })).token
  api.auth = web.bearer_from_secret(copy token, url)
  api
}

fn put(api: web.Client, path: Url, body: json.Whole) {
  _ = api.request(path, web.Request { method: "PUT", body: :json(body) })
}

// Nominations close at midnight, so this waits for one that's near to pass.
fn next_delivery_day() -> time.Date {
  market = tzdata.load("Europe/Stockholm") else panic("that's a zone")
  today = market.to_local(Clock.now() + 1m).date
  _ = clock.sleep_until(market.start_of_day(today))
  today.plus_days(1) else panic("there's a tomorrow")
}

fn largest_terms(names: [Text]) -> Terms {
  Terms {
    period_minutes: 15,
    capacity: Capacity { forward: largest_flow, reverse: largest_flow },
    reductions: List.filled_by(200, i => {
      Reduction { first_period: 40, last_period: 41 + i % 9, forward: 500 + i, reverse: 500 + i }
    }),
    ramp: Ramp { up: 30_000, down: 30_000 },
    shares: Map.of_pairs(List.filled_by(names.size, i => (names[i], 1_000_000 - i * 5_000))),
  }
}

fn main() {
  var server = start()
  operator = log_in("operator")
  names = List.filled_by(most_traders, i => i.zero_pad(40))
  var traders = List<web.Client>()
  for name in names {
    _ = operator.post("/traders", :json(json.encode(Login { name, password })))
    traders.push(log_in(name))
  }

  day = next_delivery_day()
  for ahead in 0..366 {
    later = day.plus_days(ahead) else panic("there's a next year")
    put(operator, "/days/{later}", json.encode(largest_terms(names)))
  }

  periods = operator.get_json<Day>("/days/{day}").periods
  var rng = random.new(1)
  for trader in traders {
    flows = List.filled_by(periods, _ => rng.below(2 * largest_flow + 1) - largest_flow)
    put(trader, "/days/{day}/nomination", json.encode(Nomination { flows }))
  }

  began = Clock.monotonic()
  link = operator.post_json<Link>("/days/{day}/clear", json.object().finish())
  Console.print("Clearing took {Clock.monotonic() - began}.")

  // The schedules are really on the disk.
  _ = exec.stop(server, :kill, 0s)
  server = start()
  var totals = List.filled(periods, 0)
  for trader in traders {
    for t, line in trader.get_json<Schedule>("/days/{day}/schedule").periods {
      if (line.cut is none) != (line.allowed == line.requested) { panic("a cut has no reason") }
      totals[t] += line.allowed
    }
  }

  if totals != link.periods.map(line => line.flow) { panic("the flows don't add up") }
  if totals[39].abs() > 500 { panic("the link is over its capacity") }

  // On Windows, :term is a kill.
  stopped = exec.stop(server, :term, 10s)
  if stopped is not :exited(0) and Process.system() is not :windows {
    panic("the server didn't stop cleanly")
  }
}
