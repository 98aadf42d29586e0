// What the scripts share. Each runs in an empty folder, with the program's path in PROGRAM, a free
// port in PORT, and its address in URL.
import clock
import exec
import json { Json }
import settings
import time
import tzdata
import unix
import web

data Login is Json { name: Text, password: Text }
data Session is Json { token: Text }

pub data Day is Json { periods: Int, terms: Terms }
pub data Nomination is Json { flows: List<Int> }
pub data Reduction { first_period: Int, last_period: Int, forward: Int, reverse: Int }
pub data Outages is Json { outages: List<Reduction> }
pub data Capacity { forward: Int, reverse: Int }
pub data Ramp { up: Int, down: Int }

pub data Terms is Json {
  period_minutes: Int,
  capacity: Capacity,
  reductions: List<Reduction>,
  ramp: Ramp,
  shares: Map<Text, Int>,
  suspended: List<Text>,
  ceilings: Map<Text, Capacity>,
}

pub data Link is Json { periods: List<LinkLine> }
pub data LinkLine { flow: Int, revised: Int }

pub data Schedule is Json {
  suspended: Bool,
  opening: Int,
  revised_opening: Int,
  periods: List<TraderLine>,
}

pub data TraderLine {
  requested: Int,
  allowed: Int,
  cut: json.RawJson?,
  revised: Int,
  curtailment: json.RawJson?,
}

pub const largest_flow = 100_000
const password = "a long password"

// Starts the server, and waits until it says that it's ready. `memory` is its memory limit.
pub fn start(memory: Setting = "1G", operator: Setting = "operator") -> exec.Child {
  program = settings.program("PROGRAM") else panic("PROGRAM isn't set")
  options = exec.Start {
    output: :pipe,
    error: :inherit,
    overrides: exec.any_environment(),
    settings: [
      exec.EnvVar { name: "OPERATOR_NAME", value: operator },
      exec.EnvVar { name: "OPERATOR_PASSWORD", value: password },
      exec.EnvVar { name: "STET_MEMORY", value: memory },
    ],
  }

  :started(server) = exec.start(program, options) else panic("the server didn't start")
  if Exec.stream(server, :output)?.next() is none { panic("the server didn't start") }
  server
}

pub fn stop(take server: exec.Child) {
  // On Windows, :term is a kill.
  stopped = exec.stop(server, :term, 10s)
  if stopped is not :exited(0) and Process.system() is not :windows {
    panic("the server didn't stop cleanly")
  }
}

pub fn log_in(name: Str) -> web.Client {
  url = settings.url("URL") else panic("URL isn't set")
  var api = web.Client { site: web.site(url) }
  token = api.post_json<Session>("/login", json.encode(Login { name, password })).token
  api.auth = web.bearer_from_secret(copy token, url)
  api
}

pub fn add_trader(operator: web.Client, name: Str) -> web.Client {
  _ = operator.post("/traders", :json(json.encode(Login { name, password })))
  log_in(name)
}

pub fn put(api: web.Client, path: Url, body: json.Whole) {
  _ = api.request(path, web.Request { method: "PUT", body: :json(body) })
}

// Nominations close at midnight, so this waits for one that's near to pass.
pub fn next_delivery_day() -> time.Date {
  market = tzdata.load("Europe/Stockholm") else panic("that's a zone")
  today = market.to_local(Clock.now() + 1m).date
  _ = clock.sleep_until(market.start_of_day(today))
  today.plus_days(1) else panic("there's a tomorrow")
}
