// What the scenes in this folder share. A scene runs the real server on a simulated network, disk
// and clock, which starts on 2027-03-01 just after 09:00 UTC. Every helper numbers periods from 1,
// as the API does.
import json
import server/scenarios { Reply, TestClient, anonymous, as_user, hour, wait }
import ../main { with_server }

// Days

pub const tomorrow = "/days/2027-03-02"
pub const second_day = "/days/2027-03-03"
pub const third_day = "/days/2027-03-04"

pub fn path_of(date: Int) -> Text { "/days/2027-03-{date.zero_pad(2)}" }

// Terms

pub const usual_terms =
  `{"period_minutes":60,"capacity":{"forward":600,"reverse":500},"reductions":[],`
    + `"ramp":{"up":100,"down":100},"shares":{"ann":3,"bo":1}}`

pub const equal_terms = usual_terms.replace("500", "600").replace(`"ann":3`, `"ann":1`)

pub const three_equals = equal_terms.replace(`"bo":1`, `"bo":1,"cy":1`)

// Adds the list to these terms.
pub fn suspending(names: [Text], terms: Str) -> Text {
  terms.trim_suffix("}") + `,"suspended":` + json.encode(names) + "}"
}

pub fn with_ceilings(ceilings: Str, terms: Str) -> Text {
  terms.trim_suffix("}") + `,"ceilings":` + ceilings + "}"
}

// A reply always shows who is suspended and the ceilings, even if there are none.
pub const usual_terms_shown = with_ceilings(`{}`, suspending([], usual_terms))

pub fn terms_with_reduction(reduction: Str) -> Text { usual_terms.replace("[]", "[{reduction}]") }

pub const bos_ceiling = `{"forward":150,"reverse":50}`

pub fn outage(first: Int, last: Int, megawatts: Int, direction: Str = "forward") -> Text {
  json.object()
    .put("first_period", first)
    .put("last_period", last)
    .put(direction, megawatts)
    .finish()
}

// People

pub fn login_body(name: Str) -> Text {
  json.object().put("name", name).put("password", "{name} password").finish()
}

pub fn log_in(name: Str) -> TestClient {
  as_user(name).with_login(anonymous().post("/login", login_body(name)))
}

pub fn add_trader(operator: TestClient, name: Str) -> TestClient {
  expect operator.post("/traders", login_body(name)).status() == 201
  log_in(name)
}

pub data People { operator: TestClient, ann: TestClient, bo: TestClient }

// Runs a scene in which Ann and Bo are traders, and tomorrow has the usual terms.
pub fn with_market(scene: fn(People)) {
  with_server(() => {
    operator = log_in("operator")
    (ann, bo) = (add_trader(operator, "ann"), add_trader(operator, "bo"))
    expect operator.put(tomorrow, usual_terms).status() == 200
    scene(People { operator, ann, bo })
  })
}

// Requests

pub fn suspend(operator: TestClient, day: Str, names: [Text]) -> Reply {
  operator.put(day, suspending(names, equal_terms))
}

pub fn limit_bo(operator: TestClient, day: Str, ceiling: Str = bos_ceiling) -> Reply {
  operator.put(day, with_ceilings(`{"bo":` + ceiling + "}", equal_terms))
}

// Asks for these flows in a day's first periods, and for the last of them in the rest.
pub fn nominate(trader: TestClient, day: Str, first: [Int], periods: Size = 24) -> Reply {
  flows = List.filled_by(periods, t => first[min(t, first.size - 1)])
  trader.put("{day}/nomination", json.object().put("flows", flows).finish())
}

pub fn clear(operator: TestClient, day: Str) -> Reply { operator.post("{day}/clear", "") }

pub fn record(client: TestClient, day: Str, outages: [Text]) -> Reply {
  client.put("{day}/outages", `{"outages":[` + outages.join(",") + "]}")
}

// Whole days

// Sets a day's terms, and has Ann and Bo ask for these flows all day.
pub fn open_day(people: People, day: Str, anns: Int = 200, bos: Int = 400) {
  expect people.operator.put(day, equal_terms).status() == 200
  expect nominate(people.ann, day, [anns]).status() == 200
  expect nominate(people.bo, day, [bos]).status() == 200
}

// Opens and clears a day, and waits until the next can be cleared.
pub fn run_day(people: People, day: Str, anns: Int = 200, bos: Int = 400) {
  open_day(people, day, anns, bos)
  expect clear(people.operator, day).status() == 200
  wait(24 * hour)
}

// Has Ann and Bo ask for these flows, and then sets Bo's ceiling and clears the day.
pub fn run_day_with_ceiling(people: People, day: Str, anns: Int, bos: Int) {
  open_day(people, day, anns, bos)
  expect limit_bo(people.operator, day).status() == 200
  expect clear(people.operator, day).status() == 200
  wait(24 * hour)
}

// Clears a day that ends with Ann at 200 and Bo at 400, and then a second on which he's suspended.
pub fn suspend_bo_while_he_flows(people: People, anns_request: Int) {
  People { operator, ann, bo } = people
  for (day, request) in [(tomorrow, 200), (second_day, anns_request)] {
    expect operator.put(day, equal_terms).status() == 200
    expect nominate(ann, day, [request]).status() == 200
    expect nominate(bo, day, [400]).status() == 200
  }

  expect clear(operator, tomorrow).status() == 200
  published = bo.get("{tomorrow}/schedule")
  expect suspend(operator, second_day, ["bo"]).status() == 200
  wait(24 * hour)
  expect clear(operator, second_day).status() == 200
  expect bo.get("{tomorrow}/schedule").body == published.body
}

// Replies

pub fn is_refused(reply: Reply, status: Int, code: Str) -> Bool {
  reply.status() == status and reply.text_at("error") == code
}

pub fn code_of(reply: Reply) -> Text {
  if reply.status() == 200 { "ok" } else { reply.text_at("error") }
}

// Returns one period of a report, to be read as a reply is.
pub fn in_period(report: Reply, number: Int) -> Reply {
  Reply { ..report, body: report.json_at("periods.{number - 1}") }
}

// Returns a field of each of these periods, inclusive.
pub fn column(report: Reply, field: Str, from: Int, to: Int) -> List<Int> {
  List.filled_by(to - from + 1, i => in_period(report, from + i).int_at(field))
}

// Returns whether this field has these flows from period `from` on, and then the last of them
// for the rest of the day.
pub fn has_flows(report: Reply, field: Str, first: [Int], from: Int = 1) -> Bool {
  column(report, field, from, to: 24)
    == List.filled_by(25 - from, t => first[min(t, first.size - 1)])
}

// Returns "megawatts reason limit".
fn describe_cut(line: Reply, field: Str) -> Text {
  (megawatts, limit) = (line.int_at("{field}.megawatts"), line.int_at("{field}.limit"))
  reason = line.text_at("{field}.reason")
  "{megawatts} {reason} {limit}"
}

pub fn cut_in(schedule: Reply, number: Int) -> Text {
  describe_cut(in_period(schedule, number), "cut")
}

pub fn curtailment_in(schedule: Reply, number: Int) -> Text {
  describe_cut(in_period(schedule, number), "curtailment")
}

// Returns all that can be read about these days.
pub fn reports_on(people: People, days: [Str]) -> List<Text> {
  var bodies = List<Text>()
  for day in days {
    bodies.push(people.ann.get(day).body)
    bodies.push(people.operator.get("{day}/link").body)
    for trader in [people.ann, people.bo] { bodies.push(trader.get("{day}/schedule").body) }
  }

  bodies
}
