// What the scenes in this folder share. A scene runs the real server on a simulated network, disk
// and clock, which starts on 2027-03-01 just after 09:00 UTC. Every helper numbers periods from 1,
// as the API does.
import json { Json }
import server/scenarios { Reply, TestClient, anonymous, as_user, hour, wait }
import ../main { with_server }

// Days

pub const tomorrow = "/days/2027-03-02"
pub const second_day = "/days/2027-03-03"
pub const third_day = "/days/2027-03-04"

pub fn path_of(date: Int) -> Text { "/days/2027-03-{date.zero_pad(2)}" }

// Terms

// These aren't the server's own types, so that a scene can send a value that's out of range, leave
// a field out by giving none, and notice if the server renames one.
pub data Capacity is Json { forward: Int, reverse: Int }
pub data Ramp { up: Int, down: Int }

pub data Reduction is Json {
  first_period: Int,
  last_period: Int,
  forward: Int? = none,
  reverse: Int? = none,
}

pub data Terms is Json {
  period_minutes: Int,
  capacity: Capacity,
  reductions: List<Reduction> = [],
  ramp: Ramp,
  shares: Map<Text, Int>,
  suspended: List<Text>? = none,
  ceilings: Map<Text, Capacity>? = none,
}

// Ann and Bo have the same share, and both directions have the same capacity.
pub const equal_terms = Terms {
  period_minutes: 60,
  capacity: Capacity { forward: 600, reverse: 600 },
  ramp: Ramp { up: 100, down: 100 },
  shares: Map.of_pairs([("ann", 1), ("bo", 1)]),
}

// Under these, a mix-up of the two traders or the two directions shows.
pub const unequal_terms = Terms {
  ..equal_terms,
  capacity: Capacity { forward: 600, reverse: 500 },
  shares: Map.of_pairs([("ann", 3), ("bo", 1)]),
}

pub const bos_ceiling = Capacity { forward: 150, reverse: 50 }

pub fn equal_shares(names: [Text]) -> Map<Text, Int> { Map.of(names, name => (name, 1)) }

// A reply always shows who is suspended and the ceilings, even if they were left out.
pub fn as_shown(terms: Terms) -> Text {
  json.encode(Terms {
    ..terms,
    suspended: terms.suspended else List<Text>(),
    ceilings: terms.ceilings else Map<Text, Capacity>(),
  })
}

// Returns a reduction or an outage. `direction` is "forward" or "reverse".
pub fn one_way(direction: Str, from: Int, to: Int, megawatts: Int) -> Reduction {
  periods = Reduction { first_period: from, last_period: to }
  match direction {
    "forward" => Reduction { ..periods, forward: megawatts }
    "reverse" => Reduction { ..periods, reverse: megawatts }
    else => panic("that isn't a direction")
  }
}

pub fn outage(from: Int, to: Int, forward: Int) -> Reduction {
  Reduction { first_period: from, last_period: to, forward }
}

// People

pub fn login_body(name: Str) -> Text {
  json.object().put("name", name).put("password", "{name} password").finish()
}

pub fn log_in(name: Str) -> TestClient {
  as_user(name).with_login(anonymous().post("/login", login_body(name)))
}

pub fn add_trader(operator: TestClient, name: Str) -> TestClient {
  expect operator.post("/traders", login_body(name)).status() == 201
  log_in(name)
}

pub data People { operator: TestClient, ann: TestClient, bo: TestClient }

// Adds Ann and Bo as traders, and sets tomorrow's terms.
pub fn open_market(terms: Terms) -> People {
  operator = log_in("operator")
  (ann, bo) = (add_trader(operator, "ann"), add_trader(operator, "bo"))
  expect set_terms(operator, tomorrow, terms).status() == 200
  People { operator, ann, bo }
}

// Runs a scene on a new server, where Ann and Bo are traders and tomorrow has these terms.
pub fn with_market(terms: Terms, scene: fn(People)) { with_server(() => scene(open_market(terms))) }

// Requests

pub fn set_terms(client: TestClient, day: Str, terms: Terms) -> Reply {
  client.put(day, json.encode(terms))
}

// Sets `equal_terms`, with these traders suspended.
pub fn suspend(client: TestClient, day: Str, names: List<Text>) -> Reply {
  set_terms(client, day, Terms { ..equal_terms, suspended: names })
}

// Sets `equal_terms`, with a ceiling for Bo.
pub fn limit_bo(client: TestClient, day: Str, ceiling: Capacity = bos_ceiling) -> Reply {
  set_terms(client, day, Terms { ..equal_terms, ceilings: Map.of_pairs([("bo", ceiling)]) })
}

// Asks for these flows in a day's first periods, and for the last of them in the rest.
pub fn nominate(trader: TestClient, day: Str, first: [Int], periods: Size = 24) -> Reply {
  flows = List.filled_by(periods, t => first[min(t, first.size - 1)])
  trader.put("{day}/nomination", json.object().put("flows", flows).finish())
}

pub fn clear(operator: TestClient, day: Str) -> Reply { operator.post("{day}/clear", "") }

pub fn record(client: TestClient, day: Str, outages: [Reduction]) -> Reply {
  client.put("{day}/outages", json.object().put("outages", copy outages).finish())
}

// Whole days

// Gives a day `equal_terms`, and has Ann and Bo ask for these flows all day.
pub fn open_day(people: People, day: Str, anns: Int, bos: Int) {
  expect set_terms(people.operator, day, equal_terms).status() == 200
  expect nominate(people.ann, day, [anns]).status() == 200
  expect nominate(people.bo, day, [bos]).status() == 200
}

// Opens and clears a day, and waits until the next can be cleared.
pub fn run_day(people: People, day: Str, anns: Int, bos: Int) {
  open_day(people, day, anns, bos)
  expect clear(people.operator, day).status() == 200
  wait(24 * hour)
}

// Has Ann and Bo ask for these flows, and then sets Bo's ceiling and clears the day.
pub fn run_day_with_ceiling(people: People, day: Str, anns: Int, bos: Int) {
  open_day(people, day, anns, bos)
  expect limit_bo(people.operator, day).status() == 200
  expect clear(people.operator, day).status() == 200
  wait(24 * hour)
}

// Clears a day that ends with Ann at 200 and Bo at 400, and then a second on which he's suspended.
pub fn suspend_bo_while_he_flows(people: People, anns_request: Int) {
  People { operator, ann, bo } = people
  for (day, request) in [(tomorrow, 200), (second_day, anns_request)] {
    expect set_terms(operator, day, equal_terms).status() == 200
    expect nominate(ann, day, [request]).status() == 200
    expect nominate(bo, day, [400]).status() == 200
  }

  expect clear(operator, tomorrow).status() == 200
  published = bo.get("{tomorrow}/schedule")
  expect suspend(operator, second_day, ["bo"]).status() == 200
  wait(24 * hour)
  expect clear(operator, second_day).status() == 200
  expect bo.get("{tomorrow}/schedule").body == published.body
}

// Replies

pub fn is_refused(reply: Reply, status: Int, code: Str) -> Bool {
  reply.status() == status and reply.text_at("error") == code
}

pub fn code_of(reply: Reply) -> Text {
  if reply.status() == 200 { "ok" } else { reply.text_at("error") }
}

// Returns one period of a report, to be read as a reply is.
pub fn in_period(report: Reply, number: Int) -> Reply {
  Reply { ..report, body: report.json_at("periods.{number - 1}") }
}

// Returns a field of each of these periods, inclusive.
pub fn column(report: Reply, field: Str, from: Int, to: Int) -> List<Int> {
  List.filled_by(to - from + 1, i => in_period(report, from + i).int_at(field))
}

// Returns whether this field has these flows from period `from` on, and then the last of them
// for the rest of the day.
pub fn has_flows(report: Reply, field: Str, first: [Int], from: Int = 1) -> Bool {
  column(report, field, from, to: 24)
    == List.filled_by(25 - from, t => first[min(t, first.size - 1)])
}

// Returns "megawatts reason limit".
fn describe_cut(line: Reply, field: Str) -> Text {
  (megawatts, limit) = (line.int_at("{field}.megawatts"), line.int_at("{field}.limit"))
  reason = line.text_at("{field}.reason")
  "{megawatts} {reason} {limit}"
}

pub fn cut_in(schedule: Reply, number: Int) -> Text {
  describe_cut(in_period(schedule, number), "cut")
}

pub fn curtailment_in(schedule: Reply, number: Int) -> Text {
  describe_cut(in_period(schedule, number), "curtailment")
}

// Returns all that can be read about these days.
pub fn reports_on(people: People, days: [Str]) -> List<Text> {
  var bodies = List<Text>()
  for day in days {
    bodies.push(people.ann.get(day).body)
    bodies.push(people.operator.get("{day}/link").body)
    for trader in [people.ann, people.bo] { bodies.push(trader.get("{day}/schedule").body) }
  }

  bodies
}
