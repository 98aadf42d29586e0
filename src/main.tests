// These tests run the real server on a simulated network, disk and clock, which starts on
// 2027-03-01 just after 09:00 UTC.
import json { Json }
import random { Rng }
import tasks
import server/access_test { Customer }
import server/request_search
import server/scenarios { TestClient, anonymous, hour, kill, start, wait }
import server/two_worlds
import ./calendar { PeriodMinutes }
import ./market_model { Market }
import ./period { Capacity, Flow, Megawatts, Ramp }
import ./sharing { Share }
import ./terms { PeriodNumber, Reduction, Terms }
import ./scenes/helpers {
  People, add_trader, clear, code_of, curtailment_in, equal_terms, has_flows, in_period, is_refused,
  log_in, login_body, nominate, open_day, outage, path_of, record, reports_on, run_day, second_day,
  suspend_bo_while_he_flows, suspending, terms_with_reduction, third_day, tomorrow, usual_terms,
  with_market,
}

pub fn with_server(scene: fn()) {
  scenarios.run(
    main,
    settings: ["OPERATOR_NAME=operator", "OPERATOR_PASSWORD=operator password"],
    scene,
  )
}

test "with no outage, the revised flows are the published ones" with scenarios {
  with_market(people => {
    People { operator, ann, bo } = people
    for day in [tomorrow, second_day] { run_day(people, day, 200, 450) }
    expect ann.get(tomorrow).json_at("outages") == "[]"

    (link, bos) = (operator.get("{tomorrow}/link"), bo.get("{second_day}/schedule"))
    expect has_flows(link, "revised", [100, 200, 300, 400, 500, 600])
    expect bos.int_at("revised_opening") == 400 and has_flows(bos, "revised", [400])
    expect not link.body.contains("curtail") and not bos.body.contains("curtail")
  })
}

test "an outage curtails the published flows until it's withdrawn, even after a restart"
    with scenarios {
  with_market(people => {
    People { operator, ann, bo } = people
    run_day(people, tomorrow)
    before = reports_on(people, [tomorrow])
    link = record(operator, tomorrow, [outage(10, 12, 0)])

    kill()
    start([])
    expect operator.get("{tomorrow}/link").body == link.body
    expect has_flows(link, "revised", [600, 0, 0, 0, 100, 200, 300, 400, 500, 600], from: 9)
    for number in 1..=24 {
      line = in_period(link, number)
      match number {
        10..=12 => expect line.text_at("curtailed_by") == "forward_outage"
        13..=17 => expect line.text_at("curtailed_by") == "ramp_up"
        else => expect not line.body.contains("curtailed_by")
      }
    }

    (anns, bos) = (ann.get("{tomorrow}/schedule"), bo.get("{tomorrow}/schedule"))
    expect has_flows(anns, "revised", [200, 0, 0, 0, 50, 100, 150, 200], from: 9)
    expect has_flows(bos, "revised", [400, 0, 0, 0, 50, 100, 150, 200, 300, 400], from: 9)
    expect curtailment_in(bos, 10) == "400 forward_outage 0"
    expect curtailment_in(bos, 13) == "350 ramp_up 100"
    expect has_flows(bos, "allowed", [400], from: 6)
    for number in [10, 13] { expect not in_period(bos, number).body.contains(`"cut"`) }
    expect ann.get(tomorrow).json_at("outages") == "[{outage(10, 12, 0)}]"

    expect record(operator, tomorrow, []).status() == 200
    expect reports_on(people, [tomorrow]) == before
  })
}

test "the lowest outage applies, in its own direction, and a counterflow makes room under it"
    with scenarios {
  with_market(people => {
    People { operator, ann, bo } = people
    (sign, way, other_way, ramp) =
      each((1, "forward", "reverse", "ramp_up"), (-1, "reverse", "forward", "ramp_down"))
    run_day(people, tomorrow, 400 * sign, -150 * sign)
    link = operator.get("{tomorrow}/link")
    harmless = [outage(10, 12, 100, other_way), outage(10, 10, 0, other_way)]
    expect record(operator, tomorrow, harmless).body == link.body

    outages = [outage(10, 12, 100, way), outage(10, 10, 0, way)]
    expect record(operator, tomorrow, outages).status() == 200
    expect ann.get(tomorrow).json_at("outages") == "[{outages[0]},{outages[1]}]"
    expect not bo.get("{tomorrow}/schedule").body.contains("curtailment")

    anns = ann.get("{tomorrow}/schedule")
    expect has_flows(anns, "revised", [150, 250, 250, 350, 400].map(flow => flow * sign), from: 10)
    expect curtailment_in(anns, 10) == "250 {way}_outage 0"
    expect curtailment_in(anns, 11) == "150 {ramp} 100"
    expect curtailment_in(anns, 12) == "150 {way}_outage 100"
    expect curtailment_in(anns, 13) == "50 {ramp} 100"
    expect in_period(anns, 10)
      .text_at("curtailment.explanation")
      .contains("{way} capacity that an outage")
  })
}

test "the revised flows decide which terms can be reached, and how the next day opens"
    with scenarios {
  with_market(people => {
    People { operator, ann, bo } = people
    run_day(people, tomorrow)
    closed = equal_terms.replace("600", "0")
    expect is_refused(operator.put(second_day, closed), 409, "unreachable")
    expect record(operator, tomorrow, [outage(20, 24, 0)]).status() == 200
    expect operator.put(second_day, closed).status() == 200
    var before = reports_on(people, [tomorrow, second_day])
    expect is_refused(record(operator, tomorrow, []), 409, "unreachable")
    expect reports_on(people, [tomorrow, second_day]) == before

    run_day(people, second_day)
    for trader in [ann, bo] {
      expect trader.get("{second_day}/schedule").int_at("opening") == 0
    }

    expect has_flows(operator.get("{second_day}/link"), "flow", [100, 200, 300, 400, 500, 600])
    expect not reports_on(people, [second_day]).any(body => body.contains("curtail"))

    before = reports_on(people, [tomorrow, second_day])
    expect is_refused(record(operator, tomorrow, [outage(20, 23, 0)]), 409, "unreachable")
    expect reports_on(people, [tomorrow, second_day]) == before
    expect record(operator, tomorrow, [outage(22, 24, 0)]).status() == 200
  })
}

test "a day can be skipped only if an outage leaves every trader at 0" with scenarios {
  with_market(people => {
    (bos, code) = each((400, "ok"), (-50, "out_of_order"))
    run_day(people, tomorrow, 200, bos)
    open_day(people, third_day)
    wait(24 * hour)
    expect is_refused(clear(people.operator, third_day), 409, "out_of_order")
    expect record(people.operator, tomorrow, [outage(24, 24, 0)]).status() == 200
    expect code_of(clear(people.operator, third_day)) == code
    if code == "ok" {
      expect record(people.operator, second_day, []).status() == 404
      expect is_refused(record(people.operator, tomorrow, []), 409, "too_late")
    }
  })
}

test "a suspended trader's share counts as 0 in an outage" with scenarios {
  with_market(people => {
    suspend_bo_while_he_flows(people, 250)
    expect record(people.operator, second_day, [outage(1, 1, 200)]).status() == 200
    expect has_flows(people.ann.get("{second_day}/schedule"), "revised", [200, 250])
    expect has_flows(people.bo.get("{second_day}/schedule"), "revised", [0, 50, 50, 0])
  })
}

test "a following day is revised too, whichever day's outages come first" with scenarios {
  with_market(people => {
    People { operator, ann, bo } = people
    for day in [tomorrow, second_day] { run_day(people, day) }
    var outages = [(second_day, outage(3, 4, 150)), (tomorrow, outage(23, 24, 0))]
    if each(false, true) { outages.reverse() }
    for (day, given) in outages { expect record(operator, day, [given]).status() == 200 }

    bos = bo.get("{second_day}/schedule")
    expect bos.int_at("opening") == 400 and bos.int_at("revised_opening") == 0
    expect has_flows(ann.get("{second_day}/schedule"), "revised", [50, 100, 75, 75, 125, 175, 200])
    var link = operator.get("{second_day}/link")
    expect has_flows(link, "revised", [100, 200, 150, 150, 250, 350, 450, 550, 600])

    expect record(operator, tomorrow, []).status() == 200
    link = operator.get("{second_day}/link")
    expect has_flows(link, "revised", [600, 600, 150, 150, 250, 350, 450, 550, 600])
  })
}

// Clears a day that Bo ends at 0, and a second that lists only Ann, with this ramp limit. An outage
// then leaves Bo with a flow at midnight.
fn leave_bo_with_a_flow(people: People, ramp: Int) {
  People { operator, ann, bo } = people
  open_day(people, tomorrow, 500)
  expect nominate(bo, tomorrow, List.filled(23, -100) + [0]).status() == 200
  only_ann = equal_terms.replace(`,"bo":1`, "").replace("100", "{ramp}")
  expect operator.put(second_day, only_ann).status() == 200
  expect nominate(ann, second_day, [500]).status() == 200
  wait(24 * hour)
  for day in [tomorrow, second_day] { expect clear(operator, day).status() == 200 }

  expect bo.get("{second_day}/schedule").status() == 404
  expect record(operator, tomorrow, [outage(23, 23, 0)]).status() == 200
}

test "a trader who is left with a flow joins the following day, until the outage is withdrawn"
    with scenarios {
  with_market(people => {
    People { operator, ann, bo } = people
    leave_bo_with_a_flow(people, 100)
    expect has_flows(ann.get("{tomorrow}/schedule"), "revised", [100, 150], from: 23)
    expect has_flows(bo.get("{tomorrow}/schedule"), "revised", [-100, -50], from: 23)
    expect operator.get("{second_day}/link").json_at("traders") == `["ann","bo"]`
    expect has_flows(ann.get("{second_day}/schedule"), "revised", [200, 300, 400, 500])

    bos = bo.get("{second_day}/schedule")
    expect bos.int_at("opening") == 0 and bos.int_at("revised_opening") == -50
    expect has_flows(bos, "requested", [0]) and has_flows(bos, "allowed", [0])
    expect has_flows(bos, "revised", [0]) and not bos.body.contains("curtailment")
    expect operator.get("{second_day}/schedules/bo").body == bos.body

    expect record(operator, tomorrow, []).status() == 200
    expect bo.get("{second_day}/schedule").status() == 404
    expect operator.get("{second_day}/link").json_at("traders") == `["ann"]`
  })
}

test "a trader who joins a day, and can't ramp down in it, is cleared from that flow on the next"
    with scenarios {
  with_market(people => {
    People { operator, bo, .. } = people
    leave_bo_with_a_flow(people, 1)
    bos = bo.get("{second_day}/schedule")
    for number in 1..=24 {
      expect curtailment_in(bos, number) == "{50 - number} ramp_up 1"
    }

    expect operator.put(third_day, equal_terms.replace(`,"bo":1`, "")).status() == 200
    wait(24 * hour)
    expect clear(operator, third_day).json_at("traders") == `["ann","bo"]`
    expect bo.get("{third_day}/schedule").int_at("opening") == -26
  })
}

test "bad outages are refused in order, and change no report" with scenarios {
  with_market(people => {
    People { operator, ann, .. } = people
    fourth_day = "/days/2027-03-05"
    days = [tomorrow, second_day, third_day, fourth_day]
    for day in days[..3] { run_day(people, day) }
    open_day(people, fourth_day)
    before = reports_on(people, days)

    expect record(ann, third_day, [outage(10, 12, 0)]).status() == 403
    too_long = [outage(24, 25, 0)]
    expect record(operator, fourth_day, too_long).status() == 404
    expect is_refused(record(operator, tomorrow, too_long), 409, "too_late")
    expect is_refused(record(operator, second_day, too_long), 400, "no_such_period")

    most = List.filled(200, outage(24, 24, 0))
    malformed: List<List<Text>> = [[outage(3, 2, 0)], [outage(2, 3, -1)], most + [outage(1, 1, 0)]]
    for outages in malformed { expect record(operator, third_day, outages).status() == 400 }
    for body in [`{}`, `{"outages":null}`, ""] {
      expect operator.put("{third_day}/outages", body).status() == 400
    }

    expect reports_on(people, days) == before
    for day in [second_day, third_day] { expect record(operator, day, most[..1]).status() == 200 }
    expect record(operator, third_day, most).status() == 200
  })
}

test "an outage or a reduction with no direction is refused, and changes nothing" with scenarios {
  with_market(people => {
    operator = people.operator
    run_day(people, tomorrow)
    open_day(people, second_day)
    expect record(operator, tomorrow, [outage(5, 7, 0)]).status() == 200
    before = reports_on(people, [tomorrow, second_day])

    (empty, good) = (`{"first_period":10,"last_period":12}`, outage(10, 12, 0, "reverse"))
    bad: List<(Text, Text)> = [
      (empty, "no_direction"),
      ("{good},{empty}", "no_direction"),
      (empty.replace("}", `,"forward":null,"reverse":null}`), "no_direction"),
      (empty.replace("12", "25"), "no_such_period"),
      ("{empty},{outage(24, 25, 0)}", "no_such_period"),
    ]

    for (entries, code) in bad {
      expect is_refused(record(operator, tomorrow, [entries]), 400, code)
      terms = terms_with_reduction(entries)
      expect is_refused(operator.put(second_day, terms), 400, code)
      expect is_refused(operator.put(second_day, suspending(["nobody"], terms)), 400, code)
    }

    expect reports_on(people, [tomorrow, second_day]) == before
    expect record(operator, tomorrow, [good]).status() == 200
    expect operator.put(second_day, terms_with_reduction(good)).status() == 200
  })
}

test "a withdrawal can't put terms out of reach by way of the following day" with scenarios {
  with_market(people => {
    operator = people.operator
    run_day(people, tomorrow)
    open_day(people, second_day)
    expect operator.put(second_day, equal_terms.replace("100", "1")).status() == 200
    expect clear(operator, second_day).status() == 200
    expect record(operator, tomorrow, [outage(24, 24, 0)]).status() == 200

    // The second day adds 24 MW, and the third has to start from at most 100.
    expect operator.put(third_day, equal_terms.replace("600", "0")).status() == 200
    expect is_refused(record(operator, tomorrow, [outage(24, 24, 77)]), 409, "unreachable")
    expect record(operator, tomorrow, [outage(24, 24, 76)]).status() == 200
  })
}

test "an outage that races with clearing the next day is counted in it either way" with scenarios {
  with_market(people => {
    People { operator, bo, .. } = people
    run_day(people, tomorrow)
    open_day(people, second_day)
    codes = simulate(only: [], () => tasks.map_index(2, i => code_of(match i {
      0 => record(operator, tomorrow, [outage(24, 24, 0)])
      else => clear(operator, second_day)
    })))

    expect codes == ["ok", "ok"]
    bos = bo.get("{second_day}/schedule")
    expect (bos.int_at("opening"), in_period(bos, 1).int_at("allowed")) is (0, 50) | (400, 400)
    expect has_flows(bos, "revised", [50, 100, 150, 200, 300, 400])
  })
}

test "of a withdrawal and terms that rely on the outage, just one wins a race" with scenarios {
  with_market(people => {
    operator = people.operator
    run_day(people, tomorrow)
    expect record(operator, tomorrow, [outage(24, 24, 0)]).status() == 200
    codes = simulate(only: [], () => tasks.map_index(2, i => code_of(match i {
      0 => record(operator, tomorrow, [])
      else => operator.put(second_day, equal_terms.replace("600", "0"))
    })))

    expect codes.sorted() == ["ok", "unreachable"]
  })
}

test "whatever fails, an outage revises both days whole or not at all" with scenarios {
  with_market(people => {
    days = [tomorrow, second_day]
    for day in days { run_day(people, day) }
    before = reports_on(people, days)
    retrying = people.operator.with_header("idempotency-key", "trip")
    reply = simulate(() => record(retrying, tomorrow, [outage(23, 24, 0)]))

    found = reports_on(people, days)
    expect record(retrying, tomorrow, [outage(23, 24, 0)]).status() == 200
    expect people.bo.get("{second_day}/schedule").int_at("revised_opening") == 0
    expect found == reports_on(people, days) or (found == before and reply.end is not :status(200))
  })
}

test "no other trader can tell what Ann has nominated" with scenarios {
  two_worlds.run(with_server, worlds => {
    operator = log_in("operator")
    (ann, bo) = (add_trader(operator, "ann"), add_trader(operator, "bo"))
    expect operator.put(tomorrow, usual_terms).status() == 200
    _ = worlds.secretly(owner: ann, outsiders: [bo, anonymous()], () => nominate(ann, tomorrow, [
      70,
    ]))
  })
}

test "clearing tells no other trader about Ann's flows, if they aren't cut" with scenarios {
  two_worlds.run(with_server, worlds => {
    operator = log_in("operator")
    (ann, bo) = (add_trader(operator, "ann"), add_trader(operator, "bo"))
    unlisted = add_trader(operator, "cy")
    expect operator.put(tomorrow, usual_terms).status() == 200
    expect nominate(bo, tomorrow, [-10]).status() == 200

    // Ann breaches the ramp limit in only one of the worlds.
    _ = worlds.secretly_either(
      owner: ann,
      outsiders: [bo, unlisted, anonymous()],
      () => nominate(ann, tomorrow, [20]),
      () => nominate(ann, tomorrow, [500]),
    )
    expect clear(operator, tomorrow).status() == 200
    worlds.also_get(["{tomorrow}/schedule", "{tomorrow}/schedules/ann", "{tomorrow}/link"])
  })
}

test "a cut doesn't tell a trader how much more the others asked for" with scenarios {
  two_worlds.run(with_server, worlds => {
    operator = log_in("operator")
    (ann, bo) = (add_trader(operator, "ann"), add_trader(operator, "bo"))
    expect operator.put(tomorrow, usual_terms).status() == 200
    expect nominate(bo, tomorrow, [900]).status() == 200

    // In both worlds, the two of them are held to their shares of the ramp and then the capacity.
    _ = worlds.secretly_either(
      owner: ann,
      outsiders: [bo],
      () => nominate(ann, tomorrow, [700]),
      () => nominate(ann, tomorrow, [800]),
    )
    expect clear(operator, tomorrow).status() == 200
    worlds.also_get(["{tomorrow}/schedule"])
  })
}

test "an outage tells no other trader about Ann's flows, if they aren't curtailed" with scenarios {
  two_worlds.run(with_server, worlds => {
    operator = log_in("operator")
    (ann, bo) = (add_trader(operator, "ann"), add_trader(operator, "bo"))
    unlisted = add_trader(operator, "cy")
    expect operator.put(tomorrow, usual_terms).status() == 200
    expect nominate(bo, tomorrow, [-10]).status() == 200

    // Ann is curtailed in only one of the worlds.
    _ = worlds.secretly_either(
      owner: ann,
      outsiders: [bo, unlisted, anonymous()],
      () => nominate(ann, tomorrow, [20]),
      () => nominate(ann, tomorrow, [500]),
    )
    expect clear(operator, tomorrow).status() == 200
    expect record(operator, tomorrow, [outage(10, 12, 50)]).status() == 200
    worlds.also_get([
      tomorrow,
      "{tomorrow}/schedule",
      "{tomorrow}/schedules/ann",
      "{tomorrow}/link",
    ])
  })
}

// Both customers trade on the same days, so their accounts and the terms come first. The scene
// starts two days on, so that some days can be cleared and others are still open.
fn with_two_customers(scene: fn()) {
  with_server(() => {
    (operator, names) = (log_in("operator"), access_test.names)
    for name in names {
      expect operator.post("/traders", login_body(name)).status() == 201
    }

    terms = usual_terms.replace("ann", names[0]).replace("bo", names[1])
    for date in 2..=6 {
      expect operator.put("/days/2027-03-0{date}", terms).status() == 200
    }

    for name in names {
      expect nominate(log_in(name), tomorrow, [300]).status() == 200
    }

    wait(48 * hour)
    scene()
  })
}

fn set_up_customer(name: Str) -> Customer {
  change = json.object().put("password", "{name} password").put("new_password", "{name} password")
  expect log_in(name).post("/password", change.finish()).status() == 200

  (operator, trader, spare) = (log_in("operator"), log_in(name), log_in(name))
  for date in 5..=6 {
    expect nominate(trader, "/days/2027-03-0{date}", [-200]).status() == 200
  }

  // The key gives the second customer's set-up the first one's answer.
  expect clear(operator.with_header("idempotency-key", "clear"), tomorrow).status() == 200
  expect record(operator, tomorrow, [outage(22, 23, 0)]).status() == 200
  expect trader.get("{tomorrow}/schedule").status() == 200
  Customer {
    people: [trader],
    staff: [operator],
    staff_only: [
      "/traders", "PUT /days/:day", "/days/:day/clear", "/days/:day/link",
      "/days/:day/schedules/:trader", "/days/:day/outages",
    ],
    leavers: [(spare, spare.new_request("POST", "/logout", ""))],
  }
}

// Every trader may read a day's terms, which list the others' names and shares.
test "each route keeps traders apart" with scenarios {
  set_time_limit(5m)
  access_test.run(with_two_customers, set_up_customer, [:shared("GET /days/:day")])
}

// This sends generated requests, and fails if one breaks a rule in state.stet or causes a panic.
test "no sequence of requests breaks a rule" (seed: request_search.Seed) with scenarios {
  set_time_limit(5m)
  request_search.run(with_two_customers, seed, set_up_customer)
}

// The rest plays several days on the server and on a slow model, and compares every answer.

const last_date = 7

fn pick(edit rng: Rng, choices: [Megawatts]) -> Megawatts { choices[rng.below(choices.size)] }

fn random_reductions(edit rng: Rng, count: Size) -> List<Reduction> {
  List.filled_by(rng.below(3), _ => {
    first = 1 + rng.below(count)
    Reduction {
      first_period: PeriodNumber(first),
      last_period: PeriodNumber(min(first + rng.below(6), count)),
      forward: if rng.below(3) == 0 { none } else { pick(edit rng, [0, 5, 35]) },
      reverse: if rng.below(3) == 0 { none } else { pick(edit rng, [0, 6, 35]) },
    }
  })
}

// The ramps are so slow that it can take more than a day to reach a lower capacity.
fn random_terms(edit rng: Rng) -> Terms {
  var terms = Terms {
    period_minutes: PeriodMinutes(pick(edit rng, [15, 30, 60, 60, 60, 60])),
    capacity: Capacity {
      forward: pick(edit rng, [0, 9, 30, 40]),
      reverse: pick(edit rng, [0, 8, 31, 39]),
    },
    ramp: Ramp { up: pick(edit rng, [0, 1, 1, 3, 8]), down: pick(edit rng, [0, 1, 1, 2, 7]) },
    shares: Map(),
  }

  terms.reductions = random_reductions(edit rng, market_model.period_count(terms))
  var listed = market_model.traders.filter(_ => rng.below(5) > 0)
  rng.shuffle(edit listed)
  terms.shares = Map.of(listed, name => (name, Share(pick(edit rng, [0, 1, 1, 3]))))
  terms
}

// A request changes a few times in a day.
fn random_flows(edit rng: Rng, count: Size) -> List<Flow> {
  var flow: Flow = 0
  List.filled_by(count, t => {
    if t == 0 or rng.below(10) == 0 { flow = Flow(rng.below(61) - 30) }
    flow
  })
}

data Outages is Json { outages: List<Reduction> }

// `traders` is in the order of the model's.
data Replay { operator: TestClient, traders: List<TestClient>, model: Market = Market {} }

fn Replay.set_terms(edit self, date: Int, terms: Terms) {
  expect code_of(@operator.put(path_of(date), json.encode(terms))) == @model.set_terms(date, terms)
}

// Sends a day's terms again with a new list, which may lift a suspension too.
fn Replay.change_suspensions(edit self, edit rng: Rng, date: Int) {
  terms = @model.terms.get(date) else return
  @set_terms(date, Terms { ..terms, suspended: terms.shares.keys().filter(_ => rng.below(3) == 0) })
}

// The same for the ceilings. A few are for a trader who isn't listed.
fn Replay.change_ceilings(edit self, edit rng: Rng, date: Int) {
  terms = @model.terms.get(date) else return
  names =
    market_model.traders.filter(name => rng.below(if terms.shares.has(name) { 2 } else { 8 }) == 0)
  ceilings = Map.of(names, name => {
    (
      name,
      Capacity { forward: pick(edit rng, [0, 4, 15, 28]), reverse: pick(edit rng, [0, 3, 16, 29]) },
    )
  })

  @set_terms(date, Terms { ..terms, ceilings })
}

fn Replay.clear(edit self, date: Int) {
  expect code_of(clear(@operator, path_of(date))) == @model.clear(date)
}

fn Replay.record(edit self, date: Int, outages: List<Reduction>) -> Text {
  code = code_of(@operator.put("{path_of(date)}/outages", json.encode(Outages { outages })))
  expect code == @model.record(date, outages)
  for shown in date..=date + 1 { @compare_reports(shown) }
  code
}

// Replaces or adds to the outages of a day near the last cleared one. Many last until about
// midnight, or a period too long.
fn Replay.record_outages(edit self, edit rng: Rng) {
  date = max(@model.last_cleared + 1 - pick(edit rng, [0, 1, 1, 1, 1, 2, 2, 2, 2, 3]), 2)
  count = @model.terms.get(date).map(terms => market_model.period_count(terms)) else 24
  var outages = random_reductions(edit rng, count)
  for edit given in outages {
    if rng.below(3) == 0 { continue }
    last = count + 1 - pick(edit rng, [0, 1, 1, 1, 1, 2, 2, 3])
    given.last_period = PeriodNumber(max(last, given.first_period))
  }

  is_added = rng.below(4) == 0
  if is_added { outages.extend(@model.outages.get(date) else []) }
  code = @record(date, outages)
  if is_added { expect code != "unreachable" }
}

fn Replay.wait_a_day(edit self) {
  wait(24 * hour)
  @model.today += 1
}

fn Replay.take_random_step(edit self, edit rng: Rng) {
  date = (max(@model.last_cleared, 1) + pick(edit rng, [0, 1, 1, 1, 2, 2, 3])).clamp(2, last_date)
  match rng.below(36) {
    0..=7 => @set_terms(date, random_terms(edit rng))
    8..=14 => for i, name in market_model.traders {
      if rng.below(4) == 0 { continue }
      count = @model.terms.get(date).map(terms => market_model.period_count(terms)) else 24
      flows = random_flows(edit rng, count)
      reply = nominate(@traders[i], path_of(date), flows.map(flow => Int(flow)), count)
      expect code_of(reply) == @model.nominate(date, name, flows)
    }
    15..=16 => @clear(date)

    // Time seldom runs ahead of clearing, or most nominations would be too late.
    17..=18 => if @model.today < @model.last_cleared or rng.below(8) == 0 { @wait_a_day() }
    19..=23 => @change_suspensions(edit rng, date)
    24..=28 => @record_outages(edit rng)
    29..=34 => @change_ceilings(edit rng, date)
    else => {
      kill()
      start([])
    }
  }
}

// Whatever terms were accepted, the operator can clear each day in turn. A day that has none gets a
// ramp that's wide enough for any flow.
fn Replay.clear_the_rest(edit self, edit rng: Rng) {
  for date in max(@model.last_cleared + 1, 2)..=last_date {
    if @model.today < date { @wait_a_day() }
    if not @model.terms.has(date) {
      @set_terms(date, json.decode<Terms>(usual_terms.replace("600", "9").replace("500", "9")))
    }

    @clear(date)
    expect @model.last_cleared == date
    for _ in 0..3 { @record_outages(edit rng) }
  }
}

fn Replay.compare_reports(self, date: Int) {
  expected = @model.revised.get(date) else return
  link = @operator.get("{path_of(date)}/link")
  expect json.decode<market_model.LinkReport>(link.body) == expected.link
  expect json.decode<Outages>(@operator.get(path_of(date)).body).outages
    == (@model.outages.get(date) else [])
  for i, name in market_model.traders {
    shown = @traders[i].get("{path_of(date)}/schedule")
    expect @operator.get("{path_of(date)}/schedules/{name}").body == shown.body
    match expected.schedules.first_where(report => report.trader == name) {
      some(report) => expect json.decode<market_model.TraderReport>(shown.body) == report
      none => expect shown.status() == 404
    }
  }
}

test "six days agree with the model, whatever order their terms and outages come in" (seed: u32)
    with scenarios {
  set_time_limit(5m)
  with_server(() => {
    operator = log_in("operator")
    traders = market_model.traders.map(name => add_trader(operator, name))
    var replay = Replay { operator, traders }, rng = random.new(seed)
    for _ in 0..216 { replay.take_random_step(edit rng) }
    replay.clear_the_rest(edit rng)
    for date in 2..=last_date { replay.compare_reports(date) }
  })
}

// From 8 MW, the second day could neither ramp down to its published 0 nor share out its outage.
test "the model too refuses a withdrawal that would leave the next day with no revised flows"
    with scenarios {
  with_server(() => {
    operator = log_in("operator")
    traders = market_model.traders.map(name => add_trader(operator, name))
    var replay = Replay { operator, traders }
    terms = json.decode<Terms>(equal_terms.replace("600", "9").replace(`"down":100`, `"down":0`))
    for date in 2..=3 { replay.set_terms(date, terms) }
    expect code_of(nominate(traders[0], tomorrow, [8]))
      == replay.model.nominate(2, "ann", List.filled(24, 8))
    replay.wait_a_day()
    for (date, forward) in [(2, 0), (3, 5)] {
      replay.clear(date)
      trip = Reduction { first_period: 24, last_period: 24, forward: Megawatts(forward) }
      expect replay.record(date, [trip]) == "ok"
    }

    expect replay.record(2, []) == "unreachable"
  })
}
