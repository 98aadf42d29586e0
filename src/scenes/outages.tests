// Recording outages, and the revised flows that they leave.
import json
import tasks
import server/scenarios { TestClient, hour, kill, start, wait }
import ../main { with_server }
import ./helpers {
  Capacity, People, Ramp, Reduction, Terms, add_trader, clear, code_of, column, curtailment_in,
  equal_shares, equal_terms, has_flows, in_period, is_refused, log_in, nominate, one_way, open_day,
  outage, record, reports_on, run_day, second_day, set_terms, suspend_bo_while_he_flows, third_day,
  tomorrow, unequal_terms, with_market,
}

test "with no outage, the revised flows are the published ones" with scenarios {
  with_market(equal_terms, people => {
    People { operator, ann, bo } = people
    for day in [tomorrow, second_day] { run_day(people, day, anns: 200, bos: 450) }
    expect ann.get(tomorrow).json_at("outages") == "[]"

    (link, bos) = (operator.get("{tomorrow}/link"), bo.get("{second_day}/schedule"))
    expect has_flows(link, "revised", [100, 200, 300, 400, 500, 600])
    expect bos.int_at("revised_opening") == 400 and has_flows(bos, "revised", [400])
    expect not link.body.contains("curtail") and not bos.body.contains("curtail")
  })
}

test "an outage curtails the published flows until it's withdrawn, even after a restart"
    with scenarios {
  with_market(equal_terms, people => {
    People { operator, ann, bo } = people
    run_day(people, tomorrow, anns: 200, bos: 400)
    before = reports_on(people, [tomorrow])
    link = record(operator, tomorrow, [outage(from: 10, to: 12, forward: 0)])

    kill()
    start([])
    expect operator.get("{tomorrow}/link").body == link.body
    expect has_flows(link, "revised", [600, 0, 0, 0, 100, 200, 300, 400, 500, 600], from: 9)
    for number in 1..=24 {
      line = in_period(link, number)
      match number {
        10..=12 => expect line.text_at("curtailed_by") == "forward_outage"
        13..=17 => expect line.text_at("curtailed_by") == "ramp_up"
        else => expect not line.body.contains("curtailed_by")
      }
    }

    (anns, bos) = (ann.get("{tomorrow}/schedule"), bo.get("{tomorrow}/schedule"))
    expect has_flows(anns, "revised", [200, 0, 0, 0, 50, 100, 150, 200], from: 9)
    expect has_flows(bos, "revised", [400, 0, 0, 0, 50, 100, 150, 200, 300, 400], from: 9)
    expect curtailment_in(bos, 10) == "400 forward_outage 0"
    expect curtailment_in(bos, 13) == "350 ramp_up 100"
    expect has_flows(bos, "allowed", [400], from: 6)
    for number in [10, 13] { expect not in_period(bos, number).body.contains(`"cut"`) }
    expect ann.get(tomorrow).json_at("outages")
      == `[{"first_period":10,"last_period":12,"forward":0}]`

    expect record(operator, tomorrow, []).status() == 200
    expect reports_on(people, [tomorrow]) == before
  })
}

test "the lowest outage applies, in its own direction, and a counterflow makes room under it"
    with scenarios {
  with_market(equal_terms, people => {
    People { operator, ann, bo } = people
    (sign, way, other_way, ramp) =
      each((1, "forward", "reverse", "ramp_up"), (-1, "reverse", "forward", "ramp_down"))
    run_day(people, tomorrow, anns: 400 * sign, bos: -150 * sign)
    link = operator.get("{tomorrow}/link")
    harmless = [
      one_way(other_way, from: 10, to: 12, megawatts: 100),
      one_way(other_way, from: 10, to: 10, megawatts: 0),
    ]
    expect record(operator, tomorrow, harmless).body == link.body

    outages = [
      one_way(way, from: 10, to: 12, megawatts: 100),
      one_way(way, from: 10, to: 10, megawatts: 0),
    ]
    expect record(operator, tomorrow, outages).status() == 200
    expect ann.get(tomorrow).json_at("outages") == json.encode(outages)
    expect not bo.get("{tomorrow}/schedule").body.contains("curtailment")

    anns = ann.get("{tomorrow}/schedule")
    expect has_flows(anns, "revised", [150, 250, 250, 350, 400].map(flow => flow * sign), from: 10)
    expect curtailment_in(anns, 10) == "250 {way}_outage 0"
    expect curtailment_in(anns, 11) == "150 {ramp} 100"
    expect curtailment_in(anns, 12) == "150 {way}_outage 100"
    expect curtailment_in(anns, 13) == "50 {ramp} 100"
    expect in_period(anns, 10)
      .text_at("curtailment.explanation")
      .contains("{way} capacity that an outage")
  })
}

test "a suspended trader's share counts as 0 in an outage" with scenarios {
  with_market(equal_terms, people => {
    suspend_bo_while_he_flows(people, anns_request: 250)
    expect record(people.operator, second_day, [outage(from: 1, to: 1, forward: 200)]).status()
      == 200
    expect has_flows(people.ann.get("{second_day}/schedule"), "revised", [200, 250])
    expect has_flows(people.bo.get("{second_day}/schedule"), "revised", [0, 50, 50, 0])
  })
}

test "an outage can be in the last period of the longest day" with scenarios {
  with_server(() => {
    wait(243 * 24 * hour)  // until 2027-10-30
    (operator, day) = (log_in("operator"), "/days/2027-10-31")
    ann = add_trader(operator, "ann")
    _ = add_trader(operator, "bo")
    expect set_terms(operator, day, Terms { ..equal_terms, period_minutes: 15 }).status() == 200
    expect is_refused(nominate(ann, day, [300], periods: 96), 400, "wrong_period_count")
    expect nominate(ann, day, [300], periods: 100).status() == 200
    expect clear(operator, day).status() == 200
    expect record(operator, day, [outage(from: 100, to: 100, forward: 50)]).status() == 200

    anns = ann.get("{day}/schedule")
    expect in_period(anns, 1).text_at("starts_at") == "2027-10-30T22:00:00.000Z"
    expect in_period(anns, 100).text_at("starts_at") == "2027-10-31T22:45:00.000Z"
    expect column(anns, "allowed", from: 1, to: 100) == [100, 200] + List.filled(98, 300)
    expect column(anns, "revised", from: 1, to: 100) == [100, 200] + List.filled(97, 300) + [50]
    expect curtailment_in(anns, 100) == "250 forward_outage 50"
  })
}

test "bad outages are refused in order, and change no report" with scenarios {
  with_market(equal_terms, people => {
    People { operator, ann, .. } = people
    fourth_day = "/days/2027-03-05"
    days = [tomorrow, second_day, third_day, fourth_day]
    for day in days[..3] { run_day(people, day, anns: 200, bos: 400) }
    open_day(people, fourth_day, anns: 200, bos: 400)
    before = reports_on(people, days)

    expect record(ann, third_day, [outage(from: 10, to: 12, forward: 0)]).status() == 403
    too_long = [outage(from: 24, to: 25, forward: 0)]
    expect record(operator, fourth_day, too_long).status() == 404
    expect is_refused(record(operator, tomorrow, too_long), 409, "too_late")
    expect is_refused(record(operator, second_day, too_long), 400, "no_such_period")

    most = List.filled(200, outage(from: 24, to: 24, forward: 0))
    malformed: List<List<Reduction>> = [
      [outage(from: 3, to: 2, forward: 0)],
      [outage(from: 2, to: 3, forward: -1)],
      most + [outage(from: 1, to: 1, forward: 0)],
    ]
    for outages in malformed { expect record(operator, third_day, outages).status() == 400 }
    for body in [`{}`, `{"outages":null}`, ""] {
      expect operator.put("{third_day}/outages", body).status() == 400
    }

    expect reports_on(people, days) == before
    for day in [second_day, third_day] { expect record(operator, day, most[..1]).status() == 200 }
    expect record(operator, third_day, most).status() == 200
  })
}

// Sends a JSON list as tomorrow's outages, and as the second day's reductions, with and without a
// bad suspension. It's text so that it can have nulls.
fn expect_entries_refused(operator: TestClient, entries: Str, code: Str) {
  expect is_refused(operator.put("{tomorrow}/outages", `{"outages":` + entries + "}"), 400, code)
  for ending in ["}", `,"suspended":["nobody"]}`] {
    terms = `{"period_minutes":60,"capacity":{"forward":600,"reverse":500},`
      + `"ramp":{"up":100,"down":100},"shares":{"ann":3,"bo":1},"reductions":`
    expect is_refused(operator.put(second_day, terms + entries + ending), 400, code)
  }
}

test "an outage or a reduction with no direction is refused, and changes nothing" with scenarios {
  with_market(equal_terms, people => {
    operator = people.operator
    run_day(people, tomorrow, anns: 200, bos: 400)
    open_day(people, second_day, anns: 200, bos: 400)
    expect record(operator, tomorrow, [outage(from: 5, to: 7, forward: 0)]).status() == 200
    before = reports_on(people, [tomorrow, second_day])

    empty = Reduction { first_period: 10, last_period: 12 }
    good = Reduction { ..empty, reverse: 0 }
    bad: List<(List<Reduction>, Text)> = [
      ([empty], "no_direction"),
      ([good, empty], "no_direction"),
      ([Reduction { ..empty, last_period: 25 }], "no_such_period"),
      ([empty, outage(from: 24, to: 25, forward: 0)], "no_such_period"),
    ]

    for (entries, code) in bad { expect_entries_refused(operator, json.encode(entries), code) }

    with_nulls = `[{"first_period":10,"last_period":12,"forward":null,"reverse":null}]`
    expect_entries_refused(operator, with_nulls, "no_direction")

    expect reports_on(people, [tomorrow, second_day]) == before
    expect record(operator, tomorrow, [good]).status() == 200
    reduced = Terms { ..unequal_terms, reductions: [good] }
    expect set_terms(operator, second_day, reduced).status() == 200
  })
}

test "the revised flows decide which terms can be reached, and how the next day opens"
    with scenarios {
  with_market(equal_terms, people => {
    People { operator, ann, bo } = people
    run_day(people, tomorrow, anns: 200, bos: 400)
    closed = Terms { ..equal_terms, capacity: Capacity { forward: 0, reverse: 0 } }
    expect is_refused(set_terms(operator, second_day, closed), 409, "unreachable")
    expect record(operator, tomorrow, [outage(from: 20, to: 24, forward: 0)]).status() == 200
    expect set_terms(operator, second_day, closed).status() == 200
    var before = reports_on(people, [tomorrow, second_day])
    expect is_refused(record(operator, tomorrow, []), 409, "unreachable")
    expect reports_on(people, [tomorrow, second_day]) == before

    run_day(people, second_day, anns: 200, bos: 400)
    for trader in [ann, bo] {
      expect trader.get("{second_day}/schedule").int_at("opening") == 0
    }

    expect has_flows(operator.get("{second_day}/link"), "flow", [100, 200, 300, 400, 500, 600])
    expect not reports_on(people, [second_day]).any(body => body.contains("curtail"))

    before = reports_on(people, [tomorrow, second_day])
    expect is_refused(
      record(operator, tomorrow, [outage(from: 20, to: 23, forward: 0)]),
      409,
      "unreachable",
    )
    expect reports_on(people, [tomorrow, second_day]) == before
    expect record(operator, tomorrow, [outage(from: 22, to: 24, forward: 0)]).status() == 200
  })
}

test "an outage that ran to midnight by mistake can be corrected, but for its last period"
    with scenarios {
  with_market(equal_terms, people => {
    People { operator, bo, .. } = people
    run_day(people, tomorrow, anns: 0, bos: 600)
    expect record(operator, tomorrow, [outage(from: 5, to: 24, forward: 0)]).status() == 200
    run_day(people, second_day, anns: 0, bos: 600)
    following = bo.get("{second_day}/schedule")

    meant = outage(from: 5, to: 7, forward: 0)
    expect is_refused(record(operator, tomorrow, [meant]), 409, "unreachable")
    at_midnight = outage(from: 24, to: 24, forward: 0)
    expect record(operator, tomorrow, [meant, at_midnight]).status() == 200

    bos = bo.get("{tomorrow}/schedule")
    expect column(bos, "revised", from: 7, to: 12) == [0, 100, 200, 300, 400, 500]
    expect column(bos, "revised", from: 13, to: 24) == List.filled(11, 600) + [0]
    expect bo.get("{second_day}/schedule").body == following.body
  })
}

test "a day can be skipped only if an outage leaves every trader at 0" with scenarios {
  with_market(equal_terms, people => {
    (bos, code) = each((400, "ok"), (-50, "out_of_order"))
    run_day(people, tomorrow, anns: 200, bos: bos)
    open_day(people, third_day, anns: 200, bos: 400)
    wait(24 * hour)
    expect is_refused(clear(people.operator, third_day), 409, "out_of_order")
    expect record(people.operator, tomorrow, [outage(from: 24, to: 24, forward: 0)]).status() == 200
    expect code_of(clear(people.operator, third_day)) == code
    if code == "ok" {
      expect record(people.operator, second_day, []).status() == 404
      expect is_refused(record(people.operator, tomorrow, []), 409, "too_late")
    }
  })
}

test "a following day is revised too, whichever day's outages come first" with scenarios {
  with_market(equal_terms, people => {
    People { operator, ann, bo } = people
    for day in [tomorrow, second_day] { run_day(people, day, anns: 200, bos: 400) }
    var outages = [
      (second_day, outage(from: 3, to: 4, forward: 150)),
      (tomorrow, outage(from: 23, to: 24, forward: 0)),
    ]
    if each(false, true) { outages.reverse() }
    for (day, given) in outages { expect record(operator, day, [given]).status() == 200 }

    bos = bo.get("{second_day}/schedule")
    expect bos.int_at("opening") == 400 and bos.int_at("revised_opening") == 0
    expect has_flows(ann.get("{second_day}/schedule"), "revised", [50, 100, 75, 75, 125, 175, 200])
    var link = operator.get("{second_day}/link")
    expect has_flows(link, "revised", [100, 200, 150, 150, 250, 350, 450, 550, 600])

    expect record(operator, tomorrow, []).status() == 200
    link = operator.get("{second_day}/link")
    expect has_flows(link, "revised", [600, 600, 150, 150, 250, 350, 450, 550, 600])
  })
}

// Clears a day that Bo ends at 0, and a second that lists only Ann, with this ramp limit. An outage
// then leaves Bo with a flow at midnight.
fn leave_bo_with_a_flow(people: People, ramp: Int) {
  People { operator, ann, bo } = people
  open_day(people, tomorrow, anns: 500, bos: 400)
  expect nominate(bo, tomorrow, List.filled(23, -100) + [0]).status() == 200
  only_ann = Terms {
    ..equal_terms,
    ramp: Ramp { up: ramp, down: ramp },
    shares: equal_shares(["ann"]),
  }

  expect set_terms(operator, second_day, only_ann).status() == 200
  expect nominate(ann, second_day, [500]).status() == 200
  wait(24 * hour)
  for day in [tomorrow, second_day] { expect clear(operator, day).status() == 200 }

  expect bo.get("{second_day}/schedule").status() == 404
  expect record(operator, tomorrow, [outage(from: 23, to: 23, forward: 0)]).status() == 200
}

test "a trader who is left with a flow joins the following day, until the outage is withdrawn"
    with scenarios {
  with_market(equal_terms, people => {
    People { operator, ann, bo } = people
    leave_bo_with_a_flow(people, ramp: 100)
    expect has_flows(ann.get("{tomorrow}/schedule"), "revised", [100, 150], from: 23)
    expect has_flows(bo.get("{tomorrow}/schedule"), "revised", [-100, -50], from: 23)
    expect operator.get("{second_day}/link").json_at("traders") == `["ann","bo"]`
    expect has_flows(ann.get("{second_day}/schedule"), "revised", [200, 300, 400, 500])

    bos = bo.get("{second_day}/schedule")
    expect bos.int_at("opening") == 0 and bos.int_at("revised_opening") == -50
    expect has_flows(bos, "requested", [0]) and has_flows(bos, "allowed", [0])
    expect has_flows(bos, "revised", [0]) and not bos.body.contains("curtailment")
    expect operator.get("{second_day}/schedules/bo").body == bos.body

    expect record(operator, tomorrow, []).status() == 200
    expect bo.get("{second_day}/schedule").status() == 404
    expect operator.get("{second_day}/link").json_at("traders") == `["ann"]`
  })
}

test "a trader who joins a day, and can't ramp down in it, is cleared from that flow on the next"
    with scenarios {
  with_market(equal_terms, people => {
    People { operator, bo, .. } = people
    leave_bo_with_a_flow(people, ramp: 1)
    bos = bo.get("{second_day}/schedule")
    for number in 1..=24 {
      expect curtailment_in(bos, number) == "{50 - number} ramp_up 1"
    }

    only_ann = Terms { ..equal_terms, shares: equal_shares(["ann"]) }
    expect set_terms(operator, third_day, only_ann).status() == 200
    wait(24 * hour)
    expect clear(operator, third_day).json_at("traders") == `["ann","bo"]`
    expect bo.get("{third_day}/schedule").int_at("opening") == -26
  })
}

test "a withdrawal can't put terms out of reach by way of the following day" with scenarios {
  with_market(equal_terms, people => {
    operator = people.operator
    run_day(people, tomorrow, anns: 200, bos: 400)
    open_day(people, second_day, anns: 200, bos: 400)
    slow = Terms { ..equal_terms, ramp: Ramp { up: 1, down: 1 } }
    expect set_terms(operator, second_day, slow).status() == 200
    expect clear(operator, second_day).status() == 200
    expect record(operator, tomorrow, [outage(from: 24, to: 24, forward: 0)]).status() == 200

    // The second day adds 24 MW, and the third has to start from at most 100.
    closed = Terms { ..equal_terms, capacity: Capacity { forward: 0, reverse: 0 } }
    expect set_terms(operator, third_day, closed).status() == 200
    expect is_refused(
      record(operator, tomorrow, [outage(from: 24, to: 24, forward: 77)]),
      409,
      "unreachable",
    )
    expect record(operator, tomorrow, [outage(from: 24, to: 24, forward: 76)]).status() == 200
  })
}

test "an outage that races with clearing the next day is counted in it either way" with scenarios {
  with_market(equal_terms, people => {
    People { operator, bo, .. } = people
    run_day(people, tomorrow, anns: 200, bos: 400)
    open_day(people, second_day, anns: 200, bos: 400)
    codes = simulate(only: [], () => tasks.map_index(2, i => code_of(match i {
      0 => record(operator, tomorrow, [outage(from: 24, to: 24, forward: 0)])
      else => clear(operator, second_day)
    })))

    expect codes == ["ok", "ok"]
    bos = bo.get("{second_day}/schedule")
    expect (bos.int_at("opening"), in_period(bos, 1).int_at("allowed")) is (0, 50) | (400, 400)
    expect has_flows(bos, "revised", [50, 100, 150, 200, 300, 400])
  })
}

test "of a withdrawal and terms that rely on the outage, just one wins a race" with scenarios {
  with_market(equal_terms, people => {
    operator = people.operator
    run_day(people, tomorrow, anns: 200, bos: 400)
    expect record(operator, tomorrow, [outage(from: 24, to: 24, forward: 0)]).status() == 200
    closed = Terms { ..equal_terms, capacity: Capacity { forward: 0, reverse: 0 } }
    codes = simulate(only: [], () => tasks.map_index(2, i => code_of(match i {
      0 => record(operator, tomorrow, [])
      else => set_terms(operator, second_day, closed)
    })))

    expect codes.sorted() == ["ok", "unreachable"]
  })
}

test "whatever fails, an outage revises both days whole or not at all" with scenarios {
  with_market(equal_terms, people => {
    days = [tomorrow, second_day]
    for day in days { run_day(people, day, anns: 200, bos: 400) }
    before = reports_on(people, days)
    retrying = people.operator.with_header("idempotency-key", "trip")
    reply = simulate(() => record(retrying, tomorrow, [outage(from: 23, to: 24, forward: 0)]))

    found = reports_on(people, days)
    expect record(retrying, tomorrow, [outage(from: 23, to: 24, forward: 0)]).status() == 200
    expect people.bo.get("{second_day}/schedule").int_at("revised_opening") == 0
    expect found == reports_on(people, days) or (found == before and reply.end is not :status(200))
  })
}
