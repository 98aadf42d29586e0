// Holding a trader to a ceiling. returns.tests covers one who starts the day beyond it.
import json
import tasks
import server/scenarios { hour, kill, start, wait }
import ./helpers {
  Capacity, People, Terms, add_trader, as_shown, bos_ceiling, clear, code_of, curtailment_in,
  cut_in, equal_terms, has_flows, in_period, is_refused, limit_bo, nominate, open_day, outage,
  record, run_day, run_day_with_ceiling, second_day, set_terms, tomorrow, unequal_terms,
  with_market,
}

test "everyone can read a day's ceilings, and only the operator sets them" with scenarios {
  with_market(equal_terms, (People { operator, ann, bo }) => {
    expect limit_bo(bo, tomorrow).status() == 403
    expect limit_bo(operator, tomorrow).json_at("terms.ceilings.bo") == json.encode(bos_ceiling)
    for reader in [operator, ann, bo, add_trader(operator, "cy")] {
      expect reader.get(tomorrow).json_at("terms.ceilings") == `{"bo":{"forward":150,"reverse":50}}`
    }

    expect clear(operator, tomorrow).status() == 200
    expect is_refused(set_terms(operator, tomorrow, equal_terms), 409, "cleared")
  })
}

test "bad ceilings are refused, and change no terms" with scenarios {
  with_market(unequal_terms, (People { operator, .. }) => {
    _ = add_trader(operator, "cy")
    for name in ["cy", "nobody", "Bo", ""] {
      terms = Terms {
        ..equal_terms,
        ceilings: Map.of_pairs([("ann", bos_ceiling), (name, bos_ceiling)]),
      }

      expect is_refused(set_terms(operator, tomorrow, terms), 400, "bad_ceiling")
    }

    for bad in [-1, 100_001] {
      expect limit_bo(operator, tomorrow, Capacity { forward: bad, reverse: 50 }).status() == 400
      expect limit_bo(operator, tomorrow, Capacity { forward: 150, reverse: bad }).status() == 400
    }

    for malformed in [
      `{"bo":{"forward":150}}`,
      `{"bo":null}`,
      `{"bo":{"forward":150,"reverse":50},"bo":{"forward":600,"reverse":600}}`,
    ] {
      body = `{"period_minutes":60,"capacity":{"forward":600,"reverse":600},"reductions":[],`
        + `"ramp":{"up":100,"down":100},"shares":{"ann":1,"bo":1},"ceilings":`
        + malformed
        + "}"
      expect operator.put(tomorrow, body).status() == 400
    }

    expect operator.get(tomorrow).json_at("terms") == as_shown(unequal_terms)
  })
}

test "a nomination that's beyond the trader's own ceiling for that day is refused" with scenarios {
  with_market(equal_terms, (People { operator, ann, bo }) => {
    expect limit_bo(operator, tomorrow).status() == 200
    within = List.filled(12, 150) + List.filled(12, -50)
    expect nominate(bo, tomorrow, within).status() == 200
    for (number, flow) in [(7, 151), (24, -51)] {
      var beyond = copy within
      beyond[number - 1] = flow
      expect is_refused(nominate(bo, tomorrow, beyond), 400, "over_ceiling")
      expect bo.get("{tomorrow}/nomination").json_at("flows") == json.encode(within)
    }

    expect nominate(ann, tomorrow, [100_000]).status() == 200
    expect set_terms(operator, second_day, equal_terms).status() == 200
    expect nominate(bo, second_day, [151]).status() == 200
  })
}

test "every other refusal of a nomination comes before the ceiling's" with scenarios {
  with_market(equal_terms, (People { operator, bo, .. }) => {
    terms = json.decode_strict<Terms>(limit_bo(operator, tomorrow).json_at("terms"))
    expect is_refused(nominate(bo, tomorrow, [151], 23), 400, "wrong_period_count")
    expect set_terms(operator, tomorrow, Terms { ..terms, suspended: ["bo"] }).status() == 200
    expect is_refused(nominate(bo, tomorrow, [151]), 403, "suspended")

    expect limit_bo(operator, tomorrow).status() == 200
    wait(24 * hour)
    expect is_refused(nominate(bo, tomorrow, [151]), 409, "closed")
    expect clear(operator, tomorrow).status() == 200
    expect is_refused(nominate(bo, tomorrow, [151]), 409, "cleared")
  })
}

test "a ceiling of 0 lets a trader nominate only zeros" with scenarios {
  with_market(equal_terms, (People { operator, bo, .. }) => {
    expect limit_bo(operator, tomorrow, Capacity { forward: 0, reverse: 0 }).status() == 200
    expect nominate(bo, tomorrow, [0]).status() == 200
    for flow in [1, -1] {
      expect is_refused(nominate(bo, tomorrow, [flow]), 400, "over_ceiling")
    }
  })
}

test "retrying a nomination from before the ceiling gets the first reply, and changes nothing"
    with scenarios {
  with_market(equal_terms, (People { operator, bo, .. }) => {
    retrying = bo.with_header("idempotency-key", "first")
    expect nominate(retrying, tomorrow, [600]).status() == 200
    expect limit_bo(operator, tomorrow).status() == 200
    expect nominate(bo, tomorrow, [50]).status() == 200

    expect nominate(retrying, tomorrow, [600]).int_at("flows.0") == 600
    expect bo.get("{tomorrow}/nomination").int_at("flows.0") == 50
  })
}

test "an earlier nomination is kept, but counts only up to the ceiling" with scenarios {
  with_market(equal_terms, people => {
    People { operator, ann, bo } = people
    nominated = each(400, 150, 9_000)
    run_day_with_ceiling(people, tomorrow, anns: 600, bos: nominated)

    (anns, bos) = (ann.get("{tomorrow}/schedule"), bo.get("{tomorrow}/schedule"))
    expect has_flows(bos, "requested", [150]) and has_flows(bos, "allowed", [50, 100, 150])
    expect cut_in(bos, 1) == "100 ramp_up 100" and cut_in(bos, 2) == "50 ramp_up 100"
    for number in 3..=24 { expect not in_period(bos, number).body.contains("cut") }
    expect has_flows(anns, "allowed", [50, 100, 150, 250, 350, 450])
    expect cut_in(anns, 5) == "250 ramp_up 100" and cut_in(anns, 7) == "150 forward_capacity 600"

    link = operator.get("{tomorrow}/link")
    expect has_flows(link, "requested", [750])
    expect has_flows(link, "flow", [100, 200, 300, 400, 500, 600])
    expect bos.json_at("ceiling") == json.encode(bos_ceiling) and not anns.body.contains("ceiling")
    expect operator.get("{tomorrow}/schedules/bo").body == bos.body
    expect bo.get("{tomorrow}/nomination").json_at("flows")
      == json.encode(List.filled(24, nominated))
  })
}

test "a counterflow makes room only as far as its ceiling" with scenarios {
  with_market(equal_terms, people => {
    run_day_with_ceiling(people, tomorrow, anns: 400, bos: -150)
    bos = people.bo.get("{tomorrow}/schedule")
    expect has_flows(bos, "requested", [-50]) and has_flows(bos, "allowed", [-50])
    expect not bos.body.contains("cut")
    expect has_flows(people.ann.get("{tomorrow}/schedule"), "allowed", [150, 250, 350, 400])
  })
}

test "a ceiling that's lifted before clearing leaves no trace" with scenarios {
  with_market(equal_terms, people => {
    People { operator, ann, bo } = people
    open_day(people, tomorrow, anns: 400, bos: 400)
    expect limit_bo(operator, tomorrow).status() == 200
    expect set_terms(operator, tomorrow, equal_terms).json_at("terms.ceilings") == `{}`
    expect clear(operator, tomorrow).status() == 200
    for trader in [ann, bo] {
      schedule = trader.get("{tomorrow}/schedule")
      expect has_flows(schedule, "requested", [400]) and not schedule.body.contains("ceiling")
      expect has_flows(schedule, "allowed", [50, 100, 150, 200, 250, 300])
    }
  })
}

test "a ceiling holds through an outage and a restart, and ends with its day" with scenarios {
  with_market(equal_terms, people => {
    People { operator, ann, bo } = people
    run_day_with_ceiling(people, tomorrow, anns: 400, bos: 400)
    expect record(operator, tomorrow, [outage(from: 10, to: 11, forward: 0)]).status() == 200

    kill()
    start([])
    (anns, bos) = (ann.get("{tomorrow}/schedule"), bo.get("{tomorrow}/schedule"))
    expect has_flows(bos, "revised", [150, 0, 0, 50, 100, 150], from: 9)
    expect has_flows(anns, "revised", [400, 0, 0, 50, 100, 150, 250, 350, 400], from: 9)
    expect curtailment_in(bos, 10) == "150 forward_outage 0"

    expect set_terms(operator, second_day, equal_terms).status() == 200
    expect nominate(ann, second_day, [200]).status() == 200
    expect nominate(bo, second_day, [400]).status() == 200
    expect clear(operator, second_day).status() == 200
    expect has_flows(ann.get("{second_day}/schedule"), "allowed", [200])
    expect has_flows(bo.get("{second_day}/schedule"), "allowed", [400])
    expect bo.get("{tomorrow}/schedule").body == bos.body
  })
}

test "a revised flow goes back beyond the ceiling only as far as the allowed one" with scenarios {
  with_market(equal_terms, people => {
    run_day(people, tomorrow, anns: 0, bos: 500)
    run_day_with_ceiling(people, second_day, anns: 0, bos: 500)
    expect record(people.operator, second_day, [outage(from: 1, to: 1, forward: 100)]).status()
      == 200
    bos = people.bo.get("{second_day}/schedule")
    expect has_flows(bos, "allowed", [400, 300, 200, 150])
    expect has_flows(bos, "revised", [100, 200, 200, 150])
  })
}

test "an outage is recorded even if it leaves a trader beyond the next day's ceiling"
    with scenarios {
  with_market(equal_terms, people => {
    People { operator, ann, bo } = people
    open_day(people, tomorrow, anns: 200, bos: 400)
    expect nominate(ann, tomorrow, List.filled(23, 500) + [400]).status() == 200
    expect nominate(bo, tomorrow, List.filled(23, -200) + [0]).status() == 200
    expect clear(operator, tomorrow).status() == 200
    wait(24 * hour)
    run_day_with_ceiling(people, second_day, anns: 500, bos: 0)
    expect record(operator, tomorrow, [outage(from: 23, to: 23, forward: 0)]).status() == 200

    bos = bo.get("{second_day}/schedule")
    expect bos.int_at("opening") == 0 and has_flows(bos, "allowed", [0])
    expect bos.int_at("revised_opening") == -150 and has_flows(bos, "revised", [-50, 0])
    expect curtailment_in(bos, 1) == "50 ramp_up 100"

    anns = ann.get("{second_day}/schedule")
    expect anns.int_at("revised_opening") == 250
      and has_flows(anns, "revised", [250, 300, 400, 500])
  })
}

test "a ceiling that races with a nomination and clearing either counts whole or is refused"
    with scenarios {
  with_market(equal_terms, (People { operator, bo, .. }) => {
    expect nominate(bo, tomorrow, [-10]).status() == 200
    codes = simulate(only: [], () => tasks.map_index(3, i => code_of(match i {
      0 => limit_bo(operator, tomorrow)
      1 => nominate(bo, tomorrow, [-80])
      else => clear(operator, tomorrow)
    })))

    expect codes is ["ok", "ok" | "over_ceiling" | "cleared", "ok"]
      | ["cleared", "ok" | "cleared", "ok"]
    (has_ceiling, nominated) = (codes[0] == "ok", if codes[1] == "ok" { -80 } else { -10 })
    schedule = bo.get("{tomorrow}/schedule")
    expect schedule.body.contains("ceiling") == has_ceiling
    expect has_flows(schedule, "allowed", [
      if has_ceiling { max(nominated, -50) } else { nominated },
    ])
    expect bo.get("{tomorrow}/nomination").int_at("flows.0") == nominated
  })
}
