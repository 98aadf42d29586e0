// Suspending a trader for a day. returns.tests covers a flow that they bring into it.
import json
import tasks
import server/scenarios { hour, kill, start, wait }
import ./helpers {
  People, Terms, add_trader, as_shown, clear, code_of, cut_in, equal_shares, equal_terms, has_flows,
  is_refused, nominate, second_day, set_terms, suspend, tomorrow, unequal_terms, with_market,
}

test "the terms show everyone who is suspended, in the order given" with scenarios {
  with_market(equal_terms, (People { operator, ann, bo }) => {
    expect suspend(ann, tomorrow, ["bo"]).status() == 403
    expect suspend(operator, tomorrow, ["bo", "ann"]).json_at("terms.suspended") == `["bo","ann"]`
    for reader in [operator, ann, bo, add_trader(operator, "cy")] {
      expect reader.get(tomorrow).json_at("terms.suspended") == `["bo","ann"]`
    }
  })
}

test "terms can't suspend a trader who isn't in the shares, or name one twice" with scenarios {
  with_market(unequal_terms, (People { operator, .. }) => {
    _ = add_trader(operator, "cy")
    bad: List<List<Text>> = [["cy"], ["ann", "Bo"], [""], ["bo", "bo"], ["bo", "ann", "bo"]]
    for names in bad {
      expect is_refused(suspend(operator, tomorrow, names), 400, "bad_suspension")
      expect operator.get(tomorrow).json_at("terms") == as_shown(unequal_terms)
    }
  })
}

test "a suspended trader's nomination can't be stranded, and clearing makes a suspension final"
    with scenarios {
  with_market(equal_terms, (People { operator, bo, .. }) => {
    terms = Terms { ..equal_terms, suspended: ["bo"] }
    expect nominate(bo, tomorrow, [600]).status() == 200
    expect set_terms(operator, tomorrow, terms).status() == 200
    only_ann = Terms { ..equal_terms, shares: equal_shares(["ann"]) }
    for stranding in [only_ann, Terms { ..terms, period_minutes: 30 }] {
      expect is_refused(set_terms(operator, tomorrow, stranding), 409, "nominated")
    }

    expect clear(operator, tomorrow).status() == 200
    expect is_refused(set_terms(operator, tomorrow, equal_terms), 409, "cleared")
    expect operator.get(tomorrow).json_at("terms") == as_shown(terms)
  })
}

test "a suspended trader can't nominate for that day, and lifting it restores what they had sent"
    with scenarios {
  with_market(equal_terms, (People { operator, ann, bo }) => {
    expect nominate(ann, tomorrow, [400]).status() == 200
    expect nominate(bo, tomorrow, [-150]).status() == 200
    expect suspend(operator, tomorrow, ["bo"]).status() == 200
    expect is_refused(nominate(bo, tomorrow, [0]), 403, "suspended")
    expect is_refused(nominate(bo, tomorrow, [0], 23), 403, "suspended")
    expect set_terms(operator, second_day, equal_terms).status() == 200
    expect nominate(bo, second_day, [0]).status() == 200

    expect set_terms(operator, tomorrow, equal_terms).json_at("terms.suspended") == "[]"
    expect clear(operator, tomorrow).status() == 200
    expect has_flows(bo.get("{tomorrow}/schedule"), "allowed", [-150])
    expect has_flows(ann.get("{tomorrow}/schedule"), "allowed", [250, 350, 400])
  })
}

test "a suspended trader is told so, even once the day has started or been cleared" with scenarios {
  with_market(equal_terms, (People { operator, ann, bo }) => {
    wait(24 * hour)
    expect suspend(operator, tomorrow, ["bo"]).status() == 200
    expect is_refused(nominate(ann, tomorrow, [1]), 409, "closed")
    expect is_refused(nominate(bo, tomorrow, [1]), 403, "suspended")

    expect clear(operator, tomorrow).status() == 200
    expect is_refused(nominate(ann, tomorrow, [1]), 409, "cleared")
    expect is_refused(nominate(bo, tomorrow, [1]), 403, "suspended")
  })
}

test "retrying a nomination from before the suspension gets the first reply, and changes nothing"
    with scenarios {
  with_market(equal_terms, (People { operator, bo, .. }) => {
    retrying = bo.with_header("idempotency-key", "first")
    expect nominate(retrying, tomorrow, [600]).status() == 200
    expect nominate(bo, tomorrow, [50]).status() == 200
    expect suspend(operator, tomorrow, ["bo"]).status() == 200

    expect nominate(retrying, tomorrow, [600]).int_at("flows.0") == 600
    expect bo.get("{tomorrow}/nomination").int_at("flows.0") == 50
  })
}

test "a suspended trader asks for 0, and keeps their nomination" with scenarios {
  with_market(equal_terms, (People { operator, ann, bo }) => {
    expect nominate(ann, tomorrow, [200]).status() == 200
    expect nominate(bo, tomorrow, [600]).status() == 200
    expect suspend(operator, tomorrow, ["bo"]).status() == 200
    expect has_flows(clear(operator, tomorrow), "requested", [200])

    (anns, bos) = (ann.get("{tomorrow}/schedule"), bo.get("{tomorrow}/schedule"))
    expect has_flows(anns, "allowed", [100, 200]) and cut_in(anns, 1) == "100 ramp_up 100"
    expect anns.json_at("suspended") == "false" and bos.json_at("suspended") == "true"
    expect has_flows(bos, "requested", [0]) and has_flows(bos, "allowed", [0])
    expect not bos.body.contains("cut")
    expect operator.get("{tomorrow}/schedules/bo").body == bos.body
    expect bo.get("{tomorrow}/nomination").json_at("flows") == json.encode(List.filled(24, 600))
  })
}

test "a suspended trader makes no room for the others, even after a restart" with scenarios {
  with_market(equal_terms, (People { operator, ann, bo }) => {
    expect nominate(ann, tomorrow, [400]).status() == 200
    expect nominate(bo, tomorrow, [-150]).status() == 200
    expect suspend(operator, tomorrow, ["bo"]).status() == 200

    kill()
    start([])
    expect clear(operator, tomorrow).status() == 200
    expect has_flows(ann.get("{tomorrow}/schedule"), "allowed", [100, 200, 300, 400])
  })
}

test "a suspension that races with a nomination and clearing either counts whole or is refused"
    with scenarios {
  with_market(equal_terms, (People { operator, bo, .. }) => {
    expect nominate(bo, tomorrow, [10]).status() == 200
    codes = simulate(only: [], () => tasks.map_index(3, i => code_of(match i {
      0 => suspend(operator, tomorrow, ["bo"])
      1 => nominate(bo, tomorrow, [30])
      else => clear(operator, tomorrow)
    })))

    expect codes is ["ok", "ok" | "suspended", "ok"] | ["cleared", "ok" | "cleared", "ok"]
    (is_suspended, nominated) = (codes[0] == "ok", if codes[1] == "ok" { 30 } else { 10 })
    schedule = bo.get("{tomorrow}/schedule")
    expect schedule.json_at("suspended") == "{is_suspended}"
    expect has_flows(schedule, "allowed", [if is_suspended { 0 } else { nominated }])
    expect bo.get("{tomorrow}/nomination").int_at("flows.0") == nominated
  })
}
