// Setting and reading a day's terms.
import json
import server/scenarios { anonymous }
import ./helpers {
  Capacity, People, Ramp, Reduction, Terms, as_shown, equal_terms, is_refused, nominate, set_terms,
  tomorrow, unequal_terms, with_market,
}

test "the operator sets a day's terms, and traders read them" with scenarios {
  with_market(unequal_terms, (People { operator, ann, .. }) => {
    shown = ann.get(tomorrow)
    expect shown.json_at("terms")
      == `{"period_minutes":60,"capacity":{"forward":600,"reverse":500},"reductions":[],`
        + `"ramp":{"up":100,"down":100},"shares":{"ann":3,"bo":1},"suspended":[],"ceilings":{}}`
    expect shown.int_at("periods") == 24
      and shown.text_at("starts_at") == "2027-03-01T23:00:00.000Z"
    expect set_terms(operator, "/days/2027-03-28", unequal_terms).int_at("periods") == 23

    expect set_terms(ann, tomorrow, unequal_terms).status() == 403
    expect anonymous().get(tomorrow).status() == 401
    expect ann.get("/days/2027-03-03").status() == 404
    expect set_terms(operator, "/days/2027-02-30", unequal_terms).status() == 404
    expect set_terms(operator, "/days/9999-12-31", unequal_terms).status() == 404
  })
}

test "bad terms are refused" with scenarios {
  with_market(unequal_terms, (People { operator, .. }) => {
    with_stranger = Terms { ..unequal_terms, shares: Map.of_pairs([("ann", 3), ("cy", 1)]) }
    expect is_refused(set_terms(operator, tomorrow, with_stranger), 400, "unknown_trader")
    too_late = Terms {
      ..unequal_terms,
      reductions: [Reduction { first_period: 24, last_period: 25, forward: 0 }],
    }

    expect is_refused(set_terms(operator, tomorrow, too_late), 400, "no_such_period")

    for bad in [
      Terms { ..unequal_terms, period_minutes: 45 },
      Terms { ..unequal_terms, capacity: Capacity { forward: -1, reverse: 500 } },
      Terms { ..unequal_terms, shares: Map.of_pairs([("ann", -3), ("bo", 1)]) },
      Terms {
        ..unequal_terms,
        reductions: [Reduction { first_period: 3, last_period: 2, forward: 0 }],
      },
    ] {
      expect set_terms(operator, tomorrow, bad).status() == 400
    }

    with_fraction = `{"period_minutes":60,"capacity":{"forward":600.5,"reverse":500},`
      + `"reductions":[],"ramp":{"up":100,"down":100},"shares":{"ann":3,"bo":1}}`
    expect operator.put(tomorrow, with_fraction).status() == 400
    expect operator.get(tomorrow).json_at("terms") == as_shown(unequal_terms)
  })
}

test "terms may take 64 KiB, and no more" with scenarios {
  with_market(equal_terms, (People { operator, .. }) => {
    expect operator.put(tomorrow, json.encode(equal_terms).pad_end(65_536)).status() == 200
    slower = Terms { ..equal_terms, ramp: Ramp { up: 50, down: 50 } }
    expect is_refused(operator.put(tomorrow, json.encode(slower).pad_end(65_537)), 413, "too_large")
    expect operator.get(tomorrow).json_at("terms") == as_shown(equal_terms)
  })
}

test "new terms can't strand a nomination" with scenarios {
  with_market(unequal_terms, (People { operator, bo, .. }) => {
    expect nominate(bo, tomorrow, [1]).status() == 200
    quarter_hours = Terms { ..unequal_terms, period_minutes: 15 }
    expect is_refused(set_terms(operator, tomorrow, quarter_hours), 409, "nominated")
    only_ann = Terms { ..unequal_terms, shares: Map.of_pairs([("ann", 3)]) }
    expect is_refused(set_terms(operator, tomorrow, only_ann), 409, "nominated")
    only_bo = Terms { ..unequal_terms, shares: Map.of_pairs([("bo", 0)]) }
    expect set_terms(operator, tomorrow, only_bo).status() == 200
  })
}
