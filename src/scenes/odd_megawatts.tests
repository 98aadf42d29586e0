// Who gets a megawatt that the shares leave over.
import json
import server/scenarios { TestClient, hour, wait }
import ../main { with_server }
import ../market_model
import ./helpers {
  Capacity, People, Ramp, Terms, add_trader, clear, column, equal_shares, equal_terms, has_flows,
  in_period, log_in, nominate, outage, record, second_day, set_terms, tomorrow, unequal_terms,
  with_market,
}

const three_equals = Terms { ..equal_terms, shares: equal_shares(["ann", "bo", "cy"]) }

// Has these traders ask for the same flow all day, and clears it.
fn clear_equals(operator: TestClient, traders: [TestClient], day: Str, terms: Terms, flow: Int) {
  periods = Size(set_terms(operator, day, terms).int_at("periods"))
  for trader in traders {
    expect nominate(trader, day, [flow], periods).status() == 200
  }

  expect clear(operator, day).status() == 200
}

test "a day's first odd megawatt goes to the first name, however the shares are listed"
    with scenarios {
  with_market(unequal_terms, (People { operator, ann, bo }) => {
    shares = each(equal_shares(["ann", "bo"]), equal_shares(["bo", "ann"]))
    terms = Terms { ..unequal_terms, ramp: Ramp { up: 101, down: 100 }, shares }
    expect set_terms(operator, tomorrow, terms).status() == 200
    for trader in [bo, ann] { expect nominate(trader, tomorrow, [300]).status() == 200 }
    expect clear(operator, tomorrow).status() == 200

    expect in_period(ann.get("{tomorrow}/schedule"), 1).int_at("allowed") == 51
    expect in_period(bo.get("{tomorrow}/schedule"), 1).int_at("allowed") == 50
  })
}

test "equal traders take turns at the ramp's odd megawatts, and revised flows count their own"
    with scenarios {
  with_market(equal_terms, (People { operator, ann, bo }) => {
    traders = [ann, bo, add_trader(operator, "cy")]
    clear_equals(operator, traders, tomorrow, three_equals, 200)
    expect record(operator, tomorrow, [outage(from: 10, to: 10, forward: 0)]).status() == 200
    for i, flows in [
      [34, 67, 100, 134, 167, 200],
      [33, 67, 100, 133, 167, 200],
      [33, 66, 100, 133, 166, 200],
    ] {
      schedule = traders[i].get("{tomorrow}/schedule")
      expect has_flows(schedule, "allowed", flows)
      expect has_flows(schedule, "revised", flows, from: 11)
    }
  })
}

test "a capacity's odd megawatts stay put, and each day's turns start afresh" with scenarios {
  with_market(equal_terms, (People { operator, ann, bo }) => {
    traders = [ann, bo, add_trader(operator, "cy")]
    terms = Terms { ..three_equals, capacity: Capacity { forward: 500, reverse: 500 } }
    clear_equals(operator, traders, tomorrow, terms, 200)
    for i, flow in [167, 167, 166] {
      expect has_flows(traders[i].get("{tomorrow}/schedule"), "allowed", [flow], from: 5)
    }

    wait(24 * hour)
    clear_equals(operator, traders, second_day, terms, 0)
    for i, flows in [[133, 100, 67, 33, 0], [134, 100, 67, 34, 0], [133, 100, 66, 33, 0]] {
      expect has_flows(traders[i].get("{second_day}/schedule"), "allowed", flows)
    }
  })
}

test "rises and falls share one count, so equal traders drift apart as the link swings"
    with scenarios {
  terms = Terms { ..equal_terms, ramp: Ramp { up: 25, down: 25 } }
  with_market(terms, (People { operator, ann, bo }) => {
    swings = List.filled_by(24, t => if t % 2 == 0 { 100 } else { -100 })
    for trader in [ann, bo] { expect nominate(trader, tomorrow, swings).status() == 200 }
    expect clear(operator, tomorrow).status() == 200

    (anns, bos) = (ann.get("{tomorrow}/schedule"), bo.get("{tomorrow}/schedule"))
    expect column(anns, "allowed", from: 1, to: 4) == [13, 1, 14, 2]
    expect column(bos, "allowed", from: 1, to: 4) == [12, -1, 11, -2]
    expect in_period(anns, 24).int_at("allowed") == 12
    expect in_period(bos, 24).int_at("allowed") == -12
  })
}

test "forty equal traders rise together, on a ramp of less than a megawatt each" with scenarios {
  with_server(() => {
    operator = log_in("operator")
    names = List.filled_by(40, i => "trader-{i.zero_pad(2)}")
    traders = names.map(name => add_trader(operator, name))
    terms = Terms {
      period_minutes: 15,
      capacity: Capacity { forward: 600, reverse: 600 },
      ramp: Ramp { up: 25, down: 25 },
      shares: equal_shares(names),
    }

    clear_equals(operator, traders, tomorrow, terms, 100)
    schedules = traders.map(trader => {
      json.decode<market_model.TraderReport>(trader.get("{tomorrow}/schedule").body)
    })

    for number in 1..=96 {
      flows = schedules.map(schedule => schedule.periods[number - 1].allowed).sorted()
      expect flows[39] - flows[0] <= 1
      if number == 8 { expect flows == List.filled(40, 5) }
      if number >= 24 { expect flows == List.filled(40, 15) }
    }
  })
}
