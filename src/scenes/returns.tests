// A trader who starts a day beyond their ceiling, or with a flow though they're suspended or aren't
// listed, gets the ramp first.
import json
import server/scenarios { hour, wait }
import ./helpers {
  People, Terms, add_trader, bos_ceiling, clear, column, cut_in, equal_shares, equal_terms,
  has_flows, limit_bo, nominate, open_day, run_day, run_day_with_ceiling, second_day, set_terms,
  suspend_bo_while_he_flows, tomorrow, unequal_terms, with_market,
}

test "a trader who is no longer listed comes down before the others" with scenarios {
  with_market(unequal_terms, (People { operator, ann, bo }) => {
    for trader in [ann, bo] { expect nominate(trader, tomorrow, [250]).status() == 200 }
    only_bo = Terms { ..unequal_terms, shares: equal_shares(["bo"]) }
    expect set_terms(operator, second_day, only_bo).status() == 200
    wait(24 * hour)
    for day in [tomorrow, second_day] { expect clear(operator, day).status() == 200 }

    expect column(ann.get("{second_day}/schedule"), "allowed", from: 1, to: 5) == [150, 50, 0, 0, 0]
    expect column(bo.get("{second_day}/schedule"), "allowed", from: 1, to: 5)
      == [250, 250, 200, 100, 0]
  })
}

test "a suspended trader's flow from the day before is ramped down" with scenarios {
  with_market(equal_terms, people => {
    suspend_bo_while_he_flows(people, anns_request: 250)
    People { operator, ann, bo } = people
    (anns, bos) = (ann.get("{second_day}/schedule"), bo.get("{second_day}/schedule"))
    expect has_flows(anns, "allowed", [250]) and not anns.body.contains("cut")
    expect bos.int_at("opening") == 400 and has_flows(bos, "allowed", [250, 150, 50, 0])
    for (number, cut) in [(1, 250), (2, 150), (3, 50)] {
      expect cut_in(bos, number) == "{cut} ramp_down 100"
    }

    expect has_flows(operator.get("{second_day}/link"), "flow", [500, 400, 300, 250])
    expect bo.get("{tomorrow}/schedule").json_at("suspended") == "false"
  })
}

test "a suspended trader comes down before the others" with scenarios {
  with_market(equal_terms, people => {
    suspend_bo_while_he_flows(people, anns_request: 0)
    People { ann, bo, .. } = people
    expect has_flows(bo.get("{second_day}/schedule"), "allowed", [300, 200, 100, 0])
    expect has_flows(ann.get("{second_day}/schedule"), "allowed", [200, 200, 200, 200, 100, 0])
  })
}

test "a trader who is suspended or left out is off the link before another builds a flow"
    with scenarios {
  with_market(equal_terms, people => {
    People { operator, ann, bo } = people
    run_day(people, tomorrow, anns: 0, bos: -600)
    terms = each(
      Terms { ..equal_terms, suspended: ["bo"] },
      Terms { ..equal_terms, shares: equal_shares(["ann"]) },
    )
    expect set_terms(operator, second_day, terms).status() == 200
    expect nominate(ann, second_day, [1_200]).status() == 200
    expect clear(operator, second_day).status() == 200

    (anns, bos) = (ann.get("{second_day}/schedule"), bo.get("{second_day}/schedule"))
    expect has_flows(bos, "allowed", [-500, -400, -300, -200, -100, 0])
    expect has_flows(anns, "allowed", [0, 0, 0, 0, 0, 0, 100, 200, 300, 400, 500, 600])
    for number in 1..=6 { expect cut_in(anns, number) == "1200 ramp_up 100" }
    expect not bos.body.contains("ceiling")
  })
}

test "a flow from the day before is ramped back to the ceiling, and no faster than the limit"
    with scenarios {
  with_market(equal_terms, people => {
    (flow, allowed, cut) = each(
      (400, [300, 200, 150], "150 ramp_down 100"),
      (-300, [-200, -100, -50], "150 ramp_up 100"),
    )
    run_day(people, tomorrow, anns: 0, bos: flow)
    run_day_with_ceiling(people, second_day, anns: 0, bos: flow)
    bos = people.bo.get("{second_day}/schedule")
    expect bos.int_at("opening") == flow and has_flows(bos, "allowed", allowed)
    expect cut_in(bos, 1) == cut
  })
}

test "a trader beyond their ceiling comes back first, and uses the room that others make"
    with scenarios {
  with_market(equal_terms, people => {
    People { ann, bo, .. } = people
    run_day(people, tomorrow, anns: 200, bos: 400)
    is_ann_rising = each(false, true)
    anns_request = if is_ann_rising { 350 } else { 0 }
    run_day_with_ceiling(people, second_day, anns: anns_request, bos: 400)
    (anns, bos) = (ann.get("{second_day}/schedule"), bo.get("{second_day}/schedule"))
    if is_ann_rising {
      expect has_flows(anns, "allowed", [350]) and has_flows(bos, "allowed", [150])
    } else {
      expect has_flows(anns, "allowed", [200, 200, 150, 50, 0])
      expect has_flows(bos, "allowed", [300, 200, 150])
    }
  })
}

test "a suspended trader returns to 0, though their schedule shows a ceiling too" with scenarios {
  with_market(equal_terms, people => {
    People { operator, ann, bo } = people
    run_day(people, tomorrow, anns: 200, bos: 400)
    open_day(people, second_day, anns: 0, bos: 400)
    terms = Terms {
      ..equal_terms,
      suspended: ["bo"],
      ceilings: Map.of_pairs([("bo", bos_ceiling)]),
    }

    expect set_terms(operator, second_day, terms).status() == 200
    expect clear(operator, second_day).status() == 200

    (anns, bos) = (ann.get("{second_day}/schedule"), bo.get("{second_day}/schedule"))
    expect has_flows(bos, "allowed", [300, 200, 100, 0])
    expect has_flows(anns, "allowed", [200, 200, 200, 200, 100, 0])
    expect bos.json_at("suspended") == "true" and bos.json_at("ceiling") == json.encode(bos_ceiling)
  })
}

test "a return needs no share" with scenarios {
  with_market(equal_terms, people => {
    People { operator, ann, bo } = people
    run_day(people, tomorrow, anns: 200, bos: 400)
    open_day(people, second_day, anns: -600, bos: 150)
    limited = json.decode_strict<Terms>(limit_bo(operator, second_day).json_at("terms"))
    terms = Terms { ..limited, shares: Map.of_pairs([("ann", 1), ("bo", 0)]) }
    expect set_terms(operator, second_day, terms).status() == 200
    expect clear(operator, second_day).status() == 200

    (anns, bos) = (ann.get("{second_day}/schedule"), bo.get("{second_day}/schedule"))
    expect has_flows(bos, "allowed", [300, 200, 150])
    expect has_flows(anns, "allowed", [200, 200, 150, 50, -50, -150, -250, -350, -450, -550, -600])
  })
}

test "a return ends at the ceiling, and the rest of that change goes by share" with scenarios {
  with_market(equal_terms, people => {
    People { ann, bo, .. } = people
    run_day(people, tomorrow, anns: 300, bos: 240)
    run_day_with_ceiling(people, second_day, anns: 0, bos: 0)
    expect has_flows(bo.get("{second_day}/schedule"), "allowed", [145, 95, 45, 0])
    expect has_flows(ann.get("{second_day}/schedule"), "allowed", [295, 245, 195, 140, 40, 0])
  })
}

test "returns divide the ramp equally, and what one doesn't need goes to the rest" with scenarios {
  with_market(equal_terms, people => {
    People { operator, ann, bo } = people
    cy = add_trader(operator, "cy")
    open_day(people, tomorrow, anns: 100, bos: 400)
    open_day(people, second_day, anns: 0, bos: 150)
    first_terms = Terms { ..equal_terms, shares: equal_shares(["ann", "bo", "cy"]) }
    expect set_terms(operator, tomorrow, first_terms).status() == 200
    second_terms = Terms {
      ..equal_terms,
      shares: Map.of_pairs([("ann", 1), ("bo", 5), ("cy", 1)]),
      suspended: ["cy"],
      ceilings: Map.of_pairs([("bo", bos_ceiling)]),
    }

    expect set_terms(operator, second_day, second_terms).status() == 200
    expect nominate(cy, tomorrow, [80]).status() == 200
    wait(24 * hour)
    for day in [tomorrow, second_day] { expect clear(operator, day).status() == 200 }

    expect has_flows(bo.get("{second_day}/schedule"), "allowed", [350, 280, 180, 150])
    expect has_flows(cy.get("{second_day}/schedule"), "allowed", [30, 0])
    expect has_flows(ann.get("{second_day}/schedule"), "allowed", [100, 100, 100, 30, 0])
  })
}
