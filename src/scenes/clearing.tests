// When a day can be cleared, and how it follows on from the day before.
import tasks
import server/scenarios { hour, wait }
import ./helpers {
  People, Ramp, Terms, clear, column, cut_in, equal_shares, equal_terms, in_period, is_refused,
  nominate, run_day, second_day, set_terms, third_day, tomorrow, unequal_terms, with_market,
}

test "clearing publishes the link's schedule, and makes the day final" with scenarios {
  with_market(unequal_terms, (People { operator, ann, bo }) => {
    expect nominate(ann, tomorrow, [400]).status() == 200
    expect nominate(bo, tomorrow, [-150]).status() == 200
    expect operator.get("{tomorrow}/link").status() == 404
    expect clear(ann, tomorrow).status() == 403

    link = clear(operator, tomorrow)
    expect column(link, "flow", from: 1, to: 4) == [100, 200, 250, 250]
    expect link.is_time_near("cleared_at", 0s)
    expect in_period(link, 2).text_at("limited_by") == "ramp_up"
    expect in_period(link, 2).text_at("starts_at") == "2027-03-02T00:00:00.000Z"
    expect operator.get("{tomorrow}/link").body == link.body
    expect ann.get(tomorrow).json_at("is_cleared") == "true"

    expect is_refused(clear(operator, tomorrow), 409, "cleared")
    expect is_refused(nominate(ann, tomorrow, [1]), 409, "cleared")
    expect is_refused(
      set_terms(operator, each(tomorrow, "/days/2027-03-01"), unequal_terms),
      409,
      "cleared",
    )
  })
}

test "days are cleared in order, and one is only skipped when nobody has a flow" with scenarios {
  with_market(unequal_terms, (People { operator, ann, bo }) => {
    // The link's own flow is 0, but each trader's isn't.
    expect nominate(ann, tomorrow, [50]).status() == 200
    expect nominate(bo, tomorrow, [-50]).status() == 200
    for day in [third_day, "/days/2027-03-06"] {
      expect set_terms(operator, day, unequal_terms).status() == 200
    }

    wait(96 * hour)
    expect is_refused(clear(operator, third_day), 409, "out_of_order")
    expect clear(operator, tomorrow).status() == 200
    expect is_refused(clear(operator, third_day), 409, "out_of_order")

    expect set_terms(operator, second_day, unequal_terms).status() == 200
    for day in [second_day, third_day, "/days/2027-03-06"] {
      expect clear(operator, day).status() == 200
    }
  })
}

test "the ramp limit applies across midnight, even to a trader who is no longer listed"
    with scenarios {
  with_market(unequal_terms, (People { operator, ann, .. }) => {
    expect nominate(ann, tomorrow, [250]).status() == 200
    expect clear(operator, tomorrow).status() == 200
    only_bo = Terms { ..unequal_terms, shares: equal_shares(["bo"]) }
    expect set_terms(operator, second_day, only_bo).status() == 200
    expect is_refused(clear(operator, second_day), 409, "too_early")

    wait(24 * hour)
    expect column(clear(operator, second_day), "flow", from: 1, to: 4) == [150, 50, 0, 0]
  })
}

test "the step across midnight is held to the new day's ramp limit" with scenarios {
  with_market(equal_terms, people => {
    People { operator, ann, .. } = people
    run_day(people, tomorrow, anns: 600, bos: 0)
    faster = Terms { ..equal_terms, period_minutes: 15, ramp: Ramp { up: 250, down: 250 } }
    expect set_terms(operator, second_day, faster).status() == 200
    expect clear(operator, second_day).status() == 200

    anns = ann.get("{second_day}/schedule")
    expect column(anns, "allowed", from: 1, to: 96) == [350, 100] + List.filled(94, 0)
    expect cut_in(anns, 1) == "350 ramp_down 250"
  })
}

test "each trader starts from their own flow, so an easing change at midnight is kept"
    with scenarios {
  with_market(unequal_terms, (People { operator, ann, bo }) => {
    expect set_terms(operator, second_day, unequal_terms).status() == 200
    expect nominate(ann, tomorrow, [200]).status() == 200
    expect nominate(bo, tomorrow, [-120]).status() == 200
    expect nominate(ann, second_day, [150]).status() == 200
    expect nominate(bo, second_day, [200]).status() == 200
    wait(24 * hour)
    for day in [tomorrow, second_day] { expect clear(operator, day).status() == 200 }

    (anns, bos) = (ann.get("{second_day}/schedule"), bo.get("{second_day}/schedule"))
    expect anns.int_at("opening") == 200 and bos.int_at("opening") == -120
    expect column(anns, "allowed", from: 1, to: 3) == [150, 150, 150]
    expect column(bos, "allowed", from: 1, to: 3) == [30, 130, 200]
  })
}

test "a nomination that races with clearing is either scheduled or refused" with scenarios {
  with_market(unequal_terms, (People { operator, ann, bo }) => {
    statuses = simulate(only: [], () => tasks.map_index(4, i => match i {
      0 => nominate(ann, tomorrow, [30]).status()
      1 => nominate(bo, tomorrow, [30]).status()
      else => clear(operator, tomorrow).status()
    }))

    expect statuses[2..].sorted() == [200, 409]
    for i, trader in [ann, bo] {
      allowed = in_period(trader.get("{tomorrow}/schedule"), 1).int_at("allowed")
      expect (statuses[i], allowed) is (200, 30) | (409, 0)
    }
  })
}

// This runs many times, with a crash, a power loss or a bad disk at each step in turn.
test "whatever fails, a day is cleared whole or not at all" with scenarios {
  with_market(unequal_terms, (People { operator, ann, bo }) => {
    for trader in [ann, bo] { expect nominate(trader, tomorrow, [500]).status() == 200 }
    retrying = operator.with_header("idempotency-key", "clear")
    reply = simulate(() => clear(retrying, tomorrow))

    status = operator.get("{tomorrow}/link").status()
    if reply.end is :status(200) { expect status == 200 }
    for trader in [ann, bo] { expect trader.get("{tomorrow}/schedule").status() == status }

    expect clear(retrying, tomorrow).status() == 200
    expect in_period(ann.get("{tomorrow}/schedule"), 1).int_at("allowed") == 75
    expect in_period(bo.get("{tomorrow}/schedule"), 1).int_at("allowed") == 25
  })
}
