// Ramping in time for a later day's capacity, and refusing terms that are out of reach.
import server/scenarios { hour, wait }
import ./helpers {
  Capacity, People, Ramp, Terms, clear, column, cut_in, in_period, is_refused, nominate, path_of,
  second_day, set_terms, third_day, tomorrow, unequal_terms, with_market,
}

fn with_forward_capacity(forward: Int) -> Terms {
  Terms { ..unequal_terms, capacity: Capacity { ..unequal_terms.capacity, forward } }
}

test "a day ramps down in time for an outage on a later day" with scenarios {
  with_market(unequal_terms, (People { operator, ann, .. }) => {
    // The second day can only shed 24 times 10 MW, and the third starts from at most 100.
    slow = Terms { ..unequal_terms, ramp: Ramp { up: 100, down: 10 } }
    expect set_terms(operator, second_day, slow).status() == 200
    expect set_terms(operator, third_day, with_forward_capacity(0)).status() == 200
    expect nominate(ann, tomorrow, [600]).status() == 200
    expect column(clear(operator, tomorrow), "flow", from: 21, to: 24) == [600, 540, 440, 340]
    expect cut_in(ann.get("{tomorrow}/schedule"), 24) == "260 upcoming_forward_capacity 340"

    wait(48 * hour)
    expect in_period(clear(operator, second_day), 24).int_at("flow") == 100
    expect in_period(clear(operator, third_day), 1).int_at("flow") == 0
  })
}

test "the link ramps for as many days as it takes to reach an outage" with scenarios {
  with_market(unequal_terms, (People { operator, ann, .. }) => {
    sign = each(1, -1)
    slow = Terms { ..unequal_terms, ramp: Ramp { up: 1, down: 1 } }
    closed = Terms { ..slow, capacity: Capacity { forward: 0, reverse: 0 } }
    for date in each([3, 4, 5, 6, 7], [7, 6, 5, 4, 3], [6, 3, 7, 4, 5]) {
      expect set_terms(operator, path_of(date), if date == 7 { closed } else { slow }).status()
        == 200
    }

    for date in 2..=7 {
      expect nominate(ann, path_of(date), [500 * sign]).status() == 200
    }

    wait(5 * 24 * hour)
    for i, closing in [97, 73, 49, 25, 1, 0] {
      expect in_period(clear(operator, path_of(2 + i)), 24).int_at("flow") == closing * sign
    }
  })
}

test "terms that the link can't reach from its published flow are refused" with scenarios {
  with_market(unequal_terms, (People { operator, ann, .. }) => {
    expect nominate(ann, tomorrow, [600]).status() == 200
    expect clear(operator, tomorrow).status() == 200
    expect is_refused(
      set_terms(operator, second_day, with_forward_capacity(499)),
      409,
      "unreachable",
    )
    expect operator.get(second_day).status() == 404
    expect set_terms(operator, second_day, with_forward_capacity(500)).status() == 200

    // A later day's terms can be out of reach too.
    slow = Terms { ..unequal_terms, ramp: Ramp { up: 100, down: 10 } }
    expect set_terms(operator, second_day, slow).status() == 200
    expect is_refused(
      set_terms(operator, third_day, with_forward_capacity(259)),
      409,
      "unreachable",
    )
    expect set_terms(operator, third_day, with_forward_capacity(260)).status() == 200
  })
}

test "looking ahead stops at a day with no terms, which then has to bridge the gap" with scenarios {
  with_market(unequal_terms, (People { operator, ann, .. }) => {
    expect set_terms(operator, third_day, with_forward_capacity(0)).status() == 200
    expect nominate(ann, tomorrow, [600]).status() == 200
    expect in_period(clear(operator, tomorrow), 24).int_at("flow") == 600

    // The second day's own capacity is in reach, but its ramp is too slow for the third's.
    too_slow = Terms { ..unequal_terms, ramp: Ramp { up: 100, down: 20 } }
    refusal = set_terms(operator, second_day, too_slow)
    expect is_refused(refusal, 409, "unreachable")
    expect refusal.text_at("message").contains("or a later day's")
    fast_enough = Terms { ..unequal_terms, ramp: Ramp { up: 100, down: 21 } }
    expect set_terms(operator, second_day, fast_enough).status() == 200
  })
}
