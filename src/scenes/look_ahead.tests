// Ramping in time for a later day's capacity, and refusing terms that are out of reach.
import server/scenarios { hour, wait }
import ./helpers {
  People, clear, column, cut_in, in_period, is_refused, nominate, outage, path_of, second_day,
  third_day, tomorrow, usual_terms, with_market,
}

test "a day ramps down in time for an outage on a later day" with scenarios {
  with_market((People { operator, ann, .. }) => {
    // The second day can only shed 24 times 10 MW, and the third starts from at most 100.
    expect operator.put(second_day, usual_terms.replace(`"down":100`, `"down":10`)).status() == 200
    expect operator.put(third_day, usual_terms.replace("600", "0")).status() == 200
    expect nominate(ann, tomorrow, [600]).status() == 200
    expect column(clear(operator, tomorrow), "flow", from: 21, to: 24) == [600, 540, 440, 340]
    expect cut_in(ann.get("{tomorrow}/schedule"), 24) == "260 upcoming_forward_capacity 340"

    wait(48 * hour)
    expect in_period(clear(operator, second_day), 24).int_at("flow") == 100
    expect in_period(clear(operator, third_day), 1).int_at("flow") == 0
  })
}

test "the link ramps for as many days as it takes to reach an outage" with scenarios {
  with_market((People { operator, ann, .. }) => {
    sign = each(1, -1)
    slow = usual_terms.replace("100", "1")
    outage = slow.replace("600", "0").replace("500", "0")
    for date in each([3, 4, 5, 6, 7], [7, 6, 5, 4, 3], [6, 3, 7, 4, 5]) {
      expect operator.put(path_of(date), if date == 7 { outage } else { slow }).status() == 200
    }

    for date in 2..=7 {
      expect nominate(ann, path_of(date), [500 * sign]).status() == 200
    }

    wait(5 * 24 * hour)
    for i, closing in [97, 73, 49, 25, 1, 0] {
      expect in_period(clear(operator, path_of(2 + i)), 24).int_at("flow") == closing * sign
    }
  })
}

test "terms that the link can't reach from its published flow are refused" with scenarios {
  with_market((People { operator, ann, .. }) => {
    expect nominate(ann, tomorrow, [600]).status() == 200
    expect clear(operator, tomorrow).status() == 200
    expect is_refused(
      operator.put(second_day, usual_terms.replace("600", "499")),
      409,
      "unreachable",
    )
    expect operator.get(second_day).status() == 404
    expect operator.put(second_day, usual_terms.replace("600", "500")).status() == 200

    // A later day's terms can be out of reach too.
    expect operator.put(second_day, usual_terms.replace(`"down":100`, `"down":10`)).status() == 200
    expect is_refused(
      operator.put(third_day, usual_terms.replace("600", "259")),
      409,
      "unreachable",
    )
    expect operator.put(third_day, usual_terms.replace("600", "260")).status() == 200
  })
}

test "looking ahead stops at a day with no terms, which then has to bridge the gap" with scenarios {
  with_market((People { operator, ann, .. }) => {
    expect operator.put(third_day, usual_terms.replace("600", "0")).status() == 200
    expect nominate(ann, tomorrow, [600]).status() == 200
    expect in_period(clear(operator, tomorrow), 24).int_at("flow") == 600

    // The second day's own capacity is in reach, but its ramp is too slow for the third's.
    refusal = operator.put(second_day, usual_terms.replace(`"down":100`, `"down":20`))
    expect is_refused(refusal, 409, "unreachable")
    expect refusal.text_at("message").contains("or a later day's")
    expect operator.put(second_day, usual_terms.replace(`"down":100`, `"down":21`)).status() == 200
  })
}
