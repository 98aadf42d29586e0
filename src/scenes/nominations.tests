// Sending and reading nominations.
import server/scenarios { hour, kill, start, wait }
import ./helpers { People, add_trader, is_refused, nominate, tomorrow, unequal_terms, with_market }

test "a trader's latest nomination is kept, and only they see it" with scenarios {
  with_market(unequal_terms, (People { operator, ann, bo }) => {
    expect nominate(ann, tomorrow, [100]).status() == 200
    expect nominate(ann, tomorrow, [-40, 70]).status() == 200

    kill()
    start([])
    shown = ann.get("{tomorrow}/nomination")
    expect shown.int_at("flows.0") == -40 and shown.int_at("flows.23") == 70
    expect bo.get("{tomorrow}/nomination").status() == 404
    expect is_refused(nominate(operator, tomorrow, [1]), 403, "not_a_trader")
  })
}

test "bad nominations are refused" with scenarios {
  with_market(unequal_terms, (People { operator, ann, .. }) => {
    expect is_refused(
      ann.put("{tomorrow}/nomination", `{"flows":[1,2]}`),
      400,
      "wrong_period_count",
    )
    expect nominate(ann, tomorrow, [100_001]).status() == 400
    expect nominate(ann, "/days/2027-03-03", [1]).status() == 404
    expect is_refused(nominate(add_trader(operator, "cy"), tomorrow, [1]), 403, "not_listed")
  })
}

test "nominations close when the day starts" with scenarios {
  with_market(unequal_terms, (People { ann, .. }) => {
    wait(13 * hour + 50m)
    expect nominate(ann, tomorrow, [1]).status() == 200
    wait(10m)
    expect is_refused(nominate(ann, tomorrow, [2]), 409, "closed")
  })
}
