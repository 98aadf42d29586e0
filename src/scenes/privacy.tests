// Each of these plays a scene in two worlds that differ only in Ann's nomination, and fails if an
// outsider can tell them apart.
import server/scenarios { anonymous }
import server/two_worlds
import ../main { with_server }
import ./helpers {
  People, add_trader, clear, nominate, open_market, outage, record, tomorrow, unequal_terms,
}

test "no other trader can tell what Ann has nominated" with scenarios {
  two_worlds.run(with_server, worlds => {
    People { ann, bo, .. } = open_market(unequal_terms)
    outsiders = [bo, anonymous()]
    _ = worlds.secretly(owner: ann, outsiders, () => nominate(ann, tomorrow, [70]))
  })
}

test "clearing tells no other trader about Ann's flows, if they aren't cut" with scenarios {
  two_worlds.run(with_server, worlds => {
    People { operator, ann, bo } = open_market(unequal_terms)
    unlisted = add_trader(operator, "cy")
    expect nominate(bo, tomorrow, [-10]).status() == 200

    // Ann breaches the ramp limit in only one of the worlds.
    _ = worlds.secretly_either(
      owner: ann,
      outsiders: [bo, unlisted, anonymous()],
      () => nominate(ann, tomorrow, [20]),
      () => nominate(ann, tomorrow, [500]),
    )
    expect clear(operator, tomorrow).status() == 200
    worlds.also_get(["{tomorrow}/schedule", "{tomorrow}/schedules/ann", "{tomorrow}/link"])
  })
}

test "a cut doesn't tell a trader how much more the others asked for" with scenarios {
  two_worlds.run(with_server, worlds => {
    People { operator, ann, bo } = open_market(unequal_terms)
    expect nominate(bo, tomorrow, [900]).status() == 200

    // In both worlds, the two of them are held to their shares of the ramp and then the capacity.
    _ = worlds.secretly_either(
      owner: ann,
      outsiders: [bo],
      () => nominate(ann, tomorrow, [700]),
      () => nominate(ann, tomorrow, [800]),
    )
    expect clear(operator, tomorrow).status() == 200
    worlds.also_get(["{tomorrow}/schedule"])
  })
}

test "an outage tells no other trader about Ann's flows, if they aren't curtailed" with scenarios {
  two_worlds.run(with_server, worlds => {
    People { operator, ann, bo } = open_market(unequal_terms)
    unlisted = add_trader(operator, "cy")
    expect nominate(bo, tomorrow, [-10]).status() == 200

    // Ann is curtailed in only one of the worlds.
    _ = worlds.secretly_either(
      owner: ann,
      outsiders: [bo, unlisted, anonymous()],
      () => nominate(ann, tomorrow, [20]),
      () => nominate(ann, tomorrow, [500]),
    )
    expect clear(operator, tomorrow).status() == 200
    expect record(operator, tomorrow, [outage(from: 10, to: 12, forward: 50)]).status() == 200
    worlds.also_get([
      tomorrow,
      "{tomorrow}/schedule",
      "{tomorrow}/schedules/ann",
      "{tomorrow}/link",
    ])
  })
}
