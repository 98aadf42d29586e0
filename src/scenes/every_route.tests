// These call every route, as every kind of caller and with generated requests.
import json
import server/access_test { Customer }
import server/request_search
import server/scenarios { hour, wait }
import ../main { with_server }
import ./helpers {
  Terms, clear, log_in, login_body, nominate, outage, path_of, record, set_terms, tomorrow,
  unequal_terms,
}

// Both customers trade on the same days, so their accounts and the terms come first. The scene
// starts two days on, so that some days can be cleared and others are still open.
fn with_two_customers(scene: fn()) {
  with_server(() => {
    (operator, names) = (log_in("operator"), access_test.names)
    for name in names {
      expect operator.post("/traders", login_body(name)).status() == 201
    }

    terms = Terms { ..unequal_terms, shares: Map.of_pairs([(names[0], 3), (names[1], 1)]) }
    for date in 2..=6 {
      expect set_terms(operator, path_of(date), terms).status() == 200
    }

    for name in names {
      expect nominate(log_in(name), tomorrow, [300]).status() == 200
    }

    wait(48 * hour)
    scene()
  })
}

fn set_up_customer(name: Str) -> Customer {
  change = json.object().put("password", "{name} password").put("new_password", "{name} password")
  expect log_in(name).post("/password", change.finish()).status() == 200

  (operator, trader, spare) = (log_in("operator"), log_in(name), log_in(name))
  for date in 5..=6 {
    expect nominate(trader, path_of(date), [-200]).status() == 200
  }

  // The key gives the second customer's set-up the first one's answer.
  expect clear(operator.with_header("idempotency-key", "clear"), tomorrow).status() == 200
  expect record(operator, tomorrow, [outage(from: 22, to: 23, forward: 0)]).status() == 200
  expect trader.get("{tomorrow}/schedule").status() == 200
  Customer {
    people: [trader],
    staff: [operator],
    staff_only: [
      "/traders", "PUT /days/:day", "/days/:day/clear", "/days/:day/link",
      "/days/:day/schedules/:trader", "/days/:day/outages",
    ],
    leavers: [(spare, spare.new_request("POST", "/logout", ""))],
  }
}

// Every trader may read a day's terms, which list the others' names and shares.
test "each route keeps traders apart" with scenarios {
  set_time_limit(5m)
  access_test.run(with_two_customers, set_up_customer, [:shared("GET /days/:day")])
}

// This sends generated requests, and fails if one breaks one of `State.rules` or causes a panic.
test "no sequence of requests breaks a rule" (seed: request_search.Seed) with scenarios {
  set_time_limit(5m)
  request_search.run(with_two_customers, seed, set_up_customer)
}
