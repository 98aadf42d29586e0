// The limit on idempotency keys, which keeps a trader's writes from filling the store.
import time
import server/scenarios { TestClient, anonymous, hour, wait }
import ./helpers {
  Capacity, People, Terms, is_refused, log_in, login_body, nominate, set_terms, third_day, tomorrow,
  unequal_terms, with_market,
}

test "a year of terms and nominations fits in a day's idempotency keys, twice over" with scenarios {
  set_time_limit(5m)
  with_market(unequal_terms, (People { operator, ann, .. }) => {
    for i in 0..2 * 366 {
      date = time.Date { year: 2027, month: 3, day: 2 }.plus_days(i % 366) else panic("it's 2027")
      terms =
        set_terms(operator.with_header("idempotency-key", "{i}"), "/days/{date}", unequal_terms)
      expect terms.status() == 200

      periods = Size(terms.int_at("periods"))
      keyed = ann.with_header("idempotency-key", "{i}")
      expect nominate(keyed, "/days/{date}", [i], periods).status() == 200
    }
  })
}

test "a trader who runs out of idempotency keys can still retry, and nominate without one"
    with scenarios {
  set_time_limit(5m)
  with_market(unequal_terms, (People { operator, ann, bo }) => {
    for i in 0..1_000 {
      expect nominate(ann.with_header("idempotency-key", "{i}"), tomorrow, [i]).status() == 200
    }

    one_more = ann.with_header("idempotency-key", "one more")
    expect is_refused(nominate(one_more, tomorrow, [1]), 429, "too_many")
    ceilings: Map<Text, Capacity> = Map.of_pairs([("ann", Capacity { forward: 2, reverse: 2 })])
    expect set_terms(operator, tomorrow, Terms { ..unequal_terms, ceilings }).status() == 200
    expect is_refused(nominate(one_more, tomorrow, [3]), 429, "too_many")
    expect nominate(ann, tomorrow, [2]).status() == 200
    expect nominate(ann.with_header("idempotency-key", "7"), tomorrow, [7]).int_at("flows.0") == 7
    expect ann.get("{tomorrow}/nomination").int_at("flows.0") == 2
    expect nominate(bo.with_header("idempotency-key", "one more"), tomorrow, [3]).status() == 200

    expect set_terms(operator, third_day, unequal_terms).status() == 200
    wait(25 * hour)
    expect nominate(one_more, third_day, [4]).status() == 200
  })
}

// Has Ann write under this idempotency key, which has to work unless she's over a limit. A route
// that isn't listed here has to refuse her.
fn write_as_ann(ann: TestClient, method: Str, route: Str, key: Str) {
  client = match route {
    "/login" => anonymous()
    "/logout" | "/password" => log_in("ann")  // These end the session.
    else => ann
  }

  keyed = client.with_header("idempotency-key", key)
  reply = match route {
    "/login" => keyed.post(route, login_body("ann"))
    "/logout" => keyed.post(route, "")
    "/password" => keyed.post(route, `{"password":"ann password","new_password":"ann password"}`)
    "/days/:day/nomination" => nominate(keyed, tomorrow, [-100_000], 96)
    else => {
      expect keyed.call(method, route.replace(":day", "2027-03-02"), "").status() == 403
      return
    }
  }

  expect reply.status() is 200 | 204 | 429
}

test "however often a trader writes, on any route, the stored data soon stops growing"
    with scenarios {
  set_time_limit(5m)
  with_market(unequal_terms, (People { operator, ann, .. }) => {
    terms = Terms { ..unequal_terms, period_minutes: 15 }
    expect set_terms(operator, tomorrow, terms).status() == 200
    writes = scenarios.served_routes().filter(((method, _)) => method != "GET")
    (method, route) = writes[each(0..writes.size)]
    for i in 0..1_050 { write_as_ann(ann, method, route, "early-{i}") }

    rows = scenarios.stored_rows()
    expect rows.sum(row => row.key.size + row.value.size) < 2_000_000

    for i in 0..50 { write_as_ann(ann, method, route, "late-{i}") }
    expect scenarios.stored_rows().size == rows.size
  })
}
