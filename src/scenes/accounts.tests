// Logging in, adding traders and replacing the operator.
import random
import server/scenarios { TestClient, anonymous, as_user, kill, start }
import ../main { with_server }
import ./helpers {
  People, add_trader, equal_terms, is_refused, log_in, login_body, nominate, set_terms, tomorrow,
  unequal_terms, with_market,
}

test "only the operator adds traders, and they survive a crash" with scenarios {
  with_server(() => {
    operator = log_in("operator")
    ann = add_trader(operator, "ann")
    expect ann.post("/traders", login_body("bo")).status() == 403
    expect anonymous().post("/traders", login_body("bo")).status() == 401
    expect operator.post("/traders", login_body("Bo")).status() == 400

    kill()
    start([])
    expect is_refused(operator.post("/traders", login_body("ann")), 409, "taken")
  })
}

test "a trader can replace the password that the operator gave them" with scenarios {
  with_server(() => {
    ann = add_trader(log_in("operator"), "ann")
    change = `{"password":"ann password","new_password":"only ann knows"}`
    expect ann.post("/password", change).status() == 200
    expect anonymous().post("/login", login_body("ann")).status() == 401
    expect anonymous().post("/login", `{"name":"ann","password":"only ann knows"}`).status() == 200
  })
}

test "logging out ends one session, and a new password ends all of that trader's" with scenarios {
  with_market(equal_terms, (People { ann, bo, .. }) => {
    (first, second, third) = (ann, log_in("ann"), log_in("ann"))
    expect first.post("/logout", "").status() == 204
    expect first.get(tomorrow).status() == 401
    for session in [second, third] { expect session.get(tomorrow).status() == 200 }

    change = `{"password":"ann password","new_password":"only ann knows"}`
    renewed = as_user("ann").with_login(second.post("/password", change))
    for session in [second, third] { expect session.get(tomorrow).status() == 401 }
    for session in [renewed, bo] { expect session.get(tomorrow).status() == 200 }
  })
}

// An empty name stands for leaving out both settings.
fn restart_with_operator(name: Str) {
  password = if name.is_empty() { "" } else { "{name} password" }
  start(["OPERATOR_NAME={name}", "OPERATOR_PASSWORD={password}"])
}

test "a start that adds an operator shuts out the first for good, and no other start does"
    with scenarios {
  with_market(unequal_terms, (People { operator, ann, .. }) => {
    change = `{"password":"operator password","new_password":"only the thief knows"}`
    first = as_user("operator").with_login(operator.post("/password", change))
    for name in ["ann", "operator"] {
      start(["OPERATOR_NAME={name}", "OPERATOR_PASSWORD=another password"])
      expect set_terms(first, tomorrow, unequal_terms).status() == 200
      expect set_terms(ann, tomorrow, unequal_terms).status() == 403
    }

    for name in ["second", "operator", ""] {
      restart_with_operator(name)
      expect set_terms(first, tomorrow, unequal_terms).status() == 401
      expect first.get(tomorrow).status() == 401
      login = anonymous().post("/login", `{"name":"operator","password":"only the thief knows"}`)
      expect is_refused(login, 403, "shut_out")
      expect anonymous().post("/login", login_body("operator")).status() == 401
      expect set_terms(log_in("second"), tomorrow, unequal_terms).status() == 200
      expect ann.get(tomorrow).status() == 200
    }
  })
}

test "a start with a weak password adds no operator, and shuts out nobody" with scenarios {
  with_market(equal_terms, (People { operator, .. }) => {
    start(["OPERATOR_NAME=second", "OPERATOR_PASSWORD=x"])
    expect anonymous().post("/login", `{"name":"second","password":"x"}`).status() == 401
    expect set_terms(operator, tomorrow, equal_terms).status() == 200

    restart_with_operator("second")
    expect set_terms(log_in("second"), tomorrow, equal_terms).status() == 200
    expect set_terms(operator, tomorrow, equal_terms).status() == 401
  })
}

fn expect_shut_out(name: Str, sessions: [TestClient]) {
  expect is_refused(anonymous().post("/login", login_body(name)), 403, "shut_out")
  for (method, route) in scenarios.served_routes() {
    if route is "/login" | "/healthz" { continue }
    path = route.replace(":day", "2027-03-02").replace(":trader", "ann")
    for session in sessions { expect session.call(method, path, "").status() == 401 }
  }
}

test "after any starts, the traders and the latest operator are let in, and nobody else" (seed: u32)
    with scenarios {
  set_time_limit(5m)
  with_market(unequal_terms, (People { operator, ann, .. }) => {
    var operators: List<(Text, List<TestClient>)> = [("operator", [operator, log_in("operator")])]
    var rng = random.new(seed)
    for _ in 0..6 {
      name = ["", "ann", "operator", "second", "third", "fourth"][rng.below(6)]
      if rng.below(2) == 0 { scenarios.power_loss() }
      restart_with_operator(name)
      if name != "" and name != "ann" and not operators.any(((used, _)) => used == name) {
        operators.push((name, [log_in(name), log_in(name)]))
      }

      latest = operators.size - 1
      for (replaced, sessions) in operators[..latest] { expect_shut_out(replaced, sessions) }
      for session in operators[latest].1 {
        expect set_terms(session, tomorrow, unequal_terms).status() == 200
      }

      for trader in [ann, log_in("bo")] { expect nominate(trader, tomorrow, [1]).status() == 200 }
    }
  })
}
