// These tests run the real server on a simulated network, disk and clock, which starts on
// 2027-03-01 just after 09:00 UTC.
import json
import server/scenarios { Reply, TestClient, anonymous, as_user, kill, start }

fn with_server(scene: fn()) {
  scenarios.run(
    main,
    settings: ["OPERATOR_NAME=operator", "OPERATOR_PASSWORD=operator password"],
    scene,
  )
}

fn login_body(name: Str) -> Text {
  json.object().put("name", name).put("password", "{name} password").finish()
}

fn log_in(name: Str) -> TestClient {
  as_user(name).with_login(anonymous().post("/login", login_body(name)))
}

fn add_trader(operator: TestClient, name: Str) -> TestClient {
  expect operator.post("/traders", login_body(name)).status() == 201
  log_in(name)
}

fn is_refused(reply: Reply, status: Int, code: Str) -> Bool {
  reply.status() == status and reply.text_at("error") == code
}

test "only the operator adds traders, and they survive a crash" with scenarios {
  with_server(() => {
    operator = log_in("operator")
    ann = add_trader(operator, "ann")
    expect ann.post("/traders", login_body("bo")).status() == 403
    expect anonymous().post("/traders", login_body("bo")).status() == 401
    expect operator.post("/traders", login_body("Bo")).status() == 400

    kill()
    start([])
    expect is_refused(operator.post("/traders", login_body("ann")), 409, "taken")
  })
}

test "a trader can replace the password that the operator gave them" with scenarios {
  with_server(() => {
    ann = add_trader(log_in("operator"), "ann")
    change = `{"password":"ann password","new_password":"only ann knows"}`
    expect ann.post("/password", change).status() == 200
    expect anonymous().post("/login", login_body("ann")).status() == 401
    expect anonymous().post("/login", `{"name":"ann","password":"only ann knows"}`).status() == 200
  })
}
