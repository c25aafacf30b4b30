import json
import server/scenarios { anonymous, start }
import ./scene { new_carrier, new_company, signed_in, with_server }

with scenarios

test "an account acts for the party that the operator named" {
  with_server(() => {
    operator = signed_in("operator")
    north = new_carrier(operator, "north")
    bakery = new_company(operator, "bakery", "556036-0793")
    expect operator.get("/me").text_at("party") == "operator"
    expect north.get("/me").text_at("party.carrier") == "north"
    expect bakery.get("/me").text_at("party.company") == "556036-0793"
  })
}

test "only the operator opens accounts, and only for a registered carrier or company" {
  with_server(() => {
    operator = signed_in("operator")
    north = new_carrier(operator, "north")
    start = `{"name":"eve","password":"eve password","party":`
    expect north.post("/accounts", start + `{"carrier":"north"}}`).status() == 403
    for party in [`"operator"`, `{"carrier":"south"}`, `{"company":"556036-0793"}`] {
      expect operator.post("/accounts", start + party + "}").text_at("error") == "unknown_party"
    }
  })
}

test "a closed account stops working at once" {
  with_server(() => {
    operator = signed_in("operator")
    north = new_carrier(operator, "north")
    expect north.delete("/accounts/north").status() == 403
    expect operator.delete("/accounts/operator").status() == 403
    expect operator.delete("/accounts/north").status() == 204
    expect north.get("/me").status() == 401
  })
}

test "a new password replaces the one that the operator chose" {
  with_server(() => {
    north = new_carrier(signed_in("operator"), "north")
    change = `{"old_password":"north password","new_password":"only north knows"}`
    expect north.post("/password", change).status() == 200
    expect anonymous().post("/login", `{"name":"north","password":"north password"}`).status()
      == 401
    expect anonymous().post("/login", `{"name":"north","password":"only north knows"}`).status()
      == 200
  })
}

fn restart_with_operator(name: Str) {
  start(["OPERATOR_NAME={name}", "OPERATOR_PASSWORD={name} password"])
}

fn login_status(name: Str) -> Int {
  login = json.object().put("name", name).put("password", "{name} password").finish()
  anonymous().post("/login", login).status()
}

test "a new operator shuts an earlier one out for good, and the accounts that it opened stay" {
  with_server(() => {
    first = signed_in("operator")
    bakery = new_company(first, "bakery", "556036-0793")
    restart_with_operator("second")
    second = signed_in("second")
    expect first.delete("/accounts/second").status() == 403
    expect first.delete("/accounts/operator").status() == 403
    expect second.delete("/accounts/second").status() == 403
    expect second.delete("/accounts/operator").status() == 204

    for _ in 0..2 {
      expect first.get("/me").status() == 401 and login_status("operator") == 401
      expect bakery.get("/me").status() == 200 and second.get("/me").status() == 200
      restart_with_operator("operator")
    }
  })
}
