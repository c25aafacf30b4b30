import server/scenarios { anonymous }
import ./scene { new_carrier, new_company, signed_in, with_server }

with scenarios

test "an account acts for the party that the operator named" {
  with_server(() => {
    operator = signed_in("operator")
    north = new_carrier(operator, "north")
    bakery = new_company(operator, "bakery", "556036-0793")
    expect operator.get("/me").text_at("party") == "operator"
    expect north.get("/me").text_at("party.carrier") == "north"
    expect bakery.get("/me").text_at("party.company") == "556036-0793"
  })
}

test "only the operator opens accounts, and only for a registered carrier or company" {
  with_server(() => {
    operator = signed_in("operator")
    north = new_carrier(operator, "north")
    start = `{"name":"eve","password":"eve password","party":`
    expect north.post("/accounts", start + `{"carrier":"north"}}`).status() == 403
    for party in [`"operator"`, `{"carrier":"south"}`, `{"company":"556036-0793"}`] {
      expect operator.post("/accounts", start + party + "}").text_at("error") == "unknown_party"
    }
  })
}

test "a closed account stops working at once" {
  with_server(() => {
    operator = signed_in("operator")
    north = new_carrier(operator, "north")
    expect north.delete("/accounts/north").status() == 403
    expect operator.delete("/accounts/operator").status() == 403
    expect operator.delete("/accounts/north").status() == 204
    expect north.get("/me").status() == 401
  })
}

test "a new password replaces the one that the operator chose" {
  with_server(() => {
    north = new_carrier(signed_in("operator"), "north")
    change = `{"old_password":"north password","new_password":"only north knows"}`
    expect north.post("/password", change).status() == 200
    expect anonymous().post("/login", `{"name":"north","password":"north password"}`).status()
      == 401
    expect anonymous().post("/login", `{"name":"north","password":"only north knows"}`).status()
      == 200
  })
}
