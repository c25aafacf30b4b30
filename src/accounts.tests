import json
import tasks
import server/saved_state
import server/scenarios { anonymous, kill, move_clock, start }
import ./helpers/sample { three_lines }
import ./helpers/scene { Cast, new_carrier, new_company, race, set_up, signed_in, with_server }
import ./main

with scenarios

test "an account acts for the party that the operator named" {
  with_server(() => {
    operator = signed_in("operator")
    north = new_carrier(operator, "north")
    bakery = new_company(operator, "bakery", "556036-0793")
    expect operator.get("/me").text_at("party") == "operator"
    expect north.get("/me").text_at("party.carrier") == "north"
    expect bakery.get("/me").text_at("party.company") == "556036-0793"
  })
}

test "only the operator opens accounts, and only for a registered carrier or company" {
  with_server(() => {
    operator = signed_in("operator")
    north = new_carrier(operator, "north")
    start = `{"name":"eve","password":"eve password","party":`
    expect north.post("/accounts", start + `{"carrier":"north"}}`).status() == 403
    for party in [`"operator"`, `{"carrier":"south"}`, `{"company":"556036-0793"}`] {
      expect operator.post("/accounts", start + party + "}").text_at("error") == "unknown_party"
    }
  })
}

test "a closed account stops working at once" {
  with_server(() => {
    operator = signed_in("operator")
    north = new_carrier(operator, "north")
    expect north.delete("/accounts/north").status() == 403
    expect operator.delete("/accounts/operator").status() == 403
    expect operator.delete("/accounts/north").status() == 204
    expect north.get("/me").status() == 401
  })
}

test "logging out ends just that session, even across a restart" {
  with_server(() => {
    first = set_up(three_lines()).bakery
    second = signed_in("bakery")
    expect first.post("/logout", "").status() == 204
    for _ in 0..2 {
      expect first.get("/me").status() == 401 and second.get("/me").status() == 200
      start([])
    }
  })
}

test "a new password replaces the one that the operator chose" {
  with_server(() => {
    north = new_carrier(signed_in("operator"), "north")
    change = `{"old_password":"north password","new_password":"only north knows"}`
    expect north.post("/password", change).status() == 200
    expect anonymous().post("/login", `{"name":"north","password":"north password"}`).status()
      == 401
    expect anonymous().post("/login", `{"name":"north","password":"only north knows"}`).status()
      == 200
  })
}

fn restart_with_operator(name: Str) {
  start(["OPERATOR_NAME={name}", "OPERATOR_PASSWORD={name} password"])
}

fn login_status(name: Str) -> Int {
  login = json.object().put("name", name).put("password", "{name} password").finish()
  anonymous().post("/login", login).status()
}

test "a new operator shuts an earlier one out for good, and the accounts that it opened stay" {
  with_server(() => {
    first = signed_in("operator")
    bakery = new_company(first, "bakery", "556036-0793")
    restart_with_operator("second")
    second = signed_in("second")
    expect first.delete("/accounts/second").status() == 403
    expect first.delete("/accounts/operator").status() == 403
    expect second.delete("/accounts/second").status() == 403
    expect second.delete("/accounts/operator").status() == 204

    for _ in 0..2 {
      expect first.get("/me").status() == 401 and login_status("operator") == 401
      expect bakery.get("/me").status() == 200 and second.get("/me").status() == 200
      restart_with_operator("operator")
    }
  })
}

test "a restart with a name that's in use adds no operator, and changes nobody's rank" {
  with_server(() => {
    Cast { operator, north, .. } = set_up(three_lines())
    for name in ["second", "operator", "north"] { restart_with_operator(name) }
    for client in [north, signed_in("north")] {
      expect client.get("/me").text_at("party.carrier") == "north"
      expect client.post("/carriers", `{"id":"east","name":"East Tel"}`).status() == 403
    }

    expect operator.delete("/accounts/second").status() == 403
    expect signed_in("second").delete("/accounts/operator").status() == 204
  })
}

// They're added in this order, which isn't that of their names.
const operators: List<Text> = ["operator", "zelda", "adam", "mona"]

type Seniority = Int where 0 <= it < 4

test "operators close just those who came before them, whatever the clock said then" (
  is_clock_set_back: [Bool; 3],
  closings: [(Seniority, Seniority); 8],
) {
  set_time_limit(120s)
  with_server(() => {
    for at, name in operators[1..] {
      kill()
      if is_clock_set_back[at] { move_clock(-24h) }
      restart_with_operator(name)
    }

    clients = operators.map(name => signed_in(name))
    var is_open = [true; 4]
    for (closer, closed) in closings {
      status = clients[closer].delete("/accounts/{operators[closed]}").status()
      expect status == match (is_open[closer], is_open[closed]) {
        (false, _) => 401
        (true, false) => 404
        (true, true) => if closed < closer { 204 } else { 403 }
      }

      if status == 204 { is_open[closed] = false }
      for at, client in clients { expect (client.get("/me").status() == 200) == is_open[at] }
    }
  })
}

test "a thief who races the closing can't close the new operator, or open an account after it" {
  with_server(() => {
    thief = signed_in("operator")
    _ = new_company(thief, "bakery", "556036-0793")
    restart_with_operator("second")
    second = signed_in("second")
    account = `{"name":"eve","password":"eve password","party":{"company":"556036-0793"}}`
    statuses = race(3, index => match index {
      0 => second.delete("/accounts/operator").status()
      1 => thief.delete("/accounts/second").status()
      else => thief.post("/accounts", account).status()
    })

    expect statuses[0] == 204 and statuses[1] is 401 | 403
    expect (login_status("eve") == 200) == (statuses[2] == 201)
    expect thief.post("/accounts", account.replace("eve", "ivy")).status() == 401
    expect second.get("/me").status() == 200
  })
}

// Adds the operator as an earlier release did, and then runs this one.
fn main_after_earlier_release() -> u8 {
  add_operator_as_before() catch _ { return 1 }
  main.main()
}

fn add_operator_as_before() {
  with saved_state.Store = database.open() {
    members.add_admin_from_env("OPERATOR_NAME", "OPERATOR_PASSWORD", database, 1)
  }
}

test "of the operators that an earlier release added, the newer closes the older" {
  settings: List<Text> = ["OPERATOR_NAME=zelda", "OPERATOR_PASSWORD=zelda password"]
  scenarios.run(main_after_earlier_release, settings: settings, () => {
    restart_with_operator("adam")
    (zelda, adam) = (signed_in("zelda"), signed_in("adam"))
    expect zelda.delete("/accounts/adam").status() == 403
    expect adam.delete("/accounts/adam").status() == 403
    expect adam.delete("/accounts/zelda").status() == 204
    expect zelda.get("/me").status() == 401
  })
}
