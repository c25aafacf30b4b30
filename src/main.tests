// Tests that find every route by themselves, including any that's added later.
import json
import server/access_test { Customer }
import server/request_search
import server/scenarios
import ./helpers/sample { moving, org_numbers }
import ./helpers/scene {
  accept, approve_with, changing, confirm_ownership, confirm_switch, filed_by, finish, new_account,
  new_carrier, register, signed_in, with_server, withdraw,
}
import ./network { Kind }
import ./rewiring { NewService, Rewiring }
import ./tracing { Number, Route }

with scenarios

// The customers' own companies are registered first. In a set-up, the access test would take that
// request as its example, before there was anyone to try it as.
fn with_companies(scene: fn()) {
  with_server(() => {
    operator = signed_in("operator")
    for at, org_number in org_numbers[..2] {
      entry = json.object().put("org_number", org_number).put("name", "{access_test.names[at]} AB")
      expect operator.post("/companies", entry.finish()).status() == 201
    }

    scene()
  })
}

// Here a customer is a company with two carriers of its own. Its transfers pass through each
// status.
fn set_up_customer(name: Str, is_left_switching: Bool = false) -> Customer {
  index = access_test.names.find(name) else panic("it's one of the test's names")
  org_number = org_numbers[index]
  numbers = List.filled_by<Number>(6, at => "+468{index}00000{at}")

  operator = signed_in("operator")

  // A new password ends the session, so the company logs in again.
  password = "{name} password"
  same_password = json.object().put("old_password", password).put("new_password", password).finish()
  party = json.object().put("company", org_number).finish()
  expect new_account(operator, name, party).post("/password", same_password).status() == 200
  company = signed_in(name)

  (leaving, gaining) = (new_carrier(operator, "{name}-old"), new_carrier(operator, "{name}-new"))
  spare = new_account(operator, "{name}-spare", party)
  expect register(operator, org_number, "{name}-old", numbers).status() == 204
  expect company.get("/numbers/{numbers[0]}").status() == 200

  // Every kind of service and route is sent once.
  path = "/companies/{org_number}"
  var wiring = Rewiring {}
  for kind in Kind.all {
    service = NewService { kind, numbers: [numbers[4], numbers[5]], dials: numbers[5] }
    wiring.services["{name}-{Int(kind)}"] = service
  }

  wiring.services["{name}-lift"] = NewService { kind: :elevator_phone, numbers: [numbers[0]] }
  wiring.routes[numbers[0]] = :rings("{name}-lift")
  wiring.routes[numbers[1]] = :forwards(numbers[0])
  wiring.routes[numbers[2]] = :nowhere
  expect company.patch(path, json.encode(wiring)).status() == 204

  var removal = Rewiring {}
  for service in ["{name}-0", "{name}-1"] {
    removal.services[service] = none
    removal.acknowledged.add(service)
  }

  expect company.patch(path, json.encode(removal)).status() == 204
  expect company.patch(path, changing([(numbers[2], :nowhere)])).status() == 204

  paths = numbers[..5].map(number => {
    // The last two numbers are one group, and their filing gives each a route.
    routes: List<(Number, Route)> = if number == numbers[4] {
      [(number, :forwards(numbers[5])), (numbers[5], :nowhere)]
    } else {
      []
    }

    filed_by(gaining, [moving([number], routes)], supports: [:fax, :phone], company: org_number)
  })

  // A correction gives each kind of route, and takes one out.
  for route in [some(Route.rings("{name}-2")), some(:forwards(numbers[0])), some(:nowhere), none] {
    expect scene.correct(gaining, paths[4], 1, [(numbers[4], route)]).status() == 200
  }

  objection =
    json.object().put("ground", "wrong_customer").put("explanation", "Not {name}").finish()
  expect leaving.post("{paths[2]}/object", objection).status() == 200
  expect company.post("{paths[4]}/cancel", "").status() == 200
  for at in 0..2 { confirm_ownership(leaving, paths[at]) }

  expect approve_with(company, paths[0], [(1, "{name}-lift")]).status() == 200
  window = scene.proposal(1, scene.now(), scene.now() + 12h)
  for at in 0..2 {
    expect gaining.post("{paths[at]}/bookings", window).status() == 201
    expect accept(leaving, paths[at], 1).status() == 200
  }

  expect withdraw(company, paths[1], 1).status() == 200
  expect accept(company, paths[0], 1).status() == 200
  expect gaining.post("{paths[0]}/switches", `{"stage":1}`).status() == 201
  expect company.post("{paths[0]}/switches/1/abort", "").status() == 200
  expect gaining.post("{paths[0]}/switches", `{"stage":1}`).status() == 201
  _ = finish(paths[0], 2, leaving, gaining)

  // The search can't get this far by itself, since an approval has to name the current revision.
  expect approve_with(company, paths[1]).status() == 200
  scene.book(paths[1], 1, gaining, [company, leaving])
  if is_left_switching {
    expect gaining.post("{paths[1]}/switches", `{"stage":1}`).status() == 201
    expect confirm_switch(leaving, paths[1], 1).status() == 200
  }

  // A company is registered only once, so the access test has everyone else try this one first.
  subsidiary = json.object()
    .put("org_number", ["556000-0019", "556000-0027"][index])
    .put("name", "{name} Holding AB")
  expect operator.post("/companies", subsidiary.finish()).status() == 201

  Customer {
    people: [company, leaving, gaining],
    staff: [operator],
    staff_only: [
      "/accounts", "/accounts/*", "/carriers", "/companies", "/companies/:org_number/numbers",
    ],
    leavers: [(spare, operator.new_request("DELETE", "/accounts/{name}-spare", ""))],
  }
}

test "each route keeps companies and their carriers apart" {
  set_time_limit(5m)
  access_test.run(with_companies, name => set_up_customer(name), [
    :shared("GET /numbers/:number"),  // Any carrier may look up any number.
    :shared_input("POST /transfers", "company"),  // Any carrier may file for any company.
    :grants_access("POST /transfers"),  // That company and its carrier then have a part in it.
  ])
}

// A search spends some 20 s finding its examples, whatever its length, so a few long ones are much
// cheaper than one for each `request_search.Seed`.
type FewSeeds = u8 where it < 8

// This fails if a request breaks a store's rule, panics or gets a 500. One customer starts in
// the middle of a switch, and the other is ready to begin one.
test "no sequence of requests breaks a rule" (seed: FewSeeds) {
  set_time_limit(10m)
  switching = access_test.names[seed % 2]
  request_search.run(
    with_companies,
    seed,
    name => set_up_customer(name, name == switching),
    requests: 12_000,
  )
}
