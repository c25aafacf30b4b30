// What the tests of the routes share. They run the real server on a simulated network, disk and
// clock.
import json
import server/scenarios { Reply, TestClient, anonymous, as_user, checkpoint }
import ./booking { Proposal }
import ./main
import ./rewiring { Rewiring }
import ./sample { bakery_org, bakery_path, extension, lift_line, main_line, support }
import ./tracing { Number, Route, ServiceName }
import ./network { Kind }
import ./stage { Stage }
import ./transfer { Acknowledgment, Approval, Correction }

pub fn with_server(scene: fn()) {
  scenarios.run(
    main.main,
    settings: ["OPERATOR_NAME=operator", "OPERATOR_PASSWORD=operator password"],
    scene,
  )
}

pub fn signed_in(name: Str) -> TestClient {
  login = json.object().put("name", name).put("password", "{name} password").finish()
  as_user(name).with_login(anonymous().post("/login", login))
}

// Opens an account and logs in to it. `party` is JSON.
pub fn new_account(operator: TestClient, name: Str, party: Str) -> TestClient {
  body = "\{\"name\":\"{name}\",\"password\":\"{name} password\",\"party\":{party}}"
  expect operator.post("/accounts", body).status() == 201
  signed_in(name)
}

pub fn new_carrier(operator: TestClient, id: Str) -> TestClient {
  entry = json.object().put("id", id).put("name", "Carrier {id}").finish()
  expect operator.post("/carriers", entry).status() == 201
  new_account(operator, id, json.object().put("carrier", id).finish())
}

pub fn new_company(operator: TestClient, name: Str, org_number: Str) -> TestClient {
  entry = json.object().put("org_number", org_number).put("name", "{name} AB").finish()
  expect operator.post("/companies", entry).status() == 201
  new_account(operator, name, json.object().put("company", org_number).finish())
}

pub fn register(operator: TestClient, org_number: Str, carrier: Str, numbers: [Text]) -> Reply {
  body = json.object().put("carrier", carrier).put("numbers", numbers).finish()
  operator.post("/companies/{org_number}/numbers", body)
}

pub data Cast { operator: TestClient, north: TestClient, south: TestClient, bakery: TestClient }

const office_wiring: Str = """
  \{
    "services": \{
      "board": \{"kind": "switchboard", "numbers": ["+4680000011", "+4680000012"]},
      "lift": \{"kind": "elevator_phone", "numbers": ["+4680000013"], "dials": "+4680000014"}
    },
    "routes": \{
      "+4680000011": \{"rings": "board"},
      "+4680000012": \{"rings": "board"},
      "+4680000013": \{"rings": "lift"},
      "+4680000014": \{"forwards": "+4680000011"}
    }
  }
  """

// The bakery has `sample.office()`, all at north.
pub fn set_up() -> Cast {
  operator = signed_in("operator")
  (north, south) = (new_carrier(operator, "north"), new_carrier(operator, "south"))
  bakery = new_company(operator, "bakery", bakery_org)
  numbers: List<Text> = [main_line, extension, lift_line, support]
  expect register(operator, bakery_org, "north", numbers).status() == 204
  expect north.patch(bakery_path, office_wiring).status() == 204
  Cast { operator, north, south, bakery }
}

pub fn carrier_of(client: TestClient, number: Str) -> Text {
  client.get("/numbers/{number}").text_at("carrier")
}

pub fn is_refused(reply: Reply, code: Str) -> Bool {
  reply.status() == 409 and reply.text_at("error") == code
}

// The body of a PATCH that changes one route.
pub fn rerouting(number: Number, route: Route, acknowledged: [ServiceName] = []) -> Text {
  json.encode(Rewiring {
    routes: Map.of_pairs([(number, route)]),
    acknowledged: Set.of(acknowledged),
  })
}

// The body of a filing for the bakery.
pub fn filing(stages: [Stage], supports: [Kind] = Kind.all) -> Text {
  json.object().put("company", bakery_org).put("supports", supports).put("stages", stages).finish()
}

// Files a transfer, and returns its path.
pub fn filed_by(carrier: TestClient, stages: [Stage], supports: [Kind] = Kind.all) -> Text {
  "/transfers/{carrier.post("/transfers", filing(stages, supports)).text_at("id")}"
}

pub fn correct(client: TestClient, path: Str, stage: Int, routes: [(Number, Route?)]) -> Reply {
  client.patch("{path}/stages/{stage}", json.encode(Correction { routes: Map.of_pairs(routes) }))
}

// The customer reads a transfer's consequences, and approves with these stages and services.
pub fn approve_with(
  customer: TestClient,
  path: Str,
  acknowledged: [(Int, ServiceName)] = [],
) -> Reply {
  approval = Approval {
    revision: customer.get("{path}/consequences").int_at("revision"),
    acknowledged: Set.of(acknowledged.map(((stage, service)) => Acknowledgment { stage, service })),
  }

  customer.post("{path}/approve", json.encode(approval))
}

// Takes a transfer to south as far as the customer's approval, and returns its path.
pub fn Cast.approved(self, stages: [Stage]) -> Text {
  path = filed_by(@south, stages)
  expect @north.post("{path}/confirm", "").status() == 200
  expect approve_with(@bakery, path).status() == 200
  path
}

// The server's date.
pub fn now() -> Moment { Moment.from_ms(checkpoint().at) }

pub fn proposal(stage: Int, opens: Moment, closes: Moment) -> Text {
  json.encode(Proposal { stage, opens, closes })
}

// All three agree on a window for this stage, from now and for as long as may be.
pub fn book(path: Str, stage: Int, proposer: TestClient, others: [TestClient]) {
  opens = now()
  proposed = proposer.post("{path}/bookings", proposal(stage, opens, opens + 12h))
  id = booking_ids(proposed).max() else panic("it has one")
  for party in others {
    expect party.post("{path}/bookings/{id}/accept", "").status() == 200
  }
}

pub fn Cast.book(self, path: Str, stage: Int) { book(path, stage, @south, [@bakery, @north]) }

// The ids of a transfer's bookings or a calendar's, in the order that they're shown.
pub fn booking_ids(reply: Reply) -> List<Int> {
  List.filled_by(reply.int_at("bookings.size"), at => reply.int_at("bookings.{at}.id"))
}

// Like `approved`, but each stage's window is also open.
pub fn Cast.booked(self, stages: [Stage]) -> Text {
  path = @approved(stages)
  for stage in 1..=stages.size { @book(path, stage) }
  path
}

pub fn Cast.begin(self, path: Str, stage: Int) -> Reply {
  @south.post("{path}/switches", json.object().put("stage", stage).finish())
}

// Begins a stage's switch, and has both carriers confirm it.
pub fn Cast.switch(self, path: Str, stage: Int) -> Reply {
  confirm = "{path}/switches/{@begin(path, stage).int_at("switch.id")}/confirm"
  expect @north.post(confirm, "").text_at("status") == "switching"
  @south.post(confirm, "")
}
