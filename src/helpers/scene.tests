// What the tests of the routes share. They run the real server on a simulated network, disk and
// clock.
import json
import tasks
import server/scenarios { Reply, TestClient, anonymous, as_user, checkpoint, move_clock }
import ../booking { Proposal }
import ../main
import ../network { Kind, Network, Service }
import ../rewiring { NewService, Rewiring }
import ../stage { Stage }
import ../tracing { Number, Route, ServiceName }
import ../transfer { Acknowledgment, Approval, Correction }
import ./sample { bakery_org, mill_org }

pub fn with_server(scene: fn()) {
  scenarios.run(
    main.main,
    settings: ["OPERATOR_NAME=operator", "OPERATOR_PASSWORD=operator password"],
    scene,
  )
}

pub fn signed_in(name: Str) -> TestClient {
  login = json.object().put("name", name).put("password", "{name} password").finish()
  as_user(name).with_login(anonymous().post("/login", login))
}

// Opens an account and logs in to it. `party` is JSON.
pub fn new_account(operator: TestClient, name: Str, party: Str) -> TestClient {
  body = "\{\"name\":\"{name}\",\"password\":\"{name} password\",\"party\":{party}}"
  expect operator.post("/accounts", body).status() == 201
  signed_in(name)
}

pub fn new_carrier(operator: TestClient, id: Str) -> TestClient {
  entry = json.object().put("id", id).put("name", "Carrier {id}").finish()
  expect operator.post("/carriers", entry).status() == 201
  new_account(operator, id, json.object().put("carrier", id).finish())
}

pub fn new_company(operator: TestClient, name: Str, org_number: Str) -> TestClient {
  entry = json.object().put("org_number", org_number).put("name", "{name} AB").finish()
  expect operator.post("/companies", entry).status() == 201
  new_account(operator, name, json.object().put("company", org_number).finish())
}

pub fn register(operator: TestClient, org_number: Str, carrier: Str, numbers: [Number]) -> Reply {
  body = json.object().put("carrier", carrier).put("numbers", numbers).finish()
  operator.post("/companies/{org_number}/numbers", body)
}

// Everyone who has an account in a scene. Transfers go from north to south unless a test says so.
pub data Cast {
  operator: TestClient,
  north: TestClient,
  south: TestClient,
  west: TestClient,
  bakery: TestClient,
  mill: TestClient,
  started_at: Moment,  // A window that's given as two Durations counts from this.
}

// Opens everyone's accounts, and gives the two companies these networks. sample.tests has some.
pub fn set_up(bakery: Network, mill: Network = Network.empty()) -> Cast {
  operator = signed_in("operator")
  cast = Cast {
    operator,
    north: new_carrier(operator, "north"),
    south: new_carrier(operator, "south"),
    west: new_carrier(operator, "west"),
    bakery: new_company(operator, "bakery", bakery_org),
    mill: new_company(operator, "mill", mill_org),
    started_at: now(),
  }

  cast.install(bakery_org, bakery)
  cast.install(mill_org, mill)
  cast
}

// The operator registers the numbers, and north records the routes and services.
fn Cast.install(self, org_number: Str, network: Network) {
  for carrier in ["north", "west"] {
    numbers = network.lines.keys().filter(number => network.serves(carrier, number))
    if numbers.is_empty() { continue }
    expect register(@operator, org_number, carrier, numbers).status() == 204
  }

  var wiring = Rewiring {}
  for number, line in network.lines {
    if line.route is not :nowhere { wiring.routes[number] = line.route }
  }

  for name, Service { kind, numbers, dials, .. } in network.services {
    wiring.services[name] = NewService { kind, numbers: numbers.keys(), dials }
  }

  if wiring == Rewiring {} { return }
  expect @north.patch("/companies/{org_number}", json.encode(wiring)).status() == 204
}

// Runs `count` racers at once, and returns their results by index. A scene is long, so a simulation
// tries only some 20 orders of its tasks. This gets that many with each racer started first.
pub fn race<T: Owned + Copy>(count: Size, racer: fn(Int) -> T) -> List<T> {
  first = each(0..count)
  results = simulate(only: [], () => tasks.map_index(count, at => racer((first + at) % count)))
  results[count - first..] + results[..count - first]
}

pub fn carrier_of(client: TestClient, number: Str) -> Text {
  client.get("/numbers/{number}").text_at("carrier")
}

pub fn is_refused(reply: Reply, code: Str) -> Bool {
  reply.status() == 409 and reply.text_at("error") == code
}

pub fn is_invalid(reply: Reply, code: Str) -> Bool {
  reply.status() == 422 and reply.text_at("error") == code
}

// The body of an everyday change.
pub fn changing(
  routes: [(Number, Route)] = [],
  services: [(ServiceName, NewService)] = [],
  acknowledged: [ServiceName] = [],
) -> Text {
  json.encode(Rewiring {
    routes: Map.of_pairs(routes),
    services: Map.of(services, ((name, service)) => (name, some(service))),
    acknowledged: Set.of(acknowledged),
  })
}

// A service with one number, for `changing`.
pub fn on(number: Number, kind: Kind, dials: Number? = none) -> NewService {
  NewService { kind, numbers: [number], dials }
}

// The body of a filing.
pub fn filing(stages: [Stage], supports: [Kind] = Kind.all, company: Str = bakery_org) -> Text {
  json.object().put("company", company).put("supports", supports).put("stages", stages).finish()
}

// Files a transfer, and returns its path.
pub fn filed_by(
  carrier: TestClient,
  stages: [Stage],
  supports: [Kind] = Kind.all,
  company: Str = bakery_org,
) -> Text {
  "/transfers/{carrier.post("/transfers", filing(stages, supports, company)).text_at("id")}"
}

pub fn confirm_ownership(old_carrier: TestClient, path: Str) {
  expect old_carrier.post("{path}/confirm", "").status() == 200
}

pub fn correct(client: TestClient, path: Str, stage: Int, routes: [(Number, Route?)]) -> Reply {
  client.patch("{path}/stages/{stage}", json.encode(Correction { routes: Map.of_pairs(routes) }))
}

// What the customer is shown that the next stage cuts off.
pub fn Cast.cut_offs_of(self, path: Str) -> Text {
  @bakery.get("{path}/consequences").json_at("stages.0.cut_offs")
}

// The customer reads a transfer's consequences, and approves with these stages and services.
pub fn approve_with(
  customer: TestClient,
  path: Str,
  acknowledged: [(Int, ServiceName)] = [],
) -> Reply {
  approval = Approval {
    revision: customer.get("{path}/consequences").int_at("revision"),
    acknowledged: Set.of(acknowledged.map(((stage, service)) => Acknowledgment { stage, service })),
  }

  customer.post("{path}/approve", json.encode(approval))
}

// South files a transfer, and north confirms it. Returns its path.
pub fn Cast.confirmed(self, stages: [Stage], supports: [Kind] = Kind.all) -> Text {
  path = filed_by(@south, stages, supports)
  confirm_ownership(@north, path)
  path
}

// Like `confirmed`, but the customer has approved it too.
pub fn Cast.approved(self, stages: [Stage]) -> Text {
  path = @confirmed(stages)
  expect approve_with(@bakery, path).status() == 200
  path
}

// The server's date.
pub fn now() -> Moment { Moment.from_ms(checkpoint().at) }

pub fn Cast.move_to(self, time: Duration) { move_clock(@started_at + time - now()) }

pub fn proposal(stage: Int, opens: Moment, closes: Moment) -> Text {
  json.encode(Proposal { stage, opens, closes })
}

pub fn Cast.propose(
  self,
  party: TestClient,
  path: Str,
  stage: Int,
  opens: Duration,
  closes: Duration,
) -> Reply {
  party.post("{path}/bookings", proposal(stage, @started_at + opens, @started_at + closes))
}

pub fn accept(party: TestClient, path: Str, booking: Int) -> Reply {
  party.post("{path}/bookings/{booking}/accept", "")
}

pub fn withdraw(party: TestClient, path: Str, booking: Int) -> Reply {
  party.post("{path}/bookings/{booking}/withdraw", "")
}

// Each of these accepts the booking that has just been proposed.
fn accept_proposed(parties: [TestClient], path: Str, proposed: Reply) {
  id = booking_ids(proposed).max() else panic("it has one")
  for party in parties { expect accept(party, path, id).status() == 200 }
}

// South proposes a window, and the other two accept it.
pub fn Cast.agree(self, path: Str, stage: Int, opens: Duration, closes: Duration) {
  accept_proposed([@bakery, @north], path, @propose(@south, path, stage, opens, closes))
}

// All three agree on a window for this stage, from now and for as long as may be.
pub fn book(path: Str, stage: Int, proposer: TestClient, others: [TestClient]) {
  opens = now()
  proposed = proposer.post("{path}/bookings", proposal(stage, opens, opens + 12h))
  accept_proposed(others, path, proposed)
}

pub fn Cast.book(self, path: Str, stage: Int) { book(path, stage, @south, [@bakery, @north]) }

// The ids of a transfer's bookings or a calendar's, in the order that they're shown.
pub fn booking_ids(reply: Reply) -> List<Int> {
  List.filled_by(reply.int_at("bookings.size"), at => reply.int_at("bookings.{at}.id"))
}

// Like `approved`, but each stage's window is also open.
pub fn Cast.booked(self, stages: [Stage]) -> Text {
  path = @approved(stages)
  for stage in 1..=stages.size { @book(path, stage) }
  path
}

pub fn Cast.begin(self, path: Str, stage: Int) -> Reply {
  @south.post("{path}/switches", json.object().put("stage", stage).finish())
}

pub fn confirm_switch(carrier: TestClient, path: Str, switch: Int) -> Reply {
  carrier.post("{path}/switches/{switch}/confirm", "")
}

// The carriers confirm a switch that's under way, in this order. Returns the second's reply.
pub fn finish(path: Str, switch: Int, first: TestClient, second: TestClient) -> Reply {
  expect confirm_switch(first, path, switch).text_at("status") == "switching"
  finished = confirm_switch(second, path, switch)
  expect finished.status() == 200
  finished
}

pub fn Cast.finish(self, path: Str, switch: Int) { _ = finish(path, switch, @north, @south) }

// Begins a stage's switch, and has both carriers confirm it.
pub fn Cast.switch(self, path: Str, stage: Int) -> Reply {
  finish(path, @begin(path, stage).int_at("switch.id"), @north, @south)
}
