// Takes the largest company that the quotas allow through every route of the built server, with a
// plan that changes as many calls and cuts off as many services as it can, some of them by calls
// that come back through another company. It kills the server in the middle of a switch.
import exec
import json
import settings
import web

const number_count = 10_000
const service_count = 2_000
const stage_count = 20
const per_stage = number_count / stage_count
const per_service = number_count / service_count * 2
const org_number = "556036-0793"
const neighbor_org = "556000-0019"

fn numbered(index: Int) -> Text { "+468{index.zero_pad(12)}" }

fn neighbor_number(index: Int) -> Text { "+469{index.zero_pad(12)}" }

fn numbers_from(first: Int, count: Int) -> List<Text> {
  List.filled_by(count, at => numbered(first + at))
}

fn service_name(index: Int) -> Text { index.zero_pad(40) }

// Starts the server, and waits until it says that it's ready.
fn start() -> exec.Child {
  program = settings.program("PROGRAM") else panic("PROGRAM isn't set")
  options = exec.Start {
    output: :pipe,
    settings: [
      exec.EnvVar { name: "OPERATOR_NAME", value: "operator" },
      exec.EnvVar { name: "OPERATOR_PASSWORD", value: "operator password" },
    ],
    overrides: exec.any_environment(),
  }

  :started(server) = exec.start(program, options) else panic("the server didn't start")
  if Exec.stream(server, :output)?.next() is none { panic("the server didn't start") }
  server
}

// Fails unless the reply is a 2xx.
fn send(client: web.Client, method: Str, path: Url, body: Str = "") -> Text {
  request = web.Request {
    method,
    body: if body == "" { :empty } else { :json(body) },
    max_body: 1 << 27,
  }

  copy client.request(path, request).text()
}

fn log_in(name: Str) -> web.Client {
  url = settings.url("URL") else panic("URL isn't set")
  var client = web.Client { site: web.site(url) }
  login = json.object().put("name", name).put("password", "{name} password").finish()
  token = json.parse(send(client, "POST", "/login", login)).at("token").text()
  client.auth = web.bearer_from_secret(copy token, url)
  client
}

fn open_account(operator: web.Client, name: Str, kind: Str, id: Str) -> web.Client {
  account = json.object()
    .put("name", name)
    .put("password", "{name} password")
    .object("party", json.object().put(kind, id))
  _ = send(operator, "POST", "/accounts", account.finish())
  log_in(name)
}

fn add_carrier(operator: web.Client, id: Str) -> web.Client {
  _ = send(operator, "POST", "/carriers", json.object().put("id", id).put("name", id).finish())
  open_account(operator, id, "carrier", id)
}

fn add_company(operator: web.Client, org: Str, numbers: [Text]) {
  entry = json.object().put("org_number", org).put("name", "Big AB")
  _ = send(operator, "POST", "/companies", entry.finish())
  registration = json.object().put("carrier", "north").put("numbers", numbers)
  _ = send(operator, "POST", "/companies/{org}/numbers", registration.finish())
}

// The neighbor's numbers are one chain of forwards, which leads to the start of the company's.
fn neighbor_wiring() -> Text {
  var routes = json.object()
  for index in 0..number_count {
    next = if index + 1 < number_count { neighbor_number(index + 1) } else { numbered(0) }
    routes = routes.object(neighbor_number(index), json.object().put("forwards", next))
  }

  json.object().object("routes", routes).finish()
}

// All the numbers are one chain of forwards, and every service dials its start, half of them by way
// of the neighbor. The services are forwarding chains, since that kind can also lose the calls to
// each of its own numbers.
fn wiring() -> Text {
  var routes = json.object(), services = json.object()
  for index in 0..number_count {
    routes = routes.object(numbered(index), json.object().put("forwards", numbered(index + 1)))
  }

  for index in 0..service_count {
    numbers = numbers_from(index / 2 * per_service, per_service)
    service = json.object()
      .put("kind", "forwarding_chain")
      .put("numbers", numbers)
      .put("dials", if index % 2 == 0 { numbered(0) } else { neighbor_number(index) })
    services = services.object(service_name(index), service)
  }

  json.object().object("routes", routes).object("services", services).finish()
}

// Skips one number in the middle of the chain. Every call before it takes another way, but only
// among the carrier's own numbers, so nothing is cut off.
fn shortcut() -> Text {
  route = json.object().put("forwards", numbered(number_count / 2 + 2))
  json.object().object("routes", json.object().object(numbered(number_count / 2), route)).finish()
}

data Forward is json.Json { forwards: Text }
data Stage is json.Json { numbers: List<Text>, routes: Map<Text, Forward> }

// The stages work back from the end of the chain, and each sends it to another outside number.
fn plan() -> List<Stage> {
  List.filled_by(stage_count, stage => {
    first = number_count - (stage + 1) * per_stage
    numbers = numbers_from(first, per_stage)
    forward = Forward { forwards: numbered(number_count + 1 + stage) }
    Stage { numbers, routes: Map.of(numbers, number => (number, forward)) }
  })
}

fn filing(stages: [Stage]) -> Text {
  json.object()
    .put("company", org_number)
    .put("supports", ["forwarding_chain"])
    .put("stages", stages)
    .finish()
}

data Acknowledgment is json.Json { stage: Int, service: Text }

fn approval(revision: Int) -> Text {
  acknowledged = List.filled_by(stage_count * service_count, index => Acknowledgment {
    stage: index / service_count + 1,
    service: service_name(index % service_count),
  })

  json.object().put("revision", revision).put("acknowledged", acknowledged).finish()
}

// All three agree on the next 12 hours. `booking` is the id that the proposal will get.
fn book(
  id: Str,
  stage: Int,
  booking: Int,
  north: web.Client,
  south: web.Client,
  customer: web.Client,
) {
  opens = Clock.now()
  window = json.object().put("stage", stage).put("opens", opens).put("closes", opens + 12h)
  _ = send(customer, "POST", "/transfers/{id}/bookings", window.finish())
  _ = send(north, "POST", "/transfers/{id}/bookings/{booking}/accept")
  _ = send(south, "POST", "/transfers/{id}/bookings/{booking}/accept")
}

// Takes every route of this stage out, and then puts them all back.
fn correct(id: Str, number: Int, stage: Stage, south: web.Client) {
  removals = Map.of_pairs<Text, Forward?>(stage.numbers.map(it => (it, none)))
  for routes in [json.encode(removals), json.encode(stage.routes)] {
    _ = send(south, "PATCH", "/transfers/{id}/stages/{number}", "\{\"routes\":{routes}}")
  }
}

// Takes a transfer into its first switch, and returns its id.
fn switching(north: web.Client, south: web.Client, customer: web.Client) -> Text {
  id = copy json.parse(send(south, "POST", "/transfers", filing(plan()))).at("id").text()
  _ = send(north, "POST", "/transfers/{id}/confirm")
  revision = json.parse(send(customer, "GET", "/transfers/{id}/consequences")).at("revision").int()
  _ = send(customer, "POST", "/transfers/{id}/approve", approval(revision))
  for stage in 1..=stage_count { book(id, stage, stage, north, south, customer) }
  _ = send(south, "POST", "/transfers/{id}/switches", `{"stage":1}`)
  id
}

fn main() {
  var server = start()
  operator = log_in("operator")
  (north, south) = (add_carrier(operator, "north"), add_carrier(operator, "south"))
  add_company(operator, org_number, numbers_from(0, number_count))
  add_company(operator, neighbor_org, List.filled_by(number_count, at => neighbor_number(at)))
  customer = open_account(operator, "big", "company", org_number)

  _ = send(north, "PATCH", "/companies/{neighbor_org}", neighbor_wiring())
  _ = send(north, "PATCH", "/companies/{org_number}", wiring())
  _ = send(north, "PATCH", "/companies/{org_number}", shortcut())
  earlier = send(customer, "GET", "/companies/{org_number}")

  // The largest correction is of one stage that has all the numbers.
  all = numbers_from(0, number_count)
  whole = Stage {
    numbers: all,
    routes: Map.of(all, it => (it, Forward { forwards: neighbor_number(0) })),
  }

  single = copy json.parse(send(south, "POST", "/transfers", filing([whole]))).at("id").text()
  correct(single, 1, whole, south)
  _ = send(south, "POST", "/transfers/{single}/cancel")

  // The next transfer's booking is withdrawn during one switch. It's corrected during another, and
  // then canceled.
  canceled = switching(north, south, customer)
  if json.parse(send(north, "GET", "/bookings")).at("bookings").items().count() != stage_count {
    panic("the calendar is wrong")
  }

  _ = send(customer, "POST", "/transfers/{canceled}/bookings/1/withdraw")
  book(canceled, 1, stage_count + 1, north, south, customer)
  _ = send(south, "POST", "/transfers/{canceled}/switches", `{"stage":1}`)
  correct(canceled, stage_count, plan()[stage_count - 1], south)
  _ = send(customer, "POST", "/transfers/{canceled}/cancel")

  id = switching(north, south, customer)
  _ = exec.stop(server, :kill, 0s)
  server = start()
  _ = send(customer, "POST", "/transfers/{id}/switches/1/abort")
  if send(customer, "GET", "/companies/{org_number}") != earlier {
    panic("the routing wasn't restored")
  }

  for stage in 1..=stage_count {
    _ = send(south, "POST", "/transfers/{id}/switches", json.object().put("stage", stage).finish())
    _ = send(north, "POST", "/transfers/{id}/switches/{stage + 1}/confirm")
    _ = send(south, "POST", "/transfers/{id}/switches/{stage + 1}/confirm")
  }

  if not send(customer, "GET", "/transfers").contains("completed") { panic("it isn't completed") }
  if send(customer, "GET", "/companies/{org_number}").contains("north") {
    panic("a number was left behind")
  }

  if not send(north, "GET", "/numbers/{numbered(0)}").contains("south") {
    panic("the look-up is wrong")
  }

  if exec.stop(server, :term, 10s) is not :exited(0) { panic("the server didn't stop cleanly") }
}
