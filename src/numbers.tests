import json
import tasks
import server/scenarios
import ./company { Company }
import ./helpers/sample {
  bakery_org, bakery_path, extension, lift_line, line_a, line_b, line_c, main_line, mill_line,
  mill_org, mobile, office, org_numbers, other_mobile, support, two_carriers, west_line, west_spare,
}
import ./helpers/scene { Cast, carrier_of, changing, is_refused, on, race, set_up, with_server }
import ./network { Kind, Network, Service }
import ./rewiring { NewService, Rewiring }
import ./tracing { Line, Route, ServiceName }

with scenarios

test "any carrier can look up who serves a number, and a company only its own" {
  with_server(() => {
    Cast { south, bakery, mill, .. } = set_up(office())
    expect carrier_of(south, main_line) == "north" and carrier_of(bakery, main_line) == "north"
    expect south.get("/numbers/{mobile}").status() == 404
    expect mill.get("/numbers/{main_line}").status() == 404
  })
}

test "only the operator registers numbers, and only free Swedish ones at a known carrier" {
  with_server(() => {
    Cast { operator, north, bakery, .. } = set_up(office())
    expect scene.register(north, bakery_org, "north", [mobile]).status() == 403
    expect scene.register(bakery, bakery_org, "north", [mobile]).status() == 403

    expect scene.register(operator, bakery_org, "east", [mobile]).contains("unknown_carrier")
    expect scene.register(operator, bakery_org, "south", ["+4722334455"]).contains("not_swedish")
    expect scene.register(operator, bakery_org, "south", [mobile, mobile]).contains("number_taken")
    taken = scene.register(operator, bakery_org, "south", [mobile, main_line])
    expect taken.status() == 409 and taken.text_at("number") == main_line
    expect operator.get("/numbers/{mobile}").status() == 404
  })
}

test "when a number is registered for two companies at once, one gets it" {
  with_server(() => {
    operator = set_up(office()).operator
    statuses = race(2, index => {
      scene.register(operator, org_numbers[index], "south", [mobile]).status()
    })

    expect statuses.sorted() == [204, 409]
  })
}

test "a carrier sees only the numbers that it serves" {
  with_server(() => {
    Cast { operator, north, south, bakery, .. } = set_up(office())
    expect south.get(bakery_path).status() == 404
    expect scene.register(operator, bakery_org, "south", [mobile]).status() == 204
    expect south.get(bakery_path).json_at("groups") == `[["+46701740605"]]`
    expect not south.get(bakery_path).contains(main_line)
    expect not north.get(bakery_path).contains(mobile)
    expect bakery.get(bakery_path).int_at("groups.size") == 4
  })
}

test "the customer sees where each call ends, and which numbers are tied together" {
  with_server(() => {
    Cast { north, bakery, .. } = set_up(office())
    shown = bakery.get(bakery_path)
    expect shown.text_at("numbers.{support}.ends.service") == "board"
    expect shown.json_at("groups.0") == json.encode([main_line, extension])
    expect not north.get(bakery_path).contains("ends")
  })
}

test "a route that would loop is refused" {
  with_server(() => {
    reply = set_up(office()).bakery.patch(bakery_path, changing([(main_line, :forwards(support))]))
    expect reply.status() == 409 and reply.text_at("error") == "forwarding_loop"
  })
}

test "only the customer can cut a service off, and only by naming it" {
  with_server(() => {
    Cast { operator, north, bakery, .. } = set_up(office())
    refused = north.patch(bakery_path, changing([(lift_line, :nowhere)]))
    expect refused.text_at("error") == "unacknowledged"
    expect refused.text_at("cut_offs.lift.lost_numbers.0") == lift_line
    expect bakery.patch(bakery_path, changing([(lift_line, :nowhere)])).status() == 409

    acknowledged = changing([(lift_line, :nowhere)], acknowledged: ["lift"])
    expect north.patch(bakery_path, acknowledged).status() == 403
    expect operator.patch(bakery_path, acknowledged).status() == 403
    expect bakery.patch(bakery_path, acknowledged).status() == 204

    // It can still dial out, so removing it cuts it off too.
    expect north.patch(bakery_path, `{"services":{"lift":null}}`).status() == 409
    expect bakery.patch(bakery_path, `{"services":{"lift":null},"acknowledged":["lift"]}`).status()
      == 204
    expect not bakery.get(bakery_path).contains("lift")
  })
}

test "making a phone a fax cuts off the lift that dials it and the chain that ends at it" {
  with_server(() => {
    bakery = set_up(two_carriers()).bakery
    wiring = changing([(line_b, :rings("desk")), (line_c, :forwards(line_b))], services: [
      ("lift", on(line_a, :elevator_phone, dials: line_b)),
      ("desk", on(line_b, :phone)),
      ("oncall", on(line_c, :forwarding_chain)),
    ])
    expect bakery.patch(bakery_path, wiring).status() == 204

    fax = on(line_b, :fax)
    for refused in [
      bakery.patch(bakery_path, changing(services: [("desk", fax)])),
      bakery.patch(bakery_path, changing(services: [("desk", fax)], acknowledged: ["desk"])),
    ] {
      expect is_refused(refused, "unacknowledged")
      expect refused.json_at("cut_offs")
        == `{"lift":{"kind":"elevator_phone","is_disconnected":false,"lost_numbers":[],"lost_dial":"+4680000002"},"desk":{"kind":"phone","is_disconnected":true,"lost_numbers":["+4680000002","+4680000003"]},"oncall":{"kind":"forwarding_chain","is_disconnected":false,"lost_numbers":["+4680000003"]}}`
    }

    acknowledged = changing(services: [("desk", fax)], acknowledged: ["desk", "lift", "oncall"])
    expect bakery.patch(bakery_path, acknowledged).status() == 204
  })
}

test "a carrier can't change what another serves" {
  with_server(() => {
    Cast { operator, south, .. } = set_up(office())
    expect scene.register(operator, bakery_org, "south", [mobile]).status() == 204
    expect south.patch(bakery_path, changing([(mobile, :forwards(main_line))])).status() == 204
    for body in [
      changing([(support, :forwards(extension))]),
      `{"services":{"lift":null}}`,
      `{"services":{"lift":{"kind":"fax","numbers":["+46701740605"]}}}`,
      `{"services":{"fax":{"kind":"fax","numbers":["+4680000014"]}}}`,
    ] {
      expect south.patch(bakery_path, body).status() == 403
    }
  })
}

test "a stranger's change gets 404, whatever it asks for" {
  with_server(() => {
    Cast { south, bakery, mill, .. } = set_up(office())
    routes: List<Route> = [:nowhere, :forwards(extension), :rings("board")]
    var bodies = routes.map(route => changing([(support, route)]))
    bodies.push(`{"services":{"lift":null},"acknowledged":["lift"]}`)
    for kind in Kind.all {
      var change = Rewiring {}
      change.services["new"] = NewService { kind, numbers: [support], dials: mobile }
      bodies.push(json.encode(change))
    }

    earlier = bakery.get(bakery_path).body
    for stranger in [south, mill] {
      for body in bodies { expect stranger.patch(bakery_path, body).status() == 404 }
    }

    expect bakery.get(bakery_path).body == earlier
  })
}

// The routes of the first three are kept from west, and lead only among the first five.
const places: List<Number> = [
  line_a,
  line_b,
  mill_line,
  mobile,
  other_mobile,
  west_line,
  west_spare,
]

type Place = Int where 0 <= it < 7

// West has a chain on one number, and a phone on the other. North has a lift and a desk phone.
data WestPart { w: Place?, v: Place?, dials: Place }

fn route_to(place: Place?) -> Route { :forwards(places[place else return :nowhere]) }

fn every_secret() -> List<List<Route>> {
  open = [Route.nowhere] + places[..5].map(number => Route.forwards(number))
  own = open + [Route.rings("desk")]
  own.flat_map(a => own.flat_map(b => open.map(x => List.filled_by(3, at => [a, b, x][at]))))
}

// What README.md lets west learn of a call: whether it ends nowhere, at a service or outside, both
// at the company's edge and when it's followed on. It's none if the call loops.
fn sort_of_ending(secret: [Route], start: Int) -> Text? {
  var at = start, has_left = false
  for _ in 0..4 {
    if places[at] == mill_line { has_left = true }
    match secret.get(at) else return "outside" {
      :forwards(next) => at = places.find(next) else panic("it's one of the places")
      :rings(_) => return "service, {has_left}"
      :nowhere => return if places[at] == mill_line { "outside" } else { "nowhere, {has_left}" }
    }
  }

  none
}

// It's none if west's own routes loop.
fn state_with(secret: [Route], west: WestPart, lift_dials: Place) -> State? {
  var lines = sample.at_north([(line_a, secret[0]), (line_b, secret[1]), (line_c, :nowhere)])
  lines[west_line] = Line { carrier: "west", route: route_to(west.w) }
  lines[west_spare] = Line { carrier: "west", route: route_to(west.v) }

  var services = Map<ServiceName, Service>()
  services["desk"] = sample.service(:phone, [line_a, line_b])
  services["lift"] = sample.service(:elevator_phone, [line_c], places[lift_dials])
  services["chain"] = Service { ..sample.service(:forwarding_chain, [west_spare]), carrier: "west" }
  services["probe"] = Service {
    ..sample.service(:phone, [west_line], places[west.dials]),
    carrier: "west",
  }

  var state = State {}, bakery = Company("Bakery"), mill = Company("Mill")
  bakery.set_network(Network(lines, services) catch _ { return none })
  mill.set_network(Network(sample.at_north([(mill_line, secret[2])]), Map()))
  state.companies.put(bakery_org, bakery)
  state.companies.put(mill_org, mill)
  state
}

fn refusal_for_west(take before: State, change: Rewiring) -> Refusal? {
  var state = before
  rewire_for(edit state, :carrier("west"), bakery_org, change) catch Refusal(e) { return e }
  none
}

test "what a carrier's change gets doesn't depend on which numbers the others forward to" (
  west: WestPart,
  lift_dials: Place,
  routes: [Place??; 2],
  dials: Place?,
) {
  set_time_limit(120s)
  var change = Rewiring {}
  for at, number in [west_line, west_spare] {
    if routes[at] is some(place) { change.routes[number] = route_to(place) }
  }

  if dials is some(place) {
    change.services["probe"] = on(west_line, :phone, places[place])
  }

  var replies = Map<List<Text>, Refusal?>()
  for secret in every_secret() {
    known = [0, 1, 2].filter_map(start => sort_of_ending(secret, start))
    if known.size < 3 { continue }
    reply = refusal_for_west(state_with(secret, west, lift_dials) else return, change)
    expect replies.get_or_insert(known, reply) == reply
  }
}
