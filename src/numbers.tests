import json
import tasks
import server/scenarios
import ./network { Kind }
import ./rewiring { NewService, Rewiring }
import ./sample { extension, lift_line, main_line, mobile, support }
import ./scene {
  Cast, bakery_org, bakery_path, carrier_of, new_company, rerouting, set_up, with_server,
}
import ./tracing { Route }

with scenarios

test "any carrier can look up who serves a number, and a company only its own" {
  with_server(() => {
    Cast { operator, south, bakery, .. } = set_up()
    expect carrier_of(south, main_line) == "north" and carrier_of(bakery, main_line) == "north"
    expect south.get("/numbers/{mobile}").status() == 404
    expect new_company(operator, "mill", "556016-0680").get("/numbers/{main_line}").status() == 404
  })
}

test "only the operator registers numbers, and only free Swedish ones at a known carrier" {
  with_server(() => {
    Cast { operator, north, bakery, .. } = set_up()
    expect scene.register(north, bakery_org, "north", [mobile]).status() == 403
    expect scene.register(bakery, bakery_org, "north", [mobile]).status() == 403

    expect scene.register(operator, bakery_org, "west", [mobile]).contains("unknown_carrier")
    expect scene.register(operator, bakery_org, "south", ["+4722334455"]).contains("not_swedish")
    expect scene.register(operator, bakery_org, "south", [mobile, mobile]).contains("number_taken")
    taken = scene.register(operator, bakery_org, "south", [mobile, main_line])
    expect taken.status() == 409 and taken.text_at("number") == main_line
    expect operator.get("/numbers/{mobile}").status() == 404
  })
}

test "when a number is registered for two companies at once, one gets it" {
  with_server(() => {
    operator = set_up().operator
    _ = new_company(operator, "mill", "556016-0680")
    org_numbers = [bakery_org, "556016-0680"]
    statuses = simulate(only: [], () => tasks.map_index(2, index => {
      scene.register(operator, org_numbers[index], "south", [mobile]).status()
    }))

    expect statuses.sorted() == [204, 409]
  })
}

test "a carrier sees only the numbers that it serves" {
  with_server(() => {
    Cast { operator, north, south, bakery } = set_up()
    expect south.get(bakery_path).status() == 404
    expect scene.register(operator, bakery_org, "south", [mobile]).status() == 204
    expect south.get(bakery_path).json_at("groups") == `[["+46701740605"]]`
    expect not south.get(bakery_path).contains(main_line)
    expect not north.get(bakery_path).contains(mobile)
    expect bakery.get(bakery_path).int_at("groups.size") == 4
  })
}

test "the customer sees where each call ends, and which numbers are tied together" {
  with_server(() => {
    Cast { north, bakery, .. } = set_up()
    shown = bakery.get(bakery_path)
    expect shown.text_at("numbers.{support}.ends.service") == "board"
    expect shown.json_at("groups.0") == json.encode([main_line, extension])
    expect not north.get(bakery_path).contains("ends")
  })
}

test "a route that would loop is refused" {
  with_server(() => {
    reply = set_up().bakery.patch(bakery_path, rerouting(main_line, :forwards(support)))
    expect reply.status() == 409 and reply.text_at("error") == "forwarding_loop"
  })
}

test "only the customer can cut a service off, and only by naming it" {
  with_server(() => {
    Cast { operator, north, bakery, .. } = set_up()
    refused = north.patch(bakery_path, rerouting(lift_line, :nowhere))
    expect refused.text_at("error") == "unacknowledged"
    expect refused.text_at("cut_offs.lift.lost_numbers.0") == lift_line
    expect bakery.patch(bakery_path, rerouting(lift_line, :nowhere)).status() == 409

    acknowledged = rerouting(lift_line, :nowhere, ["lift"])
    expect north.patch(bakery_path, acknowledged).status() == 403
    expect operator.patch(bakery_path, acknowledged).status() == 403
    expect bakery.patch(bakery_path, acknowledged).status() == 204

    // It can still dial out, so removing it cuts it off too.
    expect north.patch(bakery_path, `{"services":{"lift":null}}`).status() == 409
    expect bakery.patch(bakery_path, `{"services":{"lift":null},"acknowledged":["lift"]}`).status()
      == 204
    expect not bakery.get(bakery_path).contains("lift")
  })
}

test "a carrier can't change what another serves" {
  with_server(() => {
    Cast { operator, south, .. } = set_up()
    expect scene.register(operator, bakery_org, "south", [mobile]).status() == 204
    expect south.patch(bakery_path, rerouting(mobile, :forwards(main_line))).status() == 204
    for body in [
      rerouting(support, :forwards(extension)),
      `{"services":{"lift":null}}`,
      `{"services":{"lift":{"kind":"fax","numbers":["+46701740605"]}}}`,
      `{"services":{"fax":{"kind":"fax","numbers":["+4680000004"]}}}`,
    ] {
      expect south.patch(bakery_path, body).status() == 403
    }
  })
}

test "a stranger's change gets 404, whatever it asks for" {
  with_server(() => {
    Cast { operator, south, bakery, .. } = set_up()
    routes: List<Route> = [:nowhere, :forwards(extension), :rings("board")]
    var bodies = routes.map(route => rerouting(support, route))
    bodies.push(`{"services":{"lift":null},"acknowledged":["lift"]}`)
    for kind in Kind.all {
      var change = Rewiring {}
      change.services["new"] = NewService { kind, numbers: [support], dials: mobile }
      bodies.push(json.encode(change))
    }

    earlier = bakery.get(bakery_path).body
    for stranger in [south, new_company(operator, "mill", "556016-0680")] {
      for body in bodies { expect stranger.patch(bakery_path, body).status() == 404 }
    }

    expect bakery.get(bakery_path).body == earlier
  })
}
