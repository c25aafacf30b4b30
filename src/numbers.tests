import tasks
import server/scenarios
import ./sample { main_line, mobile }
import ./scene { Cast, bakery_org, bakery_path, carrier_of, new_company, set_up, with_server }

with scenarios

test "any carrier can look up who serves a number, and a company only its own" {
  with_server(() => {
    Cast { operator, south, bakery, .. } = set_up()
    expect carrier_of(south, main_line) == "north" and carrier_of(bakery, main_line) == "north"
    expect south.get("/numbers/{mobile}").status() == 404
    expect new_company(operator, "mill", "556016-0680").get("/numbers/{main_line}").status() == 404
  })
}

test "only the operator registers numbers, and only free Swedish ones at a known carrier" {
  with_server(() => {
    Cast { operator, north, bakery, .. } = set_up()
    expect scene.register(north, bakery_org, "north", [mobile]).status() == 403
    expect scene.register(bakery, bakery_org, "north", [mobile]).status() == 403

    expect scene.register(operator, bakery_org, "west", [mobile]).contains("unknown_carrier")
    expect scene.register(operator, bakery_org, "south", ["+4722334455"]).contains("not_swedish")
    expect scene.register(operator, bakery_org, "south", [mobile, mobile]).contains("number_taken")
    taken = scene.register(operator, bakery_org, "south", [mobile, main_line])
    expect taken.status() == 409 and taken.text_at("number") == main_line
    expect operator.get("/numbers/{mobile}").status() == 404
  })
}

test "when a number is registered for two companies at once, one gets it" {
  with_server(() => {
    operator = set_up().operator
    _ = new_company(operator, "mill", "556016-0680")
    org_numbers = [bakery_org, "556016-0680"]
    statuses = simulate(only: [], () => tasks.map_index(2, index => {
      scene.register(operator, org_numbers[index], "south", [mobile]).status()
    }))

    expect statuses.sorted() == [204, 409]
  })
}

test "a carrier sees only the numbers that it serves" {
  with_server(() => {
    Cast { operator, north, south, bakery } = set_up()
    expect south.get(bakery_path).status() == 404
    expect scene.register(operator, bakery_org, "south", [mobile]).status() == 204
    expect south.get(bakery_path).json_at("groups") == `[["+46701740605"]]`
    expect not south.get(bakery_path).contains(main_line)
    expect not north.get(bakery_path).contains(mobile)
    expect bakery.get(bakery_path).int_at("groups.size") == 5
  })
}
