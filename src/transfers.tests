import tasks
import server/scenarios { kill, move_clock, start }
import ./helpers/sample {
  a_then_b, bakery_org, bakery_path, extension, farm_org, lift_line, line_a, line_b, main_line,
  mobile, moving, office, support, three_lines,
}
import ./helpers/scene {
  Cast, approve_with, changing, filed_by, filing, is_refused, new_company, race, set_up, signed_in,
  with_server,
}
import ./rewiring { NewService, Rewiring }
import ./tracing { Number, Route }

with scenarios

test "a filing is widened to whole groups, and only its parties see it" {
  with_server(() => {
    Cast { operator, north, south, west, bakery, mill, .. } = set_up(office())
    path = filed_by(south, [moving([extension])])
    for party in [operator, north, south, bakery] {
      shown = party.get(path)
      expect shown.text_at("status") == "filed" and shown.text_at("old_carrier") == "north"
      expect shown.json_at("stages.0.numbers") == json.encode([extension, main_line])
    }

    for stranger in [west, mill] { expect stranger.get(path).status() == 404 }
  })
}

test "a filing is validated" {
  with_server(() => {
    Cast { operator, north, south, bakery, .. } = set_up(office())
    fair = filing([moving([support])])
    expect bakery.post("/transfers", fair).status() == 403
    expect north.post("/transfers", fair).text_at("error") == "already_served"
    expect south.post("/transfers", filing([])).status() == 400
    expect south.post("/transfers", filing([moving([])])).status() == 400

    for_farm = filing([moving([support])], company: farm_org)
    expect south.post("/transfers", for_farm).text_at("error") == "unknown_company"
    _ = new_company(operator, "farm", farm_org)
    expect south.post("/transfers", for_farm).text_at("error") == "unknown_number"

    expect scene.register(operator, bakery_org, "west", [mobile]).status() == 204
    from_two = filing([moving([support, mobile])])
    expect south.post("/transfers", from_two).text_at("error") == "not_at_old_carrier"
  })
}

test "a filing whose own forwards make a loop is refused" {
  with_server(() => {
    stages = [
      moving([support], [(support, :forwards(main_line))]),
      moving([main_line], [(main_line, :forwards(support))]),
    ]
    refused = set_up(office()).south.post("/transfers", filing(stages))
    expect refused.status() == 409 and refused.text_at("error") == "forwarding_loop"
    expect refused.int_at("stage") == 2
  })
}

test "a stage that doesn't fit the company's routing is filed, but can't be approved or switched" {
  with_server(() => {
    cast = set_up(office())
    (route, status, code) = each(
      (Route.forwards(support), 409, "forwarding_loop"),
      (Route.rings("lift"), 422, "unknown_service"),
    )
    path = filed_by(cast.south, [moving([lift_line]), moving([main_line], [(main_line, route)])])
    expect cast.south.get("{path}/consequences").status() == 403
    scene.confirm_ownership(cast.north, path)

    // The set-up has changed the network twice.
    approval = cast.bakery.post("{path}/approve", `{"revision":2}`)
    for refused in [cast.south.get("{path}/consequences"), approval] {
      expect refused.status() == status and refused.text_at("error") == code
      expect refused.int_at("stage") == 2
    }

    expect cast.begin(path, 1).text_at("error") == "wrong_status"
  })
}

test "when two carriers ask for one group at once, one gets it" {
  with_server(() => {
    Cast { south, west, .. } = set_up(office())
    rivals = [(south, main_line), (west, extension)]
    replies = race(2, index => {
      (carrier, number) = rivals[index]
      carrier.post("/transfers", filing([moving([number])]))
    })

    expect replies.count(reply => reply.status() == 201) == 1
    expect replies.count(reply => reply.contains("number_in_transfer")) == 1
  })
}

test "a filing that's repeated under its idempotency key is made once, even across a restart" {
  with_server(() => {
    south = set_up(three_lines()).south
    body = filing([moving([line_a])])
    first = south.with_header("idempotency-key", "one").post("/transfers", body)
    expect first.status() == 201
    for _ in 0..2 {
      repeated = south.with_header("idempotency-key", "one").post("/transfers", body)
      expect repeated.status() == 201 and repeated.body == first.body
      start([])
    }

    other = south.with_header("idempotency-key", "two").post("/transfers", body)
    expect is_refused(other, "number_in_transfer")
    expect listed(south, "").size == 1
  })
}

test "a number is free for another transfer once its own stage is done" {
  with_server(() => {
    cast = set_up(three_lines())
    expect cast.switch(cast.booked(a_then_b), 1).int_at("stages_done") == 1
    moved = cast.west.post("/transfers", filing([moving([line_a])]))
    expect moved.status() == 201 and moved.text_at("old_carrier") == "south"
    expect is_refused(
      cast.west.post("/transfers", filing([moving([line_b])])),
      "number_in_transfer",
    )
  })
}

test "only the old carrier confirms ownership, and it answers once" {
  with_server(() => {
    Cast { operator, north, south, bakery, .. } = set_up(office())
    path = filed_by(south, [moving([support])])
    for other in [operator, south, bakery] {
      expect other.post("{path}/confirm", "").status() == 403
    }

    expect north.post("{path}/confirm", "").text_at("status") == "confirmed"

    objection = `{"ground":"wrong_customer","explanation":"Second thoughts"}`
    expect north.post("{path}/object", objection).text_at("error") == "wrong_status"
  })
}

test "a permitted objection ends the transfer and frees its numbers, and no other is accepted" {
  with_server(() => {
    Cast { north, south, bakery, .. } = set_up(office())
    path = filed_by(south, [moving([support])])
    unpaid = `{"ground":"unpaid_bill","explanation":"They owe us"}`
    expect north.post("{path}/object", unpaid).status() == 400

    permitted = `{"ground":"no_authorization","explanation":"Nobody has signed"}`
    expect south.post("{path}/object", permitted).status() == 403
    expect north.post("{path}/object", permitted).text_at("status") == "objected"
    expect bakery.get(path).json_at("objection") == permitted
    expect north.post("{path}/confirm", "").status() == 409
    expect south.post("/transfers", filing([moving([support])])).status() == 201
  })
}

test "the customer or the new carrier can cancel, but not the old one" {
  with_server(() => {
    Cast { north, south, bakery, .. } = set_up(office())
    for party in [south, bakery] {
      path = filed_by(south, [moving([support])])
      expect north.post("{path}/cancel", "").status() == 403
      expect party.post("{path}/cancel", "").text_at("status") == "canceled"
    }
  })
}

test "each party lists its own transfers, newest first, by status and in pages" {
  with_server(() => {
    Cast { operator, north, south, west, bakery, .. } = set_up(office())
    first = filed_by(south, [moving([support])])
    second = filed_by(west, [moving([lift_line])])
    scene.confirm_ownership(north, first)

    expect listed(south, "") == [first] and listed(west, "") == [second]
    for party in [operator, north, bakery] { expect listed(party, "") == [second, first] }
    expect listed(north, "status=filed") == [second]

    next = north.get("/transfers?limit=1").text_at("next")
    expect listed(north, "limit=1&from={next}") == [first]
  })
}

fn listed(party: scenarios.TestClient, query: Str) -> List<Text> {
  reply = party.get("/transfers?{query}")
  List.filled_by(
    reply.int_at("transfers.size"),
    at => "/transfers/{reply.text_at("transfers.{at}.id")}",
  )
}

test "the consequences trace each stage, and wait for the old carrier before the new one sees them" {
  with_server(() => {
    Cast { north, south, bakery, .. } = set_up(office())
    path = filed_by(south, [moving([support]), moving([main_line])], supports: [:elevator_phone])
    shown = bakery.get("{path}/consequences")
    expect shown.text_at("stages.0.calls.{support}.after.service") == "board"
    expect shown.json_at("stages.0.cut_offs") == `{}`
    expect shown.text_at("stages.1.calls.{support}.after") == "nowhere"
    expect shown.json_at("stages.1.cut_offs.board.is_disconnected") == "true"
    expect shown.text_at("stages.1.cut_offs.lift.lost_dial") == support

    expect south.get("{path}/consequences").status() == 403
    scene.confirm_ownership(north, path)
    expect south.get("{path}/consequences").body == shown.body
    expect bakery.post("{path}/cancel", "").status() == 200
    expect south.get("{path}/consequences").status() == 409
  })
}

test "only the customer approves, after the old carrier, naming each cut-off at its stage" {
  with_server(() => {
    Cast { operator, north, south, bakery, .. } = set_up(office())
    path = filed_by(south, [moving([support]), moving([lift_line])], supports: [])
    expect approve_with(bakery, path, [(2, "lift")]).text_at("error") == "wrong_status"
    scene.confirm_ownership(north, path)
    for other in [operator, north, south] {
      expect approve_with(other, path, [(2, "lift")]).status() == 403
    }

    refused = approve_with(bakery, path)
    expect refused.text_at("error") == "unacknowledged" and refused.int_at("stage") == 2
    expect approve_with(bakery, path, [(1, "lift")]).text_at("error") == "not_cut_off"
    expect approve_with(bakery, path, [(2, "lift"), (3, "lift")]).text_at("error") == "not_cut_off"
    expect approve_with(bakery, path, [(2, "lift")]).text_at("status") == "approved"
  })
}

test "consequences that have changed since they were read can't be approved" {
  with_server(() => {
    Cast { north, south, bakery, .. } = set_up(office())
    path = filed_by(south, [moving([lift_line])])
    scene.confirm_ownership(north, path)
    seen =
      json.object().put("revision", bakery.get("{path}/consequences").int_at("revision")).finish()
    expect north.patch(bakery_path, changing([(support, :forwards(extension))])).status() == 204
    expect bakery.post("{path}/approve", seen).text_at("error") == "network_changed"
  })
}

// Gives the bakery one switchboard with 10,000 numbers, the most that a company may have.
fn grow_board(cast: Cast) {
  added = List.filled_by<Number>(9_996, at => "+4681{at.zero_pad(6)}")
  expect scene.register(cast.operator, bakery_org, "north", added).status() == 204
  var change = Rewiring {}
  numbers = [main_line, extension, lift_line, support] + added
  change.services["board"] = NewService { kind: :switchboard, numbers }
  expect cast.north.patch(bakery_path, json.encode(change)).status() == 204
}

test "a carrier can't fill the store by filing and dropping transfers" {
  set_time_limit(120s)
  with_server(() => {
    cast = set_up(office())
    grow_board(cast)
    whole_board = [moving([main_line])]
    for _ in 0..5 {
      expect cast.south.post("{filed_by(cast.south, whole_board)}/cancel", "").status() == 200
      objection = `{"ground":"no_authorization","explanation":"Nobody has signed"}`
      expect cast.north.post("{filed_by(cast.south, whole_board)}/object", objection).status()
        == 200
    }

    kill()
    move_clock(23h)
    start([])
    refused = signed_in("south").post("/transfers", filing(whole_board))
    expect refused.status() == 429 and refused.text_at("error") == "too_many_dropped"

    // Other carriers aren't held up, and the next day nor is this one.
    west = signed_in("west")
    expect west.post("{filed_by(west, whole_board)}/cancel", "").status() == 200
    move_clock(1h)
    expect signed_in("south").post("/transfers", filing(whole_board)).status() == 201
  })
}

test "a carrier may take over any amount of numbers in a day" {
  set_time_limit(120s)
  with_server(() => {
    cast = set_up(office())
    grow_board(cast)
    back = Cast { ..cast, north: cast.south, south: cast.north }
    for _ in 0..11 {
      for way in [cast, back] {
        expect way.switch(way.booked([moving([main_line])]), 1).text_at("status") == "completed"
      }
    }
  })
}
