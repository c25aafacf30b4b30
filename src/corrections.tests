// Correcting a stage's routes, as the carriers and the customer see it.
import json
import tasks
import server/scenarios { Reply, kill, move_clock, start, wait }
import ./helpers/sample {
  bakery_path, line_a, line_b, line_c, mobile, moving, network_of, office, other_mobile,
}
import ./helpers/scene {
  Cast, approve_with, carrier_of, correct, filed_by, is_invalid, is_refused, race, set_up,
  with_server, withdraw,
}
import ./network { Network }
import ./stage { Stage }
import ./tracing { Number, Route }

with scenarios

fn forwarding_pbx() -> Network {
  network_of([(line_a, :rings("pbx")), (line_b, :forwards(mobile)), (line_c, :nowhere)], services: [
    ("pbx", sample.service(:switchboard, [line_a])),
  ])
}

const as_filed: List<Stage> = [
  moving([line_a], [(line_a, :forwards(other_mobile))]),
  moving([line_b, line_c], [(line_b, :nowhere), (line_c, :forwards(mobile))]),
]

fn stages_in(shown: Reply) -> List<Stage> { json.decode<List<Stage>>(shown.json_at("stages")) }

fn Cast.route_of(self, number: Number) -> Route {
  json.decode<Route>(@bakery.get(bakery_path).json_at("numbers.{number}.route"))
}

test "a correction changes the routes that it names, and no call yet" {
  with_server(() => {
    cast = set_up(forwarding_pbx())
    path = cast.confirmed(as_filed)
    (filed, network) = (cast.south.get(path), cast.bakery.get(bakery_path).body)
    corrected =
      cast.south.patch("{path}/stages/2", `{"routes":{"+4680000003":{"forwards":"+46701740606"}}}`)
    expect corrected.status() == 200 and corrected.text_at("status") == "confirmed"
    for field in ["id", "filed_at"] { expect corrected.text_at(field) == filed.text_at(field) }
    expect stages_in(corrected) == [
      as_filed[0],
      moving([line_b, line_c], [(line_b, :nowhere), (line_c, :forwards(other_mobile))]),
    ]
    expect cast.bakery.get(bakery_path).body == network
    expect carrier_of(cast.bakery, line_c) == "north" and cast.route_of(line_c) is :nowhere

    kill()
    start([])
    shown = cast.bakery.get("{path}/consequences")
    expect shown.text_at("stages.1.calls.{line_c}.after.outside") == other_mobile
  })
}

test "a route that's taken out is as though it hadn't been filed" {
  with_server(() => {
    cast = set_up(forwarding_pbx())
    path = cast.confirmed(as_filed)
    expect cast.bakery.get("{path}/consequences").text_at("stages.0.cut_offs.pbx.kind")
      == "switchboard"
    corrected = cast.south.patch("{path}/stages/1", `{"routes":{"+4680000001":null}}`)
    expect corrected.status() == 200 and corrected.json_at("stages.0.routes") == `{}`

    shown = cast.bakery.get("{path}/consequences")
    for at in 0..2 { expect shown.json_at("stages.{at}.cut_offs") == `{}` }
    expect approve_with(cast.bakery, path).status() == 200
    cast.book(path, 1)
    expect cast.switch(path, 1).int_at("stages_done") == 1
    expect carrier_of(cast.bakery, line_a) == "south" and cast.route_of(line_a) == :rings("pbx")
  })
}

test "a corrected stage keeps its agreed booking" {
  with_server(() => {
    cast = set_up(forwarding_pbx())
    path = cast.confirmed(as_filed)
    cast.book(path, 1)
    bookings = cast.south.get(path).json_at("bookings")
    corrected = correct(cast.south, path, 1, [(line_a, :forwards(mobile))])
    expect corrected.status() == 200 and corrected.json_at("bookings") == bookings
    expect corrected.json_at("bookings.0.is_agreed") == "true"
  })
}

test "only the new carrier corrects a stage, and it needn't wait for the old one" {
  with_server(() => {
    cast = set_up(forwarding_pbx())
    path = filed_by(cast.south, as_filed)
    routes: List<(Number, Route?)> = [(line_a, :forwards(mobile))]
    corrected = correct(cast.south, path, 1, routes)
    expect corrected.status() == 200 and corrected.text_at("status") == "filed"

    // These come before any other refusal.
    for stage in [1, 3] {
      for party in [cast.bakery, cast.north, cast.operator] {
        expect correct(party, path, stage, routes).status() == 403
      }

      for stranger in [cast.west, cast.mill] {
        expect correct(stranger, path, stage, routes).status() == 404
      }
    }
  })
}

test "a correction names a stage that exists, and only numbers that it moves" {
  with_server(() => {
    cast = set_up(forwarding_pbx())
    path = cast.confirmed(as_filed)
    both = correct(cast.south, path, 1, [(line_a, :nowhere), (line_b, :nowhere)])
    for refused in [both, correct(cast.south, path, 1, [(line_b, none)])] {
      expect is_invalid(refused, "route_outside_stage")
      expect refused.int_at("stage") == 1 and refused.text_at("number") == line_b
    }

    for stage in [0, 3, -1, Int.min_value(), Int.max_value()] {
      expect is_invalid(correct(cast.south, path, stage, [(line_a, none)]), "unknown_stage")
    }

    for body in [`{}`, `{"routes":{},"numbers":[]}`, `{"routes":{"+4680000001":"elsewhere"}}`] {
      expect cast.south.patch("{path}/stages/1", body).status() == 400
    }

    expect stages_in(cast.south.get(path)) == as_filed
    unchanged = cast.south.patch("{path}/stages/1", `{"routes":{}}`)
    expect unchanged.status() == 200 and stages_in(unchanged) == as_filed
  })
}

test "a correction is refused if the stages' own forwards would make a loop" {
  with_server(() => {
    cast = set_up(forwarding_pbx())
    path = cast.confirmed(as_filed)
    expect correct(cast.south, path, 1, [(line_a, :forwards(line_b))]).status() == 200
    back: List<(Number, Route?)> = [(line_b, :forwards(line_a))]
    refused = correct(cast.south, path, 2, back)
    expect is_refused(refused, "forwarding_loop") and refused.int_at("stage") == 2
    expect is_invalid(correct(cast.south, path, 2, back + [(line_a, none)]), "route_outside_stage")
    expect stages_in(cast.south.get(path))[1] == as_filed[1]

    expect correct(cast.south, path, 1, [(line_a, none)]).status() == 200
    expect correct(cast.south, path, 2, back).status() == 200
    expect is_refused(
      correct(cast.south, path, 1, [(line_a, :forwards(line_b))]),
      "forwarding_loop",
    )
  })
}

test "a stage isn't corrected while it's switching, once it's done, or after the transfer ends" {
  with_server(() => {
    cast = set_up(forwarding_pbx())
    path = cast.confirmed(as_filed)
    expect approve_with(cast.bakery, path, [(1, "pbx")]).status() == 200
    cast.book(path, 1)
    expect cast.begin(path, 1).status() == 201

    // Each of these refusals comes before the one for a number outside the stage.
    routes: List<(Number, Route?)> = [(each(line_a, line_b), none)]
    expect is_refused(correct(cast.south, path, 1, routes), "switch_under_way")
    cast.finish(path, 1)
    expect is_invalid(correct(cast.south, path, 1, routes), "unknown_stage")
    expect cast.bakery.post("{path}/cancel", "").status() == 200
    expect is_refused(correct(cast.south, path, 1, routes), "wrong_status")
    expect carrier_of(cast.bakery, line_a) == "south"
    expect cast.route_of(line_a) == :forwards(other_mobile)
  })
}

// Returns the path of a transfer whose stages are approved as they were filed, and booked.
fn Cast.ready(self) -> Text {
  path = @confirmed(as_filed)
  expect approve_with(@bakery, path, [(1, "pbx")]).status() == 200
  for stage in [1, 2] { @book(path, stage) }
  path
}

fn Cast.needs_approval(self) -> Bool {
  @south.get("/bookings").json_at("bookings.0.needs_approval") == "true"
}

test "after a correction of any stage, nothing moves until the customer approves again" {
  with_server(() => {
    cast = set_up(forwarding_pbx())
    path = cast.ready()
    (stage, number) = each((1, line_a), (2, line_c))
    expect correct(cast.south, path, stage, [(number, :nowhere)]).status() == 200
    expect cast.needs_approval() and is_refused(cast.begin(path, 1), "network_changed")

    expect approve_with(cast.bakery, path, [(1, "pbx")]).status() == 200
    expect not cast.needs_approval()
    for next in [1, 2] { expect cast.switch(path, next).int_at("stages_done") == next }
    expect cast.route_of(number) is :nowhere
  })
}

test "consequences that were read before a correction can't be approved" {
  with_server(() => {
    cast = set_up(forwarding_pbx())
    path = cast.confirmed(as_filed)
    revision = cast.bakery.get("{path}/consequences").int_at("revision")
    seen = "\{\"revision\":{revision},\"acknowledged\":[\{\"stage\":1,\"service\":\"pbx\"}]}"

    // This cuts off just what the filing did, but sends the calls to someone else.
    expect correct(cast.south, path, 1, [(line_a, :forwards(mobile))]).status() == 200
    expect is_refused(cast.bakery.post("{path}/approve", seen), "network_changed")
  })
}

test "a correction that's refused or changes nothing keeps the approval" {
  with_server(() => {
    cast = set_up(forwarding_pbx())
    path = cast.ready()
    before = cast.south.get(path).body
    expect correct(cast.south, path, 1, []).body == before
    expect correct(cast.south, path, 2, [(line_b, :nowhere)]).body == before
    expect correct(cast.south, path, 1, [(line_a, :forwards(line_a))]).status() == 409
    expect not cast.needs_approval() and cast.begin(path, 1).status() == 201
  })
}

test "a later stage is corrected during a switch, and needs approval however that ends" {
  with_server(() => {
    cast = set_up(forwarding_pbx())
    path = cast.ready()
    expect cast.begin(path, 1).status() == 201
    expect correct(cast.south, path, 2, [(line_b, none)]).text_at("status") == "switching"
    expect cast.bakery.get("{path}/consequences").text_at("stages.1.calls.{line_b}.after.outside")
      == mobile

    ending = each("confirmed", "aborted", "withdrawn", "timed out")
    match ending {
      "confirmed" => cast.finish(path, 1)
      "aborted" => expect cast.bakery.post("{path}/switches/1/abort", "").status() == 200
      "withdrawn" => {
        expect withdraw(cast.south, path, 1).status() == 200
        cast.book(path, 1)
      }
      else => {
        move_clock(1h)
        wait(3s)
      }
    }

    next = if ending == "confirmed" { 2 } else { 1 }
    expect cast.needs_approval() and is_refused(cast.begin(path, next), "network_changed")
    expect approve_with(cast.bakery, path, if next == 1 { [(1, "pbx")] } else { [] }).status()
      == 200
    for stage in next..=2 {
      expect cast.switch(path, stage).int_at("stages_done") == stage
    }

    expect cast.route_of(line_b) == :forwards(mobile)
  })
}

test "a loop through a switching stage is refused at once, and one through a done stage later" {
  with_server(() => {
    cast = set_up(forwarding_pbx())
    path = cast.ready()
    expect correct(cast.south, path, 1, [(line_a, :forwards(line_b))]).status() == 200
    expect approve_with(cast.bakery, path, [(1, "pbx")]).status() == 200
    expect cast.begin(path, 1).status() == 201
    back: List<(Number, Route?)> = [(line_b, :forwards(line_a))]
    expect is_refused(correct(cast.south, path, 2, back), "forwarding_loop")
    cast.finish(path, 1)
    own = correct(cast.south, path, 2, [(line_b, :forwards(line_b))])
    expect is_refused(own, "forwarding_loop") and own.int_at("stage") == 2
    expect correct(cast.south, path, 2, back).status() == 200
    expect is_refused(cast.bakery.get("{path}/consequences"), "forwarding_loop")
    expect is_refused(cast.begin(path, 2), "network_changed")
  })
}

test "a correction doesn't disturb another transfer, before its switch or during it" {
  with_server(() => {
    cast = set_up(office())
    path = cast.approved([moving([sample.support])])
    other = cast.booked([moving([sample.lift_line])])
    shown = [other, "{other}/consequences", "/bookings"].map(it => cast.bakery.get(it).body)
    expect correct(cast.south, path, 1, [(sample.support, :nowhere)]).status() == 200
    expect [other, "{other}/consequences", "/bookings"].map(it => cast.bakery.get(it).body) == shown

    expect cast.begin(other, 1).status() == 201
    expect correct(cast.south, path, 1, [(sample.support, none)]).status() == 200
    expect cast.bakery.post("{other}/switches/1/abort", "").status() == 200
    expect cast.switch(other, 1).text_at("status") == "completed"
  })
}

test "when a correction races the start of its switch, just one of them happens" {
  with_server(() => {
    cast = set_up(forwarding_pbx())
    path = cast.ready()
    replies = race(2, index => {
      if index == 0 {
        cast.begin(path, 1)
      } else {
        correct(cast.south, path, 1, [(line_a, :nowhere)])
      }
    })

    if replies[0].status() == 201 {
      expect is_refused(replies[1], "switch_under_way")
      expect cast.route_of(line_a) == :forwards(other_mobile)
    } else {
      expect is_refused(replies[0], "network_changed") and replies[1].status() == 200
      expect cast.route_of(line_a) == :rings("pbx")
    }
  })
}
