// Switches, as the carriers and the customer see them.
import tasks
import server/scenarios { becomes_true, kill, move_clock, power_loss, start }
import ./helpers/sample {
  bakery_org, bakery_path, extension, lift_line, line_a, line_b, line_c, line_d, main_line, mobile,
  moving, office, support, three_lines,
}
import ./helpers/scene {
  approve_with, carrier_of, changing, confirm_ownership, confirm_switch, filed_by, filing,
  is_refused, on, race, register, set_up, with_server,
}
import ./rewiring { NewService }

with scenarios

test "stages move their groups in order, once both carriers have confirmed each" {
  with_server(() => {
    cast = set_up(office())
    path = cast.booked([moving([extension]), moving([support])])
    expect cast.begin(path, 2).text_at("error") == "not_next_stage"
    expect cast.switch(path, 1).text_at("status") == "approved"
    carriers = [main_line, extension, support].map(number => carrier_of(cast.bakery, number))
    expect carriers == ["south", "south", "north"]

    expect cast.begin(path, 1).text_at("error") == "not_next_stage"
    expect cast.switch(path, 2).text_at("status") == "completed"
    expect carrier_of(cast.bakery, support) == "south"
    expect cast.bakery.post("{path}/cancel", "").status() == 409
    expect cast.north.post("/transfers", filing([moving([support])])).status() == 201
  })
}

test "only the new carrier begins a switch, and not before the customer has approved" {
  with_server(() => {
    cast = set_up(office())
    path = filed_by(cast.south, [moving([support])])
    expect cast.begin(path, 1).text_at("error") == "wrong_status"
    confirm_ownership(cast.north, path)
    expect cast.begin(path, 1).text_at("error") == "wrong_status"
    expect approve_with(cast.bakery, path).status() == 200
    for other in [cast.operator, cast.north, cast.bakery] {
      expect other.post("{path}/switches", `{"stage":1}`).status() == 403
    }
  })
}

test "one carrier can't confirm for both, and nobody else can confirm" {
  with_server(() => {
    cast = set_up(office())
    path = cast.booked([moving([support])])
    expect cast.begin(path, 1).status() == 201
    for _ in 0..2 {
      expect confirm_switch(cast.south, path, 1).text_at("switch.confirmed_by") == "new_carrier"
    }

    for other in [cast.operator, cast.bakery] {
      expect confirm_switch(other, path, 1).status() == 403
    }
  })
}

test "an abort by any party restores the routing, and the next try needs new confirmations" {
  with_server(() => {
    cast = set_up(office())
    earlier = cast.bakery.get(bakery_path).body
    path = cast.booked([moving([support], [(support, :forwards(extension))])])
    for index, party in [cast.north, cast.south, cast.bakery] {
      expect cast.begin(path, 1).int_at("switch.id") == index + 1
      expect confirm_switch(cast.south, path, index).text_at("error") == "switch_over"
      expect cast.south.post("{path}/switches/{index}/abort", "").text_at("error") == "switch_over"
      expect confirm_switch(cast.north, path, index + 1).text_at("status") == "switching"
      expect carrier_of(cast.bakery, support) == "south"

      aborted = party.post("{path}/switches/{index + 1}/abort", "")
      expect aborted.text_at("last_rollback.cause") == "aborted"
      expect cast.bakery.get(bakery_path).body == earlier
    }
  })
}

test "nothing else changes the network during a switch" {
  with_server(() => {
    cast = set_up(office())
    (path, other) = (cast.booked([moving([support])]), cast.approved([moving([lift_line])]))
    expect cast.begin(path, 1).status() == 201
    for reply in [
      cast.begin(other, 1),
      cast.bakery.patch(bakery_path, changing([(support, :forwards(extension))])),
      register(cast.operator, bakery_org, "north", [mobile]),
    ] {
      expect reply.text_at("error") == "switch_under_way"
    }

    expect cast.south.post("{path}/cancel", "").text_at("error") == "wrong_status"
  })
}

test "what's refused during a switch is refused in words that fit any request" {
  with_server(() => {
    cast = set_up(office())
    path = cast.booked([moving([support])])
    expect cast.begin(path, 1).status() == 201
    for reply in [
      cast.south.post("{path}/bookings", scene.proposal(1, scene.now(), scene.now() + 1h)),
      scene.correct(cast.south, path, 1, [(support, some(:nowhere))]),
      cast.bakery.patch(bakery_path, changing([(support, :forwards(extension))])),
    ] {
      expect is_refused(reply, "switch_under_way")
      expect reply.text_at("message") == "that can't be done while a switch is under way"
    }
  })
}

test "a service that's added after the approval isn't cut off without a new one" {
  with_server(() => {
    cast = set_up(office())
    path = cast.confirmed([moving([lift_line]), moving([support])], supports: [])
    expect approve_with(cast.bakery, path, [(1, "lift")]).status() == 200
    for stage in [1, 2] { cast.book(path, stage) }
    expect cast.switch(path, 1).int_at("stages_done") == 1

    alarm = `{"services":{"alarm":{"kind":"alarm","numbers":["+4680000014"]}}}`
    expect cast.north.patch(bakery_path, alarm).status() == 204
    expect cast.begin(path, 2).text_at("error") == "network_changed"
    expect approve_with(cast.bakery, path).text_at("error") == "unacknowledged"
    expect approve_with(cast.bakery, path, [(2, "alarm")]).int_at("approval.acknowledged.size") == 2
    expect cast.switch(path, 2).text_at("status") == "completed"
  })
}

test "a group that has grown since the filing isn't split" {
  with_server(() => {
    cast = set_up(office())
    path = cast.booked([moving([support])])
    chain =
      `{"services":{"chain":{"kind":"forwarding_chain","numbers":["+4680000014","+4680000011"]}}}`
    expect cast.north.patch(bakery_path, chain).status() == 204
    expect cast.begin(path, 1).status() == 409
    expect cast.bakery.get("{path}/consequences").text_at("error") == "splits_group"
  })
}

test "a transfer goes on once its grown group has been untied again" {
  with_server(() => {
    cast = set_up(three_lines())
    path = cast.booked([moving([line_a])])
    tied = NewService { kind: :switchboard, numbers: [line_a, line_b] }
    expect cast.north.patch(bakery_path, changing(services: [("pbx", tied)])).status() == 204
    refused = cast.bakery.get("{path}/consequences")
    expect is_refused(refused, "splits_group")
    expect refused.int_at("stage") == 1 and refused.text_at("service") == "pbx"

    untied = changing(services: [("pbx", on(line_b, :switchboard))])
    expect cast.north.patch(bakery_path, untied).status() == 204
    expect approve_with(cast.bakery, path).status() == 200
    expect cast.begin(path, 1).status() == 201
    expect carrier_of(cast.bakery, line_a) == "south" and carrier_of(cast.bakery, line_b) == "north"
  })
}

test "changes that leave the network as it was keep the approval" {
  with_server(() => {
    cast = set_up(three_lines())
    path = cast.booked([moving([line_a])])
    revision = cast.bakery.get("{path}/consequences").int_at("revision")
    for body in [`{}`, `{"routes":{"+4680000003":"nowhere"}}`, `{"services":{"missing":null}}`] {
      expect cast.north.patch(bakery_path, body).status() == 204
    }

    expect cast.north.patch(bakery_path, `{"routes":{"+4680000003":null}}`).status() == 400
    expect register(cast.operator, bakery_org, "north", []).status() == 204
    expect cast.bakery.get("{path}/consequences").int_at("revision") == revision
    expect cast.begin(path, 1).status() == 201
  })
}

test "a change that's undone needs a new approval, and so does a new number" {
  with_server(() => {
    cast = set_up(three_lines())
    path = cast.booked([moving([line_a])])
    for body in [changing([(line_c, :forwards(mobile))]), changing([(line_c, :nowhere)])] {
      expect cast.north.patch(bakery_path, body).status() == 204
    }

    expect is_refused(cast.begin(path, 1), "network_changed")
    expect approve_with(cast.bakery, path).status() == 200
    expect register(cast.operator, bakery_org, "north", [line_d]).status() == 204
    expect is_refused(cast.begin(path, 1), "network_changed")
    expect approve_with(cast.bakery, path).status() == 200
    expect cast.begin(path, 1).status() == 201
  })
}

test "an aborted switch keeps its own transfer's approval, but not another's" {
  with_server(() => {
    cast = set_up(three_lines())
    path = cast.booked([moving([line_a])])
    other = filed_by(cast.west, [moving([line_b])])
    confirm_ownership(cast.north, other)
    expect approve_with(cast.bakery, other).status() == 200
    expect is_refused(cast.west.post("{other}/switches", `{"stage":1}`), "not_booked")

    expect cast.begin(path, 1).status() == 201
    expect cast.south.post("{path}/switches/1/abort", "").status() == 200
    expect is_refused(cast.west.post("{other}/switches", `{"stage":1}`), "network_changed")
    expect cast.begin(path, 1).status() == 201
  })
}

test "a switch that one carrier hasn't confirmed within the hour is rolled back" {
  with_server(() => {
    cast = set_up(office())
    earlier = cast.bakery.get(bakery_path).body
    path = cast.booked([moving([main_line], [(extension, :forwards(main_line))])])
    expect cast.begin(path, 1).status() == 201
    move_clock(59m)
    expect confirm_switch(cast.south, path, 1).text_at("status") == "switching"

    move_clock(1m)
    expect confirm_switch(cast.north, path, 1).text_at("error") == "switch_over"
    expect becomes_true(5s, () => cast.bakery.get(path).text_at("status") == "approved")
    expect cast.bakery.get(bakery_path).body == earlier
    expect cast.bakery.get(path).text_at("last_rollback.cause") == "timed_out"
    expect cast.switch(path, 1).text_at("status") == "completed"
  })
}

test "a rollback undoes only its own stage, even if the server was down at the deadline" {
  with_server(() => {
    cast = set_up(office())
    path = cast.booked([moving([support]), moving([main_line])])
    expect cast.switch(path, 1).status() == 200
    after_first = cast.bakery.get(bakery_path).body
    expect cast.begin(path, 2).status() == 201

    power_loss()
    move_clock(3h)
    start([])
    expect becomes_true(5s, () => cast.bakery.get(path).text_at("status") == "approved")
    expect cast.bakery.get(bakery_path).body == after_first
    expect carrier_of(cast.bakery, support) == "south"
  })
}

test "when the last confirmation races an abort, the group goes the way of the one that wins" {
  with_server(() => {
    cast = set_up(office())
    path = cast.booked([moving([main_line])])
    expect cast.begin(path, 1).status() == 201
    expect confirm_switch(cast.south, path, 1).status() == 200
    racers = [(cast.north, "confirm"), (cast.bakery, "abort")]
    statuses = race(2, index => {
      (party, action) = racers[index]
      party.post("{path}/switches/1/{action}", "").status()
    })

    expect statuses.sorted() == [200, 409]
    winner = if statuses[0] == 200 { "south" } else { "north" }
    expect [main_line, extension].all(number => carrier_of(cast.bakery, number) == winner)
  })
}

test "whatever fails during a switch, the group ends up whole, and moved only if both confirmed" {
  with_server(() => {
    cast = set_up(office())
    path = cast.booked([moving([main_line])])
    replies = simulate(() => [
      cast.begin(path, 1),
      confirm_switch(cast.north, path, 1),
      confirm_switch(cast.south, path, 1),
    ])

    kill()
    move_clock(2h)
    start([])
    expect becomes_true(5s, () => cast.bakery.get(path).text_at("status") != "switching")
    is_completed = cast.bakery.get(path).text_at("status") == "completed"
    if replies[1..].all(reply => reply.end is :status(200)) { expect is_completed }
    if replies[1..].any(reply => reply.end is :status(409)) { expect not is_completed }

    carrier = if is_completed { "south" } else { "north" }
    expect [main_line, extension].all(number => carrier_of(cast.bakery, number) == carrier)
  })
}
