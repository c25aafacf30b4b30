// The routes for bookings, as the carriers and the customer see them.
import json
import tasks
import server/scenarios { becomes_true, kill, start }
import ./helpers/sample {
  a_then_b, bakery_path, line_a, line_c, mill_line, mill_org, moving, small_pbx,
}
import ./helpers/scene {
  Cast, accept, booking_ids, carrier_of, confirm_ownership, confirm_switch, filed_by, is_invalid,
  is_refused, race, set_up, with_server, withdraw,
}

with scenarios

test "a proposal is shown in stage order, accepted by its proposer alone, and outlasts a kill" {
  with_server(() => {
    cast = set_up(small_pbx())
    path = cast.approved(a_then_b)
    Cast { south, bakery, .. } = cast
    approval = bakery.get(path).json_at("approval")
    expect bakery.get(path).json_at("bookings") == "[]"
    expect cast.propose(bakery, path, 2, 2h, 4h).status() == 201

    proposed = cast.propose(south, path, 1, 1h, 3h)
    expect proposed.status() == 201 and booking_ids(proposed) == [2, 1]
    expect proposed.json_at("bookings.0.accepted_by") == `["new_carrier"]`
    expect proposed.json_at("bookings.1.accepted_by") == `["customer"]`
    expect proposed.text_at("bookings.0.opens") == "{cast.started_at + 1h}"
    expect proposed.text_at("status") == "approved" and proposed.json_at("approval") == approval

    kill()
    start([])
    expect bakery.get(path).body == proposed.body
  })
}

test "only the customer and the new carrier propose, from the confirmation until the end" {
  with_server(() => {
    cast = set_up(small_pbx())
    path = cast.approved(a_then_b)
    Cast { operator, north, south, bakery, .. } = cast
    for party in [operator, north] { expect cast.propose(party, path, 1, 1h, 3h).status() == 403 }
    for stranger in [cast.west, cast.mill] {
      expect cast.propose(stranger, path, 1, 1h, 3h).status() == 404
    }

    // A wrong status comes before a wrong stage, and that before a wrong window.
    other = filed_by(south, [moving([line_c])])
    expect is_refused(cast.propose(south, other, 2, 3h, 1h), "wrong_status")
    confirm_ownership(north, other)
    for stage in [-1, 0, 2] {
      expect is_invalid(cast.propose(south, other, stage, 3h, 1h), "unknown_stage")
    }

    expect cast.propose(south, other, 1, 1h, 3h).text_at("status") == "confirmed"
    expect booking_ids(bakery.post("{other}/cancel", "")) == [1]
    expect is_refused(cast.propose(south, other, 1, 1h, 3h), "wrong_status")
  })
}

test "a stage that's switching or done can't be booked, though the next one can" {
  with_server(() => {
    cast = set_up(small_pbx())
    path = cast.approved(a_then_b)
    Cast { north, south, .. } = cast
    cast.agree(path, 1, 0h, 4h)
    expect cast.begin(path, 1).status() == 201
    expect is_refused(cast.propose(south, path, 1, 3h, 1h), "switch_under_way")
    expect cast.propose(south, path, 2, 1h, 3h).text_at("status") == "switching"

    cast.finish(path, 1)
    expect is_invalid(cast.propose(south, path, 1, 1h, 3h), "unknown_stage")
  })
}

test "a window has to be short, not over, and in order with the other stages' live ones" {
  with_server(() => {
    cast = set_up(small_pbx())
    path = cast.approved(a_then_b)
    south = cast.south
    cast.agree(path, 1, 10h, 12h)
    expect is_refused(cast.propose(south, path, 2, 8h, 10h), "out_of_order")
    expect cast.propose(south, path, 2, 9h, 11h).status() == 201
    expect is_refused(cast.propose(south, path, 1, 11h, 13h), "out_of_order")
    for (opens, closes) in [(5h, 5h), (5h, 17h + 1s), (-1h, 0h), (13h, 12h)] {
      expect is_invalid(cast.propose(south, path, 1, opens, closes), "bad_window")
    }

    expect is_invalid(cast.propose(south, path, 3, 5h, 7h), "unknown_stage")
    expect south.get(path).json_at("bookings.0.is_agreed") == "true"

    replaced = cast.propose(south, path, 1, 5h, 17h)
    expect replaced.status() == 201 and booking_ids(replaced) == [3, 2]
    expect replaced.json_at("bookings.0.accepted_by") == `["new_carrier"]`
    expect is_refused(accept(cast.bakery, path, 1), "booking_over")

    // Stage 2's window has closed, so it's still shown, but it's no longer in the way.
    cast.move_to(11h)
    expect booking_ids(cast.propose(south, path, 1, 11h, 13h)) == [4, 2]
  })
}

test "a window's times may be far off or in another zone, but have to be times" {
  with_server(() => {
    cast = set_up(small_pbx())
    path = cast.approved(a_then_b)
    for (opens, closes, status) in [
      ("9999-12-31T23:00:00Z", "9999-12-31T23:59:59.999999Z", 201),
      ("0000-01-01T00:00:00Z", "9999-12-31T23:59:59Z", 422),
      ("9999-12-31T22:00:00-12:00", "9999-12-31T23:00:00-12:00", 201),
      ("2028-01-01", "tonight", 400),
      ("2028-01-01T00:30:00+01:00", "2028-01-01T00:00:00Z", 201),
    ] {
      body = json.object().put("stage", 1).put("opens", opens).put("closes", closes).finish()
      expect cast.south.post("{path}/bookings", body).status() == status
    }

    expect cast.north.get(path).text_at("bookings.0.opens") == "2027-12-31T23:30:00.000Z"
  })
}

test "a booking is agreed once all three have accepted it, and nobody else can" {
  with_server(() => {
    cast = set_up(small_pbx())
    path = cast.approved(a_then_b)
    Cast { operator, north, south, bakery, .. } = cast
    expect cast.propose(south, path, 1, 1h, 3h).status() == 201
    expect accept(operator, path, 1).status() == 403 and accept(cast.west, path, 1).status() == 404

    first = accept(north, path, 1)
    expect first.status() == 200 and first.json_at("bookings.0.is_agreed") == "false"
    for party in [north, south] { expect accept(party, path, 1).body == first.body }

    agreed = accept(bakery, path, 1)
    expect agreed.json_at("bookings.0.is_agreed") == "true"
    expect agreed.json_at("bookings.0.accepted_by") == `["customer","new_carrier","old_carrier"]`
  })
}

test "only a live booking can be accepted" {
  with_server(() => {
    cast = set_up(small_pbx())
    path = cast.approved(a_then_b)
    Cast { north, south, bakery, .. } = cast
    expect cast.propose(south, path, 1, 0h, 1h).status() == 201
    expect cast.propose(south, path, 2, 0h, 2h).status() == 201
    for id in [0, 3] { expect is_refused(accept(north, path, id), "booking_over") }

    cast.move_to(1h)
    for party in [north, south] { expect is_refused(accept(party, path, 1), "booking_over") }
    expect accept(north, path, 2).status() == 200
    expect bakery.post("{path}/cancel", "").status() == 200
    expect is_refused(accept(bakery, path, 2), "booking_over")
  })
}

test "the old carrier isn't needed if the other two first accepted 48 hours ahead" {
  with_server(() => {
    var cast = set_up(small_pbx())
    path = cast.approved(a_then_b)

    // Each call takes a moment, so the time counts from when the next three have been made.
    cast.started_at = scene.now() + 500ms
    Cast { south, bakery, .. } = cast
    for stage in [1, 2] {
      expect cast.propose(bakery, path, stage, 48h, 50h).status() == 201
    }

    expect accept(south, path, 1).json_at("bookings.0.is_agreed") == "true"

    cast.move_to(1s)
    expect accept(south, path, 1).json_at("bookings.0.is_agreed") == "true"
    expect accept(south, path, 2).json_at("bookings.1.is_agreed") == "false"

    cast.move_to(48h - 1s)
    expect is_refused(cast.begin(path, 1), "not_booked")
    cast.move_to(48h)
    expect cast.begin(path, 1).status() == 201
  })
}

test "the customer can't accept overlapping windows in two transfers, but a carrier can" {
  with_server(() => {
    cast = set_up(small_pbx())
    path = cast.approved(a_then_b)
    west = cast.west
    expect cast.propose(cast.bakery, path, 1, 1h, 3h).status() == 201
    other = filed_by(cast.west, [moving([line_c])])
    expect is_refused(cast.propose(west, other, 1, 2h, 4h), "wrong_status")
    confirm_ownership(cast.north, other)
    expect cast.propose(west, other, 1, 2h, 4h).status() == 201
    expect is_refused(accept(cast.bakery, other, 1), "window_taken")
    expect accept(cast.north, other, 1).status() == 200

    expect cast.propose(west, other, 1, 3h, 4h).status() == 201
    expect accept(cast.bakery, other, 2).status() == 200
    expect accept(west, path, 1).status() == 404
    expect is_refused(cast.propose(cast.bakery, other, 1, 2h, 4h), "window_taken")
    expect cast.bakery.post("{path}/cancel", "").status() == 200
    expect cast.propose(cast.bakery, other, 1, 2h, 4h).status() == 201
  })
}

test "a window isn't taken by one that has closed, or by another company's" {
  with_server(() => {
    cast = set_up(small_pbx())
    path = cast.approved(a_then_b)
    Cast { operator, north, south, bakery, .. } = cast
    other = filed_by(cast.west, [moving([line_c])])
    confirm_ownership(north, other)
    expect cast.propose(bakery, other, 1, 0h, 2h).status() == 201

    // A window that's out of order is refused for that first.
    expect cast.propose(bakery, path, 1, 2h, 3h).status() == 201
    expect is_refused(cast.propose(bakery, path, 2, 1h, 2h), "out_of_order")
    expect is_refused(cast.propose(bakery, path, 2, 1h, 3h), "window_taken")

    expect scene.register(operator, mill_org, "north", [mill_line]).status() == 204
    mills = filed_by(south, [moving([mill_line])], company: mill_org)
    confirm_ownership(north, mills)
    expect cast.propose(cast.mill, mills, 1, 1h, 3h).status() == 201

    cast.move_to(2h)
    expect cast.propose(bakery, path, 2, 1h, 3h).status() == 201
  })
}

test "when the customer accepts two overlapping windows at once, just one is taken" {
  with_server(() => {
    cast = set_up(small_pbx())
    path = cast.approved(a_then_b)
    other = filed_by(cast.west, [moving([line_c])])
    confirm_ownership(cast.north, other)
    expect cast.propose(cast.south, path, 1, 1h, 3h).status() == 201
    expect cast.propose(cast.west, other, 1, 2h, 4h).status() == 201
    statuses = race(2, at => { accept(cast.bakery, [path, other][at], 1).status() })

    expect statuses.sorted() == [200, 409]
  })
}

test "withdrawing a stage's booking rolls its switch back, and the id isn't used again" {
  with_server(() => {
    cast = set_up(small_pbx())
    path = cast.approved(a_then_b)
    cast.agree(path, 1, 0h, 4h)
    expect cast.begin(path, 1).status() == 201
    expect cast.north.post("{path}/switches/1/abort", "").status() == 200
    expect cast.begin(path, 1).status() == 201
    expect is_refused(cast.propose(cast.south, path, 1, 0h, 4h), "switch_under_way")
    expect cast.propose(cast.south, path, 2, 0h, 4h).status() == 201
    for party in [cast.north, cast.operator] { expect withdraw(party, path, 1).status() == 403 }
    expect withdraw(cast.west, path, 1).status() == 404

    withdrawn = withdraw(cast.bakery, path, 1)
    expect withdrawn.status() == 200 and withdrawn.text_at("status") == "approved"
    expect withdrawn.text_at("last_rollback.cause") == "aborted" and booking_ids(withdrawn) == [2]
    expect carrier_of(cast.bakery, line_a) == "north"
    expect is_refused(cast.begin(path, 1), "not_booked")
    expect is_refused(withdraw(cast.bakery, path, 1), "booking_over")
    expect booking_ids(cast.propose(cast.south, path, 1, 0h, 4h)) == [3, 2]
  })
}

test "withdrawing another stage's booking leaves a switch alone" {
  with_server(() => {
    cast = set_up(small_pbx())
    path = cast.approved(a_then_b)
    for stage in [1, 2] { cast.agree(path, stage, 0h, 4h) }
    expect cast.begin(path, 1).status() == 201
    withdrawn = withdraw(cast.south, path, 2)
    expect withdrawn.text_at("status") == "switching" and booking_ids(withdrawn) == [1]
  })
}

test "when a withdrawal races the last confirmation, the number goes the way of the winner" {
  with_server(() => {
    cast = set_up(small_pbx())
    path = cast.approved(a_then_b)
    cast.agree(path, 1, 0h, 4h)
    expect cast.begin(path, 1).status() == 201
    expect confirm_switch(cast.south, path, 1).status() == 200
    statuses = race(2, racer => match racer {
      0 => confirm_switch(cast.north, path, 1).status()
      else => withdraw(cast.bakery, path, 1).status()
    })

    expect statuses.sorted() == [200, 409]
    is_done = statuses[0] == 200
    expect carrier_of(cast.bakery, line_a) == if is_done { "south" } else { "north" }
    expect booking_ids(cast.bakery.get(path)).has(1) == is_done
  })
}

// Whether the switch has an hour from then. Each call takes a moment, so it's not exact.
fn has_hour_from(begun: scenarios.Reply, time: Moment) -> Bool {
  0s <= json.decode<Moment>(begun.json_at("switch.deadline")) - (time + 1h) < 1s
}

test "a stage is switched only in its own window, once that's agreed" {
  with_server(() => {
    cast = set_up(small_pbx())
    path = cast.approved(a_then_b)
    zero = cast.started_at
    expect is_refused(cast.begin(path, 1), "not_booked")
    proposed = cast.propose(cast.south, path, 1, 1h, 3h)
    times = "\"opens\":\"{zero + 1h}\",\"closes\":\"{zero + 3h}\""
    expect proposed.status() == 201
      and proposed.json_at("bookings")
        == `[{"id":1,"stage":1,TIMES,"accepted_by":["new_carrier"],"is_agreed":false}]`.replace(
          "TIMES",
          times,
        )
    expect accept(cast.bakery, path, 1).json_at("bookings.0.is_agreed") == "false"

    cast.move_to(1h)
    expect is_refused(cast.begin(path, 1), "not_booked")
    agreed = accept(cast.north, path, 1)
    expect agreed.json_at("bookings.0.is_agreed") == "true"
    expect agreed.json_at("bookings.0.accepted_by") == `["customer","new_carrier","old_carrier"]`
    expect has_hour_from(cast.begin(path, 1), zero + 1h)
    cast.finish(path, 1)
    expect booking_ids(cast.bakery.get(path)) == [1]
    expect booking_ids(cast.bakery.get("/bookings")).is_empty()
    expect is_refused(withdraw(cast.bakery, path, 1), "booking_over")
    expect is_refused(cast.begin(path, 2), "not_booked")
  })
}

test "a switch is rolled back when its window closes, even within its hour" {
  with_server(() => {
    cast = set_up(small_pbx())
    path = cast.approved(a_then_b)

    // A window's times may be finer than the store's clock.
    closes = 2h + each(0s, 500us)
    cast.agree(path, 1, 0h, closes)
    cast.move_to(1h + 40m)
    expect cast.begin(path, 1).text_at("switch.deadline") == "{cast.started_at + closes}"
    expect confirm_switch(cast.south, path, 1).status() == 200

    since = scenarios.checkpoint()
    cast.move_to(2h - 5s)
    expect becomes_true(6s, () => cast.bakery.get(path).text_at("status") == "approved")
    expect cast.bakery.get(path).text_at("last_rollback.cause") == "timed_out"
    expect not since.was_logged("due yet")
    expect carrier_of(cast.bakery, line_a) == "north"
    expect cast.bakery.get(bakery_path).text_at("numbers.{line_a}.route.rings") == "pbx"
    expect is_refused(confirm_switch(cast.north, path, 1), "switch_over")
    expect is_refused(cast.begin(path, 1), "not_booked")
    expect is_refused(withdraw(cast.bakery, path, 1), "booking_over")
  })
}
