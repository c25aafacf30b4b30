// Bookings, as the carriers and the customer see them.
import json
import tasks
import server/scenarios { becomes_true, kill, start }
import ./booked { Case, is_invalid, set_up_case }
import ./sample { bakery_org, bakery_path, line_a, line_c, mill_line, mill_org, moving }
import ./scene { Cast, booking_ids, carrier_of, filed_by, is_refused, with_server }

with scenarios

test "a proposal is shown in stage order, accepted by its proposer alone, and outlasts a kill" {
  with_server(() => {
    case = set_up_case()
    Cast { south, bakery, .. } = case.cast
    approval = bakery.get(case.path).json_at("approval")
    expect bakery.get(case.path).json_at("bookings") == "[]"
    expect case.propose(bakery, 2, 2h, 4h).status() == 201

    proposed = case.propose(south, 1, 1h, 3h)
    expect proposed.status() == 201 and booking_ids(proposed) == [2, 1]
    expect proposed.json_at("bookings.0.accepted_by") == `["new_carrier"]`
    expect proposed.json_at("bookings.1.accepted_by") == `["customer"]`
    expect proposed.text_at("bookings.0.opens") == "{case.start + 1h}"
    expect proposed.text_at("status") == "approved" and proposed.json_at("approval") == approval

    kill()
    start([])
    expect bakery.get(case.path).body == proposed.body
  })
}

test "only the customer and the new carrier propose, from the confirmation until the end" {
  with_server(() => {
    case = set_up_case()
    Cast { operator, north, south, bakery, .. } = case.cast
    for party in [operator, north] { expect case.propose(party, 1, 1h, 3h).status() == 403 }
    for stranger in [case.west, case.cast.mill] {
      expect case.propose(stranger, 1, 1h, 3h).status() == 404
    }

    // A wrong status comes before a wrong stage, and that before a wrong window.
    other = Case { ..case, path: filed_by(south, [moving([line_c])]) }
    expect is_refused(other.propose(south, 2, 3h, 1h), "wrong_status")
    expect north.post("{other.path}/confirm", "").status() == 200
    for stage in [-1, 0, 2] {
      expect is_invalid(other.propose(south, stage, 3h, 1h), "unknown_stage")
    }

    expect other.propose(south, 1, 1h, 3h).text_at("status") == "confirmed"
    expect booking_ids(bakery.post("{other.path}/cancel", "")) == [1]
    expect is_refused(other.propose(south, 1, 1h, 3h), "wrong_status")
  })
}

test "a stage that's switching or done can't be booked, though the next one can" {
  with_server(() => {
    case = set_up_case()
    Cast { north, south, .. } = case.cast
    case.agree(1, 0h, 4h)
    expect case.cast.begin(case.path, 1).status() == 201
    expect is_refused(case.propose(south, 1, 3h, 1h), "switch_under_way")
    expect case.propose(south, 2, 1h, 3h).text_at("status") == "switching"

    for carrier in [north, south] {
      expect carrier.post("{case.path}/switches/1/confirm", "").status() == 200
    }

    expect is_invalid(case.propose(south, 1, 1h, 3h), "unknown_stage")
  })
}

test "a window has to be short, not over, and in order with the other stages' live ones" {
  with_server(() => {
    case = set_up_case()
    south = case.cast.south
    case.agree(1, 10h, 12h)
    expect is_refused(case.propose(south, 2, 8h, 10h), "out_of_order")
    expect case.propose(south, 2, 9h, 11h).status() == 201
    expect is_refused(case.propose(south, 1, 11h, 13h), "out_of_order")
    for (opens, closes) in [(5h, 5h), (5h, 17h + 1s), (-1h, 0h), (13h, 12h)] {
      expect is_invalid(case.propose(south, 1, opens, closes), "bad_window")
    }

    expect is_invalid(case.propose(south, 3, 5h, 7h), "unknown_stage")
    expect south.get(case.path).json_at("bookings.0.is_agreed") == "true"

    replaced = case.propose(south, 1, 5h, 17h)
    expect replaced.status() == 201 and booking_ids(replaced) == [3, 2]
    expect replaced.json_at("bookings.0.accepted_by") == `["new_carrier"]`
    expect is_refused(case.accept(case.cast.bakery, 1), "booking_over")

    // Stage 2's window has closed, so it's still shown, but it's no longer in the way.
    case.move_to(11h)
    expect booking_ids(case.propose(south, 1, 11h, 13h)) == [4, 2]
  })
}

test "a window's times may be far off or in another zone, but have to be times" {
  with_server(() => {
    case = set_up_case()
    for (opens, closes, status) in [
      ("9999-12-31T23:00:00Z", "9999-12-31T23:59:59.999999Z", 201),
      ("0000-01-01T00:00:00Z", "9999-12-31T23:59:59Z", 422),
      ("9999-12-31T22:00:00-12:00", "9999-12-31T23:00:00-12:00", 201),
      ("2028-01-01", "tonight", 400),
      ("2028-01-01T00:30:00+01:00", "2028-01-01T00:00:00Z", 201),
    ] {
      body = json.object().put("stage", 1).put("opens", opens).put("closes", closes).finish()
      expect case.cast.south.post("{case.path}/bookings", body).status() == status
    }

    expect case.cast.north.get(case.path).text_at("bookings.0.opens") == "2027-12-31T23:30:00.000Z"
  })
}

test "a booking is agreed once all three have accepted it, and nobody else can" {
  with_server(() => {
    case = set_up_case()
    Cast { operator, north, south, bakery, .. } = case.cast
    expect case.propose(south, 1, 1h, 3h).status() == 201
    expect case.accept(operator, 1).status() == 403 and case.accept(case.west, 1).status() == 404

    first = case.accept(north, 1)
    expect first.status() == 200 and first.json_at("bookings.0.is_agreed") == "false"
    for party in [north, south] { expect case.accept(party, 1).body == first.body }

    agreed = case.accept(bakery, 1)
    expect agreed.json_at("bookings.0.is_agreed") == "true"
    expect agreed.json_at("bookings.0.accepted_by") == `["customer","new_carrier","old_carrier"]`
  })
}

test "only a live booking can be accepted" {
  with_server(() => {
    case = set_up_case()
    Cast { north, south, bakery, .. } = case.cast
    expect case.propose(south, 1, 0h, 1h).status() == 201
    expect case.propose(south, 2, 0h, 2h).status() == 201
    for id in [0, 3] { expect is_refused(case.accept(north, id), "booking_over") }

    case.move_to(1h)
    for party in [north, south] { expect is_refused(case.accept(party, 1), "booking_over") }
    expect case.accept(north, 2).status() == 200
    expect bakery.post("{case.path}/cancel", "").status() == 200
    expect is_refused(case.accept(bakery, 2), "booking_over")
  })
}

test "the old carrier isn't needed if the other two first accepted 48 hours ahead" {
  with_server(() => {
    // Each call takes a moment, so the case starts once the first three have been made.
    case = Case { ..set_up_case(), start: scene.now() + 500ms }
    Cast { south, bakery, .. } = case.cast
    for stage in [1, 2] { expect case.propose(bakery, stage, 48h, 50h).status() == 201 }
    expect case.accept(south, 1).json_at("bookings.0.is_agreed") == "true"

    case.move_to(1s)
    expect case.accept(south, 1).json_at("bookings.0.is_agreed") == "true"
    expect case.accept(south, 2).json_at("bookings.1.is_agreed") == "false"

    case.move_to(48h - 1s)
    expect is_refused(case.cast.begin(case.path, 1), "not_booked")
    case.move_to(48h)
    expect case.cast.begin(case.path, 1).status() == 201
  })
}

test "the customer can't accept overlapping windows in two transfers, but a carrier can" {
  with_server(() => {
    case = set_up_case()
    Case { cast, west, .. } = case
    expect case.propose(cast.bakery, 1, 1h, 3h).status() == 201
    other = case.filed_by_west()
    expect is_refused(other.propose(west, 1, 2h, 4h), "wrong_status")
    expect cast.north.post("{other.path}/confirm", "").status() == 200
    expect other.propose(west, 1, 2h, 4h).status() == 201
    expect is_refused(other.accept(cast.bakery, 1), "window_taken")
    expect other.accept(cast.north, 1).status() == 200

    expect other.propose(west, 1, 3h, 4h).status() == 201
    expect other.accept(cast.bakery, 2).status() == 200
    expect case.accept(west, 1).status() == 404
    expect is_refused(other.propose(cast.bakery, 1, 2h, 4h), "window_taken")
    expect cast.bakery.post("{case.path}/cancel", "").status() == 200
    expect other.propose(cast.bakery, 1, 2h, 4h).status() == 201
  })
}

test "a window isn't taken by one that has closed, or by another company's" {
  with_server(() => {
    case = set_up_case()
    Cast { operator, north, south, bakery, .. } = case.cast
    other = case.filed_by_west()
    expect north.post("{other.path}/confirm", "").status() == 200
    expect other.propose(bakery, 1, 0h, 2h).status() == 201

    // A window that's out of order is refused for that first.
    expect case.propose(bakery, 1, 2h, 3h).status() == 201
    expect is_refused(case.propose(bakery, 2, 1h, 2h), "out_of_order")
    expect is_refused(case.propose(bakery, 2, 1h, 3h), "window_taken")

    expect scene.register(operator, mill_org, "north", [mill_line]).status() == 204
    body = scene.filing([moving([mill_line])]).replace(bakery_org, mill_org)
    mills = Case { ..case, path: "/transfers/{south.post("/transfers", body).text_at("id")}" }
    expect north.post("{mills.path}/confirm", "").status() == 200
    expect mills.propose(case.cast.mill, 1, 1h, 3h).status() == 201

    case.move_to(2h)
    expect case.propose(bakery, 2, 1h, 3h).status() == 201
  })
}

test "when the customer accepts two overlapping windows at once, just one is taken" {
  with_server(() => {
    case = set_up_case()
    other = case.filed_by_west()
    expect case.cast.north.post("{other.path}/confirm", "").status() == 200
    expect case.propose(case.cast.south, 1, 1h, 3h).status() == 201
    expect other.propose(case.west, 1, 2h, 4h).status() == 201
    statuses = simulate(only: [], () => tasks.map_index(2, at => {
      [case, other][at].accept(case.cast.bakery, 1).status()
    }))

    expect statuses.sorted() == [200, 409]
  })
}

test "withdrawing a stage's booking rolls its switch back, and the id isn't used again" {
  with_server(() => {
    case = set_up_case()
    Case { cast, path, .. } = case
    case.agree(1, 0h, 4h)
    expect cast.begin(path, 1).status() == 201
    expect cast.north.post("{path}/switches/1/abort", "").status() == 200
    expect cast.begin(path, 1).status() == 201
    expect is_refused(case.propose(cast.south, 1, 0h, 4h), "switch_under_way")
    expect case.propose(cast.south, 2, 0h, 4h).status() == 201
    for party in [cast.north, cast.operator] { expect case.withdraw(party, 1).status() == 403 }
    expect case.withdraw(case.west, 1).status() == 404

    withdrawn = case.withdraw(cast.bakery, 1)
    expect withdrawn.status() == 200 and withdrawn.text_at("status") == "approved"
    expect withdrawn.text_at("last_rollback.cause") == "aborted" and booking_ids(withdrawn) == [2]
    expect carrier_of(cast.bakery, line_a) == "north"
    expect is_refused(cast.begin(path, 1), "not_booked")
    expect is_refused(case.withdraw(cast.bakery, 1), "booking_over")
    expect booking_ids(case.propose(cast.south, 1, 0h, 4h)) == [3, 2]
  })
}

test "withdrawing another stage's booking leaves a switch alone" {
  with_server(() => {
    case = set_up_case()
    for stage in [1, 2] { case.agree(stage, 0h, 4h) }
    expect case.cast.begin(case.path, 1).status() == 201
    withdrawn = case.withdraw(case.cast.south, 2)
    expect withdrawn.text_at("status") == "switching" and booking_ids(withdrawn) == [1]
  })
}

test "when a withdrawal races the last confirmation, the number goes the way of the winner" {
  with_server(() => {
    case = set_up_case()
    Case { cast, path, .. } = case
    case.agree(1, 0h, 4h)
    expect cast.begin(path, 1).status() == 201
    expect cast.south.post("{path}/switches/1/confirm", "").status() == 200
    statuses = simulate(only: [], () => tasks.map_index(2, racer => match racer {
      0 => cast.north.post("{path}/switches/1/confirm", "").status()
      else => case.withdraw(cast.bakery, 1).status()
    }))

    expect statuses.sorted() == [200, 409]
    is_done = statuses[0] == 200
    expect carrier_of(cast.bakery, line_a) == if is_done { "south" } else { "north" }
    expect booking_ids(cast.bakery.get(path)).has(1) == is_done
  })
}

// Whether the switch has an hour from then. Each call takes a moment, so it's not exact.
fn has_hour_from(begun: scenarios.Reply, time: Moment) -> Bool {
  0s <= json.decode<Moment>(begun.json_at("switch.deadline")) - (time + 1h) < 1s
}

test "a stage is switched only in its own window, once that's agreed" {
  with_server(() => {
    case = set_up_case()
    Case { cast, path, start: zero, .. } = case
    expect is_refused(cast.begin(path, 1), "not_booked")
    proposed = case.propose(cast.south, 1, 1h, 3h)
    times = "\"opens\":\"{zero + 1h}\",\"closes\":\"{zero + 3h}\""
    expect proposed.status() == 201
      and proposed.json_at("bookings")
        == `[{"id":1,"stage":1,TIMES,"accepted_by":["new_carrier"],"is_agreed":false}]`.replace(
          "TIMES",
          times,
        )
    expect case.accept(cast.bakery, 1).json_at("bookings.0.is_agreed") == "false"

    case.move_to(1h)
    expect is_refused(cast.begin(path, 1), "not_booked")
    agreed = case.accept(cast.north, 1)
    expect agreed.json_at("bookings.0.is_agreed") == "true"
    expect agreed.json_at("bookings.0.accepted_by") == `["customer","new_carrier","old_carrier"]`
    expect has_hour_from(cast.begin(path, 1), zero + 1h)
    for carrier in [cast.north, cast.south] {
      expect carrier.post("{path}/switches/1/confirm", "").status() == 200
    }

    expect booking_ids(cast.bakery.get(path)) == [1]
    expect booking_ids(cast.bakery.get("/bookings")).is_empty()
    expect is_refused(case.withdraw(cast.bakery, 1), "booking_over")
    expect is_refused(cast.begin(path, 2), "not_booked")
  })
}

test "a switch is rolled back when its window closes, even within its hour" {
  with_server(() => {
    case = set_up_case()
    Case { cast, path, .. } = case

    // A window's times may be finer than the store's clock.
    closes = 2h + each(0s, 500us)
    case.agree(1, 0h, closes)
    case.move_to(1h + 40m)
    expect cast.begin(path, 1).text_at("switch.deadline") == "{case.start + closes}"
    expect cast.south.post("{path}/switches/1/confirm", "").status() == 200

    since = scenarios.checkpoint()
    case.move_to(2h - 5s)
    expect becomes_true(6s, () => cast.bakery.get(path).text_at("status") == "approved")
    expect cast.bakery.get(path).text_at("last_rollback.cause") == "timed_out"
    expect not since.was_logged("due yet")
    expect carrier_of(cast.bakery, line_a) == "north"
    expect cast.bakery.get(bakery_path).text_at("numbers.{line_a}.route.rings") == "pbx"
    expect is_refused(cast.north.post("{path}/switches/1/confirm", ""), "switch_over")
    expect is_refused(cast.begin(path, 1), "not_booked")
    expect is_refused(case.withdraw(cast.bakery, 1), "booking_over")
  })
}
