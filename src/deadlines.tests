// What's shown once a switch's deadline has passed, while its rollback can't be saved.
import json
import server/scenarios { becomes_true, kill, move_clock, start, set_disk_fault, wait }
import ./sample { moving }
import ./scene { bakery_path, carrier_of, proposal, with_server }
import ./two_carriers {
  TwoCarriers, mill_path, mill_x, mobile_m, mobile_n, north_a, north_b, north_c, on, rewire,
  set_up_two_carriers, west_w,
}

with scenarios

test "a number is back at the old carrier from the deadline on, though the disk takes no writes" {
  with_server(() => {
    cast = set_up_two_carriers().cast
    expect rewire(cast.bakery, routes: [(north_a, :forwards(mobile_m))]).status() == 204
    path = cast.booked([moving([north_a], [(north_a, :forwards(mobile_n))])])
    expect cast.begin(path, 1).status() == 201

    set_disk_fault(each(:full, :error))
    move_clock(59m)
    expect carrier_of(cast.north, north_a) == "south"
    move_clock(1m)
    for _ in 0..2 {
      expect carrier_of(cast.north, north_a) == "north"
      shown = cast.bakery.get(bakery_path)
      expect shown.text_at("numbers.{north_a}.carrier") == "north"
      expect shown.text_at("numbers.{north_a}.route.forwards") == mobile_m
      wait(5m)
    }

    expect cast.bakery.get(path).text_at("status") == "switching"
    set_disk_fault(:ok)
    expect becomes_true(2m, () => cast.bakery.get(path).text_at("status") == "approved")
    expect cast.bakery.get(path).text_at("last_rollback.cause") == "timed_out"
  })
}

// All that each party is told of the companies and their numbers, refusals included.
fn TwoCarriers.all_shown(self) -> List<Text> {
  numbers = [north_a, north_b, north_c, west_w, mill_x].map(number => "/numbers/{number}")
  paths = numbers + [bakery_path, mill_path].map(path => copy path)
  clients = [@cast.operator, @cast.north, @cast.south, @cast.bakery, @west, @mill]
  clients.flat_map(client => paths.map(path => copy client.get(path).body))
}

// South has no number before the first stage, and north has none after the second.
test "from a switch's deadline on, everyone is shown just what they were before it began" {
  set_time_limit(120s)
  (stage, window, is_half_confirmed) = (each(1, 2), each(30m, 2h), each(false, true))
  with_server(() => {
    parties = set_up_two_carriers()
    cast = parties.cast
    wired = rewire(cast.bakery, services: [("desk", on(north_b, :phone))], routes: [
      (north_b, :rings("desk")),
      (west_w, :forwards(north_a)),
    ])
    expect wired.status() == 204

    path = cast.approved([
      moving([north_a], [(north_a, :forwards(north_b))]),
      moving([north_b, north_c]),
    ])
    if stage == 2 {
      cast.book(path, 1)
      expect cast.switch(path, 1).status() == 200
    }

    opens = scene.now()
    expect cast.south.post("{path}/bookings", proposal(stage, opens, opens + window)).status()
      == 201
    for party in [cast.bakery, cast.north] {
      expect party.post("{path}/bookings/{stage}/accept", "").status() == 200
    }

    before = parties.all_shown()
    deadline = json.decode<Moment>(cast.begin(path, stage).json_at("switch.deadline"))
    if is_half_confirmed {
      expect cast.south.post("{path}/switches/{stage}/confirm", "").status() == 200
    }

    during = parties.all_shown()
    set_disk_fault(:full)
    move_clock(deadline - scene.now() - 5s)
    expect parties.all_shown() == during and during != before

    move_clock(deadline - scene.now())
    expect parties.all_shown() == before
    wait(5m)
    kill()
    start([])
    expect parties.all_shown() == before
    expect cast.bakery.get(path).text_at("status") == "switching"

    set_disk_fault(:ok)
    expect becomes_true(2m, () => cast.bakery.get(path).text_at("status") == "approved")
    expect parties.all_shown() == before
  })
}
