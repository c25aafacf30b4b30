// What's shown once a switch's deadline has passed, while its rollback can't be saved.
import json
import server/scenarios { becomes_true, kill, move_clock, start, set_disk_fault, wait }
import ./helpers/sample {
  bakery_path, line_a, line_b, line_c, mill_line, mill_path, mobile, moving, other_mobile,
  two_carriers, unwired, west_line,
}
import ./helpers/scene {
  Cast, accept, carrier_of, changing, confirm_switch, on, proposal, set_up, with_server,
}

with scenarios

test "a number is back at the old carrier from the deadline on, though the disk takes no writes" {
  with_server(() => {
    cast = set_up(two_carriers())
    expect cast.bakery.patch(bakery_path, changing([(line_a, :forwards(mobile))])).status() == 204
    path = cast.booked([moving([line_a], [(line_a, :forwards(other_mobile))])])
    expect cast.begin(path, 1).status() == 201

    set_disk_fault(each(:full, :error))
    move_clock(59m)
    expect carrier_of(cast.north, line_a) == "south"
    move_clock(1m)
    for _ in 0..2 {
      expect carrier_of(cast.north, line_a) == "north"
      shown = cast.bakery.get(bakery_path)
      expect shown.text_at("numbers.{line_a}.carrier") == "north"
      expect shown.text_at("numbers.{line_a}.route.forwards") == mobile
      wait(5m)
    }

    expect cast.bakery.get(path).text_at("status") == "switching"
    set_disk_fault(:ok)
    expect becomes_true(2m, () => cast.bakery.get(path).text_at("status") == "approved")
    expect cast.bakery.get(path).text_at("last_rollback.cause") == "timed_out"
  })
}

// All that each party is told of the companies and their numbers, refusals included.
fn Cast.all_shown(self) -> List<Text> {
  numbers = [line_a, line_b, line_c, west_line, mill_line].map(number => "/numbers/{number}")
  paths = numbers + [bakery_path, mill_path].map(path => copy path)
  clients = [@operator, @north, @south, @bakery, @west, @mill]
  clients.flat_map(client => paths.map(path => copy client.get(path).body))
}

// South has no number before the first stage, and north has none after the second.
test "from a switch's deadline on, everyone is shown just what they were before it began" {
  set_time_limit(120s)
  (stage, window, is_half_confirmed) = (each(1, 2), each(30m, 2h), each(false, true))
  with_server(() => {
    cast = set_up(two_carriers(), unwired([mill_line]))
    wiring = changing([(line_b, :rings("desk")), (west_line, :forwards(line_a))], services: [
      ("desk", on(line_b, :phone)),
    ])
    expect cast.bakery.patch(bakery_path, wiring).status() == 204

    path =
      cast.approved([moving([line_a], [(line_a, :forwards(line_b))]), moving([line_b, line_c])])
    if stage == 2 {
      cast.book(path, 1)
      expect cast.switch(path, 1).status() == 200
    }

    opens = scene.now()
    expect cast.south.post("{path}/bookings", proposal(stage, opens, opens + window)).status()
      == 201
    for party in [cast.bakery, cast.north] { expect accept(party, path, stage).status() == 200 }

    before = cast.all_shown()
    deadline = json.decode<Moment>(cast.begin(path, stage).json_at("switch.deadline"))
    if is_half_confirmed {
      expect confirm_switch(cast.south, path, stage).status() == 200
    }

    during = cast.all_shown()
    set_disk_fault(:full)
    move_clock(deadline - scene.now() - 5s)
    expect cast.all_shown() == during and during != before

    move_clock(deadline - scene.now())
    expect cast.all_shown() == before
    wait(5m)
    kill()
    start([])
    expect cast.all_shown() == before
    expect cast.bakery.get(path).text_at("status") == "switching"

    set_disk_fault(:ok)
    expect becomes_true(2m, () => cast.bakery.get(path).text_at("status") == "approved")
    expect cast.all_shown() == before
  })
}
