// Another company changes what an approved stage takes from a service that was acknowledged.
import server/scenarios { kill, start }
import ./sample { moving }
import ./scene { Cast, approve_with, carrier_of, filed_by, is_refused, rerouting, with_server }
import ./tracing { Number }
import ./two_carriers {
  TwoCarriers, mill_path, mill_x, mobile_m, north_a, north_b, on, rewire, set_up_two_carriers,
}

with scenarios

const loses_incoming: Str =
  `{"alarm":{"kind":"alarm","is_disconnected":false,"lost_numbers":["+4680000001"]}}`

const loses_both: Str = `{"alarm":{"kind":"alarm","is_disconnected":false,"lost_numbers":["+4680000001"],"lost_dial":"+4680000008"}}`

fn TwoCarriers.forward_mill(self, target: Number) {
  expect @mill.patch(mill_path, rerouting(mill_x, :forwards(target))).status() == 204
}

// The alarm dials the mill. Returns the path of an approved and booked stage that drops two
// numbers.
fn approved_for_alarm(cast: Cast, shown: Str) -> Text {
  wired = rewire(cast.bakery, services: [("alarm", on(north_a, :alarm, dials: mill_x))], routes: [
    (north_a, :rings("alarm")),
    (north_b, :forwards(mobile_m)),
  ])
  expect wired.status() == 204

  stage = moving([north_a, north_b], [(north_a, :nowhere), (north_b, :nowhere)])
  path = filed_by(cast.south, [stage])
  expect cast.north.post("{path}/confirm", "").status() == 200
  expect cast.bakery.get("{path}/consequences").json_at("stages.0.cut_offs") == shown
  expect approve_with(cast.bakery, path, [(1, "alarm")]).status() == 200
  cast.book(path, 1)
  path
}

test "a switch that would now take the alarm's outgoing call too needs a new approval" {
  with_server(() => {
    parties = set_up_two_carriers()
    cast = parties.cast
    parties.forward_mill(mobile_m)
    path = approved_for_alarm(cast, loses_incoming)
    approval = cast.bakery.get(path).json_at("approval")

    parties.forward_mill(north_b)
    for _ in 0..2 {
      refused = cast.begin(path, 1)
      expect is_refused(refused, "unacknowledged") and refused.json_at("cut_offs") == loses_both
      expect carrier_of(cast.bakery, north_a) == "north"
      kill()
      start([])
    }

    expect cast.bakery.post("{path}/approve", approval).status() == 200
    expect cast.begin(path, 1).status() == 201
  })
}

test "a switch that would now take less from the alarm needs nothing new" {
  with_server(() => {
    parties = set_up_two_carriers()
    parties.forward_mill(north_b)
    path = approved_for_alarm(parties.cast, loses_both)
    parties.forward_mill(mobile_m)
    expect parties.cast.begin(path, 1).status() == 201
  })
}
