// One of a company's carriers guesses where another forwards its calls.
import server/scenarios
import ./scene { is_refused, with_server }
import ./two_carriers {
  TwoCarriers, mobile_m, mobile_n, north_a, north_b, on, rewire, set_up_two_carriers, west_v,
  west_w,
}

with scenarios

test "a carrier that dials its guesses is refused alike for the right one and the wrong one" {
  secret = each(mobile_m, mobile_n)
  with_server(() => {
    TwoCarriers { cast, west, .. } = set_up_two_carriers()
    expect rewire(cast.north, routes: [(north_a, :forwards(secret))]).status() == 204
    probe = on(west_w, :phone, dials: north_a)
    expect rewire(west, [("m", probe), ("n", probe)]).status() == 204

    (m, n) = (on(west_w, :phone, dials: mobile_m), on(west_w, :phone, dials: mobile_n))
    refused = rewire(west, [("m", m), ("n", n)])
    expect is_refused(refused, "unacknowledged")
    expect refused.json_at("cut_offs")
      == `{"m":{"kind":"phone","is_disconnected":false,"lost_numbers":[],"lost_dial":"+4680000001"},"n":{"kind":"phone","is_disconnected":false,"lost_numbers":[],"lost_dial":"+4680000001"}}`
    expect rewire(cast.bakery, [("m", on(west_w, :phone, dials: secret))]).status() == 204
  })
}

test "a carrier can't skip another's number on a call's way, but may go round by its own" {
  with_server(() => {
    TwoCarriers { cast, west, .. } = set_up_two_carriers()
    wired = rewire(
      cast.bakery,
      services: [("lift", on(north_b, :elevator_phone, dials: west_w))],
      routes: [(west_w, :forwards(north_a)), (north_a, :forwards(mobile_m))],
    )
    expect wired.status() == 204

    right = rewire(west, routes: [(west_w, :forwards(mobile_m))])
    expect is_refused(right, "unacknowledged") and right.json_at("cut_offs") == `{}`
    wrong = rewire(west, routes: [(west_w, :forwards(mobile_n))])
    expect wrong.status() == right.status() and wrong.body == right.body

    around = rewire(west, routes: [(west_w, :forwards(west_v)), (west_v, :forwards(north_a))])
    expect around.status() == 204
  })
}
