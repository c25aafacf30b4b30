// One of a company's carriers guesses where another forwards its calls.
import server/scenarios
import ./sample {
  bakery_path, line_a, line_b, mobile, other_mobile, two_carriers, west_line, west_spare,
}
import ./scene { changing, is_refused, on, set_up, with_server }

with scenarios

test "a carrier that dials its guesses is refused alike for the right one and the wrong one" {
  secret = each(mobile, other_mobile)
  with_server(() => {
    cast = set_up(two_carriers())
    expect cast.north.patch(bakery_path, changing([(line_a, :forwards(secret))])).status() == 204
    probe = on(west_line, :phone, dials: line_a)
    probes = changing(services: [("m", probe), ("n", probe)])
    expect cast.west.patch(bakery_path, probes).status() == 204

    (m, n) = (on(west_line, :phone, dials: mobile), on(west_line, :phone, dials: other_mobile))
    refused = cast.west.patch(bakery_path, changing(services: [("m", m), ("n", n)]))
    expect is_refused(refused, "unacknowledged")
    expect refused.json_at("cut_offs")
      == `{"m":{"kind":"phone","is_disconnected":false,"lost_numbers":[],"lost_dial":"+4680000001"},"n":{"kind":"phone","is_disconnected":false,"lost_numbers":[],"lost_dial":"+4680000001"}}`

    direct = changing(services: [("m", on(west_line, :phone, dials: secret))])
    expect cast.bakery.patch(bakery_path, direct).status() == 204
  })
}

test "a carrier can't skip another's number on a call's way, but may go round by its own" {
  with_server(() => {
    cast = set_up(two_carriers())
    wiring = changing([(west_line, :forwards(line_a)), (line_a, :forwards(mobile))], services: [
      ("lift", on(line_b, :elevator_phone, dials: west_line)),
    ])
    expect cast.bakery.patch(bakery_path, wiring).status() == 204

    right = cast.west.patch(bakery_path, changing([(west_line, :forwards(mobile))]))
    expect is_refused(right, "unacknowledged") and right.json_at("cut_offs") == `{}`
    wrong = cast.west.patch(bakery_path, changing([(west_line, :forwards(other_mobile))]))
    expect wrong.status() == right.status() and wrong.body == right.body

    around = changing([(west_line, :forwards(west_spare)), (west_spare, :forwards(line_a))])
    expect cast.west.patch(bakery_path, around).status() == 204
  })
}
