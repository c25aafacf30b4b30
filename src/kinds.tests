// Giving a service another kind, as the customer sees it.
import server/scenarios
import ./sample { bakery_path, line_a, line_b, line_c, two_carriers }
import ./scene { changing, is_refused, on, set_up, with_server }

with scenarios

test "making a phone a fax cuts off the lift that dials it and the chain that ends at it" {
  with_server(() => {
    bakery = set_up(two_carriers()).bakery
    wiring = changing([(line_b, :rings("desk")), (line_c, :forwards(line_b))], services: [
      ("lift", on(line_a, :elevator_phone, dials: line_b)),
      ("desk", on(line_b, :phone)),
      ("oncall", on(line_c, :forwarding_chain)),
    ])
    expect bakery.patch(bakery_path, wiring).status() == 204

    fax = on(line_b, :fax)
    for refused in [
      bakery.patch(bakery_path, changing(services: [("desk", fax)])),
      bakery.patch(bakery_path, changing(services: [("desk", fax)], acknowledged: ["desk"])),
    ] {
      expect is_refused(refused, "unacknowledged")
      expect refused.json_at("cut_offs")
        == `{"lift":{"kind":"elevator_phone","is_disconnected":false,"lost_numbers":[],"lost_dial":"+4680000002"},"desk":{"kind":"phone","is_disconnected":true,"lost_numbers":["+4680000002","+4680000003"]},"oncall":{"kind":"forwarding_chain","is_disconnected":false,"lost_numbers":["+4680000003"]}}`
    }

    acknowledged = changing(services: [("desk", fax)], acknowledged: ["desk", "lift", "oncall"])
    expect bakery.patch(bakery_path, acknowledged).status() == 204
  })
}
