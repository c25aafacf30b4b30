// Calls that leave the company and come back through another, as the parties see them.
import server/scenarios
import ./helpers/sample {
  answered, answering_mill, bakery_path, farm_line, farm_org, mill_desk, mill_line, mill_org,
  mill_path, moving, on_call, other_mobile, pbx_line, reception,
}
import ./helpers/scene {
  Cast, approve_with, changing, confirm_ownership, filed_by, is_refused, new_company, register,
  set_up, with_server,
}
import ./stage { Stage }

with scenarios

const lift_and_chain_lost: Str = `{"lift":{"kind":"elevator_phone","is_disconnected":false,"lost_numbers":[],"lost_dial":"+4690000001"},"oncall":{"kind":"forwarding_chain","is_disconnected":false,"lost_numbers":["+4680000016"]}}`

fn drops_reception() -> Stage { moving([reception], [(reception, :nowhere)]) }

test "a stage that drops the number which calls come back to needs their services acknowledged" {
  with_server(() => {
    cast = set_up(answered(), answering_mill())
    path = cast.confirmed([drops_reception()])
    expect cast.bakery.get("{path}/consequences").json_at("stages.0.calls")
      == `{"+4680000015":{"before":{"outside":"+46701740605"},"after":"nowhere"}}`
    expect cast.cut_offs_of(path) == lift_and_chain_lost
    expect is_refused(approve_with(cast.bakery, path), "unacknowledged")
    expect approve_with(cast.bakery, path, [(1, "lift"), (1, "oncall")]).status() == 200
    cast.book(path, 1)
    expect cast.begin(path, 1).status() == 201
  })
}

test "only the customer can drop the number that calls come back to" {
  with_server(() => {
    Cast { north, bakery, .. } = set_up(answered(), answering_mill())
    earlier = bakery.get(bakery_path).body
    refused = north.patch(bakery_path, changing([(reception, :nowhere)]))
    expect is_refused(refused, "unacknowledged")
    expect refused.json_at("cut_offs") == lift_and_chain_lost
    expect bakery.get(bakery_path).body == earlier
    acknowledged = changing([(reception, :nowhere)], acknowledged: ["lift", "oncall"])
    expect bakery.patch(bakery_path, acknowledged).status() == 204
  })
}

test "a switch is refused once another company has changed what it cuts off" {
  with_server(() => {
    cast = set_up(answered(), answering_mill())
    away = changing([(mill_line, :forwards(other_mobile))])
    back = changing([(mill_line, :forwards(reception))])
    expect cast.mill.patch(mill_path, away).status() == 204
    path = cast.confirmed([drops_reception()])
    expect cast.cut_offs_of(path) == `{}`
    revision = approve_with(cast.bakery, path).int_at("approval.revision")

    expect cast.mill.patch(mill_path, back).status() == 204
    expect is_refused(cast.begin(path, 1), "unacknowledged")
    again = approve_with(cast.bakery, path, [(1, "lift"), (1, "oncall")])
    expect again.int_at("approval.revision") == revision

    expect cast.mill.patch(mill_path, away).status() == 204
    expect is_refused(cast.begin(path, 1), "not_cut_off")
    expect cast.mill.patch(mill_path, back).status() == 204
    cast.book(path, 1)
    expect cast.begin(path, 1).status() == 201
  })
}

test "a call is followed as often as it comes back, though `ends` stops at the company's edge" {
  with_server(() => {
    bakery = set_up(answered(), answering_mill()).bakery
    out_again = changing([(reception, :forwards(mill_desk))], acknowledged: ["lift", "oncall"])
    expect bakery.patch(bakery_path, out_again).status() == 204
    expect bakery.get(bakery_path).json_at("numbers.{on_call}.ends") == `{"outside":"+4690000001"}`

    refused = bakery.patch(bakery_path, changing([(pbx_line, :nowhere)]))
    expect is_refused(refused, "unacknowledged")
    expect refused.json_at("cut_offs")
      == `{"lift":{"kind":"elevator_phone","is_disconnected":false,"lost_numbers":[],"lost_dial":"+4690000001"},"oncall":{"kind":"forwarding_chain","is_disconnected":false,"lost_numbers":["+4680000016"]},"pbx":{"kind":"switchboard","is_disconnected":false,"lost_numbers":["+4680000015","+4680000016","+4680000019"]}}`
  })
}

test "a chain that skips the other company is cut off, though its calls end in the same place" {
  with_server(() => {
    north = set_up(answered(), answering_mill()).north
    refused = north.patch(bakery_path, changing([(on_call, :forwards(reception))]))
    expect is_refused(refused, "unacknowledged")
    expect refused.json_at("cut_offs")
      == `{"oncall":{"kind":"forwarding_chain","is_disconnected":false,"lost_numbers":["+4680000016"]}}`
  })
}

test "a call comes back through several companies, and no reply shows the numbers on its way" {
  with_server(() => {
    cast = set_up(answered(), answering_mill())
    farm = new_company(cast.operator, "farm", farm_org)
    expect register(cast.operator, farm_org, "north", [farm_line]).status() == 204
    for (company, path, number, target) in [
      (farm, "/companies/{farm_org}", farm_line, reception),
      (cast.mill, mill_path, mill_desk, farm_line),
      (cast.mill, mill_path, mill_line, mill_desk),
    ] {
      expect company.patch(path, changing([(number, :forwards(target))])).status() == 204
    }

    refused = cast.bakery.patch(bakery_path, changing([(reception, :nowhere)]))
    expect refused.json_at("cut_offs") == lift_and_chain_lost
    shown = cast.bakery.get("{cast.confirmed([drops_reception()])}/consequences")
    expect shown.json_at("stages.0.cut_offs") == lift_and_chain_lost
    for reply in [refused, shown] {
      expect not reply.contains(mill_desk) and not reply.contains(farm_line)
    }
  })
}

test "during another company's switch, its new forwards count and its earlier ones don't" {
  with_server(() => {
    cast = set_up(answered(), answering_mill())
    path = cast.confirmed([drops_reception()])
    stage = moving([mill_line], [(mill_line, :forwards(pbx_line))])
    theirs = filed_by(cast.south, [stage], company: mill_org)
    confirm_ownership(cast.north, theirs)
    expect approve_with(cast.mill, theirs).status() == 200
    scene.book(theirs, 1, cast.south, [cast.mill, cast.north])

    expect cast.begin(theirs, 1).status() == 201
    expect cast.cut_offs_of(path) == `{}`
    refused = cast.north.patch(bakery_path, changing([(pbx_line, :nowhere)]))
    expect refused.text_at("cut_offs.lift.lost_dial") == mill_line

    expect cast.mill.post("{theirs}/switches/1/abort", "").status() == 200
    expect cast.cut_offs_of(path) == lift_and_chain_lost
  })
}

test "a stage's consequences are the same during its switch, which has replaced the way out" {
  with_server(() => {
    cast = set_up(answered(), answering_mill())
    out = changing([(reception, :forwards(mill_desk))], acknowledged: ["lift", "oncall"])
    expect cast.bakery.patch(bakery_path, out).status() == 204
    path = cast.confirmed([drops_reception()])
    shown = cast.cut_offs_of(path)
    expect approve_with(cast.bakery, path, [(1, "lift"), (1, "oncall"), (1, "pbx")]).status() == 200
    cast.book(path, 1)
    expect cast.begin(path, 1).status() == 201
    expect cast.cut_offs_of(path) == shown
  })
}
