// Calls that leave the company and come back through another, as the parties see them.
import server/scenarios
import ./answering {
  Answered, answering_org, answering_path, day_desk, night_desk, on_call, pbx_line, reception,
  set_up_answered,
}
import ./sample { moving }
import ./scene {
  Cast, approve_with, bakery_org, bakery_path, filed_by, filing, is_refused, new_company, register,
  rerouting, with_server,
}
import ./stage { Stage }
import ./tracing { Number }

with scenarios

const other_mobile: Number = "+46701740606"

const lift_and_chain_lost: Str = `{"lift":{"kind":"elevator_phone","is_disconnected":false,"lost_numbers":[],"lost_dial":"+4690000001"},"oncall":{"kind":"forwarding_chain","is_disconnected":false,"lost_numbers":["+4680000003"]}}`

fn drops_reception() -> Stage { moving([reception], [(reception, :nowhere)]) }

fn confirmed(cast: Cast, stage: Stage) -> Text {
  path = filed_by(cast.south, [stage])
  expect cast.north.post("{path}/confirm", "").status() == 200
  path
}

fn cut_offs_of(cast: Cast, path: Str) -> Text {
  cast.bakery.get("{path}/consequences").json_at("stages.0.cut_offs")
}

test "a stage that drops the number which calls come back to needs their services acknowledged" {
  with_server(() => {
    cast = set_up_answered().cast
    path = confirmed(cast, drops_reception())
    expect cast.bakery.get("{path}/consequences").json_at("stages.0.calls")
      == `{"+4680000002":{"before":{"outside":"+46701740605"},"after":"nowhere"}}`
    expect cut_offs_of(cast, path) == lift_and_chain_lost
    expect is_refused(approve_with(cast.bakery, path), "unacknowledged")
    expect approve_with(cast.bakery, path, [(1, "lift"), (1, "oncall")]).status() == 200
    cast.book(path, 1)
    expect cast.begin(path, 1).status() == 201
  })
}

test "only the customer can drop the number that calls come back to" {
  with_server(() => {
    Cast { north, bakery, .. } = set_up_answered().cast
    earlier = bakery.get(bakery_path).body
    refused = north.patch(bakery_path, rerouting(reception, :nowhere))
    expect is_refused(refused, "unacknowledged")
    expect refused.json_at("cut_offs") == lift_and_chain_lost
    expect bakery.get(bakery_path).body == earlier
    expect bakery.patch(bakery_path, rerouting(reception, :nowhere, ["lift", "oncall"])).status()
      == 204
  })
}

test "a switch is refused once another company has changed what it cuts off" {
  with_server(() => {
    Answered { cast, answerer, .. } = set_up_answered()
    away = rerouting(night_desk, :forwards(other_mobile))
    back = rerouting(night_desk, :forwards(reception))
    expect answerer.patch(answering_path, away).status() == 204
    path = confirmed(cast, drops_reception())
    expect cut_offs_of(cast, path) == `{}`
    revision = approve_with(cast.bakery, path).int_at("approval.revision")

    expect answerer.patch(answering_path, back).status() == 204
    expect is_refused(cast.begin(path, 1), "unacknowledged")
    again = approve_with(cast.bakery, path, [(1, "lift"), (1, "oncall")])
    expect again.int_at("approval.revision") == revision

    expect answerer.patch(answering_path, away).status() == 204
    expect is_refused(cast.begin(path, 1), "not_cut_off")
    expect answerer.patch(answering_path, back).status() == 204
    cast.book(path, 1)
    expect cast.begin(path, 1).status() == 201
  })
}

test "a call is followed as often as it comes back, though `ends` stops at the company's edge" {
  with_server(() => {
    bakery = set_up_answered().cast.bakery
    out_again = rerouting(reception, :forwards(day_desk), ["lift", "oncall"])
    expect bakery.patch(bakery_path, out_again).status() == 204
    expect bakery.get(bakery_path).json_at("numbers.{on_call}.ends") == `{"outside":"+4690000001"}`

    refused = bakery.patch(bakery_path, rerouting(pbx_line, :nowhere))
    expect is_refused(refused, "unacknowledged")
    expect refused.json_at("cut_offs")
      == `{"lift":{"kind":"elevator_phone","is_disconnected":false,"lost_numbers":[],"lost_dial":"+4690000001"},"oncall":{"kind":"forwarding_chain","is_disconnected":false,"lost_numbers":["+4680000003"]},"pbx":{"kind":"switchboard","is_disconnected":false,"lost_numbers":["+4680000002","+4680000003","+4680000004"]}}`
  })
}

test "a chain that skips the other company is cut off, though its calls end in the same place" {
  with_server(() => {
    north = set_up_answered().cast.north
    refused = north.patch(bakery_path, rerouting(on_call, :forwards(reception)))
    expect is_refused(refused, "unacknowledged")
    expect refused.json_at("cut_offs")
      == `{"oncall":{"kind":"forwarding_chain","is_disconnected":false,"lost_numbers":["+4680000003"]}}`
  })
}

test "a call comes back through several companies, and no reply shows the numbers on its way" {
  with_server(() => {
    Answered { cast, answerer, .. } = set_up_answered()
    mill_line: Number = "+4691000001"
    mill = new_company(cast.operator, "mill", "556016-0680")
    expect register(cast.operator, "556016-0680", "north", [mill_line]).status() == 204
    for (company, path, number, target) in [
      (mill, "/companies/556016-0680", mill_line, reception),
      (answerer, answering_path, day_desk, mill_line),
      (answerer, answering_path, night_desk, day_desk),
    ] {
      expect company.patch(path, rerouting(number, :forwards(target))).status() == 204
    }

    refused = cast.bakery.patch(bakery_path, rerouting(reception, :nowhere))
    expect refused.json_at("cut_offs") == lift_and_chain_lost
    shown = cast.bakery.get("{confirmed(cast, drops_reception())}/consequences")
    expect shown.json_at("stages.0.cut_offs") == lift_and_chain_lost
    for reply in [refused, shown] {
      expect not reply.contains(day_desk) and not reply.contains(mill_line)
    }
  })
}

test "during another company's switch, its new forwards count and its earlier ones don't" {
  with_server(() => {
    Answered { cast, answerer, .. } = set_up_answered()
    path = confirmed(cast, drops_reception())
    stage = moving([night_desk], [(night_desk, :forwards(pbx_line))])
    filed = cast.south.post("/transfers", filing([stage]).replace(bakery_org, answering_org))
    theirs = "/transfers/{filed.text_at("id")}"
    expect cast.north.post("{theirs}/confirm", "").status() == 200
    expect approve_with(answerer, theirs).status() == 200
    scene.book(theirs, 1, cast.south, [answerer, cast.north])

    expect cast.begin(theirs, 1).status() == 201
    expect cut_offs_of(cast, path) == `{}`
    refused = cast.north.patch(bakery_path, rerouting(pbx_line, :nowhere))
    expect refused.text_at("cut_offs.lift.lost_dial") == night_desk

    expect answerer.post("{theirs}/switches/1/abort", "").status() == 200
    expect cut_offs_of(cast, path) == lift_and_chain_lost
  })
}

test "a stage's consequences are the same during its switch, which has replaced the way out" {
  with_server(() => {
    cast = set_up_answered().cast
    out = rerouting(reception, :forwards(day_desk), ["lift", "oncall"])
    expect cast.bakery.patch(bakery_path, out).status() == 204
    path = confirmed(cast, drops_reception())
    shown = cut_offs_of(cast, path)
    expect approve_with(cast.bakery, path, [(1, "lift"), (1, "oncall"), (1, "pbx")]).status() == 200
    cast.book(path, 1)
    expect cast.begin(path, 1).status() == 201
    expect cut_offs_of(cast, path) == shown
  })
}
