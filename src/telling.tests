// What a refused everyday change tells one of the company's carriers.
import server/scenarios
import ./answering { Answered, answering_path, day_desk, pbx_line, set_up_answered, west_line }
import ./sample { moving }
import ./scene { approve_with, filed_by, bakery_path, is_refused, rerouting, with_server }

with scenarios

test "a carrier's refusal has only the services and the lost numbers that it serves" {
  with_server(() => {
    Answered { cast, west, .. } = set_up_answered()
    expect west.patch(bakery_path, rerouting(west_line, :forwards(pbx_line))).status() == 204
    undone = west.patch(bakery_path, rerouting(west_line, :nowhere))
    expect is_refused(undone, "unacknowledged") and undone.json_at("cut_offs") == `{}`

    for (party, cut_offs) in [
      (
        cast.north,
        `{"pbx":{"kind":"switchboard","is_disconnected":false,"lost_numbers":["+4680000004"]}}`,
      ),
      (
        cast.bakery,
        `{"pbx":{"kind":"switchboard","is_disconnected":false,"lost_numbers":["+4680000004","+4680000005"]}}`,
      ),
    ] {
      refused = party.patch(bakery_path, rerouting(pbx_line, :nowhere))
      expect is_refused(refused, "unacknowledged") and refused.json_at("cut_offs") == cut_offs
    }
  })
}

test "a transfer's consequences and refusals still show both carriers what's at a third" {
  with_server(() => {
    Answered { cast, west, answerer } = set_up_answered()
    expect west.patch(bakery_path, rerouting(west_line, :forwards(day_desk))).status() == 204
    away = rerouting(day_desk, :nowhere)
    expect answerer.patch(answering_path, away).status() == 204
    path = filed_by(cast.south, [moving([west_line], [(west_line, :nowhere)])])
    expect west.post("{path}/confirm", "").status() == 200
    expect approve_with(cast.bakery, path).status() == 200

    back = rerouting(day_desk, :forwards(pbx_line))
    expect answerer.patch(answering_path, back).status() == 204
    pbx_lost =
      `{"pbx":{"kind":"switchboard","is_disconnected":false,"lost_numbers":["+4680000005"]}}`
    expect cast.begin(path, 1).json_at("cut_offs") == pbx_lost
    for carrier in [west, cast.south] {
      expect carrier.get("{path}/consequences").json_at("stages.0.cut_offs") == pbx_lost
    }
  })
}
