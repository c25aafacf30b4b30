// Another company changes what an approved stage takes from a service that was acknowledged.
import json
import server/scenarios { kill, start }
import ./cut_off { CutOffs }
import ./helpers/sample {
  bakery_path, line_a, line_b, line_c, mill_line, mill_path, mobile, moving, two_carriers, unwired,
  west_line, west_spare,
}
import ./helpers/scene {
  Cast, approve_with, carrier_of, changing, is_refused, on, set_up, with_server,
}
import ./rewiring { NewService }
import ./stage { Stage }
import ./tracing { Number, ServiceName }

with scenarios

const loses_incoming: Str =
  `{"alarm":{"kind":"alarm","is_disconnected":false,"lost_numbers":["+4680000001"]}}`

const loses_both: Str = `{"alarm":{"kind":"alarm","is_disconnected":false,"lost_numbers":["+4680000001"],"lost_dial":"+4690000001"}}`

fn Cast.forward_mill(self, target: Number) {
  expect @mill.patch(mill_path, changing([(mill_line, :forwards(target))])).status() == 204
}

// The alarm dials the mill. Returns the path of an approved and booked stage that drops two
// numbers.
fn approved_for_alarm(cast: Cast, shown: Str) -> Text {
  wiring = changing([(line_a, :rings("alarm")), (line_b, :forwards(mobile))], services: [
    ("alarm", on(line_a, :alarm, dials: mill_line)),
  ])
  expect cast.bakery.patch(bakery_path, wiring).status() == 204

  stage = moving([line_a, line_b], [(line_a, :nowhere), (line_b, :nowhere)])
  path = cast.confirmed([stage])
  expect cast.cut_offs_of(path) == shown
  expect approve_with(cast.bakery, path, [(1, "alarm")]).status() == 200
  cast.book(path, 1)
  path
}

test "a switch that would now take the alarm's outgoing call too needs a new approval" {
  with_server(() => {
    cast = set_up(two_carriers(), unwired([mill_line]))
    cast.forward_mill(mobile)
    path = approved_for_alarm(cast, loses_incoming)
    approval = cast.bakery.get(path).json_at("approval")

    cast.forward_mill(line_b)
    for _ in 0..2 {
      refused = cast.begin(path, 1)
      expect is_refused(refused, "unacknowledged") and refused.json_at("cut_offs") == loses_both
      expect carrier_of(cast.bakery, line_a) == "north"
      kill()
      start([])
    }

    expect cast.bakery.post("{path}/approve", approval).status() == 200
    expect cast.begin(path, 1).status() == 201
  })
}

test "a switch that would now take less from the alarm needs nothing new" {
  with_server(() => {
    cast = set_up(two_carriers(), unwired([mill_line]))
    cast.forward_mill(line_b)
    path = approved_for_alarm(cast, loses_both)
    cast.forward_mill(mobile)
    expect cast.begin(path, 1).status() == 201
  })
}

const mill_targets: List<Number> = [mobile, line_a, line_b, line_c, west_line]

// Each service that's cut off, alone and with each thing that it loses.
fn losses_in(cut_offs: Str) -> Set<Text> {
  var losses = Set<Text>()
  for name, lost in json.decode<CutOffs>(cut_offs) {
    losses.add(name)
    for number in lost.lost_numbers { losses.add("{name} loses calls to {number}") }
    if lost.lost_dial is some(number) { losses.add("{name} can't dial {number}") }
  }

  losses
}

// The last stage cuts off the same two services wherever the mill forwards, but they lose a dial, a
// chain's number or a number that rang them, by turns.
test "a switch begins just if it takes nothing that wasn't shown at the latest approval" {
  set_time_limit(120s)
  has_earlier_stage = each(false, true)
  with_server(() => {
    cast = set_up(two_carriers(), unwired([mill_line]))
    chain = NewService { kind: :forwarding_chain, numbers: [west_line, west_spare] }
    wiring = changing(
      [
        (line_a, :rings("alarm")),
        (line_b, :forwards(mobile)),
        (line_c, :forwards(mobile)),
        (west_line, :forwards(line_b)),
        (west_spare, :forwards(mill_line)),
      ],
      services: [("alarm", on(line_a, :alarm, dials: mill_line)), ("oncall", chain)],
    )
    expect cast.bakery.patch(bakery_path, wiring).status() == 204

    last = moving([line_a, line_b], [(line_a, :nowhere), (line_b, :nowhere)])
    stages: List<Stage> = if has_earlier_stage { [moving([line_c]), last] } else { [last] }
    stage = stages.size
    acknowledged: List<(Int, ServiceName)> = [(stage, "alarm"), (stage, "oncall")]
    path = cast.confirmed(stages)
    for each_stage in 1..=stage { cast.book(path, each_stage) }

    for at_approval in mill_targets {
      cast.forward_mill(at_approval)
      approved = losses_in(last_cut_offs(cast, path))
      expect approve_with(cast.bakery, path, acknowledged).status() == 200
      if cast.bakery.get(path).int_at("stages_done") < stage - 1 {
        expect cast.switch(path, 1).status() == 200
      }

      for at_switch in mill_targets {
        cast.forward_mill(at_switch)
        cut_offs = last_cut_offs(cast, path)
        begun = cast.begin(path, stage)
        if approved.has_all(losses_in(cut_offs)) {
          abort = "{path}/switches/{begun.int_at("switch.id")}/abort"
          expect cast.bakery.post(abort, "").status() == 200
        } else {
          expect is_refused(begun, "unacknowledged") and begun.json_at("cut_offs") == cut_offs
        }
      }
    }
  })
}

fn last_cut_offs(cast: Cast, path: Str) -> Text {
  shown = cast.bakery.get("{path}/consequences")
  shown.json_at("stages.{shown.int_at("stages.size") - 1}.cut_offs")
}
