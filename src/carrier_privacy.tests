// What its everyday changes tell one of a company's carriers about the part that others serve.
import json
import server/scenarios { Reply }
import ./cut_off { CutOffs }
import ./helpers/sample {
  answered, answering_mill, bakery_path, lift_line, line_a, line_b, mill_desk, mill_line, mill_path,
  mobile, moving, on_call, other_mobile, pbx_line, reception, two_carriers, west_line, west_spare,
}
import ./helpers/scene {
  approve_with, changing, confirm_ownership, filed_by, is_refused, on, set_up, with_server,
}
import ./rewiring { Rewiring }
import ./tracing { Number, ServiceName }

with scenarios

test "a carrier's refusal has only the services and the lost numbers that it serves" {
  with_server(() => {
    cast = set_up(answered(), answering_mill())
    expect cast.west.patch(bakery_path, changing([(west_line, :forwards(pbx_line))])).status()
      == 204
    undone = cast.west.patch(bakery_path, changing([(west_line, :nowhere)]))
    expect is_refused(undone, "unacknowledged") and undone.json_at("cut_offs") == `{}`

    for (party, cut_offs) in [
      (
        cast.north,
        `{"pbx":{"kind":"switchboard","is_disconnected":false,"lost_numbers":["+4680000019"]}}`,
      ),
      (
        cast.bakery,
        `{"pbx":{"kind":"switchboard","is_disconnected":false,"lost_numbers":["+4680000019","+4680000005"]}}`,
      ),
    ] {
      refused = party.patch(bakery_path, changing([(pbx_line, :nowhere)]))
      expect is_refused(refused, "unacknowledged") and refused.json_at("cut_offs") == cut_offs
    }
  })
}

test "a refused loop names its number to the customer, and to a carrier only if it serves it" {
  with_server(() => {
    cast = set_up(answered(), answering_mill())
    out = changing([(reception, :forwards(west_line))], acknowledged: ["lift", "oncall"])
    expect cast.bakery.patch(bakery_path, out).status() == 204

    back = changing([(west_line, :forwards(reception))])
    refused = cast.west.patch(bakery_path, back)
    expect is_refused(refused, "forwarding_loop") and not refused.body.contains(`"number":`)
    expect cast.bakery.patch(bakery_path, back).text_at("number") == reception

    // This loop passes through the answering service.
    around = changing([(west_line, :forwards(mill_line))])
    refused_again = cast.west.patch(bakery_path, around)
    expect is_refused(refused_again, "forwarding_loop") and not refused_again.contains(reception)
    expect cast.bakery.patch(bakery_path, around).text_at("number") == reception

    own = changing([(pbx_line, :forwards(pbx_line))])
    expect cast.north.patch(bakery_path, own).text_at("number") == pbx_line
  })
}

test "a transfer's consequences and refusals still show both carriers what's at a third" {
  with_server(() => {
    cast = set_up(answered(), answering_mill())
    expect cast.west.patch(bakery_path, changing([(west_line, :forwards(mill_desk))])).status()
      == 204
    away = changing([(mill_desk, :nowhere)])
    expect cast.mill.patch(mill_path, away).status() == 204
    path = filed_by(cast.south, [moving([west_line], [(west_line, :nowhere)])])
    confirm_ownership(cast.west, path)
    expect approve_with(cast.bakery, path).status() == 200

    back = changing([(mill_desk, :forwards(pbx_line))])
    expect cast.mill.patch(mill_path, back).status() == 204
    pbx_lost =
      `{"pbx":{"kind":"switchboard","is_disconnected":false,"lost_numbers":["+4680000005"]}}`
    expect cast.begin(path, 1).json_at("cut_offs") == pbx_lost
    for carrier in [cast.west, cast.south] {
      expect carrier.get("{path}/consequences").json_at("stages.0.cut_offs") == pbx_lost
    }
  })
}

test "a carrier that dials its guesses is refused alike for the right one and the wrong one" {
  secret = each(mobile, other_mobile)
  with_server(() => {
    cast = set_up(two_carriers())
    expect cast.north.patch(bakery_path, changing([(line_a, :forwards(secret))])).status() == 204
    probe = on(west_line, :phone, dials: line_a)
    probes = changing(services: [("m", probe), ("n", probe)])
    expect cast.west.patch(bakery_path, probes).status() == 204

    (m, n) = (on(west_line, :phone, dials: mobile), on(west_line, :phone, dials: other_mobile))
    refused = cast.west.patch(bakery_path, changing(services: [("m", m), ("n", n)]))
    expect is_refused(refused, "unacknowledged")
    expect refused.json_at("cut_offs")
      == `{"m":{"kind":"phone","is_disconnected":false,"lost_numbers":[],"lost_dial":"+4680000001"},"n":{"kind":"phone","is_disconnected":false,"lost_numbers":[],"lost_dial":"+4680000001"}}`

    direct = changing(services: [("m", on(west_line, :phone, dials: secret))])
    expect cast.bakery.patch(bakery_path, direct).status() == 204
  })
}

test "a carrier can't skip another's number on a call's way, but may go round by its own" {
  with_server(() => {
    cast = set_up(two_carriers())
    wiring = changing([(west_line, :forwards(line_a)), (line_a, :forwards(mobile))], services: [
      ("lift", on(line_b, :elevator_phone, dials: west_line)),
    ])
    expect cast.bakery.patch(bakery_path, wiring).status() == 204

    right = cast.west.patch(bakery_path, changing([(west_line, :forwards(mobile))]))
    expect is_refused(right, "unacknowledged") and right.json_at("cut_offs") == `{}`
    wrong = cast.west.patch(bakery_path, changing([(west_line, :forwards(other_mobile))]))
    expect wrong.status() == right.status() and wrong.body == right.body

    around = changing([(west_line, :forwards(west_spare)), (west_spare, :forwards(line_a))])
    expect cast.west.patch(bakery_path, around).status() == 204
  })
}

// The company has the first five of these. West serves the fifth, and the last service.
const numbers: List<Number> = [
  lift_line,
  reception,
  on_call,
  pbx_line,
  west_line,
  mill_line,
  mill_desk,
]

const services: List<ServiceName> = ["lift", "oncall", "pbx", "telefax"]

type Own = Int where 0 <= it < 5
type Anywhere = Int where 0 <= it < 7
type Named = Int where 0 <= it < 4
type Probe = drop(Own) | forward(Own, Anywhere) | ring(Own, Named) | remove(Named)

fn Probe.body(self) -> Text {
  var change = Rewiring {}
  match self {
    :drop(at) => change.routes[numbers[at]] = :nowhere
    :forward(at, target) => change.routes[numbers[at]] = :forwards(numbers[target])
    :ring(at, service) => change.routes[numbers[at]] = :rings(services[service])
    :remove(service) => change.services[services[service]] = none
  }

  json.encode(change)
}

// Where a call ends, once it has come back from the answering service as often as it does.
fn last_ending(company: Reply, number: Number) -> Text {
  if number == mill_line { return last_ending(company, reception) }
  if number == mill_desk { return last_ending(company, pbx_line) }
  ends = company.json_at("numbers.{number}.ends")
  desk = numbers[5..].first_where(it => ends.contains(it)) else return ends
  last_ending(company, desk)
}

// A call that takes another way to the same ending may count as lost for a carrier, though it never
// does for the customer. network_model.tests says when.
fn Probe.keeps_ending(self, company: Reply) -> Bool {
  self is :forward(at, target)
    and last_ending(company, numbers[at]) == last_ending(company, numbers[target])
}

test "whatever a carrier tries, it's refused with just its own part of what the customer sees" (
  probes: [Probe; 100],
) {
  set_time_limit(120s)
  with_server(() => {
    cast = set_up(answered(), answering_mill())
    telefax =
      `{"services":{"telefax":{"kind":"fax","numbers":["+4680000005"],"dials":"+4680000015"}}}`
    expect cast.west.patch(bakery_path, telefax).status() == 204
    for probe in probes {
      for (carrier, is_west) in [(cast.north, false), (cast.west, true)] {
        reply = carrier.patch(bakery_path, probe.body())
        for name in services {
          if (name == "telefax") != is_west { expect not reply.body.contains("\"{name}\"") }
        }

        if is_refused(reply, "forwarding_loop") {
          looping = cast.bakery.patch(bakery_path, probe.body()).text_at("number")
          expect reply.body.contains(looping) == ((looping == west_line) == is_west)
        }

        if not is_refused(reply, "unacknowledged") { continue }
        if probe.keeps_ending(cast.bakery.get(bakery_path)) { continue }
        whole = cast.bakery.patch(bakery_path, probe.body()).json_at("cut_offs")
        var own = json.decode<CutOffs>(whole).filter((name, _) => (name == "telefax") == is_west)
        for _, edit lost in own { lost.lost_numbers.retain(it => (it == west_line) == is_west) }
        expect reply.json_at("cut_offs") == json.encode(own)
      }
    }
  })
}
