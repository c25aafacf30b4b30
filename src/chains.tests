// A forwarding chain's cut-offs, as the carriers and the customer see them.
import json
import server/scenarios
import ./helpers/sample {
  bakery_path, mobile, moving, network_of, on_call, other_mobile, pbx_line, plain_forward, relay,
}
import ./helpers/scene { Cast, approve_with, changing, is_refused, set_up, with_server }
import ./network { Kind, Network }
import ./rewiring { NewService, Rewiring }
import ./tracing { Number, Route }

with scenarios

// The chain passes its calls on to a mobile. No service depends on the plain forward.
fn with_chain() -> Network {
  network_of(
    [
      (on_call, :forwards(relay)),
      (relay, :forwards(mobile)),
      (plain_forward, :forwards(other_mobile)),
      (pbx_line, :rings("pbx")),
    ],
    services: [
      ("oncall", sample.service(:forwarding_chain, [on_call, relay])),
      ("pbx", sample.service(:switchboard, [pbx_line])),
    ],
  )
}

const whole_chain_lost: Str = `{"oncall":{"kind":"forwarding_chain","is_disconnected":false,"lost_numbers":["+4680000016","+4680000017"]}}`

test "a stage that drops a chain's last forward needs the chain acknowledged" {
  with_server(() => {
    cast = set_up(with_chain())
    path = cast.confirmed([moving([on_call], [(relay, :nowhere)])], supports: [:forwarding_chain])
    expect cast.cut_offs_of(path) == whole_chain_lost
    expect is_refused(approve_with(cast.bakery, path), "unacknowledged")
    expect approve_with(cast.bakery, path, [(1, "oncall")]).status() == 200
    cast.book(path, 1)
    expect cast.begin(path, 1).status() == 201
  })
}

test "a chain that takes another way to the same ending isn't cut off" {
  with_server(() => {
    cast = set_up(with_chain())
    path = cast.confirmed([moving([on_call], [(on_call, :forwards(mobile))])], supports: [
      :forwarding_chain,
    ])
    expect cast.cut_offs_of(path) == `{}`
    expect is_refused(approve_with(cast.bakery, path, [(1, "oncall")]), "not_cut_off")
  })
}

test "a chain loses only the numbers whose calls are lost" {
  with_server(() => {
    cast = set_up(with_chain())
    path = cast.confirmed([moving([on_call], [(on_call, :nowhere)])], supports: [:forwarding_chain])
    expect cast.cut_offs_of(path)
      == `{"oncall":{"kind":"forwarding_chain","is_disconnected":false,"lost_numbers":["+4680000016"]}}`
  })
}

test "only the customer can send a chain's calls somewhere else" {
  with_server(() => {
    Cast { north, bakery, .. } = set_up(with_chain())
    earlier = bakery.get(bakery_path).body
    refused = north.patch(bakery_path, changing([(relay, :forwards(other_mobile))]))
    expect is_refused(refused, "unacknowledged") and refused.json_at("cut_offs") == whole_chain_lost
    expect bakery.get(bakery_path).body == earlier

    acknowledged = changing([(relay, :forwards(other_mobile))], acknowledged: ["oncall"])
    expect bakery.patch(bakery_path, acknowledged).status() == 204
  })
}

test "a chain's own numbers are those that it had before the change" {
  with_server(() => {
    change = """
      \{
        "services": \{"oncall": \{"kind": "forwarding_chain", "numbers": ["+4680000016"]}},
        "routes": \{"+4680000017": "nowhere"}
      }
      """
    refused = set_up(with_chain()).north.patch(bakery_path, change)
    expect is_refused(refused, "unacknowledged") and refused.json_at("cut_offs") == whole_chain_lost
  })
}

test "a chain that's already dead is mended without an acknowledgment" {
  with_server(() => {
    Cast { north, bakery, .. } = set_up(with_chain())
    expect bakery.patch(bakery_path, changing([(relay, :nowhere)], acknowledged: ["oncall"]))
        .status()
      == 204
    expect north.patch(bakery_path, changing([(relay, :forwards(mobile))])).status() == 204
  })
}

test "a chain that doesn't move is cut off with the service that it ends at" {
  with_server(() => {
    cast = set_up(with_chain())
    to_pbx = changing([(relay, :forwards(pbx_line))], acknowledged: ["oncall"])
    expect cast.bakery.patch(bakery_path, to_pbx).status() == 204

    path = cast.confirmed([moving([pbx_line])], supports: [:phone])
    shown = cast.bakery.get("{path}/consequences")
    expect shown.json_at("stages.0.cut_offs.pbx")
      == `{"kind":"switchboard","is_disconnected":true,"lost_numbers":["+4680000016","+4680000017","+4680000019"]}`
    expect shown.json_at("stages.0.cut_offs.oncall")
      == `{"kind":"forwarding_chain","is_disconnected":false,"lost_numbers":["+4680000016","+4680000017"]}`
    expect approve_with(cast.bakery, path, [(1, "pbx"), (1, "oncall")]).status() == 200
  })
}

test "a forward that no service depends on shows in the calls, and cuts nothing off" {
  with_server(() => {
    cast = set_up(with_chain())
    path =
      cast.confirmed([moving([plain_forward], [(plain_forward, :nowhere)])], supports: [:phone])
    expect cast.bakery.get("{path}/consequences").json_at("stages.0.calls.{plain_forward}")
      == `{"before":{"outside":"+46701740606"},"after":"nowhere"}`
    expect cast.cut_offs_of(path) == `{}`
  })
}

test "a carrier can't take a number out of a chain, and then drop its forward" {
  with_server(() => {
    Cast { north, bakery, .. } = set_up(with_chain())
    without_on_call =
      `{"services":{"oncall":{"kind":"forwarding_chain","numbers":["+4680000017"]}}}`
    expect north.patch(bakery_path, without_on_call).status() == 403
    expect is_refused(north.patch(bakery_path, changing([(on_call, :nowhere)])), "unacknowledged")

    // No call changes, so the customer has nothing to acknowledge.
    expect bakery.patch(bakery_path, without_on_call).status() == 204

    with_three = `{"services":{"oncall":{"kind":"forwarding_chain","numbers":["+4680000018","+4680000017","+4680000016"]}}}`
    expect north.patch(bakery_path, with_three).status() == 204
  })
}

const own_numbers: List<Number> = [on_call, relay, plain_forward, pbx_line]
type Own = Int where 0 <= it < 4

type Tampering =
  | drop(Own)
  | forward(Own, Own)
  | forward_out(Own, to_other_mobile: Bool)
  | redefine(Own, Own, is_chain: Bool)
  | remove

fn Tampering.body(self) -> Text {
  var change = Rewiring {}
  match self {
    :drop(at) => change.routes[own_numbers[at]] = :nowhere
    :forward(at, target) => change.routes[own_numbers[at]] = :forwards(own_numbers[target])
    :forward_out(at, to_other_mobile) => {
      change.routes[own_numbers[at]] =
        :forwards(if to_other_mobile { other_mobile } else { mobile })
    }
    :redefine(first, second, is_chain) => change.services["oncall"] = NewService {
      kind: if is_chain { :forwarding_chain } else { :phone },
      numbers: [own_numbers[first], own_numbers[second]],
    }
    :remove => change.services["oncall"] = none
  }

  json.encode(change)
}

test "no run of changes by a carrier sends a chain's calls anywhere else" (steps: [Tampering; 12]) {
  set_time_limit(120s)
  with_server(() => {
    Cast { north, bakery, .. } = set_up(with_chain())
    for step in steps {
      expect north.patch(bakery_path, step.body()).status() is 204 | 403 | 409
      shown = bakery.get(bakery_path)
      for number in [on_call, relay] {
        expect shown.json_at("numbers.{number}.ends") == json.encode(tracing.Ending.outside(mobile))
      }
    }
  })
}
