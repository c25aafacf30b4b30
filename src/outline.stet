// All that a filing may depend on. Any carrier can file for any company, so a refusal that depended
// on its routes or services would let a stranger test guesses at them.
import ./network { Network }
import ./party { CarrierId }
import ./refusal { Refusal }
import ./stage { Handover, Stage }
import ./tracing { Line, Number }

// Who serves each of a company's numbers, and which of them move together.
pub data Outline { carriers: List<(Number, CarrierId)>, groups: List<List<Number>> }

pub fn of(network: Network) -> Outline {
  Outline {
    carriers: network.lines.map((number, line) => (number, line.carrier)),
    groups: network.groups(),
  }
}

// The company's numbers, with no routes and no services.
pub fn Outline.unwired(self) -> Network {
  Network(
    Map.of(@carriers, ((number, carrier)) => (number, Line { carrier, route: :nowhere })),
    Map(),
  )
}

// Refuses the stages that would be wrong however the company's numbers were wired, such as one
// whose own forwards make a loop. The consequences, the approval and the switch refuse the rest.
pub fn check_stages(take unwired: Network, handover: Handover, stages: [Stage]) {
  var played = unwired
  for index, stage in stages {
    var blind = copy stage
    for _, edit route in blind.routes {
      if route is :rings(_) { route = :nowhere }
    }

    played = blind.applied_to(played, handover) catch e { fail Refusal { ..e, stage: index + 1 } }
  }
}
