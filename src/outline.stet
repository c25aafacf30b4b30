// All that a filing or its correction may depend on. Any carrier can file for any company, so a
// refusal that depended on its routes or services would let a stranger test guesses at them.
import ./network { Network }
import ./party { CarrierId }
import ./refusal { Refusal }
import ./stage { Handover, Stage, is_widened, names_any }
import ./tracing { Line, Number }
import ./transfer { Filing }

// Who serves each of a company's numbers, and which of them move together.
pub data Outline { carriers: List<(Number, CarrierId)>, groups: List<List<Number>> }

pub fn of(network: Network) -> Outline {
  claim identical(result.groups, network.groups())

  Outline {
    carriers: network.lines.map((number, line) => (number, line.carrier)),
    groups: network.groups(),
  }
}

// The company's numbers, with no routes and no services.
pub fn Outline.unwired(self) -> Network {
  Network(
    Map.of(@carriers, ((number, carrier)) => (number, Line { carrier, route: :nowhere })),
    Map(),
  )
}

// Refuses the stages that would be wrong however the company's numbers were wired, such as one
// whose own forwards make a loop. The consequences, the approval and the switch refuse the rest.
// It leaves out the first `done`.
pub fn check_stages(take unwired: Network, handover: Handover, stages: [Stage], done: Size) {
  var played = unwired
  for index in done..stages.size {
    var blind = copy stages[index]
    for _, edit route in blind.routes {
      if route is :rings(_) { route = :nowhere }
    }

    played = blind.applied_to(played, handover) catch e { fail Refusal { ..e, stage: index + 1 } }
  }
}

// A filed stage has the numbers that it names, all that are tied to those, and no others.
pub proof fn filing_takes_just_whole_groups(
  filing: Filing,
  new_carrier: CarrierId,
  network: Network,
  now: Moment,
  at: Size,
) {
  require at < filing.stages.size
  claim if of(network) returns known {
    if transfer.file(filing, new_carrier, known, now) returns filed {
      is_closure(filed.stages[at].numbers, filing.stages[at].numbers, network)
    }
  }
}

// Whether `moved` is the smallest set that has the `named` numbers and splits no service.
spec fn is_closure(moved: Set<Number>, named: Set<Number>, network: Network) -> Bool {
  opaque
  (every number in named { moved.has(number) })
    and network.is_closed(moved)
    and every set: Set<Number> {
      if network.is_closed(set) and (every number in named { set.has(number) }) {
        every number in moved { set.has(number) }
      }
    }
}

proof fn widening_closes(wide: Stage, stage: Stage, groups: [List<Number>], network: Network) {
  about is_widened(wide, stage, groups), is_closure(wide.numbers, stage.numbers, network)

  require is_widened(wide, stage, groups)
  require every group in groups { network.is_group(group) }
  require every number, _ in network.lines { groups.any(group => group.has(number)) }

  claim is_closure(wide.numbers, stage.numbers, network)

  prove every _, service in network.services {
    every number in service.numbers { network.lines.has(number) }
  }

  prove every number in wide.numbers {
    if network.lines.has(number) {
      any group in groups { group.has(number) and names_any(stage, group) }
    }
  }

  prove network.is_closed(wide.numbers)
}
