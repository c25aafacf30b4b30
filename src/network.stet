// A company's numbers, and the services that use them. A Network can't be made if it has a loop, or
// a service that's split between carriers, so no change can save one.
part grouping, following

import graph
import json { Json }
import server/store
import ./party { CarrierId }
import ./refusal { Refusal }
import ./tracing { Ending, Line, Number, Route, ServiceName, Trace, is_traced }

// A company's quota. A number counts as one tie for each service that uses it.
pub const max_numbers = 10_000
pub const max_services = 2_000
pub const max_ties = 20_000

pub type Kind =
  | switchboard
  | forwarding_chain
  | elevator_phone
  | alarm
  | payment_terminal
  | fax
  | phone

pub Kind is Json

// A service is connected to one carrier, so it ties its numbers together. `dials` is a number that
// it has to be able to call, such as an elevator phone's emergency center.
pub data Service { kind: Kind, carrier: CarrierId, numbers: Set<Number>, dials: Number? = none }
pub Service is Json

pub type Network {
  pub readonly lines: Map<Number, Line> = Map(),
  pub readonly services: Map<ServiceName, Service> = Map(),
  traces: Map<Number, Trace> = Map(),
}
  // Every call ends.
  claim every number, _ in @lines { is_traced(@lines, @traces, number) }

  // A service's numbers are all with its carrier.
  // allow(slow-guard): it takes one step for each tie, and `max_ties` limits those.
  claim every _, service in @services { is_whole(@lines, service) }

pub Network is store.Row, Equal

pub fn is_whole(lines: Map<Number, Line>, service: Service) -> Bool {
  service.numbers.all(number => lines.get(number) is some(line) and line.carrier == service.carrier)
}

pub fn Network.empty() -> Network { Network {} }

pub fn Network.new(
  take lines: Map<Number, Line>,
  take services: Map<ServiceName, Service>,
) -> Network {
  claim if succeeds {
    identical(result.lines, old lines) and identical(result.services, old services)
  }

  claim if fails refusal { refusal.cut_offs is none }

  if lines.size > max_numbers or services.size > max_services or count_ties(services) > max_ties {
    fail Refusal { reason: :too_large }
  }

  check_services(lines, services)
  check_routes(lines, services)
  traces = tracing.trace_all(lines) catch e {
    fail Refusal { reason: :forwarding_loop, number: e.number }
  }

  Network { lines, services, traces }
}

fn count_ties(services: Map<ServiceName, Service>) -> Int {
  services.map((_, service) => service.numbers.size).sum()
}

fn check_services(lines: Map<Number, Line>, services: Map<ServiceName, Service>) {
  claim succeeds == every _, service in services { is_whole(lines, service) }

  for name, service in services {
    if is_whole(lines, service) { continue }
    for number in service.numbers {
      if not lines.has(number) { fail Refusal { reason: :unknown_number, number } }
    }

    fail Refusal { reason: :splits_group, service: name }
  }
}

fn check_routes(lines: Map<Number, Line>, services: Map<ServiceName, Service>) {
  for number, line in lines {
    :rings(name) = line.route else continue
    uses_number = services.get(name) is some(service) and service.numbers.has(number)
    if not uses_number {
      fail Refusal { reason: :unknown_service, number, service: name }
    }
  }
}

// Adds numbers that lead nowhere yet.
pub fn Network.with_numbers(self, numbers: [Number], carrier: CarrierId) -> Network {
  claim if succeeds {
    every number, line in @lines { result.lines.get(number) == line }
  }

  var lines = copy @lines
  for number in numbers {
    if not number.starts_with("+46") { fail Refusal { reason: :not_swedish, number } }
    if lines.has(number) { fail Refusal { reason: :number_taken, number } }
    lines[number] = Line { carrier, route: :nowhere }
  }

  Network(lines, @services)
}

pub fn Network.serves(self, carrier: Str, number: Str) -> Bool {
  @lines.get(number) is some(line) and line.carrier == carrier
}

// Lists some of the company's numbers once each, in the order that they were registered.
pub fn Network.in_order(self, numbers: [Number]) -> List<Number> {
  claim every number in result { @lines.has(number) and numbers.has(number) }
  claim every number in numbers { result.has(number) }

  var positions = numbers.map(number => @lines.position(number) else panic("it has a line"))
  spec unsorted = positions
  positions.sort()
  positions.dedup()
  prove every position in unsorted { positions.has(position) }
  prove every position in positions { unsorted.has(position) }
  positions.map(position => copy @lines.key_at(position))
}

// Where a call to any number ends up, whether or not it's the company's.
pub fn Network.ending(self, number: Number) -> Ending {
  // This also says that the call isn't forwarded for ever.
  claim any hops: Int { tracing.ending_within(@lines, number, hops) == result }

  if not @lines.has(number) { return :outside(number) }

  proof tracing.call_ends_as_traced(@lines, @traces, number, @traces[number].hops)
  @traces[number].ending
}
