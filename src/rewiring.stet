// An everyday change to a company's routes and services, in which no number changes carrier.
import json { Json }
import ./cut_off
import ./detours
import ./neighbors { Neighbors, diverts_a_call }
import ./network { Kind, Network, Service }
import ./party { CarrierId }
import ./refusal { Refusal }
import ./tracing { Line, Number, Route, ServiceName }

pub type Numbers = List<Number> where not it.is_empty(), "needs at least one number"

pub data NewService { kind: Kind, numbers: Numbers, dials: Number? = none }

pub data Rewiring {
  routes: Map<Number, Route> = Map(),
  services: Map<ServiceName, NewService?> = Map(),  // None removes the service.
  acknowledged: Set<ServiceName> = Set(),
}

pub Rewiring is Json

// How a change's cut-offs are found: exactly, by cut_off.stet, or with this carrier's detours
// counted too, by detours.stet.
pub type Judgment = exact | strict(CarrierId)

pub fn Rewiring.applied_to(
  self,
  before: Network,
  neighbors: Neighbors,
  judgment: Judgment,
) -> Network {
  claim if succeeds {
    every number, line in before.lines { result.serves(line.carrier, number) }
  }

  claim if succeeds {
    every name, _ in before.services {
      if cut_off.is_cut_off(before, result, neighbors.ways_back, name) { @acknowledged.has(name) }
    }
  }

  claim if succeeds {
    every name, service in before.services {
      if service.kind is :forwarding_chain and not @acknowledged.has(name) {
        cut_off.keeps_endings(before, result, neighbors.ways_back, service)
      }
    }
  }

  // The customer is asked about just what the change cuts off, and can acknowledge nothing else.
  claim if succeeds and judgment is :exact {
    every name in @acknowledged {
      cut_off.is_cut_off(before, result, neighbors.ways_back, name)
    }
  }

  claim if fails refusal {
    if judgment is :exact and refusal.cut_offs is some(asked) {
      @rewired(before) succeeds
        and cut_off.is_exact(asked, before, @rewired(before), neighbors.ways_back)
    }
  }

  // It's refused for a loop through other companies only if it sends some call to a new place.
  claim if fails refusal {
    if refusal.reason is :forwarding_loop and @rewired(before) succeeds {
      diverts_a_call(before, @rewired(before))
    }
  }

  after = @rewired(before)
  neighbors.check_no_loop(before, after)
  cut_offs = match judgment {
    :exact => cut_off.judge(before, after, neighbors.ways_back)
    :strict(carrier) => detours.judge(carrier, before, after, neighbors.ways_back)
  }

  cut_off.check_acknowledged(cut_offs, @acknowledged)
  after
}

// The network that's asked for, whatever it cuts off.
fn Rewiring.rewired(self, before: Network) -> Network {
  claim if fails refusal { refusal.cut_offs is none }
  claim if succeeds {
    every number, _ in result.lines { before.lines.has(number) }
  }

  claim if succeeds {
    every number, line in before.lines {
      result.lines.get(number)
        == Line { carrier: line.carrier, route: @routes.get(number) else line.route }
    }
  }

  var lines = copy before.lines, services = copy before.services
  for number, route in @routes {
    invariant every each, line in before.lines {
      lines.get(each)
        == if _rest.has(each) {
          line
        } else {
          Line { ..line, route: @routes.get(each) else line.route }
        }
    }

    edit line = lines.get(number) else fail Refusal { reason: :unknown_number, number }
    line.route = route
  }

  for name, wanted in @services {
    if wanted is some(new) {
      services[name] = connected(new, before)
    } else {
      _ = services.swap_remove(name)
    }
  }

  Network(lines, services)
}

fn connected(new: NewService, before: Network) -> Service {
  number = new.numbers[0]
  line = before.lines.get(number) else fail Refusal { reason: :unknown_number, number }
  Service { kind: new.kind, carrier: line.carrier, numbers: Set.of(new.numbers), dials: new.dials }
}
