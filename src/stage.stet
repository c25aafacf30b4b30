// A move goes in stages. Each takes whole groups of numbers to the new carrier, with the routes
// that they'll have there.
import json { Json }
import ./effect
import ./network { Kind, Network, Service }
import ./party { CarrierId }
import ./refusal { Refusal }
import ./tracing { Line, Number, Route, ServiceName }

// `supports` is the kinds of service that the new carrier will connect.
pub data Handover { old_carrier: CarrierId, new_carrier: CarrierId, supports: Set<Kind> }

// A number that isn't in `routes` keeps the route that it has.
pub data Stage { numbers: Set<Number>, routes: Map<Number, Route> = Map() }
pub Stage is Json

pub fn routes_in(stages: [Stage]) -> List<Route> { stages.flat_map(stage => stage.routes.values()) }

// Widens each stage to the whole groups of the numbers that it names.
pub fn with_whole_groups(stages: [Stage], groups: [List<Number>]) -> List<Stage> {
  claim if succeeds {
    result.size == stages.size
      and every at, stage in stages { is_widened(result[at], stage, groups) }
  }

  stage_of = stages_by_number(stages, groups)
  var widened = copy stages
  for at, group in groups {
    invariant widened.size == stages.size
      and every index, stage in stages { is_widened(widened[index], stage, groups[..at]) }

    index = stage_naming(group, stage_of) else continue
    widened[index].numbers.extend(group)
  }

  widened
}

// Whether `wide` is this stage, along with each of these groups that it names a number of.
pub spec fn is_widened(wide: Stage, stage: Stage, groups: [List<Number>]) -> Bool {
  identical(wide.routes, stage.routes)
    and (every number in stage.numbers { wide.numbers.has(number) })
    and (every group in groups {
      if names_any(stage, group) {
        every number in group { wide.numbers.has(number) }
      }
    })
    and every number in wide.numbers {
      stage.numbers.has(number)
        or any group in groups { group.has(number) and names_any(stage, group) }
    }
}

pub spec fn names_any(stage: Stage, group: [Number]) -> Bool {
  any number in group { stage.numbers.has(number) }
}

fn stages_by_number(stages: [Stage], groups: [List<Number>]) -> Map<Number, Size> {
  claim if succeeds {
    every number, index in result { index < stages.size and stages[index].numbers.has(number) }
  }

  claim if succeeds {
    every index, stage in stages {
      every number in stage.numbers { result.get(number) == index }
    }
  }

  known = Set.of(groups.flat_map(group => group))
  var stage_of = Map<Number, Size>()
  for index, stage in stages {
    for number in stage.numbers {
      if not known.has(number) { fail Refusal { reason: :unknown_number, number } }
      if stage_of.has(number) { fail Refusal { reason: :group_in_two_stages, number } }
      stage_of[number] = index
    }
  }

  stage_of
}

// The one stage that names any of this group's numbers.
fn stage_naming(group: [Number], stage_of: Map<Number, Size>) -> Size? {
  claim if succeeds {
    every number in group { not stage_of.has(number) or stage_of.get(number) == result }
  }

  claim if succeeds and result is not none {
    any number in group { stage_of.get(number) == result }
  }

  named = group.filter(number => stage_of.has(number))
  index = stage_of[try named.first()]
  if named.first_where(number => stage_of[number] != index) is some(number) {
    fail Refusal { reason: :group_in_two_stages, number }
  }

  index
}

// The network as it is after this stage.
pub fn Stage.applied_to(self, before: Network, handover: Handover) -> Network {
  // No number appears or disappears. The stage's numbers change hands, and no other is touched.
  claim if succeeds {
    every number, _ in result.lines { before.lines.has(number) }
  }

  claim if succeeds {
    every number, line in before.lines {
      if @numbers.has(number) {
        line.carrier == handover.old_carrier and result.serves(handover.new_carrier, number)
      } else {
        result.lines.get(number) == line
      }
    }
  }

  // They get the routes that were filed, and their services go with them.
  claim if succeeds { effect.is_carried_out(self, handover, before, result) }

  // Numbers that were tied together are still with one carrier, even if their service is gone.
  claim if succeeds { keeps_groups_whole(before, result) }

  claim if fails refusal { refusal.cut_offs is none }

  @check_fits(before, handover)
  services = @moved_services(before.services, handover)
  Network(@moved_lines(before.lines, services, handover.new_carrier), services)
}

pub spec fn keeps_groups_whole(before: Network, after: Network) -> Bool {
  every _, service in before.services {
    every one in service.numbers {
      every other in service.numbers {
        after.lines.get(one) is some(line) and after.lines.get(other)?.carrier == line.carrier
      }
    }
  }
}

fn Stage.check_fits(self, before: Network, handover: Handover) {
  claim if succeeds {
    every number in @numbers { before.serves(handover.old_carrier, number) }
  }

  claim if succeeds {
    every number, _ in @routes { @numbers.has(number) }
  }

  claim if succeeds {
    every _, service in before.services { not @splits(service) }
  }

  for number in @numbers {
    if not before.serves(handover.old_carrier, number) {
      fail Refusal { reason: :not_at_old_carrier, number }
    }
  }

  for number, _ in @routes {
    if not @numbers.has(number) { fail Refusal { reason: :route_outside_stage, number } }
  }

  for name, service in before.services {
    if @splits(service) { fail Refusal { reason: :splits_group, service: name } }
  }
}

fn Stage.splits(self, service: Service) -> Bool {
  service.numbers.any(number => @numbers.has(number))
    and not service.numbers.all(number => @numbers.has(number))
}

// A service goes with its numbers, unless the new carrier can't connect it.
fn Stage.moved_services(
  self,
  before: Map<ServiceName, Service>,
  handover: Handover,
) -> Map<ServiceName, Service> {
  claim every name, _ in result { before.has(name) }
  claim every name, service in before {
    if not service.numbers.any(number => @numbers.has(number)) {
      identical(result.get(name), service)
    } else if handover.supports.has(service.kind) {
      identical(result.get(name), Service { ..service, carrier: handover.new_carrier })
    } else {
      not result.has(name)
    }
  }

  var services = Map<ServiceName, Service>()
  for name, service in before {
    if not service.numbers.any(number => @numbers.has(number)) {
      services[name] = service
    } else if handover.supports.has(service.kind) {
      services[name] = Service { ..service, carrier: handover.new_carrier }
    }
  }

  services
}

fn Stage.moved_lines(
  self,
  before: Map<Number, Line>,
  services: Map<ServiceName, Service>,
  carrier: CarrierId,
) -> Map<Number, Line> {
  proved require every number in @numbers { before.has(number) }
  claim every number, _ in result { before.has(number) }
  claim every number, line in before {
    if @numbers.has(number) {
      result.get(number)
        == Line { carrier, route: @routes.get(number) else kept_route(line.route, services) }
    } else {
      result.get(number) == line
    }
  }

  var lines = copy before
  for number in @numbers {
    invariant every each, line in before {
      if @numbers.has(each) {
        _rest.has(each)
          or lines.get(each)
            == Line { carrier, route: @routes.get(each) else kept_route(line.route, services) }
      } else {
        lines.get(each) == line
      }
    }

    route = @routes.get(number) else kept_route(before[number].route, services)
    lines[number] = Line { carrier, route }
  }

  lines
}

fn kept_route(route: Route, services: Map<ServiceName, Service>) -> Route {
  if route is :rings(name) and not services.has(name) { :nowhere } else { route }
}
