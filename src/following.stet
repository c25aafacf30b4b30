// Follows the calls that leave a company and come back through other companies' forwards.
part of network

// For each number at another company whose calls come back, the company's own number at which they
// do.
pub type WaysBack = Map<Number, Number>

// The numbers outside the company that it forwards to or dials.
pub fn Network.exits(self) -> List<Number> {
  forwarded = tracing.targets_of(@lines.map((_, line) => line.route))
  dialed = @services.filter_map((_, service) => service.dials)
  (forwarded + dialed).filter(number => not @lines.has(number))
}

// The network as its calls find it: whatever forwards to or dials a number that leads back goes
// straight to where it leads. So a call that leaves for good ends at the number by which it last
// left. It's none if a call would loop through other companies.
pub fn Network.followed(self, ways_back: WaysBack) -> Network? {
  claim if result is some(found) {
    every number, line in @lines {
      found.lines.get(number) == Line { ..line, route: followed_route(line.route, ways_back) }
    }
  }

  claim if result is some(found) {
    every name, service in @services {
      found.services.get(name)
        == Service { ..service, dials: followed_dial(service.dials, ways_back) }
    }
  }

  claim if result is some(found) {
    (every number, _ in found.lines { @lines.has(number) })
      and every name, _ in found.services { @services.has(name) }
  }

  claim if ways_back.is_empty() { identical(result, self) }

  if ways_back.is_empty() { return self }
  var lines = copy @lines, services = copy @services
  for _, edit line in lines { line.route = followed_route(line.route, ways_back) }
  for _, edit service in services { service.dials = followed_dial(service.dials, ways_back) }
  Network(lines, services) catch _ { return none }
}

fn followed_route(route: Route, ways_back: WaysBack) -> Route {
  if route is :forwards(exit) and ways_back.get(exit) is some(own) { :forwards(own) } else { route }
}

fn followed_dial(dials: Number?, ways_back: WaysBack) -> Number? {
  ways_back.get(try dials) else dials
}
