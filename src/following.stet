// Follows the calls that leave a company and come back through other companies' forwards.
part of network

// For each number at another company whose calls come back, the company's own number at which they
// do.
pub type WaysBack = Map<Number, Number>

// The numbers outside the company that it forwards to or dials.
pub fn Network.exits(self) -> List<Number> {
  forwarded = tracing.targets_of(@lines.map((_, line) => line.route))
  dialed = @services.filter_map((_, service) => service.dials)
  (forwarded + dialed).filter(number => not @lines.has(number))
}

// The network as its calls find it: whatever forwards to or dials a number that leads back goes
// straight to where it leads. So a call that leaves for good ends at the number by which it last
// left. The caller has to have ruled out a loop through other companies.
pub fn Network.followed(self, ways_back: WaysBack) -> Network {
  claim every number, line in @lines {
    result.lines.get(number) == Line { ..line, route: followed_route(line.route, ways_back) }
  }

  claim every name, service in @services {
    result.services.get(name)
      == Service { ..service, dials: followed_dial(service.dials, ways_back) }
  }

  claim result.lines.size == @lines.size and result.services.size == @services.size

  var lines = copy @lines, services = copy @services
  for _, edit line in lines { line.route = followed_route(line.route, ways_back) }
  for _, edit service in services { service.dials = followed_dial(service.dials, ways_back) }
  Network(lines, services) catch _ { panic("no call loops through other companies") }
}

fn followed_route(route: Route, ways_back: WaysBack) -> Route {
  if route is :forwards(exit) and ways_back.get(exit) is some(own) { :forwards(own) } else { route }
}

fn followed_dial(dials: Number?, ways_back: WaysBack) -> Number? {
  ways_back.get(try dials) else dials
}
