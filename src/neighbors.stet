// Finds loops that pass through other companies' numbers, which a Network can't see by itself.
import graph
import ./network { Network }
import ./refusal { Refusal }
import ./tracing { Number, Route }

// The forwards at other companies that one company's calls may come to. A number that's in a switch
// has its earlier forward too, since a rollback can't be refused.
pub data Neighbors { forwards: List<(Number, Number)> = [] }

// Follows these routes through other companies. `routes_of` returns the routes that a number has or
// may go back to, and none if it isn't another company's.
pub fn reached_by(routes: [Route], routes_of: fn(Number) -> List<Route>) -> Neighbors {
  var forwards = List<(Number, Number)>()
  _ = graph.reachable(targets_of(routes), number => {
    targets = targets_of(routes_of(number))
    for target in targets { forwards.push((number, target)) }
    targets
  })

  Neighbors { forwards }
}

fn targets_of(routes: [Route]) -> List<Number> {
  routes.filter_map(route => if route is :forwards(target) { some(target) } else { none })
}

pub fn Neighbors.check_no_loop(self, network: Network) {
  // A call that comes back to the company may go out again.
  var ways_out = List<(Number, Number)>()
  for (_, target) in @forwards {
    if network.lines.has(target) and network.ending(target) is :outside(exit) {
      ways_out.push((target, exit))
    }
  }

  if ways_out.is_empty() { return }
  edges = ways_out + @forwards
  numbers = Set.of(edges.map(edge => edge.0) + edges.map(edge => edge.1)).keys()
  for component in graph.strongly_connected_components(numbers, edges) {
    if component.size > 1
        and component.first_where(each => network.lines.has(each)) is some(number) {
      fail Refusal { reason: :forwarding_loop, number }
    }
  }
}
