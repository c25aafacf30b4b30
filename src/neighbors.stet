// Finds loops that pass through other companies' numbers, which a Network can't see by itself.
import graph
import ./network { Network }
import ./refusal { Refusal }
import ./tracing { Number, Route }

// A number, and the one that it forwards to.
pub type Forward = (Number, Number)

// The forwards at other companies that one company's calls may come to. A number that's in a switch
// has its earlier forward too, since a rollback can't be refused.
pub data Neighbors { forwards: List<Forward> = [] }

// Follows these routes through other companies. `routes_of` returns the routes that a number has or
// may go back to, and none if it isn't another company's.
pub fn reached_by(routes: [Route], routes_of: fn(Number) -> List<Route>) -> Neighbors {
  var forwards = List<Forward>()
  _ = graph.reachable(targets_of(routes), number => {
    targets = targets_of(routes_of(number))
    for target in targets { forwards.push((number, target)) }
    targets
  })

  Neighbors { forwards }
}

fn targets_of(routes: [Route]) -> List<Number> {
  routes.filter_map(route => if route is :forwards(target) { some(target) } else { none })
}

pub fn Neighbors.check_no_loop(self, network: Network) {
  claim if succeeds {
    every path: List<Forward> { not @is_loop(path, network) }
  }

  if @forwards.all(forward => not network.lines.has(forward.1)) { return }
  levels = @levels(network)
  for (source, target) in @forwards {
    :outside(next) = network.ending(target) else continue
    if levels[source] < levels[next] { panic("no forward leads to a higher level") }
    if levels[source] == levels[next] and network.lines.has(target) {
      fail Refusal { reason: :forwarding_loop, number: target }
    }
  }

  prove every forward in @forwards { descends(forward, levels, network) }
  prove every path: List<Forward> { not @is_loop(path, network) } by {
    never_returns(self, path, levels, network)
  }
}

pub spec fn diverts_a_call(before: Network, after: Network) -> Bool {
  any number, _ in after.lines { after.ending(number) != before.ending(number) }
}

// Whether a call would take each of these forwards in turn, for ever, and pass through the company.
spec fn Neighbors.is_loop(self, path: [Forward], network: Network) -> Bool {
  path.size > 0
    and network.lines.has(path[0].1)
    and (every forward in path { @forwards.has(forward) })
    and (every at in 1..path.size { leads_to(path[at - 1], path[at], network) })
    and leads_to(path[path.size - 1], path[0], network)
}

// If the first one's target is the company's, the call goes on from where it leaves the company.
spec fn leads_to(first: Forward, second: Forward, network: Network) -> Bool {
  network.ending(first.1) is :outside(next) and next == second.0
}

// Gives two numbers the same level if a call can go from each to the other. Otherwise a call only
// goes down.
fn Neighbors.levels(self, network: Network) -> Map<Number, Size> {
  edges = @forwards.filter_map(((source, target)) => {
    :outside(next) = network.ending(target) else return none
    (source, next)
  })

  numbers = Set.of(edges.map(edge => edge.0) + edges.map(edge => edge.1)).keys()
  var levels = Map<Number, Size>()
  for level, component in graph.strongly_connected_components(numbers, edges) {
    for number in component { levels[number] = level }
  }

  levels
}

spec fn level_of(levels: Map<Number, Size>, number: Number) -> Int { levels.get(number) else 0 }

// A forward never leads to a higher level, and one into the company leads to a lower one.
spec fn descends(forward: Forward, levels: Map<Number, Size>, network: Network) -> Bool {
  :outside(next) = network.ending(forward.1) else return true
  level_of(levels, forward.0)
    >= level_of(levels, next) + (if network.lines.has(forward.1) { 1 } else { 0 })
}

proof fn never_returns(
  neighbors: Neighbors,
  path: [Forward],
  levels: Map<Number, Size>,
  network: Network,
) {
  require every forward in neighbors.forwards { descends(forward, levels, network) }
  claim not neighbors.is_loop(path, network)

  if neighbors.is_loop(path, network) { stays_below(path, levels, network, path.size - 1) }
}

proof fn stays_below(path: [Forward], levels: Map<Number, Size>, network: Network, at: Int) {
  require 0 <= at < path.size and network.lines.has(path[0].1)
  require every forward in path { descends(forward, levels, network) }
  require every each in 1..path.size { leads_to(path[each - 1], path[each], network) }
  claim if network.ending(path[at].1) is :outside(next) {
    level_of(levels, next) < level_of(levels, path[0].0)
  }

  decreases at

  if at > 0 { stays_below(path, levels, network, at - 1) }
}
