// Finds loops that pass through other companies' numbers, which a Network can't see by itself.
import graph
import ./network { Network, WaysBack }
import ./refusal { Refusal }
import ./tracing { Number, Route, targets_of }

// A number, and the one that it forwards to.
pub type Forward = (Number, Number)

// What one company's calls may meet at other companies.
pub data Neighbors {
  // A number that's in a switch has its earlier forward too, since a rollback can't be refused.
  forwards: List<Forward> = [],

  ways_back: WaysBack = Map(),  // These go by the forwards as they now stand.
}

// Follows these routes through other companies. `routes_of` returns the routes that a number has or
// may go back to, and none if it isn't another company's.
pub fn reached_by(routes: [Route], routes_of: fn(Number) -> List<Route>) -> List<Forward> {
  var forwards = List<Forward>()
  _ = graph.reachable(targets_of(routes), number => {
    targets = targets_of(routes_of(number))
    for target in targets { forwards.push((number, target)) }
    targets
  })

  forwards
}

// Refuses a change that makes a loop. `forwards` mixes the two routings of a company that's in a
// switch, so it can have a loop that no call could take. That mustn't stop other changes, so a loop
// counts only if it comes to a number whose calls the change sends somewhere new.
pub fn Neighbors.check_no_loop(self, before: Network, after: Network) {
  claim if succeeds {
    every path: List<Forward> { not @is_new_loop(path, before, after) }
  }

  claim if fails refusal { refusal.cut_offs is none and diverts_a_call(before, after) }

  if @forwards.all(forward => not is_diverted(forward.1, before, after)) { return }
  levels = @levels(after)
  for (source, target) in @forwards {
    :outside(next) = after.ending(target) else continue
    if levels[source] < levels[next] { panic("no forward leads to a higher level") }
    if levels[source] == levels[next] and is_diverted(target, before, after) {
      fail Refusal { reason: :forwarding_loop, number: target }
    }
  }

  prove every forward in @forwards { descends(forward, levels, before, after) }
  prove every path: List<Forward> { not @is_new_loop(path, before, after) } by {
    never_returns(self, path, levels, before, after)
  }
}

fn is_diverted(number: Number, before: Network, after: Network) -> Bool {
  after.lines.has(number) and after.ending(number) != before.ending(number)
}

pub spec fn diverts_a_call(before: Network, after: Network) -> Bool {
  any number, _ in after.lines { after.ending(number) != before.ending(number) }
}

// A loop that wasn't there before has such a number on it, and `path` may start anywhere.
spec fn Neighbors.is_new_loop(self, path: [Forward], before: Network, after: Network) -> Bool {
  @is_loop(path, after) and after.ending(path[0].1) != before.ending(path[0].1)
}

// Whether a call would take each of these forwards in turn, for ever, and pass through the company.
spec fn Neighbors.is_loop(self, path: [Forward], network: Network) -> Bool {
  path.size > 0
    and network.lines.has(path[0].1)
    and (every forward in path { @forwards.has(forward) })
    and (every at in 1..path.size { leads_to(path[at - 1], path[at], network) })
    and leads_to(path[path.size - 1], path[0], network)
}

// If the first one's target is the company's, the call goes on from where it leaves the company.
spec fn leads_to(first: Forward, second: Forward, network: Network) -> Bool {
  network.ending(first.1) is :outside(next) and next == second.0
}

// Gives two numbers the same level if a call can go from each to the other. Otherwise a call only
// goes down.
fn Neighbors.levels(self, network: Network) -> Map<Number, Size> {
  edges = @forwards.filter_map(((source, target)) => {
    :outside(next) = network.ending(target) else return none
    (source, next)
  })

  numbers = Set.of(edges.map(edge => edge.0) + edges.map(edge => edge.1)).keys()
  var levels = Map<Number, Size>()
  for level, component in graph.strongly_connected_components(numbers, edges) {
    for number in component { levels[number] = level }
  }

  levels
}

spec fn level_of(levels: Map<Number, Size>, number: Number) -> Int { levels.get(number) else 0 }

// A forward never leads to a higher level, and one to a diverted number leads to a lower one.
spec fn descends(
  forward: Forward,
  levels: Map<Number, Size>,
  before: Network,
  after: Network,
) -> Bool {
  :outside(next) = after.ending(forward.1) else return true
  level_of(levels, forward.0)
    >= level_of(levels, next) + (if is_diverted(forward.1, before, after) { 1 } else { 0 })
}

proof fn never_returns(
  neighbors: Neighbors,
  path: [Forward],
  levels: Map<Number, Size>,
  before: Network,
  after: Network,
) {
  require every forward in neighbors.forwards { descends(forward, levels, before, after) }
  claim not neighbors.is_new_loop(path, before, after)

  if neighbors.is_new_loop(path, before, after) {
    stays_below(path, levels, before, after, path.size - 1)
  }
}

proof fn stays_below(
  path: [Forward],
  levels: Map<Number, Size>,
  before: Network,
  after: Network,
  at: Int,
) {
  require 0 <= at < path.size and is_diverted(path[0].1, before, after)
  require every forward in path { descends(forward, levels, before, after) }
  require every each in 1..path.size { leads_to(path[each - 1], path[each], after) }
  claim if after.ending(path[at].1) is :outside(next) {
    level_of(levels, next) < level_of(levels, path[0].0)
  }

  decreases at

  if at > 0 { stays_below(path, levels, before, after, at - 1) }
}
