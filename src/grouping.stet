// Works out which of a company's numbers have to move together.
part of network

// Whether each service has all of its numbers in the set, or none.
pub spec fn Network.is_closed(self, set: Set<Number>) -> Bool {
  every _, service in @services {
    every one in service.numbers {
      every other in service.numbers { set.has(one) == set.has(other) }
    }
  }
}

// Whether these numbers are a group: all that are tied to one another, and no more than those.
pub spec fn Network.is_group(self, group: [Number]) -> Bool {
  (every number in group { @lines.has(number) })
    and (every _, service in @services {
      every one in service.numbers {
        every other in service.numbers { group.has(one) == group.has(other) }
      }
    })
    and every set: Set<Number> {
      if @is_closed(set) {
        every one in group {
          every other in group { set.has(one) == set.has(other) }
        }
      }
    }
}

// The sets of numbers that have to move together. Two services that share a number are in one
// group, and a number that no service uses is a group by itself.
pub fn Network.groups(self) -> List<List<Number>> {
  claim every group in result { @is_group(group) }
  claim every number, _ in @lines { result.any(group => group.has(number)) }

  ties = @ties()
  var groups = List<List<Number>>(), grouped = Set<Number>()
  for number, _ in @lines {
    invariant every done in grouped { groups.any(group => group.has(done)) }

    if grouped.has(number) { continue }
    group = @group_of(number, ties)
    grouped.extend(group)
    groups.push(group)
  }

  groups
}

fn Network.group_of(self, number: Number, ties: Ties) -> List<Number> {
  proved require @lines.has(number) and @has_ties(ties)
  claim result.has(number) and @is_group(result)

  reached = graph.reachable<Number>([number], each => tied_to(ties, each))
  proof ties_hold_services(self, ties, reached)

  prove every set: Set<Number> {
    if @is_closed(set) {
      every each in reached { set.has(each) == set.has(number) }
    }
  } by {
    stays_on_one_side(self, ties, number, reached.keys(), set, reached.size)
  }

  group = @in_order(reached.keys())
  prove every each: Number { group.has(each) == reached.has(each) }
  group
}

// Each number of a service is tied to its first, and the first to each. Tying every pair would be
// too slow for a large switchboard.
type Ties = Map<Number, List<Number>>

fn tied_to(ties: Ties, number: Number) -> List<Number> { ties.get(number) else [] }

spec fn is_tied(ties: Ties, one: Number, other: Number) -> Bool {
  ties.get(one) is some(others) and others.has(other)
}

spec fn Network.shares_service(self, one: Number, other: Number) -> Bool {
  any _, service in @services { service.numbers.has(one) and service.numbers.has(other) }
}

spec fn ties_up(ties: Ties, service: Service) -> Bool {
  every number in service.numbers {
    is_tied(ties, number, service.numbers.key_at(0))
      and is_tied(ties, service.numbers.key_at(0), number)
  }
}

spec fn Network.has_ties(self, ties: Ties) -> Bool {
  (every _, service in @services { ties_up(ties, service) }) and every one: Number {
    every other: Number {
      if is_tied(ties, one, other) { @shares_service(one, other) }
    }
  }
}

fn Network.ties(self) -> Ties {
  claim @has_ties(result)

  var ties = Ties()
  for _, service in @services {
    invariant every name, done in @services { _rest.has(name) or ties_up(ties, done) }
    invariant every one: Number {
      every other: Number {
        if is_tied(ties, one, other) { @shares_service(one, other) }
      }
    }

    tie_up(edit ties, service)
  }

  ties
}

fn tie_up(edit ties: Ties, service: Service) {
  claim ties_up(ties, service)
  claim every one: Number {
    every other: Number {
      if is_tied(old ties, one, other) { is_tied(ties, one, other) }
    }
  }

  claim every one: Number {
    every other: Number {
      if is_tied(ties, one, other) {
        is_tied(old ties, one, other) or (service.numbers.has(one) and service.numbers.has(other))
      }
    }
  }

  for number in service.numbers {
    first = service.numbers.key_at(0)
    tie(edit ties, number, first)
    tie(edit ties, first, number)
  }
}

fn tie(edit ties: Ties, from: Number, to: Number) {
  claim every one: Number {
    every other: Number {
      is_tied(ties, one, other) == (is_tied(old ties, one, other) or (one == from and other == to))
    }
  }

  ties.get_or_insert(from, []).push(to)
}

proof fn ties_hold_services(network: Network, ties: Ties, set: Set<Number>) {
  require every _, service in network.services { ties_up(ties, service) }
  require every one in set {
    every other: Number {
      if is_tied(ties, one, other) { set.has(other) }
    }
  }

  claim network.is_closed(set)
}

// A search along the ties never crosses the edge of a set that splits no service.
proof fn stays_on_one_side(
  network: Network,
  ties: Ties,
  start: Number,
  order: [Number],
  set: Set<Number>,
  count: Int,
) {
  require network.has_ties(ties) and network.is_closed(set) and 0 <= count <= order.size
  require every at, number in order {
    number == start or any earlier in 0..at { is_tied(ties, order[earlier], number) }
  }

  claim every at in 0..count { set.has(order[at]) == set.has(start) }
  decreases count

  if count > 0 {
    stays_on_one_side(network, ties, start, order, set, count - 1)
  }
}
