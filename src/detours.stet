// Finds the calls that a carrier's everyday change sends another way. If it were judged only by
// where calls end, a carrier could try guesses at another's forwards, and be let through for the
// right one.
import graph
import ./network { Network, WaysBack }
import ./party { CarrierId }
import ./tracing { Number, ServiceName }

// The calls that wouldn't pass the same numbers as before, in order, leaving aside the company's
// numbers that the carrier serves. It may also have calls that would end somewhere else.
pub data Detours {
  numbers: Set<Number> = Set(),       // Calls to these.
  dialers: Set<ServiceName> = Set(),  // Calls from these.
}

pub fn Detours.is_empty(self) -> Bool { @numbers.is_empty() and @dialers.is_empty() }

// None count unless a carrier makes the change, and that has to keep to its own part. A call that
// leaves the company is followed on only if `ways_back` has its way back.
pub fn made_by(maker: CarrierId?, before: Network, after: Network, ways_back: WaysBack) -> Detours {
  claim if maker is none { result.is_empty() }

  carrier = maker else return Detours {}

  // In these, a call ends at the first number on its way that isn't the carrier's. Only that can
  // change, since each of those passes it on as it did.
  (was, now) = (part_at(carrier, before), part_at(carrier, after))

  var callers = Map<Number, List<Number>>()
  for exit, own in ways_back { callers.get_or_insert(own, []).push(exit) }
  for number, line in before.lines {
    if line.carrier == carrier {
      if was.ending(number) is :outside(next) { callers.get_or_insert(next, []).push(number) }
    } else if line.route is :forwards(next) {
      callers.get_or_insert(next, []).push(number)
    }
  }

  changed = was.lines.keys().filter(number => now.ending(number) != was.ending(number))
  numbers = graph.reachable(changed, number => callers.get(number) else [])

  var dialers = Set<ServiceName>()
  for name, service in before.services {
    first = was.ending(service.dials else continue)
    first_now = now.ending(after.services.get(name)?.dials else continue)
    if first_now != first or (first is :outside(next) and numbers.has(next)) { dialers.add(name) }
  }

  Detours { numbers, dialers }
}

fn part_at(carrier: CarrierId, whole: Network) -> Network {
  lines = whole.lines.filter((_, line) => line.carrier == carrier)
  services = whole.services.filter((_, service) => service.carrier == carrier)
  Network(lines, services) catch _ { panic("a carrier's part has whole services, and no loop") }
}
