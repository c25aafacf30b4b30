// The stricter judgment of a carrier's everyday change. If that were judged only by where calls
// end, a carrier could try guesses at another's forwards, and be let through for the right one. So
// a call also counts as lost if it takes a detour: if it wouldn't pass the same numbers as before,
// in order, leaving aside the company's numbers that this carrier serves.
import graph
import ./cut_off { CutOff, CutOffs }
import ./network { Network, WaysBack }
import ./party { CarrierId }
import ./tracing { Ending, Number, ServiceName, Trace }

// All that `cut_off.judge` finds, and all that's lost by a detour. The change has to keep to the
// carrier's own part. Detours are found twice too: as far as the company's edge, and followed on.
pub fn judge(carrier: CarrierId, before: Network, after: Network, ways_back: WaysBack) -> CutOffs {
  claim every name, _ in before.services {
    if cut_off.is_cut_off(before, after, ways_back, name) { result.has(name) }
  }

  claim every name, service in before.services {
    service.kind is not :forwarding_chain
      or result.has(name)
      or cut_off.keeps_endings(before, after, ways_back, service)
  }

  own = OwnChange { before: own_part(carrier, before), after: own_part(carrier, after) }
  to_edge = between(before, after, made_by(own, before, after, Map()))
  if ways_back.is_empty() { return to_edge }

  start = before.followed(ways_back) else panic("no call loops through other companies")
  end = after.followed(ways_back) else panic("the caller has refused a new loop")
  cut_off.merged(before, to_edge, between(start, end, made_by(own, before, after, ways_back)))
}

// What one judgment finds exactly, and what its detours add.
fn between(before: Network, after: Network, detours: Detours) -> CutOffs {
  claim every name, _ in before.services {
    if cut_off.is_stranded(before, after, name) { result.has(name) }
  }

  exact = cut_off.between(before, after)
  added = detours.losses_between(before, after)
  if added.is_empty() { exact } else { cut_off.merged(before, exact, added) }
}

// The calls to the carrier's numbers, traced as though those were the whole company. So here a call
// ends at the first number on its way that isn't the carrier's.
data OwnPart { traces: Map<Number, Trace> }
data OwnChange { before: OwnPart, after: OwnPart }

fn own_part(carrier: CarrierId, whole: Network) -> OwnPart {
  lines = whole.lines.filter((_, line) => line.carrier == carrier)
  OwnPart { traces: tracing.trace_all(lines) catch _ { panic("a part of a network has no loop") } }
}

fn OwnPart.ending(self, number: Number) -> Ending {
  @traces.get(number)?.ending else :outside(number)
}

// The calls that take a detour. It may also have calls that would end somewhere else.
data Detours {
  numbers: Set<Number>,       // Calls to these.
  dialers: Set<ServiceName>,  // Calls from these.
}

// Every other number passes a call on as it did, so a detour can only start at one of the carrier's
// own that now hands its calls to someone else. Each call that came to such a number takes it.
//
// To follow each number's call forwards would take the square of a long chain's length. So this
// walks backwards from where the detours start, and passes each number once.
fn made_by(own: OwnChange, before: Network, after: Network, ways_back: WaysBack) -> Detours {
  starts = own.before.traces.keys().filter(it => own.after.ending(it) != own.before.ending(it))
  callers = callers_in(before, own.before, ways_back)
  numbers = graph.reachable(starts, number => callers.get(number) else [])

  var dialers = Set<ServiceName>()
  for name, service in before.services {
    first = own.before.ending(service.dials else continue)
    first_now = own.after.ending(after.services.get(name)?.dials else continue)
    if first_now != first or (first is :outside(next) and numbers.has(next)) { dialers.add(name) }
  }

  Detours { numbers, dialers }
}

// A route says only where a call goes next, so the walk backwards needs this: for each number,
// those that hand their calls to it. The carrier's own hand them straight to the first that isn't
// its own, since their way there may change freely.
fn callers_in(whole: Network, own: OwnPart, ways_back: WaysBack) -> Map<Number, List<Number>> {
  var callers = Map<Number, List<Number>>()
  for exit, back in ways_back { callers.get_or_insert(back, []).push(exit) }
  for number, line in whole.lines {
    if own.traces.has(number) {
      if own.ending(number) is :outside(next) { callers.get_or_insert(next, []).push(number) }
    } else if line.route is :forwards(next) {
      callers.get_or_insert(next, []).push(number)
    }
  }

  callers
}

// What each service loses by these calls alone. The exact judgment has those that end somewhere
// new.
fn Detours.losses_between(self, before: Network, after: Network) -> CutOffs {
  detoured =
    @numbers.filter(it => gets_through(before, it) and after.ending(it) == before.ending(it))
  var answered = Map<ServiceName, List<Number>>()
  for number in detoured {
    if before.ending(number) is :service(name) { answered.get_or_insert(name, []).push(number) }
  }

  var found = CutOffs()
  for name, service in before.services {
    var lost = copy (answered.get(name) else [])
    if service.kind is :forwarding_chain {
      for number in service.numbers {
        if detoured.has(number) { lost.push(number) }
      }
    }

    has_lost_dial =
      @dialers.has(name) and service.dials is some(dialed) and gets_through(before, dialed)
    if lost.is_empty() and not has_lost_dial { continue }
    found[name] = CutOff {
      kind: service.kind,
      is_disconnected: false,
      lost_numbers: before.in_order(lost),
      lost_dial: if has_lost_dial { service.dials } else { none },
    }
  }

  found
}

fn gets_through(network: Network, number: Number) -> Bool { network.ending(number) is not :nowhere }
