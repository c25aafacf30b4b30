// Finds exactly the services that a change to a network would strand. detours.stet adds to those
// for a carrier's everyday change.
import json { Json }
import ./network { Kind, Network, Service, WaysBack }
import ./refusal { Refusal }
import ./tracing { Number, ServiceName }

// The ways in which one service is cut off. It's in at least one.
pub data CutOff {
  kind: Kind,
  is_disconnected: Bool,

  // Calls to these reached it and now wouldn't, or it's a forwarding chain whose own numbers these
  // are, and their calls would no longer end where they did. They're in the order of registration.
  lost_numbers: List<Number>,

  lost_dial: Number?,  // Its calls to this number would no longer reach whoever answered them.
}

pub CutOff is Json

pub type CutOffs = Map<ServiceName, CutOff>

// What it means for a service to be cut off. A change is judged twice: as far as the company's
// edge, and with the calls that come back followed on.
pub spec fn is_cut_off(
  before: Network,
  after: Network,
  ways_back: WaysBack,
  name: ServiceName,
) -> Bool {
  is_stranded(before, after, name)
    or (before.followed(ways_back) is some(start)
      and after.followed(ways_back) is some(end)
      and is_stranded(start, end, name))
}

// One of those judgments.
pub spec fn is_stranded(before: Network, after: Network, name: ServiceName) -> Bool {
  service = before.services.get(name) else return false
  remaining = after.services.get(name) else return true
  remaining.kind != service.kind
    or misses_calls(before, after, name)
    or diverts_chain(before, service, after)
    or (service.dials is some(dialed)
      and before.ending(dialed) is not :nowhere
      and not (remaining.dials is some(now) and is_answered_alike(before, dialed, after, now)))
}

// Whether a call to `now` ends where one to `was` did. A service of another kind is somewhere else,
// even if it has the same name.
spec fn is_answered_alike(before: Network, was: Number, after: Network, now: Number) -> Bool {
  after.ending(now) == before.ending(was)
    and if before.ending(was) is :service(name) {
      after.services.get(name)?.kind == before.services.get(name)?.kind
    }
}

spec fn misses_calls(before: Network, after: Network, name: ServiceName) -> Bool {
  any number, _ in before.lines {
    before.ending(number) is :service(reached)
      and reached == name
      and not is_answered_alike(before, number, after, number)
  }
}

spec fn diverts_chain(before: Network, service: Service, after: Network) -> Bool {
  service.kind is :forwarding_chain and any number in service.numbers {
    before.ending(number) is not :nowhere and not is_answered_alike(before, number, after, number)
  }
}

// What a customer relies on, however "cut off" is defined: each call to this service's numbers that
// got through still ends in the same place, even if it leaves the company and comes back.
pub spec fn keeps_endings(
  before: Network,
  after: Network,
  ways_back: WaysBack,
  service: Service,
) -> Bool {
  ends_alike(before, after, service)
    and if before.followed(ways_back) is some(start) and after.followed(ways_back) is some(end) {
      ends_alike(start, end, service)
    }
}

spec fn ends_alike(before: Network, after: Network, service: Service) -> Bool {
  every number in service.numbers {
    before.ending(number) is :nowhere or is_answered_alike(before, number, after, number)
  }
}

// Whether these are all the services that are cut off, and no others.
pub spec fn is_exact(found: CutOffs, before: Network, after: Network, ways_back: WaysBack) -> Bool {
  (every name, _ in before.services {
    found.has(name) == is_cut_off(before, after, ways_back, name)
  }) and every name, _ in found { before.services.has(name) }
}

// All that either judgment finds. The caller has to have ruled out a loop through other companies.
pub fn judge(before: Network, after: Network, ways_back: WaysBack) -> CutOffs {
  claim is_exact(result, before, after, ways_back)
  claim every name, service in before.services {
    service.kind is not :forwarding_chain
      or result.has(name)
      or keeps_endings(before, after, ways_back, service)
  }

  to_edge = between(before, after)
  if ways_back.is_empty() { return to_edge }

  start = before.followed(ways_back) else panic("no call loops through other companies")
  end = after.followed(ways_back) else panic("the caller has refused a new loop")
  merged(before, to_edge, between(start, end))
}

// All that's lost in either of two findings about one change.
pub fn merged(before: Network, first: CutOffs, second: CutOffs) -> CutOffs {
  claim every name, _ in before.services {
    result.has(name) == (first.has(name) or second.has(name))
  }

  claim every name, _ in result { before.services.has(name) }

  var found = CutOffs()
  for name, service in before.services {
    var lost = copy (first.get(name) else second.get(name) else continue)
    if second.get(name) is some(more) {
      lost.lost_numbers = before.in_order(lost.lost_numbers + more.lost_numbers)

      // `more` may have the number that the call comes back to, and not the one that's dialed.
      if more.lost_dial is not none { lost.lost_dial = service.dials }
    }

    found[name] = lost
  }

  found
}

// What one judgment finds.
pub fn between(before: Network, after: Network) -> CutOffs {
  claim every name, _ in before.services { result.has(name) == is_stranded(before, after, name) }
  claim every name, _ in result { before.services.has(name) }

  lost = lost_numbers(before, after)
  var found = CutOffs()
  for name, service in before.services {
    remaining = after.services.get(name)
    is_disconnected = remaining?.kind != service.kind
    has_lost_dial =
      service.dials is some(dialed) and is_lost(before, dialed, after, remaining?.dials)
    diverted = diverted_numbers(before, service, after)
    if is_disconnected or has_lost_dial or lost.has(name) or not diverted.is_empty() {
      found[name] = CutOff {
        kind: service.kind,
        is_disconnected,
        lost_numbers: before.in_order((lost.get(name) else []) + diverted),
        lost_dial: if has_lost_dial { service.dials } else { none },
      }
    }
  }

  found
}

// For each service that loses any, the numbers whose calls no longer reach it.
fn lost_numbers(before: Network, after: Network) -> Map<ServiceName, List<Number>> {
  claim every name, _ in before.services {
    if misses_calls(before, after, name) { result.has(name) }
  }

  claim every name, _ in result { misses_calls(before, after, name) }

  var lost = Map<ServiceName, List<Number>>()
  for number, _ in before.lines {
    invariant every name, _ in lost { misses_calls(before, after, name) }
    invariant every done, _ in before.lines {
      if not _rest.has(done)
          and before.ending(done) is :service(name)
          and not is_answered_alike(before, done, after, done) {
        lost.has(name)
      }
    }

    if before.ending(number) is :service(name) and is_lost(before, number, after, number) {
      lost.get_or_insert(name, []).push(number)
    }
  }

  lost
}

// A forwarding chain passes its calls on, so it depends on wherever they end.
fn diverted_numbers(before: Network, service: Service, after: Network) -> List<Number> {
  claim result.is_empty() != diverts_chain(before, service, after)

  if service.kind is not :forwarding_chain { return [] }
  service.numbers.keys().filter(number => is_lost(before, number, after, number))
}

// Whether a call to `was` got through, and one to `now` wouldn't reach whoever answered it.
fn is_lost(before: Network, was: Number, after: Network, now: Number?) -> Bool {
  ending = before.ending(was)
  if ending is :nowhere { return false }
  if after.ending(now else return true) != ending { return true }
  ending is :service(name) and after.services.get(name)?.kind != before.services.get(name)?.kind
}

// The customer has to name each service that's cut off, and no other. So a list of all their
// services doesn't pass for having read the consequences.
pub fn check_acknowledged(cut_offs: CutOffs, acknowledged: Set<ServiceName>) {
  claim succeeds
    == (cut_offs.all((name, _) => acknowledged.has(name))
      and acknowledged.all(name => cut_offs.has(name)))
  claim if fails refusal {
    refusal.cut_offs is none or identical(refusal.cut_offs, cut_offs)
  }

  if cut_offs.any((name, _) => not acknowledged.has(name)) {
    fail Refusal { reason: :unacknowledged, cut_offs }
  }

  for name in acknowledged {
    if not cut_offs.has(name) { fail Refusal { reason: :not_cut_off, service: name } }
  }
}

// Whether each service loses only what it was shown to lose.
pub spec fn takes_no_more(cut_offs: CutOffs, shown: CutOffs) -> Bool {
  every name, lost in cut_offs {
    shown.get(name) is some(was)
      and (lost.lost_dial is none or lost.lost_dial == was.lost_dial)
      and every number in lost.lost_numbers { was.lost_numbers.has(number) }
  }
}

// An acknowledgment covers only what its service was to lose when it was given.
pub fn check_no_worse(cut_offs: CutOffs, approved: CutOffs) {
  claim succeeds == takes_no_more(cut_offs, approved)
  claim if fails refusal {
    refusal.reason is :unacknowledged and identical(refusal.cut_offs, cut_offs)
  }

  for name, lost in cut_offs {
    is_covered = approved.get(name) is some(shown)
      and (lost.lost_dial is none or lost.lost_dial == shown.lost_dial)
      and Set.of(shown.lost_numbers).has_all(Set.of(lost.lost_numbers))
    if not is_covered { fail Refusal { reason: :unacknowledged, cut_offs } }
  }
}
