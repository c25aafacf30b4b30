// Finds the services that a change to a network would strand.
import json { Json }
import ./network { Kind, Network, Service }
import ./refusal { Refusal }
import ./tracing { Number, ServiceName }

// The ways in which one service is cut off. It's in at least one.
pub data CutOff {
  kind: Kind,
  is_disconnected: Bool,
  lost_numbers: List<Number>,  // Calls to these reached it, and now wouldn't.
  lost_dial: Number?,  // Its calls to this number would no longer reach whoever answered them.
}

pub CutOff is Json

pub type CutOffs = Map<ServiceName, CutOff>

pub fn between(before: Network, after: Network) -> CutOffs {
  var found = CutOffs()
  for name, service in before.services {
    remaining = after.services.get(name)
    is_disconnected = remaining?.kind != service.kind
    lost_dial = if loses_dial(before, service, after, remaining?.dials) {
      service.dials
    } else {
      none
    }

    if is_disconnected or lost_dial is not none {
      found[name] = CutOff { kind: service.kind, is_disconnected, lost_numbers: [], lost_dial }
    }
  }

  for number, _ in before.lines {
    ending = before.ending(number)
    :service(name) = ending else continue
    if after.ending(number) == ending { continue }
    kind = before.services[name].kind
    otherwise_whole = CutOff { kind, is_disconnected: false, lost_numbers: [], lost_dial: none }
    found.get_or_insert(name, otherwise_whole).lost_numbers.push(number)
  }

  found
}

fn loses_dial(before: Network, service: Service, after: Network, dials_after: Number?) -> Bool {
  answered_by = before.ending(service.dials else return false)
  if answered_by is :nowhere { return false }
  after.ending(dials_after else return true) != answered_by
}

// The customer has to name each service that's cut off, and no other. So a list of all their
// services doesn't pass for having read the consequences.
pub fn check_acknowledged(cut_offs: CutOffs, acknowledged: Set<ServiceName>) {
  if cut_offs.any((name, _) => not acknowledged.has(name)) {
    fail Refusal { reason: :unacknowledged, cut_offs }
  }

  for name in acknowledged {
    if not cut_offs.has(name) { fail Refusal { reason: :not_cut_off, service: name } }
  }
}
