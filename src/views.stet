// What each party is shown of companies and transfers. Their GET routes only send what these
// functions return, so that their claims and those in privacy.stet cover the replies. A refused
// everyday change is cut down here too.
import json { Json }
import ./access { has_part }
import ./booking { Booking, Participant }
import ./cut_off { CutOff, CutOffs }
import ./forecast { Outcome }
import ./network { Kind, Network, Service }
import ./party { CarrierId, OrgNumber, Party }
import ./refusal { Refusal }
import ./stage { Handover, Stage, routes_in }
import ./state { State, list_key }
import ./tracing { Ending, Number, Route, ServiceName }
import ./transfer { Approval, Objection, Rollback, Side, Status, Transfer }

pub data LineView { carrier: CarrierId, route: Route, ends: Ending? }

pub data CompanyView {
  org_number: OrgNumber,
  name: Text,
  numbers: Map<Number, LineView>,
  services: Map<ServiceName, Service>,
  groups: List<List<Number>>,
}

pub CompanyView is Json

pub fn company(state: State, party: Party, org_number: OrgNumber, now: Moment) -> CompanyView {
  claim if succeeds and party is :company(own) { own == org_number }
  claim if succeeds and party is :carrier(id) {
    state.company_at(org_number, now) is some(found) and shows_only(result, id, found.network)
  }

  found = access.company_at(state, party, org_number, now)
  network = found.network
  numbers = visible_lines(party, network)
  services = network.services.filter((_, service) => access.may_see(party, service.carrier))
  groups = visible_groups(party, network)
  CompanyView { org_number, name: found.name, numbers, services, groups }
}

// Whether the view has only what this carrier serves, and doesn't say where any call ends.
spec fn shows_only(view: CompanyView, carrier: CarrierId, network: Network) -> Bool {
  (every number, line in view.numbers { network.serves(carrier, number) and line.ends is none })
    and (every _, service in view.services { service.carrier == carrier })
    and every group in view.groups {
      every number in group { network.serves(carrier, number) }
    }
}

fn visible_lines(party: Party, network: Network) -> Map<Number, LineView> {
  claim if party is :carrier(id) {
    every number, line in result { network.serves(id, number) and line.ends is none }
  }

  var numbers = Map<Number, LineView>()
  for number, line in network.lines {
    if not access.may_see(party, line.carrier) { continue }
    ends = if access.may_see_endings(party) { some(network.ending(number)) } else { none }
    numbers[number] = LineView { carrier: line.carrier, route: line.route, ends }
  }

  numbers
}

fn visible_groups(party: Party, network: Network) -> List<List<Number>> {
  claim if party is :carrier(id) {
    every group in result {
      every number in group { network.serves(id, number) }
    }
  }

  network.groups()
    .filter(group => group.all(number => access.may_see(party, network.lines[number].carrier)))
}

// An everyday change is refused for what it does anywhere in the network, but a carrier is told
// only of its own part.
pub fn refusal_of_change(party: Party, network: Network, whole: Refusal) -> Refusal {
  claim if party is :carrier(id) { tells_only(result, id, network) }

  is_service_hidden = whole.service is some(name)
    and network.services.get(name) is some(service)
    and not access.may_see(party, service.carrier)

  is_number_hidden = whole.reason is :forwarding_loop
    and whole.number is some(number)
    and not access.may_see_number(party, network, number)

  Refusal {
    ..whole,
    number: if is_number_hidden { none } else { whole.number },
    service: if is_service_hidden { none } else { whole.service },
    cut_offs: whole.cut_offs.map(all => visible_cut_offs(party, network, all)),
  }
}

fn visible_cut_offs(party: Party, network: Network, all: CutOffs) -> CutOffs {
  claim if party is :carrier(id) { lists_only(result, id, network) }
  claim every name, _ in result { all.has(name) }

  var visible = CutOffs()
  for name, lost in all {
    if not access.may_see(party, network.services[name].carrier) { continue }
    lost_numbers =
      lost.lost_numbers.filter(number => access.may_see(party, network.lines[number].carrier))
    visible[name] = CutOff { ..lost, lost_numbers }
  }

  visible
}

// Whether the refusal names no service at another carrier, and no lost or looping number there.
pub spec fn tells_only(refusal: Refusal, carrier: CarrierId, network: Network) -> Bool {
  (if refusal.service is some(name) and network.services.get(name) is some(service) {
    service.carrier == carrier
  })
    and (if refusal.reason is :forwarding_loop and refusal.number is some(number) {
      network.serves(carrier, number)
    })
    and if refusal.cut_offs is some(listed) { lists_only(listed, carrier, network) }
}

spec fn lists_only(cut_offs: CutOffs, carrier: CarrierId, network: Network) -> Bool {
  every name, lost in cut_offs {
    network.services.get(name)?.carrier == carrier
      and every number in lost.lost_numbers { network.serves(carrier, number) }
  }
}

pub data SwitchView { id: Int, stage: Int, deadline: Moment, confirmed_by: Side? }

pub data BookingView {
  id: Int,
  stage: Int,
  opens: Moment,
  closes: Moment,
  accepted_by: List<Participant>,
  is_agreed: Bool,
}

pub fn booking_view(stage: Int, shown: Booking) -> BookingView {
  BookingView {
    id: shown.id,
    stage,
    opens: shown.window.opens,
    closes: shown.window.closes,
    accepted_by: Participant.all.filter(participant => shown.accepted_at.has(participant)),
    is_agreed: shown.is_agreed(),
  }
}

pub data TransferView {
  id: Text,
  company: OrgNumber,
  old_carrier: CarrierId,
  new_carrier: CarrierId,
  filed_at: Moment,
  status: Status,
  objection: Objection?,
  approval: Approval?,
  supports: Set<Kind>,
  stages: List<Stage>,
  stages_done: Int,
  bookings: List<BookingView>,
  switch: SwitchView?,
  last_rollback: Rollback?,
}

pub TransferView is Json

pub fn view_of(id: Str, shown: Transfer) -> TransferView {
  TransferView {
    id,
    company: shown.company,
    old_carrier: shown.handover.old_carrier,
    new_carrier: shown.handover.new_carrier,
    filed_at: shown.filed_at,
    status: shown.status,
    objection: shown.objection,
    approval: shown.approval,
    supports: shown.handover.supports,
    stages: shown.stages,
    stages_done: shown.stages_done,
    bookings: shown.bookings
      .map((stage, each) => booking_view(stage, each))
      .sorted_by(it => it.stage),
    switch: shown.switch.map(switch => SwitchView {
      id: switch.id,
      stage: shown.stages_done + 1,
      deadline: switch.deadline,
      confirmed_by: switch.confirmed_by,
    }),
    last_rollback: shown.last_rollback,
  }
}

pub fn transfer(state: State, party: Party, id: Str) -> TransferView {
  view_of(id, access.transfer(state, party, id, :see))
}

pub data Summary {
  id: Text,
  company: OrgNumber,
  old_carrier: CarrierId,
  new_carrier: CarrierId,
  status: Status,
}

pub data Listing { transfers: List<Summary>, next: Text? }
pub Listing is Json

pub fn list(state: State, party: Party, status: Status?, from: Str, limit: Int) -> Listing {
  claim if succeeds {
    every listed in result.transfers {
      state.transfers.row(listed.id) is some(row) and has_part(party, row)
    }
  }

  rows = state.transfers.all_with_key(it => it.list, list_key(party, status))
  page = rows.reversed().page(from, limit, (id, row) => {
    _ = try access.role_in(row, party)
    Handover { old_carrier, new_carrier, .. } = row.handover
    Summary { id, company: row.company, old_carrier, new_carrier, status: row.status }
  })

  Listing { transfers: page.items, next: page.next }
}

pub data Consequences { revision: Int, stages: List<Outcome> }
pub Consequences is Json

pub fn consequences(state: State, party: Party, id: Str) -> Consequences {
  found = access.transfer(state, party, id, :see)
  access.permit_consequences(party, found)
  owner = state.company_of(found)
  neighbors = state.neighbors_of(found.company, routes_in(found.stages))
  Consequences { revision: found.revision(owner), stages: found.consequences(owner, neighbors) }
}
