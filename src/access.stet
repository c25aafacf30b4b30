// Who may do what. Handlers don't test the caller themselves.
import error
import server/http { Staff }
import server/members { Member, Members, Permission }
import ./booking { Participant }
import ./company { Company }
import ./network { Network }
import ./party { CarrierId, OrgNumber, Party }
import ./rewiring { Judgment, Rewiring }
import ./state { State }
import ./transfer { Side, Transfer }

pub const operator_role = 1  // That's the first operator's, and later ones have higher roles.

pub fn party_of(state: State, user_id: Str, role: Int) -> Party {
  if role >= operator_role { return :operator }
  party = state.accounts.get(user_id) else fail error.forbidden("this account has been closed")
  if party is :operator { panic("an operator comes only from the server's settings") }
  party
}

pub fn permit_operator(party: Party) {
  if party is not :operator { fail error.forbidden("only the operator may do that") }
}

// Each operator outranks those who were added before. The members' own order wouldn't do, since it
// goes by the clock.
pub fn next_operator_role(all: Members) -> Int {
  highest = all.list().items.map(member => member.role).max() else return operator_role
  highest + 1
}

// Only whoever runs the server can add an operator, so the newest can shut out a stolen account,
// and that can't strike back. One operator is always left.
pub fn permit_closing(operator: Staff<Text>, closed: Member, all: Members) -> Permission {
  if closed.role < operator.role { return members.as_staff(operator) }

  // Earlier releases gave every operator the same role, which `as_staff` doesn't cover.
  peers = all.list().items.filter(member => member.role == operator.role)
  own_place = peers.find_where(member => member.id == operator.id) else panic("they're signed in")
  if not peers[..own_place].any(member => member.id == closed.id) {
    fail error.forbidden("an operator's account is closed only by a newer operator")
  }

  members.allowed_by_app()
}

// Every carrier has to know who serves a number, to put calls through to it.
pub fn permit_look_up(party: Party, owner: OrgNumber) {
  if party is :company(own) and own != owner { fail error.not_found() }
}

// A company as it's stored, for a change.
pub fn company(state: State, party: Party, org_number: OrgNumber) -> Company {
  known_company(party, org_number, state.companies.get(org_number))
}

// A company as it's shown, in which a switch that's past its deadline has been rolled back.
pub fn company_at(state: State, party: Party, org_number: OrgNumber, now: Moment) -> Company {
  known_company(party, org_number, state.company_at(org_number, now))
}

// A company is known to itself, the operator and the carriers that serve it. Others get 404.
fn known_company(party: Party, org_number: OrgNumber, take row: Company?) -> Company {
  found = error.found(row)
  is_known = match party {
    :operator => true
    :company(own) => own == org_number
    :carrier(id) => found.network.lines.any((_, line) => line.carrier == id)
  }

  if not is_known { fail error.not_found() }
  found
}

// Whether a party that knows the company may see what it has with this carrier.
pub fn may_see(party: Party, carrier: Str) -> Bool { party is not :carrier(id) or id == carrier }

pub fn may_see_number(party: Party, network: Network, number: Str) -> Bool {
  party is not :carrier(id) or network.serves(id, number)
}

// Where a call ends depends on routes at the company's other carriers.
pub fn may_see_endings(party: Party) -> Bool { party is not :carrier(_) }

// For the same reason, a carrier's everyday change is judged more strictly than the customer's.
pub fn judgment_for(party: Party) -> Judgment {
  if party is :carrier(id) { :strict(id) } else { :exact }
}

// The customer may change anything of their own. A carrier may change what it serves, but can't
// acknowledge a cut-off for them.
pub fn permit_rewiring(party: Party, network: Network, change: Rewiring) {
  claim if succeeds and not change.acknowledged.is_empty() { party is :company(_) }

  match party {
    :operator => fail error.forbidden("only the customer and its carriers may do that")
    :company(_) => {}
    :carrier(id) => {
      if not change.acknowledged.is_empty() {
        fail error.forbidden("only the customer may acknowledge a cut-off")
      }

      if not stays_with(id, network, change) {
        fail error.forbidden("a carrier may change only the numbers and services that it serves")
      }
    }
  }
}

fn stays_with(carrier: Str, network: Network, change: Rewiring) -> Bool {
  for name, wanted in change.services {
    if network.services.get(name) is some(service) and service.carrier != carrier { return false }
    if wanted is some(new) and not new.numbers.all(number => network.serves(carrier, number)) {
      return false
    }
  }

  change.routes.all((number, _) => network.serves(carrier, number))
}

// A chain protects only its own numbers, so a carrier mustn't take one out. Check the cut-offs
// first, since that refusal says which calls would be lost.
pub fn permit_chain_changes(party: Party, before: Network, after: Network) {
  claim succeeds
    == (party is :company(_) or every name, was in before.services {
      if was.kind is :forwarding_chain {
        after.services.get(name) is some(now)
          and now.kind is :forwarding_chain
          and every number in was.numbers { now.numbers.has(number) }
      }
    })

  if party is :company(_) { return }
  for name, was in before.services {
    if was.kind is not :forwarding_chain { continue }
    is_kept = after.services.get(name) is some(now)
      and now.kind is :forwarding_chain
      and was.numbers.all(number => now.numbers.has(number))
    if not is_kept {
      fail error.forbidden("only the customer may take a number out of a forwarding chain")
    }
  }
}

pub fn filing_carrier(party: Party) -> CarrierId {
  :carrier(id) = party else fail error.forbidden("only the new carrier may file a transfer")
  id
}

// A party's part in one transfer, which decides what it `may` do. It's never saved. A transfer
// saves who has accepted a booking and who has confirmed a switch, and each of those has a narrower
// type, so that it can't hold the operator's acceptance or the customer's confirmation.
pub table Role | participant: Participant? | side: Side? {
  old_carrier  | :old_carrier              | :old_carrier
  new_carrier  | :new_carrier              | :new_carrier
  customer     | :customer                 | none
  operator     | none                      | none
}

pub fn role_in(transfer: Transfer, party: Party) -> Role? {
  match party {
    :operator => :operator
    :company(own) if own == transfer.company => :customer
    :carrier(id) if id == transfer.handover.old_carrier => :old_carrier
    :carrier(id) if id == transfer.handover.new_carrier => :new_carrier
    :company(_) | :carrier(_) => none
  }
}

pub type Action =
  | see
  | correct
  | answer
  | approve
  | cancel
  | book
  | accept_booking
  | begin_switch
  | confirm_switch
  | abort_switch

// Who may take each action in a transfer. Two things also depend on its status, and are in
// `permit_consequences` and `may_always_cancel`.
table may(role: Role, action: Action) -> Bool {
  _                                         | :see            => true
  :new_carrier                              | :correct        => true
  :old_carrier                              | :answer         => true
  :customer                                 | :approve        => true
  :new_carrier or :customer                 | :cancel         => true
  :new_carrier or :customer                 | :book           => true
  :old_carrier or :new_carrier or :customer | :accept_booking => true
  :new_carrier                              | :begin_switch   => true
  :old_carrier or :new_carrier              | :confirm_switch => true
  :old_carrier or :new_carrier or :customer | :abort_switch   => true
  _                                         | _               => false
}

// `participant` and `confirming_side` have an answer for everyone whom that lets through.
claim every role: Role {
  (if may(role, :book) or may(role, :accept_booking) { role.participant is not none })
    and if may(role, :confirm_switch) { role.side is not none }
}

fn denial_of(action: Action) -> error.Error {
  match action {
    :accept_booking => error.forbidden("only the customer and the two carriers accept a booking")
    :confirm_switch => error.forbidden("only the two carriers confirm a switch")
    else => error.forbidden("that's for another party to the transfer")
  }
}

// The new carrier can't cancel during a switch, but nothing may keep the customer in a transfer.
pub fn may_always_cancel(party: Party) -> Bool { party is :company(_) }

// For the claims. It doesn't call `role_in`, or a mistake there would change them too.
pub spec fn has_part(party: Party, transfer: Transfer) -> Bool {
  match party {
    :operator => true
    :company(own) => own == transfer.company
    :carrier(id) => id == transfer.handover.old_carrier or id == transfer.handover.new_carrier
  }
}

// Those who have no part in a transfer get 404, as if it didn't exist.
pub fn transfer(state: State, party: Party, id: Str, action: Action) -> Transfer {
  claim if succeeds {
    identical(state.transfers.row(id), result) and has_part(party, result)
  }

  claim if action is :see and state.transfers.row(id) is some(row) and has_part(party, row) {
    succeeds
  }

  found = error.found(state.transfers.get(id))
  role = error.found(role_in(found, party))
  if not may(role, action) { fail denial_of(action) }
  found
}

// Anyone can be named in a filing, so the new carrier learns nothing of their routing until the old
// one has confirmed it. outline.stet keeps the filing itself from telling.
pub fn permit_consequences(party: Party, transfer: Transfer) {
  if transfer.status is :filed and role_in(transfer, party) is some(:new_carrier) {
    fail error.forbidden("the old carrier hasn't confirmed this transfer yet")
  }
}

// Whose acceptance is given by a party that may book or accept a booking.
pub fn participant(party: Party, transfer: Transfer) -> Participant {
  role_in(transfer, party)?.participant else panic("`may` lets only a participant book or accept")
}

// Whose confirmation is given by a party that may confirm a switch.
pub fn confirming_side(party: Party, transfer: Transfer) -> Side {
  role_in(transfer, party)?.side else panic("`may` lets only a carrier confirm")
}
