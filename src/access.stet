// Who may do what. Handlers don't test the caller themselves.
import error
import server/http { SignedIn }
import ./company { Company }
import ./party { OrgNumber, Party }
import ./state { State }

pub const operator_role = 1

pub fn party_of(state: State, caller: SignedIn<Text>) -> Party {
  if caller.role >= operator_role { return :operator }
  state.accounts.get(caller.id) else fail error.forbidden("this account has been closed")
}

pub fn permit_operator(party: Party) {
  if party is not :operator { fail error.forbidden("only the operator may do that") }
}

// Every carrier has to know who serves a number, to put calls through to it.
pub fn permit_look_up(party: Party, owner: OrgNumber) {
  if party is :company(own) and own != owner { fail error.not_found() }
}

// A company is known to itself, the operator and the carriers that serve it. Others get 404.
pub fn company(state: State, party: Party, org_number: OrgNumber) -> Company {
  found = error.found(state.companies.get(org_number))
  is_known = match party {
    :operator => true
    :company(own) => own == org_number
    :carrier(id) => found.network.lines.any((_, line) => line.carrier == id)
  }

  if not is_known { fail error.not_found() }
  found
}

// Whether a party that knows the company may see what it has with this carrier.
pub fn may_see(party: Party, carrier: Str) -> Bool { party is not :carrier(id) or id == carrier }

// Where a call ends depends on routes at the company's other carriers.
pub fn may_see_endings(party: Party) -> Bool { party is not :carrier(_) }
