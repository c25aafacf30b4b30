// Proves that a reply doesn't depend on what its caller may not know. Each function makes a reply,
// changes the secret, and makes the reply again, refusals included. Nothing calls this code.
import error
import ./access { Action }
import ./company { Company }
import ./party { CarrierId, OrgNumber, Party }
import ./refusal { Refusal }
import ./state { State }
import ./transfer { Transfer }
import ./views

type Outcome<T> = replied(T) | denied(error.Error) | refused(Refusal)

fn outcome<T>(reply: fn() -> T fails error.Error | Refusal) -> Outcome<T> {
  :replied(reply() catch e {
    return match e {
      error.Error(denial) => :denied(denial)
      Refusal(refusal) => :refused(refusal)
    }
  })
}

// To anyone who has no part in a transfer, it's as if it didn't exist. Every route under
// /transfers/:id begins with this call.
pub fn hides_transfer(
  edit state: State,
  party: Party,
  asked_id: Str,
  action: Action,
  id: Str,
) -> ProofOnly<Bool> fails nothing {
  claim result

  hidden = state.transfers.get(id) else return proof_only(true)
  before = outcome(() => access.transfer(state, party, asked_id, action))
  state.transfers.remove(id)
  after = outcome(() => access.transfer(state, party, asked_id, action))
  proof_only(access.has_part(party, hidden) or identical(before, after))
}

// Unless the old carrier has confirmed a transfer, asking for its consequences tells the new one
// nothing about any company.
pub fn hides_consequences(
  edit state: State,
  carrier: CarrierId,
  id: Str,
  org_number: OrgNumber,
  other: Company,
) -> ProofOnly<Bool> fails nothing {
  claim result

  asked = state.transfers.get(id) else return proof_only(true)
  is_unconfirmed = asked.status is :filed | :objected | :canceled
  if carrier == asked.handover.old_carrier or not is_unconfirmed { return proof_only(true) }

  before = outcome(() => views.consequences(state, :carrier(carrier), id))
  state.companies.put(org_number, other)
  after = outcome(() => views.consequences(state, :carrier(carrier), id))
  proof_only(identical(before, after))
}

// A company is hidden from other companies, and from carriers that serve none of its numbers. The
// routes that change one begin with this call.
pub fn hides_company(
  edit state: State,
  party: Party,
  asked: OrgNumber,
  org_number: OrgNumber,
) -> ProofOnly<Bool> fails nothing {
  claim result

  hidden = state.companies.get(org_number) else return proof_only(true)
  if not is_stranger(party, org_number, hidden) { return proof_only(true) }
  before = outcome(() => access.company(state, party, asked))
  state.companies.remove(org_number)
  after = outcome(() => access.company(state, party, asked))
  proof_only(identical(before, after))
}

// The same goes for reading one. From a switch's deadline on, its new carrier may be a stranger
// again.
pub fn hides_company_at(
  edit state: State,
  party: Party,
  asked: OrgNumber,
  org_number: OrgNumber,
  now: Moment,
) -> ProofOnly<Bool> fails nothing {
  claim result

  hidden = state.company_at(org_number, now) else return proof_only(true)
  if not is_stranger(party, org_number, hidden) { return proof_only(true) }
  before = outcome(() => access.company_at(state, party, asked, now))
  state.companies.remove(org_number)
  after = outcome(() => access.company_at(state, party, asked, now))
  proof_only(identical(before, after))
}

fn is_stranger(party: Party, org_number: OrgNumber, company: Company) -> Bool {
  match party {
    :operator => false
    :company(own) => own != org_number
    :carrier(id) => company.network.lines.all((_, line) => line.carrier != id)
  }
}
