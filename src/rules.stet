// What every change to the stored data has to obey, whichever route or job makes it. The routes
// refuse such changes themselves, so these are for the day that one has a bug. That's why they
// keep helpers of their own, and share only these:
// - `cut_off.between` and `Network.ending`, which are proved exact
// - `allowance.is_used_up`
// - `Transfer.taken_windows` and `State.windows_taken`
// - `Network.exits`, `Network.followed` and `State.ways_back_to`, for the calls that come back
// - `Transfer.with_routes_of` and `Transfer.with_bookings_of`, which no route calls. They're in
//   transfer.stet's parts because they have to see a private field.
//
// Each part has one subject's rules, each followed by its helpers. This file has those about
// accounts and carriers, and the helpers that several parts use. state/enforcing.stet lists them
// all, and says which are proved.
part rules/networks, rules/cut_offs, rules/steps, rules/approvals, rules/bookings, rules/switches

import server/saved_state { Tx }
import ./access { operator_role }
import ./allowance
import ./booking { Booking, Participant }
import ./company { Company }
import ./cut_off
import ./effect
import ./network { Network }
import ./party { CarrierId, OrgNumber, Party }
import ./state { State }
import ./tracing { Number }
import ./transfer { Acknowledgment, Approval, Switch, Transfer }

// The other rules rely on whom an account acts for.
pub fn accounts_stay(before: State, after: State, tx: Tx) -> Bool {
  after.accounts.all_changes(
    before.accounts,
    (_, was, now) => tx.role >= operator_role
      and now is not some(:operator)
      and (was is none or now is none or now == was),
  )
}

pub fn carriers_stay(before: State, after: State) -> Bool {
  after.carriers.all_changes(before.carriers, (_, _, now) => now is not none)
}

// `actor` is the party whose account makes the change. A job or an operator has none.
fn acts_as(participant: Participant, transfer: Transfer, actor: Party?) -> Bool {
  match participant {
    :customer => actor == :company(transfer.company)
    :new_carrier => actor == :carrier(transfer.handover.new_carrier)
    :old_carrier => actor == :carrier(transfer.handover.old_carrier)
  }
}

fn is_party(transfer: Transfer, actor: Party?) -> Bool {
  acts_as(:customer, transfer, actor)
    or acts_as(:old_carrier, transfer, actor)
    or acts_as(:new_carrier, transfer, actor)
}

// Whether this holds of each company that was edited outside a switch.
fn all_outside_switches(
  before: State,
  after: State,
  holds: fn(OrgNumber, Company, Company) -> Bool,
) -> Bool {
  after.companies.all_changes(before.companies, (org_number, was, now) => {
    (earlier, later) = (was else return true, now else return true)
    is_in_switch(before, after, org_number) or holds(org_number, earlier, later)
  })
}

// Whether the company's switch begins, goes on or ends in this change.
fn is_in_switch(before: State, after: State, org_number: Str) -> Bool {
  is_switching(before, org_number) or is_switching(after, org_number)
}

fn is_switching(state: State, org_number: Str) -> Bool {
  state.transfers.count_by(it => it.switching, org_number) > 0
}

fn revision_of(state: State, org_number: OrgNumber) -> Int? {
  state.companies.read(org_number, company => company.revision)
}
