// Rules that tie an approval to the customer, and to the network and routes that they were shown.
part of rules

// The customer gives an approval between switches. Otherwise it only keeps up with the transfer's
// own switches, and can't become current again once it's out of date.
pub fn approvals_stay(before: State, after: State, tx: Tx) -> Bool {
  actor = before.accounts.get(tx.user_id)
  after.transfers.all_changes(before.transfers, (_, was, now) => {
    later = now else return true
    approval = later.approval else return was?.approval is none
    earlier = was else return false
    is_given = acts_as(:customer, later, actor) and earlier.switch is none
    (earlier.approval?.acknowledged == approval.acknowledged or is_given)
      and (earlier.approved_ways_back == later.approved_ways_back or is_given)
      and (earlier.approval?.revision == approval.revision
        or (is_current(after, later) and (is_given or is_current(before, earlier))))
  })
}

fn is_current(state: State, transfer: Transfer) -> Bool {
  revision = revision_of(state, transfer.company) else return false
  transfer.approval?.revision == revision + transfer.corrections
}

pub fn revisions_rise(before: State, after: State) -> Bool {
  after.companies.all_changes(before.companies, (_, was, now) => {
    (earlier, later) = (was else return true, now else return true)
    later.revision > earlier.revision
      or (later.revision == earlier.revision and later.network == earlier.network)
  })
}
