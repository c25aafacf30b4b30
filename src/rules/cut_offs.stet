// Rules that keep a service from being cut off without the customer's acknowledgment.
part of rules

// `switches_begin_as_approved` has the same rule for a switch. A rollback needs no acknowledgment,
// and nor does the operator, whom `rewires_own_part` only lets add numbers.
pub fn cut_offs_named(before: State, after: State, tx: Tx) -> Bool {
  actor = before.accounts.get(tx.user_id)
  all_outside_switches(before, after, (org_number, earlier, later) => {
    tx.role >= operator_role or cuts_off_only_named(earlier, later, actor == :company(org_number))
  })
}

fn cuts_off_only_named(earlier: Company, later: Company, is_by_customer: Bool) -> Bool {
  claim result == every service, _ in earlier.network.services {
    if cut_off.is_stranded(earlier.network, later.network, service) {
      is_by_customer and later.acknowledged.has(service)
    }
  }

  cut_off.between(earlier.network, later.network)
    .all((service, _) => is_by_customer and later.acknowledged.has(service))
}

// `cut_offs_named` and `switches_begin_as_approved` judge a change as far as the company's edge.
// This judges it again, with the calls that come back followed on.
pub fn returning_calls_kept(before: State, after: State, tx: Tx) -> Bool {
  actor = before.accounts.get(tx.user_id)
  after.companies.all_changes(before.companies, (org_number, was, now) => {
    (earlier, later) = (was else return true, now else return true)
    if is_switching(before, org_number) or tx.role >= operator_role { return true }
    ways_back = before.ways_back_to(org_number, earlier.network.exits() + later.network.exits())
    if ways_back.is_empty() { return true }

    start = earlier.network.followed(ways_back) else return false
    end = later.network.followed(ways_back) else return false
    if after.transfers.find(it => it.switching, org_number) is some((_, begun)) {
      return begun.approval is some(approval)
        and covers(approval, begun.stages_done + 1, start, end)
    }

    cut_off.between(start, end)
      .all((service, _) => actor == :company(org_number) and later.acknowledged.has(service))
  })
}

// Whether the approval acknowledges all that this stage cuts off.
fn covers(approval: Approval, stage: Int, start: Network, end: Network) -> Bool {
  claim result == every service, _ in start.services {
    if cut_off.is_stranded(start, end, service) {
      approval.acknowledged.has(Acknowledgment { stage, service })
    }
  }

  cut_off.between(start, end)
    .all((service, _) => approval.acknowledged.has(Acknowledgment { stage, service }))
}

// A chain protects only its own numbers, so whoever could take one out could then drop its forward.
// A switch moves a service whole, or cuts it off.
pub fn chains_stay(before: State, after: State, tx: Tx) -> Bool {
  actor = before.accounts.get(tx.user_id)
  all_outside_switches(before, after, (org_number, earlier, later) => {
    actor == :company(org_number) or keeps_chains(earlier.network, later.network)
  })
}

fn keeps_chains(earlier: Network, later: Network) -> Bool {
  earlier.services.all((name, was) => {
    if was.kind is not :forwarding_chain { return true }
    later.services.get(name) is some(now)
      and now.kind is :forwarding_chain
      and was.numbers.all(number => now.numbers.has(number))
  })
}
