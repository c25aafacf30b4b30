// What every change to the stored data has to obey, whichever route or job makes it. The routes
// refuse such changes themselves, so these are for the day that one has a bug. That's why they
// share no helpers with the routes, except `cut_off.between`, which is proved exact.
import server/saved_state { Tx }
import ./access { operator_role }
import ./company { Company }
import ./cut_off
import ./effect
import ./network { Network }
import ./party { CarrierId, OrgNumber, Party }
import ./state { State }
import ./tracing { Number }
import ./transfer { Acknowledgment, Switch, Transfer }

pub fn guard(before: State, after: State, edit tx: Tx) {
  // A new table won't compile until it's listed here. Give it a rule, or write `name: _`.
  State { accounts, carriers, companies, transfers } = after
  actor = before.accounts.get(tx.user_id)

  // The other rules rely on whom an account acts for.
  accounts_stay = accounts.all_changes(
    before.accounts,
    (_, was, now) => tx.role >= operator_role and (was is none or now is none or now == was),
  )
  tx.guard_rule(
    "only the operator opens or closes an account, and it keeps its party",
    accounts_stay,
  )

  carriers_stay = carriers.all_changes(before.carriers, (_, _, now) => now is not none)
  tx.guard_rule("a carrier is never removed", carriers_stay)

  numbers_stay = companies.all_changes(before.companies, (_, was, now) => keeps_numbers(was, now))
  tx.guard_rule("a number is never left without a carrier", numbers_stay)

  moves_by_switch = companies.all_changes(before.companies, (org_number, was, now) => {
    (earlier, later) = (was else return true, now else return true)
    match (switch_at(before, org_number), switch_at(after, org_number)) {
      (none, none) => keeps_carriers(earlier, later)
      (none, some(begun)) => begun.earlier == earlier.network
      (some(ended), none) => later.network == ended.earlier
      (some(_), some(_)) => false
    }
  })

  tx.guard_rule("only a switch changes a number's carrier, and nothing interferes", moves_by_switch)

  // The rules above and below say what a switch and its rollback may do.
  is_authorized = companies.all_changes(before.companies, (org_number, was, now) => {
    later = now else return true
    earlier = was else return later.network.lines.is_empty()
    if switch_at(before, org_number) is not none or switch_at(after, org_number) is not none {
      return true
    }

    if tx.role >= operator_role { return only_adds_numbers(earlier.network, later.network) }
    may_rewire(actor, org_number, earlier, later)
  })

  tx.guard_rule(
    "only the customer cuts a service off, by naming it, and a carrier changes only its own part",
    is_authorized,
  )

  // A rollback can't be refused, so neighbors.stet has allowed for it beforehand.
  calls_end = companies.all_changes(before.companies, (org_number, was, now) => {
    (earlier, later) = (was else return true, now else return true)
    switch_at(before, org_number) is not none
      or new_calls_end(after, earlier.network, later.network)
  })

  tx.guard_rule("no call is forwarded in a loop through other companies", calls_end)

  terms_stay = transfers.all_changes(before.transfers, (_, was, now) => keeps_terms(was, now))
  tx.guard_rule("a transfer keeps the terms that it was filed with", terms_stay)

  has_consents = transfers.all_changes(before.transfers, (_, was, now) => {
    has_consent(was, now else return true, actor)
  })

  tx.guard_rule("each step of a transfer is taken in turn, by its own party", has_consents)

  ends_well = transfers.all_changes(before.transfers, (_, was, now) => {
    (earlier, later) = (was else return true, now else return true)
    switch = earlier.switch else return later.stages_done == earlier.stages_done
    if later.stages_done != earlier.stages_done {
      return tx.now < switch.deadline
        and is_second_confirmation(earlier, switch, actor)
        and later.stages_done == earlier.stages_done + 1
        and later.status
          == if later.stages_done == later.stages.size { :completed } else { :approved }
    }

    if later.switch is some(still) {
      return still.earlier == switch.earlier and still.deadline == switch.deadline
    }

    later.status is :approved
      and (tx.now >= switch.deadline or is_party(earlier, actor))
      and companies.get(later.company)?.network == switch.earlier
  })

  tx.guard_rule("both carriers confirm a switch in time, or it's undone", ends_well)

  begins_well = transfers.all_changes(before.transfers, (_, was, now) => {
    (earlier, later) = (was else return true, now else return true)
    if earlier.switch is not none { return true }
    switch = later.switch else return true
    start = before.companies.get(later.company) else return false
    end = companies.get(later.company) else return false
    switch.earlier == start.network
      and switch.deadline <= tx.now + 1h
      and is_approved_stage(earlier, start, end)
  })

  tx.guard_rule("a switch carries out the stage that was approved, and nothing else", begins_well)

  approvals_stay = transfers.all_changes(before.transfers, (_, was, now) => {
    later = now else return true
    approval = later.approval else return true
    (was?.approval?.acknowledged == approval.acknowledged or actor == :company(later.company))
      and (was?.approval?.revision == approval.revision
        or companies.get(later.company)?.revision == approval.revision)
  })

  tx.guard_rule("an approval is the customer's own, and of the current network", approvals_stay)

  revisions_rise = companies.all_changes(before.companies, (_, was, now) => {
    (earlier, later) = (was else return true, now else return true)
    later.revision > earlier.revision
      or (later.revision == earlier.revision and later.network == earlier.network)
  })

  tx.guard_rule("a network that changes gets a new revision", revisions_rise)
}

fn is_approved_stage(approved: Transfer, start: Company, end: Company) -> Bool {
  approval = approved.approval else return false
  next = approved.stages.get(approved.stages_done) else return false
  approval.revision == start.revision
    and effect.is_carried_out(next, approved.handover, start.network, end.network)
    and cut_off.between(start.network, end.network).all((service, _) => {
      approval.acknowledged.has(Acknowledgment { stage: approved.stages_done + 1, service })
    })
}

fn switch_at(state: State, org_number: Str) -> Switch? {
  (_, switching) = try state.transfers.find(it => it.switching, org_number)
  switching.switch
}

fn keeps_numbers(was: Company?, now: Company?) -> Bool {
  (earlier, later) = (was else return true, now else return false)
  earlier.network.lines.all((number, _) => later.network.lines.has(number))
}

fn keeps_carriers(earlier: Company, later: Company) -> Bool {
  earlier.network.lines.all(
    (number, line) => later.network.lines.get(number)?.carrier == line.carrier
  )
}

// No real routing changes when numbers are registered, so that needs no acknowledgment.
fn only_adds_numbers(earlier: Network, later: Network) -> Bool {
  later.services == earlier.services
    and later.lines.all(
      (number, line) => line.route == (earlier.lines.get(number)?.route else :nowhere)
    )
}

fn may_rewire(actor: Party?, org_number: OrgNumber, earlier: Company, later: Company) -> Bool {
  if not later.network.lines.all((number, _) => earlier.network.lines.has(number)) { return false }
  cut_offs = cut_off.between(earlier.network, later.network)
  match actor {
    some(:company(own)) =>
      own == org_number and cut_offs.all((service, _) => later.acknowledged.has(service))
    some(:carrier(id)) => cut_offs.is_empty()
      and leaves_others(id, earlier.network, later.network)
      and leaves_others(id, later.network, earlier.network)
    else => false
  }
}

// Whether all that `one` has at other carriers is the same in `other`.
fn leaves_others(carrier: CarrierId, one: Network, other: Network) -> Bool {
  one.lines.all((number, line) => line.carrier == carrier or other.lines.get(number) == line)
    and one.services.all(
      (name, service) => service.carrier == carrier or other.services.get(name) == service
    )
}

// A new loop would have a new route in it, so this follows a call from each of those, from company
// to company.
fn new_calls_end(state: State, earlier: Network, later: Network) -> Bool {
  var ending = Set<Number>()
  for number, line in later.lines {
    if earlier.lines.get(number)?.route == line.route { continue }
    :outside(exit) = later.ending(number) else continue

    var path = Set<Number>(), at = exit
    while not ending.has(at) {
      if not path.add(at) { return false }
      at = passed_on_to(state, at) else break
    }

    ending.add_all(path)
  }

  true
}

// Where a call to this number leaves the company that has it, if it does.
fn passed_on_to(state: State, number: Number) -> Number? {
  owner = try state.companies.all_with_key(it => it.number, number).keys().first()
  :outside(next) =
    try state.companies.read(owner, company => company.network.ending(number)) else return none
  next
}

fn keeps_terms(was: Transfer?, now: Transfer?) -> Bool {
  (earlier, later) = (was else return true, now else return false)
  later.company == earlier.company
    and later.handover == earlier.handover
    and later.stages == earlier.stages
}

fn has_consent(was: Transfer?, later: Transfer, actor: Party?) -> Bool {
  is_old = actor == :carrier(later.handover.old_carrier)
  is_new = actor == :carrier(later.handover.new_carrier)
  is_customer = actor == :company(later.company)
  earlier = was else return later.status is :filed and is_new
  match (earlier.status, later.status) {
    (:filed, :confirmed | :objected) => is_old
    (:confirmed | :approved, :approved) => is_customer
    (:filed | :confirmed | :approved, :canceled) => is_new or is_customer
    (:approved, :switching) => is_new and later.switch?.confirmed_by is none
    (:switching, :switching) => match later.switch?.confirmed_by {
      some(:old_carrier) => is_old
      some(:new_carrier) => is_new
      none => false
    }
    (:switching, :approved | :completed) => true  // The next rule says how a switch may end.
    else => false
  }
}

fn is_party(transfer: Transfer, actor: Party?) -> Bool {
  actor == :company(transfer.company)
    or actor == :carrier(transfer.handover.old_carrier)
    or actor == :carrier(transfer.handover.new_carrier)
}

fn is_second_confirmation(switching: Transfer, switch: Switch, actor: Party?) -> Bool {
  match switch.confirmed_by {
    some(:old_carrier) => actor == :carrier(switching.handover.new_carrier)
    some(:new_carrier) => actor == :carrier(switching.handover.old_carrier)
    none => false
  }
}
