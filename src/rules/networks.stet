// Rules about a company's numbers and routes: who serves them, who changes them, and that calls
// end.
part of rules

pub fn numbers_stay(before: State, after: State) -> Bool {
  after.companies.all_changes(before.companies, (_, was, now) => keeps_numbers(was, now))
}

fn keeps_numbers(was: Company?, now: Company?) -> Bool {
  (earlier, later) = (was else return true, now else return false)
  earlier.network.lines.all((number, _) => later.network.lines.has(number))
}

pub fn moves_by_switch(before: State, after: State) -> Bool {
  all_outside_switches(before, after, (_, earlier, later) => keeps_carriers(earlier, later))
}

fn keeps_carriers(earlier: Company, later: Company) -> Bool {
  earlier.network.lines.all(
    (number, line) => later.network.lines.get(number)?.carrier == line.carrier
  )
}

// The other rules about a company's network leave a switch to this one.
pub fn switch_is_alone(before: State, after: State) -> Bool {
  after.companies.all_changes(before.companies, (org_number, was, now) => {
    (earlier, later) = (was else return true, now else return true)
    match (switch_at(before, org_number), switch_at(after, org_number)) {
      (none, none) => true
      (none, some(begun)) => begun.earlier == earlier.network
      (some(ended), none) => later.network == ended.earlier
      (some(_), some(_)) => false
    }
  })
}

fn switch_at(state: State, org_number: Str) -> Switch? {
  (_, switching) = try state.transfers.find(it => it.switching, org_number)
  switching.switch
}

// This also judges a new company, which `all_outside_switches` would skip.
pub fn rewires_own_part(before: State, after: State, tx: Tx) -> Bool {
  actor = before.accounts.get(tx.user_id)
  after.companies.all_changes(before.companies, (org_number, was, now) => {
    later = now else return true
    earlier = was else return later.network.lines.is_empty()
    if is_in_switch(before, after, org_number) { return true }
    if tx.role >= operator_role { return only_adds_numbers(earlier.network, later.network) }
    may_rewire(actor, org_number, earlier.network, later.network)
  })
}

// No real routing changes when numbers are registered, so that needs no acknowledgment.
fn only_adds_numbers(earlier: Network, later: Network) -> Bool {
  later.services == earlier.services
    and later.lines.all(
      (number, line) => line.route == (earlier.lines.get(number)?.route else :nowhere)
    )
}

fn may_rewire(actor: Party?, org_number: OrgNumber, earlier: Network, later: Network) -> Bool {
  later.lines.all((number, _) => earlier.lines.has(number)) and match actor {
    some(:company(own)) => own == org_number
    some(:carrier(id)) => leaves_others(id, earlier, later) and leaves_others(id, later, earlier)
    else => false
  }
}

// Whether all that `one` has at other carriers is the same in `other`.
fn leaves_others(carrier: CarrierId, one: Network, other: Network) -> Bool {
  one.lines.all((number, line) => line.carrier == carrier or other.lines.get(number) == line)
    and one.services.all(
      (name, service) => service.carrier == carrier or other.services.get(name) == service
    )
}

// A rollback can't be refused, so neighbors.stet has allowed for it beforehand.
pub fn calls_end(before: State, after: State) -> Bool {
  after.companies.all_changes(before.companies, (org_number, was, now) => {
    (earlier, later) = (was else return true, now else return true)
    is_switching(before, org_number) or new_calls_end(after, earlier.network, later.network)
  })
}

// A new loop would have a new route in it, so this follows a call from each of those, from company
// to company.
fn new_calls_end(state: State, earlier: Network, later: Network) -> Bool {
  var ending = Set<Number>()
  for number, line in later.lines {
    if earlier.lines.get(number)?.route == line.route { continue }
    :outside(exit) = later.ending(number) else continue

    var path = Set<Number>(), at = exit
    while not ending.has(at) {
      if not path.add(at) { return false }
      at = passed_on_to(state, at) else break
    }

    ending.add_all(path)
  }

  true
}

// Where a call to this number leaves the company that has it, if it does.
fn passed_on_to(state: State, number: Number) -> Number? {
  owner = try state.companies.all_with_key(it => it.number, number).keys().first()
  :outside(next) =
    try state.companies.read(owner, company => company.network.ending(number)) else return none
  next
}
