// What every change to the stored data has to obey, whichever route or job makes it. The routes
// refuse such changes themselves, so these are for the day that one has a bug. That's why they
// keep helpers of their own, and share only these:
// - `cut_off.between` and `Network.ending`, which are proved exact
// - `allowance.is_used_up`
// - `Transfer.taken_windows` and `State.windows_taken`
// - `Network.exits`, `Network.followed` and `State.ways_back_to`, for the calls that come back
// - `Transfer.with_routes_of` and `Transfer.with_bookings_of`, which no route calls. They're in
//   transfer.stet's parts because they have to see a private field.
import server/saved_state { Tx }
import ./access { operator_role }
import ./allowance
import ./booking { Booking, Participant }
import ./company { Company }
import ./cut_off
import ./effect
import ./network { Network }
import ./party { CarrierId, OrgNumber, Party }
import ./state { State }
import ./tracing { Number }
import ./transfer { Acknowledgment, Approval, Switch, Transfer }

// The other rules rely on whom an account acts for.
pub fn accounts_stay(before: State, after: State, tx: Tx) -> Bool {
  after.accounts.all_changes(
    before.accounts,
    (_, was, now) => tx.role >= operator_role
      and now is not some(:operator)
      and (was is none or now is none or now == was),
  )
}

pub fn carriers_stay(before: State, after: State) -> Bool {
  after.carriers.all_changes(before.carriers, (_, _, now) => now is not none)
}

pub fn numbers_stay(before: State, after: State) -> Bool {
  after.companies.all_changes(before.companies, (_, was, now) => keeps_numbers(was, now))
}

pub fn moves_by_switch(before: State, after: State) -> Bool {
  all_outside_switches(before, after, (_, earlier, later) => keeps_carriers(earlier, later))
}

// The other rules about a company's network leave a switch to this one.
pub fn switch_is_alone(before: State, after: State) -> Bool {
  after.companies.all_changes(before.companies, (org_number, was, now) => {
    (earlier, later) = (was else return true, now else return true)
    match (switch_at(before, org_number), switch_at(after, org_number)) {
      (none, none) => true
      (none, some(begun)) => begun.earlier == earlier.network
      (some(ended), none) => later.network == ended.earlier
      (some(_), some(_)) => false
    }
  })
}

// `switches_begin_as_approved` has the same rule for a switch. A rollback needs no acknowledgment,
// and nor does the operator, whom `rewires_own_part` only lets add numbers.
pub fn cut_offs_named(before: State, after: State, tx: Tx) -> Bool {
  actor = before.accounts.get(tx.user_id)
  all_outside_switches(before, after, (org_number, earlier, later) => {
    tx.role >= operator_role or cuts_off_only_named(earlier, later, actor == :company(org_number))
  })
}

// A chain protects only its own numbers, so whoever could take one out could then drop its forward.
// A switch moves a service whole, or cuts it off.
pub fn chains_stay(before: State, after: State, tx: Tx) -> Bool {
  actor = before.accounts.get(tx.user_id)
  all_outside_switches(before, after, (org_number, earlier, later) => {
    actor == :company(org_number) or keeps_chains(earlier.network, later.network)
  })
}

pub fn rewires_own_part(before: State, after: State, tx: Tx) -> Bool {
  actor = before.accounts.get(tx.user_id)
  starts_empty = after.companies.all_changes(before.companies, (_, was, now) => {
    was is not none or now is not some(added) or added.network.lines.is_empty()
  })

  starts_empty and all_outside_switches(before, after, (org_number, earlier, later) => {
    if tx.role >= operator_role { return only_adds_numbers(earlier.network, later.network) }
    may_rewire(actor, org_number, earlier.network, later.network)
  })
}

// A rollback can't be refused, so neighbors.stet has allowed for it beforehand.
pub fn calls_end(before: State, after: State) -> Bool {
  after.companies.all_changes(before.companies, (org_number, was, now) => {
    (earlier, later) = (was else return true, now else return true)
    is_switching(before, org_number) or new_calls_end(after, earlier.network, later.network)
  })
}

// `cut_offs_named` and `switches_begin_as_approved` judge a change as far as the company's edge.
// This judges it again, with the calls that come back followed on.
pub fn returning_calls_kept(before: State, after: State, tx: Tx) -> Bool {
  actor = before.accounts.get(tx.user_id)
  after.companies.all_changes(before.companies, (org_number, was, now) => {
    (earlier, later) = (was else return true, now else return true)
    if is_switching(before, org_number) or tx.role >= operator_role { return true }
    ways_back = before.ways_back_to(org_number, earlier.network.exits() + later.network.exits())
    if ways_back.is_empty() { return true }

    start = earlier.network.followed(ways_back) else return false
    end = later.network.followed(ways_back) else return false
    if after.transfers.find(it => it.switching, org_number) is some((_, begun)) {
      return begun.approval is some(approval)
        and covers(approval, begun.stages_done + 1, start, end)
    }

    cut_off.between(start, end)
      .all((service, _) => actor == :company(org_number) and later.acknowledged.has(service))
  })
}

pub fn terms_stay(before: State, after: State) -> Bool {
  after.transfers.all_changes(before.transfers, (_, was, now) => keeps_terms(was, now))
}

// An approval is out of date once `corrections` has risen, so no route may change without that.
pub fn corrects_by_consent(before: State, after: State, tx: Tx) -> Bool {
  actor = before.accounts.get(tx.user_id)
  after.transfers.all_changes(before.transfers, (_, was, now) => {
    (earlier, later) = (was else return true, now else return true)
    if later.stages == earlier.stages { return later.corrections == earlier.corrections }
    acts_as(:new_carrier, earlier, actor) and is_correction(earlier, later)
  })
}

pub fn files_in_allowance(before: State, after: State, tx: Tx) -> Bool {
  after.transfers.all_changes(before.transfers, (_, was, now) => {
    if was is not none { return true }
    filed = now else return true
    filed.filed_at == tx.now and not allowance.is_used_up(before, filed.handover, tx.now)
  })
}

pub fn steps_in_turn(before: State, after: State, tx: Tx) -> Bool {
  actor = before.accounts.get(tx.user_id)
  after.transfers.all_changes(before.transfers, (_, was, now) => {
    later = now else return true
    is_own_step(was, later, actor)
      or (was is some(earlier)
        and is_party(earlier, actor)
        and (earlier.with_bookings_of(later) == later or only_routes_differ(earlier, later)))
  })
}

pub fn books_by_consent(before: State, after: State, tx: Tx) -> Bool {
  actor = before.accounts.get(tx.user_id)
  after.transfers.all_changes(before.transfers, (_, was, now) => {
    later = now else return true
    earlier = was else return later.bookings.is_empty()
    may_book = acts_as(:customer, earlier, actor) or acts_as(:new_carrier, earlier, actor)
    later.bookings_made >= earlier.bookings_made
      and (may_book or earlier.bookings.all((stage, _) => later.bookings.has(stage)))
      and later.bookings.all((stage, booking) => {
        if earlier.bookings.get(stage) is some(last) and last.id == booking.id {
          return booking.window == last.window
            and adds_own_acceptance(last.accepted_at, booking, earlier, actor, tx.now)
        }

        may_book
          and earlier.bookings_made < booking.id <= later.bookings_made
          and adds_own_acceptance(Map(), booking, earlier, actor, tx.now)
      })
  })
}

// This looks only at windows that are newly taken. If the clock is set back, two that had closed
// can overlap, and that mustn't stop a rollback.
pub fn windows_apart(before: State, after: State, tx: Tx) -> Bool {
  after.transfers.all_changes(before.transfers, (id, was, now) => {
    later = now else return true
    later.taken_windows(tx.now).all(window => {
      (was is some(earlier) and earlier.taken_windows(tx.now).has(window))
        or after.windows_taken(later.company, id, tx.now)
          .all(other => other.closes <= window.opens or window.closes <= other.opens)
    })
  })
}

// What `windows_apart` is for: no customer is expected at two transfers' switches at the same
// moment.
pub spec fn has_no_clash(state: State, now: Moment) -> Bool {
  every id: Text {
    every other_id: Text {
      if id != other_id
          and state.transfers.row(id) is some(one)
          and state.transfers.row(other_id) is some(other)
          and one.company == other.company {
        are_apart(one, other, now)
      }
    }
  }
}

spec fn are_apart(one: Transfer, other: Transfer, now: Moment) -> Bool {
  every stage, first in one.bookings {
    every other_stage, second in other.bookings {
      if is_taken(one, stage, first, now) and is_taken(other, other_stage, second, now) {
        first.window.closes <= second.window.opens or second.window.closes <= first.window.opens
      }
    }
  }
}

pub spec fn is_taken(transfer: Transfer, stage: Int, booking: Booking, now: Moment) -> Bool {
  transfer.status.is_open
    and stage > transfer.stages_done
    and now < booking.window.closes
    and booking.accepted_at.has(:customer)
}

// Every change keeps `has_no_clash` true. This says that it starts out true, and that time can't
// undo it.
pub proof fn clashes_come_only_from_changes(state: State, now: Moment, later: Moment) {
  claim if (every id: Text {
    state.transfers.row(id) is not some(row) or row.bookings.is_empty()
  }) {
    has_no_clash(state, now)
  }

  claim if now <= later and has_no_clash(state, now) { has_no_clash(state, later) }
}

pub fn switches_end_confirmed_or_undone(before: State, after: State, tx: Tx) -> Bool {
  actor = before.accounts.get(tx.user_id)
  after.transfers.all_changes(before.transfers, (_, was, now) => {
    (earlier, later) = (was else return true, now else return true)
    switch = earlier.switch else return later.stages_done == earlier.stages_done
    if later.stages_done != earlier.stages_done {
      return tx.now < switch.deadline
        and is_second_confirmation(earlier, switch, actor)
        and revision_of(after, later.company) == revision_of(before, later.company)
        and later.stages_done == earlier.stages_done + 1
        and later.status
          == if later.stages_done == later.stages.size { :completed } else { :approved }
    }

    if later.switch is some(still) {
      return still.earlier == switch.earlier and still.deadline == switch.deadline
    }

    later.status is :approved | :canceled
      and (tx.now >= switch.deadline or is_party(earlier, actor))
      and after.companies.get(later.company)?.network == switch.earlier
  })
}

pub fn switches_begin_as_approved(before: State, after: State, tx: Tx) -> Bool {
  after.transfers.all_changes(before.transfers, (_, was, now) => {
    (earlier, later) = (was else return true, now else return true)
    if earlier.switch is not none { return true }
    switch = later.switch else return true
    start = before.companies.get(later.company) else return false
    end = after.companies.get(later.company) else return false
    switch.earlier == start.network
      and switch.deadline <= tx.now + 1h
      and is_approved_stage(earlier, start, end)
  })
}

// `switches_end_confirmed_or_undone` keeps a switch to its deadline, and `books_by_consent` keeps a
// booking to its window. A switch that began before there were bookings has none, and may still end
// either way.
pub fn switches_in_window(before: State, after: State, tx: Tx) -> Bool {
  after.transfers.all_changes(before.transfers, (_, was, now) => {
    (earlier, later) = (was else return true, now else return true)
    switch = later.switch else return true
    stage = earlier.stages_done + 1
    if earlier.switch is not none {
      return later.bookings.get(stage)?.id == earlier.bookings.get(stage)?.id
    }

    later.bookings.get(stage) is some(booking)
      and has_agreement(booking)
      and booking.window.opens <= tx.now < booking.window.closes
      and switch.deadline <= booking.window.closes
  })
}

// The customer gives an approval between switches. Otherwise it only keeps up with the transfer's
// own switches, and can't become current again once it's out of date.
pub fn approvals_stay(before: State, after: State, tx: Tx) -> Bool {
  actor = before.accounts.get(tx.user_id)
  after.transfers.all_changes(before.transfers, (_, was, now) => {
    later = now else return true
    approval = later.approval else return was?.approval is none
    earlier = was else return false
    is_given = acts_as(:customer, later, actor) and earlier.switch is none
    (earlier.approval?.acknowledged == approval.acknowledged or is_given)
      and (earlier.approved_ways_back == later.approved_ways_back or is_given)
      and (earlier.approval?.revision == approval.revision
        or (is_current(after, later) and (is_given or is_current(before, earlier))))
  })
}

pub fn revisions_rise(before: State, after: State) -> Bool {
  after.companies.all_changes(before.companies, (_, was, now) => {
    (earlier, later) = (was else return true, now else return true)
    later.revision > earlier.revision
      or (later.revision == earlier.revision and later.network == earlier.network)
  })
}

fn is_approved_stage(approved: Transfer, start: Company, end: Company) -> Bool {
  approval = approved.approval else return false
  next = approved.stages.get(approved.stages_done) else return false
  approval.revision == start.revision + approved.corrections
    and effect.is_carried_out(next, approved.handover, start.network, end.network)
    and covers(approval, approved.stages_done + 1, start.network, end.network)
}

fn covers(approval: Approval, stage: Int, start: Network, end: Network) -> Bool {
  claim result == every service, _ in start.services {
    if cut_off.is_stranded(start, end, service) {
      approval.acknowledged.has(Acknowledgment { stage, service })
    }
  }

  cut_off.between(start, end)
    .all((service, _) => approval.acknowledged.has(Acknowledgment { stage, service }))
}

fn is_current(state: State, transfer: Transfer) -> Bool {
  revision = revision_of(state, transfer.company) else return false
  transfer.approval?.revision == revision + transfer.corrections
}

fn revision_of(state: State, org_number: OrgNumber) -> Int? {
  state.companies.read(org_number, company => company.revision)
}

// Whether this holds of each company that was edited, unless it was or is now in a switch.
// `switch_is_alone` covers those.
fn all_outside_switches(
  before: State,
  after: State,
  holds: fn(OrgNumber, Company, Company) -> Bool,
) -> Bool {
  after.companies.all_changes(before.companies, (org_number, was, now) => {
    (earlier, later) = (was else return true, now else return true)
    is_switching(before, org_number)
      or is_switching(after, org_number)
      or holds(org_number, earlier, later)
  })
}

fn is_switching(state: State, org_number: Str) -> Bool {
  state.transfers.count_by(it => it.switching, org_number) > 0
}

fn switch_at(state: State, org_number: Str) -> Switch? {
  (_, switching) = try state.transfers.find(it => it.switching, org_number)
  switching.switch
}

fn keeps_numbers(was: Company?, now: Company?) -> Bool {
  (earlier, later) = (was else return true, now else return false)
  earlier.network.lines.all((number, _) => later.network.lines.has(number))
}

fn keeps_carriers(earlier: Company, later: Company) -> Bool {
  earlier.network.lines.all(
    (number, line) => later.network.lines.get(number)?.carrier == line.carrier
  )
}

// No real routing changes when numbers are registered, so that needs no acknowledgment.
fn only_adds_numbers(earlier: Network, later: Network) -> Bool {
  later.services == earlier.services
    and later.lines.all(
      (number, line) => line.route == (earlier.lines.get(number)?.route else :nowhere)
    )
}

fn cuts_off_only_named(earlier: Company, later: Company, is_by_customer: Bool) -> Bool {
  claim result == every service, _ in earlier.network.services {
    if cut_off.is_stranded(earlier.network, later.network, service) {
      is_by_customer and later.acknowledged.has(service)
    }
  }

  cut_off.between(earlier.network, later.network)
    .all((service, _) => is_by_customer and later.acknowledged.has(service))
}

fn keeps_chains(earlier: Network, later: Network) -> Bool {
  earlier.services.all((name, was) => {
    if was.kind is not :forwarding_chain { return true }
    later.services.get(name) is some(now)
      and now.kind is :forwarding_chain
      and was.numbers.all(number => now.numbers.has(number))
  })
}

fn may_rewire(actor: Party?, org_number: OrgNumber, earlier: Network, later: Network) -> Bool {
  later.lines.all((number, _) => earlier.lines.has(number)) and match actor {
    some(:company(own)) => own == org_number
    some(:carrier(id)) => leaves_others(id, earlier, later) and leaves_others(id, later, earlier)
    else => false
  }
}

// Whether all that `one` has at other carriers is the same in `other`.
fn leaves_others(carrier: CarrierId, one: Network, other: Network) -> Bool {
  one.lines.all((number, line) => line.carrier == carrier or other.lines.get(number) == line)
    and one.services.all(
      (name, service) => service.carrier == carrier or other.services.get(name) == service
    )
}

// A new loop would have a new route in it, so this follows a call from each of those, from company
// to company.
fn new_calls_end(state: State, earlier: Network, later: Network) -> Bool {
  var ending = Set<Number>()
  for number, line in later.lines {
    if earlier.lines.get(number)?.route == line.route { continue }
    :outside(exit) = later.ending(number) else continue

    var path = Set<Number>(), at = exit
    while not ending.has(at) {
      if not path.add(at) { return false }
      at = passed_on_to(state, at) else break
    }

    ending.add_all(path)
  }

  true
}

// Where a call to this number leaves the company that has it, if it does.
fn passed_on_to(state: State, number: Number) -> Number? {
  owner = try state.companies.all_with_key(it => it.number, number).keys().first()
  :outside(next) =
    try state.companies.read(owner, company => company.network.ending(number)) else return none
  next
}

fn keeps_terms(was: Transfer?, now: Transfer?) -> Bool {
  (earlier, later) = (was else return true, now else return false)
  later.company == earlier.company
    and later.handover == earlier.handover
    and later.filed_at == earlier.filed_at
    and later.stages.size == earlier.stages.size
    and every at, stage in earlier.stages { later.stages[at].numbers == stage.numbers }
}

fn is_correction(earlier: Transfer, later: Transfer) -> Bool {
  stages_begun = earlier.stages_done + (if earlier.switch is none { 0 } else { 1 })
  earlier.status.is_open
    and later.corrections > earlier.corrections
    and only_routes_differ(earlier, later)
    and every at, stage in earlier.stages { at >= stages_begun or later.stages[at] == stage }
}

fn only_routes_differ(earlier: Transfer, later: Transfer) -> Bool {
  later.stages.size == earlier.stages.size and earlier.with_routes_of(later) == later
}

fn is_own_step(was: Transfer?, later: Transfer, actor: Party?) -> Bool {
  is_old = acts_as(:old_carrier, later, actor)
  is_new = acts_as(:new_carrier, later, actor)
  is_customer = acts_as(:customer, later, actor)
  earlier = was else return later.status is :filed and is_new
  match (earlier.status, later.status) {
    (:filed, :confirmed | :objected) => is_old
    (:confirmed | :approved, :approved) => is_customer
    (:filed | :confirmed | :approved, :canceled) => is_new or is_customer
    (:approved, :switching) => is_new and later.switch?.confirmed_by is none
    (:switching, :switching) => match later.switch?.confirmed_by {
      some(:old_carrier) => is_old
      some(:new_carrier) => is_new
      none => false
    }
    (:switching, :canceled) => is_customer
    // `switches_end_confirmed_or_undone` says who may take these, and when.
    (:switching, :approved | :completed) => true
    else => false
  }
}

// Whether the booking has the acceptances that it had, and any other is the actor's, given just
// now.
fn adds_own_acceptance(
  had: Map<Participant, Moment>,
  booking: Booking,
  transfer: Transfer,
  actor: Party?,
  now: Moment,
) -> Bool {
  had.all((participant, at) => booking.accepted_at.get(participant) == at)
    and booking.accepted_at.all(
      (participant, at) => had.has(participant)
        or (at == now and acts_as(participant, transfer, actor))
    )
}

fn has_agreement(booking: Booking) -> Bool {
  [Participant.customer, :new_carrier].all(participant => {
    booking.accepted_at.get(participant) is some(at)
      and (booking.accepted_at.has(:old_carrier) or booking.window.opens - at >= 48h)
  })
}

// `actor` is the party whose account makes the change. A job or an operator has none.
fn acts_as(participant: Participant, transfer: Transfer, actor: Party?) -> Bool {
  match participant {
    :customer => actor == :company(transfer.company)
    :new_carrier => actor == :carrier(transfer.handover.new_carrier)
    :old_carrier => actor == :carrier(transfer.handover.old_carrier)
  }
}

fn is_party(transfer: Transfer, actor: Party?) -> Bool {
  acts_as(:customer, transfer, actor)
    or acts_as(:old_carrier, transfer, actor)
    or acts_as(:new_carrier, transfer, actor)
}

fn is_second_confirmation(switching: Transfer, switch: Switch, actor: Party?) -> Bool {
  match switch.confirmed_by {
    some(:old_carrier) => acts_as(:new_carrier, switching, actor)
    some(:new_carrier) => acts_as(:old_carrier, switching, actor)
    none => false
  }
}
