// Rules about how a switch begins and ends.
part of rules

pub fn switches_begin_as_approved(before: State, after: State, tx: Tx) -> Bool {
  after.transfers.all_changes(before.transfers, (_, was, now) => {
    (earlier, later) = (was else return true, now else return true)
    if earlier.switch is not none { return true }
    switch = later.switch else return true
    start = before.companies.get(later.company) else return false
    end = after.companies.get(later.company) else return false
    switch.earlier == start.network
      and switch.deadline <= tx.now + 1h
      and is_approved_stage(earlier, start, end)
  })
}

fn is_approved_stage(approved: Transfer, start: Company, end: Company) -> Bool {
  approval = approved.approval else return false
  next = approved.stages.get(approved.stages_done) else return false
  approval.revision == start.revision + approved.corrections
    and effect.is_carried_out(next, approved.handover, start.network, end.network)
    and covers(approval, approved.stages_done + 1, start.network, end.network)
}

// `switches_end_confirmed_or_undone` keeps a switch to its deadline, and `books_by_consent` keeps a
// booking to its window. A switch that began before there were bookings has none, and may still end
// either way.
pub fn switches_in_window(before: State, after: State, tx: Tx) -> Bool {
  after.transfers.all_changes(before.transfers, (_, was, now) => {
    (earlier, later) = (was else return true, now else return true)
    switch = later.switch else return true
    stage = earlier.stages_done + 1
    if earlier.switch is not none {
      return later.bookings.get(stage)?.id == earlier.bookings.get(stage)?.id
    }

    later.bookings.get(stage) is some(booking)
      and has_agreement(booking)
      and booking.window.opens <= tx.now < booking.window.closes
      and switch.deadline <= booking.window.closes
  })
}

fn has_agreement(booking: Booking) -> Bool {
  [Participant.customer, :new_carrier].all(participant => {
    booking.accepted_at.get(participant) is some(at)
      and (booking.accepted_at.has(:old_carrier) or booking.window.opens - at >= 48h)
  })
}

pub fn switches_end_confirmed_or_undone(before: State, after: State, tx: Tx) -> Bool {
  actor = before.accounts.get(tx.user_id)
  after.transfers.all_changes(before.transfers, (_, was, now) => {
    (earlier, later) = (was else return true, now else return true)
    switch = earlier.switch else return later.stages_done == earlier.stages_done
    if later.stages_done != earlier.stages_done {
      return tx.now < switch.deadline
        and is_second_confirmation(earlier, switch, actor)
        and revision_of(after, later.company) == revision_of(before, later.company)
        and later.stages_done == earlier.stages_done + 1
        and later.status
          == if later.stages_done == later.stages.size { :completed } else { :approved }
    }

    if later.switch is some(still) {
      return still.earlier == switch.earlier and still.deadline == switch.deadline
    }

    later.status is :approved | :canceled
      and (tx.now >= switch.deadline or is_party(earlier, actor))
      and after.companies.get(later.company)?.network == switch.earlier
  })
}

fn is_second_confirmation(switching: Transfer, switch: Switch, actor: Party?) -> Bool {
  match switch.confirmed_by {
    some(:old_carrier) => acts_as(:new_carrier, switching, actor)
    some(:new_carrier) => acts_as(:old_carrier, switching, actor)
    none => false
  }
}
