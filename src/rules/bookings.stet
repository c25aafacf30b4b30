// Rules about who books and accepts a window, and which windows may overlap.
part of rules

pub fn books_by_consent(before: State, after: State, tx: Tx) -> Bool {
  actor = before.accounts.get(tx.user_id)
  after.transfers.all_changes(before.transfers, (_, was, now) => {
    later = now else return true
    earlier = was else return later.bookings.is_empty()
    may_book = acts_as(:customer, earlier, actor) or acts_as(:new_carrier, earlier, actor)
    later.bookings_made >= earlier.bookings_made
      and (may_book or earlier.bookings.all((stage, _) => later.bookings.has(stage)))
      and later.bookings.all((stage, booking) => {
        if earlier.bookings.get(stage) is some(last) and last.id == booking.id {
          return booking.window == last.window
            and adds_own_acceptance(last.accepted_at, booking, earlier, actor, tx.now)
        }

        may_book
          and earlier.bookings_made < booking.id <= later.bookings_made
          and adds_own_acceptance(Map(), booking, earlier, actor, tx.now)
      })
  })
}

// Whether the booking has the acceptances that it had, and any other is the actor's, given just
// now.
fn adds_own_acceptance(
  had: Map<Participant, Moment>,
  booking: Booking,
  transfer: Transfer,
  actor: Party?,
  now: Moment,
) -> Bool {
  had.all((participant, at) => booking.accepted_at.get(participant) == at)
    and booking.accepted_at.all(
      (participant, at) => had.has(participant)
        or (at == now and acts_as(participant, transfer, actor))
    )
}

// This looks only at windows that are newly taken. If the clock is set back, two that had closed
// can overlap, and that mustn't stop a rollback.
pub fn windows_apart(before: State, after: State, tx: Tx) -> Bool {
  after.transfers.all_changes(before.transfers, (id, was, now) => {
    later = now else return true
    later.taken_windows(tx.now).all(window => {
      (was is some(earlier) and earlier.taken_windows(tx.now).has(window))
        or after.windows_taken(later.company, id, tx.now)
          .all(other => other.closes <= window.opens or window.closes <= other.opens)
    })
  })
}

// What `windows_apart` is for: no customer is expected at two transfers' switches at the same
// moment.
pub spec fn has_no_clash(state: State, now: Moment) -> Bool {
  every id: Text {
    every other_id: Text {
      if id != other_id
          and state.transfers.row(id) is some(one)
          and state.transfers.row(other_id) is some(other)
          and one.company == other.company {
        are_apart(one, other, now)
      }
    }
  }
}

spec fn are_apart(one: Transfer, other: Transfer, now: Moment) -> Bool {
  every stage, first in one.bookings {
    every other_stage, second in other.bookings {
      if is_taken(one, stage, first, now) and is_taken(other, other_stage, second, now) {
        first.window.closes <= second.window.opens or second.window.closes <= first.window.opens
      }
    }
  }
}

pub spec fn is_taken(transfer: Transfer, stage: Int, booking: Booking, now: Moment) -> Bool {
  transfer.status.is_open
    and stage > transfer.stages_done
    and now < booking.window.closes
    and booking.accepted_at.has(:customer)
}

// Every change keeps `has_no_clash` true. This says that it starts out true, and that time can't
// undo it.
pub proof fn clashes_come_only_from_changes(state: State, now: Moment, later: Moment) {
  claim if (every id: Text {
    state.transfers.row(id) is not some(row) or row.bookings.is_empty()
  }) {
    has_no_clash(state, now)
  }

  claim if now <= later and has_no_clash(state, now) { has_no_clash(state, later) }
}
