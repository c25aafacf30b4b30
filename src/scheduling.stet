// Booking a window for each stage's switch.
part of transfer

pub fn Transfer.is_pending(self, stage: Int) -> Bool { @status.is_open and stage > @stages_done }

pub fn Transfer.is_live(self, stage: Int, booking: Booking, now: Moment) -> Bool {
  @is_pending(stage) and now < booking.window.closes
}

pub fn Transfer.is_switching(self, stage: Int) -> Bool {
  @switch is not none and stage == @stages_done + 1
}

// The live windows that the customer has accepted, whether or not they're agreed.
pub fn Transfer.taken_windows(self, now: Moment) -> List<Window> {
  claim every stage, booking in @bookings {
    if @is_live(stage, booking, now) and booking.accepted_at.has(:customer) {
      result.has(booking.window)
    }
  }

  var taken = List<Window>()
  for stage, booking in @bookings {
    if @is_live(stage, booking, now) and booking.accepted_at.has(:customer) {
      taken.push(booking.window)
    }
  }

  taken
}

// Replaces the stage's booking, even an agreed one, with one that only its proposer has accepted.
// `taken` is the windows that the customer has taken in their other transfers.
pub fn Transfer.propose(
  edit self,
  proposal: Proposal,
  proposer: Participant,
  taken: [Window],
  now: Moment,
) {
  claim if fails refusal { refusal.reason is not :window_taken or proposer is :customer }

  Proposal { stage, opens, closes } = proposal
  @check_changeable(stage, [:confirmed, :approved, :switching])
  if closes <= now or closes <= opens or closes - opens > longest_window {
    fail Refusal { reason: :bad_window }
  }

  window = Window { opens, closes }
  @check_in_order(stage, window, now)
  check_free(window, proposer, taken)

  @bookings_made += 1
  var proposed = Booking { id: @bookings_made, window }
  proposed.accepted_at[proposer] = now
  @bookings[stage] = proposed
}

pub fn Transfer.accept(edit self, id: Int, participant: Participant, taken: [Window], now: Moment) {
  claim if fails refusal {
    refusal.reason is not :window_taken or participant is :customer
  }

  stage = @stage_of_live(id, now)
  edit booking = @bookings[stage]
  if booking.accepted_at.has(participant) { return }
  check_free(booking.window, participant, taken)
  booking.accepted_at[participant] = now
}

// A carrier is never refused, since that would tell it of a transfer that it may have no part in.
fn check_free(window: Window, participant: Participant, taken: [Window]) {
  if participant is :customer and taken.any(other => window.overlaps(other)) {
    fail Refusal { reason: :window_taken }
  }
}

pub fn Transfer.remove_booking(edit self, stage: Int) {
  require not @is_switching(stage)

  _ = @bookings.swap_remove(stage)
}

pub fn Transfer.stage_of_live(self, id: Int, now: Moment) -> Int {
  for stage, booking in @bookings {
    if booking.id == id and @is_live(stage, booking, now) { return stage }
  }

  fail Refusal { reason: :booking_over }
}

// No stage's window may close by the time that an earlier stage's opens.
fn Transfer.check_in_order(self, stage: Int, window: Window, now: Moment) {
  for other, booking in @bookings {
    if not @is_live(other, booking, now) { continue }
    if (other < stage and window.closes <= booking.window.opens)
        or (other > stage and booking.window.closes <= window.opens) {
      fail Refusal { reason: :out_of_order }
    }
  }
}

// The store's rules can't see every field, so they use this to tell that only bookings changed.
pub fn Transfer.with_bookings_of(self, other: Transfer) -> Transfer {
  Transfer { ..self, bookings: other.bookings, bookings_made: other.bookings_made }
}
