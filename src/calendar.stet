// Each party's calendar, which has the live bookings in their transfers. Like the functions in
// views.stet, it returns all that its route sends.
import format
import json { Json }
import ./access { has_part }
import ./booking { longest_window }
import ./party { OrgNumber, Party }
import ./state { State, party_key }
import ./transfer { Transfer }
import ./views { BookingView, booking_view }

pub data Entry {
  booking: format.Flat<BookingView>,
  transfer: Text,
  company: OrgNumber,
  needs_approval: Bool,
}

pub data Calendar { bookings: List<Entry>, next: Text? }
pub Calendar is Json

pub fn page(state: State, party: Party, from: Str, limit: Int, now: Moment) -> Calendar {
  claim every listed in result.bookings { is_shown_rightly(listed, state, party, now) }

  (kind, name) = party_key(party)
  rows = state.transfers
    .all_by(it => it.calendar)
    .under((kind, name))
    .after((kind, name, now - longest_window))
    .after(place_of(from).map(((opens, id, stage)) => (kind, name, opens, id, stage)))

  var bookings = List<Entry>()
  for row in rows {
    invariant every listed in bookings { is_shown_rightly(listed, state, party, now) }

    (_, _, _, id, stage) = row.walk_key()
    shown = state.transfers.read(id, transfer => entry(state, party, id, transfer, stage, now))
    found = (shown else panic("the index has only transfers that are there")) else continue
    if bookings.size >= limit {
      return Calendar { bookings, next: bookings.last().map(it => it.cursor()) }
    }

    bookings.push(found)
  }

  Calendar { bookings, next: none }
}

// Whether it's a live booking in a transfer that the party has a part in, and says that it needs
// approval unless that transfer's is of the current revision.
spec fn is_shown_rightly(listed: Entry, state: State, party: Party, now: Moment) -> Bool {
  shown = listed.booking.value
  state.transfers.row(listed.transfer) is some(row)
    and has_part(party, row)
    and row.status.is_open
    and shown.stage > row.stages_done
    and row.bookings.get(shown.stage) is some(booking)
    and shown.id == booking.id
    and shown.opens == booking.window.opens
    and now < shown.closes == booking.window.closes
    and state.companies.row(row.company) is some(company)
    and listed.needs_approval == (row.approval?.revision != company.revision + row.corrections)
}

fn entry(
  state: State,
  party: Party,
  id: Str,
  transfer: Transfer,
  stage: Int,
  now: Moment,
) -> Entry? {
  _ = try access.role_in(transfer, party)
  booking = transfer.bookings.get(stage) else panic("the index has only stages that are booked")
  if not transfer.is_live(stage, booking, now) { return none }

  is_approved = state.companies.read(transfer.company, it => transfer.has_current_approval(it))
    else panic("a transfer's company is never removed")
  Entry {
    booking: format.Flat(booking_view(stage, booking)),
    transfer: id,
    company: transfer.company,
    needs_approval: not is_approved,
  }
}

// The store's own pages have one item for each row, and a transfer has a booking for each stage. So
// this makes its own cursors.
fn Entry.cursor(self) -> Text {
  "{@booking.value.opens.micros()}.{@transfer}.{@booking.value.stage}"
}

// As in the list of transfers, anything that isn't a cursor gets the first page.
fn place_of(cursor: Str) -> (Moment, Text, Int)? {
  [opens, id, stage] = cursor.split('.').list() else return none
  (try Moment.checked_from_micros(try opens.to_int()), id, try stage.to_int())
}
