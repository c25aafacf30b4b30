// The stored data: its tables, their indexes and the look-ups that use them. rules.stet says how it
// may change.
part state/deadlines, state/other_companies, state/enforcing

import server/saved_state { Tx }
import server/store
import ./booking { Window }
import ./company { Company }
import ./neighbors { Neighbors }
import ./network { Network, WaysBack }
import ./party { Carrier, CarrierId, OrgNumber, Party }
import ./refusal { Refusal }
import ./rules
import ./stage { Handover }
import ./tracing { Number, Route, targets_of }
import ./transfer { Status, Switch, Transfer }

pub data CompanyIndexes { number: store.Index<Text> }

pub CompanyIndexes is store.Indexes<OrgNumber, Company> {
  fn add_keys(edit self, _org_number: OrgNumber, company: Company) {
    // A number is on one line of one company, and a line has one carrier.
    for number, _ in company.network.lines { @number.add_unique(number) }
  }
}

// Whose list of transfers, and with which status. It's "" for all of them.
pub type ListKey = (Text, Text, Text)

pub fn list_key(party: Party, status: Status?) -> ListKey {
  (kind, name) = party_key(party)
  (kind, name, status?.name else "")
}

pub fn party_key(party: Party) -> (Text, Text) {
  match party {
    :operator => ("operator", "")
    :carrier(id) => ("carrier", id)
    :company(org_number) => ("company", org_number)
  }
}

pub data TransferIndexes {
  held: store.Index<Text>,
  list: store.Index<ListKey>,
  switching: store.Index<Text>,
  deadline: store.Due,
  booked: store.Index<Text>,  // Those that are open and have bookings, by company.

  // The bookings that are live until they close, by party, opening, transfer and stage.
  calendar: store.Index<(Text, Text, Moment, Text, Int)>,

  // Those that ended with no stage done, by new carrier, old carrier and time of filing.
  dropped: store.Index<(Text, Text, Moment)>,
}

pub TransferIndexes is store.Indexes<Text, Transfer> {
  fn add_keys(edit self, id: Text, row: Transfer) {
    claim every org_number: Text {
      @switching.has(org_number)
        == ((old @switching).has(org_number)
          or (row.switch is not none and org_number == row.company))
    }

    claim every org_number: Text {
      @booked.has(org_number)
        == ((old @booked).has(org_number)
          or (row.status.is_open and not row.bookings.is_empty() and org_number == row.company))
    }

    for number in row.held_numbers() { @held.add_unique(number) }
    if row.switch is not none { @switching.add_unique(row.company) }
    @deadline.add(row.switch?.deadline)
    if row.status.is_open and not row.bookings.is_empty() { @booked.add(row.company) }

    Handover { old_carrier, new_carrier, .. } = row.handover
    if not row.status.is_open and row.stages_done == 0 {
      @dropped.add((new_carrier, old_carrier, row.filed_at))
    }

    for party in [
      Party.operator,
      :company(row.company),
      :carrier(old_carrier),
      :carrier(new_carrier),
    ] {
      @list.add(list_key(party, none))
      @list.add(list_key(party, row.status))

      (kind, name) = party_key(party)
      for stage, booking in row.bookings {
        if row.is_pending(stage) { @calendar.add((kind, name, booking.window.opens, id, stage)) }
      }
    }
  }
}

pub type State {
  pub accounts: store.Table<Text, Party> = store.Table(),  // by member id
  pub carriers: store.Table<CarrierId, Carrier> = store.Table(),
  pub companies: store.Table<OrgNumber, Company, store.InMemory, CompanyIndexes> = store.Table(),
  pub transfers: store.Table<Text, Transfer, store.InMemory, TransferIndexes> = store.Table(),
}

pub State is store.Tables

pub const database = saved_state.Database<State>.new()

pub fn State.owner_of(self, number: Str) -> OrgNumber? {
  @companies.all_with_key(it => it.number, number).keys().first()
}

pub fn State.is_held(self, number: Str) -> Bool { @transfers.count_by(it => it.held, number) > 0 }

pub fn State.company_of(self, moving: Transfer) -> Company {
  @companies.get(moving.company) else panic("a transfer's company is never removed")
}

// Reads the company's switch, if one is under way. It doesn't copy the network that's kept there.
fn State.read_switch<T: Owned>(self, org_number: Str, f: fn(Switch) -> T) -> T? {
  ids = @transfers.all_with_key(it => it.switching, org_number).keys()

  // The index is unique, so this never panics. The prover doesn't know that, and the claims in
  // state/deadlines.stet need it, since they're about every switch of the company's.
  if ids.size > 1 { panic("a company has one switch at a time") }

  found = @transfers.read(try ids.first(), row => f(row.switch else panic("it's in the index")))
  some(found else panic("it's in the index"))
}

// A rollback puts back the company's whole network, so nothing else may change it during a switch.
pub fn State.check_not_switching(self, org_number: Str) {
  if @read_switch(org_number, switch => switch.id) is not none {
    fail Refusal { reason: :switch_under_way }
  }
}

// The live windows that a company has accepted in its transfers, apart from this one.
pub fn State.windows_taken(
  self,
  org_number: OrgNumber,
  except_id: Str,
  now: Moment,
) -> List<Window> {
  claim every id: Text {
    if id != except_id and @transfers.row(id) is some(other) and other.company == org_number {
      every stage, booking in other.bookings {
        if rules.is_taken(other, stage, booking, now) { result.has(booking.window) }
      }
    }
  }

  ids = @transfers.all_with_key(it => it.booked, org_number).keys()
  var taken = List<Window>()
  for done, id in ids {
    invariant every at in 0..done {
      if ids[at] != except_id and @transfers.row(ids[at]) is some(other) {
        every stage, booking in other.bookings {
          if rules.is_taken(other, stage, booking, now) { taken.has(booking.window) }
        }
      }
    }

    if id == except_id { continue }
    taken += @transfers.read(id, other => other.taken_windows(now)) else panic("it's in the index")
  }

  taken
}
