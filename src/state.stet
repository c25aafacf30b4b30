// The stored data. rules.stet says how it may change.
import server/saved_state { Tx }
import server/store
import ./company { Company }
import ./neighbors { Neighbors }
import ./party { Carrier, CarrierId, OrgNumber, Party }
import ./refusal { Refusal }
import ./rules
import ./stage { Handover }
import ./tracing { Number, Route }
import ./transfer { Status, Transfer }

pub data CompanyIndexes { number: store.Index<Text> }

pub CompanyIndexes is store.Indexes<OrgNumber, Company> {
  fn add_keys(edit self, _org_number: OrgNumber, company: Company) {
    // A number is on one line of one company, and a line has one carrier.
    for number, _ in company.network.lines { @number.add_unique(number) }
  }
}

// Whose list of transfers, and with which status. It's "" for all of them.
pub type ListKey = (Text, Text, Text)

pub fn list_key(party: Party, status: Status?) -> ListKey {
  status_name = status?.name else ""
  match party {
    :operator => ("operator", "", status_name)
    :carrier(id) => ("carrier", id, status_name)
    :company(org_number) => ("company", org_number, status_name)
  }
}

pub data TransferIndexes {
  held: store.Index<Text>,
  list: store.Index<ListKey>,
  switching: store.Index<Text>,
  deadline: store.Due,
}

pub TransferIndexes is store.Indexes<Text, Transfer> {
  fn add_keys(edit self, _id: Text, row: Transfer) {
    for number in row.held_numbers() { @held.add_unique(number) }
    if row.switch is not none { @switching.add_unique(row.company) }
    @deadline.add(row.switch?.deadline)

    Handover { old_carrier, new_carrier, .. } = row.handover
    for party in [
      Party.operator,
      :company(row.company),
      :carrier(old_carrier),
      :carrier(new_carrier),
    ] {
      @list.add(list_key(party, none))
      @list.add(list_key(party, row.status))
    }
  }
}

pub type State {
  pub accounts: store.Table<Text, Party> = store.Table(),  // by member id
  pub carriers: store.Table<CarrierId, Carrier> = store.Table(),
  pub companies: store.Table<OrgNumber, Company, store.InMemory, CompanyIndexes> = store.Table(),
  pub transfers: store.Table<Text, Transfer, store.InMemory, TransferIndexes> = store.Table(),
}

pub State is store.Tables

pub const database = saved_state.Database<State>.new()

pub fn State.owner_of(self, number: Str) -> OrgNumber? {
  @companies.all_with_key(it => it.number, number).keys().first()
}

pub fn State.company_of(self, moving: Transfer) -> Company {
  @companies.get(moving.company) else panic("a transfer's company is never removed")
}

// A rollback puts back the company's whole network, so nothing else may change it during a switch.
pub fn State.check_not_switching(self, org_number: Str) {
  if @transfers.count_by(it => it.switching, org_number) > 0 {
    fail Refusal { reason: :switch_under_way }
  }
}

// What a company's calls may meet at other companies, by the routes that it has or those `planned`.
pub fn State.neighbors_of(self, org_number: OrgNumber, planned: [Route]) -> Neighbors {
  current =
    @companies.read(org_number, company => company.network.lines.map((_, line) => line.route))
  neighbors.reached_by((current else panic("the caller has found it")) + planned, number => {
    owner = @owner_of(number) else return []
    if owner == org_number { [] } else { @possible_routes(owner, number) }
  })
}

// A number's route, and the one that a rollback would give it.
fn State.possible_routes(self, owner: OrgNumber, number: Number) -> List<Route> {
  route = @companies.read(owner, company => company.network.lines[number].route)
  var routes: List<Route> = [route else panic("it owns the number")]
  for id in @transfers.all_with_key(it => it.switching, owner).keys() {
    _ = @transfers.read(id, row => {
      if row.switch is some(switch) { routes.push(switch.earlier.lines[number].route) }
    })
  }

  routes
}

pub fn State.is_held(self, number: Str) -> Bool { @transfers.count_by(it => it.held, number) > 0 }

pub State is saved_state.Stored {
  keeps_members = true

  fn rules(before: State, after: State, edit tx: Tx) { rules.guard(before, after, edit tx) }
}
