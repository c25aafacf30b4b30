// The stored data. rules.stet says how it may change.
import server/saved_state { Tx }
import server/store
import ./booking { Window }
import ./company { Company }
import ./neighbors { Neighbors }
import ./network { Network, WaysBack }
import ./party { Carrier, CarrierId, OrgNumber, Party }
import ./refusal { Refusal }
import ./rules
import ./stage { Handover }
import ./tracing { Number, Route, targets_of }
import ./transfer { Status, Switch, Transfer }

pub data CompanyIndexes { number: store.Index<Text> }

pub CompanyIndexes is store.Indexes<OrgNumber, Company> {
  fn add_keys(edit self, _org_number: OrgNumber, company: Company) {
    // A number is on one line of one company, and a line has one carrier.
    for number, _ in company.network.lines { @number.add_unique(number) }
  }
}

// Whose list of transfers, and with which status. It's "" for all of them.
pub type ListKey = (Text, Text, Text)

pub fn list_key(party: Party, status: Status?) -> ListKey {
  (kind, name) = party_key(party)
  (kind, name, status?.name else "")
}

pub fn party_key(party: Party) -> (Text, Text) {
  match party {
    :operator => ("operator", "")
    :carrier(id) => ("carrier", id)
    :company(org_number) => ("company", org_number)
  }
}

pub data TransferIndexes {
  held: store.Index<Text>,
  list: store.Index<ListKey>,
  switching: store.Index<Text>,
  deadline: store.Due,
  booked: store.Index<Text>,  // Those that are open and have bookings, by company.

  // The bookings that are live until they close, by party, opening, transfer and stage.
  calendar: store.Index<(Text, Text, Moment, Text, Int)>,

  // Those that ended with no stage done, by new carrier, old carrier and time of filing.
  dropped: store.Index<(Text, Text, Moment)>,
}

pub TransferIndexes is store.Indexes<Text, Transfer> {
  fn add_keys(edit self, id: Text, row: Transfer) {
    claim every org_number: Text {
      @switching.has(org_number)
        == ((old @switching).has(org_number)
          or (row.switch is not none and org_number == row.company))
    }

    claim every org_number: Text {
      @booked.has(org_number)
        == ((old @booked).has(org_number)
          or (row.status.is_open and not row.bookings.is_empty() and org_number == row.company))
    }

    for number in row.held_numbers() { @held.add_unique(number) }
    if row.switch is not none { @switching.add_unique(row.company) }
    @deadline.add(row.switch?.deadline)
    if row.status.is_open and not row.bookings.is_empty() { @booked.add(row.company) }

    Handover { old_carrier, new_carrier, .. } = row.handover
    if not row.status.is_open and row.stages_done == 0 {
      @dropped.add((new_carrier, old_carrier, row.filed_at))
    }

    for party in [
      Party.operator,
      :company(row.company),
      :carrier(old_carrier),
      :carrier(new_carrier),
    ] {
      @list.add(list_key(party, none))
      @list.add(list_key(party, row.status))

      (kind, name) = party_key(party)
      for stage, booking in row.bookings {
        if row.is_pending(stage) { @calendar.add((kind, name, booking.window.opens, id, stage)) }
      }
    }
  }
}

pub type State {
  pub accounts: store.Table<Text, Party> = store.Table(),  // by member id
  pub carriers: store.Table<CarrierId, Carrier> = store.Table(),
  pub companies: store.Table<OrgNumber, Company, store.InMemory, CompanyIndexes> = store.Table(),
  pub transfers: store.Table<Text, Transfer, store.InMemory, TransferIndexes> = store.Table(),
}

pub State is store.Tables

pub const database = saved_state.Database<State>.new()

pub fn State.owner_of(self, number: Str) -> OrgNumber? {
  @companies.all_with_key(it => it.number, number).keys().first()
}

pub fn State.company_of(self, moving: Transfer) -> Company {
  @companies.get(moving.company) else panic("a transfer's company is never removed")
}

// Reads the company's switch, if one is under way. It doesn't copy the network that's kept there.
fn State.read_switch<T: Owned>(self, org_number: Str, f: fn(Switch) -> T) -> T? {
  ids = @transfers.all_with_key(it => it.switching, org_number).keys()

  // The index is unique, so this never panics. The prover doesn't know that, and the claims on
  // `company_at` and `carrier_at` need it, since they're about every switch of the company's.
  if ids.size > 1 { panic("a company has one switch at a time") }

  found = @transfers.read(try ids.first(), row => f(row.switch else panic("it's in the index")))
  some(found else panic("it's in the index"))
}

// A switch is over at its deadline, even if its rollback can't be saved yet. If the company has
// such a switch, this reads the network that the rollback will restore.
fn State.read_overdue<T: Owned>(self, org_number: Str, now: Moment, f: fn(Network) -> T) -> T? {
  try @read_switch(org_number, switch => {
    if now >= switch.deadline { some(f(switch.earlier)) } else { none }
  })
}

// Whether this is a transfer of that company's, whose switch is unfinished and past its deadline.
spec fn State.is_overdue(self, id: Text, org_number: OrgNumber, now: Moment) -> Bool {
  @transfers.row(id) is some(row)
    and row.company == org_number
    and row.switch is some(switch)
    and now >= switch.deadline
}

// A company as it's to be shown at this time.
pub fn State.company_at(self, org_number: OrgNumber, now: Moment) -> Company? {
  claim if result is some(shown) {
    every id: Text {
      if @is_overdue(id, org_number, now) {
        identical(@transfers.row(id)?.switch?.earlier, shown.network)
      }
    }
  }

  claim if not (any id: Text { @is_overdue(id, org_number, now) }) {
    identical(result, @companies.row(org_number))
  }

  var found = try @companies.get(org_number)
  if @read_overdue(org_number, now, earlier => copy earlier) is some(earlier) {
    found.set_network(earlier)
  }

  found
}

// Who serves one of the owner's numbers at this time. It doesn't copy the network.
pub fn State.carrier_at(self, owner: OrgNumber, number: Number, now: Moment) -> CarrierId {
  claim every id: Text {
    if @is_overdue(id, owner, now) {
      @transfers.row(id)?.switch is some(switch) and switch.earlier.serves(result, number)
    }
  }

  claim if not (any id: Text { @is_overdue(id, owner, now) }) {
    @companies.row(owner) is some(company) and company.network.serves(result, number)
  }

  @read_overdue(owner, now, earlier => earlier.lines[number].carrier)
    else @companies.read(owner, company => company.network.lines[number].carrier)
    else panic("it owns the number")
}

// A rollback puts back the company's whole network, so nothing else may change it during a switch.
pub fn State.check_not_switching(self, org_number: Str) {
  if @read_switch(org_number, switch => switch.id) is not none {
    fail Refusal { reason: :switch_under_way }
  }
}

// The live windows that a company has accepted in its transfers, apart from this one.
pub fn State.windows_taken(
  self,
  org_number: OrgNumber,
  except_id: Str,
  now: Moment,
) -> List<Window> {
  claim every id: Text {
    if id != except_id and @transfers.row(id) is some(other) and other.company == org_number {
      every stage, booking in other.bookings {
        if rules.is_taken(other, stage, booking, now) { result.has(booking.window) }
      }
    }
  }

  ids = @transfers.all_with_key(it => it.booked, org_number).keys()
  var taken = List<Window>()
  for done, id in ids {
    invariant every at in 0..done {
      if ids[at] != except_id and @transfers.row(ids[at]) is some(other) {
        every stage, booking in other.bookings {
          if rules.is_taken(other, stage, booking, now) { taken.has(booking.window) }
        }
      }
    }

    if id == except_id { continue }
    taken += @transfers.read(id, other => other.taken_windows(now)) else panic("it's in the index")
  }

  taken
}

// What a company's calls may meet at other companies, by the routes that it has or those `planned`.
pub fn State.neighbors_of(self, org_number: OrgNumber, planned: [Route]) -> Neighbors {
  (current, current_exits) = @companies.read(org_number, company => {
    (company.network.lines.map((_, line) => line.route), company.network.exits())
  }) else panic("the caller has found it")

  forwards = neighbors.reached_by(current + planned, number => {
    owner = @owner_of(number) else return []
    if owner == org_number { [] } else { @possible_routes(owner, number) }
  })

  // During a switch, its stage's consequences are still judged from the earlier network. A number
  // that a service is newly to dial doesn't matter, since the first judgment finds that dial lost
  // unless it leaves the company where the old one did.
  earlier_exits = @read_switch(org_number, switch => switch.earlier.exits()) else []
  exits = current_exits + targets_of(planned) + earlier_exits
  Neighbors { forwards, ways_back: @ways_back_to(org_number, exits) }
}

// Which of these numbers lead back to the company, by other companies' forwards as they now stand.
pub fn State.ways_back_to(self, org_number: Str, exits: [Number]) -> WaysBack {
  // Where each number that has been passed leads back to, so that none is followed twice.
  var passed = Map<Number, Number?>(), ways_back = WaysBack()
  for exit in exits {
    var path = List<Number>(), at = copy exit, back: Number? = none
    while not passed.has(at) {
      owner = @owner_of(at) else break
      if owner == org_number {
        back = at
        break
      }

      passed[at] = none
      path.push(at)
      ending = @companies.read(owner, company => company.network.ending(at))
      :outside(next) = (ending else panic("it owns the number")) else break
      at = next
    }

    if passed.get(at) is some(known) { back = known }
    own = back else continue
    for number in path { passed[number] = own }
    if own != exit { ways_back[exit] = own }
  }

  ways_back
}

// A number's route, and the one that a rollback would give it.
fn State.possible_routes(self, owner: OrgNumber, number: Number) -> List<Route> {
  route = @companies.read(owner, company => company.network.lines[number].route)
  var routes: List<Route> = [route else panic("it owns the number")]
  if @read_switch(owner, switch => switch.earlier.lines[number].route) is some(earlier) {
    routes.push(earlier)
  }

  routes
}

pub fn State.is_held(self, number: Str) -> Bool { @transfers.count_by(it => it.held, number) > 0 }

pub State is saved_state.Stored {
  keeps_members = true

  // rules.stet and its parts have each rule. All are checked at each change, and the log names the
  // first that's broken.
  //
  // A rule that's also proved, for every route and job, takes two statements. `keeps_rule` does the
  // checking as the server runs. The `proved require` asks for the proof, and never runs, so the
  // call can't be written inside it. A rule that uses `guard_rule` is only checked.
  fn rules(before: State, after: State, edit tx: Tx) {
    // A new table won't compile until it's listed here. Give it a rule.
    State { accounts: _, carriers: _, companies: _, transfers: _ } = after

    kept_accounts_stay = tx.keeps_rule(
      "only the operator opens or closes an account, and it keeps its party",
      rules.accounts_stay(before, after, tx),
    )
    proved require kept_accounts_stay

    kept_carriers_stay =
      tx.keeps_rule("a carrier is never removed", rules.carriers_stay(before, after))
    proved require kept_carriers_stay

    tx.guard_rule("a number is never left without a carrier", rules.numbers_stay(before, after))

    kept_moves_by_switch = tx.keeps_rule(
      "only a switch changes a number's carrier",
      rules.moves_by_switch(before, after),
    )
    proved require kept_moves_by_switch

    tx.guard_rule(
      "only a switch's start and its rollback change the network during it",
      rules.switch_is_alone(before, after),
    )

    kept_cut_offs_named = tx.keeps_rule(
      "only the customer cuts a service off, by naming it",
      rules.cut_offs_named(before, after, tx),
    )
    proved require kept_cut_offs_named

    kept_chains_stay = tx.keeps_rule(
      "only the customer takes a number out of a forwarding chain",
      rules.chains_stay(before, after, tx),
    )
    proved require kept_chains_stay

    tx.guard_rule(
      "each party changes only its own part of a network",
      rules.rewires_own_part(before, after, tx),
    )

    tx.guard_rule(
      "no call is forwarded in a loop through other companies",
      rules.calls_end(before, after),
    )

    tx.guard_rule(
      "a service whose calls come back is cut off only if it's acknowledged",
      rules.returning_calls_kept(before, after, tx),
    )

    kept_terms_stay = tx.keeps_rule(
      "a transfer keeps the terms that it was filed with",
      rules.terms_stay(before, after),
    )
    proved require kept_terms_stay

    kept_corrects_by_consent = tx.keeps_rule(
      "only the new carrier corrects routes, in a stage that's still to be switched",
      rules.corrects_by_consent(before, after, tx),
    )
    proved require kept_corrects_by_consent

    kept_files_in_allowance = tx.keeps_rule(
      "a carrier that has dropped too many filings makes no more",
      rules.files_in_allowance(before, after, tx),
    )
    proved require kept_files_in_allowance

    kept_steps_in_turn = tx.keeps_rule(
      "each step of a transfer is taken in turn, by its own party",
      rules.steps_in_turn(before, after, tx),
    )
    proved require kept_steps_in_turn

    kept_books_by_consent = tx.keeps_rule(
      "the customer or the new carrier books and withdraws, and each party accepts for itself",
      rules.books_by_consent(before, after, tx),
    )
    proved require kept_books_by_consent

    tx.guard_rule(
      "the windows that a customer accepts in different transfers don't overlap",
      rules.windows_apart(before, after, tx),
    )

    // What that rule is for is proved too. Only the tests that break a rule on purpose skip this.
    if not tx.skips_proof {
      proved require if rules.has_no_clash(before, tx.now) { rules.has_no_clash(after, tx.now) }
    }

    kept_switches_end_confirmed_or_undone = tx.keeps_rule(
      "both carriers confirm a switch in time, or it's undone",
      rules.switches_end_confirmed_or_undone(before, after, tx),
    )
    proved require kept_switches_end_confirmed_or_undone

    kept_switches_begin_as_approved = tx.keeps_rule(
      "a switch carries out the stage that was approved, and nothing else",
      rules.switches_begin_as_approved(before, after, tx),
    )
    proved require kept_switches_begin_as_approved

    kept_switches_in_window = tx.keeps_rule(
      "a switch keeps to its stage's agreed window",
      rules.switches_in_window(before, after, tx),
    )
    proved require kept_switches_in_window

    kept_approvals_stay = tx.keeps_rule(
      "an approval is the customer's own, and of the current network and routes",
      rules.approvals_stay(before, after, tx),
    )
    proved require kept_approvals_stay

    kept_revisions_rise = tx.keeps_rule(
      "a network that changes gets a new revision",
      rules.revisions_rise(before, after),
    )
    proved require kept_revisions_rise
  }
}
