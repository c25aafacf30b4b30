// What's shown of a company from its switch's deadline on, until the rollback has been saved.
part of state

// A switch is over at its deadline, even if its rollback can't be saved yet. If the company has
// such a switch, this reads the network that the rollback will restore.
fn State.read_overdue<T: Owned>(self, org_number: Str, now: Moment, f: fn(Network) -> T) -> T? {
  try @read_switch(org_number, switch => {
    if now >= switch.deadline { some(f(switch.earlier)) } else { none }
  })
}

// Whether this is a transfer of that company's, whose switch is unfinished and past its deadline.
spec fn State.is_overdue(self, id: Text, org_number: OrgNumber, now: Moment) -> Bool {
  @transfers.row(id) is some(row)
    and row.company == org_number
    and row.switch is some(switch)
    and now >= switch.deadline
}

// A company as it's to be shown at this time.
pub fn State.company_at(self, org_number: OrgNumber, now: Moment) -> Company? {
  claim if result is some(shown) {
    every id: Text {
      if @is_overdue(id, org_number, now) {
        identical(@transfers.row(id)?.switch?.earlier, shown.network)
      }
    }
  }

  claim if not (any id: Text { @is_overdue(id, org_number, now) }) {
    identical(result, @companies.row(org_number))
  }

  var found = try @companies.get(org_number)
  if @read_overdue(org_number, now, earlier => copy earlier) is some(earlier) {
    found.set_network(earlier)
  }

  found
}

// Who serves one of the owner's numbers at this time. It doesn't copy the network.
pub fn State.carrier_at(self, owner: OrgNumber, number: Number, now: Moment) -> CarrierId {
  claim every id: Text {
    if @is_overdue(id, owner, now) {
      @transfers.row(id)?.switch is some(switch) and switch.earlier.serves(result, number)
    }
  }

  claim if not (any id: Text { @is_overdue(id, owner, now) }) {
    @companies.row(owner) is some(company) and company.network.serves(result, number)
  }

  @read_overdue(owner, now, earlier => earlier.lines[number].carrier)
    else @companies.read(owner, company => company.network.lines[number].carrier)
    else panic("it owns the number")
}
