// The stored data, and the rules that every change to it follows.
import server/saved_state { Tx }
import server/store
import ./company { Company }
import ./party { Carrier, CarrierId, OrgNumber, Party }

pub type State {
  pub accounts: store.Table<Text, Party> = store.Table(),  // by member id
  pub carriers: store.Table<CarrierId, Carrier> = store.Table(),
  pub companies: store.Table<OrgNumber, Company> = store.Table(),
}

pub State is store.Tables

pub const database = saved_state.Database<State>.new()

pub State is saved_state.Stored {
  keeps_members = true

  // This runs after every change, whichever route or job made it. If a rule is broken, nothing is
  // saved.
  fn rules(before: State, after: State, edit tx: Tx) {
    // A new table won't compile until it's listed here. Give it a rule, or write `name: _`.
    State { accounts: _, carriers, companies } = after

    carriers_stay = carriers.all_changes(before.carriers, (_, _, now) => now is not none)
    tx.guard_rule("a carrier is never removed", carriers_stay)

    companies_stay = companies.all_changes(before.companies, (_, _, now) => now is not none)
    tx.guard_rule("a company is never removed", companies_stay)
  }
}
