// These tests break each rule on purpose. The routes never do, so nothing else would notice if one
// were weakened.
import ./neighbors { Neighbors }
import ./network { Kind, Network }
import ./outline
import ./party { Carrier, OrgNumber }
import ./sample { extension, moving, office, support, to_south }
import ./transfer { Approval, Filing, Status }

const bakery: OrgNumber = "556036-0793"

fn State.change_transfer<E>(edit self, step: fn(edit Transfer, edit Company) fails E) {
  var found = @transfers.get("t") else panic("it's filed")
  var company = @company_of(found)
  step(edit found, edit company)
  @transfers.put("t", found)
  @companies.put(bakery, company)
}

fn State.put_network(edit self, network: Network) {
  _ = @companies.update(bakery, company => company.set_network(network))
}

fn filed(number: Str) -> Transfer {
  filing = Filing { company: bakery, supports: Set.of(Kind.all), stages: [moving([number])] }
  transfer.file(filing, "south", outline.of(office()), Moment.epoch())
}

// Takes the transfer's next step on its way to being completed.
fn State.advance(edit self) {
  @change_transfer((edit found, edit company) => match found.status {
    :filed => found.confirm_ownership()
    :confirmed => found.approve(Approval { revision: company.revision }, company, Neighbors {})
    :approved => found.begin_switch(edit company, Neighbors {}, 1, Moment.epoch())
    else => {
      side = if found.switch?.confirmed_by is none {
        transfer.Side.old_carrier
      } else {
        :new_carrier
      }

      found.confirm_switch(1, side, Moment.epoch())
    }
  })
}

// The rule that this account's edit breaks, once a transfer has taken this many steps.
fn broken_rule<E>(
  steps: Int,
  user_id: Str,
  make_edit: fn(edit State) fails E,
  after_time: Duration = 0s,
) -> Text {
  var before = State {}
  before.accounts.put("bakery", :company(bakery))
  for id in ["north", "south"] {
    before.carriers.put(id, Carrier { name: id })
    before.accounts.put(id, :carrier(id))
  }

  before.companies.put(bakery, Company("Bakery"))
  before.put_network(office())
  before.transfers.put("t", filed(support))
  for _ in 0..steps { before.advance() }

  var after = copy before, tx = saved_state.fake_tx(user_id, Moment.epoch() + after_time)
  make_edit(edit after)
  saved_state.run_rules(before, after, edit tx)
  tx.broken_rule.map(broken => "{broken}") else ""
}

test "no carrier, company, number or transfer is removed" {
  expect broken_rule(0, "north", state => state.carriers.remove("south")).contains("never removed")
  expect broken_rule(0, "north", state => state.companies.remove(bakery))
    .contains("without a carrier")
  expect broken_rule(0, "north", state => state.put_network(Network.empty()))
    .contains("without a carrier")
  expect broken_rule(0, "south", state => state.transfers.remove("t")).contains("terms")
  expect broken_rule(0, "south", state => state.transfers.put("t", filed(extension)))
    .contains("terms")
}

test "a number doesn't change carrier outside a switch, or beside one" {
  moved = moving([sample.lift_line]).applied_to(office(), to_south())
  expect broken_rule(each(0, 3), "south", state => state.put_network(moved))
    .contains("only a switch")
}

test "each step is only for its own party" {
  for steps, party in ["north", "bakery", "south", "north", "south"] {
    for user_id in ["north", "south", "bakery", ""] {
      expect (broken_rule(steps, user_id, state => state.advance()) == "") == (user_id == party)
    }
  }
}

test "no step can be skipped" {
  broken = broken_rule(each(0..4), each("north", "south", "bakery"), state => {
    for _ in 0..2 { state.advance() }
  })

  expect broken != ""
}

test "a switch ends with a second confirmation in time, or with the earlier routing" {
  expect broken_rule(4, "south", state => state.advance(), after_time: 1h).contains("in time")
  expect broken_rule(3, "", state => state.change_transfer((edit found, edit company) => {
    found.roll_back(edit company, :timed_out, Moment.epoch())
  })) == ""

  expect broken_rule(3, "", state => state.change_transfer((edit found, edit company) => {
    var unsaved = copy company
    found.roll_back(edit unsaved, :timed_out, Moment.epoch())
    _ = unsaved
  })).contains("undone")
}

test "a switch that's under way keeps its deadline" {
  broken = broken_rule(3, "north", state => {
    state.change_transfer((edit found, edit company) => {
      var unsaved = copy company
      found.roll_back(edit unsaved, :aborted, Moment.epoch())
      found.begin_switch(edit unsaved, Neighbors {}, 1, Moment.epoch() + 1m)
      found.confirm_switch(2, :old_carrier, Moment.epoch())
    })
  })

  expect broken.contains("in time")
}
