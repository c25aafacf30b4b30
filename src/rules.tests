// These tests break each rule on purpose. The routes never do, so nothing else would notice if one
// were weakened.
import ./booking { Participant, Proposal }
import ./helpers/sample {
  bakery_org, extension, mill_line, mill_org, moving, office, rerouted, support, to_south,
}
import ./neighbors { Neighbors }
import ./network { Kind, Network }
import ./outline
import ./party { Carrier, OrgNumber }
import ./stage { Handover, Stage }
import ./tracing { Number, Route, ServiceName }
import ./transfer { Approval, Correction, Filing, Status }

fn State.change_transfer<E>(edit self, step: fn(edit Transfer, edit Company) fails E) {
  var found = @transfers.get("t") else panic("it's filed")
  var company = @company_of(found)
  step(edit found, edit company)
  @transfers.put("t", found)
  @companies.put(bakery_org, company)
}

fn State.roll_back(edit self) {
  @change_transfer(
    (edit found, edit company) => found.roll_back(edit company, :timed_out, Moment.epoch())
  )
}

// Begins the switch, but saves this network in place of the one that it made.
fn State.begin_with(edit self, network: Network) {
  @advance()
  @put_network(network)
}

fn State.put_network(edit self, network: Network, acknowledged: [ServiceName] = []) {
  _ = @companies.update(bakery_org, company => company.set_network(network, Set.of(acknowledged)))
}

fn with_fax(network: Network) -> Network {
  var services = copy network.services
  services["fax"] = sample.service(:fax, [extension])
  Network(network.lines, services)
}

// The company as a faulty route might take it to be. Its revision is that of the office.
fn mistaken_for(network: Network) -> Company {
  var company = Company("Bakery")
  company.set_network(network)
  company
}

fn filed_in(stages: [Stage]) -> Transfer {
  filing = Filing { company: bakery_org, supports: Set.of(Kind.all), stages }
  transfer.file(filing, "south", outline.of(office()), Moment.epoch())
}

fn filed(number: Number, routes: [(Number, Route)] = []) -> Transfer {
  filed_in([moving([number], routes)])
}

// Takes the transfer's next step on its way to being completed.
fn State.advance(edit self) {
  @change_transfer((edit found, edit company) => match found.status {
    :filed => found.confirm_ownership()
    :confirmed => found.approve(Approval { revision: company.revision }, company, Neighbors {})
    :approved => found.begin_switch(edit company, Neighbors {}, 1, Moment.epoch())
    else => {
      side = if found.switch?.confirmed_by is none {
        transfer.Side.old_carrier
      } else {
        :new_carrier
      }

      found.confirm_switch(1, side, Moment.epoch())
    }
  })
}

// All three agree on the first two hours.
fn State.book(edit self) {
  @propose(:new_carrier)
  for participant in [Participant.customer, :old_carrier] { @accept(participant) }
}

// How far the transfer has come. Each `advance` takes it to the next. In `half_confirmed`, north
// has confirmed the switch and south hasn't.
type Progress = filed | confirmed | approved | switching | half_confirmed | stage_done

const one_stage: List<Stage> = [moving([support])]
const two_stages: List<Stage> = [moving([support]), moving([sample.lift_line])]

// The store with one transfer that has come this far. Its first stage is booked once it's
// confirmed.
fn state_at(progress: Progress, stages: [Stage] = one_stage, is_booked: Bool = true) -> State {
  var state = State {}
  state.accounts.put("bakery", :company(bakery_org))
  state.accounts.put("mill", :company(mill_org))
  for id in ["north", "south"] {
    state.carriers.put(id, Carrier { name: id })
    state.accounts.put(id, :carrier(id))
  }

  state.companies.put(bakery_org, Company("Bakery"))
  state.put_network(office())
  state.transfers.put("t", filed_in(stages))
  for reached in Progress.all[1..Int(progress) + 1] {
    state.advance()
    if reached is :confirmed and is_booked { state.book() }
  }

  state
}

// The first rule that this account's edit breaks, or "".
fn State.broken_rule<E>(
  self,
  user_id: Str,
  make_edit: fn(edit State) fails E,
  after_time: Duration = 0s,
) -> Text {
  role = if user_id == "operator" { 1 } else { 0 }
  var after = copy self, tx = saved_state.fake_tx(user_id, Moment.epoch() + after_time, role)
  make_edit(edit after)
  saved_state.run_rules(self, after, edit tx)
  tx.broken_rule.map(broken => "{broken}") else ""
}

fn broken_rule<E>(
  progress: Progress,
  user_id: Str,
  make_edit: fn(edit State) fails E,
  after_time: Duration = 0s,
) -> Text {
  state_at(progress).broken_rule(user_id, make_edit, after_time)
}

test "no carrier, company, number or transfer is removed" {
  expect broken_rule(:filed, "north", state => state.carriers.remove("south"))
    .contains("never removed")
  expect broken_rule(:filed, "north", state => state.companies.remove(bakery_org))
    .contains("without a carrier")
  expect broken_rule(:filed, "north", state => state.put_network(Network.empty()))
    .contains("without a carrier")
  expect broken_rule(:filed, "south", state => state.transfers.remove("t")).contains("terms")
  expect broken_rule(:filed, "south", state => state.transfers.put("t", filed(extension)))
    .contains("terms")
}

test "a number doesn't change carrier outside a switch, or beside one" {
  moved = moving([sample.lift_line]).applied_to(office(), to_south())
  expect broken_rule(each(Progress.filed, :switching), "south", state => state.put_network(moved))
    .contains("only a switch")
}

test "each step is only for its own party" {
  for (progress, party) in [
    (Progress.filed, "north"),
    (:confirmed, "bakery"),
    (:approved, "south"),
    (:switching, "north"),
    (:half_confirmed, "south"),
  ] {
    for user_id in ["north", "south", "bakery", ""] {
      expect (broken_rule(progress, user_id, state => state.advance()) == "") == (user_id == party)
    }
  }
}

test "no step can be skipped" {
  progress = each(Progress.filed, :confirmed, :approved, :switching)
  broken = broken_rule(progress, each("north", "south", "bakery"), state => {
    for _ in 0..2 { state.advance() }
  })

  expect broken != ""
}

test "a switch ends with a second confirmation in time, or with the earlier routing" {
  expect broken_rule(:half_confirmed, "south", state => state.advance(), after_time: 1h)
    .contains("in time")
  expect broken_rule(:switching, "", state => state.roll_back(), after_time: 1h) == ""

  expect broken_rule(
    :switching,
    "bakery",
    state => state.change_transfer((edit found, edit company) => {
      var unsaved = copy company
      found.roll_back(edit unsaved, :timed_out, Moment.epoch())
      _ = unsaved
    }),
  ).contains("undone")
}

test "a switch that's under way keeps its deadline" {
  broken = broken_rule(:switching, "north", state => {
    state.change_transfer((edit found, edit company) => {
      var unsaved = copy company
      found.roll_back(edit unsaved, :aborted, Moment.epoch())
      found.begin_switch(edit unsaved, Neighbors {}, 1, Moment.epoch() + 1m)
      found.confirm_switch(2, :old_carrier, Moment.epoch())
    })
  })

  expect broken.contains("in time")
}

test "a switch moves its stage's numbers, with their filed routes, and nothing else" {
  fair = moving([support]).applied_to(office(), to_south())
  expect broken_rule(:approved, "south", state => state.advance()) == ""

  unfair = each(
    office(),
    moving([support, sample.lift_line]).applied_to(office(), to_south()),
    moving([support], [(support, :forwards(extension))]).applied_to(office(), to_south()),
    moving([support]).applied_to(office(), Handover { ..to_south(), new_carrier: "west" }),
    fair.with_numbers([sample.mobile], "south"),
    with_fax(fair),
  )

  expect broken_rule(:approved, "south", state => state.begin_with(unfair)).contains("nothing else")
}

test "a switch doesn't cut off a service that its approval leaves out" {
  var found = filed(support, [(support, :nowhere)])
  found.confirm_ownership()
  start = mistaken_for(office())
  end = mistaken_for(found.stages[0].applied_to(office(), found.handover))

  // This approval is worked out as if the company had no services.
  found.approve(
    Approval { revision: 1 },
    mistaken_for(outline.of(office()).unwired()),
    Neighbors {},
  )
  expect not is_approved_stage(found, start, end)

  both = ["board", "lift"].map(service => Acknowledgment { stage: 1, service })
  found.approve(Approval { revision: 1, acknowledged: Set.of(both) }, start, Neighbors {})
  expect is_approved_stage(found, start, end)
}

test "a switch doesn't begin on an approval that's out of date, or get more than its hour" {
  var stale = state_at(:approved)
  stale.put_network(with_fax(office()))
  stale.put_network(office())
  expect stale
    .broken_rule("south", state => state.change_transfer((edit found, edit company) => {
      var mistaken = mistaken_for(office())
      found.begin_switch(edit mistaken, Neighbors {}, 1, Moment.epoch())
      company.set_network(mistaken.network)
    }))
    .contains("nothing else")

  expect broken_rule(
    :approved,
    "south",
    state => state.change_transfer((edit found, edit company) => {
      found.begin_switch(edit company, Neighbors {}, 1, Moment.epoch() + 1ms)
    }),
  ).contains("nothing else")
}

test "an approval isn't of an earlier network, and a revision isn't used twice" {
  var changed = state_at(:confirmed)
  changed.put_network(with_fax(office()))
  expect changed
    .broken_rule("bakery", state => state.change_transfer((edit found, edit _) => {
      found.approve(Approval { revision: 1 }, mistaken_for(office()), Neighbors {})
    }))
    .contains("current network")

  expect broken_rule(
    :approved,
    "north",
    state => state.companies.put(bakery_org, mistaken_for(with_fax(office()))),
  ).contains("new revision")
}

test "a service is cut off only by its customer, in a change that names it" {
  dead = rerouted(office(), support, :nowhere)
  user_id = each("bakery", "mill", "north", "operator", "")
  named: List<ServiceName> = each([], ["board"], ["board", "lift"])
  broken = broken_rule(:filed, user_id, state => state.put_network(dead, named))
  expect if user_id == "bakery" and named.size == 2 {
    broken == ""
  } else {
    broken.contains(if user_id == "operator" { "its own part" } else { "by naming it" })
  }
}

test "an acknowledgment doesn't carry over to the next change" {
  var before = state_at(:filed)
  before.put_network(rerouted(office(), sample.main_line, :forwards(extension)), ["board", "lift"])
  expect before
    .broken_rule("bakery", state => state.put_network(rerouted(office(), support, :nowhere)))
    .contains("by naming it")
}

fn with_chain(numbers: [Number]) -> Network {
  var services = copy office().services
  services["chain"] = sample.service(:forwarding_chain, numbers)
  Network(office().lines, services)
}

test "a carrier may add a number to a chain, but only the customer takes one out" {
  var before = state_at(:filed)
  before.put_network(with_chain([support]))
  longer = with_chain([extension, support])
  expect before.broken_rule("north", state => state.put_network(longer)) == ""

  other = with_chain([extension])
  expect before.broken_rule("north", state => state.put_network(other)).contains("out of a")
  expect before.broken_rule("bakery", state => state.put_network(other)) == ""
}

test "only the customer and the serving carrier rewire, and only the operator adds numbers" {
  user_id = each("bakery", "mill", "north", "south", "operator", "")
  rewired = each(rerouted(office(), support, :forwards(extension)), with_fax(office()))
  expect (broken_rule(:filed, user_id, state => state.put_network(rewired)) == "")
    == (user_id is "bakery" | "north")

  larger = office().with_numbers([sample.mobile], "north")
  expect (broken_rule(:filed, user_id, state => state.put_network(larger)) == "")
    == (user_id == "operator")

  routed = rerouted(larger, sample.mobile, :forwards(support))
  expect broken_rule(:filed, user_id, state => state.put_network(routed)) != ""
}

test "until its deadline, only its parties can undo a switch" {
  user_id = each("bakery", "north", "south", "mill", "operator", "")
  broken = broken_rule(:switching, user_id, state => state.roll_back(), after_time: 59m)
  expect (broken == "") == (user_id is "bakery" | "north" | "south")
}

test "only the customer cancels during a switch, and only with the earlier routing back" {
  user_id = each("bakery", "north", "south", "mill", "operator", "")
  is_restored = each(true, false)
  broken = broken_rule(
    each(Progress.switching, :half_confirmed),
    user_id,
    after_time: each(0s, 1h),
    state => {
      state.change_transfer((edit found, edit company) => {
        var restored = copy company
        found.roll_back(edit restored, :aborted, Moment.epoch())
        found.cancel()
        if is_restored { company = restored }
      })
    },
  )

  expect (broken == "") == (user_id == "bakery" and is_restored)
}

test "only the operator opens or closes an account, and nobody gives it to another party" {
  user_id = each("operator", "bakery", "")
  opened = broken_rule(:filed, user_id, state => state.accounts.put("new", :company(bakery_org)))
  closed = broken_rule(:filed, user_id, state => state.accounts.remove("mill"))
  expect [opened, closed].all(broken => (broken == "") == (user_id == "operator"))
  expect broken_rule(:filed, user_id, state => state.accounts.put("mill", :company(bakery_org)))
    .contains("keeps its party")
  expect broken_rule(:filed, user_id, state => state.accounts.put("new", :operator)) != ""
}

test "a forward may come back through another company, but not to itself" {
  back_to: Number = each(support, extension)
  var before = state_at(:filed)
  before.companies.put(
    mill_org,
    mistaken_for(Network(sample.at_north([(mill_line, :forwards(back_to))]), Map())),
  )

  out = rerouted(office(), support, :forwards(mill_line))
  broken = before.broken_rule("bakery", state => state.put_network(out, ["board", "lift"]))
  expect if back_to == support { broken.contains("loop") } else { broken == "" }
}

// The lift dials the mill's number, which forwards to the support number, and that leads to a
// mobile.
fn with_answered_lift() -> State {
  var state = state_at(:filed), services = copy office().services
  mill = Network(sample.at_north([(mill_line, :forwards(support))]), Map())
  state.companies.put(mill_org, mistaken_for(mill))
  services["lift"].dials = mill_line
  state.put_network(Network(rerouted(office(), support, :forwards(sample.mobile)).lines, services))
  state
}

test "a service whose calls come back is cut off only by its customer, in a change that names it" {
  before = with_answered_lift()
  company = before.companies.get(bakery_org) else panic("it's registered")
  dead = rerouted(company.network, support, :nowhere)
  user_id = each("bakery", "north")
  named: List<ServiceName> = each([], ["lift"])
  broken = before.broken_rule(user_id, state => state.put_network(dead, named))
  expect if user_id == "bakery" and named.size == 1 {
    broken == ""
  } else {
    broken.contains("come back")
  }
}

test "a switch doesn't cut off a service whose calls come back, if its approval leaves it out" {
  var before = with_answered_lift()
  before.transfers.put("t", filed(support, [(support, :nowhere)]))

  // These steps are taken as if there were no other companies.
  for _ in 0..2 { before.advance() }
  before.book()
  expect before.broken_rule("south", state => state.advance()).contains("come back")
}

test "only the customer's approval changes what an acknowledgment covers" {
  user_id = each("bakery", "north", "south")
  var after = state_at(:approved)
  neighbors = Neighbors { ways_back: Map.of_pairs<Number, Number>([(mill_line, support)]) }
  after.change_transfer((edit found, edit company) => {
    found.approve(Approval { revision: company.revision }, company, neighbors)
  })

  tx = saved_state.fake_tx(user_id, Moment.epoch(), 0)
  expect approvals_stay(state_at(:approved), after, tx) == (user_id == "bakery")
}

test "a stage doesn't count as done while its numbers go back" {
  broken = broken_rule(:half_confirmed, "south", state => {
    state.advance()
    state.put_network(office())
  })

  expect broken.contains("in time")
}

// South's filing at north of the support number, which is then canceled, this many times over.
fn with_dropped(count: Int) -> State {
  var state = state_at(:filed), dropped = filed(support)
  dropped.cancel()
  for at in 0..count { state.transfers.put("dropped-{at}", dropped) }
  state
}

fn State.may_file(self, old_carrier: Str, new_carrier: Str, after_time: Duration = 0s) -> Bool {
  var known = outline.of(office())
  for edit entry in known.carriers { entry.1 = old_carrier }
  filing = Filing { company: bakery_org, supports: Set(), stages: [moving([sample.lift_line])] }
  new = transfer.file(filing, new_carrier, known, Moment.epoch() + after_time)
  @broken_rule(new_carrier, state => state.transfers.put("new", new), after_time) == ""
}

test "5,000 small filings that were dropped stop more between those two carriers, for a day" {
  expect with_dropped(4_999).may_file("north", "south")

  full = with_dropped(5_000)
  expect not full.may_file("north", "south", after_time: 24h - 1ms)
  expect full.may_file("north", "south", after_time: 24h)
  expect full.may_file("west", "south") and full.may_file("south", "north")
}

fn State.propose(edit self, proposer: Participant, closes: Moment = Moment.epoch() + 2h) {
  proposal = Proposal { stage: 1, opens: Moment.epoch(), closes }
  _ = @transfers.update("t", found => found.propose(proposal, proposer, [], Moment.epoch()))
}

fn State.accept(edit self, participant: Participant) {
  _ = @transfers.update(
    "t",
    found => found.accept(found.bookings_made, participant, [], Moment.epoch()),
  )
}

const everyone: List<Text> = ["bakery", "south", "north", "mill", "operator", ""]

test "only the customer or the new carrier proposes, for itself and at the time of the change" {
  (user_id, proposer, after_time) = (each(everyone), each(Participant.all), each(0s, 1ms))
  broken = broken_rule(
    each(Progress.confirmed, :approved),
    user_id,
    state => state.propose(proposer),
    after_time,
  )
  is_own = (user_id[..], proposer) is ("bakery", :customer) | ("south", :new_carrier)
  expect (broken == "") == (is_own and after_time == 0s)
}

test "each party accepts only for itself, and at the time of the change" {
  var before = state_at(each(Progress.confirmed, :approved))
  before.propose(:new_carrier)
  (user_id, participant) = (each(everyone), each(Participant.customer, :old_carrier))
  after_time = each(0s, 1ms)
  broken = before.broken_rule(user_id, state => state.accept(participant), after_time)
  is_own = (user_id[..], participant) is ("bakery", :customer) | ("north", :old_carrier)
  expect (broken == "") == (is_own and after_time == 0s)
}

test "only the customer or the new carrier withdraws a booking" {
  var before = state_at(each(Progress.confirmed, :approved))
  before.propose(:new_carrier)
  user_id = each(everyone)
  broken = before.broken_rule(user_id, state => state.change_transfer((edit found, edit _) => {
    found.remove_booking(1)
  }))

  expect (broken == "") == (user_id is "bakery" | "south")
}

test "a booking that has been accepted isn't moved, or stripped of an acceptance" {
  var before = state_at(:approved), swapped = state_at(:approved)
  before.propose(:new_carrier)
  before.accept(:customer)
  if each(true, false) {
    swapped.propose(:new_carrier, closes: Moment.epoch() + 3h)
    swapped.accept(:customer)
  } else {
    swapped.propose(:new_carrier)
  }

  row = swapped.transfers.get("t") else panic("it's filed")
  expect before.broken_rule("south", state => state.transfers.put("t", row)).contains("for itself")
}

test "the customer doesn't accept a window that overlaps one of theirs in another transfer" {
  var before = state_at(:approved, is_booked: false), other = filed(extension)
  (opens, proposer) = (each(2h - 1ms, 2h), each(Participant.customer, :new_carrier))
  other.confirm_ownership()
  proposal = Proposal { stage: 1, opens: Moment.epoch() + opens, closes: Moment.epoch() + 3h }
  other.propose(proposal, proposer, [], Moment.epoch())
  before.transfers.put("other", other)

  broken = before.broken_rule("bakery", state => state.propose(:customer))
  expect if opens < 2h and proposer is :customer {
    broken.contains("overlap")
  } else {
    broken == ""
  }
}

test "a booking is no cover for another party's step" {
  broken = broken_rule(:confirmed, "south", state => {
    state.propose(:new_carrier)
    state.advance()
  })

  expect broken.contains("its own party")
}

// Begins the switch at this time, as a route would if it didn't check the booking.
fn State.begin_regardless(edit self, now: Moment) {
  @change_transfer((edit found, edit company) => {
    var booked = state_at(:approved).transfers.get("t") else panic("it's filed")
    booked.begin_switch(edit company, Neighbors {}, 1, now)
    found = booked.with_bookings_of(found)
  })
}

test "a switch begins only in an agreed window, and its deadline is in it too" {
  var before = state_at(:approved, is_booked: false)
  (acceptances, closes) = (each(0..=3), each(1h - 1ms, 1h))
  after_time = each(-1ms, 0s)
  if acceptances > 0 {
    before.propose(:new_carrier, closes: Moment.epoch() + closes)
  }

  for participant in [Participant.old_carrier, :customer][..max(acceptances - 1, 0)] {
    before.accept(participant)
  }

  var after = copy before
  after.begin_regardless(Moment.epoch())
  tx = saved_state.fake_tx("south", Moment.epoch() + after_time, 0)
  expect switches_in_window(before, after, tx)
    == (acceptances == 3 and closes == 1h and after_time == 0s)
}

test "a switch that's under way keeps its booking" {
  var other = state_at(:approved)
  if each(true, false) {
    other.propose(:new_carrier)
  } else {
    other.change_transfer((edit found, edit _) => found.remove_booking(1))
  }

  rebooked = other.transfers.get("t") else panic("it's filed")
  broken = broken_rule(:switching, "south", state => state.change_transfer((edit found, edit _) => {
    found = found.with_bookings_of(rebooked)
  }))

  expect broken.contains("agreed window")
}

test "a switch that began before there were bookings can still be confirmed or rolled back" {
  var before = state_at(each(Progress.switching, :half_confirmed))
  before.change_transfer((edit found, edit _) => found = found.with_bookings_of(filed(support)))
  next = if before.transfers.get("t")?.switch?.confirmed_by is none { "north" } else { "south" }
  expect before.broken_rule(next, state => state.advance(), after_time: 59m) == ""
  expect before.broken_rule("", state => state.roll_back(), after_time: 1h) == ""
}

// Forwards one of this stage's numbers to the extension.
fn Transfer.correct_to_extension(edit self, stage: Int) {
  number = @stages[stage - 1].numbers.key_at(0)
  correction = Correction { routes: Map.of_pairs([(number, some(Route.forwards(extension)))]) }
  @correct(stage, correction, outline.of(office()))
}

fn State.correct(edit self, stage: Int) {
  _ = @transfers.update("t", found => found.correct_to_extension(stage))
}

test "only the new carrier corrects a stage, and not one that's switching or done" {
  (progress, stage, user_id) = (each(Progress.all), each(1, 2), each(everyone))
  var corrected = state_at(:filed, two_stages).transfers.get("t") else panic("it's filed")
  corrected.correct_to_extension(stage)
  broken = state_at(progress, two_stages).broken_rule(user_id, state => {
    state.change_transfer((edit found, edit _) => found = found.with_routes_of(corrected))
  })

  expect (broken == "")
    == (user_id == "south" and (stage == 2 or progress is :filed | :confirmed | :approved))
}

test "a correction is counted, and isn't made once the transfer has ended" {
  uncounted = filed(support, [(support, :forwards(extension))])
  expect broken_rule(:approved, "south", state => {
    state.change_transfer((edit found, edit _) => found = found.with_routes_of(uncounted))
  }).contains("corrects routes")

  var canceled = state_at(:filed), corrected = filed(support)
  canceled.change_transfer((edit found, edit _) => found.cancel())
  corrected.correct_to_extension(1)
  expect canceled
    .broken_rule("south", state => {
      state.change_transfer((edit found, edit _) => found = found.with_routes_of(corrected))
    })
    .contains("corrects routes")
}

test "a correction doesn't change which numbers move, and is no cover for another step" {
  var other = filed(sample.lift_line)
  other.correct_to_extension(1)
  expect broken_rule(:filed, "south", state => state.transfers.put("t", other)).contains("terms")

  expect state_at(:approved, two_stages)
    .broken_rule("south", state => {
      state.advance()
      state.correct(2)
    })
    .contains("corrects routes")
}

test "a switch doesn't begin on an approval from before a correction" {
  var corrected = state_at(:approved).transfers.get("t") else panic("it's filed")
  corrected.correct_to_extension(1)
  start = mistaken_for(office())
  end = mistaken_for(corrected.stages[0].applied_to(office(), corrected.handover))
  expect not is_approved_stage(corrected, start, end)

  corrected.approve(Approval { revision: corrected.revision(start) }, start, Neighbors {})
  expect is_approved_stage(corrected, start, end)
}

test "a rollback doesn't renew an approval that's out of date, even if it's the customer's" {
  var before = state_at(:switching, two_stages)
  before.correct(2)
  user_id = each("bakery", "north", "south")
  expect before.broken_rule(user_id, state => state.roll_back()) == ""

  broken = before.broken_rule(user_id, state => {
    state.roll_back()
    state.change_transfer((edit found, edit company) => {
      lift = Set.of([Acknowledgment { stage: 2, service: "lift" }])
      approval = Approval { revision: found.revision(company), acknowledged: lift }
      found.approve(approval, company, Neighbors {})
    })
  })

  expect broken.contains("customer's own")
}
