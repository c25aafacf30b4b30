import ./helpers/sample {
  at_north, bakery_org, lift_line, main_line, mill_line, mobile, moving, support, to_south,
}

// `approve` refuses such an approval, but the store may hold one from an earlier release.
test "an approval that doesn't name a chain doesn't cover it, until the customer approves again" {
  chain = sample.service(:forwarding_chain, [main_line])
  var company = Company("Bageriet AB")
  company.set_network(
    Network(
      at_north([(main_line, :forwards(mobile))]),
      Map.of_pairs<ServiceName, network.Service>([("oncall", chain)]),
    )
  )

  var approval = Approval { revision: company.revision }
  var stored = Transfer {
    company: bakery_org,
    handover: to_south(),
    stages: [moving([main_line], [(main_line, :nowhere)])],
    filed_at: Clock.now(),
    status: :approved,
    approval,
  }

  expect stored.begin_switch(edit company, Neighbors {}, 1, Clock.now()) fails Refusal {
    reason: :unacknowledged,
    ..,
  }

  approval.acknowledged.add(Acknowledgment { stage: 1, service: "oncall" })
  stored.approve(approval, company, Neighbors {})
  proposal = Proposal { stage: 1, opens: Clock.now(), closes: Clock.now() + 1h }
  stored.propose(proposal, :customer, [], Clock.now())
  for carrier in [Participant.new_carrier, :old_carrier] {
    stored.accept(1, carrier, [], Clock.now())
  }

  stored.begin_switch(edit company, Neighbors {}, 1, Clock.now())
  expect stored.status is :switching
}

test "an earlier release's approval covers whatever its services lose, until the next approval" {
  var services = copy sample.office().services, company = Company("Bageriet AB")
  services["lift"].dials = mill_line
  company.set_network(Network(sample.office().lines, services))

  stages: Stages = [moving([lift_line, support], [(lift_line, :nowhere), (support, :nowhere)])]
  acknowledged = Set.of(["board", "lift"].map(service => Acknowledgment { stage: 1, service }))
  approval = Approval { revision: company.revision, acknowledged }
  var stored = Transfer { ..ready_for(company), stages, approval, approved_ways_back: none }
  neighbors = Neighbors { ways_back: Map.of_pairs([(mill_line, support)]) }
  if each(true, false) {
    stored.begin_switch(edit company, neighbors, 1, Clock.now())
    expect stored.status is :switching
  } else {
    stored.approve(approval, company, Neighbors {})
    expect stored.begin_switch(edit company, neighbors, 1, Clock.now()) fails Refusal {
      reason: :unacknowledged,
      ..,
    }
  }
}

// The office's transfer of the support number and then the lift's, which is approved and booked.
fn ready_for(company: Company) -> Transfer {
  stages: Stages = [moving([support]), moving([lift_line], [(lift_line, :rings("lift"))])]
  filing = Filing { company: bakery_org, supports: Set.of(Kind.all), stages }
  var ready = file(filing, "south", outline.of(company.network), Clock.now())
  ready.confirm_ownership()
  ready.approve(Approval { revision: ready.revision(company) }, company, Neighbors {})
  proposal = Proposal { stage: 1, opens: Clock.now(), closes: Clock.now() + 1h }
  ready.propose(proposal, :customer, [], Clock.now())
  for carrier in [Participant.new_carrier, :old_carrier] {
    ready.accept(1, carrier, [], Clock.now())
  }

  ready
}

fn bakery() -> Company {
  var company = Company("Bageriet AB")
  company.set_network(sample.office())
  company
}

fn Transfer.correct_lift(edit self, route: Route?, company: Company) {
  correction = Correction { routes: Map.of_pairs([(lift_line, route)]) }
  @correct(2, correction, outline.of(@starting_network(company)))
}

test "a correction puts the approval out of date, unless it changes nothing" {
  var company = bakery(), found = ready_for(company)
  shown = Approval { revision: found.revision(company) }
  found.correct_lift(:rings("lift"), company)
  expect found == ready_for(company)

  found.correct_lift(none, company)
  expect found.stages == [moving([support]), moving([lift_line])]
  expect found.approve(shown, company, Neighbors {}) fails Refusal { reason: :network_changed, .. }
  expect found.begin_switch(edit company, Neighbors {}, 1, Clock.now()) fails Refusal {
    reason: :network_changed,
    ..,
  }

  found.approve(Approval { revision: found.revision(company) }, company, Neighbors {})
  found.begin_switch(edit company, Neighbors {}, 1, Clock.now())
  expect found.has_current_approval(company)
}

test "a rollback doesn't renew an approval that a correction during the switch put out of date" {
  var company = bakery(), found = ready_for(company)
  found.begin_switch(edit company, Neighbors {}, 1, Clock.now())
  is_corrected = each(true, false)
  if is_corrected { found.correct_lift(:nowhere, company) }
  found.roll_back(edit company, :aborted, Clock.now())
  expect found.has_current_approval(company) != is_corrected
}
