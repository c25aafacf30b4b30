import ./sample { at_north, main_line, mobile, moving, to_south }

// `approve` refuses such an approval, but the store may hold one from an earlier release.
test "an approval that doesn't name a chain doesn't cover it, until the customer approves again" {
  chain = sample.service(:forwarding_chain, [main_line])
  var company = Company("Bageriet AB")
  company.set_network(
    Network(
      at_north([(main_line, :forwards(mobile))]),
      Map.of_pairs<ServiceName, network.Service>([("oncall", chain)]),
    )
  )

  var approval = Approval { revision: company.revision }
  var stored = Transfer {
    company: "556036-0793",
    handover: to_south(),
    stages: [moving([main_line], [(main_line, :nowhere)])],
    filed_at: Clock.now(),
    status: :approved,
    approval,
  }

  expect stored.begin_switch(edit company, Neighbors {}, 1, Clock.now()) fails Refusal {
    reason: :unacknowledged,
    ..,
  }

  approval.acknowledged.add(Acknowledgment { stage: 1, service: "oncall" })
  stored.approve(approval, company, Neighbors {})
  proposal = Proposal { stage: 1, opens: Clock.now(), closes: Clock.now() + 1h }
  stored.propose(proposal, :customer, [], Clock.now())
  for carrier in [Participant.new_carrier, :old_carrier] {
    stored.accept(1, carrier, [], Clock.now())
  }

  stored.begin_switch(edit company, Neighbors {}, 1, Clock.now())
  expect stored.status is :switching
}
