import ./helpers/sample { extension, lift_line, main_line, mobile, office, rerouted, support }
import ./tracing { Route }

fn with_lift(lift: Service) -> Network {
  var services = copy office().services
  services["lift"] = lift
  Network(office().lines, services)
}

test "a call that takes another way to the same service cuts nothing off" {
  expect between(office(), rerouted(office(), support, :forwards(extension))).is_empty()
}

test "a dead end strands the service that it led to, and the one that dials through it" {
  found = between(office(), rerouted(office(), main_line, each(:nowhere, :forwards(mobile))))
  expect found.size == 2
  expect found["board"].lost_numbers == [main_line, support] and not found["board"].is_disconnected
  expect found["lift"].lost_dial == support and found["lift"].lost_numbers.is_empty()
}

test "a dialed number that was already dead isn't lost" {
  broken = rerouted(office(), support, :nowhere)
  expect between(broken, broken).is_empty() and between(broken, office()).is_empty()
}

test "a service that's given another kind, or another number to dial, is cut off" {
  as_phone = with_lift(sample.service(:phone, [lift_line], dials: support))
  expect between(office(), as_phone)["lift"].is_disconnected

  redialed =
    with_lift(sample.service(:elevator_phone, [lift_line], dials: each(none, some(mobile))))
  expect between(office(), redialed)["lift"].lost_dial == support
}

test "an acknowledgment names exactly the services that are cut off" {
  found = between(office(), rerouted(office(), lift_line, :nowhere))
  check_acknowledged(found, Set.of<ServiceName>(["lift"]))
  expect check_acknowledged(found, Set()) fails Refusal { reason: :unacknowledged, .. }
  expect check_acknowledged(found, Set.of<ServiceName>(["lift", "board"])) fails Refusal {
    reason: :not_cut_off,
    ..,
  }
}

test "a chain's lost numbers are listed once each, in the order that they were registered" {
  // The extension is lost both ways, since it's the chain's own and it rings the chain.
  lines = sample.at_north([
    (support, :forwards(mobile)),
    (main_line, :forwards(extension)),
    (lift_line, :forwards(support)),
    (extension, :rings("chain")),
  ])

  var services = Map<ServiceName, Service>()
  services["chain"] = sample.service(:forwarding_chain, [extension, lift_line, support])
  before = Network(lines, services)
  after = rerouted(rerouted(before, support, :nowhere), extension, :nowhere)
  expect between(before, after)["chain"].lost_numbers == [support, main_line, lift_line, extension]
}

test "a forward that's dropped cuts off each chain that leads through it, and no other kind" {
  lines = sample.at_north([
    (main_line, :forwards(support)),
    (extension, :forwards(main_line)),
    (support, :forwards(mobile)),
  ])

  var services = Map<ServiceName, Service>()
  for kind in Kind.all {
    services["kind-{Int(kind)}"] = sample.service(kind, [main_line])
  }

  services["night"] = sample.service(:forwarding_chain, [extension, main_line])
  before = Network(lines, services)
  found = between(before, rerouted(before, support, :nowhere))
  expect found.map((_, lost) => (lost.kind, lost.lost_numbers))
    == [(:forwarding_chain, [main_line]), (:forwarding_chain, [main_line, extension])]
}
