import ./helpers/sample { at_north, extension, lift_line, main_line, mobile, office, support }

test "a call ends at a service, or where it leaves the company" {
  expect office().ending(support) == :service("board")
  expect office().ending(mobile) == :outside(mobile)
}

test "a service ties its numbers together, and a forward doesn't" {
  expect office().groups() == [[main_line, extension], [lift_line], [support]]
}

test "services that share a number make one group" {
  var services = copy office().services
  services["alarm"] = sample.service(:alarm, [lift_line, extension])
  expect Network(office().lines, services).groups()
    == [[main_line, extension, lift_line], [support]]
}

test "a service can't span two carriers, or use a number that isn't the company's" {
  var lines = copy office().lines
  lines[extension].carrier = "south"
  expect Network(lines, office().services) fails Refusal {
    reason: :splits_group,
    service: "board",
    ..,
  }

  _ = lines.swap_remove(extension)
  expect Network(lines, office().services) fails Refusal { reason: :unknown_number, .. }
}

test "a number can only ring a service that uses it" {
  var lines = copy office().lines
  lines[support].route = :rings(each("board", "missing"))
  expect Network(lines, office().services) fails Refusal { reason: :unknown_service, .. }
}

test "a forwarding loop is refused" {
  lines =
    at_north([(main_line, :forwards(support)), (support, :forwards(each(main_line, support)))])
  expect Network(lines, Map()) fails Refusal { reason: :forwarding_loop, .. }
}

test "a company's quota is 10,000 numbers, 2,000 services and 20,000 ties" {
  numbers = List.filled_by<Number>(10_000, index => "+469{index.zero_pad(7)}")
  var lines = at_north(numbers.map(number => (number, :nowhere)))
  var services = Map<ServiceName, Service>()
  for name in ["one", "two"] { services[name] = sample.service(:switchboard, numbers) }
  expect Network(lines, services).groups().size == 1

  services["three"] = sample.service(:fax, numbers[..1])
  expect Network(lines, services) fails Refusal { reason: :too_large, .. }

  services.clear()
  for index in 0..2_000 {
    services["fax-{index}"] = sample.service(:fax, [numbers[index]])
  }

  expect Network(lines, services).services.size == 2_000
  services["fax"] = sample.service(:fax, numbers[..1])
  expect Network(lines, services) fails Refusal { reason: :too_large, .. }

  lines[support] = Line { carrier: "north", route: :nowhere }
  expect Network(lines, Map()) fails Refusal { reason: :too_large, .. }
}
