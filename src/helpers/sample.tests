// The companies and numbers that the tests share. Each number has one name.
import ../network { Kind, Network, Service }
import ../party { OrgNumber }
import ../stage { Handover, Stage }
import ../tracing { Line, Number, Route, ServiceName }

// The bakery is the customer. The other two are there for calls that leave it.
pub const bakery_org: OrgNumber = "556036-0793"
pub const mill_org: OrgNumber = "556016-0680"
pub const farm_org: OrgNumber = "202100-5489"
pub const org_numbers: List<OrgNumber> = [bakery_org, mill_org, farm_org]

pub const bakery_path: Str = "/companies/556036-0793"
pub const mill_path: Str = "/companies/556016-0680"

// The bakery's numbers at north that have no fixed use.
pub const line_a: Number = "+4680000001"
pub const line_b: Number = "+4680000002"
pub const line_c: Number = "+4680000003"
pub const line_d: Number = "+4680000004"

// Those at west.
pub const west_line: Number = "+4680000005"
pub const west_spare: Number = "+4680000006"

// Those at north that are named for their use.
pub const main_line: Number = "+4680000011"
pub const extension: Number = "+4680000012"
pub const lift_line: Number = "+4680000013"
pub const support: Number = "+4680000014"
pub const reception: Number = "+4680000015"
pub const on_call: Number = "+4680000016"
pub const relay: Number = "+4680000017"
pub const plain_forward: Number = "+4680000018"
pub const pbx_line: Number = "+4680000019"

// The other companies' numbers.
pub const mill_line: Number = "+4690000001"
pub const mill_desk: Number = "+4690000002"
pub const farm_line: Number = "+4691000001"

// No company has these.
pub const mobile: Number = "+46701740605"
pub const other_mobile: Number = "+46701740606"

// For a model, which knows a number by its index.
pub fn numbered(index: Int) -> Number { "+468100000{index}" }

pub fn at_north(routes: [(Number, Route)]) -> Map<Number, Line> {
  Map.of(routes, ((number, route)) => (number, Line { carrier: "north", route }))
}

pub fn service(kind: Kind, numbers: [Number], dials: Number? = none) -> Service {
  Service { kind, carrier: "north", numbers: Set.of(numbers), dials }
}

// A company with these routes and services at north, and numbers at west that lead nowhere.
pub fn network_of(
  routes: [(Number, Route)],
  services: [(ServiceName, Service)] = [],
  at_west: [Number] = [],
) -> Network {
  var lines = at_north(routes)
  for number in at_west { lines[number] = Line { carrier: "west", route: :nowhere } }
  Network(lines, Map.of_pairs(services)) catch _ { panic("a sample is a valid network") }
}

// A company whose numbers all lead nowhere.
pub fn unwired(numbers: [Number], at_west: [Number] = []) -> Network {
  network_of(numbers.map(number => (number, :nowhere)), at_west: at_west)
}

pub fn three_lines() -> Network { unwired([line_a, line_b, line_c]) }

pub fn two_carriers() -> Network {
  unwired([line_a, line_b, line_c], at_west: [west_line, west_spare])
}

// A switchboard has two numbers. The support number forwards to it, and is what the elevator phone
// dials.
pub fn office() -> Network {
  network_of(
    [
      (main_line, :rings("board")),
      (extension, :rings("board")),
      (lift_line, :rings("lift")),
      (support, :forwards(main_line)),
    ],
    services: [
      ("board", service(:switchboard, [main_line, extension])),
      ("lift", service(:elevator_phone, [lift_line], dials: support)),
    ],
  )
}

// A has a switchboard, and the other numbers lead nowhere.
pub fn small_pbx() -> Network {
  network_of(
    [(line_a, :rings("pbx")), (line_b, :nowhere), (line_c, :nowhere)],
    services: [("pbx", service(:switchboard, [line_a]))],
    at_west: [west_line],
  )
}

// The elevator phone and the chain send their calls to the mill.
pub fn answered() -> Network {
  network_of(
    [
      (lift_line, :rings("lift")),
      (reception, :forwards(mobile)),
      (on_call, :forwards(mill_line)),
      (pbx_line, :rings("pbx")),
    ],
    services: [
      ("lift", service(:elevator_phone, [lift_line], dials: mill_line)),
      ("oncall", service(:forwarding_chain, [on_call])),
      ("pbx", service(:switchboard, [pbx_line])),
    ],
    at_west: [west_line],
  )
}

// The mill as an answering service, which sends calls back to the `answered` bakery.
pub fn answering_mill() -> Network {
  network_of([(mill_line, :forwards(reception)), (mill_desk, :forwards(pbx_line))])
}

pub fn rerouted(before: Network, number: Number, route: Route) -> Network {
  var lines = copy before.lines
  lines[number].route = route
  Network(lines, before.services)
}

pub fn to_south(supports: [Kind] = Kind.all) -> Handover {
  Handover { old_carrier: "north", new_carrier: "south", supports: Set.of(supports) }
}

pub fn moving(numbers: [Number], routes: [(Number, Route)] = []) -> Stage {
  Stage { numbers: Set.of(numbers), routes: Map.of_pairs(routes) }
}

pub const a_then_b: List<Stage> = [moving([line_a]), moving([line_b])]
