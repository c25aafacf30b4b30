// A small company, for the tests of the rules.
import ./network { Kind, Network, Service }
import ./stage { Handover, Stage }
import ./tracing { Line, Number, Route, ServiceName }

pub const main_line: Number = "+4680000001"
pub const extension: Number = "+4680000002"
pub const lift_line: Number = "+4680000003"
pub const support: Number = "+4680000004"
pub const mobile: Number = "+46701740605"  // It isn't the company's.

pub fn at_north(routes: [(Number, Route)]) -> Map<Number, Line> {
  Map.of(routes, ((number, route)) => (number, Line { carrier: "north", route }))
}

pub fn service(kind: Kind, numbers: [Number], dials: Number? = none) -> Service {
  Service { kind, carrier: "north", numbers: Set.of(numbers), dials }
}

// A switchboard has two numbers. The support number forwards to it, and is what the elevator phone
// dials.
pub fn office() -> Network {
  lines = at_north([
    (main_line, :rings("board")),
    (extension, :rings("board")),
    (lift_line, :rings("lift")),
    (support, :forwards(main_line)),
  ])

  var services = Map<ServiceName, Service>()
  services["board"] = service(:switchboard, [main_line, extension])
  services["lift"] = service(:elevator_phone, [lift_line], dials: support)
  Network(lines, services)
}

pub fn to_south(supports: [Kind] = Kind.all) -> Handover {
  Handover { old_carrier: "north", new_carrier: "south", supports: Set.of(supports) }
}

pub fn moving(numbers: [Number], routes: [(Number, Route)] = []) -> Stage {
  Stage { numbers: Set.of(numbers), routes: Map.of_pairs(routes) }
}
