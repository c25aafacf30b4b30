// A customer with three numbers at north and two at west, and another company with one. No number
// leads anywhere until a test routes it.
import json
import server/scenarios { Reply, TestClient }
import ./network { Kind }
import ./rewiring { NewService, Rewiring }
import ./scene { Cast, bakery_org, bakery_path, new_carrier, new_company, register, signed_in }
import ./tracing { Number, Route, ServiceName }

pub const north_a: Number = "+4680000001"
pub const north_b: Number = "+4680000002"
pub const north_c: Number = "+4680000003"
pub const west_w: Number = "+4680000004"
pub const west_v: Number = "+4680000005"
pub const mill_x: Number = "+4680000008"
pub const mobile_m: Number = "+46701740605"
pub const mobile_n: Number = "+46701740606"

pub const mill_org: Str = "556016-0680"
pub const mill_path: Str = "/companies/556016-0680"

pub data TwoCarriers { cast: Cast, west: TestClient, mill: TestClient }

pub fn set_up_two_carriers() -> TwoCarriers {
  operator = signed_in("operator")
  (north, south) = (new_carrier(operator, "north"), new_carrier(operator, "south"))
  west = new_carrier(operator, "west")
  bakery = new_company(operator, "bakery", bakery_org)
  mill = new_company(operator, "mill", mill_org)
  expect register(operator, bakery_org, "north", [north_a, north_b, north_c]).status() == 204
  expect register(operator, bakery_org, "west", [west_w, west_v]).status() == 204
  expect register(operator, mill_org, "north", [mill_x]).status() == 204
  TwoCarriers { cast: Cast { operator, north, south, bakery }, west, mill }
}

pub fn on(number: Number, kind: Kind, dials: Number? = none) -> NewService {
  NewService { kind, numbers: [number], dials }
}

// Sends an everyday change for the bakery.
pub fn rewire(
  client: TestClient,
  services: [(ServiceName, NewService)] = [],
  routes: [(Number, Route)] = [],
  acknowledged: [ServiceName] = [],
) -> Reply {
  change = Rewiring {
    routes: Map.of_pairs(routes),
    services: Map.of(services, ((name, service)) => (name, some(service))),
    acknowledged: Set.of(acknowledged),
  }

  client.patch(bakery_path, json.encode(change))
}
