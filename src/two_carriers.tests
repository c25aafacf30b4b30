// A customer with three numbers at north and two at west, and another company with one. No number
// leads anywhere until a test routes it.
import json
import server/scenarios { Reply, TestClient }
import ./network { Kind }
import ./rewiring { NewService, Rewiring }
import ./sample {
  bakery_org, bakery_path, line_a, line_b, line_c, mill_line, mill_org, west_line, west_spare,
}
import ./scene { Cast, new_carrier, new_company, register, signed_in }
import ./tracing { Number, Route, ServiceName }

pub data TwoCarriers { cast: Cast, west: TestClient, mill: TestClient }

pub fn set_up_two_carriers() -> TwoCarriers {
  operator = signed_in("operator")
  (north, south) = (new_carrier(operator, "north"), new_carrier(operator, "south"))
  west = new_carrier(operator, "west")
  bakery = new_company(operator, "bakery", bakery_org)
  mill = new_company(operator, "mill", mill_org)
  expect register(operator, bakery_org, "north", [line_a, line_b, line_c]).status() == 204
  expect register(operator, bakery_org, "west", [west_line, west_spare]).status() == 204
  expect register(operator, mill_org, "north", [mill_line]).status() == 204
  TwoCarriers { cast: Cast { operator, north, south, bakery }, west, mill }
}

pub fn on(number: Number, kind: Kind, dials: Number? = none) -> NewService {
  NewService { kind, numbers: [number], dials }
}

// Sends an everyday change for the bakery.
pub fn rewire(
  client: TestClient,
  services: [(ServiceName, NewService)] = [],
  routes: [(Number, Route)] = [],
  acknowledged: [ServiceName] = [],
) -> Reply {
  change = Rewiring {
    routes: Map.of_pairs(routes),
    services: Map.of(services, ((name, service)) => (name, some(service))),
    acknowledged: Set.of(acknowledged),
  }

  client.patch(bakery_path, json.encode(change))
}
