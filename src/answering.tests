// A customer with two carriers, whose calls go out to an answering service and come back.
import server/scenarios { Reply, TestClient }
import ./scene {
  Cast, bakery_org, bakery_path, new_carrier, new_company, register, rerouting, signed_in,
}
import ./tracing { Number }

pub const lift_line: Number = "+4680000001"
pub const reception: Number = "+4680000002"
pub const on_call: Number = "+4680000003"
pub const pbx_line: Number = "+4680000004"
pub const west_line: Number = "+4680000005"

// These are the answering service's. They forward to the reception and to the switchboard.
pub const night_desk: Number = "+4690000001"
pub const day_desk: Number = "+4690000002"

pub const answering_org: Str = "556000-0019"
pub const answering_path: Str = "/companies/556000-0019"

const wiring: Str = """
  \{
    "services": \{
      "lift": \{"kind": "elevator_phone", "numbers": ["+4680000001"], "dials": "+4690000001"},
      "oncall": \{"kind": "forwarding_chain", "numbers": ["+4680000003"]},
      "pbx": \{"kind": "switchboard", "numbers": ["+4680000004"]}
    },
    "routes": \{
      "+4680000001": \{"rings": "lift"},
      "+4680000002": \{"forwards": "+46701740605"},
      "+4680000003": \{"forwards": "+4690000001"},
      "+4680000004": \{"rings": "pbx"}
    }
  }
  """

pub data Answered { cast: Cast, west: TestClient, answerer: TestClient }

pub fn set_up_answered() -> Answered {
  operator = signed_in("operator")
  (north, south) = (new_carrier(operator, "north"), new_carrier(operator, "south"))
  west = new_carrier(operator, "west")
  bakery = new_company(operator, "bakery", bakery_org)
  expect register(operator, bakery_org, "north", [lift_line, reception, on_call, pbx_line]).status()
    == 204
  expect register(operator, bakery_org, "west", [west_line]).status() == 204
  expect north.patch(bakery_path, wiring).status() == 204

  answerer = new_company(operator, "answerer", answering_org)
  expect register(operator, answering_org, "north", [night_desk, day_desk]).status() == 204
  for (desk, target) in [(night_desk, reception), (day_desk, pbx_line)] {
    expect answerer.patch(answering_path, rerouting(desk, :forwards(target))).status() == 204
  }

  Answered { cast: Cast { operator, north, south, bakery }, west, answerer }
}
