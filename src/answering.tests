// A customer with two carriers, whose calls go out to an answering service and come back.
import server/scenarios { Reply, TestClient }
import ./sample {
  bakery_org, bakery_path, lift_line, mill_desk, mill_line, mill_org, mill_path, on_call, pbx_line,
  reception, west_line,
}
import ./scene { Cast, new_carrier, new_company, register, rerouting, signed_in }

const wiring: Str = """
  \{
    "services": \{
      "lift": \{"kind": "elevator_phone", "numbers": ["+4680000013"], "dials": "+4690000001"},
      "oncall": \{"kind": "forwarding_chain", "numbers": ["+4680000016"]},
      "pbx": \{"kind": "switchboard", "numbers": ["+4680000019"]}
    },
    "routes": \{
      "+4680000013": \{"rings": "lift"},
      "+4680000015": \{"forwards": "+46701740605"},
      "+4680000016": \{"forwards": "+4690000001"},
      "+4680000019": \{"rings": "pbx"}
    }
  }
  """

pub data Answered { cast: Cast, west: TestClient, mill: TestClient }

pub fn set_up_answered() -> Answered {
  operator = signed_in("operator")
  (north, south) = (new_carrier(operator, "north"), new_carrier(operator, "south"))
  west = new_carrier(operator, "west")
  bakery = new_company(operator, "bakery", bakery_org)
  expect register(operator, bakery_org, "north", [lift_line, reception, on_call, pbx_line]).status()
    == 204
  expect register(operator, bakery_org, "west", [west_line]).status() == 204
  expect north.patch(bakery_path, wiring).status() == 204

  mill = new_company(operator, "mill", mill_org)
  expect register(operator, mill_org, "north", [mill_line, mill_desk]).status() == 204
  for (desk, target) in [(mill_line, reception), (mill_desk, pbx_line)] {
    expect mill.patch(mill_path, rerouting(desk, :forwards(target))).status() == 204
  }

  Answered { cast: Cast { operator, north, south, bakery }, west, mill }
}
