// What the tests of bookings share. Their times count from the start of the case.
import server/scenarios { Reply, TestClient, checkpoint, move_clock }
import ./sample { bakery_org, bakery_path, line_a, line_b, line_c, moving, west_line }
import ./scene {
  Cast, booking_ids, filed_by, new_carrier, new_company, proposal, register, signed_in,
}

const wiring: Str = """
  \{
    "services": \{"pbx": \{"kind": "switchboard", "numbers": ["+4680000001"]}},
    "routes": \{"+4680000001": \{"rings": "pbx"}}
  }
  """

// `path` is south's transfer, which is approved. It has A in stage 1, and B in stage 2.
pub data Case { cast: Cast, west: TestClient, path: Text, start: Moment }

pub fn set_up_case() -> Case {
  operator = signed_in("operator")
  (north, south) = (new_carrier(operator, "north"), new_carrier(operator, "south"))
  west = new_carrier(operator, "west")
  bakery = new_company(operator, "bakery", bakery_org)
  expect register(operator, bakery_org, "north", [line_a, line_b, line_c]).status() == 204
  expect register(operator, bakery_org, "west", [west_line]).status() == 204
  expect north.patch(bakery_path, wiring).status() == 204

  cast = Cast { operator, north, south, bakery }
  path = cast.approved([moving([line_a]), moving([line_b])])
  Case { cast, west, path, start: scene.now() }
}

// The same case, but about a transfer that west now files for C.
pub fn Case.filed_by_west(self) -> Case {
  Case { ..self, path: filed_by(@west, [moving([line_c])]) }
}

pub fn Case.propose(
  self,
  party: TestClient,
  stage: Int,
  opens: Duration,
  closes: Duration,
) -> Reply {
  party.post("{@path}/bookings", proposal(stage, @start + opens, @start + closes))
}

pub fn Case.accept(self, party: TestClient, id: Int) -> Reply {
  party.post("{@path}/bookings/{id}/accept", "")
}

pub fn Case.withdraw(self, party: TestClient, id: Int) -> Reply {
  party.post("{@path}/bookings/{id}/withdraw", "")
}

// South proposes a window, and the other two accept it.
pub fn Case.agree(self, stage: Int, opens: Duration, closes: Duration) {
  id = booking_ids(@propose(@cast.south, stage, opens, closes)).max() else panic("it has one")
  for party in [@cast.bakery, @cast.north] { expect @accept(party, id).status() == 200 }
}

pub fn Case.move_to(self, time: Duration) { move_clock(@start + time - scene.now()) }

pub fn is_invalid(reply: Reply, code: Str) -> Bool {
  reply.status() == 422 and reply.text_at("error") == code
}
