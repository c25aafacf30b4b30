// What the tests of bookings share. Their times count from the start of the case.
import server/scenarios { Reply, TestClient, checkpoint, move_clock }
import ./sample { line_a, line_b, line_c, moving, small_pbx }
import ./scene { Cast, booking_ids, filed_by, proposal, set_up }

// `path` is south's transfer, which is approved. It has A in stage 1, and B in stage 2.
pub data Case { cast: Cast, west: TestClient, path: Text, start: Moment }

pub fn set_up_case() -> Case {
  cast = set_up(small_pbx())
  path = cast.approved([moving([line_a]), moving([line_b])])
  Case { cast, west: cast.west, path, start: scene.now() }
}

// The same case, but about a transfer that west now files for C.
pub fn Case.filed_by_west(self) -> Case {
  Case { ..self, path: filed_by(@west, [moving([line_c])]) }
}

pub fn Case.propose(
  self,
  party: TestClient,
  stage: Int,
  opens: Duration,
  closes: Duration,
) -> Reply {
  party.post("{@path}/bookings", proposal(stage, @start + opens, @start + closes))
}

pub fn Case.accept(self, party: TestClient, id: Int) -> Reply {
  party.post("{@path}/bookings/{id}/accept", "")
}

pub fn Case.withdraw(self, party: TestClient, id: Int) -> Reply {
  party.post("{@path}/bookings/{id}/withdraw", "")
}

// South proposes a window, and the other two accept it.
pub fn Case.agree(self, stage: Int, opens: Duration, closes: Duration) {
  id = booking_ids(@propose(@cast.south, stage, opens, closes)).max() else panic("it has one")
  for party in [@cast.bakery, @cast.north] { expect @accept(party, id).status() == 200 }
}

pub fn Case.move_to(self, time: Duration) { move_clock(@start + time - scene.now()) }

pub fn is_invalid(reply: Reply, code: Str) -> Bool {
  reply.status() == 422 and reply.text_at("error") == code
}
