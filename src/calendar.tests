import server/scenarios { Reply, TestClient, kill, start }
import ./helpers/sample { a_then_b, bakery_path, line_c, mobile, moving, small_pbx }
import ./helpers/scene {
  Cast, approve_with, booking_ids, changing, confirm_ownership, filed_by, set_up, with_server,
  withdraw,
}

with scenarios

// Each entry's transfer, stage and `needs_approval`.
fn entries(calendar: Reply) -> List<(Text, Int, Bool)> {
  List.filled_by(
    calendar.int_at("bookings.size"),
    at => (
      "/transfers/{calendar.text_at("bookings.{at}.transfer")}",
      calendar.int_at("bookings.{at}.stage"),
      calendar.json_at("bookings.{at}.needs_approval") == "true",
    ),
  )
}

fn calendar_of(party: TestClient) -> List<(Text, Int, Bool)> { entries(party.get("/bookings")) }

test "a calendar has the party's live bookings in order, and says which need approval" {
  with_server(() => {
    cast = set_up(small_pbx())
    path = cast.approved(a_then_b)
    Cast { operator, north, south, bakery, .. } = cast
    expect cast.propose(south, path, 1, 5h, 7h).status() == 201
    expect cast.propose(south, path, 2, 4h, 6h).status() == 201
    other = filed_by(cast.west, [moving([line_c])])
    confirm_ownership(north, other)
    expect cast.propose(cast.west, other, 1, 1h, 2h).status() == 201

    kill()
    start([])
    all: List<(Text, Int, Bool)> = [(other, 1, true), (path, 2, false), (path, 1, false)]
    for party in [north, bakery, operator] { expect calendar_of(party) == all }
    expect calendar_of(south) == all[1..] and calendar_of(cast.west) == all[..1]
    expect cast.mill.get("/bookings").body == `{"bookings":[]}`

    expect bakery.patch(bakery_path, changing([(line_c, :forwards(mobile))])).status() == 204
    expect calendar_of(north).map(it => it.2) == [true, true, true]
    cast.move_to(2h)
    expect calendar_of(north) == [(path, 2, true), (path, 1, true)]
    expect approve_with(bakery, path).status() == 200
    expect calendar_of(north) == all[1..]
  })
}

test "a booking is in the calendar through its switch, and until its stage or its transfer ends" {
  with_server(() => {
    cast = set_up(small_pbx())
    path = cast.approved(a_then_b)
    for stage in [1, 2] { cast.agree(path, stage, 0h, 12h) }
    shown = cast.north.get(path)
    extra = ",\"transfer\":\"{shown.text_at("id")}\",\"company\":\"556036-0793\",\"needs_approval\":false}"
    expect cast.north.get("/bookings").json_at("bookings.0")
      == shown.json_at("bookings.0").replace("}", extra)

    cast.move_to(12h - 5s)
    expect cast.begin(path, 1).status() == 201
    expect calendar_of(cast.north) == [(path, 1, false), (path, 2, false)]
    cast.finish(path, 1)
    expect calendar_of(cast.north) == [(path, 2, false)]
    expect booking_ids(cast.bakery.post("{path}/cancel", "")) == [1, 2]
    expect calendar_of(cast.north).is_empty()
  })
}

test "a calendar is paged through windows that open together, by transfer and then by stage" {
  with_server(() => {
    cast = set_up(small_pbx())
    path = cast.approved(a_then_b)
    Cast { north, south, .. } = cast
    other = filed_by(cast.west, [moving([line_c])])
    confirm_ownership(north, other)
    expect cast.propose(cast.west, other, 1, 1h, 2h).status() == 201
    for stage in [2, 1] {
      expect cast.propose(south, path, stage, 1h, 3h).status() == 201
    }

    all = calendar_of(north)
    expect all.size == 3 and all.is_sorted()

    first = north.get("/bookings?limit=1")
    second = north.get("/bookings?limit=1&from={first.text_at("next")}")
    third = north.get("/bookings?limit=1&from={second.text_at("next")}")
    expect [first, second, third].flat_map(reply => entries(reply)) == all
    expect not third.body.contains("next")
      and not north.get("/bookings?limit=3").body.contains("next")

    // A cursor outlasts its booking, and shows another party only their own.
    expect withdraw(south, path, 2).status() == 200
    expect entries(north.get("/bookings?from={first.text_at("next")}")) == all[1..]
    expect entries(south.get("/bookings?from={first.text_at("next")}")) == [(path, 2, false)]

    for limit in [0, 201] { expect north.get("/bookings?limit={limit}").status() == 400 }
    for junk in ["x", "..", "1.%00.1", "9223372036854775807.a.1", "1.{"a".repeat(32_000)}.1"] {
      expect entries(north.get("/bookings?from={junk}")) == all[1..]
    }
  })
}
