// Plays a scene twice, with different secrets, and compares all that an outsider is sent.
import server/scenarios { TestClient }
import server/two_worlds
import ./helpers/sample { bakery_path, extension, main_line, moving, office, support }
import ./helpers/scene { Cast, correct, filed_by, filing, set_up, with_server }

with scenarios

const tomorrow = Moment.from_seconds(1_803_978_000)  // A scene starts on 2027-03-01.

// Tries each step of a transfer that might tell this client something.
fn try_steps(client: TestClient, path: Str) {
  _ = correct(client, path, 1, [(main_line, :forwards(support))])
  _ = correct(client, path, 1, [(support, :rings("fax"))])
  _ = correct(client, path, 1, [(extension, :forwards(support))])
  _ = client.get("{path}/consequences")
  _ = client.post("{path}/approve", `{"revision":2}`)
  _ = client.post("{path}/bookings", scene.proposal(1, tomorrow, tomorrow + 1h))
  _ = client.post("{path}/switches", `{"stage":1}`)
  for step in [
    "bookings/1/accept", "bookings/1/withdraw", "switches/1/confirm", "switches/1/abort", "cancel",
  ] {
    _ = client.post("{path}/{step}", "")
  }

  _ = client.get("{path}/consequences")
}

test "filing and correcting don't tell a carrier where a number forwards, or what its services are" {
  set_time_limit(5m)
  two_worlds.run(with_server, worlds => {
    cast = set_up(office())
    as_fax = `{"services":{"fax":{"kind":"fax","numbers":["+4680000014"]}},"routes":{"+4680000014":{"forwards":"+4680000012"}}}`
    _ = worlds.secretly(
      owner: cast.bakery,
      outsiders: [cast.south],
      () => cast.bakery.patch(bakery_path, as_fax),
    )

    for guess in [
      moving([main_line], [(main_line, :forwards(support))]),
      moving([support], [(support, :rings("fax"))]),
    ] {
      try_steps(cast.south, filed_by(cast.south, [guess]))
    }
  })
}

test "a carrier or a company with no part in a transfer can't tell that it was filed" {
  set_time_limit(5m)

  // A number is in at most one open transfer, so a rival's filing is meant to tell.
  two_worlds.run(with_server, hide_a_filing, except: ["POST /transfers"])
}

fn hide_a_filing(edit worlds: two_worlds.Worlds) {
  Cast { south, west, mill, .. } = set_up(office())
  outsiders = [west, mill]
  filed = worlds.secretly(owner: south, outsiders, () => south.post("/transfers", filing([
    moving([support]),
  ])))

  for outsider in outsiders { try_steps(outsider, "/transfers/{filed.text_at("id")}") }
}
