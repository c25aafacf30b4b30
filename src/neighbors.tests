import server/scenarios { TestClient }
import ./sample { extension, main_line, moving, support }
import ./scene { Cast, bakery_path, filing, new_company, register, rerouting, set_up, with_server }

with scenarios

const mill_path: Str = "/companies/556016-0680"
const mill_line: Number = "+4690000001"
const mill_desk: Number = "+4690000002"

fn add_mill(cast: Cast) -> TestClient {
  mill = new_company(cast.operator, "mill", "556016-0680")
  expect register(cast.operator, "556016-0680", "north", [mill_line, mill_desk]).status() == 204
  expect mill.patch(mill_path, rerouting(mill_line, :forwards(mill_desk))).status() == 204
  mill
}

test "a call may go through another company and back, but not round and round" {
  with_server(() => {
    cast = set_up()
    mill = add_mill(cast)
    out = rerouting(support, :forwards(mill_line), ["board", "lift"])
    expect cast.bakery.patch(bakery_path, out).status() == 204
    expect mill.patch(mill_path, rerouting(mill_desk, :forwards(main_line))).status() == 204

    refused = mill.patch(mill_path, rerouting(mill_desk, :forwards(support)))
    expect refused.text_at("error") == "forwarding_loop" and refused.text_at("number") == mill_line
  })
}

test "a stage that loops through another company is refused, before it's approved or when it begins" {
  with_server(() => {
    cast = set_up()
    mill = add_mill(cast)
    spare: Number = "+4680000005"
    expect register(cast.operator, scene.bakery_org, "north", [spare]).status() == 204
    stages = [moving([spare], [(spare, :forwards(mill_line))])]
    path = cast.approved(stages)

    expect mill.patch(mill_path, rerouting(mill_desk, :forwards(spare))).status() == 204
    expect cast.begin(path, 1).text_at("error") == "forwarding_loop"
    expect cast.bakery.post("{path}/cancel", "").status() == 200
    again = scene.filed_by(cast.south, stages)
    expect cast.north.post("{again}/confirm", "").status() == 200
    expect cast.south.get("{again}/consequences").text_at("error") == "forwarding_loop"
    expect cast.bakery.post("{again}/approve", `{"revision":3}`).text_at("error")
      == "forwarding_loop"
  })
}

test "a forward is refused while another company's rollback would make it loop" {
  with_server(() => {
    cast = set_up()
    mill = add_mill(cast)
    out = rerouting(extension, :forwards(mill_line), ["board"])
    expect cast.bakery.patch(bakery_path, out).status() == 204
    path = cast.approved([moving([extension], [(extension, :forwards(mill_desk))])])
    expect cast.begin(path, 1).status() == 201

    back = rerouting(mill_line, :forwards(extension))
    expect mill.patch(mill_path, back).text_at("error") == "forwarding_loop"
    for carrier in [cast.north, cast.south] {
      expect carrier.post("{path}/switches/1/confirm", "").status() == 200
    }

    expect mill.patch(mill_path, back).status() == 204
  })
}
