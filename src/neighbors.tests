import server/scenarios { Reply, TestClient }
import ./helpers/sample {
  at_north, bakery_org, bakery_path, extension, line_a, main_line, mill_desk, mill_line, mill_org,
  mill_path, moving, network_of, numbered, office, org_numbers, support,
}
import ./helpers/scene {
  changing, confirm_ownership, filing, finish, new_carrier, new_company, register, set_up,
  signed_in, with_server,
}
import ./rewiring { Rewiring }

with scenarios

fn forwarding_mill() -> Network {
  network_of([(mill_line, :forwards(mill_desk)), (mill_desk, :nowhere)])
}

test "a call may go through another company and back, but not round and round" {
  with_server(() => {
    cast = set_up(office(), forwarding_mill())
    out = changing([(support, :forwards(mill_line))], acknowledged: ["board", "lift"])
    expect cast.bakery.patch(bakery_path, out).status() == 204
    expect cast.mill.patch(mill_path, changing([(mill_desk, :forwards(main_line))])).status() == 204

    refused = cast.mill.patch(mill_path, changing([(mill_desk, :forwards(support))]))
    expect refused.text_at("error") == "forwarding_loop" and refused.text_at("number") == mill_line
  })
}

test "a stage that loops through another company is refused, before it's approved or when it begins" {
  with_server(() => {
    cast = set_up(office(), forwarding_mill())
    expect register(cast.operator, bakery_org, "north", [line_a]).status() == 204
    stages = [moving([line_a], [(line_a, :forwards(mill_line))])]
    path = cast.approved(stages)

    expect cast.mill.patch(mill_path, changing([(mill_desk, :forwards(line_a))])).status() == 204
    expect cast.begin(path, 1).text_at("error") == "forwarding_loop"
    expect cast.bakery.post("{path}/cancel", "").status() == 200
    again = cast.confirmed(stages)
    expect cast.south.get("{again}/consequences").text_at("error") == "forwarding_loop"
    expect cast.bakery.post("{again}/approve", `{"revision":3}`).text_at("error")
      == "forwarding_loop"
  })
}

test "a forward is refused while another company's rollback would make it loop" {
  with_server(() => {
    cast = set_up(office(), forwarding_mill())
    out = changing([(extension, :forwards(mill_line))], acknowledged: ["board"])
    expect cast.bakery.patch(bakery_path, out).status() == 204
    path = cast.booked([moving([extension], [(extension, :forwards(mill_desk))])])
    expect cast.begin(path, 1).status() == 201

    back = changing([(mill_line, :forwards(extension))])
    expect cast.mill.patch(mill_path, back).text_at("error") == "forwarding_loop"
    cast.finish(path, 1)
    expect cast.mill.patch(mill_path, back).status() == 204
  })
}

// The model has three companies, and just four numbers, so that their forwards often meet.
const owners: List<Int> = [0, 0, 1, 2]

type Index = Int where 0 <= it < 4

// While its company is in a switch, a step ends that in place of changing the number's forward.
data Step { number: Index, target: Index, is_by_switch: Bool, is_confirmed: Bool }

// `earlier` is what a rollback would give each number.
data Model { forwards: List<Int?>, earlier: List<Int?> }

fn Model.can_loop(self, start: Int) -> Bool {
  var reached = Set<Int>()
  for _ in 0..4 {
    for at in 0..4 {
      if at == start or reached.has(at) {
        reached.extend([@forwards[at], @earlier[at]].filter_map(next => next))
      }
    }
  }

  reached.has(start)
}

data Underway { path: Text, number: Int }

test "a forward is refused just when it could loop, whichever way the switches end" (
  steps: [Step; 24],
) {
  set_time_limit(120s)
  with_server(() => {
    operator = signed_in("operator")
    carriers = [new_carrier(operator, "north"), new_carrier(operator, "south")]
    companies = List.filled_by(3, at => new_company(operator, "firm{at}", org_numbers[at]))
    for at in 0..4 {
      expect register(operator, org_numbers[owners[at]], "north", [numbered(at)]).status() == 204
    }

    var model = Model { forwards: List.filled<Int?>(4, none), earlier: List.filled<Int?>(4, none) }
    var serving = List.filled(4, 0), switches = Map<Int, Underway>()
    for Step { number, target, is_by_switch, is_confirmed } in steps {
      owner = owners[number]
      if switches.swap_remove(owner) is some(ended) {
        at = ended.number
        if is_confirmed {
          _ = finish(ended.path, 1, carriers[0], carriers[1])
          model.earlier[at] = model.forwards[at]
          serving[at] = 1 - serving[at]
        } else {
          for step in ["switches/1/abort", "cancel"] {
            expect companies[owner].post("{ended.path}/{step}", "").status() == 200
          }

          model.forwards[at] = model.earlier[at]
        }
      } else {
        var wanted = copy model
        wanted.forwards[number] = target
        wanted.earlier[number] = target
        route = Route.forwards(numbered(target))
        reply = if is_by_switch {
          stage = moving([numbered(number)], [(numbered(number), route)])
          try_switch(
            companies[owner],
            carriers[serving[number]],
            carriers[1 - serving[number]],
            filing([stage], company: org_numbers[owner]),
          )
        } else {
          change = changing([(numbered(number), route)])
          companies[owner].patch("/companies/{org_numbers[owner]}", change)
        }

        if [0, 1, 2, 3].any(at => owners[at] == owner and wanted.can_loop(at)) {
          expect reply.text_at("error") == "forwarding_loop"
        } else if is_by_switch {
          switches[owner] = Underway { path: "/transfers/{reply.text_at("id")}", number }
          model.forwards[number] = target
        } else {
          expect reply.status() == 204
          model = wanted
        }
      }

      // No call loops as things stand.
      now = Model { forwards: model.forwards, earlier: model.forwards }
      for at in 0..4 { expect not now.can_loop(at) }
    }
  })
}

// Takes a transfer as far as its switch, and returns that reply or else the first refusal.
fn try_switch(customer: TestClient, leaving: TestClient, gaining: TestClient, body: Str) -> Reply {
  filed = gaining.post("/transfers", body)
  if filed.status() != 201 { return filed }
  path = "/transfers/{filed.text_at("id")}"
  confirm_ownership(leaving, path)
  shown = customer.get("{path}/consequences")
  if shown.status() != 200 {
    expect customer.post("{path}/cancel", "").status() == 200
    return shown
  }

  expect scene.approve_with(customer, path).status() == 200
  scene.book(path, 1, gaining, [customer, leaving])
  gaining.post("{path}/switches", `{"stage":1}`)
}

test "another company's switch doesn't stop a change that has nothing to do with it" {
  with_server(() => {
    cast = set_up(office(), forwarding_mill())
    out = changing([(support, :forwards(mill_line))], acknowledged: ["board", "lift"])
    expect cast.bakery.patch(bakery_path, out).status() == 204

    // Only the mill's earlier forward and its new one together would lead back to the bakery.
    stage = moving([mill_line, mill_desk], [(mill_line, :nowhere), (mill_desk, :forwards(support))])
    body = filing([stage], company: mill_org)
    expect try_switch(cast.mill, cast.north, cast.south, body).status() == 201

    expect cast.bakery.patch(bakery_path, changing([(extension, :forwards(main_line))])).status()
      == 204
    expect cast.switch(cast.booked([moving([support])]), 1).text_at("status") == "completed"
  })
}

// Here the company has the first two numbers, and a neighbor that's in a switch has the other two.
// A forward to 4 leaves them both.
type Target = Int where 0 <= it <= 4
type Pair = [Target; 2]

fn loops(own: Pair, neighbor: Pair) -> Bool {
  forwards = [own[0], own[1], neighbor[0], neighbor[1], 4]
  [0, 1, 2, 3].any(start => {
    var at = start
    for _ in 0..4 { at = forwards[at] }
    at != 4
  })
}

fn forwarding(own: Pair) -> List<(Number, Route)> {
  List.filled_by(2, at => (numbered(at), Route.forwards(numbered(own[at]))))
}

fn all_pairs() -> List<Pair> { List.filled_by<Pair>(25, at => [at / 5, at % 5]) }

test "beside a switch of several forwards, a new loop is refused and an idle change isn't" {
  for earlier in all_pairs() {
    for later in all_pairs() {
      var around = Neighbors {}
      for at in 0..2 {
        for target in [earlier[at], later[at]] {
          around.forwards.push((numbered(2 + at), numbered(target)))
        }
      }

      for own in all_pairs().filter(own => not loops(own, earlier) and not loops(own, later)) {
        before = Network(at_north(forwarding(own)), Map())
        expect Rewiring {}.applied_to(before, around, :exact) == before
        for wanted in all_pairs().filter(it => loops(it, earlier) or loops(it, later)) {
          change = Rewiring { routes: Map.of_pairs(forwarding(wanted)) }
          expect change.applied_to(before, around, :exact) fails Refusal {
            reason: :forwarding_loop,
            ..,
          }
        }
      }
    }
  }
}
