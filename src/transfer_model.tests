// Takes the real server through generated steps of a two-stage transfer, beside a plain model.
import server/scenarios { kill, move_clock, start, wait }
import ./helpers/sample { bakery_path, extension, lift_line, main_line, moving, office, support }
import ./helpers/scene {
  Cast, accept, carrier_of, changing, confirm_switch, filed_by, set_up, with_server, withdraw,
}
import ./tracing { Route }

// `proceed` is whichever step comes next on a good day, so that the later states are reached often.
type Step = proceed(Count) | out_of_turn(Action) | hour_passes | crash
type Count = Int where 1 <= it <= 5

type Action =
  | confirm
  | object
  | approve
  | book
  | withdraw
  | begin
  | old_confirms
  | new_confirms
  | abort
  | cancel
  | new_cancels
  | reroute
  | correct_first
  | correct_second

type Steps = List<Step> where it.size <= 10

data Model {
  status: Text = "filed",
  stages_done: Int = 0,
  switches: Int = 0,
  has_old_confirmed: Bool = false,
  has_new_confirmed: Bool = false,
  is_approval_current: Bool = false,
  is_rerouted: Bool = false,
  has_route: [Bool; 2] = [true, false],  // by stage
  bookings: Int = 0,
  hours_booked: Int = 0,  // This is what's left of the next stage's window.
}

fn Model.next_action(self) -> Action {
  match @status {
    "filed" => :confirm
    "switching" => if @has_old_confirmed { :new_confirms } else { :old_confirms }
    else => if not @is_approval_current {
      :approve
    } else if @hours_booked == 0 {
      :book
    } else {
      :begin
    }
  }
}

// Returns whether the action is allowed.
fn Model.act(edit self, action: Action) -> Bool {
  match (action, @status[..]) {
    (:confirm, "filed") => @status = "confirmed"
    (:object, "filed") => @status = "objected"
    (:cancel, "filed" | "confirmed" | "approved" | "switching") => @status = "canceled"
    (:new_cancels, "filed" | "confirmed" | "approved") => @status = "canceled"
    (:approve, "confirmed" | "approved") => {
      @status = "approved"
      @is_approval_current = true
    }
    (:book, "confirmed" | "approved") => {
      @bookings += 1
      @hours_booked = 2
    }
    (:withdraw, "confirmed" | "approved" | "switching") if @hours_booked > 0 => {
      if @status == "switching" { @status = "approved" }
      @hours_booked = 0
    }
    (:begin, "approved") if @is_approval_current and @hours_booked > 0 => {
      @status = "switching"
      @switches += 1
      @has_old_confirmed = false
      @has_new_confirmed = false
    }
    (:old_confirms, "switching") => @has_old_confirmed = true
    (:new_confirms, "switching") => @has_new_confirmed = true
    (:abort, "switching") => @status = "approved"
    (:reroute, status) if status != "switching" => {
      @is_rerouted = not @is_rerouted
      @is_approval_current = false
    }
    (:correct_first | :correct_second, "filed" | "confirmed" | "approved" | "switching") => {
      at = if action is :correct_first { 0 } else { 1 }
      if at < @stages_done or (at == @stages_done and @status == "switching") { return false }
      @has_route[at] = not @has_route[at]
      @is_approval_current = false
    }
    else => return false
  }

  if @status == "switching" and @has_old_confirmed and @has_new_confirmed {
    @stages_done += 1
    @hours_booked = 0
    @status = if @stages_done == 2 { "completed" } else { "approved" }
  }

  true
}

fn send(cast: Cast, path: Str, model: Model, action: Action) -> scenarios.Reply {
  match action {
    :confirm => cast.north.post("{path}/confirm", "")
    :object => cast.north.post("{path}/object", `{"ground":"suspected_fraud","explanation":"Odd"}`)
    :cancel => cast.bakery.post("{path}/cancel", "")
    :new_cancels => cast.south.post("{path}/cancel", "")
    :approve => {
      shown = cast.bakery.get("{path}/consequences")
      if shown.status() == 200 { scene.approve_with(cast.bakery, path) } else { shown }
    }
    :book => {
      window = scene.proposal(model.stages_done + 1, scene.now(), scene.now() + 2h)
      proposed = cast.south.post("{path}/bookings", window)
      for party in [cast.bakery, cast.north] {
        accepted = accept(party, path, model.bookings + 1)
        expect accepted.status() == if proposed.status() == 201 { 200 } else { 409 }
      }

      proposed
    }
    :withdraw => withdraw(cast.bakery, path, model.bookings)
    :begin => cast.begin(path, model.stages_done + 1)
    :old_confirms => confirm_switch(cast.north, path, model.switches)
    :new_confirms => confirm_switch(cast.south, path, model.switches)
    :abort => cast.bakery.post("{path}/switches/{model.switches}/abort", "")
    :reroute => {
      target = if model.is_rerouted { main_line } else { extension }
      cast.bakery.patch(bakery_path, changing([(support, :forwards(target))]))
    }
    :correct_first => {
      route = if model.has_route[0] { none } else { some(Route.forwards(main_line)) }
      scene.correct(cast.south, path, 1, [(extension, route)])
    }
    :correct_second => {
      route = if model.has_route[1] { none } else { some(Route.rings("lift")) }
      scene.correct(cast.south, path, 2, [(lift_line, route)])
    }
  }
}

fn take_action(cast: Cast, path: Str, edit model: Model, action: Action) {
  status = send(cast, path, model, action).status()
  is_unknown_stage =
    action is :correct_first and model.stages_done == 1 and model.status != "canceled"
  refusal = if is_unknown_stage { 422 } else { 409 }
  expect if model.act(action) { 200 <= status < 300 } else { status == refusal }
}

test "a transfer and its numbers follow the model, whatever is tried when" (steps: Steps)
    with scenarios {
  set_time_limit(120s)
  with_server(() => {
    cast = set_up(office())
    board = moving([main_line], [(extension, :forwards(main_line))])
    path = filed_by(cast.south, [board, moving([lift_line])])
    var model = Model {}

    // Wherever the steps have led, the customer then tries to get out.
    for step in steps + [Step.out_of_turn(:cancel)] {
      match step {
        :proceed(count) => for _ in 0..count {
          take_action(cast, path, edit model, model.next_action())
        }
        :out_of_turn(action) => take_action(cast, path, edit model, action)
        :hour_passes => {
          move_clock(1h)
          wait(3s)
          _ = model.act(:abort)
          if model.hours_booked > 0 { model.hours_booked -= 1 }
        }
        :crash => {
          kill()
          start([])
        }
      }

      shown = cast.bakery.get(path)
      expect shown.text_at("status") == model.status
      for at, has_route in model.has_route {
        expect (shown.json_at("stages.{at}.routes") != `{}`) == has_route
      }

      stages_moved = model.stages_done + (if model.status == "switching" { 1 } else { 0 })
      for (number, stage) in [(main_line, 1), (extension, 1), (lift_line, 2), (support, 3)] {
        expect carrier_of(cast.bakery, number)
          == if stage <= stages_moved { "south" } else { "north" }
      }

      expect cast.bakery.get(bakery_path).json_at("numbers.{extension}.route")
        == if stages_moved > 0 and model.has_route[0] {
          `{"forwards":"+4680000011"}`
        } else {
          `{"rings":"board"}`
        }
    }
  })
}
