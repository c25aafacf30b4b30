// Takes the real server through generated bookings and switches in two transfers of one company,
// beside a plain model. Its times are whole hours, and each call comes a moment after one.
import json
import server/scenarios { Reply, TestClient, move_clock, wait }
import ./booking { Participant }
import ./helpers/sample { a_then_b, line_c, moving, small_pbx }
import ./helpers/scene {
  Cast, accept, approve_with, booking_ids, confirm_ownership, filed_by, finish, set_up, signed_in,
  with_server, withdraw,
}

type Which = Int where 0 <= it < 2  // South's transfer has two stages, and west's has one.
type StageNumber = Int where 1 <= it <= 2
type Choice = Int where 0 <= it < 6

const openings: List<Int> = [-1, 0, 0, 1, 2, 49]
const lengths: List<Int> = [1, 1, 2, 3, 12, 13]
const delays: List<Int> = [1, 1, 1, 2, 11, 49]

// `agree` is a proposal that the others then accept, so that switches are reached often.
type Step =
  | propose(Which, StageNumber, Participant, Choice, Choice)
  | agree(Which, StageNumber, Choice, Choice)
  | accept(Which, StageNumber, Participant)
  | withdraw(Which, StageNumber, Participant)
  | begin(Which)
  | finish(Which)
  | hours_pass(Choice)

data Slot { id: Int, opens: Int, closes: Int, accepted: Map<Participant, Int> }

fn Slot.is_agreed(self) -> Bool {
  early = @accepted.filter((_, hour) => hour + 48 < @opens)
  @accepted.size == 3 or (early.has(:customer) and early.has(:new_carrier))
}

data Plan { slots: List<Slot?>, made: Int = 0, done: Int = 0, is_switching: Bool = false }
data Model { plans: List<Plan>, hour: Int = 0 }

fn Model.live(self, which: Int, stage: Int) -> Slot? {
  slot = try try @plans[which].slots.get(stage - 1)
  if stage > @plans[which].done and @hour < slot.closes { slot } else { none }
}

fn Model.is_taken(self, which: Int, opens: Int, closes: Int) -> Bool {
  [1, 2].filter_map(stage => @live(1 - which, stage)).any(other => {
    other.accepted.has(:customer) and max(opens, other.opens) < min(closes, other.closes)
  })
}

// Each of these returns the refusal's code, or "".
fn Model.propose(
  edit self,
  which: Int,
  stage: Int,
  by: Participant,
  opens: Int,
  closes: Int,
) -> Text {
  plan = @plans[which]
  if by is :old_carrier { return "forbidden" }
  if plan.done == plan.slots.size { return "wrong_status" }
  if stage <= plan.done or stage > plan.slots.size { return "unknown_stage" }
  if plan.is_switching and stage == plan.done + 1 { return "switch_under_way" }
  if closes <= @hour or closes - opens > 12 { return "bad_window" }

  slot = Slot { id: plan.made + 1, opens, closes, accepted: Map.of_pairs([(by, @hour)]) }
  var after = copy self
  after.plans[which].slots[stage - 1] = slot
  after.plans[which].made += 1
  if after.live(which, 1) is some(first)
      and after.live(which, 2) is some(second)
      and second.closes <= first.opens {
    return "out_of_order"
  }

  if by is :customer and @is_taken(which, opens, closes) { return "window_taken" }
  @plans = after.plans
  ""
}

fn Model.accept(edit self, which: Int, stage: Int, by: Participant) -> Text {
  var slot = @live(which, stage) else return "booking_over"
  if by is :customer and @is_taken(which, slot.opens, slot.closes) { return "window_taken" }
  if not slot.accepted.has(by) { slot.accepted[by] = @hour }
  @plans[which].slots[stage - 1] = slot
  ""
}

fn Model.withdraw(edit self, which: Int, stage: Int, by: Participant) -> Text {
  if by is :old_carrier { return "forbidden" }
  if @live(which, stage) is none { return "booking_over" }
  edit plan = @plans[which]
  plan.slots[stage - 1] = none
  if stage == plan.done + 1 { plan.is_switching = false }
  ""
}

fn Model.begin(edit self, which: Int) -> Text {
  if @plans.any(plan => plan.is_switching) { return "switch_under_way" }
  if @plans[which].done == @plans[which].slots.size { return "wrong_status" }
  slot = @live(which, @plans[which].done + 1) else return "not_booked"
  if not slot.is_agreed() or @hour < slot.opens { return "not_booked" }
  @plans[which].is_switching = true
  ""
}

// The id of the stage's booking, live or not, or else one that no booking has.
fn Model.id_at(self, which: Int, stage: Int) -> Int {
  if @plans[which].slots.get(stage - 1) is some(some(slot)) { slot.id } else { 0 }
}

fn Cast.client(self, which: Int, participant: Participant) -> TestClient {
  match participant {
    :customer => @bakery
    :new_carrier => if which == 0 { @south } else { @west }
    :old_carrier => @north
  }
}

fn code_of(reply: Reply) -> Text {
  if reply.status() < 300 { "" } else { reply.text_at("error") }
}

fn take_step(cast: Cast, paths: [Text], edit model: Model, step: Step) {
  match step {
    :propose(which, stage, by, opening, length) => {
      opens = model.hour + openings[opening]
      closes = opens + lengths[length]
      reply = cast.propose(cast.client(which, by), paths[which], stage, 1h * opens, 1h * closes)
      expect code_of(reply) == model.propose(which, stage, by, opens, closes)
    }
    :agree(which, stage, opening, length) => {
      take_step(cast, paths, edit model, :propose(which, stage, :new_carrier, opening, length))
      for by in Participant.all {
        take_step(cast, paths, edit model, :accept(which, stage, by))
      }
    }
    :accept(which, stage, by) => {
      reply = accept(cast.client(which, by), paths[which], model.id_at(which, stage))
      expect code_of(reply) == model.accept(which, stage, by)
    }
    :withdraw(which, stage, by) => {
      reply = withdraw(cast.client(which, by), paths[which], model.id_at(which, stage))
      expect code_of(reply) == model.withdraw(which, stage, by)
    }
    :begin(which) => {
      // The other transfer's switches put this one's approval out of date.
      (path, plan) = (paths[which], model.plans[which])
      if not plan.is_switching and plan.done < plan.slots.size {
        expect approve_with(cast.bakery, path).status() == 200
      }

      body = json.object().put("stage", plan.done + 1).finish()
      reply = cast.client(which, :new_carrier).post("{path}/switches", body)
      expect code_of(reply) == model.begin(which)
    }
    :finish(which) => {
      take_step(cast, paths, edit model, :begin(which))
      edit plan = model.plans[which]
      if not plan.is_switching { return }
      switch = cast.north.get(paths[which]).int_at("switch.id")
      _ = finish(paths[which], switch, cast.client(which, :new_carrier), cast.north)
      plan.done += 1
      plan.is_switching = false
    }
    :hours_pass(delay) => {
      model.hour += delays[delay]
      move_clock(1h * delays[delay])
      wait(3s)
      for edit plan in model.plans { plan.is_switching = false }
    }
  }
}

fn check_transfer(shown: Reply, plan: Plan) {
  slots = plan.slots.filter_map(slot => slot)
  expect booking_ids(shown) == slots.map(slot => slot.id)
  expect (shown.text_at("status") == "switching") == plan.is_switching
  for at, slot in slots {
    expect shown.json_at("bookings.{at}.is_agreed") == "{slot.is_agreed()}"
    expect shown.json_at("bookings.{at}.accepted_by")
      == json.encode(Participant.all.filter(by => slot.accepted.has(by)))
  }
}

fn check_calendar(shown: Reply, paths: [Text], model: Model, visible: [Int]) {
  var live = List<(Int, Text, Int)>()
  for which in visible {
    for stage in [1, 2] {
      if model.live(which, stage) is some(slot) { live.push((slot.opens, paths[which], stage)) }
    }
  }

  listed = List.filled_by(
    shown.int_at("bookings.size"),
    at => (
      "/transfers/{shown.text_at("bookings.{at}.transfer")}",
      shown.int_at("bookings.{at}.stage"),
    ),
  )

  expect listed == live.sorted().map(((_, path, stage)) => (path, stage))
}

// A session lasts 30 days, and 15 steps can take longer.
fn sign_in_again(edit cast: Cast) {
  cast.north = signed_in("north")
  cast.south = signed_in("south")
  cast.bakery = signed_in("bakery")
  cast.west = signed_in("west")
}

test "bookings, switches and calendars follow the model, whatever is tried when" (steps: [Step; 30])
    with scenarios {
  set_time_limit(120s)
  with_server(() => {
    var cast = set_up(small_pbx())
    paths = [cast.approved(a_then_b), filed_by(cast.west, [moving([line_c])])]
    confirm_ownership(cast.north, paths[1])
    var model = Model { plans: [Plan { slots: [none, none] }, Plan { slots: [none] }] }
    for at, step in steps {
      if at > 0 and at % 10 == 0 { sign_in_again(edit cast) }
      take_step(cast, paths, edit model, step)
      for which, plan in model.plans { check_transfer(cast.north.get(paths[which]), plan) }

      check_calendar(cast.north.get("/bookings"), paths, model, [0, 1])
      check_calendar(cast.west.get("/bookings"), paths, model, [1])
    }
  })
}
