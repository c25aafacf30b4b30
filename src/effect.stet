// What a stage has to do to a network, no more and no less. The claims and the store's rules hold
// the code in stage.stet to this, so that code mustn't call it.
import ./network { Network, Service }
import ./stage { Handover, Stage }
import ./tracing { Line, Number }

pub fn is_carried_out(stage: Stage, handover: Handover, before: Network, after: Network) -> Bool {
  moves_numbers(stage, handover, before, after) and moves_services(stage, handover, before, after)
}

// The stage's numbers change hands, and no other is touched. None appears or disappears.
pub fn moves_numbers(stage: Stage, handover: Handover, before: Network, after: Network) -> Bool {
  stage.numbers.all(number => before.lines.has(number))
    and stage.routes.all((number, _) => stage.numbers.has(number))
    and after.lines.all((number, _) => before.lines.has(number))
    and before.lines.all((number, was) => {
      now = after.lines.get(number) else return false
      if not stage.numbers.has(number) { return now == was }
      was.carrier == handover.old_carrier
        and now.carrier == handover.new_carrier
        and has_filed_route(stage, number, was, now, after)
    })
}

// A number gets the route that was filed for it. Without one it keeps its own, unless that rang a
// service which is gone.
fn has_filed_route(stage: Stage, number: Number, was: Line, now: Line, after: Network) -> Bool {
  if stage.routes.get(number) is some(filed) { return now.route == filed }
  if was.route is :rings(name) and not after.services.has(name) { return now.route is :nowhere }
  now.route == was.route
}

// A service goes with all its numbers, or is removed if the new carrier can't connect it. The
// others stay as they were.
pub fn moves_services(stage: Stage, handover: Handover, before: Network, after: Network) -> Bool {
  after.services.all((name, _) => before.services.has(name))
    and before.services.all((name, was) => {
      now = after.services.get(name)
      if was.numbers.all(number => not stage.numbers.has(number)) { return now == was }
      was.numbers.all(number => stage.numbers.has(number))
        and if handover.supports.has(was.kind) {
          now == Service { ..was, carrier: handover.new_carrier }
        } else {
          now is none
        }
    })
}
