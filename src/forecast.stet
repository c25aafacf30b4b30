// What each stage of a move would do to a company's calls and services.
import json { Json }
import ./cut_off { CutOffs }
import ./neighbors { Neighbors }
import ./network { Network }
import ./refusal { Refusal }
import ./stage { Handover, Stage }
import ./tracing { Ending, Number }

pub data Call { before: Ending, after: Ending }

// `calls` has each number that the stage moves, and any other whose calls it sends somewhere new.
pub data Outcome { stage: Int, calls: Map<Number, Call>, cut_offs: CutOffs }
pub Outcome is Json

// Plays the stages that follow the first `done`. Callers count stages from 1.
pub fn outcomes(
  start: Network,
  neighbors: Neighbors,
  handover: Handover,
  stages: [Stage],
  done: Size,
) -> List<Outcome> {
  var found = List<Outcome>(), before = copy start
  for index in done..stages.size {
    after = stages[index].applied_to(before, handover) catch e {
      fail Refusal { ..e, stage: index + 1 }
    }

    neighbors.check_no_loop(after) catch e { fail Refusal { ..e, stage: index + 1 } }
    calls = affected_calls(before, after, stages[index])
    found.push(Outcome { stage: index + 1, calls, cut_offs: cut_off.between(before, after) })
    before = after
  }

  found
}

fn affected_calls(before: Network, after: Network, stage: Stage) -> Map<Number, Call> {
  var calls = Map<Number, Call>()
  for number, _ in before.lines {
    call = Call { before: before.ending(number), after: after.ending(number) }
    if stage.numbers.has(number) or call.before != call.after { calls[number] = call }
  }

  calls
}
