// What each stage of a move would do to a company's calls and services.
import json { Json }
import ./cut_off { CutOffs }
import ./neighbors { Neighbors }
import ./network { Network, WaysBack }
import ./refusal { Refusal }
import ./stage { Handover, Stage }
import ./tracing { Ending, Number }

pub data Call { before: Ending, after: Ending }

// `calls` has each number that the stage moves, and any other whose calls it sends somewhere new.
pub data Outcome { stage: Int, calls: Map<Number, Call>, cut_offs: CutOffs }
pub Outcome is Json

// Whether the outcome is all that happens to the calls and the services between these two networks.
pub spec fn describes(
  outcome: Outcome,
  stage: Stage,
  before: Network,
  after: Network,
  ways_back: WaysBack,
) -> Bool {
  lists_calls(outcome.calls, stage, before, after)
    and cut_off.is_exact(outcome.cut_offs, before, after, ways_back)
}

spec fn lists_calls(
  calls: Map<Number, Call>,
  stage: Stage,
  before: Network,
  after: Network,
) -> Bool {
  (every number, call in calls {
    before.lines.has(number)
      and call.before == before.ending(number)
      and call.after == after.ending(number)
  })
    and every number, _ in before.lines {
      calls.has(number)
        == (stage.numbers.has(number) or before.ending(number) != after.ending(number))
    }
}

// The network once the stages from `done` up to `end` have been applied to `start`. It's none if
// one of them is refused.
pub spec fn played(
  start: Network,
  handover: Handover,
  stages: [Stage],
  done: Int,
  end: Int,
) -> Network? {
  if end <= done { return start }
  tried(try stages.get(end - 1), try played(start, handover, stages, done, end - 1), handover)
}

// It's ordinary code only because a recursive spec function can't call what may fail or panic.
pub fn tried(stage: Stage, before: Network, handover: Handover) -> Network? {
  stage.applied_to(before, handover) catch _ { return none }
}

// Whether this is the outcome of the stage at `index`, when it follows those from `done` on.
pub spec fn foretells(
  outcome: Outcome,
  start: Network,
  ways_back: WaysBack,
  handover: Handover,
  stages: [Stage],
  done: Int,
  index: Int,
) -> Bool {
  outcome.stage == index + 1
    and stages.get(index) is some(stage)
    and played(start, handover, stages, done, index) is some(before)
    and played(start, handover, stages, done, index + 1) is some(after)
    and describes(outcome, stage, before, after, ways_back)
    and identical(outcome.cut_offs, cut_off.judge(before, after, ways_back))
}

// Plays the stages that follow the first `done`. Callers count stages from 1.
pub fn outcomes(
  start: Network,
  neighbors: Neighbors,
  handover: Handover,
  stages: [Stage],
  done: Size,
) -> List<Outcome> {
  claim if fails refusal { refusal.cut_offs is none }
  claim if succeeds and done <= stages.size { result.size == stages.size - done }
  claim if succeeds {
    every at, outcome in result {
      foretells(outcome, start, neighbors.ways_back, handover, stages, done, done + at)
    }
  }

  var found = List<Outcome>(), before = copy start
  for index in done..stages.size {
    invariant done > stages.size or found.size == index - done
    invariant identical(played(start, handover, stages, done, index), before)
    invariant every at, outcome in found {
      foretells(outcome, start, neighbors.ways_back, handover, stages, done, done + at)
    }

    after = stages[index].applied_to(before, handover) catch e {
      fail Refusal { ..e, stage: index + 1 }
    }

    neighbors.check_no_loop(before, after) catch e { fail Refusal { ..e, stage: index + 1 } }
    calls = affected_calls(before, after, stages[index])
    cut_offs = cut_off.judge(before, after, neighbors.ways_back)
    found.push(Outcome { stage: index + 1, calls, cut_offs })
    before = after
  }

  found
}

fn affected_calls(before: Network, after: Network, stage: Stage) -> Map<Number, Call> {
  claim lists_calls(result, stage, before, after)

  var calls = Map<Number, Call>()
  for number, _ in before.lines {
    invariant every done, call in calls {
      before.lines.has(done)
        and call.before == before.ending(done)
        and call.after == after.ending(done)
    }

    invariant every done, _ in before.lines {
      calls.has(done)
        == (not _rest.has(done)
          and (stage.numbers.has(done) or before.ending(done) != after.ending(done)))
    }

    call = Call { before: before.ending(number), after: after.ending(number) }
    if stage.numbers.has(number) or call.before != call.after { calls[number] = call }
  }

  calls
}
