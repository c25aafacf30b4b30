// Correcting the routes that were filed for a stage.
part of transfer

// None takes the stage's route for that number out, as though none had been filed.
pub data Correction { routes: Map<Number, Route?> }
pub Correction is Json

// `known` is the outline of the `starting_network`. As at filing, that's all that it may depend on,
// since the old carrier may not have confirmed yet.
pub fn Transfer.correct(edit self, stage: Int, correction: Correction, known: Outline) {
  claim if succeeds {
    @status.is_open and @stages_done + (if @switch is none { 0 } else { 1 }) < stage <= @stages.size
  }

  claim if fails { identical(self, old self) }
  claim identical(self, Transfer { ..old self, stages: @stages, corrections: @corrections })

  // The same numbers move, and only this stage's routes change.
  claim @stages.size == old @stages.size and every at, was in old @stages {
    identical(@stages[at].numbers, was.numbers) and (at == stage - 1 or identical(@stages[at], was))
  }

  // `rules.corrects_by_consent` compares stages with `==`, and its proof is slow to get that from
  // `identical`.
  claim every at, was in old @stages { at == stage - 1 or @stages[at] == was }

  // Each number that it names gets that route or none, and any other keeps what it had.
  claim if succeeds {
    every number: Number {
      @stages[stage - 1].routes.get(number)
        == (correction.routes.get(number) else (old @stages)[stage - 1].routes.get(number))
    }
  }

  claim if @stages == old @stages {
    identical(self, old self)
  } else {
    @corrections == old @corrections + 1
  }

  @check_changeable(stage, [:filed, :confirmed, :approved, :switching])
  for number, _ in correction.routes {
    if not @stages[stage - 1].numbers.has(number) {
      fail Refusal { reason: :route_outside_stage, stage, number }
    }
  }

  var stages = copy @stages
  stages[stage - 1].routes = correction.applied_to(@stages[stage - 1].routes)
  outline.check_stages(known.unwired(), @handover, stages, @stages_done)
  if stages == @stages { return }
  @stages = stages
  @corrections += 1
}

fn Correction.applied_to(self, filed: Map<Number, Route>) -> Map<Number, Route> {
  claim every number: Number {
    result.get(number) == (@routes.get(number) else filed.get(number))
  }

  var routes = filed.filter((number, _) => @routes.get(number) is not some(none))
  for number, wanted in @routes {
    if wanted is some(route) { routes[number] = route }
  }

  routes
}

// The store's rules can't see every field, so they use this to tell that only routes changed.
pub fn Transfer.with_routes_of(self, other: Transfer) -> Transfer {
  require other.stages.size == @stages.size

  Transfer { ..self, stages: other.stages, corrections: other.corrections }
}
