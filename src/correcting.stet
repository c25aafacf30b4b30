// Correcting the routes that were filed for a stage.
part of transfer

// None takes the stage's route for that number out, as though none had been filed.
pub data Correction { routes: Map<Number, Route?> }
pub Correction is Json

// `known` is the outline of the `starting_network`. As at filing, that's all that it may depend on,
// since the old carrier may not have confirmed yet.
pub fn Transfer.correct(edit self, stage: Int, correction: Correction, known: Outline) {
  @check_changeable(stage, [:filed, :confirmed, :approved, :switching])
  for number, _ in correction.routes {
    if not @stages[stage - 1].numbers.has(number) {
      fail Refusal { reason: :route_outside_stage, stage, number }
    }
  }

  var stages = copy @stages
  stages[stage - 1].routes = correction.applied_to(@stages[stage - 1].routes)
  outline.check_stages(known.unwired(), @handover, stages, @stages_done)
  if stages == @stages { return }
  @stages = stages
  @corrections += 1
}

fn Correction.applied_to(self, filed: Map<Number, Route>) -> Map<Number, Route> {
  var routes = filed.filter((number, _) => @routes.get(number) is not some(none))
  for number, wanted in @routes {
    if wanted is some(route) { routes[number] = route }
  }

  routes
}

// The store's rules can't see every field, so they use this to tell that only routes changed.
pub fn Transfer.with_routes_of(self, other: Transfer) -> Transfer {
  Transfer { ..self, stages: other.stages, corrections: other.corrections }
}
