// Proves that the consequences which the customer reads are what the switches then do. Nothing
// calls this code.
part of transfer

// The customer reads the consequences of `shown`. Later, it's the turn of any stage that was among
// them. If only the stages in between have changed the network, its switch does just what was
// shown, and leaves the network as the next stage's outcome supposes. Other companies may have
// changed, and if that alters what's cut off, `begin_switch` refuses.
pub fn switch_does_what_was_shown(
  shown: Transfer,
  shown_company: Company,
  shown_neighbors: Neighbors,
  edit later: Transfer,
  edit company: Company,
  neighbors: Neighbors,
  stage: Int,
  now: Moment,
) {
  spec start = shown_company.network
  spec handover = shown.handover
  spec stages = shown.stages
  spec done = shown.stages_done
  spec index = old later.stages_done
  spec is_on_course = shown.switch is none
    and identical(old later.stages, stages)
    and identical(old later.handover, handover)
    and done <= index
    and identical(forecast.played(start, handover, stages, done, index), old company.network)

  claim if succeeds and is_on_course {
    if shown.consequences(shown_company, shown_neighbors) returns outcomes {
      outcomes.get(index - done) is some(outcome)
        and outcome.stage == stage
        and forecast.describes(
          outcome,
          stages[index],
          old company.network,
          company.network,
          shown_neighbors.ways_back,
        )
    }
  }

  claim if succeeds and is_on_course {
    identical(forecast.played(start, handover, stages, done, index + 1), company.network)
  }

  later.begin_switch(edit company, neighbors, stage, now)
}
