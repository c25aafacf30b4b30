// Proves that the consequences which the customer reads are what the switches then do. Nothing
// calls this code.
part of transfer

// The customer reads the consequences of `shown`. Later, it's the turn of any stage that was among
// them. If only the stages in between have changed the network, its switch does just what was
// shown, and leaves the network as the next stage's outcome supposes. Other companies may have
// changed, and if that alters what's cut off, `begin_switch` refuses.
pub fn switch_does_what_was_shown(
  shown: Transfer,
  shown_company: Company,
  shown_neighbors: Neighbors,
  edit later: Transfer,
  edit company: Company,
  neighbors: Neighbors,
  stage: Int,
  now: Moment,
) {
  spec start = shown_company.network
  spec handover = shown.handover
  spec stages = shown.stages
  spec done = shown.stages_done
  spec index = old later.stages_done
  spec is_on_course = shown.switch is none
    and identical(old later.stages, stages)
    and identical(old later.handover, handover)
    and done <= index
    and identical(forecast.played(start, handover, stages, done, index), old company.network)

  claim if succeeds and is_on_course {
    if shown.consequences(shown_company, shown_neighbors) returns outcomes {
      outcomes.get(index - done) is some(outcome)
        and outcome.stage == stage
        and forecast.describes(
          outcome,
          stages[index],
          old company.network,
          company.network,
          shown_neighbors.ways_back,
        )
    }
  }

  // If that's when they approved, it takes no more from any service, whatever other companies have
  // changed since.
  claim if succeeds
      and is_on_course
      and identical(old later.approved_ways_back, some(shown_neighbors.ways_back)) {
    if shown.consequences(shown_company, shown_neighbors) returns outcomes {
      outcomes.get(index - done) is some(outcome)
        and cut_off.takes_no_more(
          cut_off.judge(old company.network, company.network, neighbors.ways_back),
          outcome.cut_offs,
        )
    }
  }

  claim if succeeds and is_on_course {
    identical(forecast.played(start, handover, stages, done, index + 1), company.network)
  }

  spec before = company.network
  later.begin_switch(edit company, neighbors, stage, now)
  prove if is_on_course {
    identical(forecast.played(start, handover, stages, done, index + 1), company.network)
  }

  prove if is_on_course and shown.consequences(shown_company, shown_neighbors) returns outcomes {
    outcomes.get(index - done) is some(outcome)
      and identical(
        outcome.cut_offs,
        cut_off.judge(before, company.network, shown_neighbors.ways_back),
      )
  }
}

// A correction mustn't slip past the customer. Once it has changed a route, consequences that were
// read before it can't be approved, and an approval from before it begins no switch. That's so even
// if the network changes too, or a switch that was under way is rolled back.
pub fn correction_needs_approval(
  edit found: Transfer,
  edit company: Company,
  stage: Int,
  correction: Correction,
  known: Outline,
  network: Network,
  earlier: Approval,
  neighbors: Neighbors,
  now: Moment,
) -> ProofOnly<Bool> fails nothing {
  claim result

  shown = found.revision(company)
  if earlier.revision > shown or (found.approval is some(given) and given.revision > shown) {
    return proof_only(true)
  }

  filed = copy found.stages
  found.correct(stage, correction, known) catch _ { return proof_only(true) }
  if found.stages == filed { return proof_only(true) }
  if found.switch is not none { found.roll_back(edit company, :aborted, now) }
  company.set_network(network)

  found.approve(earlier, company, neighbors) catch _ {
    found.begin_switch(edit company, neighbors, found.stages_done + 1, now) catch _ {
      return proof_only(true)
    }
  }

  proof_only(false)
}
