// The switch that carries out one stage. The numbers go to the new carrier as it begins, so that
// both carriers can try calls. They stay there only if both confirm in time.
part of transfer

pub const time_to_confirm = 1h

// Those whose confirmation counts. `access.Role` says who they are.
pub type Side = old_carrier | new_carrier
pub Side is Json

// Each try has a new `id`, so that a confirmation that comes late can't count for the next.
pub data Switch { id: Int, deadline: Moment, earlier: Network, confirmed_by: Side? = none }

pub type RollbackCause = aborted | timed_out
pub data Rollback { stage: Int, cause: RollbackCause, at: Moment }
pub Rollback is Json

pub fn Transfer.begin_switch(
  edit self,
  edit company: Company,
  neighbors: Neighbors,
  stage: Int,
  now: Moment,
) {
  // The customer has approved the network and the routes as they stand, and acknowledged all that
  // this cuts off.
  claim if succeeds {
    old @status is :approved
      and (old @approval)?.revision == old company.revision + old @corrections
  }

  claim if succeeds {
    every service, _ in old company.network.services {
      if cut_off.is_cut_off(old company.network, company.network, neighbors.ways_back, service) {
        old @approval is some(approval)
          and approval.acknowledged.has(Acknowledgment { stage, service })
      }
    }
  }

  // Nor have they acknowledged more, as they might have before another company's forwards changed.
  claim if succeeds and old @approval is some(approval) {
    every each in approval.acknowledged {
      each.stage != stage
        or cut_off.is_cut_off(
          old company.network,
          company.network,
          neighbors.ways_back,
          each.service,
        )
    }
  }

  claim if succeeds {
    every name, service in old company.network.services {
      service.kind is not :forwarding_chain
        or cut_off.keeps_endings(old company.network, company.network, neighbors.ways_back, service)
        or (old @approval is some(approval)
          and approval.acknowledged.has(Acknowledgment { stage, service: name }))
    }
  }

  // No service loses more than it would have when they approved.
  claim if succeeds and old @approved_ways_back is some(ways_back) {
    cut_off.takes_no_more(
      cut_off.judge(old company.network, company.network, neighbors.ways_back),
      cut_off.judge(old company.network, company.network, ways_back),
    )
  }

  // It carries out the next stage as that was filed, and does nothing else to the network.
  claim if succeeds {
    stage == old @stages_done + 1
      and effect.is_carried_out(
        (old @stages)[stage - 1],
        old @handover,
        old company.network,
        company.network,
      )
  }

  claim if succeeds { keeps_groups_whole(old company.network, company.network) }
  claim if succeeds {
    @switch is some(switch)
      and switch.confirmed_by is none
      and identical(switch.earlier, old company.network)
  }

  // Its window is agreed and open, and it has to be confirmed before that closes.
  claim if succeeds {
    @bookings.get(stage) is some(booked)
      and booked.is_agreed()
      and booked.window.opens <= now < booked.window.closes
      and @switch?.deadline == min(now + 1h, booked.window.closes)
  }

  // A refusal asks only about services that the stage cuts off.
  claim if fails refusal {
    if refusal.cut_offs is some(asked) {
      every service, _ in asked {
        (old self).cuts_off(old company.network, neighbors, stage, service)
      }
    }
  }

  // It's refused for a loop through other companies only if it sends some call to a new place.
  claim if fails refusal {
    if refusal.reason is :forwarding_loop
        and (old @stages).get(stage - 1) is some(next)
        and forecast.tried(next, old company.network, old @handover) is some(after) {
      diverts_a_call(old company.network, after)
    }
  }

  claim if fails {
    identical(company, old company) and identical(self, old self)
  }

  @check_status([:approved])
  if stage != @stages_done + 1 { fail Refusal { reason: :not_next_stage } }
  approval = @approval else panic("an approved transfer has an approval")
  if not @has_current_approval(company) { fail Refusal { reason: :network_changed } }

  earlier = copy company.network
  after = @stages[@stages_done].applied_to(earlier, @handover)
  neighbors.check_no_loop(earlier, after)
  cut_offs = cut_off.judge(earlier, after, neighbors.ways_back)
  if @approved_ways_back is some(ways_back) {
    cut_off.check_no_worse(cut_offs, cut_off.judge(earlier, after, ways_back))
  }

  cut_off.check_acknowledged(cut_offs, approval.services_at(stage))
  booking = @bookings.get(stage) else fail Refusal { reason: :not_booked }
  if not (booking.is_agreed() and booking.window.includes(now)) {
    fail Refusal { reason: :not_booked }
  }

  deadline = min(now + time_to_confirm, booking.window.closes)

  company.set_network(after)
  @approval = Approval { ..approval, revision: @revision(company) }
  @switches_begun += 1
  @status = :switching
  @switch = Switch { id: @switches_begun, deadline, earlier }
}

pub fn Transfer.confirm_switch(edit self, id: Int, side: Side, now: Moment) {
  // The stage is done just when the second carrier confirms this very switch in time.
  claim (@stages_done != old @stages_done)
    == (old @switch is some(was)
      and was.id == id
      and now < was.deadline
      and was.confirmed_by is some(first)
      and first != side)

  // Until then, the way back is kept.
  claim if @stages_done == old @stages_done { identical(@switch?.earlier, (old @switch)?.earlier) }

  edit switch = @switch else fail Refusal { reason: :switch_over }
  if switch.id != id or now >= switch.deadline { fail Refusal { reason: :switch_over } }
  if switch.confirmed_by is none or switch.confirmed_by == side {
    switch.confirmed_by = side
    return
  }

  @switch = none
  @stages_done += 1
  @status = if @stages_done == @stages.size { :completed } else { :approved }
}

// Puts the earlier routing back. The new carrier may then try the stage again.
pub fn Transfer.roll_back(edit self, edit company: Company, cause: RollbackCause, now: Moment) {
  claim old @switch is some(was) and identical(company.network, was.earlier)
  claim @switch is none and @stages_done == old @stages_done

  switch = @switch else panic("only a switch that's under way is rolled back")

  // If a later stage was corrected during the switch, the approval has to stay out of date.
  was_current = @has_current_approval(company)
  company.set_network(switch.earlier)
  revision = @revision(company)
  if was_current and edit @approval is some(approval) { approval.revision = revision }
  @switch = none
  @status = :approved
  @last_rollback = Rollback { stage: @stages_done + 1, cause, at: now }
}
