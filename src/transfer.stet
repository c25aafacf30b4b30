// A request to move some of a company's numbers from one carrier to another, and its progress.
part correcting, scheduling, switching, foresight

import json { Json }
import server/store
import ./booking { Booking, Participant, Proposal, Window, longest_window }
import ./company { Company }
import ./cut_off
import ./effect
import ./forecast { Outcome }
import ./neighbors { Neighbors, diverts_a_call }
import ./network { Kind, Network, WaysBack }
import ./outline { Outline }
import ./party { CarrierId, OrgNumber }
import ./refusal { Refusal }
import ./stage { Handover, Stage, keeps_groups_whole }
import ./tracing { Number, Route, ServiceName }

pub type Stages = List<Stage>
  where 1 <= it.size <= 20 and it.all(stage => not stage.numbers.is_empty()),
    "must be 1 to 20 stages, each with at least one number"

// What the new carrier asks for.
pub data Filing { company: OrgNumber, supports: Set<Kind>, stages: Stages }
pub Filing is Json

pub table Status | is_open: Bool {
  filed          | true
  objected       | false
  confirmed      | true
  approved       | true
  switching      | true
  completed      | false
  canceled       | false
}

pub Status is Json

// The only grounds on which the old carrier may stop a transfer. It can't hold numbers back over a
// bill or a contract.
pub type Ground = wrong_customer | no_authorization | number_not_in_use | suspected_fraud

pub type Explanation = Text
  where not it.is_blank() and it.size <= 2_000, "must be 1 to 2,000 bytes of text"

pub data Objection { ground: Ground, explanation: Explanation }
pub Objection is Json

// The customer accepts that this stage cuts this service off.
pub data Acknowledgment { stage: Int, service: ServiceName }

// `revision` is that of the consequences that the customer was shown. While it's current, a
// transfer's own switches keep it so, since they're what was approved.
pub data Approval { revision: Int, acknowledged: Set<Acknowledgment> = Set() }
pub Approval is Json

fn Approval.services_at(self, stage: Int) -> Set<ServiceName> {
  claim every service in result { @acknowledged.has(Acknowledgment { stage, service }) }
  claim every each in @acknowledged { each.stage != stage or result.has(each.service) }

  var services = Set<ServiceName>()
  for each in @acknowledged {
    if each.stage == stage { services.add(each.service) }
  }

  services
}

fn Approval.check_covers(self, outcomes: [Outcome]) {
  claim if succeeds {
    every outcome in outcomes {
      every service: ServiceName {
        outcome.cut_offs.has(service)
          == @acknowledged.has(Acknowledgment { stage: outcome.stage, service })
      }
    }
  }

  claim if fails refusal {
    refusal.cut_offs is none or any outcome in outcomes {
      refusal.stage == outcome.stage and identical(refusal.cut_offs, outcome.cut_offs)
    }
  }

  for outcome in outcomes {
    cut_off.check_acknowledged(outcome.cut_offs, @services_at(outcome.stage)) catch e {
      fail Refusal { ..e, stage: outcome.stage }
    }
  }
}

pub type Transfer {
  pub readonly company: OrgNumber,
  pub readonly handover: Handover,
  pub readonly stages: List<Stage>,
  pub readonly filed_at: Moment,
  pub readonly status: Status = :filed,
  pub readonly objection: Objection? = none,
  pub readonly approval: Approval? = none,
  pub readonly stages_done: Size = 0,
  pub readonly switch: Switch? = none,
  pub readonly last_rollback: Rollback? = none,
  switches_begun: Int = 0,
  pub readonly bookings: Map<Int, Booking> = Map(),  // by stage
  pub readonly bookings_made: Int = 0,
  pub readonly corrections: Int = 0,  // those that changed a route

  // How calls came back when the customer last approved. The revision fixes all else that a cut-off
  // depends on, so this says what each service was to lose. An earlier release's approval has none.
  pub readonly approved_ways_back: WaysBack? = none,
}
  claim (@switch is not none) == (@status is :switching)
  claim if @status is :approved | :switching {
    @approval is not none and @stages_done < @stages.size
  }
  claim if @status is :filed | :confirmed { @stages_done < @stages.size }
  claim every _, each in @bookings { each.id <= @bookings_made }

pub Transfer is store.Row, Equal

// Validates a filing, as far as the company's outline allows.
pub fn file(filing: Filing, new_carrier: CarrierId, known: Outline, now: Moment) -> Transfer {
  claim if succeeds {
    result.stages.size == filing.stages.size and every at, named in filing.stages {
      stage.is_widened(result.stages[at], named, known.groups)
    }
  }

  claim if succeeds { result.filed_at == now }

  stages = stage.with_whole_groups(filing.stages, known.groups)
  unwired = known.unwired()
  number = stages[0].numbers.key_at(0)
  old_carrier = unwired.lines[number].carrier
  if old_carrier == new_carrier { fail Refusal { reason: :already_served, number } }

  handover = Handover { old_carrier, new_carrier, supports: filing.supports }
  outline.check_stages(unwired, handover, stages, 0)
  Transfer { company: filing.company, handover, stages, filed_at: now }
}

// The numbers that no other transfer may ask for.
pub fn Transfer.held_numbers(self) -> List<Number> {
  if not @status.is_open { return [] }
  @stages[@stages_done..].flat_map(stage => stage.numbers.keys())
}

// The old carrier confirms that the numbers are the customer's.
pub fn Transfer.confirm_ownership(edit self) {
  @check_status([:filed])
  @status = :confirmed
}

pub fn Transfer.object(edit self, objection: Objection) {
  @check_status([:filed])
  @status = :objected
  @objection = objection
}

// The network that the stages which aren't done start from.
pub fn Transfer.starting_network(self, company: Company) -> read Network {
  @switch?.earlier else company.network
}

// The revision of its consequences. It rises when the company's network changes, and when a route
// is corrected, which is no concern of the company's other transfers.
pub fn Transfer.revision(self, company: Company) -> Int { company.revision + @corrections }

pub fn Transfer.has_current_approval(self, company: Company) -> Bool {
  @approval?.revision == @revision(company)
}

// What the stages that aren't done would do to the company's network.
pub fn Transfer.consequences(self, company: Company, neighbors: Neighbors) -> List<Outcome> {
  if not @status.is_open { fail Refusal { reason: :wrong_status } }
  forecast.outcomes(@starting_network(company), neighbors, @handover, @stages, @stages_done)
}

// The customer approves the consequences. If the revision changes, they have to do so again.
pub fn Transfer.approve(edit self, approval: Approval, company: Company, neighbors: Neighbors) {
  claim if succeeds {
    old @status is :confirmed | :approved
      and approval.revision == company.revision + old @corrections
  }

  claim if succeeds { identical(@approved_ways_back, some(neighbors.ways_back)) }

  // They acknowledge just what each stage that's left cuts off, and are asked about nothing else.
  claim if succeeds {
    every each in approval.acknowledged {
      (old self).cuts_off(company.network, neighbors, each.stage, each.service)
    }
  }

  claim if succeeds {
    every stage in old @stages_done + 1..=old @stages.size {
      every service: ServiceName {
        if (old self).cuts_off(company.network, neighbors, stage, service) {
          approval.acknowledged.has(Acknowledgment { stage, service })
        }
      }
    }
  }

  claim if fails refusal {
    if refusal.cut_offs is some(asked) {
      refusal.stage is some(stage) and every service, _ in asked {
        (old self).cuts_off(company.network, neighbors, stage, service)
      }
    }
  }

  @check_status([:confirmed, :approved])
  if approval.revision != @revision(company) { fail Refusal { reason: :network_changed } }

  for Acknowledgment { stage, service } in approval.acknowledged {
    if not (@stages_done < stage <= @stages.size) {
      fail Refusal { reason: :not_cut_off, stage, service }
    }
  }

  outcomes = @consequences(company, neighbors)
  prove every stage in @stages_done + 1..=@stages.size {
    outcomes[stage - 1 - @stages_done].stage == stage and every service: ServiceName {
      outcomes[stage - 1 - @stages_done].cut_offs.has(service)
        == @cuts_off(company.network, neighbors, stage, service)
    }
  }

  approval.check_covers(outcomes)

  // What was acknowledged for the stages that are done stays on record.
  var acknowledged = copy approval.acknowledged
  if @approval is some(earlier) {
    acknowledged.add_all(earlier.acknowledged.filter(each => each.stage <= @stages_done))
  }

  @status = :approved
  @approval = Approval { revision: approval.revision, acknowledged }
  @approved_ways_back = neighbors.ways_back
}

// Whether one of the stages that are left cuts this service off, when they're switched in turn.
spec fn Transfer.cuts_off(
  self,
  start: Network,
  neighbors: Neighbors,
  stage: Int,
  service: ServiceName,
) -> Bool {
  @stages_done < stage
    and forecast.played(start, @handover, @stages, @stages_done, stage - 1) is some(before)
    and forecast.played(start, @handover, @stages, @stages_done, stage) is some(after)
    and cut_off.is_cut_off(before, after, neighbors.ways_back, service)
}

pub fn Transfer.cancel(edit self) {
  @check_status([:filed, :confirmed, :approved])
  @status = :canceled
}

// Only a stage that's still to be switched can be booked or corrected.
fn Transfer.check_changeable(self, stage: Int, allowed: [Status]) {
  @check_status(allowed)
  if not (@stages_done < stage <= @stages.size) { fail Refusal { reason: :unknown_stage } }
  if @is_switching(stage) { fail Refusal { reason: :switch_under_way } }
}

fn Transfer.check_status(self, allowed: [Status]) {
  if not allowed.has(@status) { fail Refusal { reason: :wrong_status } }
}
