// A request to move some of a company's numbers from one carrier to another, and its progress.
import json { Json }
import server/store
import ./forecast
import ./network { Kind, Network }
import ./party { CarrierId, OrgNumber }
import ./refusal { Refusal }
import ./stage { Handover, Stage }
import ./tracing { Number }

pub type Stages = List<Stage>
  where 1 <= it.size <= 20 and it.all(stage => not stage.numbers.is_empty()),
    "must be 1 to 20 stages, each with at least one number"

// What the new carrier asks for.
pub data Filing { company: OrgNumber, supports: Set<Kind>, stages: Stages }
pub Filing is Json

pub table Status | is_open: Bool {
  filed          | true
  objected       | false
  confirmed      | true
  canceled       | false
}

pub Status is Json

// The only grounds on which the old carrier may stop a transfer. It can't hold numbers back over a
// bill or a contract.
pub type Ground = wrong_customer | no_authorization | number_not_in_use | suspected_fraud

pub type Explanation = Text
  where not it.is_blank() and it.size <= 2_000, "must be 1 to 2,000 bytes of text"

pub data Objection { ground: Ground, explanation: Explanation }
pub Objection is Json

pub type Transfer {
  pub readonly company: OrgNumber,
  pub readonly handover: Handover,
  pub readonly stages: List<Stage>,
  pub readonly filed_at: Moment,
  pub readonly status: Status = :filed,
  pub readonly objection: Objection? = none,
}

pub Transfer is store.Row, Equal

// Validates a filing against the company's network.
pub fn file(filing: Filing, new_carrier: CarrierId, network: Network, now: Moment) -> Transfer {
  stages = stage.with_whole_groups(filing.stages, network)
  number = stages[0].numbers.key_at(0)
  old_carrier = network.lines[number].carrier
  if old_carrier == new_carrier { fail Refusal { reason: :already_served, number } }

  handover = Handover { old_carrier, new_carrier, supports: filing.supports }
  _ = forecast.outcomes(network, handover, stages, 0)
  Transfer { company: filing.company, handover, stages, filed_at: now }
}

// The numbers that no other transfer may ask for.
pub fn Transfer.held_numbers(self) -> List<Number> {
  if not @status.is_open { return [] }
  @stages.flat_map(stage => stage.numbers.keys())
}

// The old carrier confirms that the numbers are the customer's.
pub fn Transfer.confirm_ownership(edit self) {
  @check_status([:filed])
  @status = :confirmed
}

pub fn Transfer.object(edit self, objection: Objection) {
  @check_status([:filed])
  @status = :objected
  @objection = objection
}

pub fn Transfer.cancel(edit self) {
  @check_status([:filed, :confirmed])
  @status = :canceled
}

fn Transfer.check_status(self, allowed: [Status]) {
  if not allowed.has(@status) { fail Refusal { reason: :wrong_status } }
}
