// A company that has phone numbers.
import server/store
import ./network { Network }
import ./party { Name }
import ./tracing { ServiceName }

// `revision` goes up each time that the network changes, and never comes back to an earlier value.
pub type Company {
  pub readonly name: Name,
  pub readonly network: Network = Network.empty(),
  pub readonly revision: Int = 0,

  // The cut-offs that the customer accepted with the latest change, for the store's rules to check.
  // A switch's are in its transfer's approval.
  pub readonly acknowledged: Set<ServiceName> = Set(),
}

pub Company is store.Row, Equal

pub fn Company.new(name: Name) -> Company { Company { name } }

pub fn Company.set_network(
  edit self,
  take changed: Network,
  take acknowledged: Set<ServiceName> = Set(),
) {
  claim identical(@network, old changed)
  claim identical(@acknowledged, old acknowledged)
  claim @revision == old @revision + (if old changed == old @network { 0 } else { 1 })

  if changed != @network { @revision += 1 }
  @network = changed
  @acknowledged = acknowledged
}
