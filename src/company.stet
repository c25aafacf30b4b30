// A company that has phone numbers.
import server/store
import ./network { Network }
import ./party { Name }

// `revision` goes up each time that the network changes, and never comes back to an earlier value.
pub type Company {
  pub readonly name: Name,
  pub readonly network: Network = Network.empty(),
  pub readonly revision: Int = 0,
}

pub Company is store.Row, Equal

pub fn Company.new(name: Name) -> Company { Company { name } }

pub fn Company.set_network(edit self, take changed: Network) {
  claim identical(@network, old changed)
  claim @revision == old @revision + (if old changed == old @network { 0 } else { 1 })

  if changed != @network { @revision += 1 }
  @network = changed
}
