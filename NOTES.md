# Notes

## Open questions about the spec
- **Does every forward tie two numbers together?** Here it doesn't, since a forward works between
  carriers. Numbers are tied by the services that use them. A chain that only works inside one
  carrier is recorded as a service of the kind `forwarding_chain`, and then moves as one group.
- **Which objections are permitted?** The spec names none. Here they are `wrong_customer`,
  `no_authorization`, `number_not_in_use` and `suspected_fraud`. An unpaid bill or a running contract
  isn't one.
- **How long may a switch take?** Here, one hour.
- **What if the old carrier never answers?** Here the request waits until the new carrier or the
  customer cancels it. Silence is never taken for a confirmation.

## Rules that must always hold
1. Each of my numbers has exactly one carrier at every moment.
2. Numbers that are tied together move together, or stay where they are.
3. No call to one of my numbers is forwarded round in a loop.
4. None of my services is cut off unless I've acknowledged that very service.
5. My numbers don't move until the old carrier has confirmed that they're mine, and I've approved
   the consequences as they now stand.
6. Unless both carriers confirm a switch in time, my numbers go back to their earlier routing.
7. Nobody sees or changes a request that they have no part in.
