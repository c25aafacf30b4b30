# Notes

## Open questions about the spec
None.

## Rules that must always hold
1. Each of my numbers has exactly one carrier at every moment.
2. Numbers that are tied together move together, or stay where they are.
3. No call to one of my numbers is forwarded round in a loop.
4. None of my services is cut off unless I've acknowledged that very service, even if its calls leave
   my company and come back.
5. My numbers don't move until the old carrier has confirmed that they're mine, and I've approved
   the consequences as they now stand.
6. Unless both carriers confirm a switch in time, my numbers go back to their earlier routing.
7. Nobody sees or changes a request that they have no part in.
8. Calls to my forwarding chain keep ending where they did, unless I've acknowledged that very chain.
9. I'm never asked to acknowledge a service that isn't cut off.
10. Each switch does just what I was shown, and gives its numbers the routes that were filed, as
    they were last corrected.
11. Until the old carrier has confirmed, filing and correcting tell a carrier which of my numbers move
    together, and nothing else of my routes or services.
12. A carrier can't keep adding to the store with filings that come to nothing.
13. Until my transfer has ended, I can always cancel it, and every number whose stage isn't done is
    then at the old carrier with its earlier routing.
14. A carrier's refused everyday change never names my services at another carrier, and names a loop's
    number only if that carrier serves it.
15. No switch of mine begins or succeeds outside an agreed window that I've accepted for that stage. A
    switch that was under way before there were bookings ends as it would have.
16. The live windows that I've accepted in different transfers never overlap.
17. Nobody sees or changes a booking in a transfer that they have no part in.
18. A correction never changes which numbers move, or a route that it doesn't name.
19. Only the new carrier corrects a stage, and never one that's done or switching.
20. A refused correction changes nothing.
21. A correction changes no call until its stage is switched, and doesn't disturb my other transfers.
22. No switch begins that takes more from a service than when I approved. An approval from before this
    rule works as it did.
23. A carrier's everyday changes never tell it which number another carrier forwards my calls to, unless
    they reach one that it serves.
24. Once an unfinished switch's deadline has passed, a look-up gives the old carrier.

## Other rules
- The operator is trusted. They open every account and register every number.
- Only Swedish numbers are registered, though a forward may go anywhere. A registered number can't be
  removed, or given to another company.
- A newly registered number ends nowhere until its route is recorded, so rules 4 and 8 don't protect
  calls to it until then. Registering it needs no acknowledgment, even if a service dials it or a chain
  ends at it, since no real routing changes.
- Only services tie numbers together. A plain forward doesn't, since it works between carriers.
- A company has at most 10,000 numbers, 2,000 services, and 20,000 ties between the two. A transfer
  has at most 20 stages.
- A filing is dropped if it's canceled or objected to with no stage done. Once those that a carrier
  filed in the last 24 hours at one old carrier have 100,000 numbers, its filings there get 429
  `too_many_dropped`. Each counts as at least 20 numbers. Open transfers don't count, so a carrier can
  pass the limit by what it has open at once. No transfer is ever removed.
- A transfer has one old carrier, and a number is in at most one open transfer. Its numbers are free
  again once their stage is done.
- A transfer's groups are fixed when it's filed. If one grows later, its stage is refused, and the
  transfer has to be canceled and filed again.
- The new carrier sees the groups as soon as it has filed, and the consequences once the old carrier
  has confirmed. A transfer's consequences and refusals may name the company's numbers and services at
  other carriers if those are affected.
- If a carrier routes a number to ring a service at another carrier, its `unknown_service` refusal
  leaves out `service`, though it sent that name itself (rule 14).
- A stage that loops through an existing forward is refused from the consequences on, and not when
  it's filed or corrected. A done stage's forwards are existing ones, and a switching stage's aren't yet.
- A transfer whose stage doesn't fit the company's routing can still be filed and confirmed. It holds
  its numbers until it's canceled, or the routing or the stage is changed so that it can be approved.
- A refusal or a cut-off may tell a company that another's number leads back to it.
- A refusal can show a carrier that another transfer exists, though nothing else of it:
  `number_in_transfer` when it files, and `switch_under_way`.
- The only objections are `wrong_customer`, `no_authorization`, `number_not_in_use` and
  `suspected_fraud`. An unpaid bill or a running contract isn't one.
- An objection ends the transfer, and can't be raised after a confirmation.
- Silence never confirms. If the old carrier doesn't answer, the transfer waits until the new carrier
  or the customer cancels it.
- A number that a stage doesn't reroute keeps its route. If that rang a service which the new carrier
  can't connect, it leads nowhere, and the service is removed.
- Acknowledging a service that isn't cut off is refused.
- A carrier can't make a change that cuts a service off. The customer has to make it. Only the
  customer takes a number out of a forwarding chain.
- Any change to the company's network, apart from the transfer's own switches, means that the
  customer has to approve the remaining stages again. Until then, a switch is refused as
  `network_changed`, even if the change was to record a chain.
- So does a correction that changes a stage's routes, even if a later one changes them back. It raises
  that transfer's revision alone, and leaves its status. One that changes nothing keeps the approval.
- An approval is of all the stages that are left, so correcting one holds up the others, even earlier ones.
- A later stage may be corrected during a switch, which carries on. However that switch ends, the next
  needs a new approval.
- An approval doesn't cover a chain that it didn't name, even if it was accepted and the network is
  unchanged. A switch that would cut that chain off is refused as `unacknowledged` until the customer
  approves again. That's checked as a switch begins.
- Cut-offs aren't judged again once a switch has begun, whatever other companies change during it.
- A stage has at most one booking, of up to 12 hours. A new proposal replaces it, even if it's agreed,
  and has to be accepted afresh. Its window may have opened already, and be any time ahead.
- A booking is agreed once the customer and both carriers have accepted it, or the customer and the new
  carrier both did at least 48 hours before it opens. A party's first acceptance is the one that counts.
- Both carriers have to confirm a switch, even if its window was agreed without the old one. So a silent
  old carrier can still make it time out.
- The old carrier can't propose, decline or withdraw a booking, or take its acceptance back.
- A window that the customer has accepted keeps their other transfers out while it's live, even if it
  isn't agreed. One may open just as another closes.
- Stages may be booked in any order, and before the customer has approved. A booking doesn't change the
  revision or the approval, and changes to those don't change a booking.
- A switch has one hour, or until its window closes if that's sooner, however little that leaves. Its
  rollback needs no acknowledgment.
- Withdrawing the booking of a stage that's switching rolls it back just as an abort does, so the
  revision rises and an approval that was current keeps up with it.
- The new carrier serves a stage's numbers from the moment that its switch begins. A company has one
  switch at a time, and its network can't be changed during it.
- A stage that was rolled back may be tried again, in the same window if that's still open. A rollback
  or a cancellation leaves the stages that are done as they are.
- Loops are followed through other registered companies. While one of those is switching, both its
  new and its earlier forwards count. So until that switch ends, a change that sends calls its way
  can be refused for a loop that needs some of each. Other changes aren't held up.
- Nobody is notified of anything. Parties poll their list of transfers and their calendar.
