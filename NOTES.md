# Notes

## Rules that must always hold
These are in the customer's words. The top of src/main.stet says what enforces each.

1. Each of my numbers has exactly one carrier at every moment.
2. Numbers that are tied together move together, or stay where they are.
3. No call to one of my numbers is forwarded round in a loop.
4. None of my services is cut off unless I've acknowledged that very service, even if its calls leave
   my company and come back. For a forwarding chain, that means that its calls keep ending where they did.
5. I'm never asked to acknowledge a service that isn't cut off.
6. My numbers don't move until the old carrier has confirmed that they're mine, and I've approved
   the consequences as they now stand.
7. Each switch does just what I was shown. It gives its numbers the routes that were filed, as they
   were last corrected, and takes no more from any service than when I approved.
8. Unless both carriers confirm a switch in time, my numbers go back to their earlier routing, and a
   look-up gives the old carrier from the deadline on.
9. No switch of mine begins or succeeds outside an agreed window that I've accepted for that stage.
10. The live windows that I've accepted in different transfers never overlap.
11. Until my transfer has ended, I can always cancel it, and every number whose stage isn't done is
    then at the old carrier with its earlier routing.
12. Only the new carrier corrects a stage, and never one that's done or switching. A correction changes
    just the routes that it names, or nothing if it's refused. It never changes which numbers move,
    changes no call until its stage is switched, and doesn't disturb my other transfers.
13. Nobody sees or changes a transfer that they have no part in, or its bookings.
14. Until the old carrier has confirmed, filing and correcting tell a carrier which of my numbers move
    together, and nothing else of my routes or services.
15. A carrier's everyday changes never tell it which number another carrier forwards my calls to, unless
    they reach one that it serves. Their refusals never name my services at another carrier, and name a
    loop's number only if that carrier serves it.
16. A carrier can't keep adding to the store with filings that come to nothing.

README.md gives the limits of these, such as calls that aren't recorded, and what an earlier release saved.

## Other rules

### Numbers and services
- Only Swedish numbers are registered, though a forward may go anywhere. A registered number can't be
  removed, or given to another company.
- A company has at most 10,000 numbers, 2,000 services, and 20,000 ties between the two.
- Loops are followed through other registered companies. While one of those is switching, both its
  new and its earlier forwards count. So until that switch ends, a change that sends calls its way
  can be refused for a loop that needs some of each. Other changes aren't held up.

### Filing and answering
- A transfer has one old carrier and at most 20 stages. A number is in at most one open transfer, and is
  free again once its stage is done.
- A filing is dropped if it's canceled or objected to with no stage done. Once those that a carrier
  filed in the last 24 hours at one old carrier have 100,000 numbers, its filings there get 429
  `too_many_dropped`. Each counts as at least 20 numbers. Open transfers don't count, so a carrier can
  pass the limit by what it has open at once. No transfer is ever removed.
- A stage's numbers are fixed when it's filed. While a service ties one of them to a number outside the
  stage, the consequences and the approval are refused as `splits_group`. The same transfer can be
  approved again once that tie is gone.
- A number that a stage doesn't reroute keeps its route. If that rang a service which the new carrier
  can't connect, it leads nowhere, and the service is removed.
- A transfer whose stage doesn't fit the company's routing can still be confirmed. It holds its numbers
  until it's canceled, or the routing or the stage is changed so that it can be approved.
- When a correction is checked for a loop, a switching stage counts among those that are left. A done
  stage's forwards are the company's, so a loop through them is refused only from the consequences on.
- An objection ends the transfer, and can't be raised after a confirmation.
- Silence never confirms. If the old carrier doesn't answer, the transfer waits until the new carrier
  or the customer cancels it.

### Approving
- An approval that's out of date stays so, even if the change or the correction is undone. A change or a
  correction that leaves everything as it was keeps the approval.
- A switch and its rollback each raise the revision, even if the rollback comes from a withdrawal. That
  transfer's approval keeps up if it was current.
- An approval doesn't cover a chain that it didn't name, even if an earlier release accepted it. A switch
  that would cut that chain off is refused as `unacknowledged` until the customer approves again.

### Booking
- A new proposal replaces a stage's booking even if that's agreed, and has to be accepted afresh. Its
  window may have opened already, or be any time ahead.
- A party's first acceptance is the one that counts. The old carrier can't decline a booking, or take
  its acceptance back.
- Stages may be booked in any order, and before the customer has approved. A booking doesn't change the
  revision or the approval, and changes to those don't change a booking.

### Switching
- Cut-offs aren't judged again once a switch has begun, whatever other companies change during it.

### Who learns what
- Nobody is notified of anything. Parties poll their list of transfers and their calendar.
- The new carrier sees the groups as soon as it has filed, and the consequences once the old carrier
  has confirmed. A transfer's consequences and refusals may name the company's numbers and services at
  other carriers if those are affected.
- If a carrier routes a number to ring a service at another carrier, its `unknown_service` refusal
  leaves out `service`, though it sent that name itself (rule 15).
- A refusal or a cut-off may tell a company that another's number leads back to it.
- A refusal can show a carrier that another transfer exists, though nothing else of it:
  `number_in_transfer` when it files, and `switch_under_way`.
