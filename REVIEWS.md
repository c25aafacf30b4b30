# Reviews

## 2027-01-09, at 7cacb5b
**No bug found.** All of this was tried on the built server:
- About 66,000 random steps in 189 sets of three companies that forward to each other, against a
  separate model written from README.md: everyday changes, filings, corrections, approvals, switches,
  aborts, withdrawals and cancels, with a kill after every tenth set. Routes, consequences, loops and a
  correction's refusals all matched, and there was no 5xx. Both lists gave the same items in pages of 7
  and of 200.
- Odd input: repeated, null and unknown fields, extreme stage numbers, made-up cursors, and windows of
  under a millisecond, a microsecond too long, or in the year 9999.
- Repeats under an idempotency key, a closed account, and a deadline that passed while the server was
  down. Confirming and canceling a switch both worked when the store was full.
- Races: a correction against its stage's switch, a cancel against both confirmations, two overlapping
  windows, and three filings for one number.
- A company at every quota, in 20 stages with 40,000 cut-offs and calls that come back through 10,000
  forwards. No request that was timed took a second, and its switch rolled back when it timed out.
- README.md's example. A changed clock and a damaged data file weren't tried.

### For the owner to decide
Each of these was seen, and none is plainly ruled out by SPEC.md, README.md or NOTES.md. The first four
matter most. A to D are a company's numbers at north, and M is an outside number.

1. **Corrections let the new carrier read the routing at other carriers.** The company also has W1 at
   west, ringing `vault-alarm`, and W2 at west, forwarding to M. South files for A alone, and north
   confirms. South corrects A to forward to W1, and the consequences show `vault-alarm`. It does the same
   for W2, and they show M. After `null` for A, the transfer reads exactly as before. So one confirmation
   shows where calls to any of the company's numbers end, though the customer has done nothing and
   south still gets 404 for the company. Before corrections, each new guess needed a new confirmation.
   Should that wait for the customer's consent?
2. **An acknowledged service can lose more than was shown.** An alarm on C dials another company's X,
   which forwards to M, as D does. A stage routes C and D nowhere. The customer is shown that the alarm
   loses calls to C, and approves. The other company then forwards X to D. The consequences now have the
   alarm's `lost_dial` too, at the same revision, and the switch begins with 201. So the alarm can't
   call out, and the customer was never shown that. Should rule 10 ask for a new approval here?
3. **A change at another company can strand an elevator phone, and nobody is asked.** The lift dials
   that company's X, which forwards back to a desk phone on B. North routes X nowhere and gets 204,
   with no acknowledgment from either company.
4. **Any carrier can keep a number from moving.** West files for A unasked, and south's filing gets
   `number_in_transfer`. The customer cancels, and west files again. That worked 5,000 times before
   `too_many_dropped`, which counts only the last day. The operator's cancel gets 403, so all that they
   can do is close west's accounts.
5. **A carrier can record an elevator phone on another line.** The lift is on A, which only calls out.
   North changes its `numbers` to C, and gets 204. A stage that then moves A to a carrier without
   elevator phones shows nothing cut off. Only a forwarding chain's numbers are kept for the customer.
6. **Calls that aren't recorded aren't protected.** A lift dials Z, which is then registered. North
   forwards Z to any number it likes, and gets 204. It can also drop a forward that no recorded service
   depends on. You've settled the first, and README.md warns of both.
7. **Others can hold up a booked switch.** Stage 1 is approved and its window is open. Its switch gets
   `network_changed` once west reroutes an unrelated number, or south corrects stage 2 (the open question
   in NOTES.md). If north ties one of its numbers to one outside it, even the consequences are refused,
   as `splits_group`.
8. **One carrier can take half of the server's memory.** West files unasked for a group of 10,000
   numbers, and sends `{"routes":{}}` as a correction with a new `idempotency-key` each time. Each keeps a
   reply of 140 KB. A 1 GB server was half full after 3,000, in about a minute, and still was after a
   restart. Memory then stopped growing, and others' requests still worked, but the data folder was
   1.8 GB after 17,000. Rule 12's allowance doesn't count these.
