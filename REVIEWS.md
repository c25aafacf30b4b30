# Reviews

## 2027-01-09, at c0a6ba0
**One bug found.** This review looked where the one below didn't. Its eight cases are still open.

### Bug: one of a company's carriers can read where a number at another forwards
**Input.** A company has A (+4680000001) at north, forwarding to M (+46701740605), and W (+4680000005)
at west. There's no transfer. West sends these two to `PATCH /companies/:org_number`:

    {"services":{"m":{"kind":"phone","numbers":["+4680000005"],"dials":"+4680000001"},
                 "n":{"kind":"phone","numbers":["+4680000005"],"dials":"+4680000001"}}}

    {"services":{"m":{"kind":"phone","numbers":["+4680000005"],"dials":"+46701740605"},
                 "n":{"kind":"phone","numbers":["+4680000005"],"dials":"+46701740606"}}}

**The right answer** doesn't tell west which number A forwards to. README.md shows a carrier only its own
part, without where calls end, and the owner has had "One of my carriers can read what I have at another"
mended as a fault (75e3e09). NOTES.md lets a carrier learn that a name is in use and that something
depends on its own number, but not this. Rule 14's words are kept, since the refusal names nothing at north.

**What it did.** The first gets 204. The second gets 409 `unacknowledged`, and `cut_offs` has `n` but not
`m`, which tells west that A forwards to M. If A forwards to +46701740606, it has `m` but not `n`. The
refusal changes nothing, so west can go on guessing. With 2,000 services it found M in 5 seconds, and
tried all ten million +4670 numbers in 31. Nobody else has to do anything, though the customer can see the
services. One service is enough, at a guess for each request: the right guess gets 204, and the others 409.

### For the owner to decide
Each of these was seen, and an owner could have wanted it.

1. **An elevator phone isn't listed when what it calls becomes a fax.** The lift dials a number that rings
   `desk`, a `phone`. The customer makes `desk` a `fax`, which counts as disconnecting it. Only `desk` is
   cut off, and acknowledging the lift too gets `not_cut_off`. Removing `desk` lists the lift, and a chain
   that ends there. Should a new kind list them too?
2. **A switch isn't rolled back while the disk takes no writes.** On a simulated full disk, the look-up
   still gave the new carrier four hours after the deadline, with no warning, and the customer's cancel got
   507. It rolled back within a second once there was room. README.md warns only of the memory limit.
3. **An operator's account can't be shut out.** A restart with a new `OPERATOR_PASSWORD` keeps the old
   password. A new `OPERATOR_NAME` adds a second operator, who gets 403 for closing the first. So whoever
   steals that password and changes it can go on opening accounts for any party.
4. **Setting the clock back lengthens a switch.** With it set back a day, the numbers were still at the new
   carrier three hours after the switch began. README.md warns of this for windows, but not for the hour.
5. **An old carrier can use up a rival's allowance with ten objections.** North ties a company's 10,000
   numbers together, and objects ten times to south's filing for one of them. South then gets
   `too_many_dropped` for another of north's customers, which has one number.
6. **Any of a company's carriers can fill its quota of services.** West does so on its one number. North
   and the customer then get `too_large` for an elevator phone, until the customer removes one of west's.

Also, README.md's "`routes` and `services` (null removes one)" is true only of services. A null route gets 400.

### Tried, with nothing else wrong
On the built server, apart from the clock and the full disk, which were simulated:
- Upgrades from four earlier builds, singly and in turn, after a kill and after a clean stop, with transfers
  from filed to completed, and in mid-switch. Nothing changed, and the open ones could be finished or canceled.
- Data files that were removed, cut short, zeroed or had a bit flipped, and a second server on the same
  folder or a link to it. It refused to start or lost nothing, except that a journal which was cut short or
  zeroed after a kill lost its end, with a warning in the log.
- 60 kills and stops under 21,000 requests from eight companies at once, retried by idempotency key. None
  was lost or done twice, and no group was split.
- 300 switches with one deadline, 20 of them of 10,000 numbers, with the server up and down. All were back
  within half a second.
- Calls through 40 companies and 400,000 forwards, two full companies that forward back and forth while one
  is switching, and 10,000 booked transfers at one company. No request that was timed took a second.
- The clock set back a day and forward ten years, odd account names, a name that's used again, one key from
  several accounts, new passwords, and windows in the year 0, past 9999 and over a leap second.

## 2027-01-09, at 7cacb5b
**No bug found.** All of this was tried on the built server:
- About 66,000 random steps in 189 sets of three companies that forward to each other, against a
  separate model written from README.md: everyday changes, filings, corrections, approvals, switches,
  aborts, withdrawals and cancels, with a kill after every tenth set. Routes, consequences, loops and a
  correction's refusals all matched, and there was no 5xx. Both lists gave the same items in pages of 7
  and of 200.
- Odd input: repeated, null and unknown fields, extreme stage numbers, made-up cursors, and windows of
  under a millisecond, a microsecond too long, or in the year 9999.
- Repeats under an idempotency key, a closed account, and a deadline that passed while the server was
  down. Confirming and canceling a switch both worked when the store was full.
- Races: a correction against its stage's switch, a cancel against both confirmations, two overlapping
  windows, and three filings for one number.
- A company at every quota, in 20 stages with 40,000 cut-offs and calls that come back through 10,000
  forwards. No request that was timed took a second, and its switch rolled back when it timed out.
- README.md's example. A changed clock and a damaged data file weren't tried.

### For the owner to decide
Each of these was seen, and none is plainly ruled out by SPEC.md, README.md or NOTES.md. The first four
matter most. A to D are a company's numbers at north, and M is an outside number.

1. **Corrections let the new carrier read the routing at other carriers.** The company also has W1 at
   west, ringing `vault-alarm`, and W2 at west, forwarding to M. South files for A alone, and north
   confirms. South corrects A to forward to W1, and the consequences show `vault-alarm`. It does the same
   for W2, and they show M. After `null` for A, the transfer reads exactly as before. So one confirmation
   shows where calls to any of the company's numbers end, though the customer has done nothing and
   south still gets 404 for the company. Before corrections, each new guess needed a new confirmation.
   Should that wait for the customer's consent?
2. **An acknowledged service can lose more than was shown.** An alarm on C dials another company's X,
   which forwards to M, as D does. A stage routes C and D nowhere. The customer is shown that the alarm
   loses calls to C, and approves. The other company then forwards X to D. The consequences now have the
   alarm's `lost_dial` too, at the same revision, and the switch begins with 201. So the alarm can't
   call out, and the customer was never shown that. Should rule 10 ask for a new approval here?
3. **A change at another company can strand an elevator phone, and nobody is asked.** The lift dials
   that company's X, which forwards back to a desk phone on B. North routes X nowhere and gets 204,
   with no acknowledgment from either company.
4. **Any carrier can keep a number from moving.** West files for A unasked, and south's filing gets
   `number_in_transfer`. The customer cancels, and west files again. That worked 5,000 times before
   `too_many_dropped`, which counts only the last day. The operator's cancel gets 403, so all that they
   can do is close west's accounts.
5. **A carrier can record an elevator phone on another line.** The lift is on A, which only calls out.
   North changes its `numbers` to C, and gets 204. A stage that then moves A to a carrier without
   elevator phones shows nothing cut off. Only a forwarding chain's numbers are kept for the customer.
6. **Calls that aren't recorded aren't protected.** A lift dials Z, which is then registered. North
   forwards Z to any number it likes, and gets 204. It can also drop a forward that no recorded service
   depends on. You've settled the first, and README.md warns of both.
7. **Others can hold up a booked switch.** Stage 1 is approved and its window is open. Its switch gets
   `network_changed` once west reroutes an unrelated number, or south corrects stage 2 (the open question
   in NOTES.md). If north ties one of its numbers to one outside it, even the consequences are refused,
   as `splits_group`.
8. **One carrier can take half of the server's memory.** West files unasked for a group of 10,000
   numbers, and sends `{"routes":{}}` as a correction with a new `idempotency-key` each time. Each keeps a
   reply of 140 KB. A 1 GB server was half full after 3,000, in about a minute, and still was after a
   restart. Memory then stopped growing, and others' requests still worked, but the data folder was
   1.8 GB after 17,000. Rule 12's allowance doesn't count these.
