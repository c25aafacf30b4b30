# Moving business phone numbers

This HTTP service moves a Swedish company's phone numbers from one carrier to another, without
stranding the switchboards, alarms and elevator phones that use them. The new carrier asks for the
numbers, and the old one confirms that they're the company's or objects. The company sees where its calls
would end and what would stop working, and approves that. The numbers then move at a time that was booked,
and they go back unless both carriers confirm the move in time.

## Words

**Who takes part.** Each account acts for one *party*.
- The **operator** runs this service, and is trusted. They register the carriers, the companies and the
  numbers, and open the other parties' accounts.
- A **carrier** is a phone company. Each number is *served* by exactly one.
- The **customer** is the company whose numbers they are.

**What a company has.**
- A **service** is something that's connected to some of its numbers, all at one carrier. Its kind is
  `switchboard`, `forwarding_chain`, `elevator_phone`, `alarm`, `payment_terminal`, `fax` or `phone`. It
  may have a number that it `dials`, such as an elevator phone's emergency center.
- A **route** is what a number does with a call: `{"rings":"service"}`, `{"forwards":"+46…"}` or
  `"nowhere"`. A call **ends** at a service, nowhere, or outside, at the first number that isn't the
  company's.
- The company's **network** is all its numbers, with their carriers, routes and services.
- A **group** is a set of numbers that have to move together. A service ties its numbers into one group.
  A plain forward doesn't, since it works between carriers.
- An **everyday change** edits routes or services, and moves no number to another carrier.
- A service is **cut off** by a change that disconnects it, or loses calls that it depends on. The
  customer **acknowledges** that by naming the service.

**How numbers move.**
- A **transfer** is a request to move some of a company's numbers from the *old carrier* to the
  *new carrier*. The new carrier **files** it, and says which kinds of service it `supports`.
- A **stage** is one part of a transfer. It moves whole groups, and may give their numbers new routes. The
  stages are numbered from 1, and are carried out in order.
- A **correction** changes the routes that were filed for a stage.
- The **consequences** say where calls would end after each stage, and which services it would cut off.
- The **revision** is a counter that's shown with the consequences. It rises when the network changes or
  the transfer is corrected. The customer **approves** one revision, so they approve just what they saw.
- A **booking** gives a stage a **window** of time.
- A **switch** carries out one stage in its window. If it isn't finished by its **deadline**, it's
  **rolled back**, which restores the earlier network.

## Running it

You need the Stet toolchain, with `stet` on your PATH. Build and start the server from this folder:

    stet build
    OPERATOR_NAME=operator OPERATOR_PASSWORD='a long password' tmp/main

It listens on 127.0.0.1:8080, keeps its data in data/, and runs until you press Ctrl-C. The variables
`HOST`, `PORT` and `DATA` change where it listens and saves.

### An example

This moves an elevator phone's number to a carrier that can't connect elevator phones. Leave the server
running, and paste it into **a second terminal.** It needs bash, curl 7.82 or later, and GNU `date`, which
on a Mac is `gdate` from coreutils. It also needs a server with no data yet, so to run it again, start the
server with `DATA` set to a new folder.

```sh
field() { sed -E "s/.*\"$1\":\"?([^\",}]*).*/\1/"; }
log_in() { curl -s 127.0.0.1:8080/login --json "{\"name\":\"$1\",\"password\":\"a long password\"}" | field token; }
call() { curl -s -w '\n' -H "Authorization: Bearer $1" -X "$2" "127.0.0.1:8080$3" ${4:+--json} ${4:+"$4"}; }

# The operator records who takes part, and who serves the number.
op=$(log_in operator)
call $op POST /carriers '{"id":"north","name":"North Tel"}'
call $op POST /carriers '{"id":"south","name":"South Tel"}'
call $op POST /companies '{"org_number":"556036-0793","name":"Bageriet AB"}'
call $op POST /companies/556036-0793/numbers '{"carrier":"north","numbers":["+4680000001"]}'
call $op POST /accounts '{"name":"nils","password":"a long password","party":{"carrier":"north"}}'
call $op POST /accounts '{"name":"sara","password":"a long password","party":{"carrier":"south"}}'
call $op POST /accounts '{"name":"britt","password":"a long password","party":{"company":"556036-0793"}}'
north=$(log_in nils) south=$(log_in sara) bakery=$(log_in britt)

# The old carrier records what's on the line.
call $north PATCH /companies/556036-0793 '{
  "services": {"lift": {"kind": "elevator_phone", "numbers": ["+4680000001"], "dials": "+46701740605"}},
  "routes": {"+4680000001": {"rings": "lift"}}}'

id=$(call $south POST /transfers '{"company":"556036-0793","supports":["phone"],"stages":[{"numbers":["+4680000001"]}]}' | field id)
call $north POST /transfers/$id/confirm
call $bakery GET /transfers/$id/consequences   # "lift" is cut off in stage 1, at revision 2
call $bakery POST /transfers/$id/approve '{"revision":2,"acknowledged":[{"stage":1,"service":"lift"}]}'

# All three agree on the next two hours.
at() { date -u -d "$1" +%FT%TZ; }
call $south POST /transfers/$id/bookings "{\"stage\":1,\"opens\":\"$(at now)\",\"closes\":\"$(at '2 hours')\"}"
call $bakery POST /transfers/$id/bookings/1/accept
call $north POST /transfers/$id/bookings/1/accept

call $south POST /transfers/$id/switches '{"stage":1}'
call $south POST /transfers/$id/switches/1/confirm
call $north POST /transfers/$id/switches/1/confirm
call $north GET /numbers/+4680000001           # "carrier":"south"
```

Each call that has a reply prints it, and the last prints `{"number":"+4680000001","carrier":"south"}`.

### If an operator's account is stolen

1. Restart the server with a new `OPERATOR_NAME` and `OPERATOR_PASSWORD`. The name has to be one that no
   account has and no operator has had, or nobody is added. If you can't log in, pick another.
2. Log in as the new operator, and send `DELETE /accounts/:name` for the stolen account. That ends its
   sessions, and a restart with its name doesn't bring it back.
3. **Accounts that the thief opened stay open,** so close each of them too. No request lists accounts.

An operator can close an operator's account that's older than their own. Their own or a newer one gets
403. Between two that an earlier release added, age goes by the server's clock at the time. If that was
wrong, add a third, which is newer than both whatever the clock says.

## Requests

Bodies and replies are JSON. `POST /login` takes a `name` and a `password`, and returns the `token` that
the other requests send as a bearer token. A write may carry an `idempotency-key` header, and a repeat
with the same key gets the first reply. A refusal has an `error` code and a `message`, and
src/refusal.stet lists those of the rules.

| Request | Who | What it does |
|-|-|-|
| `POST /login`, `/logout`, `/password`, `GET /me` | any account | `/password` takes `old_password` and `new_password` |
| `POST /carriers`, `/companies`, `/accounts`, `DELETE /accounts/:name` | operator | Records parties, opens and closes their accounts, and closes an older operator's |
| `POST /companies/:org_number/numbers` | operator | Registers numbers at a carrier |
| `GET /numbers/:number` | any carrier, its owner, operator | Looks up the carrier that serves it |
| `GET /companies/:org_number` | customer, its carriers, operator | Shows its numbers, routes, services and groups, and where each number's call `ends`. A carrier sees its own part, without `ends` |
| `PATCH /companies/:org_number` | customer, its carriers | Makes an everyday change to `routes` and `services` (null removes a service). The customer lists any cut-offs in `acknowledged` |
| `POST /transfers` | new carrier | Files a transfer. A stage has `numbers`, and may give them new `routes` |
| `GET /transfers`, `/transfers/:id` | its parties, operator | The list takes `status`, `limit`, and `from` with the last page's `next` |
| `PATCH /transfers/:id/stages/:stage` | new carrier | Corrects the `routes` of a stage that's still to be switched (null takes one out) |
| `POST /transfers/:id/confirm` | old carrier | Confirms that the numbers are the customer's |
| `POST /transfers/:id/object` | old carrier | Takes an `explanation`, and a `ground`: `wrong_customer`, `no_authorization`, `number_not_in_use` or `suspected_fraud` |
| `GET /transfers/:id/consequences` | its parties, operator | Shows, for each stage left, where the affected `calls` end before and after, and what's cut off |
| `POST /transfers/:id/approve` | customer | Takes the `revision` that was shown, and every cut-off |
| `POST /transfers/:id/cancel` | customer, new carrier | Ends it. During a switch only the customer may, and that rolls the switch back as `aborted`, even if one carrier has confirmed |
| `POST /transfers/:id/bookings` | customer, new carrier | Proposes a window for a `stage`, from `opens` until `closes`, in place of its last booking |
| `POST /transfers/:id/bookings/:booking/accept` | customer, either carrier | Accepts a live booking |
| `POST /transfers/:id/bookings/:booking/withdraw` | customer, new carrier | Removes a live booking. If its stage is switching, that's rolled back as `aborted` |
| `POST /transfers/:id/switches` | new carrier | Begins the next `stage` in its agreed window, and returns `switch.id` |
| `POST /transfers/:id/switches/:switch/confirm` | each carrier | The second confirmation finishes the stage |
| `POST /transfers/:id/switches/:switch/abort` | either carrier, customer | Restores the earlier routing |
| `GET /bookings` | any account | Shows the caller's calendar, which has the live bookings in their transfers, or in all for the operator. It takes `limit` and `from` too |

## Rules

NOTES.md lists what must always hold, and has the finer rules that aren't here, such as the quotas.

### Cut-offs

A service is cut off in any of these cases:
- It's disconnected, as when the new carrier's `supports` lacks its kind.
- A number whose calls reached it no longer does. Those are its `lost_numbers`.
- The number that it `dials` no longer reaches whoever answered it. That's its `lost_dial`.

Giving a service another kind disconnects it, and each call that ended at it then counts as ending
somewhere else, whether a service dials it or a chain passes it on.

Only the customer can acknowledge a cut-off. They have to name each service that's cut off, and no other.

### Forwarding chains

A forwarding chain is also cut off if a call to one of its own numbers ended at a service or an
outside number, and would now end nowhere or somewhere else. That holds for stages and everyday
changes, wherever on the call's way the change is made. Its own numbers are those that it had before
the change, and those whose calls are lost join its `lost_numbers`, once each and in the order that
they were registered. A call that takes another way to the same ending isn't lost, unless a
carrier's change is judged more strictly (below), and nor is one that already ended nowhere.

**A chain has to be recorded to be protected,** as a service of the kind `forwarding_chain`. A
forward that no recorded service depends on shows in the consequences' `calls`, and needs no
acknowledgment. So only the customer may take a number out of a chain, and a carrier that tries gets
403. That changes no call, so there's nothing to acknowledge.

### Calls through other companies

A call **comes back** if it leaves the company, and the forwards of other registered companies lead it
to one of the company's numbers. Every stage and everyday change is judged twice: once with each call
ending at the first number that isn't the company's, and once with each call that comes back followed
on, as often as it does. There, a call that leaves for good ends at the number by which it last left.
A service is cut off if either judgment says so, and its `lost_numbers` and `lost_dial` have what both
find. `ends` and `calls` stop at the company's edge, and no reply shows the numbers that a call passes
beyond the one that the company dials or forwards to.

Other companies' forwards count as they stand at that moment, even during their own switch. **Their
changes need no acknowledgment of yours,** and don't change your revision. If one alters what an
approved stage cuts off, its switch is refused as `unacknowledged` or `not_cut_off` until the customer
approves again. That includes an acknowledged service that would now have a lost number or a `lost_dial`
that it didn't have in that stage at the approval. One that loses less needs nothing new, if it's still
cut off. An approval that was given before the server compared these covers whatever its services lose.

A loop through other companies is refused as `forwarding_loop`, like one among the company's own numbers.

### A carrier's everyday changes

A carrier may change only the numbers and services that it serves, and can't cut a service off. When its
change is refused, `cut_offs` has only the services that it serves, and their `lost_numbers` only the
numbers that it serves. It's `unacknowledged` even if that leaves `{}`. A `forwarding_loop` has its
`number` only if the carrier serves it. The customer sees everything.

So that a carrier can't test guesses at another's forwards, **its everyday changes are judged more
strictly.** A call also counts as ending somewhere else unless it passes the same numbers as before, in
order, leaving aside the company's numbers that this carrier serves. That includes calls that come back,
and those that services at other carriers depend on. The carrier gets the usual `unacknowledged`, though
nothing might really be cut off. The customer can then make the change, acknowledging only what is.
Stages are judged without this.

**A carrier can still learn** from its everyday changes:
- whether calls to a number end nowhere, at a service or outside the company, and whether they leave the
  company and come back first
- whether they reach a number that it serves, and which, and something of their way there
- that some service depends on one of its own numbers, and that a service's name is in use.

### Filing

A transfer is `filed`, `confirmed`, `approved`, `switching` and at last `completed`, unless it's
`objected` or `canceled`. It's `approved` again between stages and after a rollback. It's **open** until
it's completed, objected to or canceled.

Naming one number of a group in a stage moves them all.

A filing is refused if its own forwards make a loop. Anyone may file, so it isn't compared with the
company's routes and services until the consequences are read or approved. A stage that loops through
those, or rings a service that doesn't use the number, is refused there, and can't be switched.

### Corrections

A correction gives each number that it names a new route in that stage, and null leaves the number
as though none had been filed. The corrected routes then count as the filed ones. The transfer keeps its
status, the old carrier's confirmation and its bookings, and no call changes until the stage is switched.
It's refused as `wrong_status` if the transfer has ended, `unknown_stage` if the stage is done or doesn't
exist, `switch_under_way` if that very stage is switching, `route_outside_stage` if it names a number
that the stage doesn't move, and `forwarding_loop` if the stages that are left would loop by their own
forwards, in that order. Like a filing, it isn't compared with the company's routes and services yet.

### Approvals

The customer approves once the old carrier has confirmed, and the approval covers all the stages that are
left. **They have to approve again** if a correction changes one of that transfer's routes, or if anything
but its own switches changes the company's network. Either raises the revision. An approval of an earlier
one is refused as `network_changed`, and so is the next switch, whichever stage was corrected. After a
correction, a switch that's already under way carries on, and the company's other transfers keep their
approvals.

### Bookings

A window is up to 12 hours long, and includes `opens` but not `closes`. A booking's proposer has accepted
it, and it's **agreed** once the customer and both carriers have. The old carrier isn't needed if the other
two both accepted at least 48 hours before it opens, though it still has to confirm the switch.

A booking is **live** while its transfer is open, its stage isn't done and its window hasn't closed. A
later stage's live window can't close by the time that an earlier one's opens (`out_of_order`), and the
customer can't accept live windows that overlap in different transfers, agreed or not (`window_taken`).

A transfer shows each stage's booking, live or not. The calendar is ordered by `opens`, transfer and stage,
and its `needs_approval` is true unless the customer has approved that transfer at the current revision.
Another company's change leaves that false, but can still have a switch refused as `unacknowledged` or
`not_cut_off`.

### Switches

A switch is refused as `not_booked` unless its stage's window is agreed and open. Its `deadline` is an
hour after it begins, or `closes` if that's sooner. The new carrier serves the stage's numbers from the
moment that it begins, and they stay there only if both carriers confirm before the deadline. A company
has one switch at a time, and its network can't be changed during it.

A rollback needs no acknowledgment, and leaves the stages that are done as they are. The stage may then be
tried again, in the same window if that's still open.

From an unfinished switch's deadline on, `GET /numbers/:number` and `GET /companies/:org_number` answer
as though it had been rolled back, even while that can't be saved, as when the disk is full. **The
transfer may read `switching` until then,** and the other requests go by what's saved.

## Limits

### Calls that aren't protected
- **Calls to a newly registered number are unprotected until its route is recorded.** It ends nowhere
  until then, so a chain that ends at it, or a service that dials it, can lose those calls with no
  acknowledgment. Registering it needs none either. Record its route as soon as it's registered.
- The same goes for any number whose real route isn't recorded. What lies beyond it is missed.
- A carrier can record a service that isn't a forwarding chain on another number. A stage that moves the
  first number then doesn't show that service as cut off.
- Another company's change can cut off your service with no acknowledgment.
- An approval covers what its services would lose at the moment that it's given. If another company's
  change adds to that between your reading the consequences and your approving, it goes unnoticed.
  Reading them again after you've approved shows it.
- `calls` leaves out a call that's changed only after it has left the company and come back.

### What a carrier can do to others
- A carrier can hold a number by filing again after each cancel, until the operator closes its accounts.
- Each carrier has an *allowance* of canceled or objected filings with each old carrier, which NOTES.md
  gives. An old carrier's objections can use up a rival's allowance with it.
- Replies that are kept under idempotency keys aren't in that allowance, and can take much memory and
  disk.
- Any of a company's carriers can fill its quota of services.
- Once the old carrier has confirmed, the new one can learn where calls to any of the company's numbers
  end, even at other carriers. It corrects a route to forward there, and reads the consequences.

### Time and resources
- Windows go by the server's clock. If that's set back, one that had closed is live again, and may
  overlap one that was accepted since. A switch may then also be confirmed before its window opens.
- Setting the clock back also lengthens a switch that's under way.
- A server that's at its memory limit can stop any request with 507, even a cancel. Send it again.
- While the disk takes no writes, even a cancel gets 507. If the disk is failing and not full, that's 503.

## What's proved, and what's only tested

`stet prove --thorough` proves the claims in the code, for every input. `stet test --thorough --scripts`
runs the tests, which try some inputs. One of them, test/largest.stet, takes the largest company through
the built server.

### Proved of every request and job

A job is what the server does unasked, such as the rollback at a deadline. These proofs also cover any
request or job that's added later, and the rules are checked at each change too. Here, "cut off" follows a
call only until it leaves the company.
- A switch begins only once the old carrier has confirmed, and the customer has approved the transfer's
  current revision. That rises whenever the network or the transfer's routes change.
- A switch does just what its stage says. The stage's numbers go to the new carrier with the routes that
  were filed or corrected, and their services go with them, unless that carrier can't connect them.
  Nothing else changes, and each service that's cut off was acknowledged for that stage.
- Outside a switch, no number changes carrier, and only the customer cuts off one of their services, by
  acknowledging it. That leaves out the operator's changes, which are checked below.
- Outside a switch, only the customer takes a number out of a forwarding chain.
- A transfer's steps come in order, and each is taken by the party whose step it is. Only the customer
  changes what's acknowledged or which losses that covers, or renews an approval that's out of date, and
  not during that transfer's switch.
- A transfer's terms never change, apart from its routes. Only the new carrier corrects those, in an open
  transfer, and never in a stage that's done or switching. That changes nothing else of the transfer but
  its revision.
- A stage is done only when the second carrier confirms it before the deadline. A switch that ends in
  any other way restores the network, and before the deadline only its parties can end it.
- A switch begins only in its stage's window, once that's agreed and so accepted by the customer. Its
  deadline is no later than the window's close, and its booking stays until it ends. A switch that
  began before there were bookings has no window.
- Only the customer or the new carrier proposes or withdraws a booking, and a booking's window never
  changes. Each party accepts only for itself, and an acceptance keeps the time that it was given.
- The live windows that a customer has accepted in different transfers never overlap.
- A carrier can't file while it's over its allowance of canceled or objected filings, which NOTES.md
  gives. Counting those is only tested.
- Only an operator opens or closes a party's account, an account keeps its party, and no carrier is
  removed.

### Proved of the functions that the requests call

Here, "cut off" also covers calls that leave the company and come back. These proofs rest on three things
that are only tested. Each request's handler has to pass on the real caller and input, and save and send
the result. The checks on the stored data, listed below, have to let that result through. And the calls that come
back have to be found and followed rightly.
- Groups. A filed stage has the numbers that it names, all that are tied to those, and no others.
  After a stage, numbers that shared a service still share a carrier.
- Loops. No company's stored routing has a loop among its own numbers, since each change is checked
  for one. The ending that's worked out for a call is where its forwards lead, as far as the first
  number outside the company.
- Consequences. A stage's switch cuts off just the services that were shown. Up to where they leave the
  company, it changes just the calls that were shown, in the way that was shown. That holds if the
  consequences weren't read during one of the transfer's switches, and nothing has changed since but its
  earlier stages being switched: not its routes, the network or other companies' forwards.
- Corrections. Each number that a correction names gets the route that was sent, or has its route in the
  stage taken out by null. Every other route stays. One that's refused or changes no route leaves the
  transfer as it was. Once a route has changed, consequences that were read earlier can't be approved,
  and an earlier approval begins no switch, even after a rollback.
- Cut-offs. An approval, an everyday change or the start of a switch is accepted only if every service
  that it cuts off is acknowledged, and no other. A refusal's `cut_offs` has only services that would be
  cut off, unless it's of a carrier's everyday change.
- Losses. A switch takes no `lost_numbers` or `lost_dial` from a service beyond those that the
  consequences had at the moment of the latest approval, whatever other companies have changed since.
  That holds if only its earlier stages have changed the network since, and its routes are the same. It
  leaves out approvals from before this rule. Working out those two fields is only tested.
- Chains. When a switch begins, or routes and services change, a call to a forwarding chain that
  ended somewhere still ends there, at a service of the same kind if it was one, even if it leaves and
  comes back, unless that chain was acknowledged.
- Switches. The second carrier's confirmation finishes the stage, if it comes in time.
- Deadlines. From an unfinished switch's deadline on, the look-up and the view of a company go by the
  network from before that switch, and otherwise by the stored one. That the handlers pass on the real
  time is only tested.
- Bookings. A carrier never gets `window_taken`. Your calendar has only live bookings in transfers that
  you have a part in, each with its own window and the right `needs_approval`.
- Canceling. The customer can cancel any open transfer. That leaves the stages that are done, and puts
  back the network from before any switch that's under way. It's marked as a change that the store
  should accept even when it's full.
- Who sees what. Asking for a transfer that you have no part in, or a company that you neither are nor
  serve, gets the same refusal as if it didn't exist. Your list has only transfers that you have a
  part in. A carrier's view of a company has only the numbers, services and groups that it serves.
  Until the old carrier confirms, what the new one gets by asking for the consequences doesn't depend
  on the company's network. A carrier's refused everyday change names no service at another carrier,
  and no lost or looping number there. These say nothing about how long a reply takes.

### Checked at every change, but not proved
- A number belongs to one company, and never loses its carrier.
- During a switch, only its rollback changes the network. The proofs about requests rely on this.
- The operator only adds numbers, and a carrier changes only what it serves.
- No new route makes a loop through other companies. A rollback isn't checked.
- If a change to your company cuts off a service by way of calls that leave and come back, you've
  acknowledged it. That leaves out rollbacks and the operator's changes.

The search for a loop through other companies checks its own answer on every call, and with that check
it's proved to miss no new loop among the forwards that it's given. It's also proved not to report one for
an everyday change or a switch that leaves every call ending where it did.

### Only tested
- Valid requests are accepted.
- Other companies' forwards are gathered rightly, so that a rollback never makes a loop through them.
- A filing or a correction tells a stranger nothing of the routing. Their checks are handed only each
  number's carrier and the groups.
- A correction's refusals are the ones above, in that order, and it leaves the company's calls and other
  transfers alone.
- A carrier's `cut_offs` has all of its own part, and the customer's has everything.
- The stricter judgment of a carrier's everyday change adds just the calls that take another way, and its
  reply doesn't tell which numbers other carriers forward to.
- Only the parties in the table may look a number up, and an operator closes only older operators'
  accounts.
- A proposal's other refusals come in the right order, and a transfer shows its bookings rightly.
- A calendar has all of your live bookings, in order and across its pages.
- A refused loop keeps its `number` for the customer and the carrier that serves it.
- The details of a cut-off, such as `lost_numbers`, are right, and so is the order of groups.
- The rollback starts when the deadline comes, and the rules hold through crashes and races.
