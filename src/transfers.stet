// The routes that take a transfer from its filing to its last switch.
import json { Json }
import server/http { Request, Response, SignedIn }
import server/jobs
import server/saved_state { Tx }
import server/verbs { Verbs }
import ./access
import ./allowance
import ./booking { Proposal }
import ./calendar
import ./outline
import ./party { Party }
import ./refusal { Refusal }
import ./replies { read_for, write_for }
import ./stage { routes_in }
import ./state { State, database }
import ./transfer { Approval, Correction, Filing, Objection, RollbackCause, Status, Transfer }
import ./views { view_of }

pub fn add_routes(edit router: http.Router<Text>) {
  router.write("POST /transfers", file)
  router.read("GET /transfers", list)
  router.read("GET /transfers/:id", show)
  router.write("PATCH /transfers/:id/stages/:stage", correct)
  router.write("POST /transfers/:id/confirm", confirm_ownership)
  router.write("POST /transfers/:id/object", object)
  router.read("GET /transfers/:id/consequences", show_consequences)
  router.write("POST /transfers/:id/approve", approve)
  router.write("POST /transfers/:id/cancel", cancel)
  router.write("POST /transfers/:id/bookings", propose_booking)
  router.write("POST /transfers/:id/bookings/:booking/accept", accept_booking)
  router.write("POST /transfers/:id/bookings/:booking/withdraw", withdraw_booking)
  router.write("POST /transfers/:id/switches", begin_switch)
  router.write("POST /transfers/:id/switches/:switch/confirm", confirm_switch)
  router.write("POST /transfers/:id/switches/:switch/abort", abort_switch)
  router.read("GET /bookings", show_calendar)
  router.background(
    () => jobs.when_due(database, s => s.transfers.times(it => it.deadline), time_out)
  )
}

fn file(caller: SignedIn<Text>, request: Request, filing: Filing) -> Response {
  write_for(caller, request, (state, tx, party) => {
    new_carrier = access.filing_carrier(party)
    company = state.companies.get(filing.company) else fail Refusal { reason: :unknown_company }
    filed = transfer.file(filing, new_carrier, outline.of(company.network), tx.now)
    if allowance.is_used_up(state, filed.handover, tx.now) {
      fail Refusal { reason: :too_many_dropped }
    }

    for number in filed.held_numbers() {
      if state.is_held(number) { fail Refusal { reason: :number_in_transfer, number } }
    }

    id = tx.new_id()
    state.transfers.insert(id, filed)
    http.json_of(201, view_of(id, filed))
  })
}

type PageSize = Int where 1 <= it <= 200
data Wanted is http.Query { status: Status? = none, from: Text = "", limit: PageSize = 50 }

fn list(caller: SignedIn<Text>, request: Request, wanted: Wanted) -> Response {
  read_for(caller, request, (state, party) => {
    http.json_of(200, views.list(state, party, wanted.status, wanted.from, wanted.limit))
  })
}

fn show(caller: SignedIn<Text>, request: Request, id: Str) -> Response {
  read_for(caller, request, (state, party) => http.json_of(200, views.transfer(state, party, id)))
}

fn correct(
  caller: SignedIn<Text>,
  request: Request,
  id: Str,
  stage: Int,
  correction: Correction,
) -> Response {
  write_for(caller, request, (state, _, party) => {
    var found = access.transfer(state, party, id, :correct)
    known = outline.of(found.starting_network(state.company_of(found)))
    found.correct(stage, correction, known)
    state.transfers.put(id, found)
    http.json_of(200, view_of(id, found))
  })
}

fn confirm_ownership(caller: SignedIn<Text>, request: Request, id: Str) -> Response {
  write_for(caller, request, (state, _, party) => {
    var found = access.transfer(state, party, id, :answer)
    found.confirm_ownership()
    state.transfers.put(id, found)
    http.json_of(200, view_of(id, found))
  })
}

fn object(caller: SignedIn<Text>, request: Request, id: Str, objection: Objection) -> Response {
  write_for(caller, request, (state, _, party) => {
    var found = access.transfer(state, party, id, :answer)
    found.object(objection)
    state.transfers.put(id, found)
    http.json_of(200, view_of(id, found))
  })
}

fn show_consequences(caller: SignedIn<Text>, request: Request, id: Str) -> Response {
  read_for(
    caller,
    request,
    (state, party) => http.json_of(200, views.consequences(state, party, id)),
  )
}

fn approve(caller: SignedIn<Text>, request: Request, id: Str, approval: Approval) -> Response {
  write_for(caller, request, (state, _, party) => {
    var found = access.transfer(state, party, id, :approve)
    neighbors = state.neighbors_of(found.company, routes_in(found.stages))
    found.approve(approval, state.company_of(found), neighbors)
    state.transfers.put(id, found)
    http.json_of(200, view_of(id, found))
  })
}

fn cancel(caller: SignedIn<Text>, request: Request, id: Str) -> Response {
  write_for(caller, request, (state, tx, party) => {
    http.json_of(200, view_of(id, cancel_for(edit state, edit tx, party, id)))
  })
}

fn cancel_for(edit state: State, edit tx: Tx, party: Party, id: Str) -> Transfer {
  // Until it has ended, the customer can always cancel. The stages that are done stay done, and a
  // switch that's under way is undone.
  claim if (old state).transfers.row(id) is some(was)
      and (old state).companies.row(was.company) is some(owner)
      and was.status.is_open
      and party == :company(was.company) {
    succeeds
      and state.transfers.row(id) is some(now)
      and now.status is :canceled
      and now.stages_done == was.stages_done
      and identical(
        state.companies.row(was.company)?.network,
        was.switch?.earlier else owner.network,
      )
  }

  claim if succeeds and party is :company(_) { Tx.allow_when_full called }

  var found = access.transfer(state, party, id, :cancel)
  if access.may_always_cancel(party) {
    tx.allow_when_full()
    if found.switch is not none { roll_back(edit state, edit tx, id, edit found, :aborted) }
  }

  found.cancel()
  state.transfers.put(id, found)
  found
}

fn propose_booking(
  caller: SignedIn<Text>,
  request: Request,
  id: Str,
  proposal: Proposal,
) -> Response {
  write_for(caller, request, (state, tx, party) => {
    var found = access.transfer(state, party, id, :book)
    taken = state.windows_taken(found.company, id, tx.now)
    found.propose(proposal, access.participant(party, found), taken, tx.now)
    state.transfers.put(id, found)
    http.json_of(201, view_of(id, found))
  })
}

fn accept_booking(caller: SignedIn<Text>, request: Request, id: Str, booking: Int) -> Response {
  write_for(caller, request, (state, tx, party) => {
    var found = access.transfer(state, party, id, :accept_booking)
    taken = state.windows_taken(found.company, id, tx.now)
    found.accept(booking, access.participant(party, found), taken, tx.now)
    state.transfers.put(id, found)
    http.json_of(200, view_of(id, found))
  })
}

fn withdraw_booking(caller: SignedIn<Text>, request: Request, id: Str, booking: Int) -> Response {
  write_for(caller, request, (state, tx, party) => {
    var found = access.transfer(state, party, id, :book)
    stage = found.stage_of_live(booking, tx.now)
    if found.is_switching(stage) { roll_back(edit state, edit tx, id, edit found, :aborted) }
    found.remove_booking(stage)
    state.transfers.put(id, found)
    http.json_of(200, view_of(id, found))
  })
}

data WantedPage is http.Query { from: Text = "", limit: PageSize = 50 }

fn show_calendar(caller: SignedIn<Text>, request: Request, wanted: WantedPage) -> Response {
  now = Clock.now()
  read_for(caller, request, (state, party) => {
    http.json_of(200, calendar.page(state, party, wanted.from, wanted.limit, now))
  })
}

data NewSwitch is Json { stage: Int }

fn begin_switch(caller: SignedIn<Text>, request: Request, id: Str, new: NewSwitch) -> Response {
  write_for(caller, request, (state, tx, party) => {
    var found = access.transfer(state, party, id, :begin_switch)
    var company = state.company_of(found)
    state.check_not_switching(found.company)
    neighbors = state.neighbors_of(found.company, routes_in(found.stages))
    found.begin_switch(edit company, neighbors, new.stage, tx.now)
    state.companies.put(found.company, company)
    state.transfers.put(id, found)
    http.json_of(201, view_of(id, found))
  })
}

fn confirm_switch(caller: SignedIn<Text>, request: Request, id: Str, switch: Int) -> Response {
  write_for(caller, request, (state, tx, party) => {
    var found = access.transfer(state, party, id, :confirm_switch)
    found.confirm_switch(switch, access.confirming_side(party, found), tx.now)
    state.transfers.put(id, found)
    http.json_of(200, view_of(id, found))
  })
}

fn abort_switch(caller: SignedIn<Text>, request: Request, id: Str, switch: Int) -> Response {
  write_for(caller, request, (state, tx, party) => {
    var found = access.transfer(state, party, id, :abort_switch)
    if found.switch?.id != switch { fail Refusal { reason: :switch_over } }
    roll_back(edit state, edit tx, id, edit found, :aborted)
    http.json_of(200, view_of(id, found))
  })
}

fn time_out(edit state: State, edit tx: Tx, id: Str) {
  var found = state.transfers.get(id) else panic("a transfer that's due is there")
  if found.switch is some(switch) and tx.now < switch.deadline { panic("it isn't due yet") }
  roll_back(edit state, edit tx, id, edit found, :timed_out)
}

fn roll_back(edit state: State, edit tx: Tx, id: Str, edit found: Transfer, cause: RollbackCause) {
  tx.allow_when_full()
  var company = state.company_of(found)
  found.roll_back(edit company, cause, tx.now)
  state.companies.put(found.company, company)
  state.transfers.put(id, found)
}
