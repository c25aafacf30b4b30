// The routes that take a transfer from its filing to its last switch.
import json { Json }
import server/http { Request, Response, SignedIn }
import server/jobs
import server/saved_state { Tx }
import server/verbs { Verbs }
import ./access { Action }
import ./forecast { Outcome }
import ./network { Kind }
import ./outline
import ./party { CarrierId, OrgNumber }
import ./refusal { Refusal }
import ./replies { read_for, write_for }
import ./stage { Handover, Stage, routes_in }
import ./state { State, database, list_key }
import ./transfer { Approval, Filing, Objection, Rollback, RollbackCause, Side, Status, Transfer }

pub fn add_routes(edit router: http.Router<Text>) {
  router.write("POST /transfers", file)
  router.read("GET /transfers", list)
  router.read("GET /transfers/:id", show)
  router.write("POST /transfers/:id/confirm", confirm_ownership)
  router.write("POST /transfers/:id/object", object)
  router.read("GET /transfers/:id/consequences", show_consequences)
  router.write("POST /transfers/:id/approve", approve)
  router.write("POST /transfers/:id/cancel", cancel)
  router.write("POST /transfers/:id/switches", begin_switch)
  router.write("POST /transfers/:id/switches/:switch/confirm", confirm_switch)
  router.write("POST /transfers/:id/switches/:switch/abort", abort_switch)
  router.background(
    () => jobs.when_due(database, s => s.transfers.times(it => it.deadline), time_out)
  )
}

data SwitchView { id: Int, stage: Int, deadline: Moment, confirmed_by: Side? }

data TransferView is Json {
  id: Text,
  company: OrgNumber,
  old_carrier: CarrierId,
  new_carrier: CarrierId,
  filed_at: Moment,
  status: Status,
  objection: Objection?,
  approval: Approval?,
  supports: Set<Kind>,
  stages: List<Stage>,
  stages_done: Int,
  switch: SwitchView?,
  last_rollback: Rollback?,
}

fn view_of(id: Str, shown: Transfer) -> TransferView {
  TransferView {
    id,
    company: shown.company,
    old_carrier: shown.handover.old_carrier,
    new_carrier: shown.handover.new_carrier,
    filed_at: shown.filed_at,
    status: shown.status,
    objection: shown.objection,
    approval: shown.approval,
    supports: shown.handover.supports,
    stages: shown.stages,
    stages_done: shown.stages_done,
    switch: shown.switch.map(switch => SwitchView {
      id: switch.id,
      stage: shown.stages_done + 1,
      deadline: switch.deadline,
      confirmed_by: switch.confirmed_by,
    }),
    last_rollback: shown.last_rollback,
  }
}

fn file(caller: SignedIn<Text>, request: Request, filing: Filing) -> Response {
  write_for(caller, request, (state, tx, party) => {
    new_carrier = access.filing_carrier(party)
    company = state.companies.get(filing.company) else fail Refusal { reason: :unknown_company }
    filed = transfer.file(filing, new_carrier, outline.of(company.network), tx.now)
    for number in filed.held_numbers() {
      if state.is_held(number) { fail Refusal { reason: :number_in_transfer, number } }
    }

    id = tx.new_id()
    state.transfers.insert(id, filed)
    http.json_of(201, view_of(id, filed))
  })
}

type PageSize = Int where 1 <= it <= 200
data Wanted is http.Query { status: Status? = none, from: Text = "", limit: PageSize = 50 }

data Summary {
  id: Text,
  company: OrgNumber,
  old_carrier: CarrierId,
  new_carrier: CarrierId,
  status: Status,
}

data Listing is Json { transfers: List<Summary>, next: Text? }

fn list(caller: SignedIn<Text>, request: Request, wanted: Wanted) -> Response {
  read_for(caller, request, (state, party) => {
    rows = state.transfers.all_with_key(it => it.list, list_key(party, wanted.status))
    page = rows.reversed().page(wanted.from, wanted.limit, (id, row) => {
      _ = try access.role_in(row, party)
      Handover { old_carrier, new_carrier, .. } = row.handover
      Summary { id, company: row.company, old_carrier, new_carrier, status: row.status }
    })

    http.json_of(200, Listing { transfers: page.items, next: page.next })
  })
}

fn show(caller: SignedIn<Text>, request: Request, id: Str) -> Response {
  read_for(caller, request, (state, party) => {
    http.json_of(200, view_of(id, access.transfer(state, party, id, :see)))
  })
}

fn confirm_ownership(caller: SignedIn<Text>, request: Request, id: Str) -> Response {
  advance(caller, request, id, :answer, (edit found) => found.confirm_ownership())
}

fn object(caller: SignedIn<Text>, request: Request, id: Str, objection: Objection) -> Response {
  advance(caller, request, id, :answer, (edit found) => found.object(objection))
}

data Consequences is Json { revision: Int, stages: List<Outcome> }

fn show_consequences(caller: SignedIn<Text>, request: Request, id: Str) -> Response {
  read_for(caller, request, (state, party) => {
    found = access.transfer(state, party, id, :see)
    access.permit_consequences(party, found)
    company = state.company_of(found)
    neighbors = state.neighbors_of(found.company, routes_in(found.stages))
    stages = found.consequences(company, neighbors)
    http.json_of(200, Consequences { revision: company.revision, stages })
  })
}

fn approve(caller: SignedIn<Text>, request: Request, id: Str, approval: Approval) -> Response {
  write_for(caller, request, (state, _, party) => {
    var found = access.transfer(state, party, id, :approve)
    neighbors = state.neighbors_of(found.company, routes_in(found.stages))
    found.approve(approval, state.company_of(found), neighbors)
    state.transfers.put(id, found)
    http.json_of(200, view_of(id, found))
  })
}

fn cancel(caller: SignedIn<Text>, request: Request, id: Str) -> Response {
  advance(caller, request, id, :cancel, (edit found) => found.cancel())
}

data NewSwitch is Json { stage: Int }

fn begin_switch(caller: SignedIn<Text>, request: Request, id: Str, new: NewSwitch) -> Response {
  write_for(caller, request, (state, tx, party) => {
    var found = access.transfer(state, party, id, :begin_switch)
    var company = state.company_of(found)
    state.check_not_switching(found.company)
    neighbors = state.neighbors_of(found.company, routes_in(found.stages))
    found.begin_switch(edit company, neighbors, new.stage, tx.now)
    state.companies.put(found.company, company)
    state.transfers.put(id, found)
    http.json_of(201, view_of(id, found))
  })
}

fn confirm_switch(caller: SignedIn<Text>, request: Request, id: Str, switch: Int) -> Response {
  write_for(caller, request, (state, tx, party) => {
    var found = access.transfer(state, party, id, :see)
    found.confirm_switch(switch, access.confirming_side(party, found), tx.now)
    state.transfers.put(id, found)
    http.json_of(200, view_of(id, found))
  })
}

fn abort_switch(caller: SignedIn<Text>, request: Request, id: Str, switch: Int) -> Response {
  write_for(caller, request, (state, tx, party) => {
    var found = access.transfer(state, party, id, :abort_switch)
    if found.switch?.id != switch { fail Refusal { reason: :switch_over } }
    roll_back(edit state, edit tx, id, edit found, :aborted)
    http.json_of(200, view_of(id, found))
  })
}

fn time_out(edit state: State, edit tx: Tx, id: Str) {
  var found = state.transfers.get(id) else panic("a transfer that's due is there")
  roll_back(edit state, edit tx, id, edit found, :timed_out)
}

fn roll_back(edit state: State, edit tx: Tx, id: Str, edit found: Transfer, cause: RollbackCause) {
  tx.allow_when_full()
  var company = state.company_of(found)
  found.roll_back(edit company, cause, tx.now)
  state.companies.put(found.company, company)
  state.transfers.put(id, found)
}

// Takes a step that changes only the transfer.
fn advance(
  caller: SignedIn<Text>,
  request: Request,
  id: Str,
  action: Action,
  step: fn(edit Transfer) fails Refusal,
) -> Response {
  write_for(caller, request, (state, _, party) => {
    var found = access.transfer(state, party, id, action)
    step(edit found)
    state.transfers.put(id, found)
    http.json_of(200, view_of(id, found))
  })
}
