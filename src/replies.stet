// Runs a route's read or change for the party that's calling, and words the rules' refusals.
import error
import json { Json }
import server/http { Request, Response, SignedIn }
import server/saved_state { Tx }
import ./access
import ./cut_off { CutOffs }
import ./party { Party }
import ./refusal { Refusal }
import ./state { State, database }

pub fn read_for(
  caller: SignedIn<Text>,
  request: Request,
  answer: pure fn(State, Party) -> Response fails error.Error | Refusal,
) -> Response {
  database.read(request, state => {
    answer(state, access.party_of(state, caller.id, caller.role)) catch Refusal(e) {
      respond_with(e)
    }
  })
}

// A refusal is a 4xx, so the store discards whatever was edited before it.
pub fn write_for(
  caller: SignedIn<Text>,
  request: Request,
  change: fn(edit State, edit Tx, Party) -> Response fails error.Error | Refusal,
) -> Response {
  database.write(request, caller, (state, tx) => {
    party = access.party_of(state, tx.user_id, tx.role)
    change(edit state, edit tx, party) catch Refusal(e) { respond_with(e) }
  })
}

// The library's errors have the first two fields too.
data RefusalView is Json {
  error: Text,
  message: Text,
  stage: Int?,
  number: Text?,
  service: Text?,
  cut_offs: CutOffs?,
}

fn respond_with(refused: Refusal) -> Response {
  Refusal { reason, stage, number, service, cut_offs } = refused
  view = RefusalView {
    error: reason.name,
    message: reason.message,
    stage,
    number,
    service,
    cut_offs,
  }

  http.json(reason.status, json.encode(view))
}
