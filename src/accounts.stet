// Accounts. Nobody signs up, since anyone could then speak for a company or a carrier. The operator
// opens an account for each person or system, once they know whom it acts for.
import error
import json { Json }
import server/account
import server/http { Anyone, Created, NoLimit, Reply, Request, Response, SignedIn, Staff }
import server/members
import server/verbs { Verbs }
import ./access
import ./party { Party }
import ./state { database }

pub fn add_routes(edit router: http.Router<Text>) {
  router.read("GET /me", show_me)
  router.write("POST /logout", log_out)
  router.write("DELETE /accounts/:name", close_account)

  // These hash a password, so they get a longer time limit.
  router.with(members.slow, group => {
    group.write("POST /accounts", open_account)
    group.write("POST /login", log_in)
    group.write("POST /password", change_password)
  })
}

data AccountView is Json { id: Text, party: Party }

fn show_me(caller: SignedIn<Text>) -> AccountView {
  AccountView { id: caller.id, party: access.party_of(database.state(), caller.id, caller.role) }
}

data NewAccount is Json { name: Text, password: Text, party: Party }

fn open_account(operator: Staff<Text>, request: Request, new: NewAccount) -> Response {
  password = members.hash_password(new.password, database)
  database.write(request, operator, (state, tx) => {
    is_registered = match new.party {
      :operator => false  // An operator comes from the server's settings.
      :carrier(id) => state.carriers.has(id)
      :company(org_number) => state.companies.has(org_number)
    }

    if not is_registered {
      fail error.new(422, "no such carrier or company is registered", code: "unknown_party")
    }

    member = members.add_account(edit tx, new.name, password, database)
    state.accounts.insert(member.id, new.party)
    Created(AccountView { id: member.id, party: new.party }).respond()
  })
}

fn close_account(operator: Staff<Text>, request: Request, name: Str) -> Response {
  database.write(request, operator, (state, tx) => {
    member = error.found(tx.members.any_by_name(name))
    permission = access.permit_closing(operator, member, tx.members)
    members.remove_account(edit tx, member.id, permission, database)
    state.accounts.remove(member.id)
    http.empty(204)
  })
}

// server/members limits the rate of these itself.
fn log_in(_: Anyone<NoLimit>, request: Request) -> Response {
  members.log_in_by_name(request, database)
}

fn log_out(caller: SignedIn<Text>, request: Request) -> Response {
  members.log_out(request, caller, database)
}

data NewPassword is Json { old_password: account.Password, new_password: account.Password }

fn change_password(caller: SignedIn<Text>, request: Request, form: NewPassword) -> Response {
  members.new_password(
    request,
    caller,
    form.old_password,
    form.new_password,
    database,
    (_, member) => member.to_response(),
  )
}
