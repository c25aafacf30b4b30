// Who may do what. Handlers don't test the caller themselves.
import error
import server/http { SignedIn }
import ./party { Party }
import ./state { State }

pub const operator_role = 1

pub fn party_of(state: State, caller: SignedIn<Text>) -> Party {
  if caller.role >= operator_role { return :operator }
  state.accounts.get(caller.id) else fail error.forbidden("this account has been closed")
}
