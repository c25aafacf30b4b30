// A service that moves a company's phone numbers between carriers. NOTES.md lists what must always
// hold, and this is what enforces each rule:
// 1. One carrier for each number: a Line has one, state.stet's index gives a number one Line, and
//    rules.stet lets none go.
// 2. Groups move whole: the claims on Network, on `Stage.applied_to` and in outline.stet.
// 3. No loops: the claim on Network within a company, and neighbors.stet and rules.stet between
//    them.
// 4. Cut-offs are acknowledged: rules.stet, and the claims on `Transfer.begin_switch` and
//    `Rewiring.applied_to`. following.stet follows the calls that come back.
// 5. Consent comes first: rules.stet, and the claims on `Transfer.begin_switch` and
//    `correction_needs_approval`.
// 6. Both carriers confirm, or it's undone: rules.stet, and the claims in switching.stet.
// 7. Only its parties see a transfer: access.stet, and the claims in views.stet and privacy.stet.
// 8. A chain's calls keep their endings: the claims that use `cut_off.keeps_endings`, and
//    rules.stet lets only the customer take a number out of one.
// 9. Only real cut-offs are asked about: the claims on `Transfer.approve`, `Transfer.begin_switch`
//    and `Rewiring.applied_to`.
// 10. A switch does what was shown: foresight.stet, and rules.stet by way of effect.stet.
// 11. A filing tells nothing of the routing: outline.stet and privacy.stet.
// 12. Dropped filings can't fill the store: rules.stet, by way of allowance.stet.
// 13. The customer can always cancel: the claims on `transfers.cancel_for`.
// 14. A carrier's refusal names nothing at another: the claim on `numbers.rewire_for`.
// 15. A switch keeps to its agreed window: rules.stet, and the claims on `Transfer.begin_switch`.
// 16. Accepted windows don't overlap: rules.stet, where `has_no_clash` is proved of every change.
// 17. Only its parties see or change a booking: as for 7, and rules.stet and calendar.stet's claim.
// 18. A correction changes only the routes that it names: the claims on `Transfer.correct`.
// 19. Only the new carrier corrects, and only a stage that's still to be switched: rules.stet.
// 20. A refused correction changes nothing: a claim on `Transfer.correct`, and replies.stet.
// 21. A correction disturbs no call or other transfer: it edits only its own transfer, whose
//     `revision` counts it.
// 22. A switch takes no more than was approved: the claims on `Transfer.approve` and
//     `Transfer.begin_switch`, which foresight.stet joins up.
// 23. A carrier can't guess another's forwards: detours.stet, and the drawn test in numbers.tests.
// 24. A look-up keeps to the deadline: the claims on `State.carrier_at` and `State.company_at`.

import cores
import settings
import system
import server/auth
import server/config
import server/http
import server/members
import server/saved_state
import ./access { operator_role }
import ./accounts
import ./directory
import ./numbers
import ./privacy  // Nothing calls it, but its claims are proved only if it's imported.
import ./state { database }
import ./transfers

fn add_routes(edit router: http.Router<Text>) {
  accounts.add_routes(edit router)
  directory.add_routes(edit router)

  // These fit a company that's at its quota, with a transfer of all its numbers in 20 stages.
  router.with(http.Options { max_body: 8 << 20, cpu: 5s }, group => {
    numbers.add_routes(edit group)
    transfers.add_routes(edit group)
  })

  router.health("/healthz", () => true)
}

fn sign_in(request: http.SignInRequest) -> auth.SignIn<Text> {
  members.identify_caller(request, database.members())
}

pub fn main() {
  system.private_file_modes()  // so that this machine's other users can't read what it saves
  host = settings.host("HOST") else "127.0.0.1"
  port = settings.port("PORT") else 8080

  http_config = http.Config {
    max_body: 65_536,
    staff_role: operator_role,
    logged_params: ["id"],  // The log shows each write's :id, so it mustn't be a secret.
  }

  // Check the settings first, since opening the data may upgrade it, and that can't be undone.
  http_config.validate(host)
  with saved_state.Store = database.open() {
    role = access.next_operator_role(database.members())
    members.add_admin_from_env("OPERATOR_NAME", "OPERATOR_PASSWORD", database, role)
    cores.each(config.core_count(port), _ => {
      http.serve(
        host,
        port,
        http_config,
        sign_in,
        http.coded_errors,
        add_routes,
        store: database.upkeep(),
      )
    })
  }
}
