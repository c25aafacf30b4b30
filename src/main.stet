// A service that moves a company's phone numbers between carriers. NOTES.md lists what must always
// hold, and this is what enforces each rule:
// 1. One carrier for each number: a Line has one, state.stet's index gives a number one Line, and
//    rules/networks.stet lets none go.
// 2. Groups move whole: the claims on Network, on `Stage.applied_to` and in outline.stet.
// 3. No loops: the claim on Network within a company, and neighbors.stet and rules/networks.stet
//    between them.
// 4. Cut-offs are acknowledged: rules/cut_offs.stet, rules/switches.stet, and the claims on
//    `Transfer.begin_switch` and `Rewiring.applied_to`, which use `cut_off.keeps_endings` for a
//    chain. following.stet follows the calls that come back.
// 5. Only real cut-offs are asked about: the claims on `Transfer.approve`, `Transfer.begin_switch`
//    and `Rewiring.applied_to`.
// 6. Consent comes first: rules/steps.stet, rules/approvals.stet, rules/switches.stet, and the
//    claims on `Transfer.begin_switch` and `correction_needs_approval`.
// 7. A switch does what was shown and takes no more: rules/switches.stet by way of effect.stet, and
//    the claims on `Transfer.approve` and `Transfer.begin_switch`, which foresight.stet joins up.
// 8. Both carriers confirm, or it's undone: rules/switches.stet, and the claims in switching.stet
//    and state/deadlines.stet.
// 9. A switch keeps to its window: rules/switches.stet, and the claims on `Transfer.begin_switch`.
// 10. Accepted windows don't overlap: `has_no_clash` in rules/bookings.stet, which every change is
//     proved to keep true.
// 11. The customer can always cancel: the claims on `transfers.cancel_for`.
// 12. A correction changes only the routes that it names: the claims on `Transfer.correct`.
//     rules/steps.stet says who makes one and when, and replies.stet discards one that's refused.
//     It edits only its own transfer, whose `revision` counts it.
// 13. Only its parties see or change a transfer: access.stet, rules/steps.stet,
//     rules/bookings.stet, and the claims in views.stet, calendar.stet and privacy.stet.
// 14. A filing tells nothing of the routing: outline.stet and privacy.stet.
// 15. A carrier's change tells it nothing of another's part: the claim on `numbers.rewire_for`,
//     detours.stet, and the drawn test in numbers.tests.
// 16. Dropped filings can't fill the store: rules/steps.stet, by way of allowance.stet.

import cores
import settings
import system
import server/auth
import server/config
import server/http
import server/members
import server/saved_state
import ./access { operator_role }
import ./accounts
import ./directory
import ./numbers
import ./privacy  // Nothing calls it, but its claims are proved only if it's imported.
import ./state { database }
import ./transfers

fn add_routes(edit router: http.Router<Text>) {
  accounts.add_routes(edit router)
  directory.add_routes(edit router)

  // These fit a company that's at its quota, with a transfer of all its numbers in 20 stages.
  router.with(http.Options { max_body: 8 << 20, cpu: 5s }, group => {
    numbers.add_routes(edit group)
    transfers.add_routes(edit group)
  })

  router.health("/healthz", () => true)
}

fn sign_in(request: http.SignInRequest) -> auth.SignIn<Text> {
  members.identify_caller(request, database.members())
}

pub fn main() {
  system.private_file_modes()  // so that this machine's other users can't read what it saves
  host = settings.host("HOST") else "127.0.0.1"
  port = settings.port("PORT") else 8080

  http_config = http.Config {
    max_body: 65_536,
    staff_role: operator_role,
    logged_params: ["id"],  // The log shows each write's :id, so it mustn't be a secret.
  }

  // Check the settings first, since opening the data may upgrade it, and that can't be undone.
  http_config.validate(host)
  with saved_state.Store = database.open() {
    role = access.next_operator_role(database.members())
    members.add_admin_from_env("OPERATOR_NAME", "OPERATOR_PASSWORD", database, role)
    cores.each(config.core_count(port), _ => {
      http.serve(
        host,
        port,
        http_config,
        sign_in,
        http.coded_errors,
        add_routes,
        store: database.upkeep(),
      )
    })
  }
}
