// Holds every change to the store to the rules in rules.stet and its parts.
part of state

pub State is saved_state.Stored {
  keeps_members = true

  // Every rule is checked at each change, and the log names the first that's broken.
  //
  // A rule that's also proved, for every route and job, takes two statements. `keeps_rule` does the
  // checking as the server runs. The `proved require` asks for the proof, and never runs, so the
  // call can't be written inside it. A rule that uses `guard_rule` is only checked.
  fn rules(before: State, after: State, edit tx: Tx) {
    // A new table won't compile until it's listed here. Give it a rule.
    State { accounts: _, carriers: _, companies: _, transfers: _ } = after

    kept_accounts_stay = tx.keeps_rule(
      "only the operator opens or closes an account, and it keeps its party",
      rules.accounts_stay(before, after, tx),
    )
    proved require kept_accounts_stay

    kept_carriers_stay =
      tx.keeps_rule("a carrier is never removed", rules.carriers_stay(before, after))
    proved require kept_carriers_stay

    tx.guard_rule("a number is never left without a carrier", rules.numbers_stay(before, after))

    kept_moves_by_switch = tx.keeps_rule(
      "only a switch changes a number's carrier",
      rules.moves_by_switch(before, after),
    )
    proved require kept_moves_by_switch

    tx.guard_rule(
      "only a switch's start and its rollback change the network during it",
      rules.switch_is_alone(before, after),
    )

    kept_cut_offs_named = tx.keeps_rule(
      "only the customer cuts a service off, by naming it",
      rules.cut_offs_named(before, after, tx),
    )
    proved require kept_cut_offs_named

    kept_chains_stay = tx.keeps_rule(
      "only the customer takes a number out of a forwarding chain",
      rules.chains_stay(before, after, tx),
    )
    proved require kept_chains_stay

    tx.guard_rule(
      "each party changes only its own part of a network",
      rules.rewires_own_part(before, after, tx),
    )

    tx.guard_rule(
      "no call is forwarded in a loop through other companies",
      rules.calls_end(before, after),
    )

    tx.guard_rule(
      "a service whose calls come back is cut off only if it's acknowledged",
      rules.returning_calls_kept(before, after, tx),
    )

    kept_terms_stay = tx.keeps_rule(
      "a transfer keeps the terms that it was filed with",
      rules.terms_stay(before, after),
    )
    proved require kept_terms_stay

    kept_corrects_by_consent = tx.keeps_rule(
      "only the new carrier corrects routes, in a stage that's still to be switched",
      rules.corrects_by_consent(before, after, tx),
    )
    proved require kept_corrects_by_consent

    kept_files_in_allowance = tx.keeps_rule(
      "a carrier that has dropped too many filings makes no more",
      rules.files_in_allowance(before, after, tx),
    )
    proved require kept_files_in_allowance

    kept_steps_in_turn = tx.keeps_rule(
      "each step of a transfer is taken in turn, by its own party",
      rules.steps_in_turn(before, after, tx),
    )
    proved require kept_steps_in_turn

    kept_books_by_consent = tx.keeps_rule(
      "the customer or the new carrier books and withdraws, and each party accepts for itself",
      rules.books_by_consent(before, after, tx),
    )
    proved require kept_books_by_consent

    tx.guard_rule(
      "the windows that a customer accepts in different transfers don't overlap",
      rules.windows_apart(before, after, tx),
    )

    // What that rule is for is proved too. Only the tests that break a rule on purpose skip this.
    if not tx.skips_proof {
      proved require if rules.has_no_clash(before, tx.now) { rules.has_no_clash(after, tx.now) }
    }

    kept_switches_end_confirmed_or_undone = tx.keeps_rule(
      "both carriers confirm a switch in time, or it's undone",
      rules.switches_end_confirmed_or_undone(before, after, tx),
    )
    proved require kept_switches_end_confirmed_or_undone

    kept_switches_begin_as_approved = tx.keeps_rule(
      "a switch carries out the stage that was approved, and nothing else",
      rules.switches_begin_as_approved(before, after, tx),
    )
    proved require kept_switches_begin_as_approved

    kept_switches_in_window = tx.keeps_rule(
      "a switch keeps to its stage's agreed window",
      rules.switches_in_window(before, after, tx),
    )
    proved require kept_switches_in_window

    kept_approvals_stay = tx.keeps_rule(
      "an approval is the customer's own, and of the current network and routes",
      rules.approvals_stay(before, after, tx),
    )
    proved require kept_approvals_stay

    kept_revisions_rise = tx.keeps_rule(
      "a network that changes gets a new revision",
      rules.revisions_rise(before, after),
    )
    proved require kept_revisions_rise
  }
}
