// Rules about a transfer's filing, its terms and their correction, and whose turn each step is.
part of rules

pub fn files_in_allowance(before: State, after: State, tx: Tx) -> Bool {
  after.transfers.all_changes(before.transfers, (_, was, now) => {
    if was is not none { return true }
    filed = now else return true
    filed.filed_at == tx.now and not allowance.is_used_up(before, filed.handover, tx.now)
  })
}

pub fn terms_stay(before: State, after: State) -> Bool {
  after.transfers.all_changes(before.transfers, (_, was, now) => keeps_terms(was, now))
}

fn keeps_terms(was: Transfer?, now: Transfer?) -> Bool {
  (earlier, later) = (was else return true, now else return false)
  later.company == earlier.company
    and later.handover == earlier.handover
    and later.filed_at == earlier.filed_at
    and later.stages.size == earlier.stages.size
    and every at, stage in earlier.stages { later.stages[at].numbers == stage.numbers }
}

// An approval is out of date once `corrections` has risen, so no route may change without that.
pub fn corrects_by_consent(before: State, after: State, tx: Tx) -> Bool {
  actor = before.accounts.get(tx.user_id)
  after.transfers.all_changes(before.transfers, (_, was, now) => {
    (earlier, later) = (was else return true, now else return true)
    if later.stages == earlier.stages { return later.corrections == earlier.corrections }
    acts_as(:new_carrier, earlier, actor) and is_correction(earlier, later)
  })
}

fn is_correction(earlier: Transfer, later: Transfer) -> Bool {
  stages_begun = earlier.stages_done + (if earlier.switch is none { 0 } else { 1 })
  earlier.status.is_open
    and later.corrections > earlier.corrections
    and only_routes_differ(earlier, later)
    and every at, stage in earlier.stages { at >= stages_begun or later.stages[at] == stage }
}

fn only_routes_differ(earlier: Transfer, later: Transfer) -> Bool {
  later.stages.size == earlier.stages.size and earlier.with_routes_of(later) == later
}

pub fn steps_in_turn(before: State, after: State, tx: Tx) -> Bool {
  actor = before.accounts.get(tx.user_id)
  after.transfers.all_changes(before.transfers, (_, was, now) => {
    later = now else return true
    is_own_step(was, later, actor)
      or (was is some(earlier)
        and is_party(earlier, actor)
        and (earlier.with_bookings_of(later) == later or only_routes_differ(earlier, later)))
  })
}

fn is_own_step(was: Transfer?, later: Transfer, actor: Party?) -> Bool {
  is_old = acts_as(:old_carrier, later, actor)
  is_new = acts_as(:new_carrier, later, actor)
  is_customer = acts_as(:customer, later, actor)
  earlier = was else return later.status is :filed and is_new
  match (earlier.status, later.status) {
    (:filed, :confirmed | :objected) => is_old
    (:confirmed | :approved, :approved) => is_customer
    (:filed | :confirmed | :approved, :canceled) => is_new or is_customer
    (:approved, :switching) => is_new and later.switch?.confirmed_by is none
    (:switching, :switching) => match later.switch?.confirmed_by {
      some(:old_carrier) => is_old
      some(:new_carrier) => is_new
      none => false
    }
    (:switching, :canceled) => is_customer
    // `switches_end_confirmed_or_undone` says who may take these, and when.
    (:switching, :approved | :completed) => true
    else => false
  }
}
