// Limits what a carrier can leave in the store by filings that come to nothing. It needs nobody's
// consent to file, one number brings in its whole group, and a transfer is kept for good.
import ./stage { Handover }
import ./state { State }
import ./transfer { Transfer }

// This is ten filings for the largest company, or 5,000 small ones.
const max_dropped_numbers = 100_000
const min_numbers_counted = 20
const period = 24h

// Each pair of carriers has its own, so that an old carrier's objections can't stop filings with
// any other.
pub fn is_used_up(state: State, handover: Handover, now: Moment) -> Bool {
  Handover { new_carrier, old_carrier, .. } = handover
  dropped = state.transfers.all_by(it => it.dropped).under((new_carrier, old_carrier))
  var total = 0
  for row in dropped.after((new_carrier, old_carrier, now - period)) {
    total += row.read(transfer => numbers_counted(transfer))
  }

  total >= max_dropped_numbers
}

fn numbers_counted(dropped: Transfer) -> Int {
  max(dropped.stages.sum(stage => stage.numbers.size), min_numbers_counted)
}
