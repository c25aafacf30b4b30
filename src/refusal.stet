// Why the rules refuse something, in the words that the caller is sent.
import ./cut_off { CutOffs }

pub table Reason      | status: u16 | message: Str {
  too_large           | 422         | "that would be over the company's quota of numbers or services"
  unknown_carrier     | 422         | "no such carrier is registered"
  unknown_company     | 422         | "no such company is registered"
  already_served      | 409         | "that number is already with the new carrier"
  number_in_transfer  | 409         | "that number is in another transfer that's still open"
  too_many_dropped    | 429         | "too many of the last day's filings with that carrier were canceled or objected to"
  wrong_status        | 409         | "the transfer's status doesn't allow that"
  network_changed     | 409         | "the network or a stage's routes have changed, so the customer has to approve anew"
  not_next_stage      | 409         | "that isn't the next stage"
  switch_under_way    | 409         | "that can't be done while a switch is under way"
  switch_over         | 409         | "that switch isn't under way"
  unknown_stage       | 422         | "that stage is done, or doesn't exist"
  bad_window          | 422         | "a window has to close in the future, and within 12 hours after it opens"
  out_of_order        | 409         | "a later stage's window would close by the time that an earlier stage's opens"
  window_taken        | 409         | "that overlaps a window that you've accepted in another transfer"
  booking_over        | 409         | "that booking isn't live"
  not_booked          | 409         | "that stage has no agreed window that's open"
  not_swedish         | 422         | "only a Swedish number can be registered"
  number_taken        | 409         | "that number is already registered"
  unknown_number      | 422         | "that number isn't one of the company's"
  unknown_service     | 422         | "a number can only ring a service that uses it"
  not_at_old_carrier  | 409         | "that number isn't with the transfer's old carrier"
  route_outside_stage | 422         | "a stage can only reroute the numbers that it moves"
  group_in_two_stages | 422         | "that number, or one that's tied to it, is in another stage"
  splits_group        | 409         | "that service's numbers wouldn't all be with one carrier"
  forwarding_loop     | 409         | "calls to that number would be forwarded in a loop"
  unacknowledged      | 409         | "the customer has to acknowledge each of these services being cut off"
  not_cut_off         | 409         | "that service was acknowledged, but wouldn't be cut off"
}

// The other fields say what it's about, where that helps.
pub data Refusal {
  reason: Reason,
  stage: Int? = none,
  number: Text? = none,
  service: Text? = none,
  cut_offs: CutOffs? = none,
}
