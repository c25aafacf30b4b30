// When a Booking is agreed. booking_routes.tests and booking_model.tests go through the server.
test "48 hours' notice is just enough, counted from the later of the two acceptances" {
  opens = Moment.epoch() + 100h
  notices: List<Duration?> = [none, -1h, 48h - 1ms, 48h, 49h]
  (by_customer, by_new, by_old) = (each(0..5), each(0..5), each(0..5))
  var booking = Booking { id: 1, window: Window { opens, closes: opens + 2h } }
  for at, choice in [by_customer, by_new, by_old] {
    if notices[choice] is some(notice) { booking.accepted_at[Participant.all[at]] = opens - notice }
  }

  expect booking.is_agreed()
    == (not [by_customer, by_new, by_old].has(0) or min(by_customer, by_new) >= 3)
}
